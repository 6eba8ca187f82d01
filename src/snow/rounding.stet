// Shows a report in round figures. Nothing is worked out from those.
part of report

// Every length in a report is a multiple of its step, in millimeters.
pub type Step = Int where 1 <= it <= 100

pub fn Report.rounded(self, step: Step) -> Report {
  Report {
    ..self,
    round_mm: step,
    depth_mm: @depth_mm.map(mm => nearest(mm, step)),
    unconfirmed_change_mm: @unconfirmed_change_mm.map(mm => nearest(mm, step)),
    hand_correction_mm: nearest(@hand_correction_mm, step),
    since_clear_spell: @since_clear_spell.map(totals => totals.rounded(step)),
    last_24h: @last_24h.rounded(step),
    last_72h: @last_72h.rounded(step),
    storms: @storms.map(storm => {
      StormTotals { ..storm, totals: format.Flat(storm.totals.value.rounded(step)) }
    }),
    layers: rounded_layers(@layers, step),
    surfaces: @surfaces.map(surface => {
      Surface { ..surface, depth_mm: nearest(surface.depth_mm, step) }
    }),
  }
}

fn Totals.rounded(self, step: Step) -> Totals {
  (mm, board_mm) = (nearest(@snowfall.mm, step), nearest(@snowfall.board_mm, step))
  Totals { ..self, snowfall: Snowfall { ..@snowfall, mm, board_mm } }
}

// Layers that were each rounded alone wouldn't add up to the depth. So this rounds how far down
// each one's top and bottom are, and gives it what lies between.
fn rounded_layers(layers: [LayerView], step: Step) -> List<LayerView> {
  var shown = List<LayerView>(), top_mm = 0
  for layer in layers {
    bottom_mm = top_mm + layer.thickness_mm
    shown.push(LayerView {
      ..layer,
      thickness_mm: nearest(bottom_mm, step) - nearest(top_mm, step),
    })

    top_mm = bottom_mm
  }

  shown
}

// A half goes away from zero.
fn nearest(mm: Int, step: Step) -> Int { mm.sign() * ((mm.abs() + step / 2) / step * step) }
