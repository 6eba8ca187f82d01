// Shows a report in round figures. Nothing is worked out from those.
part of report

// Every length in a report is a multiple of its step, in millimeters.
pub type RoundingStep = Int where 1 <= it <= 100

pub fn Report.rounded(self, step: RoundingStep) -> Report {
  proved require @adds_up()
  claim result.adds_up()
  claim if step == 1 { identical(result, Report { ..self, round_mm: 1 }) }

  claim is_none_or_nearest(result.depth_mm, @depth_mm, step)
  claim is_none_or_nearest(result.unconfirmed_change_mm, @unconfirmed_change_mm, step)
  claim is_nearest(result.hand_correction_mm, @hand_correction_mm, step)
  claim result.last_24h.shows(@last_24h, step) and result.last_72h.shows(@last_72h, step)
  claim if @since_clear_spell is some(exact) {
    result.since_clear_spell is some(totals) and totals.shows(exact, step)
  } else {
    result.since_clear_spell is none
  }

  claim result.storms.size == @storms.size and every index, storm in result.storms {
    storm.number == @storms[index].number
      and storm.totals.value.shows(@storms[index].totals.value, step)
  }

  claim result.layers.size == @layers.size
    and every index, layer in result.layers { layer.shows(@layers[index], step) }

  claim result.surfaces.size == @surfaces.size and every index, surface in result.surfaces {
    is_nearest(surface.depth_mm, @surfaces[index].depth_mm, step)
      and surface == Surface { ..@surfaces[index], depth_mm: surface.depth_mm }
  }

  // Nothing else changes.
  claim identical(result, Report {
    ..self,
    round_mm: step,
    depth_mm: result.depth_mm,
    unconfirmed_change_mm: result.unconfirmed_change_mm,
    hand_correction_mm: result.hand_correction_mm,
    since_clear_spell: result.since_clear_spell,
    last_24h: result.last_24h,
    last_72h: result.last_72h,
    storms: result.storms,
    layers: result.layers,
    surfaces: result.surfaces,
  })

  layers = rounded_layers(@layers, step)

  // The depth and the layers' sum are both nearest to the same figure.
  prove is_nearest(thickness_of(layers[..layers.size]), thickness_of(@layers[..@layers.size]), step)
  prove is_nearest(thickness_of(layers), @depth_mm else 0, step)
  proof nearest_keeps_order(step)
  Report {
    ..self,
    round_mm: step,
    depth_mm: @depth_mm.map(mm => nearest(mm, step)),
    unconfirmed_change_mm: @unconfirmed_change_mm.map(mm => nearest(mm, step)),
    hand_correction_mm: nearest(@hand_correction_mm, step),
    since_clear_spell: @since_clear_spell.map(totals => totals.rounded(step)),
    last_24h: @last_24h.rounded(step),
    last_72h: @last_72h.rounded(step),
    storms: @storms.map(storm => {
      StormTotals { ..storm, totals: format.Flat(storm.totals.value.rounded(step)) }
    }),
    layers,
    surfaces: @surfaces.map(surface => {
      Surface { ..surface, depth_mm: nearest(surface.depth_mm, step) }
    }),
  }
}

// Whether the layers add up to the depth, and those above each surface to its depth.
pub spec fn Report.adds_up(self) -> Bool {
  (every layer in @layers { layer.thickness_mm >= 0 })
    and thickness_of(@layers) == (@depth_mm else 0)
    and @surfaces.size <= @layers.size
    and every index, surface in @surfaces { surface.depth_mm == thickness_of(@layers[..index + 1]) }
}

pub spec fn thickness_of(layers: [LayerView]) -> Int { layers.sum(layer => layer.thickness_mm) }

// Whether `mm` is the multiple of the step that's nearest to `exact_mm`, or of two, the one that's
// farther from zero.
pub spec fn is_nearest(mm: Int, exact_mm: Int, step: RoundingStep) -> Bool {
  twice_error = 2 * (mm - exact_mm).abs()
  mm % step == 0 and (twice_error < step or (twice_error == step and mm.abs() > exact_mm.abs()))
}

pub spec fn is_none_or_nearest(shown: Int?, exact: Int?, step: RoundingStep) -> Bool {
  exact_mm = exact else return shown is none
  shown is some(mm) and is_nearest(mm, exact_mm, step)
}

pub spec fn Totals.shows(self, exact: Totals, step: RoundingStep) -> Bool {
  is_nearest(@snowfall.mm, exact.snowfall.mm, step)
    and is_nearest(@snowfall.board_mm, exact.snowfall.board_mm, step)
    and @snowfall.complete == exact.snowfall.complete
    and identical(self, Totals { ..exact, snowfall: @snowfall })
}

pub spec fn LayerView.shows(self, exact: LayerView, step: RoundingStep) -> Bool {
  @storm == exact.storm
    and @thickness_mm >= 0
    and @thickness_mm % step == 0
    and (@thickness_mm - exact.thickness_mm).abs() < step
}

fn Totals.rounded(self, step: RoundingStep) -> Totals {
  claim result.shows(self, step)

  (mm, board_mm) = (nearest(@snowfall.mm, step), nearest(@snowfall.board_mm, step))
  Totals { ..self, snowfall: Snowfall { ..@snowfall, mm, board_mm } }
}

// Layers that were each rounded alone wouldn't add up to the depth. So this rounds how far down
// each one's top and bottom are, and gives it what lies between.
fn rounded_layers(layers: [LayerView], step: RoundingStep) -> List<LayerView> {
  proved require every layer in layers { layer.thickness_mm >= 0 }
  claim result.size == layers.size
  claim every index, layer in result { layer.shows(layers[index], step) }
  claim every count in 0..=layers.size {
    is_nearest(thickness_of(result[..count]), thickness_of(layers[..count]), step)
  }

  var shown = List<LayerView>(), top_mm = 0
  for index, layer in layers {
    invariant shown.size == index and top_mm == thickness_of(layers[..index]) and top_mm >= 0
    invariant every i in 0..index { shown[i].shows(layers[i], step) }
    invariant every count in 0..=index {
      is_nearest(thickness_of(shown[..count]), thickness_of(layers[..count]), step)
    }

    bottom_mm = top_mm + layer.thickness_mm
    shown.push(LayerView {
      ..layer,
      thickness_mm: nearest(bottom_mm, step) - nearest(top_mm, step),
    })

    top_mm = bottom_mm
  }

  shown
}

// A half goes away from zero.
fn nearest(mm: Int, step: RoundingStep) -> Int {
  claim is_nearest(result, mm, step)

  mm.sign() * ((mm.abs() + step / 2) / step * step)
}

// So a figure has just one nearest multiple, too.
proof fn nearest_keeps_order(step: RoundingStep) {
  claim every low: Int, exact_low: Int, high: Int, exact_high: Int {
    if is_nearest(low, exact_low, step)
        and is_nearest(high, exact_high, step)
        and exact_low <= exact_high {
      low <= high
    }
  }
}
