// The layers of snow on the ground. A sensor only says how much the depth changed, so this module
// estimates which layers gained or lost it.

// Densities are in grams per square meter for each millimeter, which is the same as kg/m³.
const fresh_density = 100
const old_density = 300
const max_density = 500

pub type Thickness = Size where it >= 1

// `storm` is the position of the storm that left the layer, or none if no storm was seen to.
// `grams` is the mass of a square meter of it, which only decides what settles first.
pub data Layer { storm: Size?, mm: Thickness, grams: Size }

// The layers go from the ground up.
pub type Stack { pub readonly layers: List<Layer> = [] }

pub fn Stack.new() -> Stack { Stack {} }

pub spec fn Stack.total_mm(self) -> Int { @layers.sum(layer => layer.mm) }

pub fn Stack.add_snow(edit self, storm: Size, mm: Thickness) {
  claim @total_mm() == (old self).total_mm() + mm

  if @layers.last() is some(top) and top.storm == storm {
    @layers[@layers.size - 1] = Layer {
      storm,
      mm: top.mm + mm,
      grams: top.grams + mm * fresh_density,
    }
  } else {
    @layers.push(Layer { storm, mm, grams: mm * fresh_density })
  }
}

// Gives the top layer back some thickness that a noisy reading took, without adding snow.
pub fn Stack.rebound(edit self, mm: Thickness) {
  claim @total_mm() == (old self).total_mm() + mm

  if @layers.is_empty() { @layers.push(old_snow(mm)) } else { @layers[@layers.size - 1].mm += mm }
}

// Squeezes the loosest layer first, so new snow settles fastest and no surface is lost. Once every
// layer is as dense as snow gets, the rest must have left from the top, as by wind.
pub fn Stack.settle(edit self, mm: Size) {
  proved require mm <= @total_mm()
  claim @total_mm() == (old self).total_mm() - mm

  left = @squeeze(mm)
  @melt(left)
}

// Grows the latest storm's layer by `mm`, or by as much as the layers beneath it can settle.
pub fn Stack.grow_downward(edit self, storm: Size, mm: Size) {
  claim @total_mm() == (old self).total_mm()

  own = if @layers.last()?.storm == storm { @layers.pop() } else { none }
  room_mm = mm - @squeeze(mm)
  if own is some(layer) { @layers.push(layer) }
  if room_mm > 0 { @add_snow(storm, room_mm) }
}

// Settles the layers by up to `mm`, and returns how much of that they couldn't give.
fn Stack.squeeze(edit self, mm: Size) -> Size {
  claim result <= mm and @total_mm() == (old self).total_mm() - mm + result

  var left = mm
  while left > 0 {
    index = @loosest() else break

    // A large loss goes in larger steps, so that it doesn't take one pass for each millimeter.
    step = min(@layers[index].slack(), left.ceil_div(32))
    @layers[index].mm -= step
    left -= step
  }

  left
}

// Takes snow off the top. A layer that melts away is gone, and so is the surface under it.
pub fn Stack.melt(edit self, mm: Size) {
  proved require mm <= @total_mm()
  claim @total_mm() == (old self).total_mm() - mm

  var left = mm
  while left > 0 {
    invariant left <= @total_mm() and @total_mm() == (old self).total_mm() - mm + left

    top = @layers.pop() else panic("no more melts than there is")
    if top.mm > left {
      @layers.push(top.resized(top.mm - left))
      return
    }

    left -= top.mm
  }
}

// Changes the depth at the bottom, so the surfaces stay as far below the top as they were.
pub fn Stack.adjust_bottom(edit self, mm: Int) {
  proved require @total_mm() + mm >= 0
  claim @total_mm() == (old self).total_mm() + mm

  if mm <= 0 {
    @layers.reverse()
    @melt(-mm)
    @layers.reverse()
  } else if @layers.first() is some(bottom) {
    @layers[0] = bottom.resized(bottom.mm + mm)
  } else {
    @layers.push(old_snow(mm))
  }
}

// Returns the position of the least dense layer that can still settle, or the highest of several.
fn Stack.loosest(self) -> Size? {
  var found: Size? = none
  for index, layer in @layers {
    if layer.slack() == 0 { continue }
    if found is some(other) and @layers[other].density() < layer.density() { continue }
    found = index
  }

  found
}

fn old_snow(mm: Thickness) -> Layer { Layer { storm: none, mm, grams: mm * old_density } }

fn Layer.density(self) -> Int { @grams / @mm }

// How much thinner settling can make this layer.
fn Layer.slack(self) -> Size { max(@mm - max(@grams.ceil_div(max_density), 1), 0) }

// The same snow, at another thickness.
fn Layer.resized(self, mm: Thickness) -> Layer { Layer { ..self, mm, grams: @grams * mm / @mm } }
