// An old base of 1,000 mm under two storms' snow.
fn sample_stack() -> Stack {
  var stack = Stack()
  stack.adjust_bottom(1_000)
  stack.add_snow(0, 200)
  stack.add_snow(1, 100)
  stack.add_snow(1, 200)
  stack
}

fn Stack.thicknesses(self) -> List<Int> { @layers.map(layer => Int(layer.mm)) }

expect sample_stack().thicknesses() == [1_000, 200, 300]

test "settling thins loose snow in proportion, before it touches the base" {
  var stack = sample_stack()
  for _ in 0..100 { stack.settle(1) }
  expect stack.thicknesses() == [1_000, 160, 240]
}

test "new snow settles before older snow does" {
  var stack = sample_stack()
  stack.settle(250)
  before = stack.thicknesses()
  stack.add_snow(2, 100)
  stack.settle(40)
  expect stack.thicknesses() == before + [60]
}

test "snow that can settle no further is lost from the top" {
  var stack = sample_stack()
  stack.settle(800)
  expect stack.thicknesses() == [600, 40, 60]
  stack.settle(70)
  expect stack.thicknesses() == [600, 30]
}

test "melting takes layers off the top" {
  var stack = sample_stack()
  stack.melt(350)
  expect stack.thicknesses() == [1_000, 150]
  stack.melt(1_150)
  expect stack.layers.is_empty()
}

test "an adjustment changes the bottom of the stack" {
  var stack = sample_stack()
  stack.adjust_bottom(50)
  expect stack.thicknesses() == [1_050, 200, 300]
  stack.adjust_bottom(-1_100)
  expect stack.thicknesses() == [150, 300]
}

test "a layer grows into the loosest snow beneath it, and no further than that can settle" {
  var stack = sample_stack()
  stack.grow_downward(1, 50)
  expect stack.thicknesses() == [1_000, 150, 350]
  stack.grow_downward(1, 5_000)
  expect stack.thicknesses() == [600, 40, 860]
  stack.grow_downward(2, 10)
  expect stack.thicknesses() == [600, 40, 850, 10]
}

test "a storm gets no layer if nothing beneath it can settle" {
  var stack = sample_stack()
  stack.settle(800)
  stack.grow_downward(2, 10)
  expect stack.thicknesses() == [600, 40, 60]
}
