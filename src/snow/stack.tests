import ./helpers { layers_mm }

// An old base of 1,000 mm under two storms' snow.
fn sample_stack() -> Stack {
  var stack = Stack()
  stack.adjust_bottom(1_000)
  stack.add_snow(0, 200)
  stack.add_snow(1, 100)
  stack.add_snow(1, 200)
  stack
}

expect layers_mm(sample_stack()) == [300, 200, 1_000]

test "settling thins loose snow in proportion, before it touches the base" {
  var stack = sample_stack()
  for _ in 0..100 { stack.settle(1) }
  expect layers_mm(stack) == [240, 160, 1_000]
}

test "new snow settles before older snow does" {
  var stack = sample_stack()
  stack.settle(250)
  before = layers_mm(stack)
  stack.add_snow(2, 100)
  stack.settle(40)
  expect layers_mm(stack) == [60] + before
}

test "snow that can settle no further is lost from the top" {
  var stack = sample_stack()
  stack.settle(800)
  expect layers_mm(stack) == [60, 40, 600]
  stack.settle(70)
  expect layers_mm(stack) == [30, 600]
}

test "melting takes layers off the top" {
  var stack = sample_stack()
  stack.melt(350)
  expect layers_mm(stack) == [150, 1_000]
  stack.melt(1_150)
  expect stack.layers.is_empty()
}

test "an adjustment changes the bottom of the stack" {
  var stack = sample_stack()
  stack.adjust_bottom(50)
  expect layers_mm(stack) == [300, 200, 1_050]
  stack.adjust_bottom(-1_100)
  expect layers_mm(stack) == [300, 150]
}

test "a layer grows into the loosest snow beneath it, and no further than that can settle" {
  var stack = sample_stack()
  stack.grow_downward(1, 50)
  expect layers_mm(stack) == [350, 150, 1_000]
  stack.grow_downward(1, 5_000)
  expect layers_mm(stack) == [860, 40, 600]
  stack.grow_downward(2, 10)
  expect layers_mm(stack) == [10, 850, 40, 600]
}

test "a storm gets no layer if nothing beneath it can settle" {
  var stack = sample_stack()
  stack.settle(800)
  stack.grow_downward(2, 10)
  expect layers_mm(stack) == [60, 40, 600]
}
