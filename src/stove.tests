fn Stove.burn_for(edit self, minutes: Int) {
  for _ in 0..minutes { @pass_minute(0) }
}

test "the firebox takes three logs" {
  var stove = Stove.new(5)
  stove.feed()
  stove.feed()
  expect stove.feed() fails :full
  expect stove.logs == 3
}

test "an empty basket feeds nothing" {
  var stove = Stove.new(0)
  expect stove.feed() fails :no_logs
}

test "a fuller stove is hotter" {
  var low = Stove.new(1), high = Stove.new(1)
  high.feed()
  low.burn_for(30)
  high.burn_for(30)
  expect high.temperature > low.temperature + 40 * degree
}

test "a stove that's left goes out and cools, and a log lights it again" {
  var stove = Stove.new(1)
  stove.burn_for(240)
  expect stove.fuel == 0 and stove.temperature < degree
  stove.feed()
  stove.burn_for(30)
  expect stove.temperature > 60 * degree
}
