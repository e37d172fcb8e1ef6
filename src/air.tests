test "air holds about what real air does" {
  // Measured milligrams in a cubic metre of saturated air.
  (celsius, measured) = each((-10, 2360), (0, 4850), (10, 9400), (20, 17_300), (40, 51_100))
  expect (capacity(celsius * degree) / 4 - measured).abs() * 10 <= measured
}

test "warmer air always holds more" {
  for celsius in -40..400 {
    expect capacity(celsius * degree) < capacity((celsius + 1) * degree)
  }
}

test "the same air wets a cold window and leaves a warm wall dry" {
  var air = Air.with_humidity(25 * degree, 700)
  expect air.condense(22 * degree) == 0
  expect air.condense(5 * degree) > 0
}

test "full air that cools gives back all that it can't hold" {
  var air = Air.with_humidity(30 * degree, 1000)
  air.temperature = 10 * degree
  expect air.condense(10 * degree) == capacity(30 * degree) - capacity(10 * degree)
  expect air.humidity_percent() == 100
}

test "a puddle dries into dry air, and not into full air" {
  var dry = Air.with_humidity(20 * degree, 300), full = Air.with_humidity(20 * degree, 1000)
  var puddle: Milligrams = 50 * gram
  full.take_up(edit puddle, 20 * degree)
  expect puddle == 50 * gram
  dry.take_up(edit puddle, 20 * degree)
  expect puddle < 50 * gram
}

test "mixing evens out warmth and water" {
  var a = Air { temperature: 30 * degree, vapour: 9000 }
  var b = Air { temperature: 10 * degree, vapour: 1000 }
  mix(edit a, edit b, 100, 250)
  expect a == Air { temperature: 28 * degree, vapour: 7000 }
  expect b == Air { temperature: 12 * degree, vapour: 3000 }
}
