// Warmth and water, and how much water one bay's air can hold.
//
// Both are whole numbers, so that moving water from place to place never rounds any away.

pub type Milligrams = Int where it >= 0

// In thousandths of a degree Celsius. The range runs from below the worst weather to above the
// hottest stove, and everything else lies between those two.
pub type Temperature = Int where -40_000 <= it <= 400_000

// A share, in thousandths.
pub type Share = Int where 0 <= it <= 1000

pub const degree = 1000
pub const gram = 1000

// How much of the gap a surface closes in a minute, as it takes water from the air or gives it
// back.
const settling_rate = 50
const puddle_drying_rate = 8

// The temperature that's `share` of the way from one to another.
pub fn toward(from: Temperature, to: Temperature, share: Share) -> Temperature {
  claim min(from, to) <= result <= max(from, to)

  from + (to - from) * share / 1000
}

// The most vapour that a bay's four cubic metres hold. From -10° to 40°, this curve is within a
// tenth of the measured one.
pub fn capacity(temperature: Temperature) -> Milligrams {
  tenths = temperature / 100 + 700
  tenths * tenths * tenths * tenths * tenths / 8_533_000_000
}

pub data Air { temperature: Temperature, vapour: Milligrams }

pub fn Air.with_humidity(temperature: Temperature, humidity: Share) -> Air {
  claim result.vapour <= capacity(result.temperature)

  Air { temperature, vapour: capacity(temperature) * humidity / 1000 }
}

// How much more water this air can take up.
pub fn Air.spare(self) -> Milligrams {
  claim @vapour + result == max(capacity(@temperature), @vapour)

  max(capacity(@temperature) - @vapour, 0)
}

pub fn Air.humidity_percent(self) -> Int { @vapour * 100 / capacity(@temperature) }

// A minute's mixing of two bays' air. Each share is how far the two move toward each other.
pub fn mix(edit a: Air, edit b: Air, heat_share: Share, vapour_share: Share) {
  claim a.vapour + b.vapour == old a.vapour + old b.vapour

  was = a.temperature
  a.temperature = toward(was, b.temperature, heat_share)
  b.temperature = toward(b.temperature, was, heat_share)

  moved = (a.vapour - b.vapour) * vapour_share / 1000
  a.vapour -= moved
  b.vapour += moved
}

// A minute beside a cold surface. Returns the water that the air gives up, which is some of what
// it couldn't hold at the surface's temperature, and all that it can't hold at its own.
pub fn Air.condense(edit self, surface: Temperature) -> Milligrams {
  claim @vapour + result == old @vapour and @temperature == old @temperature
  claim @vapour <= capacity(@temperature)
  claim if old @vapour <= min(capacity(surface), capacity(@temperature)) { result == 0 }

  // A cold surface does take water, but never dries the air past its own dew point.
  claim if old @vapour >= capacity(surface) + 20 { result > 0 }
  claim result == 0 or @vapour >= min(capacity(surface), capacity(@temperature))

  dew = max(@vapour - capacity(surface), 0) * settling_rate / 1000
  fog = max(@vapour - capacity(@temperature), 0)
  settled = max(dew, fog)
  @vapour -= settled
  settled
}

// A minute above a puddle, which lies at the temperature `surface`.
pub fn Air.take_up(edit self, edit puddle: Milligrams, surface: Temperature) {
  claim @vapour + puddle == old @vapour + old puddle and @temperature == old @temperature
  claim 0 <= old puddle - puddle <= (old self).spare()

  wanted = max(capacity(surface) - @vapour, 0) * puddle_drying_rate / 1000
  taken = min(wanted, min(puddle, @spare()))
  puddle -= taken
  @vapour += taken
}
