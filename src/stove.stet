// The stove and its basket of logs. A fuller firebox burns faster and hotter.
import ./air { Temperature, degree, toward }

// Fuel is in grams of wood.
pub const log_weight = 1000
pub const firebox_logs = 3

// A minute burns a few grams as embers, and this share of the fuel as flame, in thousandths.
const ember_grams = 7
const burning_rate = 6

const heat_per_gram = 9 * degree
const iron_warming_rate = 80

pub type Fuel = Int where 0 <= it <= firebox_logs * log_weight

pub table FeedRefusal | message: Str {
  no_logs             | "The log basket is empty."
  full                | "There's no room in the stove for another log yet."
}

pub type Stove {
  pub readonly logs: Size,
  pub readonly fuel: Fuel,
  pub readonly temperature: Temperature,
}

// The warden has lit it already, with a log that doesn't come out of the basket.
pub fn Stove.new(logs: Size) -> Stove { Stove { logs, fuel: log_weight, temperature: 90 * degree } }

pub fn Stove.feed(edit self) {
  claim fails == (old @logs == 0 or old @fuel > 2 * log_weight)
  claim if fails {
    self == old self
  } else {
    @logs == old @logs - 1 and @fuel == old @fuel + log_weight
  }

  if @logs == 0 { fail FeedRefusal.no_logs }
  if @fuel + log_weight > firebox_logs * log_weight { fail FeedRefusal.full }
  @logs -= 1
  @fuel += log_weight
}

pub fn Stove.pass_minute(edit self, outdoors: Temperature) {
  burned = min(ember_grams + @fuel * burning_rate / 1000, @fuel)
  @fuel -= burned
  @temperature = toward(@temperature, outdoors + burned * heat_per_gram, iron_warming_rate)
}
