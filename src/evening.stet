// What an evening brings: its weather, its gale, and the walkers with their gear and their plans.
import random
import ./air { Air, Share, degree }
import ./gale { Gale }
import ./gear { Kind, Shape }
import ./vents { Gust }

// Minutes since the hut opened, at 18:00.
pub type Minute = Size

pub fn at_time(hour: Int, minute: Int = 0) -> Minute { (hour + 6) % 24 * 60 + minute }

pub fn clock(time: Minute) -> Text {
  "{((18 + time / 60) % 24).zero_pad(2)}:{(time % 60).zero_pad(2)}"
}

// `soaking` is how wet the day has left people's gear.
pub table Weather | title: Str   | celsius: Int | humidity: Share | soaking: Share | advice: Str {
  drizzle         | "drizzle"    | 6            | 900             | 700            | "A gentle night to learn the room."
  rain            | "heavy rain" | 5            | 980             | 900            | "Everything will be sodden, and all that water needs a way out."
  sleet           | "sleet"      | 1            | 950             | 820            | "Wet gear and a cold night. Air the room early, while it's steaming."
  snow            | "snow"       | -4           | 850             | 680            | "The window will stream, and whatever hangs by it will stay wet."
  frost           | "hard frost" | -9           | 600             | 560            | "The night air is bone dry, but each breath of it costs heat."
  fog             | "mild fog"   | 11           | 1000            | 850            | "The stove will go a long way, so mind the leather."
  breeze          | "dry wind"   | 9            | 450             | 750            | "Open up and let the wind work. It's a night to save logs."
}

pub fn Weather.air(self) -> Air { Air.with_humidity(@celsius * degree, @humidity) }

pub fn Weather.has_wet_gales(self) -> Bool { self is not :frost | :breeze }

pub data Walker { name: Text, arrives: Minute, leaves: Minute, gear: List<Kind>, wetness: Share }
  where arrives < leaves and gear.size <= 3

// The racks have three hooks for each of six walkers.
pub const max_party = 6

pub data Evening { weather: Weather, walkers: List<Walker>, gale: Gale? = none }
  where walkers.size <= max_party

// What the gale does in the minute that begins at `time`.
pub fn Evening.gust_at(self, time: Minute) -> Gust? {
  tonight = try @gale
  Gust { vent: try tonight.vent_at(time), is_wet: @weather.has_wet_gales() }
}

// No two begin with the same letter, and each fits under a hook.
const names: List<Text> = [
  "Ada", "Ben", "Cai", "Dov", "Eva", "Fay", "Gus", "Hal", "Ida", "Jon", "Kit", "Lev", "Mia", "Ned",
  "Oda", "Pia", "Rui", "Sol", "Tom", "Uma", "Val", "Wyn", "Zoe",
]

// The first walker is there when the hut opens, and brings leather. From four walkers up, the last
// is a straggler, who comes in dripping when the rest is half dry, and sleeps late.
pub fn Evening.new(edit rng: random.Rng, weather: Weather, party_size: Size) -> Evening {
  require party_size <= max_party

  claim result.gale is none

  var walkers = List<Walker>()
  for place, name in rng.sample(names, party_size) {
    is_straggler = place >= 3 and place == party_size - 1
    arrives = if place == 0 {
      0
    } else if is_straggler {
      at_time(21) + 10 * rng.below(7)
    } else {
      30 * place - 10 * rng.below(2)
    }

    leaves = if is_straggler {
      at_time(7, 30) + 30 * rng.below(2)
    } else {
      at_time(4) + 30 * rng.below(8)
    }

    socks = pick(edit rng, :socks)
    boots = if place == 0 { Kind.leather_boots } else { pick(edit rng, :boots) }
    coat = pick(edit rng, :coat)
    wetness = weather.soaking + rng.between(-60, 60)
    walkers.push(Walker { name, arrives, leaves, gear: [socks, boots, coat], wetness })
  }

  Evening { weather, walkers }
}

fn pick(edit rng: random.Rng, shape: Shape) -> Kind {
  rng.choice(Kind.all.filter(kind => kind.shape == shape)) else panic("every shape has a kind")
}

test "the clock runs from evening, through midnight, to morning" {
  expect clock(0) == "18:00" and clock(365) == "00:05" and clock(at_time(7, 30)) == "07:30"
}

test "walkers come in order by 22:00, and leave between 04:00 and 08:00" (
  seed: u32,
  weather: Weather,
) {
  var rng = random.new(seed)
  walkers = Evening(edit rng, weather, each(1..=max_party)).walkers
  expect walkers[0].arrives == 0 and walkers.map(walker => walker.arrives).is_sorted()
  expect Set.of(walkers.map(walker => walker.name[0])).size == walkers.size
  for walker in walkers {
    expect walker.arrives <= at_time(22) and at_time(4) <= walker.leaves <= at_time(8)
    expect walker.gear.map(kind => kind.shape) == [:socks, :boots, :coat]
  }
}

test "the first walker brings leather, and a large party's last comes late and sleeps in" (
  seed: u32,
  weather: Weather,
) {
  var rng = random.new(seed)
  walkers = Evening(edit rng, weather, each(1..=max_party)).walkers
  expect walkers[0].gear.has(:leather_boots)
  for place, walker in walkers {
    is_straggler = walkers.size >= 4 and place == walkers.size - 1
    expect (walker.arrives >= at_time(21)) == is_straggler
    expect not is_straggler or walker.leaves >= at_time(7, 30)
  }
}
