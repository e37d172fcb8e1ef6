// What each walker writes in the morning.
import ./air { degree, gram }
import ./gear { Dryness, Item, Shape, dryness_at }
import ./night { Departure }

pub const max_stars = 5

// With this much in puddles, nobody can cross the room dry-shod.
pub const wet_floor = 300 * gram

pub data Entry { name: Text, stars: Int, text: Text }

pub fn entry(departure: Departure) -> Entry {
  claim result.name == departure.walker.name
  claim result.stars == stars(departure.gear, departure.puddles)

  Entry {
    name: departure.walker.name,
    stars: stars(departure.gear, departure.puddles),
    text: remarks(departure).join(" "),
  }
}

pub fn star_row(earned: Int) -> Text { "★".repeat(earned) + "☆".repeat(max_stars - earned) }

table dampness_cost(dryness: Dryness) -> Int {
  :dry  => 0
  :damp => 1
  :wet  => 2
}

fn stars_lost_by(item: Item) -> Int {
  dampness_cost(item.dryness()) + if item.is_cracked() { 3 } else { 0 }
}

pub fn stars(gear: [Item], puddles: Int) -> Int {
  claim result == max(5 - gear.sum(item => penalty(item)) - Int(puddles >= 300_000), 1)
  claim 1 <= result <= 5
  claim (result == 5)
    == (puddles < 300_000 and every item in gear { is_dry_through(item) and not item.is_cracked() })

  // Drying leather by ruining it never pays.
  claim if gear.any(item => item.is_cracked()) { result <= 2 }

  lost = gear.sum(item => stars_lost_by(item)) + if puddles >= wet_floor { 1 } else { 0 }
  max(max_stars - lost, 1)
}

// Each layer holds less than 16% of what it could.
spec fn is_dry_through(item: Item) -> Bool {
  item.surface < 160 * item.kind.surface_grams and item.core < 160 * item.kind.core_grams
}

// README's rule, worked out from the milligrams and not from the percents that the code uses.
spec fn penalty(item: Item) -> Int {
  is_wet = item.surface >= 410 * item.kind.surface_grams or item.core >= 410 * item.kind.core_grams
  for_water = if is_wet { 2 } else if is_dry_through(item) { 0 } else { 1 }
  for_water + if item.strain >= 600_000 { 3 } else { 0 }
}

spec fn is_no_worse(item: Item, than: Item) -> Bool {
  item.kind == than.kind
    and item.surface <= than.surface
    and item.core <= than.core
    and item.strain <= than.strain
}

pub proof fn doing_better_never_costs_a_star(
  better: [Item],
  less_water: Int,
  worse: [Item],
  more_water: Int,
) {
  require less_water <= more_water and better.size == worse.size
  require every at in 0..better.size { is_no_worse(better[at], worse[at]) }

  claim stars(better, less_water) >= stars(worse, more_water)
}

// What a walker notices about one thing. Where it isn't dry, this is the likeliest reason.
type Finding = cracked | sprayed | wet_inside | dewy | damp | wet | toasty | dry

// It takes this much settled water for a walker to blame the place where a thing hung.
const noticeable_dew = 10 * gram

// And this much spray to blame the gale.
const noticeable_spray = 10 * gram
const toasty_temperature = 27 * degree

fn finding(item: Item) -> Finding {
  claim (result is :sprayed)
    == (not item.is_cracked() and not is_dry_through(item) and item.spray_taken >= 10_000)

  if item.is_cracked() { return :cracked }
  if item.dryness() is :dry {
    return if item.temperature >= toasty_temperature { :toasty } else { :dry }
  }

  if item.spray_taken >= noticeable_spray { return :sprayed }
  if dryness_at(item.surface_percent()) is :dry { return :wet_inside }
  if item.settled >= noticeable_dew { return :dewy }
  if item.dryness() is :damp { :damp } else { :wet }
}

table remark(shape: Shape, found: Finding) -> Str {
  :socks | :cracked    => never
  :socks | :sprayed    => "The gale blew in on my socks."
  :socks | :wet_inside => "Socks seemed dry till I stood in them."
  :socks | :dewy       => "My socks hung cold and caught the dew."
  :socks | :damp       => "Clammy socks. Blisters by noon."
  :socks | :wet        => "I had to wring out my socks."
  :socks | :toasty     => "Warm socks! Bliss."
  :socks | :dry        => "Dry socks."
  :boots | :cracked    => "You cooked my boots, and they split!"
  :boots | :sprayed    => "The gale blew in on my boots."
  :boots | :wet_inside => "Boots dry outside, a bog inside."
  :boots | :dewy       => "My boots hung cold and gathered water."
  :boots | :damp       => "The boots were still damp."
  :boots | :wet        => "My boots still squelch."
  :boots | :toasty     => "Boots like fresh loaves."
  :boots | :dry        => "Boots dry to the toes."
  :coat  | :cracked    => "The heat has cracked my good coat!"
  :coat  | :sprayed    => "The gale blew in on my coat."
  :coat  | :wet_inside => "Coat looked dry. The lining wasn't."
  :coat  | :dewy       => "All the steam settled on my cold coat."
  :coat  | :damp       => "A damp coat, and a long ridge ahead."
  :coat  | :wet        => "My coat weighs as much as a sheep."
  :coat  | :toasty     => "My coat was like a hug."
  :coat  | :dry        => "Coat light and dry."
}

const stuffy_percent = 80
const chilly_temperature = 14 * degree

fn remarks(departure: Departure) -> List<Str> {
  var said = departure.gear.map(item => remark(item.kind.shape, finding(item)))
  if departure.puddles >= wet_floor { said.push("Then I stepped in a puddle.") }
  if departure.hearth_air.temperature < chilly_temperature {
    said.push("The room was freezing.")
  } else if departure.hearth_air.humidity_percent() >= stuffy_percent {
    said.push("Like a steam bath. Try a vent?")
  }

  said
}
