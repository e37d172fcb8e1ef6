// One piece of gear, which holds water in its surface and in its core.
import ./air { Air, Milligrams, Share, Temperature, capacity, degree, gram, toward }
import ./evening { Minute }

pub type Shape = socks | boots | coat

// The two sizes are the grams that each layer holds when it's sodden. The three rates are shares
// for each minute: how fast the core feeds the surface, how fast the surface meets the air, and
// how fast the thing warms and cools.
pub table Kind | title: Str | shape: Shape | is_leather: Bool | surface_grams: Int | core_grams: Int
    | wicking: Share | airing: Share | warming: Share {
  thin_socks    | "thin socks"    | :socks | false | 50  | 30  | 30 | 10 | 200
  wool_socks    | "wool socks"    | :socks | false | 50  | 110 | 6  | 10 | 120
  canvas_boots  | "canvas boots"  | :boots | false | 90  | 180 | 5  | 18 | 50
  leather_boots | "leather boots" | :boots | true  | 70  | 260 | 5  | 18 | 30
  rain_coat     | "rain coat"     | :coat  | false | 170 | 50  | 25 | 30 | 200
  wool_coat     | "wool coat"     | :coat  | false | 170 | 480 | 4  | 36 | 50
  leather_coat  | "leather coat"  | :coat  | true  | 130 | 290 | 5  | 28 | 40
}

// Any warmth above this strains leather whose core isn't dry, and is wetter than its surface.
pub const safe_for_leather = 30 * degree

// An hour at 10° too warm cracks leather that's sodden inside and dry outside.
const strain_that_cracks = 60 * 10 * degree
const strain_that_creaks = strain_that_cracks / 4

// Fibres hold on to their last water. Below this share, a surface dries more and more slowly.
const clinging_share = 200

// A shake throws this share of the surface's water.
const shaken_share = 100
const minutes_between_shakes = 30

pub data ShakenTooSoon { next_shake: Minute }

const max_dry_percent = 15
const max_damp_percent = 40

pub type Dryness = dry | damp | wet

pub fn dryness_at(percent: Int) -> Dryness {
  if percent <= max_dry_percent { :dry } else if percent <= max_damp_percent { :damp } else { :wet }
}

pub type Item {
  pub readonly kind: Kind,
  // The walker's place in tonight's party.
  pub readonly owner: Size,
  pub readonly surface: Milligrams,
  pub readonly core: Milligrams,
  pub readonly temperature: Temperature,
  pub readonly strain: Size = 0,
  // All that has settled on it from the air.
  pub readonly settled: Milligrams = 0,
  // All that it has taken of the gale's spray.
  pub readonly spray_taken: Milligrams = 0,
  // The earliest that it can be shaken.
  pub readonly next_shake: Minute = 0,
}
  claim @surface <= @kind.surface_grams * gram and @core <= @kind.core_grams * gram
  claim @kind.is_leather or @strain == 0
  // Nothing changes what it is or whose it is, and a crack never heals.
  claim every method {
    @kind == old @kind and @owner == old @owner and @strain >= old @strain
  }
  claim every method except [take_spray] { @spray_taken == old @spray_taken }
  claim every method except [shake] { @next_shake == old @next_shake }

pub fn Item.new(kind: Kind, owner: Size, wetness: Share, temperature: Temperature) -> Item {
  claim result.kind == kind and result.owner == owner and result.strain == 0
  claim result.spray_taken == 0 and result.next_shake == 0
  claim result.surface_percent() == wetness / 10 and result.core_percent() == wetness / 10

  // A gram's milligrams and a share's thousandths cancel.
  surface = kind.surface_grams * wetness
  Item { kind, owner, surface, core: kind.core_grams * wetness, temperature }
}

pub fn Item.water(self) -> Int { @surface + @core }

fn Item.surface_share(self) -> Int { @surface / @kind.surface_grams }
fn Item.core_share(self) -> Int { @core / @kind.core_grams }

pub fn Item.surface_percent(self) -> Int { @surface_share() / 10 }
pub fn Item.core_percent(self) -> Int { @core_share() / 10 }

// A thing is as wet as its wetter layer.
pub fn Item.wet_percent(self) -> Int { max(@surface_percent(), @core_percent()) }
pub fn Item.dryness(self) -> Dryness { dryness_at(@wet_percent()) }

pub fn Item.has_creaked(self) -> Bool { @strain >= strain_that_creaks }

pub fn Item.is_cracked(self) -> Bool {
  claim result == (@kind.is_leather and @strain >= 600_000)

  @strain >= strain_that_cracks
}

pub fn Item.strain_percent(self) -> Int {
  claim result == if @is_cracked() { 100 } else { @strain / 6000 }

  min(@strain * 100 / strain_that_cracks, 100)
}

// The strain that a minute adds, as the surface shrinks around a core that's still swollen.
fn Item.stress(self) -> Int {
  if not @kind.is_leather or dryness_at(@core_percent()) is :dry { return 0 }
  max(@temperature - safe_for_leather, 0) * max(@core_share() - @surface_share(), 0) / 1000
}

// Thousandths of a degree over 30°, times the share by which the core is wetter than the surface.
pub spec fn rushing(item: Item) -> Int {
  gap = item.core / item.kind.core_grams - item.surface / item.kind.surface_grams
  is_wet_inside = item.core >= 160 * item.kind.core_grams
  if item.kind.is_leather and item.temperature > 30_000 and is_wet_inside and gap > 0 {
    (item.temperature - 30_000) * gap / 1000
  } else {
    0
  }
}

pub fn Item.is_rushed(self) -> Bool {
  claim result == (rushing(self) > 0)

  @stress() > 0
}

// Takes the gale's spray on its surface until that's sodden, and returns what runs off.
pub fn Item.take_spray(edit self, spray: Milligrams) -> Milligrams {
  taken = min(spray, @kind.surface_grams * gram - @surface)
  @surface += taken
  @spray_taken += taken
  spray - taken
}

// Throws some of its surface's water into the air, and returns how much. What the air has no room
// for stays on the surface.
pub fn Item.shake(edit self, edit beside: Air, time: Minute) -> Milligrams {
  // It dries only into air that has room, and never overfills it.
  claim if @water() < (old self).water() { beside.vapour <= capacity(beside.temperature) }

  if time < @next_shake { fail ShakenTooSoon { next_shake: @next_shake } }
  thrown = min(@surface * shaken_share / 1000, beside.spare())
  @surface -= thrown
  beside.vapour += thrown
  @next_shake = time + minutes_between_shakes
  thrown
}

// A minute on a hook. `warmth` is the temperature that the thing would settle at there, which the
// stove's heat or a cold wall can make very different from the air's.
pub fn Item.pass_minute(edit self, edit beside: Air, warmth: Temperature) {
  claim beside.temperature == old beside.temperature
  claim @temperature == toward(old @temperature, warmth, @kind.warming)

  // What the thing loses, the air gains.
  claim @water() + beside.vapour == (old self).water() + old beside.vapour

  // It dries only into air that has room, and never overfills it.
  claim if @water() < (old self).water() { beside.vapour <= capacity(beside.temperature) }

  // It gains water only if it's too cold for the air beside it, or nearly dry outside.
  claim if @water() > (old self).water() {
    old beside.vapour > capacity(@temperature) or old @surface < 200 * @kind.surface_grams
  }

  // The air can't reach the core. It gets no more than was already in the surface.
  claim beside.vapour - old beside.vapour <= old @surface

  // What leaves the core is still in the surface when the minute ends.
  claim old @core - @core <= @surface

  // The core drains only into a surface that the air has left drier than it, and fills only from
  // one that's wetter.
  claim if @core < old @core { lean(old self, beside.vapour - old beside.vapour) > 0 }
  claim if @core > old @core { lean(old self, beside.vapour - old beside.vapour) < 0 }

  // Only hot leather that's wet inside comes any closer to a crack.
  claim @strain == old @strain + rushing(self)

  // The next two name the harm without using `rushing`, so they'd catch a mistake that it shared
  // with the code. Once the screen calls a thing dry, no heat can hurt it.
  claim if @dryness() is :dry { @strain == old @strain }

  // However hot it gets, no crack comes before the keeper has had a minute's warning.
  claim if @is_cracked() { (old self).strain_percent() >= 25 }

  @temperature = toward(@temperature, warmth, @kind.warming)
  @breathe(edit beside)
  @wick()
  @strain += @stress()
}

// Positive if the core is the fuller layer once the air has taken `aired` from the surface.
spec fn lean(item: Item, aired: Int) -> Int {
  item.core / item.kind.core_grams - (item.surface - aired) / item.kind.surface_grams
}

// Two things that are alike outside do just the same to the air, whatever is inside them. So no
// water has a way from the core to the air but the surface. This is only here to be proved.
pub fn air_cannot_tell_what_is_inside(a: Item, b: Item, beside: Air, warmth: Temperature) -> Bool {
  require a.kind == b.kind and a.surface == b.surface and a.temperature == b.temperature

  claim result

  var one = copy a, other = copy b, beside_one = beside, beside_other = beside
  one.pass_minute(edit beside_one, warmth)
  other.pass_minute(edit beside_other, warmth)
  beside_one == beside_other
}

// Moves water between the surface and the air. Air that's moister than the surface wets it.
fn Item.breathe(edit self, edit beside: Air) {
  claim @core == old @core

  at_surface = capacity(@temperature) * min(@surface_share(), clinging_share) / clinging_share
  flow = (at_surface - beside.vapour) * @kind.airing / 1000
  if flow > 0 {
    dried = min(flow, min(@surface, beside.spare()))
    @surface -= dried
    beside.vapour += dried
  } else {
    wetted = min(-flow, @kind.surface_grams * gram - @surface)
    beside.vapour -= wetted
    @surface += wetted
    @settled += wetted
  }
}

// Moves water from the wetter layer to the drier one. It's at the kind's own rate at 25°, faster
// when it's warmer, and stops at -10°.
fn Item.wick(edit self) {
  claim @water() == (old self).water()

  gap = (@core_share() - @surface_share()) * @kind.core_grams
  flow = gap * @kind.wicking * max(@temperature + 10 * degree, 0) / (35 * degree * 1000)
  outward = if flow > 0 {
    min(flow, min(@core, @kind.surface_grams * gram - @surface))
  } else {
    -min(-flow, min(@surface, @kind.core_grams * gram - @core))
  }

  @core -= outward
  @surface += outward
}
