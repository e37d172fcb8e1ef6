// The drying room: its air, its puddles, its racks and its stove, and the account of its water.
part room_specs

import ./air { Air, Milligrams, Share, Temperature, capacity, degree, mix, toward }
import ./evening { Minute }
import ./gear { Item, Kind, rushing }
import ./plan { Bay, Hook, bay_at, bay_count, bay_of, columns, hook_count, hooks_in }
import ./stove { Stove }
import ./vents { Gust, Vent, Vents }

// How far neighbouring bays move toward each other as they mix. Warm air rises, so heat passes
// quickly from a warmer low bay to the one above it, and slowly back down.
const sideways_heat_share = 80
const rising_heat_share = 250
const sinking_heat_share = 50
const vapour_share = 150

// The racks and rafters store heat, so fresh air cools a bay this many times slower than it dries
// it.
const heat_inertia = 2

// By day the room is aired and mopped, and the stove takes the chill off it.
const evening_temperature = 14 * degree
const evening_humidity = 500

pub type Room {
  pub readonly outdoors: Air,
  // What the gale will do in the coming minute, if one is blowing.
  pub readonly gust: Gust? = none,
  pub readonly stove: Stove,
  pub readonly vents: Vents = Vents {},
  pub readonly air: [Air; bay_count],
  pub readonly hooks: [Item?; hook_count],
  pub readonly puddles: [Milligrams; columns],
  // The water that was in the evening's air, and all that has come in since.
  pub readonly brought_in: Milligrams,
  // The water that's in gear that has left with its owner.
  pub readonly packed: Milligrams = 0,
  pub readonly vented: Milligrams = 0,
}
  claim @brought_in
    == water_in_gear(@hooks) + @packed + water_in_air(@air) + @puddles.sum() + @vented
  claim every bay_air in @air { bay_air.vapour <= capacity(bay_air.temperature) }
  // Nothing is ever struck off the account.
  claim every method { @brought_in >= old @brought_in and @vented >= old @vented }
  // Only time or a shake moves water about, and only a walker carries any off.
  claim every method except [pass_minute, shake] { @air == old @air }
  claim every method except [pass_minute] { @vented == old @vented }
  claim every method except [pass_minute, let_spray_in] { @puddles == old @puddles }
  claim every method except [take_down] { @packed == old @packed }
  claim every method except [hang, swap, shake, take_down, pass_minute, let_spray_in] {
    @hooks == old @hooks
  }
  claim every method except [feed_stove] { @stove.logs == old @stove.logs }
  claim every method except [turn_vent] { @vents == old @vents }
  claim every method except [set_gust] { @gust == old @gust }
  claim every method { @outdoors == old @outdoors }

pub fn Room.new(outdoors: Air, logs: Size) -> Room {
  claim result.outdoors == outdoors and result.stove.logs == logs and result.stove.fuel == 1000
  claim result.vents.roof == :shut and result.vents.window == :shut
  claim every hook in result.hooks { hook is none }
  claim result.brought_in == water_in_air(result.air)

  fresh = Air.with_humidity(evening_temperature, evening_humidity)
  Room {
    outdoors,
    stove: Stove.new(logs),
    air: [fresh; bay_count],
    hooks: [none; hook_count],
    puddles: [0; columns],
    brought_in: fresh.vapour * bay_count,
  }
}

pub fn Room.air_in(self, bay: Bay) -> Air { @air[Int(bay)] }

// The temperature that gear in this bay is heading for, with the stove's heat and the wall's cold.
pub fn Room.warmth_at(self, bay: Bay) -> Temperature {
  warmth_in(bay, @air_in(bay), @stove.temperature, @outdoors.temperature)
}

pub fn Room.is_condensing(self, bay: Bay) -> Bool {
  @air_in(bay).vapour > capacity(coldest_surface(bay, @air_in(bay), @outdoors.temperature))
}

// The gale will blow water into this bay in the coming minute.
pub fn Room.is_sprayed(self, bay: Bay) -> Bool {
  claim result == (spray_into(self, bay) > 0)

  Vent.all.any(vent => vent.bay == bay and @vents.spray_at(vent, @gust) > 0)
}

// From socks to coat.
pub fn Room.gear_of(self, owner: Size) -> List<Item> {
  @hooks
    .filter_map(hook => hook)
    .filter(item => item.owner == owner)
    .sorted_by(item => Int(item.kind))
}

pub fn water_on(hook: Item?) -> Int {
  claim result == (hook?.surface else 0) + (hook?.core else 0)

  if hook is some(item) { item.surface + item.core } else { 0 }
}

pub fn Room.in_gear(self) -> Int {
  claim result == water_in_gear(@hooks)

  @hooks.sum(hook => water_on(hook))
}

pub fn Room.in_puddles(self) -> Int { @puddles.sum() }

pub fn Room.feed_stove(edit self) { @stove.feed() }

pub fn Room.turn_vent(edit self, vent: Vent) { @vents.turn(vent) }

pub fn Room.set_gust(edit self, gust: Gust?) { @gust = gust }

// Hangs a thing on the free hook that's nearest the door.
pub fn Room.hang(edit self, item: Item) {
  claim @brought_in == old @brought_in + item.water()
  claim any hook in 0..hook_count { (old @hooks)[hook] is none and @hooks[hook] == item }
  claim every hook in 0..hook_count {
    is_first_free = (old @hooks)[hook] is none
      and every nearer in 0..hook { (old @hooks)[nearer] is not none }
    @hooks[hook] == if is_first_free { item } else { (old @hooks)[hook] }
  }

  hook =
    @hooks.find_where(hung => hung is none) else panic("there's a hook for all of a party's gear")
  @hooks[hook] = item
  @brought_in += item.water()
}

// Exchanges what's on two hooks, either of which may be empty.
pub fn Room.swap(edit self, a: Hook, b: Hook) {
  claim @hooks[a] == (old @hooks)[b] and @hooks[b] == (old @hooks)[a]
  claim every other in 0..hook_count {
    if other != a and other != b { @hooks[other] == (old @hooks)[other] }
  }

  @hooks.swap(a, b)
}

// Shakes what's on a hook into its bay's air, and returns the water that came out.
pub fn Room.shake(edit self, hook: Hook, time: Minute) -> Milligrams {
  edit item = @hooks[hook] else return 0
  item.shake(edit @air[Int(bay_of(hook))], time)
}

// Takes down all of one walker's gear, for them to leave in.
pub fn Room.take_down(edit self, owner: Size) -> List<Item> {
  claim every item in result { item.owner == owner and (old @hooks).has(item) }
  claim result.size == (old @hooks).count(hook => hook?.owner == owner)
  claim every kind: Kind {
    result.count(item => item.kind == kind) == count_hung(old @hooks, owner, kind)
  }

  claim @packed == old @packed + result.sum(item => item.surface + item.core)
  claim every hook in 0..hook_count {
    if (old @hooks)[hook] is some(item) and item.owner == owner {
      @hooks[hook] is none and result.has(item)
    } else {
      @hooks[hook] == (old @hooks)[hook]
    }
  }

  var taken = List<Item>()
  for hook in 0..hook_count {
    if @hooks[hook] is some(item) and item.owner == owner {
      taken.push(item)
      @packed += item.water()
      @hooks[hook] = none
    }
  }

  taken
}

pub fn Room.pass_minute(edit self) {
  // Nothing leaves its hook, changes hands or is mended.
  claim every hook in 0..hook_count { is_same_thing(@hooks[hook], (old @hooks)[hook]) }

  claim every hook in 0..hook_count { had_warning(@hooks[hook], (old @hooks)[hook]) }
  claim every hook in 0..hook_count { harmed_only_if_rushed(@hooks[hook], (old @hooks)[hook]) }

  // Every thing has its minute, once, at the warmth that its rail is given to show.
  claim every hook in 0..hook_count {
    hung_a_minute(@hooks[hook], (old @hooks)[hook], @warmth_at(bay_of(hook)))
  }

  // Nothing loses more than its surface held.
  claim every hook in 0..hook_count { dried_from_outside(@hooks[hook], (old @hooks)[hook]) }

  // Spray lands once, before anything has dried.
  claim every hook in 0..hook_count {
    (@hooks[hook]?.spray_taken else 0)
      == ((old @hooks)[hook]?.spray_taken else 0) + spray_on(old self, hook)
  }

  // The account can't be balanced by blaming the vents for more than they carried.
  claim @vented
    == old @vented + max(carried_out(old self, :roof), 0) + max(carried_out(old self, :window), 0)
  claim @brought_in
    == old @brought_in
      + all_spray(old self)
      - min(carried_out(old self, :roof), 0)
      - min(carried_out(old self, :window), 0)
  claim if @vents.roof == :shut and @vents.window == :shut {
    @brought_in == old @brought_in and @vented == old @vented
  }

  @let_spray_in()
  @stove.pass_minute(@outdoors.temperature)
  warm(edit @air, @stove.temperature, @outdoors.temperature)
  for vent in Vent.all {
    let_out = ventilate(edit @air[Int(vent.bay)], @outdoors, @vents.exchange(vent, @gust))
    if let_out > 0 { @vented += let_out } else { @brought_in -= let_out }
  }

  circulate(edit @air)
  dry_gear(edit @hooks, edit @air, @stove.temperature, @outdoors.temperature)
  settle(edit @air, edit @puddles, @outdoors.temperature)
}

// A wet gale's spray, which falls half on each hook in its vent's bay.
fn Room.let_spray_in(edit self) {
  claim @brought_in == old @brought_in + all_spray(old self)
  claim every hook in 0..hook_count {
    only_sprayed(@hooks[hook], (old @hooks)[hook], spray_on(old self, hook))
  }

  claim every column in 0..columns {
    @puddles[column] - (old @puddles)[column] == match column {
      0 => run_off_in(old self, :window_low)
      3 => run_off_in(old self, :right_high)
      else => 0
    }
  }

  // A keeper who has shut the gale out, or has only a dry one, comes to no harm from its water.
  claim if not (@gust is some(gust) and gust.is_wet and @vents.opening(gust.vent) != :shut) {
    self == old self
  }

  Gust { vent, .. } = @gust else return
  spray = @vents.spray_at(vent, @gust)
  @brought_in += spray
  for hook in hooks_in(vent.bay) {
    run_off = if edit @hooks[hook] is some(item) { item.take_spray(spray / 2) } else { spray / 2 }
    @puddles[vent.bay.column] += run_off
  }
}

fn warm(edit bays: [Air; bay_count], iron: Temperature, outdoors: Temperature) {
  claim every at in 0..bay_count { bays[at].vapour == (old bays)[at].vapour }

  for at, bay in Bay.all {
    heated = toward(bays[at].temperature, iron, bay.heating)
    bays[at].temperature = toward(heated, outdoors, bay.leak)
  }
}

// Returns the water that went out, which is negative if the night air was the moister.
fn ventilate(edit inside: Air, outdoors: Air, exchange: Share) -> Int {
  let_out = (inside.vapour - outdoors.vapour) * exchange / 1000
  inside.vapour -= let_out
  inside.temperature = toward(inside.temperature, outdoors.temperature, exchange / heat_inertia)
  let_out
}

fn circulate(edit bays: [Air; bay_count]) {
  claim water_in_air(bays) == water_in_air(old bays)

  for column in 0..columns {
    low = bay_at(column, false)
    high = bay_at(column, true)
    is_rising = bays[Int(low)].temperature > bays[Int(high)].temperature
    mix_bays(edit bays, low, high, if is_rising { rising_heat_share } else { sinking_heat_share })
  }

  // One sweep would favour the side that it ended on, so this goes across and back.
  for (left, right) in [(0, 1), (1, 2), (2, 3), (3, 4), (3, 4), (2, 3), (1, 2), (0, 1)] {
    for is_high in [false, true] {
      mix_bays(edit bays, bay_at(left, is_high), bay_at(right, is_high), sideways_heat_share)
    }
  }
}

fn mix_bays(edit bays: [Air; bay_count], a: Bay, b: Bay, heat_share: Share) {
  claim water_in_air(bays) == water_in_air(old bays)

  bays.edit_two(
    Int(a),
    Int(b),
    (edit one, edit other) => mix(edit one, edit other, heat_share, vapour_share),
  )
}

fn dry_gear(
  edit hooks: [Item?; hook_count],
  edit bays: [Air; bay_count],
  iron: Temperature,
  outdoors: Temperature,
) {
  claim water_in_gear(hooks) + water_in_air(bays)
    == water_in_gear(old hooks) + water_in_air(old bays)
  claim every hook in 0..hook_count { is_same_thing(hooks[hook], (old hooks)[hook]) }
  claim every hook in 0..hook_count { dried_from_outside(hooks[hook], (old hooks)[hook]) }
  claim every hook in 0..hook_count { had_warning(hooks[hook], (old hooks)[hook]) }
  claim every hook in 0..hook_count { harmed_only_if_rushed(hooks[hook], (old hooks)[hook]) }
  claim every hook in 0..hook_count { hooks[hook]?.spray_taken == (old hooks)[hook]?.spray_taken }
  claim every hook in 0..hook_count {
    warmth = warmth_in(bay_of(hook), bays[hook / 2], iron, outdoors)
    hung_a_minute(hooks[hook], (old hooks)[hook], warmth)
  }

  // Gear trades water only with its own bay's air, and can't dry past what that air will hold.
  claim every bay in 0..hook_count / 2 {
    hung_in(hooks, bay) + bays[bay].vapour == hung_in(old hooks, bay) + (old bays)[bay].vapour
  }

  claim every bay in 0..hook_count / 2 {
    if hung_in(hooks, bay) < hung_in(old hooks, bay) {
      bays[bay].vapour <= capacity(bays[bay].temperature)
    }
  }

  for hook in 0..hook_count {
    edit item = hooks[hook] else continue
    bay = bay_of(hook)
    edit beside = bays[Int(bay)]
    item.pass_minute(edit beside, warmth_in(bay, beside, iron, outdoors))
  }
}

fn warmth_in(bay: Bay, bay_air: Air, iron: Temperature, outdoors: Temperature) -> Temperature {
  toward(toward(bay_air.temperature, iron, bay.stove_heat), outdoors, bay.wall_cold)
}

// What condenses in a bay runs down to the puddle below it, which only the low bay's air can dry.
fn settle(edit bays: [Air; bay_count], edit puddles: [Milligrams; columns], outdoors: Temperature) {
  claim water_in_air(bays) + puddles.sum() == water_in_air(old bays) + (old puddles).sum()
  claim every bay_air in bays { bay_air.vapour <= capacity(bay_air.temperature) }
  claim every at in 0..bay_count { bays[at].temperature == (old bays)[at].temperature }

  // No water moves sideways as it settles, and none rises from a puddle to a high bay.
  claim every column in 0..columns {
    air_over(bays, column) + puddles[column] == air_over(old bays, column) + (old puddles)[column]
  }

  claim every at, bay in Bay.all {
    if bay.is_high { bays[at].vapour <= (old bays)[at].vapour }
  }

  // Air gives up water at its own bay's coldest surface, and only if it's too moist for that.
  claim every at, bay in Bay.all {
    if excess((old bays)[at], bay, outdoors) >= 20 { bays[at].vapour < (old bays)[at].vapour }
  }

  claim every at, bay in Bay.all {
    if bays[at].vapour < (old bays)[at].vapour { excess((old bays)[at], bay, outdoors) > 0 }
  }

  for at, bay in Bay.all {
    // The prover can find this for itself, but only by its longer search.
    invariant every column in 0..columns {
      air_over(bays, column) + puddles[column] == air_over(old bays, column) + (old puddles)[column]
    }

    surface = coldest_surface(bay, bays[at], outdoors)
    if not bay.is_high { bays[at].take_up(edit puddles[bay.column], surface) }
    puddles[bay.column] += bays[at].condense(surface)
  }
}

fn coldest_surface(bay: Bay, bay_air: Air, outdoors: Temperature) -> Temperature {
  claim result == bay_air.temperature - (bay_air.temperature - outdoors) * bay.chill / 1000

  toward(bay_air.temperature, outdoors, bay.chill)
}
