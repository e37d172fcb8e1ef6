// One night as it runs: walkers come in, the room does its work, and they leave when they said.
import ./air { Air, Milligrams, toward }
import ./evening { Evening, Minute, Walker }
import ./gear { Item, Kind }
import ./plan { Bay, Hook, bay_of, hook_count }
import ./room { Room, count_hung, hung_a_minute, is_same_thing, only_shaken }
import ./vents { Gust, Vent }

// What a walker found as they left.
pub data Departure { walker: Walker, gear: List<Item>, hearth_air: Air, puddles: Int }

// Something that the keeper would notice.
pub type Event =
  | arrived(Walker)
  | left(Departure)
  | creaked(Item, Hook)
  | cracked(Item)
  | fire_went_out
  | gale_moved(Vent?)  // It's on this vent now, or else it has dropped.

// Gear comes in half way between the weather's temperature and its wearer's.
const wearer_temperature = 20_000

pub type Night {
  pub readonly evening: Evening,
  pub readonly room: Room,
  pub readonly time: Minute = 0,
  pub readonly departures: List<Departure> = [],
}
  // Those who have gone are just those whose time has come.
  claim @departures.size == @evening.walkers.count(walker => walker.leaves <= @time)
  // The racks hold the gear of those who are in, and nothing else.
  claim racks_match(@room.hooks, @evening.walkers, @time)
  claim every gone in @departures { has_own_gear(gone, @evening.walkers) }
  // The water that they were judged on is the water that left the room with them.
  claim @room.packed == water_taken(@departures)
  claim keeps_to_forecast(@room.gust, @evening, @time)
  claim every method {
    @evening == old @evening and (old @departures).is_prefix_of(@departures)
  }
  claim every method except [pass_minute] { @time == old @time and @departures == old @departures }
  // Only the keeper takes a log from the basket, or turns a vent.
  claim every method except [feed_stove] { @room.stove.logs == old @room.stove.logs }
  claim every method except [turn_vent] { @room.vents == old @room.vents }
  // Tending the stove or the vents does nothing to the gear, so it can't cut a thing's wait short.
  claim every method except [swap, shake, pass_minute] { @room.hooks == old @room.hooks }

// Two hours on the first vent, two on the other, and calm before and after.
spec fn keeps_to_forecast(blowing: Gust?, evening: Evening, time: Int) -> Bool {
  gale = evening.gale else return blowing is none
  gust = blowing else return time < gale.begins or time >= gale.begins + 240
  gale.begins <= time < gale.begins + 240
    and (gust.vent == gale.first) == (time < gale.begins + 120)
    and gust.is_wet == (evening.weather != :frost and evening.weather != :breeze)
}

spec fn count_due(walkers: [Walker], time: Int, owner: Int, kind: Kind) -> Int {
  walker = walkers.get(owner) else return 0
  if walker.arrives <= time < walker.leaves { walker.gear.count(each => each == kind) } else { 0 }
}

spec fn racks_match(hooks: [Item?], walkers: [Walker], time: Int) -> Bool {
  every owner: Size {
    every kind: Kind {
      count_hung(hooks, owner, kind) == count_due(walkers, time, owner, kind)
    }
  }
}

// They left with nobody else's things, and with as many of each kind as they brought.
spec fn has_own_gear(gone: Departure, walkers: [Walker]) -> Bool {
  (every item in gone.gear { walkers.get(item.owner) == gone.walker }) and every kind: Kind {
    gone.gear.count(item => item.kind == kind) == gone.walker.gear.count(each => each == kind)
  }
}

spec fn water_taken(departures: [Departure]) -> Int {
  departures.sum(gone => gone.gear.sum(item => item.surface + item.core))
}

pub fn Night.new(evening: Evening, logs: Size) -> Night {
  claim result.evening == evening and result.time == 0 and result.room.stove.logs == logs

  var room = Room(evening.weather.air(), logs), departures = List<Departure>()
  _ = use_door(edit room, edit departures, evening.walkers, 0)
  Night { evening, room, departures }
}

pub fn Night.is_over(self) -> Bool {
  claim result == every walker in @evening.walkers { walker.leaves <= @time }

  @departures.size == @evening.walkers.size
}

pub fn Night.owner_of(self, item: Item) -> read Walker { @evening.walkers[item.owner] }

pub fn Night.title_of(self, item: Item) -> Text { "{@owner_of(item).name}'s {item.kind.title}" }

pub fn Night.feed_stove(edit self) {
  claim fails == (old @room.stove.logs == 0 or old @room.stove.fuel > 2000)
  claim @room.stove.logs == old @room.stove.logs - if fails { 0 } else { 1 }
  claim @room.stove.fuel == old @room.stove.fuel + if fails { 0 } else { 1000 }

  @room.feed_stove()
}

pub fn Night.turn_vent(edit self, vent: Vent) {
  claim (@room.vents.roof != old @room.vents.roof) == (vent is :roof)
  claim (@room.vents.window != old @room.vents.window) == (vent is :window)

  @room.turn_vent(vent)
}

pub fn Night.swap(edit self, a: Hook, b: Hook) {
  claim every hook in 0..hook_count {
    @room.hooks[hook] == (old @room).hooks[if hook == a { b } else if hook == b { a } else { hook }]
  }

  @room.swap(a, b)
}

pub fn Night.shake(edit self, hook: Hook) -> Milligrams {
  claim match (old @room).hooks[hook] {
    none => succeeds and result == 0 and @room == old @room
    some(was) if @time < was.next_shake => fails and @room == old @room
    some(was) => succeeds
      and result == min(was.surface / 10, (old @room).air[hook / 2].spare())
      and only_shaken(@room, old @room, hook, result)
      and @room.hooks[hook]?.next_shake == @time + 30
  }

  @room.shake(hook, @time)
}

// Returns what happened in the minute, beginning with any change in the gale.
pub fn Night.pass_minute(edit self) -> List<Event> {
  claim @time == old @time + 1

  // Those who named this minute leave, and each is judged on the room as it is now.
  claim @departures.map(gone => gone.walker)
    == (old @departures).map(gone => gone.walker)
      + @evening.walkers.filter(walker => walker.leaves == @time)
  claim every gone in @departures[(old @departures).size..] { found(gone, @room) }

  // The gear of those who stay is still where it was hung, and has had its minute there.
  claim every hook in 0..hook_count {
    if stays((old @room).hooks[hook], @evening.walkers, @time) {
      is_same_thing(@room.hooks[hook], (old @room).hooks[hook])
        and hung_a_minute(@room.hooks[hook], (old @room).hooks[hook], @room.warmth_at(bay_of(hook)))
    }
  }

  // The keeper hears of all that the clock has to stop for.
  claim result.has(:fire_went_out) == (old @room.stove.fuel > 0 and @room.stove.fuel == 0)
  claim if @room.gust != old @room.gust { result.first() == :gale_moved(@room.gust?.vent) }
  claim every walker in @evening.walkers {
    if walker.arrives == @time { result.has(:arrived(walker)) }
  }

  claim every hook in 0..hook_count {
    if passes_a_quarter((old @room).hooks[hook], @room.hooks[hook]) {
      result.any(event => event is :creaked(_, _))
    }
  }

  // A creak is only ever from a thing that's still there to be moved, on the hook that it names.
  claim every event in result {
    if event is :creaked(item, hook) { @room.hooks[hook] == item }
  }

  before = @room
  @room.pass_minute()
  @time += 1
  @room.set_gust(@evening.gust_at(@time))

  heard = noises(before, @room)
  at_door = use_door(edit @room, edit @departures, @evening.walkers, @time)
  heard.filter(noise => still_matters(noise, @room)) + at_door
}

spec fn stays(hung: Item?, walkers: [Walker], time: Int) -> Bool {
  hung is some(item) and walkers.get(item.owner)?.leaves != time
}

// The leather on a hook has just come a quarter of the way to cracking.
pub spec fn passes_a_quarter(earlier: Item?, later: Item?) -> Bool {
  (earlier, later) is (some(was), some(item)) and was.strain < 150_000 <= item.strain
}

// All that the keeper hears between two minutes.
fn noises(before: Room, after: Room) -> List<Event> {
  claim result.has(:fire_went_out) == (before.stove.fuel > 0 and after.stove.fuel == 0)
  claim if after.gust != before.gust { result.first() == :gale_moved(after.gust?.vent) }
  claim every event in result {
    if event is :creaked(item, hook) { after.hooks[hook] == item }
  }

  claim every hook in 0..hook_count {
    if passes_a_quarter(before.hooks[hook], after.hooks[hook]) and after.hooks[hook] is some(item) {
      result.has(:creaked(item, hook))
    }
  }

  var events = List<Event>()
  if after.gust != before.gust { events.push(:gale_moved(after.gust?.vent)) }
  if before.stove.fuel > 0 and after.stove.fuel == 0 { events.push(:fire_went_out) }
  for hook in 0..hook_count {
    (some(was), some(item)) = (before.hooks[hook], after.hooks[hook]) else continue
    if item.has_creaked() and not was.has_creaked() { events.push(:creaked(item, hook)) }
    if item.is_cracked() and not was.is_cracked() { events.push(:cracked(item)) }
  }

  events
}

// A crack costs stars even as its owner leaves, but a creak matters only for what stays behind.
fn still_matters(noise: Event, room: Room) -> Bool {
  if noise is :creaked(item, hook) { room.hooks[hook] == item } else { true }
}

// Lets in and out everyone who's due at this minute.
fn use_door(
  edit room: Room,
  edit departures: List<Departure>,
  walkers: [Walker],
  time: Minute,
) -> List<Event> {
  proved require racks_match(room.hooks, walkers, time - 1)

  claim racks_match(room.hooks, walkers, time)
  claim every gone in departures[(old departures).size..] { has_own_gear(gone, walkers) }

  claim room.packed - water_taken(departures) == old room.packed - water_taken(old departures)
  claim room.air == old room.air and room.puddles == old room.puddles
  claim room.stove == old room.stove and room.vents == old room.vents
  claim room.outdoors == old room.outdoors and room.gust == old room.gust
  claim every hook in 0..hook_count {
    room.hooks[hook] == (old room).hooks[hook] or (room.hooks[hook]?.strain else 0) == 0
  }

  claim every hook in 0..hook_count {
    if stays((old room).hooks[hook], walkers, time) { room.hooks[hook] == (old room).hooks[hook] }
  }

  claim every event in result { event is :arrived(_) | :left(_) }
  claim every walker in walkers {
    if walker.arrives == time { result.has(:arrived(walker)) }
  }

  claim departures.map(gone => gone.walker)
    == (old departures).map(gone => gone.walker) + walkers.filter(walker => walker.leaves == time)
  claim (old departures).is_prefix_of(departures)
  claim every gone in departures[(old departures).size..] { found(gone, room) }

  var events = List<Event>()
  for owner, walker in walkers {
    invariant every other: Size {
      every kind: Kind {
        count_hung(room.hooks, other, kind)
          == count_due(walkers, if other < owner { time } else { time - 1 }, other, kind)
      }
    }

    if walker.arrives == time {
      hang_gear(edit room, owner, walker)
      events.push(:arrived(walker))
    } else if walker.leaves == time {
      departure = see_off(edit room, owner, walker)
      departures.push(departure)
      events.push(:left(departure))
    }
  }

  events
}

// The walker is judged on this room's real floor and air.
spec fn found(gone: Departure, room: Room) -> Bool {
  gone.puddles == room.puddles.sum() and gone.hearth_air == room.air[Int(Bay.hearth)]
}

fn hang_gear(edit room: Room, owner: Size, walker: Walker) {
  claim every other: Size {
    every kind: Kind {
      count_hung(room.hooks, other, kind)
        == count_hung((old room).hooks, other, kind)
          + if other == owner { walker.gear.count(each => each == kind) } else { 0 }
    }
  }

  temperature = toward(room.outdoors.temperature, wearer_temperature, 500)
  for kind in walker.gear {
    room.hang(Item.new(kind, owner, walker.wetness, temperature))
  }
}

fn see_off(edit room: Room, owner: Size, walker: Walker) -> Departure {
  claim result.walker == walker and found(result, old room)

  // The gear is just as it hung, and is all of theirs and nobody else's.
  claim every item in result.gear { item.owner == owner and (old room).hooks.has(item) }
  claim every hook in (old room).hooks {
    if hook is some(item) and item.owner == owner { result.gear.has(item) }
  }

  claim result.gear.size == (old room).hooks.count(hook => hook?.owner == owner)

  claim every kind: Kind {
    result.gear.count(item => item.kind == kind) == count_hung((old room).hooks, owner, kind)
  }

  claim every other: Size {
    every kind: Kind {
      count_hung(room.hooks, other, kind)
        == if other == owner { 0 } else { count_hung((old room).hooks, other, kind) }
    }
  }

  gear = room.take_down(owner).sorted_by(item => Int(item.kind))
  Departure { walker, gear, hearth_air: room.air_in(:hearth), puddles: room.in_puddles() }
}
