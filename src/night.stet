// One night as it runs: walkers come in, the room does its work, and they leave when they said.
import ./air { Air, toward }
import ./evening { Evening, Minute, Walker }
import ./gear { Item }
import ./plan { Bay, Hook, hook_count }
import ./room { Room }
import ./vents { Vent }

// What a walker found as they left.
pub data Departure { walker: Walker, gear: List<Item>, hearth_air: Air, puddles: Int }

// Something that the keeper would notice.
pub type Event = arrived(Walker) | left(Departure) | creaked(Item) | cracked(Item) | fire_went_out

// Leather creaks when it's this many percent of the way to cracking.
const creaking_percent = 25

// Gear comes in half way between the weather's temperature and its wearer's.
const wearer_temperature = 20_000

pub type Night {
  pub readonly evening: Evening,
  pub readonly room: Room,
  pub readonly time: Minute = 0,
  pub readonly departures: List<Departure> = [],
}
  // Those who have gone are just those whose time has come.
  claim @departures.size == @evening.walkers.count(walker => walker.leaves <= @time)
  claim every method {
    @evening == old @evening and (old @departures).is_prefix_of(@departures)
  }
  claim every method except [pass_minute] { @time == old @time and @departures == old @departures }

pub fn Night.new(evening: Evening, logs: Size) -> Night {
  claim result.evening == evening and result.time == 0 and result.room.stove.logs == logs

  var room = Room(evening.weather.air(), logs), departures = List<Departure>()
  _ = use_door(edit room, edit departures, evening.walkers, 0)
  Night { evening, room, departures }
}

pub fn Night.is_over(self) -> Bool {
  claim result == every walker in @evening.walkers { walker.leaves <= @time }

  @departures.size == @evening.walkers.size
}

pub fn Night.owner_of(self, item: Item) -> read Walker { @evening.walkers[item.owner] }

pub fn Night.feed_stove(edit self) { @room.feed_stove() }
pub fn Night.turn_vent(edit self, vent: Vent) { @room.turn_vent(vent) }
pub fn Night.swap(edit self, a: Hook, b: Hook) { @room.swap(a, b) }

// Returns what happened in the minute.
pub fn Night.pass_minute(edit self) -> List<Event> {
  claim @time == old @time + 1

  // Those who named this minute leave, and each is judged on the room as it is now.
  claim @departures.map(gone => gone.walker)
    == (old @departures).map(gone => gone.walker)
      + @evening.walkers.filter(walker => walker.leaves == @time)
  claim every gone in @departures[(old @departures).size..] { found(gone, @room) }

  before = @room
  @room.pass_minute()
  @time += 1
  noises(before, @room) + use_door(edit @room, edit @departures, @evening.walkers, @time)
}

fn noises(before: Room, after: Room) -> List<Event> {
  var events = List<Event>()
  if before.stove.fuel > 0 and after.stove.fuel == 0 { events.push(:fire_went_out) }
  for hook in 0..hook_count {
    (some(was), some(item)) = (before.hooks[hook], after.hooks[hook]) else continue
    if item.is_cracked() and not was.is_cracked() {
      events.push(:cracked(item))
    } else if was.strain_percent() < creaking_percent <= item.strain_percent() {
      events.push(:creaked(item))
    }
  }

  events
}

// Lets in and out everyone who's due at this minute.
fn use_door(
  edit room: Room,
  edit departures: List<Departure>,
  walkers: [Walker],
  time: Minute,
) -> List<Event> {
  claim room.air == old room.air and room.puddles == old room.puddles
  claim room.stove == old room.stove

  claim departures.map(gone => gone.walker)
    == (old departures).map(gone => gone.walker) + walkers.filter(walker => walker.leaves == time)
  claim (old departures).is_prefix_of(departures)
  claim every gone in departures[(old departures).size..] { found(gone, room) }

  var events = List<Event>()
  for owner, walker in walkers {
    if walker.arrives == time {
      hang_gear(edit room, owner, walker)
      events.push(:arrived(walker))
    } else if walker.leaves == time {
      departure = see_off(edit room, owner, walker)
      departures.push(departure)
      events.push(:left(departure))
    }
  }

  events
}

// The walker is judged on this room's real floor and air.
spec fn found(gone: Departure, room: Room) -> Bool {
  gone.puddles == room.puddles.sum() and gone.hearth_air == room.air[Int(Bay.hearth)]
}

fn hang_gear(edit room: Room, owner: Size, walker: Walker) {
  temperature = toward(room.outdoors.temperature, wearer_temperature, 500)
  for kind in walker.gear {
    room.hang(Item.new(kind, owner, walker.wetness, temperature))
  }
}

fn see_off(edit room: Room, owner: Size, walker: Walker) -> Departure {
  claim result.walker == walker and found(result, old room)

  // The gear is just as it hung, and is all of theirs and nobody else's.
  claim every item in result.gear { item.owner == owner and (old room).hooks.has(item) }
  claim every hook in (old room).hooks {
    if hook is some(item) and item.owner == owner { result.gear.has(item) }
  }

  claim result.gear.size == (old room).hooks.count(hook => hook?.owner == owner)

  gear = room.take_down(owner).sorted_by(item => Int(item.kind))
  Departure { walker, gear, hearth_air: room.air_in(:hearth), puddles: room.in_puddles() }
}
