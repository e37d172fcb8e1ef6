// One night as it runs: walkers come in, the room does its work, and they leave when they said.
import ./air { Air, toward }
import ./evening { Evening, Minute, Walker }
import ./gear { Item }
import ./plan { Hook, hook_count }
import ./room { Room }
import ./vents { Vent }

// What a walker found as they left.
pub data Departure { walker: Walker, gear: List<Item>, hearth_air: Air, puddles: Int }

// Something that the keeper would notice.
pub type Event = arrived(Walker) | left(Departure) | creaked(Item) | cracked(Item) | fire_went_out

// Leather creaks when it's this many percent of the way to cracking.
const creaking_percent = 25

// Gear comes in half way between the weather's temperature and its wearer's.
const wearer_temperature = 20_000

pub type Night {
  pub readonly evening: Evening,
  pub readonly room: Room,
  pub readonly time: Minute = 0,
  pub readonly departures: List<Departure> = [],
}

pub fn Night.new(evening: Evening, logs: Size) -> Night {
  var night = Night { evening, room: Room(evening.weather.air(), logs) }
  _ = night.use_door()
  night
}

pub fn Night.is_over(self) -> Bool { @departures.size == @evening.walkers.size }

pub fn Night.owner_of(self, item: Item) -> read Walker { @evening.walkers[item.owner] }

pub fn Night.feed_stove(edit self) { @room.feed_stove() }
pub fn Night.turn_vent(edit self, vent: Vent) { @room.turn_vent(vent) }
pub fn Night.swap(edit self, a: Hook, b: Hook) { @room.swap(a, b) }

// Returns what happened in the minute.
pub fn Night.pass_minute(edit self) -> List<Event> {
  before = @room
  @room.pass_minute()
  @time += 1
  noises(before, @room) + @use_door()
}

fn noises(before: Room, after: Room) -> List<Event> {
  var events = List<Event>()
  if before.stove.fuel > 0 and after.stove.fuel == 0 { events.push(:fire_went_out) }
  for hook in 0..hook_count {
    (some(was), some(item)) = (before.hooks[hook], after.hooks[hook]) else continue
    if item.is_cracked() and not was.is_cracked() {
      events.push(:cracked(item))
    } else if was.strain_percent() < creaking_percent <= item.strain_percent() {
      events.push(:creaked(item))
    }
  }

  events
}

// Lets in and out everyone who's due at this minute.
fn Night.use_door(edit self) -> List<Event> {
  var events = List<Event>()
  for owner, walker in @evening.walkers {
    if walker.arrives == @time {
      temperature = toward(@room.outdoors.temperature, wearer_temperature, 500)
      for kind in walker.gear {
        @room.hang(Item.new(kind, owner, walker.wetness, temperature))
      }

      events.push(:arrived(walker))
    } else if walker.leaves == @time {
      gear = @room.take_down(owner).sorted_by(item => Int(item.kind))
      departure = Departure {
        walker,
        gear,
        hearth_air: @room.air_in(:hearth),
        puddles: @room.in_puddles(),
      }

      @departures.push(departure)
      events.push(:left(departure))
    }
  }

  events
}
