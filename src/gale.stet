// A night's gale, which blows on one vent, then on the other, and then drops.
import random
import ./evening { Minute, at_time }
import ./vents { Vent }

const minutes_on_each_vent = 120

// It begins on an hour or half hour from 21:00 to 00:00.
pub data Gale { begins: Minute, first: Vent }
  where at_time(21) <= begins <= at_time(0) and begins % 30 == 0

pub fn Gale.new(edit rng: random.Rng) -> Gale {
  Gale { begins: at_time(21) + 30 * rng.below(7), first: Vent.all[rng.below(2)] }
}

pub fn Gale.turns(self) -> Minute { @begins + minutes_on_each_vent }
pub fn Gale.drops(self) -> Minute { @turns() + minutes_on_each_vent }

// The vent that it's on in the minute that begins at `time`.
pub fn Gale.vent_at(self, time: Minute) -> Vent? {
  if time < @begins or time >= @drops() { return none }
  if time < @turns() { @first } else { @first.other() }
}

test "a gale can begin on either vent, at each half hour from 21:00 to 00:00" {
  var rng = random.new(1), seen = Set<(Text, Vent)>()
  for _ in 0..200 {
    gale = Gale(edit rng)
    seen.add((evening.clock(gale.begins), gale.first))
  }

  time: Text = each("21:00", "21:30", "22:00", "22:30", "23:00", "23:30", "00:00")
  expect seen.size == 14 and seen.has((time, each(Vent.all)))
}
