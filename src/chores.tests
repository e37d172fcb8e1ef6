// The ways that tests keep a night.
import random
import ./night { Night }
import ./plan { hook_count }
import ./vents { Opening, Vent }

pub fn set_vent(edit night: Night, vent: Vent, opening: Opening) {
  while night.room.vents.opening(vent) != opening { night.turn_vent(vent) }
}

// The stove may refuse it.
pub fn offer_log(edit night: Night) {
  night.feed_stove() catch _ {}
}

// Runs the night, and feeds the stove in each minute that begins with less than `below_fuel` in it.
// A refused log fails the test, unless the basket is empty and `may_run_out` allows that.
pub fn stoke_for(
  edit night: Night,
  minutes: Int,
  below_fuel: Int = 2000,
  may_run_out: Bool = false,
) {
  for _ in 0..minutes {
    has_run_out = may_run_out and night.room.stove.logs == 0
    if night.room.stove.fuel < below_fuel and not has_run_out { night.feed_stove() }
    _ = night.pass_minute()
  }
}

// A keeper who acts at random. These are the chances that they swap two hooks, offer the stove a
// log and turn a vent. No time passes.
pub fn meddle(
  edit night: Night,
  edit rng: random.Rng,
  swapping: F64 = 1.0,
  feeding: F64 = 0.0,
  turning: F64 = 0.0,
) {
  if rng.chance(swapping) { night.swap(rng.below(hook_count), rng.below(hook_count)) }
  if rng.chance(feeding) { offer_log(edit night) }
  if rng.chance(turning) { night.turn_vent(Vent.all[rng.below(2)]) }
}

// Runs the night with a fire of a random size, while the logs last, and then meddles.
pub fn keep_at_random(edit night: Night, edit rng: random.Rng, minutes: Int, turning: F64) {
  stoke_for(edit night, minutes, below_fuel: rng.below(2000), may_run_out: true)
  meddle(edit night, edit rng, turning: turning)
}
