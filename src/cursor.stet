// Moving from hook to hook.
import ./plan { Hook, bay_of, hook_count }

pub type Direction = left | right | up | down

// A hook's place along its rack. The lower rack has a gap in it, for the stove.
fn across(hook: Hook) -> Int { bay_of(hook).column * 2 + hook % 2 }

// The nearest hook in that direction, or the same hook at the end of a rack.
pub fn moved(from: Hook, direction: Direction) -> Hook {
  was_high = bay_of(from).is_high
  candidates = List.filled_by(hook_count, hook => Hook(hook)).filter(hook => match direction {
    :left => bay_of(hook).is_high == was_high and across(hook) < across(from)
    :right => bay_of(hook).is_high == was_high and across(hook) > across(from)
    :up => bay_of(hook).is_high
    :down => not bay_of(hook).is_high
  })

  candidates.min_by(hook => (across(hook) - across(from)).abs()) else from
}
