// Moving from hook to hook.
import ./plan { Hook, bay_of, hook_count }

pub type Direction = left | right | up | down

// A hook's place along its rack. The lower rack has a gap in it, for the stove.
fn across(hook: Hook) -> Int { bay_of(hook).column * 2 + hook % 2 }

// The nearest hook in that direction, or the same hook at the end of a rack.
pub fn moved(from: Hook, direction: Direction) -> Hook {
  was_high = bay_of(from).is_high
  candidates = List.filled_by(hook_count, hook => Hook(hook)).filter(hook => match direction {
    :left => bay_of(hook).is_high == was_high and across(hook) < across(from)
    :right => bay_of(hook).is_high == was_high and across(hook) > across(from)
    :up => bay_of(hook).is_high
    :down => not bay_of(hook).is_high
  })

  candidates.min_by(hook => (across(hook) - across(from)).abs()) else from
}

test "every hook can be reached" {
  var reached: List<Hook> = [0], next = 0
  while next < reached.size {
    for direction in Direction.all { reached.push_unique(moved(reached[next], direction)) }
    next += 1
  }

  expect reached.size == hook_count
}

test "the cursor steps around the stove, and stops at the walls" {
  expect bay_of(moved(2 * Int(plan.Bay.right_low), :left)) == :left_low
  expect bay_of(moved(2 * Int(plan.Bay.over_stove), :down)) == :left_low
  expect moved(1, :right) == 1 and moved(1, :down) == 1
}
