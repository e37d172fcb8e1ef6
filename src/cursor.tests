import ./samples { left_hook }

test "every hook can be reached" {
  var reached: List<Hook> = [0], next = 0
  while next < reached.size {
    for direction in Direction.all { reached.push_unique(moved(reached[next], direction)) }
    next += 1
  }

  expect reached.size == hook_count
}

test "the cursor steps around the stove, and stops at the walls" {
  expect bay_of(moved(left_hook(:right_low), :left)) == :left_low
  expect bay_of(moved(left_hook(:over_stove), :down)) == :left_low
  expect moved(1, :right) == 1 and moved(1, :down) == 1
}
