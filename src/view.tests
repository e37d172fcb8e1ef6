// A Session runs the view with no terminal.
import ./plan { Bay }
import ./gear
import ./vents

const escape = "\x1b"

type Game { state: App, session: ui.Session }

fn Game.new() -> Game { Game { state: App(1), session: ui.Session.new((80, 24)) } }

// Returns the screen after these keys.
fn Game.press(edit self, keys: Str) -> Text {
  @session.send_keys(keys, uses_alt: false)
  @session.render((edit provider) => with ui.View = edit provider { show(edit @state) }).text()
}

fn Game.wait(edit self, time: Duration) -> Text {
  for _ in 0..time.ms() / 20 {
    @session.advance(20ms)
    _ = @press("")
  }

  @press("")
}

// Runs the night, without the view, until the clock stops or the night ends.
fn Game.run_until_stopped(edit self) -> Text {
  @state.is_paused = false
  while not @state.is_paused and not @state.night().is_over() { @state.pass_minute() }
  @press("")
}

fn Game.kind_on(self, hook: Int) -> gear.Kind? { @state.night().room.hooks[hook]?.kind }

test "the night waits for Space, and Space stops it again" {
  var game = Game()
  expect game.wait(1s).contains("PAUSED") and game.state.night().time == 0
  _ = game.press(" ")
  expect game.wait(1s).contains("18:05")
  _ = game.press(" ")
  expect game.wait(1s).contains("18:05")
}

test "1, 2 and 3 run the night at three speeds" {
  var game = Game()
  (key, minutes) = each(("1", 2), ("2", 5), ("3", 16))
  _ = game.press(key)
  _ = game.wait(1s)
  expect game.state.night().time == minutes
}

test "Enter picks a thing up, and hangs it on another hook" {
  var game = Game()
  expect game.press("l\r").contains("leather boots:")
  expect not game.press(each("khhhhh\r", "\x1b[A" + "\x1b[D".repeat(5) + "\r")).contains("Holding")
  expect game.kind_on(1) is none and game.kind_on(2 * Int(Bay.over_stove)) == :leather_boots
}

test "hanging a thing on a full hook swaps the two" {
  var game = Game()
  socks = game.kind_on(0)
  _ = game.press("\rl\r")
  expect game.kind_on(0) == :leather_boots and game.kind_on(1) == socks
}

test "Esc lets go, and an empty hook has nothing to pick up" {
  var game = Game()
  before = game.state.night().room.hooks
  expect not game.press("\rh{escape}\r").contains("Holding")
  expect game.state.night().room.hooks == before
}

test "f feeds the stove until it's full, and r and w turn the vents" {
  var game = Game()
  expect game.press("ff").contains("A log goes in.") and game.press("f").contains("no room")
  _ = game.press("rww")
  expect game.state.night().room.vents == vents.Vents { roof: :ajar, window: :wide }
}

test "the clock stops for an arrival, and for a fire that has gone out" {
  var game = Game()
  expect game.run_until_stopped().contains("comes in dripping, and will leave at")
  expect game.run_until_stopped().contains("The fire has gone out.")
}

test "the clock stops when leather creaks" {
  var game = Game()
  _ = game.run_until_stopped()
  _ = game.press("l\rkhhhhh\rff")
  expect game.run_until_stopped().contains("leather boots. It's too hot there!")
}

test "a walker takes a thing even from the keeper's hands" {
  var game = Game()
  _ = game.press("\r")
  while not game.state.night().is_over() { _ = game.run_until_stopped() }
  expect game.state.lifted is none
}

test "the panels show who's in, who's due, and both layers of the chosen thing" {
  var game = Game()
  screen = game.press("l")
  [first, second] = game.state.night().evening.walkers else panic("the first night has two")
  expect screen.contains("{first.name} off {clock(first.leaves)}  socks {first.wetness / 10}")
  expect screen.contains("{second.name} off {clock(second.leaves)}  due in at")
  expect ["outside ■", "inside  ■", "strain  ·", "10 logs left", "roof vent shut"].all(
    part => screen.contains(part)
  )
  expect game.press("hhh").contains("An empty hook")
}

test "the water on the screen adds up, all night" {
  var game = Game()
  _ = game.press("r")
  while not game.state.night().is_over() {
    line = game.run_until_stopped().lines().first_where(row => row.starts_with("Water "))
      else panic("there's no account")
    grams = line.words().filter_map(word => word.to_int())
    expect grams.size == 6 and grams[0] == grams[1..].sum()
  }
}
