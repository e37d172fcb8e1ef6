// A Session runs the view with no terminal.
import ./cells { cells_in }
import ./evening { at_time }
import ./gear
import ./guest_book
import ./night { Night }
import ./plan { Bay, Hook }
import ./samples { left_hook, new_walker, night_of }
import ./vents

const escape = "\x1b"
const up_arrow = "\x1b[A"
const left_arrow = "\x1b[D"

type Game { state: App, session: ui.Session }

fn Game.at_start(seed: Int = 1) -> Game {
  Game { state: App(seed), session: ui.Session.new((80, 24)) }
}

// A game whose first night has begun.
fn Game.new(seed: Int = 1) -> Game {
  var game = Game.at_start(seed)
  _ = game.press("\r")
  game
}

fn Game.on(night: Night) -> Game {
  var game = Game()
  game.state.week.tonight = night
  game
}

// A game at its first morning's guest book.
fn Game.at_guest_book() -> Game {
  var game = Game()
  game.finish_night()
  game
}

fn Game.render(edit self) -> tui.Frame {
  @session.render((edit provider) => with ui.View = edit provider {
    show(edit @state, :true_color)
  })
}

// Returns the screen after these keys.
fn Game.press(edit self, keys: Str) -> Text {
  @session.send_keys(keys, uses_alt: false)
  @render().text()
}

fn Game.wait(edit self, time: Duration) -> Text {
  for _ in 0..time.ms() / 20 {
    @session.advance(20ms)
    _ = @press("")
  }

  @press("")
}

// Runs the night, without the view, until the clock stops or the night ends.
fn Game.run_until_stopped(edit self) -> Text {
  @state.is_paused = false
  while not @state.is_paused and not @state.night().is_over() { @state.pass_minute() }
  @press("")
}

// Runs the night to this time, whatever stops the clock on the way.
fn Game.run_to(edit self, hour: Int, minute: Int) {
  while @state.night().time < at_time(hour, minute) { @state.pass_minute() }
}

// Runs the night to its end, whatever stops the clock on the way.
fn Game.finish_night(edit self) {
  while @state.stage is :night { @state.pass_minute() }
}

fn Game.swap(edit self, a: Hook, b: Hook) { @state.week.tonight.swap(a, b) }

// Returns the screen with this hook chosen.
fn Game.inspect(edit self, hook: Hook) -> Text {
  @state.cursor = hook
  @press("")
}

fn Game.kind_on(self, hook: Int) -> gear.Kind? { @state.night().room.hooks[hook]?.kind }

fn header_on(screen: Str) -> Text { screen.lines()[0] }
fn notice_on(screen: Str) -> Text { screen.lines()[22].trim() }
fn keys_on(screen: Str) -> Text { screen.lines()[23] }

// The inspector's percents: outside, inside and, for leather, strain.
fn layer_readings(screen: Str) -> List<Int> {
  screen.lines()
    .filter(row => ["outside ", "inside  ", "strain  "].any(title => row.contains(title)))
    .filter_map(row => (try row.words().last()).trim_suffix("%").to_int())
}

// ---- The clock ----

test "the night waits for Space, and Space stops it again" {
  var game = Game()
  expect game.wait(1s).contains("PAUSED") and game.state.night().time == 0
  _ = game.press(" ")
  expect game.wait(1s).contains("18:05")
  _ = game.press(" ")
  expect game.wait(1s).contains("18:05")
}

test "1, 2 and 3 run the night at three speeds" {
  var game = Game()
  (key, minutes) = each(("1", 2), ("2", 5), ("3", 16))
  _ = game.press(key)
  _ = game.wait(1s)
  expect game.state.night().time == minutes
}

test "the top line shows the speed, which the next night keeps, though it opens paused by the door" {
  var game = Game(seed: 3)
  for (key, arrows) in [(" ", 2), ("1", 1), ("3", 3)] {
    expect header_on(game.press(key)).count("▶") == arrows
  }

  expect game.press("k").contains("Air over the door:")
  game.finish_night()
  screen = game.press("c\r")
  expect header_on(screen).contains("Night 2 of 7") and header_on(screen).contains("PAUSED")
  expect screen.contains("Cai's wool socks, at") and screen.contains("Air by the door:")
  expect header_on(game.press(" ")).count("▶") == 3
}

test "the clock stops for an arrival, and for a fire that has gone out" {
  var game = Game()
  expect game.run_until_stopped().contains("comes in dripping, and will leave at")
  expect game.run_until_stopped().contains("The fire has gone out.")
}

// ---- Moving gear ----

test "Enter picks a thing up, and hangs it on another hook" {
  var game = Game()
  expect game.press("l\r").contains("leather boots:")
  expect not game.press(each("khhhhh\r", "{up_arrow}{left_arrow.repeat(5)}\r")).contains("Holding")
  expect game.kind_on(1) is none and game.kind_on(left_hook(:over_stove)) == :leather_boots
}

test "hanging a thing on a full hook swaps the two" {
  var game = Game()
  socks = game.kind_on(0)
  _ = game.press("\rl\r")
  expect game.kind_on(0) == :leather_boots and game.kind_on(1) == socks
}

test "Esc lets go, and an empty hook has nothing to pick up" {
  var game = Game()
  before = game.state.night().room.hooks
  expect not game.press("\rh{escape}\r").contains("Holding")
  expect game.state.night().room.hooks == before
}

test "Enter twice on one thing leaves the screen just as it was" {
  var game = Game(seed: 3)
  before = game.render().runs()
  expect game.press("\r").contains("Holding Jon's wool socks:")
  _ = game.press("\r")
  expect game.render().runs() == before
}

test "a thing that's held dries as if it weren't" {
  var holding = Game(seed: 3), idle = Game(seed: 3)
  _ = holding.press("\r")
  holding.run_to(19, 0)
  idle.run_to(19, 0)
  expect holding.state.night().room == idle.state.night().room

  screen = holding.press("")
  expect screen.contains("Jon's wool socks, at 19°") and layer_readings(screen) == [56, 72]
  expect keys_on(screen).starts_with("Holding Jon's wool socks:")
}

test "a walker takes a thing even from the keeper's hands" {
  var game = Game()
  _ = game.press("\r")
  while not game.state.night().is_over() { _ = game.run_until_stopped() }
  expect game.state.lifted is none
}

// ---- The stove, its logs and the vents ----

test "f feeds the stove until it's full, and r and w turn the vents" {
  var game = Game()
  expect game.press("ff").contains("A log goes in.") and game.press("f").contains("no room")
  _ = game.press("rww")
  expect game.state.night().room.vents == vents.Vents { roof: :ajar, window: :wide }
}

test "with no logs and no room in the stove either, f says that the basket is empty" {
  var game = Game(seed: 3)
  while game.state.night().time < at_time(0, 30) {
    for _ in 0..3 { game.state.feed_stove() }
    game.state.pass_minute()
  }

  stove = game.state.night().room.stove
  expect stove.logs == 0 and stove.fuel > 2000
  expect notice_on(game.press("f")) == "00:30  The log basket is empty."
}

test "logs fed a minute before the end are gone next evening, as the help says" {
  var game = Game(seed: 3)
  game.run_to(6, 29)
  _ = game.press("fff")
  game.run_to(6, 30)
  expect game.press("c").contains("You have 17 logs.")
  expect game.press("?")
    .contains("Logs left in the basket are kept for tomorrow. Those in the stove are not.")
}

test "however late the stove is fed, the screens promise just the logs that are kept" (
  minutes_to_go: List<u8>,
) {
  var game = Game(seed: 3)
  while game.state.stage is :night {
    if minutes_to_go.any(left => game.state.night().time + left == at_time(6, 29)) {
      game.state.feed_stove()
    }

    game.state.pass_minute()
  }

  basket = game.state.night().room.stove.logs
  expect game.press("").contains("and {basket.with_noun("log", "logs")} left.")
  expect game.press("c").contains("You have {basket + 10} logs.")
  expect game.state.night().room.stove.fuel == 1000
  promises = (game.press("?") + game.press(" ")).lines().filter(row => row.contains("tomorrow"))
  expect not promises.is_empty() and promises.all(row => row.contains("in the basket"))
}

// ---- Creaks and other news ----

test "the clock stops when leather creaks" {
  var game = Game()
  _ = game.run_until_stopped()
  _ = game.press("l\rkhhhhh\rff")
  expect game.run_until_stopped().contains("leather boots. It's too hot there!")
}

// The degrees on each rail of the picture.
fn rail_readings(screen: Str) -> List<Int> {
  rails = screen.lines().filter(row => row.contains("━")).join(" ")
  readings = rails.words().filter_map(word => word.cut_text("°").0.to_int())
  expect readings.size == 9
  readings
}

test "a creak asks only for a move while a rail is cool" {
  var game = Game(seed: 3)
  _ = game.press("ff")
  game.run_to(19, 0)
  screen = game.run_until_stopped()
  expect rail_readings(screen).min() == 27
  expect notice_on(screen) == "19:32  A creak from Fay's leather boots. It's too hot there!"
}

test "hot boots that creak on a cool hook are said to be cooling there" {
  (bay, notice) = each(
    (Bay.window_low, "19:34  A creak from Fay's leather boots. Still hot, but cooling there."),
    (Bay.window_high, "19:33  A creak from Fay's leather boots. It's too hot there!"),
  )
  var game = Game(seed: 3)
  _ = game.press("ff")
  game.run_to(19, 25)
  game.swap(left_hook(:right_low), left_hook(bay))
  expect notice_on(game.run_until_stopped()) == notice
  expect game.state.is_paused and game.state.notice.is_warning
}

test "a creak asks for the vents when no rail is cool, and they and a move save the boots" {
  var game = Game(seed: 3)
  (by_window, over_stove) = (left_hook(:window_low), left_hook(:over_stove))
  _ = game.press("ff")
  game.run_to(18, 20)
  game.swap(left_hook(:right_low), by_window)
  game.run_to(19, 0)
  _ = game.press("f")
  game.swap(1, over_stove)
  screen = game.run_until_stopped()
  expect rail_readings(screen).min() == 30
  expect notice_on(screen)
    == "19:41  A creak from Jon's leather boots. No hook is cool. Open the vents!"

  game.swap(over_stove, by_window + 1)
  _ = game.press("rrww")
  game.run_to(21, 30)
  expect game.inspect(by_window + 1).contains("Jon's leather boots")
  expect game.state.night().room.hooks[by_window + 1]?.strain_percent() == 45
}

test "when two things creak in one minute, both are named" {
  walkers = ["Ada", "Ben"].map(name => new_walker(name, gear: [:leather_boots]))
  var game = Game.on(night_of(walkers, :fog))
  for hook in 0..2 { game.swap(hook, left_hook(:over_stove) + hook) }

  _ = game.press("ff")
  notice = notice_on(game.run_until_stopped())
  expect notice.contains("Ada's") and notice.contains("Ben's") and notice.count("boots") == 2
  expect not notice.contains("…")
}

test "the clock runs on if boots creak as their owner walks off in them" {
  var game = Game(seed: 112)
  _ = game.press("rrww")
  game.run_to(4, 0)
  while game.state.night().time < at_time(7) {
    for _ in 0..3 { game.state.feed_stove() }
    game.state.is_paused = false
    game.state.pass_minute()
  }

  expect notice_on(game.press("")) == "07:00  Hal sets off: ★★★☆☆"
  expect not game.state.notice.is_warning and not game.state.is_paused
}

test "when five walkers leave in one minute, all are named" {
  early = ["Ben", "Cai", "Dov", "Eva", "Fay"].map(name => new_walker(name, leaves: 1, gear: []))
  var game = Game.on(night_of([new_walker("Ada", gear: [])] + early, :fog))
  game.state.pass_minute()
  notice = notice_on(game.press(""))
  expect early.all(walker => notice.contains(walker.name)) and not notice.contains("…")
}

// ---- Shaking ----

test "s shakes Jon's coat, socks and boots, and the coat waits 30 minutes wherever it's hung" {
  var game = Game(seed: 3)
  var screen = game.press("k")
  expect layer_readings(screen) == [75, 75] and screen.contains("Air over the door: 14°, 49% full")

  screen = game.press("s")
  expect notice_on(screen) == "18:00  You shake 12 g out of Jon's rain coat."
  expect not game.state.notice.is_warning
  expect layer_readings(screen) == [67, 75] and screen.contains("Air over the door: 14°, 76% full")
  expect screen.lines().any(row => row.contains("━") and row.contains("76%"))
  expect screen.contains("Water 778 g = gear 520 + air 258 + puddles 0 + vented 0 + packed 0")
  expect screen.contains("PAUSED") and game.state.night().time == 0

  for (keys, thing, grams, was, full) in [
    ("j", "wool socks", 3, 49, 57),
    ("l", "leather boots", 5, 57, 68),
  ] {
    expect game.press(keys).contains("Air by the door: 14°, {was}% full")
    screen = game.press("s")
    expect notice_on(screen) == "18:00  You shake {grams} g out of Jon's {thing}."
    expect screen.contains("Air by the door: 14°, {full}% full")
  }

  expect layer_readings(screen) == [67, 75, 0]

  before = copy game.state.night().room
  expect notice_on(game.press("hks")) == "18:00  Jon's rain coat can be shaken again at 18:30."
  expect game.state.notice.is_warning and game.state.night().room == before

  _ = game.press("\rhhhh\r")
  expect game.kind_on(left_hook(:over_stove)) == :rain_coat
  game.run_to(18, 29)
  expect notice_on(game.press("s")) == "18:29  Jon's rain coat can be shaken again at 18:30."
  game.run_to(18, 30)
  expect notice_on(game.press("s")) == "18:30  You shake 7 g out of Jon's rain coat."
}

// Ada leaves at midnight.
fn Game.with_ada(things: List<gear.Kind>, wetness: Int) -> Game {
  Game.on(night_of([new_walker("Ada", leaves: at_time(0), gear: things, wetness: wetness)]))
}

test "a shake of under 1 g is hardly anything, and the thing waits like any other" {
  (wetness, text) = each(
    (0, "18:00  Hardly anything comes out of Ada's thin socks."),
    (100, "18:00  Hardly anything comes out of Ada's thin socks."),
    (199, "18:00  Hardly anything comes out of Ada's thin socks."),
    (200, "18:00  You shake 1 g out of Ada's thin socks."),
  )
  var game = Game.with_ada([:thin_socks], wetness)
  expect notice_on(game.press("s")) == text and not game.state.notice.is_warning
  expect notice_on(game.press("s")) == "18:00  Ada's thin socks can be shaken again at 18:30."
}

test "as the air fills, a shake's notice gives what really came out" {
  var game = Game.with_ada([:wool_coat, :rain_coat, :leather_coat], 1000)
  expect notice_on(game.press("s")) == "18:00  You shake 17 g out of Ada's wool coat."
  expect notice_on(game.press("ls")) == "18:00  You shake 7 g out of Ada's rain coat."
  game.swap(1, 2)
  screen = game.press("s")
  expect notice_on(screen) == "18:00  Hardly anything comes out of Ada's leather coat."
  expect screen.contains("Air by the door: 14°, 100% full") and screen.contains("puddles 0")
}

test "a refusal names the time past midnight, even if the owner will have left by then" {
  var game = Game.with_ada([:wool_coat], 850)
  game.run_to(23, 45)
  expect notice_on(game.press("ss")) == "23:45  Ada's wool coat can be shaken again at 00:15."
}

test "s shakes what's on the chosen hook, and the keeper still holds what they held" {
  var game = Game(seed: 3)
  socks = game.state.night().room.hooks[0]
  expect notice_on(game.press("\rks")) == "18:00  You shake 12 g out of Jon's rain coat."
  expect game.state.held() == socks

  screen = game.press("js")
  expect notice_on(screen) == "18:00  You shake 3 g out of Jon's wool socks."
  expect screen.contains("Holding Jon's wool socks:")
}

test "s does nothing on an empty hook, on the evening page or in a dialog" {
  var game = Game.at_start(3)
  _ = game.press(each("\rhhh", "\r\rhhh", "", "\r?", "\r? ", "\rq"))
  before = copy game.state
  _ = game.press("s")
  expect game.state == before
}

test "s does nothing in the guest book" {
  var game = Game.at_guest_book()
  before = copy game.state
  expect game.press("s").contains("The guest book") and game.state == before
}

test "neither a shake nor a refusal stops a running clock, or holds it up" {
  var game = Game(seed: 3)
  _ = game.press(" ")
  for said in ["You shake 3 g", "can be shaken again at 18:30."] {
    expect game.press("s").contains(said)
    _ = game.wait(500ms)
  }

  expect game.state.night().time == 5 and not game.state.is_paused
}

// ---- The picture ----

test "the chimney has a puff of smoke for each log in the stove" {
  var game = Game(seed: 3)
  for (key, chimney) in [("", "█▒"), ("f", "█▒░"), ("f", "█▒░░")] {
    sky = game.press(key).lines()[1]
    expect sky.contains(chimney) and sky.count("░") == chimney.count("░")
  }
}

test "the wider a vent is, the more ripples it has" {
  var game = Game(seed: 3)
  for (key, in_sky, rows_of_wall) in [
    ("", 0, 0),
    ("r", 1, 0),
    ("r", 2, 0),
    ("w", 2, 2),
    ("w", 2, 4),
  ] {
    screen = game.press(key)
    expect screen.lines()[1].count("≈") == in_sky
    expect screen.lines()[2..].count(row => row.starts_with("≈")) == rows_of_wall
  }
}

test "the roof, the floor, the window, the stone wall and the door have their own colours" {
  ((left, top, across, down), color, background) = each(
    ((0, 2, 50, 1), tui.Color.rgb(120, 85, 55), tui.Color.rgb(85, 58, 38)),
    ((0, 13, 80, 1), tui.Color.rgb(120, 85, 55), tui.Color.rgb(85, 58, 38)),
    ((0, 3, 2, 10), tui.Color.rgb(170, 215, 255), tui.Color.rgb(35, 60, 105)),
    ((77, 3, 3, 5), tui.Color.rgb(170, 195, 225), tui.Color.rgb(105, 105, 115)),
    ((77, 8, 3, 5), tui.Color.rgb(170, 195, 225), tui.Color.rgb(85, 58, 38)),
  )
  var game = Game(seed: 3)
  for cell in cells_in(game.render(), left, top, across, down) {
    expect cell.style == Style { color, background }
  }
}

// ---- The readings under the picture ----

test "the panels show who's in, who's due, and both layers of the chosen thing" {
  var game = Game()
  screen = game.press("l")
  [first, second] = game.state.night().evening.walkers else panic("the first night has two")
  expect screen.contains("{first.name} off {clock(first.leaves)}  socks {first.wetness / 10}")
  expect screen.contains("{second.name} off {clock(second.leaves)}  due in at")
  expect ["outside ■", "inside  ■", "strain  ·", "10 logs left", "roof vent shut"].all(
    part => screen.contains(part)
  )
  expect game.press("hhh").contains("An empty hook")
}

test "the inspector blames the cold for socks by the window, in air that has room" {
  var game = Game(seed: 3)
  game.swap(0, left_hook(:window_low))
  game.run_to(19, 49)
  screen = game.inspect(left_hook(:window_low))
  expect screen.contains("Jon's wool socks, at 17°")
  expect screen.contains("Air by the window: 24°, 59% full")
  expect screen.contains("Too cold to dry in this air.")
}

test "the inspector blames the air by the door as it fills, until water settles" {
  var game = Game(seed: 3)
  for (hour, minute, hook, thing, full, said) in [
    (20, 10, 0, "Jon's wool socks", 76, "Hardly drying. The air's too full."),
    (21, 0, 1, "Jon's leather boots", 99, "Hardly drying. The air's too full."),
    (21, 0, 0, "Jon's wool socks", 99, "Water is settling on it."),
  ] {
    game.run_to(hour, minute)
    screen = game.inspect(hook)
    expect [thing, "Air by the door:", said].all(part => screen.contains(part))
    expect screen.contains(", {full}% full")
  }
}

test "the water on the screen adds up, all night" {
  var game = Game()
  _ = game.press("r")
  while not game.state.night().is_over() {
    line = game.run_until_stopped().lines().first_where(row => row.contains(" g = "))
      else panic("there's no account")
    grams = line.words().filter_map(word => word.to_int())
    expect grams.size == 6 and grams[0] == grams[1..].sum()
    if game.state.stage is :night {
      expect line.trim() == Account.of(game.state.night().room).line()
    }
  }
}

test "once the vents are shut, vented stands still, and packed moves only as someone leaves" {
  var game = Game()
  _ = game.press("rff")
  for _ in 0..120 { game.state.pass_minute() }

  _ = game.press("rr")
  while not game.state.night().is_over() {
    before = Account.of(game.state.night().room)
    game.state.pass_minute()
    night = game.state.night()
    after = Account.of(night.room)
    expect before.vented > 0 and after.vented == before.vented
    expect (after.packed != before.packed)
      == night.evening.walkers.any(walker => walker.leaves == night.time)
  }
}

test "the line of keys names s with all the others, and fits" {
  var game = Game()
  expect keys_on(game.press(""))
    == "arrows choose  Enter lift  s shake  Space run/pause  1 2 3 speed  ? help  q quit"
}

// ---- The evening's page and the guest book ----

test "the evening's page names each walker's times and gear" {
  var game = Game.at_start()
  screen = game.press("")
  expect screen.contains("Tonight: drizzle, 6°. You have 10 logs.")
  for walker in game.state.night().evening.walkers {
    expect screen.contains(
      "{walker.name}     {clock(walker.arrives)}    {clock(walker.leaves)}   {walker.gear[0].title},"
    )
  }
}

test "the hut opens with a word on how to begin" {
  var game = Game.at_start(3)
  expect notice_on(game.press("\r"))
    == "18:00  The first walker is in. Arrange the racks, then press Space to run."
}

test "one n too many after q leaves the guest book open" {
  var game = Game.at_guest_book()
  page = game.press("")
  expect page.contains("The guest book: morning 1") and game.press("qnn") == page
}

test "c closes the guest book, and a second does nothing" {
  var game = Game.at_guest_book()
  evening = game.press("c")
  expect evening.contains("evening 2 of 7") and game.press("c") == evening
}

test "c does nothing in the night or in a dialog" {
  var game = each(Game(), Game.at_guest_book())
  _ = game.press(
    if game.state.stage is :night { each("", "\r", "?", "? ", "q") } else { each("?", "? ", "q") }
  )
  before = copy game.state
  _ = game.press("c")
  expect game.state == before and not game.session.has_quit()
}

// The keys are those that each screen really listens for, so this covers any that are added.
test "no key that works the night or a dialog also closes the guest book" {
  morning = Game.at_guest_book().state
  var game = Game()
  (is_morning, keys) = each(
    (false, ""),
    (false, " \r"),
    (false, "?"),
    (false, "? "),
    (false, "q"),
    (true, "?"),
    (true, "? "),
    (true, "q"),
  )
  if is_morning { game.state = morning }
  _ = game.press(keys)
  heard = game.session.active_events()
  expect heard.has(:key(:escape, :plain))
  for event in heard {
    game.state = morning
    _ = game.press("")
    game.session.send_event(event)
    _ = game.press("")
    expect (event, game.state.stage) == (event, :guest_book)
  }
}

// ---- The help and other dialogs ----

test "the night waits while a dialog is open, and the racks' keys do nothing" {
  var game = Game()
  _ = game.press(each(" ?", " ? ", " q"))
  expect not game.press("f").contains("…")
  _ = game.wait(1s)
  expect game.state.night().time == 0 and game.state.night().room.stove.logs == 10
  _ = game.press(escape)
  expect game.wait(1s).contains("18:05")
}

test "the help fits on the screen" {
  var game = Game()
  screen = game.press("?")
  expect help.lines().all(line => screen.contains(line)) and screen.contains("Esc close")
  expect screen.contains("Leather cools slowly") and screen.contains("the vents as well as a move")
}

test "the help shows how to turn to its page on gales, and back, and that fits too" {
  var game = Game()
  first = game.press("?")
  expect first.contains("Space next page: gales")
  screen = game.press(" ")
  expect more_help.lines().all(line => screen.contains(line))
  expect screen.contains("Space first page  Esc close") and game.press(" ") == first

  _ = game.press(" ")
  expect game.press(each(escape, "\r", "?", "q")).contains("PAUSED") and game.state.dialog is none
  expect game.press("?") == first
}

test "the help names s on its first page, and explains shaking on its second" {
  var game = Game()
  first = game.press("?")
  expect first.contains("s               shake") and first.contains("next page: gales and shaking")
  second = game.press(" ")
  expect ["throws a tenth", "has room for", "30 minutes"].all(part => second.contains(part))
}

// ---- Quitting ----

test "q asks first, once there's something to lose" {
  var fresh = Game.at_start(), begun = Game()
  _ = fresh.press("q")
  expect fresh.session.has_quit()
  expect begun.press("q").contains("Leave the hut?")
    and not begun.press("n").contains("Leave the hut?")
  expect not begun.session.has_quit()
  _ = begun.press("qy")
  expect begun.session.has_quit()
}

test "q asks on every page from the first night to the last morning, and not after" {
  var game = Game()
  while game.state.stage is not :week_end {
    expect game.press("q").contains("Leave the hut?") and not game.session.has_quit()
    _ = game.press("n")
    if game.state.stage is :night { game.finish_night() } else { game.state.turn_page() }
  }

  _ = game.press("q")
  expect game.session.has_quit()
}

// ---- The terminal's size ----

test "the night waits while the terminal is too small, and is centred in a large one" {
  var game = Game()
  _ = game.press(" ")
  game.session.resize(each((79, 24), (80, 23)))
  expect game.wait(1s).contains("needs a terminal of 80 by 24") and game.state.night().time == 0
  game.session.resize((100, 30))
  expect game.wait(1s).lines()[3].starts_with("          The Hut") and game.state.night().time > 0
}

test "q asks first in a terminal that's too small, too" {
  var fresh = Game.at_start(), begun = Game()
  size = each((79, 24), (40, 5))
  fresh.session.resize(size)
  begun.session.resize(size)
  _ = fresh.press("q")
  expect fresh.session.has_quit()
  expect begun.press("q").contains("Leave the hut?") and not begun.session.has_quit()
  expect begun.press(each("n", escape)).contains("needs a terminal")
  _ = begun.press("qy")
  expect begun.session.has_quit()
}

// ---- Whole nights and weeks ----

test "README's first night runs as shown" {
  var game = Game(seed: 3)
  screen = game.press("\r{up_arrow}{left_arrow.repeat(4)}\rrw")
  expect screen.contains("Jon's wool socks, at") and screen.contains("Air over the stove:")
  expect screen.contains("r roof vent ajar   w window ajar")
  expect notice_on(game.run_until_stopped())
    == "18:20  Fay comes in dripping, and will leave at 06:30."
  for time in ["19:49", "22:43", "01:37", "04:31"] {
    expect notice_on(game.run_until_stopped()) == "{time}  The fire has gone out."
    _ = game.press("ff3")
  }

  page = game.run_until_stopped()
  expect page.contains("Jon 06:30  Warm socks! Bliss.") and page.contains("Fay 06:30")
  expect page.contains("10 of 10 stars, and 2 logs left.")
  expect game.press("c").contains("evening 2 of 7")
}

// Text that has no room ends in an ellipsis.
test "a whole week can be played, and nothing on any screen is cut off" {
  var game = Game.at_start(each(1..=3))
  for number in 1..=7 {
    expect game.press("").contains("evening {number} of 7") and not game.press("").contains("…")
    expect not game.press("\r").contains("…")
    while game.state.stage is :night { expect not game.run_until_stopped().contains("…") }

    page = game.press("")
    expect page.contains("The guest book: morning {number}")
    expect game.state.week.page()
      .all(entry => page.contains(entry.name) and page.contains(guest_book.star_row(entry.stars)))
    expect game.press("\r ") == page
    expect keys_on(page) == "c close the book  ? help  q quit"
    _ = game.press("c")
  }

  expect game.press("").contains("{game.state.week.score().stars} of 145 stars")
  seed = game.state.week.seed
  expect game.press("\r").contains("evening 1 of 7") and game.state.week.seed == seed + 1
}

// Goes from one evening's page to the next, running the night fast and doing nothing else.
fn Game.idle_for_a_night(edit self) -> Text {
  _ = @press("\r3")
  @finish_night()
  @press("c")
}

test "the last evenings of an idle week say what's to come, and it ends with a star a walker" {
  var game = Game.at_start(3)
  for _ in 0..4 { _ = game.idle_for_a_night() }

  sixth = game.idle_for_a_night()
  expect sixth.contains("evening 6 of 7") and sixth.contains("To come: mild fog.")
  seventh = game.idle_for_a_night()
  expect seventh.contains("evening 7 of 7") and not seventh.contains("To come")
  expect seventh.contains("So far you have 23 of 115 stars.")
  expect game.idle_for_a_night().contains("29 of 145 stars")
}

fn Game.at_week_end() -> Game {
  var game = Game.at_start(3)
  for _ in 0..7 { _ = game.idle_for_a_night() }
  game
}

test "Enter or q closes the help over the last page, and one more q quits without asking" {
  var game = Game.at_week_end()
  page = game.press("")
  expect page.contains("The end of the week")
    and game.press("?").contains("Keeping the drying room")
  expect game.press(each("\r", "q")) == page and not game.session.has_quit()
  _ = game.press("q")
  expect game.session.has_quit()
}

test "Enter on the last page starts the next seed's week, at the steady speed" {
  var game = Game.at_week_end(), next = Game.at_start(4)
  _ = game.press(each("", "?\r", "?q"))
  expect game.state.pace == :fast and game.press("\r") == next.press("")
  expect header_on(game.press("\r ")).count("▶") == 2
}

test "any keys can be pressed at any time" (seed: Int, choices: List<(u8, u8)>) {
  var game = Game.at_start(seed)
  keys = "\r\r\r hjklhjklssffrw123?qnc{escape}".char_list()
  for (key, minutes) in choices.first_items(40) {
    expect not game.press("{keys[key % keys.size]}").contains("…")
    for _ in 0..Int(minutes) {
      if game.state.stage is :night { game.state.pass_minute() }
    }

    expect game.state.lifted is none or game.state.held() is not none
  }
}
