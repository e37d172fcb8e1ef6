import random
import ./chores { meddle }
import ./evening { Evening, Walker, Weather, at_time, max_party }
import ./gale { Gale }
import ./gear { Kind }
import ./news { coolest_rail }
import ./plan { Bay }
import ./room { Room }
import ./samples { left_hook, new_walker, night_of, random_night }

// The game with the hut just opened on this night.
fn App.on(night: Night) -> App {
  var state = App(1)
  state.week.tonight = night
  state.turn_page()
  state
}

// Runs the night until the fire goes out, and returns whether the clock stopped for that.
fn stops_for_dead_fire(logs: Size) -> Bool {
  var state = App.on(Night(Week(1).evenings[0], logs))
  while state.night().room.stove.fuel > 0 {
    state.is_paused = false
    state.pass_minute()
  }

  expect state.notice.text.ends_with("The fire has gone out.") and state.notice.is_warning
  state.is_paused
}

test stops_for_dead_fire {
  0  => false
  1  => true
  10 => true
}

// The hooks whose leather came a quarter of the way to cracking between these two minutes.
fn creaking_hooks(before: Room, after: Room) -> List<Int> {
  List.filled_by(hook_count, hook => hook).filter(hook => {
    (before.hooks[hook]?.strain_percent() else 0)
      < 25
      <= (after.hooks[hook]?.strain_percent() else 0)
  })
}

test "the clock stops for an arrival, a creak, a fire to relight or the gale, and for nothing else" (
  seed: u32,
) {
  var rng = random.new(seed), state = App.on(Night(Week(seed).evenings[each(0, 6)], 10))
  feeding = each(0.005, 0.2)
  while state.stage is :night {
    meddle(edit state.week.tonight, edit rng, swapping: 0.1, feeding: feeding)
    before = copy state.night().room
    state.is_paused = false
    state.pass_minute()
    night = state.night()
    is_arrival = night.evening.walkers.any(walker => walker.arrives == night.time)
    is_creak = not creaking_hooks(before, night.room).is_empty()
    is_dead = before.stove.fuel > 0 and night.room.stove.fuel == 0
    is_gale_due = night.evening.gale is some(gale) and night.time - gale.begins is 0 | 120 | 240
    expect state.notice.text.starts_with("{clock(night.time)}  The gale ") == is_gale_due
    expect state.is_paused
      == (is_arrival or is_gale_due or is_creak or (is_dead and before.stove.logs > 0))
    expect (state.stage is :guest_book)
      == night.evening.walkers.all(walker => walker.leaves <= night.time)
  }
}

test "a crack is announced, and the clock runs on" {
  var state = App.on(Week(1).tonight)
  over_stove = left_hook(:over_stove)
  state.week.tonight.swap(1, over_stove)
  while state.night().room.hooks[over_stove]?.is_cracked() == false {
    state.feed_stove()
    state.is_paused = false
    state.pass_minute()
  }

  name = state.night().evening.walkers[0].name
  expect state.notice == Notice {
    text: "{clock(state.night().time)}  Crack! That was {name}'s leather boots.",
    is_warning: true,
  }

  expect not state.is_paused
}

test "a departure is announced with its stars" {
  var state = App.on(Week(1).tonight)
  while state.night().departures.is_empty() { state.pass_minute() }

  gone = state.night().departures[0].walker
  expect state.notice.text.starts_with("{clock(gone.leaves)}  {gone.name} sets off: ★☆☆☆☆")
  expect not state.notice.is_warning
}

test "a log that's refused is a warning" {
  var state = App.on(Week(1).tonight)
  for is_refused in [false, false, true] {
    state.feed_stove()
    expect state.notice.is_warning == is_refused
  }
}

test "what stops the clock is told first" {
  ada = new_walker("Ada", leaves: 1, gear: [])
  ben = new_walker("Ben", arrives: 1, leaves: 60, gear: [])
  var state = App.on(night_of([ada, ben], logs: 0))
  state.is_paused = false
  state.pass_minute()
  expect state.is_paused
    and state.notice.text
      == "18:01  Ben comes in dripping, and will leave at 19:00. Ada sets off: ★★★★★"
}

// Runs a hot night until `is_done`, with the first two things over the stove.
fn hot_night(walkers: List<Walker>, is_done: fn(Night) -> Bool) -> App {
  var state = App.on(night_of(walkers, :fog, logs: 3))
  for hook in 0..2 { state.week.tonight.swap(hook, left_hook(:over_stove) + hook) }

  while not is_done(state.night()) {
    state.feed_stove()
    state.is_paused = false
    state.pass_minute()
  }

  state
}

type Trouble = creak | crack | dead_fire

fn has_happened(trouble: Trouble, room: Room, owner: Size) -> Bool {
  strain = room.gear_of(owner)[0].strain_percent()
  match trouble {
    :creak => strain >= 25
    :crack => strain == 100
    :dead_fire => room.stove.fuel == 0
  }
}

// Those who use the door bring no gear, so they don't change the minute when the trouble comes.
test "however much happens in a minute, the notice fits, and tells or counts it all" (
  trouble: Trouble,
  has_twin: Bool,
  is_coat: Bool,
  comings: List<Bool>,
) {
  gear: List<Kind> = [if is_coat { :leather_coat } else { :leather_boots }]
  ada = new_walker("Ada", leaves: 800, gear: gear)
  var walkers: List<Walker> = [ada]
  if has_twin { walkers.push(Walker { ..ada, name: "Ben" }) }
  owners = List.filled_by(walkers.size, owner => Size(owner))
  quiet = hot_night(walkers, night => owners.any(owner => has_happened(trouble, night.room, owner)))
  time = quiet.night().time
  hurt = owners.filter(owner => has_happened(trouble, quiet.night().room, owner))
  var subjects: List<Text> = if trouble is :dead_fire {
    ["fire"]
  } else {
    hurt.map(owner => "{walkers[owner].name}'s")
  }

  creaks: List<Text> = if trouble is :creak { subjects } else { [] }

  for at, is_coming in comings.first_items(4) {
    name: Text = ["Cai", "Dov", "Eva", "Fay"][at]
    (arrives, leaves) = if is_coming { (time, 800) } else { (0, time) }
    walkers.push(new_walker(name, arrives, leaves, gear: []))
    subjects.push(name)
  }

  text = hot_night(walkers, night => night.time == time).notice.text
  expect text.char_count() <= 80
  untold = subjects.count(subject => not text.contains(subject))
  expect if untold == 0 { not text.contains("more") } else { text.ends_with(" +{untold} more") }
  expect creaks.all(subject => text.contains(subject))
  expect subjects.size - untold >= min(subjects.size, 3)
}

// Hal leaves in the minute that this trouble comes to the first boots over the stove. Lev stays.
fn as_hal_leaves(trouble: Trouble, hals: List<Kind>, levs: List<Kind>) -> App {
  hal = new_walker("Hal", gear: hals)
  lev = new_walker("Lev", gear: levs)
  owner = if hals.is_empty() { 1 } else { 0 }
  time = hot_night([hal, lev], night => has_happened(trouble, night.room, owner)).night().time
  hot_night([Walker { ..hal, leaves: time }, lev], night => night.time == time)
}

test "as a walker leaves, the creak of one who stays is told first, and theirs isn't counted" {
  has_boots = each(false, true)
  state = as_hal_leaves(:creak, if has_boots { [:leather_boots] } else { [] }, [:leather_boots])
  stars = if has_boots { "★★★☆☆" } else { "★★★★★" }
  expect state.night().departures[0].gear.all(item => item.strain_percent() >= 25)
  expect state.notice.text[7..]
    == "A creak from Lev's leather boots. It's too hot there! Hal sets off: {stars}"
  expect state.notice.is_warning and state.is_paused
}

test "a crack in the minute that its owner leaves is told in red, and the clock runs on" {
  state = as_hal_leaves(:crack, [:leather_boots], [])
  expect state.notice.text[7..] == "Crack! That was Hal's leather boots. Hal sets off: ★☆☆☆☆"
  expect state.notice.is_warning and not state.is_paused
}

test "whoever leaves in the minute that their leather creaks, it isn't news" (
  seed: u32,
  weather: Weather,
) {
  var rng = random.new(seed)
  party = Evening(edit rng, weather, max_party).walkers
  staying = hot_night(
    party,
    night => night.is_over() or night.room.hooks.any(hung => (hung?.strain_percent() else 0) >= 25),
  )
  time = staying.night().time
  if staying.night().is_over() { return }
  expect staying.notice.text.contains("creak")

  var walkers = copy party
  for owner in 0..max_party {
    if staying.night().room.gear_of(owner).any(item => item.strain_percent() >= 25) {
      walkers[owner].leaves = time
    }
  }

  state = hot_night(walkers, night => night.time == time)
  expect not ["creak", "more", "vents"].any(word => state.notice.text.contains(word))
  expect state.notice.is_warning == state.notice.text.contains("fire")
  expect state.is_paused == walkers.any(walker => walker.arrives == time)
}

test "however a night is kept, a notice fits, and asks for the vents just when a creak needs them" (
  seed: u32,
  weather: Weather,
) {
  var rng = random.new(seed)
  var state = App.on(random_night(edit rng, weather, has_gale: each(false, true)))
  turning = each(0.002, 0.05)
  while state.stage is :night {
    state.feed_stove()  // Even if it's refused, this replaces the last minute's notice.
    meddle(edit state.week.tonight, edit rng, swapping: 0.1, turning: turning)
    before = copy state.night().room
    state.pass_minute()
    (room, text) = (state.night().room, state.notice.text)
    expect text.char_count() <= 80
    if not creaking_hooks(before, room).is_empty()
        and coolest_rail(room) >= 30
        and (room.vents.roof, room.vents.window) != (:wide, :wide) {
      expect text.ends_with(" Open the vents!") and text.count("vents") == 1
      expect not text.contains("too hot there")
    } else {
      expect not text.contains("vents")
    }
  }
}

test "wherever leather is moved before it creaks, the advice agrees with that rail" (
  seed: u32,
  weather: Weather,
) {
  var rng = random.new(seed)
  var state = App.on(random_night(edit rng, weather))
  for _ in 0..each(0..=2) { state.week.tonight.turn_vent(:window) }
  while state.stage is :night {
    state.feed_stove()  // Even if it's refused, this replaces the last minute's notice.
    if state.night().room.hooks.find_where(hung => hung?.strain_percent() == 24) is some(hook) {
      state.week.tonight.swap(hook, rng.below(hook_count))
    }

    before = copy state.night().room
    state.pass_minute()
    (room, text) = (state.night().room, state.notice.text)
    if not text.contains("A creak from") { continue }
    [hook] = creaking_hooks(before, room) else panic("there's room to tell just one in full")
    reading = room.warmth_at(Bay.all[hook / 2]) / 1000
    expect text.contains("Still hot, but cooling there.") == (reading < 30)
    expect reading >= 30 or not text.contains("too hot")
  }
}

// With no logs, the fire is out long before the gale.
fn App.in_gale(gale: Gale, walkers: List<Walker>) -> App {
  App.on(night_of(walkers, :sleet, gale, logs: 0))
}

// Runs the night to its end, and returns the notice at each stop of the clock.
fn App.stops(edit self) -> List<Text> {
  var notices = List<Text>()
  while @stage is :night {
    @is_paused = false
    @pass_minute()
    if @is_paused { notices.push(@notice.text) }
  }

  notices
}

test "the clock stops as the gale begins, turns and drops" {
  gale = Gale { begins: at_time(22, 30), first: :roof }
  var state = App.in_gale(gale, [new_walker("Ada", leaves: at_time(6), gear: [])])
  expect state.stops() == [
    "22:30  The gale is on the roof vent.",
    "00:30  The gale is on the window.",
    "02:30  The gale has dropped.",
  ]
}

test "a walker who comes in with the gale is told after it, briefly" {
  gale = Gale { begins: at_time(21, 30), first: :window }
  ada = new_walker("Ada", arrives: at_time(21, 30), leaves: at_time(7, 30), gear: [])
  var state = App.in_gale(gale, [ada])
  expect state.stops()[0] == "21:30  The gale is on the window. Ada is in."
}

test "a gale that drops as the last walker leaves opens the guest book, and leaves a calm night" {
  gale = Gale { begins: at_time(0), first: :roof }
  var state = App.in_gale(gale, [new_walker("Ada", leaves: at_time(4), gear: [])])
  expect state.stops()[2] == "04:00  The gale has dropped. Ada sets off: ★★★★★"
  expect state.stage is :guest_book and state.week.page().size == 1

  for _ in 0..2 { state.turn_page() }
  next = state.night().evening.gale else panic("the second night has a gale")
  while state.night().time < next.begins {
    expect state.night().room.gust is none and not state.notice.text.contains("gale")
    state.pass_minute()
  }

  expect state.night().room.gust?.vent == next.first
}
