import random
import ./evening { Evening, Walker, Weather, max_party }
import ./gear { Kind }

fn App.at_night(seed: Int) -> App {
  var state = App(seed)
  state.turn_page()
  state
}

// Runs the night until the fire goes out, and returns whether the clock stopped for that.
fn stops_for_dead_fire(logs: Size) -> Bool {
  var state = App.at_night(1)
  state.week.tonight = Night(state.night().evening, logs)
  while state.night().room.stove.fuel > 0 {
    state.is_paused = false
    state.pass_minute()
  }

  expect state.notice.text.ends_with("The fire has gone out.") and state.notice.is_warning
  state.is_paused
}

test stops_for_dead_fire {
  0  => false
  1  => true
  10 => true
}

fn creaks_next(before: Room) -> Bool {
  var after = copy before
  after.pass_minute()
  List.filled_by(hook_count, hook => hook).any(hook => {
    (before.hooks[hook]?.strain_percent() else 0)
      < 25
      <= (after.hooks[hook]?.strain_percent() else 0)
  })
}

test "the clock stops for an arrival, a creak or a fire to relight, and for nothing else" (
  seed: u32,
) {
  var rng = random.new(seed), state = App.at_night(seed)
  feeding = each(0.005, 0.2)
  while state.stage is :night {
    if rng.chance(feeding) { state.feed_stove() }
    if rng.chance(0.1) {
      state.week.tonight.swap(rng.below(hook_count), rng.below(hook_count))
    }

    before = copy state.night().room
    state.is_paused = false
    state.pass_minute()
    night = state.night()
    is_arrival = night.evening.walkers.any(walker => walker.arrives == night.time)
    is_dead = before.stove.fuel > 0 and night.room.stove.fuel == 0
    expect state.is_paused
      == (is_arrival or creaks_next(before) or (is_dead and before.stove.logs > 0))
    expect (state.stage is :guest_book)
      == night.evening.walkers.all(walker => walker.leaves <= night.time)
  }
}

test "a crack is announced, and the clock runs on" {
  var state = App.at_night(1)
  over_stove = 2 * Int(Bay.over_stove)
  state.week.tonight.swap(1, over_stove)
  while state.night().room.hooks[over_stove]?.is_cracked() == false {
    state.feed_stove()
    state.is_paused = false
    state.pass_minute()
  }

  name = state.night().evening.walkers[0].name
  expect state.notice == Notice {
    text: "{clock(state.night().time)}  Crack! That was {name}'s leather boots.",
    is_warning: true,
  }

  expect not state.is_paused
}

test "a departure is announced with its stars" {
  var state = App.at_night(1)
  while state.night().departures.is_empty() { state.pass_minute() }

  gone = state.night().departures[0].walker
  expect state.notice.text.starts_with("{clock(gone.leaves)}  {gone.name} sets off: ★☆☆☆☆")
  expect not state.notice.is_warning
}

test "a log that's refused is a warning" {
  var state = App.at_night(1)
  for is_refused in [false, false, true] {
    state.feed_stove()
    expect state.notice.is_warning == is_refused
  }
}

test "what stops the clock is told first" {
  var state = App.at_night(1)
  ada = Walker { name: "Ada", arrives: 0, leaves: 1, gear: [], wetness: 0 }
  ben = Walker { ..ada, name: "Ben", arrives: 1, leaves: 60 }
  state.week.tonight = Night(Evening { weather: :drizzle, walkers: [ada, ben] }, 0)
  state.is_paused = false
  state.pass_minute()
  expect state.is_paused
    and state.notice.text
      == "18:01  Ben comes in dripping, and will leave at 19:00. Ada sets off: ★★★★★"
}

// Runs a hot night until `is_done`, with the first two things over the stove.
fn hot_night(walkers: List<Walker>, is_done: fn(Night) -> Bool) -> App {
  var state = App.at_night(1)
  state.week.tonight = Night(Evening { weather: :fog, walkers }, 3)
  for hook in 0..2 {
    state.week.tonight.swap(hook, 2 * Int(Bay.over_stove) + hook)
  }

  while not is_done(state.night()) {
    state.feed_stove()
    state.pass_minute()
  }

  state
}

type Trouble = creak | crack | dead_fire

fn has_happened(trouble: Trouble, room: Room, owner: Size) -> Bool {
  strain = room.gear_of(owner)[0].strain_percent()
  match trouble {
    :creak => strain >= 25
    :crack => strain == 100
    :dead_fire => room.stove.fuel == 0
  }
}

// Those who use the door bring no gear, so they don't change the minute when the trouble comes.
test "however much happens in a minute, the notice fits, and tells or counts it all" (
  trouble: Trouble,
  has_twin: Bool,
  is_coat: Bool,
  comings: List<Bool>,
) {
  gear: List<Kind> = [if is_coat { :leather_coat } else { :leather_boots }]
  ada = Walker { name: "Ada", arrives: 0, leaves: 800, gear, wetness: 850 }
  var walkers: List<Walker> = [ada]
  if has_twin { walkers.push(Walker { ..ada, name: "Ben" }) }
  owners = List.filled_by(walkers.size, owner => Size(owner))
  quiet = hot_night(walkers, night => owners.any(owner => has_happened(trouble, night.room, owner)))
  time = quiet.night().time
  hurt = owners.filter(owner => has_happened(trouble, quiet.night().room, owner))
  var subjects: List<Text> = if trouble is :dead_fire {
    ["fire"]
  } else {
    hurt.map(owner => "{walkers[owner].name}'s")
  }

  creaks: List<Text> = if trouble is :creak { subjects } else { [] }

  for at, is_coming in comings.first_items(4) {
    name: Text = ["Cai", "Dov", "Eva", "Fay"][at]
    (arrives, leaves) = if is_coming { (time, 800) } else { (0, time) }
    walkers.push(Walker { name, arrives, leaves, gear: [], wetness: 0 })
    subjects.push(name)
  }

  text = hot_night(walkers, night => night.time == time).notice.text
  expect text.char_count() <= 80
  untold = subjects.count(subject => not text.contains(subject))
  expect if untold == 0 { not text.contains("more") } else { text.ends_with(" +{untold} more") }
  expect creaks.all(subject => text.contains(subject))
  expect subjects.size - untold >= min(subjects.size, 3)
}

// What the coolest hook's rail reads.
fn coolest_rail(room: Room) -> Int {
  List.filled_by(hook_count, hook => room.warmth_at(Bay.all[hook / 2]) / 1000).sorted()[0]
}

// A full party's night, with the vents shut, in the first minute that no rail reads under
// `degrees`.
fn night_warmed_to(degrees: Int) -> Night {
  walkers = ["Jon", "Fay", "Ada", "Ben", "Cai", "Dov"].map(name => Walker {
    name,
    arrives: 0,
    leaves: 800,
    gear: [],
    wetness: 0,
  })

  hot_night(walkers, night => coolest_rail(night.room) == degrees).week.tonight
}

fn boots_of(owner: Size) -> Item { Item.new(:leather_boots, owner, 850, 40_000) }

test "a brief line asks for the vents once, if no rail is under 30° and a vent isn't wide" {
  (degrees, roof_turns, window_turns) = (each(29, 30), each(0..=2), each(0..=2))
  var night = night_warmed_to(degrees)
  for _ in 0..roof_turns { night.turn_vent(:roof) }
  for _ in 0..window_turns { night.turn_vent(:window) }
  line = news(night, [:creaked(boots_of(0)), :creaked(boots_of(1))])
  if degrees == 29 or (roof_turns, window_turns) == (2, 2) {
    expect line == "Jon's boots creaked! Fay's boots creaked!"
  } else {
    expect line == "Jon's boots creaked! Fay's boots creaked! Open the vents!"
  }
}

test "the call for the vents comes after the count, and more is counted to make room for it" {
  creaks = List.filled_by(4, owner => Event.creaked(boots_of(owner)))
  expect news(night_warmed_to(29), creaks)
    == "Jon's boots creaked! Fay's boots creaked! Ada's boots creaked! +1 more"
  expect news(night_warmed_to(30), creaks)
    == "Jon's boots creaked! Fay's boots creaked! +2 more Open the vents!"
  expect news(night_warmed_to(30), creaks[..3])
    == "Jon's boots creaked! Fay's boots creaked! +1 more Open the vents!"
}

test "there's room to call for the vents, even if every hook creaks as the fire goes out" {
  creaks = List.filled_by(hook_count, hook => Event.creaked(boots_of(hook % max_party)))
  expect news(night_warmed_to(30), [Event.fire_went_out] + creaks)
    == "The fire is out. Jon's boots creaked! +17 more Open the vents!"
}

test "only a creak calls for the vents" {
  night = night_warmed_to(30)
  cracks = List.filled_by(3, owner => Event.cracked(boots_of(owner)))
  expect news(night, cracks[..1]) == "Crack! That was Jon's leather boots."
  expect news(night, cracks) == "Jon's boots cracked! Fay's boots cracked! Ada's boots cracked!"
}

test "however a night is kept, a notice fits, and asks for the vents just when a creak needs them" (
  seed: u32,
  weather: Weather,
) {
  var rng = random.new(seed), state = App.at_night(seed)
  state.week.tonight = Night(Evening(edit rng, weather, max_party), 20)
  turning = each(0.002, 0.05)
  while state.stage is :night {
    state.feed_stove()  // Even if it's refused, this replaces the last minute's notice.
    if rng.chance(0.1) {
      state.week.tonight.swap(rng.below(hook_count), rng.below(hook_count))
    }

    if rng.chance(turning) { state.week.tonight.turn_vent(Vent.all[rng.below(2)]) }

    creaks = creaks_next(state.night().room)
    state.pass_minute()
    (room, text) = (state.night().room, state.notice.text)
    expect text.char_count() <= 80
    if creaks
        and coolest_rail(room) >= 30
        and (room.vents.roof, room.vents.window) != (:wide, :wide) {
      expect text.ends_with(" Open the vents!") and text.count("vents") == 1
      expect not text.contains("too hot there")
    } else {
      expect not text.contains("vents")
    }
  }
}
