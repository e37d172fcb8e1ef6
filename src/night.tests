import random
import ./air { Share, Temperature }
import ./chores { meddle, offer_log, set_vent, stoke_for }
import ./evening { Weather, at_time, max_party }
import ./gale { Gale }
import ./gear { ShakenTooSoon }
import ./room { with_bay_at }
import ./samples { left_hook, new_walker, night_of, random_night }
import ./vents { Opening }

fn Night.things_hung(self) -> Int { @room.hooks.count(hook => hook is not none) }

pub fn set_rail(edit night: Night, bay: Bay, warmth: Temperature, humidity: Share = 500) {
  night.room = with_bay_at(night.room, bay, warmth, humidity)
}

test "gear goes up when its walker arrives, and comes down when they leave" {
  var night = night_of([new_walker("Ada", leaves: 3), new_walker("Ben", arrives: 2, leaves: 4)])
  expect night.things_hung() == 3 and night.pass_minute().is_empty()
  expect night.pass_minute() is [:arrived(_)] and night.things_hung() == 6
  expect night.pass_minute() is [:left(_)] and night.things_hung() == 3 and not night.is_over()
  expect night.pass_minute() is [:left(_)] and night.things_hung() == 0 and night.is_over()
}

test "boots over a roaring stove creak in time to be saved, and then crack once" {
  var night = night_of([new_walker("Ada", leaves: at_time(6))], logs: 30)
  night.swap(1, left_hook(:over_stove))
  var creaks = List<Minute>(), cracks = List<Minute>()
  while not night.is_over() {
    offer_log(edit night)
    for event in night.pass_minute() {
      if event is :creaked(_, _) { creaks.push(night.time) }
      if event is :cracked(_) { cracks.push(night.time) }
    }
  }

  expect creaks.size == 1 and cracks.size == 1 and cracks[0] - creaks[0] >= 10
}

test "the keeper hears once that the fire has gone out" {
  var night = night_of([new_walker("Ada", leaves: at_time(6))]), heard = 0
  while not night.is_over() {
    heard += night.pass_minute().count(event => event is :fire_went_out)
  }

  expect heard == 1
}

test "everyone leaves on time with their own gear, however it's shuffled" (
  seed: u32,
  weather: Weather,
) {
  var rng = random.new(seed)
  party_size = rng.between(1, max_party)
  var night = random_night(edit rng, weather, party_size, logs: 30)
  while not night.is_over() {
    meddle(edit night, edit rng, feeding: 0.05, turning: 0.02)
    for event in night.pass_minute() {
      :left(departure) = event else continue
      expect night.time == departure.walker.leaves
      expect departure.gear.map(item => item.kind) == departure.walker.gear
      expect departure.gear.all(item => night.owner_of(item) == departure.walker)
    }
  }

  expect night.things_hung() == 0
  expect Set.of(night.departures.map(departure => departure.walker.name)).size == party_size
}

// Nobody tends the vents, so the floor is wet by morning.
test "a walker is judged on the gear, the air and the floor of the minute that they leave" {
  var night = night_of([
    new_walker("Ada", leaves: 300),
    new_walker("Ben", leaves: 300),
    new_walker("Cai", leaves: 400),
  ])
  night.swap(1, left_hook(:over_stove))
  while not night.is_over() {
    offer_log(edit night)
    var room = copy night.room
    room.pass_minute()
    for event in night.pass_minute() {
      :left(gone) = event else continue
      expect gone.gear == room.gear_of(gone.gear[0].owner)
      expect gone.puddles == room.puddles.sum() and gone.puddles > 0
      expect gone.hearth_air == room.air_in(:hearth)
    }
  }

  expect night.departures.map(gone => gone.walker.name) == ["Ada", "Ben", "Cai"]
}

test "gear comes in as wet as its walker, and half way to their warmth" {
  gear = night_of([new_walker("Ada", leaves: 3)]).room.gear_of(0)
  expect gear.map(item => (item.surface_percent(), item.core_percent(), item.temperature))
    == List.filled(3, (85, 85, 13_000))
}

test "a night is as it would be without its gale, until the minute after that begins" (
  seed: u32,
  weather: Weather,
) {
  var rng = random.new(seed)
  evening = Evening(edit rng, weather, max_party)
  gale = Gale(edit rng)
  var calm = Night(evening, 10), stormy = Night(Evening { ..evening, gale }, 10)
  for vent in Vent.all {
    calm.turn_vent(vent)
    stormy.turn_vent(vent)
  }

  while calm.time <= gale.begins {
    var stilled = copy stormy.room
    if calm.time == gale.begins { stilled.set_gust(none) }
    expect stilled == calm.room
    _ = calm.pass_minute()
    _ = stormy.pass_minute()
  }

  expect stormy.room.air != calm.room.air and stormy.room.outdoors == calm.room.outdoors
}

// The room's air stays moister than the night's, so only the gale brings water in.
fn gale_from_22_30(weather: Weather, roof: Opening, window: Opening) -> Night {
  gale = Gale { begins: at_time(22, 30), first: :roof }
  var night = night_of([new_walker("Ada", leaves: at_time(6))], weather, gale, logs: 30)
  set_vent(edit night, :roof, roof)
  set_vent(edit night, :window, window)
  night
}

// Runs the night to this time, and returns the water that came in on the way.
fn water_in_by(edit night: Night, time: Minute) -> Int {
  before = night.room.brought_in
  stoke_for(edit night, time - night.time, below_fuel: 500)
  night.room.brought_in - before
}

test "a gale from 22:30 first blows water in during the minute to 22:31" {
  var night = gale_from_22_30(:sleet, :wide, :shut)
  expect water_in_by(edit night, at_time(22, 30)) == 0
  expect water_in_by(edit night, at_time(22, 31)) == 6000
}

fn milligrams_of_spray(weather: Weather, roof: Opening, window: Opening) -> Int {
  var night = gale_from_22_30(weather, roof, window)
  water_in_by(edit night, at_time(6))
}

test milligrams_of_spray {
  :sleet, :wide, :wide  => 1_440_000
  :sleet, :wide, :ajar  => 840_000
  :sleet, :ajar, :ajar  => 240_000
  :sleet, :shut, :shut  => 0
  :frost, :wide, :wide  => 0
  :breeze, :wide, :wide => 0
}

test "a keeper who shuts the vent that the gale is on, and opens the other, lets no water in" {
  var night = gale_from_22_30(:sleet, :wide, :wide)
  for (time, vent) in [(at_time(22, 30), Vent.roof), (at_time(0, 30), Vent.window)] {
    expect water_in_by(edit night, time) == 0
    set_vent(edit night, vent, :shut)
    set_vent(edit night, vent.other(), :wide)
  }

  expect water_in_by(edit night, at_time(6)) == 0
}

// A walker has one thing of each kind, so this keeps its own diary of shakes by owner and kind.
test "however gear is shuffled, a shake is refused just within 30 minutes of that thing's last" (
  seed: u32,
  weather: Weather,
) {
  var rng = random.new(seed), last_shaken = Map<(Int, Kind), Int>()
  var night = random_night(edit rng, weather, has_gale: true, logs: 30)
  while not night.is_over() {
    meddle(edit night, edit rng, turning: 0.02)
    stoke_for(edit night, 1, below_fuel: 500)

    (hook, before) = (rng.below(hook_count), copy night.room)
    item = before.hooks[hook] else continue
    if last_shaken.get((item.owner, item.kind)) is some(last) and night.time - last < 30 {
      expect night.shake(hook) fails ShakenTooSoon { next_shake: last + 30 }
      expect night.room == before
    } else {
      expect night.shake(hook) == min(item.surface / 10, before.air[hook / 2].spare())
      last_shaken[(item.owner, item.kind)] = night.time
    }
  }
}
