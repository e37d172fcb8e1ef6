// What's expected here is worked out from the room's milligrams, and not by the code that's drawn.
import random
import ./chores { keep_at_random, offer_log, set_vent, stoke_for }
import ./evening { Weather, at_time }
import ./gale { Gale }
import ./plan { Bay, hook_count }
import ./samples { left_hook, new_walker, night_of, random_night }

fn frame_of(night: Night, chosen: Hook = 0) -> tui.Frame {
  var session = ui.Session.new((80, 1 + max_party))
  session.render((edit provider) => with ui.View = edit provider { show(night, chosen) })
}

// The rows on one side of the separator, with single spaces between their words.
fn pane(night: Night, side: Int, chosen: Hook = 0) -> List<Text> {
  rows = frame_of(night, chosen)
    .text()
    .lines()[1..]
    .map(row => row.split_text("│").list()[side].words().list().join(" "))
  rows.filter(row => row != "")
}

fn bar(percent: Int) -> Text {
  filled = (percent + 4) / 5
  "{"■".repeat(filled)}{"·".repeat(20 - filled)} {percent}%"
}

test "the inspector gives the chosen thing's own readings, and its own bay's" (
  seed: u32,
  weather: Weather,
  minutes: u8,
) {
  var rng = random.new(seed)
  var night = random_night(edit rng, weather, party_size: 5)
  night.swap(1, left_hook(:over_stove))
  stoke_for(edit night, Int(minutes))
  for hook in 0..hook_count {
    rows = pane(night, 1, hook)
    beside = night.room.air[hook / 2]
    full = 100 * beside.vapour / capacity(beside.temperature)
    expect rows[1] == "Air {Bay.all[hook / 2].title}: {beside.temperature / 1000}°, {full}% full"
    item = night.room.hooks[hook] else {
      expect rows[0] == "An empty hook" and rows.size == 2
      continue
    }

    owner = night.evening.walkers[item.owner].name
    expect rows[0] == "{owner}'s {item.kind.title}, at {item.temperature / 1000}°"
    expect rows[2] == "outside {bar(item.surface / (10 * item.kind.surface_grams))}"
    expect rows[3] == "inside {bar(item.core / (10 * item.kind.core_grams))}"
    expect rows.size == if item.kind.is_leather { 6 } else { 5 }
    if item.kind.is_leather {
      expect rows[4] == "strain {bar(min(item.strain / 6000, 100))}"
    }
  }
}

test "the inspector follows boots from sodden to cracked" {
  var night = night_of([new_walker("Ada")]), said = List<Text>()
  hook = left_hook(:over_stove)
  night.swap(1, hook)
  for _ in 0..30 {
    stoke_for(edit night, 5)
    said.push_unique(pane(night, 1, hook)[5])
  }

  expect said.last_items(3)
    == ["Drying.", "Too hot! The leather is straining.", "Cracked beyond mending."]
}

fn outlook_in(item: Item, beside: Air) -> Outlook {
  var later = copy item, later_air = beside
  later.pass_minute(edit later_air, item.temperature)
  outlook(item, beside, item.water() - later.water(), false)
}

test "the outlook says what the air is doing to a thing" {
  warm = Item.new(:wool_socks, 0, 800, 20 * degree)
  cold = Item.new(:wool_socks, 0, 800, 5 * degree)
  expect outlook_in(warm, Air.with_humidity(20 * degree, 500)) == :drying
  expect outlook_in(warm, Air.with_humidity(20 * degree, 1000)) == :full_air
  expect outlook_in(cold, Air.with_humidity(20 * degree, 800)) == :gathering
}

test "a thing that's hardly drying is too cold up to 69.9% full, in the same colour" {
  socks = Item.new(:wool_socks, 0, 800, 19 * degree)
  (below, from) = (Air.with_humidity(24 * degree, 699), Air.with_humidity(24 * degree, 701))
  expect below.humidity_percent() == 69 and from.humidity_percent() == 70
  expect outlook_in(socks, below).text == "Too cold to dry in this air."
  expect outlook_in(socks, from).text == "Hardly drying. The air's too full."
  expect outlook_in(socks, each(below, from)).color == :magenta
}

test "the outlook tells a dry outside from a dry thing" {
  var boots = Item.new(:leather_boots, 0, 850, 25 * degree), seen = List<Outlook>()
  for _ in 0..900 {
    var beside = Air.with_humidity(25 * degree, 300)
    seen.push_unique(outlook_in(boots, beside))
    boots.pass_minute(edit beside, 25 * degree)
  }

  expect seen == [:drying, :wet_inside, :dry]
}

test "a walker's line goes from due, to their gear's wetness, to their stars" {
  ben = new_walker("Ben", arrives: 10, leaves: 20, gear: [:thin_socks, :wool_coat], wetness: 0)
  var night = night_of([new_walker("Ada", leaves: 15), ben])
  expect pane(night, 0)
    == ["Ada off 18:15 socks 85 boots 85 coat 85", "Ben off 18:20 due in at 18:10"]
  stoke_for(edit night, 10)
  expect pane(night, 0)[1] == "Ben off 18:20 socks ✓ coat ✓"
  stoke_for(edit night, 5)
  expect pane(night, 0) == ["Ada has gone ★☆☆☆☆", "Ben off 18:20 socks ✓ coat ✓"]
  stoke_for(edit night, 5)
  expect pane(night, 0) == ["Ada has gone ★☆☆☆☆", "Ben has gone ★★★★★"]
}

test "a walker's line gives each thing's wetter layer, wherever it hangs" {
  var night = night_of([new_walker("Ada")])
  night.swap(0, left_hook(:over_stove))
  stoke_for(edit night, 60)
  shown = [left_hook(:over_stove), 1, 2].map(hook => {
    item = night.room.hooks[hook] else panic("the hook is empty")
    max(item.surface / item.kind.surface_grams, item.core / item.kind.core_grams) / 10
  })

  expect pane(night, 0) == ["Ada off 05:40 socks {shown[0]} boots {shown[1]} coat {shown[2]}"]
}

test "the time turns yellow in a walker's last hour" {
  (minutes, color) = each((39, Color.usual), (40, Color.yellow))
  var night = night_of([new_walker("Ada", leaves: 100)])
  stoke_for(edit night, minutes)
  runs = frame_of(night).runs()[1]
  expect runs.first_where(run => run.text.contains("off"))?.style.color == color
}

test "the controls show the fire, the logs and each vent" {
  var night = night_of([new_walker("Ada")], logs: 2)
  night.turn_vent(:roof)
  expect frame_of(night).text().lines()[0].words().list().join(" ")
    == "f feed stove ■■■······ 2 logs left r roof vent ajar w window shut"
  night.feed_stove()
  night.turn_vent(:window)
  night.turn_vent(:window)
  expect frame_of(night).text().lines()[0].words().list().join(" ")
    == "f feed stove ■■■■■■··· 1 log left r roof vent ajar w window wide"
}

test "the inspector has room for full, freezing air over the window" {
  var night = night_of(List.filled(6, new_walker("Ada")), :frost, logs: 0)
  while night.room.air_in(:window_high).humidity_percent() < 100
      or night.room.air_in(:window_high).temperature > -degree {
    expect not night.is_over()
    _ = night.pass_minute()
  }

  expect pane(night, 1, left_hook(:window_high))[1].ends_with("°, 100% full")
}

test "no line of the panels is cut off, on any hook, however a night is kept" (
  seed: u32,
  weather: Weather,
  uses_vents: Bool,
) {
  var rng = random.new(seed)
  var night = random_night(edit rng, weather, logs: each(0, 4, 20))
  while not night.is_over() {
    keep_at_random(edit night, edit rng, 30, turning: if uses_vents { 0.2 } else { 0.0 })
    for hook in rng.below(2)..hook_count by 2 {
      expect not frame_of(night, hook).text().contains("…")
    }
  }
}

// What the inspector says of the thing on a hook, and the milligrams that it then really loses.
fn said_and_lost(night: Night, hook: Hook) -> (Text, Int) {
  var later = copy night
  _ = later.pass_minute()
  said = pane(night, 1, hook).last() else panic("the inspector is blank")
  (said, water_on(night.room.hooks[hook]) - water_on(later.room.hooks[hook]))
}

test "a cold coat that's hung over the stove gathers water until it's warm, and no longer" {
  ben = new_walker("Ben", arrives: 120, gear: [:wool_coat])
  var night = night_of([new_walker("Ada"), ben]), seen = List<Text>()
  hook = left_hook(:over_stove)
  stoke_for(edit night, 120)
  night.swap(3, hook)
  for _ in 0..30 {
    (said, lost) = said_and_lost(night, hook)
    expect (said == "Water is settling on it.") == (lost < 0)
    seen.push_unique(said)
    stoke_for(edit night, 1)
  }

  expect seen == ["Water is settling on it.", "Drying.", "Dry outside. The inside is slow."]
  expect night.room.gear_of(1)[0].surface_percent() <= 15
}

// By the forecast and the vents alone, spray will fall on this hook in the next minute.
fn is_due_spray(night: Night, hook: Hook) -> Bool {
  gale = night.evening.gale else return false
  since = night.time - gale.begins
  if night.evening.weather is :frost | :breeze or not (0 <= since < 240) { return false }
  if (gale.first is :roof) == (since < 120) {
    bay_of(hook).title == "under the vent" and night.room.vents.roof != :shut
  } else {
    bay_of(hook).title == "by the window" and night.room.vents.window != :shut
  }
}

test "what the inspector says is happening to a thing is what the next minute does" (
  seed: u32,
  weather: Weather,
) {
  var rng = random.new(seed)
  var night = random_night(edit rng, weather, has_gale: each(false, true))

  // Nobody leaves before 04:00, so only the air takes water from a hook.
  while night.time < at_time(3, 59) {
    for hook in 0..hook_count {
      if night.room.hooks[hook] is none { continue }
      (said, lost) = said_and_lost(night, hook)
      outlook_said = Outlook.all.first_where(each_one => each_one.text == said)
      expect outlook_said is some(:cracked | :rushed)
        or (outlook_said == :sprayed) == is_due_spray(night, hook)
      match outlook_said else panic("the last line isn't an outlook") {
        :gathering => expect lost < 0
        :full_air | :too_cold => expect 0 <= lost < 100
        :drying => expect lost >= 100
        :wet_inside => expect lost >= 0
        :cracked | :rushed | :sprayed | :dry => {}
      }
    }

    minutes = rng.between(1, 60)
    keep_at_random(edit night, edit rng, minutes, turning: 1.0)
  }
}

test "the inspector blames the air only from a reading of 70%, and the cold only below it" (
  seed: u32,
  weather: Weather,
) {
  var rng = random.new(seed)
  var night = random_night(edit rng, weather, party_size: each(2, max_party))
  while not night.is_over() {
    for hook in 0..hook_count {
      if night.room.hooks[hook] is none { continue }
      rows = pane(night, 1, hook)
      [full] = rows[1].words().filter_map(word => (try word.strip_suffix("%")).to_int())
        else panic("the second line isn't about the air")
      expect not rows.has(
        if full < 70 {
          "Hardly drying. The air's too full."
        } else {
          "Too cold to dry in this air."
        }
      )
    }

    minutes = rng.between(1, 60)
    keep_at_random(edit night, edit rng, minutes, turning: 1.0)
  }
}

fn fire_cells(night: Night) -> Int { frame_of(night).text().lines()[0].count("■") }

test "each log in the stove is three cells of its gauge" {
  var night = night_of([new_walker("Ada")])
  logs = each(1..=3)
  for _ in 1..logs { night.feed_stove() }
  expect fire_cells(night) == 3 * logs
}

test "a log goes in just when the gauge has three empty cells, and only a dead fire shows none" {
  var night = night_of([new_walker("Ada")])
  for _ in 0..each(0..=2) { night.feed_stove() }
  for _ in 0..240 {
    var fed = copy night
    offer_log(edit fed)
    expect (fed.room.stove.logs < night.room.stove.logs) == (fire_cells(night) <= 6)
    expect (fire_cells(night) == 0) == (night.room.stove.fuel == 0)
    _ = night.pass_minute()
  }

  expect night.room.stove.fuel == 0
}

test "GALE follows the opening of the vent that it's on, for just as long as it's there" {
  gale = Gale { begins: at_time(22, 30), first: :roof }
  var night = night_of([new_walker("Ada")], :sleet, gale, logs: 70)
  set_vent(edit night, :roof, :wide)
  for (until, shown) in [
    (at_time(22, 30), "r roof vent wide   w window shut"),
    (at_time(0, 30), "r roof vent wide GALE   w window shut"),
    (at_time(2, 30), "r roof vent wide   w window shut GALE"),
    (at_time(3), "r roof vent wide   w window shut"),
  ] {
    while night.time < until {
      expect frame_of(night).text().lines()[0].trim().ends_with(shown)
      _ = night.pass_minute()
    }
  }
}

test "the inspector tells of the gale's water, sodden or dry, until the window is shut" {
  gale = Gale { begins: at_time(21), first: :window }
  ben = new_walker("Ben", arrives: gale.begins, wetness: each(0, 960, 1000))
  var night = night_of([ben], :sleet, gale)
  stoke_for(edit night, gale.begins)
  hook = left_hook(:window_low)
  night.swap(0, hook)
  for is_open in [false, true, true, false] {
    expect (pane(night, 1, hook).last() == "The gale is blowing water onto it.") == is_open
    expect not pane(night, 1, 1).any(row => row.contains("gale"))
    night.turn_vent(:window)
  }
}

test "only a crack or straining leather outranks the gale's water" {
  var boots = Item.new(:leather_boots, 0, 850, 25 * degree), seen = List<Outlook>()
  for _ in 0..600 {
    var beside = Air.with_humidity(25 * degree, 300)
    seen.push_unique(outlook(boots, beside, 0, true))
    boots.pass_minute(edit beside, 50 * degree)
  }

  expect seen == [:sprayed, :rushed, :cracked]
}
