import ./app
import ./chores { set_vent, stoke_for }
import ./evening { at_time }
import ./samples { night_of }

// The rows that have any words, without the panel's border, and with single spaces.
fn rows_of(keeping: Week, stage: app.Stage) -> List<Text> {
  var session = ui.Session.new((80, 24))
  frame = session.render((edit provider) => with ui.View = edit provider {
    match stage {
      :evening => evening_page(keeping)
      :guest_book => guest_book_page(keeping)
      :week_end => week_end_page(keeping)
      :night => panic("the night isn't a page")
    }
  })

  frame.text()
    .lines()
    .map(row => row.replace("│", " ").words().list().join(" "))
    .filter(row => row != "")
}

// This keeper is careless enough that the walkers' stars differ.
fn Week.keep_night(edit self) {
  set_vent(edit @tonight, :roof, :wide)
  while not @tonight.is_over() {
    stoke_for(edit @tonight, 1, below_fuel: 600, may_run_out: true)
  }
}

fn stars_tonight(keeping: Week) -> List<Int> {
  keeping.tonight.departures.map(gone => guest_book.stars(gone.gear, gone.puddles))
}

test "the guest book sets each walker's stars under their name and time" {
  var keeping = Week(each(1..=3))
  for _ in 0..3 {
    keeping.keep_night()
    keeping.begin_next_night()
  }

  keeping.keep_night()
  (rows, earned) = (rows_of(keeping, :guest_book), stars_tonight(keeping))
  expect Set.of(earned).size > 1
  var last_row = 0
  for at, gone in keeping.tonight.departures {
    row = rows.find_where(
      text => text.starts_with("{gone.walker.name} {clock(gone.walker.leaves)}")
    ) else panic("a walker is missing")
    expect row > last_row and rows[row + 1].starts_with(star_row(earned[at]))
    expect rows[row].contains(guest_book.entry(gone).text.cut('.').0)
    last_row = row
  }

  logs = keeping.tonight.room.stove.logs.with_noun("log", "logs")
  expect rows.has("{earned.sum()} of 20 stars, and {logs} left.")
  expect rows.has(Account.of(keeping.tonight.room).line())
}

test "each evening gives the stars so far, and the last page gives every night's in order" {
  var keeping = Week(each(1..=3)), nights = List<Text>(), total = 0, possible = 0
  loop {
    keeping.keep_night()
    earned = stars_tonight(keeping)
    weather = keeping.tonight.evening.weather
    nights.push(
      "{nights.size + 1} {weather.title} {earned.map(stars => star_row(stars)).join(" ")}"
    )
    total += earned.sum()
    possible += 5 * earned.size
    if keeping.is_last_night() { break }

    logs = keeping.tonight.room.stove.logs + 10
    keeping.begin_next_night()
    rows = rows_of(keeping, :evening)
    expect rows.has("So far you have {total} of {possible} stars.")
    next = keeping.evenings[nights.size].weather
    expect rows.has("Tonight: {next.title}, {next.celsius}°. You have {logs} logs.")
  }

  rows = rows_of(keeping, :week_end)
  expect rows.filter(row => row.contains("★")) == nights
  expect rows.has("{total} of 145 stars")
    and rows.has(week.Score { stars: total, possible }.verdict())
  expect rows.has("To play this week again, start with --seed {keeping.seed}.")
}

test "the forecast names the nights after this one" {
  var keeping = Week(1)
  for _ in 0..4 {
    keeping.keep_night()
    keeping.begin_next_night()
  }

  expect rows_of(keeping, :evening)
    .has("To come: {keeping.evenings[5].weather.title}, {keeping.evenings[6].weather.title}.")
}

fn forecasts_on(keeping: Week) -> List<Text> {
  rows_of(keeping, :evening).filter(row => row.contains("gale"))
}

fn forecasts_for(weather: Weather, coming: Gale) -> List<Text> {
  var keeping = Week(1)
  keeping.tonight = night_of(keeping.evenings[6].walkers, weather, coming, logs: 10)
  forecasts_on(keeping)
}

test "the first night has no forecast of a gale" { expect forecasts_on(Week(3)).is_empty() }

test "the forecast gives the gale's vents and times" {
  expect forecasts_for(:sleet, Gale { begins: at_time(22, 30), first: :roof })
    == ["Wet gale: roof vent 22:30 to 00:30, window 00:30 to 02:30."]
  expect forecasts_for(:frost, Gale { begins: at_time(0), first: :window })
    == ["Dry gale: window 00:00 to 02:00, roof vent 02:00 to 04:00."]
}

test "a gale is dry in hard frost and dry wind, and otherwise wet" {
  weather = each(Weather.all)
  said = forecasts_for(weather, Gale { begins: at_time(21), first: :roof })[0]
  expect said.starts_with(
    if weather.title is "hard frost" | "dry wind" { "Dry gale:" } else { "Wet gale:" }
  )
}
