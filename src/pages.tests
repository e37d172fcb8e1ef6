import ./app

// The rows that have any words, without the panel's border, and with single spaces.
fn rows_of(keeping: Week, stage: app.Stage) -> List<Text> {
  var session = ui.Session.new((80, 24))
  frame = session.render((edit provider) => with ui.View = edit provider {
    match stage {
      :evening => evening_page(keeping)
      :guest_book => guest_book_page(keeping)
      :week_end => week_end_page(keeping)
      :night => panic("the night isn't a page")
    }
  })

  frame.text()
    .lines()
    .map(row => row.replace("│", " ").words().list().join(" "))
    .filter(row => row != "")
}

// This keeper is careless enough that the walkers' stars differ.
fn Week.keep_night(edit self) {
  @tonight.turn_vent(:roof)
  @tonight.turn_vent(:roof)
  while not @tonight.is_over() {
    if @tonight.room.stove.fuel < 600 {
      @tonight.feed_stove() catch _ {}
    }

    _ = @tonight.pass_minute()
  }
}

fn stars_tonight(keeping: Week) -> List<Int> {
  keeping.tonight.departures.map(gone => guest_book.stars(gone.gear, gone.puddles))
}

test "the guest book sets each walker's stars under their name and time" {
  var keeping = Week(each(1..=3))
  for _ in 0..3 {
    keeping.keep_night()
    keeping.begin_next_night()
  }

  keeping.keep_night()
  (rows, earned) = (rows_of(keeping, :guest_book), stars_tonight(keeping))
  expect Set.of(earned).size > 1
  var last_row = 0
  for at, gone in keeping.tonight.departures {
    row = rows.find_where(
      text => text.starts_with("{gone.walker.name} {clock(gone.walker.leaves)}")
    ) else panic("a walker is missing")
    expect row > last_row and rows[row + 1].starts_with(star_row(earned[at]))
    expect rows[row].contains(guest_book.entry(gone).text.cut('.').0)
    last_row = row
  }

  logs = keeping.tonight.room.stove.logs.with_noun("log", "logs")
  expect rows.has("{earned.sum()} of 20 stars, and {logs} left.")
  expect rows.has(Account.of(keeping.tonight.room).line())
}

test "each evening gives the stars so far, and the last page gives every night's in order" {
  var keeping = Week(each(1..=3)), nights = List<Text>(), total = 0, possible = 0
  loop {
    keeping.keep_night()
    earned = stars_tonight(keeping)
    weather = keeping.tonight.evening.weather
    nights.push(
      "{nights.size + 1} {weather.title} {earned.map(stars => star_row(stars)).join(" ")}"
    )
    total += earned.sum()
    possible += 5 * earned.size
    if keeping.is_last_night() { break }

    logs = keeping.tonight.room.stove.logs + 10
    keeping.begin_next_night()
    rows = rows_of(keeping, :evening)
    expect rows.has("So far you have {total} of {possible} stars.")
    next = keeping.evenings[nights.size].weather
    expect rows.has("Tonight: {next.title}, {next.celsius}°. You have {logs} logs.")
  }

  rows = rows_of(keeping, :week_end)
  expect rows.filter(row => row.contains("★")) == nights
  expect rows.has("{total} of 145 stars")
    and rows.has(week.Score { stars: total, possible }.verdict())
  expect rows.has("To play this week again, start with --seed {keeping.seed}.")
}

test "the forecast names the nights after this one" {
  var keeping = Week(1)
  for _ in 0..4 {
    keeping.keep_night()
    keeping.begin_next_night()
  }

  expect rows_of(keeping, :evening)
    .has("To come: {keeping.evenings[5].weather.title}, {keeping.evenings[6].weather.title}.")
}
