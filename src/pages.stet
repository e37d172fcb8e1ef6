// The pages around a night: the evening's bookings, the guest book and the end of the week.
import extra/term_ui as ui
import extra/tui { Run, Style }
import ./account { Account }
import ./evening { Weather, clock }
import ./gale { Gale }
import ./guest_book { Entry, star_row }
import ./styles { faint }
import ./week { Week }

const starry = Style { color: :yellow }

fn page(title: Str, keys: Str, contents: fn()) {
  ui.panel(title, height: :fill, padding: (1, 0), contents)
  ui.label(keys, style: faint)
}

fn blank_line() { ui.label("") }

const hut = [
  `              /\                 )                   /\`,
  `       /\    /  \               (           /\      /  \    /\`,
  `      /  \  /    \       ______[]___       /  \    /    \  /  \`,
  `     /    \/      \     /___________\     /    \  /      \/    \`,
  `____/      \       \_____| []  |.| |_____/      \/        \     \____`,
]

pub fn evening_page(keeping: Week) {
  night = keeping.tonight
  weather = night.evening.weather
  page(
    "The Hut Drying Room: evening {keeping.night_number()} of {keeping.evenings.size}",
    "Enter open the hut  ? help  q quit",
    () => {
      for line in hut { ui.label(line, style: Style { color: :cyan }) }
      blank_line()
      ui.label(
        "Tonight: {weather.title}, {weather.celsius}°. You have {night.room.stove.logs} logs.",
        style: Style { bold: true },
      )
      ui.text(weather.advice)
      if night.evening.gale is some(coming) {
        ui.label(forecast(coming, weather), style: Style { bold: true })
      }

      blank_line()
      ui.label("Walker  Arrives  Leaves  Brings", style: faint)
      for walker in night.evening.walkers {
        gear = walker.gear.map(kind => kind.title).join(", ")
        ui.label(
          "{walker.name.pad_end(8)}{clock(walker.arrives)}    {clock(walker.leaves)}   {gear}"
        )
      }

      ui.spacer()
      if keeping.night_number() == 1 {
        ui.text(
          "Send everyone off in dry gear. Hang it where it's warm, feed the stove, and let the steam out. Keep wet leather under 30°, or it will crack."
        )
      } else {
        later = keeping.evenings[keeping.night_number()..].map(planned => planned.weather.title)
        if not later.is_empty() { ui.text("To come: {later.join(", ")}.", style: faint) }
        ui.label(
          "So far you have {keeping.score().stars} of {keeping.score().possible} stars.",
          style: starry,
        )
      }
    },
  )
}

fn forecast(coming: Gale, weather: Weather) -> Text {
  first = "{coming.first.title} {clock(coming.begins)} to {clock(coming.turns())}"
  second = "{coming.first.other().title} {clock(coming.turns())} to {clock(coming.drops())}"
  "{if weather.has_wet_gales() { "Wet" } else { "Dry" }} gale: {first}, {second}."
}

pub fn guest_book_page(keeping: Week) {
  entries = keeping.page()
  earned = week.score(entries)
  page(
    "The guest book: morning {keeping.night_number()}",
    "c close the book  ? help  q quit",
    () => {
      for at, entry in entries {
        entry_lines(entry, keeping.tonight.departures[at].walker.leaves)
      }

      ui.spacer()
      logs = keeping.tonight.room.stove.logs.with_noun("log", "logs")
      ui.label("{earned.stars} of {earned.possible} stars, and {logs} left.", style: starry)
      ui.label(Account.of(keeping.tonight.room).line(), style: Style { color: :cyan })
    },
  )
}

// Three rows hold the longest entry, and six of them fit on the page.
fn entry_lines(entry: Entry, left_at: Int) {
  ui.row(height: :fixed(3), gap: 2, () => {
    ui.column(width: :fixed(9), () => {
      ui.label("{entry.name} {clock(left_at)}", style: Style { bold: true })
      ui.label(star_row(entry.stars), style: starry)
    })

    ui.text(entry.text, style: Style { italic: true }, width: :fill)
  })
}

pub fn week_end_page(keeping: Week) {
  total = keeping.score()
  page("The end of the week", "Enter start another week  q quit", () => {
    for line in hut { ui.label(line, style: Style { color: :cyan }) }
    blank_line()
    for at, entries in keeping.pages() {
      title = "{at + 1}  {keeping.evenings[at].weather.title}".pad_end(16)
      stars = entries.map(entry => star_row(entry.stars)).join("  ")
      ui.styled_text([Run { text: title }, Run { text: stars, style: starry }], wraps: false)
    }

    blank_line()
    ui.label("{total.stars} of {total.possible} stars", style: Style { bold: true })
    ui.text(total.verdict())
    ui.spacer()
    ui.label("To play this week again, start with --seed {keeping.seed}.", style: faint)
  })
}
