// What the screen shows, and what each key does.
import extra/term_ui as ui
import extra/tui { Key, Style }
import ./account { Account }
import ./app { App, Pace }
import ./cursor { Direction }
import ./evening { clock }
import ./pages
import ./panels
import ./scene

// This runs again after every key or timer, so the state changes only inside a handler.
pub fn show(edit state: App) {
  match state.stage {
    :evening => pages.evening_page(state.week)
    :night => night_screen(state)
    :guest_book => pages.guest_book_page(state.week)
    :week_end => pages.week_end_page(state.week)
  }

  if state.stage is :night {
    night_keys(edit state)
    if not state.is_paused and ui.every("minute", state.pace.beat) { state.pass_minute() }
  } else if ui.is_pressed(page_key(state.stage)) {
    state.turn_page()
  }

  if ui.is_pressed(:char('q')) { ui.quit() }
}

// The guest book opens by itself, so a key that was meant for the racks mustn't close it.
fn page_key(stage: app.Stage) -> Key {
  if stage is :guest_book { :char('n') } else { :enter }
}

fn night_screen(state: App) {
  header(state)
  ui.canvas(
    height: :fixed(scene.height),
    (edit frame) => scene.draw(edit frame, state.night(), state.cursor, state.lifted),
  )
  panels.show(state.night(), state.cursor)
  ui.label(Account.of(state.night().room).line(), style: Style { color: :cyan })
  ui.label(state.notice.text, style: Style {
    color: if state.notice.is_warning { :red } else { :usual },
    bold: true,
  })

  key_line(state)
}

fn header(state: App) {
  weather = state.night().evening.weather
  ui.row(gap: 3, () => {
    ui.label("The Hut Drying Room", style: Style { bold: true })
    ui.label("Night {state.week.night_number()} of {state.week.evenings.size}")
    ui.label("{weather.celsius}°, {weather.title}", style: Style { color: :cyan })
    ui.spacer()
    if state.is_paused {
      ui.label(" PAUSED ", style: Style { color: :yellow, reverse: true })
    } else {
      ui.label(state.pace.mark)
    }

    ui.label(clock(state.night().time), style: Style { bold: true })
  })
}

fn key_line(state: App) {
  if state.held() is some(item) {
    ui.label(
      "Holding {app.title_of(state.night(), item)}:  arrows choose  Enter hang or swap  Esc let go",
      style: Style { color: :yellow },
    )
  } else {
    ui.label(
      "arrows choose  Enter pick up  Space run/pause  1 2 3 speed  ? help  q quit",
      style: Style { dim: true },
    )
  }
}

table keys_for(direction: Direction) -> [Key; 2] {
  :left  => [:left, :char('h')]
  :right => [:right, :char('l')]
  :up    => [:up, :char('k')]
  :down  => [:down, :char('j')]
}

fn night_keys(edit state: App) {
  for direction in Direction.all {
    for key in keys_for(direction) {
      if ui.is_pressed(key) { state.move_cursor(direction) }
    }
  }

  if ui.is_pressed(:enter) { state.use_hook() }
  if ui.is_pressed(:escape) { state.lifted = none }
  if ui.is_pressed(:char('f')) { state.feed_stove() }
  if ui.is_pressed(:char('r')) { state.week.tonight.turn_vent(:roof) }
  if ui.is_pressed(:char('w')) { state.week.tonight.turn_vent(:window) }
  if ui.is_pressed(:char(' ')) { state.is_paused = not state.is_paused }
  for at, digit in "123".char_list() {
    if ui.is_pressed(:char(digit)) { state.run_at(Pace.all[at]) }
  }
}
