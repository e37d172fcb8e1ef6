// What the screen shows, and what each key does.
import colors { ColorSupport }
import extra/term_ui as ui
import extra/tui { Key, Style }
import ./account { Account }
import ./app { App, Dialog, Pace }
import ./cursor { Direction }
import ./evening { clock }
import ./pages
import ./panels
import ./scene
import ./styles { faint }

const rows = 24

// This runs again after every key or timer, so the state changes only inside a handler.
pub fn show(edit state: App, palette: ColorSupport) {
  ui.with_size((screen_columns, screen_rows) => {
    if screen_columns < scene.width or screen_rows < rows {
      too_small(edit state)
    } else {
      margins = (Size((screen_columns - scene.width) / 2), Size((screen_rows - rows) / 2))
      ui.column(height: :fill, padding: margins, () => game(edit state, palette))
    }
  })
}

// There may be no room for a dialog's frame, so this asks about quitting in plain text.
fn too_small(edit state: App) {
  if state.dialog == :quit {
    ui.text("Leave the hut?")
    quit_question(edit state)
  } else {
    ui.text(
      "The hut needs a terminal of {scene.width} by {rows}. The night will wait. Press q to quit."
    )
    quit_key(edit state)
  }
}

fn game(edit state: App, palette: ColorSupport) {
  match state.stage {
    :evening => pages.evening_page(state.week)
    :night => night_screen(state, palette)
    :guest_book => pages.guest_book_page(state.week)
    :week_end => pages.week_end_page(state.week)
  }

  match state.dialog {
    some(:help) => help_dialog(edit state, help, "Space next page: gales and shaking", :more_help)
    some(:more_help) => help_dialog(edit state, more_help, "Space first page", :help)
    some(:quit) => quit_dialog(edit state)
    none => play(edit state)
  }
}

fn play(edit state: App) {
  if state.stage is :night {
    night_keys(edit state)
    if not state.is_paused and ui.every("minute", state.pace.beat) { state.pass_minute() }
  } else if ui.is_pressed(page_key(state.stage)) {
    state.turn_page()
  }

  if ui.is_pressed(:char('?')) { state.dialog = :help }
  quit_key(edit state)
}

fn quit_key(edit state: App) {
  if ui.is_pressed(:char('q')) {
    if state.has_week_to_lose() { state.dialog = :quit } else { ui.quit() }
  }
}

const help = """
  arrows or hjkl  choose a hook          f      feed the stove a log
  Enter           pick up, hang or swap  r, w   turn the roof vent or window
  Space           run or pause           1 2 3  run slow, steady or fast
  s               shake the thing on the chosen hook

  Each rail shows how warm gear gets there, and how full the air is. Gear
  is blue where it's wet, and the number under it is its wetter layer. At
  15 or less it's dry, and gets a ✓.

  Warm air takes up water until it's full. Then nothing dries, and water
  settles on the window, the stone wall and any gear that's cold. Vents let
  water out, and heat with it. Two together make a through draught.
  Logs left in the basket are kept for tomorrow. Those in the stove are not.

  Thick things dry outside first, and only warmth and time reach the inside.
  Leather is brown. Over 30° it strains (!) while it's wet inside, and in
  the end it cracks (╳). Leather cools slowly, so a creak in a hot room
  needs the vents as well as a move.

  A walker takes off one star for each damp thing, two if it's over 40, and
  three for a crack. Puddles of 300 g or more cost another.
  """

const more_help = """
  Every night but the first has a gale, which the evening page forecasts.
  It blows on one vent for two hours, then on the other for two, and then
  drops. The clock stops each time, and GALE marks the vent that it's on.

  That vent moves twice the air that it otherwise would, so it lets out
  more water, and more heat. The other vent works as ever.

  In hard frost and dry wind the gale is dry. In other weather it's wet,
  and blows water in at the vent that it's on: 1 g a minute if that's ajar,
  6 g if it's wide, and none if it's shut.

  Half of that water falls on each of two hooks: those under the roof vent,
  or the low ones by the window. A thing there takes it on its outside,
  until that's sodden. The rest joins the puddle below.

  To keep a wet gale out, shut the vent that it's on, and open the other.

  A shake (s) throws a tenth of the water on a thing's outside into the air
  beside it, or as much as that air has room for. It takes no time. The
  thing then waits 30 minutes for its next shake, wherever you hang it.
  """

fn help_dialog(edit state: App, page: Str, turning: Str, other_page: Dialog) {
  ui.dialog(
    "help",
    "Keeping the drying room",
    width: :fixed(scene.width),
    height: :fixed(rows),
    () => {
      ui.text(page)
      ui.spacer()
      ui.label("{turning}  Esc close", style: faint, align: :right)
      if ui.is_pressed(:char(' ')) { state.dialog = other_page }
      for key in [Key.escape, Key.enter, Key.char('?'), Key.char('q')] {
        if ui.is_pressed(key) { state.dialog = none }
      }
    },
  )
}

fn quit_dialog(edit state: App) {
  ui.dialog("quit", "Leave the hut?", () => quit_question(edit state))
}

fn quit_question(edit state: App) {
  ui.text("This week won't be saved.")
  ui.label("y leave  n stay", style: faint)
  if ui.is_pressed(:char('y')) { ui.quit() }
  if ui.is_pressed(:char('n')) or ui.is_pressed(:escape) { state.dialog = none }
}

// The guest book opens by itself and closes for good, so a key that was meant for the racks or a
// dialog mustn't close it.
fn page_key(stage: app.Stage) -> Key {
  if stage is :guest_book { :char('c') } else { :enter }
}

fn night_screen(state: App, palette: ColorSupport) {
  header(state)
  ui.canvas(
    height: :fixed(scene.height),
    (edit frame) => scene.draw(edit frame, state.night(), state.cursor, state.lifted, palette),
  )
  panels.show(state.night(), state.cursor)
  ui.label(Account.of(state.night().room).line(), style: Style { color: :cyan })
  ui.label(state.notice.text, style: Style {
    color: if state.notice.is_warning { :red } else { :usual },
    bold: true,
  })

  key_line(state)
}

fn header(state: App) {
  weather = state.night().evening.weather
  ui.row(gap: 3, () => {
    ui.label("The Hut Drying Room", style: Style { bold: true })
    ui.label("Night {state.week.night_number()} of {state.week.evenings.size}")
    ui.label("{weather.celsius}°, {weather.title}", style: Style { color: :cyan })
    ui.spacer()
    if state.is_paused {
      ui.label(" PAUSED ", style: Style { color: :yellow, reverse: true })
    } else {
      ui.label(state.pace.mark)
    }

    ui.label(clock(state.night().time), style: Style { bold: true })
  })
}

fn key_line(state: App) {
  if state.held() is some(item) {
    ui.label(
      "Holding {state.night().title_of(item)}:  arrows choose  Enter hang or swap  Esc let go",
      style: Style { color: :yellow },
    )
  } else {
    ui.label(
      "arrows choose  Enter lift  s shake  Space run/pause  1 2 3 speed  ? help  q quit",
      style: faint,
    )
  }
}

table keys_for(direction: Direction) -> [Key; 2] {
  :left  => [:left, :char('h')]
  :right => [:right, :char('l')]
  :up    => [:up, :char('k')]
  :down  => [:down, :char('j')]
}

fn night_keys(edit state: App) {
  for direction in Direction.all {
    for key in keys_for(direction) {
      if ui.is_pressed(key) { state.move_cursor(direction) }
    }
  }

  if ui.is_pressed(:enter) { state.use_hook() }
  if ui.is_pressed(:escape) { state.lifted = none }
  if ui.is_pressed(:char('s')) { state.shake() }
  if ui.is_pressed(:char('f')) { state.feed_stove() }
  if ui.is_pressed(:char('r')) { state.week.tonight.turn_vent(:roof) }
  if ui.is_pressed(:char('w')) { state.week.tonight.turn_vent(:window) }
  if ui.is_pressed(:char(' ')) { state.is_paused = not state.is_paused }
  for at, digit in "123".char_list() {
    if ui.is_pressed(:char(digit)) { state.run_at(Pace.all[at]) }
  }
}
