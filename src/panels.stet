// The readings under the picture: the stove and vents, the walkers, and the chosen hook.
import extra/term_ui as ui
import extra/tui { Color, Run, Style }
import ./air { Air, capacity, degree }
import ./evening { Walker, clock, max_party }
import ./gear { Dryness, Item, dryness_at }
import ./guest_book
import ./night { Night }
import ./plan { Hook, bay_of }
import ./room { Room, water_on }
import ./sprites
import ./stove { firebox_logs, log_weight }
import ./styles { faint }
import ./vents { Vent }

const key_style = Style { color: :yellow, bold: true }

fn plain(text: Str) -> Run { Run { text } }
fn tinted(text: Str, color: Color) -> Run { Run { text, style: Style { color } } }
fn line(runs: List<Run>) { ui.styled_text(runs, wraps: false) }

// Anything above nothing shows at least one cell.
fn gauge(amount: Int, full: Int, cells: Int, color: Color) -> List<Run> {
  filled = (amount * cells).ceil_div(full)
  [tinted("■".repeat(filled), color), Run { text: "·".repeat(cells - filled), style: faint }]
}

pub fn show(night: Night, chosen: Hook) {
  controls(night)
  ui.row(height: :fixed(max_party), gap: 1, () => {
    ui.column(
      width: :fixed(42),
      () => for owner, walker in night.evening.walkers { walker_line(night, owner, walker) },
    )
    ui.separator()
    ui.column(width: :fill, () => inspector(night, chosen))
  })
}

fn controls(night: Night) {
  room = night.room
  fire = gauge(room.stove.fuel, firebox_logs * log_weight, 9, :red)
  line(
    [Run { text: "f", style: key_style }, plain(" feed stove ")] + fire + [
      plain(" {room.stove.logs.with_noun("log", "logs")} left".pad_end(17)),
      Run { text: "r", style: key_style },
      plain(" roof vent {room.vents.roof}"),
      gale_mark(room, :roof),
      plain("   "),
      Run { text: "w", style: key_style },
      plain(" window {room.vents.window}"),
      gale_mark(room, :window),
    ]
  )
}

fn gale_mark(room: Room, vent: Vent) -> Run {
  tinted(if room.gust?.vent == vent { " GALE" } else { "" }, :cyan)
}

table dryness_color(dryness: Dryness) -> Color {
  :dry  => :green
  :damp => :cyan
  :wet  => :blue
}

fn walker_line(night: Night, owner: Size, walker: Walker) {
  if night.time < walker.arrives {
    return ui.label(
      "{walker.name} off {clock(walker.leaves)}  due in at {clock(walker.arrives)}",
      style: faint,
    )
  }

  if night.departures.first_where(departure => departure.walker == walker) is some(gone) {
    stars = guest_book.star_row(guest_book.entry(gone).stars)
    return line([Run { text: "{walker.name} has gone   ", style: faint }, tinted(stars, :yellow)])
  }

  is_soon = walker.leaves - night.time <= 60
  var runs: List<Run> = [
    plain("{walker.name} "),
    tinted("off {clock(walker.leaves)}", if is_soon { :yellow } else { :usual }),
  ]
  for item in night.room.gear_of(owner) {
    runs.push(plain("  {item.kind.shape}"))
    runs.push(tinted(sprites.leather_mark(item), :red))
    runs.push(tinted(sprites.wetness_mark(item), dryness_color(item.dryness())))
  }

  line(runs)
}

fn inspector(night: Night, hook: Hook) {
  bay = bay_of(hook)
  beside = night.room.air_in(bay)
  hung = night.room.hooks[hook]
  ui.label(
    if hung is some(item) {
      "{night.title_of(item)}, at {item.temperature / degree}°"
    } else {
      "An empty hook"
    },
    style: Style { bold: true },
  )
  ui.label("Air {bay.title}: {beside.temperature / degree}°, {beside.humidity_percent()}% full")

  item = hung else return
  layer_line("outside", item.surface_percent(), dryness_color(dryness_at(item.surface_percent())))
  layer_line("inside", item.core_percent(), dryness_color(dryness_at(item.core_percent())))
  if item.kind.is_leather { layer_line("strain", item.strain_percent(), :red) }

  prospect = outlook(item, beside, next_loss(night.room, hook), night.room.is_sprayed(bay))
  ui.label(prospect.text, style: Style { color: prospect.color })
}

fn layer_line(title: Str, percent: Int, color: Color) {
  line(
    [plain(title.pad_end(8))] + gauge(percent, 100, 20, color) + [plain("{percent}%".pad_start(5))]
  )
}

table Outlook | text: Str                            | color: Color {
  cracked     | "Cracked beyond mending."            | :red
  rushed      | "Too hot! The leather is straining." | :red
  sprayed     | "The gale is blowing water onto it." | :blue
  dry         | "Dry through."                       | :green
  gathering   | "Water is settling on it."           | :magenta
  wet_inside  | "Dry outside. The inside is slow."   | :cyan
  full_air    | "Hardly drying. The air's too full." | :magenta
  too_cold    | "Too cold to dry in this air."       | :magenta
  drying      | "Drying."                            | :cyan
}

// Less than this in a minute wouldn't dry a pair of socks overnight.
const slow_milligrams = 100

// Air that reads less than this has room, so it's warmth that a slow thing needs.
const full_air_percent = 70

// The water that a hook's gear will lose in the coming minute. This tries the minute on a copy of
// the whole room, since the stove, the vents and the other bays all have a say.
fn next_loss(room: Room, hook: Hook) -> Int {
  var later = copy room
  later.pass_minute()
  water_on(room.hooks[hook]) - water_on(later.hooks[hook])
}

fn outlook(item: Item, beside: Air, lost: Int, is_sprayed: Bool) -> Outlook {
  // Air that has room is never blamed, and nor is the cold when the air is full.
  claim if result is :full_air { 100 * beside.vapour >= 70 * capacity(beside.temperature) }
  claim if result is :too_cold { 100 * beside.vapour < 70 * capacity(beside.temperature) }

  claim (result is :sprayed) == (is_sprayed and not item.is_cracked() and not item.is_rushed())

  if item.is_cracked() { return :cracked }
  if item.is_rushed() { return :rushed }
  if is_sprayed { return :sprayed }
  if item.dryness() is :dry { return :dry }
  if lost < 0 { return :gathering }
  if dryness_at(item.surface_percent()) is :dry { return :wet_inside }
  if lost >= slow_milligrams { return :drying }
  if beside.humidity_percent() >= full_air_percent { :full_air } else { :too_cold }
}
