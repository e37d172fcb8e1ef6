// The picture of the room.
import colors { ColorSupport }
import extra/tui { Frame, Style }
import ./air { degree, gram }
import ./evening { Weather }
import ./gear
import ./night { Night }
import ./plan { Bay, Hook, bay_of, hook_count }
import ./sprites { sprite_width }
import ./stove { Stove }
import ./styles { Rgb, alarm, blend, ink, water }
import ./vents { Gust, Opening, Vent }

pub const width = 80
pub const height = 13

const sky_row = 0
const roof_row = 1
const floor_row = 12
const wall_width = 2
const bay_width = 15
const bay_height = 5
const right_wall = wall_width + plan.columns * bay_width

// The sky.
const night_sky: Rgb = (8, 12, 30)
const dawn_sky: Rgb = (85, 105, 150)
const weather_blue: Rgb = (150, 170, 210)

// The hut.
const timber: Rgb = (120, 85, 55)
const boards: Rgb = (85, 58, 38)
const stone: Rgb = (105, 105, 115)
const wall_sheen: Rgb = (170, 195, 225)
const glass: Rgb = (35, 60, 105)
const glass_sheen: Rgb = (170, 215, 255)

// The air in a bay.
const black: Rgb = (0, 0, 0)
const cold_tint: Rgb = (14, 26, 54)
const mild_tint: Rgb = (40, 32, 36)
const hot_tint: Rgb = (105, 36, 16)
const spray_blue: Rgb = (130, 190, 255)

// The stove.
const iron: Rgb = (125, 120, 120)
const hot_iron: Rgb = (235, 90, 45)
const soot: Rgb = (20, 8, 5)
const flame_base: Rgb = (255, 185, 50)
const flame_tip: Rgb = (255, 120, 30)

// Readings and labels. Smoke, mist and wind are pale too.
const pale: Rgb = (220, 220, 225)
const hot_reading: Rgb = (255, 160, 90)
const humidity_reading: Rgb = (150, 190, 245)
const dry_label: Rgb = (140, 225, 140)
const lifted_label: Rgb = (255, 205, 80)

fn left_of(bay: Bay) -> Int { wall_width + bay.column * bay_width }

fn top_of(bay: Bay) -> Int {
  roof_row + 1 + if bay.is_high { 0 } else { bay_height }
}

fn middle_of(bay: Bay) -> Int { left_of(bay) + bay_width / 2 }

// A number below 100 that looks random, but is the same each time that a frame is drawn.
fn speckle(a: Int, b: Int) -> Int {
  mixed = (a *% 374_761_393) +% (b *% 668_265_263)
  (((mixed ^ (mixed >> 13)) *% 1_274_126_177) >> 16).floor_mod(100)
}

// A bay is blue when it's cold, and reddens as it warms. In 16 colours it stays black, since those
// tints would come out as the very blue of water and the red of leather and timber.
fn tint_of(night: Night, bay: Bay, palette: ColorSupport) -> Rgb {
  if palette is :ansi16 { return black }
  celsius = night.room.warmth_at(bay) / degree
  if celsius < 22 {
    blend(cold_tint, mild_tint, (celsius - 10) * 8)
  } else {
    blend(mild_tint, hot_tint, (celsius - 22) * 4)
  }
}

// `lifted` is the hook whose gear the keeper has hold of.
pub fn draw(edit frame: Frame, night: Night, cursor: Hook, lifted: Hook?, palette: ColorSupport) {
  tints = Bay.all.map(bay => tint_of(night, bay, palette))
  draw_sky(edit frame, night)
  draw_walls(edit frame, night)
  for at, bay in Bay.all { draw_bay(edit frame, night, bay, tints[at]) }
  if night.room.gust is some(Gust { vent, .. }) {
    draw_gale(edit frame, night, vent)
    if night.room.is_sprayed(vent.bay) { draw_spray(edit frame, night, vent, tints[Int(vent.bay)]) }
  }

  draw_stovepipe(edit frame, night, tints[Int(Bay.over_stove)])
  draw_stove(edit frame, night, tints[Int(Bay.hearth)])
  for hook in 0..hook_count {
    draw_hook(edit frame, night, hook, hook == cursor, lifted == hook, tints[Int(bay_of(hook))])
  }

  for vent in Vent.all { draw_vent(edit frame, night, vent) }
  draw_floor(edit frame, night)
}

table falling(weather: Weather) -> (Str, Int) {
  :drizzle => ("'", 12)
  :rain    => ("/", 35)
  :sleet   => (";", 25)
  :snow    => ("*", 20)
  :frost   => ("·", 8)
  :fog     => ("░", 70)
  :breeze  => ("~", 10)
}

fn sky_color(night: Night) -> Rgb {
  blend(night_sky, dawn_sky, (night.time - evening.at_time(5)) * 100 / 180)
}

fn draw_sky(edit frame: Frame, night: Night) {
  sky = sky_color(night)
  (mark, percent) = falling(night.evening.weather)
  for column in 0..width {
    is_marked = speckle(column + night.time / 3, 0) < percent
    frame.put(column, sky_row, if is_marked { mark } else { " " }, ink(weather_blue, sky))
  }

  smoke = "▒░░".char_list().first_items(night.room.stove.fuel.ceil_div(stove.log_weight))
  frame.put(middle_of(:hearth), sky_row, "█", ink(iron, sky))
  for at, puff in smoke {
    frame.put(middle_of(:hearth) + 1 + at, sky_row, "{puff}", ink(pale, sky))
  }
}

// The window and the stone wall run with water while the air is giving it back to them.
fn draw_walls(edit frame: Frame, night: Night) {
  frame.put(0, roof_row, "▄▀".repeat(width / 2), ink(timber, boards))
  for bay in [Bay.window_high, Bay.window_low, Bay.door_high, Bay.door_low] {
    is_streaming = night.room.is_condensing(bay)
    for row in top_of(bay)..top_of(bay) + bay_height {
      drip = if is_streaming and (row - night.time / 2).floor_mod(3) == 0 { "╏" } else { " " }
      if bay.column == 0 {
        frame.put(0, row, "║{drip}", ink(glass_sheen, glass))
      } else if bay.is_high {
        frame.put(
          right_wall,
          row,
          if row % 2 == 0 { "{drip}┬┴" } else { "{drip}┴┬" },
          ink(wall_sheen, stone),
        )
      } else {
        frame.put(
          right_wall,
          row,
          if row == top_of(bay) + 2 { "{drip}●│" } else { "{drip} │" },
          ink(wall_sheen, boards),
        )
      }
    }
  }
}

// The air, misty as it fills, and the rail with its readings.
fn draw_bay(edit frame: Frame, night: Night, bay: Bay, background: Rgb) {
  humidity = night.room.air_in(bay).humidity_percent()
  mist = ink(blend(background, pale, 35), background)
  for row in top_of(bay)..top_of(bay) + bay_height {
    for column in left_of(bay)..left_of(bay) + bay_width {
      density = humidity - 50 - speckle(column, row + night.time / 4)
      frame.put(column, row, if density > 20 { "░" } else if density > 0 { "·" } else { " " }, mist)
    }
  }

  if bay is :hearth { return }
  warmth = night.room.warmth_at(bay)
  frame.put(left_of(bay), top_of(bay), "━".repeat(bay_width), ink(timber, background))
  heat = ink(if warmth > gear.safe_for_leather { hot_reading } else { pale }, background)
  frame.put(middle_of(bay) - 4, top_of(bay), "{warmth / degree}° ".pad_start(5), heat)
  frame.put(middle_of(bay) + 1, top_of(bay), "{humidity}% ", ink(humidity_reading, background))
}

fn stove_color(fire: Stove) -> Rgb { blend(iron, hot_iron, (fire.temperature / degree - 80) / 2) }

fn draw_stovepipe(edit frame: Frame, night: Night, background: Rgb) {
  style = ink(stove_color(night.room.stove), background)
  for row in top_of(:over_stove)..top_of(:hearth) { frame.put(middle_of(:hearth), row, "┃", style) }
}

fn draw_stove(edit frame: Frame, night: Night, background: Rgb) {
  style = ink(stove_color(night.room.stove), background)
  (left, top) = (left_of(:hearth) + 2, top_of(:hearth))
  for row, line in ["     ┃     ", "▄▄▄▄███▄▄▄▄", "█         █", "█         █", "█▀▀▀▀▀▀▀▀▀█"] {
    frame.put(left, top + row, line, style)
  }

  for column in 1..10 {
    eighths = flame_height(night.room.stove, column, night.time)
    frame.put(left + column, top + 2, block(eighths - 8), ink(flame_tip, soot))
    frame.put(left + column, top + 3, block(eighths), ink(flame_base, soot))
  }
}

// In eighths of a row. Any fire shows one. On average, each log adds six more in the middle column,
// and one fewer for each column toward the sides, so a full stove fills its two rows in the middle.
fn flame_height(fire: Stove, column: Int, time: Int) -> Int {
  if fire.fuel == 0 { return 0 }
  eighths_per_log = 6 - (column - 5).abs()

  // A speckle averages about 50, so a flame flickers by a little under half of its height.
  average_flicker = 110
  flicker = average_flicker + speckle(column, time) - 50
  1 + fire.fuel * eighths_per_log * flicker / (stove.log_weight * average_flicker)
}

fn block(eighths: Int) -> Str {
  [" ", "▁", "▂", "▃", "▄", "▅", "▆", "▇", "█"][eighths.clamp(0, 8)]
}

fn draw_hook(
  edit frame: Frame,
  night: Night,
  hook: Hook,
  is_chosen: Bool,
  is_lifted: Bool,
  background: Rgb,
) {
  bay = bay_of(hook)
  (left, top) = (left_of(bay) + 1 + hook % 2 * (sprite_width + 1), top_of(bay) + 1)
  var label = if is_chosen { " here " } else { "" }, label_color = pale
  if night.room.hooks[hook] is some(item) {
    sprites.draw_item(edit frame, left, top, item, background)
    label = "{night.owner_of(item).name}{sprites.leather_mark(item)}{sprites.wetness_mark(item)}"
    if item.dryness() is :dry { label_color = dry_label }
    if item.is_rushed() or item.is_cracked() { label_color = alarm }
  } else {
    frame.put(left + 2, top, "╯", ink(timber, background))
  }

  style = ink(if is_lifted { lifted_label } else { label_color }, background)
  frame.put(left, top + 3, label, Style {
    ..style,
    reverse: is_chosen,
    underline: is_lifted,
    bold: is_lifted,
  })
}

// Streaks race across the sky, and crowd against the vent that the gale is on.
fn draw_gale(edit frame: Frame, night: Night, vent: Vent) {
  style = Style { ..ink(pale, sky_color(night)), bold: true }
  for column in 0..width {
    is_over_stove = middle_of(:hearth) <= column <= middle_of(:hearth) + stove.firebox_logs
    is_at_vent = left_of(vent.bay) - wall_width <= column < middle_of(vent.bay)
    if not is_over_stove and (is_at_vent or (column - 2 * night.time).floor_mod(9) == 0) {
      frame.put(column, sky_row, "»", style)
    }
  }

  if vent is :window {
    for row in top_of(vent.bay)..top_of(vent.bay) + bay_height { frame.put(0, row, "»", style) }
  }
}

// Spray falls in the gaps beside a bay's hooks: the nearest if the vent is ajar, or else all three.
fn draw_spray(edit frame: Frame, night: Night, vent: Vent, background: Rgb) {
  (bay, is_wide) = (vent.bay, night.room.vents.opening(vent) is :wide)
  nearest = if vent is :window { left_of(bay) } else { middle_of(bay) }
  for column in [left_of(bay), middle_of(bay), left_of(bay) + bay_width - 1] {
    for row in top_of(bay) + 1..top_of(bay) + bay_height {
      if (is_wide or column == nearest) and (row - night.time).floor_mod(3) != 0 {
        frame.put(column, row, "\\", ink(spray_blue, background))
      }
    }
  }
}

table slats(opening: Opening) -> Str {
  :shut => "═════"
  :ajar => "/////"
  :wide => "│ │ │"
}

// Air ripples out of an open vent, and more so the wider it is.
fn draw_vent(edit frame: Frame, night: Night, vent: Vent) {
  opening = night.room.vents.opening(vent)
  style = ink(pale, night_sky)
  ripple = if night.time % 2 == 0 { "≈ " } else { " ≈" }
  ripples = ripple.repeat(Int(opening))
  match vent {
    :roof => {
      frame.put(middle_of(vent.bay) - 3, roof_row, "▐{slats(opening)}▌", style)
      frame.put(middle_of(vent.bay) - Int(opening), sky_row, ripples, style)
    }
    :window => for row in 0..2 * Int(opening) {
      frame.put(0, top_of(vent.bay) + bay_height - 1 - row, ripple, style)
    }
  }
}

// A puddle spreads by a cell for each 20 grams, and deepens once it has filled its bay.
fn draw_floor(edit frame: Frame, night: Night) {
  frame.put(0, floor_row, "       │".repeat(width / 8), ink(timber, boards))
  for column, puddle in night.room.puddles {
    cells = puddle / (20 * gram)
    spread = min(cells, bay_width)
    left = wall_width + column * bay_width + (bay_width - spread) * column / (plan.columns - 1)
    frame.put(
      left,
      floor_row,
      (if cells > bay_width { "█" } else { "▀" }).repeat(spread),
      ink(water, boards),
    )
  }
}
