import colors { ColorSupport }
import ./air { Share }
import ./cells { Cell, cells_in, shown_in }
import ./chores { set_vent, stoke_for }
import ./evening { at_time }
import ./gale { Gale }
import ./night { set_rail }
import ./samples { left_hook, new_walker, night_of }
import ./week { Week }

fn sleety_night() -> Night { night_of([new_walker("Ada"), new_walker("Ben")], :sleet) }

fn picture(
  night: Night,
  cursor: Hook = 0,
  lifted: Hook? = none,
  palette: ColorSupport = :true_color,
) -> Frame {
  var frame = Frame.new((width, height))
  draw(edit frame, night, cursor, lifted, palette)
  frame
}

fn row_of(night: Night, row: Int) -> Text { picture(night).text().lines()[row] }

test "each thing is labelled with its owner and wetness, and each rail with its readings" {
  night = sleety_night()
  expect row_of(night, 11).contains("Ada 85 Ada 85") and row_of(night, 6).contains("Ada 85 Ben 85")
  expect row_of(night, 7).contains("━ 11° 49% ━")
}

test "the cursor's label is the only thing in reverse video" {
  highlighted = picture(sleety_night(), each(3, 17))
    .runs()
    .flat_map(row => row.filter(run => run.style.reverse))
  expect highlighted.size == 1 and highlighted[0].text is "Ben 85" | " here "
}

test "the roof vent's slats turn" {
  var night = sleety_night()
  for expected in ["═════", "/////", "│ │ │"] {
    expect row_of(night, roof_row).contains(expected)
    night.turn_vent(:roof)
  }
}

test "a shut room shows drips and puddles" {
  var night = sleety_night()
  expect not picture(night).text().contains("╏") and not row_of(night, floor_row).contains("▀")
  stoke_for(edit night, 200, below_fuel: 300)
  expect picture(night).text().contains("║╏") and row_of(night, floor_row).contains("▀")
}

test "leather is marked as it strains, and when it has cracked" {
  var night = sleety_night()
  night.swap(1, left_hook(:over_stove))
  stoke_for(edit night, 50)
  expect row_of(night, 6).contains("Ada!")
  stoke_for(edit night, 100)
  expect row_of(night, 6).contains("Ada╳") and row_of(night, 4).contains("█╳╳█")
}

test "each rail gives its own bay's warmth and humidity" {
  var night = sleety_night()
  stoke_for(edit night, 120)
  for bay in Bay.all.filter(each_bay => each_bay != :hearth) {
    rail = row_of(night, if bay.is_high { 2 } else { 7 }).char_list()[2 + 15 * bay.column..][..15]
    beside = night.room.air[Int(bay)]
    full = 100 * beside.vapour / air.capacity(beside.temperature)

    // The stovepipe passes between the two numbers on one rail.
    shown = rail.map(cell => if cell == '┃' { " " } else { "{cell}" }).join("")
    expect shown.contains(" {night.room.warmth_at(bay) / 1000}° {full}% ")
  }
}

test "each puddle is drawn in its own column, a cell for each 20 g, and then deeper" {
  var night = sleety_night()
  stoke_for(edit night, each(200, 600), below_fuel: 300)
  floor = row_of(night, floor_row).char_list()
  for column, puddle in night.room.puddles {
    cells = floor[2 + 15 * column..][..15]
    expect cells.count(cell => cell == if puddle >= 320_000 { '█' } else { '▀' })
      == min(puddle / 20_000, 15)
  }

  expect night.time == 200 or floor.has('█')
}

// The racks are full, so that gear has every chance to hide the water.
fn stormy_night(weather: Weather, first: Vent) -> Night {
  night_of(List.filled(6, new_walker("Ada")), weather, Gale { begins: at_time(21), first })
}

// The column and row of each cell that shows this mark.
fn cells_showing(lines: [Str], mark: Char) -> List<(Int, Int)> {
  var cells = List<(Int, Int)>()
  for row, line in lines {
    for column, cell in line.char_list() {
      if cell == mark { cells.push((column, row)) }
    }
  }

  cells
}

test "the gale is drawn while it blows, and its water just when and where that comes in" {
  var night = stormy_night(each(Weather.sleet, Weather.frost), each(Vent.all))
  while night.time < at_time(1, 10) {
    if night.time % 7 == 0 { night.turn_vent(:roof) }
    if night.time % 11 == 0 { night.turn_vent(:window) }
    (text, before) = (picture(night).text(), copy night.room)
    expect text.lines()[sky_row].contains("»") == (at_time(21) <= night.time < at_time(1))
    expect text.lines()[7].starts_with("»") == (before.gust?.vent == :window)

    stoke_for(edit night, 1, below_fuel: 500)
    drops = cells_showing(text.lines(), '\\')
    expect drops.is_empty() == (night.room.brought_in == before.brought_in)
    for (column, row) in drops {
      expect if before.gust?.vent == :roof {
        47 <= column < 62 and 2 < row < 7
      } else {
        2 <= column < 17 and 7 < row < 12
      }
    }
  }
}

// The cells of all ten bays that aren't blank, in a terminal with this palette.
fn drawn_in_bays(
  night: Night,
  palette: ColorSupport,
  cursor: Hook = 0,
  lifted: Hook? = none,
) -> List<Cell> {
  frame = shown_in(palette, picture(night, cursor, lifted, palette))
  cells_in(frame, 2, 2, 75, 10).filter(cell => cell.mark != ' ')
}

test "in 16 colours, the mist shows in a cold room" {
  var night = Week(3).tonight
  while night.time < at_time(21) { _ = night.pass_minute() }
  mist = drawn_in_bays(night, :ansi16).filter(cell => cell.mark is '░' | '·')
  expect mist.size > 100 and mist.count(cell => not cell.shows()) == 0
}

test "in 16 colours, the rails, hooks, stove and gear show in a hot room" {
  var night = Week(3).tonight
  for _ in 0..2 { night.feed_stove() }
  while night.time < at_time(19, 25) { _ = night.pass_minute() }
  drawn = drawn_in_bays(night, :ansi16)
  expect "°╯┃".char_list().map(mark => drawn.count(cell => cell.mark == mark)) == [9, 12, 6]
  expect drawn.count(cell => not cell.shows()) == 0
}

const palettes: [ColorSupport; 3] = [:ansi16, :ansi256, :true_color]

// The minutes from 18:00 that the stove is kept full, which leave it dead or roaring at 22:00.
type Stoking = Int where 60 <= it <= 240

// It's 22:00, and a wet gale blows in at the wide roof vent. Ada's boots have cracked over the
// stove, and the first seven hooks hold one of each kind of gear, which has just come in.
fn busy_night(wetness: Share, stoking: Stoking) -> Night {
  ada = new_walker("Ada", gear: [:leather_boots])
  late = gear.Kind.all.chunks(3)
    .map(kinds => new_walker("Ben", arrives: at_time(22), gear: kinds, wetness: wetness))

  gale = Gale { begins: at_time(22), first: :roof }
  var night = night_of([ada] + late, :fog, gale)
  night.swap(0, left_hook(:over_stove))
  stoke_for(edit night, stoking)
  stoke_for(edit night, at_time(22) - stoking, below_fuel: 0)
  set_vent(edit night, :roof, :wide)
  night
}

test "gear, labels, cracks, readings and spray show, in bays from -5° to 80°" {
  var night = busy_night(each(0, 500, 1000), 100)
  palette = each(palettes)
  for celsius in [-5, 14, 22, 35, 50, 80] {
    for bay in Bay.all { set_rail(edit night, bay, celsius * degree, 1000) }
    drawn = drawn_in_bays(night, palette)
    expect "█▀▄▌▐Ben╳°%━╯┃░·\\".char_list().all(mark => drawn.any(cell => cell.mark == mark))
    expect drawn.first_where(cell => not cell.shows()) is none
  }
}

type Celsius = Int where -10 <= it <= 100

test "nothing in a bay has the colour that's behind it, at any warmth or wetness" (
  rails: [(Celsius, Share); plan.bay_count],
  wetness: Share,
  stoking: Stoking,
  cursor: Hook,
  lifted: Hook?,
) {
  var night = busy_night(wetness, stoking)
  for at, (celsius, humidity) in rails {
    set_rail(edit night, Bay.all[at], celsius * degree, humidity)
  }

  for palette in palettes {
    expect drawn_in_bays(night, palette, cursor, lifted).first_where(cell => not cell.shows())
      is none
  }
}

test "every cell of a sodden thing has another colour than when it's dry" {
  (palette, celsius) = (each(palettes), each(-5, 14, 22, 35, 50, 80))
  frames = [0, 1000].map(wetness => {
    var night = busy_night(wetness, 100)
    for bay in Bay.all { set_rail(edit night, bay, celsius * degree) }
    shown_in(palette, picture(night, palette: palette))
  })

  for hook in 0..gear.Kind.all.size {
    (left, top) = (left_of(bay_of(hook)) + 1 + hook % 2 * 7, top_of(bay_of(hook)) + 1)
    (dry, sodden) = (cells_in(frames[0], left, top, 6, 3), cells_in(frames[1], left, top, 6, 3))
    expect dry.count(cell => cell.mark != ' ') >= 8
    for at, cell in dry {
      expect cell.mark == ' ' or cell.style.color != sodden[at].style.color
    }
  }
}

test "in full colour, a bay is blue when it's cold, and reddens as it warms" {
  var night = sleety_night(), redness = List<Int>()
  for celsius in [-5, 14, 22, 35, 50] {
    set_rail(edit night, :window_high, celsius * degree)
    :rgb(red, _, blue) =
      cells_in(picture(night), 2, 2, 1, 1)[0].style.background else panic("the bay has no tint")
    redness.push(Int(red) - blue)
  }

  expect redness[0] < 0 < redness[4] and redness.is_sorted() and Set.of(redness).size == 5
}

test "the weather shows against the sky, from night into dawn" {
  var night = night_of([], :fog, logs: 0)
  palette = each(palettes)
  while night.time < at_time(8) {
    stoke_for(edit night, 20, below_fuel: 0)
    sky = cells_in(shown_in(palette, picture(night, palette: palette)), 0, sky_row, width, 1)
    expect sky.any(cell => cell.mark == '░') and sky.all(cell => cell.mark == ' ' or cell.shows())
  }
}
