import ./cells { Cell, cells_in, shown_in }
import ./evening { Evening, Walker, at_time }
import ./gale { Gale }
import ./week { Week }

fn sleety_night() -> Night {
  gear: List<gear.Kind> = [:wool_socks, :leather_boots, :rain_coat]
  walkers = ["Ada", "Ben"].map(name => Walker { name, arrives: 0, leaves: 700, gear, wetness: 850 })
  Night(Evening { weather: :sleet, walkers }, 20)
}

fn picture(night: Night, cursor: Hook = 0) -> Frame {
  var frame = Frame.new((width, height))
  draw(edit frame, night, cursor, none)
  frame
}

fn row_of(night: Night, row: Int) -> Text { picture(night).text().lines()[row] }

fn Night.stoke_for(edit self, minutes: Int, below_fuel: Int = 2000) {
  for _ in 0..minutes {
    if @room.stove.fuel < below_fuel { @feed_stove() }
    _ = @pass_minute()
  }
}

test "each thing is labelled with its owner and wetness, and each rail with its readings" {
  night = sleety_night()
  expect row_of(night, 11).contains("Ada 85 Ada 85") and row_of(night, 6).contains("Ada 85 Ben 85")
  expect row_of(night, 7).contains("━ 11° 49% ━")
}

test "the cursor's label is the only thing in reverse video" {
  highlighted = picture(sleety_night(), each(3, 17))
    .runs()
    .flat_map(row => row.filter(run => run.style.reverse))
  expect highlighted.size == 1 and highlighted[0].text is "Ben 85" | " here "
}

test "the roof vent's slats turn" {
  var night = sleety_night()
  for expected in ["═════", "/////", "│ │ │"] {
    expect row_of(night, roof_row).contains(expected)
    night.turn_vent(:roof)
  }
}

test "a shut room shows drips and puddles" {
  var night = sleety_night()
  expect not picture(night).text().contains("╏") and not row_of(night, floor_row).contains("▀")
  night.stoke_for(200, below_fuel: 300)
  expect picture(night).text().contains("║╏") and row_of(night, floor_row).contains("▀")
}

test "leather is marked as it strains, and when it has cracked" {
  var night = sleety_night()
  night.swap(1, 2 * Int(Bay.over_stove))
  night.stoke_for(50)
  expect row_of(night, 6).contains("Ada!")
  night.stoke_for(100)
  expect row_of(night, 6).contains("Ada╳") and row_of(night, 4).contains("█╳╳█")
}

test "each rail gives its own bay's warmth and humidity" {
  var night = sleety_night()
  night.stoke_for(120)
  for bay in Bay.all.filter(each_bay => each_bay != :hearth) {
    rail = row_of(night, if bay.is_high { 2 } else { 7 }).char_list()[2 + 15 * bay.column..][..15]
    beside = night.room.air[Int(bay)]
    full = 100 * beside.vapour / air.capacity(beside.temperature)

    // The stovepipe passes between the two numbers on one rail.
    shown = rail.map(cell => if cell == '┃' { " " } else { "{cell}" }).join("")
    expect shown.contains(" {night.room.warmth_at(bay) / 1000}° {full}% ")
  }
}

test "each puddle is drawn in its own column, a cell for each 20 g, and then deeper" {
  var night = sleety_night()
  night.stoke_for(each(200, 600), below_fuel: 300)
  floor = row_of(night, floor_row).char_list()
  for column, puddle in night.room.puddles {
    cells = floor[2 + 15 * column..][..15]
    expect cells.count(cell => cell == if puddle >= 320_000 { '█' } else { '▀' })
      == min(puddle / 20_000, 15)
  }

  expect night.time == 200 or floor.has('█')
}

// The racks are full, so that gear has every chance to hide the water.
fn stormy_night(weather: Weather, first: Vent) -> Night {
  walkers = List.filled(6, sleety_night().evening.walkers[0])
  Night(Evening { weather, walkers, gale: Gale { begins: at_time(21), first } }, 20)
}

// The column and row of each cell that shows this mark.
fn cells_showing(lines: [Str], mark: Char) -> List<(Int, Int)> {
  var cells = List<(Int, Int)>()
  for row, line in lines {
    for column, cell in line.char_list() {
      if cell == mark { cells.push((column, row)) }
    }
  }

  cells
}

test "the gale is drawn while it blows, and its water just when and where that comes in" {
  var night = stormy_night(each(Weather.sleet, Weather.frost), each(Vent.all))
  while night.time < at_time(1, 10) {
    if night.time % 7 == 0 { night.turn_vent(:roof) }
    if night.time % 11 == 0 { night.turn_vent(:window) }
    (text, before) = (picture(night).text(), copy night.room)
    expect text.lines()[sky_row].contains("»") == (at_time(21) <= night.time < at_time(1))
    expect text.lines()[7].starts_with("»") == (before.gust?.vent == :window)

    night.stoke_for(1, below_fuel: 500)
    drops = cells_showing(text.lines(), '\\')
    expect drops.is_empty() == (night.room.brought_in == before.brought_in)
    for (column, row) in drops {
      expect if before.gust?.vent == :roof {
        47 <= column < 62 and 2 < row < 7
      } else {
        2 <= column < 17 and 7 < row < 12
      }
    }
  }
}

// The cells of all ten bays that aren't blank, in a terminal with 16 colours.
fn drawn_in_16_colors(night: Night) -> List<Cell> {
  cells_in(shown_in(:ansi16, picture(night)), 2, 2, 75, 10).filter(cell => cell.mark != ' ')
}

test "in 16 colours, the mist shows in a cold room" {
  var night = Week(3).tonight
  while night.time < at_time(21) { _ = night.pass_minute() }
  mist = drawn_in_16_colors(night).filter(cell => cell.mark is '░' | '·')
  expect mist.size > 100 and mist.count(cell => not cell.shows()) == 0
}

test "in 16 colours, the rails, hooks, stove and gear show in a hot room" {
  var night = Week(3).tonight
  for _ in 0..2 { night.feed_stove() }
  while night.time < at_time(19, 25) { _ = night.pass_minute() }
  drawn = drawn_in_16_colors(night)
  expect "°╯┃".char_list().map(mark => drawn.count(cell => cell.mark == mark)) == [9, 12, 6]
  expect drawn.count(cell => not cell.shows()) == 0
}
