// For the tests that read a screen's colours, cell by cell.
import colors { ColorSupport }
import extra/tui { Display, Frame, Modes, Pane, Style }

pub data Cell { mark: Char, style: Style }

// Something is drawn here, in a colour other than the one behind it.
pub fn Cell.shows(self) -> Bool { @mark != ' ' and @style.color != @style.background }

// What a terminal with this palette makes of a frame.
pub fn shown_in(palette: ColorSupport, frame: Frame) -> Frame {
  var display = Display.new(Modes { palette }), terminal = Pane.new(frame.columns, frame.rows, 0)
  _ = terminal.push(display.draw(frame))
  terminal.frame(0)
}

// The cells of a box, row by row.
pub fn cells_in(frame: Frame, left: Int, top: Int, columns: Int, rows: Int) -> List<Cell> {
  var cells = List<Cell>()
  for runs in frame.runs()[top..][..rows] {
    row = runs.flat_map(run => run.text.char_list().map(mark => Cell { mark, style: run.style }))
    cells.extend(row[left..][..columns])
  }

  cells
}
