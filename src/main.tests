// These tests run the real main on a fake terminal. Time is simulated, so waiting takes no time.
import sockets { FakeSignals }
import system { FakeEnv, FakeLog, FakeStdin, FakeStdout }
import unix { FakeTerminal }
import extra/tui
import ./cells { cells_in }
import ./week
import ./evening

with Env = FakeEnv.new(),
  Log = FakeLog.new(),
  Signals = FakeSignals.new(),
  Stdin = FakeStdin { input: [], stays_open: true },
  Stdout, Console = FakeStdout.new(),
  Terminal = FakeTerminal.new()

// Only the cells that change are sent, so this plays the output up to where the screen is closed.
fn last_frame() -> tui.Frame {
  var screen = tui.Pane.new(80, 24, 0)
  _ = screen.push(Stdout.out.cut_bytes("\x1b[?1049l").0)
  screen.frame(0)
}

fn last_screen() -> Text { last_frame().text() }

test "q quits, and the terminal is put back" {
  // If the q were lost, the program would rightly keep running.
  run_as_written()
  Stdin.after(1s, "\rf")
  Stdin.after(2s, "q")
  Stdin.after(3s, "y")
  expect main() == 0 and Terminal.mode is :normal
  expect last_screen().contains("A log goes in.")
}

test "Ctrl-C isn't a success" {
  run_as_written()
  Stdin.after(1s, "\x03")
  expect main() == 130
}

test "the terminal is put back after SIGTERM" {
  run_as_written()  // If the signal were lost, the program would rightly keep running.
  Signals.after(1s, :term)
  _ = main()
  expect Terminal.mode is :normal and Signals.exit_signal == :term
}

test "it says so if there's no terminal" {
  Terminal.attached = false
  expect main() == 1 and Log.lines.any(line => line.contains("can't use the terminal"))
}

test "--seed chooses the week" {
  run_as_written()
  Env.arguments = ["--seed", "7"]
  Stdin.after(1s, "q")
  first = week.Week(7).evenings[0].walkers[0]
  expect main() == 0
    and last_screen().contains("{first.name}     18:00    {evening.clock(first.leaves)}")
}

test "a seed that isn't a number is refused" {
  Env.arguments = ["--seed", "soon"]
  expect main() == 2
}

test "with TERM=xterm, every cell of Jon's boots shows against its bay" {
  run_as_written()
  Env.arguments = ["--seed", "3"]
  Env.vars["TERM"] = "xterm"
  Stdin.after(1s, "\r")
  Stdin.after(2s, "\x03")
  _ = main()
  boots = cells_in(last_frame(), 70, 9, 6, 3).filter(cell => cell.mark != ' ')
  expect boots.map(cell => "{cell.mark}").join("") == "███████▄▄▀▀▀▀▀"
  expect boots.count(cell => cell.shows()) == 14
  expect not boots.any(cell => cell.style.color is :rgb(_, _, _))
}
