// drying-room
//
// Reads the command line, and runs the game on the terminal until the keeper quits.
import cli
import io
import screen_io { ScreenIo }
import terminal
import extra/term_ui as ui
import ./app { App }
import ./view

// Keep a mountain hut's drying room for a week. Press ? in the game for help.
data Options {
  seed: Int?,  // play the week that has this number
}

Options is cli.Cli { seed as "--seed N" }

// A week that's chosen at random has a number that's short enough to pass on.
const random_weeks = 100_000

// How long the program has to finish after a signal such as SIGTERM.
const time_to_stop = 5s

// Takes over the terminal, runs the view until it ends, and then puts the terminal back.
fn run_on_screen(edit app: App) -> ui.Ending {
  (ending, received) = terminal.full_screen(time_to_stop, screen => with ScreenIo = screen.io() {
    palette = ScreenIo.palette()
    ui.run(
      edit app,
      ui.Options { uses_mouse: false, uses_alt: false },
      (edit draft, edit provider) => with ui.View = edit provider {
        view.show(edit draft, palette)
      },
    )
  })

  // If a signal stopped the program, it exits by that signal once main has returned.
  if received is some(signal) { Signals.exit_with_signal(signal) }
  ending
}

fn main() -> u8 {
  options = cli.read<Options>("drying-room") catch e { return cli.report(e) }
  var app = App.new(options.seed else Random.below(random_weeks))
  ending = run_on_screen(edit app) catch e {
    return io.report(1, "drying-room: can't use the terminal: {e}")
  }

  match ending {
    :quit => 0
    :interrupted => 130  // as a shell reports Ctrl-C
  }
}
