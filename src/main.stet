// lanes HERD [--limit PERCENT]
//
// A board for placing cows with bulls.
import cli
import io
import screen_io { ScreenIo }
import system
import terminal
import extra/term_ui as ui
import ./app { App }
import ./chance
import ./herd { Herd }
import ./plan { Plan }
import ./season { Season }
import ./view

// Places a herd's cows with its bulls. HERD is a CSV file with the columns id, name, sire, dam,
// role (cow, bull or blank) and capacity.
data Options {
  herd: cli.File,
  limit: chance.Percent?,  // the most inbreeding that a suggestion may give a calf (default 6.25)
}

Options is cli.Cli { herd as "HERD", limit as "--limit PERCENT" }

// 6.25% is the calf of first cousins.
const usual_limit = 62_500_000

// How long the program has to finish after a signal such as SIGTERM.
const time_to_stop = 5s

type Failure { message: LogLine }

fn load_season(path: Path) -> Season {
  bytes = io.read(path) catch e { fail Failure { message: "can't read the herd: {e}" } }
  Season.new(Herd.read(bytes)) catch e {
    fail Failure { message: "can't use the herd file: {system.unquoted_line(e.message)}" }
  }
}

// Takes over the terminal, runs the view until it ends, and then puts the terminal back.
fn run_on_screen(edit app: App) -> ui.Ending {
  options = ui.Options { uses_mouse: false, uses_alt: false }
  (ending, received) = terminal.full_screen(time_to_stop, screen => with ScreenIo = screen.io() {
    ui.run(edit app, options, (edit draft, edit provider) => with ui.View = edit provider {
      view.show(edit draft)
    })
  }) catch e {
    fail Failure { message: "can't use the terminal: {e}" }
  }

  // If a signal stopped the program, it exits by that signal once main has returned.
  if received is some(signal) { Signals.exit_with_signal(signal) }
  ending
}

fn run(options: Options) -> ui.Ending {
  season = load_season(options.herd.path())
  board = season.empty_board(options.limit?.units else usual_limit)
  var app = App { plan: Plan.new(Frozen.of(season), board) }
  run_on_screen(edit app)
}

fn main() -> u8 {
  options = cli.read<Options>("lanes") catch e { return cli.report(e) }
  ending = run(options) catch e { return io.report(1, "lanes: {e.message}") }
  match ending {
    :quit => 0
    :interrupted => 130  // as a shell reports Ctrl-C
  }
}
