// lanes HERD [PASTURES] [--limit PERCENT]
//
// A board for placing cows with bulls.
import cli
import io
import printf
import screen_io { ScreenIo }
import system
import terminal
import unix { FileInfo }
import extra/term_ui as ui
import ./app { App }
import ./chance
import ./herd { Herd }
import ./kept_file { KeptFile, MissingFolder }
import ./pastures
import ./plan { Plan }
import ./season { Season }
import ./view
import ./yard_file

// Places a herd's cows with its bulls. HERD is a CSV file with the columns id, name, sire, dam,
// role (cow, bull or blank) and capacity. The pasture lists are saved in PASTURES (default
// pastures.csv), and the board starts from them if they're there. Each save also writes a sheet to
// print, under the same name with .txt in place of .csv.
data Options {
  herd: cli.File,
  pastures: cli.File?,
  limit: chance.Percent?,  // the most inbreeding that a suggestion may give a calf
}

Options is cli.Cli {
  herd as "HERD", pastures as "PASTURES", limit as "--limit PERCENT"
}

// Saving the pasture lists and their sheet is the only way in which any file is changed.
claim never uses files except [io.read, FileInfo.open_parent, App.save]

// 6.25% is the calf of first cousins.
const usual_limit = 62_500_000

// How long the program has to finish after a signal such as SIGTERM.
const time_to_stop = 5s

type Failure { message: LogLine }

fn load_season(path: Path) -> Season {
  bytes = io.read(path) catch e { fail Failure { message: "can't read the herd: {e}" } }
  Season.new(Herd.read(bytes)) catch e {
    fail Failure { message: "can't use the herd file: {system.unquoted_line(e.message)}" }
  }
}

// Takes over the terminal, runs the view until it ends, and then puts the terminal back.
fn run_on_screen(edit app: App) -> ui.Ending {
  options = ui.Options { uses_mouse: false, uses_alt: false }
  (ending, received) = terminal.full_screen(time_to_stop, screen => with ScreenIo = screen.io() {
    ui.run(edit app, options, (edit draft, edit provider) => with ui.View = edit provider {
      view.show(edit draft)
    })
  }) catch e {
    fail Failure { message: "can't use the terminal: {e}" }
  }

  // If a signal stopped the program, it exits by that signal once main has returned.
  if received is some(signal) { Signals.exit_with_signal(signal) }
  ending
}

fn open_app(options: Options) -> App {
  season = load_season(options.herd.path())
  lists: system.Setting = if options.pastures is some(chosen) {
    chosen.setting()
  } else {
    "pastures.csv"
  }

  path: Path = "{lists}"
  file = KeptFile.open(path) catch e {
    match e {
      MissingFolder(_) => fail Failure {
        message: "can't keep the pasture lists in {path}: there's no such folder",
      }
      io.Error(problem) => fail Failure { message: "can't read the pasture lists: {problem}" }
    }
  }

  var board = season.empty_board(usual_limit), notices = List<Text>()
  if file.contents is some(bytes) and not bytes.is_empty() {
    // Stopping here keeps a later save from replacing a file that was named by mistake.
    restored = pastures.restore(bytes.value, season, board) catch e {
      fail Failure {
        message: "{path} doesn't hold pasture lists for this herd: {system.unquoted_line(e.message)}",
      }
    }

    (board, notices) = (restored.board, restored.notices)
  }

  if options.limit is some(limit) { board.limit = limit.units }
  notices += season.notices()
  App.new(Plan.new(Frozen.of(season), board), file, yard_file.path_beside(lists), notices)
}

fn run(options: Options) -> ui.Ending {
  var app = open_app(options)
  ending = run_on_screen(edit app)

  // A save on quitting leaves no time to read this on the screen.
  if app.sheet_problem is some(problem) {
    Log.line(
      "lanes: the last save wrote the pasture lists, but not the sheet: {system.unquoted_line(problem)}"
    )
  }

  // The student hasn't said whether to keep these, so they're neither saved nor thrown away.
  if ending is :interrupted and app.has_unsaved_changes() {
    for line in app.pasture_lists().trim_prefix("\u{feff}").lines() {
      Console.print(printf.replace_control_chars(line))
    }

    Log.line("lanes: the pasture lists weren't saved, so they're printed above")
  }

  ending
}

fn main() -> u8 {
  options = cli.read<Options>("lanes") catch e { return cli.report(e) }
  ending = run(options) catch e { return io.report(1, "lanes: {e.message}") }
  match ending {
    :quit => 0
    :interrupted => 130  // as a shell reports Ctrl-C
  }
}
