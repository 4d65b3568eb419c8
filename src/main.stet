// seeds FILE
//
// Lets a borrower choose from the seed library's catalog in FILE.
import cli
import io
import screen_io { ScreenIo }
import system
import terminal
import zone
import extra/term_ui as ui
import ./app { App }
import ./calendar { Day }
import ./catalog
import ./view

// Helps you choose seeds that will ripen and stay true, from the library's catalog in FILE.
data Options { file: cli.File }

Options is cli.Cli { file as "FILE" }

// How long the program has to finish after a signal such as SIGTERM.
const time_to_stop = 5s

type Failure { message: LogLine }

fn today() -> Day {
  local = zone.local(system.time_zone()) catch e {
    fail Failure { message: "can't tell today's date: {e}" }
  }

  local.to_local(Clock.now()).date.day_number()
}

fn load(path: Path) -> App {
  varieties = catalog.parse(io.read_text(path)) catch e {
    fail Failure { message: "can't read the catalog: {e}" }
  }

  App.new(varieties, today())
}

// Takes over the terminal, runs the view until it ends, and then puts the terminal back.
fn run_on_screen(edit app: App) -> ui.Ending {
  (ending, received) = terminal.full_screen(time_to_stop, screen => with ScreenIo = screen.io() {
    ui.run(edit app, (edit draft, edit provider) => with ui.View = edit provider {
      view.show(edit draft)
    })
  }) catch e {
    fail Failure { message: "can't use the terminal: {e}" }
  }

  // If a signal stopped the program, it exits by that signal once main has returned.
  if received is some(signal) { Signals.exit_with_signal(signal) }
  ending
}

fn run(path: Path) -> u8 {
  var app = load(path)
  match run_on_screen(edit app) {
    :quit => 0
    :interrupted => 130  // as a shell reports Ctrl-C
  }
}

fn main() -> u8 {
  options = cli.read<Options>("seeds") catch e { return cli.report(e) }
  run(options.file.path()) catch failure { io.report(1, "seeds: {failure.message}") }
}
