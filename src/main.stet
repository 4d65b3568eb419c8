// seeds FILE
//
// Lets a borrower choose from the seed library's catalog in FILE, and prints her sowing plan.
import cli
import io
import screen_io { ScreenIo }
import system
import terminal
import unix { Terminal }
import zone
import extra/term_ui as ui
import ./app { App }
import ./basket { Basket }
import ./calendar { Day }
import ./catalog
import ./plan
import ./view

// Helps you choose seeds that will ripen and stay true, from the library's catalog in FILE.
data Options { file: cli.File }

Options is cli.Cli { file as "FILE" }

// How long the program has to finish after a signal such as SIGTERM.
const time_to_stop = 5s

type Failure { message: LogLine }

fn local_zone() -> zone.Zone {
  zone.local(system.time_zone()) catch e {
    fail Failure { message: "can't tell today's date: {e}" }
  }
}

// This is asked again for every key, since the screen may wait days for the next borrower.
fn today(local: zone.Zone) -> Day { local.to_local(Clock.now()).date.day_number() }

fn load(path: Path) -> App {
  varieties = catalog.parse(io.read_text(path)) catch e {
    fail Failure { message: "can't read the catalog: {e}" }
  }

  App.new(varieties)
}

// Takes over the terminal, runs the view until it ends, and then puts the terminal back. The screen
// doesn't go to standard output, so that the plan can be sent to a file or a printer.
fn run_on_screen(edit app: App) -> ui.Ending {
  local = local_zone()
  (ending, received) = terminal.take_over_output(() => {
    terminal.full_screen(time_to_stop, screen => with ScreenIo = screen.io() {
      ui.run(edit app, (edit draft, edit provider) => with ui.View = edit provider {
        view.show(edit draft, today(local))
      })
    })
  }) catch e {
    fail Failure { message: "can't use the terminal: {e}" }
  }

  // If a signal stopped the program, it exits by that signal once main has returned.
  if received is some(signal) { Signals.exit_with_signal(signal) }
  ending
}

fn print_plan(basket: Basket) {
  if basket.plantings.is_empty() and basket.garden.growing.is_empty() { return }

  page = plan.text(basket)
  io.write_stdout(page) catch e {
    // Nothing else keeps her choices, so they go wherever they still can.
    io.print_error(page)
    fail Failure { message: "can't write the plan, so it's shown above: {e}" }
  }
}

fn run(path: Path) -> u8 {
  // This comes first, since a catalog that's read from standard input could fail or never end.
  if not Terminal.is_terminal(:input) {
    fail Failure {
      message: "standard input has to be a terminal, since keys are read from it, and the catalog has to be an ordinary file",
    }
  }

  var app = load(path)
  if run_on_screen(edit app) is :interrupted { return 130 }  // as a shell reports Ctrl-C
  if app.browser is some(browser) { print_plan(browser.basket) }
  0
}

fn main() -> u8 {
  options = cli.read<Options>("seeds") catch e { return cli.report(e) }
  run(options.file.path()) catch failure { io.report(1, "seeds: {failure.message}") }
}
