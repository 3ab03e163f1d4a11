// allowance FLEET
//
// Shows how long each transformer in a fleet file can carry an overload.
import cli
import csv
import io
import screen_io { ScreenIo }
import system
import terminal
import extra/term_ui as ui
import ./app { App }
import ./fleet { Entry }
import ./headings
import ./view

// Shows how long each transformer in FLEET, a CSV file, can carry an overload.
data Options { fleet: cli.File }

Options is cli.Cli { fleet as "FLEET" }

// How long the program has to finish after a signal such as SIGTERM.
const time_to_stop = 5s

// Takes over the terminal, runs the view until it ends, and then puts the terminal back.
fn run_on_screen(edit app: App) -> ui.Ending {
  (ending, received) = terminal.full_screen(time_to_stop, screen => with ScreenIo = screen.io() {
    ui.run(edit app, (edit draft, edit provider) => with ui.View = edit provider {
      view.show(edit draft)
    })
  })

  // If a signal stopped the program, it exits by that signal once main has returned.
  if received is some(signal) { Signals.exit_with_signal(signal) }
  ending
}

// These lines are still in the terminal after the viewer has closed, for whoever mends the file.
fn report_refusals(entries: [Entry]) {
  for entry in entries {
    if entry.reading is :refused(reason) {
      Log.line("allowance: line {entry.line} is refused: {system.unquoted_line(reason)}")
    }
  }
}

fn main() -> u8 {
  options = cli.read<Options>("allowance") catch e { return cli.report(e) }
  entries = fleet.parse(io.read_text(options.fleet.path())) catch e {
    return match e {
      io.Error(problem) => io.report(1, "allowance: {problem}")
      csv.ParseError(bad) => io.report(1, "allowance: line {bad.line}: {bad.kind.message()}")
      headings.MissingColumn(column) => io.report(1, "allowance: there's no column {column.name}")
      headings.BadHeader(bad) =>
        io.report(1, "allowance: line {bad.line}: {system.unquoted_line(bad.problem)}")
    }
  }

  if entries.is_empty() { return io.report(1, "allowance: the file has no units") }
  report_refusals(entries)
  var app = App.new(entries)
  ending = run_on_screen(edit app) catch e {
    return io.report(1, "allowance: can't use the terminal: {e}")
  }

  match ending {
    :quit => 0
    :interrupted => 130  // as a shell reports Ctrl-C
  }
}
