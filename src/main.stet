// holiday-quote [CONTRACT] [--quotes FILE] [--export FILE]
//
// A form that finds the cheapest ways for a party to share a hotel's rooms.
import cli
import io
import screen_io { ScreenIo }
import system
import tasks
import terminal
import extra/term_ui as ui
import ./app { App }
import ./pricer
import ./storage { Storage }
import ./view

// Quotes family holidays under the hotel contract in a JSON file, or else under a sample.
data Options {
  contract: cli.File?,
  quotes: cli.File?,  // keep saved quotes here, in place of quotes.json
  export: cli.File?,  // export the calendar here, in place of calendar.csv
}

Options is cli.Cli {
  contract as "CONTRACT", quotes as "--quotes FILE", export as "--export FILE"
}

// How long the program has to finish after a signal such as SIGTERM.
const time_to_stop = 5s

// Takes over the terminal, runs the view until it ends, and then puts the terminal back.
fn run_on_screen(edit app: App) -> ui.Ending {
  options = ui.Options { redraw_on: pricer.progress_made }
  (ending, received) = terminal.full_screen(time_to_stop, screen => with ScreenIo = screen.io() {
    tasks.cancel_when(
      () => ui.run(edit app, options, (edit draft, edit provider) => with ui.View = edit provider {
        view.show(edit draft)
      }),
      pricer.work,
    )
  })

  // If a signal stopped the program, it exits by that signal once main has returned.
  if received is some(signal) { Signals.exit_with_signal(signal) }
  ending
}

fn main() -> u8 {
  options = cli.read<Options>("holiday-quote") catch e { return cli.report(e) }
  files = Storage {
    contract_file: options.contract?.path(),
    quotes_file: options.quotes?.path() else "quotes.json",
    export_file: options.export?.path() else "calendar.csv",
  }

  var app = App.open(files) catch e {
    return io.report(2, "holiday-quote: {system.unquoted_line(e.message)}")
  }

  ending = run_on_screen(edit app) catch e {
    return io.report(1, "holiday-quote: can't use the terminal: {e}")
  }

  match ending {
    :quit => 0
    :interrupted => 130  // as a shell reports Ctrl-C
  }
}
