// strictly-better CARDS QUALITIES
//
// Browses a prototype game's cards by what outclasses what.
import cli
import io
import screen_io { ScreenIo }
import system
import terminal
import extra/term_ui as ui
import ./app { App }
import ./storage { Files }
import ./view

// Browses a prototype game's cards by what outclasses what.
data Options {
  cards: cli.File,      // a CSV file with a row for each card
  qualities: cli.File,  // a CSV file that keeps what's good or bad, made if it's missing
}

Options is cli.Cli { cards as "CARDS", qualities as "QUALITIES" }

// The program starts from what the files held, and the one thing that it writes is a statement.
claim before App.new(deck, statements) {
  last Files.load returned loaded and identical(loaded, (deck, statements))
}

claim never uses files except [files.read, Files.save]

// How long the program has to finish after a signal such as SIGTERM.
const time_to_stop = 5s

// Takes over the terminal, runs the view until it ends, and then puts the terminal back.
fn run_on_screen(edit app: App, files: Files) -> ui.Ending {
  (ending, received) = terminal.full_screen(time_to_stop, screen => with ScreenIo = screen.io() {
    ui.run(edit app, (edit draft, edit provider) => with ui.View = edit provider {
      view.show(edit draft, files)
    })
  })

  // If a signal stopped the program, it exits by that signal once main has returned.
  if received is some(signal) { Signals.exit_with_signal(signal) }
  ending
}

fn main() -> u8 {
  options = cli.read<Options>("strictly-better") catch e { return cli.report(e) }
  files = Files { cards: options.cards.path(), qualities: options.qualities.path() }
  (deck, statements) = files.load() catch e {
    return io.report(1, "strictly-better: {system.unquoted_line(e.message)}")
  }

  var app = App.new(deck, statements)
  ending = run_on_screen(edit app, files) catch e {
    return io.report(1, "strictly-better: can't use the terminal: {e}")
  }

  match ending {
    :quit => 0
    :interrupted => 130  // as a shell reports Ctrl-C
  }
}
