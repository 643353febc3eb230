// plates [FOLDER] [--cards WEEK]
//
// A strength coach's table, on the terminal. Every change is saved in FOLDER as it's made.
import cli
import io
import json
import screen_io { ScreenIo }
import terminal
import extra/term_ui as ui
import ./app { App }
import ./book { Book }
import ./cards
import ./storage { Failure }
import ./view

// Turns training percentages into weights that the gym can load.
data Options {
  folder: cli.File?,   // where the plan is kept (default: plates-data)
  cards: book.Count?,  // print that week's cards and exit
}

Options is cli.Cli { folder as "FOLDER", cards as "--cards WEEK" }

// How long the program has to finish after a signal such as SIGTERM.
const time_to_stop = 5s
const time_between_tries = 2s

// The group won't wait for a full disk, so the coach carries on, and the save is tried again.
fn keep_saved(folder: Path, edit app: App) {
  if not app.has_unsaved_changes { return }
  if app.save_error is not none and not ui.every("save", time_between_tries) { return }
  storage.save(folder, app.book) catch e { return app.note_save_failed("{e}") }
  app.note_saved()
}

fn write_cards_if_asked(folder: Path, edit app: App) {
  week = app.week_to_print.take() else return
  path = storage.save_cards(folder, week, cards.for_week(app.book, week)) catch e {
    return app.warn("The cards weren't written: {e}")
  }

  app.inform("The week's cards are ready to print: {path.display()}")
}

// Takes over the terminal, runs the view until it ends, and then puts the terminal back.
fn run_on_screen(folder: Path, edit app: App) -> ui.Ending {
  // No key uses Alt, so a key that quickly follows Esc is just the next key.
  options = ui.Options { uses_alt: false }
  (ending, received) = terminal.full_screen(time_to_stop, screen => with ScreenIo = screen.io() {
    ui.run(edit app, options, (edit draft, edit provider) => with ui.View = edit provider {
      view.show(edit draft)
      keep_saved(folder, edit draft)
      write_cards_if_asked(folder, edit draft)
    })
  }) catch e {
    fail Failure { message: "can't use the terminal: {e}" }
  }

  // If a signal stopped the program, it exits by that signal once main has returned.
  if received is some(signal) { Signals.exit_with_signal(signal) }
  ending
}

fn coach(folder: Path) -> u8 {
  _lock = storage.claim_folder(folder)
  var app = App.new(storage.load(folder) else Book.new())
  ending = run_on_screen(folder, edit app)
  if app.has_unsaved_changes {
    storage.save(folder, app.book) catch e {
      Console.print(json.encode(app.book))
      fail Failure { message: "can't save book.json, so its text is printed above: {e}" }
    }
  }

  match ending {
    :quit => 0
    :interrupted => 130  // as a shell reports Ctrl-C
  }
}

// This only reads, so it works while the folder is open in another window.
fn print_cards(folder: Path, week: Int) -> u8 {
  book = storage.load(folder) else fail Failure { message: "nothing is planned in {folder}" }
  text = cards.for_week(book, week)
  if text.is_empty() { fail Failure { message: "week {week} has no sessions" } }
  io.write_stdout(text) catch e { fail Failure { message: "can't print the cards: {e}" } }
  0
}

fn main() -> u8 {
  options = cli.read<Options>("plates") catch e { return cli.report(e) }
  folder: Path = if options.folder is some(named) { named.path() } else { "plates-data" }
  (if options.cards is some(week) {
    print_cards(folder, week)
  } else {
    coach(folder)
  }) catch failure {
    io.report(1, "plates: {failure.message}")
  }
}
