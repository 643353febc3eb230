// A Session runs the view with no terminal.
import ./book { Book }
import ./sample { sample_book }

type Desk { app: App, session: ui.Session = ui.Session.new((80, 24)) }

fn desk_with(take book: Book) -> Desk { Desk { app: App.new(book) } }

// Types the keys, and returns the text on the screen.
fn Desk.press(edit self, keys: Str) -> Text {
  @session.send_keys(keys, uses_alt: false)
  @session.render((edit provider) => with ui.View = edit provider { show(edit @app) }).text()
}

const clear = "\x15"
const save = "\x13"
const escape = "\x1b"

test "the gym's equipment is entered and shown" {
  var desk = desk_with(Book.new())
  expect desk.press("").contains("Press e to enter")
  screen = desk.press("e20, 15\r5x3, 20x4\r")
  expect screen.contains("Bars: 20 kg, 15 kg") and screen.contains("20 kg x 4")
  expect screen.contains("the odd one isn't used")
}

test "a mistake keeps the form open at that field, and changes nothing" {
  var desk = desk_with(Book.new())
  expect desk.press("eheavy\r20x4\r").contains(`"heavy" isn't a weight`)
  expect desk.app.book == Book.new()
  expect desk.press("{clear}20{save}").contains("Bars: 20 kg")
}

test "Esc drops what was typed" {
  var desk = desk_with(sample_book())
  _ = desk.press("e{clear}7q{escape}")
  expect desk.app.book == sample_book() and desk.app.form is none and not desk.session.has_quit()
}

test "the coach sets her rule" {
  var desk = desk_with(Book.new())
  expect desk.press("r{clear}100{save}").contains("under 100%")
  expect desk.press("{clear}7.5\r{clear}week\r").contains("Type set or session.")
  expect desk.press("{clear}Session\r").contains("by 7.5%, from the next session")
}
