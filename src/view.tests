// What holds whichever keys are pressed, on any screen.
import extra/term_ui as ui
import ./app { App }
import ./sample { sample_book, week_1, week_2 }
import ./screens/desk { Desk, clear, desk_with, down, right, save }

test "the program reopens at the session that's due" {
  var desk = desk_with(sample_book())
  _ = desk.press("2    ")
  expect App.new(desk.app.book).session == week_1
  _ = desk.press("{right}    ")
  expect App.new(desk.app.book).session == week_2
}

// The app keeps the plans that it has drawn, and saves only when it knows of a change.
test "every kind of change is saved, and shows in plans that were drawn before it" {
  var book = sample_book()
  book.record(week_1, 1, 1, :missed)
  var desk = desk_with(book)
  _ = desk.press("")
  keys = each(
    "2 ",
    "2m",
    "2r7\r",
    "2{right}ur3\r",
    "2s",
    "2a",
    "2b\r",
    "2{right}uu",
    "2{right}u ",
    "3dy",
    "3e\r\r{clear}Squat 45\r",
    "4e\r{clear}10x4\r",
    "4r{clear}10{save}",
    "{down}e\r\r\r\r{clear}1x1@90{save}",
    "{down}dy",
  )
  _ = desk.press(keys)
  expect desk.app.book != book and desk.app.has_unsaved_changes
  for id in desk.app.book.timetable() { expect desk.app.plan(id).value == desk.app.book.plan(id) }
}

type Choices = List<u8> where it.size <= 40

test "no keys break the view, or leave a book that can't be opened" (
  choices: Choices,
  columns: u8,
  rows: u8,
) {
  var desk = Desk {
    app: App.new(sample_book()),
    session: ui.Session.new((Int(columns), Int(rows) / 4)),
  }

  for choice in choices {
    _ = desk.press("")
    events = desk.session.active_events()
    desk.session.send_event(events[choice % events.size])
  }

  _ = desk.press("")
  expect desk.app.book.has_valid_ids()
  expect desk.app.book == sample_book() or desk.app.has_unsaved_changes
  for id in desk.app.book.timetable() { expect desk.app.plan(id).value == desk.app.book.plan(id) }
}
