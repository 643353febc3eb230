// The Plan screen, and the form that edits a session.
import ../cards
import ../sample { sample_book, week_1 }
import ./desk { clear, desk_for, desk_with, down, right, row, save }

test "the table has each member's heaviest load, and a copy goes to the next week" {
  var desk = desk_with(sample_book())
  expect row(desk.press(""), "Week") == "Week Day Lift Sets Done Noura Reem Lama Sara"
  expect row(desk.press(""), "2x5@75%") == "1 1 Squat 2x5@75% 0/8 30 37.5 60 75"
  screen = desk.press("{down}c\r\r\r\r{clear}1x3@80\r\r")
  expect row(screen, "1x3@80%") == "3 1 Squat 1x3@80% 0/4 30 40 62.5 80"
}

test "the table follows a change to the plates" {
  var desk = desk_with(sample_book())
  _ = desk.press("")
  expect row(desk.press("4e\r{clear}10x4\r1"), "2x5@75%").ends_with("15 35 40 40")
}

test "a session is checked, and says who has no best in its lift" {
  var desk = desk_with(sample_book())
  expect desk.press("e\r\r{clear}8{save}").contains("from 1 to 7")
  expect desk.press("{clear}2\r{clear}Bench{save}").contains("with no best Bench: Noura")
}

test "each group has a table of its own" {
  var desk = desk_with(sample_book())
  expect desk.press("a{clear}Evening{save}").contains("Nobody is in Evening")
  expect desk.press("g").contains("Noura") and desk.press("g").contains("Evening")
  expect desk.press("dy").contains("Noura")
  expect desk.press("dydy").contains("Press a to plan a session")
}

test "a session that has begun isn't edited or removed" {
  var book = sample_book()
  book.record(week_1, 1, 1, :missed)
  var desk = desk_with(book)
  expect desk.press(each("e", "dy")).contains("has recorded sets") and desk.app.book == book
  expect row(desk.press(""), "1/8").ends_with("75!")
}

test "members who don't fit are reached with the arrows" {
  var desk = desk_with(sample_book())
  for number in 1..=4 { _ = desk.press("3aExtra {number}\r\rSquat 50\r") }
  expect not desk.press("1").contains("Extra 4")
  expect desk.press(right.repeat(9)).contains("Extra 4")
}

test "the table has her heaviest load and her miss, whichever bars they're at" {
  var desk = desk_for([("Lama", "50")], sets: "1x5@75, 1x5@85")
  (keys, shown) = each((" b\r", "42.5"), (" b\rm", "42.5!"), ("mb\r", "40!"))
  expect row(desk.press("{keys}1"), "Bench").ends_with(shown)
}

test "a miss lowers the table's later weeks, until it's taken back" {
  var desk = desk_with(sample_book())
  expect desk.press("2{right} m").contains("Down 5% from the next set: Sara")
  expect row(desk.press("1"), "0/8").ends_with("60 70")
  expect row(desk.press("2uu1"), "0/8").ends_with("60 75")
}

test "two misses that count from her next session leave this one as it is" {
  var desk = desk_for([("Lama", "80")])
  _ = desk.press("4r{clear}10\r{clear}session{save}2mm")
  expect desk.plan(bar: 1) == ["Lama 1 at 60 missed", "Lama 2 at 60 missed", "Lama 3 at 60"]
  expect desk.plan("target: load", week: 2) == ["48.6: 47.5", "48.6: 47.5", "48.6: 47.5"]
}

test "a member who joins after an absence is left out, until the skips are taken back" {
  var desk = desk_for([("Lama", "50"), ("Sara", "60")])
  _ = desk.press_at("Lama 1", "a3aHind\r\rBench 40\r2")
  expect row(cards.for_week(desk.app.book, 1), "Left out")
    == "Left out, since the session went on without her: Hind"
  _ = desk.press("uu".repeat(3))
  expect not cards.for_week(desk.app.book, 1).contains("Left out")
  expect desk.plan("load", to_come_for: "Hind") == ["30", "30", "30"]
}
