// Correcting a record, and taking one back.
import ../sample { sample_book, sara, usual_plates, week_1 }
import ../station { Outcome }
import ../units { Grams }
import ./desk { clear, desk_for, desk_with, escape, follow, key_for, right, row, up }

test "undo says which record it's about, and changes nothing until it's answered" {
  var desk = desk_with(sample_book())
  _ = desk.press("2{right}m")
  before = desk.app.book
  expect desk.press("u").contains("Set 1, missed: 60 kg for 5 reps at 75%, by Lama")
  expect desk.press(escape).contains("Next: 75 kg") and desk.app.book == before
  outcome = each(Outcome.all)
  _ = desk.press("u{key_for(outcome)}")
  expect desk.app.book.plan(week_1)[1].done.map(record => record.outcome) == [outcome]
}

test "undo takes back the record that's selected, and not the latest" {
  var desk = desk_with(sample_book())
  _ = desk.press("2{right}m s")
  before = desk.app.book.plan(week_1)[1].done
  _ = desk.press("{up}{up}uu")
  expect desk.app.book.plan(week_1)[1].done == [before[0], before[2]]
}

test "correcting an earlier record doesn't change what's on the bar" {
  var desk = desk_with(sample_book())

  // Lama's 60 kg is recorded as missed by mistake, and is corrected after Sara has made 75 kg.
  screen = desk.press("2{right}m {up}{up}u ")
  var end: List<Grams> = [20_000, 5000, 2500]
  follow(screen, edit end)
  expect end == desk.app.book.plan(week_1)[1].queue[0].stack
}

test "a corrected record keeps the weight that was lifted" {
  var book = sample_book()
  book.record(week_1, 1, 1, :made)
  _ = book.save_member(sara, "Sara", "Morning", Map.of_pairs([("Squat", 80_000)]))
  var desk = desk_with(book)
  expect row(desk.press("2{right}um"), "missed ").starts_with("missed 1 5 75 75")
}

test "a record isn't taken back while its member has no best in that lift" {
  var desk = desk_for([("Noura", "70")], "20", usual_plates, lift: "Squat")
  _ = desk.press("2a3e\r\r{clear}Bench 30\r\r")
  before = desk.app.book
  expect desk.press("2uu").contains("She has no best Squat") and desk.app.book == before
  expect before.plan(2)[0].done.size == 3
  expect desk.press("3e\r\r{clear}Squat 70\r\r2uu").contains("Next: 52.5 kg")
  expect desk.app.book.plan(2)[0].done.size == 2
}

test "a set that's taken back doesn't leave her two in a row" {
  var desk = desk_for([("Lama", "50"), ("Sara", "60")])
  for name in ["Lama", "Sara"] { _ = desk.press_at("{name} 1", " ") }
  _ = desk.press_at("Lama 1", "uu")
  expect desk.plan("lifter set mark")
    == ["Sara 1 made", "Lama 1", "Sara 2", "Lama 2", "Sara 3", "Lama 3"]
}
