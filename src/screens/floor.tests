// Following a session on the Floor, and recording its sets.
import ../book { Book, Session }
import ../cards
import ../gym { Gym }
import ../notation
import ../sample {
  lama, noura, reem, sample_book, sara, squats, usual_plates, week_1, with_best_lost,
}
import ../station { Outcome, Record, Station }
import ../units { Grams }
import ./desk {
  Desk, clear, desk_for, desk_with, down, follow, key_for, left, right, row, save, up,
}

test "the floor shows whose turn it is, and what to change" {
  var desk = desk_with(sample_book())
  screen = desk.press("\r{right} ")
  expect row(screen, "Next").starts_with("Next: 75 kg for 5 reps")
    and row(screen, "Next").ends_with("Sara")
  expect screen.contains("Each end: add 5, 2.5") and row(screen, "2.5 5") == "2.5 5 20 20 5 2.5"
  expect row(screen, "made") == "made 1 5 60 60 - 20 Lama"
}

test "the floor says to take the outermost plate off first, and only then to add" {
  var desk = desk_with(sample_book())
  expect desk.press("2 ").contains("Each end: remove 1.25, 10, then add 5, 2.5")
}

test "a turn that's taken early is loaded from what's on the bar" {
  var desk = desk_with(sample_book())

  // Lama has made 60 kg, and takes her second set before Sara's first.
  expect desk.press("2{right} {down}").contains("Leave the bar as it is.")

  // Sara has made 75 kg, and goes again before Lama. Adding to that would make it 90.
  expect desk.press("{up} {down}").contains("Leave the bar as it is.")
}

test "the floor lists all of its keys at 80 columns" {
  var desk = desk_with(sample_book())
  keys = row(desk.press("2"), "absent")
  expect row(desk.press(""), "Bar 1").starts_with("←→")
  expect keys.contains("r reps") and keys.contains("b bar") and keys.ends_with("q quit")
}

test "a key records the turn that's selected" {
  var desk = desk_with(sample_book())
  outcome = each(Outcome.all)
  _ = desk.press("2{right} {down}")
  selected = desk.app.book.plan(week_1)[1].queue[1]
  _ = desk.press(key_for(outcome))
  expect desk.app.book.plan(week_1)[1].done[1] == Record { turn: selected, outcome }
}

test "a set is recorded only once, and a finished bar says so" {
  var desk = desk_with(sample_book())
  expect desk.press("2u").contains("Nothing is recorded")
  expect desk.press("  s ").contains("All done")
  finished = desk.app.book
  expect desk.press(each(" ", "r", "m", "s")).contains("recorded already")
    and desk.app.book == finished
}

test "an absent member's turns are skipped, and the changes allow for that" {
  var desk = desk_with(sample_book())
  screen = desk.press("2{right}a")
  expect screen.count("skipped ") == 2 and screen.contains("Each end: add 20, 5, 2.5")
}

test "it's the selected member who is marked absent, and the table shows no load for her" {
  var desk = desk_with(sample_book())
  _ = desk.press("2{right}{down}a")
  expect desk.app.book.plan(week_1)[1].done.map(record => record.turn.set.member) == [sara, sara]
  expect row(desk.press("1"), "2/8").ends_with("60 -")
}

test "the others still alternate when one is absent" {
  var desk = desk_for([("Reem", "30"), ("Noura", "40"), ("Lama", "50")])
  _ = desk.press_at("Reem 1", "a")
  lifters = desk.plan("lifter mark").filter(lifter => lifter != "Reem skipped")
  expect lifters.size == 6 and lifters.chunks_by(name => name).size == 6
}

test "the floor says that a bar was changed, and draws each set on its own bar" {
  var desk = desk_for([("Noura", "60")], "15", usual_plates)
  screen = desk.press("2 4e{clear}20{save}2")
  expect screen.contains("The 15 kg bar is now a 20 kg bar.") and screen.contains("═ 20 kg ═")
  expect screen.contains("Each end: remove 5, then add 2.5")
  expect row(screen, "made") == "made 1 5 45 45 - 10, 5 Noura"
  expect desk.press(up).contains("═ 15 kg ═")
  afresh = desk.press("uu")
  expect afresh.contains("Each end: add 10, 2.5") and not afresh.contains("15 kg")
}

test "the floor says that a bar is gone" {
  var desk = desk_for([("Noura", "60"), ("Sara", "80")], "20, 15", usual_plates, bars_to_use: 2)
  screen = desk.press("2 4e{clear}20{save}2")
  expect screen.contains("Bar 1: gone") and screen.contains("The 15 kg bar is gone")
  expect screen.contains("Next: no bar") and screen.contains("until the gym has one free")
}

test "a bar that everyone has left doesn't hide the other bars" {
  var book = sample_book()
  book.record(week_1, 1, 0, :made)
  for member in [noura, reem] { book.remove_member(member) }
  var desk = desk_with(book)
  expect desk.press("2{right}").contains("Next: 75 kg")
  expect desk.press(right).contains("Nobody is left at this bar.")
}

test "a removed member's bar keeps its plates" {
  var desk = desk_for([("Reem", "80"), ("Lama", "80")], "20, 20", "10x4", bars_to_use: 2)
  _ = desk.press_at("Reem 1 at 40", " 3dy2")
  screen = desk.press(right)
  expect screen.contains("Nobody is left at this bar.") and desk.plan(bar: 2) == []
  expect cards.for_week(desk.app.book, 1)
    .contains("Bar 2 of 2: the 20 kg bar\nSet aside (kg x plates): 10 x 2\n")
  expect desk.plan("load", to_come_for: "Reem") == ["40", "40"]
}

type Fate = stays | removed | loses_her_best
type BarCount = Int where 1 <= it <= 4

// Week 1 begins at up to four bars, and then some of its lifters leave.
fn after_departures(bars: BarCount, first_bar: u8, fates: [Fate; 4]) -> Book {
  var book = sample_book()
  book.set_gym(Gym { ..book.gym, bars: [20_000, 20_000, 15_000, 15_000] })
  _ = book.save_session(week_1, Session { ..squats(1), bars })
  book.record(week_1, Int(first_bar) % bars, 0, :made)
  for at, member in [noura, reem, lama, sara] {
    match fates[at] {
      :stays => {}
      :removed => book.remove_member(member) catch :member_lifted {}
      :loses_her_best => book = with_best_lost(book, member)
    }
  }

  book
}

test "whoever has left, the floor's keys reach every turn and every record" (
  bars: BarCount,
  first_bar: u8,
  fates: [Fate; 4],
  goes_left: Bool,
) {
  var desk = desk_with(after_departures(bars, first_bar, fates))
  desk.app.select_session(week_1)  // If nobody has a turn left, it opens at week 2.
  arrow = if goes_left { left } else { right }
  _ = desk.press("2" + "{" ".repeat(8)}{arrow}".repeat(bars))
  expect desk.app.book.plan(week_1).all(station => station.queue.is_empty())

  // Her record can be taken back only once she has a best again.
  for row, member in desk.app.book.roster() {
    if desk.app.book.best(member, "Squat") is none {
      _ = desk.press("3{up.repeat(4)}{down.repeat(row)}e\r\r{clear}Squat 60\r\r2")
    }
  }

  _ = desk.press("{"uu".repeat(8)}{arrow}".repeat(bars))
  expect not desk.app.book.has_begun(week_1)
}

// The coach has some turn taken, and may then correct a record from made to missed, or back.
type Attempt { turn: u8, outcome: Outcome, corrected: u8? }

fn Desk.station(self) -> Station { @app.book.plan(week_1)[0] }

fn Desk.correct(edit self, line: Int) {
  was = @station().done[line]
  if was.outcome is :skipped { return }
  outcome: Outcome = if was.outcome is :made { :missed } else { :made }
  _ = @select_line(line)
  _ = @press("u{key_for(outcome)}")
  expect @station().done.has(Record { turn: was.turn, outcome })
}

// Rules 3, 4 and 6.
test "doing what the floor says puts the chosen turn's plates on the bar" (
  attempts: [Attempt; 12],
) {
  set_time_limit(120s)
  var book = sample_book()
  blocks = notation.read_blocks("1x5@60, 2x5@75")
  _ = book.save_session(week_1, Session { ..squats(1), blocks, bars: 1 })
  var desk = desk_with(book), end = List<Grams>()
  _ = desk.press("2")
  for attempt in attempts {
    Station { done, queue, .. } = desk.station()
    at = Int(attempt.turn) % queue.size
    screen = desk.select_line(done.size + at)
    if attempt.outcome is not :skipped and queue[at].stack is some(stack) {
      follow(screen, edit end)
      expect end == stack
    }

    _ = desk.press(key_for(attempt.outcome))
    if attempt.corrected is some(choice) { desk.correct(Int(choice) % (done.size + 1)) }
  }
}
