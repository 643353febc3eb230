// Open sets and counts of reps, the rises that they earn, and her history of them.
import ../book { Session }
import ../sample { sample_book, sara, squats, usual_plates, week_1 }
import ./desk { Desk, clear, desk_for, desk_with, dialog_rows, down, escape, row, save, up }

// Noura squats 70, and has these sets in weeks 1 to 3.
fn noura_alone() -> Desk {
  desk_for([("Noura", "70")], "20", usual_plates, "2x5@75, 1x5+@85", lift: "Squat", weeks: 3)
}

const at_70: List<Text> = ["52.5: 52.5", "52.5: 52.5", "59.5: 57.5"]

const at_71_75: List<Text> = ["53.812: 52.5", "53.812: 52.5", "60.987: 60"]
const at_70_916: List<Text> = ["53.187: 52.5", "53.187: 52.5", "60.278: 60"]
const at_68_162: List<Text> = ["51.121: 50", "51.121: 50", "57.937: 57.5"]

test "an open set is shown with its plus, and is loaded like any other" {
  var desk = noura_alone()
  expect desk.plan("target: load", week: each(1, 2, 3)) == at_70
  expect desk.press("  ").contains("Next: 57.5 kg for 5+ reps at 85%")
  expect row(desk.press(""), "59.5").starts_with("[ ] 3 5+ 59.5 57.5")
  expect desk.printed(1)[2].starts_with("[ ] 3 5+ 59.5 57.5")
  expect desk.press("1").contains("2x5@75%, 1x5+@85%")
}

test "Space asks for the reps of an open set, and r for those of any" {
  var desk = noura_alone()
  expect desk.press("r3\r").contains("Down 5% from the next set: Noura")
  expect row(desk.press(""), "3/5").starts_with("missed 1 3/5 52.5 52.5")
  expect desk.press(" {each(" ", "r")}").contains("How many reps")
  screen = desk.press("{each("8", "٨")}\r")
  expect screen.contains("Recorded as made: 55 kg for 8/5+ reps")
  expect row(screen, "56.525").starts_with("made 3 8/5+")
  expect desk.printed(1)[2].starts_with("made 3 8/5+ 56.525")
}

test "reps that aren't from 0 to 999 are refused, and Esc records nothing" {
  var desk = noura_alone()
  _ = desk.press(each("  r", "   ", " ur", "   9\ru "))
  before = desk.app.book
  expect desk.press("{each("-1", "2.5", "1000", "", "+3")}\r")
    .contains("a whole number from 0 to 999")
  screen = desk.press("{clear}8{escape}")
  expect not screen.contains("How many reps") and screen.contains("Set aside")
  expect desk.app.book == before
}

test "no reps is a miss, and m and s record no count" {
  var desk = noura_alone()
  (keys, shown) = each((" 0\r", "missed 3 0/5+"), ("m", "missed 3 5+"), ("s", "skipped 3 5+"))
  _ = desk.press("  {keys}")
  expect desk.printed(1)[2].starts_with("{shown} 59.5")
}

test "the same keys correct a record" {
  var desk = noura_alone()
  expect desk.press("   6\ru").contains("Set 3, made: 57.5 kg for 6/5+ reps")
  (keys, shown) = each(
    (" 9\r", "made 3 9/5+"),
    ("r4\r", "missed 3 4/5+"),
    ("m", "missed 3 5+"),
    ("s", "skipped 3 5+"),
  )
  _ = desk.press(keys)
  expect desk.printed(1)[2].starts_with("{shown} 59.5")
  _ = desk.press("{up}{up}ur7\r")
  expect desk.printed(1)[0].starts_with("made 1 7/5 52.5")
  _ = desk.press("{up}{up}u ")
  expect desk.printed(1)[0].starts_with("made 1 5 52.5")
}

// She has made week 1, with 8 reps in its open set.
fn after_a_rise() -> Desk {
  var desk = noura_alone()
  _ = desk.press("   8\r")
  desk
}

test "beating an open set raises her later weeks" {
  var desk = after_a_rise()
  expect desk.printed(1)[2].starts_with("made 3 8/5+ 59.5")
  expect desk.plan("target: load", week: 1) == at_70
    and desk.plan("target: load", week: each(2, 3)) == at_71_75
  expect desk.press("3").contains("Squat 70 (now 71.75)")
  expect row(desk.press("1"), "0/3").ends_with("60")
}

test "a rise stops at the estimate, and needs the extra reps and every set" {
  var desk = noura_alone()
  (keys, expected) = each(("   7\r", at_70_916), ("   6\r", at_70), ("s  10\r", at_70))
  _ = desk.press(keys)
  expect desk.plan("target: load", week: 2) == expected
}

test "a rise waits for her last set" {
  var desk = noura_alone()
  _ = desk.press("{down}{down} 8\r ")
  expect desk.plan("target: load", week: 2) == at_70
  _ = desk.press(" ")
  expect desk.plan("target: load", week: 2) == at_71_75
}

// She has had a cut in week 1, and a rise in week 2.
fn after_a_comeback() -> Desk {
  var desk = noura_alone()
  _ = desk.press("r3\r  10\r")
  expect desk.press("3").contains("(now 66.5)")
  expect desk.plan("target: load", week: 2) == ["49.875: 47.5", "49.875: 47.5", "56.525: 55"]
  desk.open_week(2)
  _ = desk.press("   7\r")
  desk
}

test "a rise wins back a cut, though her estimate is under her entered best" {
  var desk = after_a_comeback()
  expect desk.plan("target: load", week: 3) == at_68_162
    and desk.press("3").contains("(now 68.162)")
}

test "a cut that's recorded late applies before a later week's rise" {
  var desk = noura_alone()
  desk.open_week(2)
  _ = desk.press("   7\r")
  expect desk.plan("target: load", week: 1) == at_70
    and desk.plan("target: load", week: 3) == at_70_916
  desk.open_week(1)
  _ = desk.press("m")
  expect desk.plan("target: load", week: 2) == at_70
    and desk.plan("target: load", week: 3) == at_68_162
}

test "a rise keeps its rule until one of its records changes" {
  var desk = after_a_rise()
  desk.open_week(2)
  _ = desk.press(" 4r\r\r{clear}5{save}")
  desk.open_week(1)
  expect desk.plan("target: load", week: 2) == at_71_75
  _ = desk.press("u 8\r{up}ur5\r")  // These leave the records as they were.
  expect desk.plan("target: load", week: 2) == at_71_75
  _ = desk.press("u 9\r")
  expect desk.plan("target: load", week: 2) == ["53.812: 52.5", "55.125: 55", "62.475: 60"]
  _ = desk.press("ur4\r")
  expect desk.plan("target: load", week: 2) == ["53.812: 52.5", "49.875: 47.5", "56.525: 55"]
  _ = desk.press("uu")
  expect desk.plan("target: load", week: 2) == ["53.812: 52.5", "52.5: 52.5", "59.5: 57.5"]
}

// She has had a rise in week 1, and has made 12 reps in a light week 2.
fn after_a_light_week() -> Desk {
  var desk = after_a_rise()
  _ = desk.press("1{down}e\r\r\r\r{clear}1x5+@50{save}")
  expect desk.plan("target: load", week: 2) == ["35.875: 35"]
  _ = desk.press("2 12\r")
  desk
}

test "a light week leaves her working best, and a new best clears her rises" {
  var desk = after_a_light_week()
  expect desk.plan("target: load", week: 3) == at_71_75
  expect not desk.press("3e\r\r{clear}Squat 72.5\r").contains("now")
  expect desk.plan("target: load", week: 3) == ["54.375: 52.5", "54.375: 52.5", "61.625: 60"]
}

test "the floor says when she earns a rise, and what it leaves" {
  var desk = noura_alone()
  expect not desk.press("{down}{down} 8\r ").contains("Rise")
  expect desk.press(" ").contains("Rise earned, leaving a working best of 71.75 kg: Noura")
  expect not desk.press("u ").contains("Rise")
  expect desk.press("{up}{up}u 7\r").contains("Rise earned, leaving a working best of 70.916 kg")
  expect not desk.press("{up}{up}u 6\r").contains("Rise")
}

test "what a rise leaves doesn't count a later week's cut" {
  var desk = noura_alone()
  desk.open_week(2)
  _ = desk.press("m")
  desk.open_week(1)
  expect desk.press("   8\r").contains("a working best of 71.75 kg")
  expect desk.press("3").contains("(now 68.162)")
}

test "her history has the latest session first, with what each cut and rise leaves" {
  var desk = after_a_comeback()
  screen = desk.press("3h")
  expect dialog_rows(screen) == [
    "Week 2, day 1: Squat",
    "Set 1 47.5 kg x 5 made",
    "Set 2 47.5 kg x 5 made",
    "Set 3 55 kg x 7/5+ made",
    "Rise of up to 2.5%, leaving a working best of 68.162 kg",
    "Week 1, day 1: Squat",
    "Set 1 52.5 kg x 3/5 missed",
    "Cut of 5%, leaving a working best of 66.5 kg",
    "Set 2 47.5 kg x 5 made",
    "Set 3 55 kg x 10/5+ made",
  ]
  expect desk.press(escape).contains("(now 68.162)") and desk.app.history is none
}

test "after a new best, her history has her sets and no rise" {
  var desk = after_a_light_week()
  expect desk.press("3h").count("leaving a working best of 71.75 kg") == 2
  rows = dialog_rows(desk.press("{escape}e\r\r{clear}Squat 72.5\rh"))
  expect rows.size == 6 and rows.count(text => text.starts_with("Set")) == 4
}

test "a history has only the chosen member's sets, in all her lifts" {
  var book = sample_book()
  _ = book.save_member(sara, "Sara", "Morning", Map.of_pairs([
    ("Squat", 100_000),
    ("Bench", 10_000),
  ]))
  bench = book.save_session(none, Session { ..squats(1), lift: "Bench", day: 2 })
  book.record(bench, 0, 1, :skipped)
  book.record(bench, 0, 0, :missed)
  for _ in 0..2 { book.record(week_1, 1, 0, :made) }
  var desk = desk_with(book)
  expect dialog_rows(desk.press("3h")) == ["She has no recorded sets."]
  expect dialog_rows(desk.press("{escape}{down}{down}{down}h")) == [
    "Week 1, day 2: Bench",
    "Set 1 no bar x 5 missed",
    "Cut of 5%, leaving a working best of 9.5 kg",
    "Set 2 no bar x 5 skipped",
    "Week 1, day 1: Squat",
    "Set 1 75 kg x 5 made",
  ]
}

test "a long history scrolls to every row" {
  var desk = desk_for([("Noura", "70")], "20", usual_plates, "40x5@75")
  screen = desk.press("2a3h")
  expect screen.contains("History: Noura") and screen.contains("Esc close")
  expect screen.contains("Week 1, day 1") and not screen.contains("Set 40")
  var seen = screen
  for _ in 0..30 { seen.add(desk.press(down)) }
  for number in 1..=40 { expect seen.contains("Set {number} ") }
}
