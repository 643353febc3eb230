// Moving a lifter to another bar.
import ../cards
import ./desk { Desk, desk_for, dialog_rows, down, escape, left, right, row, up }

fn bars_offered(screen: Str) -> List<Text> {
  dialog_rows(screen).filter(text => text.contains(" kg"))
}

const huda = [("Huda", "27.5")]

test "a lifter whose sets have no bar is moved to an idle one" {
  var desk = desk_for(huda)
  _ = desk.press("m")
  before = desk.app.book
  expect desk.plan("target: load", week: 1) == ["20.625: 20", "19.593: no bar", "19.593: no bar"]
  expect bars_offered(desk.press("b")) == ["An idle 15 kg bar", "An idle 10 kg bar"]
  expect bars_offered(desk.press("{down}{escape}")) == [] and desk.app.book == before
  expect desk.app.screen is :floor

  screen = desk.press("b{each("", "{down}{up}")}\r")
  expect screen.contains("Moved to bar 2: Huda") and screen.contains("═ 15 kg ═")
  expect screen.contains("Each end: add 1.25")
  expect row(cards.for_week(desk.app.book, 1), "Bar 2") == "Bar 2 of 2: the 15 kg bar"
  expect desk.printed(2)[0] == "[ ] 2 5 19.593 17.5 - 1.25 1.25 Huda"
  expect desk.plan(bar: 1) == ["Huda 1 at 20 missed"]
  expect desk.plan(bar: 2) == ["Huda 2 at 17.5", "Huda 3 at 17.5"]
  expect cards.for_week(desk.app.book, 2) == cards.for_week(before, 2)
}

test "she can be moved back, and the move goes with the session's last record" {
  var desk = desk_for(huda)
  at_first = desk.app.book

  // It's the same from her record at bar 1, since she's at bar 2 now.
  expect bars_offered(desk.press("mb\r{each("", left)}b")) == ["Bar 1: 20 kg", "An idle 10 kg bar"]
  expect desk.press("\r").contains("Moved to bar 1: Huda")
  expect desk.plan(bar: 1) == ["Huda 1 at 20 missed", "Huda 2 at no bar", "Huda 3 at no bar"]
  expect desk.plan(bar: 2) == []
  _ = desk.press("uu")
  expect desk.app.book == at_first
    and row(cards.for_week(desk.app.book, 1), "Bar 1") == "Bar 1 of 1: the 20 kg bar"
  expect desk.plan(bar: 1) == ["Huda 1 at 20", "Huda 2 at 20", "Huda 3 at 20"]
}

// Lama and Sara have made set 1 at bar 2, and Lama has been moved to Reem and Noura's bar 1.
fn after_lama_moves() -> Desk {
  members = [("Reem", "30"), ("Noura", "40"), ("Lama", "50"), ("Sara", "60")]
  var desk = desk_for(members, bars_to_use: 2)
  _ = desk.press("{right}  ")
  desk.choose(2, "Lama 2")
  expect bars_offered(desk.press("b")) == ["Bar 1: 15 kg", "An idle 10 kg bar"]
  _ = desk.press("\r")
  desk
}

test "she joins the rounds at her new bar, and her records stay at the old one" {
  desk = after_lama_moves()
  expect desk.plan(bar: 2)[..2].sorted() == ["Lama 1 at 37.5 made", "Sara 1 at 45 made"]
  expect desk.plan(bar: 2)[2..] == ["Sara 2 at 45", "Sara 3 at 45"]
  turns = desk.plan(bar: 1)
  expect turns[..2].sorted() == ["Noura 1 at 30", "Reem 1 at 22.5"]
  expect turns[2..5].sorted() == ["Lama 2 at 37.5", "Noura 2 at 30", "Reem 2 at 22.5"]
  expect turns[5..].sorted() == ["Lama 3 at 37.5", "Noura 3 at 30", "Reem 3 at 22.5"]
}

test "a miss at her new bar follows her back, and her history has both bars' sets" {
  var desk = after_lama_moves()
  desk.choose(1, "Lama 2")
  _ = desk.press("m")
  expect desk.printed(1).any(line => line.starts_with("[ ] 3 5 35.625 35 "))
  desk.choose(1, "Lama 3 at 35")
  _ = desk.press("b\r")
  expect desk.plan(bar: 2).has("Lama 3 at 35") and not desk.plan(bar: 1).has("Lama 3 at 35")
  expect dialog_rows(desk.press("3{up}h")) == [
    "Week 1, day 1: Bench",
    "Set 1 37.5 kg x 5 made",
    "Set 2 37.5 kg x 5 missed",
    "Cut of 5%, leaving a working best of 47.5 kg",
  ]
}

test "a set that's taken back at her old bar gets its turn at the new one" {
  var desk = after_lama_moves()
  desk.choose(2, "Lama 1")
  _ = desk.press("uu")
  expect desk.plan(bar: 1).filter(line => line.starts_with("Lama"))
    == ["Lama 1 at 37.5", "Lama 2 at 37.5", "Lama 3 at 37.5"]
  expect desk.plan(bar: 2) == ["Sara 1 at 45 made", "Sara 2 at 45", "Sara 3 at 45"]
}

test "sets at two bars earn a rise together" {
  var desk = desk_for([("Lama", "50")], sets: "1x5@75, 1x5+@85")
  screen = desk.press(" b{down}\r")
  expect screen.contains("═ 10 kg ═") and screen.contains("Next: 42.5 kg for 5+ reps")
  expect desk.press(" 8\r").contains("Rise earned, leaving a working best of 51.25 kg")
}

test "she takes the only small pair with her" {
  var desk = desk_for([("Lama", "50"), ("Sara", "60")], plates: "10x20, 5x20, 2.5x20, 1.25x2")
  desk.choose(1, "Sara 1")
  _ = desk.press(" ")
  desk.choose(1, "Lama 1")
  expect desk.press("b\r").contains("═ 15 kg ═")
  expect desk.plan(bar: 1) == ["Sara 1 at 45 made", "Sara 2 at 45", "Sara 3 at 45"]
  expect desk.plan(bar: 2) == ["Lama 1 at 37.5", "Lama 2 at 37.5", "Lama 3 at 37.5"]
}

test "a move is refused with its reason, and changes nothing" {
  (bars, keys, reason) = each(
    ("20, 15, 10", "", "until the session has begun"),
    ("20, 15, 10", "   ", "no set to come"),
    ("20", " ", "no other bar"),
  )
  var desk = desk_for(huda, bars)
  _ = desk.press(keys)
  before = desk.app.book
  expect desk.press("b").contains(reason) and desk.app.move_question is none
  expect desk.app.book == before
}

test "a long list of bars scrolls to its last" {
  var desk = desk_for(huda, List.filled_by(40, at => "{at + 1}").join(", "))
  screen = desk.press(" b{down.repeat(38)}")
  expect bars_offered(screen).last() == "An idle 1 kg bar" and screen.contains("Esc cancel")
  expect desk.press("\r").contains("═ 1 kg ═")
}

test "marking her absent from her old bar skips her sets at the new one" {
  var desk = desk_for(huda)
  _ = desk.press("mb\r{left}a")
  expect desk.plan(bar: 2) == ["Huda 2 at 17.5 skipped", "Huda 3 at 17.5 skipped"]
}
