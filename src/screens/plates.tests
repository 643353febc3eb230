// Plates that change bars in a begun session, after an edit, a move, an absence or a miss.
import random
import ../cards
import ../plates
import ../sample { usual_plates }
import ../units { Grams }
import ./desk { Desk, clear, desk_for, down, follow, left, right, row, up }

fn Desk.set_plates(edit self, plates: Str) -> Text { @press("4e\r{clear}{plates}\r2") }

fn Desk.set_best(edit self, row: Int, best: Str) -> Text {
  @press("3{up.repeat(9)}{down.repeat(row)}e\r\r{clear}Bench {best}\r2")
}

test "a bar keeps the plates that were added, when more are added" {
  var desk = desk_for([("Reem", "80"), ("Lama", "80")], "20, 20", "10x4", "1x5@60, 2x5@80", 2)
  _ = desk.press_at("Reem 1", " ")
  _ = desk.set_plates("10x6")
  expect desk.plan("load", to_come_for: "Lama") == ["40", "60", "60"]
  _ = desk.set_plates("10x6, 1.25x2")
  expect desk.app.book.plan(desk.session_in(1))[1].kit.count(plate => plate == 10_000) == 2
  expect desk.plan("load", to_come_for: "Lama") == ["40", "60", "60"]
}

test "a bar keeps the plates that were added, when another member's best is edited" {
  var desk = desk_for([("Lama", "55"), ("Sara", "70")], "20, 20", "10x4, 5x4", bars_to_use: 2)
  _ = desk.press_at("Lama 1", " ")
  _ = desk.set_plates("10x4, 5x4, 1.25x2")
  _ = desk.set_best(0, "57")
  expect desk.plan("load", to_come_for: "Sara") == ["52.5", "52.5", "52.5"]
    and desk.plan("load", to_come_for: "Lama") == ["40", "40"]
}

test "a bar keeps the plates that a mistyped best set aside" {
  var desk = desk_for([("Lama", "60"), ("Sara", "60")], "20, 20", "10x6, 2.5x4", bars_to_use: 2)
  _ = desk.press_at("Lama 1 at 45", " ")
  expect row(cards.for_week(desk.app.book, 1), "Set aside")
    == "Set aside (kg x plates): 10 x 2, 2.5 x 2"
  saras = desk.app.book.plan(desk.session_in(1))[1]
  for (best, load) in [("600", "65"), ("60", "45")] {
    _ = desk.set_best(0, best)
    expect desk.plan("load", to_come_for: "Lama") == [load, load]
    expect row(cards.for_week(desk.app.book, 1), "Set aside")
      == "Set aside (kg x plates): 10 x 4, 2.5 x 2"
    expect desk.app.book.plan(desk.session_in(1))[1] == saras
  }
}

const one_pair_each = "20x2, 10x2, 5x2, 2.5x2, 1.25x2"
const strip_it = "Strip this bar, since another needs its plates."

test "the bar that she left is stripped for her new one" {
  var desk = desk_for([("Lama", "100")], plates: one_pair_each, sets: "3x5@80")
  screen = desk.press(" b\r")
  expect desk.plan("load", to_come_for: "Lama") == ["80", "80"]
  expect screen.contains("Strip bar 1.") and screen.contains("From bar 1")
  expect desk.printed(1) == ["made 1 5 80 80 - 20, 10 20, 10 Lama", strip_it]
  expect row(cards.for_week(desk.app.book, 1), "Bar 1") == "Bar 1 of 2: the 20 kg bar"
  expect desk.printed(2) == [
    "From bar 1 (kg x plates): 20 x 2, 10 x 2",
    "[ ] 2 5 80 80 - 20, 10, 2.5 20, 10, 2.5 Lama",
    "[ ] 3 5 80 80 - - 20, 10, 2.5 Lama",
  ]
  expect not desk.press(" ").contains("bar 1")
}

test "nothing is stripped if the rack has the plates" {
  plates = "20x20, 10x20, 5x20, 2.5x20, 1.25x20"
  var desk = desk_for([("Lama", "100")], plates: plates, sets: "3x5@80")
  expect not desk.press(" b\r").contains("Strip")
    and desk.plan("load", to_come_for: "Lama") == ["80", "80"]
  expect not cards.for_week(desk.app.book, 1).contains("Strip")
}

test "a bar that was stripped is loaded from empty" {
  var desk = desk_for([("Lama", "100"), ("Reem", "30")], plates: one_pair_each, sets: "3x5@80")
  for name in ["Reem", "Lama"] { _ = desk.press_at("{name} 1", " ") }
  screen = desk.press_at("Lama 2", "b\r")
  expect desk.plan("load", to_come_for: "Lama") == ["80", "80"]
    and desk.plan("load", to_come_for: "Reem") == ["22.5", "22.5"]
  expect screen.contains("Strip bar 1.") and desk.press(left).contains("Each end: add 1.25")
  expect desk.printed(1)[2..4] == [strip_it, "[ ] 2 5 24 22.5 - 1.25 1.25 Reem"]
  expect not desk.press(" ").contains("Strip")
  expect desk.printed(1)[2..4] == [strip_it, "made 2 5 24 22.5 - 1.25 1.25 Reem"]
}

test "a record that's corrected to a skip takes plates back from another bar, with no strip" {
  var desk = desk_for([("Lama", "40"), ("Sara", "54")], plates: "10x6, 5x2")
  for turn in ["Lama 1 at 30", "Sara 1 at 40"] { _ = desk.press_at(turn, " ") }
  expect desk.press_at("Lama 2", "b\r").contains("═ 15 kg ═")
    and desk.plan("load", to_come_for: "Lama") == ["25", "25"]
  expect not desk.press_at("Sara 1", "us").contains("Strip")
  expect not cards.for_week(desk.app.book, 1).contains("Strip")
  expect desk.printed(1)[2] == "[ ] 2 5 40.5 40 5 10 10 Sara"
    and desk.plan("load", to_come_for: "Lama") == ["15", "15"]
}

test "an absent member's plates are free, until the session starts afresh" {
  var desk = desk_for([("Reem", "80"), ("Lama", "80")], "20, 20", "10x4", bars_to_use: 2)
  expect not desk.press_at("Lama 1", "a").contains("Strip")
  expect desk.plan("load", to_come_for: "Reem") == ["60", "60", "60"]
  _ = desk.press("uu")
  expect desk.plan("load", to_come_for: "Reem") == ["60", "60", "60"]
    and desk.plan("load", to_come_for: "Lama") == ["20"]
  _ = desk.press("uuuu")
  expect desk.plan("load", to_come_for: each("Reem", "Lama")) == ["40", "40", "40"]
}

test "the bar of an absent member is stripped for another, until that one has lifted" {
  var desk = desk_for([("Reem", "80"), ("Lama", "80")], "20, 20", "10x4", bars_to_use: 2)
  _ = desk.press_at("Lama 1 at 40", " ")
  expect desk.press_at("Lama 2", "a").contains("Strip bar 2.")
  expect desk.plan(bar: 2) == ["Lama 1 at 40 made", "Lama 2 at 40 skipped", "Lama 3 at 40 skipped"]
  expect desk.printed(2)[3..] == [strip_it]
  expect desk.plan("load", to_come_for: "Reem") == ["60", "60", "60"]
  expect desk.printed(1)[0] == "From bar 2 (kg x plates): 10 x 2"
  expect not desk.press_at("Reem 1", " ").contains("Strip")
}

fn lama_and_sara_apart() -> Desk {
  desk_for([("Lama", "75"), ("Sara", "100")], "20, 15", usual_plates, bars_to_use: 2)
}

test "the bars trade plates when a miss would leave her far under her target" {
  var desk = lama_and_sara_apart()
  has_sara_lifted = each(false, true)
  if has_sara_lifted { _ = desk.press_at("Sara 1 at 75", " ") }
  screen = desk.press_at("Lama 1 at 55", "m")
  expect desk.plan("load", to_come_for: "Lama") == ["52.5", "52.5"]
  expect row(screen, "Strip")
    == if has_sara_lifted { "Strip bar 1. Strip bar 2." } else { "Strip bar 1." }
  expect screen.contains("Each end: add 10, 5, 2.5, 1.25")
  expect desk.printed(1)[1] == strip_it
  expect desk.printed(1).last() == "[ ] 3 5 53.437 52.5 - - 10, 5, 2.5, 1.25 Lama"
  expect desk.printed(2).last_items(3 + Int(not has_sara_lifted)).first_items(1)
    == ["From bar 1 (kg x plates): 20 x 2"]
  expect desk.printed(2)
      .count(line => line.contains(" 75 75 ") and line.ends_with(" 20, 5, 2.5 Sara"))
    == 3 - Int(has_sara_lifted)
}

test "a record that's corrected to a miss trades too" {
  var desk = lama_and_sara_apart()
  expect desk.press_at("Lama 1 at 55", " u{each("m", "r2\r")}").contains("Strip bar 1.")
  expect desk.plan("load", to_come_for: "Lama") == ["52.5", "52.5"]
    and desk.plan("load", to_come_for: "Sara") == ["75", "75", "75"]
}

test "a trade stays when its miss is corrected to made" {
  var desk = lama_and_sara_apart()
  _ = desk.press_at("Lama 1 at 55", "m")
  expect desk.press_at("Lama 1", "u ").contains("Strip bar 1.")
  expect desk.printed(1)[1..]
    == [strip_it, "[ ] 2 5 56.25 55 - 10, 10 10, 10 Lama", "[ ] 3 5 56.25 55 - - 10, 10 Lama"]
  expect desk.printed(2)
      .count(line => line.contains(" 75 75 ") and line.ends_with(" 20, 5, 2.5 Sara"))
    == 3
  expect row(cards.for_week(desk.app.book, 2), "Lama") == "[ ] 1 5 56.25 55 - 20 20 Lama"
}

test "a skip that's corrected to a miss doesn't take its plates back from another bar" {
  var desk = desk_for([("Reem", "80"), ("Lama", "80")], "20, 20", "10x4", bars_to_use: 2)
  expect desk.press_at("Lama 1", "aum").contains("Strip bar 2.")
  expect desk.plan("load", to_come_for: "Reem") == ["60", "60", "60"]
  expect desk.printed(1)[0] == "From bar 2 (kg x plates): 10 x 2"
}

test "a miss that leaves her within 10%, or that no trade helps, leaves the other card alone" {
  (plates, best, missed, load) =
    each(("10x4, 2.5x2, 1.25x4", "60", "Sara 1 at 45", "40"), ("20x4", "80", "Lama 1 at 60", "20"))
  var desk = desk_for([("Lama", best), ("Sara", best)], "20, 20", plates, bars_to_use: 2)
  name = missed.cut(' ').0
  others = desk.app.book.plan(desk.session_in(1))[Int(name == "Lama")]
  expect not desk.press_at(missed, "m").contains("Strip")
  expect desk.plan("load", to_come_for: name) == [load, load]
  expect desk.app.book.plan(desk.session_in(1))[Int(name == "Lama")] == others
}

// Rules 2 and 6, on real bars. The coach sees only the floor that's shown after each key.
test "stripping and loading as the floor says gives each load, with the plates that the gym owns" (
  seed: u64,
) {
  set_time_limit(120s)
  var rng = random.new(seed), ends = List.filled(3, List<Grams>())
  members = [("Reem", "45"), ("Lama", "75"), ("Sara", "100")]
  owned = if rng.below(2) == 0 { usual_plates } else { one_pair_each }
  var desk = desk_for(members, plates: owned, bars_to_use: 2)
  for _ in 0..8 {
    plan = desk.app.book.plan(desk.session_in(1))
    bar = rng.below(plan.size)
    next = plan[bar].queue.first() else continue
    keys = [" ", " ", "m", "m", "s", "a", "b\r", "b{down}\r"][rng.below(8)]
    while desk.app.selected_bar() != bar { _ = desk.press(right) }
    if keys is " " | "m" and next.stack is some(stack) {
      follow(desk.press(""), edit ends[bar])
      expect ends[bar] == stack
      expect plates.can_build(ends.flat_map(end => end), desk.app.book.gym.pairs())
    }

    if keys.starts_with("b") and not desk.app.book.has_begun(desk.session_in(1)) { continue }
    screen = desk.press(keys)
    for at, edit end in ends {
      if screen.contains("Strip bar {at + 1}.") { end.clear() }
    }
  }
}
