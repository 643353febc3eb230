// What fits at 80 by 24: whole names, and all the plates that are set aside.
import unicode
import ../book { Book, Session }
import ../cards
import ../gym { Gym }
import ../notation
import ../sample { sample_book, sara, squats, week_1, with_best_lost }
import ../units { Grams, kg }
import ./desk { Desk, clear, desk_for, desk_with, down, right, row, save, single_spaced }

const nouras = [("Noura Al-Qahtani", "61"), ("Noura Al-Qasim", "97"), ("Noura Al-Otaibi", "113")]

fn three_nouras() -> Desk {
  plates = "25x2, 20x2, 15x2, 10x4, 5x4, 2.5x4, 1.25x2, 1x2, 0.5x2, 0.25x2"
  desk_for(nouras, "20", plates, "1x5@50, 1x5@65, 2x5@82.5")
}

test "members with like names are told apart in the plan" {
  var desk = three_nouras()
  screen = desk.press("1")
  expect row(screen, "Week").ends_with("Noura Al-Qahtani Noura Al-Qasim Noura Al-Otaibi")
  expect screen.contains("2x5@82.5%")
}

test "members with like names are told apart on the floor" {
  var desk = three_nouras()
  turns = desk.press("2").lines().filter(line => line.contains("[ ]"))
  for (name, _) in nouras { expect turns.any(line => line.contains(name)) }
}

type NameLength = Int where 2 <= it <= 24
type NameLengths = List<NameLength> where 1 <= it.size <= 8

// Names of one length differ only in their last character.
fn like_names(lengths: [NameLength], is_arabic: Bool) -> List<Text> {
  stem = if is_arabic { "نورة بنت عبدالله القحطانية" } else { "Noura Abdullah Al-Qahtani" }
  List.filled_by(lengths.size, at => "{unicode.first_graphemes(stem, lengths[at] - 1)}{at}")
}

test "every screen shows each member's whole name" (
  lengths: NameLengths,
  is_arabic: Bool,
  has_long_lift: Bool,
) {
  set_time_limit(120s)
  names = like_names(lengths, is_arabic)
  lift = if has_long_lift { "Romanian deadlift" } else { "Squat" }
  var book = Book.new()
  book.set_gym(sample_book().gym)
  for at, name in names {
    _ = book.save_member(none, name, "Morning", Map.of_pairs([
      (Text(lift), Grams(40_000 + 9000 * at)),
    ]))
  }

  id = book.save_session(none, Session { ..squats(1), lift, bars: 1 })
  var desk = desk_with(book)
  pages = List.filled_by(names.size, at => desk.press(if at == 0 { "" } else { right }))
  expect pages.all(page => page.contains("2x5@75%"))
  for name in names { expect pages.any(page => row(page, "Week").contains(name)) }

  roster = desk.press("3")
  for name in names { expect roster.contains(name) }

  _ = desk.press("2")
  for at, turn in book.plan(id)[0].queue.first_items(names.size) {
    rows = desk.press(if at == 0 { "" } else { down }).lines().filter(line => line.contains("[ ]"))
    expect rows.any(line => line.contains(book.member(turn.set.member).name))
  }
}

test "a member who has lost sets is named in full" {
  name = like_names([24], false)[0]
  var book = sample_book()
  book.record(week_1, 1, 1, :made)
  book = with_best_lost(book, sara)
  book.record(week_1, 0, 0, :made)
  _ = book.save_member(sara, name, "Morning", Map.of_pairs([("Squat", 100_000)]))
  var desk = desk_with(book)
  expect single_spaced(desk.press(each("1", "2"))).contains("without her: {name}")
}

test "Arabic names are kept apart in the table's heading" {
  var desk = desk_with(sample_book())
  screen = desk.press("3e{clear}نورة{save}{down}e{clear}ريم{save}1")
  expect row(screen, "Week").ends_with("نورةǀ ريمǀ Lama Sara")
}

test "the floor shows all that the card sets aside" {
  var desk = three_nouras()
  screen = desk.press("2")
  (_, some(kit)) =
    row(cards.for_week(desk.app.book, 1), "Set aside").cut_text(": ") else panic("no kit")
  for kind in kit.split_text(", ") { expect screen.contains(" {kind}") }
}

type Kinds = Int where 1 <= it <= 12

test "the floor shows each kind of plate that's set aside, with its count" (
  kinds: Kinds,
  extra_grams: [u8; 12],
) {
  set_time_limit(120s)
  var gym = Gym { bars: [20_000] }
  for at in 0..kinds { gym.plates[1000 + 2000 * at + Int(extra_grams[at])] = 2 }

  // Her target is over all that the gym has, so her set takes every plate.
  var desk =
    desk_for([("Noura", "900")], "20", notation.write_plates(gym.plates), "1x5@75", weeks: 1)
  screen = desk.press("2")
  for plate, _ in gym.plates { expect screen.contains(" {kg(plate)} x 2") }
}
