// The Members screen, and the form that edits a member.
import ../book { Book, Session }
import ../cards
import ../sample { noura, sample_book, sara, squats, usual_plates, week_1 }
import ./desk { Desk, clear, desk_for, desk_with, dialog_rows, down, escape, save, up }

test "members are added, and a group or a lift keeps its first spelling" {
  var desk = desk_with(Book.new())
  _ = desk.press("3aNoura\rMorning\rSquat 60, Bench 37.5\r")
  screen = desk.press("aReem\r{clear}MORNING\rsquat 70\r")
  expect screen.contains("Squat 60, Bench 37.5") and screen.contains("Squat 70")
  expect desk.app.book.groups() == ["Morning"]
}

test "a missing comma between two lifts is refused" {
  var desk = desk_with(sample_book())
  who = each("aHind", "e")
  bests = each("Squat 40 Bench 30", "Squat ٤٠ Bench ٣٠")
  expect desk.press("3{who}\r\r{clear}{bests}\r").contains("comma")
  expect desk.app.form is not none and desk.app.book == sample_book()
}

test "a lift may have digits in a word, or be one that the book already has" {
  var book = sample_book()
  _ = book.save_session(none, Session { ..squats(3), lift: "Squat 2" })
  _ = book.save_member(sara, "Sara", "Morning", Map.of_pairs([("Box 45 Squat", 50_000)]))
  var desk = desk_with(book)
  (typed, lifts) = each(
    ("Squat 40, Bench 30", "Squat/Bench"),
    ("3s Pause Squat 40", "3s Pause Squat"),
    ("squat 2 40, Box 45 Squat 30", "Squat 2/Box 45 Squat"),
  )
  _ = desk.press("3aHind\r\r{typed}\r")
  hind = desk.app.selected_member() else panic("she wasn't saved")
  expect desk.app.form is none and desk.app.book.member(hind).bests.keys().join("/") == lifts
}

test "a member needs a name of her own" {
  var desk = desk_with(sample_book())
  expect desk.press("3a{save}").contains("can't be blank")
  expect desk.press(" noura{save}").contains("Another member has that name")
}

test "the selection follows a member to another group" {
  var desk = desk_with(sample_book())
  _ = desk.press("3{down}e\r{clear}Night{save}")
  expect desk.app.member_row == 3 and desk.press("e").contains("Squat 50")
}

test "removing a member asks first" {
  var desk = desk_with(sample_book())
  expect desk.press("3dn").contains("Noura")
  expect not desk.press("dy").contains("Noura")
}

test "a member's misses are shown, and her records keep her in the book" {
  var book = sample_book()
  book.record(week_1, 1, 1, :missed)
  var desk = desk_with(book)
  expect desk.press("3").contains("Squat 100 (now 95)")
  expect desk.press("{down}{down}{down}dy").contains("She has recorded sets")
  expect desk.app.book.members.has(sara) and not desk.press(down).contains("She has recorded")
}

test "a member keeps her best while she has a turn to come in a begun session" {
  var desk = desk_for([("Noura", "60"), ("Sara", "80")], "20", usual_plates, lift: "Squat")
  turn = desk.app.book.plan(3)[0].queue.find_where(turn => turn.set.member == noura)
    else panic("no turn")
  _ = desk.press("2{down.repeat(turn)}m")
  before = desk.app.book
  screen = desk.press("3{up}e\r\r{clear}Sqaut 60\r")
  expect screen.contains("week 1, day 1") and screen.contains("absent")
  expect desk.app.form is not none and desk.app.book == before
  hers = before.plan(3)[0].queue.filter(next => next.set.member == noura)
  expect hers.map(next => next.set.target) == [42_750, 42_750]

  expect desk.press("{escape}{down}e\r\r{clear}\r").contains("week 1, day 1")
  expect desk.app.book == before

  // The cursor is on her missed set.
  _ = desk.press("{escape}2{up.repeat(6)}a3{up}e\r\r{clear}Bench 30\r\r")
  expect desk.app.form is none and desk.app.book.member(noura).bests.keys() == ["Bench"]
  expect desk.app.book.plan(3)[0].done.map(record => record.turn.set.member)
    == [noura, noura, noura]
}

// Lama has missed set 1 of week 1 and made the others. Members is on the screen.
fn lama_with_a_cut() -> Desk {
  var desk = desk_for([("Lama", "40")])
  _ = desk.press("3e\r\r{clear}Squat 60, Bench 40\r2m  3")
  desk
}

// The lifts that the open form says would be removed.
fn lifts_warned_of(screen: Str) -> List<Text> {
  (_, some(rest)) =
    dialog_rows(screen).join(" ").cut_text("their cuts and rises would go: ") else return []
  rest.cut_text(" Only a comma").0.split_text(", ").map(lift => Text(lift))
}

test "a slip between two lifts is pointed out before it costs her the cut" {
  var desk = lama_with_a_cut()
  before = desk.app.book
  screen = desk.press("e\r\r{clear}Squat 65{each(";", "/", "؛")} Bench 40\r")
  expect lifts_warned_of(screen) == ["Squat", "Bench"] and desk.app.book == before
  expect desk.press("{clear}Squat 65, Bench 40\r").contains("Squat 65, Bench 40 (now 38)")
  expect desk.app.form is none and desk.plan("target", week: 2)[0] == "28.5"
}

test "a lift is removed by saving twice, and Esc keeps it" {
  var desk = lama_with_a_cut()
  before = desk.app.book
  for answer in [escape, each("\r", save)] {
    expect lifts_warned_of(desk.press("e\r\r{clear}Squat 65\r")) == ["Bench"]
    expect desk.app.book == before
    _ = desk.press(answer)
    expect desk.app.form is none
  }

  expect desk.app.book.member(1).bests.keys() == ["Squat"]
}

test "a refusal comes before the warning, which is then given afresh" {
  var desk = lama_with_a_cut()
  before = desk.app.book
  expect lifts_warned_of(desk.press("e\r\r{clear}Bench 40\r")) == ["Squat"]
  expect desk.press(" Row 30\r").contains("Is a comma missing")
  expect lifts_warned_of(desk.press("{clear}Bench 40\r")) == ["Squat"] and desk.app.book == before

  screen = desk.press("{escape}1{down}\r 3e\r\r{clear}Row 30\r{each("", "\r")}")
  expect screen.contains("a turn to come in week 2") and lifts_warned_of(screen) == []
}

const spellings = ["Squat", "Bench", "Row", "bench", "Bnech", "Squat 65Bench"]
const separators = [", ", "، ", "; ", "/", " ", ""]

// The coach types a spelling and a separator for each lift, changes the name, or just saves again.
type Retyping = lifts([u8; 6], u8) | name | nothing

test "whatever is typed, a lift goes only on the second save after it was named" (
  edits: [Retyping; 6],
) {
  set_time_limit(120s)
  var desk = lama_with_a_cut(), named = List<Text>()
  _ = desk.press("e\r\r")
  for retyping in edits {
    (before, was_typed) = (desk.app.book, desk.app.form?.fields)
    match retyping {
      :lifts(choices, count) => {
        _ = desk.press(clear)
        for at in 0..Int(count) % 4 {
          separator = if at == 0 { "" } else { separators[choices[at + 3] % separators.size] }
          _ = desk.press("{separator}{spellings[choices[at] % spellings.size]} 40")
        }
      }
      :name => _ = desk.press("\x1b[Z\x1b[Za\r\r")
      :nothing => {}
    }

    is_unchanged = desk.app.form?.fields == was_typed
    screen = desk.press(save)
    gone = before.member(1).bests.keys().filter(lift => desk.app.book.best(1, lift) is none)
    expect gone == if is_unchanged { named } else { [] }
    named = lifts_warned_of(screen)
    if desk.app.form is none { _ = desk.press("e\r\r") } else { expect desk.app.book == before }
  }
}

test "a new name and another lift keep her cut, and a renamed lift keeps her records" {
  var desk = desk_for([("Lama", "50")])
  screen = desk.press("m  3e{clear}Lamya\r\r{clear}bench 50, Row 30\r")
  expect desk.app.form is none and screen.contains("Bench 50 (now 47.5), Row 30")
  expect desk.plan("target: load", week: 2) == ["35.625: 35", "35.625: 35", "35.625: 35"]
  records = desk.printed(1)
  expect lifts_warned_of(desk.press("e\r\r{clear}Bench Press 50, Row 30\r")) == ["Bench"]
  _ = desk.press(save)
  expect cards.for_week(desk.app.book, 2).contains("Left out, with no best Bench: Lamya")
  expect records.size == 3 and desk.printed(1) == records
}
