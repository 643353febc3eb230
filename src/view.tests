// A Session runs the view with no terminal.
import random
import ./book { Book, Session }
import ./gym { Gym }
import ./sample {
  lama, noura, read_plan, reem, sample_book, sara, squats, usual_plates, week_1, week_2,
  with_best_lost,
}
import ./station { Outcome, Record }

type Desk { app: App, session: ui.Session = ui.Session.new((80, 24)) }

fn desk_with(take book: Book) -> Desk { Desk { app: App.new(book) } }

// Types the keys, and returns the text on the screen.
fn Desk.press(edit self, keys: Str) -> Text {
  @session.send_keys(keys, uses_alt: false)
  @session.render((edit provider) => with ui.View = edit provider { show(edit @app) }).text()
}

const clear = "\x15"
const save = "\x13"
const up = "\x1b[A"
const down = "\x1b[B"
const right = "\x1b[C"
const left = "\x1b[D"
const escape = "\x1b"

test "the gym's equipment is entered and shown" {
  var desk = desk_with(Book.new())
  expect desk.press("4").contains("Press e to enter")
  screen = desk.press("e20, 15\r5x3, 20x4\r")
  expect screen.contains("Bars: 20 kg, 15 kg") and screen.contains("20 kg x 4")
  expect screen.contains("the odd one isn't used")
}

test "a mistake keeps the form open at that field, and changes nothing" {
  var desk = desk_with(Book.new())
  expect desk.press("4eheavy\r20x4\r").contains(`"heavy" isn't a weight`)
  expect desk.app.book == Book.new()
  expect desk.press("{clear}20{save}").contains("Bars: 20 kg")
}

test "Esc drops what was typed" {
  var desk = desk_with(sample_book())
  _ = desk.press("4e{clear}7q{escape}")
  expect desk.app.book == sample_book() and desk.app.form is none and not desk.session.has_quit()
}

test "the coach sets her rule" {
  var desk = desk_with(Book.new())
  expect desk.press("4r{clear}100{save}").contains("under 100%")
  expect desk.press("{clear}7.5\r{clear}week{save}").contains("Type set or session.")
  expect desk.press("{clear}Session{save}").contains("by 7.5%, from the next session")
}

test "the coach sets the rise, and the extra reps that earn it" {
  var desk = desk_with(Book.new())
  expect row(desk.press("4"), "2 extra reps").contains("Making all her sets")
    and desk.press("").contains("2.5%")
  expect desk.press("r\r\r{clear}{each("20.1", "-1", "2.55", "")}{save}").contains("from 0 to 20")
  expect desk.press("{clear}٢٠\r{clear}{each("100", "-1", "1.5", "")}\r").contains("from 0 to 99")
  expect desk.app.book == Book.new()
  _ = desk.press("{clear}99\r")
  expect desk.app.book.rule == Rule { rise: 200, extra_reps: 99 }
  expect desk.press("r\r\r{clear}0%\r{clear}0\r").contains("Rises are off.")
  expect desk.app.book.rule == Rule { rise: 0, extra_reps: 0 }
}

test "members are added, and a group or a lift keeps its first spelling" {
  var desk = desk_with(Book.new())
  _ = desk.press("3aNoura\rMorning\rSquat 60, Bench 37.5\r")
  screen = desk.press("aReem\r{clear}MORNING\rsquat 70\r")
  expect screen.contains("Squat 60, Bench 37.5") and screen.contains("Squat 70")
  expect desk.app.book.groups() == ["Morning"]
}

test "a missing comma between two lifts is refused" {
  var desk = desk_with(sample_book())
  who = each("aHind", "e")
  bests = each("Squat 40 Bench 30", "Squat ٤٠ Bench ٣٠")
  expect desk.press("3{who}\r\r{clear}{bests}\r").contains("comma")
  expect desk.app.form is not none and desk.app.book == sample_book()
}

test "a lift may have digits in a word, or be one that the book already has" {
  var book = sample_book()
  _ = book.save_session(none, Session { ..squats(3), lift: "Squat 2" })
  _ = book.save_member(sara, "Sara", "Morning", Map.of_pairs([("Box 45 Squat", 50_000)]))
  var desk = desk_with(book)
  (typed, lifts) = each(
    ("Squat 40, Bench 30", "Squat/Bench"),
    ("3s Pause Squat 40", "3s Pause Squat"),
    ("squat 2 40, Box 45 Squat 30", "Squat 2/Box 45 Squat"),
  )
  _ = desk.press("3aHind\r\r{typed}\r")
  hind = desk.app.selected_member() else panic("she wasn't saved")
  expect desk.app.form is none and desk.app.book.member(hind).bests.keys().join("/") == lifts
}

test "a member needs a name of her own" {
  var desk = desk_with(sample_book())
  expect desk.press("3a{save}").contains("can't be blank")
  expect desk.press(" noura{save}").contains("Another member has that name")
}

test "the selection follows a member to another group" {
  var desk = desk_with(sample_book())
  _ = desk.press("3{down}e\r{clear}Night{save}")
  expect desk.app.member_row == 3 and desk.press("e").contains("Squat 50")
}

test "removing a member asks first" {
  var desk = desk_with(sample_book())
  expect desk.press("3dn").contains("Noura")
  expect not desk.press("dy").contains("Noura")
}

test "a member's misses are shown, and her records keep her in the book" {
  var book = sample_book()
  book.record(week_1, 1, 1, :missed)
  var desk = desk_with(book)
  expect desk.press("3").contains("Squat 100 (now 95)")
  expect desk.press("{down}{down}{down}dy").contains("She has recorded sets")
  expect desk.app.book.members.has(sara) and not desk.press(down).contains("She has recorded")
}

fn single_spaced(text: Str) -> Text { text.words().list().join(" ") }

// The words of the first line that has this text.
fn row(screen: Str, text: Str) -> Text {
  single_spaced(
    screen.lines().first_where(line => line.contains(text)) else panic("no {text} in {screen}")
  )
}

test "the table has each member's heaviest load, and a copy goes to the next week" {
  var desk = desk_with(sample_book())
  expect row(desk.press(""), "Week") == "Week Day Lift Sets Done Noura Reem Lama Sara"
  expect row(desk.press(""), "2x5@75%") == "1 1 Squat 2x5@75% 0/8 30 37.5 60 75"
  screen = desk.press("{down}c\r\r\r\r{clear}1x3@80\r\r")
  expect row(screen, "1x3@80%") == "3 1 Squat 1x3@80% 0/4 30 40 62.5 80"
}

test "the table follows a change to the plates" {
  var desk = desk_with(sample_book())
  _ = desk.press("")
  expect row(desk.press("4e\r{clear}10x4\r1"), "2x5@75%").ends_with("15 35 40 40")
}

test "a session is checked, and says who has no best in its lift" {
  var desk = desk_with(sample_book())
  expect desk.press("e\r\r{clear}8{save}").contains("from 1 to 7")
  expect desk.press("{clear}2\r{clear}Bench{save}").contains("with no best Bench: Noura")
}

test "each group has a table of its own" {
  var desk = desk_with(sample_book())
  expect desk.press("a{clear}Evening{save}").contains("Nobody is in Evening")
  expect desk.press("g").contains("Noura") and desk.press("g").contains("Evening")
  expect desk.press("dy").contains("Noura")
  expect desk.press("dydy").contains("Press a to plan a session")
}

test "a session that has begun isn't edited or removed" {
  var book = sample_book()
  book.record(week_1, 1, 1, :missed)
  var desk = desk_with(book)
  expect desk.press(each("e", "dy")).contains("has recorded sets") and desk.app.book == book
  expect row(desk.press(""), "1/8").ends_with("75!")
}

test "members who don't fit are reached with the arrows" {
  var desk = desk_with(sample_book())
  for number in 1..=4 { _ = desk.press("3aExtra {number}\r\rSquat 50\r") }
  expect not desk.press("1").contains("Extra 4")
  expect desk.press(right.repeat(9)).contains("Extra 4")
}

test "the floor shows whose turn it is, and what to change" {
  var desk = desk_with(sample_book())
  screen = desk.press("\r{right} ")
  expect row(screen, "Next").starts_with("Next: 75 kg for 5 reps")
    and row(screen, "Next").ends_with("Sara")
  expect screen.contains("Each end: add 5, 2.5") and row(screen, "2.5 5") == "2.5 5 20 20 5 2.5"
  expect row(screen, "made") == "made 1 5 60 60 - 20 Lama"
}

test "a miss lowers the table's later weeks, until it's taken back" {
  var desk = desk_with(sample_book())
  expect desk.press("2{right} m").contains("Down 5% from the next set: Sara")
  expect row(desk.press("1"), "0/8").ends_with("60 70")
  expect row(desk.press("2uu1"), "0/8").ends_with("60 75")
}

test "a set is recorded only once, and a finished bar says so" {
  var desk = desk_with(sample_book())
  expect desk.press("2u").contains("Nothing is recorded")
  expect desk.press("  s ").contains("All done")
  finished = desk.app.book
  expect desk.press(each(" ", "r", "m", "s")).contains("recorded already")
    and desk.app.book == finished
}

test "an absent member's turns are skipped, and the changes allow for that" {
  var desk = desk_with(sample_book())
  screen = desk.press("2{right}a")
  expect screen.count("skipped ") == 2 and screen.contains("Each end: add 20, 5, 2.5")
}

test "it's the selected member who is marked absent, and the table shows no load for her" {
  var desk = desk_with(sample_book())
  _ = desk.press("2{right}{down}a")
  expect desk.app.book.plan(week_1)[1].done.map(record => record.turn.set.member) == [sara, sara]
  expect row(desk.press("1"), "2/8").ends_with("60 -")
}

test "the floor says to take the outermost plate off first, and only then to add" {
  var desk = desk_with(sample_book())
  expect desk.press("2 ").contains("Each end: remove 1.25, 10, then add 5, 2.5")
}

test "a turn that's taken early is loaded from what's on the bar" {
  var desk = desk_with(sample_book())

  // Lama has made 60 kg, and takes her second set before Sara's first.
  expect desk.press("2{right} {down}").contains("Leave the bar as it is.")

  // Sara has made 75 kg, and goes again before Lama. Adding to that would make it 90.
  expect desk.press("{up} {down}").contains("Leave the bar as it is.")
}

test "undo says which record it's about, and changes nothing until it's answered" {
  var desk = desk_with(sample_book())
  _ = desk.press("2{right}m")
  before = desk.app.book
  expect desk.press("u").contains("Set 1, missed: 60 kg for 5 reps at 75%, by Lama")
  expect desk.press(escape).contains("Next: 75 kg") and desk.app.book == before
  outcome = each(Outcome.all)
  _ = desk.press("u{key_for(outcome)}")
  expect desk.app.book.plan(week_1)[1].done.map(record => record.outcome) == [outcome]
}

test "correcting an earlier record doesn't change what's on the bar" {
  var desk = desk_with(sample_book())

  // Lama's 60 kg is recorded as missed by mistake, and is corrected after Sara has made 75 kg.
  screen = desk.press("2{right}m {up}{up}u ")
  var end: List<Grams> = [20_000, 5000, 2500]
  follow(screen, edit end)
  expect end == desk.app.book.plan(week_1)[1].queue[0].stack
}

test "a corrected record keeps the weight that was lifted" {
  var book = sample_book()
  book.record(week_1, 1, 1, :made)
  _ = book.save_member(sara, "Sara", "Morning", Map.of_pairs([("Squat", 80_000)]))
  var desk = desk_with(book)
  expect row(desk.press("2{right}um"), "missed ").starts_with("missed 1 5 75 75")
}

test "a bar that everyone has left doesn't hide the other bars" {
  var book = sample_book()
  book.record(week_1, 1, 0, :made)
  for member in [noura, reem] { book.remove_member(member) }
  var desk = desk_with(book)
  expect desk.press("2{right}").contains("Next: 75 kg")
  expect desk.press(right).contains("Nobody is left at this bar.")
}

// Each member is her name and her best in the lift. The weeks are alike, and the floor shows
// week 1.
fn desk_for(
  members: [(Str, Str)],
  bars: Str = "20, 15, 10",
  plates: Str = "10x20, 5x20, 2.5x20, 1.25x20",
  sets: Str = "3x5@75",
  bars_to_use: Int = 1,
  lift: Str = "Bench",
  weeks: Int = 2,
) -> Desk {
  var desk = desk_with(Book.new())
  _ = desk.press("e{bars}\r{plates}\r3")
  for (name, best) in members { _ = desk.press("a{name}\r{clear}Morning\r{lift} {best}\r") }
  _ = desk.press("1a\r\r\r{clear}{lift}\r{sets}\r{clear}{bars_to_use}\r")
  _ = desk.press("{"c{save}".repeat(weeks - 1)}{up.repeat(weeks - 1)}2")
  desk
}

test "the floor says that a bar was changed, and draws each set on its own bar" {
  var desk = desk_for([("Noura", "60")], "15", usual_plates)
  screen = desk.press("2 4e{clear}20{save}2")
  expect screen.contains("The 15 kg bar is now a 20 kg bar.") and screen.contains("═ 20 kg ═")
  expect screen.contains("Each end: remove 5, then add 2.5")
  expect row(screen, "made") == "made 1 5 45 45 - 10, 5 Noura"
  expect desk.press(up).contains("═ 15 kg ═")
  afresh = desk.press("uu")
  expect afresh.contains("Each end: add 10, 2.5") and not afresh.contains("15 kg")
}

test "the floor says that a bar is gone" {
  var desk = desk_for([("Noura", "60"), ("Sara", "80")], "20, 15", usual_plates, bars_to_use: 2)
  screen = desk.press("2 4e{clear}20{save}2")
  expect screen.contains("Bar 1: gone") and screen.contains("The 15 kg bar is gone")
  expect screen.contains("Next: no bar") and screen.contains("until the gym has one free")
}

test "a member keeps her best while she has a turn to come in a begun session" {
  var desk = desk_for([("Noura", "60"), ("Sara", "80")], "20", usual_plates, lift: "Squat")
  turn = desk.app.book.plan(3)[0].queue.find_where(turn => turn.set.member == noura)
    else panic("no turn")
  _ = desk.press("2{down.repeat(turn)}m")
  before = desk.app.book
  screen = desk.press("3{up}e\r\r{clear}Sqaut 60\r")
  expect screen.contains("week 1, day 1") and screen.contains("absent")
  expect desk.app.form is not none and desk.app.book == before
  hers = before.plan(3)[0].queue.filter(next => next.set.member == noura)
  expect hers.map(next => next.set.target) == [42_750, 42_750]

  expect desk.press("{escape}{down}e\r\r{clear}\r").contains("week 1, day 1")
  expect desk.app.book == before

  // The cursor is on her missed set.
  _ = desk.press("{escape}2{up.repeat(6)}a3{up}e\r\r{clear}Bench 30\r\r")
  expect desk.app.form is none and desk.app.book.member(noura).bests.keys() == ["Bench"]
  expect desk.app.book.plan(3)[0].done.map(record => record.turn.set.member)
    == [noura, noura, noura]
}

test "a record isn't taken back while its member has no best in that lift" {
  var desk = desk_for([("Noura", "70")], "20", usual_plates, lift: "Squat")
  _ = desk.press("2a3e\r\r{clear}Bench 30\r\r")
  before = desk.app.book
  expect desk.press("2uu").contains("She has no best Squat") and desk.app.book == before
  expect before.plan(2)[0].done.size == 3
  expect desk.press("3e\r\r{clear}Squat 70\r\r2uu").contains("Next: 52.5 kg")
  expect desk.app.book.plan(2)[0].done.size == 2
}

const nouras = [("Noura Al-Qahtani", "61"), ("Noura Al-Qasim", "97"), ("Noura Al-Otaibi", "113")]

fn three_nouras() -> Desk {
  plates = "25x2, 20x2, 15x2, 10x4, 5x4, 2.5x4, 1.25x2, 1x2, 0.5x2, 0.25x2"
  desk_for(nouras, "20", plates, "1x5@50, 1x5@65, 2x5@82.5")
}

test "members with like names are told apart in the plan" {
  var desk = three_nouras()
  screen = desk.press("1")
  expect row(screen, "Week").ends_with("Noura Al-Qahtani Noura Al-Qasim Noura Al-Otaibi")
  expect screen.contains("2x5@82.5%")
}

test "members with like names are told apart on the floor" {
  var desk = three_nouras()
  turns = desk.press("2").lines().filter(line => line.contains("[ ]"))
  for (name, _) in nouras { expect turns.any(line => line.contains(name)) }
}

test "the floor shows all that the card sets aside" {
  var desk = three_nouras()
  screen = desk.press("2")
  (_, some(kit)) =
    row(cards.for_week(desk.app.book, 1), "Set aside").cut_text(": ") else panic("no kit")
  for kind in kit.split_text(", ") { expect screen.contains(" {kind}") }
}

type NameLength = Int where 2 <= it <= 24
type NameLengths = List<NameLength> where 1 <= it.size <= 8

// Names of one length differ only in their last character.
fn like_names(lengths: [NameLength], is_arabic: Bool) -> List<Text> {
  stem = if is_arabic { "نورة بنت عبدالله القحطانية" } else { "Noura Abdullah Al-Qahtani" }
  List.filled_by(lengths.size, at => "{unicode.first_graphemes(stem, lengths[at] - 1)}{at}")
}

test "every screen shows each member's whole name" (
  lengths: NameLengths,
  is_arabic: Bool,
  has_long_lift: Bool,
) {
  set_time_limit(120s)
  names = like_names(lengths, is_arabic)
  lift = if has_long_lift { "Romanian deadlift" } else { "Squat" }
  var book = Book.new()
  book.set_gym(sample_book().gym)
  for at, name in names {
    _ = book.save_member(none, name, "Morning", Map.of_pairs([
      (Text(lift), Grams(40_000 + 9000 * at)),
    ]))
  }

  id = book.save_session(none, Session { ..squats(1), lift, bars: 1 })
  var desk = desk_with(book)
  pages = List.filled_by(names.size, at => desk.press(if at == 0 { "" } else { right }))
  expect pages.all(page => page.contains("2x5@75%"))
  for name in names { expect pages.any(page => row(page, "Week").contains(name)) }

  roster = desk.press("3")
  for name in names { expect roster.contains(name) }

  _ = desk.press("2")
  for at, turn in book.plan(id)[0].queue.first_items(names.size) {
    rows = desk.press(if at == 0 { "" } else { down }).lines().filter(line => line.contains("[ ]"))
    expect rows.any(line => line.contains(book.member(turn.set.member).name))
  }
}

test "a member who has lost sets is named in full" {
  name = like_names([24], false)[0]
  var book = sample_book()
  book.record(week_1, 1, 1, :made)
  book = with_best_lost(book, sara)
  book.record(week_1, 0, 0, :made)
  _ = book.save_member(sara, name, "Morning", Map.of_pairs([("Squat", 100_000)]))
  var desk = desk_with(book)
  expect single_spaced(desk.press(each("1", "2"))).contains("without her: {name}")
}

type Kinds = Int where 1 <= it <= 12

test "the floor shows each kind of plate that's set aside, with its count" (
  kinds: Kinds,
  extra_grams: [u8; 12],
) {
  set_time_limit(120s)
  var gym = Gym { bars: [20_000] }
  for at in 0..kinds { gym.plates[1000 + 2000 * at + Int(extra_grams[at])] = 2 }

  // Her target is over all that the gym has, so her set takes every plate.
  var desk =
    desk_for([("Noura", "900")], "20", notation.write_plates(gym.plates), "1x5@75", weeks: 1)
  screen = desk.press("2")
  for plate, _ in gym.plates { expect screen.contains(" {kg(plate)} x 2") }
}

test "the program reopens at the session that's due" {
  var desk = desk_with(sample_book())
  _ = desk.press("2    ")
  expect App.new(desk.app.book).session == week_1
  _ = desk.press("{right}    ")
  expect App.new(desk.app.book).session == week_2
}

test "Arabic names are kept apart in the table's heading" {
  var desk = desk_with(sample_book())
  screen = desk.press("3e{clear}نورة{save}{down}e{clear}ريم{save}1")
  expect row(screen, "Week").ends_with("نورةǀ ريمǀ Lama Sara")
}

// The app keeps the plans that it has drawn, and saves only when it knows of a change.
test "every kind of change is saved, and shows in plans that were drawn before it" {
  var book = sample_book()
  book.record(week_1, 1, 1, :missed)
  var desk = desk_with(book)
  _ = desk.press("")
  keys = each(
    "2 ",
    "2m",
    "2r7\r",
    "2{right}ur3\r",
    "2s",
    "2a",
    "2b\r",
    "2{right}uu",
    "2{right}u ",
    "3dy",
    "3e\r\r{clear}Squat 45\r",
    "4e\r{clear}10x4\r",
    "4r{clear}10{save}",
    "{down}e\r\r\r\r{clear}1x1@90{save}",
    "{down}dy",
  )
  _ = desk.press(keys)
  expect desk.app.book != book and desk.app.has_unsaved_changes
  for id in desk.app.book.timetable() { expect desk.app.plan(id).value == desk.app.book.plan(id) }
}

test "a key records the turn that's selected" {
  var desk = desk_with(sample_book())
  outcome = each(Outcome.all)
  _ = desk.press("2{right} {down}")
  selected = desk.app.book.plan(week_1)[1].queue[1]
  _ = desk.press(key_for(outcome))
  expect desk.app.book.plan(week_1)[1].done[1] == Record { turn: selected, outcome }
}

test "undo takes back the record that's selected, and not the latest" {
  var desk = desk_with(sample_book())
  _ = desk.press("2{right}m s")
  before = desk.app.book.plan(week_1)[1].done
  _ = desk.press("{up}{up}uu")
  expect desk.app.book.plan(week_1)[1].done == [before[0], before[2]]
}

type Fate = stays | removed | loses_her_best
type BarCount = Int where 1 <= it <= 4

// Week 1 begins at up to four bars, and then some of its lifters leave.
fn after_departures(bars: BarCount, first_bar: u8, fates: [Fate; 4]) -> Book {
  var book = sample_book()
  book.set_gym(Gym { ..book.gym, bars: [20_000, 20_000, 15_000, 15_000] })
  _ = book.save_session(week_1, Session { ..squats(1), bars })
  book.record(week_1, Int(first_bar) % bars, 0, :made)
  for at, member in [noura, reem, lama, sara] {
    match fates[at] {
      :stays => {}
      :removed => book.remove_member(member) catch :member_lifted {}
      :loses_her_best => book = with_best_lost(book, member)
    }
  }

  book
}

test "whoever has left, the floor's keys reach every turn and every record" (
  bars: BarCount,
  first_bar: u8,
  fates: [Fate; 4],
  goes_left: Bool,
) {
  var desk = desk_with(after_departures(bars, first_bar, fates))
  desk.app.select_session(week_1)  // If nobody has a turn left, it opens at week 2.
  arrow = if goes_left { left } else { right }
  _ = desk.press("2" + "{" ".repeat(8)}{arrow}".repeat(bars))
  expect desk.app.book.plan(week_1).all(station => station.queue.is_empty())

  // Her record can be taken back only once she has a best again.
  for row, member in desk.app.book.roster() {
    if desk.app.book.best(member, "Squat") is none {
      _ = desk.press("3{up.repeat(4)}{down.repeat(row)}e\r\r{clear}Squat 60\r\r2")
    }
  }

  _ = desk.press("{"uu".repeat(8)}{arrow}".repeat(bars))
  expect not desk.app.book.has_begun(week_1)
}

// The coach has some turn taken, and may then correct a record from made to missed, or back.
type Attempt { turn: u8, outcome: Outcome, corrected: u8? }

fn plates_in(list: Str) -> List<Grams> {
  list.split(',').map(plate => units.parse_kg(plate) else panic("that's no plate"))
}

// Does what the screen says to one end of a real bar.
fn follow(screen: Str, edit end: List<Grams>) {
  if screen.contains("Leave the bar as it is.") { return }
  for step in row(screen, "Each end: ").trim_prefix("Each end: ").split_text(", then ") {
    match step.cut(' ') {
      ("remove", some(list)) => for plate in plates_in(list) { expect end.pop() == plate }
      ("add", some(list)) => end.append(plates_in(list))
      else => panic("nobody can follow {step}")
    }
  }
}

fn Desk.select_line(edit self, line: Int) -> Text { @press(up.repeat(12) + down.repeat(line)) }

fn Desk.station(self) -> Station { @app.book.plan(week_1)[0] }

// Rules 3, 4 and 6.
test "doing what the floor says puts the chosen turn's plates on the bar" (
  attempts: [Attempt; 12],
) {
  set_time_limit(120s)
  var book = sample_book()
  blocks = notation.read_blocks("1x5@60, 2x5@75")
  _ = book.save_session(week_1, Session { ..squats(1), blocks, bars: 1 })
  var desk = desk_with(book), end = List<Grams>()
  _ = desk.press("2")
  for attempt in attempts {
    Station { done, queue, .. } = desk.station()
    at = Int(attempt.turn) % queue.size
    screen = desk.select_line(done.size + at)
    if attempt.outcome is not :skipped and queue[at].stack is some(stack) {
      follow(screen, edit end)
      expect end == stack
    }

    _ = desk.press(key_for(attempt.outcome))
    if attempt.corrected is some(choice) { desk.correct(Int(choice) % (done.size + 1)) }
  }
}

fn Desk.correct(edit self, line: Int) {
  was = @station().done[line]
  if was.outcome is :skipped { return }
  outcome: Outcome = if was.outcome is :made { :missed } else { :made }
  _ = @select_line(line)
  _ = @press("u{key_for(outcome)}")
  expect @station().done.has(Record { turn: was.turn, outcome })
}

table key_for(outcome: Outcome) -> Str {
  :made    => " "
  :missed  => "m"
  :skipped => "s"
}

type Choices = List<u8> where it.size <= 40

test "no keys break the view, or leave a book that can't be opened" (
  choices: Choices,
  columns: u8,
  rows: u8,
) {
  var desk = Desk {
    app: App.new(sample_book()),
    session: ui.Session.new((Int(columns), Int(rows) / 4)),
  }

  for choice in choices {
    _ = desk.press("")
    events = desk.session.active_events()
    desk.session.send_event(events[choice % events.size])
  }

  _ = desk.press("")
  expect desk.app.book.has_valid_ids()
  expect desk.app.book == sample_book() or desk.app.has_unsaved_changes
  for id in desk.app.book.timetable() { expect desk.app.plan(id).value == desk.app.book.plan(id) }
}

// Noura squats 70, and has these sets in weeks 1 to 3.
fn noura_alone() -> Desk {
  desk_for([("Noura", "70")], "20", usual_plates, "2x5@75, 1x5+@85", lift: "Squat", weeks: 3)
}

fn Desk.session_in(self, week: Int) -> Int { @app.book.timetable()[week - 1] }

// What the book has planned for that week. `read_plan` says what the other arguments do.
fn Desk.plan(
  self,
  pattern: Str = "lifter set at load mark",
  week: Int = 1,
  bar: Size? = none,
  to_come_for: Str? = none,
) -> List<Text> {
  read_plan(@app.book, @session_in(week), pattern, bar, to_come_for)
}

// What's printed on that bar's card in week 1, below its headings, with single spaces.
fn Desk.printed(self, bar: Size) -> List<Text> {
  card = cards.for_week(@app.book, 1).split_text("Lifter\n")[bar].cut_text("\n\n").0
  card.lines().map(line => single_spaced(line))
}

const at_70: List<Text> = ["52.5: 52.5", "52.5: 52.5", "59.5: 57.5"]

test "an open set is shown with its plus, and is loaded like any other" {
  var desk = noura_alone()
  expect desk.plan("target: load", week: each(1, 2, 3)) == at_70
  expect desk.press("  ").contains("Next: 57.5 kg for 5+ reps at 85%")
  expect row(desk.press(""), "59.5").starts_with("[ ] 3 5+ 59.5 57.5")
  expect desk.printed(1)[2].starts_with("[ ] 3 5+ 59.5 57.5")
  expect desk.press("1").contains("2x5@75%, 1x5+@85%")
}

test "Space asks for the reps of an open set, and r for those of any" {
  var desk = noura_alone()
  expect desk.press("r3\r").contains("Down 5% from the next set: Noura")
  expect row(desk.press(""), "3/5").starts_with("missed 1 3/5 52.5 52.5")
  expect desk.press(" {each(" ", "r")}").contains("How many reps")
  screen = desk.press("{each("8", "٨")}\r")
  expect screen.contains("Recorded as made: 55 kg for 8/5+ reps")
  expect row(screen, "56.525").starts_with("made 3 8/5+")
  expect desk.printed(1)[2].starts_with("made 3 8/5+ 56.525")
}

test "reps that aren't from 0 to 999 are refused, and Esc records nothing" {
  var desk = noura_alone()
  _ = desk.press(each("  r", "   ", " ur", "   9\ru "))
  before = desk.app.book
  expect desk.press("{each("-1", "2.5", "1000", "", "+3")}\r")
    .contains("a whole number from 0 to 999")
  screen = desk.press("{clear}8{escape}")
  expect not screen.contains("How many reps") and screen.contains("Set aside")
  expect desk.app.book == before
}

test "no reps is a miss, and m and s record no count" {
  var desk = noura_alone()
  (keys, shown) = each((" 0\r", "missed 3 0/5+"), ("m", "missed 3 5+"), ("s", "skipped 3 5+"))
  _ = desk.press("  {keys}")
  expect desk.printed(1)[2].starts_with("{shown} 59.5")
}

test "the same keys correct a record" {
  var desk = noura_alone()
  expect desk.press("   6\ru").contains("Set 3, made: 57.5 kg for 6/5+ reps")
  (keys, shown) = each(
    (" 9\r", "made 3 9/5+"),
    ("r4\r", "missed 3 4/5+"),
    ("m", "missed 3 5+"),
    ("s", "skipped 3 5+"),
  )
  _ = desk.press(keys)
  expect desk.printed(1)[2].starts_with("{shown} 59.5")
  _ = desk.press("{up}{up}ur7\r")
  expect desk.printed(1)[0].starts_with("made 1 7/5 52.5")
  _ = desk.press("{up}{up}u ")
  expect desk.printed(1)[0].starts_with("made 1 5 52.5")
}

test "the floor lists all of its keys at 80 columns" {
  var desk = desk_with(sample_book())
  keys = row(desk.press("2"), "absent")
  expect row(desk.press(""), "Bar 1").starts_with("←→")
  expect keys.contains("r reps") and keys.contains("b bar") and keys.ends_with("q quit")
}

const at_71_75: List<Text> = ["53.812: 52.5", "53.812: 52.5", "60.987: 60"]
const at_70_916: List<Text> = ["53.187: 52.5", "53.187: 52.5", "60.278: 60"]
const at_68_162: List<Text> = ["51.121: 50", "51.121: 50", "57.937: 57.5"]

fn Desk.open_week(edit self, week: Int) { _ = @press("1{up}{up}{down.repeat(week - 1)}\r") }

// She has made week 1, with 8 reps in its open set.
fn after_a_rise() -> Desk {
  var desk = noura_alone()
  _ = desk.press("   8\r")
  desk
}

test "beating an open set raises her later weeks" {
  var desk = after_a_rise()
  expect desk.printed(1)[2].starts_with("made 3 8/5+ 59.5")
  expect desk.plan("target: load", week: 1) == at_70
    and desk.plan("target: load", week: each(2, 3)) == at_71_75
  expect desk.press("3").contains("Squat 70 (now 71.75)")
  expect row(desk.press("1"), "0/3").ends_with("60")
}

test "a rise stops at the estimate, and needs the extra reps and every set" {
  var desk = noura_alone()
  (keys, expected) = each(("   7\r", at_70_916), ("   6\r", at_70), ("s  10\r", at_70))
  _ = desk.press(keys)
  expect desk.plan("target: load", week: 2) == expected
}

test "a rise waits for her last set" {
  var desk = noura_alone()
  _ = desk.press("{down}{down} 8\r ")
  expect desk.plan("target: load", week: 2) == at_70
  _ = desk.press(" ")
  expect desk.plan("target: load", week: 2) == at_71_75
}

// She has had a cut in week 1, and a rise in week 2.
fn after_a_comeback() -> Desk {
  var desk = noura_alone()
  _ = desk.press("r3\r  10\r")
  expect desk.press("3").contains("(now 66.5)")
  expect desk.plan("target: load", week: 2) == ["49.875: 47.5", "49.875: 47.5", "56.525: 55"]
  desk.open_week(2)
  _ = desk.press("   7\r")
  desk
}

test "a rise wins back a cut, though her estimate is under her entered best" {
  var desk = after_a_comeback()
  expect desk.plan("target: load", week: 3) == at_68_162
    and desk.press("3").contains("(now 68.162)")
}

test "a cut that's recorded late applies before a later week's rise" {
  var desk = noura_alone()
  desk.open_week(2)
  _ = desk.press("   7\r")
  expect desk.plan("target: load", week: 1) == at_70
    and desk.plan("target: load", week: 3) == at_70_916
  desk.open_week(1)
  _ = desk.press("m")
  expect desk.plan("target: load", week: 2) == at_70
    and desk.plan("target: load", week: 3) == at_68_162
}

test "a rise keeps its rule until one of its records changes" {
  var desk = after_a_rise()
  desk.open_week(2)
  _ = desk.press(" 4r\r\r{clear}5{save}")
  desk.open_week(1)
  expect desk.plan("target: load", week: 2) == at_71_75
  _ = desk.press("u 8\r{up}ur5\r")  // These leave the records as they were.
  expect desk.plan("target: load", week: 2) == at_71_75
  _ = desk.press("u 9\r")
  expect desk.plan("target: load", week: 2) == ["53.812: 52.5", "55.125: 55", "62.475: 60"]
  _ = desk.press("ur4\r")
  expect desk.plan("target: load", week: 2) == ["53.812: 52.5", "49.875: 47.5", "56.525: 55"]
  _ = desk.press("uu")
  expect desk.plan("target: load", week: 2) == ["53.812: 52.5", "52.5: 52.5", "59.5: 57.5"]
}

// She has had a rise in week 1, and has made 12 reps in a light week 2.
fn after_a_light_week() -> Desk {
  var desk = after_a_rise()
  _ = desk.press("1{down}e\r\r\r\r{clear}1x5+@50{save}")
  expect desk.plan("target: load", week: 2) == ["35.875: 35"]
  _ = desk.press("2 12\r")
  desk
}

test "a light week leaves her working best, and a new best clears her rises" {
  var desk = after_a_light_week()
  expect desk.plan("target: load", week: 3) == at_71_75
  expect not desk.press("3e\r\r{clear}Squat 72.5\r").contains("now")
  expect desk.plan("target: load", week: 3) == ["54.375: 52.5", "54.375: 52.5", "61.625: 60"]
}

test "the floor says when she earns a rise, and what it leaves" {
  var desk = noura_alone()
  expect not desk.press("{down}{down} 8\r ").contains("Rise")
  expect desk.press(" ").contains("Rise earned, leaving a working best of 71.75 kg: Noura")
  expect not desk.press("u ").contains("Rise")
  expect desk.press("{up}{up}u 7\r").contains("Rise earned, leaving a working best of 70.916 kg")
  expect not desk.press("{up}{up}u 6\r").contains("Rise")
}

test "what a rise leaves doesn't count a later week's cut" {
  var desk = noura_alone()
  desk.open_week(2)
  _ = desk.press("m")
  desk.open_week(1)
  expect desk.press("   8\r").contains("a working best of 71.75 kg")
  expect desk.press("3").contains("(now 68.162)")
}

// The words of each row inside the open dialog's border, apart from its keys and its scroll bar.
fn dialog_rows(screen: Str) -> List<Text> {
  inside = screen.lines().filter_map(line => line.split_text("│").get(1))
  rows = inside.map(line => single_spaced(line.replace("┃", "")))
  rows.filter(text => not text.is_empty() and not text.contains("Esc "))
}

test "her history has the latest session first, with what each cut and rise leaves" {
  var desk = after_a_comeback()
  screen = desk.press("3h")
  expect dialog_rows(screen) == [
    "Week 2, day 1: Squat",
    "Set 1 47.5 kg x 5 made",
    "Set 2 47.5 kg x 5 made",
    "Set 3 55 kg x 7/5+ made",
    "Rise of up to 2.5%, leaving a working best of 68.162 kg",
    "Week 1, day 1: Squat",
    "Set 1 52.5 kg x 3/5 missed",
    "Cut of 5%, leaving a working best of 66.5 kg",
    "Set 2 47.5 kg x 5 made",
    "Set 3 55 kg x 10/5+ made",
  ]
  expect desk.press(escape).contains("(now 68.162)") and desk.app.history is none
}

test "after a new best, her history has her sets and no rise" {
  var desk = after_a_light_week()
  expect desk.press("3h").count("leaving a working best of 71.75 kg") == 2
  rows = dialog_rows(desk.press("{escape}e\r\r{clear}Squat 72.5\rh"))
  expect rows.size == 6 and rows.count(text => text.starts_with("Set")) == 4
}

test "a history has only the chosen member's sets, in all her lifts" {
  var book = sample_book()
  _ = book.save_member(sara, "Sara", "Morning", Map.of_pairs([
    ("Squat", 100_000),
    ("Bench", 10_000),
  ]))
  bench = book.save_session(none, Session { ..squats(1), lift: "Bench", day: 2 })
  book.record(bench, 0, 1, :skipped)
  book.record(bench, 0, 0, :missed)
  for _ in 0..2 { book.record(week_1, 1, 0, :made) }
  var desk = desk_with(book)
  expect dialog_rows(desk.press("3h")) == ["She has no recorded sets."]
  expect dialog_rows(desk.press("{escape}{down}{down}{down}h")) == [
    "Week 1, day 2: Bench",
    "Set 1 no bar x 5 missed",
    "Cut of 5%, leaving a working best of 9.5 kg",
    "Set 2 no bar x 5 skipped",
    "Week 1, day 1: Squat",
    "Set 1 75 kg x 5 made",
  ]
}

test "a long history scrolls to every row" {
  var desk = desk_for([("Noura", "70")], "20", usual_plates, "40x5@75")
  screen = desk.press("2a3h")
  expect screen.contains("History: Noura") and screen.contains("Esc close")
  expect screen.contains("Week 1, day 1") and not screen.contains("Set 40")
  var seen = screen
  for _ in 0..30 { seen.add(desk.press(down)) }
  for number in 1..=40 { expect seen.contains("Set {number} ") }
}

// Puts the cursor on the line of that bar's card which begins with this text.
fn Desk.choose(edit self, bar: Size, text: Str) {
  while @app.selected_bar() != bar - 1 { _ = @press(right) }
  _ = @select_line(
    @plan(bar: bar).find_where(line => line.starts_with(text)) else panic("no {text}")
  )
}

fn bars_offered(screen: Str) -> List<Text> {
  dialog_rows(screen).filter(text => text.contains(" kg"))
}

const huda = [("Huda", "27.5")]

test "a lifter whose sets have no bar is moved to an idle one" {
  var desk = desk_for(huda)
  _ = desk.press("m")
  before = desk.app.book
  expect desk.plan("target: load", week: 1) == ["20.625: 20", "19.593: no bar", "19.593: no bar"]
  expect bars_offered(desk.press("b")) == ["An idle 15 kg bar", "An idle 10 kg bar"]
  expect bars_offered(desk.press("{down}{escape}")) == [] and desk.app.book == before
  expect desk.app.screen is :floor

  screen = desk.press("b{each("", "{down}{up}")}\r")
  expect screen.contains("Moved to bar 2: Huda") and screen.contains("═ 15 kg ═")
  expect screen.contains("Each end: add 1.25")
  expect row(cards.for_week(desk.app.book, 1), "Bar 2") == "Bar 2 of 2: the 15 kg bar"
  expect desk.printed(2)[0] == "[ ] 2 5 19.593 17.5 - 1.25 1.25 Huda"
  expect desk.plan(bar: 1) == ["Huda 1 at 20 missed"]
  expect desk.plan(bar: 2) == ["Huda 2 at 17.5", "Huda 3 at 17.5"]
  expect cards.for_week(desk.app.book, 2) == cards.for_week(before, 2)
}

test "she can be moved back, and the move goes with the session's last record" {
  var desk = desk_for(huda)
  at_first = desk.app.book

  // It's the same from her record at bar 1, since she's at bar 2 now.
  expect bars_offered(desk.press("mb\r{each("", left)}b")) == ["Bar 1: 20 kg", "An idle 10 kg bar"]
  expect desk.press("\r").contains("Moved to bar 1: Huda")
  expect desk.plan(bar: 1) == ["Huda 1 at 20 missed", "Huda 2 at no bar", "Huda 3 at no bar"]
  expect desk.plan(bar: 2) == []
  _ = desk.press("uu")
  expect desk.app.book == at_first
    and row(cards.for_week(desk.app.book, 1), "Bar 1") == "Bar 1 of 1: the 20 kg bar"
  expect desk.plan(bar: 1) == ["Huda 1 at 20", "Huda 2 at 20", "Huda 3 at 20"]
}

// Lama and Sara have made set 1 at bar 2, and Lama has been moved to Reem and Noura's bar 1.
fn after_lama_moves() -> Desk {
  members = [("Reem", "30"), ("Noura", "40"), ("Lama", "50"), ("Sara", "60")]
  var desk = desk_for(members, bars_to_use: 2)
  _ = desk.press("{right}  ")
  desk.choose(2, "Lama 2")
  expect bars_offered(desk.press("b")) == ["Bar 1: 15 kg", "An idle 10 kg bar"]
  _ = desk.press("\r")
  desk
}

test "she joins the rounds at her new bar, and her records stay at the old one" {
  desk = after_lama_moves()
  expect desk.plan(bar: 2)[..2].sorted() == ["Lama 1 at 37.5 made", "Sara 1 at 45 made"]
  expect desk.plan(bar: 2)[2..] == ["Sara 2 at 45", "Sara 3 at 45"]
  turns = desk.plan(bar: 1)
  expect turns[..2].sorted() == ["Noura 1 at 30", "Reem 1 at 22.5"]
  expect turns[2..5].sorted() == ["Lama 2 at 37.5", "Noura 2 at 30", "Reem 2 at 22.5"]
  expect turns[5..].sorted() == ["Lama 3 at 37.5", "Noura 3 at 30", "Reem 3 at 22.5"]
}

test "a miss at her new bar follows her back, and her history has both bars' sets" {
  var desk = after_lama_moves()
  desk.choose(1, "Lama 2")
  _ = desk.press("m")
  expect desk.printed(1).any(line => line.starts_with("[ ] 3 5 35.625 35 "))
  desk.choose(1, "Lama 3 at 35")
  _ = desk.press("b\r")
  expect desk.plan(bar: 2).has("Lama 3 at 35") and not desk.plan(bar: 1).has("Lama 3 at 35")
  expect dialog_rows(desk.press("3{up}h")) == [
    "Week 1, day 1: Bench",
    "Set 1 37.5 kg x 5 made",
    "Set 2 37.5 kg x 5 missed",
    "Cut of 5%, leaving a working best of 47.5 kg",
  ]
}

test "a set that's taken back at her old bar gets its turn at the new one" {
  var desk = after_lama_moves()
  desk.choose(2, "Lama 1")
  _ = desk.press("uu")
  expect desk.plan(bar: 1).filter(line => line.starts_with("Lama"))
    == ["Lama 1 at 37.5", "Lama 2 at 37.5", "Lama 3 at 37.5"]
  expect desk.plan(bar: 2) == ["Sara 1 at 45 made", "Sara 2 at 45", "Sara 3 at 45"]
}

test "sets at two bars earn a rise together" {
  var desk = desk_for([("Lama", "50")], sets: "1x5@75, 1x5+@85")
  screen = desk.press(" b{down}\r")
  expect screen.contains("═ 10 kg ═") and screen.contains("Next: 42.5 kg for 5+ reps")
  expect desk.press(" 8\r").contains("Rise earned, leaving a working best of 51.25 kg")
}

test "she takes the only small pair with her" {
  var desk = desk_for([("Lama", "50"), ("Sara", "60")], plates: "10x20, 5x20, 2.5x20, 1.25x2")
  desk.choose(1, "Sara 1")
  _ = desk.press(" ")
  desk.choose(1, "Lama 1")
  expect desk.press("b\r").contains("═ 15 kg ═")
  expect desk.plan(bar: 1) == ["Sara 1 at 45 made", "Sara 2 at 45", "Sara 3 at 45"]
  expect desk.plan(bar: 2) == ["Lama 1 at 37.5", "Lama 2 at 37.5", "Lama 3 at 37.5"]
}

test "a move is refused with its reason, and changes nothing" {
  (bars, keys, reason) = each(
    ("20, 15, 10", "", "until the session has begun"),
    ("20, 15, 10", "   ", "no set to come"),
    ("20", " ", "no other bar"),
  )
  var desk = desk_for(huda, bars)
  _ = desk.press(keys)
  before = desk.app.book
  expect desk.press("b").contains(reason) and desk.app.move_question is none
  expect desk.app.book == before
}

test "a long list of bars scrolls to its last" {
  var desk = desk_for(huda, List.filled_by(40, at => "{at + 1}").join(", "))
  screen = desk.press(" b{down.repeat(38)}")
  expect bars_offered(screen).last() == "An idle 1 kg bar" and screen.contains("Esc cancel")
  expect desk.press("\r").contains("═ 1 kg ═")
}

test "the table has her heaviest load and her miss, whichever bars they're at" {
  var desk = desk_for([("Lama", "50")], sets: "1x5@75, 1x5@85")
  (keys, shown) = each((" b\r", "42.5"), (" b\rm", "42.5!"), ("mb\r", "40!"))
  expect row(desk.press("{keys}1"), "Bench").ends_with(shown)
}

test "marking her absent from her old bar skips her sets at the new one" {
  var desk = desk_for(huda)
  _ = desk.press("mb\r{left}a")
  expect desk.plan(bar: 2) == ["Huda 2 at 17.5 skipped", "Huda 3 at 17.5 skipped"]
}

// Lama has missed set 1 of week 1 and made the others. Members is on the screen.
fn lama_with_a_cut() -> Desk {
  var desk = desk_for([("Lama", "40")])
  _ = desk.press("3e\r\r{clear}Squat 60, Bench 40\r2m  3")
  desk
}

// The lifts that the open form says would be removed.
fn lifts_warned_of(screen: Str) -> List<Text> {
  (_, some(rest)) =
    dialog_rows(screen).join(" ").cut_text("their cuts and rises would go: ") else return []
  rest.cut_text(" Only a comma").0.split_text(", ").map(lift => Text(lift))
}

test "a slip between two lifts is pointed out before it costs her the cut" {
  var desk = lama_with_a_cut()
  before = desk.app.book
  screen = desk.press("e\r\r{clear}Squat 65{each(";", "/", "؛")} Bench 40\r")
  expect lifts_warned_of(screen) == ["Squat", "Bench"] and desk.app.book == before
  expect desk.press("{clear}Squat 65, Bench 40\r").contains("Squat 65, Bench 40 (now 38)")
  expect desk.app.form is none and desk.plan("target", week: 2)[0] == "28.5"
}

test "a lift is removed by saving twice, and Esc keeps it" {
  var desk = lama_with_a_cut()
  before = desk.app.book
  for answer in [escape, each("\r", save)] {
    expect lifts_warned_of(desk.press("e\r\r{clear}Squat 65\r")) == ["Bench"]
    expect desk.app.book == before
    _ = desk.press(answer)
    expect desk.app.form is none
  }

  expect desk.app.book.member(1).bests.keys() == ["Squat"]
}

test "a refusal comes before the warning, which is then given afresh" {
  var desk = lama_with_a_cut()
  before = desk.app.book
  expect lifts_warned_of(desk.press("e\r\r{clear}Bench 40\r")) == ["Squat"]
  expect desk.press(" Row 30\r").contains("Is a comma missing")
  expect lifts_warned_of(desk.press("{clear}Bench 40\r")) == ["Squat"] and desk.app.book == before

  screen = desk.press("{escape}1{down}\r 3e\r\r{clear}Row 30\r{each("", "\r")}")
  expect screen.contains("a turn to come in week 2") and lifts_warned_of(screen) == []
}

const spellings = ["Squat", "Bench", "Row", "bench", "Bnech", "Squat 65Bench"]
const separators = [", ", "، ", "; ", "/", " ", ""]

// The coach types a spelling and a separator for each lift, changes the name, or just saves again.
type Retyping = lifts([u8; 6], u8) | name | nothing

test "whatever is typed, a lift goes only on the second save after it was named" (
  edits: [Retyping; 6],
) {
  set_time_limit(120s)
  var desk = lama_with_a_cut(), named = List<Text>()
  _ = desk.press("e\r\r")
  for retyping in edits {
    (before, was_typed) = (desk.app.book, desk.app.form?.fields)
    match retyping {
      :lifts(choices, count) => {
        _ = desk.press(clear)
        for at in 0..Int(count) % 4 {
          separator = if at == 0 { "" } else { separators[choices[at + 3] % separators.size] }
          _ = desk.press("{separator}{spellings[choices[at] % spellings.size]} 40")
        }
      }
      :name => _ = desk.press("\x1b[Z\x1b[Za\r\r")
      :nothing => {}
    }

    is_unchanged = desk.app.form?.fields == was_typed
    screen = desk.press(save)
    gone = before.member(1).bests.keys().filter(lift => desk.app.book.best(1, lift) is none)
    expect gone == if is_unchanged { named } else { [] }
    named = lifts_warned_of(screen)
    if desk.app.form is none { _ = desk.press("e\r\r") } else { expect desk.app.book == before }
  }
}

// Presses the keys with the cursor on the line of any card that begins with this text.
fn Desk.press_at(edit self, text: Str, keys: Str) -> Text {
  for bar in 1..=@app.book.plan(@session_in(1)).size {
    if not @plan(bar: bar).any(line => line.starts_with(text)) { continue }
    @choose(bar, text)
    return @press(keys)
  }

  panic("no {text}")
}

fn Desk.set_plates(edit self, plates: Str) -> Text { @press("4e\r{clear}{plates}\r2") }

fn Desk.set_best(edit self, row: Int, best: Str) -> Text {
  @press("3{up.repeat(9)}{down.repeat(row)}e\r\r{clear}Bench {best}\r2")
}

test "a bar keeps the plates that were added, when more are added" {
  var desk = desk_for([("Reem", "80"), ("Lama", "80")], "20, 20", "10x4", "1x5@60, 2x5@80", 2)
  _ = desk.press_at("Reem 1", " ")
  _ = desk.set_plates("10x6")
  expect desk.plan("load", to_come_for: "Lama") == ["40", "60", "60"]
  _ = desk.set_plates("10x6, 1.25x2")
  expect desk.app.book.plan(desk.session_in(1))[1].kit.count(plate => plate == 10_000) == 2
  expect desk.plan("load", to_come_for: "Lama") == ["40", "60", "60"]
}

test "a bar keeps the plates that were added, when another member's best is edited" {
  var desk = desk_for([("Lama", "55"), ("Sara", "70")], "20, 20", "10x4, 5x4", bars_to_use: 2)
  _ = desk.press_at("Lama 1", " ")
  _ = desk.set_plates("10x4, 5x4, 1.25x2")
  _ = desk.set_best(0, "57")
  expect desk.plan("load", to_come_for: "Sara") == ["52.5", "52.5", "52.5"]
    and desk.plan("load", to_come_for: "Lama") == ["40", "40"]
}

test "a set that's taken back doesn't leave her two in a row" {
  var desk = desk_for([("Lama", "50"), ("Sara", "60")])
  for name in ["Lama", "Sara"] { _ = desk.press_at("{name} 1", " ") }
  _ = desk.press_at("Lama 1", "uu")
  expect desk.plan("lifter set mark")
    == ["Sara 1 made", "Lama 1", "Sara 2", "Lama 2", "Sara 3", "Lama 3"]
}

test "the others still alternate when one is absent" {
  var desk = desk_for([("Reem", "30"), ("Noura", "40"), ("Lama", "50")])
  _ = desk.press_at("Reem 1", "a")
  lifters = desk.plan("lifter mark").filter(lifter => lifter != "Reem skipped")
  expect lifters.size == 6 and lifters.chunks_by(name => name).size == 6
}

const one_pair_each = "20x2, 10x2, 5x2, 2.5x2, 1.25x2"
const strip_it = "Strip this bar, since another needs its plates."

test "the bar that she left is stripped for her new one" {
  var desk = desk_for([("Lama", "100")], plates: one_pair_each, sets: "3x5@80")
  screen = desk.press(" b\r")
  expect desk.plan("load", to_come_for: "Lama") == ["80", "80"]
  expect screen.contains("Strip bar 1.") and screen.contains("From bar 1")
  expect desk.printed(1) == ["made 1 5 80 80 - 20, 10 20, 10 Lama", strip_it]
  expect row(cards.for_week(desk.app.book, 1), "Bar 1") == "Bar 1 of 2: the 20 kg bar"
  expect desk.printed(2) == [
    "From bar 1 (kg x plates): 20 x 2, 10 x 2",
    "[ ] 2 5 80 80 - 20, 10, 2.5 20, 10, 2.5 Lama",
    "[ ] 3 5 80 80 - - 20, 10, 2.5 Lama",
  ]
  expect not desk.press(" ").contains("bar 1")
}

test "nothing is stripped if the rack has the plates" {
  plates = "20x20, 10x20, 5x20, 2.5x20, 1.25x20"
  var desk = desk_for([("Lama", "100")], plates: plates, sets: "3x5@80")
  expect not desk.press(" b\r").contains("Strip")
    and desk.plan("load", to_come_for: "Lama") == ["80", "80"]
  expect not cards.for_week(desk.app.book, 1).contains("Strip")
}

test "a bar that was stripped is loaded from empty" {
  var desk = desk_for([("Lama", "100"), ("Reem", "30")], plates: one_pair_each, sets: "3x5@80")
  for name in ["Reem", "Lama"] { _ = desk.press_at("{name} 1", " ") }
  screen = desk.press_at("Lama 2", "b\r")
  expect desk.plan("load", to_come_for: "Lama") == ["80", "80"]
    and desk.plan("load", to_come_for: "Reem") == ["22.5", "22.5"]
  expect screen.contains("Strip bar 1.") and desk.press(left).contains("Each end: add 1.25")
  expect desk.printed(1)[2..4] == [strip_it, "[ ] 2 5 24 22.5 - 1.25 1.25 Reem"]
  expect not desk.press(" ").contains("Strip")
  expect desk.printed(1)[2..4] == [strip_it, "made 2 5 24 22.5 - 1.25 1.25 Reem"]
}

test "an absent member's plates are free, until the session starts afresh" {
  var desk = desk_for([("Reem", "80"), ("Lama", "80")], "20, 20", "10x4", bars_to_use: 2)
  expect not desk.press_at("Lama 1", "a").contains("Strip")
  expect desk.plan("load", to_come_for: "Reem") == ["60", "60", "60"]
  _ = desk.press("uu")
  expect desk.plan("load", to_come_for: "Reem") == ["60", "60", "60"]
    and desk.plan("load", to_come_for: "Lama") == ["20"]
  _ = desk.press("uuuu")
  expect desk.plan("load", to_come_for: each("Reem", "Lama")) == ["40", "40", "40"]
}

fn lama_and_sara_apart() -> Desk {
  desk_for([("Lama", "75"), ("Sara", "100")], "20, 15", usual_plates, bars_to_use: 2)
}

test "the bars trade plates when a miss would leave her far under her target" {
  var desk = lama_and_sara_apart()
  has_sara_lifted = each(false, true)
  if has_sara_lifted { _ = desk.press_at("Sara 1 at 75", " ") }
  screen = desk.press_at("Lama 1 at 55", "m")
  expect desk.plan("load", to_come_for: "Lama") == ["52.5", "52.5"]
  expect row(screen, "Strip")
    == if has_sara_lifted { "Strip bar 1. Strip bar 2." } else { "Strip bar 1." }
  expect screen.contains("Each end: add 10, 5, 2.5, 1.25")
  expect desk.printed(1)[1] == strip_it
  expect desk.printed(1).last() == "[ ] 3 5 53.437 52.5 - - 10, 5, 2.5, 1.25 Lama"
  expect desk.printed(2).last_items(3 + Int(not has_sara_lifted)).first_items(1)
    == ["From bar 1 (kg x plates): 20 x 2"]
  expect desk.printed(2)
      .count(line => line.contains(" 75 75 ") and line.ends_with(" 20, 5, 2.5 Sara"))
    == 3 - Int(has_sara_lifted)
}

test "a record that's corrected to a miss trades too" {
  var desk = lama_and_sara_apart()
  expect desk.press_at("Lama 1 at 55", " u{each("m", "r2\r")}").contains("Strip bar 1.")
  expect desk.plan("load", to_come_for: "Lama") == ["52.5", "52.5"]
    and desk.plan("load", to_come_for: "Sara") == ["75", "75", "75"]
}

test "a skip that's corrected to a miss doesn't take its plates back from another bar" {
  var desk = desk_for([("Reem", "80"), ("Lama", "80")], "20, 20", "10x4", bars_to_use: 2)
  expect desk.press_at("Lama 1", "aum").contains("Strip bar 2.")
  expect desk.plan("load", to_come_for: "Reem") == ["60", "60", "60"]
  expect desk.printed(1)[0] == "From bar 2 (kg x plates): 10 x 2"
}

test "a miss that leaves her within 10%, or that no trade helps, leaves the other card alone" {
  (plates, best, missed, load) =
    each(("10x4, 2.5x2, 1.25x4", "60", "Sara 1 at 45", "40"), ("20x4", "80", "Lama 1 at 60", "20"))
  var desk = desk_for([("Lama", best), ("Sara", best)], "20, 20", plates, bars_to_use: 2)
  name = missed.cut(' ').0
  others = desk.app.book.plan(desk.session_in(1))[Int(name == "Lama")]
  expect not desk.press_at(missed, "m").contains("Strip")
  expect desk.plan("load", to_come_for: name) == [load, load]
  expect desk.app.book.plan(desk.session_in(1))[Int(name == "Lama")] == others
}

// Rules 2 and 6, on real bars. The coach sees only the floor that's shown after each key.
test "stripping and loading as the floor says gives each load, with the plates that the gym owns" (
  seed: u64,
) {
  set_time_limit(120s)
  var rng = random.new(seed), ends = List.filled(3, List<Grams>())
  members = [("Reem", "45"), ("Lama", "75"), ("Sara", "100")]
  owned = if rng.below(2) == 0 { usual_plates } else { one_pair_each }
  var desk = desk_for(members, plates: owned, bars_to_use: 2)
  for _ in 0..8 {
    plan = desk.app.book.plan(desk.session_in(1))
    bar = rng.below(plan.size)
    next = plan[bar].queue.first() else continue
    keys = [" ", " ", "m", "m", "s", "a", "b\r", "b{down}\r"][rng.below(8)]
    while desk.app.selected_bar() != bar { _ = desk.press(right) }
    if keys is " " | "m" and next.stack is some(stack) {
      follow(desk.press(""), edit ends[bar])
      expect ends[bar] == stack
      expect plates.can_build(ends.flat_map(end => end), desk.app.book.gym.pairs())
    }

    if keys.starts_with("b") and not desk.app.book.has_begun(desk.session_in(1)) { continue }
    screen = desk.press(keys)
    for at, edit end in ends {
      if screen.contains("Strip bar {at + 1}.") { end.clear() }
    }
  }
}

test "the bar of an absent member is stripped for another, until that one has lifted" {
  var desk = desk_for([("Reem", "80"), ("Lama", "80")], "20, 20", "10x4", bars_to_use: 2)
  _ = desk.press_at("Lama 1 at 40", " ")
  expect desk.press_at("Lama 2", "a").contains("Strip bar 2.")
  expect desk.plan(bar: 2) == ["Lama 1 at 40 made", "Lama 2 at 40 skipped", "Lama 3 at 40 skipped"]
  expect desk.printed(2)[3..] == [strip_it]
  expect desk.plan("load", to_come_for: "Reem") == ["60", "60", "60"]
  expect desk.printed(1)[0] == "From bar 2 (kg x plates): 10 x 2"
  expect not desk.press_at("Reem 1", " ").contains("Strip")
}

test "a trade stays when its miss is corrected to made" {
  var desk = lama_and_sara_apart()
  _ = desk.press_at("Lama 1 at 55", "m")
  expect desk.press_at("Lama 1", "u ").contains("Strip bar 1.")
  expect desk.printed(1)[1..]
    == [strip_it, "[ ] 2 5 56.25 55 - 10, 10 10, 10 Lama", "[ ] 3 5 56.25 55 - - 10, 10 Lama"]
  expect desk.printed(2)
      .count(line => line.contains(" 75 75 ") and line.ends_with(" 20, 5, 2.5 Sara"))
    == 3
  expect row(cards.for_week(desk.app.book, 2), "Lama") == "[ ] 1 5 56.25 55 - 20 20 Lama"
}

test "a bar keeps the plates that a mistyped best set aside" {
  var desk = desk_for([("Lama", "60"), ("Sara", "60")], "20, 20", "10x6, 2.5x4", bars_to_use: 2)
  _ = desk.press_at("Lama 1 at 45", " ")
  expect row(cards.for_week(desk.app.book, 1), "Set aside")
    == "Set aside (kg x plates): 10 x 2, 2.5 x 2"
  saras = desk.app.book.plan(desk.session_in(1))[1]
  for (best, load) in [("600", "65"), ("60", "45")] {
    _ = desk.set_best(0, best)
    expect desk.plan("load", to_come_for: "Lama") == [load, load]
    expect row(cards.for_week(desk.app.book, 1), "Set aside")
      == "Set aside (kg x plates): 10 x 4, 2.5 x 2"
    expect desk.app.book.plan(desk.session_in(1))[1] == saras
  }
}

test "a record that's corrected to a skip takes plates back from another bar, with no strip" {
  var desk = desk_for([("Lama", "40"), ("Sara", "54")], plates: "10x6, 5x2")
  for turn in ["Lama 1 at 30", "Sara 1 at 40"] { _ = desk.press_at(turn, " ") }
  expect desk.press_at("Lama 2", "b\r").contains("═ 15 kg ═")
    and desk.plan("load", to_come_for: "Lama") == ["25", "25"]
  expect not desk.press_at("Sara 1", "us").contains("Strip")
  expect not cards.for_week(desk.app.book, 1).contains("Strip")
  expect desk.printed(1)[2] == "[ ] 2 5 40.5 40 5 10 10 Sara"
    and desk.plan("load", to_come_for: "Lama") == ["15", "15"]
}

test "a new name and another lift keep her cut, and a renamed lift keeps her records" {
  var desk = desk_for([("Lama", "50")])
  screen = desk.press("m  3e{clear}Lamya\r\r{clear}bench 50, Row 30\r")
  expect desk.app.form is none and screen.contains("Bench 50 (now 47.5), Row 30")
  expect desk.plan("target: load", week: 2) == ["35.625: 35", "35.625: 35", "35.625: 35"]
  records = desk.printed(1)
  expect lifts_warned_of(desk.press("e\r\r{clear}Bench Press 50, Row 30\r")) == ["Bench"]
  _ = desk.press(save)
  expect cards.for_week(desk.app.book, 2).contains("Left out, with no best Bench: Lamya")
  expect records.size == 3 and desk.printed(1) == records
}

test "a member who joins after an absence is left out, until the skips are taken back" {
  var desk = desk_for([("Lama", "50"), ("Sara", "60")])
  _ = desk.press_at("Lama 1", "a3aHind\r\rBench 40\r2")
  expect row(cards.for_week(desk.app.book, 1), "Left out")
    == "Left out, since the session went on without her: Hind"
  _ = desk.press("uu".repeat(3))
  expect not cards.for_week(desk.app.book, 1).contains("Left out")
  expect desk.plan("load", to_come_for: "Hind") == ["30", "30", "30"]
}

test "two misses that count from her next session leave this one as it is" {
  var desk = desk_for([("Lama", "80")])
  _ = desk.press("4r{clear}10\r{clear}session{save}2mm")
  expect desk.plan(bar: 1) == ["Lama 1 at 60 missed", "Lama 2 at 60 missed", "Lama 3 at 60"]
  expect desk.plan("target: load", week: 2) == ["48.6: 47.5", "48.6: 47.5", "48.6: 47.5"]
}

test "a removed member's bar keeps its plates" {
  var desk = desk_for([("Reem", "80"), ("Lama", "80")], "20, 20", "10x4", bars_to_use: 2)
  _ = desk.press_at("Reem 1 at 40", " 3dy2")
  screen = desk.press(right)
  expect screen.contains("Nobody is left at this bar.") and desk.plan(bar: 2) == []
  expect cards.for_week(desk.app.book, 1)
    .contains("Bar 2 of 2: the 20 kg bar\nSet aside (kg x plates): 10 x 2\n")
  expect desk.plan("load", to_come_for: "Reem") == ["40", "40"]
}
