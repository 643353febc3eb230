import ./book { Block }
import ./gym
import ./sample { noura, plainly, sample_book, sara, squats, week_1, with_best_lost }

test "a card has the plates to fetch, and each turn's change" {
  expect for_week(sample_book(), 1).starts_with("""
    Week 1, day 1: Squat for Morning
    Bar 1 of 2: the 15 kg bar
    Set aside (kg x plates): 10 x 2, 5 x 2, 2.5 x 2, 1.25 x 2
    Start with an empty bar, and make each change at both ends.

         Set  Reps  Target  Load  Remove    Add       Each end  Lifter
    [ ]    1     5    37.5  37.5  -         10, 1.25  10, 1.25  Reem
    [ ]    1     5      30    30  1.25, 10  5, 2.5    5, 2.5    Noura
    [ ]    2     5    37.5  37.5  2.5, 5    10, 1.25  10, 1.25  Reem
    [ ]    2     5      30    30  1.25, 10  5, 2.5    5, 2.5    Noura
    """)
}

test "a card shows a count, unless it's just the planned reps of an ordinary set" {
  (sets, report, shown) = each(
    ("1x5@75", station.Report.made, "made 1 5"),
    ("1x5@75", station.Report.counted(5), "made 1 5"),
    ("1x5@75", station.Report.counted(6), "made 1 6/5"),
    ("1x5@75", station.Report.counted(4), "missed 1 4/5"),
    ("1x5@75", station.Report.missed, "missed 1 5"),
    ("1x5+@75", station.Report.counted(8), "made 1 8/5+"),
    ("1x5+@75", station.Report.counted(5), "made 1 5/5+"),
    ("1x5+@75", station.Report.counted(0), "missed 1 0/5+"),
    ("1x5+@75", station.Report.missed, "missed 1 5+"),
    ("1x5+@75", station.Report.skipped, "skipped 1 5+"),
  )
  var book = sample_book()
  _ = book.save_session(week_1, Session { ..squats(1), blocks: notation.read_blocks(sets) })
  book.record(week_1, 1, 0, report)
  expect for_week(book, 1).words().list().join(" ").contains("Lifter {shown} 60 60")
}

test "a card says where its bar is stripped, and which plates come from another" {
  var station = copy sample_book().plan(week_1)[1]
  station.record(0, :made)
  station.strip()
  station.sources.push(Source { after: 1, bar: 0, plates: [5000, 5000] })
  expect card(sample_book(), station).contains("""
    made    1     5      60    60  -       20          20          Lama
    Strip this bar, since another needs its plates.
    From bar 1 (kg x plates): 5 x 4
    [ ]     1     5      75    75  -       20, 5, 2.5  20, 5, 2.5  Sara
    """)
}

test "a kit is listed in single plates" {
  expect kit_text(Station { bar: 20_000, kit: [20_000, 5000, 5000, 5000] }) == "20 x 2, 5 x 6"
}

test "a week has only its own cards" {
  expect for_week(sample_book(), 2).count("Week 2, day 1") == 2
  expect not for_week(sample_book(), 2).contains("Week 1") and for_week(sample_book(), 3) == ""
}

test "the cards say who is left out, and who can't use the bar" {
  var book = sample_book()
  _ = book.save_member(noura, "Noura", "Morning", Map.of_pairs([("Squat", 18_000)]))
  _ = book.save_member(sara, "سارة", "Morning", Map())
  expect for_week(book, 1).contains("Left out, with no best Squat: سارة")
  expect for_week(book, 1).contains("13.5  no bar")
    and for_week(book, 1).contains("something lighter")
}

test "the cards say when a member has lost some of her sets" {
  var book = sample_book()
  book.record(week_1, 1, 1, :made)
  book = with_best_lost(book, sara)
  expect for_week(book, 1).contains("Left out of 1 set, with no best Squat: Sara")

  book.record(week_1, 0, 0, :made)
  _ = book.save_member(sara, "Sara", "Morning", Map.of_pairs([("Squat", 100_000)]))
  expect for_week(book, 1)
    .contains("Left out of 1 set, since the session went on without her: Sara")
}

// Reem has made her first set on the 15 kg bar, and then the gym has each of these lists of bars.
fn after_bars(lists: [List<Grams>]) -> Book {
  var book = sample_book()
  book.record(week_1, 0, 0, :made)
  for bars in lists { book.set_gym(gym.Gym { ..book.gym, bars }) }
  book
}

test "a card says that its bar was changed, with both weights" {
  expect for_week(after_bars([[20_000, 10_000]]), 1)
    .contains("Bar 1 of 2: the 10 kg bar\nThe 15 kg bar is now a 10 kg bar.\nSet aside")
  expect for_week(after_bars([[20_000, 10_000], [20_000, 12_000]]), 1)
    .contains("The 10 kg bar is now a 12 kg bar. Earlier bars (kg): 15.\n")
}

test "a card says that its bar is gone, and the other card stays as it was" {
  printed = for_week(after_bars([[20_000]]), 1)
  expect printed.contains("Bar 1 of 2: no bar\nThe 15 kg bar is gone, and no other is free.\n")
  expect not printed.contains("over her target")
  expect printed.cut_text("Bar 2 of 2").1 == for_week(after_bars([]), 1).cut_text("Bar 2 of 2").1
}

test "a finished bar's card stays as it was when the bar is removed" {
  var book = after_bars([])
  for _ in 0..3 { book.record(week_1, 0, 0, :made) }
  before = for_week(book, 1)
  book.set_gym(gym.Gym { ..book.gym, bars: [20_000] })
  expect for_week(book, 1) == before
}

test "the cards say why a session has no bars" {
  var book = sample_book()
  _ = book.save_session(week_1, Session { ..squats(1), group: "Evening" })
  expect for_week(book, 1).contains("Nobody is in Evening yet.")
  book.set_gym(gym.Gym {})
  expect for_week(book, 2).contains("The gym has no bars yet.")
}

fn read_plates(cell: Str) -> Pile {
  if cell == "-" { return [] }
  cell.split(',').map(plate => units.parse_kg(plate) else panic("that's no plate"))
}

type Shares = List<units.Permille> where 1 <= it.size <= 4
type Outcomes = List<Outcome> where it.size <= 2

test "doing what's printed builds the load that's printed" (shares: Shares, recorded: Outcomes) {
  var book = sample_book()
  blocks = shares.map(share_of_best => Block { sets: 1, reps: 5, share_of_best })
  _ = book.save_session(week_1, Session { ..squats(1), blocks })
  for outcome in recorded {
    if not book.plan(week_1)[0].queue.is_empty() { book.record(week_1, 0, 0, plainly(outcome)) }
  }

  var bar = 0, end = Pile(), turns = 0
  for line in for_week(book, 1).lines() {
    if line.words().list() is ["Bar", _, "of", _, "the", weight, ..] {
      (bar, end) = (units.parse_kg(weight) else panic("that's no bar"), [])
    }

    if line.starts_with("Strip this bar") { end.clear() }
    cells = line.split_text("  ").map(cell => cell.trim()).filter(cell => not cell.is_empty())
    [box, _, _, _, load, remove, add, each_end, _] = cells else continue
    turns += 1
    for plate in read_plates(remove) { expect end.pop() == plate }
    end.append(read_plates(add))
    if box == "skipped" or load == "no bar" { continue }
    expect end == read_plates(each_end) and kg(bar + 2 * end.sum(plate => Int(plate))) == load
  }

  expect turns == 4 * shares.size
}
