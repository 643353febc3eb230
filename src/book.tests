import ./cards
import ./notation
import ./sample {
  book_before_rises, lama, noura, older_book, read_plan, reem, sample_book, sara, squats,
  usual_plates, week_1, week_2, with_best_lost,
}

// The target and the weight on the bar, for each of her sets to come.
fn Book.to_come(self, session: Int, member: Int) -> List<(Int, Int?)> {
  @plan(session).flat_map(
    station => station.queue
      .filter(turn => turn.set.member == member)
      .map(turn => (turn.set.target, turn.weight()))
  )
}

fn squat_of(grams: Grams) -> Map<Text, Grams> { Map.of_pairs([("Squat", grams)]) }

test "percentages become weights that the gym can load" {
  book = sample_book()
  expect book.to_come(week_1, noura) == [(30_000, 30_000), (30_000, 30_000)]
  expect book.to_come(week_1, reem) == [(37_500, 37_500), (37_500, 37_500)]
  expect book.to_come(week_1, lama) == [(60_000, 60_000), (60_000, 60_000)]
  expect book.to_come(week_2, sara) == [(75_000, 75_000), (75_000, 75_000)]
}

test "a new best lift changes the plan, which rounds down" {
  var book = sample_book()
  _ = book.save_member(sara, "Sara", "Morning", squat_of(106_000))
  expect book.to_come(week_1, sara)[0] == (79_500, 75_000)  // The light bar has the only 1.25s.
}

test "a session is for those of its group who have a best in its lift" {
  var book = sample_book()
  _ = book.save_member(noura, "Noura", "Evening", squat_of(40_000))
  _ = book.save_member(reem, "Reem", "Morning", Map.of_pairs([("Bench", 30_000)]))
  book.remove_member(lama)
  expect book.to_come(week_1, each(noura, reem, lama)) == []
  expect book.to_come(week_1, sara).size == 2
}

test "the timetable goes by week, then day, then the order of entry" {
  var book = sample_book()
  later_day = book.save_session(none, Session { ..squats(1), day: 2 })
  same_day = book.save_session(none, squats(1))
  expect book.timetable() == [week_1, same_day, later_day, week_2]
  book.remove_session(week_1)
  expect book.timetable() == [same_day, later_day, week_2]
}

fn Book.record_next(edit self, session: Int, member: Int, report: Report) {
  for bar, station in @plan(session) {
    if station.queue.find_where(turn => turn.set.member == member) is some(at) {
      return @record(session, bar, at, report)
    }
  }

  panic("she has no turn left")
}

test "a miss lowers her next set and her later weeks, and nobody else's" {
  var book = sample_book()
  book.record_next(week_1, sara, :missed)
  expect book.to_come(week_1, sara) == [(71_250, 70_000)]
  expect book.to_come(week_2, sara) == [(71_250, 70_000), (71_250, 70_000)]
  expect book.to_come(week_2, lama) == [(60_000, 60_000), (60_000, 60_000)]
}

test "a miss that's entered late leaves a later completed set alone" {
  var book = sample_book()
  book.record_next(week_2, sara, :made)
  completed = book.plan(week_2)[1].done
  book.record_next(week_1, sara, :missed)
  expect book.plan(week_2)[1].done == completed and completed[0].turn.set.target == 75_000
  expect book.to_come(week_2, sara) == [(71_250, 70_000)]
}

test "a new rule doesn't reach back, and only a changed best clears her misses" {
  var book = sample_book()
  book.record_next(week_1, sara, :missed)
  book.set_rule(Rule { cut: 500 })
  _ = book.save_member(sara, "Sarah", "Morning", squat_of(100_000))
  expect book.to_come(week_2, sara)[0].0 == 71_250
  _ = book.save_member(sara, "Sarah", "Morning", squat_of(96_000))
  expect book.to_come(week_2, sara)[0].0 == 72_000
}

test "taking back the only record leaves no trace" {
  var book = sample_book()
  book.record_next(
    week_1,
    sara,
    each(Report.made, Report.missed, Report.skipped, Report.counted(3), Report.counted(8)),
  )
  book.take_back(week_1, 1, 0)
  expect book == sample_book()
}

test "a correction moves her later targets, and none of her completed sets" {
  var book = sample_book()
  for _ in 0..2 { book.record_next(week_1, sara, :made) }
  completed = book.plan(week_1)[1].done.map(record => record.turn)
  for _ in 0..2 { book.correct(week_1, 1, 0, :missed) }
  expect book.plan(week_1)[1].done.map(record => record.turn) == completed
  expect book.to_come(week_2, sara)[0].0 == 71_250
  book.correct(week_1, 1, 0, each(Report.made, Report.skipped, Report.counted(5)))
  expect book.to_come(week_2, sara)[0].0 == 75_000
}

test "an absent member's sets are skipped, and her targets stay" {
  var book = sample_book()
  book.mark_absent(week_1, sara)
  expect book.to_come(week_1, sara) == [] and book.to_come(week_1, lama).size == 2
  expect book.plan(week_1)[1].done.map(record => record.turn.set.number) == [1, 2]
  expect book.plan(week_2) == sample_book().plan(week_2)
}

test "a session that has begun keeps its lifters" {
  var book = sample_book()
  book.record_next(week_1, sara, :made)
  _ = book.save_member(lama, "Lama", "", squat_of(80_000))
  newcomer = book.save_member(none, "Hind", "Morning", squat_of(60_000))
  expect book.to_come(week_1, lama).size == 2 and book.to_come(week_2, lama) == []
  expect book.to_come(week_1, newcomer) == [] and book.to_come(week_2, newcomer).size == 2
}

test "what a record refers to can't be changed or removed" {
  var book = sample_book()
  book.record_next(week_1, sara, :made)
  expect book.save_session(week_1, squats(3)) fails :session_begun
  expect book.remove_session(week_1) fails :session_begun
  expect book.remove_member(sara) fails :member_lifted
}

test "a refusal names the first session in the timetable where she has a turn" {
  var book = sample_book()
  for week in [week_2, week_1] { book.record_next(week, sara, :made) }
  expect book.save_member(noura, "Noura", "", Map()) fails BestInUse { session: week_1 }
  book.mark_absent(week_1, noura)
  expect book.save_member(noura, "Noura", "", Map()) fails BestInUse { session: week_2 }
}

test "a member who has already lost her best can still be edited" {
  var book = sample_book()
  book.record_next(week_1, sara, :made)
  book = with_best_lost(book, sara)
  expect book.save_member(sara, "Sarah", "Morning", Map()) == sara
}

fn gym_of(bars: Str, plates: Str) -> Gym {
  Gym { bars: notation.read_bars(bars), plates: notation.read_plates(plates) }
}

// Only these members are in week 1, which has up to a bar for each unless `bars_to_use` says
// otherwise. Those in `made` have made their first sets, in that order.
fn book_for(
  bests: [(Int, Grams)],
  bars: Str,
  plates: Str = usual_plates,
  sets: Str = "3x5@75",
  bars_to_use: Count? = none,
  made: [Int] = [],
) -> Book {
  var book = sample_book()
  book.set_gym(gym_of(bars, plates))
  for member in book.members.keys() {
    if bests.first_where(pair => pair.0 == member) is some((_, best)) {
      _ = book.save_member(member, copy book.member(member).name, "Morning", squat_of(best))
    } else {
      book.remove_member(member)
    }
  }

  blocks = notation.read_blocks(sets)
  _ = book.save_session(week_1, Session {
    ..squats(1),
    blocks,
    bars: bars_to_use else Count(bests.size),
  })

  for member in made { book.record_next(week_1, member, :made) }
  book
}

// Reem and Sara have a bar each, and have made their first sets. Reem's has the only 1.25s on it.
fn reem_and_sara() -> Book {
  book_for([(reem, 55_000), (sara, 100_000)], "20, 15", sets: "1x5@60, 1x5@75", made: [reem, sara])
}

test "when plates are lost, nobody is told to add a pair that's still on another bar" {
  var book = reem_and_sara()
  book.set_gym(gym_of("20, 15", "20x2, 10x4, 5x4, 2.5x2, 1.25x2"))
  [light, heavy] = book.plan(week_1) else panic("two bars")
  expect light.on_bar() == [5000, 2500, 1250] and heavy.on_bar() == [20_000]
  expect heavy.queue[0].stack is some(stack) and stack == [20_000, 5000]
}

test "a finished bar keeps the plates that were left on it" {
  var book = reem_and_sara()
  book.record_next(week_1, reem, :skipped)
  book.set_gym(gym_of("20, 15", "20x2, 10x4, 5x4, 2.5x2, 1.25x2"))
  expect book.to_come(week_1, sara) == [(75_000, 70_000)]
}

test "taking a record back doesn't put a pair on one bar that another is about to add" {
  var book = reem_and_sara()
  book.record_next(week_1, reem, :made)
  book.set_gym(gym_of("20, 15", "20x2, 10x4, 5x4, 2.5x2, 1.25x2"))
  expect book.to_come(week_1, sara) == [(75_000, 72_500)]
  book.take_back(week_1, 0, 1)
  expect book.plan(week_1)[0].on_bar() == [5000, 2500, 1250]
  expect book.to_come(week_1, sara) == [(75_000, 70_000)]
}

test "a plate that the gym no longer owns comes off, and isn't used again" {
  var book = reem_and_sara()
  book.set_gym(gym_of("20, 15", "10x6, 5x4, 2.5x4, 1.25x2"))
  heavy = book.plan(week_1)[1]
  expect heavy.on_bar() == [20_000] and not heavy.kit.has(20_000)
  expect book.to_come(week_1, sara) == [(75_000, 75_000)]
}

test "a begun session's remaining sets use plates that are added" {
  var book = book_for([(sara, 100_000)], "20, 20", "10x2", "3x5@60", made: [sara])
  expect book.to_come(week_1, sara) == [(60_000, 40_000), (60_000, 40_000)]
  book.set_gym(gym_of("20, 20", "10x4"))
  expect book.to_come(week_1, sara) == [(60_000, 60_000), (60_000, 60_000)]
  expect book.plan(week_1)[0].done.map(record => record.turn.stack?.size) == [1]
}

test "added plates are shared among the bars that are short" {
  var book =
    book_for([(lama, 100_000), (sara, 100_000)], "20, 20", "5x4", "3x5@60", made: [lama, sara])
  book.set_gym(gym_of("20, 20", "5x8"))
  expect book.to_come(week_1, each(lama, sara)) == [(60_000, 40_000), (60_000, 40_000)]
}

test "added plates that bring no set closer leave the cards as they were" {
  var book = book_for([(sara, 100_000)], "20, 20", "10x4", "3x5@60", made: [sara])
  before = book.plan(week_1)
  book.set_gym(gym_of("20, 20", "20x2, 10x6, 1.25x2"))
  expect book.plan(week_1) == before
}

test "taking back one of her misses keeps the others, and everyone else's" {
  var book = sample_book()
  for member in [sara, lama] { book.record_next(week_1, member, :missed) }
  book.set_rule(Rule { cut: 200 })
  book.record_next(week_1, sara, :missed)
  expect book.to_come(week_2, sara)[0].0 == 57_000
  book.take_back(week_1, 1, 0)
  expect book.to_come(week_2, sara)[0].0 == 60_000 and book.to_come(week_2, lama)[0].0 == 57_000
}

fn Book.set_bars(edit self, bars: Str) { @set_gym(gym_of(bars, usual_plates)) }

test "a corrected bar is loaded for its new weight, and its records stay" {
  var book = book_for([(noura, 60_000)], "15", made: [noura])
  book.set_bars("20")
  expect read_plan(book, week_1, "load: each_end", bar: 1)
    == ["45: 10, 5", "45: 10, 2.5", "45: 10, 2.5"]
  book.take_back(week_1, 0, 0)
  expect read_plan(book, week_1, "load: each_end", bar: 1)
    == ["45: 10, 2.5", "45: 10, 2.5", "45: 10, 2.5"]
  expect book.plan(week_1)[0].on_bar() == []
}

test "a removed bar's sets have no bar until the gym has one free" {
  var book = book_for([(noura, 60_000), (sara, 80_000)], "20, 15", made: [noura, sara])
  saras = book.plan(week_1)[1]
  book.set_bars("20")
  expect read_plan(book, week_1, "load: each_end", bar: 1)
      == ["45: 10, 5", "no bar: -", "no bar: -"]
    and book.plan(week_1)[1] == saras
  book.set_bars("20, 10")
  expect read_plan(book, week_1, "load: each_end", bar: 1)
    == ["45: 10, 5", "45: 10, 5, 2.5", "45: 10, 5, 2.5"]
  expect book.plan(week_1)[1] == saras
}

test "a bar is replaced by the heaviest that its lightest set to come allows" {
  var book = book_for([(noura, 25_000)], "15", sets: "1x5@80, 2x5@70", made: [noura])
  book.set_bars("20, 10")
  expect read_plan(book, week_1, "load: each_end", bar: 1)
    == ["20: 2.5", "17.5: 2.5, 1.25", "17.5: 2.5, 1.25"]
}

test "an older book's records are on the bar that their session had" {
  book = json.decode_saved<Book>(older_book)
  expect book.plan(2)[0].done.map(record => (record.turn.bar, record.turn.weight()))
    == [(15_000, 45_000)]
  expect json.decode_saved<Book>(json.encode(book)) == book
}

test "an older book's misses are put in timetable order, and can still be taken back" {
  var book = json.decode_saved<Book>(book_before_rises)
  expect book.best(noura, "Squat")?.weight_now() == 58_193
  expect json.decode_saved<Book>(json.encode(book)) == book
  book.take_back(2, 0, 0)
  expect book.best(noura, "Squat")?.weight_now() == 66_506
}

test "an older book has the rise that a new one starts with" {
  expect json.decode_saved<Book>(book_before_rises).rule
    == Rule { cut: 125, rise: 25, extra_reps: 2 }
}

fn Book.bars(self) -> List<Grams?> {
  @plan(week_1).map(station => if station.is_gone { none } else { station.bar })
}

// Noura is at the first bar and Sara at the second, and each has made one set of two.
fn noura_and_sara(bars: Str) -> Book {
  book_for([(noura, 60_000), (sara, 80_000)], bars, sets: "2x5@75", made: [noura, sara])
}

test "a bar that the gym still owns stays, and the others choose in their order" {
  (before, after, expected) = each(
    ("20, 15", "20, 10", [some(Grams(10_000)), 20_000]),
    ("20, 15", "10, 25, 12", [some(Grams(25_000)), 12_000]),
    ("20, 15", "10", [some(Grams(10_000)), none]),
    ("20, 15", "70, 50", [some(Grams(50_000)), 70_000]),
    ("20, 20", "20", [some(Grams(20_000)), none]),
    ("20, 20", "15, 20", [some(Grams(20_000)), 15_000]),
  )
  var book = noura_and_sara(before)
  book.set_bars(after)
  expect book.bars() == expected
}

test "a session keeps its new bar, whatever else changes" {
  var book = noura_and_sara("20, 15")
  book.set_bars("20, 10, 12")
  book.set_bars("20, 10, 12, 15")
  _ = book.save_member(noura, "Noura", "Morning", squat_of(15_000))
  expect book.bars() == [12_000, 20_000]
}

test "bars that are cleared and typed in again are as they were" {
  var book = noura_and_sara("20, 15")
  book.set_bars("")
  expect book.bars() == [none, none]
  book.set_bars("20, 15")
  expect book == noura_and_sara("20, 15")
}

test "a finished bar is replaced only when a record is taken back, and then for good" {
  var book = noura_and_sara("20, 15")
  book.record_next(week_1, noura, :made)
  book.set_bars("20, 10")
  expect book.plan(week_1)[0].bar == 15_000
  book.take_back(week_1, 0, 1)
  book.set_bars("20, 10, 15")
  expect read_plan(book, week_1, "load: each_end", bar: 1) == ["45: 10, 5", "45: 10, 5, 2.5"]
}

test "a bar that's gone takes no share of added plates" {
  var book =
    book_for([(lama, 100_000), (sara, 100_000)], "20, 20", "5x4", "3x5@60", made: [lama, sara])
  book.set_gym(gym_of("20", "5x8"))
  expect book.to_come(week_1, lama) == [(60_000, 50_000), (60_000, 50_000)]
}

test "she can go to the session's other bars, and then to each idle weight, heaviest first" {
  var book = noura_and_sara("20, 20")
  book.set_bars("10, 20, 15, 20, 10, 20")
  expect book.destinations(week_1, noura) == [:bar(1), :idle(20_000), :idle(15_000), :idle(10_000)]
  book.set_bars("20, 20")
  expect book.destinations(week_1, sara) == [:bar(0)]
}

test "a bar that has finished isn't idle, and one that's gone isn't offered" {
  var book = noura_and_sara("20, 15")
  book.record_next(week_1, noura, :made)
  expect book.destinations(week_1, sara) == [:bar(0)]
  book.set_bars("20, 10")
  expect book.destinations(week_1, sara) == [:idle(10_000)]
}

test "a move needs a begun session, a set to come and another bar" {
  var book = noura_and_sara("20, 15")
  expect book.destinations(week_2, noura) fails :not_begun
  book.record_next(week_1, noura, :made)
  expect book.destinations(week_1, noura) fails :nothing_to_come
  book.set_bars("20")
  expect book.destinations(week_1, sara) fails :no_other_bar
}

const one_small_pair = "10x20, 5x20, 2.5x20, 1.25x2"

// Sara has made her first set, at 45. Lama needs the only 1.25s, on the 20 kg bar or on the 15.
fn lama_and_sara() -> Book {
  book_for([(lama, 50_000), (sara, 60_000)], "20, 15, 10", one_small_pair, bars_to_use: 1, made: [
    sara,
  ])
}

fn Book.loads_of(self, member: Int) -> List<Int?> {
  @to_come(week_1, member).map(((_, load)) => load)
}

test "her new bar gets the plates that her old one no longer needs" {
  var book = lama_and_sara()
  expect book.move_lifter(week_1, lama, :idle(15_000)) == 1 and book.bars() == [20_000, 15_000]
  expect read_plan(book, week_1, "load: each_end", bar: 1) == List.filled(3, "45: 5, 2.5, 2.5, 2.5")
  expect read_plan(book, week_1, "load: each_end", bar: 2) == List.filled(3, "37.5: 10, 1.25")
  expect book.plan(week_1).map(station => cards.kit_text(station))
    == ["5 x 2, 2.5 x 6", "10 x 2, 1.25 x 2"]
}

test "a pair that another lifter needs at her old bar stays with it" {
  (saras_best, first) = each((Grams(50_000), lama), (Grams(50_000), sara), (Grams(70_000), sara))
  var book = book_for(
    [(lama, 50_000), (sara, saras_best)],
    "20, 15",
    one_small_pair,
    bars_to_use: 1,
    made: [first],
  )
  saras = book.loads_of(sara)
  _ = book.move_lifter(week_1, lama, :idle(15_000))
  expect book.loads_of(lama).all(load => load == 35_000) and book.loads_of(sara) == saras
}

test "a pair that's on her old bar goes with her, if nobody needs it there" {
  var book = book_for(
    [(lama, 50_000), (sara, 60_000)],
    "20, 15",
    one_small_pair,
    bars_to_use: 1,
    made: [lama],
  )
  _ = book.move_lifter(week_1, lama, :idle(15_000))
  expect book.loads_of(lama) == [37_500, 37_500] and book.loads_of(sara) == [45_000, 45_000, 45_000]
  expect book.plan(week_1).map(station => station.strips) == [[1], []]
}

test "what she left on a bar stays free for a later edit" {
  var book = book_for([(lama, 80_000)], "20, 20", "20x2, 10x4", bars_to_use: 1, made: [lama])
  _ = book.move_lifter(week_1, lama, :idle(20_000))
  expect book.loads_of(lama) == [60_000, 60_000] and book.plan(week_1)[0].on_bar() == [20_000]
  if each(true, false) {
    _ = book.save_member(lama, "Lama", "Morning", squat_of(110_000))
  } else {
    book.set_gym(gym_of("20, 20", "20x2, 10x2"))
  }

  [left, hers] = book.plan(week_1) else panic("two bars")
  expect left.on_bar() == [] and hers.kit.has(20_000)
  expect hers.sources == [station.Source { after: 0, bar: 0, plates: [20_000] }]
}

test "her new bar has first pick of those plates, though a third bar is short of them" {
  var book = book_for(
    [(noura, 30_000), (lama, 50_000), (sara, 60_000)],
    "20, 20, 15",
    one_small_pair,
    bars_to_use: 1,
    made: [sara],
  )
  _ = book.move_lifter(week_1, noura, :idle(20_000))
  expect book.loads_of(noura) == [20_000, 20_000, 20_000]
  _ = book.move_lifter(week_1, lama, :idle(15_000))
  expect book.loads_of(lama) == [37_500, 37_500, 37_500]
  expect book.loads_of(noura) == [20_000, 20_000, 20_000]
}

test "those who stay behind still rest between their sets" {
  bests: List<(Int, Grams)> = [(noura, 40_000), (lama, 50_000), (sara, 60_000)]
  var book = book_for(bests, "20, 15", usual_plates, bars_to_use: 1, made: [noura])
  _ = book.move_lifter(week_1, each(lama, sara), :idle(15_000))
  lifters = cards.lines(book.plan(week_1)[0]).map(line => line.turn.set.member)
  expect lifters.size == 6 and lifters.chunks_by(member => member).size == 6
}

test "she can be moved off a bar that's gone" {
  var book = noura_and_sara("20, 15")
  book.set_bars("20")
  _ = book.move_lifter(week_1, noura, :bar(1))
  expect book.loads_of(noura) == [45_000]
    and read_plan(book, week_1, "load: each_end", bar: 1) == ["45: 10, 5"]
}

test "a move doesn't cost a member who has lost her best the turns that wait for a new one" {
  var book = with_best_lost(lama_and_sara(), sara)
  _ = book.move_lifter(week_1, lama, :idle(15_000))
  _ = book.save_member(sara, "Sara", "Morning", squat_of(60_000))
  expect read_plan(book, week_1, "load: each_end", bar: 1) == List.filled(3, "45: 5, 2.5, 2.5, 2.5")
}

fn Book.turns_at_each_bar(self, member: Int) -> List<Int> {
  @plan(week_1).map(station => station.queue.count(turn => turn.set.member == member))
}

test "a set that's taken back goes to her latest bar, even after she has finished" {
  var book = lama_and_sara()
  for bar in [15_000, 10_000] {
    book.record_next(week_1, lama, :made)
    _ = book.move_lifter(week_1, lama, :idle(bar))
  }

  _ = book.move_lifter(week_1, lama, :bar(1))
  book.record_next(week_1, lama, :made)
  book.take_back(week_1, 0, 1)
  expect book.turns_at_each_bar(lama) == [0, 1, 0]
  expect book.turns_at_each_bar(sara) == [2, 0, 0]
}

test "her old bar gives up the plates of a set that's taken back" {
  var book = lama_and_sara()
  book.record_next(week_1, lama, :made)
  book.set_gym(gym_of("20, 15", "10x20, 5x20, 2.5x20, 1.25x4"))
  _ = book.move_lifter(week_1, lama, :idle(15_000))
  expect book.plan(week_1)[0].kit.has(1250)
  book.take_back(week_1, 0, 1)
  expect not book.plan(week_1)[0].kit.has(1250) and book.loads_of(lama) == [37_500, 37_500, 37_500]
}

test "a move is forgotten once the session has no records" {
  var book = lama_and_sara()
  _ = book.move_lifter(week_1, lama, :idle(15_000))
  book.take_back(week_1, 0, 0)
  book.record_next(week_1, sara, :made)
  expect book == lama_and_sara()
}
