// A small gym with one group, for the tests of other modules.
import json
import ./book { Block, Book, Session }
import ./cards
import ./gym { Gym }
import ./station { Outcome, Report }
import ./units

pub const noura = 1
pub const reem = 2
pub const lama = 3
pub const sara = 4
pub const week_1 = 5
pub const week_2 = 6

// The plates of `sample_book`, as the coach would type them.
pub const usual_plates = "20x2, 10x4, 5x4, 2.5x4, 1.25x2"

pub fn squats(week: book.Count) -> Session {
  blocks: List<Block> = [Block { sets: 2, reps: 5, share_of_best: 750 }]
  Session { group: "Morning", week, day: 1, lift: "Squat", blocks, bars: 2 }
}

pub fn sample_book() -> Book {
  var sample = Book.new()
  sample.set_gym(Gym {
    bars: [20_000, 15_000],
    plates: Map.of_pairs([(20_000, 2), (10_000, 4), (5000, 4), (2500, 4), (1250, 2)]),
  })

  for (name, best) in [("Noura", 40_000), ("Reem", 50_000), ("Lama", 80_000), ("Sara", 100_000)] {
    _ = sample.save_member(none, name, "Morning", Map.of_pairs([("Squat", units.Grams(best))]))
  }

  for week in 1..=2 { _ = sample.save_session(none, squats(week)) }
  sample
}

// Each line of a session's cards, written as `pattern` with the names of its columns filled in. So
// "lifter set at load mark" gives "Lama 1 at 40 made", and then "Lama 2 at 40" for a turn to come.
// It can be narrowed to one bar, numbered from 1, or to one lifter's turns to come.
pub fn read_plan(
  planned: Book,
  id: Int,
  pattern: Str,
  bar: Size? = none,
  to_come_for: Str? = none,
) -> List<Text> {
  plan = planned.plan(id)
  stations = if bar is some(number) { plan[number - 1..number] } else { plan[..] }
  var lines = stations.flat_map(station => cards.lines(station))
  if to_come_for is some(name) {
    lines.retain(line => line.outcome is none and cards.cell(planned, line, :lifter) == name)
  }

  lines.map(line => {
    words = pattern.words().map(word => {
      name = word.trim_suffix(":")
      column = cards.Column.from_name(name) else return Text(word)
      word.replace(name, cards.cell(planned, line, column))
    })

    Text(words.join(" ").trim_suffix(" [ ]"))
  })
}

// The report that gives this outcome, without a count.
pub table plainly(outcome: Outcome) -> Report {
  :made    => :made
  :missed  => :missed
  :skipped => :skipped
}

// As it was saved before turns had a bar of their own. Noura made set 1 of session 2 on a 15 kg
// bar, and then the gym's bars became `20`.
pub const older_book = `{"gym":{"bars":[20000],"plates":[[20000,2],[10000,4],[5000,4],[2500,4],`
  + `[1250,2]]},"rule":{"cut":50,"start":"next_set"},"members":[[1,{"name":"Noura",`
  + `"group":"Morning","bests":{"Squat":{"weight":60000,"misses":[]}}}]],"sessions":[[2,`
  + `{"group":"Morning","week":1,"day":1,"lift":"Squat","blocks":[{"sets":3,"reps":5,`
  + `"share_of_best":750}],"bars":2}]],"begun":[[2,[{"bar":15000,"kit":[10000,5000],"done":[`
  + `{"turn":{"set":{"member":1,"number":1,"reps":5,"share_of_best":750,"target":45000},`
  + `"stack":[10000,5000]},"outcome":"made"}],"queue":[`
  + `{"set":{"member":1,"number":2,"reps":5,"share_of_best":750,"target":45000},`
  + `"stack":[10000,5000]},`
  + `{"set":{"member":1,"number":3,"reps":5,"share_of_best":750,"target":45000},`
  + `"stack":[10000,5000]}]}]]],"last_id":2}`

// As it was saved before there were rises. Noura's best is 70.007. She missed week 2's only set at
// a cut of 5%, and then week 1's at 12.5%.
pub const book_before_rises = `{"gym":{"bars":[20000],"plates":[[20000,2],[10000,4],[5000,4],[2500,`
  + `4],[1250,2]]},"rule":{"cut":125,"start":"next_set"},"members":[[1,{"name":"Noura",`
  + `"group":"Morning","bests":{"Squat":{"weight":70007,"misses":[{"place":{"week":2,"day":1,`
  + `"session":3,"set":1},"rule":{"cut":50,"start":"next_set"}},{"place":{"week":1,"day":1,`
  + `"session":2,"set":1},"rule":{"cut":125,"start":"next_set"}}]}}}]],"sessions":[[2,`
  + `{"group":"Morning","week":1,"day":1,"lift":"Squat","blocks":[{"sets":1,"reps":5,`
  + `"share_of_best":750}],"bars":2}],[3,{"group":"Morning","week":2,"day":1,"lift":"Squat",`
  + `"blocks":[{"sets":1,"reps":5,"share_of_best":750}],"bars":2}]],"begun":[[3,`
  + `[{"stet_version":2,"bar":20000,"is_gone":false,"kit":[10000,5000,1250],`
  + `"done":[{"turn":{"set":{"member":1,"number":1,"reps":5,"share_of_best":750,"target":52505},`
  + `"bar":20000,"stack":[10000,5000,1250]},"outcome":"missed"}],"queue":[]}]],[2,`
  + `[{"stet_version":2,"bar":20000,"is_gone":false,"kit":[10000,5000,1250],`
  + `"done":[{"turn":{"set":{"member":1,"number":1,"reps":5,"share_of_best":750,"target":52505},`
  + `"bar":20000,"stack":[10000,5000,1250]},"outcome":"missed"}],"queue":[]}]]],"last_id":3}`

// The book as an older program could save it, with her best squat misspelled.
pub fn with_best_lost(saved: Book, member: Int) -> Book {
  name = "\"name\":\"{saved.member(member).name}\""
  text = json.encode(saved)
  (before, some(rest)) = text.cut_text(name) else panic("she isn't in the book")
  (hers, some(after)) = rest.cut_text(`"Squat":`) else panic("she has no best squat")
  json.decode_saved<Book>("{before}{name}{hers}\"Sqaut\":{after}")
}
