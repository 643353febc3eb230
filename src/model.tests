// Runs a coach's steps on a Book, and on a plain model that's written from the rules in NOTES.md.
import ./book { Book }
import ./gym { Gym }
import ./sample { noura, sample_book, squats, week_1, week_2 }
import ./station { Outcome, Record, Station }
import ./targets { Cut, Rule, Start }
import ./units { Grams }

type Week = Int where 1 <= it <= 2
type Lifter = Int where 0 <= it <= 3
type Owned = Int where 0 <= it <= 7

type Step =
  | record(Week, u8, u8, Outcome)
  | take_back(Week, u8, u8)
  | new_best(Lifter, u8)
  | new_rule(Cut, Start)
  | new_plates([Owned; 5])

type Steps = List<Step> where it.size <= 25
type Missed { member: Int, week: Int, set: Int, cut: Int, start: Start }

type Model {
  bests: List<Int> = [40_000, 50_000, 80_000, 100_000],
  cut: Int = 50,
  start: Start = :next_set,
  misses: List<Missed> = [],
  // By week and bar.
  records: Map<(Int, Int), List<Record>> = Map(),
}

fn session_of(week: Int) -> Int {
  if week == 1 { week_1 } else { week_2 }
}

fn Model.target(self, member: Int, week: Int, set: Int) -> Int {
  var best = @bests[member - noura]
  for miss in @misses {
    is_later =
      week > miss.week or (week == miss.week and set > miss.set and miss.start is :next_set)
    if miss.member == member and is_later { best -= (best * miss.cut).ceil_div(1000) }
  }

  best * 3 / 4
}

fn take_step(edit book: Book, edit model: Model, step: Step) {
  match step {
    :record(week, bar_choice, turn_choice, outcome) => {
      before = book.plan(session_of(week))
      bar = Int(bar_choice) % before.size
      if before[bar].queue.is_empty() { return }
      at = Int(turn_choice) % before[bar].queue.size
      turn = before[bar].queue[at]
      book.record(session_of(week), bar, at, outcome)
      model.records.get_or_insert((week, bar), []).push(Record { turn, outcome })
      if outcome is :missed {
        model.misses.push(Missed {
          member: turn.set.member,
          week,
          set: turn.set.number,
          cut: model.cut,
          start: model.start,
        })
      }

      // The printed cards stay good, apart from that of a bar where a set was missed.
      for other, station in book.plan(session_of(week)) {
        if other != bar { expect station == before[other] }
        if outcome is not :missed {
          expect station.queue == before[other].queue.filter(next => next != turn)
        }
      }
    }
    :take_back(week, bar_choice, record_choice) => {
      bar = Int(bar_choice) % 2
      edit records = model.records.get_or_insert((week, bar), [])
      if records.is_empty() { return }
      at = Int(record_choice) % records.size
      set = records.remove(at).turn.set
      book.take_back(session_of(week), bar, at)
      model.misses.retain(
        miss => (miss.member, miss.week, miss.set) != (set.member, week, set.number)
      )
    }
    :new_best(lifter, kilos) => {
      best = Grams(1000 + Int(kilos) * 500)
      if best != model.bests[lifter] { model.misses.retain(miss => miss.member != noura + lifter) }
      model.bests[lifter] = best
      _ = book.save_member(noura + lifter, "Lifter {lifter}", "Morning", Map.of_pairs([
        ("Squat", best),
      ]))
    }
    :new_rule(cut, start) => {
      (model.cut, model.start) = (cut, start)
      book.set_rule(Rule { cut, start })
    }
    :new_plates(counts) => {
      var owned = Gym { bars: book.gym.bars }
      for at, plate in [20_000, 15_000, 5000, 2500, 1250] {
        if counts[at] > 0 { owned.plates[plate] = counts[at] }
      }

      book.set_gym(owned)
    }
  }
}

fn check_week(book: Book, model: Model, week: Int) {
  stations = book.plan(session_of(week))
  var sets = List<(Int, Int)>(), needed = Map<Grams, Int>()
  for bar, station in stations {
    expect station.done == (model.records.get((week, bar)) else [])
    sets.append(station.done.map(record => (record.turn.set.member, record.turn.set.number)))

    var most_on_bar = Map<Grams, Int>()
    for turn in station.queue {
      sets.push((turn.set.member, turn.set.number))
      target = model.target(turn.set.member, week, turn.set.number)
      expect turn.set.target == target and (turn.stack is none) == (target < station.bar)
      stack = turn.stack else continue
      both_ends = stack + stack
      expect station.bar + both_ends.sum(plate => Int(plate)) <= target
      for plate in both_ends {
        edit most = most_on_bar.get_or_insert(plate, 0)
        most = max(most, both_ends.count(other => other == plate))
      }
    }

    for plate, count in most_on_bar { needed.get_or_insert(plate, 0) += count }
  }

  for plate, count in needed {
    expect book.gym.plates.get(plate) is some(owned) and count <= owned
  }

  expect sets.sorted() == List.filled_by(8, at => (noura + at / 2, 1 + at % 2))
}

test "whatever the coach does, the plan keeps the rules" (steps: Steps) {
  var book = sample_book(), model = Model {}
  for step in steps {
    take_step(edit book, edit model, step)
    for week in 1..=2 { check_week(book, model, week) }
  }
}
