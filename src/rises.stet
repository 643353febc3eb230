// Whether a member's records in a session earn her a rise.
import ./station { Record }
import ./targets { Effect, Rule }
import ./units { Grams, max_grams }

// The best lift that the record suggests. Only an open set that has a bar and a count gives one.
pub spec fn suggests(record: Record, grams: Int) -> Bool {
  record.turn.set.is_open
    and record.turn.stack is some(stack)
    and record.reps() is some(reps)
    and grams
      == min((record.turn.bar + 2 * stack.sum(plate => Int(plate))) * (30 + reps) / 30, 1_000_000)
}

fn estimate(record: Record) -> Grams? {
  claim every grams: Int {
    suggests(record, grams) == (result is some(its) and its == grams)
  }

  if not record.turn.set.is_open { return none }
  (load, reps) = (try record.turn.weight(), try record.reps())
  Grams(min(load * (30 + reps) / 30, max_grams))
}

spec fn is_highest_estimate(estimate: Grams?, records: [Record]) -> Bool {
  (every record in records {
    every grams: Int {
      if suggests(record, grams) { estimate is some(highest) and grams <= highest }
    }
  })
    and if estimate is some(highest) {
      any record in records { suggests(record, highest) }
    }
}

// `records` are hers, and the session has `sets` sets.
pub fn earned(records: [Record], sets: Int, rule: Rule) -> Effect? {
  claim (result is not none)
    == (rule.rise > 0
      and records.size == sets
      and (every record in records { record.outcome is :made })
      and any record in records {
        record.turn.set.is_open
          and record.reps() is some(reps)
          and reps - record.turn.set.reps >= rule.extra_reps
      })

  claim if result is some(effect) {
    effect is :rise(by, highest) and by == rule.rise and is_highest_estimate(highest, records)
  }

  are_all_made = records.size == sets and records.all(record => record.outcome is :made)
  if rule.rise == 0 or not are_all_made { return none }
  if not records.any(record => beats_its_reps(record, rule.extra_reps)) { return none }
  :rise(rule.rise, records.filter_map(record => estimate(record)).max())
}

fn beats_its_reps(record: Record, extra: Int) -> Bool {
  record.turn.set.is_open and record.reps() is some(reps) and reps >= record.turn.set.reps + extra
}
