import ./sample { lama, noura, reem, sample_book, sara, squats, week_1, week_2 }

// The target and the weight on the bar, for each of her sets to come.
fn Book.to_come(self, session: Int, member: Int) -> List<(Int, Int?)> {
  @plan(session).flat_map(
    station => station.queue
      .filter(turn => turn.set.member == member)
      .map(turn => (turn.set.target, station.weight_of(turn)))
  )
}

fn squat_of(grams: Grams) -> Map<Text, Grams> { Map.of_pairs([("Squat", grams)]) }

test "percentages become weights that the gym can load" {
  book = sample_book()
  expect book.to_come(week_1, noura) == [(30_000, 30_000), (30_000, 30_000)]
  expect book.to_come(week_1, reem) == [(37_500, 37_500), (37_500, 37_500)]
  expect book.to_come(week_1, lama) == [(60_000, 60_000), (60_000, 60_000)]
  expect book.to_come(week_2, sara) == [(75_000, 75_000), (75_000, 75_000)]
}

test "a new best lift changes the plan, which rounds down" {
  var book = sample_book()
  _ = book.save_member(sara, "Sara", "Morning", squat_of(106_000))
  expect book.to_come(week_1, sara)[0] == (79_500, 75_000)  // The light bar has the only 1.25s.
}

test "a session is for those of its group who have a best in its lift" {
  var book = sample_book()
  _ = book.save_member(noura, "Noura", "Evening", squat_of(40_000))
  _ = book.save_member(reem, "Reem", "Morning", Map.of_pairs([("Bench", 30_000)]))
  book.remove_member(lama)
  expect book.to_come(week_1, each(noura, reem, lama)) == []
  expect book.to_come(week_1, sara).size == 2
}

test "the timetable goes by week, then day, then the order of entry" {
  var book = sample_book()
  later_day = book.save_session(none, Session { ..squats(1), day: 2 })
  same_day = book.save_session(none, squats(1))
  expect book.timetable() == [week_1, same_day, later_day, week_2]
  book.remove_session(week_1)
  expect book.timetable() == [same_day, later_day, week_2]
}

fn Book.record_next(edit self, session: Int, member: Int, outcome: Outcome) {
  for bar, station in @plan(session) {
    if station.queue.find_where(turn => turn.set.member == member) is some(at) {
      return @record(session, bar, at, outcome)
    }
  }

  panic("she has no turn left")
}

test "a miss lowers her next set and her later weeks, and nobody else's" {
  var book = sample_book()
  book.record_next(week_1, sara, :missed)
  expect book.to_come(week_1, sara) == [(71_250, 70_000)]
  expect book.to_come(week_2, sara) == [(71_250, 70_000), (71_250, 70_000)]
  expect book.to_come(week_2, lama) == [(60_000, 60_000), (60_000, 60_000)]
}

test "a miss that's entered late leaves a later completed set alone" {
  var book = sample_book()
  book.record_next(week_2, sara, :made)
  completed = book.plan(week_2)[1].done
  book.record_next(week_1, sara, :missed)
  expect book.plan(week_2)[1].done == completed and completed[0].turn.set.target == 75_000
  expect book.to_come(week_2, sara) == [(71_250, 70_000)]
}

test "a new rule doesn't reach back, and only a changed best clears her misses" {
  var book = sample_book()
  book.record_next(week_1, sara, :missed)
  book.set_rule(Rule { cut: 500 })
  _ = book.save_member(sara, "Sarah", "Morning", squat_of(100_000))
  expect book.to_come(week_2, sara)[0].0 == 71_250
  _ = book.save_member(sara, "Sarah", "Morning", squat_of(96_000))
  expect book.to_come(week_2, sara)[0].0 == 72_000
}

test "taking back the only record leaves no trace" {
  var book = sample_book()
  book.record_next(week_1, sara, each(Outcome.all))
  book.take_back(week_1, 1, 0)
  expect book == sample_book()
}

test "an absent member's sets are skipped, and her targets stay" {
  var book = sample_book()
  mark_absent(edit book, week_1, sara)
  expect book.to_come(week_1, sara) == [] and book.to_come(week_1, lama).size == 2
  expect book.plan(week_1)[1].done.map(record => record.turn.set.number) == [1, 2]
  expect book.plan(week_2) == sample_book().plan(week_2)
}

test "a session that has begun keeps its lifters" {
  var book = sample_book()
  book.record_next(week_1, sara, :made)
  _ = book.save_member(lama, "Lama", "", squat_of(80_000))
  newcomer = book.save_member(none, "Hind", "Morning", squat_of(60_000))
  expect book.to_come(week_1, lama).size == 2 and book.to_come(week_2, lama) == []
  expect book.to_come(week_1, newcomer) == [] and book.to_come(week_2, newcomer).size == 2
}

test "what a record refers to can't be changed or removed" {
  var book = sample_book()
  book.record_next(week_1, sara, :made)
  expect book.save_session(week_1, squats(3)) fails :session_begun
  expect book.remove_session(week_1) fails :session_begun
  expect book.remove_member(sara) fails :member_lifted
}
