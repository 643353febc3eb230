import ./sample { lama, noura, reem, sample_book, sara, squats, week_1, week_2 }

// The target and the weight on the bar, for each of her sets to come.
fn Book.to_come(self, session: Int, member: Int) -> List<(Int, Int?)> {
  @plan(session).flat_map(
    station => station.queue
      .filter(turn => turn.set.member == member)
      .map(turn => (turn.set.target, station.weight_of(turn)))
  )
}

fn squat_of(grams: Grams) -> Map<Text, Grams> { Map.of_pairs([("Squat", grams)]) }

test "percentages become weights that the gym can load" {
  book = sample_book()
  expect book.to_come(week_1, noura) == [(30_000, 30_000), (30_000, 30_000)]
  expect book.to_come(week_1, reem) == [(37_500, 37_500), (37_500, 37_500)]
  expect book.to_come(week_1, lama) == [(60_000, 60_000), (60_000, 60_000)]
  expect book.to_come(week_2, sara) == [(75_000, 75_000), (75_000, 75_000)]
}

test "a new best lift changes the plan, which rounds down" {
  var book = sample_book()
  _ = book.save_member(sara, "Sara", "Morning", squat_of(106_000))
  expect book.to_come(week_1, sara)[0] == (79_500, 75_000)  // The light bar has the only 1.25s.
}

test "a session is for those of its group who have a best in its lift" {
  var book = sample_book()
  _ = book.save_member(noura, "Noura", "Evening", squat_of(40_000))
  _ = book.save_member(reem, "Reem", "Morning", Map.of_pairs([("Bench", 30_000)]))
  book.remove_member(lama)
  expect book.to_come(week_1, each(noura, reem, lama)) == []
  expect book.to_come(week_1, sara).size == 2
}

test "the timetable goes by week, then day, then the order of entry" {
  var book = sample_book()
  later_day = book.save_session(none, Session { ..squats(1), day: 2 })
  same_day = book.save_session(none, squats(1))
  expect book.timetable() == [week_1, same_day, later_day, week_2]
  book.remove_session(week_1)
  expect book.timetable() == [same_day, later_day, week_2]
}
