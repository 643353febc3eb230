const missed = Place { week: 2, day: 3, session: 7, set: 2 }

fn after_one_miss(start: Start) -> Best {
  var best = Best { weight: 100_000 }
  best.add_miss(Miss { place: missed, rule: Rule { cut: 100, start } })
  best
}

test "a target is a percentage of the best lift, rounded down to the gram" {
  expect Best { weight: 62_500 }.target(725, missed) == 45_312
}

test "a miss lowers later sessions, whenever they were entered" {
  later = each(
    Place { week: 3, day: 1, session: 1, set: 1 },
    Place { week: 2, day: 4, session: 1, set: 1 },
    Place { week: 2, day: 3, session: 8, set: 1 },
  )
  expect after_one_miss(each(Start.all)).target(800, later) == 72_000
}

test "a miss leaves itself and earlier sets alone" {
  earlier = each(
    missed,
    Place { ..missed, set: 1 },
    Place { week: 1, day: 7, session: 9, set: 9 },
    Place { week: 2, day: 2, session: 9, set: 9 },
    Place { week: 2, day: 3, session: 6, set: 9 },
  )
  expect after_one_miss(each(Start.all)).target(800, earlier) == 80_000
}

test "the rule says whether the rest of the session is lowered" {
  next = Place { ..missed, set: 3 }
  expect after_one_miss(:next_set).target(800, next) == 72_000
  expect after_one_miss(:next_session).target(800, next) == 80_000
}

test "a second miss takes its cut from what the first left, until it's forgotten" {
  var best = after_one_miss(:next_set)
  best.add_miss(Miss { place: Place { ..missed, set: 3 }, rule: Rule { cut: 50 } })
  expect best.target(1000, Place { ..missed, set: 4 }) == 85_500
  best.forget_miss(missed)
  expect best.target(1000, Place { ..missed, set: 4 }) == 95_000
}
