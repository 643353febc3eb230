const missed = Place { week: 2, day: 3, session: 7, set: 2 }

fn after_one_miss(start: Start) -> Best {
  var best = Best(100_000)
  best.adjust(missed, :cut(100, start))
  best
}

test "a target is a percentage of the best lift, rounded down to the gram" {
  expect Best(62_500).target(725, missed) == 45_312
}

test "a miss lowers later sessions, whenever they were entered" {
  later = each(
    Place { week: 3, day: 1, session: 1, set: 1 },
    Place { week: 2, day: 4, session: 1, set: 1 },
    Place { week: 2, day: 3, session: 8, set: 1 },
  )
  expect after_one_miss(each(Start.all)).target(800, later) == 72_000
}

test "a miss leaves itself and earlier sets alone" {
  earlier = each(
    missed,
    Place { ..missed, set: 1 },
    Place { week: 1, day: 7, session: 9, set: 9 },
    Place { week: 2, day: 2, session: 9, set: 9 },
    Place { week: 2, day: 3, session: 6, set: 9 },
  )
  expect after_one_miss(each(Start.all)).target(800, earlier) == 80_000
}

test "the rule says whether the rest of the session is lowered" {
  next = Place { ..missed, set: 3 }
  expect after_one_miss(:next_set).target(800, next) == 72_000
  expect after_one_miss(:next_session).target(800, next) == 80_000
}

test "a second miss takes its cut from what the first left, until it's forgotten" {
  var best = after_one_miss(:next_set)
  best.adjust(Place { ..missed, set: 3 }, :cut(50, :next_set))
  expect best.target(1000, Place { ..missed, set: 4 }) == 85_500
  best.adjust(missed, none)
  expect best.target(1000, Place { ..missed, set: 4 }) == 95_000
}

test "cuts apply in timetable and set order, however they were recorded" {
  later = each(Place { ..missed, set: 3 }, Place { ..missed, week: 3, set: 1 })
  var cuts = [(missed, Cut(125)), (later, Cut(50))]
  if each(true, false) { cuts.reverse() }
  var best = Best(70_007)
  for (place, by) in cuts { best.adjust(place, :cut(by, :next_set)) }
  expect best.weight_now() == 58_193  // The other order rounds to 58.192.
}

const earned = Place { ..missed, set: whole_session }

test "a rise adds its percentage, up to the estimate" {
  (estimate, expected) = each(
    (some(Grams(72_833)), 71_750),
    (some(Grams(70_916)), 70_916),
    (some(Grams(49_000)), 70_000),
    (none, 70_000),
  )
  var best = Best(70_000)
  best.adjust(earned, :rise(25, estimate))
  expect best.working_weight(Place { ..earned, session: 8 }) == expected
  expect best.working_weight(each(Place { ..earned, set: 9 }, Place { ..earned, day: 2 })) == 70_000
}

test "a rise wins back an earlier cut whatever the estimate, up to her entered best" {
  (by, expected) = each((Rise(25), 68_162), (Rise(200), 70_000))
  var best = Best(70_000)
  best.adjust(earned, :rise(by, each(none, some(Grams(67_833)))))
  best.adjust(Place { ..missed, week: 1 }, :cut(50, :next_set))
  expect best.weight_now() == expected
}

test "a working best that's over the ceiling stays as it is" {
  var best = Best(70_000)
  best.adjust(earned, :rise(25, 72_833))
  best.adjust(Place { ..earned, week: 3 }, :rise(25, 49_000))
  expect best.weight_now() == 71_750
}

type Small = Int where 0 <= it <= 3

test "what a cut or a rise leaves is her working best without the later ones" (
  weight: Grams,
  effects: List<(Small, Small, Effect)>,
  week: Small,
  set: Small,
) {
  var all = Best(weight), so_far = Best(weight), expected: Effect? = none
  for (its_week, its_set, effect) in effects {
    place = Place { ..missed, week: its_week, set: its_set }
    all.adjust(place, effect)
    if (its_week, its_set) <= (week, set) { so_far.adjust(place, effect) }
    if (its_week, its_set) == (week, set) { expected = effect }
  }

  expect all.change_at(Place { ..missed, week, set })
    == expected.map(effect => (effect, so_far.weight_now()))
}
