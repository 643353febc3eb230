// A member's targets, and the coach's rule that lowers and raises them.
import json { Json }
import ./units { Grams, Permille }

// Tenths of a percent.
pub type Cut = Int where 1 <= it <= 999
pub type Rise = Int where 0 <= it <= 200

pub type ExtraReps = Int where 0 <= it <= 99

pub table Start | words: Str {
  next_set      | "from the next set"
  next_session  | "from the next session"
}

// `cut` and `start` are for a miss. `rise` is for beating an open set by `extra_reps`, unless
// it's 0.
pub data Rule {
  cut: Cut = 50,
  start: Start = :next_set,
  rise: Rise = 25,
  extra_reps: ExtraReps = 2,
}

// Where a set comes in the plan. `session` is an id, which orders the sessions of one day.
pub data Place { week: Int, day: Int, session: Int, set: Int }

// A rise belongs to no one set, so its place has this for a number. No session has a cut as well.
pub const whole_session = 0

// It keeps what the rule said at the time, so a new rule doesn't reach back. `estimate` is the
// highest from her open sets in that session.
pub type Effect = cut(by: Cut, start: Start) | rise(by: Rise, estimate: Grams?)

pub data Adjustment { place: Place, effect: Effect }

// A member's best in one lift, and the cuts and rises that she has had since it was entered.
pub type Best { pub readonly weight: Grams, pub readonly adjustments: List<Adjustment> = [] }
  // They're in timetable and set order, however they were recorded, and no place has two.
  // allow(slow-guard): she has at most one for each set that she has lifted since it was entered.
  claim every later in 0..@adjustments.size {
    every earlier in 0..later {
      comes_before(@adjustments[earlier].place, @adjustments[later].place)
    }
  }

pub Best is Json {
  version = 2

  fn upgrade(take old: BestV1) -> Best {
    var best = Best(old.weight)
    for miss in old.misses { best.adjust(miss.place, miss.rule.for_miss()) }
    best
  }
}

// Older books have the misses in the order that they were recorded.
data BestV1 { weight: Grams, misses: List<Miss> = [] }
data Miss { place: Place, rule: Rule }

pub BestV1 is Json

pub fn Best.new(weight: Grams) -> Best { Best { weight } }

pub fn Rule.for_miss(self) -> Effect { :cut(@cut, @start) }

// Sessions go by week, then day, then the order in which they were entered.
pub spec fn is_earlier_session(first: Place, second: Place) -> Bool {
  if first.week != second.week { return first.week < second.week }
  if first.day != second.day { return first.day < second.day }
  first.session < second.session
}

spec fn is_earlier_set(first: Place, second: Place) -> Bool {
  second == Place { ..first, set: second.set } and first.set < second.set
}

fn comes_before(first: Place, second: Place) -> Bool {
  claim result == (is_earlier_session(first, second) or is_earlier_set(first, second))

  (first.week, first.day, first.session, first.set)
    < (second.week, second.day, second.session, second.set)
}

// Each counts in every later session. A cut counts in the rest of its own if its rule says so.
pub spec fn counts_at(adjustment: Adjustment, place: Place) -> Bool {
  is_earlier_session(adjustment.place, place)
    or (adjustment.effect is :cut(_, :next_set) and is_earlier_set(adjustment.place, place))
}

fn Adjustment.reaches(self, place: Place) -> Bool {
  claim result == counts_at(self, place)

  // It never reaches back, and always reaches a later week.
  claim if place == @place or place.week < @place.week { not result }
  claim if place.week > @place.week { result }

  from = (@place.week, @place.day, @place.session)
  session = (place.week, place.day, place.session)
  if session != from { return session > from }
  @effect is :cut(_, :next_set) and place.set > @place.set
}

// One step, which is rounded down to the gram.
spec fn after_effect(entered: Int, working: Int, effect: Effect) -> Int {
  match effect {
    :cut(by, _) => working * (1000 - by) / 1000
    :rise(by, estimate) => {
      ceiling = if estimate is some(grams) and grams > entered { Int(grams) } else { entered }
      if working >= ceiling { working } else { min(working + working * by / 1000, ceiling) }
    }
  }
}

fn Best.step(self, working: Int, effect: Effect) -> Int {
  claim if working >= 0 { result == after_effect(@weight, working, effect) }

  match effect {
    :cut(by, _) => working * (1000 - by) / 1000
    :rise(by, estimate) => {
      ceiling = max(@weight, estimate else @weight)
      max(working, min(working * (1000 + by) / 1000, ceiling))
    }
  }
}

// Each adjustment that counts starts from what the earlier ones left.
pub spec fn working_best(entered: Int, adjustments: [Adjustment], place: Place) -> Int {
  claim if entered >= 0 { result >= 0 }

  last = adjustments.last() else return entered
  before = working_best(entered, adjustments[..adjustments.size - 1], place)
  if counts_at(last, place) { after_effect(entered, before, last.effect) } else { before }
}

// Her entered best is at least this weight, or else a rise that counts here has such an estimate.
pub spec fn Best.allows(self, grams: Int, place: Place) -> Bool {
  grams <= @weight or any its in @adjustments {
    counts_at(its, place) and its.effect is :rise(_, some(estimate)) and grams <= estimate
  }
}

// The weight that the percentages of a set at this place are taken from.
pub fn Best.working_weight(self, place: Place) -> Int {
  claim result == working_best(@weight, @adjustments, place)
  claim result >= 0 and @allows(result, place)

  var grams = Int(@weight)
  for adjustment in @adjustments {
    if adjustment.reaches(place) { grams = @step(grams, adjustment.effect) }
  }

  grams
}

// The working weight once all her adjustments have taken effect.
pub fn Best.weight_now(self) -> Int {
  @working_weight(Place { week: Int.max_value(), day: 1, session: 1, set: 1 })
}

// The cut or the rise at this place, and the working weight that it leaves.
pub fn Best.change_at(self, place: Place) -> (Effect, Int)? {
  var grams = Int(@weight)
  for adjustment in @adjustments {
    grams = @step(grams, adjustment.effect)
    if adjustment.place == place { return (adjustment.effect, grams) }
  }

  none
}

pub fn Best.target(self, share: Permille, place: Place) -> Int {
  claim result == working_best(@weight, @adjustments, place) * share / 1000

  // Until something counts at the set, it's the full percentage, to the gram.
  claim if every adjustment in @adjustments { not counts_at(adjustment, place) } {
    result == @weight * share / 1000
  }

  // Nobody is asked for more than the coach's percentage of her working best.
  claim 0 <= result * 1000 <= @working_weight(place) * share

  @working_weight(place) * share / 1000
}

// The adjustment at this place, if there is one, has this effect.
pub spec fn Best.has_effect(self, place: Place, effect: Effect) -> Bool {
  @adjustments.has(Adjustment { place, effect })
}

// Replaces whatever was at this place.
pub fn Best.adjust(edit self, place: Place, effect: Effect?) {
  claim @weight == old @weight
  claim every at: Place, any_effect: Effect {
    @has_effect(at, any_effect)
      == if at == place { effect == any_effect } else { (old self).has_effect(at, any_effect) }
  }

  @adjustments.retain(other => other.place != place)
  added = Adjustment { place, effect: effect else return }
  at = @adjustments.find_where(other => comes_before(place, other.place)) else @adjustments.size
  @adjustments.insert(at, added)
}

// Of those that count here, any that only `lower` has is a cut, and any that only `higher` has is a
// rise.
spec fn is_no_kinder(lower: [Adjustment], higher: [Adjustment], place: Place) -> Bool {
  (every its in lower {
    higher.has(its) or its.effect is :cut(_, _) or not counts_at(its, place)
  })
    and every its in higher {
      lower.has(its) or its.effect is :rise(_, _) or not counts_at(its, place)
    }
}

spec fn is_in_order(adjustments: [Adjustment]) -> Bool {
  every later in 0..adjustments.size {
    every earlier in 0..later {
      comes_before(adjustments[earlier].place, adjustments[later].place)
    }
  }
}

proof fn no_kinder_is_no_heavier(
  entered: Grams,
  lower: [Adjustment],
  higher: [Adjustment],
  place: Place,
) {
  require is_in_order(lower), is_in_order(higher), is_no_kinder(lower, higher, place)
  claim working_best(entered, lower, place) <= working_best(entered, higher, place)

  if lower.last() is some(last) and not higher.has(last) {
    no_kinder_is_no_heavier(entered, lower[..lower.size - 1], higher, place)
  } else if higher.last() is some(last) and not lower.has(last) {
    no_kinder_is_no_heavier(entered, lower, higher[..higher.size - 1], place)
  } else if lower.size > 0 {
    no_kinder_is_no_heavier(entered, lower[..lower.size - 1], higher[..higher.size - 1], place)
  }
}

// `with_it` is `without` and this one adjustment, wherever that falls among the others.
pub spec fn differ_by(with_it: Best, without: Best, extra: Adjustment) -> Bool {
  with_it.weight == without.weight and every its: Adjustment {
    with_it.adjustments.has(its) == (its == extra or without.adjustments.has(its))
  }
}

// The harm: failing a set never earns a heavier one, and taking the miss back never costs her
// weight. Neither moves a set that the miss doesn't count at.
pub proof fn a_miss_never_raises_a_target(
  with_it: Best,
  without: Best,
  miss: Adjustment,
  share: Permille,
  place: Place,
) {
  require differ_by(with_it, without, miss), miss.effect is :cut(_, _)
  claim with_it.target(share, place) <= without.target(share, place)
  claim counts_at(miss, place) or with_it.target(share, place) == without.target(share, place)

  no_kinder_is_no_heavier(with_it.weight, with_it.adjustments, without.adjustments, place)
  if not counts_at(miss, place) {
    no_kinder_is_no_heavier(with_it.weight, without.adjustments, with_it.adjustments, place)
  }
}

// The harm: doing well never costs her weight, or moves a set of that session or an earlier one.
pub proof fn a_rise_never_lowers_a_target(
  with_it: Best,
  without: Best,
  rise: Adjustment,
  share: Permille,
  place: Place,
) {
  require differ_by(with_it, without, rise), rise.effect is :rise(_, _)
  claim with_it.target(share, place) >= without.target(share, place)
  claim is_earlier_session(rise.place, place)
    or with_it.target(share, place) == without.target(share, place)

  no_kinder_is_no_heavier(with_it.weight, without.adjustments, with_it.adjustments, place)
  if not counts_at(rise, place) {
    no_kinder_is_no_heavier(with_it.weight, with_it.adjustments, without.adjustments, place)
  }
}

// A cut doesn't get lost on the way to a later set, beyond a gram of rounding for each cut after
// it. Only a later rise can win it back.
pub proof fn a_miss_lowers_a_later_working_best(
  entered: Grams,
  earlier: [Adjustment],
  miss: Adjustment,
  by: Cut,
  later: [Adjustment],
  place: Place,
) {
  require miss.effect is :cut(its, _) and its == by, counts_at(miss, place)
  require every next in later { next.effect is :cut(_, _) or not counts_at(next, place) }
  claim 1000 * working_best(entered, earlier + [miss] + later, place)
    <= (working_best(entered, earlier + later, place) + later.size) * (1000 - by)

  last = later.last() else return
  rest = later[..later.size - 1]
  a_miss_lowers_a_later_working_best(entered, earlier, miss, by, rest, place)
  if last.effect is :cut(next, _) {
    cut_carries_over(
      working_best(entered, earlier + [miss] + rest, place),
      working_best(entered, earlier + rest, place),
      rest.size,
      1000 - by,
      1000 - next,
      rest.size,
    )
  }
}

// The same of the target. A gram of the working best is at most two there, at 200%.
pub proof fn a_miss_lowers_a_later_target(
  with_it: Best,
  without: Best,
  earlier: [Adjustment],
  miss: Adjustment,
  by: Cut,
  later: [Adjustment],
  share: Permille,
  place: Place,
) {
  require with_it.weight == without.weight
  require with_it.adjustments == earlier + [miss] + later, without.adjustments == earlier + later
  require miss.effect is :cut(its, _) and its == by, counts_at(miss, place)
  require every next in later { next.effect is :cut(_, _) or not counts_at(next, place) }
  claim 1000 * with_it.target(share, place)
    <= (without.target(share, place) + 2 * later.size + 1) * (1000 - by)

  a_miss_lowers_a_later_working_best(with_it.weight, earlier, miss, by, later, place)
  cut_carries_over(
    with_it.working_weight(place),
    without.working_weight(place),
    later.size,
    1000 - by,
    share,
    2 * later.size,
  )
}

// The cut shows in a share of the weight too, with what's left of the slack.
proof fn cut_carries_over(
  lowered: Int,
  weight: Int,
  slack: Int,
  kept: Int,
  share: Int,
  slack_left: Int,
) {
  require lowered >= 0, weight >= 0, slack >= 0, kept >= 0, share >= 0
  require 1000 * lowered <= (weight + slack) * kept, slack * share <= 1000 * slack_left
  claim 1000 * (lowered * share / 1000) <= (weight * share / 1000 + slack_left + 1) * kept

  prove 1000 * lowered * share <= (weight + slack) * kept * share
}
