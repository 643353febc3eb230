// A member's targets, and the coach's rule that lowers them after a miss.
import ./units { Grams, Permille }

// Tenths of a percent.
pub type Cut = Int where 1 <= it <= 999

pub table Start | words: Str {
  next_set      | "from the next set"
  next_session  | "from the next session"
}

pub data Rule { cut: Cut = 50, start: Start = :next_set }

// Where a set comes in the plan. `session` is an id, which orders the sessions of one day.
pub data Place { week: Int, day: Int, session: Int, set: Int }

// A miss keeps the rule of its time, so a new rule doesn't reach back.
pub data Miss { place: Place, rule: Rule }

// A member's best in one lift, and the sets that she has missed since it was entered.
pub data Best { weight: Grams, misses: List<Miss> = [] }

// Sessions go by week, then day, then the order in which they were entered.
pub spec fn is_earlier_session(first: Place, second: Place) -> Bool {
  if first.week != second.week { return first.week < second.week }
  if first.day != second.day { return first.day < second.day }
  first.session < second.session
}

// A miss counts against every later session, and the rest of its own if its rule says so.
pub spec fn counts_against(miss: Miss, place: Place) -> Bool {
  is_earlier_session(miss.place, place)
    or (miss.rule.start is :next_set
      and place == Place { ..miss.place, set: place.set }
      and place.set > miss.place.set)
}

pub fn Miss.lowers(self, place: Place) -> Bool {
  claim result == counts_against(self, place)

  // A miss never reaches back, and always reaches a later week.
  claim if place == @place or place.week < @place.week { not result }
  claim if place.week > @place.week { result }

  missed_in = (@place.week, @place.day, @place.session)
  session = (place.week, place.day, place.session)
  if session != missed_in { return session > missed_in }
  match @rule.start {
    :next_set => place.set > @place.set
    :next_session => false
  }
}

// Each miss that counts takes its cut from what the earlier ones left, rounded down to the gram.
pub spec fn after_misses(weight: Int, misses: [Miss], place: Place) -> Int {
  last = misses.last() else return weight
  before = after_misses(weight, misses[..misses.size - 1], place)
  if counts_against(last, place) { before * (1000 - last.rule.cut) / 1000 } else { before }
}

// The weight that the percentages of a set at this place are taken from.
pub fn Best.working_weight(self, place: Place) -> Int {
  claim result == after_misses(@weight, @misses, place)
  claim 0 <= result <= @weight

  var grams = Int(@weight)
  for miss in @misses {
    if miss.lowers(place) { grams = grams * (1000 - miss.rule.cut) / 1000 }
  }

  grams
}

// The working weight once all her misses have taken effect.
pub fn Best.weight_after_misses(self) -> Int {
  @working_weight(Place { week: Int.max_value(), day: 1, session: 1, set: 1 })
}

pub fn Best.target(self, share: Permille, place: Place) -> Int {
  claim result == after_misses(@weight, @misses, place) * share / 1000

  // Until a miss counts against the set, it's the full percentage, to the gram.
  claim if every miss in @misses { not counts_against(miss, place) } {
    result == @weight * share / 1000
  }

  // Nobody is asked for more than the coach's percentage of her best.
  claim 0 <= result * 1000 <= @weight * share

  @working_weight(place) * share / 1000
}

pub fn Best.add_miss(edit self, miss: Miss) {
  // The rule: a later set's working weight loses the cut, and any other stays as it was.
  claim every place: Place {
    after_misses(@weight, @misses, place)
      == if counts_against(miss, place) {
        after_misses(@weight, old @misses, place) * (1000 - miss.rule.cut) / 1000
      } else {
        after_misses(@weight, old @misses, place)
      }
  }

  claim @weight == old @weight

  @misses.push(miss)
}

// The misses of every set but the one at `place`, in the order that they happened.
pub spec fn other_misses(misses: [Miss], place: Place) -> [Miss] {
  misses.filter(miss => miss.place != place)
}

pub fn Best.forget_miss(edit self, place: Place) {
  claim @weight == old @weight and @misses == other_misses(old @misses, place)

  @misses.retain(miss => miss.place != place)
}

// The harm: taking a miss back never costs her weight, or moves a set that it hadn't lowered.
pub proof fn forgetting_only_gives_back(
  weight: Grams,
  misses: [Miss],
  forgotten: Place,
  place: Place,
) {
  claim 0
    <= after_misses(weight, misses, place)
    <= after_misses(weight, other_misses(misses, forgotten), place)
  claim if every miss in misses { miss.place != forgotten or not counts_against(miss, place) } {
    after_misses(weight, misses, place)
      == after_misses(weight, other_misses(misses, forgotten), place)
  }

  if misses.size > 0 {
    forgetting_only_gives_back(weight, misses[..misses.size - 1], forgotten, place)
  }
}

// A set's only miss leaves no trace once it's forgotten, whatever was missed before or since.
pub proof fn a_forgotten_miss_leaves_no_trace(before: [Miss], miss: Miss, since: [Miss]) {
  require every other in before + since { other.place != miss.place }
  claim other_misses(before + [miss] + since, miss.place) == before + since
}

// The harm: failing a set never earns a heavier one.
pub proof fn a_miss_never_raises_a_target(
  before: Best,
  after: Best,
  miss: Miss,
  share: Permille,
  place: Place,
) {
  require after.weight == before.weight, after.misses == before.misses + [miss]
  claim after.target(share, place) <= before.target(share, place)
}

// Nor does the cut get lost on the way to a later target, beyond a gram of rounding.
pub proof fn a_miss_lowers_a_later_target(
  before: Best,
  after: Best,
  miss: Miss,
  share: Permille,
  place: Place,
) {
  require after.weight == before.weight, after.misses == before.misses + [miss]
  require counts_against(miss, place)
  claim 1000 * after.target(share, place)
    <= (before.target(share, place) + 1) * (1000 - miss.rule.cut)

  cut_carries_over(after_misses(before.weight, before.misses, place), 1000 - miss.rule.cut, share)
}

proof fn cut_carries_over(weight: Int, kept: Int, share: Int) {
  require weight >= 0, kept >= 0, share >= 0
  claim 1000 * (weight * kept / 1000 * share / 1000) <= (weight * share / 1000 + 1) * kept

  prove 1000 * (weight * kept / 1000) * share <= weight * kept * share
}
