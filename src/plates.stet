// Plates, and the stacks that can be built from them.
//
// Plates are only ever handled in pairs. An item of a Pile stands for two equal plates, one for
// each end of a bar, so a lopsided bar can't be written down.
import ./units { Grams }

// Pairs of plates. On a bar, the first is the innermost.
pub type Pile = List<Grams>

// How many ways to make one weight are kept. More would give the order of turns more to choose
// from, and take longer.
const ways_per_weight = 6

pub spec fn is_part_of(part: [Grams], whole: [Grams]) -> Bool {
  every plate: Grams { part.count_of(plate) <= whole.count_of(plate) }
}

pub spec fn one_end(stack: [Grams]) -> Int { stack.sum(plate => Int(plate)) }

// No choice of plates from the pile comes closer to `limit` than the stack, without passing it.
pub spec fn is_closest(stack: [Grams], pile: [Grams], limit: Int) -> Bool {
  every other: Pile {
    if is_part_of(other, pile) and 2 * one_end(other) <= limit { one_end(other) <= one_end(stack) }
  }
}

// Some of the pile's plates add up to `total` on one end.
pub spec fn can_make(pile: [Grams], total: Int) -> Bool {
  claim if result { total >= 0 }

  last = pile.last() else return total == 0
  can_make(pile[..pile.size - 1], total) or can_make(pile[..pile.size - 1], total - last)
}

pub proof fn any_part_can_be_made(part: [Grams], pile: [Grams]) {
  require is_part_of(part, pile)
  claim can_make(pile, one_end(part))

  if pile.last() is some(last) {
    rest = pile[..pile.size - 1]
    if part.find(last) is some(at) {
      any_part_can_be_made(part.without(at), rest)
    } else {
      any_part_can_be_made(part, rest)
    }
  }
}

pub fn can_build(stack: [Grams], pile: [Grams]) -> Bool {
  claim result == is_part_of(stack, pile)

  prove if without(stack, pile).first() is some(plate) {
    stack.count_of(plate) > pile.count_of(plate)
  }

  without(stack, pile).is_empty()
}

// Returns what's left of `pile` when as many of `taken` as it has are gone.
pub fn without(pile: [Grams], taken: [Grams]) -> Pile {
  claim every plate: Grams {
    result.count_of(plate) == max(pile.count_of(plate) - taken.count_of(plate), 0)
  }

  var left = copy pile
  for gone in taken {
    if left.find(gone) is some(at) { _ = left.remove(at) }
  }

  left
}

// Returns the largest pile that can be built from either of these.
pub fn in_both(a: [Grams], b: [Grams]) -> Pile {
  claim every plate: Grams {
    result.count_of(plate) == min(a.count_of(plate), b.count_of(plate))
  }

  without(a, without(a, b))
}

// Returns the smallest pile from which either of these can be built.
pub fn enough_for_either(a: [Grams], b: [Grams]) -> Pile {
  claim every plate: Grams {
    result.count_of(plate) == max(a.count_of(plate), b.count_of(plate))
  }

  heaviest_first(a + without(b, a))
}

// What the plates add to a bar, with both ends counted.
pub fn weight(stack: [Grams]) -> Int {
  claim result == 2 * one_end(stack)

  2 * stack.sum(plate => Int(plate))
}

pub fn heaviest_first(take pile: Pile) -> Pile {
  claim every plate: Grams { result.count_of(plate) == (old pile).count_of(plate) }

  pile.sort_by(plate => -plate)
  pile
}

pub spec fn has_total(stacks: [Pile], total: Int) -> Bool {
  any stack in stacks { one_end(stack) == total }
}

// Returns stacks for every weight up to `limit` that the pile can make. Those of one weight are
// together, with the shortest first.
pub fn stacks_up_to(pile: [Grams], limit: Int) -> List<Pile> {
  claim every stack in result { is_part_of(stack, pile) }
  claim every total: Int {
    if can_make(pile, total) and 2 * total <= limit { has_total(result, total) }
  }

  var stacks: List<Pile> = [[]]
  for at, plate in pile {
    invariant every stack in stacks { is_part_of(stack, pile[..at]) }
    invariant every total: Int {
      if can_make(pile[..at], total) and 2 * total <= limit { has_total(stacks, total) }
    }

    taller =
      stacks.filter(stack => weight(stack) + 2 * plate <= limit).map(stack => stack + [plate])
    prove every stack in stacks {
      if 2 * (one_end(stack) + plate) <= limit { has_total(taller, one_end(stack) + plate) }
    }

    prove every total: Int {
      if can_make(pile[..at + 1], total) and 2 * total <= limit {
        has_total(stacks + taller, total)
      }
    } by {
      cases can_make(pile[..at], total)
    }

    stacks = shortest_of_each_weight(stacks + taller)
  }

  stacks
}

fn shortest_of_each_weight(take stacks: List<Pile>) -> List<Pile> {
  claim every stack in result { (old stacks).has(stack) }
  claim every stack in old stacks { has_total(result, one_end(stack)) }

  stacks.sort_by(stack => (weight(stack), stack.size, stack[..]))
  var kept = List<Pile>()
  for stack in take stacks {
    is_repeat = kept.last() is some(last) and last == stack
    has_enough =
      kept.get(kept.size - ways_per_weight) is some(first) and weight(first) == weight(stack)
    if not is_repeat and not has_enough { kept.push(stack) }
  }

  kept
}

// Rounds down: returns the stacks that come closest to `limit` without passing it.
pub fn closest(stacks: [Pile], limit: Int) -> List<Pile> {
  claim every stack in result { stacks.has(stack) and weight(stack) <= limit }
  claim every other in stacks {
    if 2 * one_end(other) <= limit {
      result.size > 0 and every stack in result { one_end(other) <= one_end(stack) }
    }
  }

  best = stacks.map(stack => weight(stack)).filter(total => total <= limit).max() else return []
  stacks.filter(stack => weight(stack) == best)
}

// What to do at each end of a bar. Both lists are in the order that the plates are handled.
pub data Change { remove: Pile, add: Pile }

// The plates to remove are the outermost, and what's left then becomes the new stack.
pub spec fn Change.leads(self, from: [Grams], to: [Grams]) -> Bool {
  staying = from.size - @remove.size
  staying >= 0 and from[staying..].reversed() == @remove and from[..staying] + @add == to
}

pub fn change(from: [Grams], to: [Grams]) -> Change {
  claim result.leads(from, to)

  staying = plates_in_common(from, to)
  Change { remove: from[staying..].reversed(), add: copy to[staying..] }
}

// The number of pairs that `change` handles.
pub fn pairs_moved(from: [Grams], to: [Grams]) -> Int {
  from.size + to.size - 2 * plates_in_common(from, to)
}

// A plate can stay on the bar only if all those inside it do.
fn plates_in_common(from: [Grams], to: [Grams]) -> Size {
  var count = 0
  while count < from.size and count < to.size and from[count] == to[count] { count += 1 }
  count
}
