// The ways to reload a bar, which is to work out the stacks and the order of its turns afresh.
//
// `reload` always does it. Each `reload_if_…` leaves the bar as it is without that reason, since a
// card may have been printed. Each `reload_from_…` uses no other plates, and trims the kit
// afterward.
part of station

// Replaces the queue with turns for `sets`, and adds the plates that they need to the kit.
fn Station.reload(edit self, sets: [WorkSet], available: [Grams]) {
  claim every set in sets {
    any turn in @queue { turn.set == set }
  }

  claim serves(self, sets) and has_turns_for(self, sets)
  claim every turn in @queue { is_rounded_closely(turn, @bar, available) }
  claim is_part_of(old @kit, @kit)
  claim if is_part_of(old @kit, available) { is_part_of(@kit, available) }
  claim only_kit_and_queue_changed(self, old self)

  queue = @turns_for(sets, available)
  for turn in queue {
    if turn.stack is some(stack) { @kit = plates.enough_for_either(@kit, stack) }
  }

  @queue = queue
}

// Reloads the bar for `sets`, unless it's ready for them. It may add plates from `offered` to its
// kit.
pub fn Station.reload_if_stale(edit self, sets: [WorkSet], offered: [Grams]) {
  claim serves(self, sets) and has_turns_for(self, sets)
  claim every set in sets {
    any turn in @queue { turn.set == set }
  }

  claim every turn in @queue { is_rounded_closely(turn, @bar, old @kit + offered) }
  claim every plate: Grams {
    (old @kit).count_of(plate)
      <= @kit.count_of(plate)
      <= (old @kit).count_of(plate) + offered.count_of(plate)
  }

  claim only_kit_and_queue_changed(self, old self)

  if not @is_loaded_for(sets, offered) { @reload(sets, @kit + offered) }
}

// Brings its own sets closer, if the plates in `offered` can.
pub fn Station.reload_if_closer(edit self, offered: [Grams]) {
  claim is_reloaded(self, old self) and @strips == old @strips by {
    loads.closest_turns_keep_loads(self, old self, old @kit + offered)
  }

  claim every plate: Grams {
    @kit.count_of(plate) <= (old @kit).count_of(plate) + offered.count_of(plate)
  }

  @reload_if_stale(@sets_to_come(), offered)
}

// Puts the turns in order again, but only if fewer of them then come without a rest.
pub fn Station.reload_if_more_rest(edit self) {
  claim identical(self, Station { ..old self, queue: @queue }) and is_reloaded(self, old self)

  reordered = @turns_for(@sets_to_come(), @kit)
  if @turns_without_rest(reordered) < @turns_without_rest(@queue) { @queue = reordered }
}

// Puts the turns in order again, with no plates but its own, and gives up any that it then doesn't
// need.
pub fn Station.reload_from_own_kit(edit self) {
  claim is_reloaded(self, old self) and @strips == old @strips and is_part_of(@kit, old @kit)

  @reload(@sets_to_come(), @kit)
  @free_unneeded_plates()
}

// Takes `pile` in place of its kit. The bar is stripped if that lacks a plate that's on it.
pub fn Station.reload_from_new_kit(edit self, pile: [Grams]) {
  claim has_same_work_and_records(self, old self) and @is_gone == old @is_gone
  claim every turn in @queue { can_be_lifted(turn, self, @kit) }

  if not plates.can_build(plates.in_both(@on_bar(), @kit), pile) { @strip() }
  @kit = plates.heaviest_first(pile)
  @reload_if_stale(@sets_to_come(), [])
  @free_unneeded_plates()
}

// Puts the turns in the order that their sets have in `former`.
pub fn Station.restore_order(edit self, former: [Turn]) {
  claim identical(self, Station { ..old self, queue: @queue }) and is_reloaded(self, old self)

  var places = Map<(Int, Int), Int>()
  for at, turn in former { places[(turn.set.member, turn.set.number)] = at }
  @queue.sort_by(turn => places[(turn.set.member, turn.set.number)])
}

// Whether the queue holds exactly these sets, each can be lifted as it stands, and none would come
// closer to its target with the plates in `offered`.
pub fn Station.is_loaded_for(self, sets: [WorkSet], offered: [Grams]) -> Bool {
  claim if result { serves(self, sets) and has_turns_for(self, sets) }
  claim if result {
    every set in sets {
      any turn in @queue { turn.set == set }
    }
  }

  claim if result {
    every turn in @queue { is_rounded_closely(turn, @bar, @kit + offered) }
  }

  queued = @sets_to_come()
  if not are_same_sets(queued, sets) { return false }

  @queue.all(turn => @allows(turn)) and not @could_come_closer(@kit + offered)
}

fn Station.allows(self, turn: Turn) -> Bool {
  if turn.bar != @bar { return false }
  stack = turn.stack else return @is_gone or turn.set.target < @bar
  not @is_gone and plates.can_build(stack, @kit) and @bar + plates.weight(stack) <= turn.set.target
}

fn are_same_sets(a: [WorkSet], b: [WorkSet]) -> Bool {
  claim if result { is_permutation(a, b) }

  a.sorted_by(set => (set.member, set.number)) == b.sorted_by(set => (set.member, set.number))
}

fn Station.could_come_closer(self, available: [Grams]) -> Bool {
  claim result or every turn in @queue { is_rounded_closely(turn, @bar, available) }

  prove every other: Pile {
    if is_part_of(other, available) { plates.can_make(available, plates.one_end(other)) }
  } by {
    plates.any_part_can_be_made(other, available)
  }

  heaviest = @queue.map(turn => turn.set.target).max() else return false
  if heaviest < @bar { return false }
  sums = Sums(available, (heaviest - @bar) / 2)
  for turn in @queue {
    stack = turn.stack else continue
    if plates.weight(stack) < 2 * sums.at_most((turn.set.target - @bar) / 2) { return true }
  }

  false
}

fn Station.turns_for(self, sets: [WorkSet], available: [Grams]) -> List<Turn> {
  claim every set in sets {
    any turn in result { turn.set == set }
  }

  claim every turn in result { sets.has(turn.set) and can_be_lifted(turn, self, available) }
  claim every turn in result { is_rounded_closely(turn, @bar, available) }
  claim every member: Int, number: Int {
    result.count(turn => is_named(turn.set, member, number)) == copies(sets, member, number)
  }

  if @is_gone { return sets.map(set => Turn { set, bar: @bar, stack: none }) }
  heaviest = sets.map(set => set.target).max() else return []
  prove every set in sets { set.target <= heaviest }
  pile = plates.heaviest_first(available)
  stacks = plates.stacks_up_to(pile, heaviest - @bar)
  prove every other: Pile {
    if is_part_of(other, available) and 2 * plates.one_end(other) <= heaviest - @bar {
      plates.has_total(stacks, plates.one_end(other))
    }
  } by {
    plates.any_part_can_be_made(other, pile)
  }

  requests = sets.map(set => order.Request {
    lifter: set.member,
    round: set.number,
    stacks: plates.closest(stacks, set.target - @bar),
  })

  var turns = List<Turn>()
  picks = order.arrange(requests, @on_bar(), @last_lifter())
  for at, pick in picks {
    invariant turns.size == at and every i in 0..at { sets.get(picks[i].request) == turns[i].set }
    invariant every turn in turns { sets.has(turn.set) and can_be_lifted(turn, self, available) }
    invariant every turn in turns { is_rounded_closely(turn, @bar, available) }

    set = sets[pick.request]
    if set.target < @bar {
      turns.push(Turn { set, bar: @bar, stack: none })
    } else {
      way = pick.stack else panic("the empty bar is always light enough")
      turns.push(Turn { set, bar: @bar, stack: requests[pick.request].stacks[way] })
    }
  }

  prove every member: Int, number: Int {
    turns.count(turn => is_named(turn.set, member, number)) == copies(sets, member, number)
  } by {
    order_keeps_the_count(turns, picks.map(pick => Int(pick.request)), sets, member, number)
  }

  prove every at in 0..sets.size {
    any turn in turns { turn.set == sets[at] }
  } by {
    prove range_list(0, sets.size).has(at)
    prove picks.map(pick => Int(pick.request)).has(at)
  }

  turns
}

proof fn order_keeps_the_count(
  turns: [Turn],
  positions: [Int],
  sets: [WorkSet],
  member: Int,
  number: Int,
) {
  require is_permutation(positions, range_list(0, sets.size)), turns.size == positions.size
  require every i in 0..turns.size { sets.get(positions[i]) == turns[i].set }
  claim turns.count(turn => is_named(turn.set, member, number)) == copies(sets, member, number)

  permutation_sum(
    positions,
    range_list(0, sets.size),
    at => Int(sets.get(at) is some(set) and is_named(set, member, number)),
  )
}

fn Station.turns_without_rest(self, turns: [Turn]) -> Int {
  var count = 0, previous = @last_lifter()
  for turn in turns {
    if previous == turn.set.member { count += 1 }
    previous = turn.set.member
  }

  count
}

fn Station.last_lifter(self) -> Int? {
  @done.last_where(record => record.outcome is not :skipped)?.turn.set.member
}
