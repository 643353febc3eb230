// A session's plan, which is worked out whenever it's asked for, so it can't fall behind a change.
part of book

// The session has a set of that number, and she has a best in its lift.
spec fn Book.is_planned(self, id: Int, member: Int, number: Int) -> Bool {
  @sessions.get(id) is some(session)
    and @best(member, session.lift) is not none
    and block_of(session.blocks, number) is not none
}

// How many turns that set has to come, at one bar of a session that has begun.
spec fn Book.turns_to_come(self, id: Int, bar: Int, member: Int, number: Int) -> Int {
  stations = @begun.get(id) else return 0
  if 0 <= bar < stations.size and @is_planned(id, member, number) {
    stations[bar].waiting(member, number)
  } else {
    0
  }
}

// The set is as the coach wrote it, with the target that the member's working best gives today.
spec fn Book.is_current(self, id: Int, set: WorkSet) -> Bool {
  @sessions.get(id) is some(session)
    and block_of(session.blocks, set.number) is some(block)
    and set.reps == block.reps
    and set.is_open == block.is_open
    and set.share_of_best == block.share_of_best
    and @best(set.member, session.lift) is some(best)
    and set.target
      == working_best(best.weight, best.adjustments, session.place(id, set.number))
        * set.share_of_best / 1000
}

// The bars of a session, with their turns.
pub fn Book.plan(self, id: Int) -> List<Station> {
  // Nobody's bar is heavier than her target.
  claim every station in result {
    every turn in station.queue {
      @is_current(id, turn.set) and can_be_lifted(turn, station, station.kit)
    }
  }

  // Nor is it lighter than it need be, with the plates that the other bars leave.
  claim every station in result { floor.wastes_nothing(station, result, @gym.pairs()) }

  // Both ends of all the bars' kits together are no more than the gym owns.
  claim every plate: Grams {
    2 * result.sum(station => station.kit.count_of(plate)) <= @gym.owned(plate)
  }

  // The same goes for the kits and what's still on the bars, unless the bars alone hold more.
  claim every plate: Grams {
    result.sum(station => station.ties_up(plate))
      <= max(@gym.owned(plate) / 2, result.sum(station => station.holds(plate)))
  }

  // A session starts with bars that the gym owns, so those weights are the real ones.
  claim if not @begun.has(id) {
    every bar: Grams {
      result.count(station => station.bar == bar) <= @gym.bars.count_of(bar)
    }
  }

  // Sets go without a bar only while the session is using all of the gym's.
  claim every station in result {
    if station.is_gone and station.queue.size > 0 {
      every bar: Grams { floor.in_use(result, bar) == @gym.bars.count_of(bar) }
    }
  }

  // Begun or not, every load to come is on a bar that the gym owns now, and no two share one.
  claim every bar: Grams { floor.loaded_bars(result, bar) <= @gym.bars.count_of(bar) }

  // A begun session keeps each bar that the gym still owns.
  claim if @begun.get(id) is some(before) {
    every at, station in result {
      if floor.is_still_owned(before, at, @gym.bars) {
        station.bar == before[at].bar and not station.is_gone
      }
    }
  }

  claim floor.keeps_its_bars(result, @gym.bars) and floor.is_within(result, @gym.pairs())

  // Nor does a bar lose a plate, while the kits still fit.
  claim if @begun.get(id) is some(before) and floor.is_within(before, @gym.pairs()) {
    floor.kits_are_kept(result, before)
  }

  // Recalculating leaves the recorded sets as they are, with the bars that they were lifted on,
  // and forgets no move.
  claim if @begun.get(id) is some(before) {
    result.size == before.size and every at, station in result {
      station.done == before[at].done and station.moved_here == before[at].moved_here
    }
  } else {
    every station in result { station.done.is_empty() }
  }

  // Each set that's planned for a member of the group has one turn, and nothing else has any.
  claim if not @begun.has(id) and @gym.bars.size > 0 and @sessions.get(id) is some(planned) {
    every member: Int, number: Int {
      result.sum(station => station.waiting(member, number))
        == Int(@is_in_group(member, planned.group) and @is_planned(id, member, number))
    }
  }

  // Once the session has begun, a set keeps its turn and its bar for as long as it's planned.
  claim if @begun.has(id) {
    every bar, station in result {
      every member: Int, number: Int {
        station.waiting(member, number) == @turns_to_come(id, bar, member, number)
      }
    }
  }

  if @begun.get(id) is some(stations) {
    sets = @sets_for(id, still_lifting(stations))
    owned = floor.on_owned_bars(stations, sets, @gym.bars)
    proof floor.same_plates_fit(owned, stations, @gym.pairs())
    prove every at, station in owned {
      every member: Int, number: Int {
        @turns_to_come(id, at, member, number)
          == if copies(sets, member, number) > 0 { station.waiting(member, number) } else { 0 }
      }
    }

    return floor.resume(owned, sets, @gym.pairs())
  }

  session = @session(id)
  floor.start(@sets_for(id, @members_of(session.group)), @gym.bars, session.bars, @gym.pairs())
}

// The members who have a turn to come.
fn still_lifting(stations: [Station]) -> List<Int> {
  claim every station in stations {
    every member: Int, number: Int { station.waiting(member, number) == 0 or result.has(member) }
  }

  var members = Set<Int>()
  for at, station in stations {
    invariant every earlier in stations[..at] {
      every turn in earlier.queue { members.has(turn.set.member) }
    }

    members.extend(station.queue.map(turn => turn.set.member))
  }

  members.keys()
}

// A member who has no best in the session's lift has no sets.
fn Book.sets_for(self, id: Int, members: [Int]) -> List<WorkSet> {
  claim every set in result { @is_current(id, set) }
  claim every lifter: Int, nth: Int {
    copies(result, lifter, nth)
      == if @is_planned(id, lifter, nth) { members.count_of(lifter) } else { 0 }
  }

  session = @session(id)
  blocks = one_per_set(session.blocks)
  var sets = List<WorkSet>()
  for done, member in members {
    invariant every lifter: Int, nth: Int {
      copies(sets, lifter, nth)
        == if @is_planned(id, lifter, nth) { members[..done].count_of(lifter) } else { 0 }
    }

    best = @best(member, session.lift) else continue
    for at, Block { reps, is_open, share_of_best, .. } in blocks {
      invariant every lifter: Int, nth: Int {
        copies(sets, lifter, nth)
          == Int(lifter == member and 1 <= nth <= at)
            + if @is_planned(id, lifter, nth) { members[..done].count_of(lifter) } else { 0 }
      }

      number = at + 1
      target = best.target(share_of_best, session.place(id, number))
      sets.push(WorkSet { member, number, reps, is_open, share_of_best, target })
    }
  }

  sets
}

// The harm: whichever of its turns each bar has reached, nobody finds the rack short of a plate.
pub proof fn bars_never_run_short(book: Book, id: Int, loaded: [Pile], plate: Grams) {
  require loaded.size == book.plan(id).size
  require every bar, stack in loaded {
    stack.is_empty() or any turn in book.plan(id)[bar].queue { turn.stack == stack }
  }

  claim 2 * loaded.sum(stack => stack.count_of(plate)) <= book.gym.owned(plate)

  floor.stacks_within_kits(loaded, book.plan(id), plate)
}

// Nor is she sent for a plate that's still on a bar which is behind hers, or has finished. If a
// correction leaves the bars holding more than the gym owns, they never need more than they hold.
pub proof fn no_plate_is_on_two_bars(book: Book, id: Int, loaded: [Pile], plate: Grams) {
  require loaded.size == book.plan(id).size
  require every bar, stack in loaded {
    stack == left_on_bar(book.plan(id)[bar].done, book.plan(id)[bar].strips)
      or any turn in book.plan(id)[bar].queue { turn.stack == stack }
  }

  claim 2 * loaded.sum(stack => stack.count_of(plate))
    <= max(book.gym.owned(plate), 2 * book.plan(id).sum(station => station.holds(plate)))

  floor.stacks_are_tied_up(loaded, book.plan(id), plate)
}
