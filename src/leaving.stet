// The two ways that a lifter leaves her bar: she's marked absent, or moved to another.
part of book

// Skips all of a member's remaining sets in the session.
pub fn Book.mark_absent(edit self, id: Int, member: Int) {
  claim identical(self, Book { ..old self, begun: @begun })
  claim every other: Int {
    other == id or identical(@begun.get(other), (old @begun).get(other))
  }

  // Every record stays, and any new one is a skip of hers.
  claim every bar: Int {
    (old self).records(id, bar).size <= @records(id, bar).size
      and every at, record in @records(id, bar) {
        if (old self).records(id, bar).get(at) is some(was) {
          record == was
        } else {
          record.turn.set.member == member and record.outcome is :skipped
        }
      }
  }

  // No set gains or loses a turn, and no bar changes.
  claim identical(self, old self)
    or (@begun.get(id) is some(now) and at_every_bar(now, (old self).plan(id), has_same_work))

  // The harm: nobody else gets a lighter load.
  claim if (old self).plan(id) returns planned and @plan(id) returns now {
    identical(self, old self) or others_are_no_lighter(now, planned, member)
  } by {
    if not identical(self, old self) { others_keep_their_loads(old self, self, self, id, member) }
  }

  before = @plan(id)
  bar = before.find_where(station => station.has_turn_for(member)) else return
  var stations = before
  stations[bar].skip_sets_of(member)
  spec skipped = stations
  prove at_every_bar(skipped, before, has_same_work)
  rested = stations[bar].queue
  stripping.hand_on_left_plates(edit stations, before, @gym.pairs())
  spec shared = stations
  stations[bar].restore_order(rested)  // It may have been loaded afresh, with another bar's plates.
  proof floor.same_plates_fit(stations, shared, @gym.pairs())
  @begun[id] = stations
  proof work_stays_the_same(before, skipped, @begun[id])
  proof still_shown(old self, self)
}

// The bars that she can be moved to. There's at least one.
pub fn Book.destinations(self, id: Int, member: Int) -> List<Destination> {
  if not @has_begun(id) { fail Refusal.not_begun }
  stations = @plan(id)
  if not stations.any(station => station.has_turn_for(member)) { fail Refusal.nothing_to_come }
  all = moves.destinations(stations, member, @gym.bars)
  if all.is_empty() { fail Refusal.no_other_bar }
  all
}

// Moves her to one of her `destinations`, and returns that bar's position in the session's plan.
pub fn Book.move_lifter(edit self, id: Int, member: Int, destination: Destination) -> Size {
  require @has_begun(id)

  // No best, cut or rise changes, and so no target. Nor does any record, or any other session.
  claim identical(self, Book { ..old self, begun: @begun })
  claim every other: Int {
    other == id or identical(@begun.get(other), (old @begun).get(other))
  }

  claim every other: Int, at: Int { @records(other, at) == (old self).records(other, at) }

  // Every bar stays, an idle one takes the next number, and the move is remembered.
  claim @begun.get(id) is some(now)
    and match destination {
      :bar(at) => result == at and now.size == (old self).plan(id).size
      :idle(bar) => result == (old self).plan(id).size
        and now.size == result + 1
        and now[result].bar == bar
        and moves.is_remembered(now[result], Station { bar }, member, true)
    }
    and every at, was in (old self).plan(id) {
      now[at].bar == was.bar and moves.is_remembered(now[at], was, member, at == result)
    }

  // All her sets to come go to that bar, and nobody else changes bars.
  claim every bar: Int, lifter: Int, number: Int {
    @turns_to_come(id, bar, lifter, number)
      == if lifter != member {
        (old self).turns_to_come(id, bar, lifter, number)
      } else if bar == result {
        (old self).plan(id).sum(station => station.waiting(member, number))
      } else {
        0
      }
  }

  // The harm: nobody else gets a lighter load, in the plan that the coach sees next.
  claim if (old self).plan(id) returns before and @plan(id) returns now {
    others_are_no_lighter(now, before, member)
  } by {
    others_keep_their_loads(old self, self, self, id, member)
  }

  var stations = @plan(id)
  if not moves.destinations(stations, member, @gym.bars).has(destination) {
    panic("that bar wasn't offered")
  }

  spec planned = stations
  prove every number: Int {
    @is_planned(id, member, number) or planned.sum(station => station.waiting(member, number)) == 0
  } by {
    prove @is_planned(id, member, number)
      or every station in planned { station.waiting(member, number) == 0 }
  }

  to = match destination {
    :bar(at) => at
    :idle(bar) => {
      stations.push(Station { bar })
      stations.size - 1
    }
  }

  prove every number: Int {
    stations.sum(station => station.waiting(member, number))
      == planned.sum(station => station.waiting(member, number))
  }

  prove every at, station in stations {
    every lifter: Int, number: Int {
      station.waiting(lifter, number) == @turns_to_come(id, at, lifter, number)
    }
  }

  before = stations
  moves.move_sets(edit stations, member, to, @gym.pairs())
  spec seated = stations
  stripping.hand_on_left_plates(edit stations, before, @gym.pairs())

  spec moved = stations
  if @awaits_a_best(id) { @keep_turns_without_a_best(id, edit stations) }
  proof floor.same_plates_fit(stations, moved, @gym.pairs())
  prove stations.size == seated.size and every at, station in stations {
    every lifter: Int, number: Int {
      if @is_planned(id, lifter, number) {
        station.waiting(lifter, number) == seated[at].waiting(lifter, number)
      }
    }
  }

  prove every at, was in planned { keeps_loads(stations[at], was, apart_from: member) }
  @begun[id] = stations
  prove every bar: Int, lifter: Int, number: Int {
    @turns_to_come(id, bar, lifter, number)
      == if 0 <= bar < seated.size and (old self).is_planned(id, lifter, number) {
        seated[bar].waiting(lifter, number)
      } else {
        0
      }
  }

  proof still_shown(old self, self)
  to
}
