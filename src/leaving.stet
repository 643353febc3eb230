// The two ways that a lifter leaves her bar: she's marked absent, or moved to another.
part of book

// Skips all of a member's remaining sets in the session.
pub fn Book.mark_absent(edit self, id: Int, member: Int) {
  claim identical(self, Book { ..old self, begun: @begun })
  claim every other: Int {
    other == id or identical(@begun.get(other), (old @begun).get(other))
  }

  // Every record stays, and any new one is a skip of hers.
  claim every bar: Int {
    (old self).records(id, bar).size <= @records(id, bar).size
      and every at, record in @records(id, bar) {
        if (old self).records(id, bar).get(at) is some(was) {
          record == was
        } else {
          record.turn.set.member == member and record.outcome is :skipped
        }
      }
  }

  // No set gains or loses a turn, and no bar changes.
  claim identical(self, old self)
    or (@begun.get(id) is some(now) and at_every_bar(now, (old self).plan(id), has_same_work))

  // The harm: nobody else gets a lighter load.
  claim if (old self).plan(id) returns planned and @plan(id) returns now {
    identical(self, old self) or others_are_no_lighter(now, planned, member)
  } by {
    if not identical(self, old self) { others_keep_their_loads(old self, self, self, id, member) }
  }

  planned = @plan(id)
  bar = planned.find_where(station => station.has_turn_for(member)) else return
  @begun[id] = moves.after_absence(planned, bar, member, @gym.pairs())
  proof still_shown(old self, self)
}

// The bars that she can be moved to. There's at least one.
pub fn Book.destinations(self, id: Int, member: Int) -> List<Destination> {
  if not @has_begun(id) { fail Refusal.not_begun }
  stations = @plan(id)
  if not stations.any(station => station.has_turn_for(member)) { fail Refusal.nothing_to_come }
  all = moves.destinations(stations, member, @gym.bars)
  if all.is_empty() { fail Refusal.no_other_bar }
  all
}

// Moves her to one of her `destinations`, and returns that bar's position in the session's plan.
pub fn Book.move_lifter(edit self, id: Int, member: Int, destination: Destination) -> Size {
  require @has_begun(id)

  // No best, cut or rise changes, and so no target. Nor does any record, or any other session.
  claim identical(self, Book { ..old self, begun: @begun })
  claim every other: Int {
    other == id or identical(@begun.get(other), (old @begun).get(other))
  }

  claim every other: Int, at: Int { @records(other, at) == (old self).records(other, at) }

  // Every bar stays, an idle one takes the next number, and the move is remembered.
  claim @begun.get(id) is some(now)
    and match destination {
      :bar(at) => result == at and now.size == (old self).plan(id).size
      :idle(bar) => result == (old self).plan(id).size
        and now.size == result + 1
        and now[result].bar == bar
        and moves.is_remembered(now[result], Station { bar }, member, true)
    }
    and every at, was in (old self).plan(id) {
      now[at].bar == was.bar and moves.is_remembered(now[at], was, member, at == result)
    }

  // All her sets to come go to that bar, and nobody else changes bars.
  claim every bar: Int, lifter: Int, number: Int {
    @turns_to_come(id, bar, lifter, number)
      == if lifter != member {
        (old self).turns_to_come(id, bar, lifter, number)
      } else if bar == result {
        (old self).plan(id).sum(station => station.waiting(member, number))
      } else {
        0
      }
  }

  // The harm: nobody else gets a lighter load, in the plan that the coach sees next.
  claim if (old self).plan(id) returns before and @plan(id) returns now {
    others_are_no_lighter(now, before, member)
  } by {
    others_keep_their_loads(old self, self, self, id, member)
  }

  planned = @plan(id)
  if not moves.destinations(planned, member, @gym.bars).has(destination) {
    panic("that bar wasn't offered")
  }

  var stations = moves.after_move(planned, member, destination, @gym.pairs())
  spec moved = stations
  if @awaits_a_best(id) { @keep_turns_without_a_best(id, edit stations) }
  @begun[id] = stations
  proof floor.same_plates_fit(@begun[id], moved, @gym.pairs())
  proof only_her_turns_move(old self, self, id, member, destination.position(planned), moved)
  proof still_shown(old self, self)
  destination.position(planned)
}

// `after` has saved `moved`, and any turns that wait for a best.
proof fn only_her_turns_move(
  before: Book,
  after: Book,
  id: Int,
  member: Int,
  to: Int,
  moved: [Station],
) {
  require before.plan(id) returns _, before.begun.has(id)
  require identical(after, Book { ..before, begun: after.begun })
  require moves.has_her_turns_at(moved, before.plan(id), member, to)
  require after.begun.has(id), after.begun[id].size == moved.size
  require every bar, station in after.begun[id] {
    every lifter: Int, number: Int {
      if before.is_planned(id, lifter, number) {
        station.waiting(lifter, number) == moved[bar].waiting(lifter, number)
      }
    }
  }

  claim every bar: Int, lifter: Int, number: Int {
    after.turns_to_come(id, bar, lifter, number)
      == if lifter != member {
        before.turns_to_come(id, bar, lifter, number)
      } else if bar == to {
        before.plan(id).sum(station => station.waiting(member, number))
      } else {
        0
      }
  }
}
