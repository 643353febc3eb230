// Recording a set, correcting it and taking it back, with the cuts and rises that follow.
part of book

// A record can't be taken back while its member has no best in this lift, since it would get no
// turn.
pub data NoBest { lift: Text }

spec fn Book.records(self, id: Int, bar: Int) -> [Record] {
  stations = @begun.get(id) else return []
  if 0 <= bar < stations.size { stations[bar].done } else { [] }
}

spec fn Book.has_record(self, id: Int, record: Record) -> Bool {
  @begun.get(id) is some(stations) and any station in stations { station.done.has(record) }
}

// Her records in a session.
pub fn Book.records_of(self, id: Int, member: Int) -> List<Record> {
  claim if @begun.get(id) is some(bars) {
    result.size == bars.sum(bar => bar.done.count(record => record.turn.set.member == member))
  }

  claim every record: Record {
    result.has(record) == (record.turn.set.member == member and @has_record(id, record))
  }

  stations = @begun.get(id) else return []
  stations.flat_map(station => station.done.filter(record => record.turn.set.member == member))
}

// Her cut for that set, or with `whole_session` her rise, and the working best that it leaves.
pub fn Book.change_at(self, id: Int, member: Int, set: Int) -> (Effect, Int)? {
  session = @session(id)
  (try @best(member, session.lift)).change_at(session.place(id, set))
}

// Records how a turn went. `bar` and `turn` are positions in the session's plan and in its queue.
pub fn Book.record(edit self, id: Int, bar: Size, turn: Size, report: Report) {
  // One record is added, and every earlier one stays.
  claim @records(id, bar).size > 0
    and @records(id, bar)[..@records(id, bar).size - 1] == (old self).records(id, bar)
  claim every other: Int, at: Int {
    (other == id and at == bar) or @records(other, at) == (old self).records(other, at)
  }

  // It's of the turn that was chosen, as it stood, and no set gains or loses a turn.
  claim @records(id, bar).last() is some(added)
    and added == (old self).plan(id)[bar].queue[turn].recorded_as(report)
  claim @begun.get(id) is some(now) and at_every_bar(now, (old self).plan(id), has_same_work)

  // A miss gets its cut, and her last set may earn a rise.
  claim @records(id, bar).last() is some(added)
    and @is_readjusted(old self, id, added.turn.set, none, added.outcome)

  // The harm: while the gym owns all that's on the bars, nobody else gets a lighter load.
  claim if (old self).plan(id) returns planned and @plan(id) returns now {
    if floor.owns_what_is_loaded(planned, @gym.pairs()) {
      others_are_no_lighter(now, planned, planned[bar].queue[turn].set.member)
    }
  }

  claim identical(self, Book { ..old self, members: @members, begun: @begun })

  var stations = @plan(id)
  stations[bar].record(turn, report)
  added = copy stations[bar].done[stations[bar].done.size - 1]
  @begun[id] = stations
  spec recorded = self
  @follow_record(id, bar, added.turn.set, none, added.outcome)
  proof other_rises_stay_backed(old self, recorded, id, added.turn.set.member)
  proof work_stays_the_same((old self).plan(id), recorded.begun[id], @begun[id])
  proof record_keeps_loads(old self, recorded, self, id, added.turn.set.member)
}

// Changes how a recorded set went. Taking it back and recording it again would be a new lift, at
// today's target, whose plates would then count as being on the bar.
pub fn Book.correct(edit self, id: Int, bar: Size, record: Size, report: Report) {
  // The record keeps its place and its weight, and only its outcome and count change.
  claim @records(id, bar).size == (old self).records(id, bar).size
  claim every at, was in (old self).records(id, bar) {
    @records(id, bar)[at] == if at == record { was.turn.recorded_as(report) } else { was }
  }

  claim every other: Int, at: Int {
    (other == id and at == bar) or @records(other, at) == (old self).records(other, at)
  }

  claim @begun.get(id) is some(now) and at_every_bar(now, (old self).plan(id), has_same_work)

  // Her cut and her rise follow the record, unless it's just as it was.
  claim (old self).records(id, bar).get(record) is some(was)
    and @records(id, bar).get(record) is some(now)
    and if now == was {
      identical(@members, old @members)
    } else {
      @is_readjusted(old self, id, was.turn.set, was.outcome, now.outcome)
    }

  claim identical(self, Book { ..old self, members: @members, begun: @begun })

  var stations = @plan(id)
  was = stations[bar].correct(record, report)
  now = copy stations[bar].done[record]
  @begun[id] = stations
  spec corrected = self
  if now != was {
    @follow_record(id, bar, was.turn.set, was.outcome, now.outcome)
  }

  proof other_rises_stay_backed(old self, corrected, id, was.turn.set.member)
  proof work_stays_the_same((old self).plan(id), corrected.begun[id], @begun[id])
}

proof fn work_stays_the_same(planned: [Station], saved: [Station], now: [Station]) {
  require at_every_bar(saved, planned, has_same_work),
    at_every_bar(now, saved, has_same_work_and_records)
  claim at_every_bar(now, planned, has_same_work)
}

// Undoes a record that was made by mistake, and the cut or the rise that rested on it.
pub fn Book.take_back(edit self, id: Int, bar: Size, record: Size) {
  // It's refused just when she has no best in the lift, and then nothing changes.
  claim (old self).records(id, bar).get(record) is some(taken)
    and @sessions.get(id) is some(session)
    and fails == ((old self).best(taken.turn.set.member, session.lift) is none)
  claim if fails { identical(self, old self) }

  // Only that record goes.
  claim if succeeds {
    @records(id, bar)
      == (old self).records(id, bar)[..record] + (old self).records(id, bar)[record + 1..]
  }

  claim every other: Int, at: Int {
    (other == id and at == bar) or @records(other, at) == (old self).records(other, at)
  }

  // The set gets its turn back, at her bar. A session that has no records left is planned afresh.
  claim if succeeds and @begun.get(id) is some(now) {
    (old self).records(id, bar).get(record) is some(taken)
      and moves.has_turn_again(now, (old self).plan(id), bar, taken.turn.set)
      and any station in now { station.done.size > 0 }
  }

  // That set's cut goes, and her rise in the session. Every other stays.
  claim if succeeds and (old self).records(id, bar).get(record) is some(taken) {
    @is_readjusted(old self, id, taken.turn.set, taken.outcome, none)
  }

  claim identical(self, Book { ..old self, members: @members, begun: @begun })

  var stations = @plan(id)
  taken = moves.take_back(edit stations, bar, record)
  lift = @session(id).lift
  if @best(taken.turn.set.member, lift) is none { fail NoBest { lift } }
  if stations.all(station => station.done.is_empty()) {
    @begun.retain((other, _) => other != id)
  } else {
    @begun[id] = stations
  }

  spec undone = self
  @follow_record(id, bar, taken.turn.set, taken.outcome, none)
  proof other_rises_stay_backed(old self, undone, id, taken.turn.set.member)
  proof turn_stays_back((old self).plan(id), undone, self, id, bar, taken.turn.set)
}

proof fn turn_stays_back(
  planned: [Station],
  undone: Book,
  after: Book,
  id: Int,
  bar: Int,
  set: WorkSet,
) {
  require only_lost_bars_changed(after.begun, undone.begun, after.gym.bars)
  require if undone.begun.get(id) is some(saved) {
    moves.has_turn_again(saved, planned, bar, set)
      and any station in saved { station.done.size > 0 }
  }

  claim if after.begun.get(id) is some(now) {
    moves.has_turn_again(now, planned, bar, set) and any station in now { station.done.size > 0 }
  }
}

fn Book.rise_earned(self, id: Int, member: Int) -> Effect? {
  claim @sessions.get(id) is some(session)
    and result
      == rises.earned(@records_of(id, member), session.blocks.sum(block => Int(block.sets)), @rule)
  claim if result is some(:rise(_, some(estimate))) { @has_shown(id, member, estimate) }

  rises.earned(@records_of(id, member), @session(id).set_count(), @rule)
}

// Only her best in this lift has changed. The set has a cut just if it's a miss, by today's rule
// unless it already was one, and the session has the rise that her records earn today, if any.
spec fn Book.is_readjusted(
  self,
  before: Book,
  id: Int,
  set: WorkSet,
  was: Outcome?,
  now: Outcome?,
) -> Bool {
  @sessions.get(id) is some(session) and every member: Int, lift: Text {
    if member == set.member and lift == session.lift and before.best(member, lift) is some(had) {
      @best(member, lift) is some(best)
        and best.weight == had.weight
        and every at: Place, its: Effect {
          best.has_effect(at, its)
            == if at == session.place(id, whole_session) {
              now == :made and @rise_earned(id, member) == its
            } else if at == session.place(id, set.number)
                and not (was == :missed and now == :missed) {
                  now == :missed and its == :cut(@rule.cut, @rule.start)
                } else {
                  had.has_effect(at, its)
                }
        }
    } else {
      @best(member, lift) == before.best(member, lift)
    }
  }
}

// Brings her cut for that set, and her rise in the session, into line with the set's record.
fn Book.readjust(edit self, id: Int, set: WorkSet, was: Outcome?, now: Outcome?) {
  claim @is_readjusted(old self, id, set, was, now)
  claim identical(self, Book { ..old self, members: @members })
  claim if (old self).backs_other_rises(id, set.member) { @backs_its_rises() }

  rise = if now == :made { @rise_earned(id, set.member) } else { none }
  session = copy @session(id)
  edit member = @members.get(set.member) else panic("a member with records isn't removed")
  edit best = member.bests.get(session.lift) else return
  if now != :missed {
    best.adjust(session.place(id, set.number), none)
  } else if was != :missed {
    best.adjust(session.place(id, set.number), @rule.for_miss())
  }

  best.adjust(session.place(id, whole_session), rise)
  proof still_shown(old self, self)
}
