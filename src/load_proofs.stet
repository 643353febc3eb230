// Carries loads.stet's promise through the changes to a book.
part of book

// The promise for an edit, which is anyone's. It covers a begun session's sets that have the same
// target, on a bar that the gym owned and still owns.
spec fn Book.same_targets_are_no_lighter(
  self,
  before: Book,
  id: Int,
  planned: [Station],
  now: [Station],
) -> Bool {
  every bar, station in planned {
    every turn in station.queue {
      if before.has_bar_among(id, bar, before.gym.bars)
          and before.has_bar_among(id, bar, @gym.bars)
          and @is_current(id, turn.set) {
        bar < now.size and is_no_lighter(now[bar], turn)
      }
    }
  }
}

spec fn Book.has_bar_among(self, id: Int, bar: Int, bars: [Grams]) -> Bool {
  @begun.get(id) is some(saved) and floor.is_still_owned(saved, bar, bars)
}

// What's saved of that bar can match the turn, with a bar and plates that the gym owns. The next
// plan then won't count the bar as gone, even if it was saved as that.
spec fn Book.can_match(self, id: Int, bar: Int, was: Turn) -> Bool {
  @begun.get(id) is some(saved)
    and floor.is_within(saved, @gym.pairs())
    and floor.is_still_owned(saved, bar, @gym.bars)
    and saved[bar].bar == was.bar
    and can_match(Station { ..saved[bar], is_gone: false }, was)
}

// The same, of each load in `planned` that's on one of the session's saved bars.
spec fn Book.can_match_plan(self, id: Int, planned: [Station]) -> Bool {
  every bar: Int, was: Turn {
    if @begun.get(id) is some(saved)
        and floor.is_still_owned(saved, bar, @gym.bars)
        and bar < planned.size
        and saved[bar].bar == planned[bar].bar == was.bar
        and can_match(planned[bar], was) {
      @can_match(id, bar, was)
    }
  }
}

// No match in that session is spoiled while its target stands, apart from that member's.
spec fn Book.keeps_loads(self, before: Book, id: Int, apart_from: Int?) -> Bool {
  every bar: Int, was: Turn {
    if was.set.member != apart_from
        and before.can_match(id, bar, was)
        and before.is_current(id, was.set) {
      @can_match(id, bar, was) and @is_current(id, was.set)
    }
  }
}

spec fn Book.is_reloaded(self, before: Book) -> Bool {
  @has_same_work_and_records(before)
    and every id: Int { @keeps_loads(before, id, apart_from: none) }
}

// The next plan gives a turn that can be matched at least its load.
proof fn a_match_is_no_lighter(book: Book, id: Int, bar: Int, was: Turn) {
  require book.plan(id) returns _, book.gym.pairs() returns _
  require book.can_match(id, bar, was), book.is_current(id, was.set)
  claim 0 <= bar < book.plan(id).size
  claim is_no_lighter(book.plan(id)[bar], was) and can_match(book.plan(id)[bar], was)

  now = book.plan(id)
  prove book.begun[id][bar].waiting(was.set.member, was.set.number) > 0
  prove now[bar].waiting(was.set.member, was.set.number) > 0
  prove every turn in now[bar].queue {
    if is_named(turn.set, was.set.member, was.set.number) { turn.set == was.set }
  }

  prove floor.wastes_nothing(now[bar], now, book.gym.pairs())
  prove is_no_lighter(now[bar], was)
}

// `saved` has the plan of `before`, after steps that kept the others' loads, and `after` still
// does.
proof fn others_keep_their_loads(before: Book, saved: Book, after: Book, id: Int, member: Int) {
  require before.plan(id) returns _, after.plan(id) returns _, before.gym.pairs() returns _
  require identical(saved, Book { ..before, begun: saved.begun }), identical(after.gym, before.gym)
  require saved.begun.has(id), floor.is_within(saved.begun[id], before.gym.pairs())
  require before.plan(id).size <= saved.begun[id].size
  require every bar, was in before.plan(id) {
    saved.begun[id][bar].bar == was.bar
      and keeps_loads(saved.begun[id][bar], was, apart_from: member)
  }

  require after.keeps_loads(saved, id, apart_from: member),
    after.begun.has(id),
    after.begun[id].size == saved.begun[id].size
  claim others_are_no_lighter(after.plan(id), before.plan(id), member)

  (planned, now) = (before.plan(id), after.plan(id))
  prove every bar in 0..planned.size {
    every turn in planned[bar].queue {
      if turn.set.member != member and turn.stack is not none { is_no_lighter(now[bar], turn) }
    }
  } by {
    prove can_match(planned[bar], turn)
    floor.same_bars_are_owned(saved.begun[id], planned, before.gym.bars, bar)
    prove saved.can_match(id, bar, turn)
    prove saved.is_current(id, turn.set) and after.is_current(id, turn.set)
    a_match_is_no_lighter(after, id, bar, turn)
  }
}

// The books are those before a record, straight after it, and after what follows it.
proof fn record_keeps_loads(before: Book, recorded: Book, after: Book, id: Int, member: Int) {
  require before.plan(id) returns _, before.gym.pairs() returns _
  require identical(recorded, Book { ..before, begun: recorded.begun }),
    identical(after.gym, before.gym)
  require recorded.begun.has(id), recorded.begun[id].size == before.plan(id).size
  require every bar, was in before.plan(id) {
    recorded.begun[id][bar].bar == was.bar
      and recorded.begun[id][bar].kit == was.kit
      and keeps_loads(recorded.begun[id][bar], was, apart_from: member)
      and every plate: Grams { recorded.begun[id][bar].ties_up(plate) <= was.ties_up(plate) }
  }

  require in_every_session(after.begun, recorded.begun, has_same_work_and_records),
    after.keeps_loads(recorded, id, apart_from: member)
  claim if after.plan(id) returns now
      and floor.owns_what_is_loaded(before.plan(id), before.gym.pairs()) {
    others_are_no_lighter(now, before.plan(id), member)
  } by {
    floor.loading_a_bar_fits(recorded.begun[id], before.plan(id), before.gym.pairs())
    others_keep_their_loads(before, recorded, after, id, member)
  }
}

// `after` has saved `stations`, which is the plan of `before`, reloaded.
proof fn saving_a_reloaded_plan(before: Book, after: Book, id: Int, stations: [Station]) {
  require before.plan(id) returns _, before.gym.pairs() returns _, before.begun.has(id)
  require at_every_bar(stations, before.plan(id), is_reloaded)
  require after.has_same_work_and_records(before), after.can_match_plan(id, stations)
  require every other: Int {
    other == id or identical(after.begun.get(other), before.begun.get(other))
  }

  claim after.is_reloaded(before)

  prove every bar: Int, was: Turn {
    if before.can_match(id, bar, was) and before.is_current(id, was.set) {
      after.can_match(id, bar, was)
    }
  } by {
    a_match_is_no_lighter(before, id, bar, was)
    floor.same_bars_are_owned(after.begun[id], before.begun[id], after.gym.bars, bar)
  }
}

// The books are those before an edit, and after each of its steps.
proof fn edit_keeps_loads(before: Book, kept: Book, edited: Book, settled: Book, after: Book) {
  require before.gym.pairs() returns _, after.gym.pairs() returns _
  require kept.has_same_work_and_records(before), identical(edited.begun, kept.begun)
  require every id: Int {
    if before.plan(id) returns planned { kept.can_match_plan(id, planned) }
  }

  require identical(settled, Book { ..edited, begun: settled.begun })
  require settled.has_settled(edited),
    only_lost_bars_changed(settled.begun, edited.begun, edited.gym.bars)
  require after.is_reloaded(settled)
  claim if plates.is_part_of(before.gym.pairs(), after.gym.pairs()) {
    every id: Int {
      if before.plan(id) returns planned and after.plan(id) returns now {
        after.same_targets_are_no_lighter(before, id, planned, now)
      }
    }
  }

  prove every id: Int, bar: Int, was: Turn {
    if plates.is_part_of(before.gym.pairs(), after.gym.pairs())
        and before.plan(id) returns planned
        and after.plan(id) returns now
        and 0 <= bar < planned.size
        and planned[bar].queue.has(was)
        and was.stack is not none
        and before.has_bar_among(id, bar, before.gym.bars)
        and before.has_bar_among(id, bar, after.gym.bars)
        and after.is_current(id, was.set) {
      bar < now.size and is_no_lighter(now[bar], was)
    }
  } by {
    prove can_match(before.plan(id)[bar], was)
    floor.same_bars_are_owned(kept.begun[id], before.begun[id], before.gym.bars, bar)
    prove kept.can_match(id, bar, was)
    floor.same_bars_are_owned(kept.begun[id], before.begun[id], after.gym.bars, bar)
    prove edited.can_match(id, bar, was)
    floor.same_plates_fit(settled.begun[id], edited.begun[id], after.gym.pairs())
    prove settled.can_match(id, bar, was)
    prove settled.is_current(id, was.set)
    a_match_is_no_lighter(after, id, bar, was)
  }
}
