// The proof that a change leaves the other lifters' loads no lighter.
//
// Each step of a change keeps, in the saved kit of her bar, plates that make her load. The next
// plan then comes as close as it can with that kit.
part of book

// What's saved of that bar still has her set, and plates for it that weigh at least as much.
spec fn Book.can_give(self, id: Int, bar: Int, was: Turn, stock: [Grams]) -> Bool {
  @begun.get(id) is some(stations)
    and floor.is_within(stations, stock)
    and floor.is_still_owned(stations, bar, @gym.bars)
    and stations[bar].bar == was.bar
    and stations[bar].waiting(was.set.member, was.set.number) > 0
    and has_plates_for(stations[bar].kit, was)
}

spec fn has_plates_for(kit: [Grams], was: Turn) -> Bool {
  was.stack is some(had) and any other: Pile {
    plates.is_part_of(other, kit)
      and plates.one_end(had) <= plates.one_end(other)
      and was.bar + 2 * plates.one_end(other) <= was.set.target
  }
}

spec fn Book.gives_as_much(self, before: Book, stock: [Grams]) -> Bool {
  every id: Int, bar: Int, was: Turn {
    if before.can_give(id, bar, was, stock) and before.is_current(id, was.set) {
      @can_give(id, bar, was, stock)
    }
  }
}

proof fn load_is_kept(book: Book, id: Int, bar: Int, was: Turn) {
  require book.plan(id) returns _, book.gym.pairs() returns _
  require book.can_give(id, bar, was, book.gym.pairs()), book.is_current(id, was.set)
  claim 0 <= bar < book.plan(id).size
  claim moves.is_no_lighter(book.plan(id)[bar], was) and book.plan(id)[bar].can_match(was)

  now = book.plan(id)
  prove now[bar].waiting(was.set.member, was.set.number) > 0
  prove every turn in now[bar].queue {
    if is_named(turn.set, was.set.member, was.set.number) { turn.set == was.set }
  }

  prove floor.wastes_nothing(now[bar], now, book.gym.pairs())
  prove moves.is_no_lighter(now[bar], was)
}

// `planned` is the plan that the coach saw, and `after` has saved enough for everyone else in it.
proof fn loads_are_kept(planned: [Station], after: Book, id: Int, member: Int) {
  require after.plan(id) returns _, after.gym.pairs() returns _
  require after.begun.has(id), planned.size <= after.begun[id].size
  require every bar, station in planned {
    every turn in station.queue {
      if turn.set.member != member and turn.stack is not none {
        after.can_give(id, bar, turn, after.gym.pairs()) and after.is_current(id, turn.set)
      }
    }
  }

  claim moves.others_are_no_lighter(after.plan(id), planned, member)

  now = after.plan(id)
  prove every bar in 0..planned.size {
    every turn in planned[bar].queue {
      if turn.set.member != member and turn.stack is not none {
        moves.is_no_lighter(now[bar], turn)
      }
    }
  } by {
    load_is_kept(after, id, bar, turn)
  }
}

// `saved` came from `planned` by steps that kept each of the others' loads, and the plates' count.
proof fn others_can_be_given(
  planned: [Station],
  saved: [Station],
  after: Book,
  id: Int,
  member: Int,
  stock: [Grams],
) {
  require after.begun.get(id) == saved, floor.is_within(saved, stock), planned.size <= saved.size
  require floor.keeps_its_bars(planned, after.gym.bars)
  require every bar, was in planned {
    saved[bar].bar == was.bar
      and moves.serves_the_others(saved[bar], was, member)
      and every turn in was.queue { can_be_lifted(turn, was, was.kit) }
  }

  claim every bar, station in planned {
    every turn in station.queue {
      if turn.set.member != member and turn.stack is not none {
        after.can_give(id, bar, turn, stock)
      }
    }
  }
}

// They have the session's records, and the sets that it has to come.
spec fn Book.has_sets_of(self, id: Int, stations: [Station]) -> Bool {
  @begun.get(id) is some(saved) and stations.size == saved.size and every bar, station in stations {
    station.done == saved[bar].done and every member: Int, number: Int {
      station.waiting(member, number) == @turns_to_come(id, bar, member, number)
    }
  }
}

// That session now has their kits and strips, and every other is as it was.
spec fn Book.has_saved(self, before: Book, id: Int, stations: [Station]) -> Bool {
  @begun.get(id) is some(saved)
    and saved.size == stations.size
    and every bar, station in stations {
      saved[bar].kit == station.kit and saved[bar].strips == station.strips
    }
    and every other: Int {
      other == id or identical(@begun.get(other), before.begun.get(other))
    }
}

// In that plan of a begun session, the turn has a load on a bar that the gym still owns.
spec fn Book.shows(self, id: Int, planned: [Station], bar: Int, was: Turn) -> Bool {
  @begun.get(id) is some(saved)
    and floor.is_still_owned(saved, bar, @gym.bars)
    and saved[bar].bar == was.bar
    and bar < planned.size
    and planned[bar].bar == was.bar
    and planned[bar].can_match(was)
    and was.stack is not none
}

proof fn saving_keeps_loads(
  before: Book,
  after: Book,
  id: Int,
  stations: [Station],
  stock: [Grams],
) {
  require before.has_sets_of(id, stations), floor.is_within(stations, stock)
  require after.has_same_work_and_records(before), after.has_saved(before, id, stations)
  claim every bar: Int, was: Turn {
    if before.shows(id, stations, bar, was) { after.can_give(id, bar, was, stock) }
  }

  floor.same_plates_fit(after.begun[id], stations, stock)
  prove every bar: Int, was: Turn {
    if before.shows(id, stations, bar, was) { after.can_give(id, bar, was, stock) }
  } by {
    floor.same_bars_are_owned(after.begun[id], before.begun[id], after.gym.bars, bar)
    prove stations[bar].waiting(was.set.member, was.set.number) > 0
  }
}

proof fn reloading_gives_as_much(before: Book, after: Book, id: Int, stations: [Station]) {
  require before.plan(id) returns _, before.gym.pairs() returns _, before.begun.has(id)
  require at_every_bar(stations, before.plan(id), is_reloaded),
    floor.is_within(stations, before.gym.pairs())
  require after.has_same_work_and_records(before), after.has_saved(before, id, stations)
  claim after.gives_as_much(before, before.gym.pairs())

  saving_keeps_loads(before, after, id, stations, before.gym.pairs())
  prove every bar: Int, was: Turn {
    if before.can_give(id, bar, was, before.gym.pairs()) and before.is_current(id, was.set) {
      before.shows(id, stations, bar, was)
    }
  } by {
    load_is_kept(before, id, bar, was)
  }
}

proof fn reloading_keeps_turns(before: Book, after: Book) {
  require after.has_same_work_and_records(before)
  claim every id: Int, bar: Int, member: Int, number: Int {
    after.turns_to_come(id, bar, member, number) == before.turns_to_come(id, bar, member, number)
  }
}

// An edit keeps the plans, settles the bars, and shares out what was left behind.
proof fn only_lost_bars_change(
  before: Map<Int, List<Station>>,
  kept: Map<Int, List<Station>>,
  settled: Map<Int, List<Station>>,
  shared: Map<Int, List<Station>>,
  bars: [Grams],
) {
  require only_plates_changed(kept, before), only_lost_bars_changed(settled, kept, bars)
  require only_plates_changed(shared, settled)
  claim only_lost_bars_changed(shared, before, bars)
}

proof fn same_sets_keep_turns(now: [Station], saved: [Station], planned: [Station]) {
  require at_every_bar(now, saved, has_same_work_and_records),
    at_every_bar(saved, planned, has_same_work)
  claim at_every_bar(now, planned, has_same_work)
}

// Each set of a begun session that has the same target, on a bar that the gym owned and still owns.
spec fn Book.lightens_nobody(
  self,
  before: Book,
  id: Int,
  planned: [Station],
  now: [Station],
) -> Bool {
  every bar, station in planned {
    every turn in station.queue {
      if @keeps_bar(before, id, bar) and @is_current(id, turn.set) {
        bar < now.size and moves.is_no_lighter(now[bar], turn)
      }
    }
  }
}

spec fn Book.keeps_bar(self, before: Book, id: Int, bar: Int) -> Bool {
  before.begun.get(id) is some(saved)
    and floor.is_still_owned(saved, bar, before.gym.bars)
    and floor.is_still_owned(saved, bar, @gym.bars)
}

// The books are those before an edit, and after each of its steps.
proof fn edit_keeps_loads(before: Book, kept: Book, edited: Book, settled: Book, after: Book) {
  require before.gym.pairs() returns _, after.gym.pairs() returns _
  require kept.has_same_work_and_records(before), identical(edited.begun, kept.begun)
  require every id: Int, bar: Int, was: Turn {
    if before.plan(id) returns planned and before.shows(id, planned, bar, was) {
      kept.can_give(id, bar, was, before.gym.pairs())
    }
  }

  require identical(settled, Book { ..edited, begun: settled.begun })
  require only_lost_bars_changed(settled.begun, edited.begun, edited.gym.bars)
  require settled.has_settled(edited)
  require after.has_same_work_and_records(settled), after.gives_as_much(settled, after.gym.pairs())
  claim if plates.is_part_of(before.gym.pairs(), after.gym.pairs()) {
    every id: Int {
      if before.plan(id) returns planned and after.plan(id) returns now {
        after.lightens_nobody(before, id, planned, now)
      }
    }
  }

  prove every id: Int, bar: Int, was: Turn {
    if plates.is_part_of(before.gym.pairs(), after.gym.pairs())
        and before.plan(id) returns planned
        and after.plan(id) returns now
        and 0 <= bar < planned.size
        and planned[bar].queue.has(was)
        and was.stack is not none
        and after.keeps_bar(before, id, bar)
        and after.is_current(id, was.set) {
      bar < now.size and moves.is_no_lighter(now[bar], was)
    }
  } by {
    prove before.shows(id, before.plan(id), bar, was)
    prove kept.can_give(id, bar, was, before.gym.pairs())
    floor.same_bars_are_owned(kept.begun[id], before.begun[id], after.gym.bars, bar)
    prove edited.can_give(id, bar, was, after.gym.pairs())
    floor.same_plates_fit(settled.begun[id], edited.begun[id], after.gym.pairs())
    prove settled.can_give(id, bar, was, after.gym.pairs())
    prove settled.is_current(id, was.set)
    load_is_kept(after, id, bar, was)
  }
}

// The books are those before a record, and after each of its steps.
proof fn record_keeps_loads(
  before: Book,
  recorded: Book,
  readjusted: Book,
  after: Book,
  id: Int,
  member: Int,
) {
  require before.plan(id) returns _, after.plan(id) returns _, before.gym.pairs() returns _
  require identical(recorded, Book { ..before, begun: recorded.begun }), recorded.begun.has(id)
  require floor.is_within(recorded.begun[id], before.gym.pairs())
  require at_every_bar(recorded.begun[id], before.plan(id), has_same_work)
  require every at, was in before.plan(id) {
    moves.serves_the_others(recorded.begun[id][at], was, member)
  }

  require identical(readjusted, Book {
    ..before,
    members: readjusted.members,
    begun: readjusted.begun,
  })

  require identical(readjusted.begun.get(id), recorded.begun.get(id))
  require every other: Int, lift: Text {
    other == member or readjusted.best(other, lift) == before.best(other, lift)
  }

  require after.has_same_work_and_records(readjusted),
    after.gives_as_much(readjusted, before.gym.pairs())
  claim moves.others_are_no_lighter(after.plan(id), before.plan(id), member)

  others_can_be_given(
    before.plan(id),
    recorded.begun[id],
    readjusted,
    id,
    member,
    before.gym.pairs(),
  )
  prove every station in before.plan(id) {
    every turn in station.queue {
      if turn.set.member != member {
        readjusted.is_current(id, turn.set) and after.is_current(id, turn.set)
      }
    }
  }

  loads_are_kept(before.plan(id), after, id, member)
}
