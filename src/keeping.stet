// Saving what a begun session's plan has chosen, so that a later plan can't choose otherwise. None
// of this changes a record, a target, or who is at which bar.
part of book

// It holds of every bar, and nothing but the bars has changed.
spec fn Book.has_same_work_and_records(self, before: Book) -> Bool {
  identical(self, Book { ..before, begun: @begun })
    and in_every_session(@begun, before.begun, has_same_work_and_records)
}

// The begun sessions that have turns to come.
fn Book.under_way(self) -> List<Int> {
  claim every id: Int {
    result.count_of(id) == Int(
      @begun.get(id) is some(stations) and any station in stations { station.queue.size > 0 }
    )
  }

  @begun.keys().filter(id => @begun[id].any(station => not station.queue.is_empty()))
}

// Stores the kits and turns that the coach sees now, before the plates or the targets change.
// Otherwise the next plan would divide afresh the plates that a card has already set aside.
fn Book.keep_plans(edit self, apart_from: Int? = none) {
  claim @has_same_work_and_records(old self)
  claim if apart_from is some(id) { identical(@begun.get(id), (old @begun).get(id)) }

  claim if apart_from is none {
    every id: Int {
      if (old self).plan(id) returns planned { @can_match_plan(id, planned) }
    }
  }

  before = self
  ids = @under_way()
  for done, id in ids {
    invariant every later in ids[done..] { identical(@begun.get(later), before.begun.get(later)) }
    invariant if apart_from is none {
      every earlier in ids[..done] {
        before.plan(earlier) returns _ and @can_match_plan(earlier, before.plan(earlier))
      }
    }

    if id == apart_from { continue }
    stations = before.plan(id)
    @keep_plan(id, stations)
  }
}

// They have the session's records, and the sets that it has to come.
spec fn Book.has_sets_of(self, id: Int, stations: [Station]) -> Bool {
  @begun.get(id) is some(saved) and stations.size == saved.size and every bar, station in stations {
    station.done == saved[bar].done and every member: Int, number: Int {
      station.waiting(member, number) == @turns_to_come(id, bar, member, number)
    }
  }
}

// Stores only plates and turns. Which bar each is on is left to `settle_bars`.
fn Book.keep_plan(edit self, id: Int, take stations: List<Station>) {
  proved require @has_sets_of(id, stations)
  claim @has_same_work_and_records(old self)
  claim every other: Int {
    other == id or identical(@begun.get(other), (old @begun).get(other))
  }

  claim if floor.is_within(old stations, @gym.pairs()) { @can_match_plan(id, old stations) } by {
    floor.same_plates_fit(@begun[id], old stations, @gym.pairs())
  }

  @keep_turns_without_a_best(id, edit stations)
  kept = List.filled_by(stations.size, at => Station {
    ..copy @begun[id][at],
    kit: stations[at].kit,
    strips: stations[at].strips,
    sources: stations[at].sources,
    // A bar that's gone keeps the stacks that it had, in case it comes back.
    queue: if stations[at].is_gone { copy @begun[id][at].queue } else { stations[at].queue },
  })

  prove every at, station in kept { has_same_work_and_records(station, @begun[id][at]) }
  @begun[id] = kept
  proof still_shown(old self, self)
}

// Someone who is still a member has turns there, and no best. A removed member's turns can go, and
// while they stay, each plan loads their bar afresh.
fn Book.awaits_a_best(self, id: Int) -> Bool {
  lift = @session(id).lift
  still_lifting(@begun[id]).any(member => @members.has(member) and @best(member, lift) is none)
}

// The plan leaves out a member who has lost her best, but her turns still wait for a new one.
// So does any turn that the session has no set for, which only an edit by hand can add.
fn Book.keep_turns_without_a_best(self, id: Int, edit stations: List<Station>) {
  proved require @begun.has(id)
  claim at_every_bar(stations, old stations, (now, was) => identical(now, Station {
    ..was,
    queue: now.queue,
  }))

  claim every at, station in stations {
    every member: Int, number: Int {
      station.waiting(member, number)
        == (old stations)[at].waiting(member, number)
          + if at < @begun[id].size and not @is_planned(id, member, number) {
            @begun[id][at].waiting(member, number)
          } else {
            0
          }
    }
  }

  claim every at, station in stations { keeps_loads(station, (old stations)[at], apart_from: none) }

  session = @session(id)
  sets = session.set_count()
  for at, was in @begun[id] {
    invariant every bar, station in stations {
      every member: Int, number: Int {
        station.waiting(member, number)
          == (old stations)[bar].waiting(member, number)
            + if bar < at and not @is_planned(id, member, number) {
              @begun[id][bar].waiting(member, number)
            } else {
              0
            }
      }
    }

    spec so_far = stations
    for done, turn in was.queue {
      invariant stations.size == so_far.size and every bar, station in stations {
        every member: Int, number: Int {
          station.waiting(member, number)
            == so_far[bar].waiting(member, number)
              + if bar == at and not @is_planned(id, member, number) {
                was.queue[..done].count(earlier => is_named(earlier.set, member, number))
              } else {
                0
              }
        }
      }

      is_planned = @best(turn.set.member, session.lift) is not none and 1 <= turn.set.number <= sets
      if not is_planned { stations[at].put_back(turn) }
    }
  }
}

// Every bar has the same work and records, though one that the gym no longer owns may be replaced.
spec fn only_lost_bars_changed(
  now: Map<Int, List<Station>>,
  before: Map<Int, List<Station>>,
  bars: [Grams],
) -> Bool {
  every id: Int {
    if now.get(id) is some(stations) {
      before.get(id) is some(were)
        and stations.size == were.size
        and every at, station in stations {
          has_same_work_and_records(station, Station { ..were[at], bar: station.bar })
            and (station.bar == were[at].bar or not floor.is_still_owned(were, at, bars))
        }
    } else {
      not before.has(id)
    }
  }
}

// The sessions are those before an edit, and after each of its steps.
proof fn only_lost_bars_change(
  before: Map<Int, List<Station>>,
  kept: Map<Int, List<Station>>,
  settled: Map<Int, List<Station>>,
  now: Map<Int, List<Station>>,
  bars: [Grams],
) {
  require in_every_session(kept, before, has_same_work_and_records),
    only_lost_bars_changed(settled, kept, bars)
  require in_every_session(now, settled, has_same_work_and_records)
  claim only_lost_bars_changed(now, before, bars)
}

// Each begun session has only changed bars, and has lost none that the gym still owns.
spec fn Book.has_settled(self, before: Book) -> Bool {
  every id, stations in @begun {
    before.begun.get(id) is some(were)
      and at_every_bar(stations, were, only_bar_changed)
      and floor.keeps_its_bars(stations, @gym.bars)
      and every at, station in stations {
        not (station.is_gone and floor.is_still_owned(were, at, @gym.bars))
      }
  }
}

// Stores the bars that `plan` would choose, once a begun session may have come to need one, or to
// find one free.
pub fn Book.settle_bars(edit self) {
  claim only_lost_bars_changed(@begun, old @begun, @gym.bars)
  claim identical(self, Book { ..old self, begun: @begun })
  claim @has_settled(old self)

  ids = @begun.keys()
  for done, id in ids {
    invariant every later in ids[done..] { @begun.get(later) == (old @begun).get(later) }

    sets = @sets_for(id, still_lifting(@begun[id]))
    @begun[id] = floor.on_owned_bars(@begun[id], sets, @gym.bars)
  }
}
