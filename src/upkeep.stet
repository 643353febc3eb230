// The steps around a change that save a begun session's plan, or improve on it. None of them
// changes a record, a target, or who is at which bar.
part of book

// Each session has the same bars, records and sets to come, whatever their plates and their order.
spec fn only_plates_changed(now: Map<Int, List<Station>>, before: Map<Int, List<Station>>) -> Bool {
  every id: Int {
    if now.get(id) is some(stations) {
      before.get(id) is some(were) and at_every_bar(stations, were, has_same_work_and_records)
    } else {
      not before.has(id)
    }
  }
}

spec fn Book.has_same_work_and_records(self, before: Book) -> Bool {
  identical(self, Book { ..before, begun: @begun }) and only_plates_changed(@begun, before.begun)
}

// A change to the gym or to a member, which reaches every begun session.
type Edit = gym(Gym) | member(Int, Member) | removal(Int)

fn Book.apply_edit(edit self, take change: Edit) {
  proved require if change is :member(id, member) { @already_has_rises_of(id, member) }
  claim identical(@sessions, old @sessions)
  claim identical(@gym, if old change is :gym(gym) { gym } else { old @gym })
  claim match old change {
    :gym(_) => identical(@members, old @members)
    :member(id, member) =>
      identical(@members.get(id), member) and @has_other_members_of(old self, id)
    :removal(id) => not @members.has(id) and @has_other_members_of(old self, id)
  }

  claim if old change is not :removal(_) and plates.is_part_of((old @gym).pairs(), @gym.pairs()) {
    every id: Int {
      if (old self).plan(id) returns planned and @plan(id) returns now {
        @same_targets_are_no_lighter(old self, id, planned, now)
      }
    }
  }

  @keep_plans()
  spec kept = self
  match take change {
    :gym(gym) => @gym = gym
    :member(id, member) => @members[id] = member
    // No bar is lost or freed, and her own keeps its plates, as it would if she had finished.
    :removal(id) => return @members.retain((other, _) => other != id)
  }

  proof still_shown(kept, self)
  spec edited = self
  @settle_bars()  // Bars may have come or gone, and a new best can bring her turns back.
  spec settled = self
  @revisit_left_bars()
  proof edit_keeps_loads(old self, kept, edited, settled, self)
  proof only_lost_bars_change(old @begun, edited.begun, settled.begun, @begun, @gym.bars)
}

spec fn Book.has_other_members_of(self, before: Book, id: Int) -> Bool {
  every other: Int {
    other == id or identical(@members.get(other), before.members.get(other))
  }
}

// Call it once that set's record has been saved at `bar`, changed or taken back. An outcome is none
// if there was, or is, no record.
fn Book.follow_record(edit self, id: Int, bar: Size, set: WorkSet, was: Outcome?, now: Outcome?) {
  proved require now is none or @begun.has(id)
  claim @is_readjusted(old self, id, set, was, now)
  claim identical(self, Book { ..old self, members: @members, begun: @begun })
  claim if now is not none { only_plates_changed(@begun, old @begun) }
  claim if was is none and now is not none { @keeps_loads(old self, id, apart_from: set.member) }
  claim if (old self).backs_other_rises(id, set.member) { @backs_its_rises() }

  // Her targets are about to change in later sessions too, which may have begun.
  @keep_plans(apart_from: id)
  proof still_shown(old self, self)
  @readjust(id, set, was, now)
  prove if (old self).backs_other_rises(id, set.member) { @backs_its_rises() }
  if now is none {
    @settle_bars()  // A bar that had finished may need to be replaced now.
    if @has_begun(id) { @reorder_after_take_back(id, bar, set.member) }
  } else if now == :missed and was != :missed {
    if was is not none { @strip_rather_than_lighten(id, bar, set.member) }
    @trade_after_miss(id, set.member)
  }
}

// The begun sessions that have turns to come.
fn Book.under_way(self) -> List<Int> {
  claim every id: Int {
    result.count_of(id) == Int(
      @begun.get(id) is some(stations) and any station in stations { station.queue.size > 0 }
    )
  }

  @begun.keys().filter(id => @begun[id].any(station => not station.queue.is_empty()))
}

// Stores the kits and turns that the coach sees now. Call it before any change to the plates or the
// targets, or the next plan would share out afresh the plates that a card has already set aside.
fn Book.keep_plans(edit self, apart_from: Int? = none) {
  claim @has_same_work_and_records(old self)
  claim if apart_from is some(id) { identical(@begun.get(id), (old @begun).get(id)) }

  claim if apart_from is none {
    every id: Int {
      if (old self).plan(id) returns planned { @can_match_plan(id, planned) }
    }
  }

  before = self
  ids = @under_way()
  for done, id in ids {
    invariant every later in ids[done..] { identical(@begun.get(later), before.begun.get(later)) }
    invariant if apart_from is none {
      every earlier in ids[..done] {
        before.plan(earlier) returns _ and @can_match_plan(earlier, before.plan(earlier))
      }
    }

    if id == apart_from { continue }
    stations = before.plan(id)
    @keep_plan(id, stations)
  }
}

// Stores only plates and turns. Which bar each is on is left to `settle_bars`.
fn Book.keep_plan(edit self, id: Int, take stations: List<Station>) {
  proved require @has_sets_of(id, stations)
  claim @has_same_work_and_records(old self)
  claim every other: Int {
    other == id or identical(@begun.get(other), (old @begun).get(other))
  }

  claim if floor.is_within(old stations, @gym.pairs()) { @can_match_plan(id, old stations) } by {
    floor.same_plates_fit(@begun[id], old stations, @gym.pairs())
  }

  @keep_turns_without_a_best(id, edit stations)
  kept = List.filled_by(stations.size, at => Station {
    ..copy @begun[id][at],
    kit: stations[at].kit,
    strips: stations[at].strips,
    sources: stations[at].sources,
    // A bar that's gone keeps the stacks that it had, in case it comes back.
    queue: if stations[at].is_gone { copy @begun[id][at].queue } else { stations[at].queue },
  })

  prove every at, station in kept { has_same_work_and_records(station, @begun[id][at]) }
  @begun[id] = kept
  proof still_shown(old self, self)
}

// Someone who is still a member has turns there, and no best. A removed member's turns can go, and
// while they stay, each plan loads their bar afresh.
fn Book.awaits_a_best(self, id: Int) -> Bool {
  lift = @session(id).lift
  still_lifting(@begun[id]).any(member => @members.has(member) and @best(member, lift) is none)
}

// The plan leaves out a member who has lost her best, but her turns still wait for a new one.
// So does any turn that the session has no set for, which only an edit by hand can add.
fn Book.keep_turns_without_a_best(self, id: Int, edit stations: List<Station>) {
  proved require @begun.has(id)
  claim at_every_bar(stations, old stations, (now, was) => identical(now, Station {
    ..was,
    queue: now.queue,
  }))

  claim every at, station in stations {
    every member: Int, number: Int {
      station.waiting(member, number)
        == (old stations)[at].waiting(member, number)
          + if at < @begun[id].size and not @is_planned(id, member, number) {
            @begun[id][at].waiting(member, number)
          } else {
            0
          }
    }
  }

  claim every at, station in stations { keeps_loads(station, (old stations)[at], apart_from: none) }

  session = @session(id)
  sets = session.set_count()
  for at, was in @begun[id] {
    invariant every bar, station in stations {
      every member: Int, number: Int {
        station.waiting(member, number)
          == (old stations)[bar].waiting(member, number)
            + if bar < at and not @is_planned(id, member, number) {
              @begun[id][bar].waiting(member, number)
            } else {
              0
            }
      }
    }

    spec so_far = stations
    for done, turn in was.queue {
      invariant stations.size == so_far.size and every bar, station in stations {
        every member: Int, number: Int {
          station.waiting(member, number)
            == so_far[bar].waiting(member, number)
              + if bar == at and not @is_planned(id, member, number) {
                was.queue[..done].count(earlier => is_named(earlier.set, member, number))
              } else {
                0
              }
        }
      }

      is_planned = @best(turn.set.member, session.lift) is not none and 1 <= turn.set.number <= sets
      if not is_planned { stations[at].put_back(turn) }
    }
  }
}

// Plates that were left behind stay free, so a later edit may find a use for them.
fn Book.revisit_left_bars(edit self) {
  claim @is_reloaded(old self)

  for id in @under_way() {
    invariant @is_reloaded(old self)

    if not @begun[id].any(station => station.was_left) { continue }
    before = @plan(id)
    var stations = before
    stripping.hand_on_left_plates(edit stations, before, @gym.pairs())
    spec (last, shared) = (self, stations)
    @keep_plan(id, stations)
    proof saving_a_reloaded_plan(last, self, id, shared)
  }
}

fn Book.trade_after_miss(edit self, id: Int, member: Int) {
  proved require @begun.has(id)
  claim @is_reloaded(old self)

  before = @plan(id)
  var stations = before
  if trading.trade_for(edit stations, member, @gym.pairs()) {
    stations = floor.top_up_from_rack(stations, @gym.pairs())
    stripping.settle_strips(edit stations, before, @gym.pairs())
  }

  spec traded = stations
  @keep_plan(id, stations)
  proof saving_a_reloaded_plan(old self, self, id, traded)
}

// A skip that's corrected to a miss puts its plates on the bar, though another may have them by
// now.
fn Book.strip_rather_than_lighten(edit self, id: Int, bar: Size, member: Int) {
  proved require @begun.has(id)
  claim @has_same_work_and_records(old self)

  if floor.plates_fit(@begun[id], @gym.pairs()) { return }
  unstripped = @plan(id)
  var saved = copy @begun[id], is_anyone_lighter = false
  for at, station in saved {
    var others = copy station
    others.queue.retain(turn => turn.set.member != member)
    if not loads.are_kept(unstripped[at], others) { is_anyone_lighter = true }
  }

  saved[bar].strip()
  if not is_anyone_lighter or not floor.plates_fit(saved, @gym.pairs()) { return }
  @begun[id] = saved
  proof still_shown(old self, self)
  var stations = @plan(id)
  stripping.settle_strips(edit stations, unstripped, @gym.pairs())
  @keep_plan(id, stations)
}

// The plan may have loaded those bars afresh, in any order. Only a better rest is a reason for one.
fn Book.reorder_after_take_back(edit self, id: Int, bar: Size, member: Int) {
  proved require @begun.has(id)
  claim @has_same_work_and_records(old self)

  var stations = @plan(id)
  for at, edit station in stations {
    if at != bar and not station.has_turn_for(member) { continue }
    station.restore_order(@begun[id][at].queue)
    station.reload_if_more_rest()
  }

  @keep_plan(id, stations)
}

spec fn only_lost_bars_changed(
  now: Map<Int, List<Station>>,
  before: Map<Int, List<Station>>,
  bars: [Grams],
) -> Bool {
  every id: Int {
    if now.get(id) is some(stations) {
      before.get(id) is some(were)
        and stations.size == were.size
        and every at, station in stations {
          has_same_work_and_records(station, Station { ..were[at], bar: station.bar })
            and (station.bar == were[at].bar or not floor.is_still_owned(were, at, bars))
        }
    } else {
      not before.has(id)
    }
  }
}

// Each begun session has only changed bars, and has lost none that the gym still owns.
spec fn Book.has_settled(self, before: Book) -> Bool {
  every id, stations in @begun {
    before.begun.get(id) is some(were)
      and at_every_bar(stations, were, only_bar_changed)
      and floor.keeps_its_bars(stations, @gym.bars)
      and every at, station in stations {
        not (station.is_gone and floor.is_still_owned(were, at, @gym.bars))
      }
  }
}

// Stores the bars that `plan` would choose, so that it can't choose others later. Call it whenever
// a begun session may have come to need a bar, or to find one free.
pub fn Book.settle_bars(edit self) {
  claim only_lost_bars_changed(@begun, old @begun, @gym.bars)
  claim identical(self, Book { ..old self, begun: @begun })
  claim @has_settled(old self)

  ids = @begun.keys()
  for done, id in ids {
    invariant every later in ids[done..] { @begun.get(later) == (old @begun).get(later) }

    sets = @sets_for(id, still_lifting(@begun[id]))
    @begun[id] = floor.on_owned_bars(@begun[id], sets, @gym.bars)
  }
}
