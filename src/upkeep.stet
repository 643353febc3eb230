// What happens to the begun sessions around a change. These are the steps, in their order.
//
// 1. The plans that the coach has seen are saved, since she may have printed them.
// 2. The gym, a member or her targets change.
// 3. A bar that's gone is replaced.
// 4. Plates go where they're needed, and a bar is stripped if they're on it.
// 5. Reloading a bar can shuffle its turns, so they go back in order, unless that costs a rest.
//
// `apply_edit` and `follow_record` take the steps that each change needs, so no other code has to.
part of book

// A change to the gym or to a member, which reaches every begun session.
type Edit = gym(Gym) | member(Int, Member) | removal(Int)

fn Book.apply_edit(edit self, take change: Edit) {
  proved require if change is :member(id, member) { @already_has_rises_of(id, member) }
  claim identical(@sessions, old @sessions)
  claim identical(@gym, if old change is :gym(gym) { gym } else { old @gym })
  claim match old change {
    :gym(_) => identical(@members, old @members)
    :member(id, member) =>
      identical(@members.get(id), member) and @has_other_members_of(old self, id)
    :removal(id) => not @members.has(id) and @has_other_members_of(old self, id)
  }

  claim if old change is not :removal(_) and plates.is_part_of((old @gym).pairs(), @gym.pairs()) {
    every id: Int {
      if (old self).plan(id) returns planned and @plan(id) returns now {
        @same_targets_are_no_lighter(old self, id, planned, now)
      }
    }
  }

  @keep_plans()
  spec kept = self
  match take change {
    :gym(gym) => @gym = gym
    :member(id, member) => @members[id] = member
    // No bar is lost or freed, and her own keeps its plates, as it would if she had finished.
    :removal(id) => return @members.retain((other, _) => other != id)
  }

  proof still_shown(kept, self)
  spec edited = self
  @settle_bars()  // Bars may have come or gone, and a new best can bring her turns back.
  spec settled = self
  @revisit_left_bars()
  proof edit_keeps_loads(old self, kept, edited, settled, self)
  proof only_lost_bars_change(old @begun, edited.begun, settled.begun, @begun, @gym.bars)
}

spec fn Book.has_other_members_of(self, before: Book, id: Int) -> Bool {
  every other: Int {
    other == id or identical(@members.get(other), before.members.get(other))
  }
}

// Call it once that set's record has been saved at `bar`, changed or taken back. An outcome is none
// if there was, or is, no record.
fn Book.follow_record(edit self, id: Int, bar: Size, set: WorkSet, was: Outcome?, now: Outcome?) {
  proved require now is none or @begun.has(id)
  claim @is_readjusted(old self, id, set, was, now)
  claim identical(self, Book { ..old self, members: @members, begun: @begun })
  claim if now is not none {
    in_every_session(@begun, old @begun, has_same_work_and_records)
  }

  claim if was is none and now is not none { @keeps_loads(old self, id, apart_from: set.member) }
  claim if (old self).backs_other_rises(id, set.member) { @backs_its_rises() }

  // Her targets may change in other begun sessions too. This one was saved with the record.
  @keep_plans(apart_from: id)
  proof still_shown(old self, self)
  @readjust(id, set, was, now)
  prove if (old self).backs_other_rises(id, set.member) { @backs_its_rises() }
  if now is none {
    @settle_bars()  // A bar that had finished may need to be replaced now.
    if @has_begun(id) { @reorder_after_take_back(id, bar, set.member) }
  } else if now == :missed and was != :missed {
    if was is not none { @strip_after_correction(id, bar, set.member) }
    @trade_after_miss(id, set.member)
  }
}

// Plates that were left behind stay free, so a later edit may find a use for them.
fn Book.revisit_left_bars(edit self) {
  claim @is_reloaded(old self)

  for id in @under_way() {
    invariant @is_reloaded(old self)

    if not @begun[id].any(station => station.was_left) { continue }
    before = @plan(id)
    var stations = before
    stripping.hand_on_left_plates(edit stations, before, @gym.pairs())
    spec (last, handed_on) = (self, stations)
    @keep_plan(id, stations)
    proof saving_a_reloaded_plan(last, self, id, handed_on)
  }
}

// A skip that's corrected to a miss counts as loaded again, though another bar may have its plates
// by now. Her bar is then stripped, if taking them back would lighten someone else's load.
fn Book.strip_after_correction(edit self, id: Int, bar: Size, member: Int) {
  proved require @begun.has(id)
  claim @has_same_work_and_records(old self)

  if floor.plates_fit(@begun[id], @gym.pairs()) { return }
  unstripped = @plan(id)
  if loads.others_are_kept(unstripped, @begun[id], member) { return }
  var stripped = copy @begun[id]
  stripped[bar].strip()
  if not floor.plates_fit(stripped, @gym.pairs()) { return }
  @begun[id] = stripped
  proof still_shown(old self, self)

  var stations = @plan(id)
  stripping.settle_strips(edit stations, unstripped, @gym.pairs())
  @keep_plan(id, stations)
}

// The plan is saved even with no trade, since a cut has her bar reloaded for its lower targets.
// Otherwise every plan until the next change would have to search for those stacks again.
fn Book.trade_after_miss(edit self, id: Int, member: Int) {
  proved require @begun.has(id)
  claim @is_reloaded(old self)

  stations = trading.after_miss(@plan(id), member, @gym.pairs())
  spec traded = stations
  @keep_plan(id, stations)
  proof saving_a_reloaded_plan(old self, self, id, traded)
}

// The plan may have reloaded the bar of her record, and the one where she is now, in any order.
fn Book.reorder_after_take_back(edit self, id: Int, bar: Size, member: Int) {
  proved require @begun.has(id)
  claim @has_same_work_and_records(old self)

  var stations = @plan(id)
  for at, edit station in stations {
    if at != bar and not station.has_turn_for(member) { continue }
    station.restore_order(@begun[id][at].queue)
    station.reload_if_more_rest()
  }

  @keep_plan(id, stations)
}
