// The members, their groups and their best lifts.
part of book

// `bests` is by the name of the lift. A member with a blank group is in no session.
pub data Member { name: Text, group: Text, bests: Map<Text, Best> }

// A member can't be saved without her best in this session's lift, since she has a turn to come.
pub data BestInUse { session: Int }

pub fn Book.member(self, id: Int) -> read Member {
  @members.get(id) else panic("no member has that id")
}

pub fn Book.best(self, member: Int, lift: Str) -> read Best? {
  (try @members.get(member)).bests.get(lift)
}

spec fn is_reentered(before: Best?, entered: Grams?, after: Best?) -> Bool {
  weight = entered else return after is none
  now = after else return false
  if before is some(was) and was.weight == weight { return now == was }
  now.weight == weight and now.adjustments.is_empty()
}

// Adds a member, or changes the one with this id, and returns her id. A best lift that has changed
// is a fresh start, so earlier cuts and rises no longer count.
pub fn Book.save_member(
  edit self,
  id: Int?,
  name: Str,
  group: Str,
  weights: Map<Text, Grams>,
) -> Int {
  claim if succeeds and id is some(known) { result == known }
  claim if succeeds {
    every other: Int {
      other == result or identical(@members.get(other), (old @members).get(other))
    }
  }

  claim if succeeds {
    every lift: Text {
      is_reentered((old self).best(result, lift), weights.get(lift), @best(result, lift))
    }
  }

  // It's refused only for a best that she still needs, and then nothing changes.
  claim if fails {
    identical(self, old self)
      and id is some(known)
      and any session in @sessions.keys() { @would_lose_turns(known, session, weights) }
  }

  // The harm: editing a member never takes away a turn that anyone has in a begun session.
  claim if id is not none {
    every session: Int, bar: Int, member: Int, number: Int {
      (old self).turns_to_come(session, bar, member, number)
        <= @turns_to_come(session, bar, member, number)
    }
  } by {
    if succeeds and id is some(known) { needed_bests_keep_turns(old self, self, known) }
  }

  // Nor does it give anyone a lighter load for the same target.
  claim if succeeds {
    every session: Int {
      if (old self).plan(session) returns planned and @plan(session) returns now {
        @same_targets_are_no_lighter(old self, session, planned, now)
      }
    }
  }

  if id is some(known) and @session_needing_more(known, weights) is some(session) {
    fail BestInUse { session }
  }

  member_id = id else @new_id()
  @apply_edit(:member(member_id, Member {
    name,
    group,
    bests: @reentered_bests(member_id, weights),
  }))

  member_id
}

fn Book.reentered_bests(self, id: Int, weights: Map<Text, Grams>) -> Map<Text, Best> {
  claim every lift: Text {
    is_reentered(@best(id, lift), weights.get(lift), result.get(lift))
  }

  var bests = Map<Text, Best>()
  for lift, weight in weights {
    invariant every key: Text {
      is_reentered(
        @best(id, key),
        if _rest.has(key) { none } else { weights.get(key) },
        bests.get(key),
      )
    }

    had = @best(id, lift)
    bests[lift] = if had is some(best) and best.weight == weight { best } else { Best(weight) }
  }

  bests
}

// The first session in which she needs a best that `weights` lacks.
pub fn Book.session_needing_more(self, member: Int, weights: Map<Text, Grams>) -> Int? {
  @timetable().first_where(session => @would_lose_turns(member, session, weights))
}

// She has a turn to come in that begun session, and `weights` has no best in its lift.
fn Book.would_lose_turns(self, member: Int, id: Int, weights: Map<Text, Grams>) -> Bool {
  stations = @begun.get(id) else return false
  lift = @session(id).lift
  @best(member, lift) is not none and not weights.has(lift) and still_lifting(stations).has(member)
}

proof fn needed_bests_keep_turns(before: Book, after: Book, her: Int) {
  require only_lost_bars_changed(after.begun, before.begun, after.gym.bars)
  require identical(after.sessions, before.sessions), after.has_other_members_of(before, her)
  require every id: Int, bar: Int, number: Int {
    if before.turns_to_come(id, bar, her, number) > 0 { after.is_planned(id, her, number) }
  }

  claim every id: Int, bar: Int, member: Int, number: Int {
    before.turns_to_come(id, bar, member, number) <= after.turns_to_come(id, bar, member, number)
  }
}

pub fn Book.remove_member(edit self, id: Int) {
  claim if succeeds { not @members.has(id) } else { identical(self, old self) }
  claim every other: Int {
    other == id or identical(@members.get(other), (old @members).get(other))
  }

  has_lifted = @begun.any((_, stations) => stations.any(station => station.has_record_of(id)))
  if has_lifted { fail Refusal.member_lifted }
  @apply_edit(:removal(id))
}

spec fn Book.is_in_group(self, id: Int, group: Str) -> Bool {
  @members.get(id) is some(member) and member.group == group
}

pub fn Book.members_of(self, group: Str) -> List<Int> {
  claim every id: Int { result.count_of(id) == Int(@is_in_group(id, group)) }

  var ids = List<Int>()
  for id, member in @members {
    if member.group == group { ids.push(id) }
  }

  ids
}

// The ids of the members, group by group.
pub fn Book.roster(self) -> List<Int> { @members.keys().sorted_by(id => @member(id).group[..]) }

pub fn Book.groups(self) -> List<Text> {
  names = @members.map((_, member) => member.group) + @sessions.map((_, session) => session.group)
  Set.of(names.filter(name => not name.is_empty())).keys().sorted()
}

pub fn Book.lifts(self) -> List<Text> {
  var names = Set.of(@sessions.map((_, session) => session.lift))
  for _, member in @members { names.extend(member.bests.keys()) }
  names.keys()
}
