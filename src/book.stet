// All that the coach has entered and recorded. Each kind of change has a part of its own.
import json { Json }
import ./changes {
  at_every_bar, has_same_work, has_same_work_and_records, in_every_session, is_reloaded,
  only_bar_changed,
}
import ./floor
import ./gym { Gym }
import ./loads { can_match, is_no_lighter, keeps_loads, others_are_no_lighter }
import ./moves { Destination }
import ./plates { Pile }
import ./rises
import ./station {
  Outcome, Record, Report, Station, Turn, WorkSet, can_be_lifted, copies, is_named, left_on_bar,
}
import ./stripping
import ./targets {
  Best, Effect, Place, Rise, Rule, is_earlier_session, whole_session, working_best,
}
import ./trading
import ./units { Grams, Permille }

part roster, timetable, planning, records, leaving, upkeep, keeping, backing, load_proofs

pub type Count = Int where 1 <= it <= 999
pub type Day = Int where 1 <= it <= 7

// Members and sessions are kept by an id, which is never used again.
pub type Book {
  pub readonly gym: Gym = Gym {},
  pub readonly rule: Rule = Rule {},
  pub readonly members: Map<Int, Member> = Map(),
  pub readonly sessions: Map<Int, Session> = Map(),
  // The bars of each session that has begun. Their kits and turns may be a change behind its plan.
  begun: Map<Int, List<Station>> = Map(),
  last_id: Size = 0,
}
  // Nothing else that the coach does touches a recorded set. A move and an absence have their
  // own claims of that.
  claim every method except [record, mark_absent, correct, take_back, move_lifter] {
    only_lost_bars_changed(@begun, old @begun, @gym.bars)
  }
  claim every method except [
    record,
    mark_absent,
    correct,
    take_back,
    move_lifter,
    set_gym,
    save_member,
    remove_member,
    apply_edit,
    settle_bars,
    follow_record,
    keep_plan,
    keep_plans,
    revisit_left_bars,
    trade_after_miss,
    strip_after_correction,
    reorder_after_take_back,
  ] { identical(@begun, old @begun) }
  // Nor does a change to the gym, the rule or the timetable touch a best lift or its cuts and
  // rises.
  claim every method except [
    record,
    correct,
    take_back,
    follow_record,
    readjust,
    save_member,
    remove_member,
    apply_edit,
  ] { identical(@members, old @members) }
  // No rise outlives the record that its estimate came from.
  claim every method {
    if (old self).backs_its_rises() { @backs_its_rises() }
  }

pub Book is Json { is_saved = true }

pub table Refusal | message: Str {
  session_begun   | "That session has recorded sets, so it stays as it is."
  member_lifted   | "She has recorded sets. To take her out of later sessions, clear her group."
  not_begun       | "Nobody can be moved until the session has begun. Record a set first."
  nothing_to_come | "She has no set to come in this session, so there's nothing to move."
  no_other_bar    | "There's no other bar to move her to."
}

pub fn Book.new() -> Book {
  claim result.backs_its_rises()

  Book {}
}

// A book that was edited by hand may name a member or a session that isn't there.
pub fn Book.has_valid_ids(self) -> Bool {
  (@members.keys() + @sessions.keys()).all(id => id <= @last_id)
    and @begun.all(
      (id, stations) => @sessions.has(id) and stations.all(station => {
        station.done.all(record => @members.has(record.turn.set.member))
      })
    )
}

pub fn Book.set_gym(edit self, take gym: Gym) {
  // The harm: adding plates gives nobody a lighter load.
  claim if plates.is_part_of((old @gym).pairs(), @gym.pairs()) {
    every id: Int {
      if (old self).plan(id) returns planned and @plan(id) returns now {
        @same_targets_are_no_lighter(old self, id, planned, now)
      }
    }
  }

  @apply_edit(:gym(gym))
}

pub fn Book.set_rule(edit self, rule: Rule) { @rule = rule }

fn Book.new_id(edit self) -> Int {
  @last_id += 1
  @last_id
}
