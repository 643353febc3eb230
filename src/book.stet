// All that the coach has entered and recorded.
//
// `plan` works out the weights to come whenever it's asked, so they can't fall behind a change.
import json { Json }
import ./changes {
  at_every_bar, has_same_work, has_same_work_and_records, is_reloaded, only_bar_changed,
}
import ./floor
import ./gym { Gym }
import ./loads { can_match, is_no_lighter, keeps_loads, others_are_no_lighter }
import ./moves { Destination }
import ./plates { Pile }
import ./rises
import ./station {
  Outcome, Record, Report, Station, Turn, WorkSet, can_be_lifted, copies, is_named, left_on_bar,
}
import ./stripping
import ./targets {
  Best, Effect, Place, Rise, Rule, is_earlier_session, whole_session, working_best,
}
import ./trading
import ./units { Grams, Permille }

part backing, load_proofs, upkeep

pub type Count = Int where 1 <= it <= 999
pub type Day = Int where 1 <= it <= 7

// `bests` is by the name of the lift. A member with a blank group is in no session.
pub data Member { name: Text, group: Text, bests: Map<Text, Best> }

// Sets that are all alike, such as three sets of five at 75%. In an open set she does as many reps
// as she can, and at least `reps`.
pub data Block { sets: Count, reps: Count, is_open: Bool = false, share_of_best: Permille }

// One group's work on one lift, at up to `bars` bars.
pub data Session {
  group: Text,
  week: Count,
  day: Day,
  lift: Text,
  blocks: List<Block>,
  bars: Count,
}

// How many sets each of its members has.
pub fn Session.set_count(self) -> Int { @blocks.sum(block => Int(block.sets)) }

// Members and sessions are kept by an id, which is never used again.
pub type Book {
  pub readonly gym: Gym = Gym {},
  pub readonly rule: Rule = Rule {},
  pub readonly members: Map<Int, Member> = Map(),
  pub readonly sessions: Map<Int, Session> = Map(),
  // The bars of each session that has begun. Their kits and turns may be a change behind its plan.
  begun: Map<Int, List<Station>> = Map(),
  last_id: Size = 0,
}
  // Nothing else that the coach does touches a recorded set. A move and an absence have their
  // own claims of that.
  claim every method except [record, mark_absent, correct, take_back, move_lifter] {
    only_lost_bars_changed(@begun, old @begun, @gym.bars)
  }
  claim every method except [
    record,
    mark_absent,
    correct,
    take_back,
    move_lifter,
    set_gym,
    save_member,
    remove_member,
    settle_bars,
    readjust,
    keep_plan,
    keep_plans,
    revisit_left_bars,
    trade_after_miss,
    strip_rather_than_lighten,
    reorder_after_take_back,
  ] { identical(@begun, old @begun) }
  // Nor does a change to the gym, the rule or the timetable touch a best lift or its cuts and
  // rises.
  claim every method except [record, correct, take_back, readjust, save_member, remove_member] {
    identical(@members, old @members)
  }
  // No rise outlives the record that its estimate came from.
  claim every method {
    if (old self).backs_its_rises() { @backs_its_rises() }
  }

pub Book is Json { is_saved = true }

pub table Refusal | message: Str {
  session_begun   | "That session has recorded sets, so it stays as it is."
  member_lifted   | "She has recorded sets. To take her out of later sessions, clear her group."
  not_begun       | "Nobody can be moved until the session has begun. Record a set first."
  nothing_to_come | "She has no set to come in this session, so there's nothing to move."
  no_other_bar    | "There's no other bar to move her to."
}

// A member can't be saved without her best in this session's lift, since she has a turn to come.
pub data BestInUse { session: Int }

// A record can't be taken back while its member has no best in this lift, since it would get no
// turn.
pub data NoBest { lift: Text }

pub fn Book.new() -> Book {
  claim result.backs_its_rises()

  Book {}
}

// A book that was edited by hand may name a member or a session that isn't there.
pub fn Book.has_valid_ids(self) -> Bool {
  (@members.keys() + @sessions.keys()).all(id => id <= @last_id)
    and @begun.all(
      (id, stations) => @sessions.has(id) and stations.all(station => {
        station.done.all(record => @members.has(record.turn.set.member))
      })
    )
}

pub fn Book.set_gym(edit self, take gym: Gym) {
  // The harm: adding plates gives nobody a lighter load.
  claim if plates.is_part_of((old @gym).pairs(), @gym.pairs()) {
    every id: Int {
      if (old self).plan(id) returns planned and @plan(id) returns now {
        @same_targets_are_no_lighter(old self, id, planned, now)
      }
    }
  }

  @keep_plans()
  spec kept = self
  @gym = gym
  spec edited = self
  @settle_bars()
  spec settled = self
  @revisit_left_bars()
  proof only_lost_bars_change(old @begun, edited.begun, settled.begun, @begun, @gym.bars)
  proof edit_keeps_loads(old self, kept, edited, settled, self)
}

spec fn only_lost_bars_changed(
  now: Map<Int, List<Station>>,
  before: Map<Int, List<Station>>,
  bars: [Grams],
) -> Bool {
  every id: Int {
    if now.get(id) is some(stations) {
      before.get(id) is some(were)
        and stations.size == were.size
        and every at, station in stations {
          has_same_work_and_records(station, Station { ..were[at], bar: station.bar })
            and (station.bar == were[at].bar or not floor.is_still_owned(were, at, bars))
        }
    } else {
      not before.has(id)
    }
  }
}

// Each begun session has only changed bars, and has lost none that the gym still owns.
spec fn Book.has_settled(self, before: Book) -> Bool {
  every id, stations in @begun {
    before.begun.get(id) is some(were)
      and at_every_bar(stations, were, only_bar_changed)
      and floor.keeps_its_bars(stations, @gym.bars)
      and every at, station in stations {
        not (station.is_gone and floor.is_still_owned(were, at, @gym.bars))
      }
  }
}

// Stores the bars that `plan` would choose, so that it can't choose others later. Call it whenever
// a begun session may have come to need a bar, or to find one free.
pub fn Book.settle_bars(edit self) {
  claim only_lost_bars_changed(@begun, old @begun, @gym.bars)
  claim identical(self, Book { ..old self, begun: @begun })
  claim @has_settled(old self)

  ids = @begun.keys()
  for done, id in ids {
    invariant every later in ids[done..] { @begun.get(later) == (old @begun).get(later) }

    sets = @sets_for(id, still_lifting(@begun[id]))
    @begun[id] = floor.on_owned_bars(@begun[id], sets, @gym.bars)
  }
}

pub fn Book.set_rule(edit self, rule: Rule) { @rule = rule }

spec fn is_reentered(before: Best?, entered: Grams?, after: Best?) -> Bool {
  weight = entered else return after is none
  now = after else return false
  if before is some(was) and was.weight == weight { return now == was }
  now.weight == weight and now.adjustments.is_empty()
}

// Adds a member, or changes the one with this id, and returns her id. A best lift that has changed
// is a fresh start, so earlier cuts and rises no longer count.
pub fn Book.save_member(
  edit self,
  id: Int?,
  name: Str,
  group: Str,
  weights: Map<Text, Grams>,
) -> Int {
  claim if succeeds and id is some(known) { result == known }
  claim if succeeds {
    every other: Int {
      other == result or identical(@members.get(other), (old @members).get(other))
    }
  }

  claim if succeeds {
    every lift: Text {
      is_reentered((old self).best(result, lift), weights.get(lift), @best(result, lift))
    }
  }

  // It's refused only for a best that she still needs, and then nothing changes.
  claim if fails {
    identical(self, old self)
      and id is some(known)
      and any session in @sessions.keys() { @would_lose_turns(known, session, weights) }
  }

  // The harm: editing a member never takes away a turn that anyone has in a begun session.
  claim if id is not none {
    every session: Int, bar: Int, member: Int, number: Int {
      (old self).turns_to_come(session, bar, member, number)
        <= @turns_to_come(session, bar, member, number)
    }
  }

  // Nor does it give anyone a lighter load for the same target.
  claim if succeeds {
    every session: Int {
      if (old self).plan(session) returns planned and @plan(session) returns now {
        @same_targets_are_no_lighter(old self, session, planned, now)
      }
    }
  }

  if id is some(known) and @session_needing_more(known, weights) is some(session) {
    fail BestInUse { session }
  }

  prove if id is some(known) {
    every session: Int, bar: Int, number: Int {
      if @turns_to_come(session, bar, known, number) > 0 { weights.has(@sessions[session].lift) }
    }
  }

  @keep_plans()
  spec kept = self
  proof reloading_keeps_turns(old self, self)
  member_id = id else @new_id()
  var bests = Map<Text, Best>()
  for lift, weight in weights {
    invariant every key: Text {
      is_reentered(
        @best(member_id, key),
        if _rest.has(key) { none } else { weights.get(key) },
        bests.get(key),
      )
    }

    had = @best(member_id, lift)
    bests[lift] = if had is some(best) and best.weight == weight { best } else { Best(weight) }
  }

  @members[member_id] = Member { name, group, bests }
  proof still_shown(kept, self)
  prove if (old self).backs_its_rises() { @backs_its_rises() }
  spec edited = self
  prove if id is not none {
    every session: Int, bar: Int, member: Int, number: Int {
      if kept.turns_to_come(session, bar, member, number) > 0 {
        @is_planned(session, member, number)
      }
    }
  }

  @settle_bars()  // A new best can bring her turns back.
  spec settled = self
  prove if id is not none {
    every session: Int, bar: Int, member: Int, number: Int {
      (old self).turns_to_come(session, bar, member, number)
        <= @turns_to_come(session, bar, member, number)
    }
  }

  @revisit_left_bars()
  proof reloading_keeps_turns(settled, self)
  proof only_lost_bars_change(old @begun, edited.begun, settled.begun, @begun, @gym.bars)
  proof edit_keeps_loads(old self, kept, edited, settled, self)
  member_id
}

// The first session in which she needs a best that `weights` lacks.
pub fn Book.session_needing_more(self, member: Int, weights: Map<Text, Grams>) -> Int? {
  @timetable().first_where(session => @would_lose_turns(member, session, weights))
}

// She has a turn to come in that begun session, and `weights` has no best in its lift.
fn Book.would_lose_turns(self, member: Int, id: Int, weights: Map<Text, Grams>) -> Bool {
  stations = @begun.get(id) else return false
  lift = @session(id).lift
  @best(member, lift) is not none and not weights.has(lift) and still_lifting(stations).has(member)
}

pub fn Book.remove_member(edit self, id: Int) {
  claim if succeeds { not @members.has(id) } else { identical(self, old self) }
  claim every other: Int {
    other == id or identical(@members.get(other), (old @members).get(other))
  }

  has_lifted = @begun.any((_, stations) => stations.any(station => station.has_record_of(id)))
  if has_lifted { fail Refusal.member_lifted }
  @keep_plans()
  @members.retain((other, _) => other != id)
}

// Adds a session, or changes the one with this id, and returns its id.
pub fn Book.save_session(edit self, id: Int?, take session: Session) -> Int {
  session_id = id else @new_id()
  if @has_begun(session_id) { fail Refusal.session_begun }
  @sessions[session_id] = session
  session_id
}

pub fn Book.remove_session(edit self, id: Int) {
  if @has_begun(id) { fail Refusal.session_begun }
  @sessions.retain((other, _) => other != id)
}

pub fn Book.has_begun(self, id: Int) -> Bool { @begun.has(id) }

fn Book.new_id(edit self) -> Int {
  @last_id += 1
  @last_id
}

pub fn Book.member(self, id: Int) -> read Member {
  @members.get(id) else panic("no member has that id")
}

pub fn Book.session(self, id: Int) -> read Session {
  @sessions.get(id) else panic("no session has that id")
}

pub fn Book.best(self, member: Int, lift: Str) -> read Best? {
  (try @members.get(member)).bests.get(lift)
}

spec fn Book.is_in_group(self, id: Int, group: Str) -> Bool {
  @members.get(id) is some(member) and member.group == group
}

pub fn Book.members_of(self, group: Str) -> List<Int> {
  claim every id: Int { result.count_of(id) == Int(@is_in_group(id, group)) }

  var ids = List<Int>()
  for id, member in @members {
    if member.group == group { ids.push(id) }
  }

  ids
}

// The ids of the members, group by group.
pub fn Book.roster(self) -> List<Int> { @members.keys().sorted_by(id => @member(id).group[..]) }

pub fn Book.groups(self) -> List<Text> {
  names = @members.map((_, member) => member.group) + @sessions.map((_, session) => session.group)
  Set.of(names.filter(name => not name.is_empty())).keys().sorted()
}

pub fn Book.lifts(self) -> List<Text> {
  var names = Set.of(@sessions.map((_, session) => session.lift))
  for _, member in @members { names.extend(member.bests.keys()) }
  names.keys()
}

// The ids of the sessions, in the order that they're held.
pub fn Book.timetable(self) -> List<Int> {
  claim is_permutation(result, @sessions.keys())

  // It's the order in which cuts and rises take effect.
  claim every later in 0..result.size {
    every earlier in 0..later {
      @sessions.get(result[earlier]) is some(first)
        and @sessions.get(result[later]) is some(second)
        and is_earlier_session(first.place(result[earlier], 1), second.place(result[later], 1))
    }
  }

  @sessions.keys().sorted_by(id => (@session(id).week, @session(id).day, id))
}

fn Session.place(self, id: Int, set: Int) -> Place {
  claim result.week == @week and result.day == @day and result.session == id and result.set == set

  Place { week: @week, day: @day, session: id, set }
}

// The block that a member's set belongs to, if she has that many. Sets are numbered from 1.
spec fn block_of(blocks: [Block], number: Int) -> Block? {
  claim (result is not none) == (1 <= number <= blocks.sum(block => Int(block.sets)))

  last = blocks.last() else return none
  earlier = blocks[..blocks.size - 1]
  if 1 <= number - earlier.sum(block => Int(block.sets)) <= last.sets {
    last
  } else {
    block_of(earlier, number)
  }
}

// Repeats each block once for each of its sets.
fn one_per_set(blocks: [Block]) -> List<Block> {
  claim result.size == blocks.sum(block => Int(block.sets))
  claim every at, block in result { block_of(blocks, at + 1) == block }

  var all = List<Block>()
  for done, next in blocks {
    invariant all.size == blocks[..done].sum(block => Int(block.sets))
    invariant every at, block in all { block_of(blocks[..done], at + 1) == block }

    all.grow_by(next.sets, next)
  }

  all
}

// The session has a set of that number, and she has a best in its lift.
spec fn Book.is_planned(self, id: Int, member: Int, number: Int) -> Bool {
  @sessions.get(id) is some(session)
    and @best(member, session.lift) is not none
    and block_of(session.blocks, number) is not none
}

// How many turns that set has to come, at one bar of a session that has begun.
spec fn Book.turns_to_come(self, id: Int, bar: Int, member: Int, number: Int) -> Int {
  stations = @begun.get(id) else return 0
  if 0 <= bar < stations.size and @is_planned(id, member, number) {
    stations[bar].waiting(member, number)
  } else {
    0
  }
}

// The set is as the coach wrote it, with the target that the member's working best gives today.
spec fn Book.is_current(self, id: Int, set: WorkSet) -> Bool {
  @sessions.get(id) is some(session)
    and block_of(session.blocks, set.number) is some(block)
    and set.reps == block.reps
    and set.is_open == block.is_open
    and set.share_of_best == block.share_of_best
    and @best(set.member, session.lift) is some(best)
    and set.target
      == working_best(best.weight, best.adjustments, session.place(id, set.number))
        * set.share_of_best / 1000
}

// The bars of a session, with their turns.
pub fn Book.plan(self, id: Int) -> List<Station> {
  // Nobody's bar is heavier than her target.
  claim every station in result {
    every turn in station.queue {
      @is_current(id, turn.set) and can_be_lifted(turn, station, station.kit)
    }
  }

  // Nor is it lighter than it need be, with the plates that the other bars leave.
  claim every station in result { floor.wastes_nothing(station, result, @gym.pairs()) }

  // Both ends of all the bars' kits together are no more than the gym owns.
  claim every plate: Grams {
    2 * result.sum(station => station.kit.count_of(plate)) <= @gym.owned(plate)
  }

  // The same goes for the kits and what's still on the bars, unless the bars alone hold more.
  claim every plate: Grams {
    result.sum(station => station.ties_up(plate))
      <= max(@gym.owned(plate) / 2, result.sum(station => station.holds(plate)))
  }

  // A session starts with bars that the gym owns, so those weights are the real ones.
  claim if not @begun.has(id) {
    every bar: Grams {
      result.count(station => station.bar == bar) <= @gym.bars.count_of(bar)
    }
  }

  // Sets go without a bar only while the session is using all of the gym's.
  claim every station in result {
    if station.is_gone and station.queue.size > 0 {
      every bar: Grams { floor.in_use(result, bar) == @gym.bars.count_of(bar) }
    }
  }

  // Begun or not, every load to come is on a bar that the gym owns now, and no two share one.
  claim every bar: Grams { floor.loaded_bars(result, bar) <= @gym.bars.count_of(bar) }

  // A begun session keeps each bar that the gym still owns.
  claim if @begun.get(id) is some(before) {
    every at, station in result {
      if floor.is_still_owned(before, at, @gym.bars) {
        station.bar == before[at].bar and not station.is_gone
      }
    }
  }

  claim floor.keeps_its_bars(result, @gym.bars) and floor.is_within(result, @gym.pairs())

  // Nor does a bar lose a plate, while the kits still fit.
  claim if @begun.get(id) is some(before) and floor.is_within(before, @gym.pairs()) {
    floor.kits_are_kept(result, before)
  }

  // Recalculating leaves the recorded sets as they are, with the bars that they were lifted on,
  // and forgets no move.
  claim if @begun.get(id) is some(before) {
    result.size == before.size and every at, station in result {
      station.done == before[at].done and station.moved_here == before[at].moved_here
    }
  } else {
    every station in result { station.done.is_empty() }
  }

  // Each set that's planned for a member of the group has one turn, and nothing else has any.
  claim if not @begun.has(id) and @gym.bars.size > 0 and @sessions.get(id) is some(planned) {
    every member: Int, number: Int {
      result.sum(station => station.waiting(member, number))
        == Int(@is_in_group(member, planned.group) and @is_planned(id, member, number))
    }
  }

  // Once the session has begun, a set keeps its turn and its bar for as long as it's planned.
  claim if @begun.has(id) {
    every bar, station in result {
      every member: Int, number: Int {
        station.waiting(member, number) == @turns_to_come(id, bar, member, number)
      }
    }
  }

  if @begun.get(id) is some(stations) {
    sets = @sets_for(id, still_lifting(stations))
    owned = floor.on_owned_bars(stations, sets, @gym.bars)
    proof floor.same_plates_fit(owned, stations, @gym.pairs())
    prove every at, station in owned {
      every member: Int, number: Int {
        @turns_to_come(id, at, member, number)
          == if copies(sets, member, number) > 0 { station.waiting(member, number) } else { 0 }
      }
    }

    return floor.resume(owned, sets, @gym.pairs())
  }

  session = @session(id)
  floor.start(@sets_for(id, @members_of(session.group)), @gym.bars, session.bars, @gym.pairs())
}

// The members who have a turn to come.
fn still_lifting(stations: [Station]) -> List<Int> {
  claim every station in stations {
    every member: Int, number: Int { station.waiting(member, number) == 0 or result.has(member) }
  }

  var members = Set<Int>()
  for at, station in stations {
    invariant every earlier in stations[..at] {
      every turn in earlier.queue { members.has(turn.set.member) }
    }

    members.extend(station.queue.map(turn => turn.set.member))
  }

  members.keys()
}

// The harm: whichever of its turns each bar has reached, nobody finds the rack short of a plate.
pub proof fn bars_never_run_short(book: Book, id: Int, loaded: [Pile], plate: Grams) {
  require loaded.size == book.plan(id).size
  require every bar, stack in loaded {
    stack.is_empty() or any turn in book.plan(id)[bar].queue { turn.stack == stack }
  }

  claim 2 * loaded.sum(stack => stack.count_of(plate)) <= book.gym.owned(plate)

  floor.stacks_within_kits(loaded, book.plan(id), plate)
}

// Nor is she sent for a plate that's still on a bar which is behind hers, or has finished. If a
// correction leaves the bars holding more than the gym owns, they never need more than they hold.
pub proof fn no_plate_is_on_two_bars(book: Book, id: Int, loaded: [Pile], plate: Grams) {
  require loaded.size == book.plan(id).size
  require every bar, stack in loaded {
    stack == left_on_bar(book.plan(id)[bar].done, book.plan(id)[bar].strips)
      or any turn in book.plan(id)[bar].queue { turn.stack == stack }
  }

  claim 2 * loaded.sum(stack => stack.count_of(plate))
    <= max(book.gym.owned(plate), 2 * book.plan(id).sum(station => station.holds(plate)))

  floor.stacks_are_tied_up(loaded, book.plan(id), plate)
}

// A member who has no best in the session's lift has no sets.
fn Book.sets_for(self, id: Int, members: [Int]) -> List<WorkSet> {
  claim every set in result { @is_current(id, set) }
  claim every lifter: Int, nth: Int {
    copies(result, lifter, nth)
      == if @is_planned(id, lifter, nth) { members.count_of(lifter) } else { 0 }
  }

  session = @session(id)
  blocks = one_per_set(session.blocks)
  var sets = List<WorkSet>()
  for done, member in members {
    invariant every lifter: Int, nth: Int {
      copies(sets, lifter, nth)
        == if @is_planned(id, lifter, nth) { members[..done].count_of(lifter) } else { 0 }
    }

    best = @best(member, session.lift) else continue
    for at, Block { reps, is_open, share_of_best, .. } in blocks {
      invariant every lifter: Int, nth: Int {
        copies(sets, lifter, nth)
          == Int(lifter == member and 1 <= nth <= at)
            + if @is_planned(id, lifter, nth) { members[..done].count_of(lifter) } else { 0 }
      }

      number = at + 1
      target = best.target(share_of_best, session.place(id, number))
      sets.push(WorkSet { member, number, reps, is_open, share_of_best, target })
    }
  }

  sets
}

spec fn Book.records(self, id: Int, bar: Int) -> [Record] {
  stations = @begun.get(id) else return []
  if 0 <= bar < stations.size { stations[bar].done } else { [] }
}

spec fn Book.has_record(self, id: Int, record: Record) -> Bool {
  @begun.get(id) is some(stations) and any station in stations { station.done.has(record) }
}

// Her records in a session.
pub fn Book.records_of(self, id: Int, member: Int) -> List<Record> {
  claim if @begun.get(id) is some(bars) {
    result.size == bars.sum(bar => bar.done.count(record => record.turn.set.member == member))
  }

  claim every record: Record {
    result.has(record) == (record.turn.set.member == member and @has_record(id, record))
  }

  stations = @begun.get(id) else return []
  stations.flat_map(station => station.done.filter(record => record.turn.set.member == member))
}

// Her cut for that set, or with `whole_session` her rise, and the working best that it leaves.
pub fn Book.change_at(self, id: Int, member: Int, set: Int) -> (Effect, Int)? {
  session = @session(id)
  (try @best(member, session.lift)).change_at(session.place(id, set))
}

fn Book.rise_earned(self, id: Int, member: Int) -> Effect? {
  claim @sessions.get(id) is some(session)
    and result
      == rises.earned(@records_of(id, member), session.blocks.sum(block => Int(block.sets)), @rule)
  claim if result is some(:rise(_, some(estimate))) { @has_shown(id, member, estimate) }

  rises.earned(@records_of(id, member), @session(id).set_count(), @rule)
}

// Only her best in this lift has changed. The set has a cut just if it's a miss, by today's rule
// unless it already was one, and the session has the rise that her records earn today, if any.
spec fn Book.is_readjusted(
  self,
  before: Book,
  id: Int,
  set: WorkSet,
  was: Outcome?,
  now: Outcome?,
) -> Bool {
  @sessions.get(id) is some(session) and every member: Int, lift: Text {
    if member == set.member and lift == session.lift and before.best(member, lift) is some(had) {
      @best(member, lift) is some(best)
        and best.weight == had.weight
        and every at: Place, its: Effect {
          best.has_effect(at, its)
            == if at == session.place(id, whole_session) {
              now == :made and @rise_earned(id, member) == its
            } else if at == session.place(id, set.number)
                and not (was == :missed and now == :missed) {
                  now == :missed and its == :cut(@rule.cut, @rule.start)
                } else {
                  had.has_effect(at, its)
                }
        }
    } else {
      @best(member, lift) == before.best(member, lift)
    }
  }
}

// Call it once that set's record has changed. An outcome is none if there was, or is, no record.
fn Book.readjust(edit self, id: Int, set: WorkSet, was: Outcome?, now: Outcome?) {
  claim @is_readjusted(old self, id, set, was, now)
  claim identical(self, Book { ..old self, members: @members, begun: @begun })
  claim only_plates_changed(@begun, old @begun)
  claim identical(@begun.get(id), (old @begun).get(id))
  claim if (old self).backs_other_rises(id, set.member) { @backs_its_rises() }

  @keep_plans(apart_from: id)
  spec before = self
  rise = if now == :made { @rise_earned(id, set.member) } else { none }
  session = copy @session(id)
  edit member = @members.get(set.member) else panic("a member with records isn't removed")
  edit best = member.bests.get(session.lift) else return
  if now != :missed {
    best.adjust(session.place(id, set.number), none)
  } else if was != :missed {
    best.adjust(session.place(id, set.number), @rule.for_miss())
  }

  best.adjust(session.place(id, whole_session), rise)
  proof still_shown(before, self)
}

// Records how a turn went. `bar` and `turn` are positions in the session's plan and in its queue.
pub fn Book.record(edit self, id: Int, bar: Size, turn: Size, report: Report) {
  // One record is added, and every earlier one stays.
  claim @records(id, bar).size > 0
    and @records(id, bar)[..@records(id, bar).size - 1] == (old self).records(id, bar)
  claim every other: Int, at: Int {
    (other == id and at == bar) or @records(other, at) == (old self).records(other, at)
  }

  // It's of the turn that was chosen, as it stood, and no set gains or loses a turn.
  claim @records(id, bar).last() is some(added)
    and added == (old self).plan(id)[bar].queue[turn].recorded_as(report)
  claim @begun.get(id) is some(now) and at_every_bar(now, (old self).plan(id), has_same_work)

  // A miss gets its cut, and her last set may earn a rise.
  claim @records(id, bar).last() is some(added)
    and @is_readjusted(old self, id, added.turn.set, none, added.outcome)

  // The harm: while the gym owns all that's on the bars, nobody else gets a lighter load.
  claim if (old self).plan(id) returns planned and @plan(id) returns now {
    if floor.owns_what_is_loaded(planned, @gym.pairs()) {
      others_are_no_lighter(now, planned, planned[bar].queue[turn].set.member)
    }
  }

  claim identical(self, Book { ..old self, members: @members, begun: @begun })

  var stations = @plan(id)
  stations[bar].record(turn, report)
  added = copy stations[bar].done[stations[bar].done.size - 1]
  @begun[id] = stations
  proof other_rises_stay_backed(old self, self, id, added.turn.set.member)
  spec recorded = self
  prove if floor.owns_what_is_loaded((old self).plan(id), @gym.pairs()) {
    floor.is_within(@begun[id], @gym.pairs())
  } by {
    floor.loading_a_bar_fits(@begun[id], (old self).plan(id), @gym.pairs())
  }

  prove every at, was in (old self).plan(id) {
    keeps_loads(@begun[id][at], was, apart_from: added.turn.set.member)
  }

  prove at_every_bar(@begun[id], (old self).plan(id), has_same_work)
  @readjust(id, added.turn.set, none, added.outcome)
  spec readjusted = self
  prove @is_readjusted(old self, id, added.turn.set, none, added.outcome)
  if added.outcome is :missed { @trade_after_miss(id, added.turn.set.member) }
  proof same_sets_keep_turns(@begun[id], recorded.begun[id], (old self).plan(id))
  prove if floor.owns_what_is_loaded((old self).plan(id), @gym.pairs()) and @plan(id) returns now {
    others_are_no_lighter(now, (old self).plan(id), added.turn.set.member)
  } by {
    others_keep_their_loads(old self, readjusted, self, id, added.turn.set.member)
  }
}

// Skips all of a member's remaining sets in the session.
pub fn Book.mark_absent(edit self, id: Int, member: Int) {
  claim identical(self, Book { ..old self, begun: @begun })
  claim every other: Int {
    other == id or identical(@begun.get(other), (old @begun).get(other))
  }

  // Every record stays, and any new one is a skip of hers.
  claim every bar: Int {
    (old self).records(id, bar).size <= @records(id, bar).size
      and every at, record in @records(id, bar) {
        if (old self).records(id, bar).get(at) is some(was) {
          record == was
        } else {
          record.turn.set.member == member and record.outcome is :skipped
        }
      }
  }

  // No set gains or loses a turn, and no bar changes.
  claim identical(self, old self)
    or (@begun.get(id) is some(now) and at_every_bar(now, (old self).plan(id), has_same_work))

  // The harm: nobody else gets a lighter load.
  claim if (old self).plan(id) returns planned and @plan(id) returns now {
    identical(self, old self) or others_are_no_lighter(now, planned, member)
  } by {
    if not identical(self, old self) { others_keep_their_loads(old self, self, self, id, member) }
  }

  before = @plan(id)
  bar = before.find_where(station => station.has_turn_for(member)) else return
  var stations = before
  stations[bar].skip_sets_of(member)
  spec skipped = stations
  prove at_every_bar(skipped, before, has_same_work)
  rested = stations[bar].queue
  stripping.hand_on_left_plates(edit stations, before, @gym.pairs())
  spec shared = stations
  stations[bar].restore_order(rested)  // It may have been loaded afresh, with another bar's plates.
  proof floor.same_plates_fit(stations, shared, @gym.pairs())
  @begun[id] = stations
  proof same_sets_keep_turns(@begun[id], skipped, before)
  proof still_shown(old self, self)
}

// Changes how a recorded set went. Taking it back and recording it again would be a new lift, at
// today's target, whose plates would then count as being on the bar.
pub fn Book.correct(edit self, id: Int, bar: Size, record: Size, report: Report) {
  // The record keeps its place and its weight, and only its outcome and count change.
  claim @records(id, bar).size == (old self).records(id, bar).size
  claim every at, was in (old self).records(id, bar) {
    @records(id, bar)[at] == if at == record { was.turn.recorded_as(report) } else { was }
  }

  claim every other: Int, at: Int {
    (other == id and at == bar) or @records(other, at) == (old self).records(other, at)
  }

  claim @begun.get(id) is some(now) and at_every_bar(now, (old self).plan(id), has_same_work)

  // Her cut and her rise follow the record, unless it's just as it was.
  claim (old self).records(id, bar).get(record) is some(was)
    and @records(id, bar).get(record) is some(now)
    and if now == was {
      identical(@members, old @members)
    } else {
      @is_readjusted(old self, id, was.turn.set, was.outcome, now.outcome)
    }

  claim identical(self, Book { ..old self, members: @members, begun: @begun })

  var stations = @plan(id)
  was = stations[bar].correct(record, report)
  now = copy stations[bar].done[record]
  @begun[id] = stations
  proof other_rises_stay_backed(old self, self, id, was.turn.set.member)
  spec corrected = self
  prove at_every_bar(@begun[id], (old self).plan(id), has_same_work)
  if now != was { @readjust(id, was.turn.set, was.outcome, now.outcome) }
  if now.outcome is :missed and was.outcome is not :missed {
    @strip_rather_than_lighten(id, bar, was.turn.set.member)
    @trade_after_miss(id, was.turn.set.member)
  }

  proof same_sets_keep_turns(@begun[id], corrected.begun[id], (old self).plan(id))
}

// Undoes a record that was made by mistake, and the cut or the rise that rested on it.
pub fn Book.take_back(edit self, id: Int, bar: Size, record: Size) {
  // It's refused just when she has no best in the lift, and then nothing changes.
  claim (old self).records(id, bar).get(record) is some(taken)
    and @sessions.get(id) is some(session)
    and fails == ((old self).best(taken.turn.set.member, session.lift) is none)
  claim if fails { identical(self, old self) }

  // Only that record goes.
  claim if succeeds {
    @records(id, bar)
      == (old self).records(id, bar)[..record] + (old self).records(id, bar)[record + 1..]
  }

  claim every other: Int, at: Int {
    (other == id and at == bar) or @records(other, at) == (old self).records(other, at)
  }

  // The set gets its turn back, at her bar. A session that has no records left is planned afresh.
  claim if succeeds and @begun.get(id) is some(now) {
    (old self).records(id, bar).get(record) is some(taken)
      and moves.has_turn_again(now, (old self).plan(id), bar, taken.turn.set)
      and any station in now { station.done.size > 0 }
  }

  // That set's cut goes, and her rise in the session. Every other stays.
  claim if succeeds and (old self).records(id, bar).get(record) is some(taken) {
    @is_readjusted(old self, id, taken.turn.set, taken.outcome, none)
  }

  claim identical(self, Book { ..old self, members: @members, begun: @begun })

  var stations = @plan(id)
  taken = moves.take_back(edit stations, bar, record)
  lift = @session(id).lift
  if @best(taken.turn.set.member, lift) is none { fail NoBest { lift } }
  if stations.all(station => station.done.is_empty()) {
    @begun.retain((other, _) => other != id)
  } else {
    @begun[id] = stations
  }

  proof other_rises_stay_backed(old self, self, id, taken.turn.set.member)
  @readjust(id, taken.turn.set, taken.outcome, none)
  spec undone = self
  prove if @begun.get(id) is some(now) {
    moves.has_turn_again(now, (old self).plan(id), bar, taken.turn.set)
      and any station in now { station.done.size > 0 }
  }

  @settle_bars()
  if @has_begun(id) { @reorder_after_take_back(id, bar, taken.turn.set.member) }
  prove if @begun.get(id) is some(now) {
    undone.begun.get(id) is some(were) and now.size == were.size and every at, station in now {
      has_same_work_and_records(station, Station { ..were[at], bar: station.bar })
    }
  }
}

// The bars that she can be moved to. There's at least one.
pub fn Book.destinations(self, id: Int, member: Int) -> List<Destination> {
  if not @has_begun(id) { fail Refusal.not_begun }
  stations = @plan(id)
  if not stations.any(station => station.has_turn_for(member)) { fail Refusal.nothing_to_come }
  all = moves.destinations(stations, member, @gym.bars)
  if all.is_empty() { fail Refusal.no_other_bar }
  all
}

// Moves her to one of her `destinations`, and returns that bar's position in the session's plan.
pub fn Book.move_lifter(edit self, id: Int, member: Int, destination: Destination) -> Size {
  require @has_begun(id)

  // No best, cut or rise changes, and so no target. Nor does any record, or any other session.
  claim identical(self, Book { ..old self, begun: @begun })
  claim every other: Int {
    other == id or identical(@begun.get(other), (old @begun).get(other))
  }

  claim every other: Int, at: Int { @records(other, at) == (old self).records(other, at) }

  // Every bar stays, an idle one takes the next number, and the move is remembered.
  claim @begun.get(id) is some(now)
    and match destination {
      :bar(at) => result == at and now.size == (old self).plan(id).size
      :idle(bar) => result == (old self).plan(id).size
        and now.size == result + 1
        and now[result].bar == bar
        and moves.is_remembered(now[result], Station { bar }, member, true)
    }
    and every at, was in (old self).plan(id) {
      now[at].bar == was.bar and moves.is_remembered(now[at], was, member, at == result)
    }

  // All her sets to come go to that bar, and nobody else changes bars.
  claim every bar: Int, lifter: Int, number: Int {
    @turns_to_come(id, bar, lifter, number)
      == if lifter != member {
        (old self).turns_to_come(id, bar, lifter, number)
      } else if bar == result {
        (old self).plan(id).sum(station => station.waiting(member, number))
      } else {
        0
      }
  }

  // The harm: nobody else gets a lighter load, in the plan that the coach sees next.
  claim if (old self).plan(id) returns before and @plan(id) returns now {
    others_are_no_lighter(now, before, member)
  } by {
    others_keep_their_loads(old self, self, self, id, member)
  }

  var stations = @plan(id)
  if not moves.destinations(stations, member, @gym.bars).has(destination) {
    panic("that bar wasn't offered")
  }

  spec planned = stations
  prove every number: Int {
    @is_planned(id, member, number) or planned.sum(station => station.waiting(member, number)) == 0
  } by {
    prove @is_planned(id, member, number)
      or every station in planned { station.waiting(member, number) == 0 }
  }

  to = match destination {
    :bar(at) => at
    :idle(bar) => {
      stations.push(Station { bar })
      stations.size - 1
    }
  }

  prove every number: Int {
    stations.sum(station => station.waiting(member, number))
      == planned.sum(station => station.waiting(member, number))
  }

  prove every at, station in stations {
    every lifter: Int, number: Int {
      station.waiting(lifter, number) == @turns_to_come(id, at, lifter, number)
    }
  }

  before = stations
  moves.move_sets(edit stations, member, to, @gym.pairs())
  spec seated = stations
  stripping.hand_on_left_plates(edit stations, before, @gym.pairs())

  spec moved = stations
  if @awaits_a_best(id) { @keep_turns_without_a_best(id, edit stations) }
  proof floor.same_plates_fit(stations, moved, @gym.pairs())
  prove stations.size == seated.size and every at, station in stations {
    every lifter: Int, number: Int {
      if @is_planned(id, lifter, number) {
        station.waiting(lifter, number) == seated[at].waiting(lifter, number)
      }
    }
  }

  prove every at, was in planned { keeps_loads(stations[at], was, apart_from: member) }
  @begun[id] = stations
  prove every bar: Int, lifter: Int, number: Int {
    @turns_to_come(id, bar, lifter, number)
      == if 0 <= bar < seated.size and (old self).is_planned(id, lifter, number) {
        seated[bar].waiting(lifter, number)
      } else {
        0
      }
  }

  proof still_shown(old self, self)
  to
}
