// One bar in a session: the plates set aside for it, its turns to come, and those that are over.
import json { Json }
import ./changes { has_same_work_and_records, is_reloaded, only_kit_and_queue_changed }
import ./loads { keeps_loads }
import ./order
import ./plates { Pile, is_closest, is_part_of }
import ./sums { Sums }
import ./units { Grams, Permille }

part reloading

// One of a member's sets. `number` counts her sets in the session from 1.
pub data WorkSet {
  member: Int,
  number: Int,
  reps: Int,
  is_open: Bool = false,
  share_of_best: Permille,
  target: Int,
}

// `stack` goes on each end of a bar that weighs `bar`. It's none if that bar is gone, or if even
// the empty bar is heavier than the target.
pub data Turn { set: WorkSet, bar: Grams, stack: Pile? }

pub type Outcome = made | missed | skipped
pub type Reps = Int where 0 <= it <= 999

// `count` is the reps that she did. It's left out if they're just those of an ordinary set, so that
// two records which say the same are equal.
pub data Record { turn: Turn, outcome: Outcome, count: Reps? = none }

// What the coach says of a set. `made` stands for its planned reps.
pub type Report = made | missed | skipped | counted(Reps)

// Plates that come from the session's bar at position `bar`, which is stripped for them. `after` is
// how many records the bar that needs them had then.
pub data Source { after: Size, bar: Size, plates: Pile }

// Every turn in `queue` is built from `kit`, which no other bar uses. That's what lets the bars of
// a session go at their own pace.
pub data Station {
  bar: Grams,
  // The gym no longer owns this bar, and no other has taken its place.
  is_gone: Bool = false,
  // The bar whose place this one took, after the session began.
  former_bar: Grams? = none,
  // The members whose latest move was to this bar. Any other is still where she began.
  moved_here: List<Int> = [],
  // Someone was moved from it or marked absent at it, so other bars may have what it doesn't need.
  was_left: Bool = false,
  // How many records it had, each time that it was stripped.
  strips: List<Size> = [],
  sources: List<Source> = [],
  kit: Pile = [],
  done: List<Record> = [],
  queue: List<Turn> = [],
}

pub Station is Json {
  version = 2

  fn upgrade(take old: StationV1) -> Station {
    Station {
      bar: old.bar,
      kit: old.kit,
      done: old.done.map(record => Record {
        turn: record.turn.on(old.bar),
        outcome: record.outcome,
      }),
      queue: old.queue.map(turn => turn.on(old.bar)),
    }
  }
}

// In older books, every turn is on its station's bar.
data StationV1 { bar: Grams, kit: Pile = [], done: List<RecordV1> = [], queue: List<TurnV1> = [] }
data RecordV1 { turn: TurnV1, outcome: Outcome }
data TurnV1 { set: WorkSet, stack: Pile? }

pub StationV1 is Json

fn TurnV1.on(self, bar: Grams) -> Turn { Turn { set: @set, bar, stack: @stack } }

// Whether it's that set of that member, whatever its target has become.
pub spec fn is_named(set: WorkSet, member: Int, number: Int) -> Bool {
  set.member == member and set.number == number
}

pub spec fn copies(sets: [WorkSet], member: Int, number: Int) -> Int {
  sets.count(set => is_named(set, member, number))
}

// How many turns to come are for that set.
pub spec fn Station.waiting(self, member: Int, number: Int) -> Int {
  @queue.count(turn => is_named(turn.set, member, number))
}

// How many turns that set has had, or has to come.
pub spec fn Station.turns(self, member: Int, number: Int) -> Int {
  @done.count(record => is_named(record.turn.set, member, number)) + @waiting(member, number)
}

pub spec fn Station.has_load_to_come(self) -> Bool {
  any turn in @queue { turn.stack is not none }
}

// Each of these sets has one turn in the queue.
pub spec fn has_turns_for(station: Station, sets: [WorkSet]) -> Bool {
  every member: Int, number: Int {
    station.waiting(member, number) == copies(sets, member, number)
  }
}

pub spec fn can_be_lifted(turn: Turn, station: Station, kit: [Grams]) -> Bool {
  if turn.bar != station.bar { return false }
  stack = turn.stack else return station.is_gone or turn.set.target < turn.bar
  not station.is_gone
    and is_part_of(stack, kit)
    and turn.bar + 2 * stack.sum(plate => Int(plate)) <= turn.set.target
}

// The queue holds only these sets, each within its target and the kit.
pub spec fn serves(station: Station, sets: [WorkSet]) -> Bool {
  every turn in station.queue {
    sets.has(turn.set) and can_be_lifted(turn, station, station.kit)
  }
}

// No stack from `available` would bring the turn closer to its target.
pub spec fn is_rounded_closely(turn: Turn, bar: Int, available: [Grams]) -> Bool {
  if turn.stack is some(stack) { is_closest(stack, available, turn.set.target - bar) }
}

// The weight of the bar and both its ends.
pub fn Turn.weight(self) -> Int? { @bar + plates.weight(try @stack) }

pub fn Turn.recorded_as(self, report: Report) -> Record {
  claim result.turn == self
  claim match report {
    :made => result.outcome is :made and result.reps() == @set.reps
    :missed => result.outcome is :missed and result.reps() is none
    :skipped => result.outcome is :skipped and result.reps() is none
    :counted(reps) => result.reps() == Int(reps)
      and if reps < @set.reps { result.outcome is :missed } else { result.outcome is :made }
  }

  match report {
    :made => Record { turn: self, outcome: :made }
    :missed => Record { turn: self, outcome: :missed }
    :skipped => Record { turn: self, outcome: :skipped }
    :counted(reps) => Record {
      turn: self,
      outcome: if reps < @set.reps { :missed } else { :made },
      count: if reps == @set.reps and not @set.is_open { none } else { reps },
    }
  }
}

// The reps that she did. It's none for a skip, or a miss that wasn't counted.
pub fn Record.reps(self) -> Int? {
  if @count is some(count) { return count }
  if @outcome is :made { @turn.set.reps } else { none }
}

// A skipped set's plates never went on.
pub fn Record.stack_loaded(self) -> Pile? {
  if @outcome is :skipped { none } else { @turn.stack }
}

// The stack of the latest set that was lifted on the bar. It stays on until the next one is loaded,
// or the bar is stripped.
pub spec fn left_on_bar(done: [Record], strips: [Size]) -> [Grams] {
  if strips.any(after => after >= done.size) { return [] }
  last = done.last() else return []
  if last.outcome is not :skipped and last.turn.stack is some(stack) { return stack }
  left_on_bar(done[..done.size - 1], strips)
}

pub proof fn skips_leave_the_bar(done: [Record], skips: [Record], strips: [Size]) {
  require every record in skips { record.outcome is :skipped }
  claim left_on_bar(done + skips, strips) == left_on_bar(done, strips)

  if skips.size > 0 { skips_leave_the_bar(done, skips[..skips.size - 1], strips) }
}

// How many pairs of this plate are on the bar.
pub spec fn Station.holds(self, plate: Grams) -> Int { left_on_bar(@done, @strips).count_of(plate) }

// How many pairs of this plate no other bar can count on.
pub spec fn Station.ties_up(self, plate: Grams) -> Int { max(@kit.count_of(plate), @holds(plate)) }

// What the last recorded set left on each end, unless the bar has been stripped since.
pub fn Station.on_bar(self) -> Pile {
  claim result == left_on_bar(@done, @strips)

  for at, record in reverse @done {
    if @strips.any(after => after > at) { return [] }
    if record.stack_loaded() is some(stack) { return stack }
  }

  []
}

// Whether nothing has been lifted on the bar since it had that many records.
pub fn Station.is_unused_since(self, records: Size) -> Bool {
  (@done.find_last_where(record => record.stack_loaded() is not none) else -1) < records
}

// The kit, and any other plates that are still on the bar.
pub fn Station.tied_up(self) -> Pile {
  claim every plate: Grams { result.count_of(plate) == @ties_up(plate) }

  plates.enough_for_either(@kit, @on_bar())
}

// Adds the plates on the bar to the kit, as far as they're among `unclaimed`.
pub fn Station.keep_plates_on_bar(edit self, unclaimed: [Grams]) {
  claim every plate: Grams {
    @kit.count_of(plate)
      == min((old self).ties_up(plate), (old @kit).count_of(plate) + unclaimed.count_of(plate))
  }

  claim identical(self, Station { ..old self, kit: @kit })

  wanted = @tied_up()
  @kit = plates.without(wanted, plates.without(wanted, @kit + unclaimed))
}

// A bar that has finished isn't missed.
pub fn Station.lacks_a_bar(self) -> Bool { @is_gone and not @queue.is_empty() }

pub fn Station.has_record_of(self, member: Int) -> Bool {
  @done.any(record => record.turn.set.member == member)
}

pub fn Station.has_turn_for(self, member: Int) -> Bool {
  @queue.any(turn => turn.set.member == member)
}

pub fn Station.sets_to_come(self) -> List<WorkSet> {
  claim has_turns_for(self, result)
  claim every turn in @queue { result.has(turn.set) }
  claim every set in result {
    any turn in @queue { turn.set == set }
  }

  @queue.map(turn => turn.set)
}

// Moves a turn from the queue to the record. The other turns keep their order and their stacks.
pub fn Station.record(edit self, at: Size, report: Report) {
  require at < @queue.size
  claim @done == old @done + [(old @queue)[at].recorded_as(report)]
  claim @queue == (old @queue).without(at)
  claim identical(self, Station { ..old self, done: @done, queue: @queue })
  claim if can_be_lifted((old @queue)[at], old self, @kit) {
    every plate: Grams { @ties_up(plate) <= (old self).ties_up(plate) }
  }

  claim every member: Int, number: Int {
    @turns(member, number) == (old self).turns(member, number)
  }

  @done.push(@queue.remove(at).recorded_as(report))
}

// Changes how a set went, and returns the record as it was.
pub fn Station.correct(edit self, at: Size, report: Report) -> Record {
  require at < @done.size
  claim result == (old @done)[at]
  claim every member: Int, number: Int {
    @turns(member, number) == (old self).turns(member, number)
  }

  claim @done.size == (old @done).size and every other, was in old @done {
    @done[other] == if other == at { was.turn.recorded_as(report) } else { was }
  }

  replace(edit @done[at], @done[at].turn.recorded_as(report))
}

// What was stripped stays stripped, so each strip keeps its place among the other records.
pub fn Station.remove_record(edit self, at: Size) -> Record {
  require at < @done.size

  @strips = @strips.map(after => if after > at { after - 1 } else { after })
  @strips.retain(after => after > 0)
  for edit source in @sources {
    if source.after > at { source.after -= 1 }
  }

  @done.remove(at)
}

// Returns a turn to the queue, at the front of its round.
pub fn Station.put_back(edit self, turn: Turn) {
  claim keeps_loads(self, old self, apart_from: none)

  claim identical(self, Station { ..old self, queue: @queue })
  claim every member: Int, number: Int {
    @waiting(member, number)
      == (old self).waiting(member, number) + Int(is_named(turn.set, member, number))
  }

  front = @queue.find_where(other => other.set.number >= turn.set.number) else @queue.size
  @queue.insert(front, turn)
}

// Cuts the kit down to the plates that are on the bar, in one of its turns to come, or in `kept`.
pub fn Station.free_unneeded_plates(edit self, kept: [Grams] = []) {
  claim identical(self, Station { ..old self, kit: @kit })
  claim is_part_of(@kit, old @kit)
  claim every turn in @queue {
    if turn.stack is some(stack) and is_part_of(stack, old @kit) { is_part_of(stack, @kit) }
  }

  claim is_reloaded(self, old self)

  var needed = plates.enough_for_either(@on_bar(), kept)
  for at, turn in @queue {
    invariant every earlier in @queue[..at] {
      if earlier.stack is some(stack) { is_part_of(stack, needed) }
    }

    if turn.stack is some(stack) { needed = plates.enough_for_either(needed, stack) }
  }

  @kit = plates.in_both(@kit, needed)
}

// Empties the bar, which then keeps only the plates of its turns to come.
pub fn Station.strip(edit self) {
  claim is_reloaded(self, old self)

  @strips.push(@done.size)
  @free_unneeded_plates()
}

// She leaves the bar, whether she's absent or moved. Returns the turns that she had to come.
fn Station.let_go(edit self, member: Int) -> List<Turn> {
  hers = @queue.filter(turn => turn.set.member == member)
  @queue.retain(turn => turn.set.member != member)
  @was_left = true
  hers
}

pub spec fn Station.skips_for(self, member: Int) -> [Record] {
  @queue.filter(turn => turn.set.member == member).map(turn => Record { turn, outcome: :skipped })
}

// For an absence. Records her turns as skipped, and gives up the plates that only she needed.
pub fn Station.skip_sets_of(edit self, member: Int) {
  claim @done == old @done + (old self).skips_for(member)
  claim only_kit_and_queue_changed(self, Station { ..old self, done: @done, was_left: true })
  claim is_part_of(@kit, old @kit)
  claim every lifter: Int, number: Int {
    @turns(lifter, number) == (old self).turns(lifter, number)
  }

  claim every plate: Grams { @holds(plate) == (old self).holds(plate) }
  claim every lifter: Int, number: Int {
    @waiting(lifter, number)
      == if lifter == member { 0 } else { (old self).waiting(lifter, number) }
  }

  claim keeps_loads(self, old self, apart_from: member)

  hers = @let_go(member)
  proof skips_leave_the_bar(@done, hers.map(turn => turn.recorded_as(:skipped)), @strips)
  @done.append(hers.map(turn => turn.recorded_as(:skipped)))
  @reload_if_more_rest()
  @free_unneeded_plates()
}

// For a move. Removes her turns and the plates that only she needed, and returns her sets.
pub fn Station.see_off(edit self, member: Int) -> List<WorkSet> {
  claim @done == old @done and @bar == old @bar and @is_gone == old @is_gone
  claim @strips == old @strips
  claim every lifter: Int {
    @moved_here.has(lifter) == (lifter != member and (old @moved_here).has(lifter))
  }

  claim every lifter: Int, number: Int {
    if lifter == member {
      copies(result, lifter, number) == (old self).waiting(lifter, number)
        and @waiting(lifter, number) == 0
    } else {
      copies(result, lifter, number) == 0
        and @waiting(lifter, number) == (old self).waiting(lifter, number)
    }
  }

  claim is_part_of(@kit, old @kit)
  claim keeps_loads(self, old self, apart_from: member)

  @moved_here.retain(other => other != member)
  if not @has_turn_for(member) { return [] }
  hers = @let_go(member)
  @free_unneeded_plates()
  hers.map(turn => turn.set)
}

// Loads the bar for her sets as well as its own. It may add plates from `offered` to its kit.
pub fn Station.take_in(edit self, member: Int, sets: [WorkSet], offered: [Grams]) {
  claim @done == old @done and @bar == old @bar and @is_gone == old @is_gone
  claim @strips == old @strips
  claim @moved_here == old @moved_here + [member]
  claim every lifter: Int, number: Int {
    @waiting(lifter, number) == (old self).waiting(lifter, number) + copies(sets, lifter, number)
  }

  claim every plate: Grams {
    (old @kit).count_of(plate)
      <= @kit.count_of(plate)
      <= (old @kit).count_of(plate) + offered.count_of(plate)
  }

  claim keeps_loads(self, old self, apart_from: none) by {
    loads.closest_turns_keep_loads(self, old self, old @kit + offered)
  }

  @moved_here.push(member)
  @reload(@sets_to_come() + sets, @kit + offered)
}
