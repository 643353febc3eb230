// Runs a coach's steps on a Book, and on a plain model that's written from the rules in NOTES.md.
import json
import random
import ./book { BestInUse, Block, Book, NoBest, Session }
import ./cards
import ./gym { Gym }
import ./moves { Destination }
import ./notation
import ./sample {
  lama, noura, plainly, read_plan, reem, sample_book, sara, squats, week_1, week_2, with_best_lost,
}
import ./station { Outcome, Record, Report, Reps, Station, Turn, WorkSet }
import ./targets { Cut, Rise, Rule, Start }
import ./units { Grams, Permille }

// A u8 chooses among whatever there is at the time. Few values make steps overlap.
type Step =
  | record(u8, u8, u8, Report)
  | correct(u8, u8, u8, Report)
  | take_back(u8, u8, u8)
  | absent(u8, u8)
  | move(u8, u8, u8)
  | add_member(Choice, u8)
  | new_best(u8, Choice, u8?)
  | slip_in_older_book(u8)
  | new_group(u8, Choice)
  | remove_member(u8)
  | save_session(u8?, Draft)
  | remove_session(u8)
  | new_rule(Cut, Start, Rise, Choice)
  | new_plates([Owned; 5])
  | add_pair(u8)
  | new_bars([Choice; 3])
  | reopen

type Choice = Int where 0 <= it <= 2
type Owned = Int where 0 <= it <= 7

type Draft {
  group: Choice,
  lift: Choice,
  week: Choice,
  day: Choice,
  bars: Choice,
  shares: [Permille; 2],
  are_open: [Bool; 2],
}

const groups: List<Text> = ["Morning", "Morning", "Evening"]
const lifts: List<Text> = ["Squat", "Squat", "Bench"]

// What `:new_plates` and `:new_bars` have counts of.
const new_plate_sizes: [Grams; 5] = [20_000, 15_000, 5000, 2500, 1250]
const new_bar_weights: [Grams; 3] = [20_000, 10_000, 15_000]

type Missed { member: Int, session: Int, set: Int, cut: Int, start: Start }
type Earned { member: Int, session: Int, rise: Int }

// Each bar's weight, its records, and the member and number of each set that it has left.
type Bar {
  weight: Int,
  is_gone: Bool = false,
  // Someone was moved from it, or marked absent at it.
  was_left: Bool = false,
  former: Int? = none,
  records: List<Record> = [],
  waiting: List<(Int, Int)>,
}

type Model {
  gym: Gym = sample_book().gym,
  cut: Int = 50,
  start: Start = :next_set,
  rise: Int = 25,
  extra_reps: Int = 2,
  groups: Map<Int, Text> = Map.of([noura, reem, lama, sara], id => (id, Text("Morning"))),
  // By member and lift.
  bests: Map<(Int, Text), Grams> = Map.of_pairs([
    ((noura, "Squat"), 40_000),
    ((reem, "Squat"), 50_000),
    ((lama, "Squat"), 80_000),
    ((sara, "Squat"), 100_000),
  ]),
  misses: List<Missed> = [],
  rises: List<Earned> = [],
  sessions: Map<Int, Session> = Map.of_pairs([(week_1, squats(1)), (week_2, squats(2))]),
  begun: Map<Int, List<Bar>> = Map(),
  // The bar that she was last moved to, by session and member.
  moved: Map<(Int, Int), Int> = Map(),
  ids_used: List<Int> = [noura, reem, lama, sara, week_1, week_2],
}

// Sessions go by week, then day, then the order in which they were entered.
fn Model.rank(self, id: Int) -> Int {
  @sessions[id].week * 100_000 + @sessions[id].day * 1000 + (@ids_used.find(id) else panic("no id"))
}

fn Model.records_of(self, id: Int, member: Int) -> List<Record> {
  bars = @begun.get(id) else return []
  bars.flat_map(bar => bar.records).filter(record => record.turn.set.member == member)
}

fn reps_in(made: Record) -> Int {
  if made.count is some(count) { count } else { made.turn.set.reps }
}

// The highest estimate from the open sets that she made in the session, or 0.
fn Model.estimate(self, id: Int, member: Int) -> Int {
  var highest = 0
  for record in @records_of(id, member) {
    if not record.turn.set.is_open or record.outcome is not :made { continue }
    stack = record.turn.stack else continue
    load = record.turn.bar + 2 * stack.sum(plate => Int(plate))
    highest = max(highest, min(load + load * reps_in(record) / 30, 1_000_000))
  }

  highest
}

// The set as it stands today, or none if she has no best in its lift.
fn Model.set(self, id: Int, member: Int, number: Int) -> WorkSet? {
  session = @sessions[id]
  entered = Int(try @bests.get((member, session.lift)))
  var best = entered
  for other in @begun.keys().sorted_by(other => @rank(other)) {
    if @sessions[other].lift != session.lift or @rank(other) > @rank(id) { continue }
    missed = @misses.filter(miss => miss.member == member and miss.session == other)
    for miss in missed.sorted_by(miss => miss.set) {
      is_later = other != id or (number > miss.set and miss.start is :next_set)
      if is_later { best -= (best * miss.cut).ceil_div(1000) }
    }

    for earned in @rises {
      if earned.member != member or earned.session != other or other == id { continue }
      ceiling = max(entered, @estimate(other, member))
      if best < ceiling { best = min(best + best * earned.rise / 1000, ceiling) }
    }
  }

  var left = number
  for Block { sets, reps, is_open, share_of_best } in session.blocks {
    left -= sets
    if left <= 0 {
      target = best * share_of_best / 1000
      return WorkSet { member, number, reps, is_open, share_of_best, target }
    }
  }

  panic("the session has no such set")
}

fn names_of(station: Station) -> List<(Int, Int)> {
  station.queue.map(turn => (turn.set.member, turn.set.number))
}

fn record_of(turn: Turn, report: Report) -> Record {
  match report {
    :counted(reps) if reps < turn.set.reps => Record { turn, outcome: :missed, count: reps }
    :counted(reps) if reps > turn.set.reps or turn.set.is_open => {
      Record { turn, outcome: :made, count: reps }
    }
    :counted(_) | :made => Record { turn, outcome: :made }
    :missed => Record { turn, outcome: :missed }
    :skipped => Record { turn, outcome: :skipped }
  }
}

// The model takes the seating from the plan that the session began with.
fn Model.record(edit self, id: Int, plan: [Station], bar: Size, record: Record) {
  if not @begun.has(id) {
    @begun[id] = plan.map(station => Bar { weight: station.bar, waiting: names_of(station) })
  }

  @drop_sets_without_a_best(id)
  WorkSet { member, number, .. } = record.turn.set
  @begun[id][bar].records.push(record)
  @begun[id][bar].waiting.retain(name => name != (member, number))
  if record.outcome is :missed {
    @misses.push(Missed { member, session: id, set: number, cut: @cut, start: @start })
  }

  @decide_rise(id, member)
}

fn Model.decide_rise(edit self, id: Int, member: Int) {
  @rises.retain(earned => (earned.member, earned.session) != (member, id))
  if @rise == 0 { return }
  var has_beaten = false
  for number in 1..=@sessions[id].blocks.sum(block => Int(block.sets)) {
    record = @records_of(id, member).first_where(its => its.turn.set.number == number) else return
    if record.outcome is not :made { return }
    WorkSet { reps, is_open, .. } = record.turn.set
    if is_open and reps_in(record) - reps >= @extra_reps { has_beaten = true }
  }

  if has_beaten { @rises.push(Earned { member, session: id, rise: @rise }) }
}

fn Model.correct(edit self, id: Int, bar: Size, at: Size, report: Report) {
  @drop_sets_without_a_best(id)
  WorkSet { member, number, .. } = copy @begun[id][bar].records[at].turn.set
  now = record_of(@begun[id][bar].records[at].turn, report)
  was = replace(edit @begun[id][bar].records[at], now)
  if was != now { @decide_rise(id, member) }
  if was.outcome == now.outcome { return }
  @misses.retain(miss => (miss.member, miss.session, miss.set) != (member, id, number))
  if now.outcome is :missed {
    @misses.push(Missed { member, session: id, set: number, cut: @cut, start: @start })
  }
}

fn Model.take_back(edit self, id: Int, bar: Size, at: Size) {
  @drop_sets_without_a_best(id)
  WorkSet { member, number, .. } = @begun[id][bar].records.remove(at).turn.set
  now = @moved.get((id, member)) else bar
  @begun[id][now].waiting.push((member, number))
  @misses.retain(miss => (miss.member, miss.session, miss.set) != (member, id, number))
  @decide_rise(id, member)
  if @begun[id].all(each_bar => each_bar.records.is_empty()) {
    _ = @begun.swap_remove(id)
    @moved.retain((key, _) => key.0 != id)
  }
}

// The bar at which she has sets to come.
fn Model.bar_of(self, id: Int, member: Int) -> Int? {
  if not @bests.has((member, @sessions[id].lift)) { return none }
  @begun[id].find_where(bar => bar.waiting.any(name => name.0 == member))
}

fn Model.destinations(self, id: Int, from: Int) -> List<Destination> {
  bars = @begun[id]
  var all = List<Destination>()
  for at, bar in bars {
    if at != from and not bar.is_gone { all.push(:bar(at)) }
  }

  for weight in [20_000, 15_000, 10_000] {
    if bars.count(bar => bar.weight == weight) < @gym.bars.count(bar => bar == weight) {
      all.push(:idle(weight))
    }
  }

  all
}

fn Model.move(edit self, id: Int, member: Int, from: Int, destination: Destination) -> Int {
  if destination is :idle(weight) { @begun[id].push(Bar { weight, waiting: [] }) }
  to = if destination is :bar(at) { Int(at) } else { @begun[id].size - 1 }
  hers = @begun[id][from].waiting.filter(name => name.0 == member)
  @begun[id][from].waiting.retain(name => name.0 != member)
  @begun[id][from].was_left = true
  @begun[id][to].waiting.append(hers)
  @moved[(id, member)] = to
  to
}

fn Model.drop_sets_without_a_best(edit self, id: Int) {
  lift = copy @sessions[id].lift
  for edit bar in @begun[id] {
    bar.waiting.retain(((member, _)) => @bests.has((member, lift)))
  }
}

// A bar that the gym no longer owns becomes a free one, if it has turns to come.
fn Model.replace_bars(edit self, id: Int) {
  var bars = copy @begun[id]
  for at in 0..bars.size {
    weight = bars[at].weight
    bars[at].is_gone =
      bars[..at].count(other => other.weight == weight) >= @gym.bars.count(bar => bar == weight)
  }

  for at in 0..bars.size {
    targets = bars[at].waiting.filter_map(((member, number)) => @set(id, member, number)?.target)
    if not bars[at].is_gone or targets.is_empty() { continue }
    free = @gym.bars.filter(
      bar => bars.count(other => other.weight == bar) < @gym.bars.count(other => other == bar)
    )
    allowed = free.filter(bar => targets.all(target => bar <= target))
    weight = allowed.max() else free.min() else continue
    bars[at] = Bar { ..bars[at], weight, is_gone: false, former: bars[at].weight }
  }

  @begun[id] = bars
}

fn Model.set_best(edit self, member: Int, lift: Text, best: Grams?) {
  if @bests.get((member, lift)) == best { return }
  @misses.retain(miss => miss.member != member or @sessions[miss.session].lift != lift)
  @rises.retain(earned => earned.member != member or @sessions[earned.session].lift != lift)
  if best is some(grams) {
    @bests[(member, lift)] = grams
  } else {
    _ = @bests.swap_remove((member, lift))
  }
}

// The first begun session of that lift in which she has a turn to come.
fn Model.first_session_awaiting(self, member: Int, lift: Text) -> Int? {
  if not @bests.has((member, lift)) { return none }
  @begun.keys()
    .filter(
      id => @sessions[id].lift == lift
        and @begun[id].any(bar => bar.waiting.any(name => name.0 == member))
    )
    .min_by(id => @rank(id))
}

fn Model.bests_of(self, member: Int) -> Map<Text, Grams> {
  Map.of_pairs(@bests.filter_map((key, best) => if key.0 == member { (key.1, best) } else { none }))
}

fn Model.note_new_id(edit self, id: Int) {
  expect not @ids_used.has(id)
  @ids_used.push(id)
}

fn choose(ids: [Int], choice: u8) -> Int? { ids.get(Int(choice) % max(ids.size, 1)) }

fn Model.choose_session(self, choice: u8) -> Int? { choose(@sessions.keys(), choice) }

fn Model.choose_member(self, choice: u8) -> Int? { choose(@groups.keys(), choice) }

fn Model.choose_record(self, session: u8, bar_choice: u8, record_choice: u8) -> (Int, Int, Int)? {
  id = try choose(@begun.keys(), session)
  bar = Int(bar_choice) % @begun[id].size
  if @begun[id][bar].records.is_empty() { return none }
  (id, bar, Int(record_choice) % @begun[id][bar].records.size)
}

fn best_of(choice: u8) -> Grams { 1000 + Int(choice) * 500 }

// A book and its model, which take the same steps.
type Trial { book: Book = sample_book(), model: Model = Model {} }

fn Trial.take_step(edit self, step: Step) {
  match step {
    :record(session, bar, turn, report) => @record(session, bar, turn, report)
    :correct(session, bar, record, report) => @correct(session, bar, record, report)
    :take_back(session, bar, record) => @take_back(session, bar, record)
    :absent(session, member) => @mark_absent(session, member)
    :move(session, member, choice) => @move(session, member, choice)
    :add_member(group, best) => @add_member(group, best)
    :new_best(member, lift, best) => @set_best(member, lift, best)
    :slip_in_older_book(member) => @slip_in_older_book(member)
    :new_group(member, group) => @set_group(member, group)
    :remove_member(member) => @remove_member(member)
    :save_session(choice, draft) => @save_session(choice, draft)
    :remove_session(session) => @remove_session(session)
    :new_rule(cut, start, rise, extra_reps) => @set_rule(cut, start, rise, extra_reps)
    :new_plates(counts) => @set_plates(counts)
    :add_pair(choice) => @add_pair(choice)
    :new_bars(counts) => @set_bars(counts)
    :reopen => @reopen()
  }
}

fn Trial.record(edit self, session: u8, bar_choice: u8, turn_choice: u8, report: Report) {
  id = @model.choose_session(session) else return
  before = @book.plan(id)
  if before.is_empty() { return }
  bar = Int(bar_choice) % before.size
  if before[bar].queue.is_empty() { return }
  at = Int(turn_choice) % before[bar].queue.size
  turn = before[bar].queue[at]
  @book.record(id, bar, at, report)
  @model.record(id, before, bar, record_of(turn, report))
  outcome = record_of(turn, report).outcome

  // Rule 2 comes first while it's unknown which of the bars really has a pair.
  if outcome is not :skipped and has_disputed_plate(@model.gym, before) { return }

  after = @book.plan(id)
  check_no_lighter(before, after)
  if outcome is :missed and has_traded(@model.gym, before, after[bar], bar, turn.set.member) {
    return
  }

  // The printed cards stay good, apart from that of a bar where a set was missed.
  for other, station in after {
    expect station.strips == before[other].strips
    if other != bar { expect station == before[other] }
    if outcome is not :missed {
      expect station.queue == before[other].queue.filter(next => next != turn)
    }
  }
}

// Her bar's own plates and the spare ones leave her over 10% under a target, and she has more.
fn has_traded(gym: Gym, before: [Station], now: Station, bar: Size, member: Int) -> Bool {
  totals = possible_loads(gym, before, bar)
  now.queue.any(turn => {
    alone = totals.filter(total => total <= turn.set.target).max() else return false
    turn.set.member == member
      and alone * 10 < turn.set.target * 9
      and alone < (turn.weight() else 0)
  })
}

fn Trial.correct(edit self, session: u8, bar_choice: u8, record_choice: u8, report: Report) {
  (id, bar, at) = @model.choose_record(session, bar_choice, record_choice) else return
  plan = @book.plan(id)
  @book.correct(id, bar, at, report)
  @model.correct(id, bar, at, report)
  is_a_miss = @model.begun[id][bar].records[at].outcome is :missed
  if is_a_miss and not has_disputed_plate(@model.gym, plan) {
    check_no_lighter(plan, @book.plan(id), apart_from: plan[bar].done[at].turn.set.member)
  }
}

fn Trial.take_back(edit self, session: u8, bar_choice: u8, record_choice: u8) {
  (id, bar, at) = @model.choose_record(session, bar_choice, record_choice) else return
  lift = copy @model.sessions[id].lift
  if not @model.bests.has((@model.begun[id][bar].records[at].turn.set.member, lift)) {
    before = @book
    expect @book.take_back(id, bar, at) fails NoBest { .. }
    expect @book == before
    return
  }

  plan = @book.plan(id)
  @book.take_back(id, bar, at)
  @model.take_back(id, bar, at)
  if @book.has_begun(id) { check_order(plan, @book.plan(id)) }
}

fn Trial.mark_absent(edit self, session: u8, member_choice: u8) {
  id = @model.choose_session(session) else return
  member = @model.choose_member(member_choice) else return
  plan = @book.plan(id)
  @book.mark_absent(id, member)
  check_order(plan, @book.plan(id))
  for bar, station in plan {
    for turn in station.queue.filter(turn => turn.set.member == member) {
      @model.record(id, plan, bar, Record { turn, outcome: :skipped })
      @model.begun[id][bar].was_left = true
    }
  }

  if @book.plan(id) == plan { return }
  check_no_lighter(plan, @book.plan(id))
  check_left_plates_are_free(@model, id, @book.plan(id))
}

fn Trial.move(edit self, session: u8, member_choice: u8, choice: u8) {
  id = @model.choose_session(session) else return
  member = @model.choose_member(member_choice) else return
  if not @model.begun.has(id) {
    expect @book.destinations(id, member) fails :not_begun
    return
  }

  from = @model.bar_of(id, member) else {
    expect @book.destinations(id, member) fails :nothing_to_come
    return
  }

  offered = @model.destinations(id, from)
  if offered.is_empty() {
    expect @book.destinations(id, member) fails :no_other_bar
    return
  }

  expect @book.destinations(id, member) == offered
  destination = offered[Int(choice) % offered.size]
  before = @book
  to = @book.move_lifter(id, member, destination)
  expect to == @model.move(id, member, from, destination)

  // Rules 10 and 11. `check_sets` sees to the targets, the records and who is at which bar.
  for other in @book.timetable() {
    expect other == id or @book.plan(other) == before.plan(other)
  }

  (was, now) = (before.plan(id), @book.plan(id))
  check_left_plates_are_free(@model, id, now)
  for at, station in was {
    for turn in station.queue.filter(turn => turn.set.member != member) {
      after = now[at].queue.first_where(next => next.set == turn.set) else panic("she has gone")
      expect (after.weight() else 0) >= (turn.weight() else 0)
    }
  }

  // Her new bar has every plate that wasn't another's, or that only she needed at her old one.
  var others = copy was
  others[from].queue.retain(turn => turn.set.member != member)
  others[from] = with_only_its_needs(others[from])
  if to == was.size { others.push(Station { bar: now[to].bar }) }
  if has_disputed_plate(@model.gym, was) {
    others[from] = Station { ..was[from], kit: others[from].kit }
  }

  totals = possible_loads(@model.gym, others, to)
  for turn in now[to].queue {
    closest = totals.filter(total => total <= turn.set.target).max() else continue
    expect turn.weight() is some(load) and load >= closest
  }
}

fn Trial.add_member(edit self, group: Choice, best: u8) {
  bests = Map.of_pairs([(lifts[0], best_of(best)), (lifts[2], best_of(best / 2))])
  id = @book.save_member(none, "Newcomer {@model.ids_used.size}", groups[group], bests)
  @model.note_new_id(id)
  @model.groups[id] = groups[group]
  for lift, grams in bests { @model.set_best(id, lift, grams) }
}

fn Trial.set_best(edit self, member: u8, lift: Choice, best: u8?) {
  id = @model.choose_member(member) else return
  if best is none and @model.first_session_awaiting(id, lifts[lift]) is some(first) {
    var bests = @model.bests_of(id)
    _ = bests.swap_remove(lifts[lift])
    before = @book
    expect @book.save_member(id, "Refused", "", bests) fails BestInUse { session: first }
    expect @book == before
    return
  }

  @model.set_best(id, lifts[lift], best.map(choice => best_of(choice)))
  expect @book.save_member(id, "Lifter {id}", @model.groups[id], @model.bests_of(id)) == id
}

fn Trial.slip_in_older_book(edit self, member: u8) {
  id = choose(@model.groups.keys().filter(other => @model.bests.has((other, "Squat"))), member)
    else return
  @model.set_best(id, "Squat", none)
  @book = with_best_lost(@book, id)
}

fn Trial.set_group(edit self, member: u8, group: Choice) {
  id = @model.choose_member(member) else return
  @model.groups[id] = if group == 1 { "" } else { groups[group] }
  expect @book.save_member(id, "Moved {id}", @model.groups[id], @model.bests_of(id)) == id
}

fn Trial.remove_member(edit self, member: u8) {
  id = @model.choose_member(member) else return
  records = @model.begun.values().flat_map(bars => bars.flat_map(bar => bar.records))
  if records.any(made => made.turn.set.member == id) {
    expect @book.remove_member(id) fails :member_lifted
  } else {
    @book.remove_member(id)
    _ = @model.groups.swap_remove(id)
    @model.bests.retain((key, _) => key.0 != id)
  }
}

fn Trial.save_session(edit self, choice: u8?, draft: Draft) {
  known = if choice is some(which) { @model.choose_session(which) } else { none }
  if known is some(id) and @model.begun.has(id) {
    expect @book.save_session(id, session_of(draft)) fails :session_begun
    return
  }

  id = @book.save_session(known, session_of(draft))
  if known is none { @model.note_new_id(id) } else { expect id == known }
  @model.sessions[id] = session_of(draft)
}

fn session_of(draft: Draft) -> Session {
  Session {
    group: groups[draft.group],
    week: 1 + draft.week,
    day: 1 + draft.day,
    lift: lifts[draft.lift],
    blocks: [
      Block { sets: 1, reps: 8, is_open: draft.are_open[0], share_of_best: draft.shares[0] },
      Block { sets: 2, reps: 3, is_open: draft.are_open[1], share_of_best: draft.shares[1] },
    ],
    bars: 1 + draft.bars,
  }
}

fn Trial.remove_session(edit self, session: u8) {
  id = @model.choose_session(session) else return
  if @model.begun.has(id) {
    expect @book.remove_session(id) fails :session_begun
  } else {
    @book.remove_session(id)
    _ = @model.sessions.swap_remove(id)
  }
}

fn Trial.set_rule(edit self, cut: Cut, start: Start, rise: Rise, extra_reps: Choice) {
  (@model.cut, @model.start, @model.rise, @model.extra_reps) = (cut, start, rise, extra_reps)
  @book.set_rule(Rule { cut, start, rise, extra_reps })
}

fn Trial.set_plates(edit self, counts: [Owned; 5]) {
  @model.gym.plates.clear()
  for at, plate in new_plate_sizes {
    if counts[at] > 0 { @model.gym.plates[plate] = counts[at] }
  }

  @book.set_gym(@model.gym)
}

fn Trial.add_pair(edit self, choice: u8) {
  plate = plate_sizes[Int(choice) % plate_sizes.size]
  @model.gym.plates[plate] = owned(@model.gym, plate) + 2
  @book.set_gym(@model.gym)
}

fn Trial.set_bars(edit self, counts: [Choice; 3]) {
  @model.gym.bars.clear()
  for at, bar in new_bar_weights { @model.gym.bars.grow_by(counts[at], bar) }
  @book.set_gym(@model.gym)
}

fn Trial.reopen(edit self) {
  reopened = json.decode_saved<Book>(json.encode(@book))
  expect reopened.has_valid_ids() and reopened == @book
  for id in @model.sessions.keys() { expect reopened.plan(id) == @book.plan(id) }
  @book = reopened
}

// The bar with nothing on it, and no plates but those of its turns to come.
fn with_only_its_needs(station: Station) -> Station {
  stacks = station.queue.filter_map(turn => turn.stack)
  kit = plate_sizes.flat_map(
    plate => List.filled(stacks.map(stack => stack.count(its => its == plate)).max() else 0, plate)
  )
  Station { ..station, kit, done: [], strips: [] }
}

// No load would come closer with plates that a bar which someone has left no longer needs.
fn check_left_plates_are_free(model: Model, id: Int, plan: [Station]) {
  // Rule 2 comes first. A bar that was stripped might be told to add a pair that's on another.
  if has_disputed_plate(model.gym, plan) { return }

  // While an older book's turns wait for a best, their bar's stacks may change with each plan.
  waiting = model.begun[id].flat_map(bar => bar.waiting).filter(name => model.groups.has(name.0))
  if waiting.any(name => not model.bests.has((name.0, model.sessions[id].lift))) { return }
  check_loads(model.gym, List.filled_by(plan.size, at => {
    if model.begun[id][at].was_left { with_only_its_needs(plan[at]) } else { plan[at] }
  }))
}

fn owned(gym: Gym, plate: Grams) -> Int { gym.plates.get(plate) else 0 }

// Both ends of the last set that was lifted on the bar since it was stripped.
fn still_on(station: Station) -> List<Grams> {
  lifted =
    station.done[(station.strips.max() else 0)..].filter(made => made.outcome is not :skipped)
  stack = lifted.filter_map(made => made.turn.stack).last() else return []
  stack + stack
}

// The gym has a pair of some plate, but fewer than the records put on the bars.
fn has_disputed_plate(gym: Gym, plan: [Station]) -> Bool {
  on_bars = plan.flat_map(station => still_on(station))
  on_bars.any(plate => 2 <= owned(gym, plate) < on_bars.count(other => other == plate))
}

// Rules 4, 5 and 7: the records are as they were made, and each other set has one turn.
fn check_sets(model: Model, id: Int, plan: [Station]) {
  session = model.sessions[id]
  for station in plan {
    expect station.queue.map(turn => turn.set.number).is_sorted()
    for turn in station.queue {
      expect turn.set == model.set(id, turn.set.member, turn.set.number)
    }
  }

  if model.begun.get(id) is some(bars) {
    expect plan.map(station => Int(station.bar)) == bars.map(bar => bar.weight)
    for at, bar in bars {
      expect plan[at].is_gone == bar.is_gone and plan[at].was_left == bar.was_left
      expect plan[at].former_bar.map(weight => Int(weight)) == bar.former
      expect plan[at].done == bar.records
      expect names_of(plan[at]).sorted()
        == bar.waiting.filter(((member, _)) => model.bests.has((member, session.lift))).sorted()
    }

    return
  }

  var planned = List<(Int, Int)>()
  for member, group in model.groups {
    if group != session.group or not model.bests.has((member, session.lift)) { continue }
    for number in 1..=session.blocks.sum(block => Int(block.sets)) {
      planned.push((member, number))
    }
  }

  if model.gym.bars.is_empty() { planned.clear() }
  expect plan.flat_map(station => names_of(station)).sorted() == planned.sorted()
  expect plan.size <= session.bars and plan.all(station => station.done.is_empty())
  for station in plan {
    expect plan.count(other => other.bar == station.bar)
      <= model.gym.bars.count(bar => bar == station.bar)
  }
}

// Rule 8, from her records alone.
fn check_ceiling(model: Model, id: Int, plan: [Station]) {
  lift = model.sessions[id].lift
  earlier = model.begun.keys()
    .filter(other => model.sessions[other].lift == lift and model.rank(other) < model.rank(id))
  for turn in plan.flat_map(station => station.queue) {
    var ceiling = Int(model.bests[(turn.set.member, lift)])
    for other in earlier {
      ceiling = max(ceiling, model.estimate(other, turn.set.member))
    }

    expect turn.set.target * 1000 <= ceiling * turn.set.share_of_best
  }
}

// The harm behind rule 7: nobody in the group, or at one of the bars, goes without a set
// unannounced.
fn check_notes(book: Book, model: Model, id: Int, plan: [Station]) {
  if model.gym.bars.is_empty() and plan.is_empty() { return }
  session = model.sessions[id]
  turns = plan.flat_map(station => station.done.map(made => made.turn) + station.queue)
  notes = cards.left_out(book, id, plan)
  for member, group in model.groups {
    hers = turns.count(turn => turn.set.member == member)
    is_short =
      (group == session.group or hers > 0) and hers < session.blocks.sum(block => Int(block.sets))
    expect notes.count(note => note.ends_with(": {book.member(member).name}")) == Int(is_short)
  }
}

const plate_sizes: List<Grams> = [20_000, 15_000, 10_000, 5000, 2500, 1250]

// Rule 2, with each bar at the turn where it has the most of a plate.
fn check_plates(gym: Gym, plan: [Station]) {
  for plate in plate_sizes {
    var held = 0, to_come = 0, at_worst = 0
    for station in plan {
      now = still_on(station).count(other => other == plate)
      stacks = station.queue.filter_map(turn => turn.stack)
      later = stacks.map(stack => 2 * stack.count(other => other == plate)).max() else 0
      (held, to_come, at_worst) = (held + now, to_come + later, at_worst + max(now, later))
    }

    expect to_come <= owned(gym, plate) and at_worst <= max(owned(gym, plate), held)
  }
}

// The harm behind rule 3: a load that's worked out for a bar that isn't there.
fn check_bars(gym: Gym, plan: [Station]) {
  in_use = plan.filter(station => station.queue.any(turn => turn.stack is not none))
  for station in in_use {
    expect in_use.count(other => other.bar == station.bar)
      <= gym.bars.count(bar => bar == station.bar)
  }
}

// The loads that one bar's own plates and the unused ones can make.
fn possible_loads(gym: Gym, plan: [Station], at: Size) -> List<Int> {
  var totals = Set.of([Int(plan[at].bar)])
  for plate in plate_sizes {
    var left = owned(gym, plate)
    for other in plan[..at] + plan[at + 1..] {
      left -= max(
        2 * other.kit.count(its => its == plate),
        still_on(other).count(its => its == plate),
      )
    }

    for _ in 0..max(left / 2, plan[at].kit.count(its => its == plate)) {
      totals.extend(totals.keys().map(total => total + 2 * plate))
    }
  }

  totals.keys()
}

// Rule 3, and that no load is lighter than it need be.
fn check_loads(gym: Gym, plan: [Station]) {
  for at, station in plan {
    totals = possible_loads(gym, plan, at)
    for turn in station.queue {
      load = turn.stack.map(stack => station.bar + 2 * stack.sum(plate => Int(plate)))
      possible = totals.filter(total => total <= turn.set.target and not station.is_gone)
      expect load == possible.max() and turn.weight() == load
    }
  }
}

// No set that has the same target and the same bar has a lighter load.
fn check_no_lighter(was: [Station], now: [Station], apart_from: Int? = none) {
  for at, station in was {
    for turn in station.queue.filter(turn => turn.set.member != apart_from) {
      after = now[at].queue.first_where(next => next.set == turn.set) else continue
      if after.bar != turn.bar or now[at].is_gone { continue }
      expect (after.weight() else 0) >= (turn.weight() else 0)
    }
  }
}

// Rule 11, for a step that wasn't taken at this session's bars, and that lost the gym no plate.
fn check_kits_are_kept(was: [Station], now: [Station]) {
  if was.all(station => station.queue.is_empty()) { return }
  check_no_lighter(was, now)
  for at, station in was {
    if station.was_left { continue }
    for plate in station.kit {
      expect now[at].kit.count(its => its == plate) >= station.kit.count(its => its == plate)
    }
  }
}

// Whoever last lifted at the bar, and then the lifter of each of these turns.
fn lifters_of(station: Station, turns: [(Int, Int)]) -> List<Int> {
  lifted = station.done.filter(made => made.outcome is not :skipped)
  lifted.last_items(1).map(made => made.turn.set.member) + turns.map(name => name.0)
}

fn sets_in_a_row(lifters: [Int]) -> Int { lifters.size - lifters.chunks_by(member => member).size }

// Tries every order of the waiting turns that keeps their rounds.
fn fewest_in_a_row(lifters: [Int], waiting: [(Int, Int)]) -> Int {
  round = waiting.map(name => name.1).min() else return sets_in_a_row(lifters)
  firsts = waiting.filter(name => name.1 == round)
  tried =
    firsts.map(first => fewest_in_a_row(lifters + [first.0], waiting.filter(name => name != first)))
  tried.min() else panic("a round has a turn")
}

// The turns rest them as well as any order can, and are in the order that they had if that does.
fn check_rests(station: Station, had: [(Int, Int)]) {
  if station.is_gone or had.size > 9 or Set.of(had.map(name => name.0)).size > 6 { return }
  fewest = fewest_in_a_row(lifters_of(station, []), had)
  expect sets_in_a_row(lifters_of(station, names_of(station))) == fewest
  if sets_in_a_row(lifters_of(station, had)) == fewest { expect names_of(station) == had }
}

// Checks each bar that has gained or lost a record or a turn. One that's back heads its round.
fn check_order(was: [Station], now: [Station]) {
  for at, station in now {
    if station.done == was[at].done and station.queue.size == was[at].queue.size { continue }
    stayed = names_of(was[at]).filter(name => names_of(station).has(name))
    back = names_of(station).filter(name => not stayed.has(name))
    check_rests(station, (back + stayed).sorted_by(name => name.1))
  }
}

// Rule 13. Had the bar kept what was on it, some other bar couldn't make a load that it now has,
// and a card that has its plates says so.
fn check_strip(gym: Gym, was: [Station], now: [Station], bar: Size) {
  // If several bars held the only pair, the one that keeps it takes nothing from the others.
  expect has_disputed_plate(gym, was)
    or now.any(station => station.sources.any(source => source.bar == bar))
  expect List.filled_by(now.size, at => at).any(at => {
    var unstripped = copy now
    for other, station in was {
      // The strip for a corrected skip comes first, so it can't count on what a trade then frees.
      if other == bar or skips_in(now[bar]) < skips_in(was[bar]) {
        unstripped[other].strips = station.strips
      }
    }

    unstripped[at] = Station { bar: now[at].bar }
    totals = possible_loads(gym, unstripped, at)
    at != bar and now[at].queue.any(turn => turn.weight() is some(load) and not totals.has(load))
  })
}

fn skips_in(station: Station) -> Int { station.done.count(made => made.outcome is :skipped) }

fn misses_in(plan: [Station]) -> Int {
  plan.sum(station => station.done.count(made => made.outcome is :missed))
}

// Compares a begun session's plan with the one that the coach saw before the step.
fn check_change(step: Step, gym_before: Gym, gym: Gym, was: [Station], now: [Station]) {
  if step is :slip_in_older_book(_) { return }  // It rewrites book.json, behind the program's back.
  for bar, station in was {
    if now[bar].strips.size <= station.strips.size { continue }
    is_report = step is :record(_, _, _, _) | :correct(_, _, _, _)
    expect if is_report { misses_in(now) > misses_in(was) } else { now[bar].was_left }
    expect step is not :take_back(_, _, _)
    check_strip(gym, was, now, bar)
  }

  is_elsewhere =
    step is not :move(_, _, _) and was.map(station => station.done) == now.map(other => other.done)
  if is_elsewhere and plate_sizes.all(plate => owned(gym, plate) >= owned(gym_before, plate)) {
    check_kits_are_kept(was, now)
  }
}

fn plans_under_way(book: Book) -> Map<Int, List<Station>> {
  Map.of(book.timetable().filter(id => book.has_begun(id)), id => (id, book.plan(id)))
}

// The session, member and number of each set that has a turn or a record in those plans.
fn sets_in(plans: Map<Int, List<Station>>) -> Set<(Int, Int, Int)> {
  var sets = Set<(Int, Int, Int)>()
  for id, plan in plans {
    for station in plan {
      sets.extend(
        cards.lines(station).map(line => (id, line.turn.set.member, line.turn.set.number))
      )
    }
  }

  sets
}

// Takes the step, and then checks every session.
fn Trial.check_step(edit self, step: Step) {
  (gym_before, before) = (@book.gym, plans_under_way(@book))
  @take_step(step)
  after = plans_under_way(@book)
  for id, now in after {
    if before.get(id) is some(was) { check_change(step, gym_before, @book.gym, was, now) }
  }

  // Today, only removing her or taking a record back can cost a member a set that's under way.
  if step is not :remove_member(_) | :take_back(_, _, _) | :slip_in_older_book(_) {
    expect sets_in(after).has_all(sets_in(before))
  }

  for id in @model.begun.keys() { @model.replace_bars(id) }
  expect @book.timetable() == @model.sessions.keys().sorted_by(id => @model.rank(id))
  expect @book.members.keys().sorted() == @model.groups.keys().sorted()
  for id in @book.timetable() {
    plan = @book.plan(id)
    check_sets(@model, id, plan)
    check_ceiling(@model, id, plan)
    check_notes(@book, @model, id, plan)
    check_plates(@model.gym, plan)
    check_bars(@model.gym, plan)
    check_loads(@model.gym, plan)
  }
}

fn check_steps(steps: [Step]) {
  var trial = Trial {}
  for step in steps { trial.check_step(step) }
}

type Steps = List<Step> where it.size <= 25

test "whatever the coach does, the plan keeps the rules" (steps: Steps) { check_steps(steps) }

// Generated steps seldom get far into a session, so a third of these are records.
fn busy_step(edit rng: random.Rng) -> Step {
  any_of = List.filled_by(3, _ => u8(rng.below(256)))
  choices = List.filled_by(5, _ => Choice(rng.below(3)))
  report: Report = if rng.below(2) == 0 {
    plainly(Outcome.all[choices[0]])
  } else {
    :counted(Reps(rng.below(14)))
  }

  match rng.below(30) {
    0..=9 => :record(any_of[0] % 3, any_of[1], any_of[2], report)
    10..=12 => :take_back(any_of[0], any_of[1], any_of[2])
    13..=15 => :new_plates([rng.below(8), rng.below(8), rng.below(8), rng.below(8), rng.below(8)])
    16 => :absent(any_of[0], any_of[1])
    17 => if choices[0] == 0 {
      :remove_member(any_of[0])
    } else {
      :add_member(choices[1], any_of[0])
    }
    18 => :new_best(any_of[0], choices[0], if choices[1] == 0 { none } else { any_of[1] })
    19 => if choices[1] == 0 {
      :slip_in_older_book(any_of[0])
    } else {
      :new_group(any_of[0], choices[0])
    }
    20 | 21 => {
      [group, lift, week, day, bars] = choices else panic("there are five")
      shares: [Permille; 2] = [300 + rng.below(800), 300 + rng.below(800)]
      known = if any_of[0] < 64 { any_of[1] } else { none }
      are_open = [rng.below(2) == 0, rng.below(2) == 0]
      :save_session(known, Draft { group, lift, week, day, bars, shares, are_open })
    }
    22 => if choices[0] == 0 {
      :remove_session(any_of[0])
    } else {
      :new_rule(1 + rng.below(300), Start.all[any_of[0] % 2], 40 * rng.below(6), choices[1])
    }
    23 | 24 => :correct(any_of[0], any_of[1], any_of[2], report)
    25 | 26 => :new_bars([choices[0], choices[1], choices[2]])
    27 | 28 => :move(any_of[0] % 3, any_of[1], any_of[2])
    else => :reopen
  }
}

test "the plan keeps the rules through a busy week" (seed: u64) {
  set_time_limit(120s)
  var rng = random.new(seed)
  check_steps(List.filled_by(50, _ => busy_step(edit rng)))
}

// A rise needs all of a member's sets made, so here one or two members mostly make their sets, in
// three sessions that have open ones.
fn strong_weeks(seed: u64) -> List<Step> {
  var rng = random.new(seed), steps: List<Step> = [:remove_member(0), :remove_member(0)]
  if rng.below(2) == 0 { steps.push(:remove_member(0)) }
  for known in [some(u8(0)), 1, none] {
    steps.push(:save_session(known, Draft {
      group: 0,
      lift: 0,
      week: Choice(rng.below(3)),
      day: 0,
      bars: 1,
      shares: [100 + rng.below(900), 600 + rng.below(400)],
      are_open: [rng.below(2) == 0, true],
    }))
  }

  for _ in 0..40 {
    any_of = List.filled_by(3, _ => u8(rng.below(256)))
    steps.push(match rng.below(10) {
      0..=5 => :record(any_of[0], any_of[1], any_of[2], :counted(Reps(8 + rng.below(6))))
      6 => :correct(any_of[0], any_of[1], any_of[2], :counted(Reps(rng.below(12))))
      7 => :new_rule(1 + rng.below(300), :next_set, 40 * rng.below(6), Choice(rng.below(3)))
      else => busy_step(edit rng)
    })
  }

  steps
}

test "the plan keeps the rules as targets rise" (seed: u64) {
  set_time_limit(120s)
  check_steps(strong_weeks(seed))
}

fn earns_a_rise(steps: [Step]) -> Bool {
  var trial = Trial {}, has_risen = false
  for step in steps {
    trial.check_step(step)
    if not trial.model.rises.is_empty() { has_risen = true }
  }

  has_risen
}

test "most of those runs have a rise" {
  set_time_limit(120s)
  expect List.filled_by(20, seed => strong_weeks(u64(seed))).count(steps => earns_a_rise(steps))
    >= 15
}

// A move needs a begun session and a choice of bars, so these stay in week 1 of a gym with more.
fn moving_day(seed: u64) -> List<Step> {
  var rng = random.new(seed), steps: List<Step> = [:new_bars([2, 1, 1])]
  for _ in 0..40 {
    any_of = List.filled_by(2, _ => u8(rng.below(256)))
    steps.push(match rng.below(10) {
      0..=2 => :record(0, any_of[0], any_of[1], plainly(Outcome.all[rng.below(3)]))
      3..=5 => :move(0, any_of[0], any_of[1])
      6 => :take_back(0, any_of[0], any_of[1])
      else => busy_step(edit rng)
    })
  }

  steps
}

test "the plan keeps the rules as lifters are moved" (seed: u64) {
  set_time_limit(120s)
  check_steps(moving_day(seed))
}

// Bars compete for plates only when there are few, so here both weeks begin in a gym that has at
// most two pairs of each, and gains more.
fn lean_day(seed: u64) -> List<Step> {
  var rng = random.new(seed)
  var steps: List<Step> = [
    :new_bars([2, 1, 1]),
    :new_plates([rng.below(5), rng.below(3), rng.below(5), rng.below(5), rng.below(3)]),
    :record(1, 0, 0, :skipped),
  ]
  for _ in 0..25 {
    any_of = List.filled_by(2, _ => u8(rng.below(256)))
    steps.push(match rng.below(16) {
      0..=3 => :record(0, any_of[0], 0, :made)
      4 | 5 => :record(0, any_of[0], 0, :missed)
      6..=8 => :add_pair(any_of[0])
      9 | 10 => :new_best(any_of[0], 0, any_of[1])
      11 | 12 => :move(0, any_of[0], any_of[1])
      13 => :absent(0, any_of[0])
      14 => :take_back(1, any_of[0], any_of[1])
      else => busy_step(edit rng)
    })
  }

  steps
}

test "the plan keeps the rules when plates are short" (seed: u64) {
  set_time_limit(120s)
  check_steps(lean_day(seed))
}

test "the plan keeps the rules when records are then corrected to misses" (seed: u64) {
  set_time_limit(120s)
  corrections = List.filled_by(6, at => Step.correct(1, u8(at), u8(seed % 8), :missed))
  check_steps(lean_day(seed).first_items(15) + corrections)
}

// The tests below keep old bugs, so they don't use the generators. Each of these helpers checks one
// step in week 1, which it finds by name.
fn Trial.own_bars(edit self, typed: Str) {
  var counts: [Choice; 3] = [0; 3]
  for bar in notation.read_bars(typed) { counts[choice_of(bar, new_bar_weights)] += 1 }
  @check_step(:new_bars(counts))
}

fn Trial.own_plates(edit self, typed: Str) {
  var counts: [Owned; 5] = [0; 5]
  for plate, count in notation.read_plates(typed) {
    counts[choice_of(plate, new_plate_sizes)] = Owned(count)
  }

  @check_step(:new_plates(counts))
}

fn Trial.buy_pair(edit self, plate: Grams) { @check_step(:add_pair(choice_of(plate, plate_sizes))) }

fn Trial.enter_best(edit self, member: Int, best: Grams) {
  choice = choice_of(best, List.filled_by(256, at => best_of(u8(at))))
  @check_step(:new_best(choice_of(member, @model.groups.keys()), 0, choice))
}

fn Trial.report(edit self, member: Int, set: Int, report: Report) {
  plan = @book.plan(week_1)
  bar = plan.find_where(station => station.has_turn_for(member)) else panic("she has no turn")
  @check_step(:record(0, u8(bar), choice_of((member, set), names_of(plan[bar])), report))
}

// Corrects that set's record, or with no report takes it back.
fn Trial.undo(edit self, member: Int, set: Int, report: Report? = none) {
  session = choice_of(week_1, @model.begun.keys())
  for bar, station in @book.plan(week_1) {
    at = station.done.find_where(
      made => (made.turn.set.member, made.turn.set.number) == (member, set)
    ) else continue
    if report is some(now) { return @check_step(:correct(session, u8(bar), u8(at), now)) }
    return @check_step(:take_back(session, u8(bar), u8(at)))
  }

  panic("that set has no record")
}

fn Trial.send_home(edit self, member: Int) {
  @check_step(:absent(0, choice_of(member, @model.groups.keys())))
}

// A session's bar is given by its position, so `:bar(0)` is bar 1.
fn Trial.send_to(edit self, member: Int, destination: Destination) {
  choice = choice_of(destination, @book.destinations(week_1, member))
  @check_step(:move(0, choice_of(member, @model.groups.keys()), choice))
}

fn choice_of<T: Equal>(wanted: T, all: [T]) -> u8 {
  u8(all.find(wanted) else panic("that isn't on offer"))
}

fn Trial.loads_of(self, name: Str) -> List<Text> {
  read_plan(@book, week_1, "load: each_end", to_come_for: name)
}

// How many times each bar has been stripped.
fn Trial.strips(self) -> List<Int> { @book.plan(week_1).map(station => station.strips.size) }

test "a bar that gains plates after an absence keeps its order" {
  var trial = Trial {}
  trial.own_bars("20, 20, 15, 10")
  trial.send_home(lama)
  trial.report(noura, 1, :missed)
  trial.report(sara, 1, :made)
  trial.report(reem, 1, :missed)
  trial.send_to(sara, :bar(0))
  trial.enter_best(noura, 13_000)
  trial.undo(lama, 1)
  trial.own_plates("15x4, 5x4, 2.5x2, 1.25x7")
  trial.report(lama, 1, :missed)
  expect read_plan(trial.book, week_1, "load", bar: 1)[2..] == ["no bar", "35", "72.5"]

  // Bar 1 is reloaded with a pair of 5s from bar 2, for Sara. Noura, with no bar, is still first.
  trial.send_home(reem)
  expect read_plan(trial.book, week_1, "load", bar: 1)[3..] == ["no bar", "75"]
}

test "a bar isn't stripped for a lifter who ends up with better plates" {
  var trial = Trial {}
  trial.own_bars("20, 20, 15, 10")
  trial.report(reem, 1, :missed)
  trial.send_to(sara, :idle(15_000))
  trial.report(sara, 1, :missed)
  trial.send_to(noura, :bar(2))
  trial.report(lama, 2, :made)
  trial.undo(sara, 1)
  trial.report(lama, 1, :made)
  expect trial.loads_of("Sara") == List.filled(2, "70: 10, 10, 5, 2.5")

  // Sara could use plates from bar 1, but the 20s that Lama has finished with do better.
  trial.send_to(noura, :idle(10_000))
  expect trial.loads_of("Sara") == List.filled(2, "75: 20, 10") and trial.strips() == [0, 1, 0, 0]
}

test "a bar isn't stripped for a lifter who can use what another strip frees" {
  var trial = Trial {}
  trial.own_bars("20, 20, 15, 15")
  trial.report(reem, 2, :skipped)
  for member in [lama, reem] { trial.send_to(member, :idle(15_000)) }
  trial.send_to(lama, :bar(0))
  trial.undo(reem, 2, :counted(6))
  trial.send_to(sara, :bar(2))
  trial.send_to(lama, :bar(3))
  trial.report(sara, 2, :made)
  trial.report(lama, 2, :missed)
  trial.send_to(reem, :bar(0))
  trial.report(sara, 1, :missed)
  expect trial.strips() == [1, 0, 0, 0] and trial.loads_of("Lama") == ["60: 20, 2.5"]

  // Bar 3 has to be stripped for Reem. That frees its 10s, so Lama can leave the 20s on bar 4.
  trial.send_to(lama, :bar(1))
  expect trial.strips() == [1, 0, 1, 0] and trial.loads_of("Lama") == ["60: 10, 10"]
}

test "a bar isn't stripped for one trade when the next has no use for its plates" {
  var trial = Trial {}
  trial.own_bars("20, 20, 15, 10")
  trial.own_plates("20x1, 15x2, 2.5x1")
  trial.report(noura, 1, :made)
  trial.report(lama, 1, :missed)
  trial.buy_pair(20_000)
  trial.enter_best(noura, 120_500)
  trial.report(reem, 1, :made)
  trial.buy_pair(10_000)
  trial.report(noura, 2, :made)
  trial.buy_pair(1250)
  trial.send_to(lama, :idle(15_000))
  trial.report(reem, 2, :made)
  expect trial.strips() == [0, 1, 0] and trial.loads_of("Sara") == List.filled(2, "60: 20")

  // One trade strips bar 1 for its 1.25s. The next gives Sara the 15s and 10s, which don't need
  // them.
  trial.report(sara, 1, :missed)
  expect trial.strips() == [0, 2, 0] and trial.loads_of("Sara") == ["70: 15, 10"]
}

test "a removed member's turns don't tie up plates after a move" {
  check_steps([
    :record(0, 0, 5, :missed),
    :move(0, 22, 0),
    :add_pair(15),
    :new_bars([1, 0, 2]),
    :remove_member(18),
    :move(0, 0, 1),
  ])
}

test "turns that wait for a new best are still in their rounds after a move" {
  draft = Draft {
    group: 0,
    lift: 0,
    week: 0,
    day: 0,
    bars: 0,
    shares: [1, 1],
    are_open: [false, false],
  }

  check_steps([
    :save_session(none, draft),
    :absent(1, 0),
    :slip_in_older_book(2),
    :move(4, 5, 0),
    :new_best(158, 0, 0),
    :new_bars([0, 0, 0]),
  ])
}
