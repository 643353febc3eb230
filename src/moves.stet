// What happens at a session's bars when a lifter is absent or moved, or one of her sets is taken
// back.
//
// An absence and a move go the same way. She leaves her bar, the turns that remain are put in
// order, and the plates that she has left are handed on.
import ./changes { at_every_bar, has_same_work, is_reloaded }
import ./floor
import ./loads { keeps_loads }
import ./plates
import ./station { Record, Station, WorkSet, copies, is_named }
import ./stripping
import ./units { Grams }

// The session's bar at this position, or one of this weight that the session isn't using.
pub type Destination = bar(Size) | idle(Grams)

// An idle bar takes the next position in the plan.
pub fn Destination.position(self, planned: [Station]) -> Size {
  match self {
    :bar(at) => at
    :idle(_) => planned.size
  }
}

// The session's other bars in their order, and then the gym's idle ones, heaviest first.
pub fn destinations(stations: [Station], member: Int, bars: [Grams]) -> List<Destination> {
  var all = List<Destination>()
  for at, station in stations {
    if not station.is_gone and not station.has_turn_for(member) { all.push(:bar(at)) }
  }

  in_use = stations.filter(station => not station.is_gone).map(station => station.bar)
  for bar in plates.heaviest_first(plates.without(bars, in_use)) { all.push_unique(:idle(bar)) }
  all
}

// The bar lists her as moved to it just if it's hers, and lists the others as it did.
pub spec fn is_remembered(now: Station, before: Station, member: Int, is_hers: Bool) -> Bool {
  every lifter: Int {
    now.moved_here.has(lifter)
      == if lifter == member { is_hers } else { before.moved_here.has(lifter) }
  }
}

// All her sets to come are at the bar `to`, and everyone else's are where they were.
pub spec fn has_her_turns_at(now: [Station], before: [Station], member: Int, to: Int) -> Bool {
  before.size <= now.size and 0 <= to < now.size and every at, station in now {
    every lifter: Int, number: Int {
      station.waiting(lifter, number)
        == if lifter == member {
          if at == to { before.sum(was => was.waiting(lifter, number)) } else { 0 }
        } else {
          if at < before.size { before[at].waiting(lifter, number) } else { 0 }
        }
    }
  }
}

// The plan once her sets to come at `bar` are skipped.
pub fn after_absence(planned: [Station], bar: Size, member: Int, stock: [Grams]) -> List<Station> {
  require bar < planned.size
  proved require floor.is_within(planned, stock)
  claim floor.is_within(result, stock) and at_every_bar(result, planned, has_same_work)
  claim every at, was in planned { keeps_loads(result[at], was, apart_from: member) }
  claim every at, was in planned {
    result[at].done == if at == bar { was.done + was.skips_for(member) } else { was.done }
  }

  var stations = copy planned
  stations[bar].skip_sets_of(member)

  // Her bar may be reloaded with plates from another, but only a rest is a reason for a new order.
  rested = stations[bar].queue
  stripping.hand_on_left_plates(edit stations, planned, stock)
  stations[bar].restore_order(rested)
  stations
}

// The plan once her sets to come are at `destination`.
pub fn after_move(
  planned: [Station],
  member: Int,
  destination: Destination,
  stock: [Grams],
) -> List<Station> {
  proved require floor.is_within(planned, stock)
  claim floor.is_within(result, stock)
  claim has_her_turns_at(result, planned, member, destination.position(planned))
  claim match destination {
    :bar(_) => result.size == planned.size
    :idle(bar) => result.size == planned.size + 1
      and result[planned.size].bar == bar
      and result[planned.size].done.is_empty()
      and is_remembered(result[planned.size], Station { bar }, member, true)
  }

  claim every at, was in planned {
    result[at].done == was.done
      and result[at].bar == was.bar
      and is_remembered(result[at], was, member, at == destination.position(planned))
      and keeps_loads(result[at], was, apart_from: member)
  }

  var stations = copy planned
  if destination is :idle(bar) { stations.push(Station { bar }) }
  before = stations
  prove every number: Int {
    before.sum(station => station.waiting(member, number))
      == planned.sum(station => station.waiting(member, number))
  }

  move_sets(edit stations, member, destination.position(planned), stock)
  prove has_her_turns_at(stations, planned, member, destination.position(planned))
  stripping.hand_on_left_plates(edit stations, before, stock)
  stations
}

// Puts all her sets to come on the bar at `to`. It's loaded here, and not left to `floor.resume`,
// so that it has first pick of the plates that her old bar gives up.
fn move_sets(edit stations: List<Station>, member: Int, to: Size, stock: [Grams]) {
  require to < stations.size
  claim stations.size == (old stations).size
  claim every at, was in old stations {
    stations[at].done == was.done
      and stations[at].bar == was.bar
      and is_remembered(stations[at], was, member, at == to)
  }

  claim has_her_turns_at(stations, old stations, member, to)

  // No plate is counted twice, and everyone else's bar can still give her the load that she had.
  claim if floor.is_within(old stations, stock) { floor.is_within(stations, stock) }
  claim every at, was in old stations { keeps_loads(stations[at], was, apart_from: member) }

  from = stations.find_where(station => station.has_turn_for(member))
  var hers = List<WorkSet>()
  for at in 0..stations.size {
    invariant if floor.is_within(old stations, stock) { floor.is_within(stations, stock) }
    invariant every earlier, was in (old stations)[..at] {
      keeps_loads(stations[earlier], was, apart_from: member)
    }

    invariant stations.size == (old stations).size
    invariant every later in at..stations.size { stations[later] == (old stations)[later] }
    invariant every earlier, was in (old stations)[..at] {
      stations[earlier].done == was.done
        and stations[earlier].bar == was.bar
        and is_remembered(stations[earlier], was, member, false)
    }

    invariant every earlier, was in (old stations)[..at] {
      every lifter: Int, number: Int {
        stations[earlier].waiting(lifter, number)
          == if lifter == member { 0 } else { was.waiting(lifter, number) }
      }
    }

    invariant every lifter: Int, number: Int {
      copies(hers, lifter, number)
        == if lifter == member {
          (old stations)[..at].sum(station => station.waiting(lifter, number))
        } else {
          0
        }
    }

    hers.append(stations[at].see_off(member))
  }

  sets = stations[to].sets_to_come() + hers
  if from is some(bar) { reorder_old_bar(edit stations, bar, to, sets, stock) }
  _ = stripping.free_plates_for(edit stations, to, sets, stock)
  spare = floor.spare_plates(stations, stock)
  stations[to].take_in(member, hers, spare)
}

// She may have been someone's rest. But the new order may use plates just because they're on the
// bar, so if the sets at `to` would be the worse for that, they have their pick first.
fn reorder_old_bar(
  edit stations: List<Station>,
  from: Size,
  to: Size,
  sets: [WorkSet],
  stock: [Grams],
) {
  claim if floor.is_within(old stations, stock) { floor.is_within(stations, stock) }
  claim at_every_bar(stations, old stations, is_reloaded)

  var reordered = copy stations
  reordered[from].reload_from_own_kit()
  if stripping.best_reach(reordered, to, sets, stock)
      >= stripping.best_reach(stations, to, sets, stock) {
    stations = reordered
    return
  }

  _ = stripping.free_plates_for(edit stations, to, sets, stock)
  stations[from].reload_from_own_kit()
}

// The set that was recorded at `bar` has its turn where its lifter was last moved to, or else
// there. No other set gains or loses one, and every move is still remembered.
pub spec fn has_turn_again(now: [Station], before: [Station], bar: Int, set: WorkSet) -> Bool {
  hers = before.find_where(station => station.moved_here.has(set.member)) else bar
  now.size == before.size and every at, station in now {
    station.moved_here == before[at].moved_here and every member: Int, number: Int {
      station.waiting(member, number)
        == before[at].waiting(member, number) + Int(at == hers and is_named(set, member, number))
    }
  }
}

// Undoes a record at `bar`. Its set gets its turn at the bar where its lifter is now.
pub fn take_back(edit stations: List<Station>, bar: Size, record: Size) -> Record {
  require bar < stations.size, record < stations[bar].done.size
  claim result == (old stations)[bar].done[record]
  claim has_turn_again(stations, old stations, bar, result.turn.set)
  claim every at, was in old stations {
    stations[at].done
      == if at == bar { was.done[..record] + was.done[record + 1..] } else { was.done }
  }

  member = stations[bar].done[record].turn.set.member
  now = stations.find_where(station => station.moved_here.has(member)) else bar
  taken = stations[bar].remove_record(record)
  stations[now].put_back(taken.turn)
  if now != bar { stations[bar].free_unneeded_plates() }
  taken
}
