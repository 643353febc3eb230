// Moving a lifter to another bar, in a session that has begun.
import ./changes { at_every_bar, is_reloaded }
import ./floor
import ./loads { keeps_loads }
import ./plates
import ./station { Record, Station, WorkSet, copies, is_named }
import ./stripping
import ./units { Grams }

// The session's bar at this position, or one of this weight that the session isn't using.
pub type Destination = bar(Size) | idle(Grams)

// The session's other bars in their order, and then the gym's idle ones, heaviest first.
pub fn destinations(stations: [Station], member: Int, bars: [Grams]) -> List<Destination> {
  var all = List<Destination>()
  for at, station in stations {
    if not station.is_gone and not station.has_turn_for(member) { all.push(:bar(at)) }
  }

  in_use = stations.filter(station => not station.is_gone).map(station => station.bar)
  for bar in plates.heaviest_first(plates.without(bars, in_use)) { all.push_unique(:idle(bar)) }
  all
}

// The bar lists her as moved to it just if it's hers, and lists the others as it did.
pub spec fn is_remembered(now: Station, before: Station, member: Int, is_hers: Bool) -> Bool {
  every lifter: Int {
    now.moved_here.has(lifter)
      == if lifter == member { is_hers } else { before.moved_here.has(lifter) }
  }
}

// Puts all her sets to come on the bar at `to`. It's loaded here, and not left to `floor.resume`,
// so that it has first pick of the plates that her old bar gives up.
pub fn move_sets(edit stations: List<Station>, member: Int, to: Size, stock: [Grams]) {
  require to < stations.size
  claim stations.size == (old stations).size
  claim every at, was in old stations {
    stations[at].done == was.done
      and stations[at].bar == was.bar
      and is_remembered(stations[at], was, member, at == to)
  }

  claim every at, was in old stations {
    every lifter: Int, number: Int {
      stations[at].waiting(lifter, number)
        == if lifter != member {
          was.waiting(lifter, number)
        } else if at == to {
          (old stations).sum(station => station.waiting(lifter, number))
        } else {
          0
        }
    }
  }

  // No plate is counted twice, and everyone else's bar can still give her the load that she had.
  claim if floor.is_within(old stations, stock) { floor.is_within(stations, stock) }
  claim every at, was in old stations { keeps_loads(stations[at], was, apart_from: member) }

  from = stations.find_where(station => station.has_turn_for(member))
  var hers = List<WorkSet>()
  for at in 0..stations.size {
    invariant if floor.is_within(old stations, stock) { floor.is_within(stations, stock) }
    invariant every earlier, was in (old stations)[..at] {
      keeps_loads(stations[earlier], was, apart_from: member)
    }

    invariant stations.size == (old stations).size
    invariant every later in at..stations.size { stations[later] == (old stations)[later] }
    invariant every earlier, was in (old stations)[..at] {
      stations[earlier].done == was.done
        and stations[earlier].bar == was.bar
        and is_remembered(stations[earlier], was, member, false)
    }

    invariant every earlier, was in (old stations)[..at] {
      every lifter: Int, number: Int {
        stations[earlier].waiting(lifter, number)
          == if lifter == member { 0 } else { was.waiting(lifter, number) }
      }
    }

    invariant every lifter: Int, number: Int {
      copies(hers, lifter, number)
        == if lifter == member {
          (old stations)[..at].sum(station => station.waiting(lifter, number))
        } else {
          0
        }
    }

    hers.append(stations[at].see_off(member))
  }

  sets = stations[to].sets_to_come() + hers
  if from is some(bar) { reorder_old_bar(edit stations, bar, to, sets, stock) }
  _ = stripping.free_plates_for(edit stations, to, sets, stock)
  spare = floor.spare_plates(stations, stock)
  stations[to].take_in(member, hers, spare)
}

// She may have been someone's rest. But the new order may use plates just because they're on the
// bar, so if the sets at `to` would be the worse for that, they have their pick first.
fn reorder_old_bar(
  edit stations: List<Station>,
  from: Size,
  to: Size,
  sets: [WorkSet],
  stock: [Grams],
) {
  claim if floor.is_within(old stations, stock) { floor.is_within(stations, stock) }
  claim at_every_bar(stations, old stations, is_reloaded)

  var reordered = copy stations
  reordered[from].reload_from_own_kit()
  if stripping.best_reach(reordered, to, sets, stock)
      >= stripping.best_reach(stations, to, sets, stock) {
    stations = reordered
    return
  }

  _ = stripping.free_plates_for(edit stations, to, sets, stock)
  stations[from].reload_from_own_kit()
}

// The set that was recorded at `bar` has its turn where its lifter was last moved to, or else
// there. No other set gains or loses one, and every move is still remembered.
pub spec fn has_turn_again(now: [Station], before: [Station], bar: Int, set: WorkSet) -> Bool {
  hers = before.find_where(station => station.moved_here.has(set.member)) else bar
  now.size == before.size and every at, station in now {
    station.moved_here == before[at].moved_here and every member: Int, number: Int {
      station.waiting(member, number)
        == before[at].waiting(member, number) + Int(at == hers and is_named(set, member, number))
    }
  }
}

// Undoes a record at `bar`. Its set gets its turn at the bar where its lifter is now.
pub fn take_back(edit stations: List<Station>, bar: Size, record: Size) -> Record {
  require bar < stations.size, record < stations[bar].done.size
  claim result == (old stations)[bar].done[record]
  claim has_turn_again(stations, old stations, bar, result.turn.set)
  claim every at, was in old stations {
    stations[at].done
      == if at == bar { was.done[..record] + was.done[record + 1..] } else { was.done }
  }

  member = stations[bar].done[record].turn.set.member
  now = stations.find_where(station => station.moved_here.has(member)) else bar
  taken = stations[bar].remove_record(record)
  stations[now].put_back(taken.turn)
  if now != bar { stations[bar].free_unneeded_plates() }
  taken
}
