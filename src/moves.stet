// Moving a lifter to another bar, in a session that has begun.
import ./floor
import ./plates
import ./station { Record, Station, WorkSet }
import ./units { Grams }

// The session's bar at this position, or one of this weight that the session isn't using.
pub type Destination = bar(Size) | idle(Grams)

// The session's other bars in their order, and then the gym's idle ones, heaviest first.
pub fn destinations(stations: [Station], member: Int, bars: [Grams]) -> List<Destination> {
  var all = List<Destination>()
  for at, station in stations {
    if not station.is_gone and not station.has_turn_for(member) { all.push(:bar(at)) }
  }

  in_use = stations.filter(station => not station.is_gone).map(station => station.bar)
  for bar in plates.heaviest_first(plates.without(bars, in_use)) { all.push_unique(:idle(bar)) }
  all
}

// Puts all her sets to come on the bar at `to`. It's loaded here, and not left to `floor.resume`,
// so that it has first pick of the plates that her old bar gives up.
pub fn move_sets(edit stations: List<Station>, member: Int, to: Size, stock: [Grams]) {
  require to < stations.size

  var hers = List<WorkSet>()
  for at in 0..stations.size { hers.append(stations[at].see_off(member)) }
  spare = floor.spare_plates(stations, stock)
  stations[to].take_in(member, hers, spare)
}

// Undoes a record at `bar`. Its set gets its turn at the bar where its lifter is now.
pub fn take_back(edit stations: List<Station>, bar: Size, record: Size) -> Record {
  require bar < stations.size, record < stations[bar].done.size

  taken = stations[bar].done.remove(record)
  now = stations.find_where(station => station.moved_here.has(taken.turn.set.member)) else bar
  stations[now].put_back(taken.turn)
  if now != bar { stations[bar].free_unneeded_plates() }
  taken
}
