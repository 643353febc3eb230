// The plan for all of a session's bars together.
import ./plates { Pile, is_part_of }
import ./seating
import ./sharing { Demand }
import ./station { Station, WorkSet, serves }
import ./units { Grams }

pub spec fn kits_fit(stations: [Station], stock: [Grams]) -> Bool {
  every plate: Grams {
    stations.sum(station => station.kit.count_of(plate)) <= stock.count_of(plate)
  }
}

pub proof fn stacks_within_kits(stacks: [Pile], stations: [Station], plate: Grams) {
  require stacks.size == stations.size
  require every at, stack in stacks { stack.count_of(plate) <= stations[at].kit.count_of(plate) }
  claim stacks.sum(stack => stack.count_of(plate))
    <= stations.sum(station => station.kit.count_of(plate))

  last = stacks.size - 1
  if last >= 0 { stacks_within_kits(stacks[..last], stations[..last], plate) }
}

// Plans a session that hasn't begun.
pub fn start(sets: [WorkSet], bars: [Grams], bar_count: Int, stock: [Grams]) -> List<Station> {
  claim kits_fit(result, stock)
  claim every station in result { serves(station, sets) and station.done.is_empty() }

  teams = seating.teams(sets, bars, bar_count)
  divide_and_load(teams.map(team => Station { bar: team.bar }), teams.map(team => team.sets), stock)
}

// Brings a session that has begun up to date with the targets in `sets`, and with the stock.
// Lifters stay at their bars, and a bar whose turns are still right is left exactly as it was.
pub fn resume(begun: [Station], sets: [WorkSet], stock: [Grams]) -> List<Station> {
  claim kits_fit(result, stock)
  claim every station in result { serves(station, sets) }
  claim same_records(result, begun)

  wanted = begun.map(station => still_to_lift(station, sets))
  if not plates.can_build(all_kits(begun), stock) { return divide_and_load(begun, wanted, stock) }

  var stations = copy begun
  for at in 0..stations.size {
    if stations[at].is_loaded_for(wanted[at]) { continue }
    spare = plates.without(stock, all_kits(stations))
    stations[at].load(wanted[at], stations[at].kit + spare)
  }

  stations
}

pub spec fn same_records(now: [Station], before: [Station]) -> Bool {
  now.size == before.size and every at, station in now {
    station.done == before[at].done and station.bar == before[at].bar
  }
}

// The sets of the station's queue as they now stand. Those of a member who has left are gone.
fn still_to_lift(station: Station, sets: [WorkSet]) -> List<WorkSet> {
  claim every set in result { sets.has(set) }

  station.queue.filter_map(
    turn => sets.first_where(set => set.member == turn.set.member and set.number == turn.set.number)
  )
}

fn all_kits(stations: [Station]) -> Pile {
  claim every plate: Grams {
    result.count_of(plate) == stations.sum(station => station.kit.count_of(plate))
  }

  var all = Pile()
  for station in stations { all.extend(station.kit) }
  all
}

fn divide_and_load(before: [Station], wanted: [List<WorkSet>], stock: [Grams]) -> List<Station> {
  require wanted.size == before.size
  claim kits_fit(result, stock)
  claim same_records(result, before)
  claim every at, station in result { serves(station, wanted[at]) }

  demands = List.filled_by(before.size, at => Demand {
    bar: before[at].bar,
    targets: wanted[at].map(set => set.target),
  })

  var stations = List<Station>()
  for at, pile in sharing.divide(stock, demands) {
    var station = Station { ..before[at], kit: [] }
    station.load(wanted[at], pile)
    stations.push(station)
  }

  stations
}
