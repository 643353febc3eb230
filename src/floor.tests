const stock: Pile = [20_000, 10_000, 10_000, 5000, 5000, 2500, 2500, 1250]

// Each lifter has two sets, at this many kilograms.
fn sets_at(targets: [Int]) -> List<WorkSet> {
  var sets = List<WorkSet>()
  for member, target in targets {
    for number in 1..=2 {
      sets.push(WorkSet { member, number, reps: 5, share_of_best: 750, target: target * 1000 })
    }
  }

  sets
}

fn weights_to_come(station: Station) -> List<Int> {
  station.queue.filter_map(turn => turn.weight()).sorted()
}

// The light bar has had its first set.
fn under_way() -> List<Station> {
  var stations = start(sets_at([30, 40, 60, 70]), [20_000, 20_000], 2, stock)
  stations[0].record(0, :made)
  stations
}

test "two bars share the plates, and everyone gets her target" {
  [light, heavy] =
    start(sets_at([30, 60, 40, 70]), [20_000, 20_000], 2, stock) else panic("two bars")
  expect weights_to_come(light) == [30_000, 30_000, 40_000, 40_000]
  expect weights_to_come(heavy) == [60_000, 60_000, 70_000, 70_000]
}

test "a session whose targets haven't changed isn't shuffled" {
  expect resume(under_way(), sets_at([30, 40, 60, 70]), stock) == under_way()
}

test "a new target changes only that bar, which may take a spare pair" {
  stations = resume(under_way(), sets_at([30, 40, 60, 63]), stock)
  expect stations[0] == under_way()[0]
  expect weights_to_come(stations[1]) == [60_000, 60_000, 62_500, 62_500]
}

test "if the gym loses plates, what's left is divided again" {
  var begun = start(sets_at([30, 40, 60, 70]), [20_000, 20_000], 2, stock)
  begun[0].record(0, :skipped)
  stations = resume(begun, sets_at([30, 40, 60, 70]), [10_000, 5000])
  expect stations.map(station => station.kit) == [[5000], [10_000]]
  expect stations[0].done == begun[0].done
}

test "a pair that's on a bar stays with it, even if another has more need of it" {
  stations = resume(under_way(), sets_at([30, 40, 60, 70]), [10_000, 5000])
  expect under_way()[0].on_bar() == [10_000]
  expect stations.map(station => station.kit) == [[10_000], [5000]]
  expect stations[0].done == under_way()[0].done
}

test "a saved turn that's too heavy, or not in the kit, is planned again" {
  var damaged = under_way()
  damaged[1].queue[0].stack = each(Pile.filled(1, 50_000), Pile.filled(2, 1250))
  stations = resume(damaged, sets_at([30, 40, 60, 70]), stock)
  expect weights_to_come(stations[1]) == [60_000, 60_000, 70_000, 70_000]
}

test "if two bars hold the only pair, one keeps it and the other takes it off" {
  var stations = start(sets_at([40, 40]), [20_000, 20_000], 2, [10_000, 10_000])
  for edit station in stations { station.record(0, :made) }
  expect resume(stations, sets_at([40, 40]), [10_000]).map(station => weights_to_come(station))
    == [[40_000], [20_000]]
}

test "once a bar has taken a disputed pair off, it isn't told to add it again" {
  var sets = sets_at([40, 40])
  sets[1].target = 20_000
  sets.push(WorkSet { ..sets[0], number: 3 })
  var stations = start(sets, [20_000, 20_000], 2, [10_000, 10_000])
  for edit station in stations { station.record(0, :made) }
  stations = resume(stations, sets, [10_000])
  expect weights_to_come(stations[0]) == [20_000, 40_000]
  stations[0].record(0, :made)
  stations = resume(stations, sets, [10_000])
  expect weights_to_come(stations[0]) == [20_000] and stations[1].on_bar() == [10_000]
}

test "added plates go where they complete what a bar already has" {
  sets = sets_at([40, 65])
  stations =
    resume(start(sets, [20_000, 20_000], 2, [20_000, 5000]), sets, [20_000, 5000, 5000, 2500])
  expect stations.map(station => weights_to_come(station)) == [[40_000, 40_000], [65_000, 65_000]]
}

test "the only bar to change has its pick of the spare plates" {
  begun = start(sets_at([60, 60]), [20_000, 20_000], 2, [20_000, 20_000])
  stations = resume(begun, sets_at([80, 60]), [20_000, 20_000, 10_000, 5000, 5000, 5000])
  expect stations.map(station => station.kit) == [[20_000, 10_000], [20_000]]
}
