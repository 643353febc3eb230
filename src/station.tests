fn set_of(member: Int, number: Int, target: Int) -> WorkSet {
  WorkSet { member, number, reps: 5, share_of_best: 750, target }
}

fn loaded(sets: [WorkSet]) -> Station {
  var station = Station { bar: 15_000 }
  station.reload(sets, [2500, 5000, 10_000, 20_000])
  station
}

test "each set is rounded down, and the kit has just the plates that are used" {
  station = loaded([set_of(1, 1, 44_000), set_of(1, 2, 46_000)])
  expect station.queue.map(turn => turn.weight()) == [40_000, 45_000]
  expect station.kit == [10_000, 5000, 2500]
}

test "a target below the bar gets no bar, and one equal to it gets no plates" {
  station = loaded([set_of(1, 1, 14_999), set_of(1, 2, 15_000)])
  expect station.queue.map(turn => turn.weight()) == [none, 15_000]
}

test "a skipped set leaves the bar as it was" {
  var station = loaded([set_of(1, 1, 35_000), set_of(1, 2, 55_000)])
  station.record(0, :made)
  station.record(0, :skipped)
  expect station.on_bar() == [10_000] and station.queue.is_empty()
}

test "a new queue doesn't begin with whoever has just lifted" {
  var station = loaded([set_of(1, 1, 35_000)])
  station.record(0, each(Report.made, Report.missed, Report.counted(0)))
  station.reload([set_of(1, 2, 35_000), set_of(2, 2, 55_000)], [20_000, 10_000])
  expect station.queue.map(turn => turn.set.member) == [2, 1]
}

test "a new queue builds on what's left on the bar" {
  var station = loaded([set_of(1, 1, 35_000)])
  station.record(0, :made)
  station.reload([set_of(1, 2, 45_000)], [15_000, 10_000, 5000])
  expect station.queue[0].stack is some(stack) and stack == [10_000, 5000]
}

test "taking back the last record puts everything as it was" {
  before = loaded([set_of(1, 1, 35_000), set_of(2, 1, 55_000), set_of(1, 2, 40_000)])
  var station = copy before
  station.record(0, each(Report.made, Report.missed, Report.skipped, Report.counted(8)))
  station.put_back(station.done.remove(0).turn)
  expect station == before
}

test "a bar that has just been loaded is ready, though its turns are in another order" {
  sets = [set_of(1, 1, 35_000), set_of(1, 2, 35_000), set_of(2, 1, 55_000), set_of(2, 2, 55_000)]
  expect loaded(sets).queue.map(turn => turn.set) != sets
  expect loaded(sets).is_loaded_for(sets, []) and not loaded(sets).is_loaded_for(sets[1..], [])
}

test "a stripped bar is empty until its next set, whichever record is taken back" {
  var station = loaded([set_of(1, 1, 35_000), set_of(1, 2, 55_000), set_of(1, 3, 25_000)])
  for _ in 0..2 { station.record(0, :made) }
  station.strip()
  expect station.on_bar() == [] and station.kit == [5000]
  station.record(0, :made)
  expect station.on_bar() == [5000]
  _ = station.remove_record(each(0, 1))
  expect station.on_bar() == [5000]
  _ = station.remove_record(1)
  expect station.on_bar() == []
}
