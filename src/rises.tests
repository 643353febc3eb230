import ./station { Report, Turn, WorkSet }

// A set of five, with this plate on each end of a 20 kg bar.
fn lifted(is_open: Bool, plate: Grams?, report: Report) -> Record {
  set = WorkSet { member: 1, number: 1, reps: 5, is_open, share_of_best: 850, target: max_grams }
  Turn { set, bar: 20_000, stack: if plate is some(grams) { [grams] } else { none } }.recorded_as(
    report
  )
}

fn open_set(plate: Grams?, reps: station.Reps) -> Record { lifted(true, plate, :counted(reps)) }

test "an open set has to beat its reps by the extra reps" {
  expect earned([open_set(18_750, 7)], 1, Rule {}) == :rise(25, 70_916)
  expect earned([open_set(18_750, 6)], 1, Rule {}) is none
  expect earned([open_set(18_750, 5)], 1, Rule { extra_reps: 0 }) == :rise(25, 67_083)
  expect earned([open_set(18_750, 9)], 1, Rule { rise: 0 }) is none
  expect earned([lifted(false, 18_750, :counted(9))], 1, Rule { extra_reps: 0 }) is none
}

test "all her sets have to be made" {
  other = lifted(false, 10_000, each(Report.missed, Report.skipped, Report.counted(4)))
  expect earned([open_set(18_750, 9), other], 2, Rule {}) is none
  expect earned([open_set(18_750, 9)], 2, Rule {}) is none
}

test "the estimate is the highest of her open sets, even one that didn't earn the rise" {
  records = [open_set(5000, 12), open_set(20_000, 5), lifted(false, 40_000, :counted(9))]
  expect earned(records, 3, Rule {}) == :rise(25, 70_000)
}

test "an estimate stops at 1000 kg, and a set with no bar has none" {
  expect earned([open_set(20_000, 999)], 1, Rule {}) == :rise(25, 1_000_000)
  expect earned([open_set(none, 9)], 1, Rule {}) == :rise(25, none)
}
