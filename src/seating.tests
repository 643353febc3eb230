// Each lifter has one set, at this many kilograms. Returns each team's bar and targets.
fn seated(targets: [Int], bars: [Int], bar_count: Int) -> List<(Int, List<Int>)> {
  sets = List.filled_by(targets.size, at => WorkSet {
    member: at,
    number: 1,
    reps: 5,
    share_of_best: 750,
    target: targets[at] * 1000,
  })

  teams(sets, bars.map(bar => Grams(bar * 1000)), bar_count)
    .map(team => (team.bar / 1000, team.sets.map(set => set.target / 1000)))
}

test "lifters of like strength share a bar, and the strongest get the heaviest" {
  expect seated([80, 30, 75, 35], [10, 20, 15], 2) == [(15, [30, 35]), (20, [75, 80])]
}

test "a beginner gets a bar that she can lift" {
  expect seated([12, 30, 75, 80], [10, 20, 15], 2) == [(10, [12, 30]), (20, [75, 80])]
}

test "teams are uneven if that's what it takes" {
  expect seated([12, 13, 14, 80], [10, 20], 2) == [(10, [12, 13, 14]), (20, [80])]
  expect seated([8, 8], [10, 20], 2) == [(10, [8, 8])]
}

test "no more bars are used than there are bars or lifters" {
  expect seated([30, 40], [20], 5) == [(20, [30, 40])]
  expect seated([30], [20, 20], 2) == [(20, [30])]
  expect seated([30], [], 2) == [] and seated([], [20], 2) == []
}

type Kilos = Int where 5 <= it <= 30
type Bars = List<Kilos> where it.size >= 1

test "everyone is seated, on a bar that she can lift if the gym has one" (
  targets: List<Kilos>,
  bars: Bars,
  count: Kilos,
) {
  var unused = bars.map(bar => Int(bar)), seen = List<Int>()
  for (bar, lifted) in seated(targets.map(target => Int(target)), unused, count - 4) {
    _ = unused.remove(unused.find(bar) else panic("the gym doesn't own that bar"))
    expect lifted.all(target => bar <= target or bars.all(other => other > target))
    seen.append(lifted)
  }

  expect seen.sorted() == targets.map(target => Int(target)).sorted()
}
