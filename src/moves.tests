import ./plates { Pile }
import ./station { Turn }

fn turn_of(member: Int, target: Int, stack: Pile) -> Turn {
  set = WorkSet { member, number: 2, reps: 5, share_of_best: 750, target }
  Turn { set, bar: 20_000, stack }
}

// The bar holds both pairs of 1.25s, though the lifter who stays was to have the 2.5s.
test "her old bar goes on with the plates that are on it, unless she needs those very ones" {
  (target, hers, stays) = each(
    (22_500, Pile.filled(1, 1250), Pile.filled(1, 2500)),
    (25_000, Pile.filled(1, 2500), Pile.filled(2, 1250)),
  )
  left = Station {
    bar: 20_000,
    kit: [2500, 1250, 1250],
    done: [turn_of(3, 25_000, [1250, 1250]).recorded_as(:made)],
    queue: [turn_of(1, target, hers), turn_of(2, 25_000, [2500])],
  }

  var stations: List<Station> = [left, Station { bar: 20_000 }]
  move_sets(edit stations, 1, 1, left.kit)
  expect stations[0].queue[0].stack == stays and stations[1].queue[0].stack == hers
  expect stations[0].strips.is_empty() == stays.has(1250)
}

test "of two bars that hold the only pairs, the one that she left is stripped, unless it needs one" {
  staying = each(List<Turn>(), [turn_of(2, 30_000, [5000])])
  held = Station { bar: 20_000, done: [turn_of(3, 35_000, [5000, 2500]).recorded_as(:made)] }
  left = Station { ..held, kit: [5000, 2500], queue: [turn_of(1, 35_000, [5000, 2500])] + staying }
  var stations: List<Station> = [left, held]
  move_sets(edit stations, 1, 1, left.kit)
  stripping.hand_on_left_plates(edit stations, [left, held], left.kit)
  expect stations[0].strips.is_empty() != staying.is_empty()
  expect stations[1].queue[0].weight() == if staying.is_empty() { 35_000 } else { 20_000 }
}
