type Quarters = Int where 1 <= it <= 40
type SmallPile = List<Quarters> where it.size <= 9

fn ways_to_make(pile: [Grams], limit: Int) -> List<Pile> {
  closest(stacks_up_to(pile, limit), limit)
}

test "the heaviest plate isn't always the way to the closest weight" {
  expect ways_to_make([20_000, 15_000, 15_000], 60_000) == [[15_000, 15_000]]
}

test "a weight that can't be made is rounded down, however near the next one is" {
  expect ways_to_make([10_000, 5000, 2500], 24_999) == [[10_000]]
}

test "the ways to make a weight come shortest first" {
  expect ways_to_make([15_000, 10_000, 5000, 5000], 30_000) == [[15_000], [10_000, 5000]]
}

test "the bar stays empty if no plate is light enough" {
  expect ways_to_make([5000], each(0, 9999)) == [[]]
  expect ways_to_make([], 50_000) == [[]]
}

test "nothing is light enough for a target below the bar" { expect ways_to_make([5000], -1) == [] }

test "rounding finds what trying every stack finds" (quarters: SmallPile, limit_quarters: u8) {
  pile = heaviest_first(quarters.map(count => Grams(count * 250)))
  limit = Int(limit_quarters) * 250
  var best = 0
  for choice in 0..1 << pile.size {
    var total = 0
    for at, plate in pile {
      if ((choice >> at) & 1) == 1 { total += plate + plate }
    }

    if best < total <= limit { best = total }
  }

  ways = ways_to_make(pile, limit)
  expect not ways.is_empty() and ways.all(stack => weight(stack) == best)
}

test "an inner plate comes off only after the outer ones" {
  expect change([20_000, 10_000, 2500], [20_000, 5000, 2500])
    == Change { remove: [2500, 10_000], add: [5000, 2500] }
  expect change([20_000], [20_000]) == Change { remove: [], add: [] }
}

test "the pairs that are counted are those that are handled" (from: SmallPile, to: SmallPile) {
  (before, after) = (from.map(plate => Grams(plate)), to.map(plate => Grams(plate)))
  steps = change(before, after)
  expect pairs_moved(before, after) == steps.remove.size + steps.add.size
}
