import random

fn on_bar_of_20(targets: [Int]) -> Demand { Demand { bar: 20_000, targets: copy targets } }

test "the only small pair goes to the bar that needs it" {
  (round, odd) = (on_bar_of_20([40_000]), on_bar_of_20([42_500]))
  stock: Pile = [10_000, 10_000, 1250]
  expect divide(stock, [round, odd]) == [[10_000], [10_000, 1250]]
  expect divide(stock, [odd, round]).map(pile => pile.size) == [2, 1]
}

test "when plates are short, no bar is left empty to fill another" {
  piles = divide([10_000, 10_000], [on_bar_of_20([60_000]), on_bar_of_20([60_000])])
  expect piles == [[10_000], [10_000]]
}

test "a bar gives two small pairs for a large one" {
  piles = divide([10_000, 10_000, 5000, 5000], [on_bar_of_20([30_000]), on_bar_of_20([70_000])])
  expect piles.map(pile => pile.sorted()) == [[5000], [5000, 10_000, 10_000]]
}

test "there may be no plates, or no bars" {
  expect divide([], [on_bar_of_20([10_000, 50_000])]) == [[]] and divide([5000], []) == []
}

fn least_shortfall(stock: [Grams], light: Demand, heavy: Demand) -> Int {
  var least = Int.max_value()
  for choice in 0..1 << stock.size {
    var piles = [Pile(), Pile()]
    for at, plate in stock { piles[(choice >> at) & 1].push(plate) }
    least = min(least, shortfall(piles[0], light) + shortfall(piles[1], heavy))
  }

  least
}

test "in a small gym, swapping nearly always finds the best division" {
  stock: Pile = [20_000, 15_000, 10_000, 10_000, 5000, 5000, 2500, 2500, 1250]
  var rng = random.new(1), best_found = 0
  for _ in 0..100 {
    light = Demand { bar: 15_000, targets: List.filled_by(4, _ => 20_000 + rng.below(30_000)) }
    heavy = Demand { bar: 20_000, targets: List.filled_by(4, _ => 45_000 + rng.below(50_000)) }
    piles = divide(stock, [light, heavy])
    found = shortfall(piles[0], light) + shortfall(piles[1], heavy)
    best_found += Int(found == least_shortfall(stock, light, heavy))
  }

  expect best_found >= 90
}
