// Divides the gym's plates among the bars of a session.
//
// The plates are dealt out evenly, and then bars swap them for as long as that brings the sets
// closer to their targets. That's quick, but it may stop short of the best division.
import ./plates { Pile, is_part_of }
import ./sums { Sums }
import ./units { Grams }

// A bar's weight, the target of each set that's lifted on it, and the plates that it has already.
pub data Demand { bar: Grams, targets: List<Int>, kept: Pile = [] }

// Returns a pile for each demand.
pub fn divide(stock: [Grams], demands: [Demand]) -> List<Pile> {
  claim result.size == demands.size
  claim every plate: Grams {
    result.sum(pile => pile.count_of(plate)) <= stock.count_of(plate)
  }

  if demands.is_empty() { return [] }
  unavoidable = demands.map(demand => shortfall(stock, demand))
  var piles = deal(stock, demands.size), is_settled = false
  while not is_settled {
    is_settled = true
    for first in 0..demands.size {
      for second in 0..first {
        if [first, second].all(at => shortfall(piles[at], demands[at]) == unavoidable[at]) {
          continue
        }

        (mine, theirs) =
          best_swap(piles[first], piles[second], demands[first], demands[second]) else continue
        piles[first] = mine
        piles[second] = theirs
        is_settled = false
      }
    }
  }

  piles
}

// The last bar is dealt to first, since it has the strongest lifters.
fn deal(stock: [Grams], count: Size) -> List<Pile> {
  require count > 0
  claim result.size == count
  claim every plate: Grams {
    result.sum(pile => pile.count_of(plate)) == stock.count_of(plate)
  }

  var piles = List.filled(count, Pile())
  for at, dealt in stock { piles[count - 1 - at % count].push(dealt) }
  piles
}

// Returns the two piles after the swap that helps most, or none if no swap helps.
fn best_swap(
  mine: [Grams],
  theirs: [Grams],
  my_demand: Demand,
  their_demand: Demand,
) -> (Pile, Pile)? {
  claim if result is some((first, second)) {
    every plate: Grams {
      first.count_of(plate) + second.count_of(plate)
        == mine.count_of(plate) + theirs.count_of(plate)
    }
  }

  var least = shortfall(mine, my_demand) + shortfall(theirs, their_demand)
  var best: (Pile, Pile)? = none
  offers = handfuls(theirs)
  for given in handfuls(mine) {
    for received in offers {
      // Two for two seldom helps, and would be most of the work.
      if given.size + received.size > 3 { continue }
      first = plates.without(mine, given) + received
      my_shortfall = shortfall(first, my_demand)
      if my_shortfall >= least { continue }

      second = plates.without(theirs, received) + given
      total = my_shortfall + shortfall(second, their_demand)
      if total < least { (least, best) = (total, (first, second)) }
    }
  }

  best
}

// Every way to take up to two pairs from the pile.
fn handfuls(pile: [Grams]) -> List<Pile> {
  claim every handful in result { is_part_of(handful, pile) }

  sizes = Set.of(pile).keys()
  var all: List<Pile> = [[]]
  for at, plate in sizes {
    all.push([plate])
    for other in sizes[at..] { all.push([plate, other]) }
  }

  all.filter(handful => plates.can_build(handful, pile))
}

// How badly the pile serves the demand. Each set's gap counts as a share of its target, so that a
// beginner matters as much as anyone, and is squared, so that one lifter doesn't bear it all.
fn shortfall(pile: [Grams], demand: Demand) -> Int {
  heaviest = demand.targets.max() else return 0
  if heaviest < demand.bar { return 0 }
  sums = Sums(demand.kept + pile, (heaviest - demand.bar) / 2)
  demand.targets.sum(target => {
    if target < demand.bar { return 0 }
    loaded = demand.bar + 2 * sums.at_most((target - demand.bar) / 2)
    gap = (target - loaded) * 10_000 / target
    gap * gap
  })
}
