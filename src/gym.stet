// The equipment that the gym owns.
import ./plates { Pile }
import ./units { Grams }

pub type PlateCount = Int where 1 <= it <= 999

// `plates` counts single plates, as the coach does.
pub data Gym { bars: List<Grams> = [], plates: Map<Grams, PlateCount> = Map() }

pub spec fn Gym.owned(self, plate: Grams) -> Int {
  if @plates.get(plate) is some(count) { count } else { 0 }
}

// An odd plate has no partner, so it's never used.
pub fn Gym.pairs(self) -> Pile {
  claim every plate: Grams { result.count_of(plate) == @owned(plate) / 2 }

  var pile = Pile()
  for size, count in @plates { pile.append(List.filled(count / 2, size)) }
  plates.heaviest_first(pile)
}

test "plates are paired, heaviest first, and an odd one is left over" {
  gym = Gym { plates: Map.of_pairs([(2500, 1), (5000, 5), (10_000, 2)]) }
  expect gym.pairs() == [10_000, 5000, 5000]
}
