// Compares the plan after a miss with every way to divide a small gym's plates between two bars.
import random
import ./book { Book, Session }
import ./gym { Gym }
import ./notation
import ./sample { squats }
import ./station { Station, Turn }
import ./units { Grams }

const kinds: List<Grams> = [20_000, 15_000, 10_000, 5000, 2500, 1250]

// A session at two bars in which a few sets have been made.
fn under_way(edit rng: random.Rng, lifters: Int, sets: Str) -> (Book, Int) {
  var book = Book.new(), gym = Gym { bars: [20_000, 15_000 + 5000 * rng.below(2)] }
  for plate in kinds {
    pairs = rng.below(3)
    if pairs > 0 { gym.plates[plate] = 2 * pairs }
  }

  book.set_gym(gym)
  for number in 0..lifters {
    best = Grams(45_000 + 1000 * rng.below(70))
    _ = book.save_member(none, "No. {number}", "Morning", Map.of_pairs([("Squat", best)]))
  }

  id = book.save_session(none, Session { ..squats(1), blocks: notation.read_blocks(sets) })
  for bar in 0..2 {
    if rng.below(2) == 0 { book.record(id, bar, 0, :made) }
  }

  (book, id)
}

// Each of one bar's piles, with what it leaves for the other.
fn divisions(stock: [Grams]) -> List<(List<Grams>, List<Grams>)> {
  var all: List<(List<Grams>, List<Grams>)> = [([], [])]
  for pairs in stock.chunks_by(plate => plate) {
    all = all.flat_map(
      ((mine, theirs)) => List.filled_by(
        pairs.size + 1,
        n => (mine + pairs[..n], theirs + pairs[n..]),
      )
    )
  }

  all
}

// How much heavier each turn would be with that pile, or how much lighter.
fn gains(station: Station, pile: [Grams]) -> List<(Turn, Int)> {
  var totals: List<Int> = [station.bar]
  for plate in pile { totals.append(totals.map(total => total + 2 * plate)) }
  station.queue.filter_map(turn => {
    closest = try totals.filter(total => total <= turn.set.target).max()
    (turn, closest - (try turn.weight()))
  })
}

// Records a miss, and returns whether she's left over 10% short when a trade would help her for
// free.
fn misses_a_trade(seed: u64, lifters: Int, sets: Str) -> Bool {
  var rng = random.new(seed)
  (book, id) = under_way(edit rng, lifters, sets)
  bar = rng.below(2)
  var after = copy book
  after.record(id, bar, 0, :missed)
  (hers, other) = (after.plan(id)[bar], after.plan(id)[1 - bar])
  member = book.plan(id)[bar].queue[0].set.member
  divisions(book.gym.pairs()).any(((mine, theirs)) => {
    all = gains(hers, mine) + gains(other, theirs)
    all.all(((_, gain)) => gain >= 0) and all.any(((turn, gain)) => {
      load = turn.weight() else return false
      turn.set.member == member and load * 10 < turn.set.target * 9 and gain > 0
    })
  })
}

test "with one lifter at each bar, no miss leaves her far under for want of a trade" (seed: u64) {
  expect not misses_a_trade(seed, 2, "3x5@75")
}

test "with more lifters, or sets that climb, at most one miss in a thousand does" {
  set_time_limit(120s)
  (lifters, sets) = (each(2, 3, 4), each("3x5@75", "1x5@60, 1x5@70, 2x5@80"))
  missed = List.filled_by(1000, seed => misses_a_trade(u64(seed), lifters, sets))
  expect missed.count(is_missed => is_missed) <= 1
}
