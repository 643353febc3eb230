// A small gym with one group, for the tests of other modules.
import ./book { Block, Book, Session }
import ./gym { Gym }
import ./units

pub const noura = 1
pub const reem = 2
pub const lama = 3
pub const sara = 4
pub const week_1 = 5
pub const week_2 = 6

pub fn squats(week: book.Count) -> Session {
  blocks: List<Block> = [Block { sets: 2, reps: 5, share_of_best: 750 }]
  Session { group: "Morning", week, day: 1, lift: "Squat", blocks, bars: 2 }
}

pub fn sample_book() -> Book {
  var sample = Book.new()
  sample.set_gym(Gym {
    bars: [20_000, 15_000],
    plates: Map.of_pairs([(20_000, 2), (10_000, 4), (5000, 4), (2500, 4), (1250, 2)]),
  })

  for (name, best) in [("Noura", 40_000), ("Reem", 50_000), ("Lama", 80_000), ("Sara", 100_000)] {
    _ = sample.save_member(none, name, "Morning", Map.of_pairs([("Squat", units.Grams(best))]))
  }

  for week in 1..=2 { _ = sample.save_session(none, squats(week)) }
  sample
}
