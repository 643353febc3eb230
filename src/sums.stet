// The totals that a pile's plates can add up to, without the stacks that make them.
//
// Dividing the plates asks this thousands of times a session, so it's a set of bits.
import ./plates { can_make }
import ./units { Grams }

// Bit n is set if some of the plates add up to n steps.
pub type Sums { step: Int, words: List<u64> }

spec fn is_set(word: u64, bit: Int) -> Bool { 0 <= bit < 64 and ((word >> bit) & 1) == 1 }

spec fn has_bit(words: [u64], n: Int) -> Bool {
  0 <= n < 64 * words.size and is_set(words[n / 64], n % 64)
}

pub spec fn Sums.has(self, total: Int) -> Bool {
  @step > 0 and total % @step == 0 and has_bit(@words, total / @step)
}

// The totals on one end of a bar, as far as `limit`.
pub fn Sums.new(pile: [Grams], limit: Size) -> Sums {
  claim every total: Int {
    if can_make(pile, total) and total <= limit { result.has(total) }
  }

  step = common_step(pile)
  var words = List.filled(limit / step / 64 + 1, u64(0))
  words[0] = 1
  for at, plate in pile {
    invariant every total: Int {
      if can_make(pile[..at], total) and total <= limit {
        total % step == 0 and has_bit(words, total / step)
      }
    }

    add_shifted(edit words, plate / step)
  }

  Sums { step, words }
}

fn common_step(pile: [Grams]) -> Int {
  claim result > 0 and every plate in pile { plate % result == 0 }

  var step = Int(pile.first() else 1)
  for plate in pile { step = step.gcd(plate) }

  step
}

// Going from the top down means that no plate is added to a total that already has it.
fn add_shifted(edit words: [u64], distance: Size) {
  claim every n in 0..64 * words.size {
    if has_bit(old words, n) or has_bit(old words, n - distance) { has_bit(words, n) }
  }

  (whole, part) = (distance / 64, distance % 64)
  for at in reverse min(whole, words.size)..words.size {
    below = if at > whole { words[at - whole - 1] } else { 0 }
    words[at] = with_shifted(words[at], words[at - whole], below, part)
  }
}

// Adds `high` to the word, shifted up, with the top of `low` carried in beneath it.
inline fn with_shifted(word: u64, high: u64, low: u64, part: Int) -> u64 {
  require 0 <= part < 64
  claim every bit in 0..64 {
    is_set(result, bit)
      == (is_set(word, bit) or is_set(high, bit - part) or is_set(low, bit - part + 64))
  } by bits

  carried = if part > 0 { low >> (64 - part) } else { 0 }
  word | (high <<% u64(part)) | carried
}

// The largest total that isn't over `grams`, which has to be within the limit.
pub fn Sums.at_most(self, grams: Size) -> Int {
  claim every total: Int {
    if @has(total) and 0 <= total <= grams { total <= result }
  }

  highest_bit(@words, grams / @step) * @step
}

fn highest_bit(words: [u64], top: Size) -> Int {
  claim every n in 0..=top {
    if has_bit(words, n) { n <= result }
  }

  var at = top / 64
  var word = up_to_bit(words[at], top % 64)

  // This ends, since no plates at all make a total of 0.
  while word == 0 {
    invariant every n in 0..=top {
      if has_bit(words, n) { n / 64 < at or (n / 64 == at and is_set(word, n % 64)) }
    }

    at -= 1
    word = words[at]
  }

  at * 64 + top_bit(word)
}

inline fn up_to_bit(word: u64, top: Int) -> u64 {
  require 0 <= top < 64
  claim every bit in 0..64 { is_set(result, bit) == (bit <= top and is_set(word, bit)) } by bits

  word & (u64.max_value() >> (63 - top))
}

inline fn top_bit(word: u64) -> Int {
  claim every bit in 0..64 {
    if is_set(word, bit) { bit <= result }
  } by bits

  63 - word.leading_zeros()
}

type SmallPile = List<u8> where it.size <= 8

test "it finds what trying every choice of plates finds" (
  sizes: SmallPile,
  unit: u8,
  limit: u16,
  under: u8,
) {
  pile = sizes.map(size => Grams((Int(size) + 1) * (Int(unit) + 1)))
  grams = max(Int(limit) - Int(under), 0)
  var totals: List<Int> = [0]
  for plate in pile { totals.append(totals.map(total => total + plate)) }
  expect Sums(pile, Int(limit)).at_most(grams) == totals.filter(total => total <= grams).max()
}

test "totals carry from one word into the next" {
  sums = Sums([1, 63, 64, 200], 400)
  expect [62, 63, 126, 128, 199, 262, 400].map(grams => sums.at_most(grams))
    == [1, 63, 65, 128, 128, 201, 328]
}
