// The totals that a pile's plates can add up to, without the stacks that make them.
//
// Dividing the plates asks this thousands of times a session, so it's a set of bits.
import ./units { Grams }

// Bit n is set if some of the plates add up to n steps.
pub type Sums { step: Int, words: List<u64> }

// The totals on one end of a bar, as far as `limit`.
pub fn Sums.new(pile: [Grams], limit: Size) -> Sums {
  var step = Int(pile.first() else 1)
  for plate in pile { step = step.gcd(plate) }

  var words = List.filled(limit / step / 64 + 1, u64(0))
  words[0] = 1
  for plate in pile { add_shifted(edit words, plate / step) }
  Sums { step, words }
}

// Going from the top down means that no plate is added to a total that already has it.
fn add_shifted(edit words: [u64], distance: Size) {
  (whole, part) = (distance / 64, distance % 64)
  for at in reverse min(whole, words.size)..words.size {
    carried = if part > 0 and at > whole { words[at - whole - 1] >> (64 - part) } else { 0 }
    words[at] |= (words[at - whole] <<% u64(part)) | carried
  }
}

// The largest total that isn't over `grams`, which has to be within the limit.
pub fn Sums.at_most(self, grams: Size) -> Int {
  top = grams / @step
  var at = top / 64
  var word = @words[at] & (u64.max_value() >> (63 - top % 64))

  // This ends, since no plates at all make a total of 0.
  while word == 0 {
    at -= 1
    word = @words[at]
  }

  (at * 64 + 63 - word.leading_zeros()) * @step
}

type SmallPile = List<u8> where it.size <= 8

test "it finds what trying every choice of plates finds" (
  sizes: SmallPile,
  unit: u8,
  limit: u16,
  under: u8,
) {
  pile = sizes.map(size => Grams((Int(size) + 1) * (Int(unit) + 1)))
  grams = max(Int(limit) - Int(under), 0)
  var totals: List<Int> = [0]
  for plate in pile { totals.append(totals.map(total => total + plate)) }
  expect Sums(pile, Int(limit)).at_most(grams) == totals.filter(total => total <= grams).max()
}

test "totals carry from one word into the next" {
  sums = Sums([1, 63, 64, 200], 400)
  expect [62, 63, 126, 128, 199, 262, 400].map(grams => sums.at_most(grams))
    == [1, 63, 65, 128, 128, 201, 328]
}
