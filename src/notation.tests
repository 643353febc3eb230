test "sets may have spaces and a percent sign" {
  expect read_blocks("2 X 5 @ 60%, 1×3@72.5,") == [
    Block { sets: 2, reps: 5, share_of_best: 600 },
    Block { sets: 1, reps: 3, share_of_best: 725 },
  ]
}

test "sets that are incomplete or out of range are refused" {
  text = each("", " , ", "3x5", "5@75", "0x5@75", "3x-5@75", "3x5@750", "3x5@72,5", "3x5@75 1x1@90")
  expect read_blocks(text) fails Unreadable { .. }
}

test "an open set has one plus, after its reps" {
  expect read_blocks(each("1x5+@85", "1 x 5 + @ 85%", "١×٥+@٨٥"))
    == [Block { sets: 1, reps: 5, is_open: true, share_of_best: 850 }]
  text = each("1x+5@85", "1+x5@85", "1x +5@85", "1x+5+@85", "1x5++@85", "1x+@85", "1x5@85+")
  expect read_blocks(text) fails Unreadable { .. }
}

test "plates need a count, and each size comes once" {
  expect read_plates("20 kg x 4, 1.25x3") == Map.of_pairs([(20_000, 4), (1250, 3)])
  expect read_plates(each("20", "20x", "20x0", "2,5x4", "5x2, 5.0x2")) fails Unreadable { .. }
}

test "a lift's name may have several words" {
  expect read_bests("Front  squat 62.5 kg, Bench 40kg")
    == [("Front  squat", 62_500), ("Bench", 40_000)]
  expect read_bests(each("Squat", "60", "Squat 62,5", "Squat 60, squat 70")) fails Unreadable { .. }
}

test "a number in a lift's name is refused even if it's no weight" {
  expect read_bests("Squat {each("0", "4000", "1.2505", "40.")} Bench 30") fails Unreadable { .. }
}

test "an Arabic keyboard's digits and marks are read" {
  expect read_bests("سكوات ٦٢٫٥، بنش ٤٠") == [("سكوات", 62_500), ("بنش", 40_000)]
  expect read_blocks("٣×٥@٧٥٪") == [Block { sets: 3, reps: 5, share_of_best: 750 }]
  expect read_name(" \u{200f}نورة\x1b ") == "نورة"
}

test "what's written reads back" (
  bars: List<Grams>,
  plates: Map<Grams, PlateCount>,
  first: Block,
  more: List<Block>,
) {
  expect read_bars(write_bars(bars)) == bars and read_plates(write_plates(plates)) == plates
  expect read_blocks(write_blocks([first] + more)) == [first] + more
}

type Digits = western | arabic
type Gap = space | spaces | no_break_space
type TypedBest { grams: Grams, digits: Digits, has_unit: Bool, gap: Gap, has_comma: Bool }

fn TypedBest.text(self, lift: Str) -> Text {
  var weight = kg(@grams)
  if @digits is :arabic {
    for at, digit in "٠١٢٣٤٥٦٧٨٩".char_list() { weight = weight.replace("{at}", "{digit}") }
    weight = weight.replace(".", "٫")
  }

  gap = match @gap {
    :space => " "
    :spaces => "  "
    :no_break_space => "\u{a0}"
  }

  "{lift} {weight}{if @has_unit { " kg" } else { "" }}{if @has_comma { "," } else { "" }}{gap}"
}

test "bests are read as they were meant, or else refused for a missing comma" (
  typed: [TypedBest; 3],
) {
  lifts = ["Squat", "3s Pause Bench", "رفعة ميتة"]
  text = List.filled_by(3, at => typed[at].text(lifts[at])).join("")
  if typed[0].has_comma and typed[1].has_comma {
    expect read_bests(text) == List.filled_by(3, at => (Text(lifts[at]), typed[at].grams))
  } else {
    expect read_bests(text) fails Unreadable { .. }
  }
}
