// The short notation that the coach types, such as "20x4" for plates and "3x5@75" for sets.
import unicode
import ./book { Block, Count }
import ./gym { PlateCount }
import ./station { Reps }
import ./targets { Rise }
import ./units { Grams, Permille, kg, percent }

// The message says what to type instead.
pub data Unreadable { message: Text }

// Also reads the digits and marks of an Arabic keyboard.
fn in_ascii(text: Str) -> Text {
  var plain = ""
  for char in unicode.trim(text).chars {
    match char {
      '٫' => plain.push('.')
      '٪' => plain.push('%')
      '×' | 'X' | '*' => plain.push('x')
      else => if unicode.digit_value(char) is some(digit) {
        plain.add_int(digit)
      } else {
        plain.push_char(char)
      }
    }
  }

  plain
}

fn items(text: Str) -> List<Text> {
  text.replace("،", ",").split(',').map(item => read_name(item)).filter(item => not item.is_empty())
}

// Drops the invisible marks that come along when a name is pasted.
pub fn read_name(text: Str) -> Text {
  var visible = ""
  for char in text.chars {
    if not char.is_unsafe_to_print() { visible.push_char(char) }
  }

  copy unicode.trim(visible)
}

pub fn is_same_name(a: Str, b: Str) -> Bool { unicode.name_key(a) == unicode.name_key(b) }

pub fn read_number(text: Str) -> Int? { in_ascii(text).to_int() }

pub fn read_count(text: Str) -> Count {
  number = read_number(text).map(number => Count.of(number))
  some(some(count)) = number
    else fail Unreadable { message: "\"{text}\" isn't a whole number from 1 to 999." }
  count
}

// A sign is refused, since "+3" could mean three more than were planned.
pub fn read_reps(text: Str) -> Reps {
  if in_ascii(text).parse_digits(10) is some(number) and Reps.of(number) is some(reps) {
    return reps
  }

  fail Unreadable { message: "The reps are a whole number from 0 to 999." }
}

pub fn read_percent(text: Str) -> Permille {
  units.parse_percent(in_ascii(text))
    else fail Unreadable { message: "\"{text}\" isn't a percentage from 0.1 to 200." }
}

pub fn read_rise(text: Str) -> Rise {
  if units.parse_tenths(in_ascii(text)) is some(tenths) and Rise.of(tenths) is some(rise) {
    return rise
  }

  fail Unreadable { message: "The rise is a percentage from 0 to 20, in tenths." }
}

fn read_weight(text: Str) -> Grams {
  units.parse_kg(in_ascii(text))
    else fail Unreadable { message: "\"{text}\" isn't a weight from 0.001 to 1000 kg." }
}

pub fn read_bars(text: Str) -> List<Grams> { items(text).map(item => read_weight(item)) }

pub fn write_bars(bars: [Grams]) -> Text { bars.map(bar => kg(bar)).join(", ") }

pub fn read_plates(text: Str) -> Map<Grams, PlateCount> {
  var plates = Map<Grams, PlateCount>()
  for item in items(text) {
    plain = in_ascii(item)
    (weight, some(count)) = plain.cut('x')
      else fail Unreadable { message: "\"{item}\" needs a count, as in 20x4." }
    plate = read_weight(weight)
    if plates.has(plate) {
      fail Unreadable { message: "The {kg(plate)} kg plate is listed twice." }
    }

    plates[plate] = read_count(count)
  }

  plates
}

pub fn write_plates(plates: Map<Grams, PlateCount>) -> Text {
  plates.map((plate, count) => "{kg(plate)}x{count}").join(", ")
}

// It may be too large or too fine to be a weight.
fn is_bare_number(word: Str) -> Bool {
  digits = in_ascii(word).replace(".", "")
  not digits.is_empty() and digits.bytes.all(byte => byte.is_digit())
}

// Returns each lift's name and weight. A number in a name is taken for a weight that lacks its
// comma, unless that's one of the `known` lifts.
pub fn read_bests(text: Str, known: [Text] = []) -> List<(Text, Grams)> {
  var bests = List<(Text, Grams)>()
  for item in items(text) {
    (lift, some(weight)) = item.trim_suffix("kg").trim().cut_last(' ')
      else fail Unreadable { message: "\"{item}\" needs a lift and a weight, as in Squat 60." }
    if unicode.words(lift).first_where(word => is_bare_number(word)) is some(number)
        and not known.any(other => is_same_name(other, lift)) {
      fail Unreadable {
        message: "Is a comma missing after {number}? Type lifts as in Squat 60, Bench 37.5.",
      }
    }

    if bests.any(best => is_same_name(best.0, lift)) {
      fail Unreadable { message: "{lift} is listed twice." }
    }

    bests.push((read_name(lift), read_weight(weight)))
  }

  bests
}

pub fn read_blocks(text: Str) -> List<Block> {
  blocks = items(text).map(item => {
    plain = in_ascii(item)
    (work, share) = plain.cut('@')
    (sets, reps) = work.cut('x')
    (some(each_set), some(of_best)) = (reps, share)
      else fail Unreadable { message: "\"{item}\" should be sets x reps @ percent, as in 3x5@75." }
    written = unicode.trim(each_set)
    if written.starts_with("+") {
      fail Unreadable { message: "An open set has its + after the reps, as in 1x5+@85." }
    }

    Block {
      sets: read_count(sets),
      reps: read_count(written.trim_suffix("+")),
      is_open: written.ends_with("+"),
      share_of_best: read_percent(of_best),
    }
  })

  if blocks.is_empty() {
    fail Unreadable { message: "Enter some sets, such as 3x5@75." }
  }

  blocks
}

pub fn write_reps(reps: Int, is_open: Bool) -> Text {
  if is_open { "{reps}+" } else { "{reps}" }
}

pub fn write_blocks(blocks: [Block]) -> Text {
  blocks
    .map(block => {
      "{block.sets}x{write_reps(block.reps, block.is_open)}@{percent(block.share_of_best)}"
    })
    .join(", ")
}
