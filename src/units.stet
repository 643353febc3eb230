// Weights and percentages. Both are whole numbers of a small unit, so nothing is lost to floats.

pub const max_grams = 1_000_000

// A weight that the coach enters: a plate, a bar or a best lift.
pub type Grams = Int where 1 <= it <= max_grams

// Tenths of a percent. Overload work goes past 100%.
pub type Permille = Int where 1 <= it <= 2000

type Kilograms = Decimal(3)
type Percent = Decimal(1)

// Returns a weight in kilograms, without the unit.
pub fn kg(grams: Int) -> Text { Kilograms.units(grams).text().without_trailing_zeros() }

pub fn percent(permille: Int) -> Text {
  "{Percent.units(permille).text().without_trailing_zeros()}%"
}

pub fn parse_kg(text: Str) -> Grams? {
  kilograms = try Kilograms.read(text.trim().trim_suffix("kg").trim())
  Grams.of(kilograms.units)
}

// Returns any percentage, in tenths.
pub fn parse_tenths(text: Str) -> Int? { Percent.read(text.trim().trim_suffix("%").trim())?.units }

pub fn parse_percent(text: Str) -> Permille? { Permille.of(try parse_tenths(text)) }

expect kg(42_500) == "42.5" and kg(100_000) == "100" and kg(125) == "0.125" and kg(0) == "0"
expect percent(725) == "72.5%" and percent(1000) == "100%"
expect parse_kg(" 1.25 kg") == 1250 and parse_percent("72.5%") == 725

test "a weight is refused, and never rounded" {
  expect parse_kg(each("", "0", "-5", "1000.001", "1.2505", "ten", "99999999999999999999")) is none
}

test "a percentage is refused, and never rounded" {
  expect parse_percent(each("", "0", "-5", "200.1", "72.55")) is none
}

test "what's shown reads back" (grams: Grams, permille: Permille) {
  expect parse_kg(kg(grams)) == grams and parse_percent(percent(permille)) == permille
}
