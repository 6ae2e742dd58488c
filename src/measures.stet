// Weights and finenesses, and how they're written. Both are exact: text that would have to be
// rounded to fit is refused.
import decimal

part proofs/measures

pub type Millionths = Decimal(6)

// A weight in whatever unit the scale reads. The limit keeps the sum of two inside a Decimal.
pub type Weight = Millionths where 0 <= it <= max_weight
pub const max_weight: Millionths = 1_000_000_000_000
pub type PositiveWeight = Weight where it > 0

// Gold's share of a metal, in millionths of a karat. Both 14k and 585 parts per thousand are whole
// numbers of those, though 14/24 has no exact decimal.
pub type Fineness = Int where 0 <= it <= pure_gold
pub const per_karat = 1_000_000
pub const pure_gold = 24 * per_karat

type Share = Decimal(6)
type Percent = Decimal(4)
type PerThousand = Decimal(3)

// The last decimal place of each of those three is a millionth of the metal.
fn from_parts_per_million(parts: Int) -> Fineness? {
  if 0 <= parts <= 1_000_000 { parts * 24 } else { none }
}

// What typed text stands for. These rest on std's exact reading of a decimal number, in millionths.
pub spec fn means_weight(text: Str, weight: Weight) -> Bool {
  decimal.read(text, 6) == weight.units
}

spec fn has_karat_sign(text: Str) -> Bool { text.ends_with("k") or text.ends_with("K") }

spec fn bare_number(text: Str) -> Int? {
  if has_karat_sign(text) or text.ends_with("%") { none } else { decimal.read(text, 6) }
}

spec fn means_karat(text: Str, fineness: Int) -> Bool {
  decimal.read(if has_karat_sign(text) { text[..text.size - 1] } else { text }, 6) == fineness
}

pub spec fn means_fineness(text: Str, fineness: Int) -> Bool {
  if has_karat_sign(text) { return means_karat(text, fineness) }
  if text.strip_suffix("%") is some(number) {
    return decimal.read(number, 6) is some(percent) and percent * 24 == fineness * 100
  }

  number = decimal.read(text, 6) else return false
  if number < 1_000_000 { return number * 24 == fineness }
  number > 100_000_000 and number * 24 == fineness * 1000
}

// A target may also be a bare number of karats, above 1 and up to 24.
pub spec fn means_target(text: Str, fineness: Int) -> Bool {
  if bare_number(text) is some(number) and 1_000_000 < number <= 24_000_000 {
    return number == fineness
  }

  means_fineness(text, fineness)
}

pub fn read_weight(text: Str) -> Weight? {
  claim every weight: Weight { (result == weight) == means_weight(text, weight) }

  Weight.of(try Millionths.read(text))
}

// Reads "18" or "18k".
fn read_karat(text: Str) -> Fineness? {
  claim every fineness: Fineness { (result == fineness) == means_karat(text, fineness) }

  number = text.strip_suffix("k") else text.strip_suffix("K") else text
  Fineness.of((try Millionths.read(number)).units)
}

// Reads "14k", "58.5%", "585" or "0.585". A bare number from 1 to 100 is refused, since 18 could
// be karats, percent or parts per thousand, and a wrong guess would spoil the melt.
pub fn read_fineness(text: Str) -> Fineness? {
  claim if result is some(fineness) { means_fineness(text, fineness) }

  // From 1 up, a bare number could be meant as karats, percent or parts per thousand. Whichever it
  // was, the metal is never counted as richer than that.
  claim if result is some(fineness) and bare_number(text) is some(number) and number >= 1_000_000 {
    fineness <= number and fineness * 100 <= number * 24 and fineness * 1000 <= number * 24
  }

  // Any whole number of millionths of the metal is accepted.
  claim every fineness: Fineness {
    if means_fineness(text, fineness) and fineness % 24 == 0 { result == fineness }
  }

  if text.ends_with("k") or text.ends_with("K") { return read_karat(text) }
  if text.strip_suffix("%") is some(number) {
    proof places_agree(number)
    return from_parts_per_million((try Percent.read(number)).units)
  }

  proof places_agree(text)
  if Share.read(text) is some(share) and share < 1 { return from_parts_per_million(share.units) }
  parts = try PerThousand.read(text)
  if parts > 100 { from_parts_per_million(parts.units) } else { none }
}

// Reads a fineness, or a bare number of karats that's above 1, such as "18".
pub fn read_target(text: Str) -> Fineness? {
  claim if result is some(fineness) { means_target(text, fineness) }

  // It accepts all that an ingredient does, and bare karats too.
  claim if read_fineness(text) is some(fineness) { result == fineness }
  claim if bare_number(text) is some(number) and 1_000_000 < number <= 24_000_000 {
    result == number
  }

  // `read_karat` would refuse a percent sign anyway, but the prover can't tell that from what std
  // claims of reading a number. The first claim needs this test, to rule out "18%" as 18 karats.
  if not text.ends_with("%") and read_karat(text) is some(karats) and karats > per_karat {
    return karats
  }

  read_fineness(text)
}

// What a printed number such as "12.50" says, in millionths. It has to be plain digits, with or
// without a point.
pub spec fn millionths_in(text: [u8]) -> Int? {
  (whole, after_point) = text.cut('.')
  fraction = after_point else []
  if whole.is_empty() or fraction.size > 6 { return none }
  if not (whole.all(c => c.is_digit()) and fraction.all(c => c.is_digit())) { return none }
  value_of_digits(whole, 10) * 1_000_000 + value_of_digits(fraction, 10) * pow10(6 - fraction.size)
}

// What a printed karat such as "14.04k" says, in millionths of a karat.
pub spec fn karats_in(text: [u8]) -> Int? {
  if text.last() == 'k' { millionths_in(text[..text.size - 1]) } else { none }
}

// The text gives a fineness in parts per thousand. It's never too high, and less than 0.001 too
// low.
pub spec fn is_per_thousand_of(text: [u8], fineness: Int) -> Bool {
  millionths_in(text) is some(parts) and parts * 24 <= fineness * 1000 < (parts + 1000) * 24
}

type Places = Int where 0 <= it <= 6

// The decimal places that it takes to write a number in full.
pub fn places_in(number: Millionths) -> Places {
  claim number.units % pow10(6 - result) == 0

  var places: Places = 0
  while number.units % 10.pow(6 - places) != 0 { places += 1 }
  places
}

// Writes a number in full, with at least `min_places` decimal places.
fn number_text(number: Millionths, min_places: Places = 0) -> Text {
  claim if number >= 0 { millionths_in(result.bytes) == number.units }

  places = max(places_in(number), min_places)
  digits = number.units / 10.pow(6 - places)
  proof if number >= 0 {
    fixed_point_reads_back(number.units, places_in(number), places)
  }

  decimal.text(digits, places)
}

// Writes a weight in full, with at least as many places as the scale shows.
pub fn weight_text(weight: Millionths, step: PositiveWeight) -> Text {
  claim if weight >= 0 { millionths_in(result.bytes) == weight.units }

  number_text(weight, places_in(step))
}

pub fn karat_text(fineness: Fineness) -> Text {
  claim karats_in(result.bytes) == fineness

  "{number_text(Millionths.units(fineness))}k"
}

// Rounds down to thousandths, so that a metal never looks purer than it is.
pub fn per_thousand_text(fineness: Fineness) -> Text {
  claim is_per_thousand_of(result.bytes, fineness)

  number_text(Millionths.units(fineness / 24 * 1000))
}
