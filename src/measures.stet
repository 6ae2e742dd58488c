// Weights and finenesses, and how they're written. Both are exact: text that would have to be
// rounded to fit is refused.

pub type Millionths = Decimal(6)

// A weight in whatever unit the scale reads. The limit keeps the sum of two inside a Decimal.
pub type Weight = Millionths where 0 <= it <= 1_000_000_000_000
pub type PositiveWeight = Weight where it > 0

// Gold's share of a metal, in millionths of a karat. Both 14k and 585 parts per thousand are whole
// numbers of those, though 14/24 has no exact decimal.
pub type Fineness = Int where 0 <= it <= pure_gold
pub const per_karat = 1_000_000
pub const pure_gold = 24 * per_karat

type Share = Decimal(6)
type Percent = Decimal(4)
type PerThousand = Decimal(3)

// The last decimal place of each of those three is a millionth of the metal.
fn from_parts_per_million(parts: Int) -> Fineness? {
  if 0 <= parts <= 1_000_000 { parts * 24 } else { none }
}

pub fn read_weight(text: Str) -> Weight? { Weight.of(try Millionths.read(text)) }

// Reads "18" or "18k".
pub fn read_karat(text: Str) -> Fineness? {
  number = text.strip_suffix("k") else text.strip_suffix("K") else text
  Fineness.of((try Millionths.read(number)).units)
}

// Reads "14k", "58.5%", "585" or "0.585". A bare number above 1 and up to 100 is refused, since 18
// could be karats, percent or parts per thousand, and a wrong guess would spoil the melt.
pub fn read_fineness(text: Str) -> Fineness? {
  if text.ends_with("k") or text.ends_with("K") { return read_karat(text) }
  if text.strip_suffix("%") is some(number) {
    return from_parts_per_million((try Percent.read(number)).units)
  }

  if Share.read(text) is some(share) and share <= 1 { return from_parts_per_million(share.units) }
  parts = try PerThousand.read(text)
  if parts > 100 { from_parts_per_million(parts.units) } else { none }
}

// The decimal places that it takes to write a number in full.
pub fn places_in(number: Millionths) -> Int {
  (_, fraction) = number.text().without_trailing_zeros().cut('.')
  fraction?.size else 0
}

// Writes a weight in full, with at least as many places as the scale shows.
pub fn weight_text(weight: Millionths, step: PositiveWeight) -> Text {
  text = weight.text()
  places = max(places_in(weight), places_in(step))
  text[..text.size - (6 - places)].trim_suffix(".")
}

pub fn karat_text(fineness: Fineness) -> Text {
  "{Millionths.units(fineness).text().without_trailing_zeros()}k"
}

// Rounds down, so that a metal never looks purer than it is.
pub fn per_thousand_text(fineness: Fineness) -> Text {
  PerThousand.units(fineness / 24).text().without_trailing_zeros()
}
