test "a weight is read exactly" {
  expect read_weight("12.5") == 12.5
  expect read_weight("0") == 0
  expect read_weight(".000001") == 0.000001
  expect read_weight("1000000000000") == 1_000_000_000_000
}

test "a weight that isn't a number, or doesn't fit, is refused" {
  expect read_weight(each("", "ten", "1,5", "5g", "-1", "0.0000001", "1000000000000.000001"))
    is none
}

test "a karat is a 24th" {
  expect read_karat(each("18", "18k", "18K", "18.0")) == 18_000_000
  expect read_karat("24") == pure_gold
  expect read_karat(each("24.000001", "750", "-1", "k", "18kk", "18.0000001")) is none
}

test "every spelling of a fineness gives the same value" {
  expect read_fineness(each("18k", "18K", "750", "75%", "0.75")) == 18_000_000
  expect read_fineness(each("23.9976k", "999.9", "99.99%", ".9999")) == 23_997_600
  expect read_fineness(each("24k", "1000", "100%")) == pure_gold
  expect read_fineness(each("0k", "0%", "0")) == 0
}

test "a target is a fineness, or bare karats above 1" {
  expect read_target(each("18", "18k", "18K", "750", "75%", "0.750", "1.8e1")) == 18_000_000
  expect read_target(each("24", "24k", "1000", "100%")) == pure_gold
  expect read_target("0.999999") == 23_999_976
  expect read_target("1.000001") == 1_000_001
  expect read_target("100.001") == 2_400_024
  expect read_target("0.75k") == 750_000
}

test "a target that's unclear, impossible or would have to be rounded is refused" {
  expect read_target(each("1", "24.000001", "58.5", "100", "1000.001", "25k", "101%", "-0.5"))
    is none
  expect read_target(each("18.0000001", "583.3333", "58.33333%", "0.5833333", "18k%", "")) is none
}

test "585 is purer than 14k" {
  expect read_fineness("14k") == 14_000_000
  expect read_fineness("585") == 14_040_000
}

test "a bare number that could be karats or percent is refused" {
  expect read_fineness(each("1", "1.000", "1.001", "9", "18", "24", "58.5", "100")) is none
}

test "a fineness that's impossible, or would have to be rounded, is refused" {
  expect read_fineness(each("25k", "1000.001", "9999", "101%", "-1%", "-0.5", "", "%")) is none
  expect read_fineness(each("583.3333", "58.33333%", "0.5833333")) is none
}

test "a weight is written as the scale shows it, and never cut short" {
  expect weight_text(7.5, 0.01) == "7.50"
  expect weight_text(0, 0.005) == "0.000"
  expect weight_text(100, 10) == "100"
  expect weight_text(2.009, 0.1) == "2.009"
}

test "what's written reads back the same" (
  weight: Weight,
  step: PositiveWeight,
  fineness: Fineness,
) {
  expect read_weight(weight_text(weight, step)) == weight
  expect read_fineness(karat_text(fineness)) == fineness
}

test "parts per thousand are rounded down" {
  expect per_thousand_text(22_000_000) == "916.666"
  expect per_thousand_text(23_997_600) == "999.9"
  expect per_thousand_text(pure_gold) == "1000"
}
