part of measures

proof fn digits_read_back(digits: Int, places: Places) {
  require 0 <= digits <= Int.max_value()
  claim millionths_in(fixed_point_text(digits, places)) == digits * pow10(6 - places)

  fraction = digits % pow10(places)
  number_reads_back(fraction, places)
  if places == 0 { return }
  prove zero_padded(fraction, places).size == places by { cases places }
}

// A number loses nothing when it's written with the places that it needs, or more.
proof fn fixed_point_reads_back(units: Int, needed: Places, places: Places) {
  require 0 <= units <= Int.max_value(), units % pow10(6 - needed) == 0, needed <= places
  claim millionths_in(fixed_point_text(units / pow10(6 - places), places)) == units

  prove units % pow10(6 - places) == 0

  digits_read_back(units / pow10(6 - places), places)
}

// Reading a number to one more place gives ten times the count, both ways round.
proof fn one_more_place(text: Str, places: Places) {
  claim if decimal.read(text, places) is some(count) and 0 <= count <= 1_000_000_000 {
    decimal.read(text, places + 1) == count * 10
  }

  claim if decimal.read(text, places + 1) is some(count) and count >= 0 and count % 10 == 0 {
    decimal.read(text, places) == count / 10
  }
}

proof fn places_agree(text: Str) {
  claim if decimal.read(text, 4) is some(count) and 0 <= count <= 1_000_000 {
    decimal.read(text, 6) == count * 100
  }

  claim if decimal.read(text, 3) is some(count) and 0 <= count <= 1_000_000 {
    decimal.read(text, 6) == count * 1000
  }

  claim if decimal.read(text, 6) is some(count) and count >= 0 and count % 100 == 0 {
    decimal.read(text, 4) == count / 100
  }

  claim if decimal.read(text, 6) is some(count) and count >= 0 and count % 1000 == 0 {
    decimal.read(text, 3) == count / 1000
  }

  one_more_place(text, 3)
  one_more_place(text, 4)
  one_more_place(text, 5)
}
