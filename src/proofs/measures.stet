part of measures

proof fn digits_read_back(digits: Int, places: Places) {
  require 0 <= digits <= Int.max_value()
  claim millionths_in(fixed_point_text(digits, places)) == digits * pow10(6 - places)

  whole = digits / pow10(places)
  fraction = digits % pow10(places)
  number_reads_back(whole, 0)
  number_reads_back(fraction, places)
  if places == 0 { return }
  prove fixed_point_text(digits, places).cut('.')
    == (signed_decimal(whole), some(zero_padded(fraction, places)))
  prove zero_padded(fraction, places).size == places by { cases places }
  prove whole * 1_000_000 + fraction * pow10(6 - places) == digits * pow10(6 - places) by {
    cases places
  }
}

// A number loses nothing when it's written with the places that it needs, or more.
proof fn fixed_point_reads_back(units: Int, needed: Places, places: Places) {
  require 0 <= units <= Int.max_value(), units % pow10(6 - needed) == 0, needed <= places
  claim millionths_in(fixed_point_text(units / pow10(6 - places), places)) == units

  prove units % pow10(6 - places) == 0 by {
    cases places
    cases needed
  }

  digits_read_back(units / pow10(6 - places), places)
}
