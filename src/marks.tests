const per_thousand = 24_000

test "a target gets the mark that's within 5 parts per thousand, on either side" {
  mark = each(333, 375, 417, 585, 750, 875, 916, 999)
  lowest = (mark - 5) * per_thousand
  highest = min((mark + 5) * per_thousand, pure_gold)
  expect mark_for(each(lowest, mark * per_thousand, highest)) == mark
  expect mark_for(lowest - 1) is none
  if highest < pure_gold { expect mark_for(highest + 1) is none }
}

test "a melt that's below the mark doesn't get it, however slightly" {
  mark = each(333, 375, 417, 585, 750, 875, 916, 999)
  expect can_carry(mark * per_thousand, mark)
  expect not can_carry(mark * per_thousand - 1, mark)
}

test "melts of exactly 10k and 14k fall short of their marks, and other usual karats don't" {
  (karats, mark) =
    each((8, 333), (9, 375), (10, 417), (14, 585), (18, 750), (21, 875), (22, 916), (24, 999))

  expect mark_for(karats * 1_000_000) == mark
  expect can_carry(karats * 1_000_000, mark) == (karats is not 10 | 14)
}

test "a target that's near no mark gets none" {
  expect mark_for(each(1, 15_000_000, 17_000_000)) is none
}
