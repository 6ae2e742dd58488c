// Chooses the fineness mark that's stamped on the finished work.
import ./measures { Fineness, pure_gold }

// A mark is in parts per thousand.
pub type Mark = Int where 0 < it < 1000

const standard_marks: List<Mark> = [333, 375, 417, 585, 750, 875, 916, 999]
const one_per_thousand = pure_gold / 1000
const max_distance = 5 * one_per_thousand

// The mark is a standard one, within 5 parts per thousand of the target. This shares no constant
// with the code.
pub spec fn is_mark_of(target: Int, mark: Int) -> Bool {
  mark is 333 | 375 | 417 | 585 | 750 | 875 | 916 | 999
    and (mark - 5) * 24_000 <= target <= (mark + 5) * 24_000
}

// The standard mark that's near the target, if there is one.
pub fn mark_for(target: Fineness) -> Mark? {
  claim every wanted: Mark { (result == wanted) == is_mark_of(target, wanted) }

  standard_marks.first_where(mark => (mark * one_per_thousand - target).abs() <= max_distance)
}

// A target may be a little under its mark, as 14k is under 585, so a melt that reaches the target
// may still be too low to stamp.
pub fn can_carry(melt: Fineness, mark: Mark) -> Bool {
  claim result == (melt >= mark * 24_000)

  melt >= mark * one_per_thousand
}
