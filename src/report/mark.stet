// What --stamp adds to the end of the Purity line.
part of report

// The whole melt has at least `mark` parts of gold in a thousand.
spec fn reaches_mark(job: Job, mix: Mix, mark: Int) -> Bool {
  total_gold(job, mix) * 1000 >= total_steps(job, mix) * 24_000_000 * mark
}

// What a goldsmith takes each statement about the mark to mean. Other words count as false.
spec fn is_true_of_mark(job: Job, mix: Mix, words: Str) -> Bool {
  if words == "; no standard mark" {
    return every mark: Int { not is_mark_of(job.target, mark) }
  }

  any mark: Int {
    is_mark_of(job.target, mark)
      and if reaches_mark(job, mix, mark) {
        words == "; stamp it {mark}"
      } else {
        words == "; too low for the {mark} mark (ask for --karat {mark})"
      }
  }
}

fn mark_note(job: Job, mix: Mix) -> Text {
  proved require is_the_weight(job, mix)

  // The work is never stamped as finer than it is, or with another target's mark. Nor is a mark
  // ever said to be missed, or not to exist, unless that's so. A target has at most one mark, so
  // a melt that reaches it is always told to stamp it.
  claim is_true_of_mark(job, mix, result)

  mark = marks.mark_for(job.target) else return "; no standard mark"
  if marks.can_carry(fineness_of(job, mix), mark) { return "; stamp it {mark}" }
  "; too low for the {mark} mark (ask for --karat {mark})"
}
