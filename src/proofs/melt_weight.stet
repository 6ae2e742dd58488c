// Why the melt's weight is right. These use the bound in proofs/row: for any `level` from the
// fine gold's up, a mix has at most that much gold in each step, plus what the scrap has above it.
part of recipes

spec fn covers_at(job: Job, lots: [Lot], size: Int, level: Int) -> Bool {
  level * size + gold_above(job, lots, level) >= needed_gold(job, size)
}

// No level from the target up rules out `size` steps. So if the richest mix of that size falls
// short, it has metal that's below the target, and a heavier one would only have more.
spec fn covers(job: Job, lots: [Lot], size: Int) -> Bool {
  every level: Int {
    if level >= job.target and level >= job.fine_gold { covers_at(job, lots, size, level) }
  }
}

spec fn is_fewest_to_bring_up(job: Job, lots: [Lot], size: Int) -> Bool {
  covers(job, lots, size)
    and (job.fine_gold > job.target or size <= pure_steps(job, lots))
    and every other: Mix {
      if is_on_hand(job, other) and is_pure_enough(job, other) { added_steps(other) >= size }
    }
}

// Adding `size` steps can fail only because of the weight that was asked for.
spec fn is_worth_trying(job: Job, lots: [Lot], size: Int) -> Bool {
  covers(job, lots, size)
    and (needed_gold(job, size) <= 0
      or size > 0
        and (job.fine_gold > job.target
          or size <= pure_steps(job, lots)
          or (piece_steps(job) + size - 1) * job.step.units < least_weight(job)))
}

// The gold that the pieces still lack once all of `taken` has gone in.
spec fn shortfall_after(job: Job, taken: [Lot]) -> Int {
  needed_gold(job, steps_of(job, taken)) - gold_in_all(job, taken)
}

// The lots before `at` are no richer than the level, and the rest are no poorer.
spec fn splits_at(lots: [Lot], at: Int, level: Int) -> Bool {
  0 <= at <= lots.size
    and (every lot in lots[..at] { lot.fineness <= level })
    and (every lot in lots[at..] { lot.fineness >= level })
}

proof fn nothing_to_bring_up(job: Job, lots: [Lot]) {
  require needed_gold(job, 0) <= 0
  claim is_fewest_to_bring_up(job, lots, 0)
}

proof fn more_steps_cover_too(job: Job, lots: [Lot], fewest: Int, size: Int) {
  require covers(job, lots, fewest), fewest <= size
  claim covers(job, lots, size)
}

proof fn all_above(job: Job, lots: [Lot], level: Int) {
  require every lot in lots { lot.fineness >= level }
  claim gold_above(job, lots, level) == gold_in_all(job, lots) - level * steps_of(job, lots)
  claim if level >= job.target { pure_steps(job, lots) == steps_of(job, lots) }

  if lots.size > 0 { all_above(job, lots[..lots.size - 1], level) }
}

// A mix that brings the pieces up has to make up the shortfall with metal that's at most `level`.
proof fn makes_up_the_shortfall(job: Job, lots: [Lot], at: Int, level: Int, other: Mix) {
  require is_permutation(lots, job.scrap), splits_at(lots, at, level), level >= job.fine_gold
  require is_on_hand(job, other), is_pure_enough(job, other)
  claim (added_steps(other) - steps_of(job, lots[at..])) * (level - job.target)
    >= shortfall_after(job, lots[at..])

  nothing_above(job, lots[..at], level)
  all_above(job, lots[at..], level)
  mix_is_bounded(job, lots, other, level)
}

proof fn shortfall_remains(job: Job, lots: [Lot], at: Int) {
  require is_permutation(lots, job.scrap), splits_at(lots, at, job.target)
  require job.fine_gold <= job.target, shortfall_after(job, lots[at..]) > 0
  claim every other: Mix {
    if is_on_hand(job, other) and is_pure_enough(job, other) { false }
  } by {
    makes_up_the_shortfall(job, lots, at, job.target, other)
  }
}

// There are `steps` of the metal that comes after the lots from `at` on, and it has this fineness.
spec fn is_next(job: Job, lots: [Lot], at: Int, fineness: Int, steps: Int) -> Bool {
  fineness == job.fine_gold
    or 0 < at <= lots.size
      and lots[at - 1].fineness == fineness
      and steps <= lots[at - 1].weight.units / job.step.units
}

proof fn richest_first_covers(
  job: Job,
  lots: [Lot],
  at: Int,
  fineness: Int,
  steps: Int,
  level: Int,
) {
  require 0 <= at <= lots.size, is_next(job, lots, at, fineness, steps), steps > 0
  require level >= job.fine_gold,
    shortfall_after(job, lots[at..]) <= steps * (fineness - job.target)
  claim covers_at(job, lots, steps_of(job, lots[at..]) + steps, level)

  all_scrap_is_bounded(job, lots[at..], level)
  prove gold_above(job, lots[..at], level) >= 0
  if fineness != job.fine_gold {
    available = lots[at - 1].weight.units / job.step.units
    prove steps * (fineness - level) <= available * max(fineness - level, 0)
  }
}

proof fn richest_first_is_fewest(job: Job, lots: [Lot], at: Int, fineness: Int, steps: Int) {
  spec gain = fineness - job.target

  require is_permutation(lots, job.scrap), splits_at(lots, at, fineness)
  require is_next(job, lots, at, fineness, steps), fineness >= job.fine_gold, gain > 0, steps > 0
  require (steps - 1) * gain < shortfall_after(job, lots[at..]) <= steps * gain

  claim is_fewest_to_bring_up(job, lots, steps_of(job, lots[at..]) + steps)

  size = steps_of(job, lots[at..]) + steps
  prove every level: Int {
    if level >= job.fine_gold { covers_at(job, lots, size, level) }
  } by {
    richest_first_covers(job, lots, at, fineness, steps, level)
  }

  prove every other: Mix {
    if is_on_hand(job, other) and is_pure_enough(job, other) { added_steps(other) >= size }
  } by {
    makes_up_the_shortfall(job, lots, at, fineness, other)
  }

  if job.fine_gold <= job.target { all_above(job, lots[at..], fineness) }
}
