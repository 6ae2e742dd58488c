// Why the search of the row finds the best mix, and why no mix would do when it finds none.
part of recipes

spec fn steps_of(job: Job, lots: [Lot]) -> Int {
  lots.sum(lot => lot.weight.units / job.step.units)
}

// `lots` is the job's scrap, poorest first.
spec fn is_the_scrap(job: Job, lots: [Lot]) -> Bool {
  is_permutation(lots, job.scrap) and is_poorest_first(lots)
}

// A mix that adds `size` steps is the weight, and its sums can't overflow.
spec fn is_size_of_the_weight(job: Job, size: Int) -> Bool {
  melt = piece_steps(job) + size
  melt <= max_weight.units
    and melt * job.step.units >= least_weight(job)
    and piece_gold(job) < (melt + 1) * job.target
    and if job.pieces.is_empty() {
      (melt - 1) * job.step.units < least_weight(job)
    } else {
      melt * job.step.units <= max_weight.units
    }
}

// A mix that a recipe of `size` steps mustn't have more fine gold than.
spec fn is_rival(job: Job, size: Int, other: Mix) -> Bool {
  would_do(job, other) and (job.pieces.is_empty() or added_steps(other) == size)
}

spec fn within(position: Int, available: Int) -> Int { max(0, min(position, available)) }

// The gold in the first `position` steps of the scrap.
spec fn gold_before(job: Job, lots: [Lot], position: Int) -> Int {
  claim if position <= 0 { result == 0 }

  last = lots.last() else return 0
  rest = lots[..lots.size - 1]
  gold_before(job, rest, position)
    + within(position - steps_of(job, rest), last.weight.units / job.step.units) * last.fineness
}

// The gold in the stretch of the row that `mix_at` takes.
spec fn gold_at(job: Job, lots: [Lot], size: Steps, end: Int) -> Int {
  gold_before(job, lots, end)
    - gold_before(job, lots, end - size)
    + within(end - steps_of(job, lots), size) * job.fine_gold
}

proof fn gold_in_one_step(job: Job, lots: [Lot], position: Int) {
  claim 0 <= gold_before(job, lots, position + 1) - gold_before(job, lots, position) <= 24_000_000
  claim if position >= steps_of(job, lots) {
    gold_before(job, lots, position + 1) == gold_before(job, lots, position)
  }

  if lots.size > 0 { gold_in_one_step(job, lots[..lots.size - 1], position) }
}

proof fn sliding_adds_one_step(job: Job, lots: [Lot], size: Steps, end: Int) {
  claim gold_at(job, lots, size, end + 1) <= gold_at(job, lots, size, end) + 24_000_000

  gold_in_one_step(job, lots, end)
  gold_in_one_step(job, lots, end - size)
}

// The next lemmas show that no other mix does better. For any fineness `level`, a mix has at most
// that much gold in each step, plus all that the scrap holds above the level, plus what its fine
// gold does. A stretch that takes the richest scrap has exactly that much, at its poorest step's
// level.
spec fn gold_above(job: Job, lots: [Lot], level: Int) -> Int {
  lots.sum(lot => (lot.weight.units / job.step.units) * max(lot.fineness - level, 0))
}

spec fn purer_steps(job: Job, lots: [Lot]) -> Int {
  lots.sum(lot => if lot.fineness > job.fine_gold { lot.weight.units / job.step.units } else { 0 })
}

spec fn is_poorest_first(lots: [Lot]) -> Bool {
  every j in 0..lots.size {
    every i in 0..j { lots[i].fineness <= lots[j].fineness }
  }
}

// The fineness of one step of the scrap, or 0 for the master alloy before it.
spec fn fineness_at(job: Job, lots: [Lot], position: Int) -> Int {
  claim result >= 0
  claim result == 0 or any lot in lots { lot.fineness == result }

  last = lots.last() else return 0
  rest = lots[..lots.size - 1]
  if position >= steps_of(job, rest) { last.fineness } else { fineness_at(job, rest, position) }
}

// The gold in the scrap from `position` on.
spec fn gold_from(job: Job, lots: [Lot], position: Int) -> Int {
  gold_before(job, lots, steps_of(job, lots)) - gold_before(job, lots, position)
}

spec fn gold_in_all(job: Job, lots: [Lot]) -> Int {
  lots.sum(lot => (lot.weight.units / job.step.units) * lot.fineness)
}

proof fn no_gold_past_the_scrap(job: Job, lots: [Lot], position: Int) {
  require position >= steps_of(job, lots)
  claim gold_before(job, lots, position) == gold_in_all(job, lots)

  if lots.size > 0 { no_gold_past_the_scrap(job, lots[..lots.size - 1], position) }
}

proof fn nothing_above(job: Job, lots: [Lot], level: Int) {
  require every lot in lots { lot.fineness <= level }
  claim gold_above(job, lots, level) == 0
}

// A level fits a position if it divides the scrap before it from the scrap after it.
spec fn fits(job: Job, lots: [Lot], position: Int, level: Int) -> Bool {
  gold_from(job, lots, position)
    == level * (steps_of(job, lots) - position) + gold_above(job, lots, level)
}

proof fn own_fineness_fits(job: Job, lots: [Lot], position: Int) {
  require is_poorest_first(lots), position <= steps_of(job, lots)
  claim fits(job, lots, position, fineness_at(job, lots, position))

  last = lots.last() else return
  rest = lots[..lots.size - 1]
  no_gold_past_the_scrap(job, rest, steps_of(job, rest))
  no_gold_past_the_scrap(job, rest, steps_of(job, lots))
  if position >= steps_of(job, rest) {
    no_gold_past_the_scrap(job, rest, position)
    nothing_above(job, lots, last.fineness)
  } else {
    own_fineness_fits(job, rest, position)
    prove fineness_at(job, rest, position) <= last.fineness
  }
}

proof fn fine_gold_fits(job: Job, lots: [Lot]) {
  require is_poorest_first(lots)
  claim fits(job, lots, steps_of(job, lots) - purer_steps(job, lots), job.fine_gold)

  last = lots.last() else return
  rest = lots[..lots.size - 1]
  no_gold_past_the_scrap(job, rest, steps_of(job, rest))
  no_gold_past_the_scrap(job, rest, steps_of(job, lots))
  if last.fineness > job.fine_gold { fine_gold_fits(job, rest) }
}

proof fn purer_scrap_is_last(job: Job, lots: [Lot], position: Int) {
  require is_poorest_first(lots), position < steps_of(job, lots)
  claim (fineness_at(job, lots, position) > job.fine_gold)
    == (position >= steps_of(job, lots) - purer_steps(job, lots))

  last = lots.last() else return
  rest = lots[..lots.size - 1]
  prove if last.fineness <= job.fine_gold { purer_steps(job, lots) == 0 }
  if position < steps_of(job, rest) { purer_scrap_is_last(job, rest, position) }
}

proof fn portions_are_bounded(job: Job, portions: [Portion], level: Int) {
  require every portion in portions { portion.steps * job.step.units <= portion.lot.weight.units }
  claim portions.sum(portion => portion.steps * portion.lot.fineness)
    <= level * portions.sum(portion => portion.steps)
      + gold_above(job, portions.map(portion => portion.lot), level)

  last = portions.last() else return
  portions_are_bounded(job, portions[..portions.size - 1], level)
  available = last.lot.weight.units / job.step.units
  prove last.steps * (last.lot.fineness - level) <= available * max(last.lot.fineness - level, 0)
}

proof fn mix_is_bounded(job: Job, lots: [Lot], mix: Mix, level: Int) {
  require is_permutation(lots, job.scrap), is_on_hand(job, mix), level >= 0
  claim added_gold(job, mix)
    <= level * added_steps(mix)
      + gold_above(job, lots, level)
      + mix.fine_gold * (job.fine_gold - level)

  portions_are_bounded(job, mix.scrap, level)
}

// If a stretch that takes the richest scrap falls short, so does any mix whose fine gold doesn't
// give it more above the level.
proof fn falls_short_too(job: Job, lots: [Lot], size: Steps, end: Int, level: Int, other: Mix) {
  spec fine_steps = end - steps_of(job, lots)

  require is_size_of_the_weight(job, size)
  require is_permutation(lots, job.scrap), 0 <= fine_steps <= size
  require level >= 0,
    fits(job, lots, end - size, level),
    gold_at(job, lots, size, end) < needed_gold(job, size)
  require 0 <= fine_steps * (job.fine_gold - level)
  require other.fine_gold * (job.fine_gold - level) <= fine_steps * (job.fine_gold - level)

  claim not is_rival(job, size, other)

  if not is_rival(job, size, other) { return }
  no_gold_past_the_scrap(job, lots, end)
  no_gold_past_the_scrap(job, lots, steps_of(job, lots))
  mix_is_bounded(job, lots, other, level)
  prove gold_at(job, lots, size, end)
    == level * size + gold_above(job, lots, level) + fine_steps * (job.fine_gold - level)
  prove gold_above(job, lots, level) >= 0

  // So with no pieces, the extra steps of a heavier mix only take it further from the target.
  if job.pieces.is_empty() { prove level < job.target and added_steps(other) >= size }
}

// The fineness of the poorest metal in the richest stretch.
spec fn richest_level(job: Job, lots: [Lot], size: Steps) -> Int {
  if purer_steps(job, lots) < size { return job.fine_gold }
  fineness_at(job, lots, steps_of(job, lots) - size)
}

proof fn richest_meets_the_bound(job: Job, lots: [Lot], size: Steps, end: Int) {
  spec level = richest_level(job, lots, size)

  require size > 0
  require is_poorest_first(lots)
  require end == steps_of(job, lots) + max(size - purer_steps(job, lots), 0)

  claim level >= job.fine_gold
  claim gold_at(job, lots, size, end) == level * size + gold_above(job, lots, level)

  no_gold_past_the_scrap(job, lots, end)
  prove gold_at(job, lots, size, end)
    == gold_from(job, lots, end - size) + (end - steps_of(job, lots)) * job.fine_gold
  if purer_steps(job, lots) < size {
    fine_gold_fits(job, lots)
  } else {
    own_fineness_fits(job, lots, end - size)
    purer_scrap_is_last(job, lots, end - size)
  }
}

proof fn pure_scrap_is_above(job: Job, lots: [Lot], level: Int) {
  require level <= job.target
  claim gold_above(job, lots, level)
    >= pure_steps(job, lots) * (job.target - level) + gold_above(job, lots, job.target)

  if lots.size > 0 { pure_scrap_is_above(job, lots[..lots.size - 1], level) }
}

// A heavier mix only spreads the gold above the level more thinly.
proof fn is_no_richer(job: Job, lots: [Lot], size: Steps, level: Int, gold: Int, other: Mix) {
  require is_permutation(lots, job.scrap), is_on_hand(job, other), added_steps(other) >= size
  require job.fine_gold <= level < job.target, gold == level * size + gold_above(job, lots, level)
  require gold < needed_gold(job, size)

  claim gold * added_steps(other) >= added_gold(job, other) * size
  claim not is_pure_enough(job, other)

  above = gold_above(job, lots, level)
  steps = added_steps(other)
  mix_is_bounded(job, lots, other, level)
  prove above >= 0
  prove added_gold(job, other) <= level * steps + above
  prove added_gold(job, other) * size <= (level * steps + above) * size
}

proof fn nothing_beats_the_richest(job: Job, lots: [Lot], size: Steps, end: Int) {
  require is_the_scrap(job, lots), is_worth_trying(job, lots, size)
  require end == steps_of(job, lots) + max(size - purer_steps(job, lots), 0)
  require 0 <= gold_at(job, lots, size, end) < needed_gold(job, size)

  claim lacks_pure_metal(job)
  claim every other: Mix {
    if is_on_hand(job, other) and is_heavy_enough(job, other) {
      gold_at(job, lots, size, end) * added_steps(other) >= added_gold(job, other) * size
        and not is_pure_enough(job, other)
    }
  } by {
    is_no_richer(
      job,
      lots,
      size,
      richest_level(job, lots, size),
      gold_at(job, lots, size, end),
      other,
    )
  }

  level = richest_level(job, lots, size)
  richest_meets_the_bound(job, lots, size, end)

  // The richest mix meets the bound at its own level and still falls short.
  prove not covers_at(job, lots, size, level)

  // So the richest mix already has metal that's below the target, and more of it can't help.
  prove level < job.target
  prove covers_at(job, lots, size, job.target)
  pure_scrap_is_above(job, lots, level)
  prove pure_steps(job, lots) < size
}

proof fn more_fine_gold_is_needed(job: Job, lots: [Lot], size: Steps, end: Int) {
  require is_size_of_the_weight(job, size)
  require is_the_scrap(job, lots)
  require end < steps_of(job, lots) + max(size - purer_steps(job, lots), 0)
  require gold_at(job, lots, size, end) < needed_gold(job, size)
  claim every other: Mix {
    if is_rival(job, size, other) { other.fine_gold > end - steps_of(job, lots) }
  }

  if end < steps_of(job, lots) { return }
  start = end - size
  own_fineness_fits(job, lots, start)
  purer_scrap_is_last(job, lots, start)
  prove every other: Mix {
    if other.fine_gold <= end - steps_of(job, lots) { not is_rival(job, size, other) }
  } by {
    falls_short_too(job, lots, size, end, fineness_at(job, lots, start), other)
  }
}

// The rest is about a stretch that still has master alloy in it, and so takes the poorest scrap.
spec fn takes_all_before(job: Job, lots: [Lot], end: Int, portions: [Portion]) -> Bool {
  portions.size <= lots.size and every i in 0..portions.size {
    portions[i].lot == lots[i]
      and portions[i].steps
        == within(end - steps_of(job, lots[..i]), lots[i].weight.units / job.step.units)
  }
}

// The bound on a mix's gold holds for what it leaves behind too.
proof fn leftovers_are_bounded(job: Job, portions: [Portion], level: Int) {
  spec lots = portions.map(portion => portion.lot)

  require every portion in portions { portion.steps * job.step.units <= portion.lot.weight.units }

  claim portions.sum(portion => portion.steps) <= steps_of(job, lots)
  claim gold_in_all(job, lots) - portions.sum(portion => portion.steps * portion.lot.fineness)
    <= level * (steps_of(job, lots) - portions.sum(portion => portion.steps))
      + gold_above(job, lots, level)

  last = portions.last() else return
  leftovers_are_bounded(job, portions[..portions.size - 1], level)
  available = last.lot.weight.units / job.step.units
  prove last.steps <= available
  prove (available - last.steps) * (last.lot.fineness - level)
    <= available * max(last.lot.fineness - level, 0)
}

proof fn all_scrap_is_bounded(job: Job, lots: [Lot], level: Int) {
  claim gold_in_all(job, lots) <= level * steps_of(job, lots) + gold_above(job, lots, level)

  last = lots.last() else return
  all_scrap_is_bounded(job, lots[..lots.size - 1], level)
  available = last.weight.units / job.step.units
  prove available * (last.fineness - level) <= available * max(last.fineness - level, 0)
}

proof fn later_lots_are_no_poorer(job: Job, lots: [Lot], position: Int, at: Int) {
  require is_poorest_first(lots), 0 <= at < lots.size
  require position < steps_of(job, lots[..at]) + lots[at].weight.units / job.step.units
  claim position < steps_of(job, lots)
  claim fineness_at(job, lots, position) <= lots[at].fineness

  if at < lots.size - 1 {
    later_lots_are_no_poorer(job, lots[..lots.size - 1], position, at)
  }
}

spec fn steps_with_no_gold(job: Job, lots: [Lot]) -> Int {
  lots.sum(lot => if lot.fineness == 0 { lot.weight.units / job.step.units } else { 0 })
}

proof fn gold_free_scrap_is_first(job: Job, lots: [Lot], position: Int) {
  spec gold_free = steps_with_no_gold(job, lots)

  require is_poorest_first(lots)

  claim gold_free <= steps_of(job, lots)
  claim if lots.last() is some(richest) and richest.fineness == 0 {
    gold_free == steps_of(job, lots)
  }

  claim if position <= gold_free or gold_free == steps_of(job, lots) {
    gold_before(job, lots, position) == 0
  }

  claim if gold_free <= position < steps_of(job, lots) { fineness_at(job, lots, position) > 0 }

  if lots.size > 0 {
    gold_free_scrap_is_first(job, lots[..lots.size - 1], position)
  }
}

// Scrap that's left while master alloy goes in is richer than this.
spec fn floor_of_leftovers(job: Job) -> Int {
  if job.pieces.is_empty() { job.target } else { 0 }
}

// The stretch has all the gold that it needs, and takes any scrap that has none.
spec fn is_enough(job: Job, lots: [Lot], size: Steps, end: Int) -> Bool {
  if needed_gold(job, size) > 0 {
    gold_at(job, lots, size, end) >= needed_gold(job, size)
  } else {
    end == steps_with_no_gold(job, lots)
  }
}

// The next step is at least as rich as the scrap that made up for the master alloy.
proof fn next_step_is_rich(job: Job, lots: [Lot], size: Steps, end: Int) {
  require is_poorest_first(lots), 0 <= end < size, end < steps_of(job, lots)
  require is_enough(job, lots, size, end)
  claim fineness_at(job, lots, end) > floor_of_leftovers(job)

  level = fineness_at(job, lots, end)
  gold_free_scrap_is_first(job, lots, end)
  own_fineness_fits(job, lots, end)
  no_gold_past_the_scrap(job, lots, steps_of(job, lots))
  all_scrap_is_bounded(job, lots, level)
  prove gold_at(job, lots, size, end) == gold_before(job, lots, end)
  prove gold_before(job, lots, end) <= level * end
}

proof fn more_scrap_has_more_gold(job: Job, lots: [Lot], size: Steps, end: Int, other: Mix) {
  require is_the_scrap(job, lots), 0 <= end < size
  require is_enough(job, lots, size, end)
  require is_on_hand(job, other), scrap_steps(other) > min(end, steps_of(job, lots))
  claim added_gold(job, other) > gold_at(job, lots, size, end)

  level = fineness_at(job, lots, end)
  leftovers_are_bounded(job, other.scrap, level)
  prove end < scrap_steps(other) <= steps_of(job, lots)
  prove gold_at(job, lots, size, end) == gold_before(job, lots, end)
  next_step_is_rich(job, lots, size, end)
  own_fineness_fits(job, lots, end)
  no_gold_past_the_scrap(job, lots, steps_of(job, lots))
  prove added_gold(job, other) >= gold_before(job, lots, end) + level * (scrap_steps(other) - end)
}

proof fn scrap_comes_first(job: Job, lots: [Lot], size: Steps, end: Int, portions: [Portion]) {
  require is_the_scrap(job, lots), 0 <= end < size
  require is_enough(job, lots, size, end)
  require takes_all_before(job, lots, end, portions)
  claim every portion in portions {
    if leaves_a_step(job, portion) {
      portion.lot.fineness > floor_of_leftovers(job) and end < steps_of(job, lots)
    }
  }

  claim every other: Mix {
    if is_on_hand(job, other) and scrap_steps(other) > min(end, steps_of(job, lots)) {
      added_gold(job, other) > gold_at(job, lots, size, end)
    }
  } by {
    more_scrap_has_more_gold(job, lots, size, end, other)
  }

  prove every i in 0..portions.size {
    if leaves_a_step(job, portions[i]) {
      lots[i].fineness > floor_of_leftovers(job) and end < steps_of(job, lots)
    }
  } by {
    later_lots_are_no_poorer(job, lots, end, i)
    next_step_is_rich(job, lots, size, end)
  }
}
