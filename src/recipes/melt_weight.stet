// Works out how heavy the melt is. With no pieces, it's the weight that was asked for. With pieces,
// it may have to be heavier: to hold them, to thin rich ones, or to bring poor ones up.
part of recipes

// How many steps go into the melt besides the pieces. If no mix of that weight reaches the target,
// no heavier one does.
fn Job.steps_to_add(self, lots: [Lot]) -> Steps {
  proved require is_the_scrap(self, lots)
  claim if fails Refusal(why) {
    (why is :too_heavy | :pieces_too_poor) and is_true_reason(self, why)
  }

  claim if succeeds {
    is_size_of_the_weight(self, result) and is_worth_trying(self, lots, result)
  }

  claim if succeeds {
    every other: Mix {
      if would_do(self, other)
          and (thins_the_pieces(self, other) or needed_gold(self, result) > 0) {
        added_steps(other) >= result
      }
    }
  }

  if @pieces.is_empty() {
    proof nothing_to_bring_up(self, lots)
    return @asked_steps()
  }

  most = max_weight.units / @step.units
  pieces = @steps_in_pieces()
  if pieces > most { fail Refusal.too_heavy }

  to_bring_up = @steps_to_bring_up(lots) else fail Refusal.pieces_too_poor
  thinned = @gold_in_pieces() / @target
  melt = max(max(thinned, @asked_steps()), pieces + to_bring_up)
  if melt > most { fail Refusal.too_heavy }
  proof more_steps_cover_too(self, lots, to_bring_up, melt - pieces)
  Int(melt - pieces)
}

// The lightest melt that's heavy enough. If no weight was asked for, any is.
pub fn Job.lightest_weight(self) -> Weight {
  claim result.units == least_weight(self)

  @weight else 0
}

// The steps that were asked for. A weight that falls between two steps is rounded up.
fn Job.asked_steps(self) -> Steps { @lightest_weight().units.ceil_div(@step.units) }

// The fewest steps that bring the pieces up to the target, if any do. It takes the richest metal
// first, and each step makes up for as much as it's above the target. `lots` is poorest first.
fn Job.steps_to_bring_up(self, lots: [Lot]) -> i128? {
  proved require is_the_scrap(self, lots), piece_steps(self) <= max_weight.units
  claim if result is some(fewest) {
    0 <= fewest <= max(needed_gold(self, 0), 0)
      and (fewest > 0 or needed_gold(self, 0) <= 0)
      and is_fewest_to_bring_up(self, lots, fewest)
  } else {
    never_brings_up(self)
  }

  var steps: i128 = 0, shortfall = @gold_to_add(0)
  if shortfall <= 0 {
    proof nothing_to_bring_up(self, lots)
    return 0
  }

  spec var untaken = lots.size
  for at, lot in reverse lots {
    invariant untaken == at and steps == steps_of(self, lots[at..]) and steps >= 0
    invariant shortfall == shortfall_after(self, lots[at..]) and shortfall > 0
    invariant steps + shortfall <= needed_gold(self, 0)
    invariant every i in at..lots.size { lots[i].fineness > max(@target, @fine_gold) }

    if lot.fineness <= max(@target, @fine_gold) { break }
    gain = lot.fineness - @target
    available = i128(@steps_in(lot))
    if available * gain >= shortfall {
      last_steps = steps_to_cover(shortfall, gain)
      proof richest_first_is_fewest(self, lots, untaken, lot.fineness, last_steps)
      return steps + last_steps
    }

    steps += available
    shortfall -= available * gain
    spec untaken -= 1
  }

  if @fine_gold <= @target {
    proof shortfall_remains(self, lots, untaken)
    return none
  }

  fine_steps = steps_to_cover(shortfall, @fine_gold - @target)
  proof richest_first_is_fewest(self, lots, untaken, @fine_gold, fine_steps)
  steps + fine_steps
}

fn steps_to_cover(shortfall: i128, gain: Int) -> i128 {
  proved require shortfall > 0, gain > 0
  claim 0 < result <= shortfall and (result - 1) * gain < shortfall <= result * gain

  (shortfall - 1) / gain + 1
}
