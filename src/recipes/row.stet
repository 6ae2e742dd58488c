// Searches for the mix, once the melt's weight is known.
//
// Picture all the metal in a row, a step at a time: a melt's worth of master alloy, then the scrap
// from poorest to richest, then a melt's worth of fine gold. Any stretch of the row that's as long
// as the melt is a mix. Sliding it along makes it richer, and the recipe is the first stretch that
// reaches the target. So fine gold and master alloy go in only where the scrap can't do their job.
//
// Pieces aren't in the row, since they all go in. They decide how long the stretch is, and how much
// gold it needs.
part of recipes

// How many steps of a metal that has `available` lie before `position`, counting from its start.
fn steps_before(position: i128, available: Steps) -> Steps { Int(position.clamp(0, available)) }

// The stretch of `size` steps that ends `end` steps past the master alloy. `lots` is poorest first.
fn Job.mix_at(self, lots: [Lot], size: Steps, end: i128) -> Mix {
  claim result.scrap.map(portion => portion.lot) == lots
  claim every portion in result.scrap { portion.steps <= @steps_in(portion.lot) }
  claim if 0 <= end <= steps_of(self, lots) + size { added_steps(result) == size }
  claim added_gold(self, result) == gold_at(self, lots, size, end)
  claim result.fine_gold == within(end - steps_of(self, lots), size)
  claim result.master_alloy == size - within(end, size)
  claim if end <= size { takes_all_before(self, lots, end, result.scrap) }

  var scrap = List<Portion>(), lot_start: i128 = 0
  for at, lot in lots {
    invariant lot_start == steps_of(self, lots[..at]) and lot_start >= 0
    invariant scrap.sum(portion => portion.steps * portion.lot.fineness)
      == gold_before(self, lots[..at], end) - gold_before(self, lots[..at], end - size)

    available = @steps_in(lot)
    skipped = steps_before(end - size - lot_start, available)
    scrap.push(Portion { lot, steps: steps_before(end - lot_start, available) - skipped })
    lot_start += available
  }

  Mix {
    master_alloy: size - steps_before(end, size),
    scrap,
    fine_gold: steps_before(end - lot_start, size),
  }
}

// Where the richest stretch ends. That's the end of the row, unless some scrap is purer than the
// fine gold, and then it stops before it would leave that scrap behind.
fn Job.richest_end(self, lots: [Lot], size: Steps) -> i128 {
  claim 0 <= result <= steps_of(self, lots) + size
  claim result == steps_of(self, lots) + max(size - purer_steps(self, lots), 0)

  var all_scrap: i128 = 0, purer_scrap: i128 = 0
  for lot in lots {
    all_scrap += @steps_in(lot)
    if lot.fineness > @fine_gold { purer_scrap += @steps_in(lot) }
  }

  all_scrap + max(size - purer_scrap, 0)
}

// Where the first stretch ends that has `needed` gold. The richest one has to have that much.
fn Job.first_end(self, lots: [Lot], size: Steps, needed: i128) -> i128 {
  proved require is_the_scrap(self, lots), is_size_of_the_weight(self, size)
  proved require needed == needed_gold(self, size),
    gold_at(self, lots, size, steps_of(self, lots) + max(size - purer_steps(self, lots), 0))
      >= needed

  claim 0 <= result <= steps_of(self, lots) + size
  claim if needed > 0 {
    needed <= gold_at(self, lots, size, result) < needed + 24_000_000
  } else {
    gold_at(self, lots, size, result) == 0 and result == min(steps_with_no_gold(self, lots), size)
  }

  claim every other: Mix {
    if is_rival(self, size, other) { other.fine_gold >= result - steps_of(self, lots) }
  }

  // If no gold is needed, scrap that has none still goes in before master alloy.
  if needed <= 0 {
    end = min(@gold_free_steps(lots), size)
    proof gold_free_scrap_is_first(self, lots, end)
    return end
  }

  // The stretch that ends at 0 is all master alloy, so it has no gold.
  var short_end: i128 = 0, enough_end = @richest_end(lots, size)
  while enough_end - short_end > 1 {
    invariant 0 <= short_end < enough_end <= @richest_end(lots, size)

    // The search ends on two neighboring stretches, of which only the second has enough gold.
    invariant gold_at(self, lots, size, short_end) < needed
    invariant gold_at(self, lots, size, enough_end) >= needed

    middle = short_end + (enough_end - short_end) / 2
    is_enough = @gold_added_by(@mix_at(lots, size, middle)) >= needed
    if is_enough { enough_end = middle } else { short_end = middle }
  }

  proof sliding_adds_one_step(self, lots, size, short_end)
  proof more_fine_gold_is_needed(self, lots, size, short_end)
  enough_end
}

fn Job.gold_free_steps(self, lots: [Lot]) -> i128 {
  claim result == steps_with_no_gold(self, lots) and result >= 0

  var steps: i128 = 0
  for lot in lots {
    if lot.fineness == 0 { steps += @steps_in(lot) }
  }

  steps
}
