// Works out a recipe. Every amount is a whole number of scale steps from the start, so nothing is
// rounded after the purity has been judged.
//
// Picture all the metal in a row, a step at a time: a melt's worth of master alloy, then the scrap
// from poorest to richest, then a melt's worth of fine gold. Any stretch of the row that's as long
// as the melt is a mix. Sliding it along makes it richer, and the recipe is the first stretch that
// reaches the target. So fine gold and master alloy go in only where the scrap can't do their job.
import ./measures { Fineness, PositiveWeight, Weight }

part proofs/recipes

pub type Target = Fineness where it > 0
pub data Lot { weight: Weight, fineness: Fineness }

// What the goldsmith wants, and what there is to make it from.
pub data Job {
  weight: PositiveWeight,
  target: Target,
  step: PositiveWeight,
  fine_gold: Fineness,
  scrap: List<Lot>,
}

pub type Steps = Int where it >= 0
pub data Portion { lot: Lot, steps: Steps }

// `scrap` has a portion for every lot, used or not, with the poorest first.
pub data Mix { master_alloy: Steps, scrap: List<Portion>, fine_gold: Steps }

// Even the richest mix of the job's weight is below its target.
pub data Unreachable { richest: Mix }

// The terms that the claims use. They share no arithmetic with the code.
pub spec fn scrap_steps(mix: Mix) -> Int { mix.scrap.sum(portion => portion.steps) }
pub spec fn total_steps(mix: Mix) -> Int { mix.master_alloy + scrap_steps(mix) + mix.fine_gold }

pub spec fn total_gold(job: Job, mix: Mix) -> Int {
  mix.scrap.sum(portion => portion.steps * portion.lot.fineness) + mix.fine_gold * job.fine_gold
}

pub spec fn is_pure_enough(job: Job, mix: Mix) -> Bool {
  total_gold(job, mix) >= total_steps(mix) * job.target
}

pub spec fn is_heavy_enough(job: Job, mix: Mix) -> Bool {
  total_steps(mix) * job.step.units >= job.weight.units
}

// The mix is heavy enough, and less than one step over.
pub spec fn is_the_weight(job: Job, mix: Mix) -> Bool {
  is_heavy_enough(job, mix) and (total_steps(mix) - 1) * job.step.units < job.weight.units
}

// The mix draws on each of the job's lots once, and for no more than it weighs.
pub spec fn is_on_hand(job: Job, mix: Mix) -> Bool {
  is_permutation(mix.scrap.map(portion => portion.lot), job.scrap)
    and every portion in mix.scrap { portion.steps * job.step.units <= portion.lot.weight.units }
}

pub spec fn leaves_a_step(job: Job, portion: Portion) -> Bool {
  (portion.steps + 1) * job.step.units <= portion.lot.weight.units
}

pub spec fn would_do(job: Job, mix: Mix) -> Bool {
  is_pure_enough(job, mix) and is_heavy_enough(job, mix) and is_on_hand(job, mix)
}

// `mix` has at least as much gold for its weight as `other` has.
pub spec fn is_as_rich_as(job: Job, mix: Mix, other: Mix) -> Bool {
  total_gold(job, mix) * total_steps(other) >= total_gold(job, other) * total_steps(mix)
}

// No mix that's on hand, and weighs `lightest` millionths or more, is richer than `mix`.
pub spec fn is_richest_from(job: Job, mix: Mix, lightest: Int) -> Bool {
  every other: Mix {
    if is_on_hand(job, other) and total_steps(other) * job.step.units >= lightest {
      is_as_rich_as(job, mix, other)
    }
  }
}

// The whole steps of scrap that are at or above the target.
pub spec fn pure_steps(job: Job, lots: [Lot]) -> Int {
  lots.sum(lot => if lot.fineness >= job.target { lot.weight.units / job.step.units } else { 0 })
}

// All the scrap that's at or above the target, weighable or not, in millionths.
pub spec fn pure_weight(job: Job, lots: [Lot]) -> Int {
  lots.sum(lot => if lot.fineness >= job.target { lot.weight.units } else { 0 })
}

// The steps in the melt. A weight that falls between two steps is rounded up.
pub fn Job.melt_steps(self) -> Steps { @weight.units.ceil_div(@step.units) }

// The steps that can be weighed out of a lot. What's left below a step stays on the bench.
fn Job.steps_in(self, lot: Lot) -> Steps { lot.weight.units / @step.units }

// The gold in a mix, as its steps times their fineness.
pub fn Job.gold_in(self, mix: Mix) -> i128 {
  proved require is_the_weight(self, mix)
  claim result == total_gold(self, mix)

  var gold = i128(mix.fine_gold) * @fine_gold
  for at, portion in mix.scrap {
    invariant gold <= (mix.fine_gold + mix.scrap[..at].sum(each => each.steps)) * 24_000_000

    gold += i128(portion.steps) * portion.lot.fineness
  }

  gold
}

fn Job.is_met_by(self, mix: Mix) -> Bool {
  proved require is_the_weight(self, mix)

  @gold_in(mix) >= i128(@melt_steps()) * @target
}

// How many steps of a metal that has `available` lie before `position`, counting from its start.
fn steps_before(position: i128, available: Steps) -> Steps { Int(position.clamp(0, available)) }

// The stretch of `size` steps that ends `end` steps past the master alloy. `lots` is poorest first.
fn Job.mix_at(self, lots: [Lot], size: Steps, end: i128) -> Mix {
  claim result.scrap.map(portion => portion.lot) == lots
  claim every portion in result.scrap { portion.steps <= @steps_in(portion.lot) }
  claim if 0 <= end <= steps_of(self, lots) + size { total_steps(result) == size }
  claim total_gold(self, result) == gold_at(self, lots, size, end)
  claim result.fine_gold == within(end - steps_of(self, lots), size)
  claim result.master_alloy == size - within(end, size)
  claim if end <= size { takes_all_before(self, lots, end, result.scrap) }

  var scrap = List<Portion>(), lot_start: i128 = 0
  for at, lot in lots {
    invariant lot_start == steps_of(self, lots[..at]) and lot_start >= 0
    invariant scrap.sum(portion => portion.steps * portion.lot.fineness)
      == gold_before(self, lots[..at], end) - gold_before(self, lots[..at], end - size)

    available = @steps_in(lot)
    skipped = steps_before(end - size - lot_start, available)
    scrap.push(Portion { lot, steps: steps_before(end - lot_start, available) - skipped })
    lot_start += available
  }

  Mix {
    master_alloy: size - steps_before(end, size),
    scrap,
    fine_gold: steps_before(end - lot_start, size),
  }
}

// Where the richest stretch ends. That's the end of the row, unless some scrap is purer than the
// fine gold, and then it stops before it would leave that scrap behind.
fn Job.richest_end(self, lots: [Lot], size: Steps) -> i128 {
  claim 0 <= result <= steps_of(self, lots) + size
  claim result == steps_of(self, lots) + max(size - purer_steps(self, lots), 0)

  var all_scrap: i128 = 0, purer_scrap: i128 = 0
  for lot in lots {
    all_scrap += @steps_in(lot)
    if lot.fineness > @fine_gold { purer_scrap += @steps_in(lot) }
  }

  all_scrap + max(size - purer_scrap, 0)
}

pub fn plan(job: Job) -> Mix {
  claim never panics
  claim terminates

  claim if succeeds { is_pure_enough(job, result) }
  claim if succeeds { is_on_hand(job, result) }
  claim if succeeds { is_the_weight(job, result) }

  // The gold beyond the target weighs less than one step.
  claim if succeeds {
    total_gold(job, result) - total_steps(result) * job.target < 24_000_000
  }

  // A job is refused only if no mix would do, even a heavier one.
  claim if fails {
    every other: Mix { not would_do(job, other) }
  }

  // The mix that a refusal names could be made, and none that's heavy enough is richer.
  claim if fails Unreachable { richest } {
    is_on_hand(job, richest) and is_the_weight(job, richest) and not is_pure_enough(job, richest)
  }

  claim if fails Unreachable { richest } { is_richest_from(job, richest, job.weight.units) }

  // The reasons for a refusal are true.
  claim if fails { job.fine_gold < job.target }
  claim if fails {
    pure_steps(job, job.scrap) * job.step.units < job.weight.units
  }

  // No mix that would do has less fine gold.
  claim if succeeds {
    every other: Mix {
      if would_do(job, other) { other.fine_gold >= result.fine_gold }
    }
  }

  // Scrap that stays on the bench while master alloy goes in is richer than the target, and no fine
  // gold goes in then.
  claim if succeeds and result.master_alloy > 0 {
    every portion in result.scrap {
      if leaves_a_step(job, portion) { portion.lot.fineness > job.target and result.fine_gold == 0 }
    }
  }

  // More scrap can't take the master alloy's place without putting more gold in the melt.
  claim if succeeds and result.master_alloy > 0 {
    every other: Mix {
      if is_on_hand(job, other) and scrap_steps(other) > scrap_steps(result) {
        total_gold(job, other) > total_gold(job, result)
      }
    }
  }

  lots = job.scrap.sorted_by(lot => lot.fineness)
  size = job.melt_steps()

  richest_end = job.richest_end(lots, size)
  richest = job.mix_at(lots, size, richest_end)
  if not job.is_met_by(richest) {
    proof nothing_beats_the_richest(job, lots, size, richest_end)
    fail Unreachable { richest }
  }

  // The stretch that ends at 0 is all master alloy, which is below any target.
  var too_poor: i128 = 0, rich_enough = richest_end
  while rich_enough - too_poor > 1 {
    invariant 0 <= too_poor < rich_enough <= richest_end

    // The search ends on two neighboring stretches, of which only the second reaches the target.
    invariant gold_at(job, lots, size, too_poor) < size * job.target
    invariant gold_at(job, lots, size, rich_enough) >= size * job.target

    middle = too_poor + (rich_enough - too_poor) / 2
    is_met = job.is_met_by(job.mix_at(lots, size, middle))
    if is_met { rich_enough = middle } else { too_poor = middle }
  }

  proof sliding_adds_one_step(job, lots, size, too_poor)
  proof more_fine_gold_is_needed(job, lots, size, too_poor)
  mix = job.mix_at(lots, size, rich_enough)
  proof if mix.master_alloy > 0 { scrap_comes_first(job, lots, size, rich_enough, mix.scrap) }
  mix
}
