// Works out a recipe. Every amount is a whole number of scale steps from the start, so nothing is
// rounded after the purity has been judged.
//
// Picture all the metal in a row, a step at a time: a melt's worth of master alloy, then the scrap
// from poorest to richest, then a melt's worth of fine gold. Any stretch of the row that's as long
// as the melt is a mix. Sliding it along makes it richer, and the recipe is the first stretch that
// reaches the target. So fine gold and master alloy go in only where the scrap can't do their job.
//
// Pieces aren't in the row, since they all go in. They decide how long the stretch is, and how much
// gold it needs.
import ./measures { Fineness, PositiveWeight, Weight, max_weight }

part proofs/pieces, proofs/recipes

pub type Target = Fineness where it > 0
pub data Lot { weight: Weight, fineness: Fineness }

// A piece goes in whole, so it weighs a whole number of steps.
pub type PieceSteps = Int where it > 0
pub data Piece { steps: PieceSteps, fineness: Fineness }

// What the goldsmith wants, and what there is to make it from.
pub data Job {
  weight: PositiveWeight?,  // None means whatever the pieces make.
  target: Target,
  step: PositiveWeight,
  fine_gold: Fineness,
  scrap: List<Lot>,
  pieces: List<Piece> = [],
} where weight is not none or not pieces.is_empty()

pub type Steps = Int where it >= 0
pub data Portion { lot: Lot, steps: Steps }

// What's added to the job's pieces. `scrap` has a portion for every lot, used or not, with the
// poorest first.
pub data Mix { master_alloy: Steps, scrap: List<Portion>, fine_gold: Steps }

pub type Refusal =
  | too_poor(richest: Mix)  // There are no pieces, and even the richest mix is below the target.
  | pieces_too_poor         // Nothing brings the pieces up to the target, at any weight.
  | too_little              // The pieces and the scrap that's pure enough don't make the weight.
  | too_heavy               // With the pieces in it, the melt would weigh over a trillion.

// The terms that the claims use. They share no arithmetic with the code.
pub spec fn piece_steps(job: Job) -> Int { job.pieces.sum(piece => piece.steps) }
pub spec fn piece_gold(job: Job) -> Int { job.pieces.sum(piece => piece.steps * piece.fineness) }
pub spec fn scrap_steps(mix: Mix) -> Int { mix.scrap.sum(portion => portion.steps) }
pub spec fn added_steps(mix: Mix) -> Int { mix.master_alloy + scrap_steps(mix) + mix.fine_gold }

pub spec fn added_gold(job: Job, mix: Mix) -> Int {
  mix.scrap.sum(portion => portion.steps * portion.lot.fineness) + mix.fine_gold * job.fine_gold
}

// These are of the whole melt, which has every piece once.
pub spec fn total_steps(job: Job, mix: Mix) -> Int { piece_steps(job) + added_steps(mix) }
pub spec fn total_gold(job: Job, mix: Mix) -> Int { piece_gold(job) + added_gold(job, mix) }

// The gold that `size` steps have to add to the pieces, for the whole melt to reach the target.
pub spec fn needed_gold(job: Job, size: Int) -> Int {
  (piece_steps(job) + size) * job.target - piece_gold(job)
}

pub spec fn is_pure_enough(job: Job, mix: Mix) -> Bool {
  total_gold(job, mix) >= total_steps(job, mix) * job.target
}

// The weight that was asked for, in millionths. If none was, any weight is enough.
pub spec fn least_weight(job: Job) -> Int { job.weight?.units else 0 }

pub spec fn is_heavy_enough(job: Job, mix: Mix) -> Bool {
  total_steps(job, mix) * job.step.units >= least_weight(job)
}

// The pieces' own gold couldn't make a melt that's one step heavier.
pub spec fn thins_the_pieces(job: Job, mix: Mix) -> Bool {
  piece_gold(job) < (total_steps(job, mix) + 1) * job.target
}

pub spec fn is_over_a_trillion(job: Job, mix: Mix) -> Bool {
  total_steps(job, mix) * job.step.units > 1_000_000_000_000 * 1_000_000
}

// The mix is heavy enough. With no pieces, it's less than one step over.
pub spec fn is_the_weight(job: Job, mix: Mix) -> Bool {
  is_heavy_enough(job, mix)
    and if job.pieces.is_empty() {
      (total_steps(job, mix) - 1) * job.step.units < least_weight(job)
    } else {
      thins_the_pieces(job, mix) and not is_over_a_trillion(job, mix)
    }
}

// The mix draws on each of the job's lots once, and for no more than it weighs.
pub spec fn is_on_hand(job: Job, mix: Mix) -> Bool {
  is_permutation(mix.scrap.map(portion => portion.lot), job.scrap)
    and every portion in mix.scrap { portion.steps * job.step.units <= portion.lot.weight.units }
}

pub spec fn leaves_a_step(job: Job, portion: Portion) -> Bool {
  (portion.steps + 1) * job.step.units <= portion.lot.weight.units
}

pub spec fn would_do(job: Job, mix: Mix) -> Bool {
  is_pure_enough(job, mix) and is_heavy_enough(job, mix) and is_on_hand(job, mix)
}

// `mix` has at least as much gold for its weight as `other` has.
pub spec fn is_as_rich_as(job: Job, mix: Mix, other: Mix) -> Bool {
  total_gold(job, mix) * total_steps(job, other) >= total_gold(job, other) * total_steps(job, mix)
}

// No mix that's on hand, and weighs `lightest` millionths or more, is richer than `mix`.
pub spec fn is_richest_from(job: Job, mix: Mix, lightest: Int) -> Bool {
  every other: Mix {
    if is_on_hand(job, other) and total_steps(job, other) * job.step.units >= lightest {
      is_as_rich_as(job, mix, other)
    }
  }
}

// The whole steps of scrap that are at or above the target.
pub spec fn pure_steps(job: Job, lots: [Lot]) -> Int {
  lots.sum(lot => if lot.fineness >= job.target { lot.weight.units / job.step.units } else { 0 })
}

// All the scrap that's at or above the target, weighable or not, in millionths.
pub spec fn pure_weight(job: Job, lots: [Lot]) -> Int {
  lots.sum(lot => if lot.fineness >= job.target { lot.weight.units } else { 0 })
}

// The job has to be refused, and for this reason.
pub spec fn is_true_reason(job: Job, why: Refusal) -> Bool {
  match why {
    // The mix that's named could be made, and none that's heavy enough is richer.
    :too_poor(richest) => job.pieces.is_empty()
      and is_on_hand(job, richest)
      and is_the_weight(job, richest)
      and not is_pure_enough(job, richest)
      and is_richest_from(job, richest, least_weight(job))
      and lacks_pure_metal(job)
    :pieces_too_poor => never_brings_up(job)
    :too_little => not job.pieces.is_empty() and lacks_pure_metal(job)
    :too_heavy => not job.pieces.is_empty() and every other: Mix {
      if would_do(job, other) and thins_the_pieces(job, other) { is_over_a_trillion(job, other) }
    }
  }
}

// The pieces are below the target, and no mix of any weight brings them up to it.
pub spec fn never_brings_up(job: Job) -> Bool {
  piece_gold(job) < piece_steps(job) * job.target
    and job.fine_gold <= job.target
    and every other: Mix { not (is_on_hand(job, other) and is_pure_enough(job, other)) }
}

// The weight can't be made without some metal, besides the pieces, that's below the target.
pub spec fn lacks_pure_metal(job: Job) -> Bool {
  job.fine_gold < job.target
    and (piece_steps(job) + pure_steps(job, job.scrap)) * job.step.units < least_weight(job)
}

// The steps that were asked for. A weight that falls between two steps is rounded up.
fn Job.asked_steps(self) -> Steps {
  if @weight is some(weight) { weight.units.ceil_div(@step.units) } else { 0 }
}

// The steps that can be weighed out of a lot. What's left below a step stays on the bench.
fn Job.steps_in(self, lot: Lot) -> Steps { lot.weight.units / @step.units }

pub fn Job.steps_in_pieces(self) -> i128 {
  claim result == piece_steps(self)

  var steps: i128 = 0
  for piece in @pieces { steps += piece.steps }
  steps
}

// Gold is counted as steps times their fineness.
fn Job.gold_in_pieces(self) -> i128 {
  proved require piece_steps(self) <= max_weight.units
  claim result == piece_gold(self)
  claim 0 <= result <= piece_steps(self) * 24_000_000

  var gold: i128 = 0
  for at, piece in @pieces {
    invariant 0 <= gold <= @pieces[..at].sum(each => each.steps) * 24_000_000

    gold += i128(piece.steps) * piece.fineness
  }

  gold
}

fn Job.gold_added_by(self, mix: Mix) -> i128 {
  proved require added_steps(mix) <= max_weight.units
  claim result == added_gold(self, mix)
  claim 0 <= result <= added_steps(mix) * 24_000_000

  var gold = i128(mix.fine_gold) * @fine_gold
  for at, portion in mix.scrap {
    invariant 0 <= gold <= (mix.fine_gold + mix.scrap[..at].sum(each => each.steps)) * 24_000_000

    gold += i128(portion.steps) * portion.lot.fineness
  }

  gold
}

// The gold that `size` steps have to add to the pieces. It's below 0 if they have gold to spare.
pub fn Job.gold_to_add(self, size: Steps) -> i128 {
  proved require piece_steps(self) <= max_weight.units
  claim result == needed_gold(self, size)

  (@steps_in_pieces() + size) * @target - @gold_in_pieces()
}

pub fn Job.steps_in_melt(self, mix: Mix) -> Steps {
  proved require is_the_weight(self, mix)
  claim result == total_steps(self, mix)

  Int(@steps_in_pieces())
    + mix.master_alloy
    + mix.scrap.sum(portion => portion.steps)
    + mix.fine_gold
}

pub fn Job.gold_in_melt(self, mix: Mix) -> i128 {
  proved require is_the_weight(self, mix)
  claim result == total_gold(self, mix)

  @gold_in_pieces() + @gold_added_by(mix)
}

fn steps_to_cover(shortfall: i128, gain: Int) -> i128 {
  proved require shortfall > 0, gain > 0
  claim 0 < result <= shortfall and (result - 1) * gain < shortfall <= result * gain

  (shortfall - 1) / gain + 1
}

// The fewest steps that bring the pieces up to the target, if any do. It takes the richest metal
// first, and each step makes up for as much as it's above the target. `lots` is poorest first.
fn Job.steps_to_bring_up(self, lots: [Lot]) -> i128? {
  proved require is_the_scrap(self, lots), piece_steps(self) <= max_weight.units
  claim if result is some(fewest) {
    0 <= fewest <= max(needed_gold(self, 0), 0)
      and (fewest > 0 or needed_gold(self, 0) <= 0)
      and is_fewest_to_bring_up(self, lots, fewest)
  } else {
    never_brings_up(self)
  }

  var steps: i128 = 0, shortfall = @gold_to_add(0)
  if shortfall <= 0 {
    proof nothing_to_bring_up(self, lots)
    return 0
  }

  spec var untaken = lots.size
  for at, lot in reverse lots {
    invariant untaken == at and steps == steps_of(self, lots[at..]) and steps >= 0
    invariant shortfall == shortfall_after(self, lots[at..]) and shortfall > 0
    invariant steps + shortfall <= needed_gold(self, 0)
    invariant every i in at..lots.size { lots[i].fineness > max(@target, @fine_gold) }

    if lot.fineness <= max(@target, @fine_gold) { break }
    gain = lot.fineness - @target
    available = i128(@steps_in(lot))
    if available * gain >= shortfall {
      last_steps = steps_to_cover(shortfall, gain)
      proof richest_first_is_fewest(self, lots, untaken, lot.fineness, last_steps)
      return steps + last_steps
    }

    steps += available
    shortfall -= available * gain
    spec untaken -= 1
  }

  if @fine_gold <= @target {
    proof shortfall_remains(self, lots, untaken)
    return none
  }

  fine_steps = steps_to_cover(shortfall, @fine_gold - @target)
  proof richest_first_is_fewest(self, lots, untaken, @fine_gold, fine_steps)
  steps + fine_steps
}

// How many steps go into the melt besides the pieces. If no mix of that weight reaches the target,
// no heavier one does.
fn Job.steps_to_add(self, lots: [Lot]) -> Steps {
  proved require is_the_scrap(self, lots)
  claim if fails Refusal(why) {
    (why is :too_heavy | :pieces_too_poor) and is_true_reason(self, why)
  }

  claim if succeeds {
    is_size_of_the_weight(self, result) and is_worth_trying(self, lots, result)
  }

  claim if succeeds {
    every other: Mix {
      if would_do(self, other)
          and (thins_the_pieces(self, other) or needed_gold(self, result) > 0) {
        added_steps(other) >= result
      }
    }
  }

  if @pieces.is_empty() {
    proof nothing_to_bring_up(self, lots)
    return @asked_steps()
  }

  most = max_weight.units / @step.units
  pieces = @steps_in_pieces()
  if pieces > most { fail Refusal.too_heavy }

  to_bring_up = @steps_to_bring_up(lots) else fail Refusal.pieces_too_poor
  thinned = @gold_in_pieces() / @target
  melt = max(max(thinned, @asked_steps()), pieces + to_bring_up)
  if melt > most { fail Refusal.too_heavy }
  proof more_steps_cover_too(self, lots, to_bring_up, melt - pieces)
  Int(melt - pieces)
}

// How many steps of a metal that has `available` lie before `position`, counting from its start.
fn steps_before(position: i128, available: Steps) -> Steps { Int(position.clamp(0, available)) }

// The stretch of `size` steps that ends `end` steps past the master alloy. `lots` is poorest first.
fn Job.mix_at(self, lots: [Lot], size: Steps, end: i128) -> Mix {
  claim result.scrap.map(portion => portion.lot) == lots
  claim every portion in result.scrap { portion.steps <= @steps_in(portion.lot) }
  claim if 0 <= end <= steps_of(self, lots) + size { added_steps(result) == size }
  claim added_gold(self, result) == gold_at(self, lots, size, end)
  claim result.fine_gold == within(end - steps_of(self, lots), size)
  claim result.master_alloy == size - within(end, size)
  claim if end <= size { takes_all_before(self, lots, end, result.scrap) }

  var scrap = List<Portion>(), lot_start: i128 = 0
  for at, lot in lots {
    invariant lot_start == steps_of(self, lots[..at]) and lot_start >= 0
    invariant scrap.sum(portion => portion.steps * portion.lot.fineness)
      == gold_before(self, lots[..at], end) - gold_before(self, lots[..at], end - size)

    available = @steps_in(lot)
    skipped = steps_before(end - size - lot_start, available)
    scrap.push(Portion { lot, steps: steps_before(end - lot_start, available) - skipped })
    lot_start += available
  }

  Mix {
    master_alloy: size - steps_before(end, size),
    scrap,
    fine_gold: steps_before(end - lot_start, size),
  }
}

// Where the richest stretch ends. That's the end of the row, unless some scrap is purer than the
// fine gold, and then it stops before it would leave that scrap behind.
fn Job.richest_end(self, lots: [Lot], size: Steps) -> i128 {
  claim 0 <= result <= steps_of(self, lots) + size
  claim result == steps_of(self, lots) + max(size - purer_steps(self, lots), 0)

  var all_scrap: i128 = 0, purer_scrap: i128 = 0
  for lot in lots {
    all_scrap += @steps_in(lot)
    if lot.fineness > @fine_gold { purer_scrap += @steps_in(lot) }
  }

  all_scrap + max(size - purer_scrap, 0)
}

// Where the first stretch ends that has `needed` gold. The richest one has to have that much.
fn Job.first_end(self, lots: [Lot], size: Steps, needed: i128) -> i128 {
  proved require is_the_scrap(self, lots), is_size_of_the_weight(self, size)
  proved require needed == needed_gold(self, size),
    gold_at(self, lots, size, steps_of(self, lots) + max(size - purer_steps(self, lots), 0))
      >= needed

  claim 0 <= result <= steps_of(self, lots) + size
  claim if needed > 0 {
    needed <= gold_at(self, lots, size, result) < needed + 24_000_000
  } else {
    gold_at(self, lots, size, result) == 0 and result == min(steps_with_no_gold(self, lots), size)
  }

  claim every other: Mix {
    if is_rival(self, size, other) { other.fine_gold >= result - steps_of(self, lots) }
  }

  // If no gold is needed, scrap that has none still goes in before master alloy.
  if needed <= 0 {
    end = min(@gold_free_steps(lots), size)
    proof gold_free_scrap_is_first(self, lots, end)
    return end
  }

  // The stretch that ends at 0 is all master alloy, so it has no gold.
  var too_poor: i128 = 0, rich_enough = @richest_end(lots, size)
  while rich_enough - too_poor > 1 {
    invariant 0 <= too_poor < rich_enough <= @richest_end(lots, size)

    // The search ends on two neighboring stretches, of which only the second has enough gold.
    invariant gold_at(self, lots, size, too_poor) < needed
    invariant gold_at(self, lots, size, rich_enough) >= needed

    middle = too_poor + (rich_enough - too_poor) / 2
    is_enough = @gold_added_by(@mix_at(lots, size, middle)) >= needed
    if is_enough { rich_enough = middle } else { too_poor = middle }
  }

  proof sliding_adds_one_step(self, lots, size, too_poor)
  proof more_fine_gold_is_needed(self, lots, size, too_poor)
  rich_enough
}

fn Job.gold_free_steps(self, lots: [Lot]) -> i128 {
  claim result == steps_with_no_gold(self, lots) and result >= 0

  var steps: i128 = 0
  for lot in lots {
    if lot.fineness == 0 { steps += @steps_in(lot) }
  }

  steps
}

pub fn plan(job: Job) -> Mix {
  claim never panics
  claim terminates

  claim if succeeds { is_pure_enough(job, result) }
  claim if succeeds { is_on_hand(job, result) }
  claim if succeeds { is_the_weight(job, result) }

  // No lighter melt would do, unless it leaves rich pieces less thinned than they could be.
  claim if succeeds {
    every other: Mix {
      if would_do(job, other) and thins_the_pieces(job, other) {
        total_steps(job, other) >= total_steps(job, result)
      }
    }
  }

  // Metal beyond the weight that was asked for is there only because it has to be, or because the
  // pieces' own gold makes it.
  claim if succeeds and piece_gold(job) < total_steps(job, result) * job.target {
    every other: Mix {
      if would_do(job, other) { total_steps(job, other) >= total_steps(job, result) }
    }
  }

  // The gold beyond the target weighs less than one step.
  claim if succeeds {
    total_gold(job, result) - total_steps(job, result) * job.target < 24_000_000
  }

  // A job is refused only if no mix would do, even a heavier one, or if the melt is too heavy.
  claim if fails and not fails Refusal.too_heavy {
    every other: Mix { not would_do(job, other) }
  }

  claim if fails Refusal(why) { is_true_reason(job, why) }

  // No mix that would do has less fine gold. With pieces, that's among mixes of the same weight.
  claim if succeeds {
    every other: Mix {
      if would_do(job, other)
          and (job.pieces.is_empty() or total_steps(job, other) == total_steps(job, result)) {
        other.fine_gold >= result.fine_gold
      }
    }
  }

  // If scrap stays on the bench while master alloy goes in, no fine gold goes in. With no pieces,
  // that scrap is richer than the target.
  claim if succeeds and result.master_alloy > 0 {
    every portion in result.scrap {
      if leaves_a_step(job, portion) {
        portion.lot.fineness > (if job.pieces.is_empty() { job.target } else { 0 })
          and result.fine_gold == 0
      }
    }
  }

  // More scrap can't take the master alloy's place without putting more gold in the melt.
  claim if succeeds and result.master_alloy > 0 {
    every other: Mix {
      if is_on_hand(job, other) and scrap_steps(other) > scrap_steps(result) {
        total_gold(job, other) > total_gold(job, result)
      }
    }
  }

  lots = job.scrap.sorted_by(lot => lot.fineness)
  size = job.steps_to_add(lots)
  needed = job.gold_to_add(size)

  richest_end = job.richest_end(lots, size)
  richest = job.mix_at(lots, size, richest_end)
  if job.gold_added_by(richest) < needed {
    proof nothing_beats_the_richest(job, lots, size, richest_end)
    fail if job.pieces.is_empty() { Refusal.too_poor(richest) } else { Refusal.too_little }
  }

  end = job.first_end(lots, size, needed)
  mix = job.mix_at(lots, size, end)
  proof if mix.master_alloy > 0 { scrap_comes_first(job, lots, size, end, mix.scrap) }
  mix
}
