// Works out a recipe. Every amount is a whole number of scale steps from the start, so nothing is
// rounded after the purity has been judged.
//
// `plan` first asks recipes/melt_weight how heavy the melt is, and then searches recipes/row for a
// mix of that weight. Its claims are written in the terms of recipes/terms.
import ./measures { Fineness, PositiveWeight, Weight, max_weight }

part recipes/terms, recipes/melt_weight, recipes/row
part proofs/melt_weight, proofs/row

pub type Target = Fineness where it > 0
pub data Lot { weight: Weight, fineness: Fineness }

// A piece goes in whole, so it weighs a whole number of steps.
pub type PieceSteps = Int where it > 0
pub data Piece { steps: PieceSteps, fineness: Fineness }

// What the goldsmith wants, and what there is to make it from.
pub data Job {
  weight: PositiveWeight?,  // None means whatever the pieces make.
  target: Target,
  step: PositiveWeight,
  fine_gold: Fineness,
  scrap: List<Lot>,
  pieces: List<Piece> = [],
} where weight is not none or not pieces.is_empty()

pub type Steps = Int where it >= 0
pub data Portion { lot: Lot, steps: Steps }

// What's added to the job's pieces. `scrap` has a portion for every lot, used or not, with the
// poorest first.
pub data Mix { master_alloy: Steps, scrap: List<Portion>, fine_gold: Steps }

pub type Refusal =
  | too_poor_without_pieces(richest: Mix)  // Even the richest mix is below the target.
  | pieces_too_poor                        // No melt brings the pieces up to the target.
  | too_little                             // The pieces and pure enough scrap are too light.
  | too_heavy                              // With the pieces, the melt would be over a trillion.

// The steps that can be weighed out of a lot. What's left below a step stays on the bench.
fn Job.steps_in(self, lot: Lot) -> Steps { lot.weight.units / @step.units }

pub fn Job.steps_in_pieces(self) -> i128 {
  claim result == piece_steps(self)

  var steps: i128 = 0
  for piece in @pieces { steps += piece.steps }
  steps
}

// Gold is counted as steps times their fineness.
fn Job.gold_in_pieces(self) -> i128 {
  proved require piece_steps(self) <= max_weight.units
  claim result == piece_gold(self)
  claim 0 <= result <= piece_steps(self) * 24_000_000

  var gold: i128 = 0
  for at, piece in @pieces {
    invariant 0 <= gold <= @pieces[..at].sum(each => each.steps) * 24_000_000

    gold += i128(piece.steps) * piece.fineness
  }

  gold
}

fn Job.gold_added_by(self, mix: Mix) -> i128 {
  proved require added_steps(mix) <= max_weight.units
  claim result == added_gold(self, mix)
  claim 0 <= result <= added_steps(mix) * 24_000_000

  var gold = i128(mix.fine_gold) * @fine_gold
  for at, portion in mix.scrap {
    invariant 0 <= gold <= (mix.fine_gold + mix.scrap[..at].sum(each => each.steps)) * 24_000_000

    gold += i128(portion.steps) * portion.lot.fineness
  }

  gold
}

// The gold that `size` steps have to add to the pieces. It's below 0 if they have gold to spare.
pub fn Job.gold_to_add(self, size: Steps) -> i128 {
  proved require piece_steps(self) <= max_weight.units
  claim result == needed_gold(self, size)

  (@steps_in_pieces() + size) * @target - @gold_in_pieces()
}

pub fn Job.steps_in_melt(self, mix: Mix) -> Steps {
  proved require is_the_weight(self, mix)
  claim result == total_steps(self, mix)

  Int(@steps_in_pieces())
    + mix.master_alloy
    + mix.scrap.sum(portion => portion.steps)
    + mix.fine_gold
}

pub fn Job.gold_in_melt(self, mix: Mix) -> i128 {
  proved require is_the_weight(self, mix)
  claim result == total_gold(self, mix)

  @gold_in_pieces() + @gold_added_by(mix)
}

pub fn plan(job: Job) -> Mix {
  claim never panics
  claim terminates

  claim if succeeds { is_pure_enough(job, result) }
  claim if succeeds { is_on_hand(job, result) }
  claim if succeeds { is_the_weight(job, result) }

  // No lighter melt would do, unless it leaves rich pieces less thinned than they could be.
  claim if succeeds {
    every other: Mix {
      if would_do(job, other) and thins_the_pieces(job, other) {
        total_steps(job, other) >= total_steps(job, result)
      }
    }
  }

  // Metal beyond the weight that was asked for is there only because it has to be, or because the
  // pieces' own gold makes it.
  claim if succeeds and piece_gold(job) < total_steps(job, result) * job.target {
    every other: Mix {
      if would_do(job, other) { total_steps(job, other) >= total_steps(job, result) }
    }
  }

  // The gold beyond the target weighs less than one step.
  claim if succeeds {
    total_gold(job, result) - total_steps(job, result) * job.target < 24_000_000
  }

  // A job is refused only if no mix would do, even a heavier one, or if the melt is too heavy.
  claim if fails and not fails Refusal.too_heavy {
    every other: Mix { not would_do(job, other) }
  }

  claim if fails Refusal(why) { is_true_reason(job, why) }

  // No mix that would do has less fine gold. With pieces, that's among mixes of the same weight.
  claim if succeeds {
    every other: Mix {
      if would_do(job, other)
          and (job.pieces.is_empty() or total_steps(job, other) == total_steps(job, result)) {
        other.fine_gold >= result.fine_gold
      }
    }
  }

  // If scrap stays on the bench while master alloy goes in, no fine gold goes in. With no pieces,
  // that scrap is richer than the target.
  claim if succeeds and result.master_alloy > 0 {
    every portion in result.scrap {
      if leaves_a_step(job, portion) {
        portion.lot.fineness > (if job.pieces.is_empty() { job.target } else { 0 })
          and result.fine_gold == 0
      }
    }
  }

  // More scrap can't take the master alloy's place without putting more gold in the melt.
  claim if succeeds and result.master_alloy > 0 {
    every other: Mix {
      if is_on_hand(job, other) and scrap_steps(other) > scrap_steps(result) {
        total_gold(job, other) > total_gold(job, result)
      }
    }
  }

  lots = job.scrap.sorted_by(lot => lot.fineness)
  size = job.steps_to_add(lots)
  needed = job.gold_to_add(size)

  richest_end = job.richest_end(lots, size)
  richest = job.mix_at(lots, size, richest_end)
  if job.gold_added_by(richest) < needed {
    proof nothing_beats_the_richest(job, lots, size, richest_end)
    fail if job.pieces.is_empty() {
      Refusal.too_poor_without_pieces(richest)
    } else {
      Refusal.too_little
    }
  }

  end = job.first_end(lots, size, needed)
  mix = job.mix_at(lots, size, end)
  proof if mix.master_alloy > 0 { scrap_comes_first(job, lots, size, end, mix.scrap) }
  mix
}
