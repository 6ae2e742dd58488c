// The terms that the claims use. They share no arithmetic with the code.
part of recipes

pub spec fn piece_steps(job: Job) -> Int { job.pieces.sum(piece => piece.steps) }
pub spec fn piece_gold(job: Job) -> Int { job.pieces.sum(piece => piece.steps * piece.fineness) }
pub spec fn scrap_steps(mix: Mix) -> Int { mix.scrap.sum(portion => portion.steps) }
pub spec fn added_steps(mix: Mix) -> Int { mix.master_alloy + scrap_steps(mix) + mix.fine_gold }

pub spec fn added_gold(job: Job, mix: Mix) -> Int {
  mix.scrap.sum(portion => portion.steps * portion.lot.fineness) + mix.fine_gold * job.fine_gold
}

// These are of the whole melt, which has every piece once.
pub spec fn total_steps(job: Job, mix: Mix) -> Int { piece_steps(job) + added_steps(mix) }
pub spec fn total_gold(job: Job, mix: Mix) -> Int { piece_gold(job) + added_gold(job, mix) }

// The gold that `size` steps have to add to the pieces, for the whole melt to reach the target.
pub spec fn needed_gold(job: Job, size: Int) -> Int {
  (piece_steps(job) + size) * job.target - piece_gold(job)
}

pub spec fn is_pure_enough(job: Job, mix: Mix) -> Bool {
  total_gold(job, mix) >= total_steps(job, mix) * job.target
}

// The weight that was asked for, in millionths. If none was, any weight is enough.
pub spec fn least_weight(job: Job) -> Int { job.weight?.units else 0 }

pub spec fn is_heavy_enough(job: Job, mix: Mix) -> Bool {
  total_steps(job, mix) * job.step.units >= least_weight(job)
}

// The pieces' own gold couldn't make a melt that's one step heavier.
pub spec fn thins_the_pieces(job: Job, mix: Mix) -> Bool {
  piece_gold(job) < (total_steps(job, mix) + 1) * job.target
}

pub spec fn is_over_a_trillion(job: Job, mix: Mix) -> Bool {
  total_steps(job, mix) * job.step.units > 1_000_000_000_000 * 1_000_000
}

// The mix is heavy enough. With no pieces, it's less than one step over.
pub spec fn is_the_weight(job: Job, mix: Mix) -> Bool {
  is_heavy_enough(job, mix)
    and if job.pieces.is_empty() {
      (total_steps(job, mix) - 1) * job.step.units < least_weight(job)
    } else {
      thins_the_pieces(job, mix) and not is_over_a_trillion(job, mix)
    }
}

// The mix draws on each of the job's lots once, and for no more than it weighs.
pub spec fn is_on_hand(job: Job, mix: Mix) -> Bool {
  is_permutation(mix.scrap.map(portion => portion.lot), job.scrap)
    and every portion in mix.scrap { portion.steps * job.step.units <= portion.lot.weight.units }
}

pub spec fn leaves_a_step(job: Job, portion: Portion) -> Bool {
  (portion.steps + 1) * job.step.units <= portion.lot.weight.units
}

pub spec fn would_do(job: Job, mix: Mix) -> Bool {
  is_pure_enough(job, mix) and is_heavy_enough(job, mix) and is_on_hand(job, mix)
}

// `mix` has at least as much gold for its weight as `other` has.
pub spec fn is_as_rich_as(job: Job, mix: Mix, other: Mix) -> Bool {
  total_gold(job, mix) * total_steps(job, other) >= total_gold(job, other) * total_steps(job, mix)
}

// No mix that's on hand, and weighs `lightest` millionths or more, is richer than `mix`.
pub spec fn is_richest_from(job: Job, mix: Mix, lightest: Int) -> Bool {
  every other: Mix {
    if is_on_hand(job, other) and total_steps(job, other) * job.step.units >= lightest {
      is_as_rich_as(job, mix, other)
    }
  }
}

// The whole steps of scrap that are at or above the target.
pub spec fn pure_steps(job: Job, lots: [Lot]) -> Int {
  lots.sum(lot => if lot.fineness >= job.target { lot.weight.units / job.step.units } else { 0 })
}

// All the scrap that's at or above the target, weighable or not, in millionths.
pub spec fn pure_weight(job: Job, lots: [Lot]) -> Int {
  lots.sum(lot => if lot.fineness >= job.target { lot.weight.units } else { 0 })
}

// The job has to be refused, and for this reason.
pub spec fn is_true_reason(job: Job, why: Refusal) -> Bool {
  match why {
    // The mix that's named could be made, and none that's heavy enough is richer.
    :too_poor_without_pieces(richest) => job.pieces.is_empty()
      and is_on_hand(job, richest)
      and is_the_weight(job, richest)
      and not is_pure_enough(job, richest)
      and is_richest_from(job, richest, least_weight(job))
      and lacks_pure_metal(job)
    :pieces_too_poor => never_brings_up(job)
    :too_little => not job.pieces.is_empty() and lacks_pure_metal(job)
    :too_heavy => not job.pieces.is_empty() and every other: Mix {
      if would_do(job, other) and thins_the_pieces(job, other) { is_over_a_trillion(job, other) }
    }
  }
}

// The pieces are below the target, and no mix of any weight brings them up to it.
pub spec fn never_brings_up(job: Job) -> Bool {
  piece_gold(job) < piece_steps(job) * job.target
    and job.fine_gold <= job.target
    and every other: Mix { not (is_on_hand(job, other) and is_pure_enough(job, other)) }
}

// The weight can't be made without some metal, besides the pieces, that's below the target.
pub spec fn lacks_pure_metal(job: Job) -> Bool {
  job.fine_gold < job.target
    and (piece_steps(job) + pure_steps(job, job.scrap)) * job.step.units < least_weight(job)
}
