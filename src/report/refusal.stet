// Why there's no recipe.
part of report

pub fn refusal(job: Job, why: Refusal) -> Text {
  proved require is_true_reason(job, why)

  karat = karat_text(job.target)
  wanted = if job.weight is some(weight) {
    "{weight_text(weight, job.step)} of {karat}"
  } else {
    karat
  }

  fine_gold = karat_text(job.fine_gold)
  reason = match why {
    :too_poor_without_pieces(richest) => "the fine gold is only {fine_gold}, and "
      + "{scrap_reason(job)}. {richest_sentence(job, richest)}"
    :pieces_too_poor => "the pieces together are below that karat, the fine gold ({fine_gold}) "
      + "isn't above it, and there isn't enough weighable scrap above it to bring them up."
    :too_little => "the fine gold is only {fine_gold}, and the pieces and the weighable scrap "
      + "that's pure enough don't come to that weight."
    :too_heavy => "with the pieces in it, the melt would weigh over a trillion."
  }

  "can't make {wanted}: {reason}"
}

// What a goldsmith takes each statement about the scrap to mean. Other words count as false.
spec fn is_true_of_scrap(job: Job, words: Str) -> Bool {
  match words {
    "no weighable scrap is pure enough" => pure_steps(job, job.scrap) == 0
    "too little of the scrap is pure enough" => 0 < pure_weight(job, job.scrap) < least_weight(job)
    "the scrap that's pure enough falls short when it's weighed in whole scale steps" =>
      pure_steps(job, job.scrap) * job.step.units < least_weight(job) <= pure_weight(job, job.scrap)
    else => false
  }
}

fn scrap_reason(job: Job) -> Text {
  proved require pure_steps(job, job.scrap) * job.step.units < least_weight(job)
  claim is_true_of_scrap(job, result)

  pure_lots = job.scrap.filter(lot => lot.fineness >= job.target)
  if pure_lots.all(lot => lot.weight < job.step) {
    "no weighable scrap is pure enough"
  } else if pure_lots.sum(lot => i128(lot.weight.units)) < job.lightest_weight().units {
    "too little of the scrap is pure enough"
  } else {
    "the scrap that's pure enough falls short when it's weighed in whole scale steps"
  }
}

fn richest_sentence(job: Job, richest: Mix) -> Text {
  proved require job.weight is not none
  proved require is_the_weight(job, richest), is_richest_from(job, richest, least_weight(job))

  // A lighter mix may be richer, so the sentence has to name a weight from which it's true.
  claim any lightest: Text {
    result == "The richest weighable mix of {lightest} or more is {purity_text(job, richest)}."
      and millionths_in(lightest.bytes) is some(weight)
      and weight <= total_steps(job, richest) * job.step.units
      and is_richest_from(job, richest, weight)
  }

  wanted = weight_text(job.lightest_weight(), job.step)
  "The richest weighable mix of {wanted} or more is {purity_text(job, richest)}."
}
