// The Purity line, and how the purity of a mix is shown.
part of report

fn purity_summary(job: Job, mix: Mix) -> Text {
  spec excess_gold = total_gold(job, mix) - total_steps(job, mix) * job.target

  proved require is_the_weight(job, mix), is_pure_enough(job, mix)
  claim if excess_gold == 0 {
    result == "{purity_text(job, mix)}, exactly the target"
  } else {
    any over: Text {
      karats_in(over.bytes) is some(excess)
        and 0 < excess
        and (result == "{purity_text(job, mix)}, which is {over} over the target"
            and excess * total_steps(job, mix)
              <= excess_gold
              < (excess + 1000) * total_steps(job, mix)
          or result == "{purity_text(job, mix)}, which is less than {over} over the target"
            and excess <= 1000
            and excess_gold < excess * total_steps(job, mix))
    }
  }

  shown = purity_text(job, mix)
  if job.gold_in_melt(mix) == i128(job.steps_in_melt(mix)) * job.target {
    return "{shown}, exactly the target"
  }

  excess = shown_fineness(job, mix) - job.target
  if excess > 0 {
    return "{shown}, which is {karat_text(excess)} over the target"
  }

  "{shown}, which is less than {karat_text(last_place(job))} over the target"
}

fn purity_text(job: Job, mix: Mix) -> Text {
  proved require is_the_weight(job, mix)
  claim any karat: Text, parts: Text {
    result == "{karat} ({parts} fine)"
      and karats_in(karat.bytes) is some(shown)
      and is_fair_karat(job, mix, shown)
      and is_per_thousand_of(parts.bytes, total_gold(job, mix) / total_steps(job, mix))
  }

  "{karat_text(shown_fineness(job, mix))} ({per_thousand_text(fineness_of(job, mix))} fine)"
}

// This rounds down.
fn fineness_of(job: Job, mix: Mix) -> Fineness {
  proved require is_the_weight(job, mix)
  claim result == total_gold(job, mix) / total_steps(job, mix)

  Int(job.gold_in_melt(mix) / job.steps_in_melt(mix))
}

// The karat is never too high, is less than 0.001k too low, and is on the mix's side of the target.
spec fn is_fair_karat(job: Job, mix: Mix, shown: Int) -> Bool {
  shown * total_steps(job, mix) <= total_gold(job, mix) < (shown + 1000) * total_steps(job, mix)
    and (shown >= job.target) == is_pure_enough(job, mix)
}

fn shown_fineness(job: Job, mix: Mix) -> Fineness {
  proved require is_the_weight(job, mix)
  claim is_fair_karat(job, mix, result)
  claim total_gold(job, mix) < (result + last_place(job)) * total_steps(job, mix)

  fineness = fineness_of(job, mix)
  fineness - fineness % last_place(job)
}

// A mix's karat is shown to thousandths, or to as many places as the target has. With fewer, a mix
// that meets the target could look as if it missed.
fn last_place(job: Job) -> Fineness {
  claim 0 < result <= 1000 and job.target % result == 0

  10.pow(6 - max(measures.places_in(Millionths.units(job.target)), 3))
}
