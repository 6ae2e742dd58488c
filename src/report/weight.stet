// The Weight line, and the line that says why a melt is heavier.
part of report

fn weight_summary(job: Job, mix: Mix) -> Text {
  spec melt = total_steps(job, mix) * job.step.units

  proved require is_the_weight(job, mix)
  claim if job.weight is none {
    millionths_in(result.bytes) == melt
  } else if melt == least_weight(job) {
    any figure: Text {
      result == "{figure}, exactly the target" and millionths_in(figure.bytes) == melt
    }
  } else {
    any figure: Text, over: Text {
      result == "{figure}, which is {over} over the target"
        and millionths_in(figure.bytes) == melt
        and millionths_in(over.bytes) == melt - least_weight(job)
    }
  }

  total = weight_of(job, job.steps_in_melt(mix))
  shown = weight_text(total, job.step)
  asked = job.weight else return shown
  if total == asked { return "{shown}, exactly the target" }
  "{shown}, which is {weight_text(total - asked, job.step)} over the target"
}

// Says why the melt is a step or more over the weight that was asked for. It's empty if it isn't.
fn extra_weight_line(job: Job, mix: Mix) -> Text {
  proved require is_the_weight(job, mix)
  claim if job.weight is none or (total_steps(job, mix) - 1) * job.step.units < least_weight(job) {
    result == ""
  } else if total_steps(job, mix) == piece_steps(job) {
    result == "The melt is heavier than you asked for, to hold the pieces.\n"
  } else {
    any karat: Text {
      karats_in(karat.bytes) == job.target
        and if piece_gold(job) < piece_steps(job) * job.target {
          result == "The melt is heavier than you asked for, to bring the pieces up to {karat}.\n"
        } else {
          result == "The melt is heavier than you asked for, to bring the pieces down to {karat}.\n"
        }
    }
  }

  asked = job.weight else return ""
  steps = job.steps_in_melt(mix)
  if weight_of(job, steps) - asked < job.step { return "" }

  karat = karat_text(job.target)
  if steps == job.steps_in_pieces() {
    "The melt is heavier than you asked for, to hold the pieces.\n"
  } else if job.gold_to_add(0) > 0 {
    "The melt is heavier than you asked for, to bring the pieces up to {karat}.\n"
  } else {
    "The melt is heavier than you asked for, to bring the pieces down to {karat}.\n"
  }
}
