// Words a recipe, or the reason that there's none, for the goldsmith.
import unicode
import ./measures { Fineness, Millionths, karat_text, per_thousand_text, weight_text }
import ./recipes { Job, Mix, Steps, Unreachable, is_the_weight }

pub fn recipe(job: Job, mix: Mix) -> Text {
  proved require is_the_weight(job, mix)

  var rows: List<List<Text>> = [["Ingredient", "Karat", "Fineness", "On hand", "Weigh out"]]
  for portion in reverse mix.scrap {
    on_hand = weight_text(portion.lot.weight, job.step)
    rows.push(row(job, "Scrap", portion.lot.fineness, on_hand, portion.steps))
  }

  rows.push(row(job, "Fine gold", job.fine_gold, "", mix.fine_gold))
  rows.push(row(job, "Master alloy", 0, "", mix.master_alloy))

  ingredients = unicode.format_table(rows, [:left, :right, :right, :right, :right])
  "{ingredients}\nWeight: {weight_summary(job)}\nPurity: {purity_summary(job, mix)}\n"
}

// Fine gold never runs out, so a refusal always means that it's below the target.
pub fn refusal(job: Job, why: Unreachable) -> Text {
  proved require is_the_weight(job, why.richest)

  wanted = "{weight_text(job.weight, job.step)} of {karat_text(job.target)}"
  scrap = match why.pure_scrap {
    :too_little => "too little of the scrap is pure enough"
    :missing => "no weighable scrap is pure enough"
  }

  reason = "the fine gold is only {karat_text(job.fine_gold)}, and {scrap}"
  "can't make {wanted}: {reason}. The richest mix is {purity_text(job, why.richest)}."
}

fn row(job: Job, name: Str, fineness: Fineness, on_hand: Str, steps: Steps) -> List<Text> {
  amount = weight_text(weight_of(job, steps), job.step)
  [name, karat_text(fineness), per_thousand_text(fineness), on_hand, amount]
}

fn weight_of(job: Job, steps: Steps) -> Millionths { Millionths.units(steps * job.step.units) }

fn weight_summary(job: Job) -> Text {
  total = weight_of(job, job.melt_steps())
  shown = weight_text(total, job.step)
  if total == job.weight { return "{shown}, exactly the target" }
  "{shown}, which is {weight_text(total - job.weight, job.step)} over the target"
}

fn purity_summary(job: Job, mix: Mix) -> Text {
  proved require is_the_weight(job, mix)

  shown = purity_text(job, mix)
  if job.gold_in(mix) == i128(job.melt_steps()) * job.target {
    return "{shown}, exactly the target"
  }

  excess = shown_fineness(job, mix) - job.target
  amount = if excess > 0 { karat_text(excess) } else { "less than {karat_text(last_place(job))}" }
  "{shown}, which is {amount} over the target"
}

fn purity_text(job: Job, mix: Mix) -> Text {
  proved require is_the_weight(job, mix)

  "{karat_text(shown_fineness(job, mix))} ({per_thousand_text(fineness_of(job, mix))} fine)"
}

// This rounds down.
fn fineness_of(job: Job, mix: Mix) -> Fineness {
  proved require is_the_weight(job, mix)

  Int(job.gold_in(mix) / job.melt_steps())
}

fn shown_fineness(job: Job, mix: Mix) -> Fineness {
  proved require is_the_weight(job, mix)

  fineness = fineness_of(job, mix)
  fineness - fineness % last_place(job)
}

// A mix's karat is shown to thousandths, or to as many places as the target has. With fewer, a mix
// that meets the target could look as if it missed.
fn last_place(job: Job) -> Fineness {
  10.pow(6 - max(measures.places_in(Millionths.units(job.target)), 3))
}
