// Words a recipe, or the reason that there's none, for the goldsmith.
import unicode
import ./marks { is_mark_of }
import ./measures {
  Fineness, Millionths, is_per_thousand_of, karat_text, karats_in, millionths_in, per_thousand_text,
  weight_text,
}
import ./recipes {
  Job, Lot, Mix, Piece, Portion, Refusal, Steps, is_on_hand, is_pure_enough, is_richest_from,
  is_the_weight, is_true_reason, least_weight, piece_gold, piece_steps, pure_steps, pure_weight,
  total_gold, total_steps,
}

part report/table, report/weight, report/purity, report/mark, report/refusal

pub fn recipe(job: Job, mix: Mix, with_mark: Bool) -> Text {
  spec up_to_mark = "{ingredient_table(job, mix)}\nWeight: {weight_summary(job, mix)}\n"
    + "Purity: {purity_summary(job, mix)}"

  proved require is_the_weight(job, mix), is_pure_enough(job, mix), is_on_hand(job, mix)

  // Asking for the mark adds it to the end of the Purity line, and changes nothing else.
  claim if with_mark {
    result == "{up_to_mark}{mark_note(job, mix)}\n{extra_weight_line(job, mix)}"
  } else {
    result == "{up_to_mark}\n{extra_weight_line(job, mix)}"
  }

  mark = if with_mark { mark_note(job, mix) } else { "" }
  summary = "Weight: {weight_summary(job, mix)}\nPurity: {purity_summary(job, mix)}{mark}\n"
  "{ingredient_table(job, mix)}\n{summary}{extra_weight_line(job, mix)}"
}

fn weight_of(job: Job, steps: Steps) -> Millionths { Millionths.units(steps * job.step.units) }
