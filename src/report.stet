// Words a recipe, or the reason that there's none, for the goldsmith.
import unicode
import ./marks { is_mark_of }
import ./measures {
  Fineness, Millionths, PositiveWeight, is_per_thousand_of, karat_text, karats_in, millionths_in,
  per_thousand_text, weight_text,
}
import ./recipes {
  Job, Mix, Piece, Portion, Refusal, Steps, is_on_hand, is_pure_enough, is_richest_from,
  is_the_weight, is_true_reason, least_weight, piece_gold, piece_steps, pure_steps, pure_weight,
  total_gold, total_steps,
}

// One line of the table, as it's printed.
data Row { name: Text, karat: Text, fineness: Text, on_hand: Text, amount: Text }

// What a goldsmith reads from the table. A cell that isn't a number counts as -1.
spec fn amount_in(row: Row) -> Int { millionths_in(row.amount.bytes) else -1 }
spec fn karat_in(row: Row) -> Int { karats_in(row.karat.bytes) else -1 }
spec fn weight_in(rows: [Row]) -> Int { rows.sum(row => amount_in(row)) }
spec fn gold_in(rows: [Row]) -> Int { rows.sum(row => amount_in(row) * karat_in(row)) }

spec fn shows(job: Job, row: Row, fineness: Int, steps: Int) -> Bool {
  karat_in(row) == fineness
    and is_per_thousand_of(row.fineness.bytes, fineness)
    and amount_in(row) == steps * job.step.units
}

spec fn shows_scrap(job: Job, row: Row, portion: Portion) -> Bool {
  row.name == "Scrap"
    and shows(job, row, portion.lot.fineness, portion.steps)
    and millionths_in(row.on_hand.bytes) == portion.lot.weight.units
}

spec fn shows_piece(job: Job, row: Row, piece: Piece) -> Bool {
  row.name == "Piece"
    and shows(job, row, piece.fineness, piece.steps)
    and millionths_in(row.on_hand.bytes) == amount_in(row)
}

pub fn recipe(job: Job, mix: Mix, with_mark: Bool) -> Text {
  spec up_to_mark = "{ingredient_table(job, mix)}\nWeight: {weight_summary(job, mix)}\n"
    + "Purity: {purity_summary(job, mix)}"

  proved require is_the_weight(job, mix), is_pure_enough(job, mix), is_on_hand(job, mix)

  // Asking for the mark adds it to the end of the Purity line, and changes nothing else.
  claim if with_mark {
    result == "{up_to_mark}{mark_note(job, mix)}\n{extra_weight_line(job, mix)}"
  } else {
    result == "{up_to_mark}\n{extra_weight_line(job, mix)}"
  }

  mark = if with_mark { mark_note(job, mix) } else { "" }
  summary = "Weight: {weight_summary(job, mix)}\nPurity: {purity_summary(job, mix)}{mark}\n"
  "{ingredient_table(job, mix)}\n{summary}{extra_weight_line(job, mix)}"
}

fn ingredient_table(job: Job, mix: Mix) -> Text {
  proved require is_the_weight(job, mix), is_pure_enough(job, mix), is_on_hand(job, mix)

  var cells: List<List<Text>> = [["Ingredient", "Karat", "Fineness", "On hand", "Weigh out"]]
  for row in take rows(job, mix) {
    cells.push([row.name, row.karat, row.fineness, row.on_hand, row.amount])
  }

  unicode.format_table(cells, [:left, :right, :right, :right, :right])
}

pub fn refusal(job: Job, why: Refusal) -> Text {
  proved require is_true_reason(job, why)

  karat = karat_text(job.target)
  wanted = if job.weight is some(weight) {
    "{weight_text(weight, job.step)} of {karat}"
  } else {
    karat
  }

  fine_gold = karat_text(job.fine_gold)
  reason = match why {
    :too_poor_without_pieces(richest) => {
      weight = job.weight else panic("a job with no pieces has a weight")
      "the fine gold is only {fine_gold}, and {scrap_reason(job, weight)}. "
        + richest_sentence(job, weight, richest)
    }
    :pieces_too_poor => "the pieces together are below that karat, the fine gold ({fine_gold}) "
      + "isn't above it, and there isn't enough weighable scrap above it to bring them up."
    :too_little => "the fine gold is only {fine_gold}, and the pieces and the weighable scrap "
      + "that's pure enough don't come to that weight."
    :too_heavy => "with the pieces in it, the melt would weigh over a trillion."
  }

  "can't make {wanted}: {reason}"
}

// What a goldsmith takes each statement about the scrap to mean. Other words count as false.
spec fn is_true_of_scrap(job: Job, words: Str) -> Bool {
  match words {
    "no weighable scrap is pure enough" => pure_steps(job, job.scrap) == 0
    "too little of the scrap is pure enough" => 0 < pure_weight(job, job.scrap) < least_weight(job)
    "the scrap that's pure enough falls short when it's weighed in whole scale steps" =>
      pure_steps(job, job.scrap) * job.step.units < least_weight(job) <= pure_weight(job, job.scrap)
    else => false
  }
}

fn scrap_reason(job: Job, asked: PositiveWeight) -> Text {
  proved require job.weight == asked
  proved require pure_steps(job, job.scrap) * job.step.units < least_weight(job)
  claim is_true_of_scrap(job, result)

  pure_lots = job.scrap.filter(lot => lot.fineness >= job.target)
  if pure_lots.all(lot => lot.weight < job.step) {
    "no weighable scrap is pure enough"
  } else if pure_lots.sum(lot => i128(lot.weight.units)) < asked.units {
    "too little of the scrap is pure enough"
  } else {
    "the scrap that's pure enough falls short when it's weighed in whole scale steps"
  }
}

fn richest_sentence(job: Job, asked: PositiveWeight, richest: Mix) -> Text {
  proved require job.weight == asked
  proved require is_the_weight(job, richest), is_richest_from(job, richest, least_weight(job))

  // A lighter mix may be richer, so the sentence has to name a weight from which it's true.
  claim any lightest: Text {
    result == "The richest weighable mix of {lightest} or more is {purity_text(job, richest)}."
      and millionths_in(lightest.bytes) is some(weight)
      and weight <= total_steps(job, richest) * job.step.units
      and is_richest_from(job, richest, weight)
  }

  wanted = weight_text(asked, job.step)
  "The richest weighable mix of {wanted} or more is {purity_text(job, richest)}."
}

fn rows(job: Job, mix: Mix) -> List<Row> {
  spec pieces = job.pieces.size
  spec last_lot = pieces + mix.scrap.size - 1

  proved require is_the_weight(job, mix), is_pure_enough(job, mix), is_on_hand(job, mix)

  // The table is the pieces in the order given, and then the mix, with its scrap in reverse.
  claim result.size == last_lot + 3
  claim every i in 0..pieces { shows_piece(job, result[i], job.pieces[i]) }
  claim every i in pieces..=last_lot { shows_scrap(job, result[i], mix.scrap[last_lot - i]) }
  claim result[last_lot + 1].name == "Fine gold"
    and shows(job, result[last_lot + 1], job.fine_gold, mix.fine_gold)
  claim result[last_lot + 2].name == "Master alloy"
    and shows(job, result[last_lot + 2], 0, mix.master_alloy)

  // The rules hold for a goldsmith who has only the table to go by.
  claim gold_in(result) >= weight_in(result) * job.target
  claim gold_in(result) == total_gold(job, mix) * job.step.units
  claim weight_in(result) == total_steps(job, mix) * job.step.units
  claim weight_in(result) >= least_weight(job)
  claim if pieces == 0 { weight_in(result) < least_weight(job) + job.step.units }
  claim every row in result { amount_in(row) >= 0 and amount_in(row) % job.step.units == 0 }
  claim every row in result[..last_lot + 1] {
    amount_in(row) <= (millionths_in(row.on_hand.bytes) else -1)
  }

  var listed = piece_rows(job) + scrap_rows(job, mix.scrap)
  listed.push(row_for(job, "Fine gold", job.fine_gold, "", mix.fine_gold))
  listed.push(row_for(job, "Master alloy", 0, "", mix.master_alloy))
  prove weight_in(listed) == total_steps(job, mix) * job.step.units
  prove gold_in(listed) == total_gold(job, mix) * job.step.units
  listed
}

fn piece_rows(job: Job) -> List<Row> {
  claim result.size == job.pieces.size
  claim every i in 0..result.size { shows_piece(job, result[i], job.pieces[i]) }
  claim weight_in(result) == piece_steps(job) * job.step.units
  claim gold_in(result) == piece_gold(job) * job.step.units

  var listed = List<Row>()
  for at, piece in job.pieces {
    invariant weight_in(listed) == job.pieces[..at].sum(each => each.steps) * job.step.units
    invariant gold_in(listed)
      == job.pieces[..at].sum(each => each.steps * each.fineness) * job.step.units

    on_hand = weight_text(weight_of(job, piece.steps), job.step)
    listed.push(row_for(job, "Piece", piece.fineness, on_hand, piece.steps))
  }

  listed
}

fn scrap_rows(job: Job, scrap: [Portion]) -> List<Row> {
  claim result.size == scrap.size
  claim every i in 0..result.size { shows_scrap(job, result[i], scrap[scrap.size - 1 - i]) }
  claim weight_in(result) == scrap.sum(each => each.steps) * job.step.units
  claim gold_in(result) == scrap.sum(each => each.steps * each.lot.fineness) * job.step.units

  var listed = List<Row>()
  for at, portion in reverse scrap {
    invariant every i in 0..listed.size { shows_scrap(job, listed[i], scrap[scrap.size - 1 - i]) }
    invariant weight_in(listed) == scrap[at..].sum(each => each.steps) * job.step.units
    invariant gold_in(listed)
      == scrap[at..].sum(each => each.steps * each.lot.fineness) * job.step.units

    on_hand = weight_text(portion.lot.weight, job.step)
    listed.push(row_for(job, "Scrap", portion.lot.fineness, on_hand, portion.steps))
  }

  listed
}

fn row_for(job: Job, name: Str, fineness: Fineness, on_hand: Str, steps: Steps) -> Row {
  claim result.name == name and result.on_hand == on_hand and shows(job, result, fineness, steps)

  Row {
    name,
    karat: karat_text(fineness),
    fineness: per_thousand_text(fineness),
    on_hand,
    amount: weight_text(weight_of(job, steps), job.step),
  }
}

fn weight_of(job: Job, steps: Steps) -> Millionths { Millionths.units(steps * job.step.units) }

fn weight_summary(job: Job, mix: Mix) -> Text {
  spec melt = total_steps(job, mix) * job.step.units

  proved require is_the_weight(job, mix)
  claim if job.weight is none {
    millionths_in(result.bytes) == melt
  } else if melt == least_weight(job) {
    any figure: Text {
      result == "{figure}, exactly the target" and millionths_in(figure.bytes) == melt
    }
  } else {
    any figure: Text, over: Text {
      result == "{figure}, which is {over} over the target"
        and millionths_in(figure.bytes) == melt
        and millionths_in(over.bytes) == melt - least_weight(job)
    }
  }

  total = weight_of(job, job.steps_in_melt(mix))
  shown = weight_text(total, job.step)
  asked = job.weight else return shown
  if total == asked { return "{shown}, exactly the target" }
  "{shown}, which is {weight_text(total - asked, job.step)} over the target"
}

// Says why the melt is a step or more over the weight that was asked for. It's empty if it isn't.
fn extra_weight_line(job: Job, mix: Mix) -> Text {
  proved require is_the_weight(job, mix)
  claim if job.weight is none or (total_steps(job, mix) - 1) * job.step.units < least_weight(job) {
    result == ""
  } else if total_steps(job, mix) == piece_steps(job) {
    result == "The melt is heavier than you asked for, to hold the pieces.\n"
  } else {
    any karat: Text {
      karats_in(karat.bytes) == job.target
        and if piece_gold(job) < piece_steps(job) * job.target {
          result == "The melt is heavier than you asked for, to bring the pieces up to {karat}.\n"
        } else {
          result == "The melt is heavier than you asked for, to bring the pieces down to {karat}.\n"
        }
    }
  }

  asked = job.weight else return ""
  steps = job.steps_in_melt(mix)
  if weight_of(job, steps) - asked < job.step { return "" }

  karat = karat_text(job.target)
  if steps == job.steps_in_pieces() {
    "The melt is heavier than you asked for, to hold the pieces.\n"
  } else if job.gold_to_add(0) > 0 {
    "The melt is heavier than you asked for, to bring the pieces up to {karat}.\n"
  } else {
    "The melt is heavier than you asked for, to bring the pieces down to {karat}.\n"
  }
}

fn purity_summary(job: Job, mix: Mix) -> Text {
  spec excess_gold = total_gold(job, mix) - total_steps(job, mix) * job.target

  proved require is_the_weight(job, mix), is_pure_enough(job, mix)
  claim if excess_gold == 0 {
    result == "{purity_text(job, mix)}, exactly the target"
  } else {
    any over: Text {
      karats_in(over.bytes) is some(excess)
        and 0 < excess
        and (result == "{purity_text(job, mix)}, which is {over} over the target"
            and excess * total_steps(job, mix)
              <= excess_gold
              < (excess + 1000) * total_steps(job, mix)
          or result == "{purity_text(job, mix)}, which is less than {over} over the target"
            and excess <= 1000
            and excess_gold < excess * total_steps(job, mix))
    }
  }

  shown = purity_text(job, mix)
  if job.gold_in_melt(mix) == i128(job.steps_in_melt(mix)) * job.target {
    return "{shown}, exactly the target"
  }

  excess = shown_fineness(job, mix) - job.target
  if excess > 0 {
    return "{shown}, which is {karat_text(excess)} over the target"
  }

  "{shown}, which is less than {karat_text(last_place(job))} over the target"
}

// The whole melt has at least `mark` parts of gold in a thousand.
spec fn reaches_mark(job: Job, mix: Mix, mark: Int) -> Bool {
  total_gold(job, mix) * 1000 >= total_steps(job, mix) * 24_000_000 * mark
}

// What a goldsmith takes each statement about the mark to mean. Other words count as false.
spec fn is_true_of_mark(job: Job, mix: Mix, words: Str) -> Bool {
  if words == "; no standard mark" {
    return every mark: Int { not is_mark_of(job.target, mark) }
  }

  any mark: Int {
    is_mark_of(job.target, mark)
      and if reaches_mark(job, mix, mark) {
        words == "; stamp it {mark}"
      } else {
        words == "; too low for the {mark} mark (ask for --karat {mark})"
      }
  }
}

fn mark_note(job: Job, mix: Mix) -> Text {
  proved require is_the_weight(job, mix)
  claim every mark: Int {
    if is_mark_of(job.target, mark) and reaches_mark(job, mix, mark) {
      result == "; stamp it {mark}"
    }
  }

  // The work is never stamped as finer than it is, or with another target's mark. Nor is a mark
  // ever said to be missed, or not to exist, unless that's so.
  claim is_true_of_mark(job, mix, result)

  mark = marks.mark_for(job.target) else return "; no standard mark"
  if marks.can_carry(fineness_of(job, mix), mark) { return "; stamp it {mark}" }
  "; too low for the {mark} mark (ask for --karat {mark})"
}

fn purity_text(job: Job, mix: Mix) -> Text {
  proved require is_the_weight(job, mix)
  claim any karat: Text, parts: Text {
    result == "{karat} ({parts} fine)"
      and karats_in(karat.bytes) is some(shown)
      and is_fair_karat(job, mix, shown)
      and is_per_thousand_of(parts.bytes, total_gold(job, mix) / total_steps(job, mix))
  }

  "{karat_text(shown_fineness(job, mix))} ({per_thousand_text(fineness_of(job, mix))} fine)"
}

// This rounds down.
fn fineness_of(job: Job, mix: Mix) -> Fineness {
  proved require is_the_weight(job, mix)
  claim result == total_gold(job, mix) / total_steps(job, mix)

  Int(job.gold_in_melt(mix) / job.steps_in_melt(mix))
}

// The karat is never too high, is less than 0.001k too low, and is on the mix's side of the target.
spec fn is_fair_karat(job: Job, mix: Mix, shown: Int) -> Bool {
  shown * total_steps(job, mix) <= total_gold(job, mix) < (shown + 1000) * total_steps(job, mix)
    and (shown >= job.target) == is_pure_enough(job, mix)
}

fn shown_fineness(job: Job, mix: Mix) -> Fineness {
  proved require is_the_weight(job, mix)
  claim is_fair_karat(job, mix, result)
  claim total_gold(job, mix) < (result + last_place(job)) * total_steps(job, mix)

  fineness = fineness_of(job, mix)
  fineness - fineness % last_place(job)
}

// A mix's karat is shown to thousandths, or to as many places as the target has. With fewer, a mix
// that meets the target could look as if it missed.
fn last_place(job: Job) -> Fineness {
  claim 0 < result <= 1000 and job.target % result == 0

  10.pow(6 - max(measures.places_in(Millionths.units(job.target)), 3))
}
