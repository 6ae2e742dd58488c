// The table of what to weigh out.
part of report

// One line of the table, as it's printed.
data Row { name: Text, karat: Text, fineness: Text, on_hand: Text, amount: Text }

// What a goldsmith reads from the table. A cell that isn't a number counts as -1.
spec fn amount_in(row: Row) -> Int { millionths_in(row.amount.bytes) else -1 }
spec fn karat_in(row: Row) -> Int { karats_in(row.karat.bytes) else -1 }
spec fn weight_in(rows: [Row]) -> Int { rows.sum(row => amount_in(row)) }
spec fn gold_in(rows: [Row]) -> Int { rows.sum(row => amount_in(row) * karat_in(row)) }

spec fn shows(job: Job, row: Row, fineness: Int, steps: Int) -> Bool {
  karat_in(row) == fineness
    and is_per_thousand_of(row.fineness.bytes, fineness)
    and amount_in(row) == steps * job.step.units
}

spec fn shows_portion(job: Job, row: Row, name: Str, portion: Portion) -> Bool {
  row.name == name
    and shows(job, row, portion.lot.fineness, portion.steps)
    and millionths_in(row.on_hand.bytes) == portion.lot.weight.units
}

spec fn shows_piece(job: Job, row: Row, piece: Piece) -> Bool {
  row.name == "Piece"
    and shows(job, row, piece.fineness, piece.steps)
    and millionths_in(row.on_hand.bytes) == amount_in(row)
}

fn ingredient_table(job: Job, mix: Mix) -> Text {
  proved require is_the_weight(job, mix), is_pure_enough(job, mix), is_on_hand(job, mix)

  var cells: List<List<Text>> = [["Ingredient", "Karat", "Fineness", "On hand", "Weigh out"]]
  for row in take rows(job, mix) {
    cells.push([row.name, row.karat, row.fineness, row.on_hand, row.amount])
  }

  unicode.format_table(cells, [:left, :right, :right, :right, :right])
}

fn rows(job: Job, mix: Mix) -> List<Row> {
  spec pieces = job.pieces.size
  spec last_lot = pieces + mix.scrap.size - 1

  proved require is_the_weight(job, mix), is_pure_enough(job, mix), is_on_hand(job, mix)

  // The table is the pieces in the order given, and then the mix, with its scrap in reverse.
  claim result.size == last_lot + 3
  claim every i in 0..pieces { shows_piece(job, result[i], job.pieces[i]) }
  claim every i in pieces..=last_lot {
    shows_portion(job, result[i], "Scrap", mix.scrap[last_lot - i])
  }

  claim result[last_lot + 1].name == "Fine gold"
    and shows(job, result[last_lot + 1], job.fine_gold, mix.fine_gold)
  claim result[last_lot + 2].name == "Master alloy"
    and shows(job, result[last_lot + 2], 0, mix.master_alloy)

  // The rules hold for a goldsmith who has only the table to go by.
  claim gold_in(result) >= weight_in(result) * job.target
  claim gold_in(result) == total_gold(job, mix) * job.step.units
  claim weight_in(result) == total_steps(job, mix) * job.step.units
  claim weight_in(result) >= least_weight(job)
  claim if pieces == 0 { weight_in(result) < least_weight(job) + job.step.units }
  claim every row in result { amount_in(row) >= 0 and amount_in(row) % job.step.units == 0 }
  claim every row in result[..last_lot + 1] {
    amount_in(row) <= (millionths_in(row.on_hand.bytes) else -1)
  }

  var listed = portion_rows(job, "Piece", pieces_as_portions(job))
    + portion_rows(job, "Scrap", mix.scrap.reversed())
  prove gold_in(listed)
    == (piece_gold(job) + mix.scrap.sum(each => each.steps * each.lot.fineness)) * job.step.units

  listed.push(row_for(job, "Fine gold", job.fine_gold, "", mix.fine_gold))
  listed.push(row_for(job, "Master alloy", 0, "", mix.master_alloy))
  prove weight_in(listed) == total_steps(job, mix) * job.step.units
  prove gold_in(listed) == total_gold(job, mix) * job.step.units
  listed
}

// Each piece is listed as a lot that's used up.
fn pieces_as_portions(job: Job) -> List<Portion> {
  claim result.sum(each => each.steps) == piece_steps(job)
  claim result.sum(each => each.steps * each.lot.fineness) == piece_gold(job)

  job.pieces.map(piece => Portion {
    lot: Lot { weight: weight_of(job, piece.steps), fineness: piece.fineness },
    steps: piece.steps,
  })
}

fn portion_rows(job: Job, name: Str, portions: [Portion]) -> List<Row> {
  claim result.size == portions.size
  claim every i in 0..result.size { shows_portion(job, result[i], name, portions[i]) }
  claim every row in result { amount_in(row) >= 0 and amount_in(row) % job.step.units == 0 }
  claim weight_in(result) == portions.sum(each => each.steps) * job.step.units
  claim gold_in(result) == portions.sum(each => each.steps * each.lot.fineness) * job.step.units

  var listed = List<Row>()
  for at, portion in portions {
    invariant weight_in(listed) == portions[..at].sum(each => each.steps) * job.step.units
    invariant gold_in(listed)
      == portions[..at].sum(each => each.steps * each.lot.fineness) * job.step.units

    on_hand = weight_text(portion.lot.weight, job.step)
    listed.push(row_for(job, name, portion.lot.fineness, on_hand, portion.steps))
  }

  listed
}

fn row_for(job: Job, name: Str, fineness: Fineness, on_hand: Str, steps: Steps) -> Row {
  claim result.name == name and result.on_hand == on_hand and shows(job, result, fineness, steps)

  Row {
    name,
    karat: karat_text(fineness),
    fineness: per_thousand_text(fineness),
    on_hand,
    amount: weight_text(weight_of(job, steps), job.step),
  }
}
