// A goldsmith who types a job, and checks the answer from what was typed and printed alone. None of
// the program's code is used here, so that a slip in it can't be in the check too.
import server/scenarios { CommandResult }

// Weights are in millionths of a unit, and finenesses in millionths of a karat.
pub data Metal { weight: Int, fineness: Int }

pub data Order {
  weight: Int?,  // None leaves the option out.
  karat: Int,
  step: Int,
  fine_gold: Int,
  scrap: List<Metal>,
  pieces: List<Metal> = [],
}

const trillion = 1_000_000_000_000 * 1_000_000

pub type Spelling = karats | per_thousand | percent | share

// Writes `units` of the last of `places` decimal places, and drops zeros down to `min_places`.
fn written(units: Int, places: Int, min_places: Int = 0) -> Text {
  if places > min_places and units % 10 == 0 { return written(units / 10, places - 1, min_places) }
  if places == 0 { return "{units}" }
  "{units / 10.pow(places)}.{(units % 10.pow(places)).zero_pad(places)}"
}

fn places_in(millionths: Int) -> Int { written(millionths, 6).cut('.').1?.size else 0 }

fn read_millionths(text: Str) -> Int {
  (whole, fraction) = text.cut('.')
  digits = "{whole}{(fraction else "").pad_end(6, '0')}"
  digits.parse_digits(10) else panic("the recipe has a number here")
}

// Falls back on karats for a fineness that can't be spelled the given way.
fn spelled(fineness: Int, spelling: Spelling) -> Text {
  parts = fineness / 24
  match spelling {
    :per_thousand if fineness % 24 == 0 and parts > 100_000 => written(parts, 3)
    :percent if fineness % 24 == 0 => "{written(parts, 4)}%"
    :share if fineness % 24 == 0 and parts < 1_000_000 => written(parts, 6)
    else => karats(fineness)
  }
}

fn karats(fineness: Int) -> Text { "{written(fineness, 6)}k" }

// With no spelling, a target that's above 1k is written as bare karats.
fn Order.target(self, spelling: Spelling?) -> Text {
  if spelling is none and @karat > 1_000_000 { return written(@karat, 6) }
  spelled(@karat, spelling else :karats)
}

pub fn Order.arguments(self, spelling: Spelling, target_spelling: Spelling? = none) -> Text {
  var arguments = if @weight is some(asked) { "-w {written(asked, 6)} " } else { "" }
  arguments += "-k {@target(target_spelling)} --step {written(@step, 6)}"
  arguments += " -f {spelled(@fine_gold, spelling)}"
  for piece in @pieces {
    arguments += " --piece {written(piece.weight, 6)}@{spelled(piece.fineness, spelling)}"
  }

  for lot in @scrap {
    arguments += " -s {written(lot.weight, 6)}@{spelled(lot.fineness, spelling)}"
  }

  arguments
}

fn Order.on_scale(self, weight: Int) -> Text { written(weight, 6, places_in(@step)) }
fn Order.weighable(self, lot: Metal) -> Int { lot.weight - lot.weight % @step }

fn weight_of(mix: [Metal]) -> Int { mix.sum(metal => metal.weight) }
fn gold_in(mix: [Metal]) -> i128 { mix.sum(metal => i128(metal.weight) * metal.fineness) }

fn Order.last_place(self) -> Int { 10.pow(min(6 - places_in(@karat), 3)) }

fn Order.shown_karat(self, mix: [Metal]) -> Int {
  Int(gold_in(mix) / (i128(weight_of(mix)) * @last_place())) * @last_place()
}

fn Order.purity(self, mix: [Metal]) -> Text {
  parts = Int(gold_in(mix) / (i128(weight_of(mix)) * 24))
  "{karats(@shown_karat(mix))} ({written(parts, 3)} fine)"
}

fn Order.reaches_karat(self, mix: [Metal]) -> Bool {
  gold_in(mix) >= mix.sum(metal => i128(metal.weight)) * @karat
}

// Starts with the pieces, and fills the melt from the richest metal down.
fn Order.richest_mix(self, melt: Int, most_fine_gold: Int = Int.max_value()) -> List<Metal> {
  var mix = @pieces, room = melt - weight_of(@pieces)
  metals = @scrap + [Metal { weight: most_fine_gold, fineness: @fine_gold }]
  for metal in metals.sorted_by(each => -each.fineness) {
    weight = min(@weighable(metal), room)
    mix.push(Metal { ..metal, weight })
    room -= weight
  }

  mix + [Metal { weight: room, fineness: 0 }]
}

pub fn Order.check(self, run: CommandResult) {
  if @weight is some(asked) and asked < @step {
    stderr = "melt: --weight: expected a weight of at least one --step (are the two swapped?), "
      + "but got \"{written(asked, 6)}\"\n"
    expect run == CommandResult { exit_code: 2, stderr }
    return
  }

  if not @pieces.is_empty() { return @check_with_pieces(run) }

  asked = @weight else panic("an order with no pieces has a weight")
  richest = @richest_mix(asked.round_up(@step))
  if not @reaches_karat(richest) {
    expect run == CommandResult { exit_code: 1, stderr: @refusal(asked, richest) }
    return
  }

  (mix, notes) = @read_recipe(run)
  expect asked <= weight_of(mix) < asked + @step
  expect notes.is_empty()
}

fn Order.check_with_pieces(self, run: CommandResult) {
  if @reason_with_pieces() is some(reason) {
    wanted = if @weight is some(asked) { "{@on_scale(asked)} of " } else { "" }
    stderr = "melt: can't make {wanted}{karats(@karat)}: {reason}.\n"
    expect run == CommandResult { exit_code: 1, stderr }
    return
  }

  (mix, notes) = @read_recipe(run)
  melt = weight_of(mix)
  expect @starting_weight() <= melt <= trillion

  // The weights that can reach the karat are all in one run, so it's enough to try the next
  // lighter.
  expect melt == @starting_weight() or not @reaches_karat(@richest_mix(melt - @step))

  if not (@weight is some(asked) and melt >= asked + @step) {
    expect notes.is_empty()
    return
  }

  purpose = if melt == weight_of(@pieces) {
    "hold the pieces"
  } else {
    "bring the pieces {if @reaches_karat(@pieces) { "down" } else { "up" }} to {karats(@karat)}"
  }

  expect notes == ["The melt is heavier than you asked for, to {purpose}."]
}

// What the job has to print with --stamp, given what it printed without.
pub fn Order.stamped(self, plain: CommandResult) -> CommandResult {
  if plain.exit_code != 0 { return plain }
  (mix, _) = @read_recipe(plain)
  purity = @purity_line(mix)
  CommandResult { stdout: plain.stdout.replace(purity, "{purity}; {@mark(mix)}") }
}

fn Order.mark(self, mix: [Metal]) -> Text {
  for mark in [333, 375, 417, 585, 750, 875, 916, 999] {
    if not ((mark - 5) * 24_000 <= @karat <= (mark + 5) * 24_000) { continue }
    if gold_in(mix) >= i128(weight_of(mix)) * mark * 24_000 { return "stamp it {mark}" }
    return "too low for the {mark} mark (ask for --karat {mark})"
  }

  "no standard mark"
}

// Retypes each piece in whole steps, as the wrong option's message says to. Where it doesn't say,
// the nearest step is taken.
pub fn Order.rounded_as_told(self, wrong: CommandResult) -> Order {
  expect wrong.exit_code == 2 and wrong.stdout == ""
  pieces = @pieces.map(piece => {
    side = if piece.fineness >= @karat { "at or above that karat" } else { "below" }
    weight = if wrong.stderr.contains("down if it's {side}") {
      @weighable(piece)
    } else if wrong.stderr.contains("up if it's {side}") {
      piece.weight.round_up(@step)
    } else {
      @weighable(Metal { ..piece, weight: piece.weight + @step / 2 })
    }

    Metal { ..piece, weight }
  })

  // A piece that's rounded down to nothing isn't typed.
  Order { ..self, pieces: pieces.filter(piece => piece.weight > 0) }
}

// The recipe still reaches the karat when the pieces go in at the weights that they really have.
pub fn Order.check_real_melt(self, run: CommandResult, real_pieces: List<Metal>) {
  @check(run)
  if run.exit_code != 0 { return }
  (mix, _) = @read_recipe(run)
  expect @reaches_karat(real_pieces + mix[@pieces.size..])
}

fn Order.starting_weight(self) -> i128 {
  thinned = gold_in(@pieces) / (i128(@karat) * @step) * @step
  for_pieces = max(thinned, weight_of(@pieces))
  if @weight is some(asked) { max(for_pieces, asked.round_up(@step)) } else { for_pieces }
}

fn Order.reason_with_pieces(self) -> Text? {
  too_heavy = "with the pieces in it, the melt would weigh over a trillion"
  if @pieces.sum(piece => i128(piece.weight)) > trillion { return too_heavy }

  // Unless the fine gold is above the karat, no melt has more gold to spare than this one.
  best = @pieces + @scrap
    .filter(lot => lot.fineness >= @karat)
    .map(lot => Metal { ..lot, weight: @weighable(lot) })
  if @fine_gold <= @karat and not @reaches_karat(best) {
    return "the pieces together are below that karat, the fine gold ({karats(@fine_gold)}) isn't "
      + "above it, and there isn't enough weighable scrap above it to bring them up"
  }

  if @starting_weight() > trillion { return too_heavy }
  heaviest = trillion - trillion % @step
  best_weight = max(best.sum(metal => i128(metal.weight)), @starting_weight())
  if @fine_gold > @karat or best_weight > heaviest {
    return if @reaches_karat(@richest_mix(heaviest)) { none } else { too_heavy }
  }

  if @reaches_karat(@richest_mix(Int(best_weight))) { return none }
  expect @fine_gold < @karat and @weight is some(asked) and weight_of(best) < asked
  "the fine gold is only {karats(@fine_gold)}, and the pieces and the weighable scrap that's pure "
    + "enough don't come to that weight"
}

// Returns the whole melt, and any lines that follow the Purity line.
fn Order.read_recipe(self, run: CommandResult) -> (List<Metal>, List<Text>) {
  expect run.exit_code == 0 and run.stderr == ""
  lines = run.stdout.lines()
  table_end = @pieces.size + @scrap.size + 3
  mix = @read_table(lines[..table_end])
  expect 0 <= gold_in(mix) - i128(weight_of(mix)) * @karat < i128(@step) * 24_000_000
  expect lines[table_end..table_end + 3] == ["", @weight_line(mix), @purity_line(mix)]
  (mix, lines[table_end + 3..].map(line => "{line}"))
}

fn Order.refusal(self, asked: Int, richest: [Metal]) -> Text {
  expect @fine_gold < @karat
  "melt: can't make {@on_scale(asked)} of {karats(@karat)}: "
    + "the fine gold is only {karats(@fine_gold)}, and {@scrap_reason(asked)}. "
    + "The richest weighable mix of {@on_scale(asked)} or more is {@purity(richest)}.\n"
}

fn Order.scrap_reason(self, asked: Int) -> Text {
  var on_hand: i128 = 0, weighable: i128 = 0
  for lot in @scrap {
    if lot.fineness < @karat { continue }
    on_hand += lot.weight
    weighable += @weighable(lot)
  }

  expect weighable < asked
  if weighable == 0 { return "no weighable scrap is pure enough" }
  if on_hand < asked { return "too little of the scrap is pure enough" }
  "the scrap that's pure enough falls short when it's weighed in whole scale steps"
}

// Returns what the table says to weigh out.
fn Order.read_table(self, lines: [Str]) -> List<Metal> {
  expect lines[0].words().list().join(" ") == "Ingredient Karat Fineness On hand Weigh out"

  for at, piece in @pieces {
    expect @read_row(lines[1 + at], "Piece", piece.fineness, " {@on_scale(piece.weight)}") == piece
  }

  var mix = List<Metal>(), listed = List<Metal>()
  for line in lines[1 + @pieces.size..lines.size - 2] {
    words = line.words().list()
    lot = Metal {
      weight: read_millionths(words[3]),
      fineness: read_millionths(words[1].trim_suffix("k")),
    }

    portion = @read_row(line, "Scrap", lot.fineness, " {@on_scale(lot.weight)}")
    expect portion.weight <= lot.weight
    mix.push(portion)
    listed.push(lot)
  }

  expect listed.map(lot => -lot.fineness).is_sorted()
  expect listed.sorted_by(lot => (lot.fineness, lot.weight))
    == @scrap.sorted_by(lot => (lot.fineness, lot.weight))

  fine_gold = @read_row(lines[lines.size - 2], "Fine gold", @fine_gold)
  master_alloy = @read_row(lines[lines.size - 1], "Master alloy", 0)
  melt = @pieces + mix + [fine_gold, master_alloy]
  for at, lot in listed {
    if mix[at].weight == @weighable(lot) { continue }
    @check_left_over(lot, mix, weight_of(melt))
    must_exceed = if @pieces.is_empty() { @karat } else { 0 }
    expect master_alloy.weight == 0 or lot.fineness > must_exceed and fine_gold.weight == 0
  }

  expect fine_gold.weight == 0
    or not @reaches_karat(@richest_mix(weight_of(melt), fine_gold.weight - @step))
  melt
}

// Scrap that's left over is never passed over for a lot that's further, on that side, from the
// purity that the rest of the melt needs. With no pieces, that's the target.
fn Order.check_left_over(self, lot: Metal, used: [Metal], melt: Int) {
  needed = i128(melt) * @karat - gold_in(@pieces)
  if_all_of_lot = i128(melt - weight_of(@pieces)) * lot.fineness
  for portion in used {
    if portion.weight == 0 { continue }
    expect not (portion.fineness < lot.fineness and if_all_of_lot <= needed)
    expect not (needed <= if_all_of_lot and lot.fineness < portion.fineness)
  }
}

fn Order.read_row(self, line: Str, name: Str, fineness: Int, on_hand: Str = "") -> Metal {
  words = line.words().list()
  weight = read_millionths(words[words.size - 1])
  expect weight % @step == 0
  expect words.join(" ")
    == "{name} {karats(fineness)} {written(fineness / 24, 3)}{on_hand} {@on_scale(weight)}"
  Metal { weight, fineness }
}

fn Order.weight_line(self, mix: [Metal]) -> Text {
  asked = @weight else return "Weight: {@on_scale(weight_of(mix))}"
  excess = weight_of(mix) - asked
  comparison = if excess == 0 { "exactly" } else { "which is {@on_scale(excess)} over" }
  "Weight: {@on_scale(weight_of(mix))}, {comparison} the target"
}

fn Order.purity_line(self, mix: [Metal]) -> Text {
  excess = @shown_karat(mix) - @karat
  expect excess >= 0
  comparison = if gold_in(mix) == i128(weight_of(mix)) * @karat {
    "exactly"
  } else if excess == 0 {
    "which is less than {karats(@last_place())} over"
  } else {
    "which is {karats(excess)} over"
  }

  "Purity: {@purity(mix)}, {comparison} the target"
}
