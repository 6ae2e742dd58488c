// A goldsmith who types a job, and checks the answer from what was typed and printed alone. None of
// the program's code is used here, so that a slip in it can't be in the check too.
//
// Start at `Order.check`. Each rule of a recipe has its own check, and `check_recipe` lists them.
import server/scenarios { CommandResult }

// Weights are in millionths of a unit, and finenesses in millionths of a karat.
pub data Metal { weight: Int, fineness: Int }

pub data Order {
  weight: Int?,  // None leaves the option out.
  karat: Int,
  step: Int,
  fine_gold: Int,
  scrap: List<Metal>,
  pieces: List<Metal> = [],
}

const trillion = 1_000_000_000_000 * 1_000_000

pub type Spelling = karats | per_thousand | percent | share

// A recipe's table, as it was printed. Each Metal is an amount to weigh out, except in `on_hand`,
// which has the whole lot for each amount in `scrap`.
data Recipe {
  pieces: List<Metal>,
  scrap: List<Metal>,
  on_hand: List<Metal>,
  fine_gold: Metal,
  master_alloy: Metal,
}

fn Recipe.additions(self) -> List<Metal> { @scrap + [@fine_gold, @master_alloy] }
fn Recipe.melt(self) -> List<Metal> { @pieces + @additions() }

// The rules

pub fn Order.check(self, run: CommandResult) {
  if @weight is some(asked) and asked < @step {
    stderr = "melt: --weight: expected a weight of at least one --step (are the two swapped?), "
      + "but got \"{written(asked, 6)}\"\n"
    expect run == CommandResult { exit_code: 2, stderr }
    return
  }

  refusal = if @pieces.is_empty() { @reason_without_pieces() } else { @reason_with_pieces() }
  if refusal is some(reason) {
    wanted = if @weight is some(asked) { "{@on_scale(asked)} of " } else { "" }
    stderr = "melt: can't make {wanted}{karats(@karat)}: {reason}.\n"
    expect run == CommandResult { exit_code: 1, stderr }
    return
  }

  expect run.exit_code == 0 and run.stderr == ""
  @check_recipe(run.stdout)
}

fn Order.check_recipe(self, printed: Str) {
  recipe = @read_recipe(printed)
  melt = recipe.melt()
  @check_ingredients(recipe)
  @check_karat(melt)
  @check_whole_steps(melt)
  check_scrap_is_on_hand(recipe)
  @check_weight(weight_of(melt))
  @check_excess_gold(melt)
  @check_least_fine_gold(recipe)
  @check_scrap_comes_first(recipe)
  @check_nearest_lots_come_first(recipe)
  @check_wording(recipe, printed)
}

// Every piece goes in whole and in order, and every lot is listed, from the richest.
fn Order.check_ingredients(self, recipe: Recipe) {
  expect recipe.pieces == @pieces
  expect recipe.on_hand.map(lot => -lot.fineness).is_sorted()
  expect recipe.on_hand.sorted_by(lot => (lot.fineness, lot.weight))
    == @scrap.sorted_by(lot => (lot.fineness, lot.weight))
  expect recipe.fine_gold.fineness == @fine_gold and recipe.master_alloy.fineness == 0
}

fn Order.check_karat(self, melt: [Metal]) { expect @reaches_karat(melt) }

fn Order.check_whole_steps(self, melt: [Metal]) {
  for metal in melt { expect metal.weight % @step == 0 }
}

fn check_scrap_is_on_hand(recipe: Recipe) {
  for at, lot in recipe.on_hand { expect recipe.scrap[at].weight <= lot.weight }
}

fn Order.check_weight(self, weight: Int) {
  if @pieces.is_empty() {
    expect @weight is some(asked) and asked <= weight < asked + @step
    return
  }

  expect @starting_weight() <= weight <= trillion

  // The weights that can reach the karat are all in one run, so it's enough to try the next
  // lighter.
  expect weight == @starting_weight() or not @reaches_karat(@richest_mix(weight - @step))
}

// The gold beyond the karat weighs less than one step.
fn Order.check_excess_gold(self, melt: [Metal]) {
  expect gold_in(melt) - i128(weight_of(melt)) * @karat < i128(@step) * 24_000_000
}

// With one step less of fine gold, even the richest mix of this weight falls short.
fn Order.check_least_fine_gold(self, recipe: Recipe) {
  used = recipe.fine_gold.weight
  expect used == 0 or not @reaches_karat(@richest_mix(weight_of(recipe.melt()), used - @step))
}

// Master alloy goes in while scrap is left only if that scrap is too rich, and no fine gold does.
fn Order.check_scrap_comes_first(self, recipe: Recipe) {
  if recipe.master_alloy.weight == 0 { return }
  must_exceed = if @pieces.is_empty() { @karat } else { 0 }
  for lot in @lots_left_over(recipe) {
    expect lot.fineness > must_exceed and recipe.fine_gold.weight == 0
  }
}

// Scrap that's left over is never passed over for a lot that's further, on that side, from the
// purity that the rest of the melt needs. With no pieces, that's the target.
fn Order.check_nearest_lots_come_first(self, recipe: Recipe) {
  weight = weight_of(recipe.melt())
  needed = i128(weight) * @karat - gold_in(@pieces)
  for lot in @lots_left_over(recipe) {
    if_all_of_lot = i128(weight - weight_of(@pieces)) * lot.fineness
    for portion in recipe.scrap {
      if portion.weight == 0 { continue }
      expect not (portion.fineness < lot.fineness and if_all_of_lot <= needed)
      expect not (needed <= if_all_of_lot and lot.fineness < portion.fineness)
    }
  }
}

// Every word and figure is right, apart from the spaces that line up the table.
fn Order.check_wording(self, recipe: Recipe, printed: Str) {
  lines = printed.lines()
  rows = @table_rows(recipe)
  expect lines[..rows.size].map(line => line.words().list().join(" ")) == rows

  melt = recipe.melt()
  var summary: List<Text> = ["", @weight_line(melt), @purity_line(melt)]
  if @extra_weight_line(weight_of(melt)) is some(line) { summary.push(line) }
  expect lines[rows.size..].map(line => "{line}") == summary
}

// The recipe still reaches the karat when the pieces go in at the weights that they really have.
pub fn Order.check_real_melt(self, run: CommandResult, real_pieces: List<Metal>) {
  @check(run)
  if run.exit_code != 0 { return }
  @check_karat(real_pieces + @read_recipe(run.stdout).additions())
}

// When a job has to be refused, and why

fn Order.reason_without_pieces(self) -> Text? {
  asked = @weight else panic("an order with no pieces has a weight")
  richest = @richest_mix(asked.round_up(@step))
  if @reaches_karat(richest) { return none }

  expect @fine_gold < @karat
  "the fine gold is only {karats(@fine_gold)}, and {@scrap_reason(asked)}. "
    + "The richest weighable mix of {@on_scale(asked)} or more is {@purity(richest)}"
}

fn Order.scrap_reason(self, asked: Int) -> Text {
  var on_hand: i128 = 0, weighable: i128 = 0
  for lot in @scrap {
    if lot.fineness < @karat { continue }
    on_hand += lot.weight
    weighable += @weighable(lot)
  }

  expect weighable < asked
  if weighable == 0 { return "no weighable scrap is pure enough" }
  if on_hand < asked { return "too little of the scrap is pure enough" }
  "the scrap that's pure enough falls short when it's weighed in whole scale steps"
}

fn Order.reason_with_pieces(self) -> Text? {
  too_heavy = "with the pieces in it, the melt would weigh over a trillion"
  if @pieces.sum(piece => i128(piece.weight)) > trillion { return too_heavy }

  // Unless the fine gold is above the karat, no melt has more gold to spare than this one.
  best = @pieces + @scrap
    .filter(lot => lot.fineness >= @karat)
    .map(lot => Metal { ..lot, weight: @weighable(lot) })
  if @fine_gold <= @karat and not @reaches_karat(best) {
    return "the pieces together are below that karat, the fine gold ({karats(@fine_gold)}) isn't "
      + "above it, and there isn't enough weighable scrap above it to bring them up"
  }

  if @starting_weight() > trillion { return too_heavy }
  heaviest = trillion - trillion % @step
  best_weight = max(best.sum(metal => i128(metal.weight)), @starting_weight())
  if @fine_gold > @karat or best_weight > heaviest {
    return if @reaches_karat(@richest_mix(heaviest)) { none } else { too_heavy }
  }

  if @reaches_karat(@richest_mix(Int(best_weight))) { return none }
  expect @fine_gold < @karat and @weight is some(asked) and weight_of(best) < asked
  "the fine gold is only {karats(@fine_gold)}, and the pieces and the weighable scrap that's pure "
    + "enough don't come to that weight"
}

// What a recipe has to say

fn Order.table_rows(self, recipe: Recipe) -> List<Text> {
  var rows: List<Text> = ["Ingredient Karat Fineness On hand Weigh out"]
  for piece in recipe.pieces { rows.push(@row("Piece", piece, on_hand: piece.weight)) }
  for at, lot in recipe.on_hand {
    rows.push(@row("Scrap", recipe.scrap[at], on_hand: lot.weight))
  }

  rows + [@row("Fine gold", recipe.fine_gold), @row("Master alloy", recipe.master_alloy)]
}

fn Order.row(self, name: Str, amount: Metal, on_hand: Int? = none) -> Text {
  purity = "{karats(amount.fineness)} {written(amount.fineness / 24, 3)}"
  stock = if on_hand is some(weight) { " {@on_scale(weight)}" } else { "" }
  "{name} {purity}{stock} {@on_scale(amount.weight)}"
}

fn Order.weight_line(self, mix: [Metal]) -> Text {
  asked = @weight else return "Weight: {@on_scale(weight_of(mix))}"
  excess = weight_of(mix) - asked
  comparison = if excess == 0 { "exactly" } else { "which is {@on_scale(excess)} over" }
  "Weight: {@on_scale(weight_of(mix))}, {comparison} the target"
}

fn Order.purity_line(self, mix: [Metal]) -> Text {
  excess = @shown_karat(mix) - @karat
  expect excess >= 0
  comparison = if gold_in(mix) == i128(weight_of(mix)) * @karat {
    "exactly"
  } else if excess == 0 {
    "which is less than {karats(@last_place())} over"
  } else {
    "which is {karats(excess)} over"
  }

  "Purity: {@purity(mix)}, {comparison} the target"
}

fn Order.extra_weight_line(self, weight: Int) -> Text? {
  if weight < (try @weight) + @step { return none }
  purpose = if weight == weight_of(@pieces) {
    "hold the pieces"
  } else {
    "bring the pieces {if @reaches_karat(@pieces) { "down" } else { "up" }} to {karats(@karat)}"
  }

  "The melt is heavier than you asked for, to {purpose}."
}

// What the job has to print with --stamp, given what it printed without.
pub fn Order.stamped(self, plain: CommandResult) -> CommandResult {
  if plain.exit_code != 0 { return plain }
  mix = @read_recipe(plain.stdout).melt()
  purity = @purity_line(mix)
  CommandResult { stdout: plain.stdout.replace(purity, "{purity}; {@mark(mix)}") }
}

fn Order.mark(self, mix: [Metal]) -> Text {
  for mark in [333, 375, 417, 585, 750, 875, 916, 999] {
    if not ((mark - 5) * 24_000 <= @karat <= (mark + 5) * 24_000) { continue }
    if gold_in(mix) >= i128(weight_of(mix)) * mark * 24_000 { return "stamp it {mark}" }
    return "too low for the {mark} mark (ask for --karat {mark})"
  }

  "no standard mark"
}

fn Order.purity(self, mix: [Metal]) -> Text {
  parts = Int(gold_in(mix) / (i128(weight_of(mix)) * 24))
  "{karats(@shown_karat(mix))} ({written(parts, 3)} fine)"
}

fn Order.shown_karat(self, mix: [Metal]) -> Int {
  Int(gold_in(mix) / (i128(weight_of(mix)) * @last_place())) * @last_place()
}

fn Order.last_place(self) -> Int { 10.pow(min(6 - places_in(@karat), 3)) }

// Reading a recipe, which checks nothing

fn Order.read_recipe(self, printed: Str) -> Recipe {
  rows = printed.lines()
  first_lot = 1 + @pieces.size
  after_lots = first_lot + @scrap.size
  Recipe {
    pieces: rows[1..first_lot].map(row => read_metal(row, :weigh_out)),
    scrap: rows[first_lot..after_lots].map(row => read_metal(row, :weigh_out)),
    on_hand: rows[first_lot..after_lots].map(row => read_metal(row, :on_hand)),
    fine_gold: read_metal(rows[after_lots], :weigh_out),
    master_alloy: read_metal(rows[after_lots + 1], :weigh_out),
  }
}

table Column | from_the_right: Int {
  weigh_out  | 1
  on_hand    | 2
}

// The row's karat, and the weight in one of its columns.
fn read_metal(row: Str, column: Column) -> Metal {
  words = row.words().list()
  karat = words.first_where(word => word.ends_with("k")) else panic("a row has a karat")
  Metal {
    weight: read_millionths(words[words.size - column.from_the_right]),
    fineness: read_millionths(karat.trim_suffix("k")),
  }
}

fn read_millionths(text: Str) -> Int {
  (whole, fraction) = text.cut('.')
  digits = "{whole}{(fraction else "").pad_end(6, '0')}"
  digits.parse_digits(10) else panic("the recipe has a number here")
}

// Sums at the bench

fn weight_of(mix: [Metal]) -> Int { mix.sum(metal => metal.weight) }
fn gold_in(mix: [Metal]) -> i128 { mix.sum(metal => i128(metal.weight) * metal.fineness) }
fn Order.weighable(self, lot: Metal) -> Int { lot.weight - lot.weight % @step }

fn Order.reaches_karat(self, mix: [Metal]) -> Bool {
  gold_in(mix) >= mix.sum(metal => i128(metal.weight)) * @karat
}

// Starts with the pieces, and fills the melt from the richest metal down.
fn Order.richest_mix(self, melt: Int, most_fine_gold: Int = Int.max_value()) -> List<Metal> {
  var mix = @pieces, room = melt - weight_of(@pieces)
  metals = @scrap + [Metal { weight: most_fine_gold, fineness: @fine_gold }]
  for metal in metals.sorted_by(each => -each.fineness) {
    weight = min(@weighable(metal), room)
    mix.push(Metal { ..metal, weight })
    room -= weight
  }

  mix + [Metal { weight: room, fineness: 0 }]
}

// The least that a melt with pieces may weigh.
fn Order.starting_weight(self) -> i128 {
  thinned = gold_in(@pieces) / (i128(@karat) * @step) * @step
  for_pieces = max(thinned, weight_of(@pieces))
  if @weight is some(asked) { max(for_pieces, asked.round_up(@step)) } else { for_pieces }
}

// The lots that still have a whole step once the recipe is weighed out.
fn Order.lots_left_over(self, recipe: Recipe) -> List<Metal> {
  var left = List<Metal>()
  for at, lot in recipe.on_hand {
    if recipe.scrap[at].weight != @weighable(lot) { left.push(lot) }
  }

  left
}

// Typing a job, and writing numbers

pub fn Order.arguments(self, spelling: Spelling, target_spelling: Spelling? = none) -> Text {
  var arguments = if @weight is some(asked) { "-w {written(asked, 6)} " } else { "" }
  arguments += "-k {@target(target_spelling)} --step {written(@step, 6)}"
  arguments += " -f {spelled(@fine_gold, spelling)}"
  for piece in @pieces {
    arguments += " --piece {written(piece.weight, 6)}@{spelled(piece.fineness, spelling)}"
  }

  for lot in @scrap {
    arguments += " -s {written(lot.weight, 6)}@{spelled(lot.fineness, spelling)}"
  }

  arguments
}

// Retypes each piece in whole steps, as the wrong option's message says to. Where it doesn't say,
// the nearest step is taken.
pub fn Order.rounded_as_told(self, wrong: CommandResult) -> Order {
  expect wrong.exit_code == 2 and wrong.stdout == ""
  pieces = @pieces.map(piece => {
    side = if piece.fineness >= @karat { "at or above that karat" } else { "below" }
    weight = if wrong.stderr.contains("down if it's {side}") {
      @weighable(piece)
    } else if wrong.stderr.contains("up if it's {side}") {
      piece.weight.round_up(@step)
    } else {
      @weighable(Metal { ..piece, weight: piece.weight + @step / 2 })
    }

    Metal { ..piece, weight }
  })

  // A piece that's rounded down to nothing isn't typed.
  Order { ..self, pieces: pieces.filter(piece => piece.weight > 0) }
}

// With no spelling, a target that's above 1k is written as bare karats.
fn Order.target(self, spelling: Spelling?) -> Text {
  if spelling is none and @karat > 1_000_000 { return written(@karat, 6) }
  spelled(@karat, spelling else :karats)
}

// Falls back on karats for a fineness that can't be spelled the given way.
fn spelled(fineness: Int, spelling: Spelling) -> Text {
  parts = fineness / 24
  match spelling {
    :per_thousand if fineness % 24 == 0 and parts > 100_000 => written(parts, 3)
    :percent if fineness % 24 == 0 => "{written(parts, 4)}%"
    :share if fineness % 24 == 0 and parts < 1_000_000 => written(parts, 6)
    else => karats(fineness)
  }
}

fn karats(fineness: Int) -> Text { "{written(fineness, 6)}k" }
fn Order.on_scale(self, weight: Int) -> Text { written(weight, 6, places_in(@step)) }
fn places_in(millionths: Int) -> Int { written(millionths, 6).cut('.').1?.size else 0 }

// Writes `units` of the last of `places` decimal places, and drops zeros down to `min_places`.
fn written(units: Int, places: Int, min_places: Int = 0) -> Text {
  if places > min_places and units % 10 == 0 { return written(units / 10, places - 1, min_places) }
  if places == 0 { return "{units}" }
  "{units / 10.pow(places)}.{(units % 10.pow(places)).zero_pad(places)}"
}
