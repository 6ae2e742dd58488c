// A goldsmith who types a job, and checks the answer from what was typed and printed alone. None of
// the program's code is used here, so that a slip in it can't be in the check too.
import server/scenarios { CommandResult }

// Weights are in millionths of a unit, and finenesses in millionths of a karat.
pub data Metal { weight: Int, fineness: Int }
pub data Order { weight: Int, karat: Int, step: Int, fine_gold: Int, scrap: List<Metal> }

pub type Spelling = karats | per_thousand | percent | share

// Writes `units` of the last of `places` decimal places, and drops zeros down to `min_places`.
fn written(units: Int, places: Int, min_places: Int = 0) -> Text {
  if places > min_places and units % 10 == 0 { return written(units / 10, places - 1, min_places) }
  if places == 0 { return "{units}" }
  "{units / 10.pow(places)}.{(units % 10.pow(places)).zero_pad(places)}"
}

fn places_in(millionths: Int) -> Int { written(millionths, 6).cut('.').1?.size else 0 }

fn read_millionths(text: Str) -> Int {
  (whole, fraction) = text.cut('.')
  digits = "{whole}{(fraction else "").pad_end(6, '0')}"
  digits.parse_digits(10) else panic("the recipe has a number here")
}

// Falls back on karats for a fineness that can't be spelled the given way.
fn spelled(fineness: Int, spelling: Spelling) -> Text {
  parts = fineness / 24
  match spelling {
    :per_thousand if fineness % 24 == 0 and parts > 100_000 => written(parts, 3)
    :percent if fineness % 24 == 0 => "{written(parts, 4)}%"
    :share if fineness % 24 == 0 and parts < 1_000_000 => written(parts, 6)
    else => karats(fineness)
  }
}

fn karats(fineness: Int) -> Text { "{written(fineness, 6)}k" }

// With no spelling, a target that's above 1k is written as bare karats.
fn Order.target(self, spelling: Spelling?) -> Text {
  if spelling is none and @karat > 1_000_000 { return written(@karat, 6) }
  spelled(@karat, spelling else :karats)
}

pub fn Order.arguments(self, spelling: Spelling, target_spelling: Spelling? = none) -> Text {
  var arguments =
    "-w {written(@weight, 6)} -k {@target(target_spelling)} --step {written(@step, 6)}"
  arguments += " -f {spelled(@fine_gold, spelling)}"
  for lot in @scrap {
    arguments += " -s {written(lot.weight, 6)}@{spelled(lot.fineness, spelling)}"
  }

  arguments
}

fn Order.on_scale(self, weight: Int) -> Text { written(weight, 6, places_in(@step)) }
fn Order.weighable(self, lot: Metal) -> Int { lot.weight - lot.weight % @step }

fn weight_of(mix: [Metal]) -> Int { mix.sum(metal => metal.weight) }
fn gold_in(mix: [Metal]) -> i128 { mix.sum(metal => i128(metal.weight) * metal.fineness) }

fn Order.last_place(self) -> Int { 10.pow(min(6 - places_in(@karat), 3)) }

fn Order.shown_karat(self, mix: [Metal]) -> Int {
  Int(gold_in(mix) / (i128(weight_of(mix)) * @last_place())) * @last_place()
}

fn Order.purity(self, mix: [Metal]) -> Text {
  parts = Int(gold_in(mix) / (i128(weight_of(mix)) * 24))
  "{karats(@shown_karat(mix))} ({written(parts, 3)} fine)"
}

// Fills the melt from the richest metal down.
fn Order.richest_mix(self) -> List<Metal> {
  var mix = List<Metal>(), room = @weight.round_up(@step)
  for lot in @scrap.sorted_by(lot => -lot.fineness) {
    if lot.fineness < @fine_gold { break }
    weight = min(@weighable(lot), room)
    mix.push(Metal { ..lot, weight })
    room -= weight
  }

  mix + [Metal { weight: room, fineness: @fine_gold }]
}

pub fn Order.check(self, run: CommandResult) {
  if @weight < @step {
    stderr = "melt: --weight: expected a weight of at least one --step (are the two swapped?), "
      + "but got \"{written(@weight, 6)}\"\n"
    expect run == CommandResult { exit_code: 2, stderr }
    return
  }

  richest = @richest_mix()
  if gold_in(richest) < i128(weight_of(richest)) * @karat {
    expect run == CommandResult { exit_code: 1, stderr: @refusal(richest) }
    return
  }

  expect run.exit_code == 0 and run.stderr == ""
  lines = run.stdout.lines()
  mix = @read_table(lines[..@scrap.size + 3])
  expect @weight <= weight_of(mix) < @weight + @step
  expect 0 <= gold_in(mix) - i128(weight_of(mix)) * @karat < i128(@step) * 24_000_000
  expect lines[@scrap.size + 3..] == ["", @weight_line(mix), @purity_line(mix)]
}

fn Order.refusal(self, richest: [Metal]) -> Text {
  expect @fine_gold < @karat
  "melt: can't make {@on_scale(@weight)} of {karats(@karat)}: "
    + "the fine gold is only {karats(@fine_gold)}, and {@scrap_reason()}. "
    + "The richest weighable mix of {@on_scale(@weight)} or more is {@purity(richest)}.\n"
}

fn Order.scrap_reason(self) -> Text {
  var on_hand: i128 = 0, weighable: i128 = 0
  for lot in @scrap {
    if lot.fineness < @karat { continue }
    on_hand += lot.weight
    weighable += @weighable(lot)
  }

  expect weighable < @weight
  if weighable == 0 { return "no weighable scrap is pure enough" }
  if on_hand < @weight { return "too little of the scrap is pure enough" }
  "the scrap that's pure enough falls short when it's weighed in whole scale steps"
}

// Returns what the table says to weigh out.
fn Order.read_table(self, lines: [Str]) -> List<Metal> {
  expect lines[0].words().list().join(" ") == "Ingredient Karat Fineness On hand Weigh out"

  var mix = List<Metal>(), listed = List<Metal>()
  for line in lines[1..lines.size - 2] {
    words = line.words().list()
    lot = Metal {
      weight: read_millionths(words[3]),
      fineness: read_millionths(words[1].trim_suffix("k")),
    }

    portion = @read_row(line, "Scrap", lot.fineness, " {@on_scale(lot.weight)}")
    expect portion.weight <= lot.weight
    mix.push(portion)
    listed.push(lot)
  }

  expect listed.map(lot => -lot.fineness).is_sorted()
  expect listed.sorted_by(lot => (lot.fineness, lot.weight))
    == @scrap.sorted_by(lot => (lot.fineness, lot.weight))

  fine_gold = @read_row(lines[lines.size - 2], "Fine gold", @fine_gold)
  master_alloy = @read_row(lines[lines.size - 1], "Master alloy", 0)
  for at, lot in listed {
    if mix[at].weight == @weighable(lot) { continue }
    @check_left_over(lot, mix)
    expect master_alloy.weight == 0 or lot.fineness > @karat and fine_gold.weight == 0
  }

  mix + [fine_gold, master_alloy]
}

// Scrap that's left over is never passed over for a lot that's further from the target on that
// side.
fn Order.check_left_over(self, lot: Metal, used: [Metal]) {
  for portion in used {
    if portion.weight == 0 { continue }
    expect not (portion.fineness < lot.fineness <= @karat)
    expect not (@karat <= lot.fineness < portion.fineness)
  }
}

fn Order.read_row(self, line: Str, name: Str, fineness: Int, on_hand: Str = "") -> Metal {
  words = line.words().list()
  weight = read_millionths(words[words.size - 1])
  expect weight % @step == 0
  expect words.join(" ")
    == "{name} {karats(fineness)} {written(fineness / 24, 3)}{on_hand} {@on_scale(weight)}"
  Metal { weight, fineness }
}

fn Order.weight_line(self, mix: [Metal]) -> Text {
  excess = weight_of(mix) - @weight
  comparison = if excess == 0 { "exactly" } else { "which is {@on_scale(excess)} over" }
  "Weight: {@on_scale(weight_of(mix))}, {comparison} the target"
}

fn Order.purity_line(self, mix: [Metal]) -> Text {
  excess = @shown_karat(mix) - @karat
  expect excess >= 0
  comparison = if gold_in(mix) == i128(weight_of(mix)) * @karat {
    "exactly"
  } else if excess == 0 {
    "which is less than {karats(@last_place())} over"
  } else {
    "which is {karats(excess)} over"
  }

  "Purity: {@purity(mix)}, {comparison} the target"
}
