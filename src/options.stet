// The command line, and how it becomes a job. Every option is checked here.
import cli
import decimal
import ./measures { Fineness, PositiveWeight, means_fineness, means_target, means_weight }
import ./recipes { Job, Lot, Piece, Target }

// Works out how much scrap, fine gold and master alloy to melt for a weight and a karat.
// Give every weight in the unit that your scale reads.
// Write a fineness as 14k, 585 (parts per thousand), 58.5% or 0.585.
// Type the mark that's on the metal, as it's written there: 916 is poorer than 22k, 14k than 585.
pub data Options {
  weight: Text?,      // how much metal you want (required unless there's a piece)
  karat: Text,        // the lowest purity that will do, such as 18, 18k, 750, 75% or 0.750
  step: Text,         // the smallest step that your scale reads, such as 0.01
  fine_gold: Text,    // the fineness of your fine gold, such as 999.9
  scrap: List<Text>,  // a lot of scrap on hand, such as 4.2@14k
  piece: List<Text>,  // a piece that must go in whole, such as 3.4@9k
  stamp: Bool,        // say which standard mark to stamp, if the melt is fine enough for it
} where weight is not none or not piece.is_empty(), "--weight is needed"

pub Options is cli.Cli {
  weight as "-w --weight WEIGHT",
  karat as "-k --karat KARAT",
  step as "--step WEIGHT",
  fine_gold as "-f --fine-gold FINENESS",
  scrap as "-s --scrap WEIGHT@FINENESS",
  piece as "--piece WEIGHT@FINENESS",
  stamp as "--stamp"
}

// Splits the command line into options. Their values are checked later, by `job`.
pub fn read() -> Options {
  given = cli.read<Options>("melt", reject_repeats: true)

  // `reject_repeats` lets a flag through. An option's value can't be a word that starts with --, so
  // each of these is the flag.
  if Env.args().count(argument => argument == "--stamp") > 1 {
    fail cli.invalid("melt", "--stamp was given twice")
  }

  given
}

// What a wrong value should have been, and any advice that ends the message.
pub table Expected | description: Str | advice: Str = "" {
  positive_weight  | "a weight above 0, with no unit (up to a trillion, and 6 decimal places)"
  weight           | "a weight from 0, with no unit (up to a trillion, and 6 decimal places)"
  at_least_a_step  | "a weight of at least one --step (are the two swapped?)"
  whole_steps      | "a weight that's a whole number of scale steps (see --step)" | rounding_advice
  karat            | "a karat above 0, such as 18, 18k, 750, 75% or 0.750 (up to 24k, in millionths)"
  fineness         | "a fineness such as 14k, 585, 58.5% or 0.585 (up to pure gold, in millionths)"
  at_sign          | "a weight and a fineness, as in 4.2@14k"
  unit             | "a k for karats or a % for percent"
  karat_unit       | "a k for karats or a % for percent (the forms are 18, 18k, 750, 75% and 0.750)"
}

const rounding_advice =
  ". To keep your karat, round the piece down if it's at or above that karat, and up if it's below."

pub data Invalid { option: Text, given: Text, expected: Expected }

pub fn Invalid.message(self) -> Text {
  "{@option}: expected {@expected.description}, but got \"{@given}\"{@expected.advice}"
}

spec fn means_asked_weight(given: Text?, asked: PositiveWeight?) -> Bool {
  text = given else return asked is none
  asked is some(weight) and means_weight(text, weight)
}

spec fn means_lot(text: Str, lot: Lot) -> Bool {
  text.cut('@') is (weight, some(fineness))
    and means_weight(weight, lot.weight)
    and means_fineness(fineness, lot.fineness)
}

spec fn means_piece(text: Str, step: PositiveWeight, piece: Piece) -> Bool {
  text.cut('@') is (weight, some(fineness))
    and decimal.read(weight, 6) == piece.steps * step.units
    and means_fineness(fineness, piece.fineness)
}

// Every number in the job is exactly the one that was typed for it.
pub spec fn means_job(given: Options, job: Job) -> Bool {
  means_asked_weight(given.weight, job.weight)
    and means_target(given.karat, job.target)
    and means_weight(given.step, job.step)
    and means_fineness(given.fine_gold, job.fine_gold)
    and given.scrap.size == job.scrap.size
    and every i in 0..job.scrap.size { means_lot(given.scrap[i], job.scrap[i]) }
    and given.piece.size == job.pieces.size
    and every i in 0..job.pieces.size { means_piece(given.piece[i], job.step, job.pieces[i]) }
}

pub fn Options.job(self) -> Job {
  claim if succeeds { means_job(self, result) }

  weight = @weight.map(text => positive_weight("--weight", text))
  karat = target(@karat)
  step = positive_weight("--step", @step)
  fine_gold = fineness("--fine-gold", @fine_gold)
  scrap = @scrap.map(text => lot(text))
  if @weight is some(given) and weight is some(asked) and asked < step {
    fail Invalid { option: "--weight", given, expected: :at_least_a_step }
  }

  // These come last, since a weight and a step that are swapped would make every piece look wrong.
  pieces = @piece.map(text => piece(text, step))
  Job { weight, target: karat, step, fine_gold, scrap, pieces }
}

// Asking for the mark changes neither the job nor whether it's accepted.
pub proof fn stamp_is_ignored(given: Options) {
  claim (Options { ..given, stamp: true }.job() catch _ { none })
    == (Options { ..given, stamp: false }.job() catch _ { none })
}

fn positive_weight(option: Str, given: Str) -> PositiveWeight {
  if measures.read_weight(given) is some(weight) and weight > 0 { return weight }
  fail Invalid { option, given, expected: :positive_weight }
}

fn target(given: Str) -> Target {
  // Text that's also good for an ingredient means the same here.
  claim if succeeds and measures.read_fineness(given) is some(as_ingredient) {
    result == as_ingredient
  }

  if measures.read_target(given) is some(karat) and karat > 0 { return karat }
  lacks_unit = measures.Millionths.read(given) == 1
  fail Invalid { option: "--karat", given, expected: if lacks_unit { :karat_unit } else { :karat } }
}

fn fineness(option: Str, given: Str) -> Fineness {
  if measures.read_fineness(given) is some(value) { return value }
  lacks_unit = measures.read_fineness("{given}%") is not none
  fail Invalid { option, given, expected: if lacks_unit { :unit } else { :fineness } }
}

// Splits the WEIGHT@FINENESS of a lot or a piece.
fn weight_and_fineness(option: Str, given: Str) -> (Str, Str) {
  (before, some(after)) = given.cut('@') else fail Invalid { option, given, expected: :at_sign }
  (before, after)
}

fn lot(given: Str) -> Lot {
  claim if succeeds { means_lot(given, result) }

  (weight_text, fineness_text) = weight_and_fineness("--scrap", given)
  option = "--scrap {given}"
  weight = measures.read_weight(weight_text)
    else fail Invalid { option, given: weight_text, expected: :weight }
  Lot { weight, fineness: fineness(option, fineness_text) }
}

fn piece(given: Str, step: PositiveWeight) -> Piece {
  claim if succeeds { means_piece(given, step, result) }

  (weight_text, fineness_text) = weight_and_fineness("--piece", given)
  option = "--piece {given}"
  weight = positive_weight(option, weight_text)
  if weight.units % step.units != 0 {
    fail Invalid { option, given: weight_text, expected: :whole_steps }
  }

  Piece { steps: weight.units / step.units, fineness: fineness(option, fineness_text) }
}
