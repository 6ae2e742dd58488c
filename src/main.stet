// The melt command: reads a job from the command line, and prints its recipe.
import cli
import io
import system
import ./measures { means_target }
import ./options { Options, means_job }
import ./recipes { least_weight, total_gold, total_steps }
import ./report

const out_of_reach: u8 = 1
const invalid_option: u8 = 2
const output_lost: u8 = 3

// Prints the message on standard error, with any control characters escaped, and returns the code.
fn report_error(exit_code: u8, message: Str) -> u8 {
  io.report(exit_code, "melt: {system.unquoted_line(message)}")
}

fn main() -> u8 {
  // The job that's planned is the one that was typed, and the answer is that plan's.
  claim before recipes.plan(job) {
    any cli.read<Options>(_, _, _, _, _) returned given { means_job(given, job) }
  }

  claim before report.recipe(job, mix, _) { recipes.plan(job) returned mix }
  claim before report.refusal(job, why) { recipes.plan(job) failed why }

  // However the target was written, the metal that's weighed out isn't below it.
  claim before report.recipe(job, mix, _) {
    every cli.read<Options>(_, _, _, _, _) returned given {
      every meant: Int {
        if means_target(given.karat, meant) {
          total_gold(job, mix) >= total_steps(job, mix) * meant
        }
      }
    }
  }

  // With no pieces, rounding up to the scale never doubles the weight that was asked for. A job
  // gets no answer unless its weight is a step or more.
  claim before report.recipe(job, mix, _) {
    if job.pieces.is_empty() {
      total_steps(job, mix) * job.step.units < 2 * least_weight(job)
    }
  }

  claim before recipes.plan(job) {
    if job.weight is some(weight) { weight >= job.step }
  }

  // A recipe is printed whole and by itself, or else the exit code says that it was lost.
  claim every cli.read<Options>(_, _, _, _, _) returned given {
    every recipes.plan(job) returned mix {
      result == 3 or result == 0 and io.printed() == report.recipe(job, mix, given.stamp).bytes
    }
  }

  claim if recipes.plan failed _ { result == 1 and io.printed() == "".bytes }

  // Every job that's accepted is planned, and neither failure is reported unless it happened.
  claim after Options.job(_) returned _ { recipes.plan called }
  claim if result == 1 { recipes.plan failed _ }
  claim if result == 3 { io.with_stdout failed _ }

  given = options.read() catch e { return cli.report(e) }
  job = given.job() catch e { return report_error(invalid_option, e.message()) }
  mix = recipes.plan(job) catch e { return report_error(out_of_reach, report.refusal(job, e)) }

  recipe = report.recipe(job, mix, with_mark: given.stamp)
  io.with_stdout(print => print(recipe)) catch e {
    return report_error(output_lost, "the recipe is incomplete: {e.text()}")
  }

  0
}
