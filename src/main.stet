// The melt command: reads a job from the command line, and prints its recipe.
import cli
import io
import system
import ./options { Options }
import ./recipes
import ./report

const out_of_reach: u8 = 1
const invalid_option: u8 = 2
const output_lost: u8 = 3

// Prints the message on standard error, with any control characters escaped, and returns the code.
fn report_error(exit_code: u8, message: Str) -> u8 {
  io.report(exit_code, "melt: {system.unquoted_line(message)}")
}

fn main() -> u8 {
  given = cli.read<Options>("melt", reject_repeats: true) catch e { return cli.report(e) }
  job = given.job() catch e { return report_error(invalid_option, e.message()) }
  mix = recipes.plan(job) catch e { return report_error(out_of_reach, report.refusal(job, e)) }

  io.with_stdout(print => print(report.recipe(job, mix))) catch e {
    return report_error(output_lost, "the recipe is incomplete: {e.text()}")
  }

  0
}
