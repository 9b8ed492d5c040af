// payroll PLAN [--trials N] [--seed N] [--monthly]
//
// Reads a plan, and prints its projection. This is the only module that does input or output.
import cli
import io
import system
import ./monthly
import ./plan
import ./report { Report }
import ./trials

// Projects a payroll by simulating departures, promotions and the vacancies that they open, with
// and without a hiring freeze.
data Options {
  plan: cli.FileOrDash,      // the plan as JSON, or - for standard input
  trials: plan.Count = 200,  // how many workforces to invent and project
  seed: Int = 1,             // the same seed gives the same report
  monthly: Bool,             // print each month's ranges as CSV, in place of the report
}

Options is cli.Cli { plan as "PLAN" }

// Prints the message on standard error, with any control characters escaped, and returns the code.
fn report_error(exit_code: u8, message: Str) -> u8 {
  io.report(exit_code, "payroll: {system.unquoted_line(message)}")
}

fn main() -> u8 {
  // The trials are of the plan that was read, and the output is made from those trials.
  claim before trials.run(projected, _, _) {
    last plan.parse returned parsed and identical(parsed, projected)
  }

  claim before monthly.as_csv(_, shown) { last trials.run returned ran and identical(ran, shown) }
  claim before Report.text(report) {
    last trials.run returned ran and identical(ran, report.trials)
  }

  options = cli.read<Options>("payroll") catch e { return cli.report(e) }
  source = io.reader_or_stdin(options.plan.path()).read_all() catch e {
    return report_error(2, "{e}")
  }

  entered = plan.parse(source) catch e { return report_error(1, e.message) }
  results = trials.run(entered, options.seed, options.trials)
  output = if options.monthly {
    monthly.as_csv(entered, results)
  } else {
    Report { plan: entered, seed: options.seed, trials: results }.text()
  }

  io.with_stdout(add => add(output)) catch e {
    return report_error(3, "the output is incomplete: {e.text()}")
  }

  0
}
