// readindex [--seed N] [SCRIPT]
//
// Exits with 1 for a mistake in the script, with 2 for a wrong option or a script that can't be
// read, and with 3 if output was lost.
import cli
import io
import system
import ./report
import ./script

// Runs a script of registrations, lookups and partitions on a simulated service directory.
data Options {
  file: cli.File?,
  seed: Int = 1,  // chooses the election timeouts and the network's faults
}

Options is cli.Cli { file as "SCRIPT" }

fn report_error(exit_code: u8, message: Str) -> u8 {
  io.report(exit_code, "readindex: {system.unquoted_line(message)}")
}

fn main() -> u8 {
  options = cli.read<Options>("readindex") catch e { return cli.report(e) }
  input = io.reader_or_stdin(options.file?.path()).read_all() catch e {
    return report_error(2, "{e}")
  }

  text = input.utf8() else return report_error(1, "the script isn't UTF-8")
  scenario = script.parse(text) catch mistake {
    return report_error(1, "line {mistake.line_number}: {mistake.problem.message}")
  }

  io.with_stdout(add => add(report.run(scenario, options.seed))) catch e {
    return report_error(3, "the output is incomplete: {e}")
  }

  0
}
