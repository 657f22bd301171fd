// lost-winter-sun STUDY
//
// Prints how many hours of sun each window loses to a proposed addition, and the tallest roof that
// meets the architect's limit.
import cli
import io
import system
import ./search
import ./study
import ./summary
import ./survey { Survey }

// Shows how many winter hours of sun each window loses to an addition, and finds the tallest roof
// that meets your limit.
data Options {
  study: cli.File,  // a JSON file that describes the street
}

Options is cli.Cli { study as "STUDY" }

const exit_bad_library = 1
const exit_bad_input = 2
const exit_lost_output = 3

type Failure { exit_code: u8, message: Text }

fn run(options: Options) {
  source = io.read(options.study.path()) catch e {
    fail Failure { exit_code: exit_bad_input, message: e.unquoted() }
  }

  described = study.parse(source) catch e {
    fail Failure { exit_code: exit_bad_input, message: "{options.study}: {e.reason}" }
  }

  survey = Survey.new(described) catch _ {
    message = "the C library's sincos gave a direction that doesn't have unit length"
    fail Failure { exit_code: exit_bad_library, message }
  }

  findings = search.find_tallest(survey)
  io.write_stdout(summary.text(described, survey, findings)) catch e {
    fail Failure { exit_code: exit_lost_output, message: "the output is incomplete: {e.text()}" }
  }
}

fn main() -> u8 {
  options = cli.read<Options>("lost-winter-sun") catch e { return cli.report(e) }
  run(options) catch failure {
    return io.report(failure.exit_code, "lost-winter-sun: {system.unquoted_line(failure.message)}")
  }

  0
}
