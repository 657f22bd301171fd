// lost-winter-sun STUDY [--report FILE] [--neighbor NAME]
//
// Prints how many hours of sun each window loses to a proposed addition, and the tallest roof that
// meets the architect's limit, with any walls that she offers to set back.
import cli
import io
import system
import ./findings { Findings }
import ./neighbors
import ./report
import ./search
import ./study
import ./summary
import ./survey { Survey }
import ./trig { NotUnitLength }

// Shows how many winter hours of sun each window loses to an addition, and finds the tallest roof
// that meets your limit.
data Options {
  study: cli.File,    // a JSON file that describes the street
  report: cli.File?,  // also write an HTML page, with elevations and calendars
  neighbor: Text?,    // show only the windows of the building that has this name
}

Options is cli.Cli {
  study as "STUDY", report as "--report FILE", neighbor as "--neighbor NAME"
}

const exit_bad_library = 1
const exit_bad_input = 2
const exit_lost_output = 3

type Failure { exit_code: u8, message: Text }

fn keep_study_safe(input: cli.File, output: cli.File) {
  is_same = io.is_same_file(input.path(), output.path()) catch e {
    fail Failure { exit_code: exit_lost_output, message: e.unquoted() }
  }

  if is_same {
    fail Failure { exit_code: exit_bad_input, message: "the report would overwrite the study" }
  }
}

// What's shown: the whole street's windows, or else one neighbor's.
fn find_for(neighbor: Text?, take street: Survey) -> (Survey, Findings) {
  proved require street.neighbor is none

  name = neighbor else {
    findings = search.find(street)
    return (street, findings)
  }

  neighbors.find(street, name) else fail Failure {
    exit_code: exit_bad_input,
    message: "--neighbor: no building named \"{name}\" has a window",
  }
}

fn run(options: Options) {
  source = io.read(options.study.path()) catch e {
    fail Failure { exit_code: exit_bad_input, message: e.unquoted() }
  }

  if options.report is some(file) { keep_study_safe(options.study, file) }
  described = study.parse(source) catch e {
    fail Failure { exit_code: exit_bad_input, message: "{options.study}: {e.reason}" }
  }

  (survey, findings) = find_for(options.neighbor, Survey.new(described))
  if options.report is some(file) {
    page = report.page(described, survey, findings)
    io.save(file.path(), page.text()) catch e {
      fail Failure { exit_code: exit_lost_output, message: e.unquoted() }
    }
  }

  io.write_stdout(summary.text(described, survey, findings)) catch e {
    fail Failure { exit_code: exit_lost_output, message: "the output is incomplete: {e.text()}" }
  }
}

fn main() -> u8 {
  options = cli.read<Options>("lost-winter-sun") catch e { return cli.report(e) }
  run(options) catch e {
    failure = match e {
      Failure(known) => known
      NotUnitLength(_) => Failure {
        exit_code: exit_bad_library,
        message: "the C library's sincos gave a direction that doesn't have unit length",
      }
    }

    return io.report(failure.exit_code, "lost-winter-sun: {system.unquoted_line(failure.message)}")
  }

  0
}
