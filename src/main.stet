// skysim SURVEY FIELDS
//
// Reads a survey, plays its season once for each strategy, and prints the comparison.
import cli
import cores
import io
import system
import ./report
import ./season
import ./survey { BadInput, Nights }

// Plays a sky survey's nights under each of its strategies, and compares them by image depth, gaps
// between visits and same-night pairs.
data Options {
  survey: cli.File,  // the site, telescope, filters, weather and strategies, in JSON
  fields: cli.File,  // the sky fields, in CSV with the columns name, ra and dec
  nights: Nights?,   // play this many nights instead of the survey's own number
  seed: Int?,        // use this weather seed instead of the survey's own
}

Options is cli.Cli { survey as "SURVEY", fields as "FIELDS" }

// The ways that a run can fail. Each one holds the message for the user.
type Failure = bad_input(Text) | write_failed(Text)

fn read_input<T: Owned>(file: cli.File, parse: fn(Str) -> T fails BadInput) -> T {
  text = io.read_text(file.path()) catch e { fail Failure.bad_input(e.unquoted()) }
  parse(text) catch e { fail Failure.bad_input("{file.text()}: {e.message}") }
}

fn run(options: Options) {
  plan = read_input(options.survey, text => survey.read_survey(text, options.nights, options.seed))
  fields = read_input(options.fields, text => survey.read_fields(text))
  nights = season.calendar(plan)
  outcomes = cores.map(
    plan.strategies,
    strategy => season.play(plan, fields, nights, strategy, (_, _) => {}),
  )
  io.with_stdout(add => add(report.render(plan, fields, nights, outcomes))) catch e {
    fail Failure.write_failed("the report is incomplete: {e.unquoted()}")
  }
}

// Prints the message on standard error, with any control characters escaped, and returns the code.
fn report_error(exit_code: u8, message: Str) -> u8 {
  io.report(exit_code, "skysim: {system.unquoted_line(message)}")
}

fn main() -> u8 {
  options = cli.read<Options>("skysim") catch e { return cli.report(e) }
  run(options) catch failure {
    return match failure {
      :bad_input(message) => report_error(2, message)
      :write_failed(message) => report_error(3, message)
    }
  }

  0
}
