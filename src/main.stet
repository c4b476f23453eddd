// skysim SURVEY FIELDS [--out FOLDER]
//
// Reads a survey, plays its season once for each strategy, and prints the comparison.
import cli
import cores
import io
import system
import ./catalog { Field }
import ./drafts { ForeignFile, draft_in }
import ./report
import ./season { Night, Outcome }
import ./survey { BadInput, Nights, Survey }
import ./tables
import ./visibility { Visibility }

// Plays a sky survey's nights under each of its strategies, and compares them by image depth, gaps
// between visits and same-night pairs.
data Options {
  survey: cli.File,  // the site, telescope, filters, weather and strategies, in JSON
  fields: cli.File,  // the sky fields, in CSV with the columns name, ra, dec and perhaps group
  nights: Nights?,   // play this many nights instead of the survey's own number
  seed: Int?,        // use this weather seed instead of the survey's own
  out: cli.File?,    // write CSV tables of the exposures, fields and seconds to this folder
}

Options is cli.Cli {
  survey as "SURVEY", fields as "FIELDS", out as "--out FOLDER"
}

// The ways that a run can fail. Each one holds the message for the user.
type Failure = bad_input(Text) | write_failed(Text)

fn read_input<T: Owned>(file: cli.File, parse: fn(Str) -> T fails BadInput) -> T {
  text = io.read_text(file.path()) catch e { fail Failure.bad_input(e.unquoted()) }
  parse(text) catch e { fail Failure.bad_input("{file.text()}: {e.message}") }
}

fn refuse_to_overwrite(input: cli.File, folder: Path, plan: Survey) {
  for output in tables.outputs(plan) {
    if io.is_same_file(input.path(), "{folder}/{output.name}")
        or io.is_same_file(input.path(), draft_in(folder, output)) {
      fail Failure.bad_input("{input.text()}: --out would overwrite this input")
    }
  }
}

// Exposures are written as they're taken, since a season can have millions.
fn play_into_drafts(
  folder: Path,
  plan: Survey,
  fields: [Field],
  nights: [Night],
  visible: [Visibility],
) -> List<Outcome> {
  outcomes = cores.map(plan.strategies, strategy => {
    var played: Outcome? = none
    io.save_with(draft_in(folder, tables.exposures_output(strategy)), add => {
      add(tables.exposures_header())
      played = season.play(plan, fields, nights, strategy, (date, entry) => {
        add(tables.exposure_row(plan, fields, date, entry))
      })
    })

    outcome = played else panic("the save succeeded, so the season was played")
    io.save(
      draft_in(folder, tables.fields_output(strategy)),
      tables.by_field(plan, fields, visible, outcome),
    )
    outcome
  })

  io.save(
    draft_in(folder, tables.time_output()),
    tables.seconds_by_strategy(plan, nights, outcomes),
  )
  outcomes
}

fn run(options: Options) {
  plan = read_input(options.survey, text => survey.read_survey(text, options.nights, options.seed))
  fields = read_input(options.fields, text => catalog.read_fields(text, plan.listed_groups()))
  nights = season.calendar(plan)
  visible = visibility.of_fields(plan.site, plan.telescope, fields, nights)
  outcomes = if options.out is some(out) {
    {
      refuse_to_overwrite(options.survey, out.path(), plan)
      refuse_to_overwrite(options.fields, out.path(), plan)
      drafts.replace_together(out.path(), tables.outputs(plan), folder => {
        play_into_drafts(folder, plan, fields, nights, visible)
      })
    } catch e {
      fail match e {
        Failure(refusal) => refusal
        ForeignFile(file) => Failure.bad_input(
          "{file.path}: --out would replace this file, "
            + "which doesn't begin like the table of that name"
        )
        io.Error(error) => Failure.write_failed(error.unquoted())
      }
    }
  } else {
    cores.map(
      plan.strategies,
      strategy => season.play(plan, fields, nights, strategy, (_, _) => {}),
    )
  }

  io.with_stdout(add => add(report.render(plan, fields, nights, visible, outcomes))) catch e {
    fail Failure.write_failed("the report is incomplete: {e.unquoted()}")
  }
}

// Prints the message on standard error, with any control characters escaped, and returns the code.
fn report_error(exit_code: u8, message: Str) -> u8 {
  io.report(exit_code, "skysim: {system.unquoted_line(message)}")
}

fn main() -> u8 {
  options = cli.read<Options>("skysim") catch e { return cli.report(e) }
  run(options) catch failure {
    return match failure {
      :bad_input(message) => report_error(2, message)
      :write_failed(message) => report_error(3, message)
    }
  }

  0
}
