// The CSV files that hold the detail behind the report. Each one's name, columns and rows are here.
import csv
import time
import ./catalog { Field }
import ./drafts { Output }
import ./night { Entry }
import ./report
import ./season { Night, Outcome }
import ./sky { Second }
import ./survey { Strategy, Survey }
import ./timesheet { Activity }
import ./upkeep
import ./visibility { Visibility }

// The seconds come first, so their table is there only if all the others are.
pub fn outputs(survey: Survey) -> List<Output> {
  var all: List<Output> = [time_output()]
  for strategy in survey.strategies { all += [exposures_output(strategy), fields_output(strategy)] }
  all
}

// Returns the start of a header, up to the comma after `last`. `--out` knows an old table by this,
// so a new column has to go further right.
fn beginning(headings: [Text], last: Str) -> Text {
  at = headings.find(last) else panic("the table has that column")
  "{headings[..=at].join(",")},"
}

// The table of exposures

const exposure_headings: List<Text> = [
  "night", "start", "field", "filter", "overhead_seconds", "exposure_seconds", "altitude",
  "moon_distance", "cloud_loss", "zenith_seeing", "depth", "pairs_with",
]

pub fn exposures_output(strategy: Strategy) -> Output {
  Output {
    name: "{strategy.name}-exposures.csv",
    beginnings: [beginning(exposure_headings, "filter")],
  }
}

pub fn exposures_header() -> Text { row(exposure_headings) }

pub fn exposure_row(survey: Survey, fields: [Field], date: time.Date, entry: Entry) -> Text {
  row(exposure_cells(survey, fields, date, entry))
}

fn exposure_cells(survey: Survey, fields: [Field], date: time.Date, entry: Entry) -> List<Text> {
  // The columns `start` and `pairs_with` name the exposure and its own partner.
  claim result.size == 12 and result[1] == timestamp(entry.exposure.start)
  claim if entry.partner is some(first) { result[11] == timestamp(first) } else { result[11] == "" }

  exposure = entry.exposure
  filter = survey.filters[exposure.filter]
  [
    "{date}",
    timestamp(exposure.start),
    fields[exposure.field].name,
    filter.name,
    "{exposure.start - exposure.picked_at}",
    "{exposure.end - exposure.start}",
    entry.altitude.to_fixed(2),
    entry.moon_distance.to_fixed(2),
    entry.conditions.cloud_loss.to_fixed(2),
    (entry.conditions.blur * survey.weather.median_seeing).to_fixed(2),
    magnitude(filter.stacked_depth(exposure.effective_seconds)),
    entry.partner.map(start => timestamp(start)) else "",
  ]
}

// The table of fields

// Each case's name is its heading. A column of depths for each filter follows them.
type FieldColumn =
  | field
  | group
  | ra
  | dec
  | exposures
  | nights
  | median_gap
  | longest_gap
  | pairs
  | nights_up
  | nights_up_to_date

fn field_columns(has_groups: Bool) -> List<FieldColumn> {
  FieldColumn.all.filter(column => has_groups or column != :group)
}

fn field_headings(has_groups: Bool) -> List<Text> {
  field_columns(has_groups).map(column => Text(column.name))
}

// The old table may be from a survey with or without groups.
pub fn fields_output(strategy: Strategy) -> Output {
  Output {
    name: "{strategy.name}-fields.csv",
    beginnings: [false, true].map(has_groups => beginning(field_headings(has_groups), "exposures")),
  }
}

pub fn by_field(survey: Survey, fields: [Field], visible: [Visibility], outcome: Outcome) -> Text {
  has_groups = survey.groups is not none
  columns = field_columns(has_groups)
  var text = row(field_headings(has_groups) + survey.filters.map(filter => "depth_{filter.name}"))
  kept = upkeep.of_fields(visible, outcome.coverage, survey)
  for at, field in fields {
    record = outcome.coverage.fields[at]
    gaps = record.gaps().sorted()
    var cells: List<Text> = columns.map(column => match column {
      :field => Text(field.name)
      :group => Text(survey.listed_groups()[field.group].name)
      :ra => "{field.ra}"
      :dec => "{field.dec}"
      :exposures => "{record.exposures}"
      :nights => "{record.nights.size}"
      :median_gap => report.percentile(gaps, 50).map(gap => "{gap}") else ""
      :longest_gap => gaps.last().map(gap => "{gap}") else ""
      :pairs => "{record.pairs}"
      :nights_up => "{kept[at].nights_up}"
      :nights_up_to_date => "{kept[at].nights_up_to_date}"
    })

    for index, filter in survey.filters {
      cells.push(magnitude(filter.stacked_depth(record.effective_seconds[index])))
    }

    text.add(row(cells))
  }

  text
}

// The table of seconds

// A column of charges for each group follows these.
fn time_headings() -> List<Text> {
  ["strategy", "dark"] + Activity.all.map(activity => Text(activity.name))
}

pub fn time_output() -> Output {
  Output { name: "time.csv", beginnings: [beginning(time_headings(), "exposing")] }
}

pub fn seconds_by_strategy(survey: Survey, nights: [Night], outcomes: [Outcome]) -> Text {
  dark = nights.sum(night => night.seconds())
  var text = row(time_headings() + survey.listed_groups().map(group => "charged_{group.name}"))
  for outcome in outcomes {
    var seconds = Activity.all.map(activity => "{outcome.tally.of(activity)}")
    for at in 0..survey.listed_groups().size {
      seconds.push("{outcome.coverage.groups[at].charged_seconds}")
    }

    text.add("{outcome.strategy},{dark},{seconds.join(",")}\n")
  }

  text
}

// Rows and cells

fn row(cells: [Text]) -> Text {
  var writer = csv.Writer.for_programs(',', line_ending: :lf)
  writer.write_row(cells)
  writer.take_text()
}

fn timestamp(second: Second) -> Text { "{Moment.from_seconds(second)}" }

fn magnitude(depth: F64?) -> Text { depth.map(value => value.to_fixed(3)) else "" }
