// The CSV files that hold the detail behind the report.
import csv
import time
import ./catalog { Field }
import ./night { Entry }
import ./report
import ./season { Night, Outcome }
import ./sky { Second }
import ./survey { Survey }
import ./timesheet { Activity }
import ./upkeep
import ./visibility { Visibility }

// How each kind of table begins, whatever the survey. `--out` knows an old table by this.
pub const time_beginnings: List<Text> = ["strategy,dark,exposing,"]
pub const exposures_beginnings: List<Text> = ["night,start,field,filter,"]

pub const fields_beginnings: List<Text> = [
  "field,ra,dec,exposures,", "field,group,ra,dec,exposures,",
]

pub const exposures_header = "night,start,field,filter,overhead_seconds,exposure_seconds,altitude,"
  + "moon_distance,cloud_loss,zenith_seeing,depth,pairs_with\n"

pub fn exposure_row(survey: Survey, fields: [Field], date: time.Date, entry: Entry) -> Text {
  row(exposure_cells(survey, fields, date, entry))
}

fn exposure_cells(survey: Survey, fields: [Field], date: time.Date, entry: Entry) -> List<Text> {
  // The columns `start` and `pairs_with` name the exposure and its own partner.
  claim result.size == 12 and result[1] == timestamp(entry.exposure.start)
  claim if entry.partner is some(first) { result[11] == timestamp(first) } else { result[11] == "" }

  exposure = entry.exposure
  filter = survey.filters[exposure.filter]
  [
    "{date}",
    timestamp(exposure.start),
    fields[exposure.field].name,
    filter.name,
    "{exposure.start - exposure.picked_at}",
    "{exposure.end - exposure.start}",
    entry.altitude.to_fixed(2),
    entry.moon_distance.to_fixed(2),
    entry.conditions.cloud_loss.to_fixed(2),
    (entry.conditions.blur * survey.weather.median_seeing).to_fixed(2),
    magnitude(filter.stacked_depth(exposure.effective_seconds)),
    entry.partner.map(start => timestamp(start)) else "",
  ]
}

pub fn by_field(survey: Survey, fields: [Field], visible: [Visibility], outcome: Outcome) -> Text {
  var header: List<Text> = [
    "field", "ra", "dec", "exposures", "nights", "median_gap", "longest_gap", "pairs", "nights_up",
    "nights_up_to_date",
  ]
  if survey.groups is not none { header.insert(1, "group") }
  var text = row(header + survey.filters.map(filter => "depth_{filter.name}"))
  kept = upkeep.of_fields(visible, outcome.coverage, survey)
  for at, field in fields {
    record = outcome.coverage.fields[at]
    gaps = record.gaps().sorted()
    var cells: List<Text> = [
      field.name,
      "{field.ra}",
      "{field.dec}",
      "{record.exposures}",
      "{record.nights.size}",
      report.percentile(gaps, 50).map(gap => "{gap}") else "",
      gaps.last().map(gap => "{gap}") else "",
      "{record.pairs}",
      "{kept[at].nights_up}",
      "{kept[at].nights_up_to_date}",
    ]
    if survey.groups is some(groups) { cells.insert(1, groups[field.group].name) }
    for index, filter in survey.filters {
      cells.push(magnitude(filter.stacked_depth(record.effective_seconds[index])))
    }

    text.add(row(cells))
  }

  text
}

pub fn seconds_by_strategy(survey: Survey, nights: [Night], outcomes: [Outcome]) -> Text {
  dark = nights.sum(night => night.seconds())
  var text = "strategy,dark,{Activity.all.map(activity => activity.name).join(",")}"
  for group in survey.listed_groups() { text.add(",charged_{group.name}") }
  text.add("\n")
  for outcome in outcomes {
    var seconds = Activity.all.map(activity => "{outcome.tally.of(activity)}")
    for at in 0..survey.listed_groups().size {
      seconds.push("{outcome.coverage.groups[at].charged_seconds}")
    }

    text.add("{outcome.strategy},{dark},{seconds.join(",")}\n")
  }

  text
}

fn row(cells: [Text]) -> Text {
  var writer = csv.Writer.for_programs(',', line_ending: :lf)
  writer.write_row(cells)
  writer.take_text()
}

fn timestamp(second: Second) -> Text { "{Moment.from_seconds(second)}" }

fn magnitude(depth: F64?) -> Text { depth.map(value => value.to_fixed(3)) else "" }
