// The table that compares strategies, with a column for each.
import unicode
import ./coverage { Coverage, FieldRecord }
import ./season { Night, Outcome }
import ./survey { Field, Survey }
import ./timesheet { Activity }
import ./upkeep { Upkeep }
import ./visibility { Visibility }

const no_value = "-"

// One strategy's cells, each with the label of its row.
type Column = List<(Text, Text)>

pub fn render(
  survey: Survey,
  fields: [Field],
  nights: [Night],
  visible: [Visibility],
  outcomes: [Outcome],
) -> Text {
  require not outcomes.is_empty()

  dark_seconds = nights.sum(night => night.seconds())
  var text = "{nights.size.with_noun("night", "nights")} from {survey.first_night}, "
    + "with {(F64(dark_seconds) / 3600.0).to_fixed(1)} dark hours and weather seed {survey.seed}\n"

  ranked = visibility.ever_up(visible)
  text.add(fields.size.with_noun("field", "fields"))
  if ranked.size < fields.size {
    text.add(", with {fields.size - ranked.size} never up and left out of the percentiles")
  }

  columns = outcomes.map(outcome => column(survey, dark_seconds, ranked, visible, outcome))
  rows = List.filled_by(columns[0].size, row => {
    var cells: List<Text> = [columns[0][row].0]
    for each in columns { cells.push(each[row].1) }
    cells
  })

  alignments =
    List.filled_by(columns.size + 1, at => if at == 0 { unicode.Align.left } else { :right })
  "{text}\n\n{unicode.format_table(rows, alignments)}"
}

fn column(
  survey: Survey,
  dark_seconds: Int,
  ranked: [Size],
  visible: [Visibility],
  outcome: Outcome,
) -> Column {
  var cells: Column = [("", outcome.strategy), ("Share of the dark time", "")]
  for activity in Activity.all {
    cells.push(
      ("  {activity.name.replace("_", " ")}", percent(outcome.tally.of(activity), dark_seconds))
    )
  }

  cells
    + depth_cells(survey, ranked, outcome)
    + visit_cells(ranked, outcome.coverage.fields)
    + upkeep_cells(upkeep.of_fields(visible, outcome.coverage, survey.revisit_nights))
    + gap_cells(survey, outcome.coverage.fields)
    + pair_cells(outcome.coverage)
}

// A field that was never exposed counts as the shallowest, so neglecting one can't flatter a
// strategy.
fn depth_cells(survey: Survey, ranked: [Size], outcome: Outcome) -> Column {
  var cells: Column = [("", ""), ("Stacked depth, in magnitudes", "")]
  for at, filter in survey.filters {
    stacks =
      ranked.map(field => outcome.coverage.fields[field].effective_seconds[at]).sorted_by(s => s)
    for (label, rank) in [("median field", 50), ("10th percentile", 10)] {
      cell = if percentile(stacks, rank) is some(seconds)
          and filter.stacked_depth(seconds) is some(depth) {
        depth.to_fixed(2)
      } else {
        no_value
      }

      cells.push(("  {filter.name}, {label}", cell))
    }

    exposing = outcome.coverage.filters[at].exposing_seconds
    cells.push(("  {filter.name}, share of exposing", percent(exposing, outcome.tally.exposing)))
  }

  cells
}

fn visit_cells(ranked: [Size], records: [FieldRecord]) -> Column {
  nights = ranked.map(field => records[field].nights.size).sorted()
  [
    ("", ""),
    ("Visits", ""),
    ("  exposures", count(records.sum(record => record.exposures))),
    ("  fields never visited", count(records.count(record => record.exposures == 0))),
    ("  nights seen, median field", count(percentile(nights, 50))),
    ("  nights seen, 10th percentile", count(percentile(nights, 10))),
  ]
}

fn upkeep_cells(fields: [Upkeep]) -> Column {
  up = fields.sum(field => field.nights_up)
  up_to_date = fields.sum(field => field.nights_up_to_date)
  worst_first = fields
    .filter(field => field.nights_up > 0)
    .sorted_by(field => F64(field.nights_up_to_date) / F64(field.nights_up))
  tenth =
    percentile(worst_first, 10).map(field => percent(field.nights_up_to_date, field.nights_up))
  [
    ("  up to date, all fields", percent(up_to_date, up)),
    ("  up to date, 10th percentile", tenth else no_value),
  ]
}

fn gap_cells(survey: Survey, records: [FieldRecord]) -> Column {
  gaps = records.flat_map(record => record.gaps()).sorted()
  on_time = gaps.count(gap => gap <= survey.revisit_nights)
  [
    ("", ""),
    ("Gaps between visits, in nights", ""),
    ("  median", count(percentile(gaps, 50))),
    ("  90th percentile", count(percentile(gaps, 90))),
    ("  longest", count(gaps.last())),
    ("  {survey.revisit_nights} or fewer", percent(on_time, gaps.size)),
  ]
}

fn pair_cells(coverage: Coverage) -> Column {
  // The pairs that are counted are those of the history, where no exposure is in two.
  claim any (label, cell) in result {
    label == "  completed"
      and cell == decimal_with_commas(coverage.history.count(visit => visit.partner is not none))
  }

  records = coverage.fields
  pairs = records.sum(record => record.pairs)
  paired_nights = records.sum(record => record.paired_nights)
  [
    ("", ""),
    ("Same-night pairs", ""),
    ("  completed", count(pairs)),
    ("  exposures in a pair", percent(2 * pairs, records.sum(record => record.exposures))),
    (
      "  a field's nights with a pair",
      percent(paired_nights, records.sum(record => record.nights.size)),
    ),
  ]
}

// Returns the smallest item that at least `rank` percent of the items don't exceed.
pub fn percentile<T: Copy>(ascending: [T], rank: Int) -> T? {
  require 1 <= rank <= 100

  if ascending.is_empty() { return none }
  ascending[(ascending.size * rank).ceil_div(100) - 1]
}

fn count(number: Int?) -> Text { number.map(n => n.with_commas()) else no_value }

fn percent(part: Int, whole: Int) -> Text {
  if whole == 0 { no_value } else { "{(100.0 * F64(part) / F64(whole)).to_fixed(1)}%" }
}
