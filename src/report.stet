// The table that compares strategies, with a column for each.
import unicode
import ./catalog { Field }
import ./coverage { Coverage, FieldRecord }
import ./depth { Filter }
import ./season { Night, Outcome }
import ./survey { Survey }
import ./timesheet { Activity }
import ./upkeep { Upkeep }
import ./visibility { Visibility }

const no_value = "-"

// One strategy's cells, each with the label of its row.
type Column = List<(Text, Text)>

pub fn render(
  survey: Survey,
  fields: [Field],
  nights: [Night],
  visible: [Visibility],
  outcomes: [Outcome],
) -> Text {
  require not outcomes.is_empty()

  dark_seconds = nights.sum(night => night.seconds())
  var text = "{nights.size.with_noun("night", "nights")} from {survey.first_night}, "
    + "with {hours(dark_seconds)} dark hours and weather seed {survey.seed}\n"

  ranked = visibility.ever_up(visible)
  text.add(fields.size.with_noun("field", "fields"))
  if ranked.size < fields.size {
    text.add(", with {fields.size - ranked.size} never up and left out of the percentiles")
  }

  columns = outcomes.map(outcome => column(survey, dark_seconds, ranked, visible, outcome))
  rows = List.filled_by(columns[0].size, row => {
    var cells: List<Text> = [columns[0][row].0]
    for each in columns { cells.push(each[row].1) }
    cells
  })

  alignments =
    List.filled_by(columns.size + 1, at => if at == 0 { unicode.Align.left } else { :right })
  "{text}\n\n{unicode.format_table(rows, alignments)}"
}

fn column(
  survey: Survey,
  dark_seconds: Int,
  ranked: [Size],
  visible: [Visibility],
  outcome: Outcome,
) -> Column {
  var cells: Column = [("", outcome.strategy), ("Share of the dark time", "")]
  for activity in Activity.all {
    cells.push(
      ("  {activity.name.replace("_", " ")}", percent(outcome.tally.of(activity), dark_seconds))
    )
  }

  kept = upkeep.of_fields(visible, outcome.coverage, survey)
  cells += depth_cells(survey, ranked, outcome)
    + visit_cells(ranked, outcome.coverage.fields)
    + upkeep_cells(kept)
    + gap_cells(survey, outcome.coverage.fields)
    + pair_cells(outcome.coverage)
  for at in 0..survey.listed_groups().size {
    cells += group_cells(survey, at, ranked, kept, outcome.coverage)
  }

  cells
}

fn depth_cells(survey: Survey, ranked: [Size], outcome: Outcome) -> Column {
  var cells: Column = [("", ""), ("Stacked depth, in magnitudes", "")]
  for at, filter in survey.filters {
    is_used = survey.played_groups().map(group => group.uses_filter(filter.name))
    stacks = ranked
      .filter(field => is_used[outcome.coverage.group_of[field]])
      .map(field => outcome.coverage.fields[field].effective_seconds[at])
    cells += stack_cells(filter, stacks)

    exposing = outcome.coverage.filters[at].exposing_seconds
    cells.push(("  {filter.name}, share of exposing", percent(exposing, outcome.tally.exposing)))
  }

  cells
}

// `stacks` has each field's effective seconds. A field that was never exposed counts as the
// shallowest, so neglecting one can't flatter a strategy.
fn stack_cells(filter: Filter, stacks: [F64]) -> Column {
  ascending = stacks.sorted_by(seconds => seconds)
  var cells: Column = []
  for (label, rank) in [("median field", 50), ("10th percentile", 10)] {
    cell = if percentile(ascending, rank) is some(seconds)
        and filter.stacked_depth(seconds) is some(depth) {
      depth.to_fixed(2)
    } else {
      no_value
    }

    cells.push(("  {filter.name}, {label}", cell))
  }

  cells
}

fn visit_cells(ranked: [Size], records: [FieldRecord]) -> Column {
  nights = ranked.map(field => records[field].nights.size).sorted()
  [
    ("", ""),
    ("Visits", ""),
    ("  exposures", count(records.sum(record => record.exposures))),
    ("  fields never visited", count(records.count(record => record.exposures == 0))),
    ("  nights seen, median field", count(percentile(nights, 50))),
    ("  nights seen, 10th percentile", count(percentile(nights, 10))),
  ]
}

fn upkeep_cells(fields: [Upkeep]) -> Column {
  up = fields.sum(field => field.nights_up)
  up_to_date = fields.sum(field => field.nights_up_to_date)
  worst_first = fields
    .filter(field => field.nights_up > 0)
    .sorted_by(field => F64(field.nights_up_to_date) / F64(field.nights_up))
  tenth =
    percentile(worst_first, 10).map(field => percent(field.nights_up_to_date, field.nights_up))
  [
    ("  up to date, all fields", percent(up_to_date, up)),
    ("  up to date, 10th percentile", tenth else no_value),
  ]
}

fn gap_cells(survey: Survey, records: [FieldRecord]) -> Column {
  gaps = records.flat_map(record => record.gaps()).sorted()
  on_time = gaps.count(gap => gap <= survey.revisit_nights)
  [
    ("", ""),
    ("Gaps between visits, in nights", ""),
    ("  median", count(percentile(gaps, 50))),
    ("  90th percentile", count(percentile(gaps, 90))),
    ("  longest", count(gaps.last())),
    ("  {survey.revisit_nights} or fewer", percent(on_time, gaps.size)),
  ]
}

fn pair_cells(coverage: Coverage) -> Column {
  // The pairs that are counted are those of the history, where no exposure is in two.
  claim any (label, cell) in result {
    label == "  completed"
      and cell == decimal_with_commas(coverage.history.count(visit => visit.partner is not none))
  }

  records = coverage.fields
  pairs = records.sum(record => record.pairs)
  paired_nights = records.sum(record => record.paired_nights)
  [
    ("", ""),
    ("Same-night pairs", ""),
    ("  completed", count(pairs)),
    ("  exposures in a pair", percent(2 * pairs, records.sum(record => record.exposures))),
    (
      "  a field's nights with a pair",
      percent(paired_nights, records.sum(record => record.nights.size)),
    ),
  ]
}

// `number` is the group's position. `ranked` and `kept` cover the whole survey.
fn group_cells(
  survey: Survey,
  number: Size,
  ranked: [Size],
  kept: [Upkeep],
  coverage: Coverage,
) -> Column {
  group = survey.listed_groups()[number]
  charged = coverage.groups[number].charged_seconds
  var cells: Column = [
    ("", ""),
    ("Group {group.name}", ""),
    ("  hours charged", hours(charged)),
    ("  share of charged time", percent(charged, coverage.charged_seconds())),
  ]

  // A field that's never up is never exposed, so it would add nothing to any row.
  members = ranked.filter(field => coverage.group_of[field] == number)
  for at, filter in survey.filters {
    if not group.uses_filter(filter.name) { continue }
    stacks = members.map(field => coverage.fields[field].effective_seconds[at])
    cells += stack_cells(filter, stacks)
    if group.depth_goals.has(filter.name) {
      reached = stacks.count(seconds => group.is_at_goal(filter, seconds))
      cells.push(("  {filter.name}, at goal", percent(reached, stacks.size)))
    }
  }

  last_night = members.filter_map(field => coverage.fields[field].nights.last()).max()
  cells += upkeep_cells(members.map(field => kept[field]))
  cells.push(("  pairs completed", count(members.sum(field => coverage.fields[field].pairs))))
  cells.push(
    ("  last night exposed", last_night.map(night => "{survey.date_of(night)}") else no_value)
  )
  cells
}

// Returns the smallest item that at least `rank` percent of the items don't exceed.
pub fn percentile<T: Copy>(ascending: [T], rank: Int) -> T? {
  require 1 <= rank <= 100

  if ascending.is_empty() { return none }
  ascending[(ascending.size * rank).ceil_div(100) - 1]
}

fn count(number: Int?) -> Text { number.map(n => n.with_commas()) else no_value }

fn hours(seconds: Int) -> Text { (F64(seconds) / 3600.0).to_fixed(1) }

fn percent(part: Int, whole: Int) -> Text {
  if whole == 0 { no_value } else { "{(100.0 * F64(part) / F64(whole)).to_fixed(1)}%" }
}
