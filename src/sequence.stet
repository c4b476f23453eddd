// The order in which a sequence takes its field's filters.
import ./depth { Filter }
import ./group { Group }

// An exposure's place in a sequence, which began with a pick in `first_filter`. In a group without
// `exposures_per_filter`, nothing follows that pick.
pub data Step {
  field: Size,
  first_filter: Size,
  filter: Size,
  count: Int,  // The sequence's exposures in this filter, up to and including this one.
}

pub fn Step.first(field: Size, filter: Size) -> Step {
  Step { field, first_filter: filter, filter, count: 1 }
}

// The picked filter has the first turn, and the others follow in the survey's order.
spec fn Step.turn_of(self, filter: Int) -> Int {
  if filter == @first_filter { -1 } else { filter }
}

// Returns none if the sequence is complete. `stacks` are the field's effective seconds in each
// filter, and a filter in which they've reached the goal is passed over.
pub fn Step.next(self, group: Group, filters: [Filter], stacks: [F64]) -> Step? {
  require stacks.size == filters.size

  claim if result is some(step) { step.field == @field and step.first_filter == @first_filter }

  // A filter is repeated until it has had its number or reached its goal. Then the turn goes to the
  // earliest of those after it that's wanted, if there is one.
  claim match group.exposures_per_filter {
    none => result is none
    some(times) => if @count < times and group.wants(filters[@filter], stacks[@filter]) {
      result is some(step) and step.filter == @filter and step.count == @count + 1
    } else {
      (if result is some(step) {
        step.count == 1
          and @turn_of(step.filter) > @turn_of(@filter)
          and group.wants(filters[step.filter], stacks[step.filter])
      })
        and every at, band in filters {
          if @turn_of(at) > @turn_of(@filter) and group.wants(band, stacks[at]) {
            result is some(step) and step.filter <= at
          }
        }
    }
  }

  repeats = try group.exposures_per_filter
  if @count < repeats and group.wants(filters[@filter], stacks[@filter]) {
    return Step { ..self, count: @count + 1 }
  }

  from = if @filter == @first_filter { 0 } else { @filter + 1 }
  for filter in from..filters.size {
    if filter != @first_filter and group.wants(filters[filter], stacks[filter]) {
      return Step { ..self, filter, count: 1 }
    }
  }

  none
}
