// The order in which a sequence takes its field's filters.
import ./depth { Filter }
import ./group { Group }

// An exposure's place in a sequence, which began with a pick in `first_filter`. In a group without
// `exposures_per_filter`, nothing follows that pick.
pub data Step {
  field: Size,
  first_filter: Size,
  filter: Size,
  count: Int,  // The sequence's exposures in this filter, up to and including this one.
}

pub fn Step.first(field: Size, filter: Size) -> Step {
  Step { field, first_filter: filter, filter, count: 1 }
}

// Returns none if the sequence is complete. `stacks` are the field's effective seconds in each
// filter, and a filter in which they've reached the goal is passed over.
pub fn Step.next(self, group: Group, filters: [Filter], stacks: [F64]) -> Step? {
  repeats = try group.exposures_per_filter
  if @count < repeats and group.wants(filters[@filter], stacks[@filter]) {
    return Step { ..self, count: @count + 1 }
  }

  from = if @filter == @first_filter { 0 } else { @filter + 1 }
  for filter in from..filters.size {
    if filter != @first_filter and group.wants(filters[filter], stacks[filter]) {
      return Step { ..self, filter, count: 1 }
    }
  }

  none
}
