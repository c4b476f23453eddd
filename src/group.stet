// A group of fields, which has terms of its own.
import json { Json }
import ./depth { Filter }
import ./survey { BadInput, Name, Nights }

pub type Hours = Int where it >= 0, "must be 0 or more"
pub type Repeats = Int where it >= 1, "must be at least 1"
pub type Share = F64 where it > 0.0, "must be above 0"

pub data Group is Json {
  name: Name,
  filters: List<Text>? = none,  // With none, it uses them all.
  revisit_nights: Nights? = none,
  depth_goals: Map<Text, F64> = Map(),  // Magnitudes, by the filter's name.
  max_hours: Hours? = none,
  share: Share = 1.0,  // Of the charged time, relative to the other groups' shares.
  exposures_per_filter: Repeats? = none,  // With none, its fields aren't taken in sequences.
}

pub fn Group.uses_filter(self, name: Str) -> Bool {
  if @filters is some(names) { names.has(name) } else { true }
}

// `effective_seconds` are those of one field's stack in this filter.
pub fn Group.is_at_goal(self, filter: Filter, effective_seconds: F64) -> Bool {
  @depth_goals.get(filter.name) is some(goal)
    and filter.stacked_depth(effective_seconds) is some(depth)
    and depth >= goal
}

// Returns whether a field with this stack may still be taken in the filter.
pub fn Group.wants(self, filter: Filter, effective_seconds: F64) -> Bool {
  @uses_filter(filter.name) and not @is_at_goal(filter, effective_seconds)
}

// Returns whether the group may be charged this many seconds in all.
pub fn Group.can_afford(self, seconds: Int) -> Bool {
  // A limit in seconds might not fit in an Int.
  if @max_hours is some(limit) { seconds.ceil_div(3600) <= limit } else { true }
}

// Returns how many of the `wanted` seconds the group may be charged, on top of those it has been.
pub fn Group.affordable_seconds(self, charged: Int, wanted: Int) -> Int {
  if @max_hours is some(limit) and not @can_afford(charged + wanted) {
    3600 * limit - charged
  } else {
    wanted
  }
}

pub type Groups = List<Group> where not it.is_empty(), "must list one or more"

// A survey that lists no groups is played as if all its fields were in one, with no terms.
pub const undivided: List<Group> = [Group { name: "all" }]

// Refuses what's wrong with a survey's groups, beyond the types of their settings.
pub fn check(groups: [Group], filters: [Filter]) {
  var names = Set<Text>()
  for group in groups {
    if not names.add(group.name) {
      fail BadInput { message: "two groups are named {group.name}" }
    }

    if group.problem_with(filters) is some(problem) {
      fail BadInput { message: "group {group.name} {problem}" }
    }
  }
}

fn Group.problem_with(self, filters: [Filter]) -> Text? {
  known = filters.map(filter => filter.name)
  if @filters is some(names) {
    if names.is_empty() { return "has an empty list of filters" }
    for at, name in names {
      if not known.has(name) { return "lists the unknown filter {name}" }
      if names[..at].has(name) { return "lists the filter {name} twice" }
    }
  }

  for name, _ in @depth_goals {
    if not known.has(name) { return "has a goal in the unknown filter {name}" }
    if not @uses_filter(name) {
      return "has a goal in the filter {name}, which it doesn't use"
    }
  }

  none
}
