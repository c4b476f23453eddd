import ./fixtures { blue, goals, repeating }

// Returns the filters of a whole sequence, in a survey with g, r, i and z. One exposure reaches
// 24.5, two reach 24.88 and three 25.10. The field has had one in each filter of `earlier`.
fn whole_sequence(group: Group, picked: Str, earlier: Str = "") -> Text {
  filters = "griz".bytes.map(letter => Filter { ..blue(), name: "{Char(letter)}" })
  var stacks = filters.map(filter => 300.0 * F64(earlier.count(filter.name))), taken = ""
  var coming: Step? = Step.first(7, "griz".find_bytes(picked) else panic("no such filter"))
  while coming is some(step) {
    expect step.field == 7
    taken.add(filters[step.filter].name)
    stacks[step.filter] += 300.0
    coming = step.next(group, filters, stacks)
  }

  taken
}

test "the picked filter comes first, and then the group's others in the survey's order" {
  expect whole_sequence(Group { ..repeating(2), filters: ["i", "r", "g"] }, "r") == "rrggii"
  expect whole_sequence(Group { ..repeating(3), filters: ["i"] }, "i") == "iii"

  (picked, expected) = each(("g", "griz"), ("r", "rgiz"), ("i", "igrz"), ("z", "zgri"))
  expect whole_sequence(repeating(1), picked) == expected
}

test "without exposures_per_filter, nothing follows a pick" {
  expect whole_sequence(Group { name: "wide" }, "r") == "r"
}

test "a filter is passed over once it's at its goal, and the others still get their turns" {
  (filter, earlier, expected) = each(
    ("r", "", "rrgggiiizzz"),
    ("g", "", "rrrggiiizzz"),
    ("g", "g", "rrrgiiizzz"),
    ("g", "gg", "rrriiizzz"),
    ("z", "zz", "rrrgggiii"),
  )

  group = Group { ..repeating(3), depth_goals: goals([(filter, 24.8)]) }
  expect whole_sequence(group, "r", earlier) == expected
}
