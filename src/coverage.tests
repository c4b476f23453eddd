import ./fixtures { expose }

fn two_fields() -> Coverage {
  Coverage([0, 0], 1, 2, PairWindow { min_gap_seconds: 100, max_gap_seconds: 200 })
}

test "depth adds up by field and by filter" {
  var coverage = two_fields()
  for (field, start, filter) in [(0, 0, 0), (0, 40, 0), (1, 80, 1)] {
    _ = expose(edit coverage, field, start, filter, seconds: 30, effective_seconds: 12.5)
  }

  expect coverage.fields.map(field => field.effective_seconds) == [[25.0, 0.0], [0.0, 12.5]]
  expect coverage.filters[0] == FilterRecord { exposing_seconds: 60 }
  expect coverage.groups == [GroupRecord { charged_seconds: 90, effective_seconds: [25.0, 12.5] }]
}

test "gaps are between nights, however many exposures each has" {
  var coverage = two_fields()
  for night in [2, 3, 10] {
    coverage.begin_night(night)
    for offset in [0, 50] {
      _ = expose(edit coverage, 0, night * 86_400 + offset, seconds: 30)
    }
  }

  expect coverage.fields[0].gaps() == [1, 7]
  expect coverage.fields[1].gaps().is_empty()
}

test "a pair may mix filters, but not fields or nights" {
  var coverage = two_fields()
  expect expose(edit coverage, 0, 0, seconds: 30) is none
  expect expose(edit coverage, 1, 100, seconds: 30) is none
  expect expose(edit coverage, 0, 150, filter: 1, seconds: 30) == 0
  coverage.begin_night(1)
  expect expose(edit coverage, 1, 250, seconds: 30) is none
}

test "a night with two pairs is one paired night" {
  var coverage = two_fields()
  for start in [0, 100, 200, 300] { _ = expose(edit coverage, 0, start, seconds: 30) }
  expect (coverage.fields[0].pairs, coverage.fields[0].paired_nights) == (2, 1)
}
