fn two_fields() -> Coverage {
  Coverage([0, 0], 1, 2, PairWindow { min_gap_seconds: 100, max_gap_seconds: 200 })
}

fn Coverage.expose(edit self, start: Second, field: Size = 0, filter: Size = 0) -> Second? {
  @record(Exposure {
    field,
    filter,
    picked_at: start,
    start,
    end: start + 30,
    effective_seconds: 12.5,
  })
}

test "depth adds up by field and by filter" {
  var coverage = two_fields()
  _ = coverage.expose(0)
  _ = coverage.expose(40)
  _ = coverage.expose(80, field: 1, filter: 1)
  expect coverage.fields.map(field => field.effective_seconds) == [[25.0, 0.0], [0.0, 12.5]]
  expect coverage.filters[0] == FilterRecord { exposing_seconds: 60 }
  expect coverage.groups == [GroupRecord { charged_seconds: 90, effective_seconds: [25.0, 12.5] }]
}

test "gaps are between nights, however many exposures each has" {
  var coverage = two_fields()
  for night in [2, 3, 10] {
    coverage.begin_night(night)
    for offset in [0, 50] { _ = coverage.expose(night * 86_400 + offset) }
  }

  expect coverage.fields[0].gaps() == [1, 7]
  expect coverage.fields[1].gaps().is_empty()
}

test "a pair may mix filters, but not fields or nights" {
  var coverage = two_fields()
  expect coverage.expose(0) is none
  expect coverage.expose(100, field: 1) is none
  expect coverage.expose(150, filter: 1) == 0
  coverage.begin_night(1)
  expect coverage.expose(250, field: 1) is none
}

test "a night with two pairs is one paired night" {
  var coverage = two_fields()
  for start in [0, 100, 200, 300] { _ = coverage.expose(start) }
  expect (coverage.fields[0].pairs, coverage.fields[0].paired_nights) == (2, 1)
}
