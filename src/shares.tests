import ./fixtures { blue, red }

fn sharing(shares: [F64]) -> List<Group> { shares.map(share => Group { name: "any", share }) }

test "a group is behind by what it's due, less what it's been charged, however large the shares" {
  unit = each(1.0, 0.1, 5e-324, 1e-300, 1e150, 5e307)
  behind = groups_behind(sharing([unit, 3.0 * unit]), [10_800, 3600], [true, true])
  expect behind[0].is_near(-2.0, 1e-12) and behind[1].is_near(2.0, 1e-12)
}

test "groups that have had exactly their shares are tied" (shares: [u8; 3], seconds: u16) {
  groups = sharing(shares.map(share => F64(share) + 1.0))
  charged = shares.map(share => (Int(share) + 1) * Int(seconds))
  expect groups_behind(groups, charged, [true, true, true]) == [0.0, 0.0, 0.0]
}

test "a group that doesn't count is left out, with its share and its seconds" {
  groups = sharing([each(5e-324, 1.0, 1e308), 1e-300, 3e-300])
  behind = groups_behind(groups, [99_999, 10_800, 3600], [false, true, true])
  expect behind[1].is_near(-2.0, 1e-12) and behind[2].is_near(2.0, 1e-12)
}

// Seasons that have been played depend on this, so it's pinned.
test "rounding can part two filters that have had exactly their shares" {
  filters = [Filter { ..blue(), share: 2.0 }, Filter { ..red(), share: 9.0 }]
  records = [1800, 8100].map(exposing_seconds => FilterRecord { exposing_seconds })
  behind = filters_behind(filters, records, sharing([1.0]), [true])
  expect behind[0] == 0.0 and 0.0 < behind[1] < 1e-15
}
