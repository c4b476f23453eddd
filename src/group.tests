fn sharing(shares: [F64]) -> List<Group> { shares.map(share => Group { name: "any", share }) }

test "a group is behind by what it's due, less what it's been charged, however large the shares" {
  unit = each(1.0, 0.1, 5e-324, 1e-300, 1e150, 5e307)
  behind = hours_behind_shares(sharing([unit, 3.0 * unit]), [10_800, 3600], [true, true])
  expect behind[0].is_near(-2.0, 1e-12) and behind[1].is_near(2.0, 1e-12)
}

test "groups that have had exactly their shares are tied" (shares: [u8; 3], seconds: u16) {
  groups = sharing(shares.map(share => F64(share) + 1.0))
  charged = shares.map(share => (Int(share) + 1) * Int(seconds))
  expect hours_behind_shares(groups, charged, [true, true, true]) == [0.0, 0.0, 0.0]
}

test "a group that doesn't count is left out, with its share and its seconds" {
  groups = sharing([each(5e-324, 1.0, 1e308), 1e-300, 3e-300])
  behind = hours_behind_shares(groups, [99_999, 10_800, 3600], [false, true, true])
  expect behind[1].is_near(-2.0, 1e-12) and behind[2].is_near(2.0, 1e-12)
}
