// `nights` has a letter for each night: u if the field is up, and - if it isn't.
fn counts(nights: Str, exposed: [Int], revisit: Nights) -> (Int, Int) {
  upkeep = Upkeep.of(nights.bytes.map(letter => letter == 'u'), exposed, revisit)
  (upkeep.nights_up, upkeep.nights_up_to_date)
}

test "with 3, an exposure covers its own night and the next two, and none before it" {
  expect counts("uuuuuuu", [2], 3) == (7, 3)
  expect counts("uuuuuuu", [2], 1) == (7, 1)
  expect counts("uuuuuuu", [], 3) == (7, 0)
}

test "a night is counted once however many exposures cover it, and only within the season" {
  expect counts("uuuuuuu", [0, 1, 6], 3) == (7, 5)
  expect counts("uuuuuuu", [1], Int.max_value()) == (7, 6)
}

test "nights when a field isn't up don't count, but its last exposure still ages" {
  expect counts("u-uu", [0], 3) == (3, 2)
  expect counts("u--u", [0], 3) == (2, 1)
  expect counts("----", [], 3) == (0, 0)
}
