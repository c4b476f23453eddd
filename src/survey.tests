const example: Str = embed "../example/survey.json"

fn problem_with(was: Str, now: Str) -> Text {
  expect example.contains(was)
  _ = read_survey(example.replace(was, now)) catch e { return e.message }
  "accepted"
}

test "the example is read, and options replace its nights and seed" {
  survey = read_survey(example)
  expect survey.filters.map(filter => filter.name) == ["g", "r", "i", "z"]
  expect "{survey.date_of(survey.nights - 1)}" == "2029-12-31"
  expect read_survey(example, nights: 5, seed: 9) == Survey { ..survey, nights: 5, seed: 9 }
}

test "a mistake in the survey is named" {
  expect problem_with("-30.24", "-91") == `"site.latitude": must be from -90 to 90 degrees`
  expect problem_with(`"evenness": 4`, `"eveness": 4`).contains("eveness")
  expect problem_with(`"pair": 3`, `"pair": -3`).contains("must be from 0 to 1000000")
  expect problem_with("0.08, 0.08,", "0.08,").contains("one for each month")
  expect problem_with("1200", "3601").contains("can't be more than max_gap_seconds")
  expect problem_with(`"exposure_seconds": 90`, `"exposure_seconds": 0`).contains("at least 1")
  expect problem_with(`"name": "r"`, `"name": "g"`).contains("its own name")
  expect problem_with(`"cadence"`, `"deep"`).contains("its own name")
  expect problem_with(`"cadence"`, `"../up"`).contains("lower-case letters")
  expect problem_with("1096", each("3000000", "9223372036854775807")).contains("1800 to 2200")
}

test "settings that are left out have the defaults in README.md" {
  var text: Text = example
  for setting in [`"seed": 1,`, `"night_sun_altitude": -18,`, `, "share": 2`] {
    expect text.contains(setting)
    text = text.replace(setting, "")
  }

  survey = read_survey(text)
  expect (survey.seed, survey.night_sun_altitude) == (1, -18.0)
  expect survey.filters.map(filter => F64(filter.share)) == [1.0, 3.0, 3.0, 1.0]
}

test "a season is accepted just when all its nights are in the years 1800 to 2200" (
  is_late: Bool,
  offset: i8,
  extra_nights: u8,
  is_option: Bool,
) {
  edge = time.Date { year: if is_late { 2201 } else { 1800 }, month: 1, day: 1 }
  first = edge.plus_days(offset) else panic("the date exists")
  nights = Int(extra_nights) + 1
  last = first.plus_days(nights - 1) else panic("the date exists")

  // --nights replaces the file's own number, which then doesn't matter.
  text = example
    .replace("1096", "{if is_option { 1096 } else { nights }}")
    .replace("2027-01-01", "{first}")
  is_accepted = {
    _ = read_survey(text, nights: if is_option { Nights(nights) } else { none })
    true
  } catch _ {
    false
  }

  expect is_accepted == first.through(last).all(date => 1800 <= date.year <= 2200)
}

test "the longest season fits exactly" {
  text = example.replace("2027-01-01", "1800-01-01")
  expect "{read_survey(text, nights: 146_462).date_of(146_461)}" == "2200-12-31"
  expect read_survey(text, nights: 146_463) fails BadInput { .. }
}

fn problem_with_groups(groups: Str) -> Text { problem_with(`"seed": 1`, `"groups": ` + groups) }

test "a mistake in the groups is named" {
  expect problem_with_groups(`[{"name": "wide"}, {"name": "deep-2"}]`) == "accepted"
  expect problem_with_groups("[]") == `"groups": must list one or more`
  expect problem_with_groups(`[{"name": "a"}, {"name": "b"}, {"name": "a"}]`)
    == "two groups are named a"
  expect problem_with_groups(`[{"name": "Deep"}]`).contains("lower-case letters")
  expect problem_with_groups(`[{"name": "a", "hours": 1}]`).contains("isn't allowed")
  expect problem_with_groups(`[{"name": "a", "revisit_nights": 0}]`).contains("at least 1")
  expect problem_with_groups(`[{"name": "a", "max_hours": -1}]`)
    == `"groups[0].max_hours": must be 0 or more`
  expect problem_with_groups(`[{"name": "a", "max_hours": 1.5}]`).contains("whole number")
  expect problem_with_groups(`[{"name": "a", "share": 0}]`) == `"groups[0].share": must be above 0`
  expect problem_with_groups(`[{"name": "a", "depth_goals": {"r": 26, "r": 27}}]`).contains("twice")
}

fn problem_with_repeats(value: Str) -> Text {
  problem_with_groups(`[{"name": "a", "exposures_per_filter": ` + value + "}]")
}

test "exposures_per_filter is a whole number of 1 or more" {
  expect problem_with_repeats(each("1", "9223372036854775807")) == "accepted"
  expect problem_with_repeats(each("0", "-1"))
    == `"groups[0].exposures_per_filter": must be at least 1`
  expect problem_with_repeats(each("1.5", `"2"`, "true", "[2]", "9223372036854775808"))
    .starts_with(`"groups[0].exposures_per_filter": `)
}

test "a mistake in a group's filters or goals is named" {
  (settings, problem) = each(
    (`"filters": []`, "has an empty list of filters"),
    (`"filters": ["r", "R"]`, "lists the unknown filter R"),
    (`"filters": ["r", "g", "r"]`, "lists the filter r twice"),
    (`"depth_goals": {"r": 26, "u": 26}`, "has a goal in the unknown filter u"),
    (
      `"filters": ["r"], "depth_goals": {"g": 26}`,
      "has a goal in the filter g, which it doesn't use",
    ),
  )

  expect problem_with_groups(`[{"name": "wide"}, {"name": "deep", ` + settings + "}]")
    == "group deep {problem}"
}
