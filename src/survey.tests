const example: Str = embed "../example/survey.json"

fn problem_with(was: Str, now: Str) -> Text {
  expect example.contains(was)
  _ = read_survey(example.replace(was, now)) catch e { return e.message }
  "accepted"
}

fn problem_in_fields(text: Str, groups: [Group] = []) -> Text {
  _ = read_fields(text, groups) catch e { return e.message }
  "accepted"
}

test "the example is read, and options replace its nights and seed" {
  survey = read_survey(example)
  expect survey.filters.map(filter => filter.name) == ["g", "r", "i", "z"]
  expect "{survey.date_of(survey.nights - 1)}" == "2029-12-31"
  expect read_survey(example, nights: 5, seed: 9) == Survey { ..survey, nights: 5, seed: 9 }
}

test "a mistake in the survey is named" {
  expect problem_with("-30.24", "-91") == `"site.latitude": must be from -90 to 90 degrees`
  expect problem_with(`"evenness": 4`, `"eveness": 4`).contains("eveness")
  expect problem_with(`"pair": 3`, `"pair": -3`).contains("must be from 0 to 1000000")
  expect problem_with("0.08, 0.08,", "0.08,").contains("one for each month")
  expect problem_with("1200", "3601").contains("can't be more than max_gap_seconds")
  expect problem_with(`"exposure_seconds": 90`, `"exposure_seconds": 0`).contains("at least 1")
  expect problem_with(`"name": "r"`, `"name": "g"`).contains("its own name")
  expect problem_with(`"cadence"`, `"deep"`).contains("its own name")
  expect problem_with(`"cadence"`, `"../up"`).contains("lower-case letters")
  expect problem_with("1096", each("3000000", "9223372036854775807")).contains("1800 to 2200")
}

test "fields are found by their columns' names" {
  expect read_fields("dec,notes,name,ra\r\n-28.1, deep,CDFS, 53.1\r\n")
    == [Field { name: "CDFS", ra: 53.1, dec: -28.1 }]
}

test "extra columns are ignored even if they share a name" {
  expect read_fields("name,ra,error,dec,error\nCDFS,53.1,0.1,-28.1,0.2\n")
    == [Field { name: "CDFS", ra: 53.1, dec: -28.1 }]
}

table Heading | text: Str | is_needed: Bool {
  error       | "error"   | false
  spaced      | " error " | false
  capitals    | "RA"      | false
  empty       | ""        | false
  needed      | "ra"      | true
  spaced_need | " dec "   | true
  quoted_need | `"name"`  | true
}

test "added columns change nothing, unless they make a needed one ambiguous" (
  added: List<(Heading, u8)>,
  has_byte_order_mark: Bool,
) {
  var header: List<Text> = ["name", "ra", "dec"], row: List<Text> = ["CDFS", "53.1", "-28.1"]
  for (heading, position) in added {
    at = Int(position) % (header.size + 1)
    header.insert(at, heading.text)
    row.insert(at, "7")
  }

  mark = if has_byte_order_mark { "\u{feff}" } else { "" }
  text = "{mark}{header.join(",")}\n{row.join(",")}\n"
  if added.any(((heading, _)) => heading.is_needed) {
    expect problem_in_fields(text).contains("two columns")
  } else {
    expect read_fields(text) == [Field { name: "CDFS", ra: 53.1, dec: -28.1 }]
  }
}

test "a mistake in the fields is named" {
  expect problem_in_fields("name,ra,dec\n") == "there are no fields"
  expect problem_in_fields("name,ra,dec\na,1,2\na,3,4\n") == "two fields are named a"
  expect problem_in_fields("name,ra,dec\na,1,2\nb,3,95\n").contains("line 3")
  expect problem_in_fields("name,ra,dec\na,NaN,2\n").contains("ra")
  expect problem_in_fields("name,ra\na,1\n").contains("dec")
}

test "settings that are left out have the defaults in README.md" {
  var text: Text = example
  for setting in [`"seed": 1,`, `"night_sun_altitude": -18,`, `, "share": 2`] {
    expect text.contains(setting)
    text = text.replace(setting, "")
  }

  survey = read_survey(text)
  expect (survey.seed, survey.night_sun_altitude) == (1, -18.0)
  expect survey.filters.map(filter => F64(filter.share)) == [1.0, 3.0, 3.0, 1.0]
}

test "a season is accepted just when all its nights are in the years 1800 to 2200" (
  is_late: Bool,
  offset: i8,
  extra_nights: u8,
  is_option: Bool,
) {
  edge = time.Date { year: if is_late { 2201 } else { 1800 }, month: 1, day: 1 }
  first = edge.plus_days(offset) else panic("the date exists")
  nights = Int(extra_nights) + 1
  last = first.plus_days(nights - 1) else panic("the date exists")

  // --nights replaces the file's own number, which then doesn't matter.
  text = example
    .replace("1096", "{if is_option { 1096 } else { nights }}")
    .replace("2027-01-01", "{first}")
  is_accepted = {
    _ = read_survey(text, nights: if is_option { Nights(nights) } else { none })
    true
  } catch _ {
    false
  }

  expect is_accepted == first.through(last).all(date => 1800 <= date.year <= 2200)
}

test "the longest season fits exactly" {
  text = example.replace("2027-01-01", "1800-01-01")
  expect "{read_survey(text, nights: 146_462).date_of(146_461)}" == "2200-12-31"
  expect read_survey(text, nights: 146_463) fails BadInput { .. }
}

fn problem_with_groups(groups: Str) -> Text { problem_with(`"seed": 1`, `"groups": ` + groups) }

test "a mistake in the groups is named" {
  expect problem_with_groups(`[{"name": "wide"}, {"name": "deep-2"}]`) == "accepted"
  expect problem_with_groups("[]") == `"groups": must list one or more`
  expect problem_with_groups(`[{"name": "a"}, {"name": "b"}, {"name": "a"}]`)
    == "two groups are named a"
  expect problem_with_groups(`[{"name": "Deep"}]`).contains("lower-case letters")
  expect problem_with_groups(`[{"name": "a", "hours": 1}]`).contains("isn't allowed")
  expect problem_with_groups(`[{"name": "a", "revisit_nights": 0}]`).contains("at least 1")
  expect problem_with_groups(`[{"name": "a", "max_hours": -1}]`)
    == `"groups[0].max_hours": must be 0 or more`
  expect problem_with_groups(`[{"name": "a", "max_hours": 1.5}]`).contains("whole number")
  expect problem_with_groups(`[{"name": "a", "share": 0}]`) == `"groups[0].share": must be above 0`
  expect problem_with_groups(`[{"name": "a", "depth_goals": {"r": 26, "r": 27}}]`).contains("twice")
}

fn problem_with_repeats(value: Str) -> Text {
  problem_with_groups(`[{"name": "a", "exposures_per_filter": ` + value + "}]")
}

test "exposures_per_filter is a whole number of 1 or more" {
  expect problem_with_repeats(each("1", "9223372036854775807")) == "accepted"
  expect problem_with_repeats(each("0", "-1"))
    == `"groups[0].exposures_per_filter": must be at least 1`
  expect problem_with_repeats(each("1.5", `"2"`, "true", "[2]", "9223372036854775808"))
    .starts_with(`"groups[0].exposures_per_filter": `)
}

test "a mistake in a group's filters or goals is named" {
  (settings, problem) = each(
    (`"filters": []`, "has an empty list of filters"),
    (`"filters": ["r", "R"]`, "lists the unknown filter R"),
    (`"filters": ["r", "g", "r"]`, "lists the filter r twice"),
    (`"depth_goals": {"r": 26, "u": 26}`, "has a goal in the unknown filter u"),
    (
      `"filters": ["r"], "depth_goals": {"g": 26}`,
      "has a goal in the filter g, which it doesn't use",
    ),
  )

  expect problem_with_groups(`[{"name": "wide"}, {"name": "deep", ` + settings + "}]")
    == "group deep {problem}"
}

fn wide_and_deep() -> List<Group> { [Group { name: "wide" }, Group { name: "deep" }] }

test "each field is in the group that its cell names" {
  text = "name, group ,ra,dec\na, deep ,1,2\n\nb,wide,3,4\nc,deep,5,6\n"
  expect read_fields(text, wide_and_deep()).map(field => field.group) == [1, 0, 1]
}

test "a mistake in the fields' groups is named, and is ignored if the survey has none" {
  (text, problem) = each(
    ("name,ra,dec\na,1,2\n", "no column is named group"),
    ("name,ra,dec,group, group\na,1,2,wide,wide\n", "two columns are named group"),
    ("name,ra,dec,group\na,1,2,wide\nb,1,2,Deep\n", "field b is in the unknown group Deep"),
    ("name,ra,dec,group\na,1,2,wide\nb,1,2, \n", "field b has a blank group"),
    ("name,ra,dec,group\na,1,2,\n", "field a has a blank group"),
    ("name,ra,dec,group\na,1,2,deep\n", "group wide has no fields"),
  )

  expect problem_in_fields(text, wide_and_deep()) == problem
  expect read_fields(text).all(field => field.group == 0)
}

// The groups are read in a second pass, which has to find the same rows as the first.
test "a damaged table of fields is refused, or each field has its own row's group" {
  marks = ["", "\n", "\r", ",", " ", `"`, "\u{feff}", "x"]
  whole = "group,name,ra,dec,notes\ndeep,d,1,2,\nwide,w,3,4,\n"
  for damage in marks.flat_map(a => marks.flat_map(b => marks.map(c => "{a}{b}{c}"))) {
    for at in 0..=whole.size {
      text = "{whole[..at]}{damage}{whole[at..]}"
      fields = read_fields(text, wide_and_deep()) catch _ { continue }
      expect fields.map(field => field.group) == [1, 0]
    }
  }
}

type CatalogRow = field(is_deep: Bool) | field_with_no_group | empty | quoted_empty | blank_line

test "groups change neither which rows are fields, nor which field a mistake is blamed on" (
  drawn: List<CatalogRow>,
  group_column: u8,
  has_crlf: Bool,
) {
  column = Int(group_column) % 4
  var header: List<Text> = ["name", "ra", "dec"]
  header.insert(column, "group")
  var lines: List<Text> = [header.join(",")]
  var expected = List<Field>(), blamed: Text? = none
  for at, row in drawn + [CatalogRow.field(false), CatalogRow.field(true)] {
    var cells: List<Text> = ["f{at}", "1", "2"]
    match row {
      :field(is_deep) => {
        cells.insert(column, if is_deep { "deep" } else { "wide" })
        expected.push(Field { name: "f{at}", ra: 1.0, dec: 2.0, group: Int(is_deep) })
      }
      :field_with_no_group => {
        cells.insert(column, "")
        expected.push(Field { name: "f{at}", ra: 1.0, dec: 2.0 })
        if blamed is none { blamed = "f{at}" }
      }
      :empty => cells = ["", "", "", ""]
      :quoted_empty => cells = [`""`, `""`, `""`, `""`]
      :blank_line => cells = []
    }

    lines.push(cells.join(","))
  }

  text = lines.join(if has_crlf { "\r\n" } else { "\n" })
  expect read_fields(text) == expected.map(field => Field { ..field, group: 0 })
  if blamed is some(name) {
    expect problem_in_fields(text, wide_and_deep()) == "field {name} has a blank group"
  } else {
    expect read_fields(text, wide_and_deep()) == expected
  }
}
