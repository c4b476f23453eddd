// These tests run the real main on a simulated machine.
import server/scenarios { CommandResult, read_file, run_command, start_command, write_file }
import ./command/surveys { printed, refusal }

pub const example: Str = embed "../example/survey.json"
pub const three_fields = "name,ra,dec\nCDFS,53.1,-28.1\nCOSMOS,150.1,2.2\nPolaris,38,89.3\n"

// The machine starts with the example as `survey`, and three fields as `fields`.
pub fn with_tool(scene: fn()) {
  scenarios.run(
    main,
    autostart: false,
    files: [("survey", example), ("fields", three_fields)],
    scene,
  )
}

test "the report has a column for each strategy" with scenarios {
  with_tool(() => {
    result = run_command("survey fields --nights 3")
    expect (result.exit_code, result.stderr) == (0, "")
    lines = result.stdout.lines()
    expect lines[0].starts_with("3 nights from 2027-01-01")
    expect lines[1] == "3 fields, with 1 never up and left out of the percentiles"
    expect lines[3].words().list() == ["deep", "cadence", "balanced"]
  })
}

test "a seed repeats its report, and another seed changes the results" with scenarios {
  with_tool(() => {
    first = run_command("survey fields --nights 3").stdout
    expect run_command("survey fields --nights 3 --seed 1").stdout == first
    expect run_command("survey fields --nights 3 --seed 2").stdout.lines()[1..]
      != first.lines()[1..]
  })
}

test "a season with no darkness is reported without dividing by zero" with scenarios {
  with_tool(() => {
    write_file("polar", example.replace("-30.24", "-90"))
    result = run_command("polar fields --nights 3")
    expect result.stdout.contains("with 0.0 dark hours") and not result.stdout.contains("NaN")
  })
}

test "bad input is refused with the file and the reason" with scenarios {
  with_tool(() => {
    expect run_command("absent fields") == refusal("absent: no such file or folder")
    write_file("tilted", example.replace("-30.24", "-91"))
    expect run_command("tilted fields")
      == refusal(`tilted: "site.latitude": must be from -90 to 90 degrees`)
    write_file("empty", "name,ra,dec\n")
    expect run_command("survey empty") == refusal("empty: there are no fields")
    expect run_command("survey fields --nights 0").exit_code == 2
    expect run_command("--help").stdout.contains("usage")
  })
}

// Changes one byte of the example, or truncates it there.
test "a damaged survey is refused or played, without a panic" (position: u16, new_byte: u8?)
    with scenarios {
  var input = copy example.bytes
  index = Int(position) % input.size
  if new_byte is some(byte) { input[index] = byte } else { input.truncate(index) }
  with_tool(() => {
    write_file("damaged", input)
    result = run_command("damaged fields --nights 1")
    is_valid = {
      _ = survey.read_survey(input.utf8() else "", nights: 1)
      true
    } catch _ {
      false
    }

    expect result.exit_code == if is_valid { 0 } else { 2 }
  })
}

test "a reader that goes away ends the tool with 141" with scenarios {
  with_tool(() => {
    process = start_command("survey fields --nights 1")
    process.close_output()
    expect process.wait_for_exit(1m) == 141
  })
}

test "--seed is the seed that's reported and played, with or without --out" with scenarios {
  with_tool(() => {
    write_file("seventh", example.replace(`"seed": 1`, `"seed": 7`))
    expected = run_command("seventh fields --nights 3")
    expect expected.stdout.lines()[0].ends_with("weather seed 7")
    expect run_command("survey fields --nights 3 --seed 7") == expected
    expect run_command("survey fields --nights 3 --seed 7 --out run") == expected
  })
}

// One filter and steady weather. With no weights, `first` takes the first field that it may.
const steady = """
  \{
    "first_night": "2027-01-01", "nights": 10, "revisit_nights": 3,
    "site": \{"latitude": -30, "longitude": -70},
    "telescope": \{"min_altitude": 30, "min_moon_distance": 30, "slew_degrees_per_second": 2,
      "settle_seconds": 5, "filter_change_seconds": 120},
    "filters": [\{"name": "r", "exposure_seconds": 1800, "depth": 24, "sky_brightness": 21.2,
      "extinction": 0.12}],
    "weather": \{"closed_fraction": [0], "thin_cloud_fraction": 0, "thin_cloud_max_loss": 0,
      "cloud_hours": 6, "median_seeing": 0.8, "seeing_scatter": 0, "seeing_hours": 3},
    "pair_window": \{"min_gap_seconds": 1200, "max_gap_seconds": 3600},
    "strategies": [\{"name": "first", "weights": \{}}, \{"name": "cadence", "weights": \{"revisit": 1}}]
  }
  """

// Each change replaces some text of the steady survey. `fields` has the rows of the fields' file.
fn run_steady(
  changes: [(Str, Str)],
  fields: Str,
  options: Str = "",
  header: Str = "name,ra,dec",
) -> CommandResult {
  var text: Text = steady
  for (was, now) in changes {
    expect text.contains(was)
    text = text.replace(was, now)
  }

  write_file("steady", text)
  write_file("listed", "{header}\n{fields}\n")
  run_command("steady listed {options}".trim())
}

// The last three nights that may be played, with the highest sun that's allowed.
const last_nights: [(Str, Str); 2] = [
  ("2027-01-01", "2200-12-29"),
  (`"nights": 10`, `"nights": 3, "night_sun_altitude": -12`),
]

// Runs a survey that has to be refused, beside an earlier run's tables, and returns the message.
fn refusal_of(changes: [(Str, Str)], options: Str = "") -> Text {
  write_file("run/time.csv", "earlier")
  result = run_steady(changes, "a,100,-30", "--out run {options}")
  expect (result.exit_code, result.stdout) == (2, "")
  expect read_file("run/time.csv") == "earlier" and read_file("run/first-fields.csv") is none
  expect run_steady(changes, "a,100,-30", options) == result
  result.stderr
}

test "a night that takes in bright twilight is refused" with scenarios {
  with_tool(() => {
    setting = `"nights": 10, "night_sun_altitude": ` + each("-11.9", "0")
    expect refusal_of([(`"nights": 10`, setting)])
      == `skysim: steady: "night_sun_altitude": must be from -90 to -12 degrees` + "\n"
  })
}

test "a season with a night outside 1800 to 2200 is refused" with scenarios {
  with_tool(() => {
    message = "skysim: steady: every night of the season must be in the years 1800 to 2200\n"
    expect refusal_of([("2027-01-01", each("0227-01-01", "1799-12-31", "2201-01-01"))]) == message
    expect refusal_of(last_nights, "--nights 4") == message
  })
}

// Runs the steady survey with quick moves and these settings. `groups` may be empty, for none.
fn run_groups(
  groups: Str,
  strategies: Str,
  changes: [(Str, Str)],
  fields: Str,
  options: Str = "",
) -> CommandResult {
  usual = `[{"name": "first", "weights": {}}, {"name": "cadence", "weights": {"revisit": 1}}]`
  ending = "[{strategies}]" + if groups.is_empty() { "" } else { `, "groups": [` + "{groups}]" }
  quick = [(`per_second": 2`, `per_second": 200`), ("3600", "3000"), (usual, ending[..])]
  run_steady(quick + changes, fields, options, header: "name,ra,dec,group")
}

const even = `{"name": "even", "weights": {"evenness": 1}}`
const six_nights = [("2027-01-01", "2027-01-04"), (`"nights": 10`, `"nights": 6`)]

const wide_and_deep =
  "w1,114,-44,wide\nw2,103,-51,wide\nw3,100,-34,wide\nd1,95,-45,deep\n" + "d2,111,-41,deep"

test "a field with an unknown group is refused, and so is a group with no fields" with scenarios {
  with_tool(() => {
    groups = `{"name": "wide"}, {"name": "deep"}`
    expect run_groups(groups, even, six_nights, "{wide_and_deep}\ncosmos,150,2,cosmos")
      == refusal("listed: field cosmos is in the unknown group cosmos")
    expect run_groups(groups + `, {"name": "spare"}`, even, six_nights, wide_and_deep)
      == refusal("listed: group spare has no fields")
  })
}

// Runs the steady survey from 2027-01-06, with its one filter's exposures this long.
fn run_in_r(
  groups: Str,
  strategies: Str,
  fields: Str,
  exposure_seconds: Int,
  options: Str = "--nights 2",
) -> CommandResult {
  seconds = "{exposure_seconds}"
  changes = [("2027-01-01", "2027-01-06"), ("1800", seconds[..])]
  run_groups(groups, strategies, changes, fields, options)
}

const three_to_one = `{"name": "wide", "share": 3}, {"name": "deep"}`
const even_and_shared = `{"name": "shared", "weights": {"evenness": 1, "group_share": 1}}`

test "a spreadsheet's empty rows are skipped in a survey with groups" with scenarios {
  fields =
    ",,,\nd1,116,-30,deep\n,,,\n" + `"","","",""` + "\n\nw1,100,-47,wide\nw2,101,-40,wide\n,,,"
  with_tool(() => {
    expect run_in_r(three_to_one, even_and_shared, fields, 1740) == printed("""
      2 nights from 2027-01-06, with 13.7 dark hours and weather seed 1
      3 fields

                                          shared
      Share of the dark time
        exposing                           98.6%
        moving                              0.3%
        changing filters                    0.0%
        idle                                1.1%
        closed                              0.0%

      Stacked depth, in magnitudes
        r, median field                    25.13
        r, 10th percentile                 24.93
        r, share of exposing              100.0%

      Visits
        exposures                             28
        fields never visited                   0
        nights seen, median field              2
        nights seen, 10th percentile           2
        up to date, all fields            100.0%
        up to date, 10th percentile       100.0%

      Gaps between visits, in nights
        median                                 1
        90th percentile                        1
        longest                                1
        3 or fewer                        100.0%

      Same-night pairs
        completed                              0
        exposures in a pair                 0.0%
        a field's nights with a pair        0.0%

      Group wide
        hours charged                       10.2
        share of charged time              75.0%
        r, median field                    25.13
        r, 10th percentile                 25.13
        up to date, all fields            100.0%
        up to date, 10th percentile       100.0%
        pairs completed                        0
        last night exposed            2027-01-07

      Group deep
        hours charged                        3.4
        share of charged time              25.0%
        r, median field                    24.93
        r, 10th percentile                 24.93
        up to date, all fields            100.0%
        up to date, 10th percentile       100.0%
        pairs completed                        0
        last night exposed            2027-01-07

      """)
  })
}

test "a field whose group is blank is refused by its own name, after an empty row" with scenarios {
  fields = "d1,116,-30,deep\n,,,\nw1,100,-47,wide\norphan,101,-40,"
  with_tool(() => {
    expect run_in_r(three_to_one, even_and_shared, fields, 1740)
      == refusal("listed: field orphan has a blank group")
  })
}
