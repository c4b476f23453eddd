// These tests run the real main on a simulated machine.
import sim
import server/scenarios {
  CommandResult, main_host, read_file, remove_file, run_command, start_command, write_file,
}
import ./command/surveys { number, printed, refusal, table_rows }

const example: Str = embed "../example/survey.json"
const three_fields = "name,ra,dec\nCDFS,53.1,-28.1\nCOSMOS,150.1,2.2\nPolaris,38,89.3\n"

// The machine starts with the example as `survey`, and three fields as `fields`.
pub fn with_tool(scene: fn()) {
  scenarios.run(
    main,
    autostart: false,
    files: [("survey", example), ("fields", three_fields)],
    scene,
  )
}

test "the report has a column for each strategy" with scenarios {
  with_tool(() => {
    result = run_command("survey fields --nights 3")
    expect (result.exit_code, result.stderr) == (0, "")
    lines = result.stdout.lines()
    expect lines[0].starts_with("3 nights from 2027-01-01")
    expect lines[1] == "3 fields, with 1 never up and left out of the percentiles"
    expect lines[3].words().list() == ["deep", "cadence", "balanced"]
  })
}

test "a seed repeats its report, and another seed changes the results" with scenarios {
  with_tool(() => {
    first = run_command("survey fields --nights 3").stdout
    expect run_command("survey fields --nights 3 --seed 1").stdout == first
    expect run_command("survey fields --nights 3 --seed 2").stdout.lines()[1..]
      != first.lines()[1..]
  })
}

test "a season with no darkness is reported without dividing by zero" with scenarios {
  with_tool(() => {
    write_file("polar", example.replace("-30.24", "-90"))
    result = run_command("polar fields --nights 3")
    expect result.stdout.contains("with 0.0 dark hours") and not result.stdout.contains("NaN")
  })
}

test "bad input is refused with the file and the reason" with scenarios {
  with_tool(() => {
    expect run_command("absent fields") == refusal("absent: no such file or folder")
    write_file("tilted", example.replace("-30.24", "-91"))
    expect run_command("tilted fields")
      == refusal(`tilted: "site.latitude": must be from -90 to 90 degrees`)
    write_file("empty", "name,ra,dec\n")
    expect run_command("survey empty") == refusal("empty: there are no fields")
    expect run_command("survey fields --nights 0").exit_code == 2
    expect run_command("--help").stdout.contains("usage")
  })
}

// Changes one byte of the example, or truncates it there.
test "a damaged survey is refused or played, without a panic" (position: u16, new_byte: u8?)
    with scenarios {
  var input = copy example.bytes
  index = Int(position) % input.size
  if new_byte is some(byte) { input[index] = byte } else { input.truncate(index) }
  with_tool(() => {
    write_file("damaged", input)
    result = run_command("damaged fields --nights 1")
    is_valid = {
      _ = survey.read_survey(input.utf8() else "", nights: 1)
      true
    } catch _ {
      false
    }

    expect result.exit_code == if is_valid { 0 } else { 2 }
  })
}

test "a reader that goes away ends the tool with 141" with scenarios {
  with_tool(() => {
    process = start_command("survey fields --nights 1")
    process.close_output()
    expect process.wait_for_exit(1m) == 141
  })
}

test "--out writes tables that agree with each other, and prints the same report" with scenarios {
  with_tool(() => {
    expect run_command("survey fields --nights 3 --out new/run")
      == run_command("survey fields --nights 3")
    times = table_rows("new/run/time.csv")
    expect times.map(row => row[0]) == ["deep", "cadence", "balanced"]
    for spent in times {
      exposures = table_rows("new/run/{spent[0]}-exposures.csv")
      expect number(spent[1]) == spent[2..].sum(cell => number(cell))
      expect number(spent[2]) == exposures.sum(row => number(row[5]))
      expect number(spent[3]) + number(spent[4]) == exposures.sum(row => number(row[4]))

      fields = table_rows("new/run/{spent[0]}-fields.csv")
      expect fields[2].join(",") == "Polaris,38,89.3,0,0,,,0,0,0,,,,"
      for field in fields[..2] {
        own = exposures.filter(row => row[2] == field[0])
        expect number(field[3]) == own.size > 0
        expect number(field[4]) == Set.of(own.map(row => row[0])).size
        expect number(field[7]) == own.count(row => row[11] != "")
      }
    }
  })
}

test "--seed is the seed that's reported and played, with or without --out" with scenarios {
  with_tool(() => {
    write_file("seventh", example.replace(`"seed": 1`, `"seed": 7`))
    expected = run_command("seventh fields --nights 3")
    expect expected.stdout.lines()[0].ends_with("weather seed 7")
    expect run_command("survey fields --nights 3 --seed 7") == expected
    expect run_command("survey fields --nights 3 --seed 7 --out run") == expected
  })
}

test "--out never overwrites an input" with scenarios {
  with_tool(() => {
    name = each("time.csv", "deep-fields.csv", "cadence-exposures.csv", ".time.csv.draft")
    write_file(name, three_fields)
    expect run_command("survey {name} --nights 1 --out .")
      == refusal("{name}: --out would overwrite this input")
    expect read_file(name) == three_fields

    write_file(name, example)
    expect run_command("{name} fields --nights 1 --out .")
      == refusal("{name}: --out would overwrite this input")
    expect read_file(name) == example
  })
}

test "a folder that can't be made is a failure to write" with scenarios {
  with_tool(() => {
    result = run_command("survey fields --nights 1 --out fields")
    expect (result.exit_code, result.stdout) == (3, "")
  })
}

// Two strategies, with exposures so long that the tables are short.
fn write_brief_survey() {
  text = example.lines().filter(line => not line.contains(`"cadence"`)).join("\n")
  write_file("brief", text.replace(`"exposure_seconds": 90`, `"exposure_seconds": 3000`))
}

fn tables_in(folder: Str) -> List<Text?> {
  ["deep-exposures", "deep-fields", "balanced-exposures", "balanced-fields", "time"].map(
    name => read_file("{folder}/{name}.csv")
  )
}

test "a run that can't write one strategy's table leaves the earlier run's alone" with scenarios {
  with_tool(() => {
    write_brief_survey()
    expect run_command("brief fields --nights 1 --out run").exit_code == 0
    remove_file("run/balanced-fields.csv")
    write_file("run/balanced-fields.csv/in-the-way", "")
    earlier = tables_in("run")

    expect run_command("brief fields --nights 2 --seed 2 --out run")
      == CommandResult { exit_code: 3, stderr: "skysim: run/balanced-fields.csv: it's a folder\n" }
    expect tables_in("run") == earlier
  })
}

test "whatever fails, a folder's tables are from one run, and all there if time.csv is"
    with scenarios {
  set_time_limit(120s)
  with_tool(() => {
    write_brief_survey()
    second = "brief fields --nights 2 --seed 2 --out"
    expect run_command("{second} expected").exit_code == 0
    expect run_command("brief fields --nights 1 --out run").exit_code == 0
    earlier = tables_in("run")
    later = tables_in("expected")
    for at, table in earlier { expect table != later[at] }

    result = simulate(() => run_command("{second} run"))
    left = tables_in("run")
    expect [earlier, later].any(whole => left.all(table => table is none or whole.has(table)))
    if read_file("run/time.csv") is not none { expect not left.has(none) }
    if result.exit_code == 0 { expect left == later }

    // Nothing that's left behind gets in the way of the next run.
    expect run_command("{second} run").exit_code == 0
    expect tables_in("run") == later
  })
}

test "two runs into one folder leave the tables of one of them" with scenarios {
  set_time_limit(120s)
  with_tool(() => {
    write_brief_survey()
    scenarios.check_concurrent(
      "brief fields --nights 1 --out run",
      "brief fields --nights 2 --seed 2 --out run",
    )
  })
}

// One filter and steady weather. With no weights, `first` takes the first field that it may.
const steady = """
  \{
    "first_night": "2027-01-01", "nights": 10, "revisit_nights": 3,
    "site": \{"latitude": -30, "longitude": -70},
    "telescope": \{"min_altitude": 30, "min_moon_distance": 30, "slew_degrees_per_second": 2,
      "settle_seconds": 5, "filter_change_seconds": 120},
    "filters": [\{"name": "r", "exposure_seconds": 1800, "depth": 24, "sky_brightness": 21.2,
      "extinction": 0.12}],
    "weather": \{"closed_fraction": [0], "thin_cloud_fraction": 0, "thin_cloud_max_loss": 0,
      "cloud_hours": 6, "median_seeing": 0.8, "seeing_scatter": 0, "seeing_hours": 3},
    "pair_window": \{"min_gap_seconds": 1200, "max_gap_seconds": 3600},
    "strategies": [\{"name": "first", "weights": \{}}, \{"name": "cadence", "weights": \{"revisit": 1}}]
  }
  """

// Each change replaces some text of the steady survey. `fields` has the rows of the fields' file.
fn run_steady(
  changes: [(Str, Str)],
  fields: Str,
  options: Str = "",
  header: Str = "name,ra,dec",
) -> CommandResult {
  var text: Text = steady
  for (was, now) in changes {
    expect text.contains(was)
    text = text.replace(was, now)
  }

  write_file("steady", text)
  write_file("listed", "{header}\n{fields}\n")
  run_command("steady listed {options}".trim())
}

// The last three nights that may be played, with the highest sun that's allowed.
const last_nights: [(Str, Str); 2] = [
  ("2027-01-01", "2200-12-29"),
  (`"nights": 10`, `"nights": 3, "night_sun_altitude": -12`),
]

// Runs a survey that has to be refused, beside an earlier run's tables, and returns the message.
fn refusal_of(changes: [(Str, Str)], options: Str = "") -> Text {
  write_file("run/time.csv", "earlier")
  result = run_steady(changes, "a,100,-30", "--out run {options}")
  expect (result.exit_code, result.stdout) == (2, "")
  expect read_file("run/time.csv") == "earlier" and read_file("run/first-fields.csv") is none
  expect run_steady(changes, "a,100,-30", options) == result
  result.stderr
}

test "a night that takes in bright twilight is refused" with scenarios {
  with_tool(() => {
    setting = `"nights": 10, "night_sun_altitude": ` + each("-11.9", "0")
    expect refusal_of([(`"nights": 10`, setting)])
      == `skysim: steady: "night_sun_altitude": must be from -90 to -12 degrees` + "\n"
  })
}

test "a season with a night outside 1800 to 2200 is refused" with scenarios {
  with_tool(() => {
    message = "skysim: steady: every night of the season must be in the years 1800 to 2200\n"
    expect refusal_of([("2027-01-01", each("0227-01-01", "1799-12-31", "2201-01-01"))]) == message
    expect refusal_of(last_nights, "--nights 4") == message
  })
}

// Runs the steady survey with quick moves and these settings. `groups` may be empty, for none.
fn run_groups(
  groups: Str,
  strategies: Str,
  changes: [(Str, Str)],
  fields: Str,
  options: Str = "",
) -> CommandResult {
  usual = `[{"name": "first", "weights": {}}, {"name": "cadence", "weights": {"revisit": 1}}]`
  ending = "[{strategies}]" + if groups.is_empty() { "" } else { `, "groups": [` + "{groups}]" }
  quick = [(`per_second": 2`, `per_second": 200`), ("3600", "3000"), (usual, ending[..])]
  run_steady(quick + changes, fields, options, header: "name,ra,dec,group")
}

const even = `{"name": "even", "weights": {"evenness": 1}}`
const six_nights = [("2027-01-01", "2027-01-04"), (`"nights": 10`, `"nights": 6`)]

const wide_and_deep =
  "w1,114,-44,wide\nw2,103,-51,wide\nw3,100,-34,wide\nd1,95,-45,deep\n" + "d2,111,-41,deep"

test "a field with an unknown group is refused, and so is a group with no fields" with scenarios {
  with_tool(() => {
    groups = `{"name": "wide"}, {"name": "deep"}`
    expect run_groups(groups, even, six_nights, "{wide_and_deep}\ncosmos,150,2,cosmos")
      == refusal("listed: field cosmos is in the unknown group cosmos")
    expect run_groups(groups + `, {"name": "spare"}`, even, six_nights, wide_and_deep)
      == refusal("listed: group spare has no fields")
  })
}

test "group_share gives each group its share, where evenness alone doesn't" with scenarios {
  groups = `{"name": "wide"}, {"name": "deep", "share": 3}`
  strategies = even + `, {"name": "shared", "weights": {"evenness": 1, "group_share": 1}}`
  with_tool(() => {
    expect run_groups(groups, strategies, six_nights, wide_and_deep) == printed("""
      6 nights from 2027-01-04, with 41.2 dark hours and weather seed 1
      5 fields

                                            even      shared
      Share of the dark time
        exposing                           94.7%       94.7%
        moving                              0.3%        0.3%
        changing filters                    0.0%        0.0%
        idle                                5.0%        5.0%
        closed                              0.0%        0.0%

      Stacked depth, in magnitudes
        r, median field                    25.62       24.90
        r, 10th percentile                     -       24.88
        r, share of exposing              100.0%      100.0%

      Visits
        exposures                             78          78
        fields never visited                   2           0
        nights seen, median field              6           6
        nights seen, 10th percentile           0           6
        up to date, all fields             60.0%      100.0%
        up to date, 10th percentile         0.0%      100.0%

      Gaps between visits, in nights
        median                                 1           1
        90th percentile                        1           1
        longest                                1           1
        3 or fewer                        100.0%      100.0%

      Same-night pairs
        completed                              0           3
        exposures in a pair                 0.0%        7.7%
        a field's nights with a pair        0.0%       10.0%

      Group wide
        hours charged                       39.1        10.0
        share of charged time             100.0%       25.6%
        r, median field                    25.63       24.90
        r, 10th percentile                 25.62       24.88
        up to date, all fields            100.0%      100.0%
        up to date, 10th percentile       100.0%      100.0%
        pairs completed                        0           0
        last night exposed            2027-01-09  2027-01-09

      Group deep
        hours charged                        0.0        29.1
        share of charged time               0.0%       74.4%
        r, median field                        -       25.68
        r, 10th percentile                     -       25.68
        up to date, all fields              0.0%      100.0%
        up to date, 10th percentile         0.0%      100.0%
        pairs completed                        0           3
        last night exposed                     -  2027-01-09

      """)
  })
}

// Runs the steady survey from 2027-01-06, with the first two or all three of the filters g, r and
// i. `exposures` has the seconds of each, and `shares` their shares.
fn run_sequences(
  groups: Str,
  strategies: Str,
  fields: Str,
  exposures: [Int],
  shares: [F64] = [1.0, 1.0, 1.0],
  change_seconds: Int = 120,
  nights: Int = 2,
) -> CommandResult {
  bands = [
    `"name": "g", "depth": 24.4, "sky_brightness": 22.2, "extinction": 0.2`,
    `"name": "r", "depth": 24, "sky_brightness": 21.2, "extinction": 0.12`,
    `"name": "i", "depth": 23.5, "sky_brightness": 20.5, "extinction": 0.09`,
  ]
  filters = List
    .filled_by(exposures.size, at => {
      "\{{bands[at]}, \"exposure_seconds\": {exposures[at]}, \"share\": {shares[at]}}"
    })
    .join(", ")
  only_r = `{"name": "r", "exposure_seconds": 1800, "depth": 24, "sky_brightness": 21.2,`
    + "\n    "
    + `"extinction": 0.12}`
  change = `change_seconds": ` + "{change_seconds}"
  changes = [
    ("2027-01-01", "2027-01-06"),
    (only_r[..], filters[..]),
    (`change_seconds": 120`, change[..]),
  ]
  run_groups(groups, strategies, changes, fields, "--nights {nights}")
}

// Runs the steady survey from 2027-01-06, with its one filter's exposures this long.
fn run_in_r(
  groups: Str,
  strategies: Str,
  fields: Str,
  exposure_seconds: Int,
  options: Str = "--nights 2",
) -> CommandResult {
  seconds = "{exposure_seconds}"
  changes = [("2027-01-01", "2027-01-06"), ("1800", seconds[..])]
  run_groups(groups, strategies, changes, fields, options)
}

const three_to_one = `{"name": "wide", "share": 3}, {"name": "deep"}`
const even_and_shared = `{"name": "shared", "weights": {"evenness": 1, "group_share": 1}}`

test "a spreadsheet's empty rows are skipped in a survey with groups" with scenarios {
  fields =
    ",,,\nd1,116,-30,deep\n,,,\n" + `"","","",""` + "\n\nw1,100,-47,wide\nw2,101,-40,wide\n,,,"
  with_tool(() => {
    expect run_in_r(three_to_one, even_and_shared, fields, 1740) == printed("""
      2 nights from 2027-01-06, with 13.7 dark hours and weather seed 1
      3 fields

                                          shared
      Share of the dark time
        exposing                           98.6%
        moving                              0.3%
        changing filters                    0.0%
        idle                                1.1%
        closed                              0.0%

      Stacked depth, in magnitudes
        r, median field                    25.13
        r, 10th percentile                 24.93
        r, share of exposing              100.0%

      Visits
        exposures                             28
        fields never visited                   0
        nights seen, median field              2
        nights seen, 10th percentile           2
        up to date, all fields            100.0%
        up to date, 10th percentile       100.0%

      Gaps between visits, in nights
        median                                 1
        90th percentile                        1
        longest                                1
        3 or fewer                        100.0%

      Same-night pairs
        completed                              0
        exposures in a pair                 0.0%
        a field's nights with a pair        0.0%

      Group wide
        hours charged                       10.2
        share of charged time              75.0%
        r, median field                    25.13
        r, 10th percentile                 25.13
        up to date, all fields            100.0%
        up to date, 10th percentile       100.0%
        pairs completed                        0
        last night exposed            2027-01-07

      Group deep
        hours charged                        3.4
        share of charged time              25.0%
        r, median field                    24.93
        r, 10th percentile                 24.93
        up to date, all fields            100.0%
        up to date, 10th percentile       100.0%
        pairs completed                        0
        last night exposed            2027-01-07

      """)
  })
}

test "a field whose group is blank is refused by its own name, after an empty row" with scenarios {
  fields = "d1,116,-30,deep\n,,,\nw1,100,-47,wide\norphan,101,-40,"
  with_tool(() => {
    expect run_in_r(three_to_one, even_and_shared, fields, 1740)
      == refusal("listed: field orphan has a blank group")
  })
}

// Runs a survey without groups, whose strategies are named `deep` and `cadence`.
fn run_into(folder: Str) -> CommandResult {
  strategies = `{"name": "deep", "weights": {"evenness": 1}}, `
    + `{"name": "cadence", "weights": {"revisit": 1}}`
  run_in_r("", strategies, "a,100,-40,\nb,106,-54,", 1880, "--nights 2 --out {folder}")
}

fn refusal_to_replace(path: Str) -> CommandResult {
  refusal("{path}: --out would replace this file, which doesn't begin like the table of that name")
}

const catalog = "name,ra,dec\nCDFS,53.13,-28.1\nCOSMOS,150.1,2.18\n"

test "--out refuses to replace a catalog that has a table's name" with scenarios {
  with_tool(() => {
    write_file("deep-fields.csv", catalog)
    expect run_into(".") == refusal_to_replace("./deep-fields.csv")
    expect read_file("deep-fields.csv") == catalog and read_file("time.csv") is none
  })
}

test "--out replaces old tables and empty files, and leaves other names alone" with scenarios {
  with_tool(() => {
    write_file(
      "run/time.csv",
      """
        strategy,dark,exposing,moving,changing_filters,idle,closed,charged_all
        deep,3600,0,0,0,3600,0,0

        """,
    )
    write_file(
      "run/deep-fields.csv",
      "field,group,ra,dec,exposures,nights,median_gap,longest_gap,"
        + "pairs,nights_up,nights_up_to_date,depth_g\nx,all,10,-20,0,0,,,0,0,0,\n",
    )
    write_file("run/deep-exposures.csv", tables.exposures_header)
    write_file("run/cadence-fields.csv", "")
    write_file("run/wide-fields.csv", catalog)
    expect run_into("run") == printed("""
      2 nights from 2027-01-06, with 13.7 dark hours and weather seed 1
      2 fields

                                        deep  cadence
      Share of the dark time
        exposing                       98.9%    98.9%
        moving                          0.3%     0.3%
        changing filters                0.0%     0.0%
        idle                            0.8%     0.8%
        closed                          0.0%     0.0%

      Stacked depth, in magnitudes
        r, median field                25.22    24.11
        r, 10th percentile             25.22    24.11
        r, share of exposing          100.0%   100.0%

      Visits
        exposures                         26       26
        fields never visited               0        0
        nights seen, median field          2        2
        nights seen, 10th percentile       2        2
        up to date, all fields        100.0%   100.0%
        up to date, 10th percentile   100.0%   100.0%

      Gaps between visits, in nights
        median                             1        1
        90th percentile                    1        1
        longest                            1        1
        3 or fewer                    100.0%   100.0%

      Same-night pairs
        completed                          2       10
        exposures in a pair            15.4%    76.9%
        a field's nights with a pair   50.0%    50.0%

      """)

    expect read_file("run/wide-fields.csv") == catalog
    expect run_into("fresh").exit_code == 0
    for name in ["time", "deep-fields", "deep-exposures", "cadence-fields", "cadence-exposures"] {
      expect read_file("run/{name}.csv") == read_file("fresh/{name}.csv")
    }
  })
}

table Beginning  | text: Str                       | kind: Str {
  time           | "strategy,dark,exposing,"       | "time"
  exposures      | "night,start,field,filter,"     | "exposures"
  fields         | "field,ra,dec,exposures,"       | "fields"
  grouped_fields | "field,group,ra,dec,exposures," | "fields"
}

fn all_files() -> Map<Text, List<u8>> { main_host().edit_disk(disk => copy disk.files) }

test "--out replaces a file just if it begins like its table, and otherwise changes nothing"
    with scenarios {
  name = each("time", "deep-exposures", "deep-fields", "cadence-exposures", "cadence-fields")
  beginning = each(Beginning.all)
  text = beginning.text
  (contents, is_intact) = each(
    (concat([text]), true),
    (concat([text, [u8(0xff), 0]]), true),
    (concat([text[..text.size - 1]]), false),
    (concat([text[..text.size - 1], "_2,more\n"]), false),
    (concat(["\n", text]), false),
    (concat([text.upper_ascii()]), false),
    (concat(["\n"]), false),
  )

  with_tool(() => {
    expect run_into("run").exit_code == 0
    first_run = all_files()
    write_file("run/{name}.csv", contents)
    write_file("run/.time.csv.draft", "left by a run that was killed")
    before = all_files()

    result = run_into("run")
    if is_intact and name.ends_with(beginning.kind) {
      expect result.exit_code == 0 and all_files() == first_run
    } else {
      expect result == refusal_to_replace("run/{name}.csv") and all_files() == before
    }
  })
}

test "--out doesn't replace a catalog that's saved while the season is played" with scenarios {
  set_time_limit(120s)
  operation = each(1..=150)
  with_tool(() => {
    (result, was_in_time) = sim.pause_at_file_operation(
      operation,
      1m,
      () => run_into("run"),
      _ => {
        // The seconds are the last draft to be written, and the last table to be put in place.
        is_played = (read_file("run/.time.csv.draft") else read_file("run/time.csv") else "") != ""
        write_file("run/deep-fields.csv", catalog)
        not is_played
      },
    )

    if operation == 150 { expect was_in_time != true }  // So no operation was left out.
    if was_in_time == true {
      expect result == refusal_to_replace("run/deep-fields.csv")
      expect all_files().keys().filter(path => path.contains("run/")) == ["run/deep-fields.csv"]
      expect read_file("run/deep-fields.csv") == catalog
    }
  })
}

test "a group that has spent its hours doesn't distort the others' shares" with scenarios {
  groups = `{"name": "big", "share": 9}, {"name": "small", "share": 1}, `
    + `{"name": "spent", "share": 10, "max_hours": 1}`
  strategy = `{"name": "shared", "weights": {"group_share": 1}}`
  fields = "b1,111,-30,big\ns1,107,-44,small\nx1,107,-50,spent"
  with_tool(() => {
    expect run_in_r(groups, strategy, fields, 1260, "--nights 4") == printed("""
      4 nights from 2027-01-06, with 27.5 dark hours and weather seed 1
      3 fields

                                          shared
      Share of the dark time
        exposing                           96.6%
        moving                              0.4%
        changing filters                    0.0%
        idle                                3.0%
        closed                              0.0%

      Stacked depth, in magnitudes
        r, median field                    24.99
        r, 10th percentile                 24.13
        r, share of exposing              100.0%

      Visits
        exposures                             76
        fields never visited                   0
        nights seen, median field              4
        nights seen, 10th percentile           1
        up to date, all fields             91.7%
        up to date, 10th percentile        75.0%

      Gaps between visits, in nights
        median                                 1
        90th percentile                        1
        longest                                1
        3 or fewer                        100.0%

      Same-night pairs
        completed                             32
        exposures in a pair                84.2%
        a field's nights with a pair       55.6%

      Group big
        hours charged                       23.2
        share of charged time              86.8%
        r, median field                    26.16
        r, 10th percentile                 26.16
        up to date, all fields            100.0%
        up to date, 10th percentile       100.0%
        pairs completed                       31
        last night exposed            2027-01-09

      Group small
        hours charged                        2.8
        share of charged time              10.5%
        r, median field                    24.99
        r, 10th percentile                 24.99
        up to date, all fields            100.0%
        up to date, 10th percentile       100.0%
        pairs completed                        0
        last night exposed            2027-01-09

      Group spent
        hours charged                        0.7
        share of charged time               2.6%
        r, median field                    24.13
        r, 10th percentile                 24.13
        up to date, all fields             75.0%
        up to date, 10th percentile        75.0%
        pairs completed                        1
        last night exposed            2027-01-06

      """)
  })
}

test "a group that has set takes its share with it, and those of its own filters" with scenarios {
  groups = `{"name": "big", "filters": ["g", "r"], "share": 4}, `
    + `{"name": "small", "filters": ["g", "r"]}, {"name": "early", "filters": ["i"], "share": 5}`
  strategy = `{"name": "shared", "weights": `
    + `{"group_share": 10, "filter_share": 1, "move": 1, "filter_change": 0.01}}`
  fields = "b1,112,-41,big\ns1,114,-37,small\ne1,3,-35,early"
  with_tool(() => {
    result = run_sequences(
      groups,
      strategy,
      fields,
      [1240, 1240, 1240],
      [4.3, 1.0, 5.0],
      change_seconds: 180,
      nights: 3,
    )
    expect result == printed("""
      3 nights from 2027-01-06, with 20.6 dark hours and weather seed 1
      3 fields

                                          shared
      Share of the dark time
        exposing                           90.2%
        moving                              0.4%
        changing filters                    5.1%
        idle                                4.3%
        closed                              0.0%

      Stacked depth, in magnitudes
        g, median field                    25.06
        g, 10th percentile                 25.06
        g, share of exposing               70.4%
        r, median field                    24.66
        r, 10th percentile                 24.66
        r, share of exposing               16.7%
        i, median field                    23.94
        i, 10th percentile                 23.94
        i, share of exposing               13.0%

      Visits
        exposures                             54
        fields never visited                   0
        nights seen, median field              3
        nights seen, 10th percentile           3
        up to date, all fields            100.0%
        up to date, 10th percentile       100.0%

      Gaps between visits, in nights
        median                                 1
        90th percentile                        1
        longest                                1
        3 or fewer                        100.0%

      Same-night pairs
        completed                             20
        exposures in a pair                74.1%
        a field's nights with a pair       55.6%

      Group big
        hours charged                       13.6
        share of charged time              68.9%
        g, median field                    26.21
        g, 10th percentile                 26.21
        r, median field                    24.66
        r, 10th percentile                 24.66
        up to date, all fields            100.0%
        up to date, 10th percentile       100.0%
        pairs completed                       18
        last night exposed            2027-01-08

      Group small
        hours charged                        3.6
        share of charged time              18.1%
        g, median field                    25.06
        g, 10th percentile                 25.06
        r, median field                    24.77
        r, 10th percentile                 24.77
        up to date, all fields            100.0%
        up to date, 10th percentile       100.0%
        pairs completed                        0
        last night exposed            2027-01-08

      Group early
        hours charged                        2.6
        share of charged time              13.0%
        i, median field                    23.94
        i, 10th percentile                 23.94
        up to date, all fields            100.0%
        up to date, 10th percentile       100.0%
        pairs completed                        2
        last night exposed            2027-01-08

      """)
  })
}
