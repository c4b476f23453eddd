// What --out writes, what it may replace, and what it leaves behind if it fails.
import json
import sim
import server/scenarios {
  CommandResult, main_host, read_file, remove_file, run_command, write_file,
}
import ../depth { Filter }
import ../main { example, three_fields, with_tool }
import ../survey { Strategy, Survey }
import ../tables
import ./input { one_to_two }
import ./surveys { cadence, even, number, play, printed, r, refusal, steady, table_rows }

test "--out writes tables that agree with each other, and prints the same report" with scenarios {
  with_tool(() => {
    expect run_command("survey fields --nights 3 --out new/run")
      == run_command("survey fields --nights 3")
    times = table_rows("new/run/time.csv")
    expect times.map(row => row[0]) == ["deep", "cadence", "balanced"]
    for spent in times {
      exposures = table_rows("new/run/{spent[0]}-exposures.csv")
      expect number(spent[1]) == spent[2..].sum(cell => number(cell))
      expect number(spent[2]) == exposures.sum(row => number(row[5]))
      expect number(spent[3]) + number(spent[4]) == exposures.sum(row => number(row[4]))

      fields = table_rows("new/run/{spent[0]}-fields.csv")
      expect fields[2].join(",") == "Polaris,38,89.3,0,0,,,0,0,0,,,,"
      for field in fields[..2] {
        own = exposures.filter(row => row[2] == field[0])
        expect number(field[3]) == own.size > 0
        expect number(field[4]) == Set.of(own.map(row => row[0])).size
        expect number(field[7]) == own.count(row => row[11] != "")
      }
    }
  })
}

test "--out never overwrites an input" with scenarios {
  with_tool(() => {
    name = each("time.csv", "deep-fields.csv", "cadence-exposures.csv", ".time.csv.draft")
    write_file(name, three_fields)
    expect run_command("survey {name} --nights 1 --out .")
      == refusal("{name}: --out would overwrite this input")
    expect read_file(name) == three_fields

    write_file(name, example)
    expect run_command("{name} fields --nights 1 --out .")
      == refusal("{name}: --out would overwrite this input")
    expect read_file(name) == example
  })
}

fn deep_and_cadence() -> Survey {
  Survey {
    ..steady(),
    filters: [r(1880)],
    strategies: [Strategy { ..even, name: "deep" }, cadence],
  }
}

const two_fields = "name,ra,dec,group\na,100,-40,\nb,106,-54,\n"

fn refusal_to_replace(path: Str) -> CommandResult {
  refusal("{path}: --out would replace this file, which doesn't begin like the table of that name")
}

const catalog = "name,ra,dec\nCDFS,53.13,-28.1\nCOSMOS,150.1,2.18\n"

test "--out refuses to replace a catalog that has a table's name" with scenarios {
  with_tool(() => {
    write_file("deep-fields.csv", catalog)
    expect play(deep_and_cadence(), two_fields, "--out .")
      == refusal_to_replace("./deep-fields.csv")
    expect read_file("deep-fields.csv") == catalog and read_file("time.csv") is none
  })
}

test "--out replaces old tables and empty files, and leaves other names alone" with scenarios {
  with_tool(() => {
    write_file(
      "run/time.csv",
      """
        strategy,dark,exposing,moving,changing_filters,idle,closed,charged_all
        deep,3600,0,0,0,3600,0,0

        """,
    )
    write_file(
      "run/deep-fields.csv",
      "field,group,ra,dec,exposures,nights,median_gap,longest_gap,"
        + "pairs,nights_up,nights_up_to_date,depth_g\nx,all,10,-20,0,0,,,0,0,0,\n",
    )
    write_file("run/deep-exposures.csv", tables.exposures_header())
    write_file("run/cadence-fields.csv", "")
    write_file("run/wide-fields.csv", catalog)
    expect play(deep_and_cadence(), two_fields, "--out run") == printed("""
      2 nights from 2027-01-06, with 13.7 dark hours and weather seed 1
      2 fields

                                        deep  cadence
      Share of the dark time
        exposing                       98.9%    98.9%
        moving                          0.3%     0.3%
        changing filters                0.0%     0.0%
        idle                            0.8%     0.8%
        closed                          0.0%     0.0%

      Stacked depth, in magnitudes
        r, median field                25.22    24.11
        r, 10th percentile             25.22    24.11
        r, share of exposing          100.0%   100.0%

      Visits
        exposures                         26       26
        fields never visited               0        0
        nights seen, median field          2        2
        nights seen, 10th percentile       2        2
        up to date, all fields        100.0%   100.0%
        up to date, 10th percentile   100.0%   100.0%

      Gaps between visits, in nights
        median                             1        1
        90th percentile                    1        1
        longest                            1        1
        3 or fewer                    100.0%   100.0%

      Same-night pairs
        completed                          2       10
        exposures in a pair            15.4%    76.9%
        a field's nights with a pair   50.0%    50.0%

      """)

    expect read_file("run/wide-fields.csv") == catalog
    expect play(deep_and_cadence(), two_fields, "--out fresh").exit_code == 0
    for name in ["time", "deep-fields", "deep-exposures", "cadence-fields", "cadence-exposures"] {
      expect read_file("run/{name}.csv") == read_file("fresh/{name}.csv")
    }
  })
}

table Beginning  | text: Str                       | kind: Str {
  time           | "strategy,dark,exposing,"       | "time"
  exposures      | "night,start,field,filter,"     | "exposures"
  fields         | "field,ra,dec,exposures,"       | "fields"
  grouped_fields | "field,group,ra,dec,exposures," | "fields"
}

fn all_files() -> Map<Text, List<u8>> { main_host().edit_disk(disk => copy disk.files) }

test "--out replaces a file just if it begins like its table, and otherwise changes nothing"
    with scenarios {
  name = each("time", "deep-exposures", "deep-fields", "cadence-exposures", "cadence-fields")
  beginning = each(Beginning.all)
  text = beginning.text
  (contents, is_intact) = each(
    (concat([text]), true),
    (concat([text, [u8(0xff), 0]]), true),
    (concat([text[..text.size - 1]]), false),
    (concat([text[..text.size - 1], "_2,more\n"]), false),
    (concat(["\n", text]), false),
    (concat([text.upper_ascii()]), false),
    (concat(["\n"]), false),
  )

  with_tool(() => {
    expect play(deep_and_cadence(), two_fields, "--out run").exit_code == 0
    first_run = all_files()
    write_file("run/{name}.csv", contents)
    write_file("run/.time.csv.draft", "left by a run that was killed")
    before = all_files()

    result = play(deep_and_cadence(), two_fields, "--out run")
    if is_intact and name.ends_with(beginning.kind) {
      expect result.exit_code == 0 and all_files() == first_run
    } else {
      expect result == refusal_to_replace("run/{name}.csv") and all_files() == before
    }
  })
}

test "--out doesn't replace a catalog that's saved while the season is played" with scenarios {
  set_time_limit(120s)
  operation = each(1..=150)
  with_tool(() => {
    (result, was_in_time) = sim.pause_at_file_operation(
      operation,
      1m,
      () => play(deep_and_cadence(), two_fields, "--out run"),
      _ => {
        // The seconds are the last draft to be written, and the last table to be put in place.
        is_played = (read_file("run/.time.csv.draft") else read_file("run/time.csv") else "") != ""
        write_file("run/deep-fields.csv", catalog)
        not is_played
      },
    )

    if operation == 150 { expect was_in_time != true }  // So no operation was left out.
    if was_in_time == true {
      expect result == refusal_to_replace("run/deep-fields.csv")
      expect all_files().keys().filter(path => path.contains("run/")) == ["run/deep-fields.csv"]
      expect read_file("run/deep-fields.csv") == catalog
    }
  })
}

test "a folder that can't be made is a failure to write" with scenarios {
  with_tool(() => {
    result = run_command("survey fields --nights 1 --out fields")
    expect (result.exit_code, result.stdout) == (3, "")
  })
}

test "a folder in a table's place keeps its file, and no table is written" with scenarios {
  fields = "name,ra,dec,group\nd1,111,-54,deep\nw1,106,-39,wide\nw2,113,-43,wide\n"
  notes = "tables/shared-fields.csv/notes.txt"
  with_tool(() => {
    write_file(notes, "Keep this.\n")
    expect play(one_to_two(), fields, "--out tables")
      == CommandResult { exit_code: 3, stderr: "skysim: tables/shared-fields.csv: it's a folder\n" }
    expect all_files().keys().filter(path => path.contains("tables/")) == [notes]
    expect read_file(notes) == "Keep this.\n"
  })
}

// Saves the example as `brief`, with two strategies, and exposures so long that the tables are
// short.
fn write_brief_survey() {
  var brief = survey.read_survey(example)
  brief.strategies = brief.strategies.filter(strategy => strategy.name != "cadence")
  brief.filters = brief.filters.map(filter => Filter { ..filter, exposure_seconds: 3000 })
  write_file("brief", json.encode(brief))
}

fn tables_in(folder: Str) -> List<Text?> {
  ["deep-exposures", "deep-fields", "balanced-exposures", "balanced-fields", "time"].map(
    name => read_file("{folder}/{name}.csv")
  )
}

test "a run that can't write one strategy's table leaves the earlier run's alone" with scenarios {
  with_tool(() => {
    write_brief_survey()
    expect run_command("brief fields --nights 1 --out run").exit_code == 0
    remove_file("run/balanced-fields.csv")
    write_file("run/balanced-fields.csv/in-the-way", "")
    earlier = tables_in("run")

    expect run_command("brief fields --nights 2 --seed 2 --out run")
      == CommandResult { exit_code: 3, stderr: "skysim: run/balanced-fields.csv: it's a folder\n" }
    expect tables_in("run") == earlier
  })
}

test "whatever fails, a folder's tables are from one run, and all there if time.csv is"
    with scenarios {
  set_time_limit(120s)
  with_tool(() => {
    write_brief_survey()
    second = "brief fields --nights 2 --seed 2 --out"
    expect run_command("{second} expected").exit_code == 0
    expect run_command("brief fields --nights 1 --out run").exit_code == 0
    earlier = tables_in("run")
    later = tables_in("expected")
    for at, table in earlier { expect table != later[at] }

    result = simulate(() => run_command("{second} run"))
    left = tables_in("run")
    expect [earlier, later].any(whole => left.all(table => table is none or whole.has(table)))
    if read_file("run/time.csv") is not none { expect not left.has(none) }
    if result.exit_code == 0 { expect left == later }

    // Nothing that's left behind gets in the way of the next run.
    expect run_command("{second} run").exit_code == 0
    expect tables_in("run") == later
  })
}

test "two runs into one folder leave the tables of one of them" with scenarios {
  set_time_limit(120s)
  with_tool(() => {
    write_brief_survey()
    scenarios.check_concurrent(
      "brief fields --nights 1 --out run",
      "brief fields --nights 2 --seed 2 --out run",
    )
  })
}
