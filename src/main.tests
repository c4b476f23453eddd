// These tests run the real main on a simulated machine, and so do those in command/, which has a
// file for each subject.
import json
import server/scenarios { run_command, start_command, write_file }

pub const example: Str = embed "../example/survey.json"
pub const three_fields = "name,ra,dec\nCDFS,53.1,-28.1\nCOSMOS,150.1,2.2\nPolaris,38,89.3\n"

// The machine starts with the example as `survey`, and three fields as `fields`.
pub fn with_tool(scene: fn()) {
  scenarios.run(
    main,
    autostart: false,
    files: [("survey", example), ("fields", three_fields)],
    scene,
  )
}

test "the report has a column for each strategy" with scenarios {
  with_tool(() => {
    result = run_command("survey fields --nights 3")
    expect (result.exit_code, result.stderr) == (0, "")
    lines = result.stdout.lines()
    expect lines[0].starts_with("3 nights from 2027-01-01")
    expect lines[1] == "3 fields, with 1 never up and left out of the percentiles"
    expect lines[3].words().list() == ["deep", "cadence", "balanced"]
  })
}

test "a seed repeats its report, and another seed changes the results" with scenarios {
  with_tool(() => {
    first = run_command("survey fields --nights 3").stdout
    expect run_command("survey fields --nights 3 --seed 1").stdout == first
    expect run_command("survey fields --nights 3 --seed 2").stdout.lines()[1..]
      != first.lines()[1..]
  })
}

test "a season with no darkness is reported without dividing by zero" with scenarios {
  with_tool(() => {
    var polar = survey.read_survey(example)
    polar.site.latitude = -90.0
    write_file("polar", json.encode(polar))
    result = run_command("polar fields --nights 3")
    expect result.stdout.contains("with 0.0 dark hours") and not result.stdout.contains("NaN")
  })
}

test "a reader that goes away ends the tool with 141" with scenarios {
  with_tool(() => {
    process = start_command("survey fields --nights 1")
    process.close_output()
    expect process.wait_for_exit(1m) == 141
  })
}

test "--seed is the seed that's reported and played, with or without --out" with scenarios {
  with_tool(() => {
    write_file("seventh", json.encode(Survey { ..survey.read_survey(example), seed: 7 }))
    expected = run_command("seventh fields --nights 3")
    expect expected.stdout.lines()[0].ends_with("weather seed 7")
    expect run_command("survey fields --nights 3 --seed 7") == expected
    expect run_command("survey fields --nights 3 --seed 7 --out run") == expected
  })
}
