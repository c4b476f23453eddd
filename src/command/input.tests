// Which surveys and catalogs are read, and how the others are refused.
import json
import server/scenarios { read_file, run_command, write_file }
import ../group { Group }
import ../main { example, with_tool }
import ../survey { Survey }
import ../telescope { Telescope }
import ./groups { six_nights, wide_and_deep }
import ./surveys {
  date, even_and_shared, play, play_json, printed, quick, r, refusal, steady, with_setting,
}

test "bad input is refused with the file and the reason" with scenarios {
  with_tool(() => {
    expect run_command("absent fields") == refusal("absent: no such file or folder")
    write_file("tilted", with_setting(steady(), ["site", "latitude"], "-91"))
    expect run_command("tilted fields")
      == refusal(`tilted: "site.latitude": must be from -90 to 90 degrees`)
    write_file("empty", "name,ra,dec\n")
    expect run_command("survey empty") == refusal("empty: there are no fields")
    expect run_command("survey fields --nights 0").exit_code == 2
    expect run_command("--help").stdout.contains("usage")
  })
}

// Changes one byte of the example, or truncates it there.
test "a damaged survey is refused or played, without a panic" (position: u16, new_byte: u8?)
    with scenarios {
  var input = copy example.bytes
  index = Int(position) % input.size
  if new_byte is some(byte) { input[index] = byte } else { input.truncate(index) }
  with_tool(() => {
    write_file("damaged", input)
    result = run_command("damaged fields --nights 1")
    is_valid = {
      _ = survey.read_survey(input.utf8() else "", nights: 1)
      true
    } catch _ {
      false
    }

    expect result.exit_code == if is_valid { 0 } else { 2 }
  })
}

// Plays a survey that has to be refused, beside an earlier run's tables, and returns the message.
fn refusal_of(survey_json: Str, options: Str = "") -> Text {
  fields = "name,ra,dec\na,100,-30\n"
  write_file("run/time.csv", "earlier")
  result = play_json(survey_json, fields, "--out run {options}")
  expect (result.exit_code, result.stdout) == (2, "")
  expect read_file("run/time.csv") == "earlier" and read_file("run/first-fields.csv") is none
  expect play_json(survey_json, fields, options) == result
  result.stderr
}

test "a night that takes in bright twilight is refused" with scenarios {
  with_tool(() => {
    expect refusal_of(with_setting(steady(), ["night_sun_altitude"], each("-11.9", "0")))
      == `skysim: steady: "night_sun_altitude": must be from -90 to -12 degrees` + "\n"
  })
}

test "a season with a night outside 1800 to 2200 is refused" with scenarios {
  first_night = date(each("0227-01-01", "1799-12-31", "2201-01-01"))
  last_nights = Survey { ..steady(), first_night: date("2200-12-29"), nights: 3 }
  with_tool(() => {
    message = "skysim: steady: every night of the season must be in the years 1800 to 2200\n"
    expect refusal_of(json.encode(Survey { ..steady(), first_night, nights: 10 })) == message
    expect refusal_of(json.encode(last_nights), "--nights 4") == message
  })
}

test "a field with an unknown group is refused, and so is a group with no fields" with scenarios {
  with_spare = Survey {
    ..six_nights(),
    groups: ["wide", "deep", "spare"].map(name => Group { name }),
  }

  with_tool(() => {
    expect play(six_nights(), "{wide_and_deep}\ncosmos,150,2,cosmos")
      == refusal("listed: field cosmos is in the unknown group cosmos")
    expect play(with_spare, wide_and_deep) == refusal("listed: group spare has no fields")
  })
}

fn three_to_one() -> Survey {
  Survey {
    ..steady(),
    filters: [r(1740)],
    groups: [Group { name: "wide", share: 3.0 }, Group { name: "deep" }],
    strategies: [even_and_shared],
  }
}

test "a spreadsheet's empty rows are skipped in a survey with groups" with scenarios {
  fields = """
    name,ra,dec,group
    ,,,
    d1,116,-30,deep
    ,,,
    "","","",""

    w1,100,-47,wide
    w2,101,-40,wide
    ,,,

    """
  with_tool(() => {
    expect play(three_to_one(), fields) == printed("""
      2 nights from 2027-01-06, with 13.7 dark hours and weather seed 1
      3 fields

                                          shared
      Share of the dark time
        exposing                           98.6%
        moving                              0.3%
        changing filters                    0.0%
        idle                                1.1%
        closed                              0.0%

      Stacked depth, in magnitudes
        r, median field                    25.13
        r, 10th percentile                 24.93
        r, share of exposing              100.0%

      Visits
        exposures                             28
        fields never visited                   0
        nights seen, median field              2
        nights seen, 10th percentile           2
        up to date, all fields            100.0%
        up to date, 10th percentile       100.0%

      Gaps between visits, in nights
        median                                 1
        90th percentile                        1
        longest                                1
        3 or fewer                        100.0%

      Same-night pairs
        completed                              0
        exposures in a pair                 0.0%
        a field's nights with a pair        0.0%

      Group wide
        hours charged                       10.2
        share of charged time              75.0%
        r, median field                    25.13
        r, 10th percentile                 25.13
        up to date, all fields            100.0%
        up to date, 10th percentile       100.0%
        pairs completed                        0
        last night exposed            2027-01-07

      Group deep
        hours charged                        3.4
        share of charged time              25.0%
        r, median field                    24.93
        r, 10th percentile                 24.93
        up to date, all fields            100.0%
        up to date, 10th percentile       100.0%
        pairs completed                        0
        last night exposed            2027-01-07

      """)
  })
}

test "a field whose group is blank is refused by its own name, after an empty row" with scenarios {
  fields = "name,ra,dec,group\nd1,116,-30,deep\n,,,\nw1,100,-47,wide\norphan,101,-40,\n"
  with_tool(() => {
    expect play(three_to_one(), fields) == refusal("listed: field orphan has a blank group")
  })
}

pub fn one_to_two() -> Survey {
  Survey {
    ..steady(),
    telescope: Telescope { ..quick, filter_change_seconds: 150 },
    filters: [r(1680)],
    groups: [Group { name: "wide" }, Group { name: "deep", share: 2.0 }],
    strategies: [even_and_shared],
  }
}

test "a catalog is read as a spreadsheet saves it" with scenarios {
  lines = [
    "\u{feff} group ,error,dec,name,error,ra",
    ` deep ,0.1,-54,"M 1, east",0.2,111`,
    ",,,,,",
    "wide,,-39,w1,, 106",
    "",
    `"wide","two`,
    `lines",-43,w2,,113`,
    "",
  ]
  with_tool(() => {
    expect play(one_to_two(), lines.join("\r\n")) == printed("""
      2 nights from 2027-01-06, with 13.7 dark hours and weather seed 1
      3 fields

                                          shared
      Share of the dark time
        exposing                           95.2%
        moving                              0.3%
        changing filters                    0.0%
        idle                                4.5%
        closed                              0.0%

      Stacked depth, in magnitudes
        r, median field                    24.74
        r, 10th percentile                 24.73
        r, share of exposing              100.0%

      Visits
        exposures                             28
        fields never visited                   0
        nights seen, median field              2
        nights seen, 10th percentile           2
        up to date, all fields            100.0%
        up to date, 10th percentile       100.0%

      Gaps between visits, in nights
        median                                 1
        90th percentile                        1
        longest                                1
        3 or fewer                        100.0%

      Same-night pairs
        completed                              7
        exposures in a pair                50.0%
        a field's nights with a pair       33.3%

      Group wide
        hours charged                        4.7
        share of charged time              35.7%
        r, median field                    24.73
        r, 10th percentile                 24.73
        up to date, all fields            100.0%
        up to date, 10th percentile       100.0%
        pairs completed                        0
        last night exposed            2027-01-07

      Group deep
        hours charged                        8.4
        share of charged time              64.3%
        r, median field                    25.37
        r, 10th percentile                 25.37
        up to date, all fields            100.0%
        up to date, 10th percentile       100.0%
        pairs completed                        7
        last night exposed            2027-01-07

      """)
  })
}

test "a catalog with two group columns is refused, even if they agree" with scenarios {
  fields = "name,group,ra,dec,group\nd1,deep,100,-40,deep\nw1,wide,110,-45,wide\n"
  with_tool(() => {
    expect play(one_to_two(), fields) == refusal("listed: two columns are named group")
  })
}
