// How this folder's tests state a survey, play it through the real main, and read what comes out.
// A test starts from `steady()`, and names the settings in which its own survey differs.
import csv
import json
import time
import server/scenarios { CommandResult, read_file, run_command, write_file }
import ../depth { ExposureSeconds, Filter }
import ../pairs { PairWindow }
import ../sky { Site }
import ../survey { Strategy, Survey, Weights }
import ../telescope { Telescope }
import ../weather { Climate }

pub fn date(text: Str) -> time.Date { time.Date.read(text) else panic("a test has a bad date") }

pub fn g(exposure_seconds: ExposureSeconds) -> Filter {
  Filter { name: "g", exposure_seconds, depth: 24.4, sky_brightness: 22.2, extinction: 0.2 }
}

pub fn r(exposure_seconds: ExposureSeconds) -> Filter {
  Filter { name: "r", exposure_seconds, depth: 24.0, sky_brightness: 21.2, extinction: 0.12 }
}

pub fn i(exposure_seconds: ExposureSeconds) -> Filter {
  Filter { name: "i", exposure_seconds, depth: 23.5, sky_brightness: 20.5, extinction: 0.09 }
}

// With no weights, it takes the first field that it may.
pub const first = Strategy { name: "first", weights: Weights {} }
pub const cadence = Strategy { name: "cadence", weights: Weights { revisit: 1.0 } }
pub const even = Strategy { name: "even", weights: Weights { evenness: 1.0 } }

pub const even_and_shared = Strategy {
  name: "shared",
  weights: Weights { evenness: 1.0, group_share: 1.0 },
}

// No slew takes it more than a second.
pub const quick = Telescope {
  min_altitude: 30.0,
  min_moon_distance: 30.0,
  slew_degrees_per_second: 200.0,
  settle_seconds: 5,
  filter_change_seconds: 120,
}

// Two nights at new moon, with no cloud and the same seeing throughout.
pub fn steady() -> Survey {
  Survey {
    first_night: date("2027-01-06"),
    nights: 2,
    site: Site { latitude: -30.0, longitude: -70.0 },
    telescope: quick,
    filters: [r(1800)],
    weather: Climate {
      closed_fraction: [0.0],
      thin_cloud_fraction: 0.0,
      thin_cloud_max_loss: 0.0,
      cloud_hours: 6.0,
      median_seeing: 0.8,
      seeing_scatter: 0.0,
      seeing_hours: 3.0,
    },
    pair_window: PairWindow { min_gap_seconds: 1200, max_gap_seconds: 3000 },
    revisit_nights: 3,
    strategies: [first, cadence],
  }
}

// Saves the survey as `steady` and the text of its catalog as `listed`, and runs the command.
pub fn play(survey: Survey, fields: Str, options: Str = "") -> CommandResult {
  play_json(json.encode(survey), fields, options)
}

// Returns the survey's JSON with one setting replaced, for a mistake that a Survey can't hold.
pub fn with_setting(survey: Survey, path: [Str], value: Str) -> Text {
  var settings = json.parse(json.encode(survey)).tree()
  expect settings.put_at(path, json.parse(value).tree())
  settings.json()
}

pub fn play_json(survey: Str, fields: Str, options: Str = "") -> CommandResult {
  write_file("steady", survey)
  write_file("listed", fields)
  run_command("steady listed {options}".trim())
}

pub fn printed(stdout: Str) -> CommandResult { CommandResult { exit_code: 0, stdout } }

pub fn refusal(message: Str) -> CommandResult {
  CommandResult { exit_code: 2, stderr: "skysim: {message}\n" }
}

// Returns the cells of the report's row that has this label.
pub fn cells_of(report: Str, label: Str) -> List<Text> {
  line = report.lines().first_where(each => each.starts_with("  {label}  "))
    else panic("the report has no such row")
  line[label.size + 2..].words().map(cell => Text(cell))
}

// Returns a written table's rows, without its header.
pub fn table_rows(path: Str) -> List<List<Text>> {
  rows = csv.rows(read_file(path) else panic("the table wasn't written"), ',')
  copy rows[1..]
}

pub fn number(cell: Str) -> Int { cell.to_int() else panic("the cell isn't a number") }
