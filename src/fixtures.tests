// Values that several modules' tests share.
import random
import time
import ./catalog { Field }
import ./coverage { Coverage, Exposure }
import ./depth { Filter }
import ./group { Group, Groups, Hours, Repeats }
import ./pairs { PairWindow }
import ./sky { Second, Site }
import ./survey { Nights, Strategy, Survey, Weights }
import ./telescope { Telescope }
import ./weather { Climate }

pub const pachon = Site { latitude: -30.24, longitude: -70.75 }

pub const scope = Telescope {
  min_altitude: 30.0,
  min_moon_distance: 30.0,
  slew_degrees_per_second: 2.0,
  settle_seconds: 4,
  filter_change_seconds: 120,
}

pub fn utc(text: Str) -> Second {
  moment = time.parse("{text}Z") else panic("a test has a bad time")
  moment.seconds()
}

pub fn climate() -> Climate {
  Climate {
    closed_fraction: [0.25],
    thin_cloud_fraction: 0.4,
    thin_cloud_max_loss: 1.0,
    cloud_hours: 6.0,
    median_seeing: 0.8,
    seeing_scatter: 0.3,
    seeing_hours: 2.0,
  }
}

pub fn blue() -> Filter {
  Filter { name: "g", exposure_seconds: 300, depth: 24.5, sky_brightness: 22.2, extinction: 0.2 }
}

pub fn red() -> Filter {
  Filter { name: "z", exposure_seconds: 200, depth: 23.0, sky_brightness: 19.6, extinction: 0.07 }
}

pub const balanced = Weights {
  depth: 3.0,
  evenness: 2.0,
  revisit: 1.0,
  pair: 3.0,
  filter_share: 0.5,
  move: 2.0,
  filter_change: 0.3,
}

pub fn small_survey() -> Survey {
  Survey {
    first_night: time.Date { year: 2027, month: 1, day: 10 },
    nights: 10,
    site: pachon,
    telescope: scope,
    filters: [blue(), red()],
    weather: climate(),
    pair_window: PairWindow { min_gap_seconds: 1200, max_gap_seconds: 3600 },
    revisit_nights: 3,
    strategies: [Strategy { name: "balanced", weights: balanced }],
  }
}

pub fn repeating(times: Repeats) -> Group { Group { name: "deep", exposures_per_filter: times } }

// Returns a group's `depth_goals`, from each filter's name and magnitude.
pub fn goals(listed: [(Str, F64)]) -> Map<Text, F64> {
  Map.of(listed, ((filter, magnitude)) => (Text(filter), magnitude))
}

fn draw_group(name: Str, edit rng: random.Rng) -> Group {
  var group = Group { name }
  if rng.chance(0.5) { group.revisit_nights = Nights(1 + rng.below(5)) }
  if rng.chance(0.5) { group.max_hours = Hours(rng.below(4)) }
  if rng.chance(0.5) { group.share = 0.1 + 3.0 * rng.float() }
  if rng.chance(0.5) { group.exposures_per_filter = Repeats(1 + rng.below(4)) }
  choices: List<List<Text>> = [["g"], ["z"], ["z", "g"]]
  if rng.chance(0.5) { group.filters = choices[rng.below(3)] }

  // A few exposures reach these goals.
  for filter in [blue(), red()] {
    if group.uses_filter(filter.name) and rng.chance(0.5) {
      group.depth_goals[filter.name] = filter.depth + 1.5 * rng.float() - 1.0
    }
  }

  group
}

// Returns up to three groups for the small survey, or none.
pub fn draw_groups(edit rng: random.Rng) -> Groups? {
  Groups.of(List.filled_by(rng.below(4), at => draw_group("g{at}", edit rng)))
}

// Spreads fields evenly over the whole sky, and deals them to the groups in turn.
pub fn scattered_fields(count: Size, group_count: Size = 1) -> List<Field> {
  List.filled_by(count, at => Field {
    name: "f{at}",
    ra: (F64(at) * 137.508).floor_mod(360.0),
    dec: ((2.0 * F64(at) + 1.0) / F64(count) - 1.0).asin().to_degrees(),
    group: at % group_count,
  })
}

// Records an exposure that needed no move.
pub fn expose(
  edit coverage: Coverage,
  field: Size,
  start: Second,
  filter: Size = 0,
  seconds: Int = 300,
  effective_seconds: F64 = 300.0,
) -> Second? {
  coverage.record(Exposure {
    field,
    filter,
    picked_at: start,
    start,
    end: start + seconds,
    effective_seconds,
  })
}
