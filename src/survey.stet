// The survey's settings, and the JSON file that holds them.
import json { Json }
import time
import ./depth { Filter }
import ./group { Group, Groups }
import ./numbers { Amount }
import ./pairs { PairWindow }
import ./sky { Site }
import ./telescope { Telescope }
import ./weather { Climate }

// What a strategy cares about. README.md says what each weight multiplies.
pub data Weights is Json {
  depth: Amount = 0.0,
  evenness: Amount = 0.0,
  revisit: Amount = 0.0,
  pair: Amount = 0.0,
  filter_share: Amount = 0.0,
  group_share: Amount = 0.0,
  move: Amount = 0.0,
  filter_change: Amount = 0.0,
}

// A strategy's name becomes part of a file's name, and a group's part of a column's.
pub type Name = Text
  where not it.is_empty() and it.bytes.all(b => b is 'a'..='z' | '0'..='9' | '-' | '_'),
    "must be made of lower-case letters, digits, - and _"

pub data Strategy is Json { name: Name, weights: Weights }

pub type Nights = Int where it >= 1, "must be at least 1"

// Twilight's glow isn't modeled, and with a higher sun it would outshine the dark sky by far.
pub type SunAltitude = F64 where -90.0 <= it <= -12.0, "must be from -90 to -12 degrees"

// The positions of the sun, the moon and the stars are meant for these years.
const first_year = 1800
const last_year = 2200

pub type Filters = List<Filter>
  where are_distinct(it.map(filter => filter.name)), "must list one or more, each with its own name"

pub type Strategies = List<Strategy>
  where are_distinct(it.map(strategy => Text(strategy.name))),
    "must list one or more, each with its own name"

pub data Survey is Json {
  first_night: time.Date,
  nights: Nights,
  seed: Int = 1,
  site: Site,
  night_sun_altitude: SunAltitude = -18.0,
  telescope: Telescope,
  filters: Filters,
  weather: Climate,
  pair_window: PairWindow,
  revisit_nights: Nights,
  strategies: Strategies,
  groups: Groups? = none,
}

// Returns the groups that a season is played with. There's always at least one.
pub fn Survey.played_groups(self) -> [Group] {
  if @groups is some(listed) { listed } else { group.undivided }
}

// Returns the groups that the report and the tables show.
pub fn Survey.listed_groups(self) -> [Group] {
  if @groups is some(listed) { listed } else { [] }
}

pub fn Survey.revisit_nights_of(self, number: Size) -> Nights {
  @played_groups()[number].revisit_nights else @revisit_nights
}

pub data BadInput { message: Text }

fn are_distinct(names: [Text]) -> Bool {
  not names.is_empty()
    and names.all(name => not name.is_blank())
    and Set.of(names).size == names.size
}

// `nights` and `seed` replace the file's own.
pub fn read_survey(text: Str, nights: Nights? = none, seed: Int? = none) -> Survey {
  // No night is outside the years that the positions are meant for.
  claim if succeeds {
    time.Date { year: 1800, month: 1, day: 1 }.day_number() <= result.first_night.day_number()
      and result.first_night.day_number() + result.nights - 1
        <= time.Date { year: 2200, month: 12, day: 31 }.day_number()
  }

  var survey = json.decode_strict<Survey>(text, accepts_non_finite: false) catch e {
    fail BadInput { message: "{e}" }
  }

  survey.nights = nights else survey.nights
  survey.seed = seed else survey.seed
  last_night = survey.first_night.plus_days(survey.nights - 1)
  if not (survey.first_night.year >= first_year
      and last_night is some(last)
      and last.year <= last_year) {
    fail BadInput {
      message: "every night of the season must be in the years {first_year} to {last_year}",
    }
  }

  group.check(survey.listed_groups(), survey.filters)
  survey
}

// Returns the date of the evening on which a night begins. The first night is 0.
pub fn Survey.date_of(self, night: Int) -> time.Date {
  @first_night.plus_days(night) else panic("the season's end was checked when it was read")
}
