// The two input files: the survey's settings, in JSON, and its fields, in CSV.
import csv
import json { Json }
import time
import ./depth { Filter }
import ./group { Group, Groups }
import ./numbers { Amount }
import ./pairs { PairWindow }
import ./sky { Latitude, Site }
import ./telescope { Telescope }
import ./weather { Climate }

// What a strategy cares about. README.md says what each weight multiplies.
pub data Weights is Json {
  depth: Amount = 0.0,
  evenness: Amount = 0.0,
  revisit: Amount = 0.0,
  pair: Amount = 0.0,
  filter_share: Amount = 0.0,
  group_share: Amount = 0.0,
  move: Amount = 0.0,
  filter_change: Amount = 0.0,
}

// A strategy's name becomes part of a file's name, and a group's part of a column's.
pub type Name = Text
  where not it.is_empty() and it.bytes.all(b => b is 'a'..='z' | '0'..='9' | '-' | '_'),
    "must be made of lower-case letters, digits, - and _"

pub data Strategy is Json { name: Name, weights: Weights }

pub type Nights = Int where it >= 1, "must be at least 1"

// Twilight's glow isn't modeled, and with a higher sun it would outshine the dark sky by far.
pub type SunAltitude = F64 where -90.0 <= it <= -12.0, "must be from -90 to -12 degrees"

// The positions of the sun, the moon and the stars are meant for these years.
const first_year = 1800
const last_year = 2200

pub type Filters = List<Filter>
  where are_distinct(it.map(filter => filter.name)), "must list one or more, each with its own name"

pub type Strategies = List<Strategy>
  where are_distinct(it.map(strategy => Text(strategy.name))),
    "must list one or more, each with its own name"

pub data Survey is Json {
  first_night: time.Date,
  nights: Nights,
  seed: Int = 1,
  site: Site,
  night_sun_altitude: SunAltitude = -18.0,
  telescope: Telescope,
  filters: Filters,
  weather: Climate,
  pair_window: PairWindow,
  revisit_nights: Nights,
  strategies: Strategies,
  groups: Groups? = none,
}

// Returns the groups that a season is played with. There's always at least one.
pub fn Survey.played_groups(self) -> [Group] {
  if @groups is some(listed) { listed } else { group.undivided }
}

// Returns the groups that the report and the tables show.
pub fn Survey.listed_groups(self) -> [Group] {
  if @groups is some(listed) { listed } else { [] }
}

pub fn Survey.revisit_nights_of(self, number: Size) -> Nights {
  @played_groups()[number].revisit_nights else @revisit_nights
}

pub type RightAscension = F64 where 0.0 <= it <= 360.0, "must be from 0 to 360 degrees"
pub type FieldName = Text where not it.is_blank(), "can't be blank"

// `ra` and `dec` are in J2000 degrees, and `group` is a position in the survey's played groups.
pub data Field { name: FieldName, ra: RightAscension, dec: Latitude, group: Size = 0 }

pub Field is csv.Csv { skip group }

pub data BadInput { message: Text }

fn are_distinct(names: [Text]) -> Bool {
  not names.is_empty()
    and names.all(name => not name.is_blank())
    and Set.of(names).size == names.size
}

// `nights` and `seed` replace the file's own.
pub fn read_survey(text: Str, nights: Nights? = none, seed: Int? = none) -> Survey {
  // No night is outside the years that the positions are meant for.
  claim if succeeds {
    time.Date { year: 1800, month: 1, day: 1 }.day_number() <= result.first_night.day_number()
      and result.first_night.day_number() + result.nights - 1
        <= time.Date { year: 2200, month: 12, day: 31 }.day_number()
  }

  var survey = json.decode_strict<Survey>(text, accepts_non_finite: false) catch e {
    fail BadInput { message: "{e}" }
  }

  survey.nights = nights else survey.nights
  survey.seed = seed else survey.seed
  last_night = survey.first_night.plus_days(survey.nights - 1)
  if not (survey.first_night.year >= first_year
      and last_night is some(last)
      and last.year <= last_year) {
    fail BadInput {
      message: "every night of the season must be in the years {first_year} to {last_year}",
    }
  }

  group.check(survey.listed_groups(), survey.filters)
  survey
}

// Returns the date of the evening on which a night begins. The first night is 0.
pub fn Survey.date_of(self, night: Int) -> time.Date {
  @first_night.plus_days(night) else panic("the season's end was checked when it was read")
}

// Extra columns may share a name, since they're ignored, but a field's own may not.
fn decode_fields(text: Str) -> List<Field> {
  var header = csv.reader(text, ',')
  _ = header.next()
  for name in csv.column_names<Field>() {
    if header.row.count(heading => heading.trim() == name) > 1 {
      fail BadInput { message: "two columns are named {name}" }
    }
  }

  options = csv.Options { header_rules: csv.HeaderRules { duplicate_names: :first } }
  csv.decode_with<Field>(text, options, records: csv.RecordOptions { trim_cells: true })
}

// `groups` are those that the survey lists. With none, any `group` columns are ignored.
pub fn read_fields(text: Str, groups: [Group] = []) -> List<Field> {
  var fields = decode_fields(text) catch e {
    fail match e {
      BadInput(bad) => bad
      else => BadInput { message: "{e}" }
    }
  }

  if fields.is_empty() { fail BadInput { message: "there are no fields" } }
  var names = Set<Text>()
  for field in fields {
    if not names.add(field.name) {
      fail BadInput { message: "two fields are named {field.name}" }
    }
  }

  if not groups.is_empty() { assign_groups(edit fields, group_cells(text), groups) }
  fields
}

// Returns each field's cell, so it skips a spreadsheet's empty rows, as `decode_fields` does.
fn group_cells(text: Str) -> List<Text> {
  rows = csv.rows(text, ',') catch _ { panic("the fields have been read from this text") }
  headings = rows[0].map(heading => Text(heading.trim()))
  column = headings.find("group") else fail BadInput { message: "no column is named group" }
  if headings[column + 1..].has("group") {
    fail BadInput { message: "two columns are named group" }
  }

  rows[1..].filter(row => row.any(cell => not cell.is_empty())).map(row => Text(row[column].trim()))
}

fn assign_groups(edit fields: [Field], names: [Text], groups: [Group]) {
  require names.size == fields.size

  for at, edit field in fields {
    name = names[at]
    if name.is_empty() {
      fail BadInput { message: "field {field.name} has a blank group" }
    }

    field.group = groups.find_where(listed => listed.name == name)
      else fail BadInput { message: "field {field.name} is in the unknown group {name}" }
  }

  for at, listed in groups {
    if not fields.any(field => field.group == at) {
      fail BadInput { message: "group {listed.name} has no fields" }
    }
  }
}
