// The fields, and the CSV file that lists them.
import csv
import ./group { Group }
import ./sky { Latitude }
import ./survey { BadInput }

pub type RightAscension = F64 where 0.0 <= it <= 360.0, "must be from 0 to 360 degrees"
pub type FieldName = Text where not it.is_blank(), "can't be blank"

// `ra` and `dec` are in J2000 degrees, and `group` is a position in the survey's played groups.
pub data Field { name: FieldName, ra: RightAscension, dec: Latitude, group: Size = 0 }

pub Field is csv.Csv { skip group }

// Extra columns may share a name, since they're ignored, but a field's own may not.
fn decode_fields(text: Str) -> List<Field> {
  var header = csv.reader(text, ',')
  _ = header.next()
  for name in csv.column_names<Field>() {
    if header.row.count(heading => heading.trim() == name) > 1 {
      fail BadInput { message: "two columns are named {name}" }
    }
  }

  options = csv.Options { header_rules: csv.HeaderRules { duplicate_names: :first } }
  csv.decode_with<Field>(text, options, records: csv.RecordOptions { trim_cells: true })
}

// `groups` are those that the survey lists. With none, any `group` columns are ignored.
pub fn read_fields(text: Str, groups: [Group] = []) -> List<Field> {
  var fields = decode_fields(text) catch e {
    fail match e {
      BadInput(bad) => bad
      else => BadInput { message: "{e}" }
    }
  }

  if fields.is_empty() { fail BadInput { message: "there are no fields" } }
  var names = Set<Text>()
  for field in fields {
    if not names.add(field.name) {
      fail BadInput { message: "two fields are named {field.name}" }
    }
  }

  if not groups.is_empty() { assign_groups(edit fields, group_cells(text), groups) }
  fields
}

// Returns each field's cell, so it skips a spreadsheet's empty rows, as `decode_fields` does.
fn group_cells(text: Str) -> List<Text> {
  rows = csv.rows(text, ',') catch _ { panic("the fields have been read from this text") }
  headings = rows[0].map(heading => Text(heading.trim()))
  column = headings.find("group") else fail BadInput { message: "no column is named group" }
  if headings[column + 1..].has("group") {
    fail BadInput { message: "two columns are named group" }
  }

  rows[1..].filter(row => row.any(cell => not cell.is_empty())).map(row => Text(row[column].trim()))
}

fn assign_groups(edit fields: [Field], names: [Text], groups: [Group]) {
  require names.size == fields.size

  for at, edit field in fields {
    name = names[at]
    if name.is_empty() {
      fail BadInput { message: "field {field.name} has a blank group" }
    }

    field.group = groups.find_where(listed => listed.name == name)
      else fail BadInput { message: "field {field.name} is in the unknown group {name}" }
  }

  for at, listed in groups {
    if not fields.any(field => field.group == at) {
      fail BadInput { message: "group {listed.name} has no fields" }
    }
  }
}
