// The fields, and the CSV file that lists them.
import csv
import ./direction { Direction }
import ./group { Group }
import ./sky { Latitude }
import ./survey { BadInput }

pub type RightAscension = F64 where 0.0 <= it <= 360.0, "must be from 0 to 360 degrees"
pub type FieldName = Text where not it.is_blank(), "can't be blank"

// `ra` and `dec` are in J2000 degrees, and `group` is a position in the survey's played groups.
pub data Field { name: FieldName, ra: RightAscension, dec: Latitude, group: Size = 0 }

pub Field is csv.Csv { skip group }

// These are for J2000, so they have to be precessed to a night's date.
pub fn directions(fields: [Field]) -> List<Direction> {
  fields.map(field => Direction.of_degrees(field.ra, field.dec))
}

// A field, and its cell in the `group` column, which is empty if there's no such column.
data Row { field: Field, group_name: Text }

// Extra columns may share a name, since they're ignored. `refuse_repeats` looks after the others.
const options = csv.Options { header_rules: csv.HeaderRules { duplicate_names: :first } }
const trimmed = csv.RecordOptions { trim_cells: true }

// `groups` are those that the survey lists. With none, any `group` columns are ignored.
pub fn read_fields(text: Str, groups: [Group] = []) -> List<Field> {
  (headings, rows) = {
    found = read_headings(text)
    (found, read_rows(text, found.find("group")))
  } catch e {
    fail match e {
      BadInput(bad) => bad
      else => BadInput { message: "{e}" }
    }
  }

  if rows.is_empty() { fail BadInput { message: "there are no fields" } }
  var names = Set<Text>()
  for row in rows {
    if not names.add(row.field.name) {
      fail BadInput { message: "two fields are named {row.field.name}" }
    }
  }

  if groups.is_empty() { return rows.map(row => row.field) }

  // A mistake about groups is reported only if there's no other, even one that's further down.
  if not headings.has("group") { fail BadInput { message: "no column is named group" } }
  refuse_repeats(headings, "group")
  assign_groups(rows, groups)
}

// Fails unless each of a field's own columns is there, just once.
fn read_headings(text: Str) -> List<Text> {
  var header = csv.reader(text, ',')
  has_header = header.next()
  headings = header.row.map(heading => Text(heading.trim()))
  for name in csv.column_names<Field>() { refuse_repeats(headings, name) }

  // Decoding the header alone blames a missing column on the header's line, even with no rows.
  last_line = header.line + header.row.sum(heading => heading.count("\n"))
  top = text.split_inclusive('\n').first_items(last_line).join("")
  _ = csv.decode_with<Field>(if has_header { top[..] } else { text }, options, records: trimmed)
  headings
}

fn refuse_repeats(headings: [Text], name: Str) {
  if headings.count(heading => heading == name) > 1 {
    fail BadInput { message: "two columns are named {name}" }
  }
}

// Takes each field and its group from the same row, so the two can't get out of step.
fn read_rows(text: Str, group_column: Size?) -> List<Row> {
  var reader = csv.named_line_reader_with(options), rows = List<Row>()
  for line in text.split_inclusive('\n') {
    match reader.add_line(line) {
      :need_input => {}
      :invalid(kind) => fail csv.ParseError { line: reader.error_line(), kind }
      // A spreadsheet saves an empty row as `,,,`.
      :row => if reader.row.any(cell => not cell.is_empty()) {
        group_name = if group_column is some(at) { reader.row[at].trim() } else { "" }
        rows.push(Row { field: reader.decode<Field>(trimmed), group_name })
      }
    }
  }

  if reader.end() is :invalid(kind) { fail csv.ParseError { line: reader.error_line(), kind } }
  rows
}

fn assign_groups(rows: [Row], groups: [Group]) -> List<Field> {
  fields = rows.map(row => {
    Row { field, group_name } = row
    if group_name.is_empty() {
      fail BadInput { message: "field {field.name} has a blank group" }
    }

    number = groups.find_where(listed => listed.name == group_name)
      else fail BadInput { message: "field {field.name} is in the unknown group {group_name}" }
    Field { ..field, group: number }
  })

  for at, listed in groups {
    if not fields.any(field => field.group == at) {
      fail BadInput { message: "group {listed.name} has no fields" }
    }
  }

  fields
}
