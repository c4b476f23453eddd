fn problem_in_fields(text: Str, groups: [Group] = []) -> Text {
  _ = read_fields(text, groups) catch e { return e.message }
  "accepted"
}

test "fields are found by their columns' names" {
  expect read_fields("dec,notes,name,ra\r\n-28.1, deep,CDFS, 53.1\r\n")
    == [Field { name: "CDFS", ra: 53.1, dec: -28.1 }]
}

test "extra columns are ignored even if they share a name" {
  expect read_fields("name,ra,error,dec,error\nCDFS,53.1,0.1,-28.1,0.2\n")
    == [Field { name: "CDFS", ra: 53.1, dec: -28.1 }]
}

table Heading | text: Str | is_needed: Bool {
  error       | "error"   | false
  spaced      | " error " | false
  capitals    | "RA"      | false
  empty       | ""        | false
  needed      | "ra"      | true
  spaced_need | " dec "   | true
  quoted_need | `"name"`  | true
}

test "added columns change nothing, unless they make a needed one ambiguous" (
  added: List<(Heading, u8)>,
  has_byte_order_mark: Bool,
) {
  var header: List<Text> = ["name", "ra", "dec"], row: List<Text> = ["CDFS", "53.1", "-28.1"]
  for (heading, position) in added {
    at = Int(position) % (header.size + 1)
    header.insert(at, heading.text)
    row.insert(at, "7")
  }

  mark = if has_byte_order_mark { "\u{feff}" } else { "" }
  text = "{mark}{header.join(",")}\n{row.join(",")}\n"
  if added.any(((heading, _)) => heading.is_needed) {
    expect problem_in_fields(text).contains("two columns")
  } else {
    expect read_fields(text) == [Field { name: "CDFS", ra: 53.1, dec: -28.1 }]
  }
}

test "a mistake in the fields is named" {
  expect problem_in_fields("name,ra,dec\n") == "there are no fields"
  expect problem_in_fields("name,ra,dec\na,1,2\na,3,4\n") == "two fields are named a"
  expect problem_in_fields("name,ra,dec\na,1,2\nb,3,95\n").contains("line 3")
  expect problem_in_fields("name,ra,dec\na,NaN,2\n").contains("ra")
  expect problem_in_fields("name,ra\na,1\n").contains("dec")
}

fn wide_and_deep() -> List<Group> { [Group { name: "wide" }, Group { name: "deep" }] }

test "each field is in the group that its cell names" {
  text = "name, group ,ra,dec\na, deep ,1,2\n\nb,wide,3,4\nc,deep,5,6\n"
  expect read_fields(text, wide_and_deep()).map(field => field.group) == [1, 0, 1]
}

test "a mistake in the fields' groups is named, and is ignored if the survey has none" {
  (text, problem) = each(
    ("name,ra,dec\na,1,2\n", "no column is named group"),
    ("name,ra,dec,group, group\na,1,2,wide,wide\n", "two columns are named group"),
    ("name,ra,dec,group\na,1,2,wide\nb,1,2,Deep\n", "field b is in the unknown group Deep"),
    ("name,ra,dec,group\na,1,2,wide\nb,1,2, \n", "field b has a blank group"),
    ("name,ra,dec,group\na,1,2,\n", "field a has a blank group"),
    ("name,ra,dec,group\na,1,2,deep\n", "group wide has no fields"),
  )

  expect problem_in_fields(text, wide_and_deep()) == problem
  expect read_fields(text).all(field => field.group == 0)
}

test "the header is judged first, then the rows, then the names and then the groups" {
  (text, problem) = each(
    ("ra,ra,dec,group,group\n", "two columns are named ra"),
    (
      "\nnom,ra,dec,group\na,x,2,wide\n",
      "name: there's no column with this name (no field matches 'nom' or 'group'), on line 2",
    ),
    ("\n\n\n", "name: there's no column with this name, on line 3"),
    ("name,ra,dec,group,group\n", "there are no fields"),
    ("name,ra,dec,group\na,1,2,other\nb,x,2,deep\n", "ra: must be a number, on line 3"),
    ("name,ra,dec,group\na,1,2,\nb,1,2,\"deep\n", "a quote isn't closed, on line 3"),
    ("name,ra,dec\na,1,2\na,3,4\n", "two fields are named a"),
    ("name,ra,dec,group,group\na,1,2,,\n", "two columns are named group"),
    ("name,ra,dec,group\na,1,2,other\nb,1,2,\n", "field a is in the unknown group other"),
  )

  expect problem_in_fields(text, wide_and_deep()) == problem
}

test "a damaged table of fields is refused, or each field has its own row's group" {
  marks = ["", "\n", "\r", ",", " ", `"`, "\u{feff}", "x"]
  whole = "group,name,ra,dec,notes\ndeep,d,1,2,\nwide,w,3,4,\n"
  for damage in marks.flat_map(a => marks.flat_map(b => marks.map(c => "{a}{b}{c}"))) {
    for at in 0..=whole.size {
      text = "{whole[..at]}{damage}{whole[at..]}"
      fields = read_fields(text, wide_and_deep()) catch _ { continue }
      expect fields.map(field => field.group) == [1, 0]
    }
  }
}

type CatalogRow = field(is_deep: Bool) | field_with_no_group | empty | quoted_empty | blank_line

test "groups change neither which rows are fields, nor which field a mistake is blamed on" (
  drawn: List<CatalogRow>,
  group_column: u8,
  has_crlf: Bool,
) {
  column = Int(group_column) % 4
  var header: List<Text> = ["name", "ra", "dec"]
  header.insert(column, "group")
  var lines: List<Text> = [header.join(",")]
  var expected = List<Field>(), blamed: Text? = none
  for at, row in drawn + [CatalogRow.field(false), CatalogRow.field(true)] {
    var cells: List<Text> = ["f{at}", "1", "2"]
    match row {
      :field(is_deep) => {
        cells.insert(column, if is_deep { "deep" } else { "wide" })
        expected.push(Field { name: "f{at}", ra: 1.0, dec: 2.0, group: Int(is_deep) })
      }
      :field_with_no_group => {
        cells.insert(column, "")
        expected.push(Field { name: "f{at}", ra: 1.0, dec: 2.0 })
        if blamed is none { blamed = "f{at}" }
      }
      :empty => cells = ["", "", "", ""]
      :quoted_empty => cells = [`""`, `""`, `""`, `""`]
      :blank_line => cells = []
    }

    lines.push(cells.join(","))
  }

  text = lines.join(if has_crlf { "\r\n" } else { "\n" })
  expect read_fields(text) == expected.map(field => Field { ..field, group: 0 })
  if blamed is some(name) {
    expect problem_in_fields(text, wide_and_deep()) == "field {name} has a blank group"
  } else {
    expect read_fields(text, wide_and_deep()) == expected
  }
}
