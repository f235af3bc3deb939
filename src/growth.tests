import ./declarations

fn kept_schema() -> Schema {
  fields = declarations.parse("id: u8\nteam: text(8)\nward: u8?").fields
  Schema { fields, defaults: [[1], ['N'], [255]], boundary: 2, grew_from: [2] }
}

fn keep(declared: Str) -> Schema { schema_for(kept_schema(), declarations.parse(declared)) }

test "kept fields may be declared in any order, with their defaults or without" {
  declared = each("ward: u8?\nid: u8\nteam: text(8)", "team: text(8) = N\nward: u8? =\nid: u8 = 1")
  expect keep(declared) == kept_schema()
}

test "new columns follow the kept ones, with their fixed defaults or blanks" {
  schema = keep("z: i8?\nward: u8?\nstage: u8 = 7\nid: u8\nteam: text(8)\na: text(2)")
  expect schema.fields.map(field => field.name) == ["id", "team", "ward", "z", "stage", "a"]
  expect schema.defaults == [[1], ['N'], [255], [128], [7], []]
  expect schema.boundary == 2 and schema.grew_from == [2, 3]
}

fn refusal(declared: Str) -> Text? {
  _ = keep(declared) catch e { return e.message }
  none
}

test "a kept field that's missing or changed is named" {
  expect refusal("id: u8\nTeam: text(8)\nward: u8?")
    == `"team" is in the kept layout, but isn't declared`
  expect refusal("id: u8\nteam: text({each(7, 9)})\nward: u8?")
    == `"team" must keep its type, text(8)`
  expect refusal("id: {each("u8?", "i8", "bool")}\nteam: text(8)\nward: u8?")
    == `"id" must keep its type, u8`
  expect refusal("id: u8\nteam: text(8) = {each("", "n")}\nward: u8?")
    == `"team" must keep its default, which is "N"`
  expect refusal("id: u8\nteam: text(8)\nward: u8? = 0")
    == `"ward" must keep its default, which is blank`
}

test "a new field that can't be blank needs a fixed default" {
  expect refusal("id: u8\nteam: text(8)\nward: u8?\nnew: {each("u8", "i64", "bool", "date")}")
    == `"new" is new and can't be blank, so it needs a fixed default`
}

fn kept_layout() -> Layout { Layout.new(kept_schema(), [1, 0, 2]) }

fn names_after(renames: [(Text, Text)]) -> List<Text> {
  rename(kept_layout(), Map.of_pairs(renames)).schema.fields.map(field => field.name)
}

test "renames take effect together, in whatever order they're given" {
  expect names_after([("team", "crew")]) == ["id", "crew", "ward"]
  expect names_after([("team", "ward"), ("ward", "team")]) == ["id", "ward", "team"]
  expect names_after([("id", "team"), ("team", "ward"), ("ward", "x")]) == ["team", "ward", "x"]
  expect rename(kept_layout(), Map.of_pairs([("id", "a"), ("ward", "b")]))
    == rename(kept_layout(), Map.of_pairs([("ward", "b"), ("team", "team"), ("id", "a")]))
}

test "giving a field the name that it has changes nothing" {
  expect rename(kept_layout(), Map.of_pairs([("team", "team")])) == kept_layout()
}

test "an old name that isn't in the layout is given, even if another rename brings it in" {
  expect names_after([("team", "crew"), ("crew", each("gang", "crew"))]) fails InputError {
    message: `there's no field "crew" to rename`,
    ..,
  }
}

test "a name that two fields would have is given" {
  expect names_after([(each("id", "ward"), "team")]) fails InputError {
    message: `two fields would be named "team"`,
    ..,
  }

  expect names_after([("id", "x"), ("ward", "x")]) fails InputError {
    message: `two fields would be named "x"`,
    ..,
  }
}
