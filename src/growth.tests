import ./declarations
import ./testing/inputs

fn keep(declared: Str) -> Schema {
  schema_for(inputs.kept_schema(), declarations.parse(declared))
}

test "kept fields may be declared in any order, with their defaults or without" {
  declared = each("ward: u8?\nid: u8\nteam: text(8)", "team: text(8) = N\nward: u8? =\nid: u8 = 1")
  expect keep(declared) == inputs.kept_schema()
}

test "new columns follow the kept ones, with their fixed defaults or blanks" {
  schema = keep("z: i8?\nward: u8?\nstage: u8 = 7\nid: u8\nteam: text(8)\na: text(2)")
  expect schema.fields.map(field => field.name) == ["id", "team", "ward", "z", "stage", "a"]
  expect schema.defaults == [[1], ['N'], [255], [128], [7], []]
  expect schema.boundary == 2 and schema.grew_from == [2, 3]
}

fn refusal(declared: Str) -> Text? {
  _ = keep(declared) catch e { return e.message }
  none
}

test "a kept field that's missing or changed is named" {
  expect refusal("id: u8\nTeam: text(8)\nward: u8?")
    == `"team" is in the kept layout, but isn't declared`
  expect refusal("id: u8\nteam: text({each(7, 9)})\nward: u8?")
    == `"team" must keep its type, text(8)`
  expect refusal("id: {each("u8?", "i8", "bool")}\nteam: text(8)\nward: u8?")
    == `"id" must keep its type, u8`
  expect refusal("id: u8\nteam: text(8) = {each("", "n")}\nward: u8?")
    == `"team" must keep its default, which is "N"`
  expect refusal("id: u8\nteam: text(8)\nward: u8? = 0")
    == `"ward" must keep its default, which is blank`
}

test "a new field that can't be blank needs a fixed default" {
  expect refusal("id: u8\nteam: text(8)\nward: u8?\nnew: {each("u8", "i64", "bool", "date")}")
    == `"new" is new and can't be blank, so it needs a fixed default`
}
