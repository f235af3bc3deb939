import random
import ./declarations
import ./testing/generators
import ./testing/models

fn kept_schema() -> Schema {
  fields = declarations.parse("id: u8\nteam: text(8)\nward: u8?").fields
  Schema { fields, defaults: [[1], ['N'], [255]], boundary: 2, grew_from: [2] }
}

fn keep(declared: Str) -> Schema { schema_for(kept_schema(), declarations.parse(declared)) }

test "kept fields may be declared in any order, with their defaults or without" {
  declared = each("ward: u8?\nid: u8\nteam: text(8)", "team: text(8) = N\nward: u8? =\nid: u8 = 1")
  expect keep(declared) == kept_schema()
}

test "new columns follow the kept ones, with their fixed defaults or blanks" {
  schema = keep("z: i8?\nward: u8?\nstage: u8 = 7\nid: u8\nteam: text(8)\na: text(2)")
  expect schema.fields.map(field => field.name) == ["id", "team", "ward", "z", "stage", "a"]
  expect schema.defaults == [[1], ['N'], [255], [128], [7], []]
  expect schema.boundary == 2 and schema.grew_from == [2, 3]
}

fn refusal(declared: Str) -> Text? {
  _ = keep(declared) catch e { return e.message }
  none
}

test "a kept field that's missing or changed is named" {
  expect refusal("id: u8\nTeam: text(8)\nward: u8?")
    == `"team" is in the kept layout, but isn't declared`
  expect refusal("id: u8\nteam: text({each(7, 9)})\nward: u8?")
    == `"team" must keep its type, text(8)`
  expect refusal("id: {each("u8?", "i8", "bool")}\nteam: text(8)\nward: u8?")
    == `"id" must keep its type, u8`
  expect refusal("id: u8\nteam: text(8) = {each("", "n")}\nward: u8?")
    == `"team" must keep its default, which is "N"`
  expect refusal("id: u8\nteam: text(8)\nward: u8? = 0")
    == `"ward" must keep its default, which is blank`
}

test "a new field that can't be blank needs a fixed default" {
  expect refusal("id: u8\nteam: text(8)\nward: u8?\nnew: {each("u8", "i64", "bool", "date")}")
    == `"new" is new and can't be blank, so it needs a fixed default`
}

fn kept_layout() -> Layout { Layout.new(kept_schema(), [1, 0, 2]) }

fn names_after(renames: [(Text, Text)]) -> List<Text> {
  rename(kept_layout(), Map.of_pairs(renames)).schema.fields.map(field => field.name)
}

test "renames take effect together, in whatever order they're given" {
  expect names_after([("team", "crew")]) == ["id", "crew", "ward"]
  expect names_after([("team", "ward"), ("ward", "team")]) == ["id", "ward", "team"]
  expect names_after([("id", "team"), ("team", "ward"), ("ward", "x")]) == ["team", "ward", "x"]
  expect rename(kept_layout(), Map.of_pairs([("id", "a"), ("ward", "b")]))
    == rename(kept_layout(), Map.of_pairs([("ward", "b"), ("team", "team"), ("id", "a")]))
}

test "giving a field the name that it has changes nothing" {
  expect rename(kept_layout(), Map.of_pairs([("team", "team")])) == kept_layout()
}

test "an old name that isn't in the layout is given, even if another rename brings it in" {
  expect names_after([("team", "crew"), ("crew", each("gang", "crew"))]) fails InputError {
    message: `there's no field "crew" to rename`,
    ..,
  }
}

test "a name that two fields would have is given" {
  expect names_after([(each("id", "ward"), "team")]) fails InputError {
    message: `two fields would be named "team"`,
    ..,
  }

  expect names_after([("id", "x"), ("ward", "x")]) fails InputError {
    message: `two fields would be named "x"`,
    ..,
  }
}

fn names_in(layout: Layout) -> List<Text> { layout.schema.fields.map(field => field.name) }

// Every way to give `count` fields different names from these.
fn namings(names: [Text], count: Int) -> List<List<Text>> {
  if count == 0 { return [[]] }
  namings(names, count - 1)
    .flat_map(start => names.filter(name => not start.has(name)).map(name => start + [name]))
}

fn rename_to(layout: Layout, names: [Text]) -> Layout {
  rename(layout, Map.of_pairs(List.filled_by(names.size, at => (names_in(layout)[at], names[at]))))
}

test "of any two renames, the second is refused just when it swaps a pair again" {
  var rng = random.new(1)
  first = generators.any_layout(4, edit rng)
  choices = namings(names_in(first) + ["spare"], 4)
  second = each(choices)
  var kept = rename_to(first, second)

  // Runs that add fields or change no name don't count as the latest rename.
  if each(false, true) {
    kept = rename_to(generators.any_growth(kept, edit rng), second)
  }

  for third in choices {
    if models.swaps_twice(names_in(first), second, third) {
      expect rename_to(kept, third) fails InputError { .. }
    } else {
      expect names_in(rename_to(kept, third))[..4] == third
    }
  }
}

test "a repeated swap is named, though the run's other renames are stale too" {
  renames: Map<Text, Text> = Map.of_pairs([("id", "key"), ("team", "ward"), ("ward", "team")])
  expect rename(rename(kept_layout(), renames), renames) fails InputError {
    message: `"ward" and "team" swapped names in the latest rename, and can't swap again`,
    ..,
  }
}

test "two fields swap back by a spare name and two runs" {
  swapped = rename_to(kept_layout(), ["id", "ward", "team"])
  halfway = rename_to(swapped, ["id", "spare", "ward"])
  expect names_in(rename_to(halfway, ["id", "team", "ward"])) == names_in(kept_layout())
}
