import random
import ./testing/generators
import ./testing/inputs
import ./testing/models

fn kept_layout() -> Layout { Layout.new(inputs.kept_schema(), [1, 0, 2]) }

fn names_after(renames: [(Text, Text)]) -> List<Text> {
  rename(kept_layout(), Map.of_pairs(renames)).schema.fields.map(field => field.name)
}

test "renames take effect together, in whatever order they're given" {
  expect names_after([("team", "crew")]) == ["id", "crew", "ward"]
  expect names_after([("team", "ward"), ("ward", "team")]) == ["id", "ward", "team"]
  expect names_after([("id", "team"), ("team", "ward"), ("ward", "x")]) == ["team", "ward", "x"]
  expect rename(kept_layout(), Map.of_pairs([("id", "a"), ("ward", "b")]))
    == rename(kept_layout(), Map.of_pairs([("ward", "b"), ("team", "team"), ("id", "a")]))
}

test "giving a field the name that it has changes nothing" {
  expect rename(kept_layout(), Map.of_pairs([("team", "team")])) == kept_layout()
}

test "an old name that isn't in the layout is given, even if another rename brings it in" {
  expect names_after([("team", "crew"), ("crew", each("gang", "crew"))]) fails InputError {
    message: `there's no field "crew" to rename`,
    ..,
  }
}

test "a name that two fields would have is given" {
  expect names_after([(each("id", "ward"), "team")]) fails InputError {
    message: `two fields would be named "team"`,
    ..,
  }

  expect names_after([("id", "x"), ("ward", "x")]) fails InputError {
    message: `two fields would be named "x"`,
    ..,
  }
}

fn names_in(layout: Layout) -> List<Text> { layout.schema.fields.map(field => field.name) }

// Every way to give `count` fields different names from these.
fn namings(names: [Text], count: Int) -> List<List<Text>> {
  if count == 0 { return [[]] }
  namings(names, count - 1)
    .flat_map(start => names.filter(name => not start.has(name)).map(name => start + [name]))
}

fn rename_to(layout: Layout, names: [Text]) -> Layout {
  rename(layout, Map.of_pairs(List.filled_by(names.size, at => (names_in(layout)[at], names[at]))))
}

test "of any two renames, the second is refused just when it swaps a pair again" {
  var rng = random.new(1)
  first = generators.any_layout(4, edit rng)
  choices = namings(names_in(first) + ["spare"], 4)
  second = each(choices)
  var kept = rename_to(first, second)

  // Runs that add fields or change no name don't count as the latest rename.
  if each(false, true) {
    kept = rename_to(generators.any_growth(kept, edit rng), second)
  }

  for third in choices {
    if models.swaps_twice(names_in(first), second, third) {
      expect rename_to(kept, third) fails InputError { .. }
    } else {
      expect names_in(rename_to(kept, third))[..4] == third
    }
  }
}

test "a repeated swap is named, though the run's other renames are stale too" {
  renames: Map<Text, Text> = Map.of_pairs([("id", "key"), ("team", "ward"), ("ward", "team")])
  expect rename(rename(kept_layout(), renames), renames) fails InputError {
    message: `"ward" and "team" swapped names in the latest rename, and can't swap again`,
    ..,
  }
}

test "two fields swap back by a spare name and two runs" {
  swapped = rename_to(kept_layout(), ["id", "ward", "team"])
  halfway = rename_to(swapped, ["id", "spare", "ward"])
  expect names_in(rename_to(halfway, ["id", "team", "ward"])) == names_in(kept_layout())
}
