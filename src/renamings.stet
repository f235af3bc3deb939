// Renames the fields of a layout that's kept, and records their old names.
import ./declarations { Field, InputError, columns_by_name, have_distinct_names }
import ./layouts { Layout, Schema }

// `new_names` is keyed by the names in `kept`, so the renames take effect together.
pub fn rename(kept: Layout, new_names: Map<Text, Text>) -> Layout fails InputError {
  claim succeeds
    == (can_rename(kept.schema.fields, new_names) and not swaps_again(kept.schema, new_names))
  claim if succeeds {
    result.differs_only_in_names(kept) and result.descends_from(kept)
  }

  claim if succeeds { have_distinct_names(result.schema.fields) }
  claim if succeeds {
    every column, field in kept.schema.fields {
      result.schema.fields[column].name == new_name(field, new_names)
    }
  }

  claim if succeeds and every old_name, name in new_names { name == old_name } { result == kept }

  refuse_second_swap(kept.schema, new_names)
  columns = columns_by_name(kept.schema.fields)
  for old_name, _ in new_names {
    if not columns.has(old_name) { fail InputError("there's no field \"{old_name}\" to rename") }
  }

  var names = List<Text>(), taken = Set<Text>()
  for column, field in kept.schema.fields {
    invariant names.size == column
      and every at in 0..column { names[at] == new_name(kept.schema.fields[at], new_names) }
    invariant (every name in names { taken.has(name) }) and every name in taken { names.has(name) }

    name = new_names.get(field.name) else field.name
    if taken.has(name) { fail InputError("two fields would be named \"{name}\"") }
    taken.add(name)
    names.push(name)
  }

  kept.with_names(names)
}

// A swap frees no name, so nothing else shows that it was left in from an earlier run's command.
fn refuse_second_swap(kept: Schema, new_names: Map<Text, Text>) {
  claim if fails { swaps_again(kept, new_names) }
  claim if succeeds and have_distinct_names(kept.fields) { not swaps_again(kept, new_names) }

  for (i, j) in latest_swaps(kept) {
    (first, second) = (kept.fields[i].name, kept.fields[j].name)
    if new_names.get(first) == some(second) and new_names.get(second) == some(first) {
      pair = "\"{first}\" and \"{second}\""
      fail InputError("{pair} swapped names in the latest rename, and can't swap again")
    }
  }
}

// The pairs of columns whose fields swapped names in the latest renaming, lower column first.
fn latest_swaps(kept: Schema) -> List<(Size, Size)> {
  claim every pair in result { swapped_last(kept, pair.0, pair.1) }
  claim if have_distinct_names(kept.fields) {
    every j in 0..kept.fields.size {
      every i in 0..j { not swapped_last(kept, i, j) or result.has((i, j)) }
    }
  }

  latest = kept.renamed.last() else return []
  var before = copy kept.fields
  latest.undo(edit before)

  columns = columns_by_name(kept.fields)
  var pairs = List<(Size, Size)>()
  for column, field in kept.fields {
    invariant if have_distinct_names(kept.fields) {
      every j in 0..kept.fields.size {
        every i in 0..column { not swapped_last(kept, i, j) or pairs.has((i, j)) }
      }
    }

    heir = columns.get(before[column].name) else continue  // It has this field's old name.
    if column < heir and before[heir].name == field.name { pairs.push((column, heir)) }
  }

  pairs
}

// Whether each old name is a field's, and no two fields would end up with one name.
spec fn can_rename(fields: [Field], new_names: Map<Text, Text>) -> Bool {
  (every old_name, _ in new_names {
    any field in fields { field.name == old_name }
  })
    and every j in 0..fields.size {
      every i in 0..j {
        new_name(fields[i], new_names) != new_name(fields[j], new_names)
      }
    }
}

// Whether two fields each had the other's name before the latest renaming, and would have it again.
spec fn swaps_again(kept: Schema, new_names: Map<Text, Text>) -> Bool {
  any j, second in kept.fields {
    any i, first in kept.fields {
      swapped_last(kept, i, j)
        and new_name(first, new_names) == second.name
        and new_name(second, new_names) == first.name
    }
  }
}

// Whether the fields in these columns, lower first, each had the other's name before the latest
// renaming.
spec fn swapped_last(kept: Schema, i: Int, j: Int) -> Bool {
  latest = kept.renamed.last() else return false
  0 <= i < j < kept.fields.size
    and (old_name(latest.renames, i) else kept.fields[i].name) == kept.fields[j].name
    and (old_name(latest.renames, j) else kept.fields[j].name) == kept.fields[i].name
}

spec fn new_name(field: Field, new_names: Map<Text, Text>) -> Text {
  new_names.get(field.name) else field.name
}

// ## A layout's record of its renames
//
// A fingerprint covers the names, so the old ones are needed to recognize the records that were
// written before a rename.

pub data Rename { column: Size, old_name: Text, new_name: Text }

// The renames that one run made together, in a layout that then had `field_count` fields.
pub data Renaming { field_count: Size, renames: List<Rename> }

// Whether each renaming was made in this layout or one that it grew from, oldest first.
pub fn are_consistent_with_growth(
  renamings: [Renaming],
  grew_from: [Size],
  field_count: Size,
) -> Bool {
  every step, renaming in renamings {
    (renaming.field_count == field_count or grew_from.has(renaming.field_count))
      and (renaming.renames.all(rename => rename.column < renaming.field_count))
      and every i in 0..step { renamings[i].field_count <= renaming.field_count }
  }
}

// The renaming that gives each field the name in its column of `names`.
pub fn Renaming.to(fields: [Field], names: [Text]) -> Renaming {
  require names.size == fields.size
  claim result.field_count == fields.size
  claim every rename in result.renames { rename.column < fields.size }
  claim result.renames.is_empty() == every column, field in fields { field.name == names[column] }
  claim every column, field in fields {
    (old_name(result.renames, column) else names[column]) == field.name
  }

  var renames = List<Rename>()
  for column, field in fields {
    invariant every i in 0..fields.size {
      old_name(renames, i)
        == if i < column and names[i] != fields[i].name { some(fields[i].name) } else { none }
    }

    if names[column] != field.name {
      renames.push(Rename { column, old_name: field.name, new_name: names[column] })
    }
  }

  Renaming { field_count: fields.size, renames }
}

pub fn Renaming.undo(self, edit fields: [Field]) {
  require every rename in @renames { rename.column < fields.size }
  claim every column, field in old fields {
    fields[column] == Field { ..field, name: old_name(@renames, column) else field.name }
  }

  for rename in @renames { fields[rename.column].name = rename.old_name }
}

// The old name of the field in this column, if it's one of those that were renamed.
pub spec fn old_name(renames: [Rename], column: Int) -> Text? {
  rename = try renames.last()
  if rename.column == column {
    rename.old_name
  } else {
    old_name(renames[..renames.size - 1], column)
  }
}

// Whether runs could have made these renamings, and left the fields with the names that they have.
pub fn are_consistent_with_names(renamings: [Renaming], fields: [Field]) -> Bool {
  var later = copy fields
  for renaming in reverse renamings {
    later.truncate(renaming.field_count)
    names = later.map(field => field.name)
    renaming.undo(edit later)
    if renaming.renames.is_empty()
        or renaming != Renaming.to(later, names)
        or Set.of(later.map(field => field.name)).size < later.size {
      return false
    }
  }

  true
}
