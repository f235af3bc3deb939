// Renames the fields of a layout that's kept, matches declarations with them, and finds the fields
// that those add.
import ./declarations { Declarations, Field, InputError, have_distinct_names }
import ./layouts { Layout, Schema }
import ./renamings

// `new_names` is keyed by the names in `kept`, so the renames take effect together.
pub fn rename(kept: Layout, new_names: Map<Text, Text>) -> Layout fails InputError {
  claim succeeds
    == (can_rename(kept.schema.fields, new_names) and not swaps_again(kept.schema, new_names))
  claim if succeeds {
    result.differs_only_in_names(kept) and result.descends_from(kept)
  }

  claim if succeeds { have_distinct_names(result.schema.fields) }
  claim if succeeds {
    every column, field in kept.schema.fields {
      result.schema.fields[column].name == new_name(field, new_names)
    }
  }

  claim if succeeds and every old_name, name in new_names { name == old_name } { result == kept }

  refuse_second_swap(kept.schema, new_names)
  columns = columns_by_name(kept.schema.fields)
  for old_name, _ in new_names {
    if not columns.has(old_name) { fail InputError("there's no field \"{old_name}\" to rename") }
  }

  var names = List<Text>(), taken = Set<Text>()
  for column, field in kept.schema.fields {
    invariant names.size == column
      and every at in 0..column { names[at] == new_name(kept.schema.fields[at], new_names) }
    invariant (every name in names { taken.has(name) }) and every name in taken { names.has(name) }

    name = new_names.get(field.name) else field.name
    if taken.has(name) { fail InputError("two fields would be named \"{name}\"") }
    taken.add(name)
    names.push(name)
  }

  kept.with_names(names)
}

// A swap frees no name, so nothing else shows that it was left in from an earlier run's command.
fn refuse_second_swap(kept: Schema, new_names: Map<Text, Text>) {
  claim if fails { swaps_again(kept, new_names) }
  claim if succeeds and have_distinct_names(kept.fields) { not swaps_again(kept, new_names) }

  latest = kept.renamed.last() else return
  var before = copy kept.fields
  latest.undo(edit before)
  columns = columns_by_name(kept.fields)
  for column, field in kept.fields {
    other = columns.get(before[column].name) else continue
    name = kept.fields[other].name
    if column < other
        and before[other].name == field.name
        and (new_names.get(field.name) else field.name) == name
        and (new_names.get(name) else name) == field.name {
      pair = "\"{field.name}\" and \"{name}\""
      fail InputError("{pair} swapped names in the latest rename, and can't swap again")
    }
  }
}

// Whether each old name is a field's, and no two fields would end up with one name.
spec fn can_rename(fields: [Field], new_names: Map<Text, Text>) -> Bool {
  (every old_name, _ in new_names {
    any field in fields { field.name == old_name }
  })
    and every j in 0..fields.size {
      every i in 0..j {
        new_name(fields[i], new_names) != new_name(fields[j], new_names)
      }
    }
}

// Whether two fields each had the other's name before the latest renaming, and would have it again.
spec fn swaps_again(kept: Schema, new_names: Map<Text, Text>) -> Bool {
  latest = kept.renamed.last() else return false
  any j, second in kept.fields {
    any i, first in kept.fields {
      i < j
        and (renamings.old_name(latest.renames, i) else first.name) == second.name
        and (renamings.old_name(latest.renames, j) else second.name) == first.name
        and new_name(first, new_names) == second.name
        and new_name(second, new_names) == first.name
    }
  }
}

spec fn new_name(field: Field, new_names: Map<Text, Text>) -> Text {
  new_names.get(field.name) else field.name
}

// The kept columns as they are, and then the new ones in declared order.
pub fn schema_for(kept: Schema, declared: Declarations) -> Schema fails InputError {
  proved require kept.fields.size > 0
  proved require have_distinct_names(kept.fields), have_distinct_names(declared.fields)
  claim succeeds == can_keep(kept, declared)
  claim if succeeds { result.keeps(kept) and have_distinct_names(result.fields) }
  claim if succeeds {
    result.fields == kept.fields + declared.fields.filter(field => is_new(kept, field))
  }

  claim if succeeds {
    every at, field in declared.fields {
      any column in 0..result.fields.size {
        result.fields[column] == field
          and is_default_for(kept, field, declared.fixed[at], result.defaults[column])
      }
    }
  }

  declared_columns = columns_by_name(declared.fields)
  for column, field in kept.fields {
    invariant every earlier in 0..column { is_declared(kept, earlier, declared) }

    at = declared_columns.get(field.name)
      else fail InputError("\"{field.name}\" is in the kept layout, but isn't declared")
    check_unchanged(kept, column, declared.fields[at], declared.fixed[at])
  }

  kept_columns = columns_by_name(kept.fields)
  var fields = copy kept.fields, defaults = copy kept.defaults
  spec var columns = List<Int>()  // Where each declared field has gone.
  for at, field in declared.fields {
    invariant columns.size == at and defaults.size == fields.size >= kept.fields.size
    invariant defaults[..kept.fields.size] == kept.defaults
    invariant fields == kept.fields + declared.fields[..at].filter(other => is_new(kept, other))
    invariant every i, column in columns {
      0 <= column < fields.size
        and fields[column] == declared.fields[i]
        and is_default_for(kept, declared.fields[i], declared.fixed[i], defaults[column])
    }

    spec columns = columns + [kept_columns.get(field.name) else fields.size]
    if kept_columns.has(field.name) { continue }
    defaults.push(new_default(field, declared.fixed[at]))
    fields.push(field)
  }

  if fields.size == kept.fields.size { return kept }
  grew_from: List<Size> = kept.grew_from + [kept.fields.size]
  Schema { fields, defaults, boundary: kept.boundary, grew_from, renamed: kept.renamed }
}

spec fn is_new(kept: Schema, field: Field) -> Bool {
  every other in kept.fields { other.name != field.name }
}

// Whether each kept field is declared as it was, and each new one has a default.
spec fn can_keep(kept: Schema, declared: Declarations) -> Bool {
  (every column in 0..kept.fields.size { is_declared(kept, column, declared) })
    and every at, field in declared.fields {
      not is_new(kept, field) or declared.fixed[at] is not none or field.field_type.may_be_blank()
    }
}

spec fn is_declared(kept: Schema, column: Int, declared: Declarations) -> Bool {
  any at in 0..declared.fields.size {
    declared.fields[at] == kept.fields[column]
      and (declared.fixed[at] is none or declared.fixed[at] == some(kept.defaults[column]))
  }
}

// A fixed default is always the one used, and a new field that has none is blank.
spec fn is_default_for(kept: Schema, field: Field, fixed: List<u8>?, default: [u8]) -> Bool {
  if fixed is some(value) { return default == value }
  not is_new(kept, field) or field.field_type.cell_of(default) == some([])
}

fn columns_by_name(fields: [Field]) -> Map<Text, Size> {
  claim every field in fields { result.has(field.name) }
  claim every name, column in result { column < fields.size and fields[column].name == name }

  var columns = Map<Text, Size>()
  for column, field in fields { columns[field.name] = column }

  columns
}

fn check_unchanged(kept: Schema, column: Size, field: Field, fixed: List<u8>?) {
  kept_type = kept.fields[column].field_type
  if field.field_type != kept_type {
    fail InputError("\"{field.name}\" must keep its type, {kept_type.name()}")
  }

  if fixed is some(value) and value != kept.defaults[column] {
    cell = kept.default_cell(column)
    shown: Text = if cell.is_empty() { "blank" } else { "\"{cell}\"" }
    fail InputError("\"{field.name}\" must keep its default, which is {shown}")
  }
}

// The sample has no say, since every old record is read as having this value.
fn new_default(field: Field, fixed: List<u8>?) -> List<u8> {
  if fixed is some(value) { return value }
  if not field.field_type.may_be_blank() {
    fail InputError("\"{field.name}\" is new and can't be blank, so it needs a fixed default")
  }

  field.field_type.empty_value()
}
