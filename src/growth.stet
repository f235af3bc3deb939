// Matches declarations with the fields of a layout that's kept, and finds the fields that they add.
import ./declarations { Declarations, Field, InputError, columns_by_name, have_distinct_names }
import ./layouts { Schema }

// The kept columns as they are, and then the new ones in declared order.
pub fn schema_for(kept: Schema, declared: Declarations) -> Schema fails InputError {
  proved require kept.fields.size > 0
  proved require have_distinct_names(kept.fields), have_distinct_names(declared.fields)
  claim succeeds == can_keep(kept, declared)
  claim if succeeds { result.keeps(kept) and have_distinct_names(result.fields) }
  claim if succeeds {
    result.fields == kept.fields + declared.fields.filter(field => is_new(kept, field))
  }

  claim if succeeds {
    every at, field in declared.fields {
      any column in 0..result.fields.size {
        result.fields[column] == field
          and is_default_for(kept, field, declared.fixed[at], result.defaults[column])
      }
    }
  }

  declared_columns = columns_by_name(declared.fields)
  for column, field in kept.fields {
    invariant every earlier in 0..column { is_declared(kept, earlier, declared) }

    at = declared_columns.get(field.name)
      else fail InputError("\"{field.name}\" is in the kept layout, but isn't declared")
    check_unchanged(kept, column, declared.fields[at], declared.fixed[at])
  }

  kept_columns = columns_by_name(kept.fields)
  var fields = copy kept.fields, defaults = copy kept.defaults
  spec var columns = List<Int>()  // Where each declared field has gone.
  for at, field in declared.fields {
    invariant columns.size == at and defaults.size == fields.size >= kept.fields.size
    invariant defaults[..kept.fields.size] == kept.defaults
    invariant fields == kept.fields + declared.fields[..at].filter(other => is_new(kept, other))
    invariant every i, column in columns {
      0 <= column < fields.size
        and fields[column] == declared.fields[i]
        and is_default_for(kept, declared.fields[i], declared.fixed[i], defaults[column])
    }

    spec columns = columns + [kept_columns.get(field.name) else fields.size]
    if kept_columns.has(field.name) { continue }
    defaults.push(new_default(field, declared.fixed[at]))
    fields.push(field)
  }

  if fields.size == kept.fields.size { return kept }
  grew_from: List<Size> = kept.grew_from + [kept.fields.size]
  Schema { fields, defaults, boundary: kept.boundary, grew_from, renamed: kept.renamed }
}

spec fn is_new(kept: Schema, field: Field) -> Bool {
  every other in kept.fields { other.name != field.name }
}

// Whether each kept field is declared as it was, and each new one has a default.
spec fn can_keep(kept: Schema, declared: Declarations) -> Bool {
  (every column in 0..kept.fields.size { is_declared(kept, column, declared) })
    and every at, field in declared.fields {
      not is_new(kept, field) or declared.fixed[at] is not none or field.field_type.may_be_blank()
    }
}

spec fn is_declared(kept: Schema, column: Int, declared: Declarations) -> Bool {
  any at in 0..declared.fields.size {
    declared.fields[at] == kept.fields[column]
      and (declared.fixed[at] is none or declared.fixed[at] == some(kept.defaults[column]))
  }
}

// A fixed default is always the one used, and a new field that has none is blank.
spec fn is_default_for(kept: Schema, field: Field, fixed: List<u8>?, default: [u8]) -> Bool {
  if fixed is some(value) { return default == value }
  not is_new(kept, field) or field.field_type.cell_of(default) == some([])
}

fn check_unchanged(kept: Schema, column: Size, field: Field, fixed: List<u8>?) {
  kept_type = kept.fields[column].field_type
  if field.field_type != kept_type {
    fail InputError("\"{field.name}\" must keep its type, {kept_type.name()}")
  }

  if fixed is some(value) and value != kept.defaults[column] {
    cell = kept.default_cell(column)
    shown: Text = if cell.is_empty() { "blank" } else { "\"{cell}\"" }
    fail InputError("\"{field.name}\" must keep its default, which is {shown}")
  }
}

// The sample has no say, since every old record is read as having this value.
fn new_default(field: Field, fixed: List<u8>?) -> List<u8> {
  if fixed is some(value) { return value }
  if not field.field_type.may_be_blank() {
    fail InputError("\"{field.name}\" is new and can't be blank, so it needs a fixed default")
  }

  field.field_type.empty_value()
}
