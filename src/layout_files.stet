// Writes a layout as JSON, for people and other programs, and reads it back.
import json { Json }
import ./declarations { Field, InputError }
import ./field_types { FieldType }
import ./layouts { Boundary, Layout, Schema }
import ./renamings { Renaming }

// The fields are listed by offset. `grew_from` is left out unless the layout has grown, and
// `renamed` unless it has been renamed.
data SavedLayout {
  boundary: Boundary,
  grew_from: List<Size>?,
  renamed: List<Renaming>?,
  fields: List<SavedField>,
}

data SavedField { name: Text, type_name: Text, column: Size, offset: Size, size: Size, cell: Text }

SavedLayout is Json { is_saved = true }

SavedField is Json {
  type_name as "type"
  cell as "default"
}

pub fn encode(layout: Layout) -> Text { "{json.pretty(json.encode(to_saved(layout)))}\n" }

// Accepts only what `encode` could have written, apart from how the JSON is spelled.
pub fn decode(text: Str) -> Layout fails InputError {
  claim if succeeds {
    result.slots.size > 0 and declarations.have_distinct_names(result.schema.fields)
  }

  saved = json.decode_strict<SavedLayout>(text) catch e { fail InputError("{e}") }
  if saved.fields.is_empty() { fail InputError("there are no fields") }
  order: List<Size> = saved.fields.map(field => field.column)
  if not layouts.is_order(order, order.size) { fail InputError("a column is missing or repeated") }
  grew_from = saved.grew_from else []
  if not layouts.is_growth_history(grew_from, order.size)
      or not layouts.has_older_fields_first(order, grew_from)
      or saved.grew_from == [] {
    fail InputError("\"grew_from\" doesn't match the fields")
  }

  var fields = List<Field>(), defaults = List<List<u8>>(), names = Set<Text>()
  for field in saved.fields.sorted_by(field => field.column) {
    invariant declarations.have_distinct_names(fields)
      and every earlier in fields { names.has(earlier.name) }

    if names.has(field.name) { fail InputError("\"{field.name}\" is listed twice") }
    names.add(field.name)
    field_type =
      FieldType.parse(field.type_name) else fail InputError("\"{field.name}\" has an unknown type")
    var value = List<u8>()
    if not field_type.encode(field.cell, edit value) {
      fail InputError("the default of \"{field.name}\" must be {field_type.expectation()}")
    }

    fields.push(Field { name: field.name, field_type })
    defaults.push(value)
  }

  renamed = saved.renamed else []
  if not renamings.are_consistent_with_growth(renamed, grew_from, fields.size)
      or not renamings.are_consistent_with_names(renamed, fields)
      or saved.renamed == [] {
    fail InputError("\"renamed\" doesn't match the fields")
  }

  schema = Schema { fields, defaults, boundary: saved.boundary, grew_from, renamed }
  layout = Layout.new(schema, order)
  if to_saved(layout) != saved {
    fail InputError("the offsets and sizes don't follow from the types")
  }

  layout
}

fn to_saved(layout: Layout) -> SavedLayout {
  fields = layout.order.map(column => {
    field = layout.schema.fields[column]
    SavedField {
      name: field.name,
      type_name: field.field_type.name(),
      column,
      offset: layout.slots[column].offset,
      size: field.field_type.size(),
      cell: layout.schema.default_cell(column),
    }
  })

  grew_from = layout.schema.grew_from
  renamed = layout.schema.renamed
  SavedLayout {
    boundary: layout.schema.boundary,
    grew_from: if grew_from.is_empty() { none } else { grew_from },
    renamed: if renamed.is_empty() { none } else { renamed },
    fields,
  }
}
