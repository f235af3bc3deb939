// Random fields, layouts and records for the other tests.
import random
import ../declarations { Field }
import ../field_types { FieldType }
import ../layouts { Layout, Schema }
import ../patterns { Pattern }
import ./inputs

const type_names: List<Text> = [
  "u8", "i16?", "u32", "u64?", "bool", "date?", "text(1)", "text(3)", "text(10)", "text(21)",
]

pub fn any_fields(count: Size, edit rng: random.Rng) -> List<Field> {
  List.filled_by(count, column => {
    type_name = type_names[rng.below(type_names.size)]
    Field { name: "f{column}", field_type: FieldType.parse(type_name) else panic("that's a type") }
  })
}

// One of only three cells, so that values often repeat. Some need quotes in a CSV file.
pub fn any_cell(field: Field, edit rng: random.Rng) -> Text {
  choices: List<Text> = match field.field_type {
    :text(1) => ["", "\"", "\n"]
    :text(_) => ["", "\u{feff}", "a,b"]
    :required(:bool) => ["false", "false", "true"]
    :required(_) => ["0", "1", "255"]
    :optional(:date) => ["", "1970-01-01", "2027-01-08"]
    :optional(_) => ["", "0", "256"]
  }

  choices[rng.below(3)]
}

pub fn any_values(fields: [Field], edit rng: random.Rng) -> List<List<u8>> {
  fields.map(field => inputs.value_of(field, any_cell(field, edit rng)))
}

pub fn any_schema(count: Size, edit rng: random.Rng) -> Schema {
  fields = any_fields(count, edit rng)
  defaults = any_values(fields, edit rng)
  Schema { fields, defaults, boundary: 1 << rng.below(5) }
}

pub fn any_order(count: Size, edit rng: random.Rng) -> List<Size> {
  var order: List<Size> = List.filled_by(count, column => column)
  rng.shuffle(edit order)
  order
}

// It may have grown any number of times.
pub fn any_layout(count: Size, edit rng: random.Rng) -> Layout {
  var grew_from = List<Size>()
  if rng.below(3) > 0 {
    for earlier in 1..count {
      if rng.below(3) == 0 { grew_from.push(earlier) }
    }
  }

  order = any_order(count, edit rng).sorted_by(column => grew_from.count(kept => kept <= column))
  Layout.new(Schema { ..any_schema(count, edit rng), grew_from }, order)
}

// Adds some fields to a layout, in any order.
pub fn any_growth(layout: Layout, edit rng: random.Rng) -> Layout {
  kept = layout.schema
  var added = any_schema(1 + rng.below(3), edit rng)
  for at, edit field in added.fields { field.name = "f{kept.fields.size + at}" }
  schema = Schema {
    fields: kept.fields + added.fields,
    defaults: kept.defaults + added.defaults,
    boundary: kept.boundary,
    grew_from: kept.grew_from + [kept.fields.size],
    renamed: kept.renamed,
  }

  order: List<Size> = any_order(added.fields.size, edit rng).map(at => kept.fields.size + at)
  Layout.new(schema, layout.order + order)
}

// Changes at least one name. They come from so few that they're often exchanged or given back.
pub fn any_new_names(fields: [Field], edit rng: random.Rng) -> List<Text> {
  loop {
    var names: List<Text> = List.filled_by(fields.size, column => "f{column}") + ["spare"]
    for _ in 0..rng.below(3) { names.swap(rng.below(names.size), rng.below(names.size)) }
    names.truncate(fields.size)
    if names != fields.map(field => field.name) { return names }
  }
}

// Grows a layout or renames it.
pub fn any_step(layout: Layout, edit rng: random.Rng) -> Layout {
  if rng.below(2) == 0 { return any_growth(layout, edit rng) }
  layout.with_names(any_new_names(layout.schema.fields, edit rng))
}

pub fn any_patterns(field_count: Size, count: Size, edit rng: random.Rng) -> List<Pattern> {
  columns: List<Size> = List.filled_by(field_count, column => column)
  List.filled_by(count, _ => {
    Pattern { filled: columns.filter(_ => rng.below(3) == 0), count: 1 + rng.below(1000) }
  })
}

pub fn any_rows(fields: [Field], count: Size, edit rng: random.Rng) -> List<List<Text>> {
  List.filled_by(count, _ => fields.map(field => any_cell(field, edit rng)))
}
