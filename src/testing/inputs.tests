// Turns what a test has written or generated into the program's inputs.
import codec
import csv
import ../declarations { Field }
import ../layouts { Schema }

// Each field's default is a blank, or zero if it can't be blank.
pub fn schema_of(declared: Str, grew_from: List<Size> = []) -> Schema {
  fields = declarations.parse(declared).fields catch _ { panic("they're valid") }
  defaults = fields.map(field => field.field_type.empty_value())
  Schema { fields, defaults, boundary: 1, grew_from }
}

// A small schema that has grown once, for the tests that add to it or rename its fields.
pub fn kept_schema() -> Schema {
  fields = declarations.parse("id: u8\nteam: text(8)\nward: u8?").fields
  Schema { fields, defaults: [[1], ['N'], [255]], boundary: 2, grew_from: [2] }
}

pub fn value_of(field: Field, cell: Str) -> List<u8> {
  var value = List<u8>()
  if not field.field_type.encode(cell, edit value) { panic("{cell} doesn't suit {field.name}") }
  value
}

pub fn declaration(field: Field) -> Text { "{field.name}: {field.field_type.name()}" }

pub fn declarations_file(fields: [Field]) -> Text {
  fields.map(field => "{declaration(field)}\n").join("")
}

pub fn csv_file(fields: [Field], rows: [List<Text>]) -> Text {
  var text = ""
  csv.add_exact_row(edit text, fields.map(field => field.name), ',', line_ending: :lf)
  for row in rows { csv.add_exact_row(edit text, row, ',', line_ending: :lf) }
  text
}

pub fn hex_bytes(hex: Str) -> List<u8> { codec.from_hex(hex) else panic("that's hex") }
