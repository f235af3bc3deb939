// What README.md promises about cells, and then the table of types that they're stored by. None of
// this is built into the program.
part of field_types

// A cell has only one set of bytes. So a field counts as its default just when its cell is the
// same.
pub proof fn one_value_for_each_cell(field_type: FieldType, a: [u8], b: [u8]) {
  require field_type.cell_of(a) is not none, field_type.cell_of(a) == field_type.cell_of(b)
  claim a == b

  little_endian_same(a, b)
}

// Every value in a sample stands for a cell. So none is much larger than it was in the CSV, however
// wide its field is.
pub proof fn a_value_is_as_small_as_its_cell(field_type: FieldType, value: [u8]) {
  claim if field_type.cell_of(value) is some(cell) { value.size <= max(cell.size, 8) }
}

// ## The table of types

// The cell that these bytes stand for, or none if no cell is stored that way. This is README.md's
// table of types, and `encode` and `decode` are each proved to follow it.
pub spec fn FieldType.cell_of(self, value: [u8]) -> List<u8>? {
  opaque

  claim result is none or value.size <= @size()

  if value.size > @size() or (value.size < @size() and self is not :text(_)) { return none }
  match self {
    :text(_) => if is_utf8(value) and not value.has(0) { value } else { none }
    :required(scalar) => scalar.spelling(scalar.number_in(value))
    :optional(scalar) => {
      number = scalar.number_in(value)
      if number == scalar.blank() { [] } else { scalar.spelling(number) }
    }
  }
}

spec fn Scalar.number_in(self, value: [u8]) -> Int {
  bits = little_endian(value)
  if @is_signed() and 2 * bits >= pow256(@size()) { bits - pow256(@size()) } else { bits }
}

spec fn Scalar.spelling(self, number: Int) -> List<u8>? {
  match self {
    :unsigned(_) | :signed(_) => signed_decimal(number)
    :bool => if number == 0 { "false".bytes } else if number == 1 { "true".bytes } else { none }
    :date => {
      date = time.date_of_epoch_day(number)
      if time.epoch_day(date) == number { time.date_text(date) } else { none }
    }
  }
}
