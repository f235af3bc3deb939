// The lemmas about layouts that other proofs use.
part of layouts

// No record is longer than a full one, or than the longest that any order could make.
pub proof fn size_is_bounded(layout: Layout, filled: [Size]) {
  spec boundary = layout.schema.boundary
  claim 0 <= layout.exact_size(filled) <= layout.exact_size(layout.order)
  claim layout.exact_size(filled) % boundary == 0
  claim layout.exact_size(filled) / boundary
    <= (layout.schema.most_bytes() + boundary - 1) / boundary

  prove layout.last_end(filled) <= layout.last_end(layout.order)
}

pub proof fn record_reads_back(layout: Layout, values: [List<u8>]) {
  require values.size == layout.slots.size
  require every column, field in layout.schema.fields {
    field.field_type.cell_of(values[column]) is not none
  }

  claim layout.values_in(layout.record_of(values)) == values

  spec blank = repeated_byte(0, layout.exact_size(layout.schema.filled_in(values)))
  prove every column in 0..values.size {
    layout.value_in(layout.record_of(values), column) == values[column]
  } by {
    filled_is_listed(layout.schema, values, column)
    written_holds(layout, blank, values, column)
    field_types.padding_comes_off(layout.schema.fields[column].field_type, values[column])
  }
}

proof fn filled_is_listed(schema: Schema, values: [List<u8>], column: Int) {
  require 0 <= column < values.size <= schema.defaults.size
  claim values[column] == schema.defaults[column] or schema.filled_in(values).has(column)
}

proof fn written_holds(layout: Layout, record: [u8], values: [List<u8>], column: Int) {
  require 0 <= column < values.size <= layout.slots.size
  require values[column].size <= layout.schema.fields[column].field_type.size()
  claim holds(layout.written(record, values), layout.slots[column], values[column])

  if column < values.size - 1 {
    written_holds(layout, record, values[..values.size - 1], column)
  }
}
