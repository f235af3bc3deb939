// Shortens and reads single records.
//
// A record's *values* are the bytes of each field without padding, listed by column. A field is
// *filled* if its value isn't its default.
part of layouts

// ## Where a record ends

// Lists the columns of a record's filled fields.
pub fn Schema.filled_columns(self, values: [[u8]]) -> List<Size> {
  require values.size == @fields.size
  claim every column in result { column < values.size and values[column] != @defaults[column] }
  claim every column in 0..values.size { values[column] == @defaults[column] or result.has(column) }
  claim result == @filled_columns_spec(values)

  var filled = List<Size>()
  for column, value in values {
    if value != @defaults[column] { filled.push(column) }
  }

  filled
}

// The same columns, for claims that add up many records.
pub spec fn Schema.filled_columns_spec(self, values: [[u8]]) -> List<Size> {
  value = values.last() else return []
  column = values.size - 1
  earlier = @filled_columns_spec(values[..column])
  if column < @defaults.size and value != @defaults[column] { earlier + [column] } else { earlier }
}

// The size of a record that has these fields filled.
pub fn Layout.trimmed_size(self, filled: [Size]) -> Size {
  require every column in filled { column < @slots.size }

  // It's a boundary, every filled field fits before it, and they wouldn't before the previous one.
  claim result % @schema.boundary == 0
  claim every column in filled { @slots[column].end <= result }
  claim result == 0 or any column in filled { @slots[column].end > result - @schema.boundary }
  claim result == @trimmed_size_spec(filled)

  var end: Size = 0
  for at, column in filled {
    invariant end == @last_end(filled[..at])

    end = max(end, @slots[column].end)
  }

  end.round_up(@schema.boundary)
}

// The same size, for claims that add up many of them.
pub spec fn Layout.trimmed_size_spec(self, filled: [Size]) -> Int {
  (@last_end(filled) + @schema.boundary - 1) / @schema.boundary * @schema.boundary
}

spec fn Layout.last_end(self, filled: [Size]) -> Int {
  claim result >= 0
    and every column in filled { column >= @slots.size or @slots[column].end <= result }
  claim result == 0 or any slot in @slots { slot.end == result }

  column = filled.last() else return 0
  max(@last_end(filled[..filled.size - 1]), @slots.get(column)?.end else 0)
}

// The size of a record that leaves nothing off.
pub fn Layout.full_size(self) -> Size {
  claim result == @trimmed_size_spec(@order)

  @trimmed_size(@order)
}

// The bytes that these records take in all, with each one shortened by itself.
pub spec fn Layout.trimmed_total(self, records: [List<List<u8>>]) -> Int {
  records.sum(values => @trimmed_size_spec(@schema.filled_columns_spec(values)))
}

// ## Writing

// Appends a record to `out` without its tail of defaults, and returns its size.
pub fn Layout.shorten(self, values: [[u8]], edit out: List<u8>) -> Size {
  require values.size == @slots.size
  claim out.size == old out.size + result and out[..old out.size] == old out

  // The record reads back with all its values.
  claim every column, field in @schema.fields {
    if field.field_type.cell_of(values[column]) is not none {
      @value(out[old out.size..], column) == values[column]
    }
  } by {
    field_types.padding_comes_off(field.field_type, values[column])
  }

  // It ends at the first boundary after its last filled field.
  claim result % @schema.boundary == 0
  claim every column in 0..values.size {
    values[column] == @schema.defaults[column] or @slots[column].end <= result
  }

  claim result == 0 or any column in 0..values.size {
    values[column] != @schema.defaults[column] and @slots[column].end > result - @schema.boundary
  }

  // Plans are compared by this size.
  claim result == @trimmed_size_spec(@schema.filled_columns_spec(values))
  claim out[old out.size..] == @record_of(values)

  size = @trimmed_size(@schema.filled_columns(values))
  start = out.size
  out.grow_by(size, 0)
  @write(values, edit out[start..])
  size
}

// The bytes that `shorten` appends. Those that belong to no whole field are zeros.
pub spec fn Layout.record_of(self, values: [[u8]]) -> List<u8> {
  opaque

  claim result.size == @trimmed_size_spec(@schema.filled_columns_spec(values))

  @write_spec(repeated_byte(0, @trimmed_size_spec(@schema.filled_columns_spec(values))), values)
}

// Writes each field that the record has room for. Any other bytes are left as they are.
fn Layout.write(self, values: [[u8]], edit record: [u8]) {
  require values.size == @slots.size
  claim every column in 0..values.size { slot_has_value(record, @slots[column], values[column]) }
  claim record == @write_spec(old record, values)

  for column, slot in @slots {
    if slot.end <= record.size {
      field_types.write_padded(values[column], edit record[slot.offset..slot.end])
    }
  }
}

spec fn Layout.write_spec(self, record: [u8], values: [[u8]]) -> List<u8> {
  claim result.size == record.size

  value = values.last() else return record
  earlier = @write_spec(record, values[..values.size - 1])
  slot = @slots.get(values.size - 1) else return earlier
  if slot.end > record.size or slot.offset + value.size > slot.end { return earlier }
  earlier[..slot.offset] + field_types.padded(value, slot.end - slot.offset) + earlier[slot.end..]
}

// Whether the slot has this value and its padding, unless the record ends before the slot does.
spec fn slot_has_value(record: [u8], slot: Slot, value: [u8]) -> Bool {
  slot.end > record.size
    or record[slot.offset..slot.end] == field_types.padded(value, slot.end - slot.offset)
}

// ## Reading

// Reads one field of a shortened record. One that isn't wholly in the record has its default.
pub fn Layout.value(self, record: [u8], column: Size) -> [u8] {
  require column < @slots.size
  claim never panics
  claim result == @value_spec(record, column)

  slot = @slots[column]
  if slot.end > record.size { return @schema.defaults[column] }
  @schema.fields[column].field_type.without_padding(record[slot.offset..slot.end])
}

// The same value, for claims about many records.
pub spec fn Layout.value_spec(self, record: [u8], column: Int) -> List<u8> {
  slot = @slots.get(column) else return []
  if slot.end > record.size { return @schema.defaults[column] }
  @schema.fields[column].field_type.without_padding_spec(record[slot.offset..slot.end])
}

pub spec fn Layout.values_in(self, record: [u8]) -> List<List<u8>> {
  claim result.size == @slots.size
  claim every column in 0..result.size { result[column] == @value_spec(record, column) }

  range_list(0, @slots.size).map(column => @value_spec(record, column))
}
