// What README.md promises about single records and grown layouts. Those about offsets are claims on
// Layout itself, and where a record ends is one on `Layout.shorten`. None of this is built into the
// program.
part of layouts

// A shortened record has all its values.
pub proof fn record_reads_back(layout: Layout, values: [List<u8>]) {
  require values.size == layout.slots.size
  require every column, field in layout.schema.fields {
    field.field_type.cell_of(values[column]) is not none
  }

  claim layout.values_in(layout.record_of(values)) == values

  spec blank = repeated_byte(0, layout.trimmed_size_spec(layout.schema.filled_columns_spec(values)))
  prove every column in 0..values.size {
    layout.value_spec(layout.record_of(values), column) == values[column]
  } by {
    filled_is_listed(layout.schema, values, column)
    value_is_written(layout, blank, values, column)
    field_types.padding_comes_off(layout.schema.fields[column].field_type, values[column])
  }
}

// The rule for reading a field by its offset works on an earlier layout's record too, and gives the
// defaults of the fields that were added since.
pub proof fn old_record_reads_back(layout: Layout, earlier: Layout, values: [List<u8>]) {
  require layout.descends_from(earlier), values.size == earlier.slots.size
  require every column, field in earlier.schema.fields {
    field.field_type.cell_of(values[column]) is not none
  }

  claim layout.values_in(earlier.record_of(values))
    == values + layout.schema.defaults[values.size..]

  record_reads_back(earlier, values)
  size_is_bounded(earlier, earlier.schema.filled_columns_spec(values))
  kept_fields_stay(layout, earlier)
}

// Kept fields stay where they are, and added ones are past the end of every earlier record.
pub proof fn kept_fields_stay(layout: Layout, earlier: Layout) {
  require layout.descends_from(earlier)
  claim layout.slots[..earlier.slots.size] == earlier.slots
  claim every column in earlier.slots.size..layout.slots.size {
    layout.slots[column].offset >= earlier.trimmed_size_spec(earlier.order)
  }

  spec count = earlier.slots.size
  slots_agree(layout, earlier, count)
  prove every column in 0..count { layout.slots[column] == earlier.slots[column] }
  prove every at in count..layout.slots.size {
    layout.slots[layout.order[at]].offset >= earlier.trimmed_size_spec(earlier.order)
  } by {
    added_field_is_past_the_end(layout, earlier, at)
  }
}

// All that holds after one step holds after any number.
pub proof fn steps_add_up(last: Layout, middle: Layout, first: Layout) {
  require last.descends_from(middle), middle.descends_from(first)
  claim last.descends_from(first)

  spec renames = first.schema.renamed.size
  prove every column in 0..first.slots.size {
    last.schema.name_before(renames, column) == middle.schema.name_before(renames, column)
  } by {
    old_names_agree(last.schema, middle.schema, renames, column)
  }
}
