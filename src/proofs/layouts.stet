// The lemmas about layouts that other proofs use.
part of layouts

// No record is longer than a full one, or than the longest that any order could make.
pub proof fn size_is_bounded(layout: Layout, filled: [Size]) {
  spec boundary = layout.schema.boundary
  claim 0 <= layout.trimmed_size_spec(filled) <= layout.trimmed_size_spec(layout.order)
  claim layout.trimmed_size_spec(filled) % boundary == 0
  claim layout.trimmed_size_spec(filled) / boundary
    <= (layout.schema.most_bytes_spec() + boundary - 1) / boundary

  prove layout.last_end(filled) <= layout.last_end(layout.order)
}

proof fn filled_is_listed(schema: Schema, values: [List<u8>], column: Int) {
  require 0 <= column < values.size <= schema.defaults.size
  claim values[column] == schema.defaults[column] or schema.filled_columns_spec(values).has(column)
}

proof fn value_is_written(layout: Layout, record: [u8], values: [List<u8>], column: Int) {
  require 0 <= column < values.size <= layout.slots.size
  require values[column].size <= layout.schema.fields[column].field_type.size()
  claim slot_has_value(layout.write_spec(record, values), layout.slots[column], values[column])

  if column < values.size - 1 {
    value_is_written(layout, record, values[..values.size - 1], column)
  }
}

// Whether two layouts have the same field at each of their first `count` positions, and grew at the
// same ones.
spec fn begin_alike(a: Layout, b: Layout, count: Int) -> Bool {
  0 <= count <= min(a.slots.size, b.slots.size)
    and a.schema.boundary == b.schema.boundary
    and every at in 0..count {
      a.order[at] == b.order[at]
        and a.schema.fields[a.order[at]].field_type == b.schema.fields[a.order[at]].field_type
        and a.schema.grew_at(at) == b.schema.grew_at(at)
    }
}

proof fn slots_agree(a: Layout, b: Layout, count: Int) {
  require begin_alike(a, b, count)
  claim every at in 0..count { a.slots[a.order[at]] == b.slots[a.order[at]] }

  if count > 0 { slots_agree(a, b, count - 1) }
}

proof fn ends_rise(layout: Layout, at: Int) {
  require 0 <= at <= layout.order.size
  claim layout.last_end(layout.order[..at]) == end_before(layout.order, layout.slots, at)

  if at > 0 { ends_rise(layout, at - 1) }
}

proof fn added_field_is_past_the_end(layout: Layout, earlier: Layout, at: Int) {
  require layout.descends_from(earlier), earlier.slots.size <= at < layout.slots.size
  require layout.slots[..earlier.slots.size] == earlier.slots
  claim layout.slots[layout.order[at]].offset >= earlier.trimmed_size_spec(earlier.order)

  ends_rise(earlier, earlier.order.size)
  if at > earlier.slots.size { added_field_is_past_the_end(layout, earlier, at - 1) }
}

pub proof fn offsets_follow_from_the_order(a: Layout, b: Layout) {
  claim if a.schema == b.schema and a.order == b.order { a == b }

  if a.schema == b.schema and a.order == b.order {
    slots_agree(a, b, a.slots.size)
    prove every column in 0..a.slots.size { a.slots[column] == b.slots[column] }
  }
}

// A layout has only one ancestor with each number of steps behind it.
pub proof fn only_ancestor_at_its_step(layout: Layout, earlier: Layout) {
  require layout.descends_from(earlier)
  claim every other: Layout {
    if layout.descends_from(other) and other.schema.step_count() == earlier.schema.step_count() {
      identical(other, earlier)
    }
  } by {
    if layout.descends_from(other) and other.schema.step_count() == earlier.schema.step_count() {
      ancestors_are_the_same(layout, other, earlier)
    }
  }
}

proof fn ancestors_are_the_same(layout: Layout, a: Layout, b: Layout) {
  require layout.descends_from(a), layout.descends_from(b)
  require a.schema.step_count() == b.schema.step_count()
  claim a == b

  kept_fields_stay(layout, a)
  kept_fields_stay(layout, b)
}

proof fn old_names_agree(later: Schema, earlier: Schema, step: Int, column: Int) {
  spec count = earlier.renamed.size

  require 0 <= step <= count <= later.renamed.size, later.renamed[..count] == earlier.renamed
  require later.name_before(count, column) == earlier.name_before(count, column)
  decreases count - step

  claim later.name_before(step, column) == earlier.name_before(step, column)

  if step < count { old_names_agree(later, earlier, step + 1, column) }
}

pub proof fn sizes_ignore_names(a: Layout, b: Layout, records: [List<List<u8>>]) {
  require a.differs_only_in_names(b)
  claim a.trimmed_total(records) == b.trimmed_total(records)
  claim a.schema.most_bytes_spec() == b.schema.most_bytes_spec()

  room_ignores_names(a, b, a.slots.size)
}

proof fn room_ignores_names(a: Layout, b: Layout, count: Int) {
  require a.differs_only_in_names(b), 0 <= count <= a.slots.size
  claim a.schema.most_before(count) == b.schema.most_before(count)

  if count > 0 { room_ignores_names(a, b, count - 1) }
}

proof fn older_order(order: [Size], grew_from: [Size], step: Size) {
  require step < grew_from.size, is_growth_history(grew_from, order.size)
  require is_order(order, order.size), has_older_fields_first(order, grew_from)

  spec count = grew_from[step]
  claim is_order(order[..count], count)
  claim has_older_fields_first(order[..count], grew_from[..step])
}

proof fn rounding_keeps_order(low: Int, high: Int, boundary: Boundary) {
  require 0 <= low <= high
  claim (low + boundary - 1) / boundary * boundary <= (high + boundary - 1) / boundary * boundary
}
