// A layout is a schema with its fields in an order. This page gives each field its fixed offset.
part layouts/schemas, layouts/ancestry, layouts/records, promises/layouts, proofs/layouts

import ./declarations { Field }
import ./field_types
import ./renamings { Renaming }

// A field's bytes in a record, from `offset` up to `end`.
pub data Slot { offset: Size, end: Size }

// `order` lists the columns from the first field to the last, and `slots` is listed by column.
pub type Layout {
  pub readonly schema: Schema,
  pub readonly order: List<Size>,
  pub readonly slots: List<Slot>,
}
  claim @slots.size == @schema.fields.size
  claim every column, slot in @slots { is_slot_for(slot, @schema.fields[column]) }
  claim every a in 0..@slots.size {
    every b in 0..@slots.size { a == b or are_apart(@slots[a], @slots[b]) }
  }

  // No layout is padded more than it has to be, so the original order is a fair one to beat.
  claim @order.size == @slots.size and every column in @order { column < @slots.size }
  claim is_packed(@schema, @order, @slots, @order.size)
  claim is_order(@order, @slots.size) and has_older_fields_first(@order, @schema.grew_from)
  claim every slot in @slots { slot.end <= @schema.most_bytes_spec() }

spec fn is_slot_for(slot: Slot, field: Field) -> Bool {
  slot.end == slot.offset + field.field_type.size()
    and slot.offset % field.field_type.alignment() == 0
}

spec fn are_apart(a: Slot, b: Slot) -> Bool { a.end <= b.offset or b.end <= a.offset }

// The order is checked on every call, since it may come from the search or from a file.
pub fn Layout.new(take schema: Schema, take order: List<Size>) -> Layout {
  require is_order(order, schema.fields.size), has_older_fields_first(order, schema.grew_from)
  claim result.schema == old schema and result.order == old order

  place(schema, order)
}

// Puts each field at the first aligned offset after the one before it, or after the next boundary
// if the layout grew there.
fn place(take schema: Schema, take order: List<Size>) -> Layout {
  proved require is_order(order, schema.fields.size)
  proved require has_older_fields_first(order, schema.grew_from)
  claim result.schema == old schema and result.order == old order

  var slots = List.filled(order.size, Slot { offset: 0, end: 0 }), end: Size = 0
  spec all_rooms = schema.fields.map(field => room_for(field))
  spec var rooms = all_rooms  // A placed field's is 0.
  for at, column in order {
    invariant end == end_before(order, slots, at)
    invariant every i in 0..at { is_slot_for(slots[order[i]], schema.fields[order[i]]) }
    invariant every i in 0..at { slots[order[i]].end <= end }
    invariant every j in 0..at {
      every i in 0..j { slots[order[i]].end <= slots[order[j]].offset }
    }

    invariant is_packed(schema, order, slots, at)
    invariant rooms.size == order.size
    invariant end + rooms.sum() <= schema.most_before(at) + all_rooms[at..].sum()
    invariant every room in rooms { room >= 0 }
    invariant every i in 0..at { rooms[order[i]] == 0 }
    invariant every other in 0..order.size {
      rooms[other] == all_rooms[other] or any i in 0..at { order[i] == other }
    }

    invariant every i in at..order.size { rooms[order[i]] == room_for(schema.fields[order[i]]) }

    if schema.grew_from.has(at) {
      // Just the older fields have been placed.
      prove every i in 0..at { order[i] < at }
      prove every added in at..order.size { rooms[added] == all_rooms[added] }
      prove rooms[at..] == all_rooms[at..]
      prove rooms.sum() == rooms[..at].sum() + rooms[at..].sum()
      prove every older in 0..at { rooms[older] == 0 } by { prove order.has(older) }
      prove rooms[..at].sum() == 0
      proof rounding_keeps_order(end, schema.most_before(at), schema.boundary)
      end = end.round_up(schema.boundary)
    }

    prove end + rooms.sum()
      <= schema.start_after(schema.most_before(at), at) + all_rooms[at..].sum()
    prove all_rooms[at..].sum() == all_rooms[at] + all_rooms[at + 1..].sum()
    field_type = schema.fields[column].field_type
    offset = end.round_up(field_type.alignment())
    end = offset + field_type.size()
    slots[column] = Slot { offset, end }
    spec rooms = rooms.with_item_at(column, 0)
  }

  Layout { schema, order, slots }
}

// Whether the first `count` fields follow each other, with no more padding than they need.
spec fn is_packed(schema: Schema, order: [Size], slots: [Slot], count: Int) -> Bool {
  every at in 0..count {
    0
      <= slots[order[at]].offset - schema.start_after(end_before(order, slots, at), at)
      < schema.fields[order[at]].field_type.alignment()
  }
}

spec fn end_before(order: [Size], slots: [Slot], at: Int) -> Int {
  if at == 0 { 0 } else { slots[order[at - 1]].end }
}

// Whether `order` has each of `count` columns once.
pub fn is_order(order: [Size], count: Size) -> Bool {
  order.size == count
    and (every at in 0..count { order[at] < count and not order[..at].has(order[at]) })
    and every column in 0..count { order.has(column) }
}

// Whether the fields of each earlier layout come before all that were added to it.
pub fn has_older_fields_first(order: [Size], grew_from: [Size]) -> Bool {
  every step in 0..grew_from.size {
    every at in 0..order.size { (order[at] < grew_from[step]) == (at < grew_from[step]) }
  }
}
