// Gives each field a fixed offset.
//
// A layout *grows* by adding columns. Their fields start at a boundary after all the earlier ones,
// which is where the longest earlier record ends. A layout is *renamed* by changing some fields'
// names and nothing else.
part layouts/records, promises/layouts, proofs/layouts

import ./declarations { Field }
import ./field_types
import ./renamings { Renaming }

// Records may end only at multiples of this.
pub type Boundary = Int
  where 1 <= it <= 1 << 32 and it.is_power_of_two(), "must be a power of two from 1 to 4294967296"

// All that a layout says apart from the order, so the layouts that are compared share one.
pub data Schema {
  fields: List<Field>,
  defaults: List<List<u8>>,
  boundary: Boundary,
  grew_from: List<Size> = [],    // The number of fields in each earlier layout, oldest first.
  renamed: List<Renaming> = [],  // Oldest first.
}
  where defaults.size == fields.size
    and (every column in 0..fields.size { fields[column].field_type.fits(defaults[column]) })
    and is_growth_history(grew_from, fields.size)
    and renamings.are_consistent_with_growth(renamed, grew_from, fields.size)

// Whether each earlier layout had some fields, and fewer than any later one.
pub fn is_growth_history(grew_from: [Size], field_count: Size) -> Bool {
  every step in 0..grew_from.size {
    0 < grew_from[step] < field_count and every i in 0..step { grew_from[i] < grew_from[step] }
  }
}

// The smallest boundary at which records that follow each other keep their fields aligned.
pub fn natural_boundary(fields: [Field]) -> Boundary {
  claim every field in fields { result % field.field_type.alignment() == 0 }
  claim result == 1 or any field in fields { result == field.field_type.alignment() }

  fields.map(field => field.field_type.alignment()).max() else 1
}

pub fn Schema.declared_order(self) -> List<Size> { List.filled_by(@fields.size, column => column) }

// Whether this is `kept`, or `kept` after one step of growth.
pub spec fn Schema.keeps(self, kept: Schema) -> Bool {
  count = kept.fields.size
  self == kept
    or (@fields.size > count
      and @fields[..count] == kept.fields
      and @defaults[..count] == kept.defaults
      and @boundary == kept.boundary
      and @grew_from == kept.grew_from + [count]
      and @renamed == kept.renamed)
}

// Where the field at this position in an order may start, if the one before it ends at `end`.
spec fn Schema.start_after(self, end: Int, at: Int) -> Int {
  if @grew_at(at) { (end + @boundary - 1) / @boundary * @boundary } else { end }
}

spec fn Schema.grew_at(self, at: Int) -> Bool {
  any count in @grew_from { count == at }
}

// Where the last field would end if the order had the most padding that any could.
pub fn Schema.longest(self) -> Size {
  claim result == @most_bytes()

  var end: Size = 0
  for column, field in @fields {
    if @grew_from.has(column) { end = end.round_up(@boundary) }
    end += field.field_type.size() + field.field_type.alignment() - 1
  }

  end
}

pub spec fn Schema.most_bytes(self) -> Int { @most_before(@fields.size) }

spec fn Schema.most_before(self, count: Int) -> Int {
  decreases count
  claim result >= 0

  field = @fields.get(count - 1) else return 0
  @start_after(@most_before(count - 1), count - 1) + room_for(field)
}

spec fn room_for(field: Field) -> Int { field.field_type.size() + field.field_type.alignment() - 1 }

// A field's default, as it would be written in a CSV file.
pub fn Schema.default_cell(self, column: Size) -> Text {
  var cell = ""
  if not @fields[column].field_type.decode(@defaults[column], edit cell) {
    panic("a default is a value of its field's type")
  }

  cell
}

// A field's bytes in a record, from `offset` up to `end`.
pub data Slot { offset: Size, end: Size }

// `order` lists the columns from the first field to the last, and `slots` is listed by column.
pub type Layout {
  pub readonly schema: Schema,
  pub readonly order: List<Size>,
  pub readonly slots: List<Slot>,
}
  claim @slots.size == @schema.fields.size
  claim every column, slot in @slots { is_slot_for(slot, @schema.fields[column]) }
  claim every a in 0..@slots.size {
    every b in 0..@slots.size { a == b or are_apart(@slots[a], @slots[b]) }
  }

  // No layout is padded more than it has to be, so the original order is a fair one to beat.
  claim @order.size == @slots.size and every column in @order { column < @slots.size }
  claim is_packed(@schema, @order, @slots, @order.size)
  claim is_order(@order, @slots.size) and has_older_fields_first(@order, @schema.grew_from)
  claim every slot in @slots { slot.end <= @schema.most_bytes() }

spec fn is_slot_for(slot: Slot, field: Field) -> Bool {
  slot.end == slot.offset + field.field_type.size()
    and slot.offset % field.field_type.alignment() == 0
}

spec fn are_apart(a: Slot, b: Slot) -> Bool { a.end <= b.offset or b.end <= a.offset }

// The order is checked on every call, since it may come from the search or from a file.
pub fn Layout.new(take schema: Schema, take order: List<Size>) -> Layout {
  require is_order(order, schema.fields.size), has_older_fields_first(order, schema.grew_from)
  claim result.schema == old schema and result.order == old order

  place(schema, order)
}

// Puts each field at the first aligned offset after the one before it, or after the next boundary
// if the layout grew there.
fn place(take schema: Schema, take order: List<Size>) -> Layout {
  proved require is_order(order, schema.fields.size)
  proved require has_older_fields_first(order, schema.grew_from)
  claim result.schema == old schema and result.order == old order

  var slots = List.filled(order.size, Slot { offset: 0, end: 0 }), end: Size = 0
  spec all_rooms = schema.fields.map(field => room_for(field))
  spec var rooms = all_rooms  // A placed field's is 0.
  for at, column in order {
    invariant end == end_before(order, slots, at)
    invariant every i in 0..at { is_slot_for(slots[order[i]], schema.fields[order[i]]) }
    invariant every i in 0..at { slots[order[i]].end <= end }
    invariant every j in 0..at {
      every i in 0..j { slots[order[i]].end <= slots[order[j]].offset }
    }

    invariant is_packed(schema, order, slots, at)
    invariant rooms.size == order.size
    invariant end + rooms.sum() <= schema.most_before(at) + all_rooms[at..].sum()
    invariant every room in rooms { room >= 0 }
    invariant every i in 0..at { rooms[order[i]] == 0 }
    invariant every other in 0..order.size {
      rooms[other] == all_rooms[other] or any i in 0..at { order[i] == other }
    }

    invariant every i in at..order.size { rooms[order[i]] == room_for(schema.fields[order[i]]) }

    if schema.grew_from.has(at) {
      // Just the older fields have been placed.
      prove every i in 0..at { order[i] < at }
      prove every added in at..order.size { rooms[added] == all_rooms[added] }
      prove rooms[at..] == all_rooms[at..]
      prove rooms.sum() == rooms[..at].sum() + rooms[at..].sum()
      prove every older in 0..at { rooms[older] == 0 } by { prove order.has(older) }
      prove rooms[..at].sum() == 0
      proof rounding_keeps_order(end, schema.most_before(at), schema.boundary)
      end = end.round_up(schema.boundary)
    }

    prove end + rooms.sum()
      <= schema.start_after(schema.most_before(at), at) + all_rooms[at..].sum()
    prove all_rooms[at..].sum() == all_rooms[at] + all_rooms[at + 1..].sum()
    field_type = schema.fields[column].field_type
    offset = end.round_up(field_type.alignment())
    end = offset + field_type.size()
    slots[column] = Slot { offset, end }
    spec rooms = rooms.with_item_at(column, 0)
  }

  Layout { schema, order, slots }
}

// Whether the first `count` fields follow each other, with no more padding than they need.
spec fn is_packed(schema: Schema, order: [Size], slots: [Slot], count: Int) -> Bool {
  every at in 0..count {
    0
      <= slots[order[at]].offset - schema.start_after(end_before(order, slots, at), at)
      < schema.fields[order[at]].field_type.alignment()
  }
}

spec fn end_before(order: [Size], slots: [Slot], at: Int) -> Int {
  if at == 0 { 0 } else { slots[order[at - 1]].end }
}

// Whether `order` has each of `count` columns once.
pub fn is_order(order: [Size], count: Size) -> Bool {
  order.size == count
    and (every at in 0..count { order[at] < count and not order[..at].has(order[at]) })
    and every column in 0..count { order.has(column) }
}

// Whether the fields of each earlier layout come before all that were added to it.
pub fn has_older_fields_first(order: [Size], grew_from: [Size]) -> Bool {
  every step in 0..grew_from.size {
    every at in 0..order.size { (order[at] < grew_from[step]) == (at < grew_from[step]) }
  }
}

// Gives each field the name in its column of `names`.
pub fn Layout.with_names(self, names: [Text]) -> Layout {
  require names.size == @slots.size
  claim result.differs_only_in_names(self) and result.descends_from(self) by {
    kept_fields_stay(result, self)
  }

  claim every column, field in result.schema.fields { field.name == names[column] }
  claim if every column, field in @schema.fields { field.name == names[column] } { result == self }

  renaming = Renaming.to(@schema.fields, names)
  if renaming.renames.is_empty() { return self }
  fields = List.filled_by(names.size, at => Field { ..@schema.fields[at], name: names[at] })
  place(Schema { ..@schema, fields, renamed: @schema.renamed + [renaming] }, @order)
}

// Whether each column has the same type, offset and default in both layouts.
pub spec fn Layout.differs_only_in_names(self, other: Layout) -> Bool {
  @slots == other.slots
    and @order == other.order
    and @schema.defaults == other.schema.defaults
    and @schema.boundary == other.schema.boundary
    and @schema.grew_from == other.schema.grew_from
    and every column, field in @schema.fields {
      field.field_type == other.schema.fields[column].field_type
    }
}

// The layout as it was before it last grew or was renamed, if it ever did.
pub fn Layout.previous(self) -> Layout? {
  claim (result is none) == (@schema.step_count() == 0)
  claim if result is some(earlier) {
    @descends_from(earlier) and earlier.schema.step_count() == @schema.step_count() - 1
  }

  if @schema.renamed.last() is some(renaming) and renaming.field_count == @slots.size {
    var fields = copy @schema.fields
    renaming.undo(edit fields)
    renamed = @schema.renamed[..@schema.renamed.size - 1]
    return place(Schema { ..copy @schema, fields, renamed }, copy @order)
  }

  count = try @schema.grew_from.last()
  step = @schema.grew_from.size - 1
  schema = Schema {
    fields: @schema.fields[..count],
    defaults: @schema.defaults[..count],
    boundary: @schema.boundary,
    grew_from: @schema.grew_from[..step],
    renamed: copy @schema.renamed,
  }

  proof older_order(@order, @schema.grew_from, step)
  place(schema, @order[..count])
}

// How many times the layout has grown or been renamed.
pub fn Schema.step_count(self) -> Int { @grew_from.size + @renamed.size }

// Whether this is `earlier` after any number of steps that grew or renamed it, or after none.
pub spec fn Layout.descends_from(self, earlier: Layout) -> Bool {
  count = earlier.slots.size
  growths = earlier.schema.grew_from.size
  renames = earlier.schema.renamed.size
  growths <= @schema.grew_from.size
    and (@schema.grew_from.get(growths) else @slots.size) == count
    and @schema.grew_from[..growths] == earlier.schema.grew_from
    and renames <= @schema.renamed.size
    and @schema.renamed[..renames] == earlier.schema.renamed
    and (every step in renames..@schema.renamed.size { @schema.renamed[step].field_count >= count })
    and @schema.boundary == earlier.schema.boundary
    and @schema.defaults[..count] == earlier.schema.defaults
    and @order[..count] == earlier.order
    and every column, field in earlier.schema.fields {
      field.field_type == @schema.fields[column].field_type
        and field.name == @schema.name_before(renames, column)
    }
}

// A field's name before one of the renamings, counted from 0.
spec fn Schema.name_before(self, step: Int, column: Int) -> Text {
  decreases @renamed.size - step

  renaming = @renamed.get(step) else return @fields.get(column)?.name else ""
  renamings.old_name(renaming.renames, column) else @name_before(step + 1, column)
}
