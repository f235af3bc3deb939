import random
import ./declarations
import ./testing/generators
import ./testing/models

// The offsets are 0, 4, 8 and 10, and the fields end at 15.
fn small_layout(boundary: Boundary) -> Layout {
  fields = declarations.parse("a: u8\nb: u32\nc: u16\nd: text(5)").fields catch _ {
    panic("they're valid")
  }

  defaults: List<List<u8>> = [[7], [0, 0, 0, 0], [9, 9], [1, 1, 1, 1, 1]]
  Layout.new(Schema { fields, defaults, boundary }, [0, 1, 2, 3])
}

fn Layout.shortened(self, values: [List<u8>]) -> List<u8> {
  var record = List<u8>()
  _ = @shorten(values.map(value => value[..]), edit record)
  record
}

test "fields are aligned, and a full record is padded to the boundary" {
  layout = small_layout(4)
  expect layout.slots.map(slot => slot.offset) == [0, 4, 8, 10]
  expect layout.full_size() == 16 and small_layout(1).full_size() == 15
  expect natural_boundary(layout.schema.fields) == 4
}

test "added fields start from a boundary, and are then aligned as usual" {
  (boundary, offsets) = each((1, [0, 4, 8, 10]), (4, [0, 4, 8, 12]), (16, [0, 16, 20, 32]))
  layout = Layout.new(Schema { ..small_layout(boundary).schema, grew_from: [1, 3] }, [0, 1, 2, 3])
  expect layout.slots.map(slot => slot.offset) == offsets
}

test "a rename changes only names, and is recorded unless it changes none" {
  layout = small_layout(4)
  expect layout.with_names(["a", "b", "c", "d"]) == layout

  later = layout.with_names(["a", "c", "b", "e"])
  expect later.schema.fields == declarations.parse("a: u8\nc: u32\nb: u16\ne: text(5)").fields
  expect later.slots == layout.slots and later.order == layout.order
  expect Schema { ..later.schema, fields: layout.schema.fields, renamed: [] } == layout.schema
  expect later.schema.renamed.map(step => step.renames.map(rename => rename.old_name))
    == [["b", "c", "d"]]
}

test "a record of defaults has no bytes" {
  layout = small_layout(4)
  expect layout.shortened(layout.schema.defaults).is_empty()
  expect layout.value([], 2) == [9, 9]
}

test "a filled field is kept whole, even if its last bytes match the default's" {
  expect small_layout(1).shortened([[7], [5, 0, 0, 0], [9, 9], [1, 1, 1, 1, 1]])
    == [7, 0, 0, 0, 5, 0, 0, 0]
}

test "a default that the boundary cuts in two reads as its default" {
  layout = small_layout(4)
  record = layout.shortened([[7], [0, 0, 0, 0], [3, 0], [1, 1, 1, 1, 1]])
  expect record == [7, 0, 0, 0, 0, 0, 0, 0, 3, 0, 0, 0]
  expect layout.value(record, 3) == [1, 1, 1, 1, 1]
}

test "an order has each column once" {
  expect is_order([2, 0, 1], 3)
  expect not is_order([0, 1], 3) and not is_order([0, 1, 1], 3) and not is_order([0, 1, 3], 3)
}

test "a record has the plain model's size, and reads back" (seed: u32) {
  var rng = random.new(seed)
  layout = generators.any_layout(1 + rng.below(9), edit rng)
  schema = layout.schema
  order = layout.order
  values = generators.any_values(schema.fields, edit rng)
  record = layout.shortened(values)

  filled = order.filter(column => values[column] != schema.defaults[column])
  expect record.size == models.plain_size(schema, order, filled)
  for column, value in values { expect layout.value(record, column) == value }
}
