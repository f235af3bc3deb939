import random
import ./testing/generators
import ./testing/inputs

test "the field that holds back the fewest records for its size goes last" {
  found = [Pattern { filled: [0], count: 2 }, Pattern { filled: [1], count: 3 }]
  expect order(inputs.schema_of("a: u8\nb: u8\nnever: u8"), found) == [1, 0, 2]
  expect order(inputs.schema_of("a: u8\nb: u16\nnever: u8"), found) == [0, 1, 2]
}

test "a field follows the one that it's filled with into the tail" {
  // c is filled more often than b, but mostly by records that reach a anyway.
  found = [
    Pattern { filled: [0, 2], count: 3 },
    Pattern { filled: [1], count: 4 },
    Pattern { filled: [2], count: 2 },
  ]
  expect order(inputs.schema_of("a: u8\nb: u8\nc: u8"), found) == [1, 2, 0]
}

test "fields that tie keep their declared order" {
  expect order(inputs.schema_of("a: u8\nb: u64\nc: u8"), []) == [0, 1, 2]
}

// Counts the records afresh for each field on each turn, and compares shares without floats.
fn plain_order(schema: Schema, found: [Pattern]) -> List<Size> {
  var tail = List<Size>()
  while tail.size < schema.fields.size {
    waiting = found.filter(pattern => not pattern.filled.any(column => tail.has(column)))
    var best: Size = 0, best_count = 1, best_size = 0
    for column, field in schema.fields {
      count = waiting.filter(pattern => pattern.filled.has(column)).sum(pattern => pattern.count)
      size = field.field_type.size()
      if not tail.has(column) and count * best_size <= best_count * size {
        (best, best_count, best_size) = (column, count, size)
      }
    }

    tail.insert(0, best)
  }

  tail
}

test "the order is the plain model's" (seed: u32) {
  var rng = random.new(seed)
  count = 1 + rng.below(12)
  schema = generators.any_schema(count, edit rng)
  found = generators.any_patterns(count, rng.below(12), edit rng)
  expect order(schema, found) == plain_order(schema, found)
}
