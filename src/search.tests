import ./declarations { Field }
import ./testing/generators
import ./testing/models

test "the score matches the plain model's through changes and undoing" (seed: u32) {
  var rng = random.new(seed)
  count = 2 + rng.below(8)
  schema = generators.any_schema(count, edit rng)

  // With over 128 patterns, bits of one weight usually take more than a word.
  found = generators.any_patterns(count, rng.below(200), edit rng)
  problem = Problem.new(schema, found, 0)
  var current = Arrangement.new(problem, generators.any_order(count, edit rng))
  var spare = copy current
  for _ in 0..10 {
    before = copy current
    window = current.vary(problem, edit spare, edit rng)
    expect layouts.is_order(current.order, count)
    expect current.total(problem) == models.plain_total(schema, found, current.order)
    if rng.below(2) == 0 {
      current.trade(edit spare, window)
      expect current == before
    }
  }
}

test "the score from an offset is what the fields add after a kept field of that size" (seed: u32) {
  var rng = random.new(seed)
  count = 2 + rng.below(8)
  schema = generators.any_schema(count, edit rng)
  found = generators.any_patterns(count, rng.below(20), edit rng)
  order = generators.any_order(count, edit rng)
  offset = schema.boundary * (1 + rng.below(9))
  problem = Problem.new(schema, found, offset)

  var fields = copy schema.fields
  fields.push(Field { name: "kept", field_type: :text(offset) })
  whole = Schema { ..schema, fields, defaults: schema.defaults + [[]] }
  reaching = found.filter(pattern => pattern.filled.size > 0).sum(pattern => pattern.count)
  expect Arrangement.new(problem, order).total(problem)
    == models.plain_total(whole, found, [count] + order) - reaching * offset
}

// A search like this isn't sure to find the best order, so the cases are fixed.
test "it finds the best of all orders of six fields" {
  var rng = random.new(each(0..20))
  schema = generators.any_schema(6, edit rng)
  found = generators.any_patterns(6, 8, edit rng)
  order = improve(schema, found, schema.declared_order())
  expect models.plain_total(schema, found, order) == models.least_total(schema, found, [])
}

test "with nothing to gain, the order stays as it was" {
  var rng = random.new(1)
  schema = generators.any_schema(3, edit rng)
  expect improve(schema, [], [2, 0, 1]) == [2, 0, 1]
  expect improve(schema, [Pattern { filled: [], count: 5 }], [2, 0, 1]) == [2, 0, 1]
}

test "the order that's found is never longer than the one that it started from" (seed: u32) {
  var rng = random.new(seed)
  count = 1 + rng.below(5)
  schema = generators.any_schema(count, edit rng)
  found = generators.any_patterns(count, rng.below(8), edit rng)
  start = generators.any_order(count, edit rng)
  order = improve(schema, found, start)
  expect layouts.is_order(order, count)
  expect models.plain_total(schema, found, order) <= models.plain_total(schema, found, start)
}
