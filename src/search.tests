import ./examples

fn any_patterns(field_count: Size, count: Size, edit rng: random.Rng) -> List<Pattern> {
  columns: List<Size> = List.filled_by(field_count, column => column)
  List.filled_by(count, _ => {
    Pattern { filled: columns.filter(_ => rng.below(3) == 0), count: 1 + rng.below(1000) }
  })
}

fn plain_total(schema: Schema, found: [Pattern], order: [Size]) -> Int {
  found.sum(pattern => pattern.count * examples.plain_size(schema, order, pattern.filled))
}

// Tries every order that begins with `first`.
fn least_total(schema: Schema, found: [Pattern], first: List<Size>) -> Int {
  rest = schema.declared_order().filter(column => not first.has(column))
  rest.map(column => least_total(schema, found, first + [column])).min()
    else plain_total(schema, found, first)
}

test "the score matches the plain model's through changes and undoing" (seed: u32) {
  var rng = random.new(seed)
  count = 2 + rng.below(8)
  schema = examples.any_schema(count, edit rng)

  // With over 128 patterns, bits of one weight usually take more than a word.
  found = any_patterns(count, rng.below(200), edit rng)
  problem = Problem.new(schema, found)
  var current = Arrangement.new(problem, examples.any_order(count, edit rng)), spare = copy current
  for _ in 0..10 {
    before = copy current
    window = current.vary(problem, edit spare, edit rng)
    expect layouts.is_order(current.order, count)
    expect current.total(problem) == plain_total(schema, found, current.order)
    if rng.below(2) == 0 {
      current.trade(edit spare, window)
      expect current == before
    }
  }
}

// A search like this isn't sure to find the best order, so the cases are fixed.
test "it finds the best of all orders of six fields" {
  var rng = random.new(each(0..20))
  schema = examples.any_schema(6, edit rng)
  found = any_patterns(6, 8, edit rng)
  order = improve(schema, found, schema.declared_order())
  expect plain_total(schema, found, order) == least_total(schema, found, [])
}

test "with nothing to gain, the order stays as it was" {
  var rng = random.new(1)
  schema = examples.any_schema(3, edit rng)
  expect improve(schema, [], [2, 0, 1]) == [2, 0, 1]
  expect improve(schema, [Pattern { filled: [], count: 5 }], [2, 0, 1]) == [2, 0, 1]
}
