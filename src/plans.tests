import random
import ./declarations
import ./growth
import ./testing/generators
import ./testing/inputs
import ./testing/models

fn plan_for(declared: Str, text: Str, boundary: Boundary = 1) -> Plan {
  wanted = declarations.parse(declared)
  make(samples.parse(wanted.fields, text), wanted.fixed, boundary)
}

test "a field that's seldom filled moves to the tail" {
  plan = plan_for("note: text(8)\nid: u8", "note,id\n,1\n,2\n,3\nhi,4\n")
  expect plan.proposed.order == [1, 0]
  expect plan.patterns == [
    Pattern { filled: [], count: 1 },
    Pattern { filled: [1], count: 2 },
    Pattern { filled: [0, 1], count: 1 },
  ]
  expect total_size(plan.original, plan.patterns) == 27
  expect total_size(plan.proposed, plan.patterns) == 11
}

test "fields that are filled together stay together" {
  // Each field is filled twice, so sorting by how often would leave them as they are.
  plan = plan_for("a: u8?\nb: u8?\nc: u8?\nd: u8?", "a,b,c,d\n1,,1,\n1,,1,\n,1,,1\n,1,,1\n,,,\n")
  expect total_size(plan.original, plan.patterns) == 14
  expect total_size(plan.proposed, plan.patterns) == 12
}

test "the search saves what the greedy order misses" {
  // The greedy order puts the flag first, as it's filled most often, and that costs 7 of padding.
  plan = plan_for("flag: u8?\nid: u64?", "flag,id\n1,\n2,1\n3,2\n,\n,\n")
  expect greedy.order(plan.original.schema, plan.patterns) == [0, 1]
  expect total_size(plan.original, plan.patterns) == 1 + 16 + 16
  expect total_size(plan.proposed, plan.patterns) == 9 + 9 + 9
}

// A search like this isn't sure to find the best order, so the cases are fixed.
test "a plan for five fields has the best of all their orders" {
  var rng = random.new(each(0..20))
  fields = generators.any_fields(5, edit rng)
  text = inputs.csv_file(fields, generators.any_rows(fields, 12, edit rng))
  plan = make(samples.parse(fields, text), List.filled(5, none), 1 << rng.below(4))
  least = models.least_total(plan.original.schema, plan.patterns, [])
  expect total_size(plan.proposed, plan.patterns) == least
}

test "the declared order is kept unless another is shorter" {
  plan = plan_for("a: u8?\nb: u8?", "a,b\n1,\n1,\n,\n,1\n", boundary: each(1, 2))
  expect decide(plan.original, plan.patterns, [1, 0]).proposed.order == [0, 1]
  expect plan_for("a: u8\nb: u64", "a,b\n").proposed.order == [0, 1]
}

test "a fixed default is used whatever the sample holds, in the original order too" {
  rows = each("", "1,x,7\n1,x,7\n")
  plan = plan_for("a: u8 = 3\nb: text(2) =\nc: u8", "a,b,c\n{rows}")
  expect plan.proposed.schema.defaults == [[3], [], [if rows == "" { 0 } else { 7 }]]
  expect total_size(plan.original, plan.patterns) == 3 * rows.count("\n")
}

// Both of the plan's totals are the plain model's for these rows, and the proposal is no longer.
fn expect_plain_totals(plan: Plan, rows: [List<Text>], original_order: [Size]) {
  schema = plan.proposed.schema
  var before = 0, after = 0
  for row in rows {
    filled = original_order.filter(column => row[column] != schema.default_cell(column))
    before += models.plain_size(schema, original_order, filled)
    after += models.plain_size(schema, plan.proposed.order, filled)
  }

  expect total_size(plan.original, plan.patterns) == before
  expect total_size(plan.proposed, plan.patterns) == after
  expect after <= before
}

test "the totals match the plain model's, and the proposal is never longer" (seed: u32) {
  var rng = random.new(seed)
  fields = generators.any_fields(1 + rng.below(8), edit rng)
  rows = generators.any_rows(fields, rng.below(12), edit rng)
  sample = samples.parse(fields, inputs.csv_file(fields, rows), 1 + rng.below(60))
  plan = make(sample, List.filled(fields.size, none), 1 << rng.below(5))
  expect_plain_totals(plan, rows, List.filled_by(fields.size, column => column))
}

fn grown_plan(kept: Layout, declared: Str, text: Str) -> Plan {
  schema = growth.schema_for(kept.schema, declarations.parse(declared))
  keep(kept, schema, samples.parse(schema.fields, text))
}

test "added fields stay as declared unless that's beaten, and kept ones stay whatever they cost" {
  kept = plan_for("note: text(8)\nid: u8", "note,id\n,1\n,2\n").proposed
  declared = "a: u8?\nb: u8?\nid: u8\nnote: text(8)"
  expect kept.order == [1, 0]
  expect grown_plan(kept, declared, "note,id,a,b\nx,1,1,\nx,1,,1\n").proposed.order == [1, 0, 2, 3]

  plan = grown_plan(kept, declared, "note,id,a,b\nx,1,,1\nx,1,,1\n")
  expect plan.original.order == [1, 0, 2, 3] and plan.proposed.order == [1, 0, 3, 2]
  expect plan.proposed.schema.defaults == [[], [1], [255], [255]]
}

test "the search counts padding from where the added fields really start" {
  // From offset 0, the u64 would go first. From 1, the text fills the padding before it.
  kept = plan_for("id: u8", "id\n").proposed
  plan = grown_plan(kept, "id: u8\nsum: u64?\ncode: text(7)", "id,sum,code\n0,1,x\n")
  expect plan.proposed.order == [0, 2, 1] and plan.proposed.full_size() == 16
}

fn any_kept_plan(kept: Layout, edit rng: random.Rng) -> (Plan, List<List<Text>>) {
  schema = generators.any_growth(kept, edit rng).schema
  rows = generators.any_rows(schema.fields, rng.below(12), edit rng)
  sample = samples.parse(schema.fields, inputs.csv_file(schema.fields, rows), 1 + rng.below(60))
  (keep(kept, schema, sample), rows)
}

// A search like this isn't sure to find the best order, so the cases are fixed.
test "added fields have the best of all their orders" {
  var rng = random.new(each(0..60))
  kept = generators.any_layout(1 + rng.below(4), edit rng)
  (plan, _) = any_kept_plan(kept, edit rng)
  least = models.least_total(plan.original.schema, plan.patterns, kept.order)
  expect total_size(plan.proposed, plan.patterns) == least
}

test "a kept field never moves, and the totals match the plain model's" (seed: u32) {
  var rng = random.new(seed)
  kept = generators.any_layout(1 + rng.below(5), edit rng)
  (plan, rows) = any_kept_plan(kept, edit rng)
  expect plan.proposed.slots[..kept.slots.size] == kept.slots
  added = plan.proposed.schema.declared_order()[kept.slots.size..]
  expect_plain_totals(plan, rows, kept.order + added)
}

test "with no added fields, the plan is the kept layout" (seed: u32) {
  var rng = random.new(seed)
  kept = generators.any_layout(1 + rng.below(8), edit rng)
  fields = kept.schema.fields
  text = inputs.csv_file(fields, generators.any_rows(fields, rng.below(12), edit rng))
  plan = keep(kept, kept.schema, samples.parse(fields, text))
  expect plan.original == kept and plan.proposed == kept
}
