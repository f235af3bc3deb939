// Reports what a plan saves on its sample, and why the fields are where they are.
part promises/savings

import unicode
import ./layouts { Boundary, Layout, Schema }
import ./patterns { Pattern }
import ./plans { Plan }
import ./record_files
import ./samples { Sample }

// The size of the records file that these records make.
pub fn file_size(layout: Layout, found: [Pattern]) -> Int {
  claim result
    == patterns.total_size_spec(layout, found)
      + record_files.overhead_spec(layout.schema, patterns.record_count(found))

  count = found.sum(pattern => pattern.count)
  patterns.total_size(layout, found) + record_files.overhead(layout.schema, count)
}

// For a plan that keeps a layout, `fresh_size` is the size of the file that a fresh one would make.
pub fn report(plan: Plan, fresh_size: Int? = none) -> Text {
  schema = plan.proposed.schema
  count = plan.patterns.sum(pattern => pattern.count)

  // Whole records are all one size, so they're charged nothing for lengths.
  whole = count * plan.original.full_size()
  original = patterns.total_size(plan.original, plan.patterns)
  proposed = patterns.total_size(plan.proposed, plan.patterns)
  original_file = file_size(plan.original, plan.patterns)
  proposed_file = file_size(plan.proposed, plan.patterns)
  sizes = unicode.format_table(
    [
      ["Bytes", "Records", "File"],
      ["Original order, whole", whole.with_commas(), whole.with_commas()],
      ["Original order, trimmed", original.with_commas(), original_file.with_commas()],
      ["Proposed order, trimmed", proposed.with_commas(), proposed_file.with_commas()],
    ],
    [:left, :right, :right],
  )

  var lines: List<Text> = [
    "Records: {count.with_commas()}",
    "Patterns of filled fields: {plan.patterns.size.with_commas()}",
    "Boundary: {bytes(schema.boundary)}\n",
    sizes,
    "Against whole records, the file {change(whole, proposed_file)}.",
    "Against the original order trimmed, it {change(original_file, proposed_file)}.",
  ]
  if fresh_size is some(size) { lines.push("A fresh plan's file would take {bytes(size)}.") }
  "{lines.join("\n")}\n\n{field_table(plan)}"
}

fn change(before: Int, after: Int) -> Text {
  if after == before { return "saves nothing" }
  if after > before { return "costs {bytes(after - before)} more" }

  // The share is rounded down, so that it never overstates the saving.
  tenths = Int(i128(before - after) * 1000 / before)
  "saves {bytes(before - after)} ({tenths / 10}.{tenths % 10}%)"
}

fn bytes(count: Int) -> Text {
  "{count.with_commas()} {if count == 1 { "byte" } else { "bytes" }}"
}

fn field_table(plan: Plan) -> Text {
  layout = plan.proposed
  fill_counts = patterns.fill_counts(layout.schema, plan.patterns)
  var rows: List<List<Text>> = [["Offset", "Field", "Type", "Filled", "Default"]]
  for column in layout.order {
    field = layout.schema.fields[column]
    cell = layout.schema.default_cell(column)
    rows.push([
      "{layout.slots[column].offset}",
      field.name,
      field.field_type.name(),
      fill_counts[column].with_commas(),
      if cell.is_empty() { "(blank)" } else { cell },
    ])
  }

  unicode.format_table(rows, [:right, :left, :left, :right])
}
