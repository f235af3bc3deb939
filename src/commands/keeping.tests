// Planning with --keep, and adding fields to the kept layout.
import io
import random
import server/scenarios { CommandResult, read_file, run_command, write_file }
import ../declarations { Field }
import ../main { after_planning, apr, failure, feb, jan, mar, with_tool }
import ../testing/generators
import ../testing/inputs

test "a layout that's kept with no new fields is written again byte for byte" with scenarios {
  after_planning([jan, feb], () => {
    expect read_file("feb/layout.json") == read_file("jan/layout.json")
    expect read_file("feb/savings.txt") == """
      Records: 5
      Patterns of filled fields: 3
      Boundary: 4 bytes

      Bytes                    Records  File
      Original order, whole        200   200
      Original order, trimmed      160   189
      Proposed order, trimmed      160   189

      Against whole records, the file saves 11 bytes (5.5%).
      Against the original order trimmed, it saves nothing.
      A fresh plan's file would take 85 bytes.

      Offset  Field  Type      Filled  Default
           0  ref    u32            4  1
           4  opens  text(5)        0  09:00
           9  team   text(8)        1  (blank)
          17  notes  text(21)       4  (blank)

      """
  })
}

test "new fields are searched, and start from a boundary after the kept ones" with scenarios {
  after_planning([jan, feb, mar], () => {
    expect read_file("mar/savings.txt") == """
      Records: 4
      Patterns of filled fields: 4
      Boundary: 4 bytes

      Bytes                    Records  File
      Original order, whole        224   224
      Original order, trimmed      172   200
      Proposed order, trimmed      148   176

      Against whole records, the file saves 48 bytes (21.4%).
      Against the original order trimmed, it saves 24 bytes (12.0%).
      A fresh plan's file would take 100 bytes.

      Offset  Field    Type      Filled  Default
           0  ref      u32            4  1
           4  opens    text(5)        0  09:00
           9  team     text(8)        1  (blank)
          17  notes    text(21)       1  (blank)
          40  stage    u8             3  1
          41  officer  text(12)       1  (blank)

      """
  })
}

test "a layout grows again, and a new field is blank though another value is commoner"
    with scenarios {
  after_planning([jan, feb, mar, apr], () => {
    expect read_file("apr/savings.txt") == """
      Records: 3
      Patterns of filled fields: 2
      Boundary: 4 bytes

      Bytes                    Records  File
      Original order, whole        192   192
      Original order, trimmed      132   159
      Proposed order, trimmed      132   159

      Against whole records, the file saves 33 bytes (17.1%).
      Against the original order trimmed, it saves nothing.
      A fresh plan's file would take 51 bytes.

      Offset  Field    Type      Filled  Default
           0  ref      u32            3  1
           4  opens    text(5)        0  09:00
           9  team     text(8)        0  (blank)
          17  notes    text(21)       0  (blank)
          40  stage    u8             0  1
          41  officer  text(12)       0  (blank)
          56  payment  u64?           2  (blank)

      """
  })
}

test "old records are read with a grown layout, but new ones aren't with an old one"
    with scenarios {
  after_planning([jan, feb, mar, apr], () => {
    result = run_command("read apr/layout.json jan/records.bin")
    expect result.exit_code == 0 and result.stdout == """
      ref,notes,team,opens,officer,stage,payment
      1,,,09:00,,1,
      2,deep hole,Roads,10:30,,1,
      3,,Roads,10:30,,1,
      4,,Roads,10:30,,1,
      5,,,10:30,,1,
      6,,Roads,09:00,,1,
      7,,,08:00,,1,

      """
    expect run_command("read jan/layout.json mar/records.bin")
      == failure(1, "mar/records.bin: it was written with another layout")
  })
}

test "a changed field, or a new one with no default, is named and nothing is written"
    with scenarios {
  after_planning([jan, feb], () => {
    write_file("wider.fields", "ref: u32\nnotes: text(21)\nteam: text(9)\nopens: text(5)\n")
    expect run_command("plan wider.fields feb.csv --keep jan/layout.json --out refused")
      == failure(1, `wider.fields: "team" must keep its type, text(8)`)

    write_file("may.fields", "ref: u32\nnotes: text(21)\nteam: text(8)\nopens: text(5)\nward: u8\n")
    write_file("may.csv", "ref,notes,team,opens,ward\n41,,,09:00,7\n")
    expect run_command("plan may.fields may.csv --keep jan/layout.json --out refused")
      == failure(1, `may.fields: "ward" is new and can't be blank, so it needs a fixed default`)
    expect not io.exists("refused")
  })
}

test "--keep can't be used with --boundary, even the kept one" with scenarios {
  after_planning([jan, feb], () => {
    expect run_command("plan jan.fields feb.csv --keep jan/layout.json --boundary 4 -o refused")
      == failure(2, "--keep can't be used with --boundary (see --help)")
    expect not io.exists("refused")
  })
}

test "a bad layout fails to be kept as it fails to be read" with scenarios {
  (layout, exit_code) = each(("missing", 2), ("jan.csv", 1), ("jan/records.bin", 2), ("jan", 2))
  after_planning([jan, feb], () => {
    result = run_command("plan jan.fields feb.csv --keep {layout} -o refused")
    expect result.exit_code == exit_code and result == run_command("read {layout} jan/records.bin")
    expect not io.exists("refused")
  })
}

// A field's line, with a fixed default if it can't be blank and sometimes if it can, and the cell
// that old records get for it.
fn any_declaration(field: Field, edit rng: random.Rng) -> (Text, Text) {
  line = inputs.declaration(field)
  if field.field_type.may_be_blank() and rng.below(2) == 0 { return (line, "") }
  cell = generators.any_cell(field, edit rng).trim()
  ("{line} = {cell}", cell)
}

fn proposed_file_size(report: Str) -> Text {
  line =
    report.lines().first_where(line => line.starts_with("Proposed")) else panic("it's a report")
  line.words().last() else panic("it isn't blank")
}

test "every month's records read back with the last layout, however it grew" (seed: u32)
    with scenarios {
  var rng = random.new(seed)
  fields = generators.any_fields(7, edit rng)
  declarations_of = fields.map(field => any_declaration(field, edit rng))
  boundary = 1 << rng.below(5)
  with_tool(() => {
    var count = 0, samples_by_month = List<List<List<Text>>>()
    for month in 0..3 {
      // The kept fields are declared in any order, after those that are new.
      order = generators.any_order(count, edit rng)
      added = declarations_of[count..count + rng.below(3) + Int(month == 0)]
      lines = added.map(line => line.0) + order.map(column => declarations_of[column].0)
      count += added.size
      rows = generators.any_rows(fields[..count], rng.below(6), edit rng)
      samples_by_month.push(rows)
      write_file("fields", lines.join("\n"))
      write_file("in.csv", inputs.csv_file(fields[..count], rows))

      fresh = run_command("plan fields in.csv --boundary {boundary} -o fresh{month}")
      earlier: Text = if month == 0 { "fresh0" } else { "kept{month - 1}" }
      kept = run_command("plan fields in.csv --keep {earlier}/layout.json -o kept{month}")
      expect kept.stdout.contains(" would take {proposed_file_size(fresh.stdout)} bytes.\n")
      expect (read_file("kept{month}/layout.json") == read_file("{earlier}/layout.json"))
        == (month == 0 or added.is_empty())
    }

    for month, rows in samples_by_month {
      whole = rows.map(row => row + declarations_of[row.size..count].map(line => line.1))
      expect run_command("read kept2/layout.json kept{month}/records.bin")
        == CommandResult { stdout: inputs.csv_file(fields[..count], whole) }
    }
  })
}
