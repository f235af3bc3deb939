import random
import ./testing/generators
import ./testing/inputs

fn read(declared: Str, text: Str, batch_bytes: Size = 1 << 20) -> Sample {
  parse(declarations.parse(declared).fields, text, batch_bytes)
}

fn Sample.visited(self) -> List<List<List<u8>>> {
  var records = List<List<List<u8>>>()
  for batch in @batches {
    batch.each_record((_, values) => records.push(values.map(value => copy value)))
  }

  records
}

const two_fields = "a: u8\nb: text(2)"

test "columns are matched by name, and blank lines are skipped" {
  sample = read(two_fields, "\u{feff}b,a\r\nx,1\r\n\r\n,2")
  expect sample.visited() == [[[1], ['x']], [[2], []]]
}

test "blank lines before the header are skipped, and still count as lines" {
  batch_bytes = each(1, 100)
  expect read(two_fields, "\n\r\na,b\n1,x\n", batch_bytes).visited() == [[[1], ['x']]]
  expect read("a: u8?", "\n\na\n1\n", batch_bytes).visited() == [[[1]]]
  expect read(two_fields, "\n\na,c\n", batch_bytes) fails InputError { line: some(3), .. }
  expect read(two_fields, "\n\n", batch_bytes) fails InputError {
    message: "there's no header row",
    ..,
  }
}

test "a row of one quoted empty cell isn't a blank line" {
  expect read(two_fields, "b,a\nx,1\n\"\"") fails InputError {
    line: some(3),
    message: "expected 2 cells, but found 1",
  }

  expect read(two_fields, "\"\"\nb,a\n") fails InputError { line: some(1), .. }
}

test "with only one field, a blank line is a record" {
  expect read("a: u8?", "a\n1\n\n2\n", each(1, 100)).visited() == [[[1]], [[255]], [[2]]]
}

test "a byte-order mark is kept at the start of a later batch" {
  expect read("a: text(3)", "a\n\u{feff}\n", 1).visited() == [[[0xef, 0xbb, 0xbf]]]
}

test "the header has to name each field once" {
  expect read(two_fields, "") fails InputError { message: "there's no header row", .. }
  expect read(two_fields, "a\n") fails InputError { message: `there's no column for "b"`, .. }
  expect read(two_fields, "a,b,a\n") fails InputError { message: `the column "a" is repeated`, .. }
  expect read(two_fields, "a,c\n") fails InputError { message: `the column "c" isn't declared`, .. }
}

test "the first bad row is reported with its line, whatever batch it's in" {
  bad_row = each("256,x", ",x", "1,xyz", "1", "1,x,", "1,x\"", "1,\"x")
  text = "a,b\n1,\"\n\"\n\n{bad_row}\n300,x\n"
  expect read(two_fields, text, each(1, 7, 100)) fails InputError { line: some(5), .. }
}

test "the commonest value needn't be a majority, and a tie goes to a blank or the first seen" {
  expect read("a: u8?", "a\n1\n2\n\n2\n3\n").commonest_values() == [[2]]
  expect read("a: u8?", "a\n1\n2\n\n").commonest_values() == [[255]]
  expect read("a: u8", "a\n3\n0\n0\n3\n").commonest_values() == [[3]]
  expect read("a: u8", "a\n").commonest_values() == [[0]]
}

test "a tie goes to the first value seen, even in an earlier batch" {
  expect read("a: u8", "a\n7\n3\n3\n7\n", each(1, 4, 100)).commonest_values() == [[7]]
}

test "every record is kept, and no value is commoner than the one chosen" (seed: u32) {
  var rng = random.new(seed)
  fields = generators.any_fields(1 + rng.below(5), edit rng)
  rows = generators.any_rows(fields, rng.below(20), edit rng)
  sample = parse(fields, inputs.csv_file(fields, rows), 1 + rng.below(60))
  records = rows.map(row => List.filled_by(row.size, at => inputs.value_of(fields[at], row[at])))
  expect sample.visited() == records and sample.record_count() == rows.size

  for column, chosen in sample.commonest_values() {
    most = records.count(record => record[column] == chosen)
    for rival in records {
      expect records.count(record => record[column] == rival[column]) <= most
    }
  }
}

fn Sample.held_bytes(self) -> Int {
  @batches.sum(batch => batch.columns.sum(column => column.blank.size + column.values.size))
}

test "a short text is held in its own bytes, however wide its field is" {
  sample = read("note: text(60000)", "note\nN/A\n\nN/A\n")
  expect sample.held_bytes() <= 6
  expect sample.commonest_values()[0].size == 3
}

test "wider text fields change nothing that's held for a sample" (seed: u32) {
  var rng = random.new(seed)
  fields = generators.any_fields(1 + rng.below(5), edit rng)
  text = inputs.csv_file(fields, generators.any_rows(fields, rng.below(20), edit rng))
  var wider = copy fields
  for edit field in wider {
    if field.field_type is :text(size) { field.field_type = :text(size + rng.below(1000)) }
  }

  batch_bytes = 1 + rng.below(60)
  (narrow, wide) = (parse(fields, text, batch_bytes), parse(wider, text, batch_bytes))
  expect wide.batches == narrow.batches
  expect wide.commonest_values() == narrow.commonest_values()
}

fn any_line_ending(edit rng: random.Rng) -> Text {
  if rng.below(2) == 0 { "\n" } else { "\r\n" }
}

fn any_blank_lines(edit rng: random.Rng) -> Text {
  List.filled_by(rng.below(3), _ => any_line_ending(edit rng)).join("")
}

fn any_quoting(cell: Str, is_alone: Bool, edit rng: random.Rng) -> Text {
  needs_quotes = if cell.is_empty() {
    is_alone
  } else {
    cell.bytes.any(b => not b.is_digit() and not b.is_letter())
  }

  if needs_quotes or rng.below(2) == 0 { "\"{cell.replace("\"", "\"\"")}\"" } else { cell }
}

// A file of these rows as any program might write it, and the line that each row starts on.
fn any_spelling(fields: [Field], rows: [List<Text>], edit rng: random.Rng) -> (Text, List<Int>) {
  var text: Text = if rng.below(2) == 0 { "\u{feff}" } else { "" }
  var lines = List<Int>()
  text.add(any_blank_lines(edit rng))
  text.add(fields.map(field => any_quoting(field.name, false, edit rng)).join(","))
  for row in rows {
    text.add(any_line_ending(edit rng))
    if fields.size > 1 { text.add(any_blank_lines(edit rng)) }
    lines.push(1 + text.count("\n"))
    text.add(row.map(cell => any_quoting(cell, row.size == 1, edit rng)).join(","))
  }

  if rng.below(2) == 0 { text.add(any_line_ending(edit rng)) }
  (text, lines)
}

test "blank lines, quotes, line endings and a byte-order mark change no record" (seed: u32) {
  var rng = random.new(seed)
  fields = generators.any_fields(1 + rng.below(4), edit rng)
  rows = generators.any_rows(fields, rng.below(8), edit rng)
  (text, _) = any_spelling(fields, rows, edit rng)
  expect parse(fields, text, 1 + rng.below(60)).visited()
    == rows.map(row => List.filled_by(row.size, at => inputs.value_of(fields[at], row[at])))
}

test "a bad cell is reported on its row's line, however the file is spelled" (seed: u32) {
  var rng = random.new(seed)
  fields = generators.any_fields(1 + rng.below(4), edit rng)
  var rows = generators.any_rows(fields, 1 + rng.below(8), edit rng)
  bad = rng.below(rows.size)
  rows[bad][rng.below(fields.size)] = "\u{0}"
  (text, lines) = any_spelling(fields, rows, edit rng)
  expect refused_line(fields, text, 1 + rng.below(60)) == lines[bad]
}

test "no row with too few or too many cells is dropped or accepted" (seed: u32) {
  var rng = random.new(seed)
  fields = generators.any_fields(1 + rng.below(4), edit rng)
  var rows = generators.any_rows(fields, 1 + rng.below(8), edit rng)
  bad = rng.below(rows.size)
  for size in 1..fields.size + 3 {
    if size == fields.size { continue }
    rows[bad] = List.filled_by(size, at => generators.any_cell(fields[at % fields.size], edit rng))
    (text, lines) = any_spelling(fields, rows, edit rng)
    expect refused_line(fields, text, 1 + rng.below(60)) == lines[bad]
  }
}

fn refused_line(fields: [Field], text: Str, batch_bytes: Size) -> Int? {
  _ = parse(fields, text, batch_bytes) catch e { return e.line }
  none
}
