import random
import ./declarations
import ./patterns
import ./testing/generators
import ./testing/inputs

const small_csv = "bins,is_urgent\n,false\n258,false\n,true\n"

fn sample_of(declared: Str, text: Str) -> Sample {
  samples.parse(declarations.parse(declared).fields, text)
}

fn small_sample() -> Sample { sample_of("bins: u16?\nis_urgent: bool", small_csv) }

fn layout_of(sample: Sample, order: List<Size>, boundary: layouts.Boundary = 2) -> Layout {
  Layout.new(Schema { fields: sample.fields, defaults: sample.commonest_values(), boundary }, order)
}

fn small_layout() -> Layout { layout_of(small_sample(), [0, 1]) }
fn small_file() -> List<u8> { encode(small_layout(), small_sample()).join([]) }

// Overwrites a file's bytes from `at` on, and gives it a checksum to match.
fn forged(take file: List<u8>, at: Size, bytes: [u8]) -> List<u8> {
  file[at..at + bytes.size].copy_from(bytes)
  file.store_le32(file.size - 4, crc.crc32(0, file[..file.size - 4]))
  file
}

test "the format, worked by hand" {
  file = small_file()
  expect file.size == 33 and file[..8] == "TAILS 1\n".bytes
  expect file[8..14] == [2, 1, 255, 255, 1, 0]
  expect file[14..17] == [0, 1, 2]
  expect file.load_le64(17) == 3
  described =
    concat([u64(2).le_bytes(), "bins: u16? at 0\n", [255, 255], "is_urgent: bool at 2\n", [0]])
  expect file.load_le32(25) == crc.crc32(0, described)
  expect decode(small_layout(), file).join("") == small_csv
}

test "text is padded with zeros, in a record and in the fingerprint" {
  size = each(3, 4, zeros.size + 3, 3 * zeros.size)
  sample = sample_of("note: text({size})", "note\nN/A\nN/A\né\n")
  file = encode(layout_of(sample, [0], boundary: 1), sample).join([])
  expect file[8..8 + size] == concat(["é", List.filled(size - 2, u8(0))])
  described =
    concat([u64(1).le_bytes(), "note: text({size}) at 0\nN/A", List.filled(size - 3, u8(0))])
  expect file.load_le32(file.size - 8) == crc.crc32(0, described)
}

fn problem_with(layout: Layout, file: [u8]) -> Problem? {
  _ = decode(layout, file) catch problem { return problem }
  none
}

test "a file that's cut short or has a changed bit is refused" {
  for at in 0..small_file().size {
    problem: Problem = if at < 8 { :not_records } else { :damaged }
    expect problem_with(small_layout(), small_file()[..at]) == problem
    for bit in 0..8 {
      var file = small_file()
      file[at] ^= u8(1) << bit
      expect problem_with(small_layout(), file) == problem
    }
  }
}

test "a file that's read with another layout is refused" {
  other = each(
    layout_of(small_sample(), [1, 0]),
    layout_of(small_sample(), [0, 1], boundary: 1),
    layout_of(sample_of("bins: u16?\nis_urgent: bool", "bins,is_urgent\n,true"), [0, 1]),
    layout_of(sample_of("bins: u16\nis_urgent: bool", "bins,is_urgent\n65535,false"), [0, 1]),
  )
  expect decode(other, small_file()) fails :other_layout
}

type Change = rename | exchange_names | retype | redefault | reorder | rebound

// Changes just one thing about a layout whose fields are all one byte.
fn changed(layout: Layout, change: Change, column: Size, other: Size) -> Layout {
  var fields = copy layout.schema.fields, defaults = copy layout.schema.defaults
  var boundary = layout.schema.boundary, order = copy layout.order
  match change {
    :rename => fields[column].name.add("s")
    :exchange_names => fields.swap(column, other)
    :retype => fields[column].field_type = :required(:signed(1))
    :redefault => defaults[column] = [9]
    :reorder => order.swap(column, other)
    :rebound => boundary *= 2
  }

  Layout.new(Schema { fields, defaults, boundary }, order)
}

test "a layout is refused if any one thing about any field differs" {
  // The fields differ only in name, so nothing but the fingerprint can tell the layouts apart.
  sample = sample_of("a: u8\nb: u8\nc: u8", "a,b,c\n0,0,0\n1,2,3\n")
  layout = layout_of(sample, [2, 0, 1])
  column = each(0..3)
  other = changed(layout, each(Change.all), column, (column + 1) % 3)
  expect decode(other, encode(layout, sample).join([])) fails :other_layout
}

test "impossible lengths, counts and values are refused, even with a true checksum" {
  (at, byte) = each((12, 2), (14, 1), (15, 0), (16, 3), (17, 2), (17, 10), (24, 255))
  expect decode(small_layout(), forged(small_file(), at, [u8(byte)])) fails :damaged
}

test "a forged byte is accepted only in a value or in padding" {
  file = small_file()
  for at in 0..file.size - 4 {
    for byte in 0..256 {
      is_possible = byte == file[at] or at is 8..=11 | 13 or (at == 12 and byte == 0)
      expect (problem_with(small_layout(), forged(file, at, [u8(byte)])) is none) == is_possible
    }
  }
}

test "text that goes on after its padding begins is refused, even with a true checksum" {
  sample = sample_of("note: text(4)", "note\n\na\n")
  layout = layout_of(sample, [0])
  file = forged(encode(layout, sample).join([]), each(10, 11), "b")
  expect decode(layout, file) fails :damaged
}

test "the longest record's length fits, on each side of a wider length" {
  size = each(255, 256, 65_535, 65_536)
  text = "note\n\"\"\n{"x".repeat(size)}\n"
  sample = sample_of("note: text({size})", text)
  layout = layout_of(sample, [0], boundary: 1)
  expect length_size(layout.schema) == 1 + Int(size > 255) + Int(size > 65_535)
  expect decode(layout, encode(layout, sample).join([])).join("") == text
}

test "a length has room for the padding before added fields" {
  // From 1017 on, the added field is in the 256th boundary, though the sizes add up to 255 of them.
  size = each(1016, 1017, 1019)
  text = "note,stage\n,\n,2\n"
  sample = sample_of("note: text({size})\nstage: u8?", text)
  schema = Schema { fields: sample.fields, defaults: [[], [255]], boundary: 4, grew_from: [1] }
  layout = Layout.new(schema, [0, 1])
  expect length_size(schema) == 1 + Int(size > 1016)
  expect decode(layout, encode(layout, sample).join([])).join("") == text
}

test "records keep their order across jobs" {
  text = "id\n" + List.filled_by(2 * records_per_job + 1, id => "{id}\n").join("")
  sample = sample_of("id: u16", text)
  layout = layout_of(sample, [0])
  expect decode(layout, encode(layout, sample).join([])).join("") == text
}

test "any sample reads back with any layout, from a file of the predicted size" (seed: u32) {
  var rng = random.new(seed)
  layout = generators.any_layout(1 + rng.below(9), edit rng)
  schema = layout.schema
  text = inputs.csv_file(schema.fields, generators.any_rows(schema.fields, rng.below(12), edit rng))
  sample = samples.parse(schema.fields, text, 1 + rng.below(60))

  file = encode(layout, sample).join([])
  expect decode(layout, file).join("") == text
  expect file.size
    == patterns.total_size(layout, patterns.find(schema, sample))
      + overhead(schema, sample.record_count())
}

fn file_for(layout: Layout, rows: [List<Text>]) -> List<u8> {
  fields = layout.schema.fields
  encode(layout, samples.parse(fields, inputs.csv_file(fields, rows))).join([])
}

test "records read back under every later layout, and are refused by every earlier one" (
  seed: u32,
) {
  var rng = random.new(seed)
  var line: List<Layout> = [generators.any_layout(1 + rng.below(4), edit rng)]
  for at in 0..3 { line.push(generators.any_growth(line[at], edit rng)) }
  check_line(line, edit rng)
}

test "so do records whose fields are renamed, exchange names or get their old ones back" (
  seed: u32,
) {
  var rng = random.new(seed)
  var line: List<Layout> = [generators.any_layout(1 + rng.below(4), edit rng)]
  for at in 0..5 { line.push(generators.any_step(line[at], edit rng)) }
  for at in 0..5 { expect line[at + 1].previous() == line[at] }
  check_line(line, edit rng)
}

fn check_line(line: [Layout], edit rng: random.Rng) {
  for at, writer in line {
    rows = generators.any_rows(writer.schema.fields, rng.below(6), edit rng)
    file = file_for(writer, rows)
    for earlier in line[..at] { expect decode(earlier, file) fails :other_layout }
    for later in line[at..] {
      added = later.schema.declared_order()[writer.slots.size..]
      cells = added.map(column => later.schema.default_cell(column))
      expect decode(later, file).join("")
        == inputs.csv_file(later.schema.fields, rows.map(row => row + cells))
    }
  }
}

// The fields are in their declared order.
fn grown(declared: Str, grew_from: List<Size>) -> Layout {
  schema = inputs.schema_of(declared, grew_from)
  Layout.new(schema, schema.declared_order())
}

test "an old file's lengths are read in its own width" {
  file = file_for(grown("a: text(200)", []), [["x"], [""], ["y"]])
  later = grown("a: text(200)\nb: text(200)\nc: text(70000)", [1, 2])
  expect length_size(later.schema) == 3
  expect decode(later, file).join("") == "a,b,c\nx,,\n,,\ny,,\n"
}

test "a layout that isn't an ancestor is refused, even if its fields begin the same way" {
  reader = grown("a: u8\nb: u8\nc: u8\nd: u8", [1, 3])
  writer = each(
    grown("a: u8\nb: u8", [1]),
    grown("a: u8\nx: u8\nc: u8", [1]),
    grown("a: u8\nb: u8\nc: u8", []),
    grown("a: u8\nb: u8\nc: u8", [1, 2]),
    grown("a: u8\nb: u8\nc: u8\nd: u8", [1]),
  )
  expect decode(reader, file_for(writer, [])) fails :other_layout
}

test "a layout that isn't an ancestor is refused, even if a rename gives it the same names" {
  parent = grown("a: u8\nb: u8", [1])
  (one, other) = each(
    (parent.with_names(["a", "c"]), grown("a: u8\nc: u8", [1])),
    (parent.with_names(["b", "a"]), grown("b: u8\na: u8", [1])),
    (parent.with_names(["a", "c"]), grown("a: u8\nx: u8", [1]).with_names(["a", "c"])),
    (parent.with_names(["c", "d"]), parent.with_names(["c", "b"]).with_names(["c", "d"])),
  )
  expect decode(one, file_for(other, [])) fails :other_layout
  expect decode(other, file_for(one, [])) fails :other_layout
}

test "a renamed layout's fingerprint, worked by hand" {
  file = file_for(grown("a: u8\nb: u8", []).with_names(["a", "c"]), [])
  fields = concat([u64(1).le_bytes(), "a: u8 at 0\n", [0], "c: u8 at 1\n", [0]])
  expect file.load_le32(16) == crc.crc32(0, concat([fields, "renamed with 2 fields\n1 was b\n"]))
}

test "an old record can't reach into added fields, even with a true checksum" {
  // The two records' lengths are changed from 1 and 1 to 2 and 0.
  file = forged(file_for(grown("a: u8", []), [["1"], ["2"]]), 10, [2, 0])
  expect decode(grown("a: u8\nb: u8", [1]), file) fails :damaged
}

test "an old file that's cut short or changed is refused by a grown layout" {
  file = file_for(grown("a: u8", []), [["1"], ["2"]])
  later = grown("a: u8\nb: u8", [1])
  for at in 0..file.size {
    problem: Problem = if at < 8 { :not_records } else { :damaged }
    var other = copy file
    other[at] ^= 1
    expect problem_with(later, file[..at]) == problem and problem_with(later, other) == problem
  }
}
