// Reads sample records from CSV, and finds each field's commonest value.
//
// Most cells are blank, so only the others are stored. The records are kept in batches, which are
// read and worked on in parallel.
import csv
import parallel
import csv/split
import ./declarations { Field, InputError }
import ./field_types { FieldType }

const line_breaks = ascii_set("\r\n")

pub type Sample { pub readonly fields: List<Field>, pub readonly batches: List<Batch> }
  claim every batch in @batches { batch.suits(@fields) }

pub type Batch { pub readonly record_count: Size, columns: List<Column> }

// A field's cells in one batch. `values` has the bytes for each of `rows`, and the rest are blank.
type Column { blank: List<u8>, spacing: Spacing, rows: List<u32> = [], values: List<u8> = [] }
  claim @spacing.divides(@values.size, @rows.size)
  claim every j in 0..@rows.size {
    every i in 0..j { @rows[i] < @rows[j] }
  }

// Where a column's values start. Numbers are all one size, but texts need a list, which also has
// the end of the last one.
type Spacing = fixed(Size) | listed(List<Size>)

fn Spacing.start(self, at: Size) -> Int {
  match self {
    :fixed(size) => at * size
    :listed(starts) => starts[at]
  }
}

// Whether this cuts `total` bytes into `count` values.
spec fn Spacing.divides(self, total: Int, count: Int) -> Bool {
  match self {
    :fixed(size) => total == count * size
    :listed(starts) => starts.size == count + 1
      and starts[count] == total
      and every at in 0..count { starts[at] <= starts[at + 1] <= total }
  }
}

fn Column.new(field_type: FieldType) -> Column {
  spacing: Spacing = if field_type is :text(_) { :listed([0]) } else { :fixed(field_type.size()) }
  Column { blank: field_type.empty_value(), spacing }
}

// The value of the row `@rows[at]`.
fn Column.stored(self, at: Size) -> [u8] { @values[@spacing.start(at)..@spacing.start(at + 1)] }

// Every record of the sample in order, each as its values listed by column.
pub spec fn Sample.records(self) -> List<List<List<u8>>> {
  @batches.flat_map(batch => batch.records())
}

pub spec fn Batch.records(self) -> List<List<List<u8>>> {
  claim result.size == @record_count
  claim every row in 0..@record_count { result[row] == @record(row) }

  range_list(0, @record_count).map(row => @record(row))
}

pub spec fn Batch.record(self, row: Int) -> List<List<u8>> {
  @columns.map(column => column.value(row))
}

spec fn Column.value(self, row: Int) -> List<u8> {
  opaque
  at = @rows.find_where(stored => stored == row) else return @blank
  match @spacing {
    :fixed(size) => @values[at * size..(at + 1) * size]
    :listed(starts) => @values[starts[at]..starts[at + 1]]
  }
}

// Whether these values are one for each field, and each stands for a cell.
pub spec fn are_cells(fields: [Field], values: [List<u8>]) -> Bool {
  values.size == fields.size
    and every column, field in fields { field.field_type.cell_of(values[column]) is not none }
}

pub spec fn cells_of(fields: [Field], values: [List<u8>]) -> List<List<u8>> {
  claim result.size == fields.size

  range_list(0, fields.size)
    .map(column => fields.get(column)?.field_type.cell_of(values.get(column) else []) else [])
}

pub proof fn records_are_cells(sample: Sample) {
  claim every values in sample.records() { are_cells(sample.fields, values) }
}

// Whether every record has a value for each field, and each value stands for a cell.
pub spec fn Batch.suits(self, fields: [Field]) -> Bool {
  @columns.size == fields.size
    and every index, column in @columns { column.suits(fields[index].field_type, @record_count) }
}

spec fn Column.suits(self, field_type: FieldType, count: Int) -> Bool {
  (if @spacing is :fixed(size) { field_type is not :text(_) and size == field_type.size() })
    and (not field_type.may_be_blank() or field_type.cell_of(@blank) == some([]))
    and (every row in @rows { row < count })
    and every row in 0..count { field_type.cell_of(@value(row)) is not none }
}

// The header names each field once, in any order. `batch_bytes` doesn't affect the records.
pub fn parse(fields: [Field], file: Str, batch_bytes: Size = 1 << 20) -> Sample fails InputError {
  proved require declarations.have_distinct_names(fields)
  claim if succeeds { result.fields == fields }

  text = declarations.without_byte_order_mark(file)
  columns = read_header(fields, text)

  // The first batch has the header, however many blank lines come before it.
  header_start = text.bytes.skip(0, line_breaks)
  cuts = split.split_offsets(text.bytes, batch_bytes).filter(cut => cut > header_start)
  bounds: List<Size> = [0] + cuts + [text.size]
  batches = parallel.filled_by(bounds.size - 1, index => {
    start = bounds[index]
    rows = text.slice(start, bounds[index + 1]) else panic("a batch ends after a line feed")
    read_batch(fields, columns, rows, has_header: index == 0) catch e {
      fail InputError {
        ..e,
        line: e.line.map(line => line + text.bytes[..start].count(b => b == '\n')),
      }
    }
  })

  Sample { fields: copy fields, batches }
}

fn read_header(fields: [Field], text: Str) -> List<Size> {
  proved require declarations.have_distinct_names(fields)
  claim if succeeds { is_one_for_each(result, fields.size) }

  var rows = Rows.new(text)
  rows.go_to_header()
  match_columns(fields, rows.reader.row, rows.reader.line)
}

// Returns the column of the field that each cell of a row belongs to.
fn match_columns(fields: [Field], names: [Text], line: Int) -> List<Size> {
  proved require declarations.have_distinct_names(fields)
  claim if succeeds {
    is_one_for_each(result, fields.size) and result.size == names.size
  }

  claim if succeeds {
    every index, name in names { fields[result[index]].name == name }
  }

  claim if names_each_once(fields, names) { succeeds }

  var unseen = Map<Text, Size>(), columns = List<Size>()
  for column, field in fields {
    invariant unseen.size == column
      and every at in 0..column { unseen.get(fields[at].name) == some(at) }
    invariant every name, at in unseen { at < column and fields[at].name == name }

    unseen[field.name] = column
  }

  for index, name in names {
    invariant columns.size == index and unseen.size + index == fields.size
    invariant every key, at in unseen { at < fields.size and fields[at].name == key }
    invariant every i, at in columns {
      at < fields.size and fields[at].name == names[i] and not unseen.has(names[i])
    }

    invariant every j in 0..index {
      every i in 0..j { columns[i] != columns[j] }
    }

    invariant every at, field in fields { unseen.has(field.name) or columns.has(at) }

    column = unseen.swap_remove(name) else {
      problem = if fields.any(field => field.name == name) {
        "is repeated"
      } else {
        "isn't declared"
      }

      fail InputError { line, message: "the column \"{name}\" {problem}" }
    }

    columns.push(column)
  }

  if fields.first_where(field => unseen.has(field.name)) is some(missing) {
    fail InputError { line, message: "there's no column for \"{missing.name}\"" }
  }

  columns
}

spec fn names_each_once(fields: [Field], names: [Text]) -> Bool {
  (every field in fields { names.has(field.name) })
    and (every name in names {
      any field in fields { field.name == name }
    })
    and every j in 0..names.size {
      every i in 0..j { names[i] != names[j] }
    }
}

spec fn is_one_for_each(columns: [Size], count: Int) -> Bool {
  columns.size == count
    and (every column in columns { column < count })
    and (every j in 0..count {
      every i in 0..j { columns[i] != columns[j] }
    })
    and every column in 0..count { columns.has(column) }
}

// `nulls` says which cells of the reader's row are empty and have no quotes.
type Rows { reader: csv.Reader, nulls: List<Bool> = [] }

// The other readers would drop a byte-order mark that begins a batch's first cell, and the blank
// line that is a record of one blank field.
fn Rows.new(text: Str) -> Rows { Rows { reader: csv.reader_with_blank_lines(text, ',') } }

fn Rows.next(edit self) -> Bool {
  @reader.next_with_nulls(edit @nulls) catch e {
    fail InputError { line: e.line, message: "{e.kind.message()}" }
  }
}

fn Rows.is_at_blank_line(self) -> Bool { @nulls == [true] }

fn Rows.go_to_header(edit self) {
  while @next() {
    if not @is_at_blank_line() { return }
  }

  fail InputError("there's no header row")
}

// A failure's line is counted from the start of `text`.
fn read_batch(fields: [Field], columns: [Size], text: Str, has_header: Bool) -> Batch {
  proved require is_one_for_each(columns, fields.size)
  claim if succeeds { result.suits(fields) }

  var batch = Batch { record_count: 0, columns: fields.map(field => Column.new(field.field_type)) }
  var rows = Rows.new(text)
  if has_header { rows.go_to_header() }
  while rows.next() {
    reader = rows.reader
    if reader.row.size == columns.size {
      batch.add(fields, columns, reader.row, reader.line)
    } else if not rows.is_at_blank_line() {
      message = "expected {columns.size.with_noun("cell", "cells")}, but found {reader.row.size}"
      fail InputError { line: reader.line, message }
    }
  }

  batch
}

fn Batch.add(edit self, fields: [Field], columns: [Size], cells: [Text], line: Int) {
  proved require is_one_for_each(columns, fields.size), cells.size == columns.size, @suits(fields)

  // The row becomes one more record, with each cell in its own field, and no other record changes.
  spec last = old @record_count
  claim if succeeds { @record_count == last + 1 and @suits(fields) }
  claim if succeeds {
    every index, column in columns {
      fields[column].field_type.cell_of(@record(last)[column]) == some(cells[index].bytes)
    }
  }

  claim if succeeds {
    every row in 0..last { @record(row) == (old self).record(row) }
  }

  // A row is refused only if one of its cells has no value in its field's type.
  claim every values: List<List<u8>> {
    if values.size == cells.size and every index, column in columns {
      fields[column].field_type.cell_of(values[index]) == some(cells[index].bytes)
    } {
      succeeds
    }
  }

  for index, cell in cells {
    invariant @record_count == last and @columns.size == fields.size
    invariant every i in index..columns.size { @columns[columns[i]] == (old @columns)[columns[i]] }
    invariant every i in 0..index {
      @columns[columns[i]].extends(
        (old @columns)[columns[i]],
        fields[columns[i]].field_type,
        cells[i],
        last,
      )
    }

    field = fields[columns[index]]
    if not @columns[columns[index]].add(field.field_type, cell, @record_count) {
      fail InputError { line, message: "\"{field.name}\" must be {field.field_type.expectation()}" }
    }
  }

  @record_count += 1
}

// Adds the cell of a new last record. Returns false if the type refuses it.
inline fn Column.add(edit self, field_type: FieldType, cell: Str, row: Size) -> Bool {
  proved require @suits(field_type, row)
  claim if result { @extends(old self, field_type, cell, row) }
  claim every value: List<u8> { result or field_type.cell_of(value) != some(cell.bytes) }

  if cell.is_empty() and field_type.may_be_blank() { return true }
  if not field_type.encode(cell, edit @values) { return false }
  @rows.push(u32(row))
  if edit @spacing is :listed(starts) { starts.push(@values.size) }
  true
}

spec fn Column.extends(self, before: Column, field_type: FieldType, cell: [u8], row: Int) -> Bool {
  @suits(field_type, row + 1)
    and field_type.cell_of(@value(row)) == some(cell)
    and every earlier in 0..row { @value(earlier) == before.value(earlier) }
}

// Calls `visit` with each record's row and its values, listed by column.
pub fn Batch.each_record(self, visit: fn(Int, [[u8]])) {
  var values: List<[u8]> = @columns.map(column => column.blank[..])
  var used = List.filled(@columns.size, 0)
  for row in 0..@record_count {
    invariant values.size == @columns.size and used.size == @columns.size
    invariant every i, column in @columns { column.has_before(row, used[i]) }

    for index, column in @columns {
      invariant every i in index..@columns.size { @columns[i].has_before(row, used[i]) }
      invariant every i in 0..index { values[i] == @columns[i].value(row) }

      at = used[index]
      if at < column.rows.size and column.rows[at] == row {
        values[index] = column.stored(at)
        used[index] = at + 1
      } else {
        values[index] = column.blank[..]
      }
    }

    visit(row, values)
  }
}

// Whether just `count` of the stored values are for earlier rows.
spec fn Column.has_before(self, row: Int, count: Int) -> Bool {
  0 <= count <= @rows.size and every at, stored in @rows { (at < count) == (stored < row) }
}

pub fn Sample.record_count(self) -> Size {
  claim result == @records().size

  @batches.sum(batch => batch.record_count)
}

// Lists each field's commonest value. A tie goes to a blank, and otherwise to the first one seen.
pub fn Sample.commonest_values(self) -> List<List<u8>> {
  parallel.filled_by(@fields.size, column => @commonest_value(column))
}

fn Sample.commonest_value(self, column: Size) -> List<u8> {
  field_type = @fields[column].field_type
  blanks = @record_count() - @batches.sum(batch => batch.columns[column].rows.size)
  if 2 * blanks >= @record_count() { return field_type.empty_value() }

  var counts = Map<[u8], Int>()
  for batch in @batches {
    cells = batch.columns[column]
    for at in 0..cells.rows.size { counts.increment(cells.stored(at)) }
  }

  var commonest = field_type.empty_value(), most = blanks
  for value, count in counts {
    if count > most { (commonest, most) = (copy value, count) }
  }

  commonest
}
