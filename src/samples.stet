// Reads sample records from CSV, and finds each field's commonest value.
//
// Most cells are blank, so only the others are stored. The records are kept in batches, which are
// read and worked on in parallel.
import csv
import parallel
import csv/split
import ./declarations { Field, InputError }

pub type Sample { pub readonly fields: List<Field>, pub readonly batches: List<Batch> }
pub type Batch { pub readonly record_count: Size, columns: List<Column> }

// A field's cells in one batch. `values` has the bytes for each of `rows`, and the rest are blank.
type Column { blank: List<u8>, rows: List<u32> = [], values: List<u8> = [] }

// The header names each field once, in any order. `batch_bytes` doesn't affect the records.
pub fn parse(fields: [Field], file: Str, batch_bytes: Size = 1 << 20) -> Sample fails InputError {
  text = declarations.without_byte_order_mark(file)
  columns = read_header(fields, text)
  bounds: List<Size> = [0] + split.split_offsets(text.bytes, batch_bytes) + [text.size]
  batches = parallel.filled_by(bounds.size - 1, index => {
    start = bounds[index]
    rows = text.slice(start, bounds[index + 1]) else panic("a batch ends after a line feed")
    read_batch(fields, columns, rows, has_header: index == 0) catch e {
      fail InputError {
        ..e,
        line: e.line.map(line => line + text.bytes[..start].count(b => b == '\n')),
      }
    }
  })

  Sample { fields: copy fields, batches }
}

// Returns the column of the field that each cell of a row belongs to.
fn read_header(fields: [Field], text: Str) -> List<Size> {
  var reader = csv.reader_with_blank_lines(text, ',')
  if not next_row(edit reader) {
    fail InputError { line: none, message: "there's no header row" }
  }

  var unseen = Map<Text, Size>(), columns = List<Size>()
  for column, field in fields { unseen[field.name] = column }
  for name in reader.row {
    column = unseen.swap_remove(name) else {
      problem = if fields.any(field => field.name == name) {
        "is repeated"
      } else {
        "isn't declared"
      }

      fail InputError { line: 1, message: "the column \"{name}\" {problem}" }
    }

    columns.push(column)
  }

  if fields.first_where(field => unseen.has(field.name)) is some(missing) {
    fail InputError { line: 1, message: "there's no column for \"{missing.name}\"" }
  }

  columns
}

fn next_row(edit reader: csv.Reader) -> Bool {
  reader.next() catch e {
    fail InputError { line: e.line, message: "{e.kind.message()}" }
  }
}

// A failure's line is counted from the start of `text`.
fn read_batch(fields: [Field], columns: [Size], text: Str, has_header: Bool) -> Batch {
  var batch = Batch {
    record_count: 0,
    columns: fields.map(field => Column { blank: field.field_type.empty_value() }),
  }

  // The other readers would drop a byte-order mark that begins a batch's first cell, and the blank
  // line that is a record of one blank field.
  var reader = csv.reader_with_blank_lines(text, ',')
  if has_header { _ = next_row(edit reader) }
  while next_row(edit reader) {
    if reader.row.size == columns.size {
      batch.add(fields, columns, reader.row, reader.line)
    } else if reader.row != [""] {
      message = "expected {columns.size.with_noun("cell", "cells")}, but found {reader.row.size}"
      fail InputError { line: reader.line, message }
    }
  }

  batch
}

fn Batch.add(edit self, fields: [Field], columns: [Size], cells: [Text], line: Int) {
  for index, cell in cells {
    field = fields[columns[index]]
    if cell.is_empty() and field.field_type.may_be_blank() { continue }

    edit column = @columns[columns[index]]
    if not field.field_type.encode(cell, edit column.values) {
      fail InputError { line, message: "\"{field.name}\" must be {field.field_type.expectation()}" }
    }

    column.rows.push(u32(@record_count))
  }

  @record_count += 1
}

// Calls `visit` with the values of each record in turn, listed by column.
pub fn Batch.each_record(self, visit: fn([[u8]])) {
  var values: List<[u8]> = @columns.map(column => column.blank[..])
  var used = List.filled(@columns.size, 0)
  for row in 0..@record_count {
    for index, column in @columns {
      at = used[index]
      if at < column.rows.size and column.rows[at] == row {
        size = column.blank.size
        values[index] = column.values[at * size..(at + 1) * size]
        used[index] = at + 1
      } else {
        values[index] = column.blank[..]
      }
    }

    visit(values)
  }
}

pub fn Sample.record_count(self) -> Size { @batches.sum(batch => batch.record_count) }

// Lists each field's commonest value. A tie goes to a blank, and otherwise to the first one seen.
pub fn Sample.commonest_values(self) -> List<List<u8>> {
  parallel.filled_by(@fields.size, column => @commonest_value(column))
}

fn Sample.commonest_value(self, column: Size) -> List<u8> {
  field_type = @fields[column].field_type
  blanks = @record_count() - @batches.sum(batch => batch.columns[column].rows.size)
  if 2 * blanks >= @record_count() { return field_type.empty_value() }

  var counts = Map<[u8], Int>()
  for batch in @batches {
    for value in batch.columns[column].values.chunks(field_type.size()) { counts.increment(value) }
  }

  var commonest = field_type.empty_value(), most = blanks
  for value, count in counts {
    if count > most { (commonest, most) = (copy value, count) }
  }

  commonest
}
