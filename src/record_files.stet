// Writes shortened records to a file, and turns such a file back into CSV.
//
//   8 bytes   the signature. Eight is the largest alignment, so the first record is aligned
//   …         the records, one after another
//   …         each record's length in boundaries, which takes `length_size` bytes
//   8 bytes   the number of records
//   4 bytes   the layout's fingerprint
//   4 bytes   the CRC-32 of everything before it
//
// Numbers are little-endian. The lengths are kept apart so that they cost no padding.
part promises/record_files, proofs/record_files

import crc
import csv
import parallel
import ./declarations { Field }
import ./layouts { Layout, Schema }
import ./samples { Batch, Sample }

const signature = "TAILS 1\n"
const records_per_job = 4096
const zeros = [u8(0); 4096]

// The trailer is the last three numbers. These are its size, and where each starts within it.
const trailer_size = 16
const count_at = 0
const fingerprint_at = 8
const checksum_at = 12

pub table Problem | message: Str {
  not_records     | "it isn't a file of shortened records"
  damaged         | "it's damaged or incomplete"
  other_layout    | "it was written with another layout"
}

// The bytes that a file has besides its records. This doesn't depend on the order of the fields,
// so shorter records always make a shorter file.
pub fn overhead(schema: Schema, record_count: Size) -> Int {
  claim result == overhead_spec(schema, record_count)

  signature.size + record_count * length_size(schema) + trailer_size
}

// The bytes that a length needs, if the order has the most padding that any could.
fn length_size(schema: Schema) -> Int {
  claim result == length_size_spec(schema) and result <= 8

  byte_count(u64(schema.most_bytes().ceil_div(schema.boundary)))
}

fn byte_count(number: u64) -> Int {
  claim result == byte_count_spec(number) and result <= 8

  number.bit_width().ceil_div(8)
}

fn fingerprint(layout: Layout) -> u32 {
  var checksum = crc.crc32(0, u64(layout.schema.boundary).le_bytes())
  for column, field in layout.schema.fields {
    // How a layout grew decides the width of its lengths, even where it moves no field.
    if layout.schema.grew_from.has(column) { checksum = crc.crc32(checksum, "grew\n") }
    offset = layout.slots[column].offset
    checksum = crc.crc32(checksum, "{field.name}: {field.field_type.name()} at {offset}\n")
    checksum = add_padded(checksum, layout.schema.defaults[column], field.field_type.size())
  }

  // Names alone can't tell a renamed layout from one whose fields only came to be called the same.
  for renaming in layout.schema.renamed {
    checksum = crc.crc32(checksum, "renamed with {renaming.field_count} fields\n")
    for rename in renaming.renames {
      checksum = crc.crc32(checksum, "{rename.column} was {rename.old_name}\n")
    }
  }

  checksum
}

// Adds a value to a checksum as a record would hold it, without making room for all its padding.
fn add_padded(earlier: u32, value: [u8], size: Size) -> u32 {
  var checksum = crc.crc32(earlier, value)
  for at in value.size..size by zeros.size {
    checksum = crc.crc32(checksum, zeros.first_items(size - at))
  }

  checksum
}

// Returns the file in pieces, which spares copying them into one list.
pub fn encode(layout: Layout, sample: Sample) -> List<List<u8>> {
  claim fingerprint(layout) returns _
  claim joined(result)
    == file_of(layout.schema, fingerprint(layout), shortened(layout, sample.records()))
  claim result.sum(piece => piece.size)
      == layout.trimmed_total(sample.records())
        + overhead_spec(layout.schema, sample.records().size) by {
    size_of_joined(result)
    size_of_file(layout, fingerprint(layout), sample.records())
  }

  var pieces: List<List<u8>> = [copy signature.bytes], ending = List<u8>()
  converted = parallel.map(sample.batches, batch => encode_batch(layout, batch))
  for at, (records, lengths) in take converted {
    spec done = sample.batches[..at].flat_map(batch => batch.records())

    invariant joined(pieces) == signature.bytes + joined(shortened(layout, done))
    invariant ending == lengths_of(layout.schema, shortened(layout, done))

    spec next = sample.batches[at].records()
    proof parts_join(layout, done, next)
    pieces.push(records)
    ending.extend(lengths)
  }

  put_number(edit ending, u64(sample.record_count()), 8)
  put_number(edit ending, fingerprint(layout), 4)
  pieces.push(ending)

  var checksum = List<u8>()
  put_number(edit checksum, checksum_of(pieces), 4)
  pieces.push(checksum)
  pieces
}

fn checksum_of(pieces: [List<u8>]) -> u32 {
  claim result == crc.crc32_of(0, joined(pieces))

  var checksum = u32(0)
  for piece in pieces { checksum = crc.crc32(checksum, piece) }

  checksum
}

fn encode_batch(layout: Layout, batch: Batch) -> (List<u8>, List<u8>) {
  claim result.0 == joined(shortened(layout, batch.records()))
  claim result.1 == lengths_of(layout.schema, shortened(layout, batch.records()))

  width = length_size(layout.schema)
  var records = List<u8>(), lengths = List<u8>()
  batch.each_record((row, values) => {
    invariant records == joined(shortened(layout, batch.records()[..row]))
    invariant lengths == lengths_of(layout.schema, shortened(layout, batch.records()[..row]))

    prove batch.records()[row] == values
    proof parts_with_next(layout, batch.records(), row)
    size = layout.shorten(values, edit records)
    proof layouts.size_is_bounded(layout, layout.schema.filled_columns_spec(values))
    put_number(edit lengths, u64(size / layout.schema.boundary), width)
  })

  (records, lengths)
}

fn put_number(edit out: List<u8>, number: u64, width: Size) {
  // Only zeros are cut off.
  proved require width <= 8 and number < pow256(width)
  claim out == old out + bytes_of(number, width)

  out.extend(number.le_bytes()[..width])
  prove little_endian(out[old out.size..]) == number
  proof little_endian_same(out[old out.size..], bytes_of(number, width))
}

// Returns the CSV in pieces, with a header and with all the layout's columns in order. The file may
// have been written with any layout that this one grew or was renamed from.
pub fn decode(layout: Layout, file: [u8]) -> List<Text> fails Problem {
  spec writer = writer_of(layout, file)
  claim writer_of(layout, file) returns _
  claim if succeeds { is_sealed(file, fingerprint(writer)) }
  claim every stored: Stored {
    if is_file_for(file, writer, fingerprint(writer), stored.records)
        and are_readable(layout, stored.records) {
      succeeds
        and result.flat_map(piece => piece.bytes)
          == csv_of(layout.schema.fields, restored(layout, stored.records))
    }
  }

  records = split(writer_of(layout, file), file)
  var header = ""
  add_line(edit header, layout.schema.fields.map(field => field.name))

  var pieces = csv_pieces(layout, records)
  pieces.insert(0, header)
  pieces
}

// Which of `layout` and those that it descends from has the file's fingerprint. If none does, it's
// `layout`, and `split` says what's wrong.
fn writer_of(layout: Layout, file: [u8]) -> Layout {
  claim layout.descends_from(result)
  claim if is_sealed(file, fingerprint(layout)) { result == layout }
  claim every earlier: Layout {
    if layout.descends_from(earlier)
        and fingerprint(earlier) returns mark
        and is_sealed(file, mark) {
      fingerprint(result) returns _ and fingerprint(result) == mark
    }
  }

  mark = stored_fingerprint(file) else return layout

  // With no history there's no other candidate, so this spares working out a fingerprint that
  // `split` needs again. That's slow for a very wide field, since it covers all the padding.
  if layout.schema.step_count() == 0 {
    proof layouts.only_ancestor_at_its_step(layout, layout)
    return layout
  }

  var candidate = layout
  while fingerprint(candidate) != mark {
    invariant every other: Layout {
      if layout.descends_from(other)
          and other.schema.step_count() > candidate.schema.step_count()
          and fingerprint(other) returns other_mark {
        other_mark != mark
      }
    }

    proof layouts.only_ancestor_at_its_step(layout, candidate)
    earlier = candidate.previous() else return layout
    proof layouts.steps_add_up(layout, candidate, earlier)
    candidate = earlier
  }

  candidate
}

// The fingerprint in a file's trailer, before anything about the file has been checked.
fn stored_fingerprint(file: [u8]) -> u32? { file.le32(file.size - trailer_size + fingerprint_at) }

fn csv_pieces(layout: Layout, records: [[u8]]) -> List<Text> fails Problem {
  claim if are_readable(layout, records) { succeeds }
  claim if succeeds {
    result.flat_map(piece => piece.bytes)
      == csv_lines(layout.schema.fields, restored(layout, records))
  }

  pieces = parallel.filled_by(records.size.ceil_div(records_per_job), job => {
    csv_rows(layout, records[job * records_per_job..].first_items(records_per_job))
  })

  proof shares_join(layout, records, pieces, pieces.size)
  pieces
}

// Checks the file, and finds its records.
fn split(layout: Layout, file: [u8]) -> List<[u8]> fails Problem {
  claim every stored: Stored {
    if is_file_for(file, layout, fingerprint(layout), stored.records) {
      succeeds and result == stored.records
    }
  }

  // Nothing is accepted without a true checksum and this layout's fingerprint.
  claim if succeeds { is_sealed(file, fingerprint(layout)) }

  mark = fingerprint(layout)
  prove every stored: Stored {
    if is_file_for(file, layout, mark, stored.records) {
      has_parts(file, layout.schema, mark, stored.records)
    }
  } by {
    if is_file_for(file, layout, mark, stored.records) {
      parts_of_file(file, layout, mark, stored.records)
    }
  }

  (body, count) = unseal(file, mark)

  // A file can have a true checksum and still lie, so every size is checked before it's used.
  width = length_size(layout.schema)
  if count > body.size / width { fail :damaged }
  lengths_start = body.size - Int(count) * width
  cut_records(layout, body[..lengths_start], body[lengths_start..], Int(count), width)
}

// Returns what's between the signature and the trailer, and the number of records.
fn unseal(file: [u8], mark: u32) -> ([u8], u64) fails Problem {
  claim never panics
  claim succeeds == is_sealed(file, mark)
  claim if succeeds {
    result.0 == file[8..file.size - 16]
      and result.1 == little_endian(file[file.size - 16..file.size - 8])
  }

  if not file.starts_with(signature) { fail :not_records }
  trailer = file.size - trailer_size
  if trailer < signature.size { fail :damaged }
  checked = file[..trailer + checksum_at]
  if crc.crc32(0, checked) != file.load_le32(trailer + checksum_at) { fail :damaged }
  if stored_fingerprint(file) != mark { fail :other_layout }
  (file[signature.size..trailer], file.load_le64(trailer + count_at))
}

// Cuts `bytes` into `count` records, by the lengths that are stored for them.
fn cut_records(layout: Layout, bytes: [u8], lengths: [u8], count: Size, width: Size) -> List<[u8]>
    fails Problem {
  proved require width == length_size_spec(layout.schema) and width <= 8
  proved require lengths.size == count * width
  claim every stored: Stored {
    if are_parts(layout, bytes, lengths, count, stored.records) {
      succeeds and result == stored.records
    }
  }

  boundary = layout.schema.boundary
  longest = layout.full_size() / boundary
  var records = List<[u8]>(), start: Size = 0
  for at in 0..count {
    invariant every stored: Stored {
      if are_parts(layout, bytes, lengths, count, stored.records) {
        records == stored.records[..at] and start == joined(stored.records[..at]).size
      }
    }

    length = lengths[at * width..(at + 1) * width].load_le64_padded()
    prove every stored: Stored {
      if are_parts(layout, bytes, lengths, count, stored.records) {
        length <= longest
          and length * boundary == stored.records[at].size
          and start + stored.records[at].size <= bytes.size
          and bytes[start..start + stored.records[at].size] == stored.records[at]
      }
    } by {
      if are_parts(layout, bytes, lengths, count, stored.records) {
        length_reads_back(layout, stored.records, at)
        piece_of_joined(stored.records, at)
      }
    }

    if length > longest { fail :damaged }
    size = Int(length) * boundary
    if size > bytes.size - start { fail :damaged }
    records.push(bytes[start..start + size])
    start += size
  }

  if start < bytes.size { fail :damaged }
  records
}

fn csv_rows(layout: Layout, records: [[u8]]) -> Text fails Problem {
  spec fields = layout.schema.fields
  claim succeeds == are_readable(layout, records)
  claim if succeeds { result.bytes == csv_lines(fields, restored(layout, records)) }

  var rows = "", cells: List<Text> = List.filled(layout.slots.size, "")
  for record in records {
    read_cells(layout, record, edit cells)
    add_line(edit rows, cells)
  }

  rows
}

fn read_cells(layout: Layout, record: [u8], edit cells: [Text]) fails Problem {
  spec fields = layout.schema.fields
  spec values = layout.values_in(record)
  require cells.size == layout.slots.size
  claim succeeds == samples.are_cells(fields, values)
  claim if succeeds {
    cells.map(cell => cell.bytes) == samples.cells_of(fields, values)
  }

  for column, field in layout.schema.fields {
    invariant every i in 0..column {
      fields[i].field_type.cell_of(values[i]) == some(cells[i].bytes)
    }

    cells[column].clear()
    if not field.field_type.decode(layout.value(record, column), edit cells[column]) {
      fail :damaged
    }
  }
}

fn add_line(edit out: Text, cells: [Text]) {
  claim out.bytes == (old out).bytes + csv_line(cells.map(cell => cell.bytes))

  proof cells_match_the_library(cells, cells.size)
  csv.add_exact_row(edit out, cells, ',', :lf)
}
