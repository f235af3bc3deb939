// What README.md promises about records.bin, and then the file and the CSV that those promises are
// about. None of this is built into the program.
part of record_files

// Reading the file gives every cell of every record, in order, under its own heading.
pub proof fn sample_reads_back(layout: Layout, sample: Sample, file: [u8]) {
  require layout.schema.fields == sample.fields, sample.fields.size > 0
  claim if encode(layout, sample) returns written and file == joined(written) {
    not (decode(layout, file) fails _)
  }

  claim if encode(layout, sample) returns written
      and file == joined(written)
      and decode(layout, file) returns pieces {
    pieces.flat_map(piece => piece.bytes) == csv_of(sample.fields, sample.records())
  }

  spec stored = Stored { records: shortened(layout, sample.records()) }
  samples.records_are_cells(sample)
  records_are_restored(layout, sample.records())
  prove are_readable(layout, stored.records)
  prove if encode(layout, sample) returns written
      and file == joined(written)
      and fingerprint(layout) returns mark {
    is_file_for(file, layout, mark, stored.records)
  }
}

// A grown or renamed layout reads an earlier one's file under its own headings, with defaults for
// the fields that were added since.
pub proof fn old_sample_reads_back(layout: Layout, earlier: Layout, sample: Sample, file: [u8]) {
  require layout.descends_from(earlier), earlier.schema.fields == sample.fields
  require sample.fields.size > 0
  require samples.are_cells(layout.schema.fields, layout.schema.defaults)

  // Fingerprints have 32 bits, so nothing rules out that two in one line of descent are the same.
  require every other: Layout {
    if layout.descends_from(other)
        and fingerprint(other) returns mark
        and fingerprint(earlier) returns earlier_mark {
      other == earlier or mark != earlier_mark
    }
  }

  claim if encode(earlier, sample) returns written and file == joined(written) {
    not (decode(layout, file) fails _)
  }

  claim if encode(earlier, sample) returns written
      and file == joined(written)
      and decode(layout, file) returns pieces {
    pieces.flat_map(piece => piece.bytes)
      == csv_of(layout.schema.fields, with_defaults(layout.schema, sample.records()))
  }

  spec stored = Stored { records: shortened(earlier, sample.records()) }
  samples.records_are_cells(sample)
  records_are_restored(earlier, sample.records())
  old_records_are_restored(layout, earlier, sample.records())
  prove if encode(earlier, sample) returns written
      and file == joined(written)
      and fingerprint(earlier) returns mark {
    is_file_for(file, earlier, mark, stored.records) and is_sealed(file, mark)
  }

  prove if encode(earlier, sample) returns written
      and file == joined(written)
      and fingerprint(earlier) returns _
      and writer_of(layout, file) returns writer {
    writer == earlier
  }
}

// The same records make a file of the same size, whatever their fields are called.
pub proof fn a_rename_keeps_the_size(renamed: Layout, kept: Layout, after: Sample, before: Sample) {
  require renamed.differs_only_in_names(kept), after.records() == before.records()
  claim if encode(renamed, after) returns new_file and encode(kept, before) returns old_file {
    new_file.sum(piece => piece.size) == old_file.sum(piece => piece.size)
  }

  layouts.sizes_ignore_names(renamed, kept, before.records())
}

// If any one byte of a file that was accepted is changed, no layout reads it.
pub proof fn a_changed_byte_is_refused(
  layout: Layout,
  other: Layout,
  file: [u8],
  at: Size,
  byte: u8,
) {
  require at < file.size, byte != file[at]
  claim if decode(layout, file) returns _ {
    not (decode(other, file.with_item_at(at, byte)) returns _)
  }

  spec end = file.size - 4
  if at < end { crc.crc32_shows_change(0, file[..end], at, byte) }
}

// ## The file

// The file that holds these shortened records, where `mark` is the layout's fingerprint.
spec fn file_of(schema: Schema, mark: u32, records: [List<u8>]) -> List<u8> {
  checked = signature.bytes
    + joined(records)
    + lengths_of(schema, records)
    + bytes_of(records.size, 8)
    + bytes_of(mark, 4)
  checked + bytes_of(crc.crc32_of(0, checked), 4)
}

spec fn shortened(layout: Layout, records: [List<List<u8>>]) -> List<List<u8>> {
  records.map(values => layout.record_of(values))
}

spec fn lengths_of(schema: Schema, records: [List<u8>]) -> List<u8> {
  records.flat_map(record => bytes_of(record.size / schema.boundary, length_size_spec(schema)))
}

// The fewest bytes that hold the longest length that any order could need.
spec fn length_size_spec(schema: Schema) -> Int {
  byte_count_spec((schema.most_bytes_spec() + schema.boundary - 1) / schema.boundary)
}

spec fn byte_count_spec(number: Int) -> Int {
  claim result >= 0 and number < pow256(result)

  if number <= 0 { 0 } else { 1 + byte_count_spec(number / 256) }
}

// The lowest `count` bytes of a number, in little-endian.
spec fn bytes_of(number: Int, count: Int) -> List<u8> {
  decreases count
  claim result.size == max(count, 0)
  claim if 0 <= number < pow256(count) { little_endian(result) == number }

  if count <= 0 or number < 0 { return repeated_byte(0, max(count, 0)) }
  [u8(number % 256)] + bytes_of(number / 256, count - 1)
}

spec fn joined(pieces: [List<u8>]) -> List<u8> { pieces.flat_map(piece => piece) }

pub spec fn overhead_spec(schema: Schema, record_count: Int) -> Int {
  8 + record_count * length_size_spec(schema) + 16
}

// Whether a file has the signature, this fingerprint and a true checksum.
spec fn is_sealed(file: [u8], mark: u32) -> Bool {
  file.size >= 24
    and file[..8] == signature.bytes
    and little_endian(file[file.size - 8..file.size - 4]) == mark
    and little_endian(file[file.size - 4..]) == crc.crc32_of(0, file[..file.size - 4])
}

// Any list of shortened records, however long.
spec data Stored { records: List<List<u8>> }

// Whether this is the file that holds these records, and each ends at a boundary of the layout.
spec fn is_file_for(file: [u8], layout: Layout, mark: u32, records: [List<u8>]) -> Bool {
  layout.slots.size > 0
    and file == file_of(layout.schema, mark, records)
    and every record in records { fits(layout, record.size) }
}

spec fn fits(layout: Layout, size: Int) -> Bool {
  size % layout.schema.boundary == 0 and size <= layout.trimmed_size_spec(layout.order)
}

// Whether these are the bytes, the lengths and the count that a file has for these records.
spec fn are_parts(
  layout: Layout,
  bytes: [u8],
  lengths: [u8],
  count: Int,
  records: [List<u8>],
) -> Bool {
  records.size == count
    and bytes == joined(records)
    and lengths == lengths_of(layout.schema, records)
    and every record in records { fits(layout, record.size) }
}

// ## The CSV

// A header, and then a line for each record.
pub spec fn csv_of(fields: [Field], records: [List<List<u8>>]) -> List<u8> {
  csv_line(fields.map(field => field.name.bytes)) + csv_lines(fields, records)
}

spec fn csv_lines(fields: [Field], records: [List<List<u8>>]) -> List<u8> {
  records.flat_map(values => csv_line(samples.cells_of(fields, values)))
}

spec fn csv_line(cells: [List<u8>]) -> List<u8> { csv_cells(cells, cells.size) + "\n" }

spec fn csv_cells(cells: [List<u8>], count: Int) -> List<u8> {
  decreases count

  cell = cells.get(count - 1) else return []
  csv_cells(cells, count - 1)
    + (if count > 1 { [','] } else { [] })
    + csv.format_cell(cell, cells.size == 1, ',')
}

// The values that these shortened records are read as.
spec fn restored(layout: Layout, records: [List<u8>]) -> List<List<List<u8>>> {
  records.map(record => layout.values_in(record))
}

spec fn are_readable(layout: Layout, records: [List<u8>]) -> Bool {
  every record in records {
    samples.are_cells(layout.schema.fields, layout.values_in(record))
  }
}

// These records, each with the defaults of the columns that it doesn't have.
spec fn with_defaults(schema: Schema, records: [List<List<u8>>]) -> List<List<List<u8>>> {
  records.map(values => values + schema.defaults[min(values.size, schema.defaults.size)..])
}
