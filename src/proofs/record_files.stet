// The lemmas behind the claims of record_files.stet.
part of record_files

proof fn parts_join(layout: Layout, a: [List<List<u8>>], b: [List<List<u8>>]) {
  claim joined(shortened(layout, a + b))
    == joined(shortened(layout, a)) + joined(shortened(layout, b))
  claim lengths_of(layout.schema, shortened(layout, a + b))
    == lengths_of(layout.schema, shortened(layout, a))
      + lengths_of(layout.schema, shortened(layout, b))
}

proof fn parts_with_next(layout: Layout, records: [List<List<u8>>], at: Int) {
  require 0 <= at < records.size

  spec record = layout.record_of(records[at])
  claim joined(shortened(layout, records[..at + 1]))
    == joined(shortened(layout, records[..at])) + record
  claim lengths_of(layout.schema, shortened(layout, records[..at + 1]))
    == lengths_of(layout.schema, shortened(layout, records[..at]))
      + bytes_of(record.size / layout.schema.boundary, length_size_spec(layout.schema))

  prove shortened(layout, records[..at + 1]) == shortened(layout, records[..at]) + [record]
}

proof fn size_of_joined(pieces: [List<u8>]) {
  claim joined(pieces).size == pieces.sum(piece => piece.size)
}

proof fn size_of_lengths(schema: Schema, records: [List<u8>]) {
  claim lengths_of(schema, records).size == records.size * length_size_spec(schema)
}

proof fn size_of_file(layout: Layout, mark: u32, records: [List<List<u8>>]) {
  claim file_of(layout.schema, mark, shortened(layout, records)).size
    == layout.trimmed_total(records) + overhead_spec(layout.schema, records.size)

  size_of_joined(shortened(layout, records))
  size_of_lengths(layout.schema, shortened(layout, records))
}

spec fn has_parts(file: [u8], schema: Schema, mark: u32, records: [List<u8>]) -> Bool {
  is_sealed(file, mark)
    and file[8..file.size - 16] == joined(records) + lengths_of(schema, records)
    and little_endian(file[file.size - 16..file.size - 8]) == records.size
    and lengths_of(schema, records).size == records.size * length_size_spec(schema)
}

proof fn parts_of_file(file: [u8], layout: Layout, mark: u32, records: [List<u8>]) {
  require is_file_for(file, layout, mark, records), file.size <= 1 << 56
  claim has_parts(file, layout.schema, mark, records)

  size_of_lengths(layout.schema, records)
}

proof fn piece_of_joined(pieces: [List<u8>], at: Int) {
  require 0 <= at < pieces.size

  spec start = joined(pieces[..at]).size
  claim start + pieces[at].size <= joined(pieces).size
  claim joined(pieces)[start..start + pieces[at].size] == pieces[at]
}

proof fn piece_of_lengths(schema: Schema, records: [List<u8>], at: Int) {
  require 0 <= at < records.size

  spec width = length_size_spec(schema)
  claim (at + 1) * width <= lengths_of(schema, records).size
  claim lengths_of(schema, records)[at * width..(at + 1) * width]
    == bytes_of(records[at].size / schema.boundary, width)

  prove records == records[..at + 1] + records[at + 1..]
  size_of_lengths(schema, records[..at])
}

proof fn length_reads_back(layout: Layout, records: [List<u8>], at: Int) {
  require 0 <= at < records.size, fits(layout, records[at].size)

  spec width = length_size_spec(layout.schema)
  spec boundary = layout.schema.boundary
  spec length = records[at].size / boundary
  claim (at + 1) * width <= lengths_of(layout.schema, records).size
  claim little_endian(lengths_of(layout.schema, records)[at * width..(at + 1) * width]) == length
  claim length <= layout.trimmed_size_spec(layout.order) / boundary
    and length * boundary == records[at].size

  piece_of_lengths(layout.schema, records, at)
}

proof fn cells_match_the_library(cells: [Text], count: Int) {
  require 0 <= count <= cells.size
  claim csv_cells(cells.map(cell => cell.bytes), count) == csv.format_row(cells, count, ',')

  if count > 0 { cells_match_the_library(cells, count - 1) }
}

proof fn records_are_restored(layout: Layout, records: [List<List<u8>>]) {
  require every values in records { samples.are_cells(layout.schema.fields, values) }
  claim restored(layout, shortened(layout, records)) == records
  claim every record in shortened(layout, records) { fits(layout, record.size) }

  prove every at in 0..records.size {
    layout.values_in(layout.record_of(records[at])) == records[at]
      and fits(layout, layout.record_of(records[at]).size)
  } by {
    layouts.record_reads_back(layout, records[at])
    layouts.size_is_bounded(layout, layout.schema.filled_columns_spec(records[at]))
  }
}

proof fn old_records_are_restored(layout: Layout, earlier: Layout, records: [List<List<u8>>]) {
  require layout.descends_from(earlier)
  require samples.are_cells(layout.schema.fields, layout.schema.defaults)
  require every values in records { samples.are_cells(earlier.schema.fields, values) }
  claim restored(layout, shortened(earlier, records)) == with_defaults(layout.schema, records)
  claim are_readable(layout, shortened(earlier, records))

  prove every at in 0..records.size {
    layout.values_in(earlier.record_of(records[at]))
      == records[at] + layout.schema.defaults[earlier.slots.size..]
  } by {
    layouts.old_record_reads_back(layout, earlier, records[at])
  }
}

// How many records the jobs before this one read.
spec fn before_job(records: [List<u8>], job: Int) -> Int {
  max(0, min(job * records_per_job, records.size))
}

spec fn share(records: [List<u8>], job: Int) -> List<List<u8>> {
  records[before_job(records, job)..before_job(records, job + 1)]
}

proof fn shares_join(layout: Layout, records: [List<u8>], pieces: [Text], count: Int) {
  spec fields = layout.schema.fields

  require 0 <= count <= pieces.size
  require every job, piece in pieces {
    piece.bytes == csv_lines(fields, restored(layout, share(records, job)))
  }

  claim pieces[..count].flat_map(piece => piece.bytes)
    == csv_lines(fields, restored(layout, records[..before_job(records, count)]))

  if count > 0 {
    shares_join(layout, records, pieces, count - 1)
    spec done = records[..before_job(records, count - 1)]
    lines_join(layout, done, share(records, count - 1))
  }
}

proof fn lines_join(layout: Layout, a: [List<u8>], b: [List<u8>]) {
  spec fields = layout.schema.fields
  claim csv_lines(fields, restored(layout, a + b))
    == csv_lines(fields, restored(layout, a)) + csv_lines(fields, restored(layout, b))
}
