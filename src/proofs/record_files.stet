// The lemmas behind the claims of record_files.stet.
part of record_files

proof fn parts_join(layout: Layout, a: [List<List<u8>>], b: [List<List<u8>>]) {
  claim joined(shortened(layout, a + b))
    == joined(shortened(layout, a)) + joined(shortened(layout, b))
  claim lengths_of(layout.schema, shortened(layout, a + b))
    == lengths_of(layout.schema, shortened(layout, a))
      + lengths_of(layout.schema, shortened(layout, b))

  prove shortened(layout, a + b) == shortened(layout, a) + shortened(layout, b)
}

proof fn parts_with_next(layout: Layout, records: [List<List<u8>>], at: Int) {
  require 0 <= at < records.size

  spec record = layout.record_of(records[at])
  claim joined(shortened(layout, records[..at + 1]))
    == joined(shortened(layout, records[..at])) + record
  claim lengths_of(layout.schema, shortened(layout, records[..at + 1]))
    == lengths_of(layout.schema, shortened(layout, records[..at]))
      + bytes_of(record.size / layout.schema.boundary, length_width(layout.schema))

  prove shortened(layout, records[..at + 1]) == shortened(layout, records[..at]) + [record]
}

proof fn size_of_joined(pieces: [List<u8>]) {
  claim joined(pieces).size == pieces.sum(piece => piece.size)
}

proof fn size_of_lengths(schema: Schema, records: [List<u8>]) {
  claim lengths_of(schema, records).size == records.size * length_width(schema)
}

proof fn size_of_file(layout: Layout, mark: u32, records: [List<List<u8>>]) {
  claim file_of(layout.schema, mark, shortened(layout, records)).size
    == layout.exact_total(records) + exact_overhead(layout.schema, records.size)

  size_of_joined(shortened(layout, records))
  size_of_lengths(layout.schema, shortened(layout, records))
}
