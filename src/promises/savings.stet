// What README.md promises about the sizes in the report. None of this is built into the program.
part of savings

// The sizes that are reported are those of the real files, and the proposed one is never longer.
pub proof fn sizes_are_those_of_the_files(sample: Sample, fixed: [List<u8>?], boundary: Boundary) {
  require fixed.size == sample.fields.size
  claim if plans.make(sample, fixed, boundary) returns plan
      and record_files.encode(plan.original, sample) returns original
      and record_files.encode(plan.proposed, sample) returns proposed
      and file_size(plan.original, plan.patterns) returns original_size
      and file_size(plan.proposed, plan.patterns) returns proposed_size {
    original_size == original.sum(piece => piece.size)
      and proposed_size == proposed.sum(piece => piece.size)
      and proposed_size <= original_size
  }
}

// The same holds for a plan that keeps a layout.
pub proof fn kept_sizes_are_those_of_the_files(kept: Layout, schema: Schema, sample: Sample) {
  require schema.keeps(kept.schema), schema.fields == sample.fields
  claim if plans.keep(kept, schema, sample) returns plan
      and record_files.encode(plan.original, sample) returns original
      and record_files.encode(plan.proposed, sample) returns proposed
      and file_size(plan.original, plan.patterns) returns original_size
      and file_size(plan.proposed, plan.patterns) returns proposed_size {
    original_size == original.sum(piece => piece.size)
      and proposed_size == proposed.sum(piece => piece.size)
      and proposed_size <= original_size
  }
}
