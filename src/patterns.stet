// Groups records by the fields that they fill together, since only that decides a record's size.
import parallel
import ./layouts { Layout, Schema }
import ./samples { Sample }

// `count` records fill just the fields in the columns `filled`.
pub data Pattern { filled: List<Size>, count: Size }

// Lists the sample's patterns in the order that they first appear.
pub fn find(schema: Schema, sample: Sample) -> List<Pattern> {
  counts_by_batch = parallel.map(sample.batches, batch => {
    var counts = Map<List<Size>, Int>()
    batch.each_record(values => counts.increment(schema.filled_columns(values)))
    counts
  })

  var totals = Map<List<Size>, Int>()
  for counts in counts_by_batch {
    for filled, count in counts { totals.get_or_insert(filled, 0) += count }
  }

  totals.map((filled, count) => Pattern { filled, count })
}

// The bytes that these records take once they're shortened.
pub fn total_size(layout: Layout, patterns: [Pattern]) -> Int {
  claim result == exact_total(layout, patterns)

  var total = 0
  for at, pattern in patterns {
    invariant total == exact_total(layout, patterns[..at])

    total += pattern.count * layout.trimmed_size(pattern.filled)
  }

  total
}

pub spec fn exact_total(layout: Layout, patterns: [Pattern]) -> Int {
  patterns.sum(pattern => pattern.count * layout.exact_size(pattern.filled))
}

// How many records fill each field, listed by column.
pub fn fill_counts(schema: Schema, patterns: [Pattern]) -> List<Int> {
  var counts = List.filled(schema.fields.size, 0)
  for pattern in patterns {
    for column in pattern.filled { counts[column] += pattern.count }
  }

  counts
}
