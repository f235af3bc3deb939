// Groups records by the fields that they fill together, since only that decides a record's size.
import parallel
import ./layouts { Layout, Schema }
import ./samples { Batch, Sample }

// `count` records fill just the fields in the columns `filled`.
pub data Pattern { filled: List<Size>, count: Size }

// Whether the patterns have as many records as these, and as many bytes in any order of the fields.
pub spec fn stand_for(patterns: [Pattern], schema: Schema, records: [List<List<u8>>]) -> Bool {
  record_count(patterns) == records.size and every layout: Layout {
    layout.schema != schema or total_size_spec(layout, patterns) == layout.trimmed_total(records)
  }
}

// Lists the sample's patterns in the order that they first appear.
pub fn find(schema: Schema, sample: Sample) -> List<Pattern> {
  claim stand_for(result, schema, sample.records())

  found_by_batch = parallel.map(sample.batches, batch => find_in_batch(schema, batch))
  var tally = Tally {}
  for at, found in found_by_batch {
    spec done = sample.batches[..at].flat_map(batch => batch.records())

    invariant stand_for(tally.patterns_spec(), schema, done)

    spec next = sample.batches[at].records()
    prove stand_for(found, schema, next)
    tally.add_all(found)
  }

  tally.patterns()
}

fn find_in_batch(schema: Schema, batch: Batch) -> List<Pattern> {
  claim stand_for(result, schema, batch.records())

  var tally = Tally {}
  batch.each_record((row, values) => {
    // The tally stands for the records so far.
    invariant stand_for(tally.patterns_spec(), schema, batch.records()[..row])

    tally.add(schema.filled_columns(values), 1)
    spec records = batch.records()
    prove records[row] == values
  })

  tally.patterns()
}

// The patterns that the columns from `first` on make by themselves, with those counted from 0.
pub fn from_column(found: [Pattern], first: Size) -> List<Pattern> {
  var tally = Tally {}
  for pattern in found {
    tally.add(pattern.filled.filter_map(column => Size.of(column - first)), pattern.count)
  }

  tally.patterns()
}

// How many records fill each list of columns.
type Tally { counts: Map<List<Size>, Size> = Map() }

spec fn Tally.patterns_spec(self) -> List<Pattern> {
  @counts.entry_list().map(entry => Pattern { filled: entry.key, count: entry.value })
}

fn Tally.patterns(self) -> List<Pattern> {
  claim result == @patterns_spec()

  @counts.map((filled, count) => Pattern { filled, count })
}

fn Tally.add(edit self, filled: [Size], count: Size) {
  spec before = (old self).patterns_spec()
  claim record_count(@patterns_spec()) == record_count(before) + count
  claim every layout: Layout {
    total_size_spec(layout, @patterns_spec())
      == total_size_spec(layout, before) + count * layout.trimmed_size_spec(filled)
  } by {
    total_after_adding(layout, before, @patterns_spec(), Pattern { filled, count })
  }

  @counts.get_or_insert(filled, 0) += count
  prove is_added(before, @patterns_spec(), Pattern { filled, count })
}

fn Tally.add_all(edit self, found: [Pattern]) {
  spec before = (old self).patterns_spec()
  claim record_count(@patterns_spec()) == record_count(before) + record_count(found)
  claim every layout: Layout {
    total_size_spec(layout, @patterns_spec())
      == total_size_spec(layout, before) + total_size_spec(layout, found)
  }

  for pattern in found { @add(pattern.filled, pattern.count) }
}

// Whether `after` has one more pattern, either at the end or merged with its like.
spec fn is_added(before: [Pattern], after: [Pattern], added: Pattern) -> Bool {
  at = before.find_where(pattern => pattern.filled == added.filled)
    else return after == before + [added]
  after.size == before.size
    and after == before.with_item_at(at, after[at])
    and after[at].filled == added.filled
    and after[at].count == before[at].count + added.count
}

proof fn total_after_adding(layout: Layout, before: [Pattern], after: [Pattern], added: Pattern) {
  require after == before + [added] or is_added(before, after, added)
  claim total_size_spec(layout, after)
    == total_size_spec(layout, before) + added.count * layout.trimmed_size_spec(added.filled)
}

pub spec fn record_count(patterns: [Pattern]) -> Int { patterns.sum(pattern => pattern.count) }

// The bytes that these records take once they're shortened.
pub fn total_size(layout: Layout, patterns: [Pattern]) -> Int {
  claim result == total_size_spec(layout, patterns)

  var total = 0
  for pattern in patterns { total += pattern.count * layout.trimmed_size(pattern.filled) }

  total
}

pub spec fn total_size_spec(layout: Layout, patterns: [Pattern]) -> Int {
  patterns.sum(pattern => pattern.count * layout.trimmed_size_spec(pattern.filled))
}

// How many records fill each field, listed by column.
pub fn fill_counts(schema: Schema, patterns: [Pattern]) -> List<Int> {
  var counts = List.filled(schema.fields.size, 0)
  for pattern in patterns {
    for column in pattern.filled { counts[column] += pattern.count }
  }

  counts
}
