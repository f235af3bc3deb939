// Chooses the defaults and the order for a sample. The search only proposes an order, and the
// comparison here decides whether it's used.
import ./greedy
import ./layouts { Boundary, Layout, Schema }
import ./patterns { Pattern, total_size }
import ./samples { Sample }
import ./search

// `original` has the order to beat, and the same defaults and boundary as `proposed`.
pub type Plan {
  pub readonly original: Layout,
  pub readonly proposed: Layout,
  pub readonly patterns: List<Pattern>,
}
  claim @proposed.schema == @original.schema
  claim patterns.total_size_spec(@proposed, @patterns)
    <= patterns.total_size_spec(@original, @patterns)
  claim @proposed == @original
    or patterns.total_size_spec(@proposed, @patterns)
      < patterns.total_size_spec(@original, @patterns)

// `fixed` has any fixed default of each of the sample's fields.
pub fn make(sample: Sample, fixed: [List<u8>?], boundary: Boundary) -> Plan {
  require fixed.size == sample.fields.size

  spec records = sample.records()
  claim result.original.schema.fields == sample.fields
    and result.original.schema.boundary == boundary
  claim result.original.schema.grew_from.is_empty()
  claim every at, column in result.original.order { column == at }
  claim patterns.stand_for(result.patterns, result.original.schema, records)

  // A fixed default is always the one used.
  claim every column, given in fixed {
    if given is some(value) { result.proposed.schema.defaults[column] == value }
  }

  // The sample's own records never take more bytes than they would in the declared order.
  claim result.proposed.trimmed_total(records) <= result.original.trimmed_total(records)

  commonest = sample.commonest_values()
  defaults = List.filled_by(fixed.size, column => fixed[column] else commonest[column])
  schema = Schema { fields: sample.fields, defaults, boundary }
  found = patterns.find(schema, sample)
  order = search.improve(schema, found, greedy.order(schema, found))
  decide(Layout.new(schema, schema.declared_order()), found, order)
}

// Leaves the fields of `kept` where they are, and orders those that `schema` adds.
pub fn keep(kept: Layout, schema: Schema, sample: Sample) -> Plan {
  proved require schema.keeps(kept.schema), schema.fields == sample.fields

  spec records = sample.records()
  claim result.original.schema == schema
  claim every at, column in result.original.order { column == (kept.order.get(at) else at) }
  claim if schema == kept.schema {
    result.proposed == kept
  } else {
    result.proposed.descends_from(kept)
  } by {
    layouts.offsets_follow_from_the_order(result.proposed, kept)
  }

  claim patterns.stand_for(result.patterns, schema, records)
  claim result.proposed.trimmed_total(records) <= result.original.trimmed_total(records)

  found = patterns.find(schema, sample)
  original = Layout.new(schema, kept.order + schema.declared_order()[kept.order.size..])
  decide(original, found, kept.order + order_added(kept, schema, found))
}

// Searches the added fields as if they were a record of their own, which starts where `kept` ends.
fn order_added(kept: Layout, schema: Schema, found: [Pattern]) -> List<Size> {
  first = kept.order.size
  added = Schema {
    fields: schema.fields[first..],
    defaults: schema.defaults[first..],
    boundary: schema.boundary,
  }

  filling = patterns.from_column(found, first)
  order = search.improve(added, filling, greedy.order(added, filling), kept.full_size())
  order.map(column => first + column)
}

// Keeps the original order unless `order` takes fewer bytes.
fn decide(take original: Layout, take found: List<Pattern>, take order: List<Size>) -> Plan {
  claim result.original == old original and result.patterns == old found
  claim result.proposed == old original or result.proposed.order == old order

  candidate = Layout.new(original.schema, order)
  is_shorter = total_size(candidate, found) < total_size(original, found)
  Plan { proposed: if is_shorter { candidate } else { original }, original, patterns: found }
}
