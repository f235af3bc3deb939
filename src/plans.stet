// Chooses the defaults and the order for a sample. The search only proposes an order, and the
// comparison here decides whether it's used.
import ./greedy
import ./layouts { Boundary, Layout, Schema }
import ./patterns { Pattern, total_size }
import ./samples { Sample }
import ./search

// `original` has the declared order, and the same defaults and boundary as `proposed`.
pub type Plan {
  pub readonly original: Layout,
  pub readonly proposed: Layout,
  pub readonly patterns: List<Pattern>,
}
  claim @proposed.schema == @original.schema
  claim every at, column in @original.order { column == at }
  claim patterns.exact_total(@proposed, @patterns) <= patterns.exact_total(@original, @patterns)
  claim @proposed == @original
    or patterns.exact_total(@proposed, @patterns) < patterns.exact_total(@original, @patterns)

// `fixed` has any fixed default of each of the sample's fields.
pub fn make(sample: Sample, fixed: [List<u8>?], boundary: Boundary) -> Plan {
  require fixed.size == sample.fields.size

  spec records = sample.records()
  claim result.original.schema.fields == sample.fields
    and result.original.schema.boundary == boundary
  claim patterns.stand_for(result.patterns, result.original.schema, records)

  // A fixed default is always the one used.
  claim every column, given in fixed {
    if given is some(value) { result.proposed.schema.defaults[column] == value }
  }

  // The sample's own records never take more bytes than they would in the declared order.
  claim result.proposed.exact_total(records) <= result.original.exact_total(records)

  commonest = sample.commonest_values()
  defaults = List.filled_by(fixed.size, column => fixed[column] else commonest[column])
  schema = Schema { fields: sample.fields, defaults, boundary }
  found = patterns.find(schema, sample)
  decide(schema, found, search.improve(schema, found, greedy.order(schema, found)))
}

// Keeps the declared order unless `order` takes fewer bytes.
fn decide(schema: Schema, take found: List<Pattern>, take order: List<Size>) -> Plan {
  claim result.original.schema == schema and result.patterns == old found

  original = Layout.new(schema, schema.declared_order())
  candidate = Layout.new(schema, order)
  is_shorter = total_size(candidate, found) < total_size(original, found)
  Plan { proposed: if is_shorter { candidate } else { original }, original, patterns: found }
}
