// Chooses the defaults and the order for a sample. The search only proposes an order, and the
// comparison here decides whether it's used.
import ./greedy
import ./layouts { Boundary, Layout, Schema }
import ./patterns { Pattern, total_size }
import ./samples { Sample }
import ./search

// `original` has the declared order, and the same defaults and boundary as `proposed`.
pub type Plan {
  pub readonly original: Layout,
  pub readonly proposed: Layout,
  pub readonly patterns: List<Pattern>,
}
  claim @proposed.schema == @original.schema
  claim every at, column in @original.order { column == at }
  claim patterns.exact_total(@proposed, @patterns) <= patterns.exact_total(@original, @patterns)

pub fn make(sample: Sample, boundary: Boundary) -> Plan {
  schema = Schema { fields: sample.fields, defaults: sample.commonest_values(), boundary }
  found = patterns.find(schema, sample)
  decide(schema, found, search.improve(schema, found, greedy.order(schema, found)))
}

// Keeps the declared order unless `order` takes fewer bytes.
fn decide(schema: Schema, take found: List<Pattern>, take order: List<Size>) -> Plan {
  original = Layout.new(schema, schema.declared_order())
  candidate = Layout.new(schema, order)
  is_shorter = total_size(candidate, found) < total_size(original, found)
  Plan { proposed: if is_shorter { candidate } else { original }, original, patterns: found }
}
