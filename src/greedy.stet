// Makes a first guess at a good order, from the tail forward.
import ./layouts { Schema }
import ./patterns { Pattern }

// Each turn takes the field that holds back the fewest records for its size. A record that fills
// it has to reach that far anyway, so it no longer counts against the fields that are left. That
// makes fields that are filled together follow each other into the tail.
pub fn order(schema: Schema, found: [Pattern]) -> List<Size> {
  sizes = schema.fields.map(field => field.field_type.size())
  var patterns_by_column = List.filled(sizes.size, List<Size>())
  for index, pattern in found {
    for column in pattern.filled { patterns_by_column[column].push(index) }
  }

  var held_back = patterns.fill_counts(schema, found)
  var has_ended = List.filled(found.size, false)
  var left = schema.declared_order(), tail = List<Size>()

  // A tie goes to the field that was declared later, so that such fields keep their order.
  left.reverse()
  while left.find_min_by(column => F64(held_back[column]) / F64(sizes[column])) is some(at) {
    column = left.remove(at)
    tail.push(column)
    for index in patterns_by_column[column] {
      if replace(edit has_ended[index], true) { continue }
      for other in found[index].filled { held_back[other] -= found[index].count }
    }
  }

  tail.reverse()
  tail
}
