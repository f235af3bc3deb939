// Slow, plain models that the tests compare the program with. They share none of its working.
import ../layouts { Schema }
import ../patterns { Pattern }

// Follows the spec a byte at a time, and calls nothing of the layout's.
pub fn plain_size(schema: Schema, order: [Size], filled: [Size]) -> Int {
  var at = 0, size = 0
  for position, column in order {
    field_type = schema.fields[column].field_type
    while schema.grew_from.has(position) and at % schema.boundary != 0 { at += 1 }
    while at % field_type.alignment() != 0 { at += 1 }
    at += field_type.size()
    if filled.has(column) { size = at }
  }

  while size % schema.boundary != 0 { size += 1 }
  size
}

pub fn plain_total(schema: Schema, found: [Pattern], order: [Size]) -> Int {
  found.sum(pattern => pattern.count * plain_size(schema, order, pattern.filled))
}

// Tries every order that begins with `first`.
pub fn least_total(schema: Schema, found: [Pattern], first: List<Size>) -> Int {
  rest = schema.declared_order().filter(column => not first.has(column))
  rest.map(column => least_total(schema, found, first + [column])).min()
    else plain_total(schema, found, first)
}

// Whether two fields swap names between the first list and the second, and again in the third.
pub fn swaps_twice(first: [Text], second: [Text], third: [Text]) -> Bool {
  for j in 0..first.size {
    for i in 0..j {
      pair = (first[i], first[j])
      if (second[j], second[i]) == pair and (third[i], third[j]) == pair { return true }
    }
  }

  false
}
