// A record's fields, defaults and boundary, and what follows from those in any order.
part of layouts

// Records may end only at multiples of this.
pub type Boundary = Int
  where 1 <= it <= 1 << 32 and it.is_power_of_two(), "must be a power of two from 1 to 4294967296"

// All that a layout says apart from the order, so the layouts that are compared share one.
pub data Schema {
  fields: List<Field>,
  defaults: List<List<u8>>,
  boundary: Boundary,
  grew_from: List<Size> = [],    // The number of fields in each earlier layout, oldest first.
  renamed: List<Renaming> = [],  // Oldest first.
}
  where defaults.size == fields.size
    and (every column in 0..fields.size { fields[column].field_type.fits(defaults[column]) })
    and is_growth_history(grew_from, fields.size)
    and renamings.are_consistent_with_growth(renamed, grew_from, fields.size)

// Whether each earlier layout had some fields, and fewer than any later one.
pub fn is_growth_history(grew_from: [Size], field_count: Size) -> Bool {
  every step in 0..grew_from.size {
    0 < grew_from[step] < field_count and every i in 0..step { grew_from[i] < grew_from[step] }
  }
}

// The smallest boundary at which records that follow each other keep their fields aligned.
pub fn natural_boundary(fields: [Field]) -> Boundary {
  claim every field in fields { result % field.field_type.alignment() == 0 }
  claim result == 1 or any field in fields { result == field.field_type.alignment() }

  fields.map(field => field.field_type.alignment()).max() else 1
}

pub fn Schema.declared_order(self) -> List<Size> { List.filled_by(@fields.size, column => column) }

// A field's default, as it would be written in a CSV file.
pub fn Schema.default_cell(self, column: Size) -> Text {
  var cell = ""
  if not @fields[column].field_type.decode(@defaults[column], edit cell) {
    panic("a default is a value of its field's type")
  }

  cell
}

// Where the last field would end if the order had the most padding that any could.
pub fn Schema.most_bytes(self) -> Size {
  claim result == @most_bytes_spec()

  var end: Size = 0
  for column, field in @fields {
    if @grew_from.has(column) { end = end.round_up(@boundary) }
    end += field.field_type.size() + field.field_type.alignment() - 1
  }

  end
}

// The same number, for claims.
pub spec fn Schema.most_bytes_spec(self) -> Int { @most_before(@fields.size) }

// The same for just the first `count` columns.
spec fn Schema.most_before(self, count: Int) -> Int {
  decreases count
  claim result >= 0

  field = @fields.get(count - 1) else return 0
  @start_after(@most_before(count - 1), count - 1) + room_for(field)
}

spec fn room_for(field: Field) -> Int { field.field_type.size() + field.field_type.alignment() - 1 }

// Where the field at this position in an order may start, if the one before it ends at `end`.
spec fn Schema.start_after(self, end: Int, at: Int) -> Int {
  if @grew_at(at) { (end + @boundary - 1) / @boundary * @boundary } else { end }
}

spec fn Schema.grew_at(self, at: Int) -> Bool {
  any count in @grew_from { count == at }
}
