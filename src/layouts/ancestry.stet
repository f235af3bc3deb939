// How one layout comes from another, and the way back to each earlier one.
//
// A layout *grows* by adding columns. Their fields start at a boundary after all the earlier ones,
// which is where the longest earlier record ends. A layout is *renamed* by changing some fields'
// names and nothing else.
part of layouts

// Whether this is `kept`, or `kept` after one step of growth.
pub spec fn Schema.keeps(self, kept: Schema) -> Bool {
  count = kept.fields.size
  self == kept
    or (@fields.size > count
      and @fields[..count] == kept.fields
      and @defaults[..count] == kept.defaults
      and @boundary == kept.boundary
      and @grew_from == kept.grew_from + [count]
      and @renamed == kept.renamed)
}

// Gives each field the name in its column of `names`.
pub fn Layout.with_names(self, names: [Text]) -> Layout {
  require names.size == @slots.size
  claim result.differs_only_in_names(self) and result.descends_from(self) by {
    kept_fields_stay(result, self)
  }

  claim every column, field in result.schema.fields { field.name == names[column] }
  claim if every column, field in @schema.fields { field.name == names[column] } { result == self }

  renaming = Renaming.to(@schema.fields, names)
  if renaming.renames.is_empty() { return self }
  fields = List.filled_by(names.size, at => Field { ..@schema.fields[at], name: names[at] })
  place(Schema { ..@schema, fields, renamed: @schema.renamed + [renaming] }, @order)
}

// Whether each column has the same type, offset and default in both layouts.
pub spec fn Layout.differs_only_in_names(self, other: Layout) -> Bool {
  @slots == other.slots
    and @order == other.order
    and @schema.defaults == other.schema.defaults
    and @schema.boundary == other.schema.boundary
    and @schema.grew_from == other.schema.grew_from
    and every column, field in @schema.fields {
      field.field_type == other.schema.fields[column].field_type
    }
}

// The layout as it was before it last grew or was renamed, if it ever did.
pub fn Layout.previous(self) -> Layout? {
  claim (result is none) == (@schema.step_count() == 0)
  claim if result is some(earlier) {
    @descends_from(earlier) and earlier.schema.step_count() == @schema.step_count() - 1
  }

  if @schema.renamed.last() is some(renaming) and renaming.field_count == @slots.size {
    var fields = copy @schema.fields
    renaming.undo(edit fields)
    renamed = @schema.renamed[..@schema.renamed.size - 1]
    return place(Schema { ..copy @schema, fields, renamed }, copy @order)
  }

  count = try @schema.grew_from.last()
  step = @schema.grew_from.size - 1
  schema = Schema {
    fields: @schema.fields[..count],
    defaults: @schema.defaults[..count],
    boundary: @schema.boundary,
    grew_from: @schema.grew_from[..step],
    renamed: copy @schema.renamed,
  }

  proof older_order(@order, @schema.grew_from, step)
  place(schema, @order[..count])
}

// How many times the layout has grown or been renamed.
pub fn Schema.step_count(self) -> Int { @grew_from.size + @renamed.size }

// Whether this is `earlier` after any number of steps that grew or renamed it, or after none.
pub spec fn Layout.descends_from(self, earlier: Layout) -> Bool {
  count = earlier.slots.size
  growths = earlier.schema.grew_from.size
  renames = earlier.schema.renamed.size
  growths <= @schema.grew_from.size
    and (@schema.grew_from.get(growths) else @slots.size) == count
    and @schema.grew_from[..growths] == earlier.schema.grew_from
    and renames <= @schema.renamed.size
    and @schema.renamed[..renames] == earlier.schema.renamed
    and (every step in renames..@schema.renamed.size { @schema.renamed[step].field_count >= count })
    and @schema.boundary == earlier.schema.boundary
    and @schema.defaults[..count] == earlier.schema.defaults
    and @order[..count] == earlier.order
    and every column, field in earlier.schema.fields {
      field.field_type == @schema.fields[column].field_type
        and field.name == @schema.name_before(renames, column)
    }
}

// A field's name before one of the renamings, counted from 0.
spec fn Schema.name_before(self, step: Int, column: Int) -> Text {
  decreases @renamed.size - step

  renaming = @renamed.get(step) else return @fields.get(column)?.name else ""
  renamings.old_name(renaming.renames, column) else @name_before(step + 1, column)
}
