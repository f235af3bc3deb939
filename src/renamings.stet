// A layout's record of its fields' old names. A fingerprint covers the names, so they're needed to
// recognize the records that were written before a rename.
import ./declarations { Field }

pub data Rename { column: Size, old_name: Text, new_name: Text }

// The renames that one run made together, in a layout that then had `field_count` fields.
pub data Renaming { field_count: Size, renames: List<Rename> }

// Whether each renaming was made in this layout or one that it grew from, oldest first.
pub fn is_history(renamings: [Renaming], grew_from: [Size], field_count: Size) -> Bool {
  every step, renaming in renamings {
    (renaming.field_count == field_count or grew_from.has(renaming.field_count))
      and (renaming.renames.all(rename => rename.column < renaming.field_count))
      and every i in 0..step { renamings[i].field_count <= renaming.field_count }
  }
}

// The renaming that gives each field the name in its column of `names`.
pub fn Renaming.to(fields: [Field], names: [Text]) -> Renaming {
  require names.size == fields.size
  claim result.field_count == fields.size
  claim every rename in result.renames { rename.column < fields.size }
  claim result.renames.is_empty() == every column, field in fields { field.name == names[column] }
  claim every column, field in fields {
    (old_name(result.renames, column) else names[column]) == field.name
  }

  var renames = List<Rename>()
  for column, field in fields {
    invariant every i in 0..fields.size {
      old_name(renames, i)
        == if i < column and names[i] != fields[i].name { some(fields[i].name) } else { none }
    }

    if names[column] != field.name {
      renames.push(Rename { column, old_name: field.name, new_name: names[column] })
    }
  }

  Renaming { field_count: fields.size, renames }
}

pub fn Renaming.undo(self, edit fields: [Field]) {
  require every rename in @renames { rename.column < fields.size }
  claim every column, field in old fields {
    fields[column] == Field { ..field, name: old_name(@renames, column) else field.name }
  }

  for rename in @renames { fields[rename.column].name = rename.old_name }
}

// The old name of the field in this column, if it's one of those that were renamed.
pub spec fn old_name(renames: [Rename], column: Int) -> Text? {
  rename = try renames.last()
  if rename.column == column {
    rename.old_name
  } else {
    old_name(renames[..renames.size - 1], column)
  }
}

// Whether runs could have made these renamings, and left the fields with the names that they have.
pub fn lead_to(renamings: [Renaming], fields: [Field]) -> Bool {
  var later = copy fields
  for renaming in reverse renamings {
    later.truncate(renaming.field_count)
    names = later.map(field => field.name)
    renaming.undo(edit later)
    if renaming.renames.is_empty()
        or renaming != Renaming.to(later, names)
        or Set.of(later.map(field => field.name)).size < later.size {
      return false
    }
  }

  true
}
