# Notes

## Rules that must always hold
1. Every shortened record reads back with all its original values, under its own layout and every
   one that was grown or renamed from it. Fields that were added since read as their defaults.
2. A record ends at the first permitted boundary after its last nondefault field.
3. The proposed layout never takes more bytes on the sample than the original order would.
4. Every field has one fixed, aligned offset, and no two fields share a byte.
5. A value that can't be stored exactly is refused, and is never cut or rounded.
6. The savings that are reported are those of the file that was written.
7. Records that are damaged are refused and not misread. So are records that are read with a layout
   that's neither theirs nor grown or renamed from theirs.
8. A kept field never changes its type, offset, default or column, even if it's renamed, and a
   rename never makes records.bin larger.
9. A fixed default is always the one used.
10. A run that's refused, or that fails to write an output, leaves every file as it was.
11. Replacing a file never changes who may read it, except that a colleague's file becomes yours.
12. Files that an earlier version wrote read back as they did.

## Other rules

### Declarations and samples
- A line that ends in `: TYPE` has no fixed default, so `a: text(9) = b: u8` declares a u8 named
  `a: text(9) = b`. In any other line, the default follows the first `=` that has `NAME: TYPE`
  before it.
- Neither a field's name nor a fixed default can contain `#`, or begin or end with a space.
- Blank lines in a sample are skipped, but if there's only one field, each one after the header is a
  record. A line of just `""` is a row of one cell, and isn't blank.
- A run names only its first mistake. Renames are checked first, beginning with a second swap, then
  the declarations are matched with the kept layout, and then the sample is read.

### Layouts and records
- If values tie for commonest, a blank wins, and otherwise the one that appears first.
- A sample with no records keeps the declared order. Defaults that it would have chosen are blanks
  and zeros.
- Boundaries are counted from a record's start, and one may fall inside a field that has its
  default. The part of that field that's in the record is zeros, as padding is.
- With a boundary below the largest alignment, fields are aligned in the record but not in the file.
  That includes a new field whose alignment is above the kept boundary.
- Whole records are charged nothing for lengths or a header, so trimming can be reported as a loss.
  They're padded to the boundary as trimmed ones are, so a large `--boundary` makes them larger too.
- `read` prints the columns in the layout's column order, with LF line endings and only the quotes
  it needs.

### Keeping and renaming
- A layout's history is part of it. Adding two fields at once and adding them one at a time make
  different layouts, even if the offsets agree, and neither reads the other's records. Giving a
  field its old name back makes a third layout, which reads the records of the other two.
- The order of a run's `--rename` options makes no difference. Renaming and adding in one run makes
  the same layout as renaming in one and adding in the next.
- OLD and NEW are taken exactly as given, with any spaces. `--rename a=a` still needs a field `a`,
  and counts as giving that OLD.

### Saving
- An output that's a link stays one, and the file that it leads to is replaced. A run fails if an
  output is a folder or a pipe.
- A run fails if its user may not write a file that it would replace, unless that's their own
  savings.txt.
- An output's name with `.tails-new` or `.tails-old` after it is the program's own, so an input
  can't have it. A file that's missing after a kill gets the mode and group of its `.tails-old`.
- A failed run into a new folder leaves that folder, empty.
- If the disk also refuses to put the earlier files back, the run says so, and leaves them with
  `.tails-old` after their names. If it only refuses to remove one after a save, the run names it
  and exits with 0.
- On a disk with no hard links, layout.json and records.bin are missing for a moment during a save,
  and so may be missing after a kill.
