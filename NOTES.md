# Notes

## Open questions
- **Is the printed report an output?** Here the outputs are the three files. The report is printed
  once they're saved, so if standard output is full or closed, the run fails with the new files in
  place. The alternative would let `plan … | head` undo a save.
- **Does another rename in between allow a second swap?** Here it does. "Whatever else is renamed"
  is taken to mean in either of the two swaps' runs, since only the latest rename is checked.

## Rules that must always hold
1. Every shortened record reads back with all its original values.
2. A record ends at the first permitted boundary after its last nondefault field.
3. The proposed layout never takes more bytes on the sample than the original order would.
4. Every field has one fixed, aligned offset, and no two fields share a byte.
5. A value that can't be stored exactly is refused, and is never cut or rounded.
6. The savings that I'm told are those of the file that was written.
7. Records that are damaged are refused and not misread. So are records that are read with a layout
   that's neither theirs nor grown or renamed from theirs.
8. Records read back with all their original values under every layout grown or renamed from theirs,
   and fields added since read as their defaults.
9. A kept field never changes its type, offset or default, and a fixed default is always the one
   used.
10. A rename never changes a field's type, offset, default or column, and never makes records.bin
    larger.
11. A rename that's refused leaves every file as it was.
12. A run that fails to write an output leaves the earlier files as they were.
13. Replacing a file never changes who may read it.
14. Files that an earlier version wrote read back as they did.

## Other rules
- The permitted boundaries are the multiples of one power of two, counted from the record's start.
  One may fall inside a field that has its default.
- The original order is the declared one, with the same defaults and boundary as the proposal, and
  with its tails trimmed too. With `--keep`, it's the kept fields where they are, and then the new
  ones as declared.
- Without `--keep`, a field with no fixed default gets its commonest value in the sample. If values
  tie, a blank wins, and otherwise the one that appears first. Defaults aren't searched along with
  the order, so anyone whose records already stop at blanks should fix those as the defaults.
- A sample with no records keeps the declared order. Defaults that it would have chosen are blanks
  and zeros.
- A line that ends in `: TYPE` has no fixed default, so `a: text(9) = b: u8` declares a u8 named
  `a: text(9) = b`. In any other line, the default follows the first `=` that has `NAME: TYPE`
  before it. A fixed default can't contain `#`, or begin or end with a space.
- With `--keep`, a new field's default is its fixed one, or else blank, and never the commonest.
- New fields start from the first boundary at or after the end of the last kept field.
- With `--keep`, only the first field that doesn't match is named, before the sample is read.
- How a layout grew is part of it. Adding two fields at once and adding them one at a time make
  different layouts, even if the offsets agree, and neither reads the other's records.
- So is how it was renamed. Giving a field its old name back makes a third layout, which reads the
  records of the other two. The order of a run's `--rename` options makes no difference. Renaming
  and adding in one run makes the same layout as renaming in one and adding in the next.
- OLD and NEW are taken exactly as given, with any spaces. `--rename a=a` still needs a field `a`,
  and counts as giving that OLD.
- Only one bad rename is named, before the declarations are matched. A second swap is named first.
- Blank lines in a sample are skipped, but if there's only one field, each one after the header is a
  record. A line of just `""` is a row of one cell, and isn't blank.
- The first bad row stops the run before anything is written.
- `read` prints the columns in the layout's column order, with LF line endings and only the quotes
  it needs.
- A field's name can't contain `#`, or begin or end with a space. A text field holds at most 4 GiB.
- Padding is zeros, and so is the part of a default field that lies before a record's end when the
  rest of it doesn't.
- With a boundary below the largest alignment, fields are aligned in the record but not in the file.
  That includes a new field whose alignment is above the kept boundary.
- Whole records are charged nothing for lengths or a header, so trimming can be reported as a loss.
  They're padded to the boundary as trimmed ones are, so a large `--boundary` makes them larger too.
- `plan` replaces an earlier run's files, but never one of its own inputs, so `--keep` needs another
  folder than its layout's. It fails if one output is a link to another, or is a folder or a pipe.
- An output that's a link stays one, and the file that it leads to is replaced.
- A run fails if its user may not write a file that it would replace, unless that's their own
  savings.txt. A colleague's file becomes theirs, unless they're root.
- An output's name with `.tails-new` or `.tails-old` after it is the program's own, so an input
  can't have it. A file that's missing after a kill gets the mode and group of its `.tails-old`.
- A failed run into a new folder leaves that folder, empty.
- If the disk also refuses to put the earlier files back, the run says so, and leaves them with
  `.tails-old` after their names. If it only refuses to remove one after a save, the run names it
  and exits with 0.
- On a disk with no hard links, layout.json and records.bin are missing for a moment during a save,
  and so may be missing after a kill.
