# Notes

## Open questions
- **Which boundaries are permitted?** The spec doesn't say. Here they're the multiples of one power
  of two, counted from the record's start. It's the largest alignment of any field, unless
  `--boundary` gives another. A boundary may fall inside a field that has its default.
- **What would the original order take?** Here it's the declared order with the same defaults and
  the same boundary, and with its tails trimmed too. That's harder to beat than whole records are.
- **Which value is the default?** Here it's a field's commonest value in the sample. Defaults are
  chosen before the order, and aren't searched along with it. So if the original records already
  stop early at blanks, the proposal can be longer than they are: a value that's a little commoner
  than a blank makes every all-blank record longer. The alternative is to plan with blanks as the
  defaults too, keep the shorter plan, and report against both.

## Rules that must always hold
1. Every shortened record reads back with all its original values.
2. A record ends at the first permitted boundary after its last nondefault field.
3. The proposed layout never takes more bytes on the sample than the original order would.
4. Every field has one fixed, aligned offset, and no two fields share a byte.
5. A value that can't be stored exactly is refused, and is never cut or rounded.
6. The savings that I'm told are those of the file that was written.
7. Records that are damaged, or are read with another layout, are refused and not misread.

## Other rules
- If values tie as the commonest, a blank wins, and otherwise the one that appears first.
- A sample with no records keeps the declared order, with blanks and zeros as its defaults.
- Blank lines in a sample are skipped, but if there's only one field, each one after the header is a
  record. A line of just `""` is a row of one cell, and isn't blank.
- The first bad row stops the run before anything is written.
- `read` prints the columns in declared order, with LF line endings and only the quotes it needs.
- A field's name can't contain `#`, or begin or end with a space. A text field holds at most 4 GiB.
- Padding is zeros, and so is the part of a default field that lies before a record's end when the
  rest of it doesn't.
- With a boundary below the largest alignment, fields are aligned in the record but not in the file.
- Whole records are charged nothing for lengths or a header, so trimming can be reported as a loss.
  They're padded to the boundary as trimmed ones are, so a large `--boundary` makes them larger too.
- `plan` replaces an earlier run's files, but never one of its own inputs. If it stops partway,
  there's no savings.txt, and it has to be run again. It fails if one output is a link to another.
