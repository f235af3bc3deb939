# tails

`tails` is a command that makes records smaller by choosing the order of their fields. Most of a
county council's service requests fill only a few of their many fields. A record can stop early if
every field after that point has its default value, while the earlier ones keep fixed offsets.

You give `tails` the fields and a sample of real records. It chooses each field's default, and
searches for an order that lets most records stop early. It then writes that layout, the shortened
records and a report of the savings. Every record reads back with all its original values.

## Planning a layout
A declarations file gives each field's name and type. This one is example/january.fields:

```text
reference: u32
notes: text(40) =   # Nothing after the = fixes a blank default.
team: text(8)
closed_on: date?
priority: u8 = 3
```

The sample is a CSV file with a column for each field. This one is example/january.csv:

```text
reference,notes,team,closed_on,priority
101,,Roads,,3
102,,Waste,2027-01-05,3
103,,Roads,,1
104,Deep hole by the school,Roads,,1
105,,Roads,2027-01-09,2
106,,Roads,,3
```

Run these commands from the top of the project, to build the program and plan a layout:

```sh
stet build -o tmp/tails
tmp/tails plan example/january.fields example/january.csv --out tmp/january
```

`plan` writes layout.json, records.bin and savings.txt in the folder that `--out` names. **It
replaces any earlier records there without asking,** so give each month a folder of its own. It also
prints savings.txt, where you can see that `notes` has moved to the end, as it's seldom filled:

```text
Records: 6
Patterns of filled fields: 6
Boundary: 4 bytes

Bytes                    Records  File
Original order, whole        360   360
Original order, trimmed      240   270
Proposed order, trimmed      104   134

Against whole records, the file saves 226 bytes (62.7%).
Against the original order trimmed, it saves 136 bytes (50.3%).

Offset  Field      Type      Filled  Default
     0  reference  u32            5  101
     4  priority   u8             3  3
     8  closed_on  date?          2  (blank)
    12  team       text(8)        1  Roads
    20  notes      text(40)       1  (blank)
```

`read` prints the records back as CSV:

```sh
tmp/tails read tmp/january/layout.json tmp/january/records.bin
```

A larger example has 200 made-up requests of 31 fields, which shrink from 80,000 bytes to 22,672:

```sh
tmp/tails plan example/requests.fields example/requests.csv --out tmp/requests
tmp/tails read tmp/requests/layout.json tmp/requests/records.bin | cmp - example/requests.csv
```

A record can end only at a *boundary*. Those are the multiples of the largest alignment, which keeps
records aligned in the file too. `--boundary BYTES` chooses another power of two, up to 4 GiB.

The exit code is 1 for a mistake or damage in a file, and 2 for a wrong command line, or a file that
can't be read, can't be written or isn't UTF-8.

## Declarations and samples
The declarations have a `name: type` line for each field, in the original order. `#` starts a
comment. The sample is CSV, with a header that names each field once, in any order.

| Type | Cells | Stored as | Alignment |
|-|-|-|-|
| `u8` to `u64`, `i8` to `i64` | `42`, `-7`, but not `007` or `+7` | little-endian | its size |
| `bool` | `true`, `false` | a byte, 1 or 0 | 1 |
| `date` | `2027-01-31` | an i32 of days since 1970-01-01 | 4 |
| `text(N)` | up to N bytes with no NUL, or blank | UTF-8, padded with zeros | 1 |

A number, bool or date may be blank if its type ends in `?`. A blank is stored as the lowest number
of a signed type or a date, and otherwise as the highest, so `u8?` can't hold 255. A text field
may be up to 4 GiB wide.

Check that an export is complete before you plan it. CSV needs no final line break, so a sample
that's cut short in its last cell is accepted. If two exports are joined and every field is text,
the second header may be stored as a record.

## Defaults
A field's default is its commonest value in the sample, unless its line ends with a fixed one, as in
`priority: u8 = 3` or `opens: text(5) = 09:00`. That's the cell's text, and nothing after the `=`
means blank. Defaults aren't searched along with the order, and the commonest values can make a
larger file than blanks would. So if your records already stop at blanks, fix those as the defaults.

A text field's line is a mistake if its fixed default:
- is followed by a `#` that doesn't stand alone. The line's first `#` needs a space or tab before
  it, and a space, a tab or the line's end after it. So `Flat #2` and `#ff0000` are refused, but
  **`Flat # 2` still means `Flat`.**
- has two or more characters, and begins and ends with the same quote mark, `"` or `'`. So `""` is
  refused, and `12"` is fine.

Samples may hold such values, and one may be chosen as commonest. To keep a layout that has one as a
default, declare that field with no `=`.

**A resident's details can become a default,** in layout.json and in the report too, and `--keep`
copies them into every later one. Even a value that's seen only once may be the commonest. To
prevent that, fix a blank, as in `customer_name: text(40) =`.

## Keeping a layout
`--keep` converts a new sample with an earlier run's layout, which may gain fields. February's
declarations add `ward`, and its layout still reads January's records, with `ward` blank:

```sh
tmp/tails plan example/february.fields example/february.csv --out tmp/february \
  --keep tmp/january/layout.json
tmp/tails read tmp/february/layout.json tmp/january/records.bin
```

The boundary stays, so `--boundary` can't be given too. Each of the layout's fields keeps its type,
offset, default and column. They're matched by name, and it's a mistake to leave one out, or to give
it another type or default.

Any other field is new, and the layout *grows*. New columns follow the kept ones in declared order,
and each has its fixed default or else a blank, so one that can't be blank needs a fixed default.
They start from the first boundary at or after the end of the last kept field, in an order that's
searched as usual. The report adds the size of a fresh plan's file, to show when to start again.

A grown layout reads the records of every layout that it grew from, with the defaults for fields
that were added since. It refuses those of any other layout.

**Don't edit layout.json.** If you change an added field's default there, the records from before
that field was added are read with the changed value, and nothing warns you.

## Renaming a kept field
`--rename OLD=NEW` gives the kept field OLD the name NEW. March's files call the team
`service_team`, and its layout reads January's records under that name:

```sh
tmp/tails plan example/march.fields example/march.csv --out tmp/march \
  --keep tmp/february/layout.json --rename team=service_team
tmp/tails read tmp/march/layout.json tmp/january/records.bin
```

The option may be given several times. OLD ends at the first `=`, so a field whose name has an `=`
can't be renamed. The declarations and the sample's header use NEW, and so does all that's written
or read with the new layout. The field keeps its type, offset, default and column. Later runs don't
need the option, and may rename it again. The report doesn't say that a field was renamed.

A run's renames take effect together, before the declarations are matched. So two fields may swap
names, and a new field may take one that was freed. Giving a field its own name changes nothing.

Two fields that swapped names in the kept layout's latest rename can't swap them again, however many
runs ago that was, and whatever else either run renames. The run gives both names, writes nothing
and exits with 1. To swap back, use a spare name and two runs. The first gives `a` the name `spare`
and `b` the name `a`, and the second gives `spare` the name `b`.

Only the latest rename is checked, so a run that renames something else in between lets a second
swap through. Rings of three or more names aren't checked, so one that's left in a command goes
round again.

A renamed layout reads all the records that the kept one did, under the new names. The kept layout
refuses the records that are written after the rename, so give their readers the new one.

If OLD isn't in the layout, or two kept fields would have one name, the run gives that name, writes
nothing and exits with 1. It exits with 2 if there's no `--keep`, if the option has no `=` or an
empty side, or if one OLD is given twice.

## Saving
A run's outputs are the three files. The report is printed once they're saved, so if standard output
is full or closed, the run fails with the new files in place.

**A run replaces its folder's earlier records,** layout and report. Each file keeps its mode and
group, and a run fails if it can't give them. A colleague's file becomes yours when you replace it,
with its mode and group, unless you're root. Its old owner then has only the group's or everyone's
access.

A run never replaces one of its own inputs, so `--keep` needs another folder than its layout's. An
output may be a link to another place in its folder, but not to another output. A link that leads
outside the folder is refused, with a message about package.stet.

If any of the three can't be written, as on a full disk, the run exits with 2 and leaves the
folder's files as they were, with nothing extra. It needs room for the old files and the new at
once.

**A kill or a power cut can lose the earlier records, layout and report,** without leaving new ones
that can be read. There may be no savings.txt, and a layout.json that refuses the records.bin beside
it. But no report is left beside other records, and no records are misread. Run it again to finish.
It may also leave files whose names end in `.tails-new` or `.tails-old`, which are as private as the
ones that they stand for. The next run removes them, so copy any that you want first.

## The files' formats
layout.json gives the boundary, and each field's name, type, original column, offset, size and
default. Defaults may be values from the sample, so the layout is as private as the sample is. A
grown layout also has `grew_from`, which gives the number of columns in each earlier one, oldest
first. A renamed one has `renamed`, with an entry for each run that changed names, oldest first.
That gives the `field_count` before the run, and each rename's `column`, `old_name` and `new_name`.

To read a field, take its bytes if `offset + size` is within the record, and otherwise its default.
That works on the records of earlier layouts too. records.bin has, in little-endian:

1. The 8 bytes `TAILS 1\n`.
2. The records, one after another.
3. Each record's length, counted in boundaries. Each takes the fewest bytes that could hold the sum
   of every field's `size + alignment - 1`, counted the same way and rounded up. In a grown layout,
   that sum goes by column, and is also rounded up after the last column of each earlier layout.
4. The number of records (u64), a fingerprint of the layout (u32), and the CRC-32 of all the rest.

In an earlier layout's file, the lengths and the fingerprint follow from that layout alone. A rename
changes only the fingerprint and the checksum. A version of `tails` from before `--keep` or
`--rename` refuses a layout that has grown or been renamed.

## The search and its limits
Records are grouped by the fields that they fill together. A greedy pass builds an order from the
tail forward, and a local search then moves fields and blocks of fields, counting padding and
boundaries exactly. The same input always gives the same order, which may not be the best possible.
In a trial on 200 samples of 8 to 12 fields, it was the best for 198, and at most 0.7% over. With
7,200 fields, it was up to 12% over an order that was known to be good.

On four cores, a million requests like those in example/requests.csv (117 MB of CSV) take about a
second and 300 MB to plan, and 0.6 s to read. `--keep` makes a fresh plan as well, for its report,
and takes 1.6 s and 370 MB. Time and memory grow in step with the sample and records.bin, which are
both held in memory. A text field takes its full width there, so one filled `text(4294967296)` cell
needs 4 GiB. Many fields or patterns slow the search. Three million patterns took 15 s, 50,000
fields took 7 s, and 200,000 fields took 69 s.

## What's proved
These hold for every sample and layout, for calls that return, so they don't rule out a panic or
running out of memory. The proofs begin with a row's cells and end with bytes in memory. Reading the
input files, saving the results, and how the commands join these steps are only tested.
- **Cells.** A cell is stored as the table above says, and reads back as exactly the same text. It's
  refused only if its type can't hold it as written, and no cell can be stored in two ways. Until
  it's put in a record, it takes at most 8 bytes or its text's length, however wide its field is.
- **Rows.** A header is accepted just when it names each field once. A row with a cell for each
  heading is refused only if one of its cells is. Otherwise it becomes one more record, with each
  cell in the field that its heading names, and changes no other record.
- **The round trip.** The bytes made for records.bin are accepted with the same layout, and give a
  CSV of every record's cells, in order and under their own headings. Each record's length fits the
  bytes that the file gives it.
- **Where a record ends.** It's the first boundary after its last nondefault field.
- **Offsets.** Fields are aligned, never overlap, and have no more padding between them than
  alignment needs, except that added fields start from the next boundary. The boundary that's worked
  out for a run without `--boundary` or `--keep` is the largest alignment.
- **Fixed defaults.** A plan uses every fixed default, with `--keep` or without. A new field that
  has none is blank.
- **Keeping.** Declarations are accepted just when each kept field is declared with its type and no
  other default, and each new one has a fixed default or may be blank. The boundary stays, kept
  fields keep their types, offsets, defaults and columns, and new columns follow in declared order.
  With no new fields, the plan's layout is the kept one.
- **Renaming.** Renames are accepted just when each OLD is a kept field's name, no two fields would
  share one, and no two that swapped names in the latest rename would swap again. Each field then
  has its new name, or else its old one, and the same type, offset, default and column. If no name
  changes, the layout is the kept one. The same records make a file of the same size in the renamed
  layout as in the kept one. No file is changed until the renames and the declarations have been
  accepted.
- **Old records.** A layout accepts the records.bin of one that it grew or was renamed from, however
  many steps back. Under its own headings, it gives every record's cells, and then the defaults of
  the fields added since. The rule for reading a field by its offset gives the same values. The
  proof assumes that no two layouts in that history happen to share a 32-bit fingerprint.
- **Never longer than the original order, trimmed.** The sample's records take no more bytes in the
  proposed order than in the original one, and nor does their file. The original order is any kept
  fields and then the rest as declared, trimmed with the same defaults and boundary. It's kept
  unless it's beaten. The file can still be larger than whole records, or than with other defaults.
- **Sizes.** The two trimmed file sizes that are worked out for the report are exactly what each
  order would write.
- **Damage.** A file is read only if its checksum is true and it has the fingerprint of the layout
  or of one that it grew or was renamed from. If any one byte of a good file is changed, no layout
  reads it. That different layouts get different fingerprints is only tested.

## What's only tested
- **Types and declarations.** Tests check that each type has the size, alignment, sign and blank
  given above, which the proofs take from the code. They also check how declarations are read, and
  try every short default of spaces, letters and `#` or quotes.
- **Reading the sample.** Tests check that the CSV is cut into batches and rows, that blank lines
  are skipped, and that the header and every other row reach the proved code. Generated samples vary
  their quotes, line endings and blank lines. A row of the wrong length is refused on its own line.
- **layout.json.** It reads back as the same layout, with defaults that stand for cells, and is
  written again byte for byte. Files from before layouts could grow are unchanged, and can be kept.
  A layout with a `#` or quotes in a default, or that swapped twice, is read and can be kept.
- **The commands.** They pass the right things to the proved code, for a fresh plan's size too.
  test/large.py checks whole runs, and months of growth and renames, with a reader of its own.
  test/readme.py runs the examples on this page.
- **The `--rename` option.** It's read as described, and a wrong one is refused. Renames don't
  affect the order of added fields, so a run stores the same records as it would without them.
- **Fingerprints.** One changes with the boundary, with how the layout grew or was renamed, and with
  any field's name, type, offset or default, so later and unrelated layouts' records are refused. So
  is a file that's cut short or has impossible lengths or values. The fingerprint and the checksum
  have 32 bits each, so they catch accidents, and not a forgery. A search can find two layouts with
  one fingerprint, and each then misreads the other's records.
- **The report.** Tests check the choice of commonest values, the text, and the other figures.
- **The orders.** The greedy pass matches a plain model. The search matches the best of all orders
  on 20 cases of six fields, and a whole plan does on 20 of five, and on 60 that add up to three
  fields. test/large.py fails if any of its three samples takes more bytes than it does today.
- **Saving.** No input is replaced, two runs for one folder take turns, and after a kill, a power
  cut or a disk fault, no report is left beside other records, and no records are misread. A run
  fails if one output is a link to another. With each call to a simulated disk failing in turn, a
  run saves all three files or changes none. Each keeps its mode and group, even through a kill and
  a rerun. Replacing a colleague's file isn't tested.

Every run also checks that the proposed order has each field once, with any kept ones first, and
that records.bin has the size that's reported, and would panic before it saved anything if not.

## Working on the program
src/main.stet has the two commands, and each other module begins by saying what it does. The claims
behind "What's proved" are on the functions and types that they describe, or in src/promises/ if
they're about several. src/proofs/ has lemmas. A spec function whose name ends in `_spec` says what
the function without that ending has to work out, and the two must stay separate.

Each module's tests are beside it. src/commands/ tests whole runs by subject, with the helpers in
src/main.tests, and src/testing/ has the generators, inputs and slow models that tests share. To
check a change, run `stet prove --thorough` and then `stet test --thorough --scripts`.
