# Reviews

## 2027-01-08, at ae94c12
**No bug was found.**

### What was tried
- 1,500 random families of layouts that were kept, grown and renamed (8,130 plans), against a
  separate model, with odd names and text and each type's limits. Every layout read its own and its
  ancestors' records exactly, and refused all others. The reported sizes matched the files.
- Wrong and odd `--rename` options. Odd declarations, stray quotes, lone CRs and byte-order marks.
- A million requests, 16,384 fields, 500,000 records that each fill 6 random fields of 200, and
  quoted line breaks all through a large sample. No run took over 2.2 s or 500 MB.
- Every cut and every flipped bit of three small record files, and about 1,000 edits of a grown and
  renamed layout.json. Nothing panicked, and only item 4 below changed what was read.
- Pipes, `read` piped into `plan`, links, a full standard output, and 200 rounds of runs that
  overlapped or were killed while another read their folder.

### For the owner to decide
The program does each of these by design or by a ticket's rule, but they could hurt.

1. **A reused `--out` loses that folder's records.** If March's sample is planned with
   `--keep jan/layout.json --out feb`, February's records.bin is replaced, with exit 0 and no
   warning. That matters more now that each folder may be a month's archive. Should it need a flag?
2. **A swap that's left in the monthly command swaps again.** Run
   `--rename opened=closed --rename closed=opened` on two dates in February, and again in March with
   `--keep feb/layout.json`. Both exit with 0. Under March's layout, the same sample row then reads
   as `2027-02-02,2027-02-09` from February's file and `2027-02-09,2027-02-02` from March's. Nothing
   in the report says that a field was renamed. Should it?
3. **A `#` cuts a fixed default short without a warning.** Added with `--keep`,
   `colour: text(7) = #ff0000` gets a blank default and `address: text(9) = Flat #2` gets `Flat`.
   Old records then read with those values, and later layouts must keep them. The report shows them.
4. **Editing an added field's default in layout.json changes what older records say.** With `true`
   edited to `false`, files from before the field was added read as `false`, with exit 0. Only files
   that were written since are refused. The edited layout is one that `plan` could have written.
5. **A rename cuts off readers that use the earlier layout.** `read jan/layout.json feb/records.bin`
   is refused after a rename in February, though no field moved. This is NOTES.md's open question.

An output file that's a link to outside `--out` is refused with exit 2, before anything changes.
That's safe, but README.md doesn't say so, and the message tells the user to edit package.stet.

These gaps are as described, and the ticket on keeping a layout settled them:
- The commonest defaults can lose to blanks, by 329 bytes to 279 on one sample of five records.
- One filled `text(4294967296)` cell takes 4 GiB of memory to plan or read.
- Fingerprints can be made to clash. For `team: text(8)`, a layout with the default `gnyijstj` reads
  the records of one with `etislvlf`, and prints the wrong value. That pair took a search to find.
