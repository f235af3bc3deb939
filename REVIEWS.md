# Reviews

## 2027-01-08, at ae94c12
**No bug was found.**

### What was tried
- 1,500 random families of layouts that were kept, grown and renamed (8,130 plans), against a
  separate model, with odd names and text and each type's limits. Every layout read its own and its
  ancestors' records exactly, and refused all others. The reported sizes matched the files.
- Wrong and odd `--rename` options. Odd declarations, stray quotes, lone CRs and byte-order marks.
- A million requests, 16,384 fields, 500,000 records that each fill 6 random fields of 200, and
  quoted line breaks all through a large sample. No run took over 2.2 s or 500 MB.
- Every cut and every flipped bit of three small record files, and about 1,000 edits of a grown and
  renamed layout.json. Nothing panicked, and only item 4 below changed what was read.
- Pipes, `read` piped into `plan`, links, a full standard output, and 200 rounds of runs that
  overlapped or were killed while another read their folder.

### For the owner to decide
The program does each of these by design or by a ticket's rule, but they could hurt.

1. **A reused `--out` loses that folder's records.** If March's sample is planned with
   `--keep jan/layout.json --out feb`, February's records.bin is replaced, with exit 0 and no
   warning. That matters more now that each folder may be a month's archive. Should it need a flag?
2. **A swap that's left in the monthly command swaps again.** Run
   `--rename opened=closed --rename closed=opened` on two dates in February, and again in March with
   `--keep feb/layout.json`. Both exit with 0. Under March's layout, the same sample row then reads
   as `2027-02-02,2027-02-09` from February's file and `2027-02-09,2027-02-02` from March's. Nothing
   in the report says that a field was renamed. Should it?
3. **A `#` cuts a fixed default short without a warning.** Added with `--keep`,
   `colour: text(7) = #ff0000` gets a blank default and `address: text(9) = Flat #2` gets `Flat`.
   Old records then read with those values, and later layouts must keep them. The report shows them.
4. **Editing an added field's default in layout.json changes what older records say.** With `true`
   edited to `false`, files from before the field was added read as `false`, with exit 0. Only files
   that were written since are refused. The edited layout is one that `plan` could have written.
5. **A rename cuts off readers that use the earlier layout.** `read jan/layout.json feb/records.bin`
   is refused after a rename in February, though no field moved. This is NOTES.md's open question.

An output file that's a link to outside `--out` is refused with exit 2, before anything changes.
That's safe, but README.md doesn't say so, and the message tells the user to edit package.stet.

These gaps are as described, and the ticket on keeping a layout settled them:
- The commonest defaults can lose to blanks, by 329 bytes to 279 on one sample of five records.
- One filled `text(4294967296)` cell takes 4 GiB of memory to plan or read.
- Fingerprints can be made to clash. For `team: text(8)`, a layout with the default `gnyijstj` reads
  the records of one with `etislvlf`, and prints the wrong value. That pair took a search to find.

## 2027-01-08, at eb0d232
This looked where the review above didn't. **It found one bug, in permissions, and none in the
records.**

### The bug: planning again makes a private savings.txt readable by everyone
    umask 022
    printf 'name: text(20)\nphone: text(14)\n' > p.fields
    printf 'name,phone\nAnn Lee,07700 900001\nBo Khan,07700 900002\n' > p.csv
    tails plan p.fields p.csv --out plan
    chmod 600 p.csv plan/*
    tails plan p.fields p.csv --out plan
    ls -l plan

**Right answer:** all three files still have mode 600. No page promises a mode, but README.md says
that the defaults are as private as the sample, and the report prints them. Its owner had closed it
to other users, and wouldn't want a run to open it again.

**What it did:** it exited with 0 and no warning. layout.json and records.bin kept 600, but
savings.txt became 644, with `Ann Lee` and `07700 900001` in it. With mode 640 and another group, it
lost the group as well. A folder that's itself private still protects it.

### What else was tried
- The search, against an exact solver on 200 samples of 8 to 12 fields. It found the best order for
  198, and was at most 0.7% over. On samples built from known groups of fields, it beat the known
  order up to 1,200 fields. At worst it was 12% over, with 7,200.
- Builds from before `--keep` and before `--rename`, on 300 random samples. They write the same
  bytes as today's, their files can be kept and read, and they refuse layouts that are too new.
- A 4.6 GB sample, a 4.8 GB records.bin, 50 million records, and a layout with 2,000 steps of
  history. No run took over 6 s. Three million different patterns took 15 s. Planning 50,000 fields
  took 7 s and 200,000 took 69 s, which is far wider than a real export.
- Every date from year 1 to 9999, a default with every Unicode character but NUL, and that
  layout.json with other escapes, key order and line endings. The example on 1, 2 and 4 cores.
- Two mistakes in a large CRLF sample, 60 times. The first one's line was always given.
- A sample that's swapped for another during runs, two record files joined, odd folder names, and
  reaching the kept layout through `..`, links and standard input. No input was ever replaced.

### For the owner to decide
The five items above still stand. These are by design too, but they could hurt.

6. **One resident's details can become the defaults for good.** If a field is never blank and no
   value repeats, the first record's value wins, as Ann Lee's do above. `--keep` then copies it into
   every later layout.json and report, even for a sample without her, and it can't be changed
   without starting again. Fixing a blank default avoids that. Should a value that's seen only once
   be a default? README.md warns about layout.json, but not about the report.
7. **A failed save into a used folder leaves no records that it can read.** With a limit on file
   size that let records.bin be saved but not layout.json, `plan` exited with 2. The earlier records
   were gone, and the new ones were refused by the earlier layout. NOTES.md says to run it again,
   but that doesn't bring the earlier ones back.
8. **`= ""` isn't a blank default.** With `note: text(9) = ""` added by `--keep`, every old record
   reads as having two quote marks for a note, and later layouts must keep that. The ticket says
   that a default is never quoted, and the report shows `""`, which looks like a blank.
9. **A sample that's cut short in its last cell is accepted.** The file above, ending at
   `Bo Khan,077`, stores the phone `077` with exit 0. CSV needs no final line break, so only a
   warning could help. Likewise, if every field is text and the headings fit, two exports that are
   joined store the second header as a record.
