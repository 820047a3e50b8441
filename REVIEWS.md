# Reviews

## 2027-01-08, at 5476a6d
One bug, of speed. No wrong table, panic or lost data was seen, apart from the cases for the owner below.

### Bug: a source's repeated rows make a join take minutes
A source that takes only some of a file's columns often has the same row many times. Here the example's
`models(model, kind)` is read from an inventory of 100,000 items, which has 20 different models.

    awk 'BEGIN { print "Serial no.,model,custodian,kind"
      for (i = 0; i < 100000; i++) print "S" i ",m" i % 20 ",p" i % 3000 ",k" i % 5 }' > tmp/south.csv
    tmp/exchange init tmp/db example/inventory.map
    tmp/exchange load tmp/db north example/north.csv
    tmp/exchange load tmp/db south tmp/south.csv
    tmp/exchange load tmp/db models tmp/south.csv
    tmp/exchange chase tmp/db
    tmp/exchange show tmp/db equipment

**Right:** about a second. README.md says that a join's time doesn't count "rows that differ only under
a `_`", and these rows don't differ at all. The rule is none of the four kinds that it lists as slow.
If `models` also declares the serial, and the rule has `models(model, kind, _)`, the same files give the
same table in the time of the last column below.

**Seen:** the table is right, but the time is quadratic, in `chase` and again in `show`.

| Items | `chase` | `show` | `chase` with the extra `_` |
|-|-|-|-|
| 25,000 | 5 s | 2 s | 0.2 s |
| 50,000 | 21 s | 8 s | 0.3 s |
| 100,000 | 81 s | 32 s | 0.4 s |
| 200,000 | stopped after 250 s | | 1.2 s |

The program from before `--add` (7dd4bad) is as slow.

### For the owner to decide
Each was tried, and none breaks the spec or the notes, but each could hurt a user.
1. **`--add` doesn't say when it replaces a file.** Two sites each send `inv.csv`, and each is added from
   its own folder. Both print `north: 2 rows from inv.csv, 2 in all`, and the first site's rows are gone.
   So it is with any two files piped in as `/dev/stdin`, or given as `<(…)`. Should it say what it replaced?
2. **One file can't be taken out of a source.** Sending `inv.csv` again as `./inv.csv` keeps both, so an
   item that the site has removed stays in the tables. README.md warns of the spelling, but not of the way
   out, which is to add the wrong name again with only a header.
3. **A worksheet with nothing filled in clears every correction.** `correct` prints `0 corrections` and
   exits with 0, and the store keeps no copy. README.md says only that a bare header clears them.
4. **An exported table's unknowns become known if it's loaded as a source.** `?1` is read as a text and
   comes out as `??1`, and `unknowns` lists nothing.
5. **A line of only commas, as spreadsheets leave, is a row.** It becomes an item whose every cell is unknown.
6. **Cells are exported as they are,** so a spreadsheet would run another company's `=1+1` as a formula.
7. **The program from before `--add` calls a newer store damaged,** and says to make a new one.

### What was tried
- About 5,000 random mappings, through the built program, against a separate plain chase in Python: the
  tables, the unknowns, and that each conflict's rows are enough to cause it and are on the lines named.
  They had odd text (quotes, line breaks, `?1`, a BOM), added and replaced files, corrections from the
  worksheet, a pause after each round, and old stores. Without corrections, the rounds and tables
  equaled the old program's on one pasted file.
- Every set of a store's five data files removed, cut short, changed or swapped, and then mended as the
  messages say. 40 adds and 40 chases at once, and 135 kills of adds and chases.
- Links to stores and files, a store or export inside a store, piping the program into itself, odd file
  names, and a full disk as output.
- About 1,600 random rules of the first kind that README.md calls fast, some 30 other shapes, rules of 80
  atoms, 10,000 rounds, and a file of 2.3 GB. A million rows take as long as they did before `--add`.
