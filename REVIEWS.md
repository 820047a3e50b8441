# Reviews

The three bugs below have since been fixed, and so have the first review's points 1 and 5.

## 2027-01-08, at 5476a6d
One bug, of speed. No wrong table, panic or lost data was seen, apart from the cases for the owner below.

### Bug: a source's repeated rows make a join take minutes
A source that takes only some of a file's columns often has the same row many times. Here the example's
`models(model, kind)` is read from an inventory of 100,000 items, which has 20 different models.

    awk 'BEGIN { print "Serial no.,model,custodian,kind"
      for (i = 0; i < 100000; i++) print "S" i ",m" i % 20 ",p" i % 3000 ",k" i % 5 }' > tmp/south.csv
    tmp/exchange init tmp/db example/inventory.map
    tmp/exchange load tmp/db north example/north.csv
    tmp/exchange load tmp/db south tmp/south.csv
    tmp/exchange load tmp/db models tmp/south.csv
    tmp/exchange chase tmp/db
    tmp/exchange show tmp/db equipment

**Right:** about a second. README.md says that a join's time doesn't count "rows that differ only under
a `_`", and these rows don't differ at all. The rule is none of the four kinds that it lists as slow.
If `models` also declares the serial, and the rule has `models(model, kind, _)`, the same files give the
same table in the time of the last column below.

**Seen:** the table is right, but the time is quadratic, in `chase` and again in `show`.

| Items | `chase` | `show` | `chase` with the extra `_` |
|-|-|-|-|
| 25,000 | 5 s | 2 s | 0.2 s |
| 50,000 | 21 s | 8 s | 0.3 s |
| 100,000 | 81 s | 32 s | 0.4 s |
| 200,000 | stopped after 250 s | | 1.2 s |

The program from before `--add` (7dd4bad) is as slow.

### For the owner to decide
Each was tried, and none breaks the spec or the notes, but each could hurt a user.
1. **`--add` doesn't say when it replaces a file.** Two sites each send `inv.csv`, and each is added from
   its own folder. Both print `north: 2 rows from inv.csv, 2 in all`, and the first site's rows are gone.
   So it is with any two files piped in as `/dev/stdin`, or given as `<(…)`. Should it say what it replaced?
2. **One file can't be taken out of a source.** Sending `inv.csv` again as `./inv.csv` keeps both, so an
   item that the site has removed stays in the tables. README.md warns of the spelling, but not of the way
   out, which is to add the wrong name again with only a header.
3. **A worksheet with nothing filled in clears every correction.** `correct` prints `0 corrections` and
   exits with 0, and the store keeps no copy. README.md says only that a bare header clears them.
4. **An exported table's unknowns become known if it's loaded as a source.** `?1` is read as a text and
   comes out as `??1`, and `unknowns` lists nothing.
5. **A line of only commas, as spreadsheets leave, is a row.** It becomes an item whose every cell is unknown.
6. **Cells are exported as they are,** so a spreadsheet would run another company's `=1+1` as a formula.
7. **The program from before `--add` calls a newer store damaged,** and says to make a new one.

### What was tried
- About 5,000 random mappings, through the built program, against a separate plain chase in Python: the
  tables, the unknowns, and that each conflict's rows are enough to cause it and are on the lines named.
  They had odd text (quotes, line breaks, `?1`, a BOM), added and replaced files, corrections from the
  worksheet, a pause after each round, and old stores. Without corrections, the rounds and tables
  equaled the old program's on one pasted file.
- Every set of a store's five data files removed, cut short, changed or swapped, and then mended as the
  messages say. 40 adds and 40 chases at once, and 135 kills of adds and chases.
- Links to stores and files, a store or export inside a store, piping the program into itself, odd file
  names, and a full disk as output.
- About 1,600 random rules of the first kind that README.md calls fast, some 30 other shapes, rules of 80
  atoms, 10,000 rounds, and a file of 2.3 GB. A million rows take as long as they did before `--add`.

## 2027-01-08, second review, at 959984c
Two more bugs. The code hasn't changed since the review above, so its bug is still open too.

### Bug 1: a running chase overwrites another store that has taken its store's name
A user pauses a long chase, as with Ctrl-Z, moves its store aside, and makes a new one under the same
name with a changed mapping. The old chase then goes on.

    awk 'BEGIN { print "serial,kind,room"; for (i = 0; i < 1000000; i++) print "S" i ",pc,Lab" }' > tmp/north.csv
    sed 's/"North"/"Leeds"/' example/inventory.map > tmp/new.map
    fill() { tmp/exchange init tmp/db $1; tmp/exchange load tmp/db north tmp/north.csv
      for t in south models; do tmp/exchange load tmp/db $t example/$t.csv; done; }
    fill example/inventory.map
    tmp/exchange chase tmp/db &
    sleep 1; kill -STOP $!; mv tmp/db tmp/old; fill tmp/new.map; kill -CONT $!; wait
    tmp/exchange chase tmp/db
    tmp/exchange show tmp/db location

**Right:** `Lab,Leeds`. The new store was made with new.map, and NOTES.md says that a store's mapping
can't be changed, and that its finished tables satisfy every rule. The old chase should finish in its own
store, or stop with an error.

**Seen:** `Lab,North`, five times out of five, with no warning and exit 0. The new store now has the old
mapping, and tmp/old is `not finished after 0 rounds`. It also happens without the pause, and with `rm -r`
in place of `mv`.

**Through a link, it loses data.** `current` links to the store `jan`, which has the million rows. `feb` is
a finished store with north-feb.csv and the four corrections of fixes.csv.

    exchange chase current & sleep 1; ln -sfn feb current; wait

`feb` should be untouched. The chase exits with 0, and then `status feb` says that data-1 is damaged, and
to load north again. After that load, `feb` looks whole, but its corrections are gone from the store, and
no message has said so.

### Bug 2: a rule that asks for two linked rows at each site takes minutes
Every site that has equipment needs a warden on its staff. There are five sites, and one has wardens.

    cat > tmp/wardens.map <<'END'
    source item(serial, site)
    source people(person, site)
    source trained(person)
    target staff(person, site) key(person)
    target warden(person)
    rule a: people(p, s) -> staff(p, s)
    rule b: trained(p) -> warden(p)
    rule guarded: item(_, s) -> exists p: staff(p, s), warden(p)
    END
    rows() { awk "BEGIN { print \"$1\"; for (i = 0; i < $2; i++) print $3 }"; }
    rows serial,site 100000 '"S" i ",s" i % 5' > tmp/item.csv
    rows person,site 50000 '"p" i ",s" i % 5' > tmp/people.csv
    rows person 10000 '"p" i * 5' > tmp/trained.csv
    tmp/exchange init tmp/wardens tmp/wardens.map
    for t in item people trained; do tmp/exchange load tmp/wardens $t tmp/$t.csv; done
    tmp/exchange chase tmp/wardens
    tmp/exchange show tmp/wardens warden

**Right:** under a second. This is the first kind of rule that README.md calls fast, since one table gives
all the values used after the arrow. The items also differ only under a `_`. It's none of the four slow
kinds, as its placeholder hangs on one value and not between two. Going through a target, with
`item(_, s) -> site(s)` and `site(s) -> exists p: …`, gives the same table in the last column's time.

**Seen:** the table is right, but the time is quadratic, in `chase` and again in `show`. Unlike in the
first review's bug, no source has a repeated row, and there's no join before the arrow.

| Items, with the other files in proportion | `chase` | `show` | `chase` through `site` |
|-|-|-|-|
| 25,000 | 1.6 s | 1.6 s | under 0.1 s |
| 50,000 | 7 s | 7 s | 0.1 s |
| 100,000 | 22 s | 26 s | 0.1 s |
| 200,000 | 110 s | not run | 0.3 s |

### For the owner to decide
Each was tried, and none breaks the spec or the notes.
1. **Filling a decision down the worksheet can make the next conflict report gigabytes long.** 40,000 items
   are T14s, models.csv has the wrong kind for T14, and the same `set` goes on each of that row's 40,000
   lines. North spells 2,000 of them `Laptop`, so those still conflict, and each lists all 40,000 places
   after `corrected by`. `chase` prints 1.4 GB, which is four times what half as many items give. Should the
   list be cut short?
2. **A source row that joins nothing vanishes without a word.** With the example mapping, a South item
   whose model is empty, or isn't in models.csv, is in no table and not among the unknowns. That's what the
   rule says, but nothing counts the rows that no rule used.
3. **A ditto mark can swallow rows.** `A1,",Lab` and then `A2,",Lab` are valid CSV for one row, so A2 ends
   up inside A1's kind. Only the count of rows shows it.

### What was tried
- Stores moved, removed and relinked during a chase, a lock held by another program, limits on file size
  and open files, closed standard streams, 51 exports under a timed kill, and four at once to one folder.
- 5,000 random rule sets against a separate cycle check in Python. The verdicts agreed, each refusal's
  cycle was real, and each accepted set's chase ended. 5,000 mangled mappings, corrections and CSV files
  gave no panic.
- Line ends of CR alone, stray quotes, files cut short, file names that aren't UTF-8, odd table names,
  cells of 3,000 bytes in a conflict, and tables of 800 columns.
- 1,000 random chains and trees of placeholders on a serial, with and without keys, on 60,000 rows. Two took
  7 and 13 s, and the rest under 3. Both run between two common values, which README.md lists as slow.
