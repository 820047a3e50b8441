# exchange

Loads differently shaped tables into one design. Rules say which source rows imply which target
rows. Where a value is unknown, the engine invents a labeled placeholder, and the target's keys then
fill in or equate placeholders. This procedure is called the chase. Everything is kept in a folder,
the store, with a checkpoint after each round.

## Try it

Build it with `stet build -o tmp/exchange`, and then:

    tmp/exchange init tmp/db example/inventory.map
    tmp/exchange load tmp/db north example/north.csv
    tmp/exchange load tmp/db south example/south.csv
    tmp/exchange load tmp/db models example/models.csv
    tmp/exchange chase tmp/db
    tmp/exchange export tmp/db --to tmp/merged
    tmp/exchange show tmp/db equipment

The last command prints this. `?1` and `?2` are placeholders.

    serial,kind,owner,location
    SN1,laptop,Ada,Lab 2
    SN2,printer,?1,Lobby
    SN3,monitor,Bo,Lab 2
    SN4,laptop,Cy,?2

Below a CSV file's header, a line whose cells are all empty, such as `,,` or `"","",""`, is no row, like
a blank line. It still needs the right number of cells. Anything in any cell makes a row, even a space,
or a note in a column that the mapping doesn't declare. If an earlier release loaded such lines, they
stay in the store as rows until you load their file again.

## A source in several files

North's annex sends a file of its own, with the columns in another order. `--add` keeps the rows that
the source has, and puts the new ones after them.

    $ tmp/exchange load tmp/db north example/annex.csv --add
    north: 2 rows from example/annex.csv, 5 in all, so the chase will start again
    $ tmp/exchange status tmp/db
    north: 5 rows from example/north.csv, example/annex.csv
    south: 3 rows from example/south.csv
    models: 2 rows from example/models.csv
    not finished after 0 rounds

Then `tmp/exchange chase tmp/db` gives the tables that one file with those five rows would.

- If the source already has a file of that name, the new rows take the place of that file's old ones,
  so a site can send its file again. The message then says how many rows that had, as in
  `north: 3 rows from inv.csv in place of 2, 6 in all`. **Spell the name just as `status` does:**
  `./example/annex.csv` would be a third file.
- **Different files need different names, even from different folders or pipes.** Only the name as you
  type it counts. Two sites' `inv.csv`, each added from its own folder, replace each other, and so do
  two pipes given as `/dev/stdin` or `<(…)`. Add them as `leeds/inv.csv` and `york/inv.csv`, and save
  what comes from a pipe under a name of its own.
- To empty a file that was added by mistake, add one with only the header, under that same name. If it
  took another's place, add the other again.
- The source needn't have been loaded yet. A file with only a header adds no rows, and is still listed.
- `load` without `--add` replaces all of the source's files with the one given.

## Settling a conflict

North's next export has SN1 as a tablet, so the chase stops and names the rows that disagree.

    $ tmp/exchange load tmp/db north example/north-feb.csv
    north: 4 rows, so the chase will start again
    $ tmp/exchange chase tmp/db
    exchange: 1 conflict:
      equipment with serial "SN1" has two values for kind: "tablet" and "laptop"
        example/north-feb.csv:2: north("SN1", "tablet", "Lab 2")
        example/south.csv:2: south("SN1", "T14", "Ada")
        example/models.csv:2: models("T14", "laptop")
    $ tmp/exchange conflicts tmp/db > tmp/worksheet.csv

The worksheet has a line for each of those rows. Fill in the last four cells of the one that's wrong:

| conflict | problem | place | row | action | column | value | reason |
|-|-|-|-|-|-|-|-|
| 1 | equipment with … | example/north-feb.csv:2 | `north("SN1", "tablet", "Lab 2")` | set | kind | laptop | Seen on Ada's desk |
| 1 | equipment with … | example/south.csv:2 | `south("SN1", "T14", "Ada")` | | | | |
| 1 | equipment with … | example/models.csv:2 | `models("T14", "laptop")` | | | | |

`correct` takes that file as it is. example/fixes.csv has the same decision, and three wider ones:

    row,action,column,value,reason
    "north(""SN1"", ""tablet"", ""Lab 2"")",set,kind,laptop,Seen on Ada's desk
    "north(_, ""Printr"", _)",set,kind,printer,Misspelled
    "north(_, _, ""Attic"")",drop,,,Scrapped
    "north(_, _, ""n/a"")",set,room,,Not a room

Keep them in the store, chase again, and export.

    $ tmp/exchange correct tmp/db example/fixes.csv
    4 corrections
    $ tmp/exchange chase tmp/db
    round 1: 8 firings, 5 merges
    round 2: 1 firing, 0 merges
    finished after 2 rounds
    $ tmp/exchange export tmp/db --to tmp/february
    equipment: 4 rows
    location: 3 rows
    3 unknowns
    $ tmp/exchange corrections tmp/db
    correction,place,action,column,old,new,reason
    example/fixes.csv:2,example/north-feb.csv:2,set,kind,tablet,laptop,Seen on Ada's desk
    example/fixes.csv:3,example/north-feb.csv:3,set,kind,Printr,printer,Misspelled
    example/fixes.csv:4,example/north-feb.csv:5,drop,,,,Scrapped
    example/fixes.csv:5,unused,set,room,,,Not a room

That last list is the trail, which is also in tmp/february/corrections.csv. The corrections apply to
March's export too, as soon as it's loaded.

- **`correct` replaces all of the store's corrections,** so add a new worksheet's decisions to the file
  that has the earlier ones. A file with only a header clears them.
- It reads the columns `row`, `action`, `column`, `value` and `reason`, and skips a line whose last four
  are empty. Every correction needs a reason. One bad line refuses the whole file.
- `row` is a pattern: a source, and a term for each column. A quoted text matches exactly, `""` matches
  an empty cell, and `_` matches anything. Patterns match rows as loaded, never as corrected.
- `set` puts the value in that column of each matching row, and an empty value makes the cell unknown.
  `drop` leaves each matching row out, and no `set` matches that row.
- If two sets give one cell different values, `chase` and `conflicts` refuse, and name all three lines.
- If a corrected row is still in a conflict, `chase` shows it as corrected, followed by
  `corrected by fixes.csv:2`. The worksheet's pattern is for the row as loaded.

## Mappings

    source south("Serial no.", model, custodian)
    source models(model, kind)
    target equipment(serial, kind, owner, location) key(serial)
    target location(name, site) key(name)

    # Every item is somewhere, even if we don't know where.
    rule from_south: south(s, model, who), models(model, kind)
      -> exists place: equipment(s, kind, who, place), location(place, _)

- Declare a table before a rule uses it. A source's columns are found by name in its CSV header. A
  target can have any number of keys, each of one or more columns.
- A rule gives a term for each column, in order: a variable, a `"constant"` or `_`.
- Before the arrow are sources or targets, joined on their variables, and `_` matches anything.
- After the arrow are targets. Each `_`, and each variable listed after `exists`, gets a placeholder,
  unless suitable rows are already there.
- A table without a key keeps `(SN1, ?1)` beside `(SN1, Ada)`, and lists `?1` as unknown. A rule only
  invents a row if no suitable one is there yet, so the order of the rules can decide whether such a
  row is made. A key on the serial merges the two.

## Speed

These rules take time in proportion to the rows, however long their chains are, in any order, and with
or without keys:
- One table gives all the values that are used after the arrow, and the rest only serve as a test, with
  no ring among the tables: `item(i, s), staff(p, s), active(p) -> covered(i)`. A chase of a million
  items took 3 to 4 seconds.
- A chain of placeholders hangs on a value that few rows share, such as a serial:
  `item(i, s) -> exists r, b: building(b, s), room(r, b), equipment(i, r)`. A million took 6 to 10.
  The table below has one exception.
- Many rows ask for the same linked rows: `item(_, s) -> exists p: staff(p, s), warden(p)`. A million
  items and half a million staff took about 3.

Otherwise a rule's time grows with the matches that its join goes through, not counting rows that
are repeated or differ only under a `_`. So the example's `models` can be read from a whole inventory: a
million items took 4 to 6 seconds.

These can be as slow as quadratic:

| Slow | What to do |
|-|-|
| Tables joined in a ring: `item(i, s), staff(p, s), owns(p, i)` | Write first the two that have the fewest matches together, here `item` and `owns`, or join those in a rule of their own. |
| Values taken from both ends of a chain that has many rows in the middle: `item(i, s), staff(p, s), skill(p, k) -> served(i, k)` | Join the far end in a rule of its own: `staff(p, s), skill(p, k) -> offers(s, k)`. |
| A chain of placeholders between two values that many rows share, such as each of 300 kinds at each of 300 sites. This is a ring across the arrow. | Put the serial in the chain too, or give both ends a key if the design allows it. |
| A chain from a serial that goes on through a value that many rows share, and is missing for many items: `item(i, _) -> exists s, p: at(i, s), staff(p, s), warden(p)` | Give the first table a key, here `at` on the serial. |
| A joined table with many empty cells in a column that's used after the arrow, such as `models` with no kind on many lines. Each is an unknown of its own, so those rows aren't repeats. | Fill them in or drop them, by a correction. |
| A rule whose tables keep growing for many rounds, as a recursive rule's do. Each round goes through all the rows that its new ones join. | Give that rule only the small tables, as in `staff(p, s), active(p) -> staffed(s)`, and join the items to `staffed`. |

A changed mapping needs a new store, and any new target is exported with the rest.

A correction is only tried on the rows that have the rarest text in its pattern. On a million rows,
100,000 that each name a serial added a second or two to a command, and 100,000 that each name one of
316 kinds and one of 316 rooms added about 3. A source that has corrections is held in memory twice.

## Commands

| Command | What it does |
|-|-|
| `check MAPPING` | Checks a mapping, and prints each rule's joins. Tables that only serve as a test are in brackets, and those that are equally good to join next are taken in the order written. |
| `init STORE MAPPING` | Makes a store, unless the rules could invent placeholders forever. |
| `load STORE TABLE FILE` | Replaces a source's rows, or with `--add`, keeps those from its other files. If they've changed, the chase starts over. |
| `chase STORE` | Goes on from the last checkpoint. `--rounds N` pauses after N rounds, and `--restart` drops the checkpoints. |
| `conflicts STORE` | Prints the conflicts that `chase` would report, as a worksheet. It saves nothing, and exits with 0 even if there are some. |
| `correct STORE FILE` | Replaces the corrections. If they've changed, the chase starts over. |
| `corrections STORE` | Prints the trail: each correction with each row that it matches, or as `unused`. |
| `status STORE` | Says what's loaded, how many corrections there are and how many are unused, and how far the chase is. |
| `show STORE TABLE` | Prints a finished target table. |
| `unknowns STORE` | Lists each cell that still has a placeholder, and where that came from. |
| `export STORE --to FOLDER` | Writes `tables/NAME.csv`, `unknowns.csv` and, if there are corrections, `corrections.csv` to a new folder. |

The exit code is 1 for conflicts, 2 for a refused command, mapping or CSV, and 3 for a file that
can't be read or written, a damaged store, or tables that fail the audit (see below). The chase works
in memory: two inventories of a million rows each took about 5 seconds and 1.2 GB.

A command keeps to the store that it opened, even if that's moved meanwhile, or a link to it is pointed
at another. If the store is removed while the command still needs it, it stops with exit 3 and says so.

If a store's file is damaged or missing, the message names it and says what to do: load that source
again, or just one of its several files with `--add`, run `correct` again, run `chase --restart` for
the checkpoints, or for the manifest, make a new store in an empty folder. Several damaged files are
reported one at a time. Then chase again.

## How sure it is

**Checked at run time, by a check that's proved.** An audit checks the tables against every rule and
key before `chase` marks a store finished, and again each time that `show`, `unknowns` or `export` reads
them back. It's proved that tables which pass do satisfy them all, as src/meaning.stet defines that,
and that no others are turned into CSV. So a step that the chase missed gives an error, and not wrong
tables. That the chase misses none, and that the audit passes all good tables, are only tested. An
audit runs each rule's join once, so long joins make those commands slower too.

**Where all the proofs stop.** These are only tested, and the audit and the table below rely on them:
- Mappings, CSV files and corrections are read correctly, and good ones aren't refused.
- The store gives back the rows, corrections and lists of files that it was given.
- Each command hands the right rows and options to the proved code, and writes its answer to the right place.

| Proved | Only tested |
|-|-|
| The chase starts from just the source's cells, with a placeholder for each empty one. It never equates two different known values, or changes one. | That each empty cell has a placeholder of its own. |
| In a source's list of files, an added file takes the place of the one with its name, or else goes last. The others keep their places. When two files' rows are put together, the second's follow the first's, with none lost or changed. | That the chase gets every listed file, in order, so that the tables are those that one file would give. Finding a file's name in a store from before `--add`. The counts, including that after `in place of`, and the file and line that a row is named by. |
| Correcting a source gives just the rows that editing it by hand would, as src/editing.stet defines that, each on its old line. It's refused just when two `set`s give one cell different values. | That the chase is given the corrected rows. The worksheet, and `corrected by`. |
| The trail misses no row that a correction matches in a source that it's given. | That it's given every source, and lists no other rows. How it's printed, its order, and the count of unused corrections. |
| A table's CSV has its header and the chase's rows, with none lost or added. A known value comes out as its text, with one more `?` if it looks like a placeholder. Two cells are equal just when their values are. | That no row is repeated, and the list of unknowns. |
| When a rule is split into smaller ones for the chase, the audit and the cycle check, those together mean the same. | That all of them are kept, and that they're as small as they can be. |
| `init` makes no store for rules with a cycle that creates placeholders. | That harmless rules are accepted, and that the cycle in a refusal is real. That the chase ends without such a cycle is a known theorem, which isn't proved here. |
| A store is only marked finished after a round has reported nothing to do, and an audit has passed. Whenever rows or corrections are saved, that mark and the checkpoints are dropped. | That `load` and `correct` save every change, and say `as before` just when there's none. That a rerun adds nothing, and that a resumed chase does exactly what an unbroken one would. |
| `status` prints nothing about a store until its rows, corrections and checkpoints have matched their sizes and checksums. | That the other commands report damage, that a damaged manifest is noticed, and that each remedy works. |
| Before new rows, corrections or a checkpoint take effect, a data file is written and flushed to disk. | That a crash loses at most the round in progress. |

**Checked at run time, by checks that are only tested:** every step, new or read from a checkpoint,
has to follow from a rule or a key, and the manifest has to match its checksum.

**Also only tested:** that the tables say no more than the rules and keys imply, that each conflict is
reported once, with rows that are enough to cause it, that a store leaves other files alone, and that a
command keeps to one store. For that, each is paused before each of its file operations while another
store takes the name. Files that are copied into a store's own folder during a command are noticed
before its next change, but not in the middle of one.

The chase's written tables and the audit's verdicts are compared with a plain model on thousands of
random mappings, and 200 of those go through the real commands. For longer rules, each round's steps
are compared with those of a chase that has no plans. After random orders of loads, added files,
corrections and chases, a store is compared with one whose files were pasted together and edited by
hand. Speed is only tested, on large inputs with time limits. The commands that write are tested under
simulated kills, power cuts and disk failures, and `load`, `load --add`, `correct`, `chase`, `conflicts`
and `show` two at a time.
