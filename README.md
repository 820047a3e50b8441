# exchange

Two companies, North and South, are becoming one, and each has an inventory of its equipment. North
knows which room each item is in, and South knows who has it. Their files have different columns, and
some items are in both.

`exchange` loads such files into one design. You write rules that say which rows of the new tables
follow from which rows of the old ones. Where neither company knows a value, the program puts a
numbered *placeholder*, such as `?1`, and lists it for someone to find out. Where they disagree, it
stops and names the rows.

## Combining two inventories

Build the program with `stet build -o tmp/exchange`. Then run the commands on this page in order, from
the project's top folder. To start over, remove tmp/db and the exported folders.

These are the two inventories. South gives each item's model and not its kind, so a third file says
which kind each model is. North doesn't know what SN3 is.

```console
$ cat example/north.csv
serial,kind,room
SN1,laptop,Lab 2
SN2,printer,Lobby
SN3,,Lab 2
$ cat example/south.csv
custodian,Serial no.,model
Ada,SN1,T14
Bo,SN3,U27
Cy,SN4,T14
$ cat example/models.csv
model,kind
T14,laptop
U27,monitor
```

A *mapping* declares the tables that you have, which are the *sources*, and those that you want, which
are the *targets*. Its rules lead from one to the other.

```console
$ cat example/inventory.map
# North knows where its equipment is, and South knows who has it.
source north(serial, kind, room)
source south("Serial no.", model, custodian)
source models(model, kind)

target equipment(serial, kind, owner, location) key(serial)
target location(name, site) key(name)

rule from_north: north(s, kind, room) -> equipment(s, kind, _, room), location(room, "North")
rule from_south: south(s, model, who), models(model, kind) -> equipment(s, kind, who, _)
rule located: equipment(_, _, _, place) -> exists site: location(place, site)
```

The first rule says that each of North's rows is a piece of equipment with an unknown owner, written
`_`, and that its room is at the site North. The second looks up the kind of each of South's items. The
third says that every place has a site, even if nobody knows which. `key(serial)` says that two rows
with the same serial describe the same item.

Make a *store*, which is the folder that keeps the mapping, the rows and the work done so far. Then load
each source into it.

```console
$ tmp/exchange init tmp/db example/inventory.map
$ tmp/exchange load tmp/db north example/north.csv
north: 3 rows
$ tmp/exchange load tmp/db south example/south.csv
south: 3 rows
$ tmp/exchange load tmp/db models example/models.csv
models: 2 rows
```

Now run the *chase*, which applies the rules and keys in rounds until there's nothing left to do. It
counts two kinds of step. A *firing* is one use of a rule to add rows. A *merge* is one use of a key to
replace a placeholder with the value that another row has in its place, as when South's row for SN1
supplies the owner that North's lacks.

```console
$ tmp/exchange chase tmp/db
round 1: 8 firings, 5 merges
round 2: 1 firing, 0 merges
finished after 2 rounds
```

The store saves a checkpoint after each round, so an interrupted chase goes on from there when you run
it again. Before the chase says that it has finished, an *audit* checks the tables against every rule
and key, with code that's separate from the chase's. Only then can you see them.

```console
$ tmp/exchange show tmp/db equipment
serial,kind,owner,location
SN1,laptop,Ada,Lab 2
SN2,printer,?1,Lobby
SN3,monitor,Bo,Lab 2
SN4,laptop,Cy,?2
$ tmp/exchange show tmp/db location
name,site
Lab 2,North
Lobby,North
?2,?3
$ tmp/exchange unknowns tmp/db
placeholder,table,row,column,origin
?1,equipment,3,owner,rule from_north
?2,equipment,5,location,rule from_south
?2,location,4,name,rule from_south
?3,location,4,site,rule located
```

SN1 and SN3 each have one row, with what both companies knew. Nobody knows who has SN2 or where SN4 is.
`?2` stands for the same unknown place in both tables.

Finally, `export` writes the tables and the list of unknowns to a new folder, as CSV files.

```console
$ tmp/exchange export tmp/db --to tmp/merged
equipment: 4 rows
location: 3 rows
3 unknowns
```

## Adding a file to a source

North's annex sends a file of its own, with the columns in another order. A plain `load` would replace
all of North's rows. `--add` keeps them, and puts the new ones after them.

```console
$ tmp/exchange load tmp/db north example/annex.csv --add
north: 2 rows from example/annex.csv, 5 in all, so the chase will start again
$ tmp/exchange status tmp/db
north: 5 rows from example/north.csv, example/annex.csv
south: 3 rows from example/south.csv
models: 2 rows from example/models.csv
not finished after 0 rounds
```

The next chase would give the same tables as one file with those five rows.

## Settling a conflict

North's February inventory has SN1 as a tablet, while South's model says that it's a laptop. The program
never chooses between two known values, so the chase stops and names the rows that disagree.

```console
$ tmp/exchange load tmp/db north example/north-feb.csv
north: 4 rows
$ tmp/exchange chase tmp/db
exchange: 1 conflict:
  equipment with serial "SN1" has two values for kind: "tablet" and "laptop"
    example/north-feb.csv:2: north("SN1", "tablet", "Lab 2")
    example/south.csv:2: south("SN1", "T14", "Ada")
    example/models.csv:2: models("T14", "laptop")
$ tmp/exchange conflicts tmp/db > tmp/worksheet.csv
```

That last command writes a *worksheet*, with a line for each of those rows. Open it in a spreadsheet,
and fill in the last four cells of the row that's wrong. Such a decision is called a *correction*.

| conflict | problem | place | row | action | column | value | reason |
|-|-|-|-|-|-|-|-|
| 1 | equipment with … | example/north-feb.csv:2 | `north("SN1", "tablet", "Lab 2")` | set | kind | laptop | Seen on Ada's desk |
| 1 | equipment with … | example/south.csv:2 | `south("SN1", "T14", "Ada")` | | | | |
| 1 | equipment with … | example/models.csv:2 | `models("T14", "laptop")` | | | | |

`correct` takes the filled-in worksheet as it is, or a file that you write yourself. This one has the
same decision, and three wider ones.

```console
$ cat example/fixes.csv
row,action,column,value,reason
"north(""SN1"", ""tablet"", ""Lab 2"")",set,kind,laptop,Seen on Ada's desk
"north(_, ""Printr"", _)",set,kind,printer,Misspelled
"north(_, _, ""Attic"")",drop,,,Scrapped
"north(_, _, ""n/a"")",set,room,,Not a room
```

Keep them in the store, chase again, and export.

```console
$ tmp/exchange correct tmp/db example/fixes.csv
4 corrections
$ tmp/exchange chase tmp/db
round 1: 8 firings, 5 merges
round 2: 1 firing, 0 merges
finished after 2 rounds
$ tmp/exchange export tmp/db --to tmp/february
equipment: 4 rows
location: 3 rows
3 unknowns
$ tmp/exchange corrections tmp/db
correction,place,action,column,old,new,reason
example/fixes.csv:2,example/north-feb.csv:2,set,kind,tablet,laptop,Seen on Ada's desk
example/fixes.csv:3,example/north-feb.csv:3,set,kind,Printr,printer,Misspelled
example/fixes.csv:4,example/north-feb.csv:5,drop,,,,Scrapped
example/fixes.csv:5,unused,set,room,,,Not a room
```

That last list is the *trail*, which shows what each correction did. It's also in
tmp/february/corrections.csv. The corrections will apply to March's inventory too, as soon as it's loaded.

## Limits

- A source row that no rule matches is left out without a word. In the example, one of South's items
  would be lost if its model weren't in models.csv.
- A worksheet with nothing filled in clears all of the corrections, since `correct` replaces them with
  those in the file.
- `corrected by`, in a report of conflicts, lists every correction that matches the row. So one decision
  that's filled down a long worksheet can make a huge report.
- An exported `?1` that's loaded again is a known text, and no longer an unknown.
- A cell such as `=1+1` is exported as it is, so a spreadsheet may run it as a formula.
- Two ditto marks (`"`) can join their rows into one, because CSV reads all that's between them as one
  quoted cell.

## What's proved, and what's only tested

A proof covers every input, while a test covers only those that it tries. The chase itself isn't proved
to finish the job. Its tables are checked each time instead, by an audit that is proved.

The audit runs before `chase` marks a store finished, and again whenever `show`, `unknowns` or `export`
reads the tables back. It's proved that tables which pass it satisfy every rule and key, as
src/meaning.stet defines that, and that no others are turned into CSV. So a step that the chase missed
gives an error, and not wrong tables. It's only tested that the chase misses none, and that the audit
passes all good tables.

All of the proofs rely on three things that are only tested:
- Mappings, CSV files and corrections are read correctly, and good ones aren't refused.
- The store gives back the rows, corrections and lists of files that it was given.
- Each command hands the right rows and options to the proved code, and writes its answer to the right place.

| This is proved | This is only tested |
|-|-|
| The chase starts from just the source's cells, with a placeholder for each empty one. It never equates two different known values, or changes one. | Each empty cell has a placeholder of its own. The tables say no more than the rules and keys imply. Each conflict is reported once, with rows that are enough to cause it. |
| In a source's list of files, an added file takes the place of the one with its name, or else goes last. The others keep their places. When two files' rows are put together, the second's follow the first's, with none lost or changed. | The chase gets every listed file, in order, so the tables are those that one file would give. A file's name is found in a store from before `--add`. Rows are counted correctly, and named by the right file and line. |
| Correcting a source gives just the rows that editing it by hand would, as src/editing.stet defines that, each on its old line. It's refused just when two corrections set one cell to different values. | The chase is given the corrected rows. The worksheet and `corrected by` are right. |
| The trail misses no row that a correction matches in a source that it's given. | It's given every source, and lists no other rows. It's printed correctly and in order, and the unused corrections are counted correctly. |
| A table's CSV has its header and the chase's rows, with none lost or added. A known value comes out as its text, with one more `?` if it looks like a placeholder. Two cells are equal just when their values are. | No row is repeated, and the list of unknowns is right. |
| When a rule is split into smaller ones for the chase, the audit and the cycle check, those together mean the same. | All of them are kept, and they're as small as they can be. |
| `init` makes no store for rules with a cycle that creates placeholders. | Harmless rules are accepted, and the cycle in a refusal is real. A chase without such a cycle ends, which is a known theorem but isn't proved here. |
| A store is only marked finished after a round has reported nothing to do, and an audit has passed. Whenever rows or corrections are saved, that mark and the checkpoints are dropped. | `load` and `correct` save every change, and say `as before` just when there's none. A rerun adds nothing, and a resumed chase does exactly what an unbroken one would. |
| `status` prints nothing about a store until its rows, corrections and checkpoints have matched their sizes and checksums. | The other commands report damage, a damaged manifest is noticed, and each remedy works. |
| Before new rows, corrections or a checkpoint take effect, a data file is written and flushed to disk. | A crash loses at most the round in progress. A store leaves other files alone, a command keeps to one store, and stores from earlier releases still open and resume. |

Two more checks are made on every run, by code that's only tested. Every step, new or read from a
checkpoint, has to follow from a rule or a key. The store's manifest, which lists its other files, has to
match its checksum.

The tests work in these ways:
- The chase's tables and the audit's verdicts are compared with a plain model on thousands of random
  mappings, and 200 of those go through the real commands. For longer rules, each round's steps are
  compared with those of a chase that has no plans.
- After random orders of loads, added files, corrections and chases, a store is compared with one whose
  files were pasted together and edited by hand.
- The commands that write are run under simulated kills, power cuts and disk failures. `load`,
  `load --add`, `correct`, `chase`, `conflicts` and `show` are run two at a time.
- Each command is paused before each of its file operations while another store takes its store's name.
- Large inputs are run with time limits, which is the only check of speed.
- The commands in this page's examples are run, and have to print just what's shown.

## Commands

| Command | What it does |
|-|-|
| `check MAPPING` | Checks a mapping, and prints each rule's joins. Tables that only serve as a test are in brackets, and those that are equally good to join next are taken in the order written. |
| `init STORE MAPPING` | Makes a store, unless the rules could invent placeholders forever. |
| `load STORE TABLE FILE` | Replaces a source's rows, or with `--add`, keeps those from its other files. If they've changed, the chase starts over. |
| `chase STORE` | Goes on from the last checkpoint. `--rounds N` pauses after N rounds, and `--restart` drops the checkpoints. |
| `conflicts STORE` | Prints the conflicts that `chase` would report, as a worksheet. It saves nothing, and exits with 0 even if there are some. |
| `correct STORE FILE` | Replaces the corrections. If they've changed, the chase starts over. |
| `corrections STORE` | Prints the trail: each correction with each row that it matches, or as `unused`. |
| `status STORE` | Says what's loaded, how many corrections there are and how many are unused, and how far the chase is. |
| `show STORE TABLE` | Prints a finished target table. |
| `unknowns STORE` | Lists each cell that still has a placeholder, and where that came from. |
| `export STORE --to FOLDER` | Writes `tables/NAME.csv`, `unknowns.csv` and, if there are corrections, `corrections.csv` to a new folder. |

The exit code is 1 for conflicts, and 2 for a refused command, mapping or CSV file. It's 3 for a file
that can't be read or written, a damaged store, or tables that fail the audit.

## Fine points

### Mappings

- Declare a table before a rule uses it. A source's columns are found by name in its CSV header, and a
  name such as `"Serial no."` needs quotes. A target can have any number of keys, each of one or more
  columns. A `#` starts a comment.
- A rule gives a term for each column, in order. A term is a variable, a `"constant"` or `_`.
- The tables before the arrow are sources or targets. They're joined on their variables, and `_` matches
  anything.
- The tables after the arrow are targets, and are called the rule's *head*. Each `_` there, and each
  variable listed after `exists`, gets a placeholder, unless suitable rows are already there. Use
  `exists` when two of the head's rows have to share one.
- A table without a key keeps `(SN1, ?1)` beside `(SN1, Ada)`, and lists `?1` as unknown. A rule only
  invents a row if no suitable one is there yet, so the order of the rules can decide whether such a
  row is made. A key on the serial merges the two.
- Rules that could go on inventing placeholders forever are refused, as when every boss needs a boss.
- A store's mapping can't be changed. To try another, make a new store.

### Empty lines

Below a CSV file's header, a line whose cells are all empty, such as `,,` or `"","",""`, is no row, like
a blank line. It still needs the right number of cells. Anything in any cell makes a row, even a space,
or a note in a column that the mapping doesn't declare. If an earlier release loaded such lines, they
stay in the store as rows until you load their file again.

### A source's files

- If the source already has a file of the name that `--add` is given, the new rows take its place,
  so a site can send its file again. The message then says how many rows that had, as in
  `north: 3 rows from inv.csv in place of 2, 6 in all`. **Spell the name just as `status` does:**
  `./example/annex.csv` would be a third file.
- **Different files need different names, even from different folders or pipes.** Only the name as you
  type it counts. Two sites' `inv.csv`, each added from its own folder, replace each other, and so do
  two pipes given as `/dev/stdin` or `<(…)`. Add them as `leeds/inv.csv` and `york/inv.csv`, and save
  what comes from a pipe under a name of its own.
- To empty a file that was added by mistake, add one with only the header, under that same name. If it
  took another's place, add the other again.
- The source needn't have been loaded yet. A file with only a header adds no rows, and is still listed.

### Corrections

- **`correct` replaces all of the store's corrections,** so add a new worksheet's decisions to the file
  that has the earlier ones.
- `correct` reads the columns `row`, `action`, `column`, `value` and `reason`, and skips a line whose
  last four are empty. Every correction needs a reason. One bad line refuses the whole file.
- `row` is a pattern: a source, and a term for each column. A quoted text matches exactly, `""` matches
  an empty cell, and `_` matches anything. Patterns match rows as loaded, never as corrected.
- `set` puts the value in that column of each matching row, and an empty value makes the cell unknown.
  `drop` leaves each matching row out, and no `set` matches that row.
- If two sets give one cell different values, `chase` and `conflicts` refuse, and name all three lines.
- If a corrected row is still in a conflict, `chase` shows it as corrected, followed by
  `corrected by fixes.csv:2`. The worksheet's pattern is for the row as loaded.

### Damaged and moved stores

If a store's file is damaged or missing, the message names it and says what to do. For a source's rows,
load the source again, or just that one of its several files with `--add`. For the corrections, run
`correct` again, and for the checkpoints, run `chase --restart`. For the manifest, make a new store in an
empty folder. Several damaged files are reported one at a time. When they're all mended, chase again.

A command keeps to the store that it opened, even if that's moved meanwhile, or a link to it is pointed
at another. If the store is removed while the command still needs it, it stops with exit 3 and says so.
Files that are copied into a store's own folder during a command are noticed before its next change, but
not in the middle of one.

### Speed

The chase works in memory. Two inventories of a million rows each took about 5 seconds and 1.2 GB. The
audit runs each rule's join once, so a long join also slows `show`, `unknowns` and `export`.

These rules take time in proportion to the rows, however long their chains are, in any order, and with
or without keys:
- One table gives all the values that are used after the arrow, and the rest only serve as a test, with
  no ring among the tables: `item(i, s), staff(p, s), active(p) -> covered(i)`. A chase of a million
  items took 3 to 4 seconds.
- A chain of placeholders hangs on a value that few rows share, such as a serial:
  `item(i, s) -> exists r, b: building(b, s), room(r, b), equipment(i, r)`. A million took 6 to 10 seconds.
  The table below has one exception.
- Many rows ask for the same linked rows: `item(_, s) -> exists p: staff(p, s), warden(p)`. A million
  items and half a million staff took about 3 seconds.

Otherwise a rule's time grows with the matches that its join goes through, not counting rows that
are repeated or differ only under a `_`. So the example's `models` can be read from a whole inventory: a
million items took 4 to 6 seconds.

These can be as slow as quadratic:

| Slow | What to do |
|-|-|
| Tables joined in a ring: `item(i, s), staff(p, s), owns(p, i)` | Write first the two that have the fewest matches together, here `item` and `owns`, or join those in a rule of their own. |
| Values taken from both ends of a chain that has many rows in the middle: `item(i, s), staff(p, s), skill(p, k) -> served(i, k)` | Join the far end in a rule of its own: `staff(p, s), skill(p, k) -> offers(s, k)`. |
| A chain of placeholders between two values that many rows share, such as each of 300 kinds at each of 300 sites. This is a ring across the arrow. | Put the serial in the chain too, or give both ends a key if the design allows it. |
| A chain from a serial that goes on through a value that many rows share, and is missing for many items: `item(i, _) -> exists s, p: at(i, s), staff(p, s), warden(p)` | Give the first table a key, here `at` on the serial. |
| A joined table with many empty cells in a column that's used after the arrow, such as `models` with no kind on many lines. Each is an unknown of its own, so those rows aren't repeats. | Fill them in or drop them, by a correction. |
| A rule whose tables keep growing for many rounds, as a recursive rule's do. Each round goes through all the rows that its new ones join. | Give that rule only the small tables, as in `staff(p, s), active(p) -> staffed(s)`, and join the items to `staffed`. |

Any target that you add for the sake of speed is exported with the rest.

A correction is only tried on the rows that have the rarest text in its pattern. On a million rows,
100,000 that each name a serial added a second or two to a command, and 100,000 that each name one of
316 kinds and one of 316 rooms added about 3 seconds. A source that has corrections is held in memory twice.
