# exchange

Loads differently shaped tables into one design. Rules say which source rows imply which target
rows. Where a value is unknown, the engine invents a labeled placeholder, and the target's keys then
fill in or equate placeholders. This procedure is called the chase. Everything is kept in a folder,
the store, with a checkpoint after each round.

## Try it

Build it with `stet build -o tmp/exchange`, and then:

    tmp/exchange init tmp/db example/inventory.map
    tmp/exchange load tmp/db north example/north.csv
    tmp/exchange load tmp/db south example/south.csv
    tmp/exchange load tmp/db models example/models.csv
    tmp/exchange chase tmp/db
    tmp/exchange export tmp/db --to tmp/merged
    tmp/exchange show tmp/db equipment

The last command prints this. `?1` and `?2` are placeholders.

    serial,kind,owner,location
    SN1,laptop,Ada,Lab 2
    SN2,printer,?1,Lobby
    SN3,monitor,Bo,Lab 2
    SN4,laptop,Cy,?2

If North had SN1 as a tablet, the chase would stop and name the rows that disagree. Correct one of
them, load that file again, and chase again.

    exchange: 1 conflict:
      equipment with serial "SN1" has two values for kind: "tablet" and "laptop"
        example/north.csv:2: north("SN1", "tablet", "Lab 2")
        example/south.csv:2: south("SN1", "T14", "Ada")
        example/models.csv:2: models("T14", "laptop")

## Mappings

    source south("Serial no.", model, custodian)
    source models(model, kind)
    target equipment(serial, kind, owner, location) key(serial)
    target location(name, site) key(name)

    # Every item is somewhere, even if we don't know where.
    rule from_south: south(s, model, who), models(model, kind)
      -> exists place: equipment(s, kind, who, place), location(place, _)

- Declare a table before a rule uses it. A source's columns are found by name in its CSV header. A
  target can have any number of keys, each of one or more columns.
- A rule gives a term for each column, in order: a variable, a `"constant"` or `_`.
- Before the arrow are sources or targets, joined on their variables, and `_` matches anything.
- After the arrow are targets. Each `_`, and each variable listed after `exists`, gets a placeholder,
  unless suitable rows are already there.

## Commands

| Command | What it does |
|-|-|
| `check MAPPING` | Checks a mapping, and prints each rule's joins. Tables that are equally good to join next are taken in the order written. |
| `init STORE MAPPING` | Makes a store, unless the rules could invent placeholders forever. |
| `load STORE TABLE FILE` | Replaces a source's rows. If they've changed, the chase starts over. |
| `chase STORE` | Goes on from the last checkpoint. `--rounds N` pauses after N rounds, and `--restart` drops the checkpoints. |
| `status STORE` | Says what's loaded, and how far the chase is. |
| `show STORE TABLE` | Prints a finished target table. |
| `unknowns STORE` | Lists each cell that still has a placeholder, and where that came from. |
| `export STORE --to FOLDER` | Writes `tables/NAME.csv` and `unknowns.csv` to a new folder. |

The exit code is 1 for conflicts, 2 for a refused command, mapping or CSV, and 3 for a file that
can't be read or written, or a damaged store. The chase works in memory: two inventories of a million
rows each took about 5 seconds and 1.2 GB.

## How sure it is

**Proved:**
- Equating values never puts two known ones together, never changes a value that's known, and joins
  only the two classes that it's asked to. Giving each text its own number is only tested.
- `init` only makes a store for a mapping that passed the cycle check, and that check misses no
  placeholder-creating cycle among the flows between columns. Finding those flows in the rules is
  only tested, as is that harmless rule sets are accepted.
- A store is only marked finished after a round has reported that it had nothing to do.
- Loads and checkpoints sync their data file before they commit.

**Checked at run time:** every step, new or read from a checkpoint, has to follow from a rule or a
key. Every file that's read from a store has to match its checksum.

**Only tested:** that the finished tables satisfy every rule and key and say no more, that a rerun
adds nothing, that a resumed chase does exactly what an unbroken one would, and that the rows a
conflict names are enough to cause it. These are tried on thousands of random mappings, against a
plain model. The commands that write are tested under simulated kills, power cuts and disk failures,
and `load`, `chase` and `show` two at a time.
