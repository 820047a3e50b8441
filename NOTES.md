# Notes

## Open questions
None.

## Rules that must always hold
1. The finished tables satisfy every rule and every key, and hold nothing that those don't imply.
2. Running the chase again adds nothing.
3. Two different known values are never equated.
4. A conflict names source rows that are enough to cause it.
5. A rule set that could invent placeholders forever is refused before any row is loaded.
6. A crash loses at most the round in progress, and the resumed chase gives the same tables.
7. A damaged store is reported, and never read as if it were whole.
8. While the manifest is whole, doing what each damage message says, and then chasing, gives the
   tables that an undamaged store would.

## Other rules
- Values are compared exactly, as text: spaces, case and leading zeros count.
- A CSV file is UTF-8 with commas. Undeclared columns are ignored, and a blank line is no row, even in
  a file of one column.
- An empty source cell is an unknown of its own. It joins with no other empty cell, and a key can fill
  it in. A cell of spaces is a known text.
- Cycles are judged by column, not by table: a rule set is refused if a value that goes into making a
  placeholder can itself come from that placeholder's column (weak acyclicity).
- The planner may look at the data, but needn't. No plan changes the tables, labels, unknowns, rounds
  or conflict reports.
- A quote inside a mapping's quoted text is doubled, and a quoted text can't be empty.
- Every source has to be loaded before a chase. A file with only a header will do.
- The same rows under another file name, or on other lines, count as changed, since messages name both.
- A store's mapping can't be changed. To try another, make a new store.
- A chase stops after the first round that has a conflict, and doesn't save that round. It reports the
  conflicts among all the rows made so far, on every key, by table and row. Each value is set against
  the first known one for its key. Mending those may bring out more.
- The same two values of a column, from the same source rows, are one conflict. Its rows aren't always
  the fewest possible, and if several give a rule the same values, only the first is named.
- Nothing is shown or exported until the chase has finished. If the audit fails, the message names
  the rule, or the table whose key is broken.
- Once a key fills in an empty source cell, rules see that value in the source row too.
- Placeholders are numbered from `?1` as they appear in the target tables, so a new load may renumber them.
- A known value that's one or more `?` and then digits is written with one more `?`.
- In the list of unknowns, rows are numbered as in a spreadsheet, with the header as row 1.
- A store's files are `manifest`, and `data-1`, `data-2` and so on, up to the next number that it will
  use. Anything else in its folder is left alone.
- A command whose output can't be written stops there, with exit 3. What it has saved stays saved.
- Commands on one store wait for each other, except that several can read at once.
- `status` checks every file before it prints anything. `load` checks only the manifest and its own
  table, so it succeeds beside a damaged checkpoint, and sources can be mended one at a time.
