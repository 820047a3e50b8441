# Notes

## Open questions
None.

## Rules that must always hold
1. The finished tables satisfy every rule and every key, and hold nothing that those don't imply.
2. Running the chase again adds nothing.
3. Two different known values are never equated.
4. A conflict names source rows that are enough to cause it.
5. A rule set that could invent placeholders forever is refused before any row is loaded.
6. A crash loses at most the round in progress, and the resumed chase gives the same tables.
7. A damaged store is reported, and never read as if it were whole.
8. While the manifest is whole, doing what each damage message says, and then chasing, gives the
   tables that an undamaged store would.
9. Whatever the order of loads, corrections and crashes, the finished tables are just those that each
   source's current files would give if they were pasted together, in order, and edited by hand as the
   current corrections say. Rules 1 to 8 hold of those corrected rows.
10. No loaded cell is corrected, and no row dropped, without its line in the trail.
11. A store that an earlier release made still opens, and its chase resumes from its checkpoints.
12. No command changes any store but the one that it opened, or mixes two stores in its answer.

## Other rules
- Values are compared exactly, as text: spaces, case and leading zeros count.
- A CSV file is UTF-8 with commas. Undeclared columns are ignored, and a blank line is no row, even in
  a file of one column. Above the header, a line of empty cells is taken for the header.
- An empty source cell is an unknown of its own. It joins with no other empty cell, and a key can fill
  it in. A cell of spaces is a known text.
- Cycles are judged by column, not by table: a rule set is refused if a value that goes into making a
  placeholder can itself come from that placeholder's column (weak acyclicity).
- The planner may look at the data, but needn't. No plan changes the tables, labels, unknowns, rounds
  or conflict reports.
- A quote inside a mapping's quoted text is doubled, and a quoted text can't be empty.
- Every source has to be loaded before a chase. A file with only a header will do. `conflicts` refuses
  whatever `chase` would refuse before its first round.
- The same rows or corrections under another file name, or on other lines, count as changed, since
  messages name both. So does a new reason, adding a file with only a header, or a `load` that leaves
  one out. Clearing the corrections of a store that has none is no change.
- `in place of` gives the rows that the file had as loaded, before any corrections, even if it's damaged.
- Wherever a row is named, it's by its own file and its line in that file.
- A pattern can't have a variable, so a text that has lost its quotes is refused and doesn't match every row.
- A correction's action and column are spelled exactly, the column without a mapping's quotes. A reason
  of spaces isn't empty.
- A correction is unused if its source isn't loaded, or if it's a `set` that only fits dropped rows.
- A `set` that gives a cell the value that it has, or that another `set` gives it, still counts: it's in
  the trail and after `corrected by`. So does a second `drop` of a row.
- Of several cells that sets disagree on, only the first is named, by source and row. `correct`, `load`,
  `status` and `corrections` work all the same.
- A corrected row keeps its line, so a cell that a `set` emptied is listed as an empty cell at that line.
  A row whose cells are all emptied is still a row, so for rule 9 it isn't an empty line.
- A chase stops after the first round that has a conflict, and doesn't save that round. It reports the
  conflicts among all the rows made so far, on every key, by table and row. Each value is set against
  the first known one for its key. Mending those may bring out more.
- The same two values of a column, from the same source rows, are one conflict. Its rows aren't always
  the fewest possible, and if several give a rule the same values, only the first is named.
- If the audit fails, the message names the rule, or the table whose key is broken.
- Once a key fills in an empty source cell, rules see that value in the source row too.
- Placeholders are numbered from `?1` as they appear in the target tables, so a new load may renumber them.
- A known value looks like a placeholder, and so gets one more `?` in a table, if it's one or more `?`
  and then digits. It's written as it is in the worksheet and the trail, which have no labels.
- In the list of unknowns, rows are numbered as in a spreadsheet, with the header as row 1.
- A store's files are `manifest`, and `data-1`, `data-2` and so on, up to the next number that it will
  use. Anything else in its folder is left alone. A store can be reached through a link, but
  one of its files can't be a symbolic link. A copy that's made of hard links is a store of its own.
- A command keeps to the folder that it opened, even if that's moved, or a link to it is pointed
  elsewhere. If the store is removed, or its files are replaced, it stops with exit 3 when it next
  needs one of them. An export goes wherever `--to` leads at the time that it's written.
- A command whose output can't be written stops there, with exit 3. What it has saved stays saved.
- Commands on one store wait for each other, except that several can read at once.
- `status` checks every file before it prints anything. `load` and `correct` check only the manifest and
  what they replace, so they succeed beside a damaged checkpoint, and files can be mended one at a time.
  `corrections` checks all but the checkpoints.
- `load --add` also checks the files that the source keeps, and changes nothing if one is damaged,
  unless it's replacing a damaged one itself. It can't mend a file that was loaded before there was an
  `--add`, while that's the source's only one. A plain `load` does.
