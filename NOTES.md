# Notes

## Open questions
- **Which cycles "create placeholders"?** We follow columns, not tables: a rule set is refused if a
  value that goes into making a placeholder can itself come from that placeholder's column (the
  usual test, weak acyclicity). So two tables may refer to each other, as long as they can't go on
  inventing values for each other.
- **What is an empty source cell?** We take it for an unknown value, with a placeholder of its own,
  and not for a known empty text. It joins with no other empty cell, and a key can fill it in.

## Rules that must always hold
1. The finished tables satisfy every rule and every key, and hold nothing that those don't imply.
2. Running the chase again adds nothing.
3. Two different known values are never equated.
4. A conflict names source rows that are enough to cause it.
5. A rule set that could invent placeholders forever is refused before any row is loaded.
6. A crash loses at most the round in progress, and the resumed chase gives the same tables.
7. A damaged store is reported, and never read as if it were whole.
