#!/bin/sh
# Runs whole jobs through the built program, with many rows, rounds, conflicts or files.
set -e
. "$(dirname "$0")/helpers.sh"

# Two inventories of 200,000 items, half of which are in both.
two_inventories() {
  rows 'serial,kind,room' 0 200000 'i ",kind" i % 10 ",room" i % 500' > north.csv
  rows 'Serial no.,model,custodian' 100000 300000 'i ",model" i % 100 ",person" i % 3000' > south.csv
  rows 'model,kind' 0 100 '"model" i ",kind" i % 10' > models.csv
  run init inventory "$example/inventory.map"
  for table in north south models; do run load inventory $table $table.csv; done
  run chase inventory
  run export inventory --to merged > summary
  printf 'equipment: 300,000 rows\nlocation: 100,500 rows\n300,000 unknowns\n' | diff - summary
  grep -qx '150007,kind7,person7,room7' merged/tables/equipment.csv
}

# A conflict that takes a chain of 100,000 rows to explain.
long_conflict() {
  cat > chain.map <<'END'
source same(a, b)
source room(id, name)
target at(id, place) key(id)
target place(id, name) key(id)
rule together: same(a, b) -> exists p: at(a, p), at(b, p)
rule named: room(i, n) -> exists p: at(i, p), place(p, n)
END
  rows 'a,b' 0 100000 'i * 7919 % 100000 "," i * 7919 % 100000 + 1' > same.csv
  printf 'id,name\n0,lab\n100000,hall\n' > room.csv
  run init chain chain.map
  for table in same room; do run load chain $table $table.csv; done
  code=0
  run chase chain 2> conflicts || code=$?
  test $code = 1
  test "$(grep -c '\.csv:' conflicts)" = 100002
}

# A chase of 500 rounds, which is killed once it has reported one, and then resumed.
killed_chase() {
  cat > reach.map <<'END'
source link(a, b)
target reached(a)
rule start: link("0", b) -> reached(b)
rule follow: reached(a), link(a, b) -> reached(b)
END
  rows 'a,b' 0 500 'i "," i + 1' > link.csv
  run init reach reach.map
  run load reach link link.csv
  mkfifo progress
  "$PROGRAM" chase reach > progress &  # With `run`, the kill would only reach its `timeout`.
  chase=$!
  read -r first_round < progress
  kill -9 $chase 2> /dev/null || true  # It may have ended already.
  wait $chase || true
  test "$first_round" = 'round 1: 1 firing, 0 merges'
  run chase reach > resumed
  test "$(grep -c '^round 1:' resumed)" = 0
  test "$(tail -n 1 resumed)" = 'finished after 500 rounds'
  rows a 1 501 i > expected
  run show reach reached | diff expected -
}

# Writes a mapping and a million rows for it, with 100,000 conflicts. The serial comes after two
# columns that many rows share.
write_conflicting_items() {
  cat > items.map <<'END'
source north(kind, room, serial)
target equipment(serial, kind, room) key(serial)
rule copy: north(k, r, s) -> equipment(s, k, r)
END
  rows 'kind,room,serial' 0 1000000 \
    '(i < 900000 ? "laptop" : "tablet") ",r" i % 3 ",SN" i % 900000' > north.csv
}

# settle_items PLACE settles those conflicts on the worksheet, in the store called items, with a
# pattern for each serial. PLACE is an awk expression for where the trail should say that row i is.
settle_items() {
  run conflicts items > worksheet.csv
  test "$(wc -l < worksheet.csv)" = 200001
  sed '/north(""tablet""/s/,,,,$/,set,kind,laptop,Seen/' worksheet.csv > fixes.csv
  test "$(run correct items fixes.csv)" = '100,000 corrections'
  run chase items
  run status items | grep -qx '100,000 corrections from fixes.csv, 0 unused'
  run export items --to settled
  rows 'serial,kind,room' 0 900000 '"SN" i ",laptop,r" i % 3' | cmp - settled/tables/equipment.csv
  rows 'correction,place,action,column,old,new,reason' 0 100000 \
    '"fixes.csv:" 2 * i + 3 "," '"$1"' ",set,kind,tablet,laptop,Seen"' |
    cmp - settled/corrections.csv
}

# The million rows come as one file.
many_conflicts() {
  write_conflicting_items
  run init items items.map
  run load items north north.csv
  settle_items '"north.csv:" 900002 + i'
}

# The million rows come as 100 files, and one from the middle comes twice.
many_files() {
  write_conflicting_items
  run init items items.map
  tail -n +2 north.csv | split -l 10000 -d -a 2 - rows-
  for part in rows-*; do
    head -n 1 north.csv | cat - $part > $part.csv
    run load items north $part.csv --add > loaded
  done
  test "$(cat loaded)" = 'north: 10,000 rows from rows-99.csv, 1,000,000 in all'
  test "$(run load items north rows-50.csv --add)" = \
    'north: 10,000 rows from rows-50.csv, 1,000,000 in all, as before'
  settle_items '"rows-" 90 + int(i / 10000) ".csv:" 2 + i % 10000'
}

scene two_inventories
scene long_conflict
scene killed_chase
scene many_conflicts
scene many_files
