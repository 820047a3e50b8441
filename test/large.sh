#!/bin/sh
# Runs the built program, $PROGRAM, on inputs large enough that quadratic work would never end.
set -e

example=$(dirname "$0")/../example

# rows HEADER FIRST END FORMAT prints a CSV file. FORMAT is an awk expression of the row's number, i.
rows() { awk "BEGIN { print \"$1\"; for (i = $2; i < $3; i++) print $4 }"; }

# Two inventories of 200,000 items, half of which are in both.
rows 'serial,kind,room' 0 200000 'i ",kind" i % 10 ",room" i % 500' > north.csv
rows 'Serial no.,model,custodian' 100000 300000 'i ",model" i % 100 ",person" i % 3000' > south.csv
rows 'model,kind' 0 100 '"model" i ",kind" i % 10' > models.csv
"$PROGRAM" init inventory "$example/inventory.map"
for table in north south models; do "$PROGRAM" load inventory $table $table.csv; done
"$PROGRAM" chase inventory
"$PROGRAM" export inventory --to merged > summary
printf 'equipment: 300,000 rows\nlocation: 100,500 rows\n300,000 unknowns\n' | diff - summary
grep -qx '150007,kind7,person7,room7' merged/tables/equipment.csv

# A conflict that takes a chain of 100,000 rows to explain.
cat > chain.map <<'END'
source same(a, b)
source room(id, name)
target at(id, place) key(id)
target place(id, name) key(id)
rule together: same(a, b) -> exists p: at(a, p), at(b, p)
rule named: room(i, n) -> exists p: at(i, p), place(p, n)
END
rows 'a,b' 0 100000 'i * 7919 % 100000 "," i * 7919 % 100000 + 1' > same.csv
printf 'id,name\n0,lab\n100000,hall\n' > room.csv
"$PROGRAM" init chain chain.map
for table in same room; do "$PROGRAM" load chain $table $table.csv; done
code=0
"$PROGRAM" chase chain 2> conflicts || code=$?
test $code = 1
test "$(grep -c '\.csv:' conflicts)" = 100002

# A chase of 500 rounds, which is killed once it has reported one, and then resumed.
cat > reach.map <<'END'
source link(a, b)
target reached(a)
rule start: link("0", b) -> reached(b)
rule follow: reached(a), link(a, b) -> reached(b)
END
rows 'a,b' 0 500 'i "," i + 1' > link.csv
"$PROGRAM" init reach reach.map
"$PROGRAM" load reach link link.csv
mkfifo progress
"$PROGRAM" chase reach > progress &
chase=$!
read -r first_round < progress
kill -9 $chase 2> /dev/null || true  # It may have ended already.
wait $chase || true
test "$first_round" = 'round 1: 1 firing, 0 merges'
"$PROGRAM" chase reach > resumed
test "$(grep -c '^round 1:' resumed)" = 0
test "$(tail -n 1 resumed)" = 'finished after 500 rounds'
rows a 1 501 i > expected
"$PROGRAM" show reach reached | diff expected -

# Two sites with the same number of items, one listed after the other.
cat > sites.map <<'END'
source stock(id, tag, site)
target item(id, tag, site)
rule copy: stock(i, t, s) -> item(i, t, s)
rule stocked: stock(_, _, s) -> item(_, _, s)
END
rows 'id,tag,site' 0 200000 'i ",tag" i "," (i < 100000 ? "North" : "South")' > stock.csv
"$PROGRAM" init sites sites.map
"$PROGRAM" load sites stock stock.csv
timeout 60 "$PROGRAM" chase sites
"$PROGRAM" show sites item | diff stock.csv -

# One inventory's kinds and sites are looked up in the other, which has each of them many times.
cat > lookup.map <<'END'
source north(serial, model, room)
source south(serial, model, kind, room, site)
target item(serial, kind, site) key(serial)
rule r: north(s, m, r), south(_, m, kind, _, _), south(_, _, _, r, site) -> item(s, kind, site)
END
rows 'serial,model,room' 0 100000 'i ",m" i % 5 ",r" i % 50' > north.csv
rows 'serial,model,kind,room,site' 0 100000 'i ",m" i % 5 ",k" i % 5 ",r" i % 50 ",s" i % 2' > south.csv
"$PROGRAM" init lookup lookup.map
for table in north south; do "$PROGRAM" load lookup $table $table.csv; done
timeout 60 "$PROGRAM" chase lookup
rows 'serial,kind,site' 0 100000 'i ",k" i % 5 ",s" i % 2' > expected
"$PROGRAM" show lookup item | diff expected -

# A chain of placeholders that's written from its least specific end.
cat > rooms.map <<'END'
source item(serial, site)
target equipment(serial, room)
target room(name, building)
target building(name, site)
rule r: item(i, s) -> exists r, b: building(b, s), room(r, b), equipment(i, r)
END
rows 'serial,site' 0 300000 'i ",s" i % 5' > item.csv
"$PROGRAM" init rooms rooms.map
"$PROGRAM" load rooms item item.csv
timeout 60 "$PROGRAM" chase rooms
rows 'name,site' 0 300000 '"?" 300001 + i ",s" i % 5' > expected
timeout 60 "$PROGRAM" show rooms building | diff expected -

# Two tables that only serve as a test of each item's site.
cat > covered.map <<'END'
source item(serial, site)
source staff(person, site)
source active(person)
target covered(serial)
rule r: item(i, s), staff(p, s), active(p) -> covered(i)
END
rows 'serial,site' 0 1000000 'i ",s" i % 5' > item.csv
rows 'person,site' 0 500000 '"p" i ",s" i % 5' > staff.csv
rows person 0 428571 '"p" i + int(i / 6)' > active.csv
"$PROGRAM" init covered covered.map
for table in item staff active; do "$PROGRAM" load covered $table $table.csv; done
timeout 60 "$PROGRAM" chase covered
rows serial 0 1000000 i > expected
timeout 60 "$PROGRAM" show covered covered | diff expected -

# 100,000 conflicts among a million rows are settled on the worksheet. Each pattern names a serial,
# which comes after two columns that many rows share.
cat > items.map <<'END'
source north(kind, room, serial)
target equipment(serial, kind, room) key(serial)
rule copy: north(k, r, s) -> equipment(s, k, r)
END
rows 'kind,room,serial' 0 1000000 '(i < 900000 ? "laptop" : "tablet") ",r" i % 3 ",SN" i % 900000' > north.csv
"$PROGRAM" init items items.map
"$PROGRAM" load items north north.csv
timeout 60 "$PROGRAM" conflicts items > worksheet.csv
test "$(wc -l < worksheet.csv)" = 200001
sed '/north(""tablet""/s/,,,,$/,set,kind,laptop,Seen/' worksheet.csv > fixes.csv
test "$(timeout 60 "$PROGRAM" correct items fixes.csv)" = '100,000 corrections'
timeout 60 "$PROGRAM" chase items
timeout 60 "$PROGRAM" status items | grep -qx '100,000 corrections from fixes.csv, 0 unused'
timeout 60 "$PROGRAM" export items --to settled
rows 'serial,kind,room' 0 900000 '"SN" i ",laptop,r" i % 3' | cmp - settled/tables/equipment.csv
rows 'correction,place,action,column,old,new,reason' 0 100000 \
  '"fixes.csv:" 2 * i + 3 ",north.csv:" 900002 + i ",set,kind,tablet,laptop,Seen"' |
  cmp - settled/corrections.csv

# The same million rows come as 100 files, and one from the middle comes twice.
"$PROGRAM" init parts items.map
tail -n +2 north.csv | split -l 10000 -d -a 2 - rows-
for part in rows-*; do
  head -n 1 north.csv | cat - $part > $part.csv
  "$PROGRAM" load parts north $part.csv --add > loaded
done
test "$(cat loaded)" = 'north: 10,000 rows from rows-99.csv, 1,000,000 in all'
test "$("$PROGRAM" load parts north rows-50.csv --add)" = \
  'north: 10,000 rows from rows-50.csv, 1,000,000 in all, as before'
"$PROGRAM" correct parts fixes.csv
timeout 60 "$PROGRAM" chase parts
timeout 60 "$PROGRAM" export parts --to pasted
cmp settled/tables/equipment.csv pasted/tables/equipment.csv
rows 'correction,place,action,column,old,new,reason' 0 100000 \
  '"fixes.csv:" 2 * i + 3 ",rows-" 90 + int(i / 10000) ".csv:" 2 + i % 10000 ",set,kind,tablet,laptop,Seen"' |
  cmp - pasted/corrections.csv
