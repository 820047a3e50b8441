#!/bin/sh
# Runs the built program, $PROGRAM, in an empty folder.
set -e

example=$(dirname "$0")/../example
"$PROGRAM" check "$example/inventory.map" | grep -q 'rule from_south'
"$PROGRAM" init db "$example/inventory.map"
for table in north south models; do "$PROGRAM" load db $table "$example/$table.csv"; done
"$PROGRAM" status db | grep -q 'north: 3 rows'
"$PROGRAM" chase db
"$PROGRAM" export db --to merged
grep -qx 'SN3,monitor,Bo,Lab 2' merged/tables/equipment.csv
"$PROGRAM" unknowns db | cmp - merged/unknowns.csv

# README.md's way to add a file, which has the annex's room for an item that South knows of.
"$PROGRAM" load db north "$example/annex.csv" --add |
  grep -q '^north: 2 rows from .*/annex.csv, 5 in all, so the chase will start again$'
"$PROGRAM" status db > status
grep -q '^north: 5 rows from .*/north.csv, .*/annex.csv$' status
"$PROGRAM" chase db
"$PROGRAM" show db equipment | grep -qx 'SN4,laptop,Cy,Annex'

# README.md's way to settle a conflict, by the worksheet and then by the example's corrections.
"$PROGRAM" load db north "$example/north-feb.csv"
"$PROGRAM" conflicts db | sed '2s/,,,,$/,set,kind,laptop,Seen/' > worksheet.csv
test "$("$PROGRAM" correct db worksheet.csv)" = '1 correction'
"$PROGRAM" chase db
"$PROGRAM" correct db "$example/fixes.csv"
"$PROGRAM" chase db
"$PROGRAM" export db --to february
diff -r merged/tables february/tables
"$PROGRAM" corrections db | cmp - february/corrections.csv

# Output that can't be written is a problem with a file, whichever command it's from.
test -c /dev/full || exit 0
cp "$example/inventory.map" "$example/north.csv" "$example/fixes.csv" .
for command in 'check inventory.map' 'status db' 'chase db' 'show db location' 'unknowns db' \
    'export db --to again' 'conflicts db' 'corrections db' 'correct db fixes.csv' \
    'load db north north.csv' 'load db north north.csv --add'; do
  code=0
  "$PROGRAM" $command > /dev/full 2> message || code=$?
  echo "$command: exit $code"
  test $code = 3
  grep -qx 'exchange: standard output: the disk is full' message
done
