#!/bin/sh
# Runs the built program, $PROGRAM, in an empty folder.
set -e

example=$(dirname "$0")/../example
"$PROGRAM" check "$example/inventory.map" | grep -q 'rule from_south'
"$PROGRAM" init db "$example/inventory.map"
for table in north south models; do "$PROGRAM" load db $table "$example/$table.csv"; done
"$PROGRAM" status db | grep -q 'north: 3 rows'
"$PROGRAM" chase db
"$PROGRAM" export db --to merged
grep -qx 'SN3,monitor,Bo,Lab 2' merged/tables/equipment.csv
"$PROGRAM" unknowns db | cmp - merged/unknowns.csv

# Output that can't be written is a problem with a file, whichever command it's from.
test -c /dev/full || exit 0
cp "$example/inventory.map" "$example/north.csv" .
for command in 'check inventory.map' 'status db' 'chase db' 'show db location' 'unknowns db' \
    'export db --to again' 'load db north north.csv'; do
  code=0
  "$PROGRAM" $command > /dev/full 2> message || code=$?
  echo "$command: exit $code"
  test $code = 3
  grep -qx 'exchange: standard output: the disk is full' message
done
