#!/bin/sh
# Runs the built program, $PROGRAM, in an empty folder.
set -e

example=$(dirname "$0")/../example
"$PROGRAM" check "$example/inventory.map" | grep -q 'rule from_south'
"$PROGRAM" init db "$example/inventory.map"
for table in north south models; do "$PROGRAM" load db $table "$example/$table.csv"; done
"$PROGRAM" status db | grep -q 'north: 3 rows'
"$PROGRAM" chase db
"$PROGRAM" export db --to merged
grep -qx 'SN3,monitor,Bo,Lab 2' merged/tables/equipment.csv
"$PROGRAM" unknowns db | cmp - merged/unknowns.csv
