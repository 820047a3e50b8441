#!/bin/sh
# Runs the built program on a million items that ask the same few questions of the other tables.
# Work that's done again for each item would never end.
set -e
. "$(dirname "$0")/helpers.sh"

# The items and their 20 models are both read from one inventory, which comes as two files. In the
# second, a correction is what makes the kinds the same.
repeated_rows() {
  rows 'Serial no.,model,custodian,kind' 0 900000 '"S" i ",m" i % 20 ",p" i % 3000 ",k" i % 5' > one.csv
  rows 'Serial no.,model,custodian,kind' 900000 1000000 '"S" i ",m0,p" i % 3000 ",typo" i' > two.csv
  printf 'row,action,column,value,reason\n"models(""m0"", _)",set,kind,k0,Typos\n' > fixes.csv
  echo serial,kind,room > north.csv
  run init models "$example/inventory.map"
  run load models north north.csv
  for table in south models; do
    for file in one.csv two.csv; do run load models $table $file --add; done
  done
  run correct models fixes.csv
  test "$(run conflicts models | wc -l)" = 1
  run chase models
  run export models --to merged
  rows 'serial,kind,owner,location' 0 1000000 '"S" i ",k" (i < 900000 ? i % 5 : 0) ",p" i % 3000 ",?" i + 1' |
    cmp - merged/tables/equipment.csv

  # Each repeated row is still counted, and has its line in the trail.
  run status models | grep -qx 'models: 1,000,000 rows from one.csv, two.csv'
  test "$(wc -l < merged/corrections.csv)" = 145001
}

# Each of five sites needs a warden on its staff, and only one has any.
wardens() {
  cat > wardens.map <<'END'
source item(serial, site)
source people(person, site)
source trained(person)
target staff(person, site) key(person)
target warden(person)
rule a: people(p, s) -> staff(p, s)
rule b: trained(p) -> warden(p)
rule guarded: item(_, s) -> exists p: staff(p, s), warden(p)
END
  rows serial,site 0 1000000 '"S" i ",s" i % 5' > item.csv
  rows person,site 0 500000 '"p" i ",s" i % 5' > people.csv
  rows person 0 100000 '"p" i * 5' > trained.csv
  run init wardens wardens.map
  for table in item people trained; do run load wardens $table $table.csv; done
  run chase wardens
  test "$(run conflicts wardens | wc -l)" = 1
  printf '?%s\n' 1 2 3 4 | cat trained.csv - > expected
  run show wardens warden | diff expected -
}

scene repeated_rows
scene wardens
