#!/bin/sh
# Runs joins and heads that have to take linear time through the built program, on up to a million
# rows.
set -e
. "$(dirname "$0")/helpers.sh"

# Two sites with the same number of items, one listed after the other.
equal_sites() {
  cat > sites.map <<'END'
source stock(id, tag, site)
target item(id, tag, site)
rule copy: stock(i, t, s) -> item(i, t, s)
rule stocked: stock(_, _, s) -> item(_, _, s)
END
  rows 'id,tag,site' 0 200000 'i ",tag" i "," (i < 100000 ? "North" : "South")' > stock.csv
  run init sites sites.map
  run load sites stock stock.csv
  run chase sites
  run show sites item | diff stock.csv -
}

# One inventory's kinds and sites are looked up in the other, which has each of them many times.
looked_up_values() {
  cat > lookup.map <<'END'
source north(serial, model, room)
source south(serial, model, kind, room, site)
target item(serial, kind, site) key(serial)
rule r: north(s, m, r), south(_, m, kind, _, _), south(_, _, _, r, site) -> item(s, kind, site)
END
  rows 'serial,model,room' 0 100000 'i ",m" i % 5 ",r" i % 50' > north.csv
  rows 'serial,model,kind,room,site' 0 100000 'i ",m" i % 5 ",k" i % 5 ",r" i % 50 ",s" i % 2' > south.csv
  run init lookup lookup.map
  for table in north south; do run load lookup $table $table.csv; done
  run chase lookup
  rows 'serial,kind,site' 0 100000 'i ",k" i % 5 ",s" i % 2' > expected
  run show lookup item | diff expected -
}

# A chain of placeholders that's written from its least specific end.
chain_of_placeholders() {
  cat > rooms.map <<'END'
source item(serial, site)
target equipment(serial, room)
target room(name, building)
target building(name, site)
rule r: item(i, s) -> exists r, b: building(b, s), room(r, b), equipment(i, r)
END
  rows 'serial,site' 0 300000 'i ",s" i % 5' > item.csv
  run init rooms rooms.map
  run load rooms item item.csv
  run chase rooms
  rows 'name,site' 0 300000 '"?" 300001 + i ",s" i % 5' > expected
  run show rooms building | diff expected -
}

# Two tables that only serve as a test of each item's site.
tables_as_tests() {
  cat > covered.map <<'END'
source item(serial, site)
source staff(person, site)
source active(person)
target covered(serial)
rule r: item(i, s), staff(p, s), active(p) -> covered(i)
END
  rows 'serial,site' 0 1000000 'i ",s" i % 5' > item.csv
  rows 'person,site' 0 500000 '"p" i ",s" i % 5' > staff.csv
  rows person 0 428571 '"p" i + int(i / 6)' > active.csv
  run init covered covered.map
  for table in item staff active; do run load covered $table $table.csv; done
  run chase covered
  rows serial 0 1000000 i > expected
  run show covered covered | diff expected -
}

scene equal_sites
scene looked_up_values
scene chain_of_placeholders
scene tables_as_tests
