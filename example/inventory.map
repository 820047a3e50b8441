# North knows where its equipment is, and South knows who has it.
source north(serial, kind, room)
source south("Serial no.", model, custodian)
source models(model, kind)

target equipment(serial, kind, owner, location) key(serial)
target location(name, site) key(name)

rule from_north: north(s, kind, room) -> equipment(s, kind, _, room), location(room, "North")
rule from_south: south(s, model, who), models(model, kind) -> equipment(s, kind, who, _)
rule located: equipment(_, _, _, place) -> exists site: location(place, site)
