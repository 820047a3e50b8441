// The stores that several subjects' tests start from, and what those stores give.
import server/scenarios { write_file }
import ../model { Problem }
import ./tool { output }

// Leaves north's rows in data-1, south's in data-2 and those of models in data-3.
pub fn load_example(store: Str = "db", mapping: Str = "inventory.map", north: Str = "north.csv") {
  _ = output("init {store} {mapping}")
  _ = output("load {store} north {north}")
  for table in ["south", "models"] { _ = output("load {store} {table} {table}.csv") }
}

pub const example_equipment = """
  serial,kind,owner,location
  SN1,laptop,Ada,Lab 2
  SN2,printer,?1,Lobby
  SN3,monitor,Bo,Lab 2
  SN4,laptop,Cy,?2

  """

pub const example_locations = "name,site\nLab 2,North\nLobby,North\n?2,?3\n"

pub const example_unknowns = """
  placeholder,table,row,column,origin
  ?1,equipment,3,owner,rule from_north
  ?2,equipment,5,location,rule from_south
  ?2,location,4,name,rule from_south
  ?3,location,4,site,rule located

  """

pub const items_map = """
  source north(serial, kind, room)
  target equipment(serial, kind, room) key(serial)
  rule copy: north(s, k, r) -> equipment(s, k, r)
  """

pub fn load_january() {
  write_file("items.map", items_map)
  write_file("jan.csv", "serial,kind,room\nSN1,tablet,Lab 2\nSN1,laptop,\nSN2,Printr,Lobby\n")
  expect output("init db items.map") == ""
  expect output("load db north jan.csv") == "north: 3 rows\n"
}

pub const fixes_header = "row,action,column,value,reason\n"

pub const february_fixes = [
  "conflict,row,action,column,value,reason",
  `1,"north(""SN1"", ""tablet"", ""Lab 2"")",set,kind,laptop,"Seen on the desk, by Ada"`,
  `1,"north(""SN1"", ""laptop"", """")",,,,`,
  `,"north(_, ""Printr"", _)",set,kind,printer,Misspelled`,
  `,"north(_, _, ""Attic"")",drop,,,Scrapped`,
  `,"north(_, _, ""n/a"")",set,room,,Not a room`,
  `,"north(_, ""printer"", _)",set,room,Print room,Moved`,
  `,"north(_, """", _)",set,kind,monitor,Only monitors have no kind`,
].join("\n")

const february = """
  serial,kind,room
  SN2,Printr,Lobby
  SN3,Printr,Attic
  SN1,laptop,
  SN1,tablet,Lab 2
  SN4,Printr,n/a
  SN5,,Lab 2
  """

// Leaves the corrections in data-2, the rows in data-3 and the checkpoints in data-4.
pub fn chase_corrected_february() {
  load_january()
  write_file("fixes.csv", february_fixes)
  write_file("feb.csv", february)
  expect output("correct db fixes.csv") == "6 corrections\n"
  expect output("load db north feb.csv") == "north: 6 rows\n"
  expect output("chase db") == "round 1: 5 firings, 1 merge\nfinished after 1 round\n"
}

pub const corrected_equipment = """
  serial,kind,room
  SN2,printer,Lobby
  SN1,laptop,Lab 2
  SN4,printer,?1
  SN5,monitor,Lab 2

  """

pub const worksheet_header = "conflict,problem,place,row,action,column,value,reason\n"

pub const trail_header = "correction,place,action,column,old,new,reason\n"

// Leaves hq.csv's rows in data-1, annex.csv's in data-2 and the checkpoints in data-3.
pub fn chase_two_sites() {
  write_file("sites.map", items_map)
  write_file("hq.csv", "serial,kind,room\nSN1,laptop,Lab 2\nSN2,printer,\n")
  write_file("annex.csv", "room,note,serial,kind\nLobby,moved here,SN2,printer\n,,SN3,monitor\n")
  expect output("init db sites.map") == ""
  expect output("load db north hq.csv") == "north: 2 rows\n"
  expect output("load db north annex.csv --add") == "north: 2 rows from annex.csv, 4 in all\n"
  expect output("chase db") == "round 1: 4 firings, 1 merge\nfinished after 1 round\n"
}

pub const two_sites = "serial,kind,room\nSN1,laptop,Lab 2\nSN2,printer,Lobby\nSN3,monitor,?1\n"

pub fn load_problem(problem: Problem) {
  write_file("random.map", problem.mapping_text())
  _ = output("init db random.map")
  for table, text in problem.source_files() {
    write_file("t{table}.csv", text)
    _ = output("load db t{table} t{table}.csv")
  }
}
