// Stores that earlier releases wrote still open and resume. Each has the mapping
// `source s(a, b) target t(a, b) rule r: s(x, y) -> t(x, y)`, and one has a second rule.
import codec
import server/scenarios { run_command, write_file }
import ./stores { fixes_header }
import ./tool { damage, damage_report, output, with_tool }

// Each file is given as its name and its bytes in hex.
fn write_store(files: [(Str, Text)]) {
  for (name, hex) in files {
    write_file("db/{name}", codec.from_hex(hex) else panic("it's hex"))
  }
}

// The release before corrections wrote these, from s.csv with the rows `1,x` and `2,`.
const store_before_corrections = [
  (
    "manifest",
    "65786368616e67652073746f726520310a15f356bd86d7020333817bed808ca92fea01035838736f757263652073"
      + "28612c20622920746172676574207428612c2062292072756c6520723a207328782c207929202d3e20742878"
      + "2c2079298387abfcfaa9fd1b9a56bfb11602016241738387abfcfaa9fd1b8579b02d181801",
  ),
  ("data-1", "83f812d8c7a9fd644131417841324042020345732e637376"),
  ("data-2", "c1d39f82af99fdbc410000c1d39f82af99fdbc410100"),
]

test "a store from before corrections answers as it did, and can be corrected" with scenarios {
  with_tool(() => {
    write_store(store_before_corrections)
    expect output("status db") == "s: 2 rows from s.csv\nfinished after 1 round\n"
    expect output("show db t") == "a,b\n1,x\n2,?1\n"

    write_file("fixes.csv", fixes_header + `"s(_, """")",set,b,y,Found`)
    expect output("correct db fixes.csv") == "1 correction, so the chase will start again\n"
    _ = output("chase db")
    expect output("show db t") == "a,b\n1,x\n2,y\n"
  })
}

// The same release wrote these, from the same s.csv, and was paused before the round that runs
// `rule next: t(x, _) -> u(x, _)`.
const paused_store = [
  (
    "manifest",
    "65786368616e67652073746f726520310ac4ef098486d7020333817bed808ca92fea01035865736f75726365"
      + "207328612c20622920746172676574207428612c20622920746172676574207528612c2062292072756c6520"
      + "723a207328782c207929202d3e207428782c2079292072756c65206e6578743a207428782c205f29202d3e20"
      + "7528782c205f298387abfcfaa9fd1b9a56bfb11602006241738387abfcfaa9fd1b8579b02d181801",
  ),
  ("data-1", "83f812d8c7a9fd644131417841324042020345732e637376"),
  ("data-2", "c1d39f82af99fdbc410000c1d39f82af99fdbc410100"),
]

test "a chase that an earlier release paused goes on from its checkpoint" with scenarios {
  with_tool(() => {
    write_store(paused_store)
    expect output("chase db") == "round 2: 2 firings, 0 merges\nfinished after 2 rounds\n"
    expect output("show db u") == "a,b\n1,?2\n2,?3\n"
  })
}

// The release before --add wrote these, from the same s.csv and a correction that sets x to y.
const store_before_add = [
  (
    "manifest",
    "65786368616e67652073746f726520310add444e9b87d7020333817bed808ca92add2fea01045838736f7572"
      + "6365207328612c20622920746172676574207428612c2062292072756c6520723a207328782c207929202d3e"
      + "207428782c2079298387abfcfaa9fd1b9a56bfb11603018387abfcfaa9fd1b0637a783182f026241738387ab"
      + "fcfaa9fd1b8579b02d181801",
  ),
  ("data-1", "83f812d8c7a9fd644131417841324042020345732e637376"),
  (
    "data-2",
    "82e158a9fda104fc011486baa69bea0282ba7d43d162e0417800445365656ec224c10141794966697865732e637376",
  ),
  ("data-3", "c1d39f82af99fdbc410000c1d39f82af99fdbc410100"),
]

fn write_store_before_add() {
  write_store(store_before_add)
  write_file("s.csv", "a,b\n1,x\n2,\n")
}

test "a store from before --add answers as it did" with scenarios {
  with_tool(() => {
    write_store_before_add()
    expect output("load db s s.csv") == "s: 2 rows, as before\n"
    expect output("status db")
      == "s: 2 rows from s.csv\n1 correction from fixes.csv, 0 unused\nfinished after 1 round\n"
    expect output("show db t") == "a,b\n1,y\n2,?1\n"

    _ = output("chase db --restart")
    expect output("show db t") == "a,b\n1,y\n2,?1\n"
    damage("db/data-1", :changed)
    expect run_command("status db") == damage_report("data-1", "load the source s again")
  })
}

test "a store from before --add knows its file's name and rows" with scenarios {
  with_tool(() => {
    write_store_before_add()
    again = "load db s s.csv --add"
    expect output(again) == "s: 2 rows from s.csv, 2 in all, as before\n"

    write_file("more.csv", "b,a\nx,3")
    expect output("load db s more.csv --add")
      == "s: 1 row from more.csv, 3 in all, so the chase will start again\n"
    expect output(again) == "s: 2 rows from s.csv, 3 in all, as before\n"
    _ = output("chase db")
    expect output("show db t") == "a,b\n1,y\n2,?1\n3,y\n"
  })
}

test "a store from before --add says how many rows a replaced file had" with scenarios {
  with_tool(() => {
    write_store_before_add()
    write_file("s.csv", "a,b\n3,z")
    expect output("load db s s.csv --add")
      == "s: 1 row from s.csv in place of 2, 1 in all, so the chase will start again\n"
  })
}

test "a damaged file from before --add has lost its name, so only a plain load mends it"
    with scenarios {
  with_tool(() => {
    write_store_before_add()
    damage("db/data-1", :changed)
    expect run_command("load db s s.csv --add")
      == damage_report("data-1", "load the source s again")
    expect output("load db s s.csv") == "s: 2 rows, so the chase will start again\n"
  })
}

// The last release that read an empty line as a row wrote these, from s.csv with `1,x` and `,`.
const store_with_empty_line = [
  (
    "manifest",
    "65786368616e67652073746f726520310ab0cc4d1e880000d7020333817bed808ca92add2fea020103583873"
      + "6f75726365207328612c20622920746172676574207428612c2062292072756c6520723a207328782c207929"
      + "202d3e207428782c2079298387abfcfaa9fd1b9a56bfb1160201e0624173a1026ae164fa82df30535245732e"
      + "637376028387abfcfaa9fd1bafa804ec1701",
  ),
  ("data-1", "83f812d8c7a9fd6441314178404042020345732e637376"),
  ("data-2", "c1d39f82af99fdbc410000c1d39f82af99fdbc410100"),
]

test "an empty line that's already in a store is a row until its file is loaded again"
    with scenarios {
  with_tool(() => {
    write_store(store_with_empty_line)
    expect output("show db t") == "a,b\n1,x\n?1,?2\n"
    _ = output("chase db --restart")
    expect output("show db t") == "a,b\n1,x\n?1,?2\n"

    write_file("s.csv", "a,b\n1,x\n,\n")
    expect output("load db s s.csv --add")
      == "s: 1 row from s.csv in place of 2, 1 in all, so the chase will start again\n"
    _ = output("chase db")
    expect output("show db t") == "a,b\n1,x\n"
  })
}
