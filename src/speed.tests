// The kinds of rule that have to take linear time, most of them drawn in any order and with any
// keys. There are enough rows that a quadratic step, in the chase or the audit, runs out of time.
// The scripts in test/ run larger inputs through the built program.
import random { Rng }
import ./chase { Chase }
import ./samples { chased, instance_of }
import ./solution { Solution }

const item_count = 30_000

fn file_of(row: fn(Int) -> Text) -> Text { "a,b\n" + List.filled_by(item_count, row).join("\n") }

// Chases and audits, and returns how many rows the last table has. Chasing again, as a finished
// store would be, has to find every head.
fn last_row_count(mapping: Str, files: [Text]) -> Int {
  var again = Chase.new(chased(mapping, files))
  expect again.run_round() is :finished

  instance = again.into_instance()
  Solution.of(instance).row_count(instance.mapping.tables.size - 1)
}

fn shuffled(edit rng: Rng, take atoms: List<Text>) -> Text {
  rng.shuffle(edit atoms)
  atoms.join(", ")
}

fn some_of(edit rng: Rng, keys: [Text]) -> Text { keys.filter(_ => rng.below(2) == 0).join(" ") }

test "a chain of placeholders takes linear time" {
  set_time_limit(120s)
  var rng = random.new(each(0..12))
  length = rng.between(2, 4)
  var tables = "source item(a, b)", head: List<Text> = ["equipment(i, p0)"]
  for link in 0..length {
    tables.add(" target link{link}(a, b) {some_of(edit rng, ["key(a)", "key(b)"])}")
    head.push("link{link}(p{link}, p{link + 1})")
  }

  unknowns = List.filled_by(length, link => "p{link}").join(", ")
  mapping = """
    {tables} target equipment(a, b) {some_of(edit rng, ["key(a)"])}
    rule r: item(i, p{length}) -> exists {unknowns}: {shuffled(edit rng, head)}
    """
  expect last_row_count(mapping, [file_of(id => "{id},site{id % 2}")]) == item_count
}

// From either end alone, the search would go through all the roads of the hub.
test "a chain of placeholders that has to be found from both ends takes linear time" {
  set_time_limit(120s)
  var head: List<Text> = ["at(i, p)", "at(j, q)"]
  head.insert(each(0..3), "road(p, q)")
  mapping = """
    source place(a, b) source moved(a, b) target road(a, b) target at(a, b)
    rule placed: place(i, p) -> at(i, p), road("0", p), road(p, "0")
    rule r: moved(i, j) -> exists p, q: {head.join(", ")}
    """
  places = file_of(id => "{id},{id % 2 * id}")
  moves = file_of(id => "{id / 2 * 2},{id / 4 * 2}")
  expect last_row_count(mapping, [places, moves]) == item_count
}

// The links of a chain fan out from a few values to many, and then in again, so the last table may
// have each of its rows many times. Half of the few values pass the test.
fn test_file(link: Int, length: Int) -> Text {
  file_of(id => {
    if link < length {
      return if link % 2 == 0 { "{id % 4},{id}" } else { "{id},{id % 4}" }
    }

    passing = item_count - 1 - id / 2 * 2
    "{if link % 2 == 0 { passing % 4 } else { passing }},yes"
  })
}

test "chains of tables that only serve as a test take linear time" {
  set_time_limit(120s)
  var rng = random.new(each(0..16))
  var tables = "source item(a, b)", body: List<Text> = ["item(i, site)"]
  var files: List<Text> = [file_of(id => "{id},{id % 4}")]
  for chain in ["x", "y"][..rng.between(1, 2)] {
    length = rng.between(1, 4)
    for link in 0..=length {
      name = "{chain}{link}"
      tables.add(" source {name}(a, b)")
      files.push(test_file(link, length))

      // A target has its rows a round later, so the join starts there.
      is_copied = rng.below(3) == 0
      if is_copied {
        key = some_of(edit rng, [if link % 2 == 0 and link < length { "key(b)" } else { "key(a)" }])
        tables.add(" target copied_{name}(a, b) {key}")
        tables.add(" rule {name}: {name}(a, b) -> copied_{name}(a, b)")
      }

      first = if link == 0 { "site" } else { name }
      second = if link < length { "{chain}{link + 1}" } else { `"yes"` }
      body.push("{if is_copied { "copied_" } else { "" }}{name}({first}, {second})")
    }
  }

  mapping = "{tables} target covered(a) rule r: {shuffled(edit rng, body)} -> covered(i)"
  expect last_row_count(mapping, files) == item_count / 2
}

test "an atom that only has to exist doesn't multiply the work" {
  body = each("item(i, s), staff(_, s)", "staff(_, s), item(i, s)")
  mapping = "source item(id, site) source staff(id, site) target t(id) rule r: {body} -> t(i)"
  rows = "id,site\n" + List.filled_by(20_000, id => "{id},main").join("\n")
  var chase = Chase.new(instance_of(mapping, [rows, rows]))
  expect chase.run_round() is :progress(steps) and steps.size == 20_000
  expect chase.run_round() is :finished and chase.live.live_count(2) == 20_000
}

test "rows that differ only where a rule doesn't look don't multiply the chase or the audit" {
  set_time_limit(120s)
  other = each("other", "copied")
  var body: List<Text> = ["{other}(_, m, k)", "{other}(unused, {each("m, j", "j, k")})"]
  body.insert(each(0..3), "item(i, m, _)")
  mapping = """
    source item(id, model, kind) source other(id, model, kind)
    target copied(id, model, kind) target t(id, a, b)
    rule copy: other(i, m, k) -> copied(i, m, k)
    rule r: {body.join(", ")} -> t(i, k, j)
    """
  rows = "id,model,kind\n" + List.filled_by(40_000, id => "{id},T14,laptop").join("\n")
  instance = chased(mapping, [rows, rows])
  expect Solution.of(instance).row_count(3) == 40_000
}

// Each table of the chain has four different rows, which lead from a site to itself. Its file has
// them many times over, or else with an empty cell that a key fills in before the join can start.
test "a source's repeated rows take linear time, wherever they are in a join" {
  set_time_limit(120s)
  var rng = random.new(each(0..16))
  var tables = "source item(a, b)", rules = "", body: List<Text> = ["item(i, x0)"]
  var files: List<Text> = [file_of(id => "{id},{id % 4}")]
  length = rng.between(1, 3)
  for link in 0..length {
    name = "link{link}"
    tables.add(" source {name}(a, b)")
    body.push("{name}(x{link}, x{link + 1})")

    is_filled_in = rng.below(3) == 0
    files.push(file_of(id => if is_filled_in and id >= 4 {
      "{id % 4},"
    } else {
      "{id % 4},{id % 4}"
    }))

    if is_filled_in {
      tables.add(" target only_{name}(a, b) key(a)")
      rules.add(" rule {name}: {name}(a, b) -> only_{name}(a, b)")
      body.push("only_{name}(x{link}, _)")
    }
  }

  values = List.filled_by(length + 1, link => "x{link}").join(", ")
  mapping = """
    {tables} target t(i, {values}) {some_of(edit rng, ["key(i)"])} {rules}
    rule r: {shuffled(edit rng, body)} -> t(i, {values})
    """
  expect last_row_count(mapping, files) == item_count
}

// How the rule gets to an item's site: from its row, from a row that a key fills in just before the
// rule fires, or by one more link in the head.
type SiteFrom = row | key | head

// Each site has many staff, and there are many wardens, but those are all at one of the four sites.
test "a head that many items ask for takes linear time, however long it takes to find" {
  set_time_limit(120s)
  site_from = each(SiteFrom.all)
  var rng = random.new(each(0..6))
  var tables = "source item(a, b) source people(a, b) source trained(a, b) source pair(a, b)"
  var rules: List<Text> = [
    "rule staff: people(p, s) -> staff(p, s)",
    "rule warden: trained(p, _) -> warden(p)",
  ]
  var head: List<Text> = ["staff(p0, s)"], unknowns: List<Text> = ["p0"]
  length = rng.below(3)
  for link in 0..length {
    tables.add(" target link{link}(a, b) {some_of(edit rng, ["key(a)", "key(b)"])}")
    rules.push("rule link{link}: pair(p, q) -> link{link}(p, q)")
    head.push("link{link}(p{link}, p{link + 1})")
    unknowns.push("p{link + 1}")
  }

  head.push("warden(p{length})")
  if site_from is not :row { rules.push("rule at: people(i, s) -> at(i, s)") }
  if site_from is :key { rules.push("rule fill: item(i, s) -> at(i, s)") }
  if site_from is :head {
    head.push("at(i, s)")
    unknowns.push("s")
  }

  body = if site_from is :head { "item(i, _)" } else { "item(i, s)" }
  rules.push("rule r: {body} -> exists {unknowns.join(", ")}: {shuffled(edit rng, head)}")
  rng.shuffle(edit rules)
  mapping = """
    {tables} target at(a, b) key(a) target staff(a, b) {some_of(edit rng, ["key(a)"])}
    target warden(a) {some_of(edit rng, ["key(a)"])} {rules.join(" ")}
    """
  files = [
    file_of(id => if site_from is :key { "{id}," } else { "{id},site{id % 4}" }),
    file_of(id => "{id},site{id % 4}"),
    file_of(id => "{id / 4 * 4},"),
    file_of(id => "{id},{id}"),
  ]
  expect last_row_count(mapping, files) == item_count / 4 + 3
}
