// A mapping: the source and target tables, and the rules between them. Tables, columns, variables
// and constants are referred to by their positions.
import graph

pub type Side = source | target

pub data Table {
  name: Text,
  side: Side,
  columns: List<Text>,
  keys: List<List<Int>> = [],  // Two rows that agree on a key's columns are the same row.
}

pub type Term = variable(Int) | constant(Int)

// A pattern for one row of a table, with a term for each column.
pub data Atom { table: Int, terms: List<Term> }

// Whenever rows match the body, rows that match the head have to exist. A variable that's only in
// the head stands for a value that may be unknown.
pub data Rule {
  name: Text,
  variables: List<Text>,  // Each `_` is a variable of its own.
  body: List<Atom>,
  head: List<Atom>,
}

pub data Mapping {
  tables: List<Table> = [],
  rules: List<Rule> = [],      // These have been split, so several can have one name.
  constants: List<Text> = [],  // These are all different.
}

pub fn Mapping.find_table(self, name: Str) -> Int? {
  @tables.find_where(table => table.name == name)
}

pub fn mentions(atoms: [Atom], variable: Int) -> Bool {
  atoms.any(atom => atom.terms.has(:variable(variable)))
}

// Whether the rule makes a placeholder for this term.
pub fn Rule.invents(self, term: Term) -> Bool {
  term is :variable(variable) and not mentions(@body, variable)
}

// Splits the rule into one for each group of head atoms that placeholders tie together. The parts
// mean the same as the whole, but a missing row then doesn't make the chase invent the others
// again.
pub fn Rule.split(self) -> List<Rule> {
  var groups = graph.UnionFind.new()
  for later, atom in @head {
    for earlier, other in @head[..later] {
      if atom.terms.any(term => @invents(term) and other.terms.has(term)) {
        _ = groups.union(earlier, later)
      }
    }
  }

  var heads = Map<Int, List<Atom>>()
  for position, atom in @head { heads.get_or_insert(groups.find(position), []).push(atom) }
  heads.map((_, head) => Rule { ..self, head })
}
