// A mapping: the source and target tables, and the rules between them. Tables, columns, variables
// and constants are referred to by their positions.

pub type Side = source | target

pub data Table {
  name: Text,
  side: Side,
  columns: List<Text>,
  keys: List<List<Int>> = [],  // Two rows that agree on a key's columns are the same row.
}

pub type Term = variable(Int) | constant(Int)

// A pattern for one row of a table, with a term for each column.
pub data Atom { table: Int, terms: List<Term> }

// Whenever rows match the body, rows that match the head have to exist. A variable that's only in
// the head stands for a value that may be unknown.
pub data Rule {
  name: Text,
  variables: List<Text>,  // Each `_` is a variable of its own.
  body: List<Atom>,
  head: List<Atom>,
}

pub data Mapping {
  tables: List<Table> = [],
  rules: List<Rule> = [],
  constants: List<Text> = [],  // These are all different.
}

pub fn Mapping.find_table(self, name: Str) -> Int? {
  @tables.find_where(table => table.name == name)
}

pub fn mentions(atoms: [Atom], variable: Int) -> Bool {
  atoms.any(atom => atom.terms.has(:variable(variable)))
}
