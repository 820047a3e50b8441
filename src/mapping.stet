// A mapping: the source and target tables, and the rules between them. Tables, columns, variables
// and constants are referred to by their positions.
part proofs/mapping

import graph
import ./meaning {
  Choice, Tables, fills_head, has_head, has_term, is_match, satisfies_rule, value_of,
}

pub type Side = source | target

pub data Table {
  name: Text,
  side: Side,
  columns: List<Text>,
  keys: List<List<Int>> = [],  // Two rows that agree on a key's columns are the same row.
}

pub type Term = variable(Int) | constant(Int)

// A pattern for one row of a table, with a term for each column.
pub data Atom { table: Int, terms: List<Term> }

// Picks out rows of a source. Each column has to have just its text, or anything if that's none.
pub data Pattern { table: Int, texts: List<Text?> }

// Whenever rows match the body, rows that match the head have to exist. A variable that's only in
// the head stands for a value that may be unknown.
pub data Rule {
  name: Text,
  variables: List<Text>,  // Each `_` is a variable of its own.
  body: List<Atom>,
  head: List<Atom>,
}

pub data Mapping {
  tables: List<Table> = [],
  rules: List<Rule> = [],      // These have been split, so several can have one name.
  constants: List<Text> = [],  // These are all different.
}

pub fn Mapping.find_table(self, name: Str) -> Int? {
  @tables.find_where(table => table.name == name)
}

pub fn mentions(atoms: [Atom], variable: Int) -> Bool {
  atoms.any(atom => atom.terms.has(:variable(variable)))
}

// Whether the rule makes a placeholder for this term.
pub fn Rule.invents(self, term: Term) -> Bool {
  term is :variable(variable) and not mentions(@body, variable)
}

// Splits the rule into one for each group of head atoms that placeholders tie together. The parts
// mean the same as the whole, but a missing row then doesn't make the chase invent the others
// again.
pub fn Rule.split(self) -> List<Rule> {
  claim every tables: Tables {
    satisfies_rule(tables, self) == every each in result { satisfies_rule(tables, each) }
  } by {
    split_keeps_meaning(self, result, tables)
  }

  groups = @head_groups()
  var heads = Map<Int, List<Atom>>()
  for position, atom in @head {
    invariant every at in 0..position {
      heads.get(groups[at]) is some(head) and head.has(@head[at])
    }

    invariant every group, head in heads {
      every member in head {
        any at in 0..position { @head[at] == member and groups[at] == group }
      }
    }

    heads.get_or_insert(groups[position], []).push(atom)
  }

  parts = heads.map((_, head) => Rule { ..self, head })
  prove is_split(self, parts)
  parts
}

// Gives each atom of the head a number, which is the same for any two that share a placeholder.
fn Rule.head_groups(self) -> List<Size> {
  claim result.size == @head.size
  claim every later, atom in @head {
    every earlier in 0..later {
      if @ties(atom, @head[earlier]) { result[earlier] == result[later] }
    }
  }

  var groups = graph.UnionFind.new()
  for later, atom in @head {
    for earlier, other in @head[..later] {
      invariant every at in 0..later { is_grouped(self, groups, at, at) }
      invariant is_grouped(self, groups, later, earlier)

      if @ties(atom, other) { _ = groups.union(earlier, later) }
    }
  }

  groups.labels(@head.size)
}

fn Rule.ties(self, atom: Atom, other: Atom) -> Bool {
  atom.terms.any(term => @invents(term) and other.terms.has(term))
}
