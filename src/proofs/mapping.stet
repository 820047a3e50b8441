// Why a rule's parts mean the same as the whole.
part of mapping

// The parts have the rule's body, and share out its head.
spec fn is_split(rule: Rule, parts: [Rule]) -> Bool {
  (every each in parts { each.body == rule.body })
    and (every each in parts {
      every atom in each.head { rule.head.has(atom) }
    })
    and (every atom in rule.head {
      any each in parts { each.head.has(atom) }
    })
    and every later in 0..parts.size {
      every earlier in 0..later { are_apart(rule.body, parts[earlier].head, parts[later].head) }
    }
}

// The two heads share no placeholder.
spec fn are_apart(body: [Atom], first: [Atom], second: [Atom]) -> Bool {
  every term: Term {
    if term is :variable(_) and has_term(first, term) and has_term(second, term) {
      has_term(body, term)
    }
  }
}

// The head's atom at `at` is in one group with each of the first `count` that it's tied to.
spec fn is_grouped(rule: Rule, groups: graph.UnionFind, at: Int, count: Int) -> Bool {
  0 <= count <= at < rule.head.size and every other in 0..count {
    if rule.ties(rule.head[at], rule.head[other]) {
      groups.smallest_in_set(at) == groups.smallest_in_set(other)
    }
  }
}

proof fn split_keeps_meaning(rule: Rule, parts: [Rule], tables: Tables) {
  require is_split(rule, parts)
  claim satisfies_rule(tables, rule) == every each in parts { satisfies_rule(tables, each) }

  if every each in parts { satisfies_rule(tables, each) } {
    prove every choice: Choice {
      if is_match(rule.body, choice.values, tables) { has_head(rule, choice.values, tables) }
    } by {
      heads_combine(rule, parts, 0, choice.values, Choice { values: [] }, tables)
    }
  }
}

// `so_far` fills the first `done` heads. Each later one can add its own placeholders' values to it.
proof fn heads_combine(
  rule: Rule,
  parts: [Rule],
  done: Int,
  values: [Int?],
  so_far: Choice,
  tables: Tables,
) {
  require is_split(rule, parts), 0 <= done <= parts.size
  require every each in parts { has_head(each, values, tables) }
  require every at in 0..done { fills_head(parts[at], values, so_far.values, tables) }
  decreases parts.size - done
  claim has_head(rule, values, tables)

  if done < parts.size {
    prove every next: Choice {
      if fills_head(parts[done], values, next.values, tables) { has_head(rule, values, tables) }
    } by {
      both = overlay(so_far, next, parts[done].head)
      prove every at in 0..done { fills_head(parts[at], values, both.values, tables) } by {
        prove are_apart(rule.body, parts[at].head, parts[done].head)
      }

      heads_combine(rule, parts, done + 1, values, both, tables)
    }
  }
}

// Takes the atoms' variables from `top`, and the others from `base`.
spec fn overlay(base: Choice, top: Choice, atoms: [Atom]) -> Choice {
  claim every term: Term {
    value_of(term, result.values)
      == if has_term(atoms, term) {
        value_of(term, top.values)
      } else {
        value_of(term, base.values)
      }
  }

  variables = range_list(0, max(base.values.size, top.values.size))
  Choice {
    values: variables.map(variable => {
      term = Term.variable(min(max(variable, 0), Int.max_value()))
      if has_term(atoms, term) { value_of(term, top.values) } else { value_of(term, base.values) }
    }),
  }
}
