// Which values the chase has found to be equal.

// The known values are numbered first, and the placeholders after them.
pub type Value = Int

// Equal values form a class, which one of them leads.
pub type Equalities {
  pub readonly known_count: Size,
  pub readonly leaders: List<Value>,
  followers: List<List<Value>>,  // For a placeholder that leads a class, the rest of that class.
}
  claim @known_count <= @leaders.size and @followers.size == @leaders.size

  // Each known value leads its own class, so two of them are never in one.
  claim every known in 0..@known_count { @leaders[known] == known }
  claim every leader in @leaders { 0 <= leader < @leaders.size and @leaders[leader] == leader }
  claim every value, leader in @leaders {
    leader == value or leader < @known_count or @followers[leader].has(value)
  }
  claim every leader, class in @followers {
    every value in class {
      @known_count <= value < @leaders.size and @leaders[value] == leader
    }
  }

pub fn Equalities.new(known_count: Size) -> Equalities {
  claim result.known_count == known_count and result.leaders.size == known_count

  Equalities {
    known_count,
    leaders: List.filled_by(known_count, known => known),
    followers: List.filled(known_count, List<Value>()),
  }
}

pub fn Equalities.is_known(self, value: Value) -> Bool { value < @known_count }

// Returns the known value that this one equals, or else the placeholder that stands for its class.
pub fn Equalities.resolve(self, value: Value) -> Value {
  require 0 <= value < @leaders.size
  claim result == @leaders[value]

  if @is_known(value) { value } else { @leaders[value] }
}

// Returns a placeholder that's equal to nothing else.
pub fn Equalities.invent(edit self) -> Value {
  claim result == old @leaders.size and @leaders == old @leaders + [result]
  claim @known_count == old @known_count

  placeholder = @leaders.size
  @leaders.push(placeholder)
  @followers.push([])
  placeholder
}

// Whether the two stand for different known values.
pub fn Equalities.clash(self, a: Value, b: Value) -> Bool {
  (first, second) = (@resolve(a), @resolve(b))
  first != second and @is_known(first) and @is_known(second)
}

// Makes two different values equal, and returns the values that now resolve to something else.
pub fn Equalities.equate(edit self, a: Value, b: Value) -> List<Value> {
  require 0 <= a < @leaders.size, 0 <= b < @leaders.size
  require @resolve(a) != @resolve(b), not @clash(a, b)
  claim @known_count == old @known_count and @leaders.size == old @leaders.size
  claim @leaders[a] == @leaders[b]

  // The two classes become one, and no other changes.
  claim every value, was in old @leaders {
    is_joined = was == (old @leaders)[a] or was == (old @leaders)[b]
    @leaders[value] == if is_joined { @leaders[a] } else { was }
  }

  // A value that was known stays what it was.
  claim every value, was in old @leaders {
    if was < @known_count { @leaders[value] == was }
  }

  claim every value, was in old @leaders { result.has(value) == (@leaders[value] != was) }

  // Moving the smaller class means that no value moves more than about log n times.
  (first, second) = (@resolve(a), @resolve(b))
  keeps_first = @is_known(first)
    or (not @is_known(second) and @followers[first].size >= @followers[second].size)
  (kept, dropped) = if keeps_first { (first, second) } else { (second, first) }

  var moved = replace(edit @followers[dropped], [])
  moved.push(dropped)
  for at, value in moved {
    invariant every each, was in old @leaders {
      @leaders[each] == if moved[..at].has(each) { kept } else { was }
    }

    @leaders[value] = kept
  }

  if kept >= @known_count { @followers[kept].extend(moved) }
  moved
}
