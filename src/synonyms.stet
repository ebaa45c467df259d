// The values of one key that the user has called the same, such as PHX and PHO.
import ./values { Order, Value, comes_before, have_an_order }

// One value of each group, its leader, stands for all of them in places and in filters. Which one
// depends on the order of the lists, so a leader is only fit to be tested for equality. A value
// that isn't listed is its own leader.
pub type Synonyms { leaders: Map<Value, Value> = Map(), groups: Map<Value, List<Value>> = Map() }
  claim every _, leader in @leaders { not @leaders.has(leader) and @groups.has(leader) }
  claim every leader, group in @groups {
    not @leaders.has(leader) and every value: Value {
      group.has(value) == (value == leader or @leaders.get(value) == leader)
    }
  }

// No list has values both in the set and outside it.
spec fn splits_no_list(side: Set<Value>, lists: [List<Value>]) -> Bool {
  every list in lists {
    every value in list { side.has(value) == side.has(list[0]) }
  }
}

// Lists that share a value join up.
pub fn of(lists: [List<Value>]) -> Synonyms {
  claim every list in lists { result.joins(list) }
  claim if lists.is_empty() {
    every value: Value { result.leader(value) == value }
  }

  // Only a chain of lists makes values the same: any that can be kept apart, are.
  claim every side: Set<Value> {
    if splits_no_list(side, lists) {
      every value: Value { side.has(result.leader(value)) == side.has(value) }
    }
  }

  var found = Synonyms {}
  for list in lists {
    for value in list { found.join(list[0], value) }
  }

  found
}

pub fn Synonyms.leader(self, value: Value) -> Value { @leaders.get(value) else value }

// Returns every value that's the same as this one, which is among them.
pub fn Synonyms.codes(self, value: Value) -> List<Value> {
  claim every other: Value { result.has(other) == @are_same(other, value) }

  @groups.get(@leader(value)) else [value]
}

pub spec fn Synonyms.are_same(self, left: Value, right: Value) -> Bool {
  @leader(left) == @leader(right)
}

pub spec fn Synonyms.joins(self, list: [Value]) -> Bool {
  every a in list {
    every b in list { @are_same(a, b) }
  }
}

// Whether `left` comes first, whichever of their codes the two are written with.
pub spec fn Synonyms.is_before(self, left: Value, right: Value) -> Bool {
  opaque

  every a in @codes(left) {
    every b in @codes(right) { have_an_order(a, b) and comes_before(a, b) }
  }
}

pub spec fn Synonyms.is_after(self, left: Value, right: Value) -> Bool {
  opaque

  every a in @codes(left) {
    every b in @codes(right) { have_an_order(a, b) and comes_before(b, a) }
  }
}

// Like `values.compare`, but also returns none if the order depends on which codes are compared.
pub fn Synonyms.compare(self, left: Value, right: Value) -> Order? {
  claim (result == :same) == @are_same(left, right)
  claim (result == :below) == @is_before(left, right)
  claim (result == :above) == @is_after(left, right)

  if @leaders.is_empty() { return values.compare(left, right) }
  if @leader(left) == @leader(right) { return :same }

  order = try values.compare(left, right)
  right_codes = @codes(right)
  all_agree = @codes(left).all(a => right_codes.all(b => values.compare(a, b) == order))
  if all_agree { order } else { none }
}

fn Synonyms.group_size(self, leader: Value) -> Int { @groups.get(leader)?.size else 1 }

fn Synonyms.join(edit self, left: Value, right: Value) {
  claim @are_same(left, right)
  claim @leader(left) == (old self).leader(left) or @leader(left) == (old self).leader(right)
  claim every value: Value {
    is_joined = (old self).are_same(value, left) or (old self).are_same(value, right)
    @leader(value) == if is_joined { @leader(left) } else { (old self).leader(value) }
  }

  (a, b) = (@leader(left), @leader(right))
  if a == b { return }

  // Moving the smaller group keeps a long chain of lists quick.
  (kept, lost) = if @group_size(a) < @group_size(b) { (b, a) } else { (a, b) }
  moved = @groups.swap_remove(lost) else [lost]
  for at, value in moved {
    invariant every other: Value {
      @leaders.get(other) == if moved[..at].has(other) { kept } else { (old @leaders).get(other) }
    }

    @leaders[value] = kept
  }

  @groups.get_or_insert(kept, [kept]).append(moved)
}
