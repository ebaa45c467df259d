// The values of one key that the user has called the same, such as PHX and PHO.
import ./values { Order, Value, comes_before, have_an_order }

// One value of each group, its leader, stands for all of them in places and in filters. Which one
// depends on the order of the lists, so a leader is only fit to be tested for equality. A value
// that isn't listed is its own leader.
pub type Synonyms { leaders: Map<Value, Value> = Map(), groups: Map<Value, List<Value>> = Map() }

// Lists that share a value join up.
pub fn of(lists: [List<Value>]) -> Synonyms {
  var found = Synonyms {}
  for list in lists {
    for value in list { found.join(list[0], value) }
  }

  found
}

pub fn Synonyms.leader(self, value: Value) -> Value { @leaders.get(value) else value }

// Returns every value that's the same as this one, which is among them.
pub fn Synonyms.codes(self, value: Value) -> List<Value> {
  @groups.get(@leader(value)) else [value]
}

pub spec fn Synonyms.are_same(self, left: Value, right: Value) -> Bool {
  @leader(left) == @leader(right)
}

// Whether `left` comes first, whichever of their codes the two are written with.
pub spec fn Synonyms.is_before(self, left: Value, right: Value) -> Bool {
  every a in @codes(left) {
    every b in @codes(right) { have_an_order(a, b) and comes_before(a, b) }
  }
}

// Like `values.compare`, but also returns none if the order depends on which codes are compared.
pub fn Synonyms.compare(self, left: Value, right: Value) -> Order? {
  if @leaders.is_empty() { return values.compare(left, right) }
  if @leader(left) == @leader(right) { return :same }

  order = try values.compare(left, right)
  right_codes = @codes(right)
  all_agree = @codes(left).all(a => right_codes.all(b => values.compare(a, b) == order))
  if all_agree { order } else { none }
}

fn Synonyms.group_size(self, leader: Value) -> Int { @groups.get(leader)?.size else 1 }

fn Synonyms.join(edit self, left: Value, right: Value) {
  (a, b) = (@leader(left), @leader(right))
  if a == b { return }

  // Moving the smaller group keeps a long chain of lists quick.
  (kept, lost) = if @group_size(a) < @group_size(b) { (b, a) } else { (a, b) }
  moved = @groups.swap_remove(lost) else [lost]
  for value in moved { @leaders[value] = kept }
  @groups.get_or_insert(kept, [kept]).append(moved)
}
