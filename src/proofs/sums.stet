// General lemmas about sums of lists.

pub proof fn sums_by_index<A: Exact, B: Exact>(a: [A], f: fn(A) -> Int, b: [B], g: fn(B) -> Int) {
  require a.size == b.size, every i in 0..a.size { f(a[i]) == g(b[i]) }

  claim a.sum(f) == b.sum(g)
}

pub proof fn sum_of_flat_map<A: Exact, B: Exact>(
  items: [A],
  piece: fn(A) -> List<B>,
  f: fn(B) -> Int,
) {
  claim items.flat_map(piece).sum(f) == items.sum(item => piece(item).sum(f))

  if items.size > 0 { sum_of_flat_map(items[..items.size - 1], piece, f) }
}

pub proof fn count_of_flat_map<A: Exact, B: Exact>(
  items: [A],
  piece: fn(A) -> List<B>,
  counted: B,
) {
  claim items.flat_map(piece).count_of(counted) == items.sum(item => piece(item).count_of(counted))

  if items.size > 0 { count_of_flat_map(items[..items.size - 1], piece, counted) }
}
