// General lemmas about sums of lists.

pub proof fn sums_by_index<A: Exact, B: Exact>(a: [A], f: fn(A) -> Int, b: [B], g: fn(B) -> Int) {
  require a.size == b.size, every i in 0..a.size { f(a[i]) == g(b[i]) }

  claim a.sum(f) == b.sum(g)
}
