// Lemmas about any list.

pub proof fn counts_match<A: Exact, B: Exact>(
  left: [A],
  right: [B],
  f: fn(A) -> Bool,
  g: fn(B) -> Bool,
) {
  require left.size == right.size, every at, item in left { f(item) == g(right[at]) }
  claim left.count(f) == right.count(g)

  if left.size > 0 {
    counts_match(left[..left.size - 1], right[..left.size - 1], f, g)
  }
}

pub proof fn just_the_tail_counts<T: Exact>(head: [T], tail: [T], test: fn(T) -> Bool) {
  require every item in head { not test(item) }
  require every item in tail { test(item) }
  claim (head + tail).count(test) == tail.size
}

pub proof fn narrower_filter<T: Exact>(items: [T], wide: fn(T) -> Bool, narrow: fn(T) -> Bool) {
  require every item in items { wide(item) or not narrow(item) }
  claim identical(items.filter(wide).filter(narrow), items.filter(narrow))

  if items.size > 0 { narrower_filter(items[..items.size - 1], wide, narrow) }
}
