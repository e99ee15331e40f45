// Lemmas about counting the items of any list.

internal proof fn matching_items_count_alike<A: Exact, B: Exact>(
  xs: [A],
  f: fn(A) -> Bool,
  ys: [B],
  g: fn(B) -> Bool,
) {
  require xs.size == ys.size, every i in 0..xs.size { f(xs[i]) == g(ys[i]) }
  claim xs.count(f) == ys.count(g)
}

internal proof fn distinct_indexes_fill_the_start(indexes: [Int], count: Int) {
  require indexes.all_distinct(index => index), count >= 0
  require every index in indexes { 0 <= index < indexes.size }
  claim indexes.count(index => index < count) == min(indexes.size, count)

  if count < indexes.size {
    pigeonhole_in_range(indexes.filter(index => index < count), index => index, 0, count)
    pigeonhole_in_range(
      indexes.filter(index => index >= count),
      index => index,
      count,
      indexes.size,
    )
  }
}
