// Lemmas about counting the items of any list. They're `pub` because `internal` would keep them in
// this folder. The package's users still can't import them.

pub proof fn matching_items_count_alike<A: Exact, B: Exact>(
  xs: [A],
  f: fn(A) -> Bool,
  ys: [B],
  g: fn(B) -> Bool,
) {
  require xs.size == ys.size, every i in 0..xs.size { f(xs[i]) == g(ys[i]) }
  claim xs.count(f) == ys.count(g)
}

pub proof fn distinct_indexes_fill_the_start(indexes: [Int], count: Int) {
  require indexes.all_distinct(index => index), count >= 0
  require every index in indexes { 0 <= index < indexes.size }
  claim indexes.count(index => index < count) == min(indexes.size, count)

  if count < indexes.size {
    pigeonhole_in_range(indexes.filter(index => index < count), index => index, 0, count)
    pigeonhole_in_range(
      indexes.filter(index => index >= count),
      index => index,
      count,
      indexes.size,
    )
  }
}

// If a group's members are chosen up to its room, and no late one is chosen over an early one, then
// its early members are chosen up to its room too.
pub proof fn early_items_fill_the_room<T: Exact>(
  xs: [T],
  is_member: fn(T) -> Bool,
  is_early: fn(T) -> Bool,
  is_chosen: fn(T) -> Bool,
  room: Int,
) {
  require xs.count(x => is_member(x) and is_chosen(x)) == min(xs.count(is_member), room)
  require every a in xs {
    every b in xs {
      if is_member(a) and is_member(b) and is_early(a) and not is_early(b) and is_chosen(b) {
        is_chosen(a)
      }
    }
  }

  claim xs.count(x => is_member(x) and is_early(x) and is_chosen(x))
    == min(xs.count(x => is_member(x) and is_early(x)), room)
}

// The same, where the early ones are those before an index.
pub proof fn an_item_is_chosen_if_there_is_room<T: Exact>(
  xs: [T],
  is_member: fn(T) -> Bool,
  is_chosen: fn(T) -> Bool,
  room: Int,
  at: Int,
) {
  require 0 <= at < xs.size, is_member(xs[at])
  require xs.count(x => is_member(x) and is_chosen(x)) == min(xs.count(is_member), room)
  require every j in 0..xs.size {
    every i in 0..j {
      if is_member(xs[i]) and is_member(xs[j]) and is_chosen(xs[j]) { is_chosen(xs[i]) }
    }
  }

  claim is_chosen(xs[at]) == (xs[..at].count(is_member) < room)

  prove identical(xs, xs[..at] + xs[at..])

  count_join(xs[..at], xs[at..], is_member)
}

pub proof fn filters_commute<T: Exact>(xs: [T], f: fn(T) -> Bool, g: fn(T) -> Bool) {
  claim identical(xs.filter(f).filter(g), xs.filter(g).filter(f))
}

pub proof fn filter_keeps_a_slice<T: Exact>(xs: [T], keep: fn(T) -> Bool, from: Int, to: Int) {
  require 0 <= from <= to <= xs.size, every i, x in xs { keep(x) == (from <= i < to) }
  claim identical(xs.filter(keep), xs[from..to])

  filter_none(xs[..from], keep)
  filter_all(xs[from..to], keep)
}

pub proof fn filter_moves_an_item_up<T: Exact>(xs: [T], keep: fn(T) -> Bool, at: Int) {
  require 0 <= at < xs.size, keep(xs[at])

  spec moved = xs[..at].count(keep)

  claim moved < xs.filter(keep).size and identical(xs.filter(keep)[moved], xs[at])
}
