// Ties the formulas for a whole choice to the points that the code adds up hit by hit.

part of criteria

internal proof fn points_add_up(criterion: Criterion, hits: [Hit], at: Int) {
  require 0 <= at < hits.size
  claim criterion.spec_points(hits[..at + 1])
    == criterion.spec_points(hits[..at])
      + criterion.hit_points(hits[at], is_first_word: at == 0)
      + if at > 0 { criterion.pair_points(hits[at - 1], hits[at]) } else { 0 }
}

internal proof fn same_hits_find_the_same_words(a: [List<Hit>], b: [List<Hit>]) {
  require are_same_hits(a, b)
  decreases a.size
  claim are_same_hits(found_words(a), found_words(b))

  if a.size > 0 {
    last = a.size - 1
    same_hits_find_the_same_words(a[..last], b[..last])
    prove (a[last].size > 0) == (b[last].size > 0)
  }
}
