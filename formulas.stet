// The table of criteria in README.md, in words that claims can use. The code in criteria.stet is
// proved to agree with it. Nothing here may call that code, or one slip would change both.
// A function named spec_x here is what the code's x is claimed to return.

part of criteria

internal spec fn found_words(hits: [List<Hit>]) -> [List<Hit>] {
  hits.filter(word => word.size > 0)
}

// A choice has one hit for each word that was found, in the query's order.
internal spec fn is_choice_of(hits: [List<Hit>], choice: [Hit]) -> Bool {
  choice.size == found_words(hits).size
    and every word, hit in choice { found_words(hits)[word].has(hit) }
}

// Whether these have the same hits for each word, in any order and however often each.
internal spec fn are_same_hits(a: [List<Hit>], b: [List<Hit>]) -> Bool {
  a.size == b.size and every word in 0..a.size { have_same_members(a[word], b[word]) }
}

internal spec fn have_same_members(a: [Hit], b: [Hit]) -> Bool {
  (every hit in a { b.has(hit) }) and every hit in b { a.has(hit) }
}

// Side by side earns the reach, less one for each word in between and one for the wrong order.
spec fn closeness_of(first: Hit, second: Hit, reach: Int) -> Int {
  if first.field != second.field or first.position == second.position { return 0 }
  words_between = max(first.position, second.position) - min(first.position, second.position) - 1
  wrong_order = if second.position < first.position { 1 } else { 0 }
  max(reach - words_between - wrong_order, 0)
}

// Whether the hits of two successive matched words earn anything together.
internal spec fn Criterion.rewards_pair(self, first: Hit, second: Hit) -> Bool {
  self is :closeness(reach) and closeness_of(first, second, reach) > 0
}

// Whether a criterion gives points to the hits that are chosen.
internal spec fn Criterion.spec_weighs_hits(self) -> Bool {
  self is not :words | :highest(_) | :lowest(_)
}

// The last listed field earns 1, the one before it 2, and so on. Other fields earn 0.
spec fn importance_of(hit: Hit, fields: [u32]) -> Int {
  at = fields.find_where(field => field == hit.field) else return 0
  fields[at..].size
}

// The points that a choice earns. More is always better, so each typo takes one away, and
// so does each position before the first matched word.
internal spec fn Criterion.spec_points(self, hits: [Hit]) -> Int {
  opaque

  claim -255 * hits.size - u32.max_value() <= result <= longest_list * hits.size
  claim if hits.size == 0 or self is :words | :highest(_) | :lowest(_) { result == 0 }

  match self {
    :typos => -hits.sum(hit => Int(hit.typos))
    :closeness(reach) => total_closeness(hits, reach)
    :field_importance(fields) => hits.sum(hit => importance_of(hit, fields))
    :match_position => if hits.first() is some(hit) { -Int(hit.position) } else { 0 }
    :words | :highest(_) | :lowest(_) => 0
  }
}

spec fn total_closeness(hits: [Hit], reach: Int) -> Int {
  require 0 <= reach <= 255
  claim 0 <= result <= 255 * hits.size

  if hits.size < 2 { return 0 }
  last = hits.size - 1
  total_closeness(hits[..last], reach) + closeness_of(hits[last - 1], hits[last], reach)
}

// The score of a candidate whose chosen hits earn these points.
internal spec fn Criterion.spec_score(self, candidate: Candidate, points: Int) -> Value? {
  // No candidate's hits earn this many, but a spec function needs a value for every input.
  if points.abs() > Int.max_value() { return none }
  match self {
    :words => :number(found_words(candidate.hits).size)
    :typos => :number(-points)
    :closeness(_) | :field_importance(_) => :number(points)
    :highest(name) | :lowest(name) => candidate.attributes.get(name)
    :match_position => if found_words(candidate.hits).size > 0 { :number(-points) } else { none }
  }
}

// Whether score a comes before score b.
internal spec fn Criterion.spec_prefers(self, a: Value?, b: Value?) -> Bool {
  if kind_of(a) != kind_of(b) { return kind_of(a) < kind_of(b) }
  match self {
    :words | :closeness(_) | :field_importance(_) | :highest(_) => is_less(b, a)
    :typos | :lowest(_) | :match_position => is_less(a, b)
  }
}

// In both directions, numbers come before texts, and a missing score comes last.
spec fn kind_of(score: Value?) -> Int {
  match score {
    some(:number(_)) => 0
    some(:text(_)) => 1
    none => 2
  }
}

spec fn is_less(a: Value?, b: Value?) -> Bool {
  (a is some(:number(x)) and b is some(:number(y)) and x < y)
    or (a is some(:text(p)) and b is some(:text(q)) and p < q)
}
