// What a candidate is, and what each criterion makes of it for one given choice of word hits.

part formulas, proofs/criteria

import ./wording { criterion_text, is_plain_line, is_written_between }

// A place where one of the query's words was found.
pub data Hit {
  field: u32,     // The caller's own number for the field, such as 0 for the title.
  position: u32,  // Counted in words from the start of the field.
  typos: u8 = 0,
}

Hit is Ordered

// An attribute's value, or a candidate's score on a criterion.
pub type Value = number(Int) | text(Text)

// A hit earns at most a point for each listed field, and a score adds those up over the words. So
// with no more than this many of either, a score always fits in an Int.
internal const longest_list = 1 << 31

pub type WordHits = List<List<Hit>> where it.size <= longest_list
pub type Fields = List<u32> where it.size <= longest_list

pub data Candidate {
  // Breaks the ties that the criteria leave, so it has to be unique and the same for each page.
  id: Int,
  // A list for each word of the query, in the query's order. It's empty if the word wasn't found.
  hits: WordHits = [],
  attributes: Map<Text, Value> = Map(),
}

pub type Criterion =
  // More of the query's words were found.
  | words
  // The chosen hits have fewer typos in total.
  | typos
  // The chosen hits are closer together. The number is the most points that a pair can earn.
  | closeness(u8)
  // The chosen hits are in more important fields. The list has the most important first.
  | field_importance(Fields)
  // The named attribute is higher.
  | highest(Text)
  // The named attribute is lower.
  | lowest(Text)
  // The chosen hit of the first word that was found is nearer the start of its field.
  | match_position

Criterion is Shown {
  fn text(self) -> Text {
    claim is_plain_line(result)
    claim if self is :highest(name) { is_written_between(result, "highest ", name, "") }
    claim if self is :lowest(name) { is_written_between(result, "lowest ", name, "") }

    criterion_text(self)
  }
}

// Whether a candidate's score can differ from one choice of its hits to another.
internal fn Criterion.weighs_hits(self) -> Bool {
  claim result == @spec_weighs_hits()

  match self {
    :typos | :closeness(_) | :field_importance(_) | :match_position => true
    :words | :highest(_) | :lowest(_) => false
  }
}

// The points that a hit earns by itself. More is always better, so a typo takes one away, and so
// does each position before the first matched word.
internal fn Criterion.hit_points(self, hit: Hit, is_first_word: Bool) -> Int {
  match self {
    :typos => -Int(hit.typos)
    :field_importance(fields) => if fields.find(hit.field) is some(at) {
      fields.size - at
    } else {
      0
    }
    :match_position => if is_first_word { -Int(hit.position) } else { 0 }
    :words | :closeness(_) | :highest(_) | :lowest(_) => 0
  }
}

// The points that the hits of two successive matched words earn together.
internal fn Criterion.pair_points(self, first: Hit, second: Hit) -> Int {
  :closeness(reach) = self else return 0
  gap = Int(second.position) - Int(first.position)

  // One word of the text isn't close to itself, or "bora" would be as good as "bora bora".
  if first.field != second.field or gap == 0 { return 0 }
  penalty = if gap > 0 { gap - 1 } else { -gap }
  max(Int(reach) - penalty, 0)
}

// The points that a choice earns.
internal fn Criterion.points(self, hits: [Hit]) -> Int {
  proved require hits.size <= longest_list
  claim result == @spec_points(hits)

  var total = 0
  for at, hit in hits {
    invariant total == @spec_points(hits[..at])

    proof points_add_up(self, hits, at)  // Each formula is a sum over hits or over pairs.
    total += @hit_points(hit, is_first_word: at == 0)
    if at > 0 { total += @pair_points(hits[at - 1], hit) }
  }

  total
}

// The score of a candidate whose chosen hits earn these points. It's none for a missing attribute,
// and for the match position of a candidate with no hits.
internal fn Criterion.score(self, candidate: Candidate, points: Int) -> Value? {
  require points > Int.min_value()
  claim never panics
  claim result == @spec_score(candidate, points)

  match self {
    :words => :number(candidate.hits.count(hits => not hits.is_empty()))
    :typos => :number(-points)
    :closeness(_) | :field_importance(_) => :number(points)
    :highest(name) | :lowest(name) => try candidate.attributes.get(name)
    :match_position if candidate.hits.all(hits => hits.is_empty()) => none
    :match_position => :number(-points)
  }
}

// Whether score a is better than score b. In either direction, numbers come before texts and a
// missing score comes last, so that a product with no price is never taken for the cheapest.
internal fn Criterion.prefers(self, a: Value?, b: Value?) -> Bool {
  claim result == @spec_prefers(a, b)

  first = a else return false
  second = b else return true
  is_ascending = self is :typos | :lowest(_) | :match_position
  match (first, second) {
    (:number(x), :number(y)) => if is_ascending { x < y } else { x > y }
    (:text(x), :text(y)) => if is_ascending { x < y } else { x > y }
    (:number(_), :text(_)) => true
    (:text(_), :number(_)) => false
  }
}
