// Short ways to write an example's candidates, and to read what comes back.

import cascade { Candidate, CappedPage, Criterion, Decision, Hit, Page, Ranked, Value, rank }

pub fn at(position: u32, field: u32 = 0, typos: u8 = 0) -> Hit { Hit { field, position, typos } }

// It has only the attributes that are given. `other` is one more, with any name and any value.
pub fn product(
  id: Int,
  hits: [List<Hit>] = [],
  price: Int? = none,
  model: Str? = none,
  other: (Str, Value)? = none,
) -> Candidate {
  var attributes = Map<Text, Value>()
  if price is some(cents) { attributes["price"] = :number(cents) }
  if model is some(name) { attributes["model"] = :text(Text(name)) }
  if other is some((name, value)) { attributes[Text(name)] = value }
  Candidate { id, hits, attributes }
}

// A product for each of these values of an attribute. The ids count up from `first_id`.
pub fn one_for_each(attribute: Str, values: [Value?], first_id: Int = 0) -> List<Candidate> {
  List.filled_by(values.size, i => match values[i] {
    some(value) => product(first_id + i, other: (attribute, value))
    none => product(first_id + i)
  })
}

pub fn rank_all(criteria: [Criterion], candidates: [Candidate]) -> Page {
  rank(criteria, candidates, offset: 0, limit: candidates.size)
}

// The result for a product with these hits and a price of 900.
pub fn only_result(criteria: [Criterion], hits: [List<Hit>]) -> Ranked {
  rank_all(criteria, [product(1, hits, price: 900)]).results[0]
}

pub fn ids(results: [Ranked]) -> List<Int> { results.map(result => result.id) }

pub fn sentences(decisions: [Decision]) -> List<Text> { decisions.map(decision => "{decision}") }

// A capped page's results, without their hidden counts.
pub fn ranked(page: CappedPage) -> List<Ranked> { page.results.map(result => result.ranked) }

pub fn hidden(page: CappedPage) -> List<Int> { page.results.map(result => Int(result.hidden)) }

// The search is for "iphone case".
pub const accessories: List<Candidate> = [
  // screen wipe that fits in any iphone case
  product(1, [[at(6)], [at(7)]], price: 200, other: ("seller", :text("north"))),
  // iphone case
  product(2, [[at(0)], [at(1)]], price: 2000, other: ("seller", :text("south"))),
  // slim iphone case
  product(3, [[at(1)], [at(2)]], price: 900, other: ("seller", :text("north"))),
  // iphone case in red
  product(4, [[at(0)], [at(1)]], price: 1500, other: ("seller", :text("south"))),
]

pub const position_then_price: List<Criterion> = [
  :words,
  :typos,
  :closeness(8),
  :match_position,
  :lowest("price"),
]
