// Tests who comes first and why, when there are several criteria or none.

import cascade { Criterion, explain, rank }
import random
import ./support/examples {
  accessories, at, ids, position_then_price, product, rank_all, sentences,
}
import ./support/model
import ./support/samples

test "the order of the criteria decides, however large a later difference is" {
  exact = product(1, [[at(0)]], price: Int.max_value())
  cheap = product(2, [[at(0, typos: 1)]], price: Int.min_value())
  expect explain([:typos, :lowest("price")], exact, cheap).winner == 1
  expect explain([:lowest("price"), :typos], exact, cheap).winner == 2
}

test "a criterion may come twice, and a difference says which of the two decided" {
  candidates = [
    product(1, [[at(0)], [at(5)]]),
    product(2, [[at(0)], [at(3)]]),
    product(3, [[at(1)], [at(0)]]),
  ]

  page = rank_all([:closeness(2), :closeness(8)], candidates)
  expect ids(page.results) == [3, 2, 1]
  expect page.results.map(result => result.scores)
    == [[:number(1), :number(7)], [:number(0), :number(6)], [:number(0), :number(4)]]
  expect sentences(page.decisions)
    == ["3 beats 2 on word closeness: 1 against 0", "2 beats 1 on word closeness: 6 against 4"]
  expect page.decisions[0].reason is :better_score(first) and first.index == 0
  expect page.decisions[1].reason is :better_score(second) and second.index == 1
}

test "with typos before words, a product that matches nothing beats a full match with a typo" {
  candidates = [
    product(1, [[at(0)], [at(1, typos: 1)]]),
    product(2, [[], []]),
    product(3, [[at(0)], []]),
  ]

  page = rank_all([:typos, :words], candidates)
  expect ids(page.results) == [3, 2, 1]
  expect sentences(page.decisions)
    == ["3 beats 2 on words matched: 1 against 0", "2 beats 1 on typos: 0 against 1"]
}

test "with no criteria, the order is by id" {
  page = rank([], [product(5), product(-2), product(3)], offset: 1, limit: 5)
  expect ids(page.results) == [3, 5]
}

test "an attribute that no candidate has ties them all, and leaves it to the next criterion" {
  candidates = [product(1, price: 20), product(2, price: 10)]
  page = rank([:highest("prise"), :lowest("price")], candidates, offset: 0, limit: 5)
  expect page.results.map(result => result.scores) == [[none, :number(10)], [none, :number(20)]]
}

test "a product that starts with the query beats a cheaper one that mentions it later" {
  page = rank_all(position_then_price, accessories)
  expect ids(page.results) == [4, 2, 3, 1]
  expect sentences(page.decisions) == [
    "4 beats 2 on lowest price: 1500 against 2000",
    "2 beats 3 on match position: 0 against 1",
    "3 beats 1 on match position: 1 against 6",
  ]

  price_first: List<Criterion> = [:words, :typos, :closeness(8), :lowest("price"), :match_position]
  expect ids(rank_all(price_first, accessories).results) == [1, 3, 4, 2]
}

// The order that README.md advises for shops whose names begin with what the product is.
const advised: List<Criterion> = [
  :words,
  :typos,
  :field_importance([0, 1]),
  :match_position,
  :closeness(8),
  :lowest("price"),
]

test "in the advised order, neither a late phrase nor a description beats a name's first word" {
  candidates = [
    // screen wipe that fits in any iphone case, whose description begins with "iphone case"
    product(1, [[at(6), at(0, field: 1)], [at(7), at(1, field: 1)]], price: 200),
    // iphone 15 case
    product(2, [[at(0)], [at(2)]], price: 2000),
    // iphone leather case, a slim and very light iphone case
    product(3, [[at(0), at(8)], [at(2), at(9)]], price: 2500),
    // iphone case
    product(4, [[at(0)], [at(1)]], price: 3000),
  ]

  page = rank_all(advised, candidates)
  expect ids(page.results) == [4, 2, 3, 1]
  expect sentences(page.decisions) == [
    "4 beats 2 on word closeness: 8 against 7",
    "2 beats 3 on lowest price: 2000 against 2500",
    "3 beats 1 on match position: 0 against 6",
  ]
}

test "in the advised order, an earlier first word beats the exact phrase" {
  slim = product(5, [[at(1)], [at(2)]])     // slim iphone case
  charger = product(6, [[at(0)], [at(4)]])  // iphone charger with travel case
  expect "{explain(advised, slim, charger)}" == "6 beats 5 on match position: 0 against 1"
}

test "adding criteria at the end changes no score, and reorders only the ties" (seed: u64) {
  var rng = random.new(seed)
  criteria = samples.criteria(edit rng)
  candidates = samples.candidates(edit rng)
  before = rank_all(criteria, candidates)
  after = rank_all(criteria + samples.criteria(edit rng), candidates)
  for place, result in after.results {
    expect result.scores[..criteria.size] == before.results[place].scores
    expect before.results.any(
      other => other.id == result.id and other.scores == result.scores[..criteria.size]
    )
  }
}

test "explain agrees with the model, whichever candidate is given first" (seed: u64) {
  var rng = random.new(seed)
  criteria = samples.criteria(edit rng)
  pair = List.filled_by(2, id => samples.candidate(edit rng, id, most_words: 4, most_hits: 3))
  order = model.full_ranking(criteria, pair)
  expect explain(criteria, pair[0], pair[1]) == model.decision(criteria, order[0], order[1])
  expect explain(criteria, pair[1], pair[0]) == model.decision(criteria, order[0], order[1])
}
