// Tests the criterion that prefers a match near the start of its field, through each of the calls.

import cascade { Candidate, Criterion, Hit, Ranked, explain, explain_capped, rank, rank_capped }
import ./support/examples { at, ids, only_result, product, rank_all, sentences }

// The search is for "iphone case".
const accessories: List<Candidate> = [
  // screen wipe that fits in any iphone case
  product(1, [[at(6)], [at(7)]], price: 200, other: ("seller", :text("north"))),
  // iphone case
  product(2, [[at(0)], [at(1)]], price: 2000, other: ("seller", :text("south"))),
  // slim iphone case
  product(3, [[at(1)], [at(2)]], price: 900, other: ("seller", :text("north"))),
  // iphone case in red
  product(4, [[at(0)], [at(1)]], price: 1500, other: ("seller", :text("south"))),
]

const relevance: List<Criterion> = [:words, :typos, :closeness(8)]
const position_then_price: List<Criterion> = relevance + [:match_position, :lowest("price")]

test "a product that starts with the query beats a cheaper one that mentions it later" {
  page = rank_all(position_then_price, accessories)
  expect ids(page.results) == [4, 2, 3, 1]
  expect sentences(page.decisions) == [
    "4 beats 2 on lowest price: 1500 against 2000",
    "2 beats 3 on match position: 0 against 1",
    "3 beats 1 on match position: 1 against 6",
  ]

  expect ids(rank_all(relevance + [:lowest("price"), :match_position], accessories).results)
    == [1, 3, 4, 2]
}

test "only those that tie with the page on match position face the next criterion" {
  page = rank(position_then_price, accessories, offset: 0, limit: 1)
  expect ids(page.results) == [4]
  expect page.scored == [4, 4, 4, 4, 2]
}

test "match position chooses who stands for a family, and says why another is missing" {
  page = rank_capped(position_then_price, accessories, "seller", cap: 1, offset: 0, limit: 20)
  expect page.results.map(result => (result.ranked.id, Int(result.hidden))) == [(4, 1), (3, 1)]
  expect sentences(page.decisions) == ["4 beats 3 on match position: 0 against 1"]
  expect explain_capped(position_then_price, accessories, "seller", cap: 1, id: 1) is :hidden(why)
    and "{why}" == "3 beats 1 on match position: 1 against 6"
}

// The order that README.md advises for shops whose names begin with what the product is.
const advised: List<Criterion> = [
  :words,
  :typos,
  :field_importance([0, 1]),
  :match_position,
  :closeness(8),
  :lowest("price"),
]

test "in the advised order, neither a late phrase nor a description beats a name's first word" {
  candidates = [
    // screen wipe that fits in any iphone case, whose description begins with "iphone case"
    product(1, [[at(6), at(0, field: 1)], [at(7), at(1, field: 1)]], price: 200),
    // iphone 15 case
    product(2, [[at(0)], [at(2)]], price: 2000),
    // iphone leather case, a slim and very light iphone case
    product(3, [[at(0), at(8)], [at(2), at(9)]], price: 2500),
    // iphone case
    product(4, [[at(0)], [at(1)]], price: 3000),
  ]

  page = rank_all(advised, candidates)
  expect ids(page.results) == [4, 2, 3, 1]
  expect sentences(page.decisions) == [
    "4 beats 2 on word closeness: 8 against 7",
    "2 beats 3 on lowest price: 2000 against 2500",
    "3 beats 1 on match position: 0 against 6",
  ]
}

test "in the advised order, an earlier first word beats the exact phrase" {
  slim = product(5, [[at(1)], [at(2)]])     // slim iphone case
  charger = product(6, [[at(0)], [at(4)]])  // iphone charger with travel case
  expect "{explain(advised, slim, charger)}" == "6 beats 5 on match position: 0 against 1"
}

test "only the first of the query's words that was found counts" {
  // The search is for "red wool socks".
  candidates = [
    product(1, [[at(4)], [at(0)], [at(1)]]),
    product(2, [[], [at(2)], [at(3)]]),
    product(3, [[], [], [at(3)]]),
  ]

  page = rank_all([:match_position], candidates)
  expect ids(page.results) == [2, 3, 1]
  expect page.results.map(result => result.scores) == [[:number(2)], [:number(3)], [:number(4)]]
}

test "a word's earliest place counts, and all fields are alike" {
  candidates = [
    product(1, [[at(7), at(2)]]),
    product(2, [[at(3)]]),
    product(3, [[at(2, field: 1)]]),
  ]
  page = rank_all([:match_position], candidates)
  expect ids(page.results) == [1, 3, 2]
  expect sentences(page.decisions) == [
    "1 beats 3 on lower id, after a tie on every criterion",
    "3 beats 2 on match position: 2 against 3",
  ]
}

test "a candidate with no hits has no score, and comes after even the last position" {
  no_hits = List.filled(each(0, 1), List<Hit>())
  candidates = [
    product(1, no_hits, price: 500),
    product(2, no_hits, price: 300),
    product(3, [[at(4294967295)]], price: 900),
  ]
  criteria: List<Criterion> = [:match_position, :lowest("price")]
  page = rank_all(criteria, candidates)
  expect ids(page.results) == [3, 2, 1]
  expect sentences(page.decisions) == [
    "3 beats 2 on match position: 4294967295 against no value",
    "2 beats 1 on lowest price: 300 against 500",
  ]

  expect explain(criteria, candidates[1], candidates[2]) == page.decisions[0]
  expect explain(criteria, candidates[2], candidates[1]) == page.decisions[0]
}

test "a candidate can't take its typos from one hit and its position from another" {
  // This is "socks" in "sacks and socks".
  hits: List<List<Hit>> = [[at(0, typos: 1), at(2)]]
  expect only_result([:typos, :match_position], hits)
    == Ranked { id: 1, hits: [at(2)], scores: [:number(0), :number(2)] }
  expect only_result([:match_position, :typos], hits)
    == Ranked { id: 1, hits: [at(0, typos: 1)], scores: [:number(0), :number(1)] }
}

test "a candidate can't take its closeness from one hit and its position from another" {
  // This is "iphone case" in "iphone wipe for any iphone case".
  hits: List<List<Hit>> = [[at(0), at(4)], [at(5)]]
  expect only_result([:closeness(8), :match_position], hits)
    == Ranked { id: 1, hits: [at(4), at(5)], scores: [:number(8), :number(4)] }
  expect only_result([:match_position, :closeness(8)], hits)
    == Ranked { id: 1, hits: [at(0), at(5)], scores: [:number(0), :number(4)] }
}

test "a later criterion chooses among the fields that tie, and a repeat gives the same score" {
  criteria: List<Criterion> = [:match_position, :field_importance([0, 2, 1]), :match_position]
  expect only_result(criteria, [[at(5), at(2, field: 1), at(2, field: 2)]])
    == Ranked { id: 1, hits: [at(2, field: 2)], scores: [:number(2), :number(2), :number(2)] }
}
