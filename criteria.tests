// Tests what each criterion scores, and which way it goes.

import ./cascade { explain, rank }
import ./tests/support/examples { at, ids, product, rank_all, sentences }

test "closeness loses a point for each word in between, and one more for the wrong order" {
  closeness = Criterion.closeness(8)
  expect [11, 12, 18, 19, 500].map(n => closeness.points([at(10), at(u32(n))])) == [8, 7, 1, 0, 0]
  expect [9, 8, 3, 2, 0].map(n => closeness.points([at(10), at(u32(n))])) == [7, 6, 1, 0, 0]
  expect closeness.points([at(0), at(1), at(3)]) == 15
}

test "each reach runs out where the table says, in both orders" {
  for reach in 0..=255 {
    closeness = Criterion.closeness(u8(reach))
    for between in 0..=257 {
      (early, late) = (at(10), at(u32(11 + between)))
      expect closeness.points([early, late]) == max(reach - between, 0)
      expect closeness.points([late, early]) == max(reach - between - 1, 0)
    }
  }
}

test "hits in different fields, at the same place or at opposite ends aren't close" {
  closeness = Criterion.closeness(8)
  expect closeness.points([at(0), at(1, field: 1)]) == 0
  expect closeness.points([at(4), at(4)]) == 0
  expect closeness.points([at(u32.max_value()), at(0)]) == 0
}

test "the last listed field earns one point, each earlier one earns one more, and others none" {
  importance = Criterion.field_importance([7, 2, 5])
  expect [7, 2, 5, 0].map(field => importance.points([at(0, field: u32(field))])) == [3, 2, 1, 0]
}

test "a field that's listed twice earns the points of its first place" {
  importance = Criterion.field_importance([7, 2, 7])
  expect [7, 2].map(field => importance.points([at(0, field: u32(field))])) == [3, 2]
}

test "words counts the words that were found, and not their hits" {
  candidate = product(1, [[at(0), at(5), at(9)], [], [at(1)]])
  expect Criterion.words.score(candidate, 0) == :number(2)
}

test "one word of a text counts for two words of the query, if it's reported for both" {
  // The search is for "red bed".
  bed = product(1, [[], [at(0)]])
  red = product(2, [[at(0)], [at(0, typos: 1)]])
  page = rank_all([:words, :typos, :closeness(8)], [bed, red])
  expect sentences(page.decisions) == ["2 beats 1 on words matched: 2 against 1"]
  expect page.results[0].scores == [:number(2), :number(1), :number(0)]
  expect page.results[0].hits == [at(0), at(0, typos: 1)]
}

test "typos add up past what one hit can hold, and fewer is better" {
  hit = at(0, typos: 200)
  points = Criterion.typos.points([hit, hit])
  expect Criterion.typos.score(product(1), points) == :number(400)
  expect Criterion.typos.prefers(:number(0), :number(1))
}

test "a long list of fields gives each of them its own points" {
  importance = Criterion.field_importance(List.filled_by(70_000, field => u32(field)))
  expect importance.points([at(0), at(0, field: 1), at(0, field: 69_999)]) == 140_000
}

test "an attribute is looked up by its name" {
  candidate = product(1, price: 950)
  expect Criterion.lowest("price").score(candidate, 0) == :number(950)
  expect Criterion.lowest("weight").score(candidate, 0) is none
}

test "numbers come before texts and missing attributes come last, in both directions" {
  least = Value.number(Int.min_value())
  most = Value.number(Int.max_value())
  expect_order(:lowest("a"), [least, :number(0), most, :text(""), :text("a"), :text("b"), none])
  expect_order(:highest("a"), [most, :number(0), least, :text("b"), :text("a"), :text(""), none])
}

test "prices that are given as texts go by their bytes" {
  expect_order(:lowest("price"), [:text("1400"), :text("900")])
}

fn expect_order(criterion: Criterion, scores: [Value?]) {
  for i, a in scores {
    for j, b in scores { expect criterion.prefers(a, b) == (i < j) }
  }
}

test "a candidate with fewer lists of hits is ranked as if the other words weren't found" {
  short = product(1, [[at(0)]])
  padded = product(2, [[at(0)], [], []])
  long = product(3, [[at(0)], [], [at(90)]])
  page = rank([:words, :closeness(255)], [short, padded, long], offset: 0, limit: 5)
  expect ids(page.results) == [3, 1, 2]
  expect page.decisions[1].reason is :lower_id
}

test "for match position, only the first of the query's words that was found counts" {
  // The search is for "red wool socks".
  candidates = [
    product(1, [[at(4)], [at(0)], [at(1)]]),
    product(2, [[], [at(2)], [at(3)]]),
    product(3, [[], [], [at(3)]]),
  ]

  page = rank_all([:match_position], candidates)
  expect ids(page.results) == [2, 3, 1]
  expect page.results.map(result => result.scores) == [[:number(2)], [:number(3)], [:number(4)]]
}

test "for match position, a word's earliest place counts, and all fields are alike" {
  candidates = [
    product(1, [[at(7), at(2)]]),
    product(2, [[at(3)]]),
    product(3, [[at(2, field: 1)]]),
  ]
  page = rank_all([:match_position], candidates)
  expect ids(page.results) == [1, 3, 2]
  expect sentences(page.decisions) == [
    "1 beats 3 on lower id, after a tie on every criterion",
    "3 beats 2 on match position: 2 against 3",
  ]
}

test "a candidate with no hits has no match position, and comes after even the last one" {
  no_hits = List.filled(each(0, 1), List<Hit>())
  candidates = [
    product(1, no_hits, price: 500),
    product(2, no_hits, price: 300),
    product(3, [[at(4294967295)]], price: 900),
  ]
  criteria: List<Criterion> = [:match_position, :lowest("price")]
  page = rank_all(criteria, candidates)
  expect ids(page.results) == [3, 2, 1]
  expect sentences(page.decisions) == [
    "3 beats 2 on match position: 4294967295 against no value",
    "2 beats 1 on lowest price: 300 against 500",
  ]

  expect explain(criteria, candidates[1], candidates[2]) == page.decisions[0]
  expect explain(criteria, candidates[2], candidates[1]) == page.decisions[0]
}
