// Tests pages that cap each family, and the question of why a candidate isn't on them.

import cascade {
  Candidate, CappedPage, Criterion, DuplicateId, UnknownId, Value, Visibility, ZeroCap,
  explain_capped, rank_capped,
}
import random { Rng }
import ./support/examples {
  accessories, at, hidden, ids, one_for_each, position_then_price, product, rank_all, ranked,
  sentences,
}
import ./support/model
import ./support/samples

// By typos and then price, the full ranking is 2, 3, 1, 4, 5, 6, 7, 8, 9.
const shoes: List<Candidate> = [
  product(1, [[at(0)]], price: 900, model: "hiker"),
  product(2, [[at(0)]], price: 700, model: "hiker"),
  product(3, [[at(0)]], price: 800, model: "hiker"),
  product(4, [[at(0)]], price: 1000, model: "runner"),
  product(5, [[at(0, typos: 1)]], price: 300, model: "runner"),
  product(6, [[at(0, typos: 1)]], price: 400),
  product(7, [[at(0, typos: 1)]], price: 400),
  product(8, [[at(0, typos: 2)]], price: 100, model: "hiker"),
  product(9, [[at(0, typos: 3)]], price: 200, model: "slipper"),
]

const typos_then_price: List<Criterion> = [:typos, :lowest("price")]

fn shoe_page(cap: Size, offset: Size = 0, limit: Size = 20) -> CappedPage {
  rank_capped(typos_then_price, shoes, "model", cap, offset, limit)
}

test "a cap of 1 shows each family's best, and decides between the neighbors that are left" {
  page = shoe_page(cap: 1)
  expect ids(ranked(page)) == [2, 4, 6, 7, 9]
  expect hidden(page) == [3, 1, 0, 0, 0]
  expect page.total == 5
  expect sentences(page.decisions) == [
    "2 beats 4 on lowest price: 700 against 1000",
    "4 beats 6 on typos: 0 against 1",
    "6 beats 7 on lower id, after a tie on every criterion",
    "7 beats 9 on typos: 1 against 3",
  ]
}

test "the criteria choose which variant stands for a product" {
  page = rank_capped([:lowest("price"), :typos], shoes, "model", cap: 1, offset: 0, limit: 20)
  expect ids(ranked(page)) == [8, 9, 5, 6, 7]
}

test "match position chooses who stands for a family, and says why another is missing" {
  page = rank_capped(position_then_price, accessories, "seller", cap: 1, offset: 0, limit: 20)
  expect page.results.map(result => (result.ranked.id, Int(result.hidden))) == [(4, 1), (3, 1)]
  expect sentences(page.decisions) == ["4 beats 3 on match position: 0 against 1"]
  expect explain_capped(position_then_price, accessories, "seller", cap: 1, id: 1) is :hidden(why)
    and "{why}" == "3 beats 1 on match position: 1 against 6"
}

test "each shown member of a family gives the same hidden count" {
  page = shoe_page(cap: 2)
  expect ids(ranked(page)) == [2, 3, 4, 5, 6, 7, 9]
  expect hidden(page) == [2, 2, 0, 0, 0, 0, 0]
  expect page.total == 7
}

test "a family's members aren't pulled together, and one can be hidden by its id alone" {
  criteria: List<Criterion> = [:lowest("price")]
  candidates = [
    product(1, price: 100, model: "hiker"),
    product(2, price: 200, model: "runner"),
    product(3, price: 300, model: "hiker"),
    product(4, price: 300, model: "hiker"),
    product(5, price: 400, model: "runner"),
  ]

  page = rank_capped(criteria, candidates, "model", cap: 2, offset: 0, limit: 20)
  expect ids(ranked(page)) == [1, 2, 3, 5]
  expect hidden(page) == [1, 0, 1, 0]
  expect page.total == 4
  expect explain_capped(criteria, candidates, "model", cap: 2, id: 4) is :hidden(why)
    and "{why}" == "3 beats 4 on lower id, after a tie on every criterion"
}

test "a cap that no family goes over gives the full ranking" {
  page = shoe_page(cap: each(4, 1 << 56))
  expect ids(ranked(page)) == [2, 3, 1, 4, 5, 6, 7, 8, 9]
  expect hidden(page) == List.filled(9, 0)
  expect page.total == 9
}

test "the offset and the limit count shown results, and every page gives the length" {
  expect ids(ranked(shoe_page(cap: 1, offset: 0, limit: 2))) == [2, 4]
  expect ids(ranked(shoe_page(cap: 1, offset: 2, limit: 2))) == [6, 7]
  expect ids(ranked(shoe_page(cap: 1, offset: 3, limit: 2))) == [7, 9]
  expect ids(ranked(shoe_page(cap: 1, offset: 4, limit: 2))) == [9]
  expect shoe_page(cap: 1, offset: each(0..7), limit: each(0, 2)).total == 5
}

test "an empty page scores nobody" {
  empty = CappedPage { results: [], decisions: [], scored: [0, 0], total: 5 }
  expect shoe_page(cap: 1, offset: each(5, 6, 1 << 56), limit: each(2, 1 << 56)) == empty
  expect shoe_page(cap: 1, limit: 0) == empty
  expect rank_capped(typos_then_price, [], "model", 1, 0, 20) == CappedPage { ..empty, total: 0 }
}

test "neither the groups before a page nor a hidden one between its results are scored again" {
  // Only 5, 6, 7 and 9 are scored on price.
  expect shoe_page(cap: 1, offset: 3, limit: 2).scored == [9, 4]
}

test "a page refuses a repeated id, even of hidden candidates, and then a cap of 0" {
  limit = each(0, 20)
  expect shoe_page(cap: 0, limit: limit) fails ZeroCap {}

  repeated = shoes + [product(8, [[at(0, typos: 2)]], price: 100, model: "hiker")]
  expect rank_capped(typos_then_price, repeated, "model", each(0, 1), 0, limit) fails DuplicateId {
    id: 8,
  }
}

expect "{ZeroCap {}}" == "the cap has to be at least 1"

test "families go by exact values, and a misspelled attribute hides nobody" {
  values: List<Value?> = [
    :number(5),
    :text("5"),
    :text("A"),
    :text("a"),
    :text(""),
    :text(""),
    :number(5),
  ]
  name = each("model", "")
  candidates = one_for_each(name, values, first_id: 1)

  page = rank_capped([], candidates, name, cap: 1, offset: 0, limit: 20)
  expect ids(ranked(page)) == [1, 2, 3, 4, 5, 6]
  expect hidden(page) == [1, 0, 0, 0, 0, 0]
  expect ids(ranked(rank_capped([], candidates, "modle", 1, 0, 20))) == [1, 2, 3, 4, 5, 6, 7]
}

test "a blank model hides nobody, on any page or when a seller asks" {
  criteria: List<Criterion> = [:lowest("price")]
  candidates = [
    product(1, price: 300, model: ""),
    product(2, price: 100, model: ""),
    product(3, price: 200, model: ""),
    product(4, price: 400, model: "hiker"),
    product(5, price: 500, model: "hiker"),
    product(6, price: 600),
  ]

  whole = rank_capped(criteria, candidates, "model", cap: 1, offset: 0, limit: 20)
  expect ids(ranked(whole)) == [2, 3, 1, 4, 6]
  expect hidden(whole) == [0, 0, 0, 1, 0]

  page = rank_capped(criteria, candidates, "model", cap: 1, offset: 2, limit: 2)
  expect ids(ranked(page)) == [1, 4]
  expect page.total == 5

  expect explain_capped(criteria, candidates, "model", cap: 1, id: 1) is :shown
  expect explain_capped(criteria, candidates, "model", cap: 1, id: 5) is :hidden(why)
    and "{why}" == "4 beats 5 on lowest price: 400 against 500"
}

test "a space and the number 0 make families, and the empty text is still a score" {
  models: List<Value?> = [
    :text(" "),
    :text(" "),
    :number(0),
    :number(0),
    :text(""),
    :text(""),
    none,
  ]
  candidates = one_for_each("model", models, first_id: 1)
  page = rank_capped([:lowest("model")], candidates, "model", cap: 1, offset: 0, limit: 20)
  expect ids(ranked(page)) == [3, 5, 6, 1, 7]
  expect hidden(page) == [1, 0, 0, 1, 0]
  expect sentences(page.decisions) == [
    `3 beats 5 on lowest model: 0 against ""`,
    "5 beats 6 on lower id, after a tie on every criterion",
    `6 beats 1 on lowest model: "" against " "`,
    `1 beats 7 on lowest model: " " against no value`,
  ]
}

test "a variant borrows no word from a sibling" {
  (red, socks) = (at(0), at(1))
  candidates = [
    product(1, [[red], []], price: 100, model: "hiker"),
    product(2, [[], [socks]], price: 200, model: "hiker"),
    product(3, [[red], [socks]], price: 900, model: "runner"),
  ]

  page = rank_capped([:words, :lowest("price")], candidates, "model", cap: 1, offset: 0, limit: 20)
  expect ids(ranked(page)) == [3, 1]
  expect sentences(page.decisions) == ["3 beats 1 on words matched: 2 against 1"]
}

type Search { criteria: List<Criterion>, candidates: List<Candidate>, attribute: Text, cap: Size }

// Families go by "brand", which is often a criterion too, or by "model", which makes larger ones.
fn random_search(edit rng: Rng) -> Search {
  var candidates = samples.candidates(edit rng)
  model_count = 1 + rng.below(8)
  for edit candidate in candidates {
    candidate.attributes["model"] = match rng.below(10) {
      0 => continue
      1 => :text("")
      2 => :text(" ")
      else => :number(rng.below(model_count))
    }
  }

  attribute = if rng.below(3) == 0 { "brand" } else { "model" }
  Search { criteria: samples.criteria(edit rng), candidates, attribute, cap: 1 + rng.below(4) }
}

fn Search.page(self, offset: Size, limit: Size) -> CappedPage {
  rank_capped(@criteria, @candidates, @attribute, @cap, offset, limit)
}

fn expect_the_models_page(search: Search, offset: Size, limit: Size) {
  Search { criteria, candidates, attribute, cap } = search
  page = search.page(offset, limit)
  shown = model.shown_list(criteria, candidates, attribute, cap)
  expected = shown[min(offset, shown.size)..].first_items(limit)
  expect ids(ranked(page)) == expected.map(candidate => candidate.id)
  expect page.total == shown.size
  expect page.decisions == List.filled_by(max(expected.size - 1, 0), i => {
    model.decision(criteria, expected[i], expected[i + 1])
  })

  uncapped = rank_all(criteria, candidates).results
  for i, result in page.results {
    expect uncapped.has(result.ranked)
    expect result.hidden == candidates.count(other => {
      model.are_one_family(attribute, other, expected[i]) and not shown.has(other)
    })
  }

  expect page.scored == model.scored(criteria, candidates, ranked(page))
}

test "any page is that part of the model's shown list" (seed: u64) {
  var rng = random.new(seed)
  search = random_search(edit rng)
  total = search.page(offset: 0, limit: 0).total
  for _ in 0..3 {
    expect_the_models_page(search, rng.below(total + 2), rng.below(9))
  }
}

test "capped pages of any sizes join up, and shuffling the input changes none of them" (seed: u64) {
  var rng = random.new(seed)
  var search = random_search(edit rng)
  whole = search.page(offset: 0, limit: search.candidates.size)

  var joined = List<cascade.CappedResult>()
  while joined.size < whole.total {
    limit = 1 + rng.below(6)
    page = search.page(joined.size, limit)
    samples.shuffle(edit rng, edit search.candidates)
    expect search.page(joined.size, limit) == page
    expect not page.results.is_empty()
    joined.extend(page.results)
  }

  expect joined == whole.results
}

fn ask(cap: Size, id: Int) -> Visibility {
  explain_capped(typos_then_price, shoes, "model", cap, id)
}

test "a hidden candidate is told why its family's last shown member beats it" {
  expect ask(cap: 1, id: 8) is :hidden(why) and "{why}" == "2 beats 8 on typos: 0 against 2"
  expect ask(cap: 1, id: 6) is :shown
  expect ask(cap: 2, id: 1) is :hidden(decision)
    and "{decision}" == "3 beats 1 on lowest price: 800 against 900"
  expect ask(cap: 2, id: each(2, 3, 5)) is :shown
}

test "the question refuses a repeated id, then a cap of 0, and then an unknown id" {
  expect ask(cap: 1, id: 10) fails UnknownId { id: 10 }
  expect ask(cap: 0, id: 10) fails ZeroCap {}
  expect explain_capped([], [], "model", cap: 1, id: 0) fails UnknownId { id: 0 }

  repeated = shoes + [product(8, [[at(0, typos: 2)]], price: 100, model: "hiker")]
  (cap, id) = (each(0, 1), each(6, 10))
  expect explain_capped(typos_then_price, repeated, "model", cap, id) fails DuplicateId { id: 8 }
}

expect "{UnknownId { id: 10 }}" == "no candidate has the id 10"

test "the answer about each id agrees with the model's shown list, in any order" (seed: u64) {
  var rng = random.new(seed)
  var search = random_search(edit rng)
  Search { criteria, candidates, attribute, cap } = copy search
  shown = model.shown_list(criteria, candidates, attribute, cap)
  for asked in candidates {
    samples.shuffle(edit rng, edit search.candidates)
    answer = explain_capped(criteria, search.candidates, attribute, cap, asked.id)
    last_shown = shown.last_where(other => model.are_one_family(attribute, other, asked))
      else panic("every family has a shown member")
    if shown.has(asked) {
      expect answer is :shown
    } else {
      expect answer == :hidden(model.decision(criteria, last_shown, asked))
    }
  }
}

test "any input at all gets a page and an answer, or a refusal that it deserves" (
  criteria: List<Criterion>,
  candidates: List<Candidate>,
  attribute: Text,
  cap: Size,
  offset: Size,
  limit: Size,
) {
  page = rank_capped(criteria, candidates, attribute, cap, offset, limit) catch refused {
    match refused {
      DuplicateId(repeated) => expect candidates.count(other => other.id == repeated.id) > 1
      ZeroCap(_) => expect cap == 0
    }

    return
  }

  expect page.results.size == (page.total - offset).clamp(0, limit)
  expect page.total == candidates.count(asked => {
    explain_capped(criteria, candidates, attribute, cap, asked.id) is :shown
  })
}
