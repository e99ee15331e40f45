// Tests what a page holds, how pages join up, and who has to be scored for one.

import cascade { Candidate, Criterion, Page, Ranked, rank }
import random
import ./support/examples {
  accessories, at, ids, position_then_price, product, rank_all, sentences,
}
import ./support/model
import ./support/samples

test "a page has its results, their hits and scores, and a decision for each pair of neighbors" {
  candidates = [
    product(1, [[at(0)], []], price: 100),
    product(2, [[at(9, typos: 1), at(0)], [at(1)]], price: 300),
    product(3, [[at(0)], [at(1)]], price: 200),
    product(4, [[at(0, typos: 1)], [at(1)]], price: 100),
  ]

  page = rank([:words, :typos, :lowest("price")], candidates, offset: 0, limit: 10)
  expect ids(page.results) == [3, 2, 4, 1]
  expect page.results[1]
    == Ranked { id: 2, hits: [at(0), at(1)], scores: [:number(2), :number(0), :number(300)] }
  expect sentences(page.decisions) == [
    "3 beats 2 on lowest price: 200 against 300",
    "2 beats 4 on typos: 0 against 1",
    "4 beats 1 on words matched: 2 against 1",
  ]
}

test "a page with no room, no candidates or a start past the end is empty, and takes no scoring" {
  empty = Page { results: [], decisions: [], scored: [0] }
  expect rank([:words], [product(1, price: 0)], offset: 0, limit: 0) == empty
  expect rank([:words], [], offset: 0, limit: 5) == empty
  expect rank([:words], [product(1, price: 0)], offset: 1, limit: 5) == empty
  expect rank([:words], [product(1, price: 0)], offset: 1 << 56, limit: 1 << 56) == empty
}

test "later criteria only score the tied groups that reach the page" {
  // There are ten at each price.
  candidates = List.filled_by(1000, id => product(id, [[at(0, typos: u8(id % 2))]], price: id / 10))
  criteria: List<Criterion> = [:lowest("price"), :typos, :closeness(8)]
  expect rank(criteria, candidates, offset: 0, limit: 3).scored == [1000, 10, 5]
  expect rank(criteria, candidates, offset: 500, limit: 10).scored == [1000, 10, 10]
  expect rank(criteria, candidates, offset: 509, limit: 2).scored == [1000, 20, 10]
}

test "only those that tie with the page on match position face the next criterion" {
  page = rank(position_then_price, accessories, offset: 0, limit: 1)
  expect ids(page.results) == [4]
  expect page.scored == [4, 4, 4, 4, 2]
}

test "any page is that part of the model's full ranking" (seed: u64) {
  var rng = random.new(seed)
  criteria = samples.criteria(edit rng)
  candidates = samples.candidates(edit rng)
  offset = rng.below(candidates.size + 2)
  limit = rng.below(9)
  page = rank(criteria, candidates, offset, limit)

  expected = model.full_ranking(criteria, candidates)[min(offset, candidates.size)..]
    .first_items(limit)
    .list()
  expect ids(page.results) == expected.map(candidate => candidate.id)
  expect page.decisions.size == max(expected.size - 1, 0)
  for i, result in page.results {
    expect model.choices_to_highlight(criteria, expected[i]).has(result.hits)
    expect result.scores == model.scores(criteria, expected[i], result.hits)
    expect result.scores == model.best_scores(criteria, expected[i])
    if i > 0 {
      expect page.decisions[i - 1] == model.decision(criteria, expected[i - 1], expected[i])
    }
  }

  expect page.scored == model.scored(criteria, candidates, page.results)
}

test "any input at all gets a page of the right size, or a refusal for an id that it repeats" (
  criteria: List<Criterion>,
  candidates: List<Candidate>,
  offset: Size,
  limit: Size,
) {
  page = rank(criteria, candidates, offset, limit) catch refused {
    expect candidates.count(candidate => candidate.id == refused.id) > 1
    return
  }

  expect page.results.size == (candidates.size - offset).clamp(0, limit)
}

test "pages of any sizes join up, even if the input is shuffled between them" (seed: u64) {
  var rng = random.new(seed)
  criteria = samples.criteria(edit rng)
  var candidates = samples.candidates(edit rng)
  whole = rank_all(criteria, candidates)

  var joined = List<Ranked>()
  while joined.size < candidates.size {
    samples.shuffle(edit rng, edit candidates)
    page = rank(criteria, candidates, offset: joined.size, limit: 1 + rng.below(6))
    expect not page.results.is_empty()
    joined.extend(page.results)
  }

  expect joined == whole.results
}

test "shuffled and repeated hits, and shuffled candidates, give the very same page" (seed: u64) {
  var rng = random.new(seed)
  criteria = samples.criteria(edit rng)
  var candidates = samples.candidates(edit rng)
  (offset, limit) = (rng.below(candidates.size + 1), 1 + rng.below(9))
  before = rank(criteria, candidates, offset, limit)

  for edit candidate in candidates {
    for edit hits in candidate.hits {
      if rng.choice(hits) is some(hit) { hits.push(hit) }
    }
  }

  samples.shuffle(edit rng, edit candidates)
  expect rank(criteria, candidates, offset, limit) == before
}
