import random
import ./tests/support/examples { at, ids, product, rank_all, sentences }
import ./tests/support/model
import ./tests/support/samples

test "the order of the criteria decides, however large a later difference is" {
  exact = product(1, [[at(0)]], price: Int.max_value())
  cheap = product(2, [[at(0, typos: 1)]], price: Int.min_value())
  expect explain([:typos, :lowest("price")], exact, cheap).winner == 1
  expect explain([:lowest("price"), :typos], exact, cheap).winner == 2
}

test "a candidate can't take its typos from one hit and its closeness from another" {
  either = product(1, [[at(0)], [at(1, typos: 1), at(30)]])
  both = product(2, [[at(0)], [at(2)]])
  decision = explain([:typos, :closeness(8)], either, both)
  expect "{decision}" == "2 beats 1 on word closeness: 7 against 0"
}

test "a refusal says which id is repeated" {
  expect "{DuplicateId { id: -4 }}" == "two candidates have the id -4"
}

test "two candidates with one id can't be explained" {
  expect explain([:lowest("price")], product(4, price: 1), product(4, price: 2)) fails DuplicateId {
    id: 4,
  }
}

test "explain agrees with the model, whichever candidate is given first" (seed: u64) {
  var rng = random.new(seed)
  criteria = samples.criteria(edit rng)
  pair = List.filled_by(2, id => samples.candidate(edit rng, id, most_words: 4, most_hits: 3))
  order = model.full_ranking(criteria, pair)
  expect explain(criteria, pair[0], pair[1]) == model.decision(criteria, order[0], order[1])
  expect explain(criteria, pair[1], pair[0]) == model.decision(criteria, order[0], order[1])
}

test "a page has its results, their hits and scores, and a decision for each pair of neighbors" {
  candidates = [
    product(1, [[at(0)], []], price: 100),
    product(2, [[at(9, typos: 1), at(0)], [at(1)]], price: 300),
    product(3, [[at(0)], [at(1)]], price: 200),
    product(4, [[at(0, typos: 1)], [at(1)]], price: 100),
  ]

  page = rank([:words, :typos, :lowest("price")], candidates, offset: 0, limit: 10)
  expect ids(page.results) == [3, 2, 4, 1]
  expect page.results[1]
    == Ranked { id: 2, hits: [at(0), at(1)], scores: [:number(2), :number(0), :number(300)] }
  expect sentences(page.decisions) == [
    "3 beats 2 on lowest price: 200 against 300",
    "2 beats 4 on typos: 0 against 1",
    "4 beats 1 on words matched: 2 against 1",
  ]
}

test "with no criteria, the order is by id" {
  expect ids(
    rank(
      [],
      [product(5, price: 0), product(-2, price: 0), product(3, price: 0)],
      offset: 1,
      limit: 5,
    ).results
  ) == [3, 5]
}

test "an attribute that no candidate has ties them all, and leaves it to the next criterion" {
  page = rank(
    [:highest("prise"), :lowest("price")],
    [product(1, price: 20), product(2, price: 10)],
    0,
    5,
  )
  expect page.results.map(result => result.scores) == [[none, :number(10)], [none, :number(20)]]
}

test "a candidate with fewer lists of hits is ranked as if the other words weren't found" {
  short = product(1, [[at(0)]])
  padded = product(2, [[at(0)], [], []])
  long = product(3, [[at(0)], [], [at(90)]])
  page = rank([:words, :closeness(255)], [short, padded, long], offset: 0, limit: 5)
  expect ids(page.results) == [3, 1, 2]
  expect page.decisions[1].reason is :lower_id
}

test "a page with no room, no candidates or a start past the end is empty, and takes no scoring" {
  empty = Page { results: [], decisions: [], scored: [0] }
  expect rank([:words], [product(1, price: 0)], offset: 0, limit: 0) == empty
  expect rank([:words], [], offset: 0, limit: 5) == empty
  expect rank([:words], [product(1, price: 0)], offset: 1, limit: 5) == empty
  expect rank([:words], [product(1, price: 0)], offset: 1 << 56, limit: 1 << 56) == empty
}

test "a repeated id is refused on every page, even if it's far from that page" {
  candidates = [product(7, price: 90), product(1, price: 10), product(7, price: 80)]
  expect rank(
    [:lowest("price")],
    candidates,
    offset: each(0..5),
    limit: each(0, 1),
  ) fails DuplicateId { id: 7 }
}

test "the lowest repeated id is the one that's refused, in any order" {
  for order in [[1, 1, 2, 2], [2, 2, 1, 1], [2, 1, 2, 1], [1, 2, 2, 1]] {
    candidates = [product(0, price: 0)] + order.map(id => product(id, price: 0))
    expect rank([], candidates, offset: 0, limit: 5) fails DuplicateId { id: 1 }
  }
}

test "later criteria only score the tied groups that reach the page" {
  // There are ten at each price.
  candidates = List.filled_by(1000, id => product(id, [[at(0, typos: u8(id % 2))]], price: id / 10))
  criteria: List<Criterion> = [:lowest("price"), :typos, :closeness(8)]
  expect rank(criteria, candidates, offset: 0, limit: 3).scored == [1000, 10, 5]
  expect rank(criteria, candidates, offset: 500, limit: 10).scored == [1000, 10, 10]
  expect rank(criteria, candidates, offset: 509, limit: 2).scored == [1000, 20, 10]
}

// Each of three words comes 20 times in a row, and only the hit at one position has a typo.
fn stuffed(id: Int, typo_at: Int) -> Candidate {
  hits = List.filled_by(3, word => List.filled_by(20, n => {
    position = 20 * word + n
    at(u32(position), typos: if position == typo_at { 1 } else { 0 })
  }))

  product(id, hits)
}

test "a text that's too stuffed to hold is still judged on the choices that closeness left" {
  // Closeness needs the hits at 19 and 40, and any of those between them.
  candidates = [stuffed(1, typo_at: 19), stuffed(2, typo_at: 40), stuffed(3, typo_at: 20)]
  page = rank([:closeness(255), :words, :typos, :match_position], candidates, offset: 0, limit: 1)
  expect page.scored == [3, 3, 3, 1]
  expect page.results[0] == Ranked {
    id: 3,
    hits: [at(19), at(39), at(40)],
    scores: [:number(491), :number(3), :number(0), :number(19)],
  }
}

test "any page is that part of the model's full ranking" (seed: u64) {
  var rng = random.new(seed)
  criteria = samples.criteria(edit rng)
  candidates = samples.candidates(edit rng)
  offset = rng.below(candidates.size + 2)
  limit = rng.below(9)
  page = rank(criteria, candidates, offset, limit)

  expected = model.full_ranking(criteria, candidates)[min(offset, candidates.size)..]
    .first_items(limit)
    .list()
  expect ids(page.results) == expected.map(candidate => candidate.id)
  expect page.decisions.size == max(expected.size - 1, 0)
  for i, result in page.results {
    expect model.choices_to_show(criteria, expected[i]).has(result.hits)
    expect result.scores == model.scores(criteria, expected[i], result.hits)
    expect result.scores == model.best_scores(criteria, expected[i])
    if i > 0 {
      expect page.decisions[i - 1] == model.decision(criteria, expected[i - 1], expected[i])
    }
  }

  expect page.scored == model.scored(criteria, candidates, page.results)
}

test "any input at all gets a page of the right size, or a refusal for an id that it repeats" (
  criteria: List<Criterion>,
  candidates: List<Candidate>,
  offset: Size,
  limit: Size,
) {
  page = rank(criteria, candidates, offset, limit) catch refused {
    expect candidates.count(candidate => candidate.id == refused.id) > 1
    return
  }

  expect page.results.size == (candidates.size - offset).clamp(0, limit)
}

test "pages of any sizes join up, even if the input is shuffled between them" (seed: u64) {
  var rng = random.new(seed)
  criteria = samples.criteria(edit rng)
  var candidates = samples.candidates(edit rng)
  whole = rank_all(criteria, candidates)

  var joined = List<Ranked>()
  while joined.size < candidates.size {
    samples.shuffle(edit rng, edit candidates)
    page = rank(criteria, candidates, offset: joined.size, limit: 1 + rng.below(6))
    expect not page.results.is_empty()
    joined.extend(page.results)
  }

  expect joined == whole.results
}

test "shuffled and repeated hits, and shuffled candidates, give the very same page" (seed: u64) {
  var rng = random.new(seed)
  criteria = samples.criteria(edit rng)
  var candidates = samples.candidates(edit rng)
  (offset, limit) = (rng.below(candidates.size + 1), 1 + rng.below(9))
  before = rank(criteria, candidates, offset, limit)

  for edit candidate in candidates {
    for edit hits in candidate.hits {
      if rng.choice(hits) is some(hit) { hits.push(hit) }
    }
  }

  samples.shuffle(edit rng, edit candidates)
  expect rank(criteria, candidates, offset, limit) == before
}

test "adding criteria at the end changes no score, and reorders only the ties" (seed: u64) {
  var rng = random.new(seed)
  criteria = samples.criteria(edit rng)
  candidates = samples.candidates(edit rng)
  before = rank_all(criteria, candidates)
  after = rank_all(criteria + samples.criteria(edit rng), candidates)
  for place, result in after.results {
    expect result.scores[..criteria.size] == before.results[place].scores
    expect before.results.any(
      other => other.id == result.id and other.scores == result.scores[..criteria.size]
    )
  }
}
