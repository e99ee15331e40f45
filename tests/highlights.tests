// Tests which hits are highlighted, where several choices earn a result's scores.

import cascade { Criterion, Hit, Ranked, explain, rank }
import random
import ./support/examples { at, only_result, product, rank_all, sentences }
import ./support/model
import ./support/samples

test "a shop that sorts by price highlights the right spelling, and gets no score for it" {
  // This is "socks" in "sacks and socks".
  expect only_result([:words, :lowest("price")], [[at(0, typos: 1), at(2)]])
    == Ranked { id: 1, hits: [at(2)], scores: [:number(1), :number(900)] }
}

test "a shop that sorts by price highlights the phrase" {
  // This is "wool socks" in "wool hat and wool socks".
  expect only_result([:words, :lowest("price")], [[at(0), at(3)], [at(4)]]).hits == [at(3), at(4)]
}

test "with no criteria, a repeated word is highlighted in both of its places" {
  // This is "bora bora" in "bora bora".
  expect only_result([], [[at(0), at(1)], [at(0), at(1)]])
    == Ranked { id: 1, hits: [at(0), at(1)], scores: [] }
}

test "the right spelling is highlighted before a closer misspelling, unless that earned a score" {
  // This is "wool socks" in "wool sacks and socks".
  hits: List<List<Hit>> = [[at(0)], [at(1, typos: 1), at(3)]]
  expect only_result([:words], hits).hits == [at(0), at(3)]
  expect only_result([:closeness(8)], hits)
    == Ranked { id: 1, hits: [at(0), at(1, typos: 1)], scores: [:number(8)] }
}

test "a misspelling is highlighted if its field earned the score" {
  expect only_result([:field_importance([0, 1])], [[at(0, typos: 1), at(0, field: 1)]])
    == Ranked { id: 1, hits: [at(0, typos: 1)], scores: [:number(2)] }
}

test "closeness chooses the hits to highlight at a reach of just 8" {
  expect only_result([], [[at(0), at(92)], [at(100)]]).hits == [at(92), at(100)]
  expect only_result([], [[at(0), at(91)], [at(100)]]).hits == [at(0), at(100)]
}

test "a reach of 0 and an empty list of fields tie everyone, and the phrase is still highlighted" {
  candidates = [product(1, [[at(0), at(3)], [at(4)]]), product(2, [[at(0)], [at(1)]])]
  page = rank_all([:closeness(0), :field_importance([])], candidates)
  expect page.results.map(result => result.scores)
    == [[:number(0), :number(0)], [:number(0), :number(0)]]
  expect sentences(page.decisions) == ["1 beats 2 on lower id, after a tie on every criterion"]
  expect page.results[0].hits == [at(3), at(4)]
}

test "the choice of hits to highlight doesn't separate two candidates, or count as scoring" {
  criteria: List<Criterion> = [:words, :lowest("price")]
  candidates = [product(1, [[at(0, typos: 1)]], price: 900), product(2, [[at(0)]], price: 900)]
  page = rank(criteria, candidates, offset: 0, limit: 2)
  expect sentences(page.decisions) == ["1 beats 2 on lower id, after a tie on every criterion"]
  expect page.scored == [2, 2]
  expect explain(criteria, candidates[1], candidates[0]) == page.decisions[0]
}

test "the hits that are highlighted are the model's, under any few criteria" (seed: u64) {
  var rng = random.new(seed)
  for _ in 0..10 {
    criteria = samples.criteria(edit rng).first_items(rng.below(3)).list()
    candidate = samples.candidate(edit rng, id: 0, most_words: 4, most_hits: 4)
    highlighted = rank(criteria, [candidate], offset: 0, limit: 1).results[0].hits
    expect model.choices_to_highlight(criteria, candidate).has(highlighted)
  }
}
