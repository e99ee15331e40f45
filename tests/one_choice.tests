// Tests that all of a candidate's scores come from one choice of its hits.

import cascade { Candidate, Criterion, Hit, Ranked, explain, explain_capped, rank, rank_capped }
import ./support/examples { at, hidden, only_result, product, ranked }

test "a candidate can't take its typos from one hit and its closeness from another" {
  either = product(1, [[at(0)], [at(1, typos: 1), at(30)]])
  both = product(2, [[at(0)], [at(2)]])
  decision = explain([:typos, :closeness(8)], either, both)
  expect "{decision}" == "2 beats 1 on word closeness: 7 against 0"
}

test "a candidate can't take its typos from one hit and its position from another" {
  // This is "socks" in "sacks and socks".
  hits: List<List<Hit>> = [[at(0, typos: 1), at(2)]]
  expect only_result([:typos, :match_position], hits)
    == Ranked { id: 1, hits: [at(2)], scores: [:number(0), :number(2)] }
  expect only_result([:match_position, :typos], hits)
    == Ranked { id: 1, hits: [at(0, typos: 1)], scores: [:number(0), :number(1)] }
}

test "a candidate can't take its closeness from one hit and its position from another" {
  // This is "iphone case" in "iphone wipe for any iphone case".
  hits: List<List<Hit>> = [[at(0), at(4)], [at(5)]]
  expect only_result([:closeness(8), :match_position], hits)
    == Ranked { id: 1, hits: [at(4), at(5)], scores: [:number(8), :number(4)] }
  expect only_result([:match_position, :closeness(8)], hits)
    == Ranked { id: 1, hits: [at(0), at(5)], scores: [:number(0), :number(4)] }
}

test "a later criterion chooses among the fields that tie, and a repeat gives the same score" {
  criteria: List<Criterion> = [:match_position, :field_importance([0, 2, 1]), :match_position]
  expect only_result(criteria, [[at(5), at(2, field: 1), at(2, field: 2)]])
    == Ranked { id: 1, hits: [at(2, field: 2)], scores: [:number(2), :number(2), :number(2)] }
}

// Each of three words comes 20 times in a row, and only the hit at one position has a typo.
fn stuffed(id: Int, typo_at: Int) -> Candidate {
  hits = List.filled_by(3, word => List.filled_by(20, n => {
    position = 20 * word + n
    at(u32(position), typos: if position == typo_at { 1 } else { 0 })
  }))

  product(id, hits, model: "hiker")
}

// Closeness needs the hits at 19 and 40, and any of those between them.
const stuffed_texts: List<Candidate> = [
  stuffed(1, typo_at: 19),
  stuffed(2, typo_at: 40),
  stuffed(3, typo_at: 20),
]

test "a text that's too stuffed to hold is still judged on the choices that closeness left" {
  criteria: List<Criterion> = [:closeness(255), :words, :typos, :match_position]
  page = rank(criteria, stuffed_texts, offset: 0, limit: 1)
  expect page.scored == [3, 3, 3, 1]
  expect page.results[0] == Ranked {
    id: 3,
    hits: [at(19), at(39), at(40)],
    scores: [:number(491), :number(3), :number(0), :number(19)],
  }
}

test "a cap judges stuffed texts on those choices too, for a page and for a seller's question" {
  criteria: List<Criterion> = [:closeness(255), :typos]
  page = rank_capped(criteria, stuffed_texts, "model", cap: 1, offset: 0, limit: 20)
  expect ranked(page)
    == [Ranked { id: 3, hits: [at(19), at(39), at(40)], scores: [:number(491), :number(0)] }]
  expect hidden(page) == [2]
  expect page.scored == [3, 3]
  expect explain_capped(criteria, stuffed_texts, "model", cap: 1, id: 2) is :hidden(why)
    and "{why}" == "3 beats 2 on typos: 0 against 1"
}
