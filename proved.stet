// The promises in README.md that span several calls, or that say what harm can't happen. This file
// is only here for its proofs, and the package's users can't import it.

part proved_capped, proofs/proved, proofs/proved_capped

import ./cascade {
  Candidate, CappedResult, Criterion, Decision, Difference, Hit, Ranked, Visibility, explain,
  explain_capped, is_capped_result_at, is_hidden_by, is_result_at, is_visibility_of, rank,
  rank_capped,
}
import ./criteria { found_words, is_choice_of }
import ./decisions { explains }
import ./highlights
import ./judging { is_judgement, is_result_for }
import ./rules { Search, are_same_candidates, beats, best_score, place, ties, wins_on }

// Any page is the same part of the full ranking, even if the candidates come in another order.
pub fn page_is_part_of_the_whole(
  criteria: [Criterion],
  candidates: [Candidate],
  shuffled: [Candidate],
  offset: Size,
  limit: Size,
) -> ProofOnly<Bool> {
  proved require is_permutation(shuffled, candidates)
  claim if succeeds { result }

  whole = rank(criteria, candidates, offset: 0, limit: candidates.size).results
  page = rank(criteria, shuffled, offset, limit).results
  prove are_same_candidates(candidates, candidates)
  prove every i, ranked in page { ranked == whole[offset + i] } by {
    one_place_has_one_result(
      criteria,
      candidates,
      candidates,
      shuffled,
      offset + i,
      whole[offset + i],
      ranked,
    )
  }

  proof_only(page == whole[min(offset, whole.size)..min(offset + limit, whole.size)])
}

// Two calls give the same results, down to the hits that they highlight, and the same decisions, or
// else refuse the same id. `rearranged` has each candidate's hits and attributes in another order,
// and `shuffled` then has the candidates in another order too.
pub fn input_order_changes_nothing(
  criteria: [Criterion],
  candidates: [Candidate],
  rearranged: [Candidate],
  shuffled: [Candidate],
  offset: Size,
  limit: Size,
) -> Bool {
  proved require are_same_candidates(candidates, rearranged), is_permutation(shuffled, rearranged)
  claim result

  a = rank(criteria, candidates, offset, limit) catch refused {
    _ = rank(criteria, shuffled, offset, limit) catch again { return again == refused }
    return false
  }

  b = rank(criteria, shuffled, offset, limit) catch _ { return false }
  prove every i in 0..a.results.size { a.results[i] == b.results[i] } by {
    one_place_has_one_result(
      criteria,
      candidates,
      rearranged,
      shuffled,
      offset + i,
      a.results[i],
      b.results[i],
    )
  }

  prove every i in 0..a.decisions.size { a.decisions[i] == b.decisions[i] }

  a.results == b.results and a.decisions == b.decisions
}

// A shopper who reads the whole ranking sees every candidate, and sees nothing else.
pub fn nobody_is_lost(criteria: [Criterion], candidates: [Candidate], which: Size) -> Bool {
  proved require which < candidates.size
  claim if succeeds { result }

  whole = rank(criteria, candidates, offset: 0, limit: candidates.size).results
  spec at = place(criteria, candidates, candidates[which])
  prove every other in candidates {
    if place(criteria, candidates, other) == at { other.id == candidates[which].id }
  } by {
    rules.places_follow_the_order(criteria, candidates, other, candidates[which])
  }

  prove whole[at].id == candidates[which].id

  whole.size == candidates.size and whole.any(ranked => ranked.id == candidates[which].id)
}

// Once a criterion has decided a pair, no criteria that are added after it change that decision.
pub fn later_criteria_overturn_nothing(
  criteria: [Criterion],
  more: [Criterion],
  a: Candidate,
  b: Candidate,
) -> Bool {
  claim if succeeds { result }

  longer = criteria + more
  before = explain(criteria, a, b)
  after = explain(longer, a, b)
  prove every index in 0..criteria.size {
    best_score(longer, index, a) == best_score(criteria, index, a)
      and best_score(longer, index, b) == best_score(criteria, index, b)
  } by {
    // On the earlier criteria, a's scores are what they were.
    rules.later_criteria_change_no_survivors(criteria, longer, index, a)
    rules.later_criteria_change_no_survivors(criteria, longer, index, b)  // And so are b's.
  }

  before.reason is :lower_id or after == before
}

// No result is sold short. If another choice of its hits does as well on the earlier criteria, it
// does no better on the next.
pub proof fn no_other_choice_is_better(
  ranked: Ranked,
  criteria: [Criterion],
  candidate: Candidate,
  other: [Hit],
  index: Size,
) {
  require is_judgement(ranked, criteria, candidate), is_choice_of(candidate.hits, other)
  require index < criteria.size
  require every earlier in criteria[..index] {
    earlier.spec_points(other) == earlier.spec_points(ranked.hits)
  }

  claim criteria[index].spec_points(other) <= criteria[index].spec_points(ranked.hits)

  rules.survivor_earns_each_score(criteria, index, candidate, other)
}

// Two decisions don't read alike if they differ only in the winner's text, the loser's text or the
// attribute's name.
pub fn different_texts_make_different_sentences(
  winner: Int,
  loser: Int,
  difference: Difference,
  a: Text,
  b: Text,
) -> Bool {
  proved require a != b
  claim result

  sentence(winner, loser, Difference { ..difference, winner_score: :text(a) })
      != sentence(winner, loser, Difference { ..difference, winner_score: :text(b) })
    and sentence(winner, loser, Difference { ..difference, loser_score: :text(a) })
      != sentence(winner, loser, Difference { ..difference, loser_score: :text(b) })
    and sentence(winner, loser, Difference { ..difference, criterion: :highest(a) })
      != sentence(winner, loser, Difference { ..difference, criterion: :highest(b) })
    and sentence(winner, loser, Difference { ..difference, criterion: :lowest(a) })
      != sentence(winner, loser, Difference { ..difference, criterion: :lowest(b) })
}

fn sentence(winner: Int, loser: Int, difference: Difference) -> Text {
  "{Decision { winner, loser, reason: :better_score(difference) }}"
}

// A product that lacks an attribute never wins on it, and always loses to one that has it.
pub fn missing_attribute_loses(
  name: Text,
  is_highest: Bool,
  has: Candidate,
  lacks: Candidate,
) -> Bool {
  proved require has.attributes.has(name), not lacks.attributes.has(name)
  claim if succeeds { result }

  criterion: Criterion = if is_highest { :highest(name) } else { :lowest(name) }
  explain([criterion], lacks, has).winner == has.id
}

// The lowest price puts the cheaper product first, and the highest price the dearer one.
pub fn attributes_go_the_way_they_say(
  name: Text,
  cheap: Candidate,
  dear: Candidate,
  low: Int,
  high: Int,
) -> Bool {
  proved require cheap.attributes.get(name) == :number(low), low < high
  proved require dear.attributes.get(name) == :number(high)
  claim if succeeds { result }

  // In either direction, a product's score is its price.
  prove best_score([:lowest(name)], 0, cheap) == :number(low),
    best_score([:lowest(name)], 0, dear) == :number(high),
    best_score([:highest(name)], 0, cheap) == :number(low),
    best_score([:highest(name)], 0, dear) == :number(high)

  explain([:lowest(name)], cheap, dear).winner == cheap.id
    and explain([:highest(name)], cheap, dear).winner == dear.id
}

// A product that has every word of the query beats one that lacks any, whether that word's list is
// empty or missing.
pub fn a_full_match_beats_a_partial_one(full: Candidate, partial: Candidate) -> Bool {
  proved require partial.hits.size <= full.hits.size, full.hits.all(word => word.size > 0)
  proved require partial.hits.size < full.hits.size or partial.hits.any(word => word.size == 0)
  claim if succeeds { result }

  explain([:words], partial, full).winner == full.id
}

// For a query of one word, the right spelling beats a typo, wherever the two are.
pub fn the_right_spelling_beats_a_typo(right: Hit, wrong: Hit) -> Bool {
  proved require right.typos == 0, wrong.typos > 0
  claim succeeds and result

  wins(:typos, [right], [wrong])
}

// Two words that are side by side and in order beat the same two in any other arrangement.
pub fn a_phrase_beats_scattered_words(reach: u8, a: Hit, b: Hit, c: Hit, d: Hit) -> Bool {
  proved require reach > 0, a.field == b.field and b.position == a.position + 1
  proved require not (c.field == d.field and d.position == c.position + 1)
  claim succeeds and result

  wins(:closeness(reach), [a, b], [c, d])
}

// A hit in the field that's listed first beats a hit in any other, whether or not that's listed.
pub fn the_first_field_beats_the_rest(fields: List<u32>, first: Hit, other: Hit) -> Bool {
  proved require fields.first() == first.field, other.field != first.field
  claim succeeds and result

  wins(:field_importance(fields), [first], [other])
}

// For a query of one word, the earlier hit wins, whatever the fields and the typos.
pub fn the_earlier_hit_wins(early: Hit, late: Hit) -> Bool {
  proved require early.position < late.position
  claim succeeds and result

  wins(:match_position, [early], [late])
}

// A product with no hits never wins on match position, wherever that is among the criteria.
pub fn no_hits_never_win_on_position(
  criteria: [Criterion],
  lacks: Candidate,
  other: Candidate,
) -> Bool {
  proved require lacks.hits.all(word => word.size == 0)
  claim if succeeds { result }

  decision = explain(criteria, lacks, other)
  :better_score(difference) = decision.reason else return true
  difference.criterion is not :match_position or decision.winner == other.id
}

// On match position, a product with any hit at all beats one with none.
pub fn any_position_beats_no_hits(has: Candidate, lacks: Candidate) -> Bool {
  proved require has.hits.any(word => word.size > 0), lacks.hits.all(word => word.size == 0)
  claim if succeeds { result }

  explain([:match_position], lacks, has).winner == has.id
}

// If match position comes first, the score is the earliest place of the first word that was found.
pub proof fn the_first_found_words_earliest_place_counts(
  criteria: [Criterion],
  candidate: Candidate,
  word: Size,
  earliest: Hit,
) {
  require criteria.first() is some(:match_position)
  require word < candidate.hits.size, every earlier in candidate.hits[..word] { earlier.size == 0 }
  require candidate.hits[word].has(earliest)
  require every hit in candidate.hits[word] { earliest.position <= hit.position }
  claim best_score(criteria, 0, candidate) == :number(earliest.position)

  // One choice starts with that hit, and no other earns more.
  choice = [earliest] + found_words(candidate.hits)[1..].map(hits => hits[0])
  rules.survivor_earns_each_score(criteria, 0, candidate, choice)
  prove every other in rules.survivors(criteria, 0, candidate) {
    criteria[0].spec_points(other) <= -Int(earliest.position)
  } by {
    rules.survivor_earns_each_score(criteria, 0, candidate, other)
  }
}

// Whether a candidate with just these hits beats one with just the others, and a lower id.
fn wins(criterion: Criterion, hits: [Hit], others: [Hit]) -> Bool {
  proved require criterion is :typos | :closeness(_) | :field_importance(_) | :match_position
  proved require if criterion is :match_position { hits.size > 0 and others.size > 0 }
  claim succeeds and result == (criterion.spec_points(hits) > criterion.spec_points(others))

  rival = Candidate { id: 1, hits: others.map(hit => [hit]) }
  candidate = Candidate { id: 2, hits: hits.map(hit => [hit]) }
  proof the_only_choice_is_the_best(criterion, rival, others)
  proof the_only_choice_is_the_best(criterion, candidate, hits)
  explain([criterion], candidate, rival).winner == 2
}
