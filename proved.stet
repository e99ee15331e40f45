// The promises in README.md that span several calls, or that say what harm can't happen. This file
// is only here for its proofs, and the package's users can't import it.

import ./cascade { Candidate, Criterion, Hit, Ranked, explain, rank }
import ./criteria { is_interpretation }
import ./decisions { is_judgement }
import ./rules { beats, best_score, place, ties, wins_on }

// Any page is the same part of the full ranking, even if the candidates come in another order.
pub fn page_is_part_of_the_whole(
  criteria: [Criterion],
  candidates: [Candidate],
  shuffled: [Candidate],
  offset: Size,
  limit: Size,
) -> ProofOnly<Bool> {
  proved require is_permutation(shuffled, candidates)
  claim if succeeds { result }

  whole = rank(criteria, candidates, offset: 0, limit: candidates.size).results
  page = rank(criteria, shuffled, offset, limit).results
  prove every i, ranked in page {
    ranked.id == whole[offset + i].id and ranked.scores == whole[offset + i].scores
  } by {
    one_place_has_one_result(criteria, candidates, shuffled, offset + i, whole[offset + i], ranked)
  }

  proof_only(
    page.size == (whole.size - offset).clamp(0, limit) and every i,
    ranked in page {
      ranked.id == whole[offset + i].id and ranked.scores == whole[offset + i].scores
    },
  )
}

proof fn one_place_has_one_result(
  criteria: [Criterion],
  candidates: [Candidate],
  shuffled: [Candidate],
  at: Int,
  a: Ranked,
  b: Ranked,
) {
  require is_permutation(shuffled, candidates), rules.have_unique_ids(candidates)
  require any x in candidates {
    is_judgement(a, criteria, x) and place(criteria, candidates, x) == at
  }

  require any y in shuffled {
    is_judgement(b, criteria, y) and place(criteria, shuffled, y) == at
  }

  claim a.id == b.id, a.scores == b.scores

  if candidates.first_where(
    x => is_judgement(a, criteria, x) and place(criteria, candidates, x) == at
  ) is some(x)
      and shuffled.first_where(
        y => is_judgement(b, criteria, y) and place(criteria, shuffled, y) == at
      ) is some(y) {
    rules.places_follow_the_order(criteria, candidates, x, y)
  }
}

// A shopper who reads the whole ranking sees every candidate, and sees nothing else.
pub fn nobody_is_lost(criteria: [Criterion], candidates: [Candidate], which: Size) -> Bool {
  proved require which < candidates.size
  claim if succeeds { result }

  whole = rank(criteria, candidates, offset: 0, limit: candidates.size).results
  spec at = place(criteria, candidates, candidates[which])
  prove every other in candidates {
    if place(criteria, candidates, other) == at { other.id == candidates[which].id }
  } by {
    rules.places_follow_the_order(criteria, candidates, other, candidates[which])
  }

  prove whole[at].id == candidates[which].id

  whole.size == candidates.size and whole.any(ranked => ranked.id == candidates[which].id)
}

// Once a criterion has decided a pair, no criteria that are added after it change that decision.
pub fn later_criteria_overturn_nothing(
  criteria: [Criterion],
  more: [Criterion],
  a: Candidate,
  b: Candidate,
) -> Bool {
  claim if succeeds { result }

  longer = criteria + more
  before = explain(criteria, a, b)
  after = explain(longer, a, b)
  prove every index in 0..criteria.size {
    best_score(longer, index, a) == best_score(criteria, index, a)
      and best_score(longer, index, b) == best_score(criteria, index, b)
  } by {
    // On the earlier criteria, a's scores are what they were.
    rules.later_criteria_change_no_survivors(criteria, longer, index, a)
    rules.later_criteria_change_no_survivors(criteria, longer, index, b)  // And so are b's.
  }

  before.reason is :lower_id or after == before
}

// No result is sold short. If another choice of its hits does as well on the earlier criteria, it
// does no better on the next.
pub proof fn no_other_choice_is_better(
  ranked: Ranked,
  criteria: [Criterion],
  candidate: Candidate,
  other: [Hit],
  index: Size,
) {
  require is_judgement(ranked, criteria, candidate), is_interpretation(candidate.hits, other)
  require index < criteria.size
  require every earlier in criteria[..index] {
    earlier.exact_points(other) == earlier.exact_points(ranked.hits)
  }

  claim criteria[index].exact_points(other) <= criteria[index].exact_points(ranked.hits)

  rules.survivor_earns_each_score(criteria, index, candidate, other)
}

// A product that lacks an attribute never wins on it, and always loses to one that has it.
pub fn missing_attribute_loses(
  name: Text,
  is_highest: Bool,
  has: Candidate,
  lacks: Candidate,
) -> Bool {
  proved require has.attributes.has(name), not lacks.attributes.has(name)
  claim if succeeds { result }

  criterion: Criterion = if is_highest { :highest(name) } else { :lowest(name) }
  explain([criterion], lacks, has).winner == has.id
}
