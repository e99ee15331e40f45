// Lemmas for the promises in proved.stet.

part of proved

proof fn the_only_choice_is_the_best(criterion: Criterion, candidate: Candidate, hits: [Hit]) {
  require candidate.hits.size == hits.size, every i, hit in hits { candidate.hits[i] == [hit] }
  claim rules.best_points([criterion], 0, candidate) == criterion.exact_points(hits)

  rules.all_survive_at_first([criterion], candidate)
  prove criteria.found_words(candidate.hits) == candidate.hits
  prove is_interpretation(candidate.hits, hits)
  prove every choice in rules.survivors([criterion], 0, candidate) { choice == hits } by {
    rules.survivor_earns_each_score([criterion], 0, candidate, choice)
  }

  rules.survivor_earns_each_score([criterion], 0, candidate, hits)
}

proof fn same_ids_are_repeated(
  candidates: [Candidate],
  rearranged: [Candidate],
  shuffled: [Candidate],
) {
  require are_same_candidates(candidates, rearranged), is_permutation(shuffled, rearranged)
  claim rules.have_unique_ids(candidates) == rules.have_unique_ids(shuffled)
  claim every a: Int {
    every b: Int {
      if rules.is_lowest_repeated_id(candidates, a) and rules.is_lowest_repeated_id(shuffled, b) {
        a == b
      }
    }
  }

  prove rules.have_unique_ids(candidates) == rules.have_unique_ids(rearranged)
  prove every id: Int {
    rules.is_lowest_repeated_id(candidates, id) == rules.is_lowest_repeated_id(rearranged, id)
  }

  prove every id: Int {
    if rules.is_lowest_repeated_id(rearranged, id) {
      every j in 0..shuffled.size {
        every i in 0..j {
          if shuffled[i].id == shuffled[j].id { id <= shuffled[j].id }
        }
      }
    }
  }

  prove every id: Int {
    if rules.is_lowest_repeated_id(shuffled, id) {
      every j in 0..rearranged.size {
        every i in 0..j {
          if rearranged[i].id == rearranged[j].id { id <= rearranged[j].id }
        }
      }
    }
  }
}

proof fn one_place_shows_one_result(
  criteria: [Criterion],
  candidates: [Candidate],
  rearranged: [Candidate],
  shuffled: [Candidate],
  at: Int,
  a: Ranked,
  b: Ranked,
) {
  require are_same_candidates(candidates, rearranged), is_permutation(shuffled, rearranged)
  require rules.have_unique_ids(candidates)
  require any x in candidates { is_result_at(a, at, criteria, candidates, x) }
  require any y in shuffled { is_result_at(b, at, criteria, shuffled, y) }
  claim a == b

  prove any y in rearranged { is_result_at(b, at, criteria, rearranged, y) }

  if candidates.find_where(x => is_result_at(a, at, criteria, candidates, x)) is some(i)
      and rearranged.find_where(y => is_result_at(b, at, criteria, rearranged, y)) is some(j) {
    rules.same_candidates_have_same_places(criteria, candidates, rearranged, j)
    rules.places_follow_the_order(criteria, candidates, candidates[i], candidates[j])
    prove i == j
    rules.same_candidate_has_same_scores(criteria, candidates[i], rearranged[i])
    decisions.same_hits_have_one_pick(a.hits, b.hits, criteria, candidates[i], rearranged[i])
    prove a.scores == b.scores
  }
}

spec fn is_result_at(
  ranked: Ranked,
  at: Int,
  criteria: [Criterion],
  candidates: [Candidate],
  candidate: Candidate,
) -> Bool {
  is_judgement(ranked, criteria, candidate)
    and is_picked(ranked.hits, criteria, candidate)
    and place(criteria, candidates, candidate) == at
}

proof fn one_pair_has_one_reason(
  criteria: [Criterion],
  candidates: [Candidate],
  rearranged: [Candidate],
  shuffled: [Candidate],
  a: Decision,
  b: Decision,
) {
  require are_same_candidates(candidates, rearranged), is_permutation(shuffled, rearranged)
  require rules.have_unique_ids(candidates), a.winner == b.winner, a.loser == b.loser
  require any winner in candidates {
    any loser in candidates { explains(a, criteria, winner, loser) }
  }

  require any winner in shuffled {
    any loser in shuffled { explains(b, criteria, winner, loser) }
  }

  claim a == b

  prove any winner in rearranged {
    any loser in rearranged { explains(b, criteria, winner, loser) }
  }

  if candidates.find_where(x => x.id == a.winner) is some(i)
      and candidates.find_where(x => x.id == a.loser) is some(j) {
    prove explains(a, criteria, candidates[i], candidates[j])
    prove explains(b, criteria, rearranged[i], rearranged[j])
    rules.same_candidate_has_same_scores(criteria, candidates[i], rearranged[i])
    rules.same_candidate_has_same_scores(criteria, candidates[j], rearranged[j])
  }
}
