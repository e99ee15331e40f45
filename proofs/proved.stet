// Lemmas for the promises in proved.stet.

part of proved

proof fn the_only_choice_is_the_best(criterion: Criterion, candidate: Candidate, hits: [Hit]) {
  require candidate.hits.size == hits.size, every i, hit in hits { candidate.hits[i] == [hit] }
  claim rules.best_points([criterion], 0, candidate) == criterion.spec_points(hits)

  rules.all_survive_at_first([criterion], candidate)
  prove every choice in rules.survivors([criterion], 0, candidate) { choice == hits } by {
    rules.survivor_earns_each_score([criterion], 0, candidate, choice)
  }
}

proof fn same_candidate_has_one_result(
  a: Ranked,
  b: Ranked,
  criteria: [Criterion],
  x: Candidate,
  y: Candidate,
) {
  require is_result_for(a, criteria, x),
    is_result_for(b, criteria, y),
    rules.is_same_candidate(x, y)
  claim a == b

  rules.same_candidate_has_same_scores(criteria, x, y)
  highlights.same_hits_have_one_pick(a.hits, b.hits, criteria, x, y)
}

proof fn one_place_has_one_result(
  criteria: [Criterion],
  candidates: [Candidate],
  rearranged: [Candidate],
  shuffled: [Candidate],
  at: Int,
  a: Ranked,
  b: Ranked,
) {
  require are_same_candidates(candidates, rearranged), is_permutation(shuffled, rearranged)
  require rules.have_unique_ids(candidates)
  require any x in candidates { is_result_at(a, at, criteria, candidates, x) }
  require any y in shuffled { is_result_at(b, at, criteria, shuffled, y) }
  claim a == b

  if candidates.find_where(x => is_result_at(a, at, criteria, candidates, x)) is some(i)
      and rearranged.find_where(y => is_result_at(b, at, criteria, rearranged, y)) is some(j) {
    rules.same_candidates_have_same_places(criteria, candidates, rearranged, j)
    rules.places_follow_the_order(criteria, candidates, candidates[i], candidates[j])
    same_candidate_has_one_result(a, b, criteria, candidates[i], rearranged[i])
  }
}
