// Lemmas for the promises in proved_capped.stet.

part of proved

// Whether each candidate of b is one of a's, and fares just as that does.
spec fn are_same_search(a: Search, b: Search) -> Bool {
  identical(a.criteria, b.criteria)
    and a.attribute == b.attribute
    and a.cap == b.cap
    and a.shown().size == b.shown().size
    and every y in b.candidates {
      any x in a.candidates { is_twin(a, x, b, y) }
    }
}

spec fn is_twin(a: Search, x: Candidate, b: Search, y: Candidate) -> Bool {
  opaque
  rules.is_same_candidate(x, y) and rules.fare_alike(a, x, b, y)
}

proof fn reordering_makes_the_same_search(
  search: Search,
  rearranged: [Candidate],
  shuffled: [Candidate],
) {
  require are_same_candidates(search.candidates, rearranged), is_permutation(shuffled, rearranged)
  claim are_same_search(search, Search { ..search, candidates: shuffled })

  (between, last) =
    (Search { ..search, candidates: rearranged }, Search { ..search, candidates: shuffled })
  rules.same_candidates_fare_alike(search, between)
  rules.shuffled_candidates_fare_alike(between, last)
}

proof fn one_shown_place_has_one_result(
  a: Search,
  b: Search,
  at: Int,
  first: CappedResult,
  second: CappedResult,
) {
  require are_same_search(a, b), rules.have_unique_ids(a.candidates)
  require any x in a.candidates { is_capped_result_at(first, at, a, x) }
  require any y in b.candidates { is_capped_result_at(second, at, b, y) }
  claim first == second

  if a.candidates.first_where(each => is_capped_result_at(first, at, a, each)) is some(x)
      and b.candidates.first_where(each => is_capped_result_at(second, at, b, each)) is some(y)
      and a.candidates.first_where(each => is_twin(a, each, b, y)) is some(twin) {
    rules.shown_places_follow_the_order(a, x, twin)
    one_id_is_one_candidate(a.candidates, x, twin)
    twins_are_one_family(a, x, b, y)
    same_candidate_has_one_result(first.ranked, second.ranked, a.criteria, x, y)
  }
}

proof fn one_id_has_one_answer(
  a: Search,
  b: Search,
  id: Int,
  first: Visibility,
  second: Visibility,
) {
  require are_same_search(a, b), rules.have_unique_ids(a.candidates)
  require any x in a.candidates { x.id == id and is_visibility_of(first, a, x) }
  require any y in b.candidates { y.id == id and is_visibility_of(second, b, y) }
  claim first == second

  x = a.candidates.first_where(each => each.id == id and is_visibility_of(first, a, each))
    else return
  y = b.candidates.first_where(each => each.id == id and is_visibility_of(second, b, each))
    else return
  if first is :hidden(why)
      and second is :hidden(why_again)
      and a.candidates.first_where(each => is_hidden_by(each, why, a, x)) is some(winner)
      and b.candidates.first_where(each => is_hidden_by(each, why_again, b, y)) is some(again)
      and a.candidates.first_where(each => is_twin(a, each, b, again)) is some(twin) {
    twins_are_one_family(a, x, b, y)
    twins_are_one_family(a, twin, b, again)
    rules.family_places_follow_the_order(a, winner, twin)
    same_candidates_have_one_decision(a.criteria, why, winner, x, why_again, again, y)
  }
}

proof fn twins_are_one_family(a: Search, x: Candidate, b: Search, y: Candidate) {
  require is_twin(a, x, b, y)
  claim rules.are_one_family(a.attribute, x, y), rules.is_same_candidate(x, y)
  claim a.place_in_family(x) == b.place_in_family(y)
}

proof fn one_id_is_one_candidate(candidates: [Candidate], a: Candidate, b: Candidate) {
  require rules.have_unique_ids(candidates), a.id == b.id
  require candidates.any(each => identical(each, a)), candidates.any(each => identical(each, b))
  claim identical(a, b)
}

proof fn same_candidates_have_one_decision(
  criteria: [Criterion],
  first: Decision,
  winner: Candidate,
  loser: Candidate,
  second: Decision,
  same_winner: Candidate,
  same_loser: Candidate,
) {
  require explains(first, criteria, winner, loser),
    explains(second, criteria, same_winner, same_loser)
  require rules.is_same_candidate(winner, same_winner), rules.is_same_candidate(loser, same_loser)
  claim first == second

  rules.same_candidate_has_same_scores(criteria, winner, same_winner)
  rules.same_candidate_has_same_scores(criteria, loser, same_loser)
}

proof fn just_the_shown_are_listed(search: Search, whole: [CappedResult]) {
  require rules.have_unique_ids(search.candidates), whole.size == search.shown().size
  require every i, shown in whole {
    any candidate in search.candidates {
      shown.ranked.id == candidate.id and search.shows_in_place(candidate, i)
    }
  }

  claim every candidate in search.candidates {
    is_listed(candidate.id, whole) == search.shows(candidate)
  } by {
    if search.shows(candidate) {
      at = place(search.criteria, search.shown(), candidate)
      prove every other in search.candidates {
        if search.shows_in_place(other, at) { other.id == candidate.id }
      } by {
        rules.shown_places_follow_the_order(search, other, candidate)
      }

      prove whole[at].ranked.id == candidate.id
    }
  }
}
