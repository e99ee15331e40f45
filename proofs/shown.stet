// Lemmas about the rules for families and the shown list.

part of rules

internal proof fn filter_keeps_ids_unique(candidates: [Candidate], keep: fn(Candidate) -> Bool) {
  require have_unique_ids(candidates)
  claim have_unique_ids(candidates.filter(keep))
}

// A family is the same whichever of its members names it.
internal proof fn members_share_a_family(search: Search, member: Candidate) {
  spec family = family_of(search.candidates, search.attribute, member)

  claim every other in family {
    search.place_in_family(other) == place(search.criteria, family, other)
  } by {
    filter_same(
      search.candidates,
      each => are_one_family(search.attribute, each, other),
      each => are_one_family(search.attribute, each, member),
    )
  }
}

internal proof fn family_places_follow_the_order(search: Search, a: Candidate, b: Candidate) {
  require have_unique_ids(search.candidates), are_one_family(search.attribute, a, b)
  require search.candidates.any(each => identical(each, a))
  require search.candidates.any(each => identical(each, b))
  claim (search.place_in_family(a) < search.place_in_family(b)) == beats(search.criteria, a, b)
  claim (search.place_in_family(a) == search.place_in_family(b)) == (a.id == b.id)

  filter_keeps_ids_unique(search.candidates, other => are_one_family(search.attribute, other, b))
  members_share_a_family(search, b)
  places_follow_the_order(search.criteria, family_of(search.candidates, search.attribute, b), a, b)
}

internal proof fn place_is_in_range(
  criteria: [Criterion],
  candidates: [Candidate],
  candidate: Candidate,
) {
  require candidates.any(each => identical(each, candidate))
  claim 0 <= place(criteria, candidates, candidate) < candidates.size
}
