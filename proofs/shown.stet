// Lemmas about the rules for families and the shown list.

part of rules

internal proof fn filter_keeps_ids_unique(candidates: [Candidate], keep: fn(Candidate) -> Bool) {
  require have_unique_ids(candidates)
  claim have_unique_ids(candidates.filter(keep))
}

// A family is the same whichever of its members names it.
internal proof fn members_share_a_family(search: Search, member: Candidate) {
  spec family = family_of(search.candidates, search.attribute, member)

  claim every other in family {
    search.place_in_family(other) == place(search.criteria, family, other)
  } by {
    filter_same(
      search.candidates,
      each => are_one_family(search.attribute, each, other),
      each => are_one_family(search.attribute, each, member),
    )
  }
}

internal proof fn family_places_follow_the_order(search: Search, a: Candidate, b: Candidate) {
  require have_unique_ids(search.candidates), are_one_family(search.attribute, a, b)
  require search.candidates.any(each => identical(each, a))
  require search.candidates.any(each => identical(each, b))
  claim (search.place_in_family(a) < search.place_in_family(b)) == beats(search.criteria, a, b)
  claim (search.place_in_family(a) == search.place_in_family(b)) == (a.id == b.id)

  filter_keeps_ids_unique(search.candidates, other => are_one_family(search.attribute, other, b))
  members_share_a_family(search, b)
  places_follow_the_order(search.criteria, family_of(search.candidates, search.attribute, b), a, b)
}

internal proof fn place_is_in_range(
  criteria: [Criterion],
  candidates: [Candidate],
  candidate: Candidate,
) {
  require candidates.any(each => identical(each, candidate))
  claim 0 <= place(criteria, candidates, candidate) < candidates.size
}

internal spec fn Search.shows_at(self, index: Int) -> Bool {
  0 <= index < @candidates.size and @shows(@candidates[index])
}

proof fn first_places_are_taken(criteria: [Criterion], candidates: [Candidate], count: Int) {
  require have_unique_ids(candidates), count >= 0
  claim candidates.count(each => place(criteria, candidates, each) < count)
    == min(candidates.size, count)

  places = candidates.map(each => place(criteria, candidates, each))
  prove every j in 0..places.size {
    every i in 0..j { places[i] != places[j] }
  } by {
    places_follow_the_order(criteria, candidates, candidates[i], candidates[j])
  }

  prove every i in 0..places.size { 0 <= places[i] < places.size } by {
    place_is_in_range(criteria, candidates, candidates[i])
  }

  counting.distinct_indexes_fill_the_start(places, count)
}

internal proof fn a_family_fills_its_cap(search: Search, member: Candidate) {
  require have_unique_ids(search.candidates), search.cap >= 0

  spec family = family_of(search.candidates, search.attribute, member)

  claim family.count(other => search.shows(other)) == min(family.size, search.cap)
  claim search.hidden_count(member) == max(family.size - search.cap, 0)

  filter_keeps_ids_unique(
    search.candidates,
    other => are_one_family(search.attribute, other, member),
  )
  members_share_a_family(search, member)
  first_places_are_taken(search.criteria, family, search.cap)
}

// Where the candidate at this index is in `shown()`.
internal spec fn Search.shown_index(self, index: Int) -> Int {
  opaque

  claim 0 <= result <= max(index, 0)

  if 0 <= index <= @candidates.size {
    @candidates[..index].count(candidate => @shows(candidate))
  } else {
    0
  }
}

internal proof fn shown_indexes_find_the_shown(search: Search) {
  claim every index, candidate in search.candidates {
    if search.shows(candidate) {
      search.shown_index(index) < search.shown().size
        and identical(search.shown()[search.shown_index(index)], candidate)
    }
  } by {
    counting.filter_moves_an_item_up(search.candidates, each => search.shows(each), index)
  }
}

internal proof fn shown_places_follow_the_order(search: Search, a: Candidate, b: Candidate) {
  require have_unique_ids(search.candidates), search.shows(a), search.shows(b)
  require search.candidates.any(each => identical(each, a))
  require search.candidates.any(each => identical(each, b))

  spec a_place = place(search.criteria, search.shown(), a)
  spec b_place = place(search.criteria, search.shown(), b)

  claim (a_place < b_place) == beats(search.criteria, a, b), (a_place == b_place) == (a.id == b.id)

  filter_keeps_ids_unique(search.candidates, candidate => search.shows(candidate))
  places_follow_the_order(search.criteria, search.shown(), a, b)
}
