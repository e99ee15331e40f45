// Lemmas about the rules for families and the shown list.

part of rules

internal proof fn filter_keeps_ids_unique(candidates: [Candidate], keep: fn(Candidate) -> Bool) {
  require have_unique_ids(candidates)
  claim have_unique_ids(candidates.filter(keep))
}

// A family is the same whichever of its members names it.
internal proof fn members_share_a_family(search: Search, member: Candidate) {
  spec family = family_of(search.candidates, search.attribute, member)

  claim every other in family {
    search.place_in_family(other) == place(search.criteria, family, other)
  } by {
    filter_same(
      search.candidates,
      each => are_one_family(search.attribute, each, other),
      each => are_one_family(search.attribute, each, member),
    )
  }
}

internal proof fn family_places_follow_the_order(search: Search, a: Candidate, b: Candidate) {
  require have_unique_ids(search.candidates), are_one_family(search.attribute, a, b)
  require search.candidates.any(each => identical(each, a))
  require search.candidates.any(each => identical(each, b))
  claim (search.place_in_family(a) < search.place_in_family(b)) == beats(search.criteria, a, b)
  claim (search.place_in_family(a) == search.place_in_family(b)) == (a.id == b.id)

  members_share_a_family(search, b)
  places_follow_the_order(search.criteria, family_of(search.candidates, search.attribute, b), a, b)
}

internal proof fn place_is_in_range(
  criteria: [Criterion],
  candidates: [Candidate],
  candidate: Candidate,
) {
  require candidates.any(each => identical(each, candidate))
  claim 0 <= place(criteria, candidates, candidate) < candidates.size
}

internal spec fn Search.shows_at(self, index: Int) -> Bool {
  0 <= index < @candidates.size and @shows(@candidates[index])
}

proof fn first_places_are_taken(criteria: [Criterion], candidates: [Candidate], count: Int) {
  require have_unique_ids(candidates), count >= 0
  claim candidates.count(each => place(criteria, candidates, each) < count)
    == min(candidates.size, count)

  places = candidates.map(each => place(criteria, candidates, each))
  prove every j in 0..places.size {
    every i in 0..j { places[i] != places[j] }
  } by {
    places_follow_the_order(criteria, candidates, candidates[i], candidates[j])
  }

  counting.distinct_indexes_fill_the_start(places, count)
}

internal proof fn a_family_fills_its_cap(search: Search, member: Candidate) {
  require have_unique_ids(search.candidates), search.cap >= 0

  spec family = family_of(search.candidates, search.attribute, member)

  claim family.count(other => search.shows(other)) == min(family.size, search.cap)
  claim search.hidden_count(member) == max(family.size - search.cap, 0)

  members_share_a_family(search, member)
  first_places_are_taken(search.criteria, family, search.cap)
}

internal proof fn a_blank_stands_alone(search: Search, blank: Candidate) {
  require have_unique_ids(search.candidates), search.cap > 0
  require search.candidates.any(each => identical(each, blank)), is_blank(search.attribute, blank)
  claim search.shows(blank), search.hidden_count(blank) == 0

  prove every other in family_of(search.candidates, search.attribute, blank) {
    identical(other, blank)
  }

  prove not beats(search.criteria, blank, blank)
}

internal proof fn a_blank_moves_nobody(before: Search, after: Search) {
  require ask_the_same(before, after), have_unique_ids(after.candidates)
  require after.candidates.last() is some(added)
    and is_blank(after.attribute, added)
    and identical(after.candidates, before.candidates + [added])
  claim every other in before.candidates {
    before.place_in_family(other) == after.place_in_family(other)
  }
}

// Where the candidate at this index is in `shown()`.
internal spec fn Search.shown_index(self, index: Int) -> Int {
  opaque

  claim 0 <= result <= max(index, 0)

  if 0 <= index <= @candidates.size {
    @candidates[..index].count(candidate => @shows(candidate))
  } else {
    0
  }
}

internal proof fn shown_indexes_find_the_shown(search: Search) {
  claim every index, candidate in search.candidates {
    if search.shows(candidate) {
      search.shown_index(index) < search.shown().size
        and identical(search.shown()[search.shown_index(index)], candidate)
    }
  } by {
    counting.filter_moves_an_item_up(search.candidates, each => search.shows(each), index)
  }
}

internal proof fn shown_places_follow_the_order(search: Search, a: Candidate, b: Candidate) {
  require have_unique_ids(search.candidates), search.shows(a), search.shows(b)
  require search.candidates.any(each => identical(each, a))
  require search.candidates.any(each => identical(each, b))

  spec a_place = place(search.criteria, search.shown(), a)
  spec b_place = place(search.criteria, search.shown(), b)

  claim (a_place < b_place) == beats(search.criteria, a, b), (a_place == b_place) == (a.id == b.id)

  places_follow_the_order(search.criteria, search.shown(), a, b)
}

// The order of the candidates and of their hits changes nothing about who's shown.

internal spec fn fare_alike(a: Search, x: Candidate, b: Search, y: Candidate) -> Bool {
  a.place_in_family(x) == b.place_in_family(y)
    and a.hidden_count(x) == b.hidden_count(y)
    and place(a.criteria, a.shown(), x) == place(b.criteria, b.shown(), y)
}

spec fn ask_the_same(a: Search, b: Search) -> Bool {
  identical(a.criteria, b.criteria) and a.attribute == b.attribute and a.cap == b.cap
}

internal proof fn shuffled_candidates_fare_alike(a: Search, b: Search) {
  require ask_the_same(a, b), is_permutation(b.candidates, a.candidates)
  claim a.shown().size == b.shown().size
  claim every candidate in a.candidates { fare_alike(a, candidate, b, candidate) }

  prove every candidate: Candidate { a.place_in_family(candidate) == b.place_in_family(candidate) }

  filter_same(b.candidates, each => a.shows(each), each => b.shows(each))
  permutation_filter(b.candidates, a.candidates, each => a.shows(each))
  prove every candidate in a.candidates {
    a.hidden_count(candidate) == b.hidden_count(candidate)
  } by {
    count_same(
      family_of(b.candidates, b.attribute, candidate),
      each => not a.shows(each),
      each => not b.shows(each),
    )
  }
}

proof fn same_candidates_compare_alike(a: Search, b: Search, at: Int) {
  require ask_the_same(a, b),
    are_same_candidates(a.candidates, b.candidates),
    0 <= at < a.candidates.size

  spec x = a.candidates[at]
  spec y = b.candidates[at]

  claim every i, other in a.candidates {
    beats(a.criteria, other, x) == beats(b.criteria, b.candidates[i], y)
      and are_one_family(a.attribute, other, x) == are_one_family(b.attribute, b.candidates[i], y)
  } by {
    same_candidate_has_same_scores(a.criteria, x, y)
    same_candidate_has_same_scores(a.criteria, other, b.candidates[i])
  }
}

internal proof fn same_candidates_fare_alike(a: Search, b: Search) {
  require ask_the_same(a, b), are_same_candidates(a.candidates, b.candidates)
  claim a.shown().size == b.shown().size
  claim every i, candidate in a.candidates { fare_alike(a, candidate, b, b.candidates[i]) }

  (xs, ys) = (a.candidates, b.candidates)
  prove every i, x in xs { a.place_in_family(x) == b.place_in_family(ys[i]) } by {
    same_candidates_compare_alike(a, b, i)
    y = ys[i]
    counting.matching_items_count_alike(
      xs,
      other => are_one_family(a.attribute, other, x) and beats(a.criteria, other, x),
      ys,
      other => are_one_family(b.attribute, other, y) and beats(b.criteria, other, y),
    )
  }

  counting.matching_items_count_alike(xs, each => a.shows(each), ys, each => b.shows(each))
  prove every i, x in xs { fare_alike(a, x, b, ys[i]) } by {
    same_candidates_compare_alike(a, b, i)
    y = ys[i]
    counting.matching_items_count_alike(
      xs,
      other => are_one_family(a.attribute, other, x) and not a.shows(other),
      ys,
      other => are_one_family(b.attribute, other, y) and not b.shows(other),
    )
    counting.matching_items_count_alike(
      xs,
      other => a.shows(other) and beats(a.criteria, other, x),
      ys,
      other => b.shows(other) and beats(b.criteria, other, y),
    )
  }
}
