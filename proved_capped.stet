// The promises about families that span several calls, or that say what harm can't happen.

part of proved

// Any page is the same part of the whole shown list, and gives its length, even if the candidates
// come in another order.
pub fn capped_page_is_part_of_the_whole(
  criteria: [Criterion],
  candidates: [Candidate],
  shuffled: [Candidate],
  attribute: Str,
  cap: Size,
  offset: Size,
  limit: Size,
) -> ProofOnly<Bool> {
  proved require is_permutation(shuffled, candidates)
  claim if succeeds { result }

  whole = rank_capped(criteria, candidates, attribute, cap, 0, candidates.size).results
  page = rank_capped(criteria, shuffled, attribute, cap, offset, limit)
  spec search = Search { criteria, candidates, attribute, cap }
  proof reordering_makes_the_same_search(search, candidates, shuffled)
  prove every i, shown in page.results { shown == whole[offset + i] } by {
    one_shown_place_has_one_result(
      search,
      Search { ..search, candidates: shuffled },
      offset + i,
      whole[offset + i],
      shown,
    )
  }

  part = whole[min(offset, whole.size)..min(offset + limit, whole.size)]
  proof_only(page.results == part and page.total == whole.size)
}

// `rearranged` and `shuffled` are as in input_order_changes_nothing.
pub fn input_order_changes_no_capped_page(
  criteria: [Criterion],
  candidates: [Candidate],
  rearranged: [Candidate],
  shuffled: [Candidate],
  attribute: Str,
  cap: Size,
  offset: Size,
  limit: Size,
) -> Bool {
  proved require are_same_candidates(candidates, rearranged), is_permutation(shuffled, rearranged)
  claim if succeeds { result }

  a = rank_capped(criteria, candidates, attribute, cap, offset, limit)
  b = rank_capped(criteria, shuffled, attribute, cap, offset, limit)
  spec search = Search { criteria, candidates, attribute, cap }
  proof reordering_makes_the_same_search(search, rearranged, shuffled)
  prove every i in 0..a.results.size { a.results[i] == b.results[i] } by {
    one_shown_place_has_one_result(
      search,
      Search { ..search, candidates: shuffled },
      offset + i,
      a.results[i],
      b.results[i],
    )
  }

  a.results == b.results and a.decisions == b.decisions and a.total == b.total
}

pub fn input_order_changes_no_answer(
  criteria: [Criterion],
  candidates: [Candidate],
  rearranged: [Candidate],
  shuffled: [Candidate],
  attribute: Str,
  cap: Size,
  id: Int,
) -> Bool {
  proved require are_same_candidates(candidates, rearranged), is_permutation(shuffled, rearranged)
  claim if succeeds { result }

  a = explain_capped(criteria, candidates, attribute, cap, id)
  b = explain_capped(criteria, shuffled, attribute, cap, id)
  spec search = Search { criteria, candidates, attribute, cap }
  proof reordering_makes_the_same_search(search, rearranged, shuffled)
  proof one_id_has_one_answer(search, Search { ..search, candidates: shuffled }, id, a, b)
  a == b
}

// No product vanishes and none goes over the cap. A shopper who reads every page sees as many of
// any family as the cap allows, and never misses a better member than one that they see.
pub fn each_family_shows_its_best(
  criteria: [Criterion],
  candidates: [Candidate],
  attribute: Str,
  cap: Size,
  member: Candidate,
) -> List<CappedResult> {
  spec family = rules.family_of(candidates, attribute, member)

  claim if succeeds {
    family.count(each => is_listed(each.id, result)) == min(family.size, cap)
  }

  claim if succeeds {
    every seen in family {
      every missed in family {
        if is_listed(seen.id, result) and not is_listed(missed.id, result) {
          beats(criteria, seen, missed)
        }
      }
    }
  }

  whole = rank_capped(criteria, candidates, attribute, cap, 0, candidates.size).results
  spec search = Search { criteria, candidates, attribute, cap }
  proof just_the_shown_are_listed(search, whole)
  proof rules.a_family_fills_its_cap(search, member)
  prove every seen in family {
    every missed in family {
      if search.shows(seen) and not search.shows(missed) { beats(criteria, seen, missed) }
    }
  } by {
    rules.family_places_follow_the_order(search, seen, missed)
  }

  whole
}

// A cap never hides a product whose attribute is missing or the empty text.
pub fn a_blank_is_never_hidden(
  criteria: [Criterion],
  candidates: [Candidate],
  attribute: Str,
  cap: Size,
  blank: Candidate,
) -> List<CappedResult> {
  proved require candidates.any(each => identical(each, blank)), rules.is_blank(attribute, blank)
  claim if succeeds { is_listed(blank.id, result) }
  claim if succeeds {
    every shown in result {
      if shown.ranked.id == blank.id { shown.hidden == 0 }
    }
  }

  whole = rank_capped(criteria, candidates, attribute, cap, 0, candidates.size).results
  spec search = Search { criteria, candidates, attribute, cap }
  proof just_the_shown_are_listed(search, whole)
  proof rules.a_blank_stands_alone(search, blank)
  whole
}

// Nor does such a product hide another: adding it to a search leaves the same others shown.
pub fn a_blank_hides_nobody(
  criteria: [Criterion],
  candidates: [Candidate],
  attribute: Str,
  cap: Size,
) -> ProofOnly<Bool> {
  proved require candidates.last() is some(added) and rules.is_blank(attribute, added)
  claim if succeeds { result }

  others = candidates[..candidates.size - 1]
  before = rank_capped(criteria, others, attribute, cap, 0, others.size).results
  after = rank_capped(criteria, candidates, attribute, cap, 0, candidates.size).results
  spec search = Search { criteria, candidates, attribute, cap }
  proof just_the_shown_are_listed(Search { ..search, candidates: others }, before)
  proof just_the_shown_are_listed(search, after)
  proof rules.a_blank_moves_nobody(Search { ..search, candidates: others }, search)
  proof_only(every other in others { is_listed(other.id, before) == is_listed(other.id, after) })
}

// A seller is told that a candidate is shown just if a shopper can find it on some page.
pub fn the_answer_agrees_with_the_pages(
  criteria: [Criterion],
  candidates: [Candidate],
  attribute: Str,
  cap: Size,
  id: Int,
) -> ProofOnly<Bool> {
  claim if succeeds { result }

  whole = rank_capped(criteria, candidates, attribute, cap, 0, candidates.size).results
  answer = explain_capped(criteria, candidates, attribute, cap, id)
  proof just_the_shown_are_listed(Search { criteria, candidates, attribute, cap }, whole)
  proof_only((answer is :shown) == is_listed(id, whole))
}

spec fn is_listed(id: Int, results: [CappedResult]) -> Bool {
  any shown in results { shown.ranked.id == id }
}
