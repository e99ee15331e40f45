// The promises about families that span several calls, or that say what harm can't happen.

part of proved

// Any page is the same part of the whole shown list, and gives its length, even if the candidates
// come in another order.
pub fn capped_page_is_part_of_the_whole(
  criteria: [Criterion],
  candidates: [Candidate],
  shuffled: [Candidate],
  attribute: Str,
  cap: Size,
  offset: Size,
  limit: Size,
) -> ProofOnly<Bool> {
  proved require is_permutation(shuffled, candidates)
  claim if succeeds { result }

  whole = rank_capped(criteria, candidates, attribute, cap, 0, candidates.size).results
  page = rank_capped(criteria, shuffled, attribute, cap, offset, limit)
  spec search = Search { criteria, candidates, attribute, cap }
  proof reordering_makes_the_same_search(search, candidates, shuffled)
  prove every i, shown in page.results { shown == whole[offset + i] } by {
    one_shown_place_has_one_result(
      search,
      Search { ..search, candidates: shuffled },
      offset + i,
      whole[offset + i],
      shown,
    )
  }

  part = whole[min(offset, whole.size)..min(offset + limit, whole.size)]
  proof_only(page.results == part and page.total == whole.size)
}

// `rearranged` and `shuffled` are as in input_order_changes_nothing.
pub fn input_order_changes_no_capped_page(
  criteria: [Criterion],
  candidates: [Candidate],
  rearranged: [Candidate],
  shuffled: [Candidate],
  attribute: Str,
  cap: Size,
  offset: Size,
  limit: Size,
) -> Bool {
  proved require are_same_candidates(candidates, rearranged), is_permutation(shuffled, rearranged)
  claim if succeeds { result }

  a = rank_capped(criteria, candidates, attribute, cap, offset, limit)
  b = rank_capped(criteria, shuffled, attribute, cap, offset, limit)
  spec search = Search { criteria, candidates, attribute, cap }
  proof reordering_makes_the_same_search(search, rearranged, shuffled)
  prove every i in 0..a.results.size { a.results[i] == b.results[i] } by {
    one_shown_place_has_one_result(
      search,
      Search { ..search, candidates: shuffled },
      offset + i,
      a.results[i],
      b.results[i],
    )
  }

  prove every i in 0..a.decisions.size { a.decisions[i] == b.decisions[i] }

  a.results == b.results and a.decisions == b.decisions and a.total == b.total
}

pub fn input_order_changes_no_answer(
  criteria: [Criterion],
  candidates: [Candidate],
  rearranged: [Candidate],
  shuffled: [Candidate],
  attribute: Str,
  cap: Size,
  id: Int,
) -> Bool {
  proved require are_same_candidates(candidates, rearranged), is_permutation(shuffled, rearranged)
  claim if succeeds { result }

  a = explain_capped(criteria, candidates, attribute, cap, id)
  b = explain_capped(criteria, shuffled, attribute, cap, id)
  spec search = Search { criteria, candidates, attribute, cap }
  proof reordering_makes_the_same_search(search, rearranged, shuffled)
  proof one_id_has_one_answer(search, Search { ..search, candidates: shuffled }, id, a, b)
  a == b
}
