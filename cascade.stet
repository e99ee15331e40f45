// Ranks search matches by an ordered list of criteria, in which each one only breaks the ties that
// the earlier ones left.
//
// This file has all that a caller can use: first the types, and then the four calls, which are
// `rank`, `explain`, `rank_capped` and `explain_capped`.

pub module

part answers

must not panic
must terminate

import ./buckets
import ./choices { Choices }
import ./criteria
import ./decisions { Scorecard, decide, explains, scorecard_of }
import ./families {
  count_members, find_family, number_families, size_says_who_is_shown, sizes_say_how_many_are_shown,
}
import ./judging { find_scores, is_result_for, judge }
import ./rules {
  Search, are_one_family, group_reaches, have_unique_ids, is_lowest_repeated_id, place,
}
import ./unique_ids { check_ids }

// What a caller supplies.

pub type Candidate = criteria.Candidate
pub type WordHits = criteria.WordHits
pub type Hit = criteria.Hit
pub type Value = criteria.Value
pub type Criterion = criteria.Criterion
pub type Fields = criteria.Fields

// What the calls return.

pub type Ranked = judging.Ranked
pub type Decision = decisions.Decision
pub type Reason = decisions.Reason
pub type Difference = decisions.Difference

pub data Page {
  // The best comes first.
  results: List<Ranked>,
  // decisions[i] says why results[i] beats results[i + 1].
  decisions: List<Decision>,
  // For each criterion, how many candidates had to be scored on it to find this page.
  scored: List<Size>,
}

// A page of the shown list, which is the full ranking without each candidate that has at least the
// cap's number of its own family ahead of it.
pub data CappedPage {
  // The best comes first.
  results: List<CappedResult>,
  // decisions[i] says why results[i] beats results[i + 1].
  decisions: List<Decision>,
  // For each criterion, how many candidates had to be scored on it to find this page.
  scored: List<Size>,
  // The length of the whole shown list.
  total: Size,
}

pub data CappedResult {
  ranked: Ranked,
  // How many of its family are hidden, in the whole search.
  hidden: Size,
}

pub type Visibility =
  // It's in the shown list.
  | shown
  // It's hidden, and this is why its family's last shown member beats it.
  | hidden(Decision)

// What the calls fail with.

// Two candidates have the same id, so nothing could put them in a stable order. If several ids
// are repeated, this is the lowest.
pub data DuplicateId { id: Int }

DuplicateId is Shown {
  fn text(self) -> Text { "two candidates have the id {@id}" }
}

// A cap of 0 would hide every candidate.
pub data ZeroCap {}

ZeroCap is Shown {
  fn text(self) -> Text { "the cap has to be at least 1" }
}

// No candidate has the id that was asked about.
pub data UnknownId { id: Int }

UnknownId is Shown {
  fn text(self) -> Text { "no candidate has the id {@id}" }
}

// The calls.

// Returns up to `limit` results, after skipping the best `offset` of them. A page that starts past
// the last candidate is empty.
pub fn rank(criteria: [Criterion], candidates: [Candidate], offset: Size, limit: Size) -> Page
    fails DuplicateId {
  claim terminates
  claim never panics
  claim succeeds == have_unique_ids(candidates)
  claim if fails DuplicateId(refused) { is_lowest_repeated_id(candidates, refused.id) }

  // The page has the candidates whose places in the full ranking start at the offset.
  claim if succeeds {
    result.results.size == (candidates.size - offset).clamp(0, limit)
  }

  claim if succeeds {
    every i, ranked in result.results {
      any candidate in candidates {
        is_result_at(ranked, offset + i, criteria, candidates, candidate)
      }
    }
  }

  claim if succeeds {
    explain_neighbors(
      result.decisions,
      result.results.map(ranked => ranked.id),
      criteria,
      candidates,
    )
  }

  // Only the page's own results are judged in full. Anyone else faces a criterion only if it has
  // tied with one of them on all the earlier ones, and `scored` counts each time that happens.
  claim before judge(_, candidate) {
    offset <= place(criteria, candidates, candidate) < offset + limit
  }

  claim before buckets.Contender.face(_, faced, level, candidate) {
    faced == criteria
      and group_reaches(criteria, level, candidates, candidate, offset, offset + limit)
  }

  claim if succeeds {
    judge.calls.size == result.results.size
      and buckets.Contender.face.calls.size == result.scored.sum()
      and result.scored.size == criteria.size
  }

  // There's no other way to work out a criterion.
  claim never uses Choices.new except [judge, buckets.Contender.face]
  claim never uses Criterion.hit_points except [judge, buckets.Contender.face]
  claim never uses Criterion.pair_points except [judge, buckets.Contender.face]
  claim never uses Criterion.score except [judge, buckets.Contender.face]

  check_ids(candidates)
  end = min(offset + limit, candidates.size)
  if offset >= end {
    return Page { results: [], decisions: [], scored: List.filled(criteria.size, 0) }
  }

  selection = buckets.select(criteria, candidates, offset, end)
  results = selection.indexes.map(index => judge(criteria, candidates[index]))
  decisions = List.filled_by(results.size - 1, i => {
    decide(criteria, scorecard_of(results[i]), scorecard_of(results[i + 1]))
  })

  spec on_page = selection.indexes.map(index => candidates[index])
  prove every i, decision in decisions {
    explains(decision, criteria, on_page[i], on_page[i + 1])
  } by {
    rules.places_follow_the_order(criteria, candidates, on_page[i], on_page[i + 1])
    prove explains(decision, criteria, on_page[i], on_page[i + 1])
      or explains(decision, criteria, on_page[i + 1], on_page[i])
  }

  Page { results, decisions, scored: selection.scored }
}

// Says which of any two candidates comes first, and why.
pub fn explain(criteria: [Criterion], a: Candidate, b: Candidate) -> Decision fails DuplicateId {
  claim terminates
  claim never panics
  claim fails == (a.id == b.id)
  claim if fails DuplicateId(refused) { refused.id == a.id }
  claim if succeeds {
    explains(result, criteria, a, b) or explains(result, criteria, b, a)
  }

  claim never uses judge  // It highlights no hits, so it doesn't pay to choose them.

  if a.id == b.id { fail DuplicateId { id: a.id } }
  (a_scores, b_scores) = (find_scores(criteria, a), find_scores(criteria, b))
  decide(
    criteria,
    Scorecard { id: a.id, scores: a_scores },
    Scorecard { id: b.id, scores: b_scores },
  )
}

// Like `rank`, but shows only the best `cap` members of each family. Candidates with the same value
// for the attribute are one family, but one that lacks it, or has the empty text, is a family of
// its own. The offset and the limit count only those that are shown.
pub fn rank_capped(
  criteria: [Criterion],
  candidates: [Candidate],
  attribute: Str,
  cap: Size,
  offset: Size,
  limit: Size,
) -> CappedPage fails DuplicateId | ZeroCap {
  spec search = Search { criteria, candidates, attribute, cap }

  claim terminates
  claim never panics
  claim if not have_unique_ids(candidates) {
    fails DuplicateId(refused) and is_lowest_repeated_id(candidates, refused.id)
  } else if cap == 0 {
    fails ZeroCap
  } else {
    succeeds
  }

  // The page has the candidates whose places in the shown list start at the offset.
  claim if succeeds {
    result.total == search.shown().size
      and result.results.size == (result.total - offset).clamp(0, limit)
  }

  claim if succeeds {
    every i, capped in result.results {
      any candidate in candidates { is_capped_result_at(capped, offset + i, search, candidate) }
    }
  }

  claim if succeeds {
    explain_neighbors(
      result.decisions,
      result.results.map(capped => capped.ranked.id),
      criteria,
      candidates,
    )
  }

  // As in `rank`, only the page's results and those that have tied with one are scored.
  claim before judge(_, candidate) {
    search.shows(candidate)
      and offset <= place(criteria, search.shown(), candidate) < offset + limit
  }

  claim before buckets.Contender.face(_, faced, level, candidate) {
    faced == criteria
      and group_reaches(criteria, level, search.shown(), candidate, offset, offset + limit)
  }

  claim if succeeds {
    judge.calls.size == result.results.size
      and buckets.Contender.face.calls.size == result.scored.sum()
      and result.scored.size == criteria.size
  }

  claim never uses Choices.new except [judge, buckets.Contender.face]
  claim never uses Criterion.hit_points except [judge, buckets.Contender.face]
  claim never uses Criterion.pair_points except [judge, buckets.Contender.face]
  claim never uses Criterion.score except [judge, buckets.Contender.face]

  check_ids(candidates)
  if cap == 0 { fail ZeroCap {} }

  families = number_families(candidates, attribute)
  sizes = count_members(families, families.size)
  proof sizes_say_how_many_are_shown(search, families, sizes)
  total = sizes.sum(size => min(size, cap))
  end = min(offset + limit, total)
  if offset >= end {
    return CappedPage { results: [], decisions: [], scored: List.filled(criteria.size, 0), total }
  }

  selection =
    buckets.select_shown(criteria, candidates, proof_only(attribute), families, cap, offset, end)
  results = selection.indexes.map(index => CappedResult {
    ranked: judge(criteria, candidates[index]),
    hidden: max(sizes[families[index]] - cap, 0),
  })

  decisions = List.filled_by(results.size - 1, i => {
    decide(criteria, scorecard_of(results[i].ranked), scorecard_of(results[i + 1].ranked))
  })

  spec on_page = selection.indexes.map(index => candidates[index])
  prove every i, capped in results {
    is_capped_result_at(capped, offset + i, search, on_page[i])
  } by {
    size_says_who_is_shown(search, families, families[selection.indexes[i]])
  }

  prove every i, decision in decisions {
    explains(decision, criteria, on_page[i], on_page[i + 1])
  } by {
    rules.shown_places_follow_the_order(search, on_page[i], on_page[i + 1])
    prove explains(decision, criteria, on_page[i], on_page[i + 1])
      or explains(decision, criteria, on_page[i + 1], on_page[i])
  }

  CappedPage { results, decisions, scored: selection.scored, total }
}

// Says whether `rank_capped` shows the candidate with this id on any page, and if it doesn't, why.
pub fn explain_capped(
  criteria: [Criterion],
  candidates: [Candidate],
  attribute: Str,
  cap: Size,
  id: Int,
) -> Visibility fails DuplicateId | ZeroCap | UnknownId {
  spec search = Search { criteria, candidates, attribute, cap }

  claim terminates
  claim never panics
  claim if not have_unique_ids(candidates) {
    fails DuplicateId(refused) and is_lowest_repeated_id(candidates, refused.id)
  } else if cap == 0 {
    fails ZeroCap
  } else if candidates.all(candidate => candidate.id != id) {
    fails UnknownId(refused) and refused.id == id
  } else {
    succeeds
  }

  claim if succeeds {
    any asked in candidates { asked.id == id and is_visibility_of(result, search, asked) }
  }

  // Only its family is scored, and no hits are chosen to highlight.
  claim before buckets.Contender.face(_, _, _, scored) { is_in_family_of(id, search, scored) }
  claim before find_scores(_, scored) { is_in_family_of(id, search, scored) }
  claim never uses Choices.new except [find_scores, buckets.Contender.face]
  claim never uses Criterion.score except [find_scores, buckets.Contender.face]

  check_ids(candidates)
  if cap == 0 { fail ZeroCap {} }
  asked = candidates.first_where(candidate => candidate.id == id) else fail UnknownId { id }

  family = find_family(candidates, attribute, asked)
  proof rules.filter_keeps_ids_unique(candidates, other => are_one_family(attribute, other, asked))
  proof rules.members_share_a_family(search, asked)
  proof rules.place_is_in_range(criteria, family, asked)
  if family.size <= cap { return :shown }
  last_shown = family[buckets.select(criteria, family, cap - 1, cap).indexes[0]]
  proof rules.family_places_follow_the_order(search, asked, last_shown)
  proof rules.family_places_follow_the_order(search, last_shown, asked)
  if last_shown.id == id { return :shown }
  decision = explain(criteria, last_shown, asked)
  if decision.winner == id { :shown } else { :hidden(decision) }
}
