// Lemmas about the rules themselves.

part of rules

spec fn is_choice_from(words: [List<Hit>], choice: [Hit]) -> Bool {
  choice.size == words.size and every word, hit in choice { words[word].has(hit) }
}

proof fn all_choices_lists_each(words: [List<Hit>], choice: [Hit]) {
  decreases words.size
  claim all_choices(words).has(choice) == is_choice_from(words, choice)

  if words.size == 0 { return }
  rest = words[..words.size - 1]
  last = words[words.size - 1]
  if choice.size > 0 {
    start = choice[..choice.size - 1]
    hit = choice[choice.size - 1]
    all_choices_lists_each(rest, start)
    prove choice == start + [hit]
    prove is_choice_from(words, choice) == (is_choice_from(rest, start) and last.has(hit))
    prove last.map(each => start + [each]).has(choice) == last.has(hit)
  }
}

internal proof fn all_survive_at_first(criteria: [Criterion], candidate: Candidate) {
  claim every choice: List<Hit> {
    survivors(criteria, 0, candidate).has(choice) == is_choice_of(candidate.hits, choice)
  }

  prove every choice: List<Hit> {
    survivors(criteria, 0, candidate).has(choice) == is_choice_of(candidate.hits, choice)
  } by {
    all_choices_lists_each(found_words(candidate.hits), choice)
  }
}

internal proof fn survivor_earns_each_score(
  criteria: [Criterion],
  count: Int,
  candidate: Candidate,
  choice: [Hit],
) {
  require 0 <= count <= criteria.size
  decreases count
  claim survivors(criteria, count, candidate).has(choice)
    == (is_choice_of(candidate.hits, choice) and every index in 0..count {
      criteria[index].spec_points(choice) == best_points(criteria, index, candidate)
    })

  if count == 0 {
    all_choices_lists_each(found_words(candidate.hits), choice)
  } else {
    survivor_earns_each_score(criteria, count - 1, candidate, choice)
  }
}

internal proof fn a_lead_is_never_overturned(
  criteria: [Criterion],
  count: Int,
  a: Candidate,
  b: Candidate,
) {
  require 0 <= count <= criteria.size
  claim if leads(criteria, count, a, b) { beats(criteria, a, b) and not beats(criteria, b, a) }
}

proof fn beating_is_transitive(criteria: [Criterion], a: Candidate, b: Candidate, c: Candidate) {
  claim if beats(criteria, a, b) and beats(criteria, b, c) { beats(criteria, a, c) }
}

proof fn one_leads_or_they_tie(criteria: [Criterion], count: Int, a: Candidate, b: Candidate) {
  require 0 <= count <= criteria.size
  decreases count
  claim leads(criteria, count, a, b) or leads(criteria, count, b, a) or ties(criteria, count, a, b)

  if count > 0 { one_leads_or_they_tie(criteria, count - 1, a, b) }
}

proof fn winner_has_an_earlier_place(
  criteria: [Criterion],
  candidates: [Candidate],
  a: Candidate,
  b: Candidate,
) {
  require beats(criteria, a, b)
  decreases candidates.size
  claim place(criteria, candidates, a) <= place(criteria, candidates, b)
  claim if candidates.any(each => identical(each, a)) {
    place(criteria, candidates, a) < place(criteria, candidates, b)
  }

  if candidates.size > 0 {
    winner_has_an_earlier_place(criteria, candidates[..candidates.size - 1], a, b)
    beating_is_transitive(criteria, candidates[candidates.size - 1], a, b)
  }
}

// No two candidates share a place, and each comes before just those that it beats.
internal proof fn places_follow_the_order(
  criteria: [Criterion],
  candidates: [Candidate],
  a: Candidate,
  b: Candidate,
) {
  require have_unique_ids(candidates)
  require candidates.any(each => identical(each, a)), candidates.any(each => identical(each, b))
  claim (place(criteria, candidates, a) < place(criteria, candidates, b)) == beats(criteria, a, b)
  claim (place(criteria, candidates, a) == place(criteria, candidates, b)) == (a.id == b.id)

  one_leads_or_they_tie(criteria, criteria.size, a, b)
  if beats(criteria, a, b) { winner_has_an_earlier_place(criteria, candidates, a, b) }
}

internal proof fn later_criteria_change_no_survivors(
  criteria: [Criterion],
  longer: [Criterion],
  count: Int,
  candidate: Candidate,
) {
  require criteria.is_prefix_of(longer), 0 <= count <= criteria.size
  decreases count
  claim survivors(longer, count, candidate) == survivors(criteria, count, candidate)

  if count > 0 {
    later_criteria_change_no_survivors(criteria, longer, count - 1, candidate)
  }
}

// The order of a candidate's hits changes neither its scores nor its place.

proof fn same_hits_have_same_survivors(
  criteria: [Criterion],
  count: Int,
  a: Candidate,
  b: Candidate,
) {
  require 0 <= count <= criteria.size, are_same_hits(a.hits, b.hits)
  decreases count
  claim every choice: List<Hit> {
    survivors(criteria, count, a).has(choice) == survivors(criteria, count, b).has(choice)
  }

  if count == 0 {
    same_hits_find_the_same_words(a.hits, b.hits)
    all_survive_at_first(criteria, a)
    all_survive_at_first(criteria, b)
  } else {
    same_hits_have_same_survivors(criteria, count - 1, a, b)
    same_survivors_have_same_points(criteria, count - 1, a, b)
  }
}

proof fn same_survivors_have_same_points(
  criteria: [Criterion],
  index: Int,
  a: Candidate,
  b: Candidate,
) {
  require 0 <= index < criteria.size
  require every choice: List<Hit> {
    survivors(criteria, index, a).has(choice) == survivors(criteria, index, b).has(choice)
  }

  claim best_points(criteria, index, a) == best_points(criteria, index, b)

  // Each survivor is short enough to be a List, so what's required above applies to it.
  prove every choice in survivors(criteria, index, a) { choice.size <= a.hits.size } by {
    survivor_earns_each_score(criteria, index, a, choice)  // It has at most a hit for each word.
  }

  prove every choice in survivors(criteria, index, b) { choice.size <= b.hits.size } by {
    survivor_earns_each_score(criteria, index, b, choice)
  }
}

internal proof fn same_candidate_has_same_scores(
  criteria: [Criterion],
  a: Candidate,
  b: Candidate,
) {
  require is_same_candidate(a, b)
  claim a.id == b.id, ties(criteria, criteria.size, a, b)

  same_hits_find_the_same_words(a.hits, b.hits)
  prove every index in 0..criteria.size {
    best_score(criteria, index, a) == best_score(criteria, index, b)
  } by {
    same_hits_have_same_survivors(criteria, index, a, b)
    same_survivors_have_same_points(criteria, index, a, b)
  }
}

internal proof fn same_candidates_have_same_places(
  criteria: [Criterion],
  a: [Candidate],
  b: [Candidate],
  at: Int,
) {
  require are_same_candidates(a, b), 0 <= at < a.size
  claim place(criteria, a, a[at]) == place(criteria, b, b[at])

  same_candidate_has_same_scores(criteria, a[at], b[at])
  prove every i in 0..a.size { beats(criteria, a[i], a[at]) == beats(criteria, b[i], b[at]) } by {
    same_candidate_has_same_scores(criteria, a[i], b[i])
  }
}
