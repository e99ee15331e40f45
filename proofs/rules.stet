// Lemmas about the rules themselves.

part of rules

spec fn is_choice_from(words: [List<Hit>], choice: [Hit]) -> Bool {
  choice.size == words.size and every word, hit in choice { words[word].has(hit) }
}

proof fn all_choices_lists_each(words: [List<Hit>], choice: [Hit]) {
  decreases words.size
  claim all_choices(words).has(choice) == is_choice_from(words, choice)

  if words.size == 0 { return }
  rest = words[..words.size - 1]
  last = words[words.size - 1]
  if choice.size > 0 {
    start = choice[..choice.size - 1]
    hit = choice[choice.size - 1]
    all_choices_lists_each(rest, start)
    prove choice == start + [hit]
    prove is_choice_from(words, choice) == (is_choice_from(rest, start) and last.has(hit))
    prove last.map(each => start + [each]).has(choice) == last.has(hit)
  }
}

internal proof fn all_survive_at_first(criteria: [Criterion], candidate: Candidate) {
  claim every choice: List<Hit> {
    survivors(criteria, 0, candidate).has(choice) == is_interpretation(candidate.hits, choice)
  }

  prove every choice: List<Hit> {
    survivors(criteria, 0, candidate).has(choice) == is_interpretation(candidate.hits, choice)
  } by {
    all_choices_lists_each(found_words(candidate.hits), choice)
  }
}

internal proof fn survivor_earns_each_score(
  criteria: [Criterion],
  count: Int,
  candidate: Candidate,
  choice: [Hit],
) {
  require 0 <= count <= criteria.size
  decreases count
  claim survivors(criteria, count, candidate).has(choice)
    == (is_interpretation(candidate.hits, choice) and every index in 0..count {
      criteria[index].exact_points(choice) == best_points(criteria, index, candidate)
    })

  if count == 0 {
    all_choices_lists_each(found_words(candidate.hits), choice)
  } else {
    survivor_earns_each_score(criteria, count - 1, candidate, choice)
  }
}
