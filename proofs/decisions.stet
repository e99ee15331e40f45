// Ties the choices that the code keeps to the survivors that the rules list.

part of decisions

internal spec fn are_survivors(
  kept: Choices,
  criteria: [Criterion],
  count: Int,
  candidate: Candidate,
) -> Bool {
  0 <= count <= criteria.size and every choice: List<Hit> {
    kept.has(choice) == survivors(criteria, count, candidate).has(choice)
  }
}

// What keep_best claims is what the rules ask of one criterion.
internal proof fn survivors_are_kept(
  before: Choices,
  after: Choices,
  points: Int,
  criteria: [Criterion],
  index: Int,
  candidate: Candidate,
) {
  require 0 <= index < criteria.size, are_survivors(before, criteria, index, candidate)
  require every choice: List<Hit> {
    if before.has(choice) { criteria[index].exact_points(choice) <= points }
  }

  require every choice: List<Hit> {
    after.has(choice) == (before.has(choice) and criteria[index].exact_points(choice) == points)
  }

  require any choice: List<Hit> { after.has(choice) }
  claim points == best_points(criteria, index, candidate), points > Int.min_value()
  claim are_survivors(after, criteria, index + 1, candidate)

  prove every choice in survivors(criteria, index, candidate) {
    choice.size <= candidate.hits.size
  } by {
    rules.survivor_earns_each_score(criteria, index, candidate, choice)
  }
}

// The choices that earn a survivor's scores are just the other survivors.
proof fn best_survivor_is_best_to_highlight(
  hits: List<Hit>,
  tied: Choices,
  criteria: [Criterion],
  candidate: Candidate,
) {
  require are_survivors(tied, criteria, criteria.size, candidate), tied.has(hits)
  require every other: List<Hit> {
    if tied.has(other) { highlights_as_well(hits, other) }
  }

  claim is_best_to_highlight(hits, criteria, candidate)

  rules.survivor_earns_each_score(criteria, criteria.size, candidate, hits)
}

internal proof fn same_hits_have_one_pick(
  a_pick: [Hit],
  b_pick: [Hit],
  criteria: [Criterion],
  a: Candidate,
  b: Candidate,
) {
  require is_picked(a_pick, criteria, a),
    is_picked(b_pick, criteria, b),
    are_same_hits(a.hits, b.hits)
  claim a_pick == b_pick

  prove every x: Choices {
    every y: Choices {
      if x.is_start_of(a.hits) and y.is_start_of(b.hits) { identical(x, y) }
    }
  } by {
    choices.same_hits_have_one_start(x, y, a.hits, b.hits)
  }
}
