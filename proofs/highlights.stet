// Why the highlighted hits are the best ones, whatever order the hits were supplied in.

part of highlights

// The choices that earn a survivor's scores are just the other survivors.
proof fn best_survivor_is_best_to_highlight(
  hits: List<Hit>,
  tied: Choices,
  criteria: [Criterion],
  candidate: Candidate,
) {
  require are_survivors(tied, criteria, criteria.size, candidate), tied.has(hits)
  require every other: List<Hit> {
    if tied.has(other) { highlights_as_well(hits, other) }
  }

  claim is_best_to_highlight(hits, criteria, candidate)

  rules.survivor_earns_each_score(criteria, criteria.size, candidate, hits)
}

internal proof fn same_hits_have_one_pick(
  a_pick: [Hit],
  b_pick: [Hit],
  criteria: [Criterion],
  a: Candidate,
  b: Candidate,
) {
  require is_picked(a_pick, criteria, a),
    is_picked(b_pick, criteria, b),
    are_same_hits(a.hits, b.hits)
  claim a_pick == b_pick

  prove every x: Choices {
    every y: Choices {
      if x.is_start_of(a.hits) and y.is_start_of(b.hits) { identical(x, y) }
    }
  } by {
    choices.same_hits_have_one_start(x, y, a.hits, b.hits)
  }
}
