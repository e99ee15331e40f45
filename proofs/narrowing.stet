// Ties the choices that the code keeps to the survivors that the rules list.

part of narrowing

// What keep_best claims is what the rules ask of one criterion.
internal proof fn survivors_are_kept(
  before: Choices,
  after: Choices,
  points: Int,
  criteria: [Criterion],
  index: Int,
  candidate: Candidate,
) {
  require 0 <= index < criteria.size, are_survivors(before, criteria, index, candidate)
  require every choice: List<Hit> {
    if before.has(choice) { criteria[index].spec_points(choice) <= points }
  }

  require every choice: List<Hit> {
    after.has(choice) == (before.has(choice) and criteria[index].spec_points(choice) == points)
  }

  require any choice: List<Hit> { after.has(choice) }
  claim points == best_points(criteria, index, candidate), points > Int.min_value()
  claim are_survivors(after, criteria, index + 1, candidate)

  prove every choice in survivors(criteria, index, candidate) {
    choice.size <= candidate.hits.size
  } by {
    rules.survivor_earns_each_score(criteria, index, candidate, choice)
  }
}
