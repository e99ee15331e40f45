// Narrows a candidate's choices of hits by the criteria, one after another.

part proofs/narrowing

import ./choices { Choices }
import ./criteria { Candidate, Criterion, Hit }
import ./rules { best_points, survivors }

// Whether these are just the choices that the rules leave after the first `count` criteria.
internal spec fn are_survivors(
  choices: Choices,
  criteria: [Criterion],
  count: Int,
  candidate: Candidate,
) -> Bool {
  0 <= count <= criteria.size and every choice: List<Hit> {
    choices.has(choice) == survivors(criteria, count, candidate).has(choice)
  }
}

// Returns a candidate's choices that survive the first `count` criteria.
internal fn surviving_choices(criteria: [Criterion], count: Size, candidate: Candidate) -> Choices {
  proved require count <= criteria.size
  claim are_survivors(result, criteria, count, candidate)

  proof rules.all_survive_at_first(criteria, candidate)
  narrow(Choices.new(candidate.hits), criteria, count)
}

// Returns the choices that are left once the first `count` criteria have kept their best.
internal fn narrow(take choices: Choices, criteria: [Criterion], count: Size) -> Choices {
  proved require count <= criteria.size
  claim every candidate: Candidate {
    if are_survivors(old choices, criteria, 0, candidate) {
      are_survivors(result, criteria, count, candidate)
    }
  }

  claim Choices.keep_best.calls.size
    == criteria[..count].count(criterion => criterion.spec_weighs_hits())

  for index, criterion in criteria[..count] {
    // What's left is just what the rules leave after the criteria so far.
    invariant every candidate: Candidate {
      if are_survivors(old choices, criteria, 0, candidate) {
        are_survivors(choices, criteria, index, candidate)
      }
    }

    spec before = choices
    points = if criterion.weighs_hits() { choices.keep_best(criterion) } else { 0 }
    prove every candidate: Candidate {
      if are_survivors(before, criteria, index, candidate) {
        are_survivors(choices, criteria, index + 1, candidate)
      }
    } by {
      survivors_are_kept(before, choices, points, criteria, index, candidate)
    }
  }

  choices
}
