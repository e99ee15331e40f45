// A candidate that may still be on the page, and what it holds from one criterion to the next.

part of buckets

type Contender {
  index: Size,
  // Contenders share a bucket if they have tied on every criterion so far. Lower is better.
  bucket: Size = 0,
  // Its score on the latest criterion.
  score: Value? = none,
  choices: Holding = :not_built,
}
  // All the tied candidates are held at once, so none may take more room for a longer reach.
  claim if @choices is :held(held) { held.spec_is_small() }

// What has become of the choices that earned a contender its bucket.
type Holding =
  // No criterion so far has weighed its hits.
  | not_built
  | held(Choices)
  // They were too large to hold, so the next criterion that weighs hits has to build them again.
  | too_large

// The limit on memory. Choices with many links are dropped here, which costs only time.
fn hold_if_small(take narrowed: Choices) -> Holding {
  if narrowed.is_small() { :held(narrowed) } else { :too_large }
}

// Scores a contender on criteria[level], and keeps only the choices that earn that score.
fn Contender.face(edit self, criteria: [Criterion], level: Size, candidate: Candidate) {
  proved require level < criteria.size, is_current(self, criteria, level, candidate)
  claim is_current(self, criteria, level + 1, candidate)
  claim @score == best_score(criteria, level, candidate)
  claim @index == old @index, @bucket == old @bucket

  // It works out that one criterion, for that one candidate. It only repeats the earlier ones if
  // what they left was too large to hold.
  claim before Choices.keep_best(_, criterion) {
    criterion == criteria[level]
      or (old @choices is :too_large and criteria[..level].has(criterion))
  }

  claim before Criterion.score(criterion, scored, _) {
    criterion == criteria[level] and identical(scored, candidate)
  }

  claim Choices.keep_best.calls.size <= if old @choices is :too_large { level + 1 } else { 1 }
  claim if criteria[level].spec_weighs_hits() {
    @choices is :held(_) or (@choices is :too_large and Choices.is_small returned false)
  } else {
    identical(@choices, old @choices)
  }

  claim never uses Criterion.hit_points except [Choices.keep_best]
  claim never uses Criterion.pair_points except [Choices.keep_best]

  criterion = criteria[level]
  var points = 0
  if criterion.weighs_hits() {
    var left = match replace(edit @choices, :not_built) {
      :held(held) => held
      :not_built | :too_large => surviving_choices(criteria, level, candidate)
    }

    spec before = left
    points = left.keep_best(criterion)
    proof narrowing.survivors_are_kept(before, left, points, criteria, level, candidate)
    @choices = hold_if_small(left)
  }

  @score = criterion.score(candidate, points)
}
