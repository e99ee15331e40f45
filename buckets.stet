// Finds the candidates on one page. They all start in one bucket, and each criterion splits the
// buckets into finer ones. A bucket that lies wholly before or after the page is dropped, so the
// later criteria never look at its members.

import ./criteria { Candidate, Criterion, Value }
import ./interpretations { Interpretations }

internal data Selection {
  // The page's candidates, best first, by their indexes.
  indexes: List<Size>,
  // How many candidates were scored on each criterion.
  scored: List<Size>,
}

// A candidate that may still be on the page.
type Contender {
  index: Size,
  // Contenders share a bucket if they have tied on every criterion so far. Lower is better.
  bucket: Size = 0,
  // Its score on the latest criterion.
  score: Value? = none,
  // The interpretations that earned it its bucket. They aren't built until a criterion needs them.
  kept: Interpretations? = none,
}

// Selects the candidates whose places in the full ranking are in start..end.
internal fn select(
  criteria: [Criterion],
  candidates: [Candidate],
  start: Size,
  end: Size,
) -> Selection {
  require start < end <= candidates.size

  var contenders = List.filled_by(candidates.size, index => Contender { index })
  var scored = List<Size>()
  var ahead: Size = 0  // How many candidates were dropped for coming before the page.
  for criterion in criteria {
    scored.push(contenders.size)
    for edit contender in contenders { contender.face(criterion, candidates[contender.index]) }
    split_buckets(edit contenders, criterion)
    ahead += keep_buckets_that_reach(edit contenders, start - ahead, end - ahead)
  }

  contenders.sort_by(contender => (contender.bucket, candidates[contender.index].id))
  indexes = contenders[start - ahead..end - ahead].map(contender => contender.index)
  Selection { indexes, scored }
}

// Scores a contender on the next criterion, and keeps only the interpretations that earn that
// score.
fn Contender.face(edit self, criterion: Criterion, candidate: Candidate) {
  var points = 0
  if criterion.depends_on_choice() {
    var kept = @kept.take() else Interpretations.new(candidate.hits)
    points = kept.keep_best(criterion)
    @kept = kept
  }

  @score = criterion.score(candidate, points)
}

// Orders each bucket by its members' latest scores, and gives each score a bucket of its own.
fn split_buckets(edit contenders: [Contender], criterion: Criterion) {
  contenders.sort_with((a, b) => is_ahead(a, b, criterion))

  // A new bucket's number is the index of its first member.
  var first: Size = 0
  for next in 1..=contenders.size {
    if next < contenders.size and not is_ahead(contenders[first], contenders[next], criterion) {
      continue
    }

    for edit contender in contenders[first..next] { contender.bucket = first }
    first = next
  }
}

fn is_ahead(a: Contender, b: Contender, criterion: Criterion) -> Bool {
  a.bucket < b.bucket or (a.bucket == b.bucket and criterion.prefers(a.score, b.score))
}

// Drops the buckets that have no member in start..end, and returns how many contenders it dropped
// from the front.
fn keep_buckets_that_reach(edit contenders: List<Contender>, start: Size, end: Size) -> Size {
  first_bucket = contenders[start].bucket
  last_bucket = contenders[end - 1].bucket
  from = contenders.partition_point(contender => contender.bucket < first_bucket)
  to = contenders.partition_point(contender => contender.bucket <= last_bucket)
  contenders.truncate(to)
  contenders.remove_range(0, from)
  from
}
