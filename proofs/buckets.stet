// Why dropping whole buckets leaves each contender's place in the full ranking known.

part of buckets

// Whether a contender's `choices` are right for one that has faced the first `count` criteria.
spec fn is_current(
  contender: Contender,
  criteria: [Criterion],
  count: Int,
  candidate: Candidate,
) -> Bool {
  opaque
  0 <= count <= criteria.size and match contender.choices {
    :not_built => criteria[..count].all(earlier => not earlier.spec_weighs_hits())
    :held(held) => are_survivors(held, criteria, count, candidate)
    :too_large => criteria[..count].any(earlier => earlier.spec_weighs_hits())
  }
}

spec fn are_current(
  contenders: [Contender],
  criteria: [Criterion],
  count: Int,
  candidates: [Candidate],
) -> Bool {
  every contender in contenders {
    contender.index < candidates.size
      and is_current(contender, criteria, count, candidates[contender.index])
  }
}

spec fn are_scored(
  contenders: [Contender],
  criteria: [Criterion],
  level: Int,
  candidates: [Candidate],
) -> Bool {
  0 <= level < criteria.size and every contender in contenders {
    contender.index < candidates.size
      and contender.score == best_score(criteria, level, candidates[contender.index])
  }
}

// Whether two contenders' buckets compare as the candidates do on the first `count` criteria.
spec fn buckets_agree(
  a: Contender,
  b: Contender,
  criteria: [Criterion],
  count: Int,
  candidates: [Candidate],
) -> Bool {
  0 <= count <= criteria.size
    and a.index < candidates.size
    and b.index < candidates.size
    and (a.bucket < b.bucket) == leads(criteria, count, candidates[a.index], candidates[b.index])
    and (a.bucket == b.bucket) == ties(criteria, count, candidates[a.index], candidates[b.index])
}

spec fn are_bucketed(
  contenders: [Contender],
  criteria: [Criterion],
  count: Int,
  candidates: [Candidate],
) -> Bool {
  every a in contenders {
    every b in contenders { buckets_agree(a, b, criteria, count, candidates) }
  }
}

spec fn are_in_bucket_order(contenders: [Contender]) -> Bool {
  every j in 0..contenders.size {
    every i in 0..j { contenders[i].bucket <= contenders[j].bucket }
  }
}

spec fn indexes_of(contenders: [Contender]) -> [Int] {
  contenders.map(contender => contender.index)
}

spec fn beats_at(criteria: [Criterion], candidates: [Candidate], a: Int, b: Int) -> Bool {
  0 <= a < candidates.size
    and 0 <= b < candidates.size
    and beats(criteria, candidates[a], candidates[b])
}

// Each of these candidates is beaten by `ahead` that were dropped, and otherwise only by each
// other.
spec fn are_placed(
  indexes: [Int],
  ahead: Int,
  criteria: [Criterion],
  candidates: [Candidate],
) -> Bool {
  opaque
  indexes.all_distinct(index => index) and every index in indexes {
    0 <= index < candidates.size
      and place(criteria, candidates, candidates[index])
        == ahead + indexes.count(other => beats_at(criteria, candidates, other, index))
  }
}

proof fn reordering_keeps_places(
  before: [Int],
  after: [Int],
  ahead: Int,
  criteria: [Criterion],
  candidates: [Candidate],
) {
  require are_placed(before, ahead, criteria, candidates), is_permutation(after, before)
  claim are_placed(after, ahead, criteria, candidates)
}

proof fn trimming_keeps_places(
  indexes: [Int],
  from: Int,
  to: Int,
  ahead: Int,
  criteria: [Criterion],
  candidates: [Candidate],
) {
  require are_placed(indexes, ahead, criteria, candidates), 0 <= from <= to <= indexes.size
  require every i in from..to {
    (every j in 0..from { beats_at(criteria, candidates, indexes[j], indexes[i]) })
      and every j in to..indexes.size { not beats_at(criteria, candidates, indexes[j], indexes[i]) }
  }

  claim are_placed(indexes[from..to], ahead + from, criteria, candidates)
}

proof fn count_splits(
  indexes: [Int],
  from: Int,
  to: Int,
  index: Int,
  criteria: [Criterion],
  candidates: [Candidate],
) {
  require 0 <= from <= to <= indexes.size
  require every j in 0..from { beats_at(criteria, candidates, indexes[j], index) }
  require every j in to..indexes.size { not beats_at(criteria, candidates, indexes[j], index) }
  claim indexes.count(other => beats_at(criteria, candidates, other, index))
    == from + indexes[from..to].count(other => beats_at(criteria, candidates, other, index))
}

proof fn earlier_buckets_beat_later_ones(
  contenders: [Contender],
  criteria: [Criterion],
  count: Int,
  candidates: [Candidate],
) {
  require are_bucketed(contenders, criteria, count, candidates)
  claim every a in contenders {
    every b in contenders {
      if a.bucket < b.bucket {
        beats_at(criteria, candidates, a.index, b.index)
          and not beats_at(criteria, candidates, b.index, a.index)
      }
    }
  } by {
    // An earlier bucket leads on the criteria so far, and the later ones can't undo that.
    rules.a_lead_is_never_overturned(criteria, count, candidates[a.index], candidates[b.index])
  }
}

spec fn goes_before(a: Contender, b: Contender, criterion: Criterion) -> Bool {
  if a.bucket == b.bucket { criterion.spec_prefers(a.score, b.score) } else { a.bucket < b.bucket }
}

spec fn is_renumbering(before: [Contender], after: [Contender], criterion: Criterion) -> Bool {
  after.size == before.size
    and (every i, contender in after {
      identical(contender, Contender { ..before[i], bucket: contender.bucket })
    })
    and every i in 0..after.size {
      every j in 0..after.size {
        (after[i].bucket < after[j].bucket) == goes_before(before[i], before[j], criterion)
      }
    }
}

proof fn renumbering_refines_buckets(
  before: [Contender],
  after: [Contender],
  criteria: [Criterion],
  level: Int,
  candidates: [Candidate],
) {
  require are_scored(before, criteria, level, candidates),
    are_bucketed(before, criteria, level, candidates)
  require is_renumbering(before, after, criteria[level])
  claim are_bucketed(after, criteria, level + 1, candidates)
}

proof fn sorted_contenders_are_in_place(
  indexes: [Int],
  ahead: Int,
  criteria: [Criterion],
  candidates: [Candidate],
) {
  require are_placed(indexes, ahead, criteria, candidates)
  require every i in 0..indexes.size {
    every j in 0..indexes.size {
      beats_at(criteria, candidates, indexes[i], indexes[j]) == (i < j)
    }
  }

  claim every i, index in indexes {
    0 <= index < candidates.size and place(criteria, candidates, candidates[index]) == ahead + i
  }

  prove every i in 0..indexes.size {
    indexes.count(other => beats_at(criteria, candidates, other, indexes[i])) == i
  }
}

// Whether they're sorted by bucket, and then by id.
spec fn are_in_final_order(contenders: [Contender], candidates: [Candidate]) -> Bool {
  (every contender in contenders { contender.index < candidates.size })
    and every j in 0..contenders.size {
      every i in 0..j {
        (contenders[i].bucket, candidates[contenders[i].index].id)
          <= (contenders[j].bucket, candidates[contenders[j].index].id)
      }
    }
}

proof fn ids_break_the_ties(
  contenders: [Contender],
  ahead: Int,
  criteria: [Criterion],
  candidates: [Candidate],
) {
  require have_unique_ids(candidates), are_bucketed(contenders, criteria, criteria.size, candidates)
  require are_placed(indexes_of(contenders), ahead, criteria, candidates)
  require are_in_final_order(contenders, candidates)
  claim every i, contender in contenders {
    place(criteria, candidates, candidates[contender.index]) == ahead + i
  }

  sorted_contenders_are_in_place(indexes_of(contenders), ahead, criteria, candidates)
}

// Why the buckets that are kept are just the groups that reach the page.

// Whether every bucket has a member whose index is in start..end.
spec fn all_buckets_reach(contenders: [Contender], start: Int, end: Int) -> Bool {
  0 <= start < end <= contenders.size
    and are_in_bucket_order(contenders)
    and contenders[0].bucket == contenders[start].bucket
    and contenders[end - 1].bucket == contenders[contenders.size - 1].bucket
}

proof fn kept_groups_reach_the_page(
  contenders: [Contender],
  ahead: Int,
  criteria: [Criterion],
  count: Int,
  candidates: [Candidate],
  start: Int,
  end: Int,
) {
  require have_unique_ids(candidates), are_bucketed(contenders, criteria, count, candidates)
  require are_placed(indexes_of(contenders), ahead, criteria, candidates)
  require all_buckets_reach(contenders, start - ahead, end - ahead)
  claim every contender in contenders {
    contender.index < candidates.size
      and group_reaches(criteria, count, candidates, candidates[contender.index], start, end)
  }

  prove every i in 0..contenders.size {
    contenders[i].index < candidates.size
      and group_reaches(criteria, count, candidates, candidates[contenders[i].index], start, end)
  } by {
    at = max(start - ahead, min(i, end - ahead - 1))
    a_bucket_fills_its_places(contenders, at, ahead, criteria, count, candidates)
  }
}

// The place that goes with an index is taken by a member of the bucket that has that index.
proof fn a_bucket_fills_its_places(
  contenders: [Contender],
  at: Int,
  ahead: Int,
  criteria: [Criterion],
  count: Int,
  candidates: [Candidate],
) {
  require have_unique_ids(candidates), are_bucketed(contenders, criteria, count, candidates)
  require are_placed(indexes_of(contenders), ahead, criteria, candidates)
  require are_in_bucket_order(contenders), 0 <= at < contenders.size
  claim any member in contenders {
    member.index < candidates.size
      and member.bucket == contenders[at].bucket
      and place(criteria, candidates, candidates[member.index]) == ahead + at
  }

  indexes = indexes_of(contenders)
  each_place_is_taken(indexes, at, ahead, criteria, candidates)
  earlier_buckets_beat_later_ones(contenders, criteria, count, candidates)
  if indexes.find_where(index => place_at(criteria, candidates, index) == ahead + at) is some(j) {
    prove indexes.count(other => beats_at(criteria, candidates, other, indexes[j])) == at
    if contenders[j].bucket < contenders[at].bucket {
      prove j < at
      few_beat_an_early_bucket(indexes, j, at, criteria, candidates)
    } else if contenders[j].bucket > contenders[at].bucket {
      count_splits(indexes, at + 1, indexes.size, indexes[j], criteria, candidates)
    }
  }
}

proof fn few_beat_an_early_bucket(
  indexes: [Int],
  j: Int,
  at: Int,
  criteria: [Criterion],
  candidates: [Candidate],
) {
  require 0 <= j < at <= indexes.size
  require every k in at..indexes.size { not beats_at(criteria, candidates, indexes[k], indexes[j]) }
  claim indexes.count(other => beats_at(criteria, candidates, other, indexes[j])) < at
}

spec fn place_at(criteria: [Criterion], candidates: [Candidate], index: Int) -> Int {
  if 0 <= index < candidates.size { place(criteria, candidates, candidates[index]) } else { -1 }
}

proof fn each_place_is_taken(
  indexes: [Int],
  at: Int,
  ahead: Int,
  criteria: [Criterion],
  candidates: [Candidate],
) {
  require have_unique_ids(candidates), are_placed(indexes, ahead, criteria, candidates)
  require 0 <= at < indexes.size
  claim any index in indexes { place_at(criteria, candidates, index) == ahead + at }

  prove every j in 0..indexes.size {
    every i in 0..j {
      place_at(criteria, candidates, indexes[i]) != place_at(criteria, candidates, indexes[j])
    }
  } by {
    rules.places_follow_the_order(
      criteria,
      candidates,
      candidates[indexes[i]],
      candidates[indexes[j]],
    )
  }

  pigeonhole_in_range(
    indexes,
    index => place_at(criteria, candidates, index),
    ahead,
    ahead + indexes.size,
  )
}
