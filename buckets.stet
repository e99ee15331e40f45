// Finds the candidates on one page. They all start in one bucket, and each criterion splits the
// buckets into finer ones. A bucket that lies wholly before or after the page is dropped, so the
// later criteria never look at its members.

part capping, contenders, proofs/buckets, proofs/capping, proofs/stand_ins

import ./choices { Choices }
import ./criteria { Candidate, Criterion, Value }
import ./families { are_family_numbers, count_members, size_says_who_is_shown }
import ./narrowing { are_survivors, surviving_choices }
import ./proofs/counting
import ./rules { Search, beats, best_score, group_reaches, have_unique_ids, leads, place, ties }

internal data Selection {
  // The page's candidates, best first, by their indexes.
  indexes: List<Size>,
  // How many candidates were scored on each criterion.
  scored: List<Size>,
}

// Selects the candidates whose places in the full ranking are in start..end.
internal fn select(
  criteria: [Criterion],
  candidates: [Candidate],
  start: Size,
  end: Size,
) -> Selection {
  proved require start < end <= candidates.size, have_unique_ids(candidates)
  claim result.indexes.size == end - start
  claim every i, index in result.indexes {
    index < candidates.size and place(criteria, candidates, candidates[index]) == start + i
  }

  claim before Contender.face(_, faced, level, candidate) {
    faced == criteria and group_reaches(criteria, level, candidates, candidate, start, end)
  }

  claim before Contender.face(_, _, _, candidate) {
    any each in candidates { identical(each, candidate) }
  }

  claim Contender.face.calls.size == result.scored.sum(), result.scored.size == criteria.size

  var contenders = List.filled_by(candidates.size, index => Contender { index })
  var scored = List<Size>()
  var ahead: Size = 0  // How many candidates were dropped for coming before the page.

  for level in 0..criteria.size {
    invariant are_current(contenders, criteria, level, candidates)
    invariant are_bucketed(contenders, criteria, level, candidates)
    invariant are_placed(indexes_of(contenders), ahead, criteria, candidates)

    // No bucket is left that the page doesn't need.
    invariant all_buckets_reach(contenders, start - ahead, end - ahead)

    proof kept_groups_reach_the_page(contenders, ahead, criteria, level, candidates, start, end)
    scored.push(contenders.size)
    score_all(edit contenders, criteria, level, candidates)
    split_buckets(edit contenders, criteria, level, candidates)

    spec split = contenders
    dropped = keep_buckets_that_reach(edit contenders, start - ahead, end - ahead)
    proof earlier_buckets_beat_later_ones(split, criteria, level + 1, candidates)
    proof trimming_keeps_places(
      indexes_of(split),
      dropped,
      dropped + contenders.size,
      ahead,
      criteria,
      candidates,
    )
    ahead += dropped
  }

  spec tied = contenders
  contenders.sort_by(contender => (contender.bucket, candidates[contender.index].id))
  proof reordering_keeps_places(
    indexes_of(tied),
    indexes_of(contenders),
    ahead,
    criteria,
    candidates,
  )
  proof ids_break_the_ties(contenders, ahead, criteria, candidates)
  indexes = contenders[start - ahead..end - ahead].map(contender => contender.index)
  Selection { indexes, scored }
}

fn score_all(
  edit contenders: [Contender],
  criteria: [Criterion],
  level: Size,
  candidates: [Candidate],
) {
  proved require level < criteria.size, are_current(contenders, criteria, level, candidates)
  claim are_current(contenders, criteria, level + 1, candidates)
  claim are_scored(contenders, criteria, level, candidates)
  claim indexes_of(contenders) == indexes_of(old contenders)
  claim if are_bucketed(old contenders, criteria, level, candidates) {
    are_bucketed(contenders, criteria, level, candidates)
  }

  claim Contender.face.calls.size == contenders.size
  claim before Contender.face(_, faced, faced_level, candidate) {
    faced == criteria
      and faced_level == level
      and any contender in old contenders { identical(candidate, candidates[contender.index]) }
  }

  for edit contender in contenders { contender.face(criteria, level, candidates[contender.index]) }
}

// Orders each bucket by its members' latest scores, and gives each score a bucket of its own.
fn split_buckets(
  edit contenders: [Contender],
  criteria: [Criterion],
  level: Size,
  candidates: [Candidate],
) {
  proved require are_scored(contenders, criteria, level, candidates)
  proved require are_bucketed(contenders, criteria, level, candidates)
  proved require are_current(contenders, criteria, level + 1, candidates)
  claim are_bucketed(contenders, criteria, level + 1, candidates), are_in_bucket_order(contenders)
  claim are_current(contenders, criteria, level + 1, candidates)
  claim is_permutation(indexes_of(contenders), indexes_of(old contenders))

  criterion = criteria[level]
  contenders.sort_with((a, b) => is_ahead(a, b, criterion))
  spec sorted = contenders
  renumber_buckets(edit contenders, criterion)
  proof renumbering_refines_buckets(sorted, contenders, criteria, level, candidates)
}

// A new bucket's number is the index of its first member.
fn renumber_buckets(edit contenders: [Contender], criterion: Criterion) {
  proved require contenders.sorted((a, b) => goes_before(a, b, criterion))
  claim is_renumbering(old contenders, contenders, criterion), are_in_bucket_order(contenders)

  var numbers = List<Size>(), first: Size = 0
  for i, contender in contenders {
    invariant numbers.size == i, first <= i, first < i or i == 0
    invariant every j in 0..i {
      numbers[j] <= first
        and (numbers[j] < first) == is_ahead(contenders[j], contenders[first], criterion)
    }

    invariant every j in 0..i {
      every k in 0..i {
        (numbers[j] < numbers[k]) == is_ahead(contenders[j], contenders[k], criterion)
      }
    }

    if is_ahead(contenders[first], contender, criterion) { first = i }
    numbers.push(first)
  }

  for i, edit contender in contenders { contender.bucket = numbers[i] }
}

fn is_ahead(a: Contender, b: Contender, criterion: Criterion) -> Bool {
  a.bucket < b.bucket or (a.bucket == b.bucket and criterion.prefers(a.score, b.score))
}

// Drops the buckets that have no member in start..end, and returns how many contenders it dropped
// from the front.
fn keep_buckets_that_reach(edit contenders: List<Contender>, start: Size, end: Size) -> Size {
  proved require start < end <= contenders.size, are_in_bucket_order(contenders)
  claim result <= start, end <= result + contenders.size <= old contenders.size
  claim identical(contenders, (old contenders)[result..result + contenders.size])
  claim every i, contender in old contenders {
    (i < result) == (contender.bucket < (old contenders)[start].bucket)
      and (i < result + contenders.size) == (contender.bucket <= (old contenders)[end - 1].bucket)
  }

  first_bucket = contenders[start].bucket
  last_bucket = contenders[end - 1].bucket
  from = contenders.partition_point(contender => contender.bucket < first_bucket)
  to = contenders.partition_point(contender => contender.bucket <= last_bucket)
  contenders.truncate(to)
  contenders.remove_range(0, from)
  from
}
