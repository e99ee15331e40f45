// Finds the candidates on one page of the shown list, in which no family has more than `cap`.
//
// Which of a bucket's members are shown depends on the later criteria, but how many doesn't: each
// family shows as many as the earlier buckets left it room for. So a family's first members, in
// whatever order they happen to be within their buckets, can stand in for its best. They say which
// buckets reach the page, and nobody in the other buckets has to be scored again.

part of buckets

// Selects the candidates whose places in the shown list are in start..end. `families` has the
// number of each candidate's family.
internal fn select_shown(
  criteria: [Criterion],
  candidates: [Candidate],
  families: [Size],
  cap: Size,
  start: Size,
  end: Size,
) -> Selection {
  var contenders = List.filled_by(candidates.size, index => Contender { index })
  var room = List.filled(families.size, cap)  // How many of each family's contenders may be shown.
  var scored = List<Size>()
  var ahead: Size = 0  // How many shown candidates were dropped for coming before the page.
  for level in 0..criteria.size {
    scored.push(contenders.size)
    score_all(edit contenders, criteria, level, candidates)
    split_buckets(edit contenders, criteria, level, candidates)
    ahead += keep_buckets_on_page(edit contenders, families, edit room, start - ahead, end - ahead)
  }

  // Now that nobody ties, a family's first members are its best.
  contenders.sort_by(contender => (contender.bucket, candidates[contender.index].id))
  shown = first_members(contenders, families, room)
  indexes = shown[start - ahead..end - ahead].map(contender => contender.index)
  Selection { indexes, scored }
}

// Returns the first contenders of each family, as many as it has room for, in the same order. They
// have only their indexes and buckets.
fn first_members(
  contenders: [Contender],
  families: [Size],
  take room: List<Size>,
) -> List<Contender> {
  proved require all_have_families(contenders, families), room.size == families.size
  claim identical(result, firsts_of(contenders, families, old room))

  var firsts = List<Contender>()
  for at, contender in contenders {
    invariant identical(firsts, firsts_of(contenders[..at], families, old room))
    invariant room.size == families.size and every number, left in room {
      left == max((old room)[number] - count_in(contenders[..at], families, number), 0)
    }

    family = families[contender.index]
    if room[family] > 0 {
      room[family] -= 1
      firsts.push(Contender { index: contender.index, bucket: contender.bucket })
    }
  }

  firsts
}

// Drops the buckets that have none of the shown contenders in start..end, and returns how many
// shown ones it dropped from the front.
fn keep_buckets_on_page(
  edit contenders: List<Contender>,
  families: [Size],
  edit room: List<Size>,
  start: Size,
  end: Size,
) -> Size {
  var stand_ins = first_members(contenders, families, room)
  dropped = keep_buckets_that_reach(edit stand_ins, start, end)
  on_page = Set.of(stand_ins.map(stand_in => stand_in.bucket))
  contenders.retain(contender => on_page.has(contender.bucket))
  room = count_members(stand_ins.map(stand_in => families[stand_in.index]), families.size)
  dropped
}
