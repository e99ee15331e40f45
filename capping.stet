// Finds the candidates on one page of the shown list, in which no family has more than `cap`.
//
// Which of a bucket's members are shown depends on the later criteria, but how many doesn't: each
// family shows as many as the earlier buckets left it room for. So a family's first members, in
// whatever order they happen to be within their buckets, are stand-ins for its best. They say which
// buckets reach the page, and nobody in the other buckets has to be scored again.

part of buckets

// Selects the candidates whose places in the shown list are in start..end. `families` has the
// number of each candidate's family.
internal fn select_shown(
  criteria: [Criterion],
  candidates: [Candidate],
  attribute: ProofOnly<Str>,
  families: [Size],
  cap: Size,
  start: Size,
  end: Size,
) -> Selection {
  spec search = Search { criteria, candidates, attribute, cap }

  proved require start < end <= search.shown().size, are_families_of(families, search)
  claim result.indexes.size == end - start
  claim every i, index in result.indexes {
    index < candidates.size and search.shows_in_place(candidates[index], start + i)
  }

  claim before Contender.face(_, faced, level, candidate) {
    faced == criteria and group_reaches(criteria, level, search.shown(), candidate, start, end)
  }

  claim Contender.face.calls.size == result.scored.sum(), result.scored.size == criteria.size

  var contenders = List.filled_by(candidates.size, index => Contender { index })
  var room = List.filled(families.size, cap)  // How many of each family's contenders may be shown.
  var scored = List<Size>()
  var ahead: Size = 0  // How many shown candidates were dropped for coming before the page.
  proof nobody_is_dropped_at_first(contenders, room, start, end, families, search)

  for level in 0..criteria.size {
    // Each contender's choices and bucket are right for the criteria so far.
    invariant are_current(contenders, criteria, level, candidates)
    invariant are_bucketed(contenders, criteria, level, candidates)

    // `room` and `ahead` make up for those that were dropped.
    invariant account_for_the_rest(contenders, room, ahead, families, search)

    // No bucket is left that the page doesn't need.
    invariant all_buckets_are_on_page(contenders, start - ahead, end - ahead, search)
    invariant ahead <= start, end - ahead <= only_shown(contenders, search).size

    proof kept_groups_have_a_result(contenders, room, ahead, level, start, end, families, search)
    spec unsplit = contenders
    scored.push(contenders.size)
    score_all(edit contenders, criteria, level, candidates)
    split_buckets(edit contenders, criteria, level, candidates)
    proof reordering_drops_nobody(unsplit, contenders, room, ahead, families, search)

    spec split = contenders
    spec room_before = room
    proof stand_ins_match_the_shown(split, families, room, search, level + 1)
    dropped = keep_buckets_on_page(edit contenders, families, edit room, start - ahead, end - ahead)
    proof trimming_keeps_the_page(
      split,
      room_before,
      contenders,
      room,
      ahead,
      level + 1,
      start - ahead,
      end - ahead,
      dropped,
      families,
      search,
    )
    ahead += dropped
  }

  // Now that nobody ties, the stand-ins are the very candidates that are shown.
  spec tied = contenders
  contenders.sort_by(contender => (contender.bucket, candidates[contender.index].id))
  proof reordering_drops_nobody(tied, contenders, room, ahead, families, search)
  proof sorted_stand_ins_are_in_place(contenders, room, ahead, families, search)
  stand_ins = find_stand_ins(contenders, families, room)
  indexes = stand_ins[start - ahead..end - ahead].map(stand_in => stand_in.index)
  Selection { indexes, scored }
}

// Returns the first contenders of each family, as many as it has room for, in the same order. They
// have only their indexes and buckets.
fn find_stand_ins(
  contenders: [Contender],
  families: [Size],
  take room: List<Size>,
) -> List<Contender> {
  proved require all_have_families(contenders, families), room.size == families.size
  claim identical(result, stand_ins_of(contenders, families, old room))

  var stand_ins = List<Contender>()
  for at, contender in contenders {
    invariant room.size == families.size and every number, left in room {
      left == max((old room)[number] - count_in(contenders[..at], families, number), 0)
    }

    family = families[contender.index]
    if room[family] > 0 {
      room[family] -= 1
      stand_ins.push(Contender { index: contender.index, bucket: contender.bucket })
    }
  }

  stand_ins
}

// Drops the buckets that have none of the shown contenders in start..end, and returns how many
// shown ones it dropped from the front.
fn keep_buckets_on_page(
  edit contenders: List<Contender>,
  families: [Size],
  edit room: List<Size>,
  start: Size,
  end: Size,
) -> Size {
  spec untrimmed = stand_ins_of(old contenders, families, old room)

  proved require all_have_families(contenders, families), room.size == families.size
  proved require are_in_bucket_order(contenders)
  proved require start < end <= stand_ins_of(contenders, families, room).size
  claim is_trimming(untrimmed, old contenders, contenders, room, families, start, end, result)
  claim every kept in contenders {
    any contender in old contenders { identical(kept, contender) }
  }

  proof stand_ins_are_in_order(contenders, families, room)
  var stand_ins = find_stand_ins(contenders, families, room)
  dropped = keep_buckets_that_reach(edit stand_ins, start, end)
  on_page = Set.of(stand_ins.map(stand_in => stand_in.bucket))
  contenders.retain(contender => on_page.has(contender.bucket))
  room = count_members(stand_ins.map(stand_in => families[stand_in.index]), families.size)
  prove are_buckets_that_reach(untrimmed, dropped, dropped + stand_ins.size, start, end)
  prove are_kept_for(stand_ins, old contenders, contenders, room, families) by {
    filter_same(
      old contenders,
      contender => on_page.has(contender.bucket),
      contender => has_bucket(stand_ins, contender.bucket),
    )
  }

  dropped
}
