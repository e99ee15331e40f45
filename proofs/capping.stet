// Why a capped page has the right places. The contenders that are shown go through just the steps
// that `select` would take if it were given only the shown candidates, so its lemmas apply to them.

part of buckets

// The contenders that are shown, by their indexes among the shown candidates.
spec fn as_shown(contenders: [Contender], search: Search) -> [Contender] {
  only_shown(contenders, search).map(contender => {
    unscored(search.shown_index(contender.index), contender.bucket)
  })
}

// Whether `room` and `ahead` make up for all the candidates that were dropped.
spec fn account_for_the_rest(
  contenders: [Contender],
  room: [Size],
  ahead: Int,
  families: [Size],
  search: Search,
) -> Bool {
  opaque
  is_room(room, contenders, families, search)
    and are_placed(indexes_of(as_shown(contenders, search)), ahead, search.criteria, search.shown())
}

// Whether every bucket has one of the shown contenders that are in start..end.
spec fn all_buckets_are_on_page(
  contenders: [Contender],
  start: Int,
  end: Int,
  search: Search,
) -> Bool {
  opaque
  shown = only_shown(contenders, search)
  all_buckets_reach(shown, start, end)
    and every contender in contenders { has_bucket(shown, contender.bucket) }
}

spec fn has_bucket(contenders: [Contender], bucket: Int) -> Bool {
  any contender in contenders { contender.bucket == bucket }
}

proof fn nobody_is_dropped_at_first(
  contenders: [Contender],
  room: [Size],
  start: Int,
  end: Int,
  families: [Size],
  search: Search,
) {
  require are_families_of(families, search),
    search.cap >= 0,
    0 <= start < end <= search.shown().size
  require contenders.size == search.candidates.size
  require room.size == families.size, every most in room { most == search.cap }
  require every i, contender in contenders { contender.index == i and contender.bucket == 0 }
  claim account_for_the_rest(contenders, room, 0, families, search)
  claim all_buckets_are_on_page(contenders, start, end, search)

  shown_indexes_count_up(contenders, search)
  rules.filter_keeps_ids_unique(search.candidates, candidate => search.shows(candidate))
  all_are_placed(indexes_of(as_shown(contenders, search)), search.criteria, search.shown())
  prove every family, most in room {
    count_in(only_shown(contenders, search), families, family)
      == min(count_in(contenders, families, family), most)
  } by {
    size_says_who_is_shown(search, families, family)
    counting.matching_items_count_alike(
      contenders,
      contender => family_number(contender, families) == family,
      families,
      each => each == family,
    )
    counting.matching_items_count_alike(
      contenders,
      contender => family_number(contender, families) == family
        and search.shows_at(contender.index),
      range_list(0, families.size),
      i => families.get(i) == family and search.shows_at(i),
    )
  }
}

proof fn all_are_placed(indexes: [Int], criteria: [Criterion], candidates: [Candidate]) {
  require indexes.size == candidates.size, every i, index in indexes { index == i }
  claim are_placed(indexes, 0, criteria, candidates)
}

proof fn shown_indexes_count_up(contenders: [Contender], search: Search) {
  require contenders.size <= search.candidates.size
  require every i, contender in contenders { contender.index == i }
  decreases contenders.size
  claim only_shown(contenders, search).size == search.shown_index(contenders.size)
  claim every i, contender in only_shown(contenders, search) {
    search.shown_index(contender.index) == i
  }

  if contenders.size > 0 {
    shown_indexes_count_up(contenders[..contenders.size - 1], search)
  }
}

proof fn reordering_drops_nobody(
  before: [Contender],
  after: [Contender],
  room: [Size],
  ahead: Int,
  families: [Size],
  search: Search,
) {
  require account_for_the_rest(before, room, ahead, families, search)
  require is_permutation(indexes_of(after), indexes_of(before))
  claim account_for_the_rest(after, room, ahead, families, search)
  claim only_shown(after, search).size == only_shown(before, search).size

  (shown_before, shown_after) = (only_shown(before, search), only_shown(after, search))
  only_indexes_say_who_is_shown(before, search)
  only_indexes_say_who_is_shown(after, search)
  reordering_keeps_places(
    indexes_of(as_shown(before, search)),
    indexes_of(as_shown(after, search)),
    ahead,
    search.criteria,
    search.shown(),
  )
  reordering_keeps_counts(before, after, families)
  reordering_keeps_counts(shown_before, shown_after, families)
}

proof fn only_indexes_say_who_is_shown(contenders: [Contender], search: Search) {
  spec shown = indexes_of(only_shown(contenders, search))

  claim shown == indexes_of(contenders).filter(index => search.shows_at(index))
  claim indexes_of(as_shown(contenders, search)) == shown.map(index => search.shown_index(index))
}

proof fn reordering_keeps_counts(before: [Contender], after: [Contender], families: [Size]) {
  require is_permutation(indexes_of(after), indexes_of(before))
  claim every family in 0..families.size {
    count_in(after, families, family) == count_in(before, families, family)
  } by {
    prove count_in(after, families, family)
      == indexes_of(after).count(index => families.get(index) == family)
  }
}

proof fn the_shown_keep_their_buckets(
  contenders: [Contender],
  count: Int,
  families: [Size],
  search: Search,
) {
  require are_families_of(families, search)
  require are_bucketed(contenders, search.criteria, count, search.candidates)
  claim have_unique_ids(search.shown())
  claim are_bucketed(as_shown(contenders, search), search.criteria, count, search.shown())

  rules.shown_indexes_find_the_shown(search)
  prove are_bucketed(only_shown(contenders, search), search.criteria, count, search.candidates)
}

proof fn kept_groups_have_a_result(
  contenders: [Contender],
  room: [Size],
  ahead: Int,
  count: Int,
  start: Int,
  end: Int,
  families: [Size],
  search: Search,
) {
  require are_families_of(families, search),
    account_for_the_rest(contenders, room, ahead, families, search)
  require are_bucketed(contenders, search.criteria, count, search.candidates)
  require all_buckets_are_on_page(contenders, start - ahead, end - ahead, search)
  claim every contender in contenders {
    contender.index < search.candidates.size
      and group_reaches(
        search.criteria,
        count,
        search.shown(),
        search.candidates[contender.index],
        start,
        end,
      )
  }

  shown = only_shown(contenders, search)
  the_shown_keep_their_buckets(contenders, count, families, search)
  kept_groups_reach_the_page(
    as_shown(contenders, search),
    ahead,
    search.criteria,
    count,
    search.shown(),
    start,
    end,
  )
  rules.shown_indexes_find_the_shown(search)
  prove every contender in contenders {
    contender.index < search.candidates.size
      and group_reaches(
        search.criteria,
        count,
        search.shown(),
        search.candidates[contender.index],
        start,
        end,
      )
  } by {
    if shown.find_where(other => other.bucket == contender.bucket) is some(i) {
      prove buckets_agree(shown[i], contender, search.criteria, count, search.candidates)
      prove group_reaches(
        search.criteria,
        count,
        search.shown(),
        search.shown()[as_shown(contenders, search)[i].index],
        start,
        end,
      )
    }
  }
}

// Whether from..to has just the buckets that have a member in start..end.
spec fn are_buckets_that_reach(
  contenders: [Contender],
  from: Int,
  to: Int,
  start: Int,
  end: Int,
) -> Bool {
  0 <= from <= start < end <= to <= contenders.size and every i, contender in contenders {
    (i < from) == (contender.bucket < contenders[start].bucket)
      and (i < to) == (contender.bucket <= contenders[end - 1].bucket)
  }
}

// Whether just these stand-ins' buckets were kept, with room for as many of each family.
spec fn are_kept_for(
  stand_ins: [Contender],
  before: [Contender],
  after: [Contender],
  room: [Size],
  families: [Size],
) -> Bool {
  identical(after, before.filter(contender => has_bucket(stand_ins, contender.bucket)))
    and room.size == families.size
    and every family, most in room { most == count_in(stand_ins, families, family) }
}

spec fn is_trimming(
  stand_ins: [Contender],
  before: [Contender],
  after: [Contender],
  room: [Size],
  families: [Size],
  start: Int,
  end: Int,
  dropped: Int,
) -> Bool {
  opaque
  any to in 0..=stand_ins.size {
    are_buckets_that_reach(stand_ins, dropped, to, start, end)
      and are_kept_for(stand_ins[dropped..to], before, after, room, families)
  }
}

proof fn stand_ins_trim_as_the_shown_would(
  stand_ins: [Contender],
  shown: [Contender],
  before: [Contender],
  after: [Contender],
  room: [Size],
  families: [Size],
  start: Int,
  end: Int,
  from: Int,
  to: Int,
) {
  require stand_in_for(stand_ins, shown, families),
    are_buckets_that_reach(stand_ins, from, to, start, end)
  require are_kept_for(stand_ins[from..to], before, after, room, families)
  claim are_buckets_that_reach(shown, from, to, start, end)
    and are_kept_for(shown[from..to], before, after, room, families)

  filter_same(
    before,
    contender => has_bucket(stand_ins[from..to], contender.bucket),
    contender => has_bucket(shown[from..to], contender.bucket),
  )
  prove every family in 0..families.size {
    count_in(stand_ins[from..to], families, family) == count_in(shown[from..to], families, family)
  } by {
    kept_count_is_a_difference(stand_ins, from, to, start, end, families, family)
    kept_count_is_a_difference(shown, from, to, start, end, families, family)
  }
}

proof fn kept_count_is_a_difference(
  contenders: [Contender],
  from: Int,
  to: Int,
  start: Int,
  end: Int,
  families: [Size],
  family: Int,
) {
  require are_buckets_that_reach(contenders, from, to, start, end)
  claim count_in(contenders[from..to], families, family)
    == count_ahead(contenders, families, family, contenders[end - 1].bucket + 1)
      - count_ahead(contenders, families, family, contenders[start].bucket)

  earlier_buckets_are_a_prefix(contenders, from, contenders[start].bucket, families, family)
  earlier_buckets_are_a_prefix(contenders, to, contenders[end - 1].bucket + 1, families, family)
}

proof fn earlier_buckets_are_a_prefix(
  contenders: [Contender],
  at: Int,
  bucket: Int,
  families: [Size],
  family: Int,
) {
  require 0 <= at <= contenders.size,
    every i, contender in contenders { (i < at) == (contender.bucket < bucket) }
  claim count_ahead(contenders, families, family, bucket)
    == count_in(contenders[..at], families, family)
}

proof fn the_kept_buckets_keep_their_shown(
  before: [Contender],
  after: [Contender],
  from: Int,
  to: Int,
  start: Int,
  end: Int,
  search: Search,
) {
  require are_buckets_that_reach(only_shown(before, search), from, to, start, end)
  require identical(
    after,
    before.filter(contender => has_bucket(only_shown(before, search)[from..to], contender.bucket)),
  )
  claim identical(only_shown(after, search), only_shown(before, search)[from..to])

  shown = only_shown(before, search)
  kept = shown[from..to]
  counting.filters_commute(
    before,
    contender => has_bucket(kept, contender.bucket),
    contender => search.shows_at(contender.index),
  )
  counting.filter_keeps_a_slice(shown, contender => has_bucket(kept, contender.bucket), from, to)
}

proof fn trimming_the_shown_keeps_the_page(
  before: [Contender],
  after: [Contender],
  room: [Size],
  ahead: Int,
  count: Int,
  start: Int,
  end: Int,
  from: Int,
  to: Int,
  families: [Size],
  search: Search,
) {
  require are_families_of(families, search), are_in_bucket_order(before)
  require are_bucketed(before, search.criteria, count, search.candidates)
  require are_placed(indexes_of(as_shown(before, search)), ahead, search.criteria, search.shown())
  require are_buckets_that_reach(only_shown(before, search), from, to, start, end)
  require are_kept_for(only_shown(before, search)[from..to], before, after, room, families)
  claim account_for_the_rest(after, room, ahead + from, families, search)
  claim all_buckets_are_on_page(after, start - from, end - from, search)

  shown = as_shown(before, search)
  the_kept_buckets_keep_their_shown(before, after, from, to, start, end, search)
  prove are_placed(indexes_of(shown)[from..to], ahead + from, search.criteria, search.shown()) by {
    the_shown_keep_their_buckets(before, count, families, search)
    earlier_buckets_beat_later_ones(shown, search.criteria, count, search.shown())
    trimming_keeps_places(indexes_of(shown), from, to, ahead, search.criteria, search.shown())
  }

  prove indexes_of(as_shown(after, search)) == indexes_of(shown)[from..to]
  prove are_in_bucket_order(only_shown(before, search))
}

proof fn trimming_keeps_the_page(
  before: [Contender],
  room_before: [Size],
  after: [Contender],
  room: [Size],
  ahead: Int,
  count: Int,
  start: Int,
  end: Int,
  dropped: Int,
  families: [Size],
  search: Search,
) {
  require are_families_of(families, search), are_in_bucket_order(before)
  require are_bucketed(before, search.criteria, count, search.candidates)
  require account_for_the_rest(before, room_before, ahead, families, search)
  require is_trimming(
    stand_ins_of(before, families, room_before),
    before,
    after,
    room,
    families,
    start,
    end,
    dropped,
  )
  claim account_for_the_rest(after, room, ahead + dropped, families, search)
  claim all_buckets_are_on_page(after, start - dropped, end - dropped, search)
  claim dropped <= start, end - dropped <= only_shown(after, search).size

  stand_ins = stand_ins_of(before, families, room_before)
  stand_ins_match_the_shown(before, families, room_before, search, count)
  prove every to in 0..=stand_ins.size {
    if are_buckets_that_reach(stand_ins, dropped, to, start, end)
        and are_kept_for(stand_ins[dropped..to], before, after, room, families) {
      account_for_the_rest(after, room, ahead + dropped, families, search)
        and all_buckets_are_on_page(after, start - dropped, end - dropped, search)
    }
  } by {
    stand_ins_trim_as_the_shown_would(
      stand_ins,
      only_shown(before, search),
      before,
      after,
      room,
      families,
      start,
      end,
      dropped,
      to,
    )
    trimming_the_shown_keeps_the_page(
      before, after, room, ahead, count, start, end, dropped, to, families, search,
    )
  }
}

// Once the ids have broken the last ties, the stand-ins are the shown contenders themselves.

proof fn a_stand_in_is_shown(
  contenders: [Contender],
  at: Int,
  room: [Size],
  families: [Size],
  search: Search,
) {
  require are_families_of(families, search), is_room(room, contenders, families, search)
  require are_bucketed(contenders, search.criteria, search.criteria.size, search.candidates)
  require are_in_final_order(contenders, search.candidates), 0 <= at < contenders.size
  claim is_stand_in(at, contenders, families, room) == search.shows_at(contenders[at].index)

  family = family_number(contenders[at], families)
  prove every j in 0..contenders.size {
    every i in 0..j {
      if family_number(contenders[i], families) == family_number(contenders[j], families)
          and search.shows_at(contenders[j].index) {
        search.shows_at(contenders[i].index)
      }
    }
  } by {
    if contenders[i].index != contenders[j].index {
      a_better_sibling_is_shown_too(contenders[i], contenders[j], families, search)
    }
  }

  counting.an_item_is_chosen_if_there_is_room(
    contenders,
    contender => family_number(contender, families) == family,
    contender => search.shows_at(contender.index),
    room[family],
    at,
  )
}

proof fn stand_ins_are_the_shown(
  contenders: [Contender],
  room: [Size],
  families: [Size],
  search: Search,
) {
  require every at, contender in contenders {
    is_stand_in(at, contenders, families, room) == search.shows_at(contender.index)
  }

  decreases contenders.size
  claim indexes_of(stand_ins_of(contenders, families, room))
    == indexes_of(only_shown(contenders, search))

  if contenders.size > 0 {
    stand_ins_are_the_shown(contenders[..contenders.size - 1], room, families, search)
  }
}

proof fn sorted_stand_ins_are_in_place(
  contenders: [Contender],
  room: [Size],
  ahead: Int,
  families: [Size],
  search: Search,
) {
  require are_families_of(families, search),
    account_for_the_rest(contenders, room, ahead, families, search)
  require are_bucketed(contenders, search.criteria, search.criteria.size, search.candidates)
  require are_in_final_order(contenders, search.candidates)
  claim stand_ins_of(contenders, families, room).size == only_shown(contenders, search).size
  claim every i, stand_in in stand_ins_of(contenders, families, room) {
    stand_in.index < search.candidates.size
      and search.shows_in_place(search.candidates[stand_in.index], ahead + i)
  }

  prove every at, contender in contenders {
    is_stand_in(at, contenders, families, room) == search.shows_at(contender.index)
  } by {
    a_stand_in_is_shown(contenders, at, room, families, search)
  }

  stand_ins_are_the_shown(contenders, room, families, search)
  the_shown_keep_their_buckets(contenders, search.criteria.size, families, search)
  rules.shown_indexes_find_the_shown(search)
  prove are_in_final_order(only_shown(contenders, search), search.candidates)
  ids_break_the_ties(as_shown(contenders, search), ahead, search.criteria, search.shown())
}
