// Why each family's stand-ins are in the same buckets as the members that it shows.

part of buckets

spec fn family_number(contender: Contender, families: [Size]) -> Int {
  if contender.index < families.size { families[contender.index] } else { -1 }
}

spec fn count_in(contenders: [Contender], families: [Size], family: Int) -> Int {
  contenders.count(contender => family_number(contender, families) == family)
}

// How many of a family are in the buckets before this one.
spec fn count_ahead(contenders: [Contender], families: [Size], family: Int, bucket: Int) -> Int {
  contenders.count(
    contender => family_number(contender, families) == family and contender.bucket < bucket
  )
}

spec fn only_shown(contenders: [Contender], search: Search) -> [Contender] {
  contenders.filter(contender => search.shows_at(contender.index))
}

spec fn all_have_families(contenders: [Contender], families: [Size]) -> Bool {
  every contender in contenders { 0 <= family_number(contender, families) < families.size }
}

// Whether each family shows as many of its contenders as it has room for.
spec fn is_room(room: [Size], contenders: [Contender], families: [Size], search: Search) -> Bool {
  opaque
  room.size == families.size and every family, most in room {
    count_in(only_shown(contenders, search), families, family)
      == min(count_in(contenders, families, family), most)
  }
}

// Whether a contender's family still has room after those that are before it in the list.
spec fn is_stand_in(at: Int, contenders: [Contender], families: [Size], room: [Size]) -> Bool {
  require 0 <= at < contenders.size

  family = family_number(contenders[at], families)
  0 <= family < room.size and count_in(contenders[..at], families, family) < room[family]
}

spec fn stand_ins_of(contenders: [Contender], families: [Size], room: [Size]) -> [Contender] {
  claim every stand_in in result {
    any contender in contenders {
      stand_in.index == contender.index and stand_in.bucket == contender.bucket
    }
  }

  last = contenders.last() else return []
  earlier = stand_ins_of(contenders[..contenders.size - 1], families, room)
  if not is_stand_in(contenders.size - 1, contenders, families, room) { return earlier }
  earlier + [unscored(last.index, last.bucket)]
}

// It names every field, since a default counts as ordinary code (see AGENTS.md on strict callers).
spec fn unscored(index: Size, bucket: Size) -> Contender {
  Contender { index, bucket, score: none, choices: :not_built }
}

proof fn stand_ins_are_in_order(contenders: [Contender], families: [Size], room: [Size]) {
  require are_in_bucket_order(contenders)
  decreases contenders.size
  claim are_in_bucket_order(stand_ins_of(contenders, families, room))

  if contenders.size > 0 {
    stand_ins_are_in_order(contenders[..contenders.size - 1], families, room)
  }
}

proof fn stand_ins_fill_the_room(
  contenders: [Contender],
  families: [Size],
  room: [Size],
  family: Int,
  bucket: Int,
) {
  require are_in_bucket_order(contenders), 0 <= family < room.size
  decreases contenders.size
  claim count_ahead(stand_ins_of(contenders, families, room), families, family, bucket)
    == min(count_ahead(contenders, families, family, bucket), room[family])

  last = contenders.last() else return
  earlier = contenders[..contenders.size - 1]
  stand_ins_fill_the_room(earlier, families, room, family, bucket)
  prove if last.bucket < bucket {
    count_ahead(earlier, families, family, bucket) == count_in(earlier, families, family)
  }
}

// Whether the families are rightly numbered, for candidates that have unique ids.
internal spec fn are_families_of(families: [Size], search: Search) -> Bool {
  opaque
  have_unique_ids(search.candidates)
    and are_family_numbers(families, search.candidates, search.attribute)
}

proof fn a_better_sibling_is_shown_too(
  a: Contender,
  b: Contender,
  families: [Size],
  search: Search,
) {
  require are_families_of(families, search)
  require family_number(a, families) == family_number(b, families)
  require beats_at(search.criteria, search.candidates, a.index, b.index), search.shows_at(b.index)
  claim search.shows_at(a.index)

  rules.family_places_follow_the_order(
    search,
    search.candidates[a.index],
    search.candidates[b.index],
  )
}

proof fn the_shown_fill_the_room(
  contenders: [Contender],
  families: [Size],
  room: [Size],
  search: Search,
  count: Int,
  family: Int,
  bucket: Int,
) {
  require are_families_of(families, search), is_room(room, contenders, families, search)
  require are_bucketed(contenders, search.criteria, count, search.candidates),
    0 <= family < room.size
  claim count_ahead(only_shown(contenders, search), families, family, bucket)
    == min(count_ahead(contenders, families, family, bucket), room[family])

  prove every a in contenders {
    every b in contenders {
      if family_number(a, families) == family_number(b, families)
          and a.bucket < b.bucket
          and search.shows_at(b.index) {
        search.shows_at(a.index)
      }
    }
  } by {
    a_better_sibling_is_shown_too(a, b, families, search)
  }

  // So the earlier buckets use up the family's room before a later one gets any.
  counting.early_items_fill_the_room(
    contenders,
    contender => family_number(contender, families) == family,
    contender => contender.bucket < bucket,
    contender => search.shows_at(contender.index),
    room[family],
  )
}

// Whether two lists have the same buckets in the same order, with as many of each family in each.
spec fn stand_in_for(stand_ins: [Contender], shown: [Contender], families: [Size]) -> Bool {
  stand_ins.size == shown.size
    and (every i in 0..shown.size { stand_ins[i].bucket == shown[i].bucket })
    and every family in 0..families.size {
      every bucket: Int {
        count_ahead(stand_ins, families, family, bucket)
          == count_ahead(shown, families, family, bucket)
      }
    }
}

proof fn stand_ins_match_the_shown(
  contenders: [Contender],
  families: [Size],
  room: [Size],
  search: Search,
  count: Int,
) {
  require are_families_of(families, search), is_room(room, contenders, families, search)
  require are_bucketed(contenders, search.criteria, count, search.candidates)
  require are_in_bucket_order(contenders)
  claim all_have_families(contenders, families), room.size == families.size
  claim stand_in_for(
    stand_ins_of(contenders, families, room),
    only_shown(contenders, search),
    families,
  )

  stand_ins = stand_ins_of(contenders, families, room)
  shown = only_shown(contenders, search)
  prove every family in 0..families.size {
    every bucket: Int {
      count_ahead(stand_ins, families, family, bucket)
        == count_ahead(shown, families, family, bucket)
    }
  } by {
    stand_ins_fill_the_room(contenders, families, room, family, bucket)
    the_shown_fill_the_room(contenders, families, room, search, count, family, bucket)
  }

  stand_ins_are_in_order(contenders, families, room)
  equal_counts_make_equal_buckets(stand_ins, shown, families)
}

proof fn equal_counts_make_equal_buckets(a: [Contender], b: [Contender], families: [Size]) {
  require are_in_bucket_order(a), are_in_bucket_order(b)
  require all_have_families(a, families), all_have_families(b, families)
  require every family in 0..families.size {
    every bucket: Int {
      count_ahead(a, families, family, bucket) == count_ahead(b, families, family, bucket)
    }
  }

  claim a.size == b.size and every i in 0..a.size { a[i].bucket == b[i].bucket }

  prove every bucket: Int { bucket_start(a, bucket) == bucket_start(b, bucket) } by {
    families_add_up(a, b, families, families.size, bucket)
  }

  prove every i in 0..a.size { i < b.size and b[i].bucket <= a[i].bucket } by {
    earlier_buckets_come_first(a, a[i].bucket + 1)
    earlier_buckets_come_first(b, a[i].bucket + 1)
  }

  prove every i in 0..b.size { i < a.size and a[i].bucket <= b[i].bucket } by {
    earlier_buckets_come_first(a, b[i].bucket + 1)
    earlier_buckets_come_first(b, b[i].bucket + 1)
  }
}

spec fn bucket_start(contenders: [Contender], bucket: Int) -> Int {
  contenders.count(contender => contender.bucket < bucket)
}

proof fn earlier_buckets_come_first(contenders: [Contender], bucket: Int) {
  require are_in_bucket_order(contenders)
  claim every i, contender in contenders {
    (i < bucket_start(contenders, bucket)) == (contender.bucket < bucket)
  }
}

proof fn families_add_up(
  a: [Contender],
  b: [Contender],
  families: [Size],
  count: Int,
  bucket: Int,
) {
  require every family in 0..count {
    count_ahead(a, families, family, bucket) == count_ahead(b, families, family, bucket)
  }

  decreases count
  claim count_first_families(a, families, count, bucket)
    == count_first_families(b, families, count, bucket)

  if count > 0 {
    families_add_up(a, b, families, count - 1, bucket)
    one_more_family(a, families, count - 1, bucket)  // This side grows by the last family's count.
    one_more_family(b, families, count - 1, bucket)  // Both sides grow by the same count.
  }
}

// How many of the first `count` families' members are in the buckets before this one.
spec fn count_first_families(
  contenders: [Contender],
  families: [Size],
  count: Int,
  bucket: Int,
) -> Int {
  contenders.count(each => 0 <= family_number(each, families) < count and each.bucket < bucket)
}

proof fn one_more_family(contenders: [Contender], families: [Size], count: Int, bucket: Int) {
  require count >= 0
  claim count_first_families(contenders, families, count + 1, bucket)
    == count_first_families(contenders, families, count, bucket)
      + count_ahead(contenders, families, count, bucket)
}
