// Why the families' sizes are enough to count who's shown and who's hidden.

part of families

// Whether these numbers are the same for two candidates just if they're one family.
internal spec fn are_family_numbers(
  families: [Size],
  candidates: [Candidate],
  attribute: Str,
) -> Bool {
  families.size == candidates.size
    and (every family in families { family < families.size })
    and every i in 0..families.size {
      every j in 0..families.size {
        (families[i] == families[j]) == are_one_family(attribute, candidates[i], candidates[j])
      }
    }
}

internal spec fn are_family_sizes(sizes: [Size], families: [Size]) -> Bool {
  every family, size in sizes { size == families.count(each => each == family) }
}

// How many of a family's members are shown.
internal spec fn shown_count(search: Search, families: [Size], family: Int) -> Int {
  range_list(0, families.size).count(i => families.get(i) == family and search.shows_at(i))
}

internal proof fn size_says_who_is_shown(search: Search, families: [Size], family: Int) {
  require have_unique_ids(search.candidates), search.cap >= 0
  require are_family_numbers(families, search.candidates, search.attribute)

  spec size = families.count(each => each == family)

  claim shown_count(search, families, family) == min(size, search.cap)
  claim every i, member in search.candidates {
    if families[i] == family { search.hidden_count(member) == max(size - search.cap, 0) }
  }

  prove every i, member in search.candidates {
    if families[i] == family {
      search.hidden_count(member) == max(size - search.cap, 0)
        and shown_count(search, families, family) == min(size, search.cap)
    }
  } by {
    rules.a_family_fills_its_cap(search, member)
    counting.matching_items_count_alike(
      families,
      each => each == family,
      search.candidates,
      other => are_one_family(search.attribute, other, member),
    )
    counting.matching_items_count_alike(
      range_list(0, families.size),
      j => families.get(j) == family and search.shows_at(j),
      search.candidates,
      other => are_one_family(search.attribute, other, member) and search.shows(other),
    )
  }
}

internal proof fn sizes_say_how_many_are_shown(search: Search, families: [Size], sizes: [Size]) {
  require have_unique_ids(search.candidates), search.cap >= 0
  require are_family_numbers(families, search.candidates, search.attribute)
  require sizes.size == families.size, are_family_sizes(sizes, families)
  claim sizes.sum(size => min(size, search.cap)) == search.shown().size

  prove every family, size in sizes {
    shown_count(search, families, family) == min(size, search.cap)
  } by {
    size_says_who_is_shown(search, families, family)
  }

  shown_counts_add_up(search, families, sizes)
  counting.matching_items_count_alike(
    range_list(0, families.size),
    i => (families.get(i) else 0) < sizes.size and search.shows_at(i),
    search.candidates,
    candidate => search.shows(candidate),
  )
}

proof fn shown_counts_add_up(search: Search, families: [Size], sizes: [Size]) {
  require every family, size in sizes {
    shown_count(search, families, family) == min(size, search.cap)
  }

  decreases sizes.size
  claim sizes.sum(size => min(size, search.cap)) == range_list(0, families.size)
    .count(i => (families.get(i) else 0) < sizes.size and search.shows_at(i))

  if sizes.size > 0 {
    shown_counts_add_up(search, families, sizes[..sizes.size - 1])
  }
}
