// Sorts candidates into families, by their values for one attribute. This scores nobody.

part proofs/families

import ./criteria { Candidate, Value }
import ./proofs/counting
import ./rules { Search, are_one_family, family_of, have_unique_ids, is_blank }

// The value that a candidate shares with its family, or none if it's a family of its own. Catalogs
// often write the empty text for a value that they don't know.
fn family_value(candidate: Candidate, attribute: Str) -> read Value? {
  value = try candidate.attributes.get(attribute)
  if value is :text("") { none } else { value }
}

// Returns the number of each candidate's family, which is the index of its first member.
internal fn number_families(candidates: [Candidate], attribute: Str) -> List<Size> {
  proved require have_unique_ids(candidates)
  claim are_family_numbers(result, candidates, attribute)

  var firsts = Map<Value, Size>(), families = List<Size>()
  for index, candidate in candidates {
    invariant families.size == index
    invariant every value, first in firsts {
      first < index and candidates[first].attributes.get(attribute) == value
    }

    invariant every i, family in families {
      if candidates[i].attributes.get(attribute) is some(value)
          and not is_blank(attribute, candidates[i]) {
        firsts.get(value) == family
      } else {
        family == i
      }
    }

    if family_value(candidate, attribute) is some(value) {
      families.push(firsts.get_or_insert(value, index))
    } else {
      families.push(index)
    }
  }

  families
}

// Given the families of some candidates, returns how many of them are in each family.
internal fn count_members(families: [Size], family_count: Size) -> List<Size> {
  proved require every family in families { family < family_count }
  claim result.size == family_count, are_family_sizes(result, families)

  var sizes = List.filled(family_count, Size(0))
  for family in families { sizes[family] += 1 }

  sizes
}

// Returns the members of one candidate's family.
internal fn find_family(
  candidates: [Candidate],
  attribute: Str,
  member: Candidate,
) -> List<Candidate> {
  proved require have_unique_ids(candidates), candidates.any(each => identical(each, member))
  claim identical(result, family_of(candidates, attribute, member))

  value = family_value(member, attribute) else return [member]
  candidates.filter(other => other.attributes.get(attribute) == value)
}
