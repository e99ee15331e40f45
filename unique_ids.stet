// Refuses a search in which two candidates have one id.

import ./cascade { DuplicateId }
import ./criteria { Candidate }
import ./rules { have_unique_ids, is_lowest_repeated_id }

internal fn check_ids(candidates: [Candidate]) fails DuplicateId {
  claim succeeds == have_unique_ids(candidates)
  claim if fails DuplicateId(refused) { is_lowest_repeated_id(candidates, refused.id) }

  // Stopping at the first repeat would make the failure depend on the candidates' order.
  var seen = Set<Int>(), lowest: Int? = none
  for at, candidate in candidates {
    invariant every id: Int {
      seen.has(id) == any i in 0..at { candidates[i].id == id }
    }

    invariant (lowest is none) == have_unique_ids(candidates[..at])
    invariant if lowest is some(id) { is_lowest_repeated_id(candidates[..at], id) }

    if not seen.add(candidate.id) { lowest = min(candidate.id, lowest else candidate.id) }
  }

  if lowest is some(id) { fail DuplicateId { id } }
}
