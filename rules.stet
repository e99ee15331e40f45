// What the right ranking is, in the slowest and plainest terms. The package's claims are written in
// these words, and none of this is compiled.

part proofs/rules, proofs/shown

import ./criteria {
  Candidate, Criterion, Hit, Value, are_same_hits, found_words, is_choice_of,
  same_hits_find_the_same_words,
}
import ./proofs/counting

// Every way to choose one hit from each of these lists.
spec fn all_choices(words: [List<Hit>]) -> [List<Hit>] {
  last = words.last() else return [[]]
  all_choices(words[..words.size - 1]).flat_map(start => last.map(hit => start + [hit]))
}

// The most points that a criterion gives to any of these choices.
spec fn most_points(criterion: Criterion, choices: [List<Hit>]) -> Int {
  claim every choice in choices { criterion.spec_points(choice) <= result }
  claim choices.size == 0 or any choice in choices { criterion.spec_points(choice) == result }

  last = choices.last() else return 0
  points = criterion.spec_points(last)
  if choices.size == 1 {
    points
  } else {
    max(most_points(criterion, choices[..choices.size - 1]), points)
  }
}

// The choices that are left after the first `count` criteria have each kept their best.
internal spec fn survivors(criteria: [Criterion], count: Int, candidate: Candidate) -> [List<Hit>] {
  require 0 <= count <= criteria.size
  decreases count

  if count == 0 { return all_choices(found_words(candidate.hits)) }
  criterion = criteria[count - 1]
  before = survivors(criteria, count - 1, candidate)
  before.filter(choice => criterion.spec_points(choice) == most_points(criterion, before))
}

internal spec fn best_points(criteria: [Criterion], index: Int, candidate: Candidate) -> Int {
  require 0 <= index < criteria.size

  most_points(criteria[index], survivors(criteria, index, candidate))
}

// A candidate's score on one of the criteria.
internal spec fn best_score(criteria: [Criterion], index: Int, candidate: Candidate) -> Value? {
  opaque

  require 0 <= index < criteria.size

  criteria[index].spec_score(candidate, best_points(criteria, index, candidate))
}

// Whether a and b have the same scores on the first `count` criteria.
internal spec fn ties(criteria: [Criterion], count: Int, a: Candidate, b: Candidate) -> Bool {
  require 0 <= count <= criteria.size

  every index in 0..count {
    best_score(criteria, index, a) == best_score(criteria, index, b)
  }
}

// Whether this is the first criterion on which a and b differ, and a is better on it.
internal spec fn wins_on(criteria: [Criterion], index: Int, a: Candidate, b: Candidate) -> Bool {
  require 0 <= index < criteria.size

  ties(criteria, index, a, b)
    and criteria[index].spec_prefers(best_score(criteria, index, a), best_score(criteria, index, b))
}

// Whether a wins on one of the first `count` criteria.
internal spec fn leads(criteria: [Criterion], count: Int, a: Candidate, b: Candidate) -> Bool {
  require 0 <= count <= criteria.size

  any index in 0..count { wins_on(criteria, index, a, b) }
}

internal spec fn beats(criteria: [Criterion], a: Candidate, b: Candidate) -> Bool {
  opaque
  leads(criteria, criteria.size, a, b) or (ties(criteria, criteria.size, a, b) and a.id < b.id)
}

// A candidate's place in the full ranking, from 0.
internal spec fn place(
  criteria: [Criterion],
  candidates: [Candidate],
  candidate: Candidate,
) -> Int {
  candidates.count(other => beats(criteria, other, candidate))
}

// Whether the group that ties with a candidate on the first `count` criteria has a member whose
// place is in start..end.
internal spec fn group_reaches(
  criteria: [Criterion],
  count: Int,
  candidates: [Candidate],
  candidate: Candidate,
  start: Int,
  end: Int,
) -> Bool {
  0 <= count <= criteria.size and any member in candidates {
    ties(criteria, count, member, candidate) and start <= place(criteria, candidates, member) < end
  }
}

internal spec fn have_unique_ids(candidates: [Candidate]) -> Bool {
  every j in 0..candidates.size {
    every i in 0..j { candidates[i].id != candidates[j].id }
  }
}

// Whether two of the candidates have this id, and no two have a lower one.
internal spec fn is_lowest_repeated_id(candidates: [Candidate], id: Int) -> Bool {
  (any j in 0..candidates.size {
    any i in 0..j { candidates[i].id == id and candidates[j].id == id }
  })
    and every j in 0..candidates.size {
      every i in 0..j {
        if candidates[i].id == candidates[j].id { id <= candidates[j].id }
      }
    }
}

// Whether these are one candidate, with its hits and attributes given in any order.
internal spec fn is_same_candidate(a: Candidate, b: Candidate) -> Bool {
  opaque
  a.id == b.id and a.attributes == b.attributes and are_same_hits(a.hits, b.hits)
}

internal spec fn are_same_candidates(a: [Candidate], b: [Candidate]) -> Bool {
  a.size == b.size and every i in 0..a.size { a[i].id == b[i].id and is_same_candidate(a[i], b[i]) }
}

// A search that shows at most `cap` members of each family.
internal spec data Search {
  criteria: List<Criterion>,
  candidates: List<Candidate>,
  attribute: Text,
  cap: Int,
}

// Whether a candidate lacks the attribute, or has the empty text for it.
internal spec fn is_blank(attribute: Str, candidate: Candidate) -> Bool {
  match candidate.attributes.get(attribute) {
    none => true
    some(:text(text)) => text.size == 0
    some(:number(_)) => false
  }
}

// A candidate whose attribute is blank is only in a family with itself.
internal spec fn are_one_family(attribute: Str, a: Candidate, b: Candidate) -> Bool {
  a.attributes.get(attribute) == b.attributes.get(attribute)
    and (not is_blank(attribute, a) or a.id == b.id)
}

internal spec fn family_of(
  candidates: [Candidate],
  attribute: Str,
  member: Candidate,
) -> [Candidate] {
  candidates.filter(other => are_one_family(attribute, other, member))
}

// How many of a candidate's own family are ahead of it in the full ranking.
internal spec fn Search.place_in_family(self, candidate: Candidate) -> Int {
  opaque
  place(@criteria, family_of(@candidates, @attribute, candidate), candidate)
}

internal spec fn Search.shows(self, candidate: Candidate) -> Bool {
  @place_in_family(candidate) < @cap
}

// The candidates that are shown. A `place` among these is a place in the shown list.
internal spec fn Search.shown(self) -> [Candidate] {
  @candidates.filter(candidate => @shows(candidate))
}

// Whether a candidate has this place in the shown list, from 0.
internal spec fn Search.shows_in_place(self, candidate: Candidate, at: Int) -> Bool {
  @shows(candidate) and place(@criteria, @shown(), candidate) == at
}

internal spec fn Search.hidden_count(self, member: Candidate) -> Int {
  family_of(@candidates, @attribute, member).count(other => not @shows(other))
}
