// What makes a call's answer right, in the words that the claims in cascade.stet use. None of this
// is compiled.

part of cascade

// Whether this candidate has this place among those in the ranking, and this is its result.
internal spec fn is_result_at(
  ranked: Ranked,
  at: Int,
  criteria: [Criterion],
  ranking: [Candidate],
  candidate: Candidate,
) -> Bool {
  is_result_for(ranked, criteria, candidate) and place(criteria, ranking, candidate) == at
}

// The same for a place in the shown list, where a result also has its family's hidden count.
internal spec fn is_capped_result_at(
  capped: CappedResult,
  at: Int,
  search: Search,
  candidate: Candidate,
) -> Bool {
  search.shows(candidate)
    and is_result_at(capped.ranked, at, search.criteria, search.shown(), candidate)
    and capped.hidden == search.hidden_count(candidate)
}

// Whether there's a decision for each pair of neighbors among these ids, with its true reason.
spec fn explain_neighbors(
  decisions: [Decision],
  ids: [Int],
  criteria: [Criterion],
  candidates: [Candidate],
) -> Bool {
  decisions.size == max(ids.size - 1, 0) and every i, decision in decisions {
    any winner in candidates {
      any loser in candidates {
        winner.id == ids[i]
          and loser.id == ids[i + 1]
          and explains(decision, criteria, winner, loser)
      }
    }
  }
}

internal spec fn is_visibility_of(answer: Visibility, search: Search, asked: Candidate) -> Bool {
  match answer {
    :shown => search.shows(asked)
    :hidden(decision) => not search.shows(asked)
      and any winner in search.candidates { is_hidden_by(winner, decision, search, asked) }
  }
}

// Whether the winner is the last shown member of the loser's family, and this is why it wins.
internal spec fn is_hidden_by(
  winner: Candidate,
  decision: Decision,
  search: Search,
  loser: Candidate,
) -> Bool {
  are_one_family(search.attribute, winner, loser)
    and search.place_in_family(winner) == search.cap - 1
    and explains(decision, search.criteria, winner, loser)
}

spec fn is_in_family_of(id: Int, search: Search, candidate: Candidate) -> Bool {
  any asked in search.candidates {
    asked.id == id and are_one_family(search.attribute, candidate, asked)
  }
}
