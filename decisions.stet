// Decides which of two candidates comes first, from their scores, and records the reason.

import ./criteria { Candidate, Criterion, Value }
import ./judging { Ranked, are_scores_of }
import ./rules { best_score, ties, wins_on }
import ./wording { decision_text, is_plain_line, reason_text }

// Why one candidate comes before another. The winner and the loser are their ids.
pub data Decision { winner: Int, loser: Int, reason: Reason }

Decision is Shown {
  fn text(self) -> Text {
    claim is_plain_line(result)

    decision_text(self)
  }
}

pub type Reason =
  // The winner is better on the first criterion on which the two differ.
  | better_score(Difference)
  // They tie on every criterion.
  | lower_id

Reason is Shown {
  fn text(self) -> Text {
    claim is_plain_line(result)

    reason_text(self)
  }
}

pub data Difference {
  index: Size,  // The criterion's place in the list, from 0.
  criterion: Criterion,
  winner_score: Value?,
  loser_score: Value?,
}

// All that a decision needs to know about a candidate.
internal data Scorecard { id: Int, scores: [Value?] }

internal fn scorecard_of(ranked: Ranked) -> Scorecard {
  Scorecard { id: ranked.id, scores: ranked.scores }
}

// Decides between two candidates that were scored on these criteria, given in either order.
internal fn decide(criteria: [Criterion], a: Scorecard, b: Scorecard) -> Decision {
  require a.scores.size == criteria.size, b.scores.size == criteria.size
  claim every x: Candidate {
    every y: Candidate {
      if is_scorecard_for(a, criteria, x) and is_scorecard_for(b, criteria, y) and a.id != b.id {
        explains(result, criteria, x, y) or explains(result, criteria, y, x)
      }
    }
  }

  for index, criterion in criteria {
    if criterion.prefers(a.scores[index], b.scores[index]) { return win(a, b, index, criterion) }
    if criterion.prefers(b.scores[index], a.scores[index]) { return win(b, a, index, criterion) }
  }

  Decision { winner: min(a.id, b.id), loser: max(a.id, b.id), reason: :lower_id }
}

fn win(winner: Scorecard, loser: Scorecard, index: Size, criterion: Criterion) -> Decision {
  require index < winner.scores.size, index < loser.scores.size

  difference = Difference {
    index,
    criterion,
    winner_score: winner.scores[index],
    loser_score: loser.scores[index],
  }

  Decision { winner: winner.id, loser: loser.id, reason: :better_score(difference) }
}

spec fn is_scorecard_for(card: Scorecard, criteria: [Criterion], candidate: Candidate) -> Bool {
  card.id == candidate.id and are_scores_of(card.scores, criteria, candidate)
}

// Whether a decision gives the true reason that the winner beats the loser.
internal spec fn explains(
  decision: Decision,
  criteria: [Criterion],
  winner: Candidate,
  loser: Candidate,
) -> Bool {
  decision.winner == winner.id and decision.loser == loser.id and match decision.reason {
    :lower_id => ties(criteria, criteria.size, winner, loser) and winner.id < loser.id
    :better_score(difference) => difference.index < criteria.size
      and wins_on(criteria, difference.index, winner, loser)
      and difference.criterion == criteria[difference.index]
      and difference.winner_score == best_score(criteria, difference.index, winner)
      and difference.loser_score == best_score(criteria, difference.index, loser)
  }
}
