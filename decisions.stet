// A candidate's full set of scores, and the reason that one candidate beats another.

import ./criteria { Candidate, Criterion, Hit, Value }
import ./interpretations { Interpretations }

pub data Ranked {
  id: Int,
  // The hits that it was judged on: one for each word that was found, in the query's order.
  hits: List<Hit>,
  // Its score on each criterion, in the criteria's order. A missing attribute's score is none.
  scores: List<Value?>,
}

// Why one candidate comes before another. The winner and the loser are their ids.
pub data Decision { winner: Int, loser: Int, reason: Reason }

pub type Reason =
  // The winner is better on the first criterion on which the two differ.
  | better_score(Difference)
  // They tie on every criterion.
  | lower_id

pub data Difference {
  index: Size,  // The criterion's place in the list, from 0.
  criterion: Criterion,
  winner_score: Value?,
  loser_score: Value?,
}

// Scores a candidate on every criterion, by its best interpretation.
internal fn judge(criteria: [Criterion], candidate: Candidate) -> Ranked {
  var kept = Interpretations.new(candidate.hits)
  for criterion in criteria { _ = kept.keep_best(criterion) }
  hits = kept.pick()
  scores = criteria.map(criterion => criterion.score(candidate, criterion.points(hits)))
  Ranked { id: candidate.id, hits, scores }
}

// Decides between two candidates that were judged on these criteria, given in either order.
internal fn decide(criteria: [Criterion], a: Ranked, b: Ranked) -> Decision {
  for index, criterion in criteria {
    if criterion.prefers(a.scores[index], b.scores[index]) { return win(a, b, index, criterion) }
    if criterion.prefers(b.scores[index], a.scores[index]) { return win(b, a, index, criterion) }
  }

  Decision { winner: min(a.id, b.id), loser: max(a.id, b.id), reason: :lower_id }
}

fn win(winner: Ranked, loser: Ranked, index: Size, criterion: Criterion) -> Decision {
  difference = Difference {
    index,
    criterion,
    winner_score: winner.scores[index],
    loser_score: loser.scores[index],
  }

  Decision { winner: winner.id, loser: loser.id, reason: :better_score(difference) }
}

Decision is Shown {
  fn text(self) -> Text { "{@winner} beats {@loser} on {@reason}" }
}

Reason is Shown {
  fn text(self) -> Text {
    :better_score(difference) = self else return "lower id, after a tie on every criterion"
    winner = score_text(difference.winner_score)
    loser = score_text(difference.loser_score)
    "{difference.criterion}: {winner} against {loser}"
  }
}

fn score_text(score: Value?) -> Text {
  match score {
    some(:number(number)) => "{number}"
    some(:text(text)) => "\"{text}\""
    none => "no value"
  }
}
