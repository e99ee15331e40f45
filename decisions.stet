// A candidate's full set of scores, and the reason that one candidate beats another.

import ./criteria { Candidate, Criterion, Hit, Value, is_choice_of }
import ./choices { Choices }
import ./highlights { choose_highlights, is_best_to_highlight, is_picked }
import ./narrowing { surviving_choices }
import ./rules { best_points, best_score, survivors, ties, wins_on }
import ./wording { decision_text, is_plain_line, reason_text }

pub data Ranked {
  id: Int,
  // The hits that it was judged on: one for each word that was found, in the query's order. Of the
  // choices that earn its scores, they have the fewest typos, and then the most closeness.
  hits: List<Hit>,
  // Its score on each criterion, in the criteria's order. It's none for a missing attribute, and
  // for the match position of a candidate with no hits.
  scores: List<Value?>,
}

// Why one candidate comes before another. The winner and the loser are their ids.
pub data Decision { winner: Int, loser: Int, reason: Reason }

Decision is Shown {
  fn text(self) -> Text {
    claim is_plain_line(result)

    decision_text(self)
  }
}

pub type Reason =
  // The winner is better on the first criterion on which the two differ.
  | better_score(Difference)
  // They tie on every criterion.
  | lower_id

Reason is Shown {
  fn text(self) -> Text {
    claim is_plain_line(result)

    reason_text(self)
  }
}

pub data Difference {
  index: Size,  // The criterion's place in the list, from 0.
  criterion: Criterion,
  winner_score: Value?,
  loser_score: Value?,
}

// Whether a result has this candidate's scores, and one choice of its hits that earns them all.
internal spec fn is_judgement(result: Ranked, criteria: [Criterion], candidate: Candidate) -> Bool {
  result.id == candidate.id
    and is_choice_of(candidate.hits, result.hits)
    and result.scores.size == criteria.size
    and every index, criterion in criteria {
      criterion.exact_points(result.hits) == best_points(criteria, index, candidate)
        and result.scores[index] == best_score(criteria, index, candidate)
    }
}

// Whether a decision gives the true reason that the winner beats the loser.
internal spec fn explains(
  decision: Decision,
  criteria: [Criterion],
  winner: Candidate,
  loser: Candidate,
) -> Bool {
  decision.winner == winner.id and decision.loser == loser.id and match decision.reason {
    :lower_id => ties(criteria, criteria.size, winner, loser) and winner.id < loser.id
    :better_score(difference) => difference.index < criteria.size
      and wins_on(criteria, difference.index, winner, loser)
      and difference.criterion == criteria[difference.index]
      and difference.winner_score == best_score(criteria, difference.index, winner)
      and difference.loser_score == best_score(criteria, difference.index, loser)
  }
}

// Scores a candidate on every criterion, and chooses the hits to highlight for it.
internal fn judge(criteria: [Criterion], candidate: Candidate) -> Ranked {
  claim is_judgement(result, criteria, candidate), is_picked(result.hits, criteria, candidate)
  claim is_best_to_highlight(result.hits, criteria, candidate)

  start = Choices.new(candidate.hits)
  proof rules.all_survive_at_first(criteria, candidate)
  judge_on(choose_highlights(criteria, start), criteria, candidate)
}

// Gives the same scores, and spends nothing on the choice among the hits that earn them.
internal fn judge_without_highlights(criteria: [Criterion], candidate: Candidate) -> Ranked {
  claim is_judgement(result, criteria, candidate)

  judge_on(surviving_choices(criteria, criteria.size, candidate).pick(), criteria, candidate)
}

fn judge_on(take hits: List<Hit>, criteria: [Criterion], candidate: Candidate) -> Ranked {
  proved require survivors(criteria, criteria.size, candidate).has(hits)
  claim is_judgement(result, criteria, candidate), result.hits == old hits

  proof rules.survivor_earns_each_score(criteria, criteria.size, candidate, hits)
  scores = criteria.map(criterion => criterion.score(candidate, criterion.points(hits)))
  Ranked { id: candidate.id, hits, scores }
}

// Decides between two candidates that were judged on these criteria, given in either order.
internal fn decide(criteria: [Criterion], a: Ranked, b: Ranked) -> Decision {
  require a.scores.size == criteria.size, b.scores.size == criteria.size
  claim every x: Candidate {
    every y: Candidate {
      if is_judgement(a, criteria, x) and is_judgement(b, criteria, y) and a.id != b.id {
        explains(result, criteria, x, y) or explains(result, criteria, y, x)
      }
    }
  }

  for index, criterion in criteria {
    invariant every earlier in 0..index { a.scores.get(earlier) == b.scores.get(earlier) }

    if criterion.prefers(a.scores[index], b.scores[index]) { return win(a, b, index, criterion) }
    if criterion.prefers(b.scores[index], a.scores[index]) { return win(b, a, index, criterion) }
  }

  Decision { winner: min(a.id, b.id), loser: max(a.id, b.id), reason: :lower_id }
}

fn win(winner: Ranked, loser: Ranked, index: Size, criterion: Criterion) -> Decision {
  require index < winner.scores.size, index < loser.scores.size

  difference = Difference {
    index,
    criterion,
    winner_score: winner.scores[index],
    loser_score: loser.scores[index],
  }

  Decision { winner: winner.id, loser: loser.id, reason: :better_score(difference) }
}
