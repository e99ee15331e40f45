// Scores one candidate on all of the criteria.

import ./choices { Choices }
import ./criteria { Candidate, Criterion, Hit, Value, is_choice_of }
import ./highlights { choose_highlights, is_best_to_highlight, is_picked }
import ./narrowing { surviving_choices }
import ./rules { best_points, best_score, survivors }

pub data Ranked {
  id: Int,
  // The hits to highlight: one for each word that was found, in the query's order. Of the choices
  // that earn its scores, they have the fewest typos, and then the most closeness.
  hits: List<Hit>,
  // Its score on each criterion, in the criteria's order. It's none for a missing attribute, and
  // for the match position of a candidate with no hits.
  scores: List<Value?>,
}

// Makes a page's result for a candidate: its scores, and the hits to highlight.
internal fn judge(criteria: [Criterion], candidate: Candidate) -> Ranked {
  claim is_result_for(result, criteria, candidate)

  proof rules.all_survive_at_first(criteria, candidate)
  hits = choose_highlights(criteria, Choices.new(candidate.hits))
  proof rules.survivor_earns_each_score(criteria, criteria.size, candidate, hits)
  scores = scores_earned_by(hits, criteria, candidate)
  Ranked { id: candidate.id, hits, scores }
}

// Returns just a candidate's scores. Any surviving choice earns them, so it needn't find the best.
internal fn find_scores(criteria: [Criterion], candidate: Candidate) -> List<Value?> {
  claim are_scores_of(result, criteria, candidate)

  scores_earned_by(
    surviving_choices(criteria, criteria.size, candidate).pick(),
    criteria,
    candidate,
  )
}

fn scores_earned_by(hits: [Hit], criteria: [Criterion], candidate: Candidate) -> List<Value?> {
  proved require survivors(criteria, criteria.size, candidate).has(hits)
  claim are_scores_of(result, criteria, candidate)

  proof rules.survivor_earns_each_score(criteria, criteria.size, candidate, hits)
  criteria.map(criterion => criterion.score(candidate, criterion.points(hits)))
}

internal spec fn are_scores_of(
  scores: [Value?],
  criteria: [Criterion],
  candidate: Candidate,
) -> Bool {
  scores.size == criteria.size
    and every index in 0..criteria.size { scores[index] == best_score(criteria, index, candidate) }
}

// Whether a result has this candidate's scores, and one choice of its hits that earns them all.
internal spec fn is_judgement(result: Ranked, criteria: [Criterion], candidate: Candidate) -> Bool {
  result.id == candidate.id
    and are_scores_of(result.scores, criteria, candidate)
    and is_choice_of(candidate.hits, result.hits)
    and every index, criterion in criteria {
      criterion.spec_points(result.hits) == best_points(criteria, index, candidate)
    }
}

// Whether this is the one right result for a candidate, down to the hits that it highlights.
internal spec fn is_result_for(
  ranked: Ranked,
  criteria: [Criterion],
  candidate: Candidate,
) -> Bool {
  is_judgement(ranked, criteria, candidate)
    and is_best_to_highlight(ranked.hits, criteria, candidate)
    and is_picked(ranked.hits, criteria, candidate)
}
