// Picks the hits to highlight for a result, out of the choices that earn all of its scores.

part proofs/highlights

import ./choices { Choices }
import ./criteria { Candidate, Criterion, Hit, are_same_hits, is_choice_of }
import ./narrowing { are_survivors, narrow }
import ./rules { survivors }

// Returns the hits to highlight. It's given only the choices that a candidate starts with, so the
// order in which its hits were supplied can't sway it.
internal fn choose_highlights(criteria: [Criterion], take start: Choices) -> List<Hit> {
  claim every candidate: Candidate {
    if are_survivors(old start, criteria, 0, candidate) {
      survivors(criteria, criteria.size, candidate).has(result)
        and is_best_to_highlight(result, criteria, candidate)
    }
  }

  var left = narrow(start, criteria, criteria.size)
  spec tied = left

  // The owner's criteria have had their say, so these two change no score.
  _ = left.keep_best(:typos)
  _ = left.keep_best(:closeness(8))
  hits = left.pick()
  prove every candidate: Candidate {
    if are_survivors(tied, criteria, criteria.size, candidate) {
      is_best_to_highlight(hits, criteria, candidate)
    }
  } by {
    best_survivor_is_best_to_highlight(hits, tied, criteria, candidate)
  }

  hits
}

// Whether no other choice that earns the same scores is better to highlight.
internal spec fn is_best_to_highlight(
  hits: [Hit],
  criteria: [Criterion],
  candidate: Candidate,
) -> Bool {
  opaque
  every other: List<Hit> {
    if is_choice_of(candidate.hits, other) and earn_the_same(criteria, other, hits) {
      highlights_as_well(hits, other)
    }
  }
}

spec fn earn_the_same(criteria: [Criterion], a: [Hit], b: [Hit]) -> Bool {
  every criterion in criteria { criterion.spec_points(a) == criterion.spec_points(b) }
}

// Whether a has fewer typos than b, or as few and at least as much closeness at a reach of 8. A
// typo takes a point away, so more points are better on both.
spec fn highlights_as_well(a: [Hit], b: [Hit]) -> Bool {
  (Criterion.typos.spec_points(a), Criterion.closeness(8).spec_points(a))
    >= (Criterion.typos.spec_points(b), Criterion.closeness(8).spec_points(b))
}

// Whether these are the very hits that `choose_highlights` picks, of those that are equally good.
internal spec fn is_picked(hits: [Hit], criteria: [Criterion], candidate: Candidate) -> Bool {
  opaque
  any start: Choices {
    start.is_start_of(candidate.hits)
      and choose_highlights(criteria, start) returns _
      and choose_highlights(criteria, start) == hits
  }
}
