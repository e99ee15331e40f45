// Ties the formulas for a whole interpretation to the points that the code adds up hit by hit.

part of criteria

internal proof fn points_add_up(criterion: Criterion, hits: [Hit], at: Int) {
  require 0 <= at < hits.size
  claim criterion.exact_points(hits[..at + 1])
    == criterion.exact_points(hits[..at])
      + criterion.hit_points(hits[at])
      + if at > 0 { criterion.pair_points(hits[at - 1], hits[at]) } else { 0 }
}
