// Ranks search matches by an ordered list of criteria, in which each one only breaks the ties that
// the earlier ones left.

pub module

import ./criteria
import ./decisions { decide, judge }

pub type Hit = criteria.Hit
pub type Value = criteria.Value
pub type Candidate = criteria.Candidate
pub type Criterion = criteria.Criterion
pub type Ranked = decisions.Ranked
pub type Decision = decisions.Decision
pub type Reason = decisions.Reason
pub type Difference = decisions.Difference

// Two candidates have the same id, so nothing could put them in a stable order.
pub data DuplicateId { id: Int }

DuplicateId is Shown {
  fn text(self) -> Text { "two candidates have the id {@id}" }
}

// Says which of any two candidates comes first, and why.
pub fn explain(criteria: [Criterion], a: Candidate, b: Candidate) -> Decision fails DuplicateId {
  if a.id == b.id { fail DuplicateId { id: a.id } }
  decide(criteria, judge(criteria, a), judge(criteria, b))
}
