// Ranks search matches by an ordered list of criteria, in which each one only breaks the ties that
// the earlier ones left.

pub module

import ./criteria

pub type Hit = criteria.Hit
pub type Value = criteria.Value
pub type Candidate = criteria.Candidate
pub type Criterion = criteria.Criterion
