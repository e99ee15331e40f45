#!/bin/sh
# Adds the package to a new program that says `must not panic`, and proves that program.
# "Keeping strict callers working" in AGENTS.md says why, and what to do if this fails.
set -e

package=$PWD
shop=$(mktemp -d)
trap 'rm -rf "$shop"' EXIT
cd "$shop"
stet new . tool empty > /dev/null
stet add "$package" shop/cascade > /dev/null

cat > src/main.stet <<'STET'
must not panic
must terminate

import shop/cascade { Candidate, Criterion }

// These use all that the package offers, on any input.
fn page_text(criteria: [Criterion], candidates: [Candidate], offset: Size, limit: Size) -> Text {
  page = cascade.rank(criteria, candidates, offset, limit) catch refused { return "{refused}" }
  page.decisions.map(decision => "{decision}").join("\n")
}

fn pair_text(criteria: [Criterion], a: Candidate, b: Candidate) -> Text {
  decision = cascade.explain(criteria, a, b) catch refused { return "{refused}" }
  "{decision}"
}

fn capped_text(
  criteria: [Criterion],
  candidates: [Candidate],
  attribute: Str,
  cap: Size,
  offset: Size,
  limit: Size,
) -> Text {
  page = cascade.rank_capped(criteria, candidates, attribute, cap, offset, limit) catch refused {
    return "{refused}"
  }

  page.decisions.map(decision => "{decision}").join("\n")
}

fn missing_text(
  criteria: [Criterion],
  candidates: [Candidate],
  attribute: Str,
  cap: Size,
  id: Int,
) -> Text {
  answer = cascade.explain_capped(criteria, candidates, attribute, cap, id) catch refused {
    return "{refused}"
  }

  if answer is :hidden(decision) { "{decision}" } else { "shown" }
}

fn main() -> u8 {
  (a, b) = (Candidate { id: 1 }, Candidate { id: 2 })
  Console.print(capped_text([:words], [a, b], "model", cap: 1, offset: 0, limit: 20))
  Console.print(missing_text([:words], [a, b], "model", cap: 1, id: 2))
  if page_text([:words], [a, b], offset: 0, limit: 20) == pair_text([:words], a, b) { 0 } else { 1 }
}
STET

stet prove --thorough
