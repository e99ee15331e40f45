// Times the package on a million candidates and on one very long text, and checks the answers.

import cascade { Candidate, Criterion, Hit }
import random { Rng }

const relevance: List<Criterion> = [
  :words,
  :typos,
  :closeness(8),
  :field_importance([0, 1, 2]),
  :lowest("price"),
]

fn random_hit(edit rng: Rng) -> Hit {
  Hit { field: u32(rng.below(3)), position: u32(rng.below(40)), typos: u8(rng.below(3)) }
}

fn random_candidate(edit rng: Rng, id: Int) -> Candidate {
  hits = List.filled_by(3, _ => List.filled_by(rng.below(4), _ => random_hit(edit rng)))
  Candidate { id, hits, attributes: Map.of_pairs([("price", :number(rng.below(100_000)))]) }
}

// Ten words that follow each other, again and again.
fn long_text(repeats: Int) -> Candidate {
  hits = List.filled_by(10, word => {
    List.filled_by(repeats, n => Hit { field: 0, position: u32(n * 10 + word) })
  })

  Candidate { id: 0, hits }
}

fn timed(
  name: Str,
  criteria: [Criterion],
  candidates: [Candidate],
  offset: Size,
  limit: Size,
) -> cascade.Page {
  start = Clock.monotonic()
  page = cascade.rank(criteria, candidates, offset, limit)
  Console.print("{name}: {(Clock.monotonic() - start).ms()} ms, scoring {page.scored}")
  page
}

fn main() {
  var rng = random.new(1)
  candidates = List.filled_by(1_000_000, id => random_candidate(edit rng, id))
  _ = timed("first page of 10,000", relevance, candidates[..10_000], 0, 20)

  whole = timed("all of a million", relevance, candidates, 0, candidates.size)
  for offset in [0, 500_000, 999_980] {
    page = timed("20 from {offset}", relevance, candidates, offset, 20)
    if page.results != whole.results[offset..offset + 20] { panic("a page is out of order") }
  }

  _ = timed("price first", [:lowest("price")] + relevance, candidates, 0, 20)
  _ = timed("closeness first", [:closeness(8)] + relevance, candidates, 0, 20)

  by_position: List<Criterion> = [:match_position] + relevance
  top = timed("match position first", by_position, candidates, 0, 20)
  bottom = timed("match position first, from 999980", by_position, candidates, 999_980, 20)
  if top.results.any(result => result.scores[0] != :number(0))
      or bottom.results.any(result => result.scores[0] is not none) {
    panic("a page is out of order by match position")
  }

  long = timed("one text with a million hits", relevance, [long_text(100_000)], 0, 1)
  if long.results[0].scores[2] != :number(72) { panic("the phrase wasn't found") }

  early = timed("that text, by match position first", by_position, [long_text(100_000)], 0, 1)
  if early.results[0].hits.map(hit => Int(hit.position)) != List.filled_by(10, word => word) {
    panic("the earliest phrase wasn't found")
  }
}
