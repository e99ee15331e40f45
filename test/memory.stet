// Checks that a long reach doesn't multiply the memory that each tied candidate holds.

import cascade { Candidate, Criterion, Hit, Page, Value, WordHits }
import random { Rng }
import tasks

// Three words that follow each other, 200 times over.
fn manual() -> WordHits {
  List.filled_by(3, word => List.filled_by(200, n => Hit { field: 0, position: u32(n * 3 + word) }))
}

// Each word comes 120 times in a row. `runs` says which run is each word's.
fn stuffed(runs: [Int]) -> WordHits {
  runs.map(run => List.filled_by(120, n => Hit { field: 0, position: u32(120 * run + n) }))
}

// 600 hits, in runs of any length that may overlap, skip positions or be in another field.
fn random_text(edit rng: Rng) -> WordHits {
  var hits = List.filled(2 + rng.below(7), List<Hit>())
  longest_run = 1 + rng.below(200)
  var left = 600, position = 0, word = 0
  while left > 0 {
    word = if rng.below(4) == 0 { rng.below(hits.size) } else { (word + 1) % hits.size }
    if rng.below(4) == 0 { position = rng.below(position + 1) }
    (field, stride) = (u32(rng.below(8) / 7), 1 + rng.below(2))
    for _ in 0..min(1 + rng.below(longest_run), left) {
      hits[word].push(Hit { field, position: u32(position), typos: u8(rng.below(2)) })
      position += stride
      left -= 1
    }
  }

  hits
}

fn copies(count: Size, hits: WordHits) -> List<Candidate> {
  List.filled_by(count, id => Candidate { id, hits })
}

// Fails if the search takes more than this many bytes.
fn first_result(criteria: [Criterion], candidates: [Candidate], memory: Int) -> Page {
  tasks.isolated(limits: tasks.Limits { memory }, () => {
    cascade.rank(criteria, candidates, offset: 0, limit: 1)
  })
}

fn check_closeness(candidates: [Candidate], reach: u8, score: Int, memory: Int) {
  best = first_result([:closeness(reach)], candidates, memory).results[0]
  if best.id != 0 or best.scores[0] != :number(score) { panic("the first result is wrong") }
  Console.print("{candidates.size} fit in {memory >> 20} MB at a reach of {reach}")
}

// The candidates still tie after closeness, and a later criterion needs their choices of hits.
fn check_later_criteria() {
  candidates = copies(500, stuffed([4, 3, 2, 1, 0]))
  criteria: List<Criterion> = [
    :words,
    :typos,
    :closeness(255),
    :field_importance([0, 1]),
    :lowest("price"),
  ]
  scores: List<Value?> = [:number(5), :number(0), :number(659), :number(10), none]

  page = first_result(criteria, candidates, memory: 64 << 20)
  best = page.results[0]
  if best.id != 0 or best.scores != scores { panic("the first result is wrong") }
  if page.scored != [500, 500, 500, 500, 500] { panic("the counts of scorings are wrong") }

  capped = tasks.isolated(limits: tasks.Limits { memory: 64 << 20 }, () => {
    cascade.rank_capped(criteria, candidates, "model", cap: 1, offset: 0, limit: 1)
  })

  if capped.results[0].ranked != best or capped.scored != page.scored {
    panic("the cap changed the page")
  }

  Console.print("500 fit in 64 MB through five criteria, with and without a cap")
}

// Every text and every reach gets the same limit. A hit takes about 50 bytes at a reach of 8, and
// one text may take 2 MB more while it's being scored.
fn check_random_texts() {
  var rng = random.new(1)
  for _ in 0..30 {
    candidates = copies(100, random_text(edit rng))
    for reach in [8, u8(rng.below(256)), 255] {
      var criteria: List<Criterion> = [:closeness(reach), :typos, :field_importance([0, 1])]
      rng.shuffle(edit criteria)
      _ = first_result(criteria, candidates, memory: candidates.size * 600 * 80 + (2 << 20))
    }
  }

  Console.print("random texts fit in 80 bytes for each hit")
}

fn main() {
  check_random_texts()
  for reach in [8, 255] {
    check_closeness(copies(500, manual()), u8(reach), score: 2 * reach, memory: 64 << 20)
  }

  in_order = stuffed([0, 1, 2, 3, 4])
  check_closeness(copies(500, in_order), reach: 255, score: 663, memory: 64 << 20)
  check_closeness(copies(2000, in_order), reach: 255, score: 663, memory: 256 << 20)
  check_later_criteria()
}
