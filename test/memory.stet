// Checks that a long reach doesn't multiply the memory that each tied candidate holds.

import cascade { Candidate, Hit }
import tasks

// A search of these takes about 20 MB, whatever the reach.
const memory_limit = 64 << 20

// Three words that follow each other, 200 times over.
fn manual(id: Int) -> Candidate {
  hits = List.filled_by(3, word => {
    List.filled_by(200, n => Hit { field: 0, position: u32(n * 3 + word) })
  })

  Candidate { id, hits }
}

fn main() {
  manuals = List.filled_by(500, id => manual(id))
  for reach in [8, 255] {
    best = tasks.isolated(limits: tasks.Limits { memory: memory_limit }, () => {
      cascade.rank([:closeness(u8(reach))], manuals, offset: 0, limit: 1).results[0]
    })

    if best.scores[0] != :number(2 * reach) { panic("the phrase wasn't found") }
    Console.print("a reach of {reach} fits")
  }
}
