// Random searches, drawn from few values so that ties and close hits are common.

import random { Rng }
import ./criteria { Candidate, Criterion, Hit, Value }

// Any criterion may come in any place, more than once or not at all.
pub fn criteria(edit rng: Rng) -> List<Criterion> {
  List.filled_by(rng.below(7), _ => criterion(edit rng))
}

fn criterion(edit rng: Rng) -> Criterion {
  match rng.below(8) {
    0 => :words
    1 | 2 => :typos
    3 | 4 => :closeness(u8(rng.below(6)))
    5 => :field_importance(List.filled_by(rng.below(4), _ => u32(rng.below(3))))
    6 => :highest(attribute_name(edit rng))
    else => :lowest(attribute_name(edit rng))
  }
}

fn attribute_name(edit rng: Rng) -> Text {
  if rng.below(2) == 0 { "price" } else { "brand" }
}

pub fn candidate(edit rng: Rng, id: Int, words: Int, most_hits: Int) -> Candidate {
  hits = List.filled_by(words, _ => List.filled_by(rng.below(most_hits + 1), _ => hit(edit rng)))
  var attributes = Map<Text, Value>()
  for _ in 0..rng.below(4) {
    n = rng.below(3)
    attributes[attribute_name(edit rng)] = if rng.below(4) == 0 {
      :text("{n}")
    } else {
      :number(n - 1)
    }
  }

  Candidate { id, hits, attributes }
}

fn hit(edit rng: Rng) -> Hit {
  Hit { field: u32(rng.below(2)), position: u32(rng.below(9)), typos: u8(rng.below(3)) }
}

// The ids are unique, and in no order.
pub fn candidates(edit rng: Rng) -> List<Candidate> {
  words = rng.below(4)
  var all = List.filled_by(rng.below(25), n => candidate(edit rng, n - 5, words, most_hits: 3))
  rng.shuffle(edit all)
  all
}
