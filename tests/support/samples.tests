// Random searches. Most values are drawn from a few, so that ties and close hits are common, and
// the rest from the whole of their type, with its ends.

import cascade { Candidate, Criterion, Hit, Value }
import random { Rng }

// Any criterion may come in any place, more than once or not at all.
pub fn criteria(edit rng: Rng) -> List<Criterion> {
  List.filled_by(rng.below(7), _ => criterion(edit rng))
}

fn criterion(edit rng: Rng) -> Criterion {
  match rng.below(9) {
    0 => :words
    1 | 2 => :typos
    3 | 4 => :closeness(small_or_any_byte(edit rng, small: 6))
    5 => :field_importance(List.filled_by(rng.below(8), _ => field(edit rng, fields.size)))
    6 => :highest(attribute_name(edit rng))
    7 => :lowest(attribute_name(edit rng))
    else => :match_position
  }
}

fn small_or_any_byte(edit rng: Rng, small: Int) -> u8 {
  match rng.below(8) {
    0 => 255
    1 | 2 => u8(rng.below(256))
    else => u8(rng.below(small))
  }
}

const fields: List<u32> = [0, 1, 2, 3, 256, u32.max_value()]

fn field(edit rng: Rng, count: Int) -> u32 { fields[rng.below(count)] }

fn attribute_name(edit rng: Rng) -> Text {
  if rng.below(2) == 0 { "price" } else { "brand" }
}

const odd_values: List<Value> = [
  :number(Int.min_value()),
  :number(Int.max_value()),
  :text(""),
  :text("10"),
  :text("Z"),
  :text("a"),
  :text("é"),
]

fn value(edit rng: Rng) -> Value {
  match rng.below(6) {
    0 => odd_values[rng.below(odd_values.size)]
    1 => :text("{rng.below(3)}")
    else => :number(rng.below(3) - 1)
  }
}

// Where one candidate's hits fall: in its first few fields, at nine positions that are `stride`
// apart.
type Layout { field_count: Int, start: Int, stride: Int }

fn layout(edit rng: Rng) -> Layout {
  field_count = if rng.below(2) == 0 { 1 + rng.below(2) } else { 1 + rng.below(fields.size) }
  stride = if rng.below(2) == 0 { 1 } else { 1 + rng.below(130) }
  start = if rng.below(4) == 0 { Int(u32.max_value()) - 8 * stride } else { 0 }
  Layout { field_count, start, stride }
}

fn hit(edit rng: Rng, text: Layout) -> Hit {
  Hit {
    field: field(edit rng, text.field_count),
    position: u32(text.start + rng.below(9) * text.stride),
    typos: if rng.below(4) == 0 { small_or_any_byte(edit rng, small: 3) } else { u8(rng.below(3)) },
  }
}

// It has up to `most_words` lists of hits, so two candidates often have different numbers of them.
pub fn candidate(edit rng: Rng, id: Int, most_words: Int, most_hits: Int) -> Candidate {
  text = layout(edit rng)
  words = if rng.below(2) == 0 { most_words } else { rng.below(most_words + 1) }
  hits = List.filled_by(words, _ => {
    List.filled_by(rng.below(most_hits + 1), _ => hit(edit rng, text))
  })

  var attributes = Map<Text, Value>()
  for _ in 0..rng.below(4) { attributes[attribute_name(edit rng)] = value(edit rng) }
  Candidate { id, hits, attributes }
}

// The ids are unique, and in no order.
pub fn candidates(edit rng: Rng) -> List<Candidate> {
  most_words = rng.below(5)
  var all =
    List.filled_by(rng.below(25), n => candidate(edit rng, nth_id(n), most_words, most_hits: 3))
  rng.shuffle(edit all)
  all
}

fn nth_id(n: Int) -> Int {
  match n {
    3 => Int.max_value()
    7 => Int.min_value()
    else => n - 5
  }
}

// Puts the candidates in another order, and each word's hits too.
pub fn shuffle(edit rng: Rng, edit all: [Candidate]) {
  rng.shuffle(edit all)
  for edit one in all {
    for edit hits in one.hits { rng.shuffle(edit hits) }
  }
}

test "the samples have long reaches, many fields and uneven numbers of words" {
  var rng = random.new(1)
  searches = List.filled_by(50, _ => candidates(edit rng))
  all = searches.flat_map(search => search)
  expect searches.any(search => search.any(other => other.hits.size != search[0].hits.size))
  expect all.any(one => Set.of(one.hits.flat_map(hits => hits.map(hit => hit.field))).size > 3)
  expect all.any(one => one.hits.any(hits => hits.any(hit => hit.position == u32.max_value())))
  expect all.any(one => one.hits.any(hits => hits.any(hit => hit.typos == 255)))

  drawn = List.filled_by(200, _ => criterion(edit rng))
  expect drawn.has(:closeness(0)) and drawn.has(:closeness(255))
  expect drawn.has(:match_position)
  expect drawn.any(one => one is :closeness(reach) and 8 < reach < 255)
}
