import random
import ./tests/support/examples { at }
import ./tests/support/model
import ./tests/support/samples

test "a hit that lost on typos can't be used for closeness" {
  var choices = Choices.new([[at(0)], [at(1, typos: 1), at(5)]])
  expect choices.keep_best(:typos) == 0
  expect choices.keep_best(:closeness(8)) == 4
  expect choices.pick() == [at(0), at(5)]
}

test "two phrases that tie for closeness aren't mixed to avoid their typos" {
  var choices = Choices.new([[at(0), at(50, typos: 2)], [at(1, typos: 1), at(51)]])
  expect choices.keep_best(:closeness(8)) == 8
  expect choices.keep_best(:typos) == -1
  expect choices.pick() == [at(0), at(1, typos: 1)]
}

test "a middle word can't be close to one neighbor in one place and the other in another" {
  var choices = Choices.new([[at(0)], [at(1), at(50)], [at(51)]])
  expect choices.keep_best(:closeness(8)) == 8
}

test "closeness skips a word that wasn't found" {
  var choices = Choices.new([[at(0)], [], [at(1)]])
  expect choices.keep_best(:closeness(8)) == 8
}

test "a candidate with no hits has one choice, which is empty" {
  var choices = Choices.new([[], []])
  expect choices.keep_best(:closeness(8)) == 0
  expect choices.pick() == []
}

test "the longest reach works at both ends of a field" {
  last = u32.max_value()
  var choices = Choices.new([[at(0), at(last - 255)], [at(last), at(0, field: 1)]])
  expect choices.keep_best(:closeness(255)) == 1
  expect choices.pick() == [at(last - 255), at(last)]
}

test "ten words with a thousand hits each need only a few links for each hit" {
  hits = List.filled_by(10, word => List.filled_by(1000, n => at(u32(n * 10 + word))))
  var choices = Choices.new(hits)
  expect choices.keep_best(:closeness(8)) == 72
  expect choices.columns.all(column => column.all(node => node.links.size <= 1))
}

test "words in long runs are too large to hold at a long reach, and words that take turns aren't" {
  hits = List.filled_by(3, word => List.filled_by(40, n => at(u32(40 * word + n))))
  var in_runs = Choices.new(hits)
  _ = in_runs.keep_best(:closeness(255))
  expect not in_runs.is_small()

  turns = List.filled_by(3, word => List.filled_by(40, n => at(u32(3 * n + word))))
  var in_turn = Choices.new(turns)
  _ = in_turn.keep_best(:closeness(255))
  expect in_turn.is_small()
}

test "repeating closeness doesn't pile up links between two words that share their hits" {
  hits = [at(0), at(1000)]
  var choices = Choices.new([hits.list(), hits.list()])
  for _ in 0..5 { expect choices.keep_best(:closeness(8)) == 0 }
  expect choices.columns[1].map(node => node.links.size) == [0, 0]
}

test "no criteria leave two ways to take the same step" (seed: u64) {
  var rng = random.new(seed)
  candidate = samples.candidate(edit rng, id: 0, most_words: 4, most_hits: 6)
  var choices = Choices.new(candidate.hits)
  for criterion in samples.criteria(edit rng) {
    _ = choices.keep_best(criterion)
    for word in 1..choices.columns.size {
      previous = choices.columns[word - 1]
      for node in choices.columns[word] {
        expect Set.of(node.links).size == node.links.size
        expect not (node.leaves_hub and node.links.any(from => previous[from].enters_hub))
      }
    }
  }
}

test "each criterion keeps the best of what the earlier ones kept" (seed: u64) {
  var rng = random.new(seed)
  for _ in 0..10 {
    criteria = samples.criteria(edit rng)
    candidate = samples.candidate(edit rng, id: 0, most_words: rng.below(6), most_hits: 4)
    best = model.best_scores(criteria, candidate)

    var choices = Choices.new(candidate.hits)
    scores = criteria.map(criterion => criterion.score(candidate, choices.keep_best(criterion)))
    expect scores == best
    expect model.all_choices(candidate).has(choices.pick())
    expect model.scores(criteria, candidate, choices.pick()) == best
  }
}
