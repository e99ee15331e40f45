import random
import ./tests/support/examples { at, ids, only_result, product, rank_all, sentences }
import ./tests/support/model
import ./tests/support/samples

test "the order of the criteria decides, however large a later difference is" {
  exact = product(1, [[at(0)]], price: Int.max_value())
  cheap = product(2, [[at(0, typos: 1)]], price: Int.min_value())
  expect explain([:typos, :lowest("price")], exact, cheap).winner == 1
  expect explain([:lowest("price"), :typos], exact, cheap).winner == 2
}

test "a candidate can't take its typos from one hit and its closeness from another" {
  either = product(1, [[at(0)], [at(1, typos: 1), at(30)]])
  both = product(2, [[at(0)], [at(2)]])
  decision = explain([:typos, :closeness(8)], either, both)
  expect "{decision}" == "2 beats 1 on word closeness: 7 against 0"
}

test "a decision reads as a sentence" {
  acme = product(3, other: ("brand", :text("Acme")))
  plain = product(1, [[at(0)]], price: 500)
  expect "{explain([:words], acme, plain)}" == "1 beats 3 on words matched: 1 against 0"
  expect "{explain([:lowest("brand")], acme, plain)}"
    == `3 beats 1 on lowest brand: "Acme" against no value`
  expect "{explain([:typos], acme, plain)}"
    == "1 beats 3 on lower id, after a tie on every criterion"
}

// The match has no `else`, so a new criterion can't be added without its sentence.
fn expected_sentence(criterion: Criterion) -> Str {
  match criterion {
    :words => "1 beats 2 on words matched: 3 against 2"
    :typos => "1 beats 2 on typos: 0 against 4"
    :closeness(_) => "1 beats 2 on word closeness: 16 against 5"
    :field_importance(_) => "1 beats 2 on field importance: 6 against 2"
    :highest(_) => "1 beats 2 on highest price: 900 against -50"
    :lowest(_) => "2 beats 1 on lowest price: -50 against 900"
    :match_position => "1 beats 2 on match position: 0 against 3"
  }
}

test "each criterion's sentence has its name, its direction and the winner's score first" {
  exact = product(1, [[at(0)], [at(1)], [at(2)]], price: 900)
  loose = product(2, [[at(3, field: 1, typos: 4)], [], [at(7, field: 1)]], price: -50)
  criteria: List<Criterion> = [
    :words,
    :typos,
    :closeness(8),
    :field_importance([0, 1]),
    :highest("price"),
    :lowest("price"),
    :match_position,
  ]

  for criterion in criteria {
    expect "{explain([criterion], exact, loose)}" == expected_sentence(criterion)
    expect "{explain([criterion], loose, exact)}" == expected_sentence(criterion)
  }
}

test "a sentence quotes a text, so that it can't be taken for a number" {
  acme = product(1, other: ("brand", :text("Acme")))
  seven = product(2, other: ("brand", :text("7")))
  number = product(3, other: ("brand", :number(7)))
  expect "{explain([:highest("brand")], acme, seven)}"
    == `1 beats 2 on highest brand: "Acme" against "7"`
  expect "{explain([:highest("brand")], seven, number)}"
    == `3 beats 2 on highest brand: 7 against "7"`
}

test "a refusal says which id is repeated" {
  expect "{DuplicateId { id: -4 }}" == "two candidates have the id -4"
}

test "two candidates with one id can't be explained" {
  expect explain([:lowest("price")], product(4, price: 1), product(4, price: 2)) fails DuplicateId {
    id: 4,
  }
}

test "explain agrees with the model, whichever candidate is given first" (seed: u64) {
  var rng = random.new(seed)
  criteria = samples.criteria(edit rng)
  pair = List.filled_by(2, id => samples.candidate(edit rng, id, most_words: 4, most_hits: 3))
  order = model.full_ranking(criteria, pair)
  expect explain(criteria, pair[0], pair[1]) == model.decision(criteria, order[0], order[1])
  expect explain(criteria, pair[1], pair[0]) == model.decision(criteria, order[0], order[1])
}

test "a page has its results, their hits and scores, and a decision for each pair of neighbors" {
  candidates = [
    product(1, [[at(0)], []], price: 100),
    product(2, [[at(9, typos: 1), at(0)], [at(1)]], price: 300),
    product(3, [[at(0)], [at(1)]], price: 200),
    product(4, [[at(0, typos: 1)], [at(1)]], price: 100),
  ]

  page = rank([:words, :typos, :lowest("price")], candidates, offset: 0, limit: 10)
  expect ids(page.results) == [3, 2, 4, 1]
  expect page.results[1]
    == Ranked { id: 2, hits: [at(0), at(1)], scores: [:number(2), :number(0), :number(300)] }
  expect sentences(page.decisions) == [
    "3 beats 2 on lowest price: 200 against 300",
    "2 beats 4 on typos: 0 against 1",
    "4 beats 1 on words matched: 2 against 1",
  ]
}

test "with no criteria, the order is by id" {
  expect ids(
    rank(
      [],
      [product(5, price: 0), product(-2, price: 0), product(3, price: 0)],
      offset: 1,
      limit: 5,
    ).results
  ) == [3, 5]
}

test "an attribute that no candidate has ties them all, and leaves it to the next criterion" {
  page = rank(
    [:highest("prise"), :lowest("price")],
    [product(1, price: 20), product(2, price: 10)],
    0,
    5,
  )
  expect page.results.map(result => result.scores) == [[none, :number(10)], [none, :number(20)]]
}

test "a candidate with fewer lists of hits is ranked as if the other words weren't found" {
  short = product(1, [[at(0)]])
  padded = product(2, [[at(0)], [], []])
  long = product(3, [[at(0)], [], [at(90)]])
  page = rank([:words, :closeness(255)], [short, padded, long], offset: 0, limit: 5)
  expect ids(page.results) == [3, 1, 2]
  expect page.decisions[1].reason is :lower_id
}

test "a page with no room, no candidates or a start past the end is empty, and takes no scoring" {
  empty = Page { results: [], decisions: [], scored: [0] }
  expect rank([:words], [product(1, price: 0)], offset: 0, limit: 0) == empty
  expect rank([:words], [], offset: 0, limit: 5) == empty
  expect rank([:words], [product(1, price: 0)], offset: 1, limit: 5) == empty
  expect rank([:words], [product(1, price: 0)], offset: 1 << 56, limit: 1 << 56) == empty
}

test "a repeated id is refused on every page, even if it's far from that page" {
  candidates = [product(7, price: 90), product(1, price: 10), product(7, price: 80)]
  expect rank(
    [:lowest("price")],
    candidates,
    offset: each(0..5),
    limit: each(0, 1),
  ) fails DuplicateId { id: 7 }
}

test "the lowest repeated id is the one that's refused, in any order" {
  for order in [[1, 1, 2, 2], [2, 2, 1, 1], [2, 1, 2, 1], [1, 2, 2, 1]] {
    candidates = [product(0, price: 0)] + order.map(id => product(id, price: 0))
    expect rank([], candidates, offset: 0, limit: 5) fails DuplicateId { id: 1 }
  }
}

test "later criteria only score the tied groups that reach the page" {
  // There are ten at each price.
  candidates = List.filled_by(1000, id => product(id, [[at(0, typos: u8(id % 2))]], price: id / 10))
  criteria: List<Criterion> = [:lowest("price"), :typos, :closeness(8)]
  expect rank(criteria, candidates, offset: 0, limit: 3).scored == [1000, 10, 5]
  expect rank(criteria, candidates, offset: 500, limit: 10).scored == [1000, 10, 10]
  expect rank(criteria, candidates, offset: 509, limit: 2).scored == [1000, 20, 10]
}

// Each of three words comes 20 times in a row, and only the hit at one position has a typo.
fn stuffed(id: Int, typo_at: Int) -> Candidate {
  hits = List.filled_by(3, word => List.filled_by(20, n => {
    position = 20 * word + n
    at(u32(position), typos: if position == typo_at { 1 } else { 0 })
  }))

  product(id, hits)
}

test "a text that's too stuffed to hold is still judged on the choices that closeness left" {
  // Closeness needs the hits at 19 and 40, and any of those between them.
  candidates = [stuffed(1, typo_at: 19), stuffed(2, typo_at: 40), stuffed(3, typo_at: 20)]
  page = rank([:closeness(255), :words, :typos, :match_position], candidates, offset: 0, limit: 1)
  expect page.scored == [3, 3, 3, 1]
  expect page.results[0] == Ranked {
    id: 3,
    hits: [at(19), at(39), at(40)],
    scores: [:number(491), :number(3), :number(0), :number(19)],
  }
}

test "any page is that part of the model's full ranking" (seed: u64) {
  var rng = random.new(seed)
  criteria = samples.criteria(edit rng)
  candidates = samples.candidates(edit rng)
  offset = rng.below(candidates.size + 2)
  limit = rng.below(9)
  page = rank(criteria, candidates, offset, limit)

  expected = model.full_ranking(criteria, candidates)[min(offset, candidates.size)..]
    .first_items(limit)
    .list()
  expect ids(page.results) == expected.map(candidate => candidate.id)
  expect page.decisions.size == max(expected.size - 1, 0)
  for i, result in page.results {
    expect model.choices_to_show(criteria, expected[i]).has(result.hits)
    expect result.scores == model.scores(criteria, expected[i], result.hits)
    expect result.scores == model.best_scores(criteria, expected[i])
    if i > 0 {
      expect page.decisions[i - 1] == model.decision(criteria, expected[i - 1], expected[i])
    }
  }

  expect page.scored == model.scored(criteria, candidates, page.results)
}

test "any input at all gets a page of the right size, or a refusal for an id that it repeats" (
  criteria: List<Criterion>,
  candidates: List<Candidate>,
  offset: Size,
  limit: Size,
) {
  page = rank(criteria, candidates, offset, limit) catch refused {
    expect candidates.count(candidate => candidate.id == refused.id) > 1
    return
  }

  expect page.results.size == (candidates.size - offset).clamp(0, limit)
}

test "pages of any sizes join up, even if the input is shuffled between them" (seed: u64) {
  var rng = random.new(seed)
  criteria = samples.criteria(edit rng)
  var candidates = samples.candidates(edit rng)
  whole = rank_all(criteria, candidates)

  var joined = List<Ranked>()
  while joined.size < candidates.size {
    samples.shuffle(edit rng, edit candidates)
    page = rank(criteria, candidates, offset: joined.size, limit: 1 + rng.below(6))
    expect not page.results.is_empty()
    joined.extend(page.results)
  }

  expect joined == whole.results
}

test "shuffled and repeated hits, and shuffled candidates, give the very same page" (seed: u64) {
  var rng = random.new(seed)
  criteria = samples.criteria(edit rng)
  var candidates = samples.candidates(edit rng)
  (offset, limit) = (rng.below(candidates.size + 1), 1 + rng.below(9))
  before = rank(criteria, candidates, offset, limit)

  for edit candidate in candidates {
    for edit hits in candidate.hits {
      if rng.choice(hits) is some(hit) { hits.push(hit) }
    }
  }

  samples.shuffle(edit rng, edit candidates)
  expect rank(criteria, candidates, offset, limit) == before
}

test "adding criteria at the end changes no score, and reorders only the ties" (seed: u64) {
  var rng = random.new(seed)
  criteria = samples.criteria(edit rng)
  candidates = samples.candidates(edit rng)
  before = rank_all(criteria, candidates)
  after = rank_all(criteria + samples.criteria(edit rng), candidates)
  for place, result in after.results {
    expect result.scores[..criteria.size] == before.results[place].scores
    expect before.results.any(
      other => other.id == result.id and other.scores == result.scores[..criteria.size]
    )
  }
}

test "a shop that sorts by price shows the right spelling, and gets no score for it" {
  // This is "socks" in "sacks and socks".
  expect only_result([:words, :lowest("price")], [[at(0, typos: 1), at(2)]])
    == Ranked { id: 1, hits: [at(2)], scores: [:number(1), :number(900)] }
}

test "a shop that sorts by price shows the phrase" {
  // This is "wool socks" in "wool hat and wool socks".
  expect only_result([:words, :lowest("price")], [[at(0), at(3)], [at(4)]]).hits == [at(3), at(4)]
}

test "with no criteria, a repeated word is shown in both of its places" {
  // This is "bora bora" in "bora bora".
  expect only_result([], [[at(0), at(1)], [at(0), at(1)]])
    == Ranked { id: 1, hits: [at(0), at(1)], scores: [] }
}

test "the right spelling is shown before a closer misspelling, unless that earned a score" {
  // This is "wool socks" in "wool sacks and socks".
  hits: List<List<Hit>> = [[at(0)], [at(1, typos: 1), at(3)]]
  expect only_result([:words], hits).hits == [at(0), at(3)]
  expect only_result([:closeness(8)], hits)
    == Ranked { id: 1, hits: [at(0), at(1, typos: 1)], scores: [:number(8)] }
}

test "a misspelling is shown if its field earned the score" {
  expect only_result([:field_importance([0, 1])], [[at(0, typos: 1), at(0, field: 1)]])
    == Ranked { id: 1, hits: [at(0, typos: 1)], scores: [:number(2)] }
}

test "the choice of hits to show doesn't separate two candidates, or count as scoring" {
  criteria: List<Criterion> = [:words, :lowest("price")]
  candidates = [product(1, [[at(0, typos: 1)]], price: 900), product(2, [[at(0)]], price: 900)]
  page = rank(criteria, candidates, offset: 0, limit: 2)
  expect sentences(page.decisions) == ["1 beats 2 on lower id, after a tie on every criterion"]
  expect page.scored == [2, 2]
  expect explain(criteria, candidates[1], candidates[0]) == page.decisions[0]
}

test "the hits that are shown are the model's, under any few criteria" (seed: u64) {
  var rng = random.new(seed)
  for _ in 0..10 {
    criteria = samples.criteria(edit rng).first_items(rng.below(3)).list()
    candidate = samples.candidate(edit rng, id: 0, most_words: 4, most_hits: 4)
    shown = rank(criteria, [candidate], offset: 0, limit: 1).results[0].hits
    expect model.choices_to_show(criteria, candidate).has(shown)
  }
}

test "closeness chooses the hits to show at a reach of just 8" {
  expect only_result([], [[at(0), at(92)], [at(100)]]).hits == [at(92), at(100)]
  expect only_result([], [[at(0), at(91)], [at(100)]]).hits == [at(0), at(100)]
}

test "a seller's text can't add a line to a sentence" {
  forged = product(2, other: ("brand", :text("Zed\"\n2 beats 1 on lowest brand: \"Zed")))
  expect "{explain([:lowest("brand")], product(1, other: ("brand", :text("Acme"))), forged)}"
    == `1 beats 2 on lowest brand: "Acme" against "Zed\"\n2 beats 1 on lowest brand: \"Zed"`
}

test "a quote is escaped in the sentence, and not in the comparison or the difference" {
  decision = explain(
    [:lowest("size")],
    product(1, other: ("size", :text(`24"`))),
    product(2, other: ("size", :text("24#"))),
  )
  expect "{decision}" == `1 beats 2 on lowest size: "24\"" against "24#"`
  expect decision.reason is :better_score(difference) and difference.winner_score == :text(`24"`)
}

test "a backslash and the control characters are escaped, and a letter with an accent isn't" {
  (a, b) = (
    product(1, other: ("brand", :text(`A\n`))),
    product(2, other: ("brand", :text("A\n\u{1b}é\u{2028}"))),
  )
  expect "{explain([:highest("brand")], a, b)}"
    == `1 beats 2 on highest brand: "A\\n" against "A\n\u{1b}é\u{2028}"`
}

test "an attribute's name is escaped, and has no quotes around it" {
  listed = product(1, other: ("list\tprice", :number(5)))
  expect "{explain([:lowest("list\tprice")], listed, product(2))}"
    == `1 beats 2 on lowest list\tprice: 5 against no value`
}

test "an invisible character is written by its number, and the scores hold the true texts" {
  (plain, padded) =
    (product(1, other: ("brand", :text("a"))), product(2, other: ("brand", :text("a\u{200b}"))))
  expect "{explain([:lowest("brand")], plain, padded)}"
    == `1 beats 2 on lowest brand: "a" against "a\u{200b}"`

  (backward, mark) = (
    product(1, other: ("brand", :text("a\u{202e}"))),
    product(2, other: ("brand", :text("\u{61c}"))),
  )
  decision = explain([:lowest("brand")], backward, mark)
  expect "{decision}" == `1 beats 2 on lowest brand: "a\u{202e}" against "\u{61c}"`
  expect decision.reason is :better_score(difference)
    and difference.winner_score == :text("a\u{202e}")
    and difference.loser_score == :text("\u{61c}")
}

test "an invisible character in an attribute's name is written by its number" {
  name = "\u{feff}brand"
  expect "{explain([:lowest(name)], product(1, other: (name, :text("a"))), product(2, other: (name, :text("b"))))}"
    == `1 beats 2 on lowest \u{feff}brand: "a" against "b"`
}

test "the joiners, and the other characters that ordinary writing needs, aren't escaped" {
  text = "\u{5d0}\u{200a}\u{200c}\u{200d}\u{2010}\u{202f}"
  expect "{explain([:lowest("brand")], product(1, other: ("brand", :text(text))), product(2))}"
    == "1 beats 2 on lowest brand: \"{text}\" against no value"
}

fn expect_written_as_the_model_does(name: Str, low: Str, high: Str) {
  (a, b) = (product(1, other: (name, :text(low))), product(2, other: (name, :text(high))))
  (n, l, h) = (model.written(name), model.written(low), model.written(high))
  expect "{explain([:lowest(name)], a, b)}" == "1 beats 2 on lowest {n}: \"{l}\" against \"{h}\""
  expect "{explain([:highest(name)], a, b)}" == "2 beats 1 on highest {n}: \"{h}\" against \"{l}\""
}

test "any name and any two texts are written as the model writes them" (
  name: Text,
  a: Text,
  b: Text,
) {
  if a < b { expect_written_as_the_model_does(name, a, b) }
  if b < a { expect_written_as_the_model_does(name, b, a) }
}

test "every character is written as the model writes it" {
  for start in 0..0x11_0000 by 0x100 {
    var text = ""
    for code in start..start + 0x100 {
      if Char.of(u32(code)) is some(c) { text.push_char(c) }
    }

    expect_written_as_the_model_does(text, text, text + "!")
  }
}
