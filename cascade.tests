import random
import ./model
import ./samples

fn at(position: u32, typos: u8 = 0) -> Hit { Hit { field: 0, position, typos } }

fn priced(id: Int, price: Int, hits: [List<Hit>] = []) -> Candidate {
  Candidate { id, hits, attributes: Map.of_pairs([("price", :number(price))]) }
}

test "the order of the criteria decides, however large a later difference is" {
  exact = priced(1, Int.max_value(), [[at(0)]])
  cheap = priced(2, Int.min_value(), [[at(0, typos: 1)]])
  expect explain([:typos, :lowest("price")], exact, cheap).winner == 1
  expect explain([:lowest("price"), :typos], exact, cheap).winner == 2
}

test "a candidate can't take its typos from one hit and its closeness from another" {
  either = Candidate { id: 1, hits: [[at(0)], [at(1, typos: 1), at(30)]] }
  both = Candidate { id: 2, hits: [[at(0)], [at(2)]] }
  decision = explain([:typos, :closeness(8)], either, both)
  expect "{decision}" == "2 beats 1 on word closeness: 7 against 0"
}

test "a decision reads as a sentence" {
  acme = Candidate { id: 3, attributes: Map.of_pairs([("brand", :text("Acme"))]) }
  plain = priced(1, 500, [[at(0)]])
  expect "{explain([:words], acme, plain)}" == "1 beats 3 on words matched: 1 against 0"
  expect "{explain([:lowest("brand")], acme, plain)}"
    == `3 beats 1 on lowest brand: "Acme" against no value`
  expect "{explain([:typos], acme, plain)}"
    == "1 beats 3 on lower id, after a tie on every criterion"
}

test "two candidates with one id can't be explained" {
  expect explain([:lowest("price")], priced(4, 1), priced(4, 2)) fails DuplicateId { id: 4 }
}

test "explain agrees with the model, whichever candidate is given first" (seed: u64) {
  var rng = random.new(seed)
  criteria = samples.criteria(edit rng)
  pair = List.filled_by(2, id => samples.candidate(edit rng, id, words: 3, most_hits: 3))
  order = model.full_ranking(criteria, pair)
  expect explain(criteria, pair[0], pair[1]) == model.decision(criteria, order[0], order[1])
  expect explain(criteria, pair[1], pair[0]) == model.decision(criteria, order[0], order[1])
}
