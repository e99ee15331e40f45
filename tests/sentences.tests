// Tests how a decision is worded. escapes.tests has the texts that need escaping.

import cascade { Criterion, explain }
import ./support/examples { at, product, rank_all, sentences }

test "a decision reads as a sentence" {
  acme = product(3, other: ("brand", :text("Acme")))
  plain = product(1, [[at(0)]], price: 500)
  expect "{explain([:words], acme, plain)}" == "1 beats 3 on words matched: 1 against 0"
  expect "{explain([:lowest("brand")], acme, plain)}"
    == `3 beats 1 on lowest brand: "Acme" against no value`
  expect "{explain([:typos], acme, plain)}"
    == "1 beats 3 on lower id, after a tie on every criterion"
}

// The match has no `else`, so a new criterion can't be added without its sentence.
fn expected_sentence(criterion: Criterion) -> Str {
  match criterion {
    :words => "1 beats 2 on words matched: 3 against 2"
    :typos => "1 beats 2 on typos: 0 against 4"
    :closeness(_) => "1 beats 2 on word closeness: 16 against 5"
    :field_importance(_) => "1 beats 2 on field importance: 6 against 2"
    :highest(_) => "1 beats 2 on highest price: 900 against -50"
    :lowest(_) => "2 beats 1 on lowest price: -50 against 900"
    :match_position => "1 beats 2 on match position: 0 against 3"
  }
}

test "each criterion's sentence has its name, its direction and the winner's score first" {
  exact = product(1, [[at(0)], [at(1)], [at(2)]], price: 900)
  loose = product(2, [[at(3, field: 1, typos: 4)], [], [at(7, field: 1)]], price: -50)
  criteria: List<Criterion> = [
    :words,
    :typos,
    :closeness(8),
    :field_importance([0, 1]),
    :highest("price"),
    :lowest("price"),
    :match_position,
  ]

  for criterion in criteria {
    expect "{explain([criterion], exact, loose)}" == expected_sentence(criterion)
    expect "{explain([criterion], loose, exact)}" == expected_sentence(criterion)
  }
}

test "a sentence quotes a text, so that it can't be taken for a number" {
  acme = product(1, other: ("brand", :text("Acme")))
  seven = product(2, other: ("brand", :text("7")))
  number = product(3, other: ("brand", :number(7)))
  expect "{explain([:highest("brand")], acme, seven)}"
    == `1 beats 2 on highest brand: "Acme" against "7"`
  expect "{explain([:highest("brand")], seven, number)}"
    == `3 beats 2 on highest brand: 7 against "7"`
}

test "the lowest and the highest ids are written in full" {
  page = rank_all([], [product(Int.max_value()), product(0), product(Int.min_value())])
  expect sentences(page.decisions) == [
    "-9223372036854775808 beats 0 on lower id, after a tie on every criterion",
    "0 beats 9223372036854775807 on lower id, after a tie on every criterion",
  ]
}
