import ./tests/support/examples { one_for_each }

test "a number isn't its text, texts go by their bytes, and the empty text makes no family" {
  candidates = one_for_each("model", [
    :number(5),
    :text("5"),
    :text("A"),
    :text("a"),
    :text(""),
    :text(""),
    :number(5),
  ])
  expect number_families(candidates, "model") == [0, 1, 2, 3, 4, 5, 0]
  expect number_families(one_for_each("model", [:text("é"), :text("e\u{301}")]), "model") == [0, 1]
}

test "a candidate without the attribute is a family of its own, even if a value is its id" {
  candidates = one_for_each("model", [none, :number(0), none, :text(""), :number(0)])
  expect number_families(candidates, "model") == [0, 1, 2, 3, 1]
  expect number_families(candidates, "modle") == [0, 1, 2, 3, 4]
}

expect count_members([0, 1, 0, 3, 1, 0], family_count: 5) == [3, 2, 0, 1, 0]
