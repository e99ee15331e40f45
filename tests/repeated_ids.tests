// Tests that `rank` and `explain` refuse a repeated id. capped.tests has the other refusals.

import cascade { DuplicateId, explain, rank }
import ./support/examples { product }

test "a repeated id is refused on every page, even if it's far from that page" {
  candidates = [product(7, price: 90), product(1, price: 10), product(7, price: 80)]
  expect rank(
    [:lowest("price")],
    candidates,
    offset: each(0..5),
    limit: each(0, 1),
  ) fails DuplicateId { id: 7 }
}

test "the lowest repeated id is the one that's refused, in any order" {
  for order in [[1, 1, 2, 2], [2, 2, 1, 1], [2, 1, 2, 1], [1, 2, 2, 1]] {
    candidates = [product(0, price: 0)] + order.map(id => product(id, price: 0))
    expect rank([], candidates, offset: 0, limit: 5) fails DuplicateId { id: 1 }
  }
}

test "two candidates with one id can't be explained" {
  (a, b) = (product(4, price: 1), product(4, price: 2))
  expect explain([:lowest("price")], a, b) fails DuplicateId { id: 4 }
}

test "a refusal says which id is repeated" {
  expect "{DuplicateId { id: -4 }}" == "two candidates have the id -4"
}
