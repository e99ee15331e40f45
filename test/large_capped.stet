// Times capped pages and the question on a million candidates, and checks the answers.

import cascade { Candidate, CappedPage, Criterion }

const criteria: List<Criterion> = [:lowest("price"), :highest("stars")]

// There are twenty of each model, and all have one seller.
fn variant(id: Int) -> Candidate {
  Candidate {
    id,
    attributes: Map.of_pairs([
      ("price", :number(id)),
      ("model", :number(id / 20)),
      ("seller", :text("Acme")),
    ]),
  }
}

fn timed_page(candidates: [Candidate], attribute: Str, cap: Size, offset: Size) -> CappedPage {
  start = Clock.monotonic()
  page = cascade.rank_capped(criteria, candidates, attribute, cap, offset, limit: 20)
  took = (Clock.monotonic() - start).ms()
  Console.print("{cap} for each {attribute}, from {offset}: {took} ms, scoring {page.scored}")
  page
}

fn timed_answer(candidates: [Candidate], attribute: Str, cap: Size, id: Int) -> Text {
  start = Clock.monotonic()
  answer = cascade.explain_capped(criteria, candidates, attribute, cap, id)
  Console.print("asking by {attribute}: {(Clock.monotonic() - start).ms()} ms")
  if answer is :hidden(decision) { "{decision}" } else { "shown" }
}

fn check_page(page: CappedPage, first: Int, step: Int, hidden: Int, total: Int) {
  if page.results.map(result => result.ranked.id) != List.filled_by(20, i => first + i * step) {
    panic("the page has the wrong results")
  }

  if page.results.any(result => result.hidden != hidden) { panic("a hidden count is wrong") }
  if page.total != total { panic("the length is wrong") }
  if page.scored[1] > 20 { panic("too many were scored on stars") }
}

fn main() {
  candidates = List.filled_by(1_000_000, id => variant(id))

  by_model = timed_page(candidates, "model", cap: 1, offset: 25_000)
  check_page(by_model, first: 500_000, step: 20, hidden: 19, total: 50_000)

  all_apart = timed_page(candidates, "price", cap: 1, offset: 999_980)
  check_page(all_apart, first: 999_980, step: 1, hidden: 0, total: 1_000_000)

  all_together = timed_page(candidates, "seller", cap: 600_000, offset: 599_980)
  check_page(all_together, first: 599_980, step: 1, hidden: 400_000, total: 600_000)

  if timed_answer(candidates, "model", 1, 39) != "20 beats 39 on lowest price: 20 against 39"
      or timed_answer(candidates, "seller", 3, 39) != "2 beats 39 on lowest price: 2 against 39" {
    panic("an answer is wrong")
  }
}
