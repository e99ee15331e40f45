// Searches a small shop for "red wool socks", with the criteria in two different orders. Then lists
// each size as a candidate of its own, and shows one size of each product.

import cascade { Candidate, Criterion, Hit }

const title: u32 = 0
const description: u32 = 1

data Product { title: Text, description: Text, cents: Int }

const products: List<Product> = [
  Product { title: "red wool socks", description: "warm and thick", cents: 1400 },
  Product { title: "red wool socks for children", description: "soft", cents: 900 },
  Product { title: "wool hiking socks in red", description: "padded heel", cents: 1100 },
  Product { title: "winter gift box", description: "tea and red wool socks", cents: 2500 },
  Product { title: "red wool sacks", description: "for storing blankets", cents: 700 },
  Product { title: "red cotton socks", description: "light", cents: 400 },
]

// Finding the hits is the caller's job. A real shop would ask its search index.
fn find_hits(query_word: Str, field: u32, text: Str) -> List<Hit> {
  var hits = List<Hit>()
  for position, word in text.words().list() {
    if count_typos(query_word, word) is some(typos) {
      hits.push(Hit { field, position: u32(position), typos })
    }
  }

  hits
}

// Two words match if at most one letter is wrong.
fn count_typos(a: Str, b: Str) -> u8? {
  if a.size != b.size { return none }
  var wrong = 0
  for i in 0..a.size { wrong += Int(a[i] != b[i]) }
  if wrong <= 1 { u8(wrong) } else { none }
}

fn candidate(query: Str, id: Int, product: Product) -> Candidate {
  hits = query.words().map(word => {
    find_hits(word, title, product.title) + find_hits(word, description, product.description)
  })

  Candidate { id, hits, attributes: Map.of_pairs([("price", :number(product.cents))]) }
}

fn print_page(criteria: [Criterion], candidates: [Candidate], limit: Size) {
  Console.print("By {criteria.map(criterion => "{criterion}").join(", ")}:")
  page = cascade.rank(criteria, candidates, offset: 0, limit)
  for i, result in page.results {
    Console.print("{i + 1}. {products[result.id].title}")
    if page.decisions.get(i) is some(decision) {
      Console.print("     beats the next on {decision.reason}")
    }
  }
}

data Variant { size: Text, extra_cents: Int }

const variants: List<Variant> = [
  Variant { size: "small", extra_cents: 0 },
  Variant { size: "medium", extra_cents: 50 },
  Variant { size: "large", extra_cents: 100 },
]

// A product's variants share its number as their model, which makes them one family.
fn variants_of(product: Candidate) -> List<Candidate> {
  List.filled_by(variants.size, n => {
    cents = products[product.id].cents + variants[n].extra_cents
    Candidate {
      id: product.id * variants.size + n,
      hits: product.hits,
      attributes: Map.of_pairs([("price", :number(cents)), ("model", :number(product.id))]),
    }
  })
}

fn variant_name(id: Int) -> Text {
  "{products[id / variants.size].title} ({variants[id % variants.size].size})"
}

fn print_one_of_each(criteria: [Criterion], candidates: [Candidate], limit: Size) {
  page = cascade.rank_capped(criteria, candidates, "model", cap: 1, offset: 0, limit)
  Console.print("One size of each, showing {page.results.size} of {page.total}:")
  for i, result in page.results {
    Console.print("{i + 1}. {variant_name(result.ranked.id)}, and {result.hidden} more")
  }
}

fn print_why_missing(criteria: [Criterion], candidates: [Candidate], id: Int) {
  match cascade.explain_capped(criteria, candidates, "model", cap: 1, id) {
    :shown => Console.print("{variant_name(id)} is shown")
    :hidden(decision) => {
      Console.print("{variant_name(id)} is hidden")
      Console.print("     {variant_name(decision.winner)} beats it on {decision.reason}")
    }
  }
}

fn main() {
  candidates = List.filled_by(products.size, id => candidate("red wool socks", id, products[id]))
  fields = Criterion.field_importance([title, description])
  print_page([:words, :typos, :closeness(8), fields, :lowest("price")], candidates, limit: 6)
  print_page([:words, :lowest("price")], candidates, limit: 3)

  in_each_size = candidates.flat_map(product => variants_of(product))
  criteria: List<Criterion> = [:words, :typos, :lowest("price")]
  print_one_of_each(criteria, in_each_size, limit: 3)
  print_why_missing(criteria, in_each_size, id: 2)
}
