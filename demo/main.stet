// Searches a small shop for "red wool socks", with the criteria in two different orders.

import cascade { Candidate, Criterion, Hit }

const title: u32 = 0
const description: u32 = 1

data Product { title: Text, description: Text, cents: Int }

const products: List<Product> = [
  Product { title: "red wool socks", description: "warm and thick", cents: 1400 },
  Product { title: "red wool socks for children", description: "soft", cents: 900 },
  Product { title: "wool hiking socks in red", description: "padded heel", cents: 1100 },
  Product { title: "winter gift box", description: "tea and red wool socks", cents: 2500 },
  Product { title: "red wool sacks", description: "for storing blankets", cents: 700 },
  Product { title: "red cotton socks", description: "light", cents: 400 },
]

// Finding the hits is the caller's job. A real shop would ask its search index.
fn find_hits(query_word: Str, field: u32, text: Str) -> List<Hit> {
  var hits = List<Hit>()
  for position, word in text.words().list() {
    if count_typos(query_word, word) is some(typos) {
      hits.push(Hit { field, position: u32(position), typos })
    }
  }

  hits
}

// Two words match if at most one letter is wrong.
fn count_typos(a: Str, b: Str) -> u8? {
  if a.size != b.size { return none }
  var wrong = 0
  for i in 0..a.size { wrong += Int(a[i] != b[i]) }
  if wrong <= 1 { u8(wrong) } else { none }
}

fn candidate(query: Str, id: Int, product: Product) -> Candidate {
  hits = query.words().map(word => {
    find_hits(word, title, product.title) + find_hits(word, description, product.description)
  })

  Candidate { id, hits, attributes: Map.of_pairs([("price", :number(product.cents))]) }
}

fn print_page(criteria: [Criterion], candidates: [Candidate], limit: Size) {
  Console.print("By {criteria.map(criterion => "{criterion}").join(", ")}:")
  page = cascade.rank(criteria, candidates, offset: 0, limit)
  for i, result in page.results {
    Console.print("{i + 1}. {products[result.id].title}")
    if page.decisions.get(i) is some(decision) {
      Console.print("     beats the next on {decision.reason}")
    }
  }
}

fn main() {
  candidates = List.filled_by(products.size, id => candidate("red wool socks", id, products[id]))
  fields = Criterion.field_importance([title, description])
  print_page([:words, :typos, :closeness(8), fields, :lowest("price")], candidates, limit: 6)
  print_page([:words, :lowest("price")], candidates, limit: 3)
}
