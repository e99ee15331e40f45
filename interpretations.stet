// The interpretations of one candidate that are still in the running. An interpretation is a choice
// of one hit for each word that has any.
//
// Their number is the product of the words' hit counts, so they're never listed. Each word has a
// column of nodes, one for each hit, and an interpretation is a path through the columns. Keeping
// just the useful hits wouldn't do: if two phrases tie for closeness, a later criterion mustn't
// take one word from each. So it's the steps between columns that are kept or dropped.
//
// A link for every step would take quadratic time. Only hits that are close get one. Any other pair
// earns nothing as a pair, so those steps share a hub between the two columns.

import ./criteria { Criterion, Hit }

internal type Interpretations { columns: List<List<Node>> }

type Node {
  hit: Hit,
  // The most points that the latest criterion gives to a kept path that ends here.
  points: Int = 0,
  // A path may step from any node that enters the hub to any in the next column that leaves it.
  enters_hub: Bool = true,
  leaves_hub: Bool = true,
  // The nodes of the previous column from which a path may also step here, by their indexes.
  links: List<Size> = [],
}

// Starts with every interpretation of these hits, which have a list for each word.
internal fn Interpretations.new(hits: [List<Hit>]) -> Interpretations {
  var columns = List<List<Node>>()
  for word_hits in hits {
    if not word_hits.is_empty() { columns.push(column_of(word_hits)) }
  }

  Interpretations { columns }
}

// Sorting puts close hits together, and makes the order in which they were supplied irrelevant.
fn column_of(hits: [Hit]) -> List<Node> {
  var column = hits.map(hit => Node { hit })
  column.sort_by(node => node.hit)
  column.dedup_by(node => node.hit)
  column
}

// Keeps only the interpretations that earn the most points on this criterion, and returns that
// many.
internal fn Interpretations.keep_best(edit self, criterion: Criterion) -> Int {
  if criterion is :closeness(reach) {
    for word in 1..@columns.size {
      link_close_hits(@columns[word - 1], edit @columns[word], reach)
    }
  }

  if @columns.is_empty() { return 0 }
  var hub_points = keep_best_steps([], edit @columns[0], criterion, 0)
  for word in 1..@columns.size {
    hub_points = keep_best_steps(@columns[word - 1], edit @columns[word], criterion, hub_points)
  }

  hub_points
}

// Adds a link for each step through the hub whose two hits are within reach of each other.
fn link_close_hits(previous: [Node], edit column: [Node], reach: u8) {
  for edit node in column {
    if not node.leaves_hub { continue }
    field = node.hit.field
    position = Int(node.hit.position)
    start = previous.partition_point(other => is_before(other.hit, field, position - reach))
    end = previous.partition_point(other => is_before(other.hit, field, position + reach))
    for from in start..end {
      if previous[from].enters_hub { node.links.push(from) }
    }
  }
}

fn is_before(hit: Hit, field: u32, position: Int) -> Bool {
  hit.field < field or (hit.field == field and hit.position < position)
}

// Keeps only the best steps into each node of a column, and into the hub after it. It's given the
// points of the best path to the hub before the column, and returns those for the hub after it.
fn keep_best_steps(
  previous: [Node],
  edit column: [Node],
  criterion: Criterion,
  hub_points: Int,
) -> Int {
  var best = Int.min_value()
  for edit node in column {
    node.keep_best_steps(previous, criterion, hub_points)
    if node.enters_hub { best = max(best, node.points) }
  }

  for edit node in column { node.enters_hub = node.enters_hub and node.points == best }
  best
}

fn Node.keep_best_steps(edit self, previous: [Node], criterion: Criterion, hub_points: Int) {
  hit = @hit
  var best = if @leaves_hub { hub_points } else { Int.min_value() }
  for from in @links {
    best = max(best, previous[from].points_on_to(hit, criterion))
  }

  @leaves_hub = @leaves_hub and hub_points == best
  @links.retain(from => previous[from].points_on_to(hit, criterion) == best)
  @points = best + criterion.hit_points(hit)
}

fn Node.points_on_to(self, next: Hit, criterion: Criterion) -> Int {
  @points + criterion.pair_points(@hit, next)
}

// Returns one of the interpretations that are left, by walking back from the last word.
internal fn Interpretations.pick(self) -> List<Hit> {
  var hits = List<Hit>(), link: Size? = none
  for column in reverse @columns {
    at = link
      else column.find_where(node => node.enters_hub)
      else panic("a step to each hub is kept")
    hits.push(column[at].hit)
    link = column[at].links.first()
  }

  hits.reverse()
  hits
}
