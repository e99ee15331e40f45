// The choices of one candidate that are still in the running. A choice, which SPEC.md also calls an
// interpretation, has one hit for each word that has any.
//
// Their number is the product of the words' hit counts, so they're never listed. Each word has a
// column of nodes, one for each hit, and a choice is a path through the columns. Keeping just the
// useful hits wouldn't do: if two phrases tie for closeness, a later criterion mustn't take one
// word from each. So it's the steps between columns that are kept or dropped.
//
// A link for every step would take quadratic time. Only hits that are close get one. Any other pair
// earns nothing as a pair, so those steps share a hub between the two columns.

part proofs/choices

import ./criteria {
  Criterion, Hit, are_same_hits, found_words, have_same_members, same_hits_find_the_same_words,
  is_choice_of, longest_list, points_add_up,
}

internal type Choices { columns: List<List<Node>> }
  claim is_connected(@columns), @columns.size <= longest_list

type Node {
  hit: Hit,
  // The most points that the latest criterion gives to a kept path that ends here.
  points: Int = 0,
  // A path may step from any node that enters the hub to any in the next column that leaves it.
  enters_hub: Bool = true,
  leaves_hub: Bool = true,
  // The nodes of the previous column from which a path may also step here, by their indexes.
  links: List<Size> = [],
}

// Whether this choice is still in the running.
internal spec fn Choices.has(self, choice: [Hit]) -> Bool { has_choice(@columns, choice) }

// Whether this is what `new` makes of these hits.
internal spec fn Choices.is_start_of(self, hits: [List<Hit>]) -> Bool {
  opaque
  are_fresh_columns(@columns, found_words(hits))
}

// Starts with every choice of these hits, which have a list for each word.
internal fn Choices.new(hits: [List<Hit>]) -> Choices {
  proved require hits.size <= longest_list
  claim every choice: List<Hit> { result.has(choice) == is_choice_of(hits, choice) }
  claim result.is_start_of(hits)

  var columns = List<List<Node>>()
  for word_hits in hits {
    if not word_hits.is_empty() { columns.push(column_of(word_hits)) }
  }

  proof fresh_columns_have_every_choice(columns, hits)
  Choices { columns }
}

// Sorting puts close hits together, and makes the order in which they were supplied irrelevant.
fn column_of(hits: [Hit]) -> List<Node> {
  claim is_fresh_column(result, hits)

  var column = hits.map(hit => Node { hit })
  column.sort_by(node => node.hit)
  column.dedup_by(node => node.hit)
  column
}

// Keeps only the choices that earn the most points on this criterion, and returns that many.
internal fn Choices.keep_best(edit self, criterion: Criterion) -> Int {
  claim every choice: List<Hit> {
    if (old self).has(choice) { criterion.spec_points(choice) <= result }
  }

  claim every choice: List<Hit> {
    @has(choice) == ((old self).has(choice) and criterion.spec_points(choice) == result)
  }

  claim any choice: List<Hit> { @has(choice) }

  spec before = @columns
  if criterion is :closeness(reach) { link_columns(edit @columns, reach) }
  spec linked = @columns
  proof same_steps_have_same_choices(before, linked)
  points = narrow_columns(edit @columns, criterion)
  proof narrowing_keeps_best_choices(linked, @columns, criterion, points)
  proof some_choice_is_left(@columns)
  points
}

fn link_columns(edit columns: [List<Node>], reach: u8) {
  proved require is_connected(columns)
  claim is_connected(columns), have_same_steps(old columns, columns)
  claim is_linked(columns, :closeness(reach))

  for word in 1..columns.size {
    invariant is_connected(columns), have_same_steps(old columns, columns)

    link_close_hits(columns[word - 1], edit columns[word], reach)
  }
}

// Adds a link for each step through the hub whose two hits earn points for their closeness.
fn link_close_hits(previous: [Node], edit column: [Node], reach: u8) {
  proved require is_sorted_column(previous)
  claim column.size == old column.size
  claim every i, node in column { only_gained_links((old column)[i], node, previous) }
  claim is_column_linked(previous, column, :closeness(reach))

  for edit node in column { node.link_close_hits(previous, reach) }
}

fn Node.link_close_hits(edit self, previous: [Node], reach: u8) {
  proved require is_sorted_column(previous)
  claim only_gained_links(old self, self, previous)
  claim is_node_linked(previous, self, :closeness(reach))

  // Any other link would change no answer, and only cost time and memory.
  claim every from in @links {
    (old @links).has(from) or Criterion.closeness(reach).rewards_pair(previous[from].hit, @hit)
  }

  if not @leaves_hub { return }
  start = count_before(previous, @hit.field, Int(@hit.position) - reach)
  end = count_before(previous, @hit.field, Int(@hit.position) + reach)
  for from in start..end {
    is_elsewhere = previous[from].hit.position != @hit.position
    if previous[from].enters_hub and is_elsewhere { @links.push(from) }
  }
}

// How many of a column's hits come before this place.
fn count_before(column: [Node], field: u32, position: Int) -> Size {
  proved require is_sorted_column(column)
  claim result <= column.size
  claim every i, node in column { (i < result) == lies_before(node.hit, field, position) }

  column.partition_point(node => is_before(node.hit, field, position))
}

fn is_before(hit: Hit, field: u32, position: Int) -> Bool {
  hit.field < field or (hit.field == field and hit.position < position)
}

// Keeps only the paths with the most points, and returns that many.
fn narrow_columns(edit columns: [List<Node>], criterion: Criterion) -> Int {
  proved require is_connected(columns), is_linked(columns, criterion), columns.size <= longest_list
  claim is_connected(columns)
  claim is_narrowing(old columns, columns, criterion, columns.size, result)

  if columns.is_empty() { return 0 }
  var hub_points = narrow_column([], edit columns[0], criterion, 0)
  for word in 1..columns.size {
    invariant is_narrowing(old columns, columns, criterion, word, hub_points)

    // This is why no sum of points overflows.
    invariant are_points_within(columns[word - 1], hub_points, word)

    spec before = columns
    spec points_before = hub_points
    hub_points = narrow_column(columns[word - 1], edit columns[word], criterion, hub_points)
    proof best_steps_are_kept(
      (old columns)[word - 1],
      before[word - 1],
      before[word],
      columns[word],
      criterion,
      points_before,
    )
    proof points_grow_by_one_word(
      before[word - 1],
      before[word],
      columns[word],
      criterion,
      points_before,
      hub_points,
      word,
    )
  }

  hub_points
}

// Keeps only the best steps into each node of a column, and into the hub after it. It's given the
// points of the best path to the hub before the column, and returns those for the hub after it.
fn narrow_column(
  previous: [Node],
  edit column: [Node],
  criterion: Criterion,
  hub_points: Int,
) -> Int {
  proved require is_connected_column(column, previous.size)
  proved require are_points_within(previous, hub_points, longest_list)
  claim is_connected_column(column, previous.size)
  claim is_hub_narrowed(old column, column, result)
  claim every i, node in column {
    is_node_narrowed((old column)[i], node, previous, criterion, hub_points)
  }

  for edit node in column { node.narrow(previous, criterion, hub_points) }

  narrow_hub(edit column)
}

fn narrow_hub(edit column: [Node]) -> Int {
  proved require column.any(node => node.enters_hub)
  claim column.any(node => node.enters_hub)
  claim is_hub_narrowed(old column, column, result)
  claim every i, node in column {
    node == Node { ..(old column)[i], enters_hub: node.enters_hub }
  }

  var best = Int.min_value()
  for i, node in column {
    invariant every j in 0..i {
      if column[j].enters_hub { column[j].points <= best }
    }

    invariant best == Int.min_value()
      or any j in 0..i { column[j].enters_hub and column[j].points == best }

    if node.enters_hub { best = max(best, node.points) }
  }

  for edit node in column { node.enters_hub = node.enters_hub and node.points == best }
  best
}

fn Node.narrow(edit self, previous: [Node], criterion: Criterion, hub_points: Int) {
  proved require is_connected_node(self, previous.size)
  proved require are_points_within(previous, hub_points, longest_list)
  claim is_node_narrowed(old self, self, previous, criterion, hub_points)
  claim @enters_hub == old @enters_hub

  hit = @hit
  var best = if @leaves_hub { hub_points } else { Int.min_value() }
  for i, from in @links {
    invariant if @leaves_hub { hub_points <= best }
    invariant every j in 0..i { points_via(previous[@links[j]], hit, criterion) <= best }
    invariant best == (if @leaves_hub { hub_points } else { Int.min_value() })
      or any j in 0..i { points_via(previous[@links[j]], hit, criterion) == best }

    best = max(best, previous[from].points_on_to(hit, criterion))
  }

  @leaves_hub = @leaves_hub and hub_points == best
  @links.retain(from => previous[from].points_on_to(hit, criterion) == best)
  @links.shrink_to_fit()  // Most links are dropped, and all the tied candidates are held at once.
  @points = best + criterion.hit_points(hit, is_first_word: previous.is_empty())
}

fn Node.points_on_to(self, next: Hit, criterion: Criterion) -> Int {
  require @points <= longest_list * longest_list

  @points + criterion.pair_points(@hit, next)
}

// Whether it's small enough to hold while other candidates are scored. It isn't if many steps tie,
// as they do when words come in long runs.
//
// The limit is two links for each hit. In ordinary text, a hit seldom keeps more than a link
// from its nearest neighbor on each side, so such text is held. And two links add only 16 bytes to
// the 50 or so that a hit takes, so a tied candidate needs about as much room at any reach.
internal fn Choices.is_small(self) -> Bool {
  claim result == @spec_is_small()

  // No real count of hits overflows an Int, but the prover only knows a limit for each column, and
  // `must not panic` needs a proof. An i128 holds the sum of those limits.
  var room = 2 * @columns.sum(column => i128(column.size))
  for column in @columns {
    for node in column {
      if node.links.size > room { return false }
      room -= node.links.size
    }
  }

  true
}

// Whether there are at most two links for each hit, so that the hits alone limit the room it takes.
internal spec fn Choices.spec_is_small(self) -> Bool {
  opaque
  @columns.sum(column => column.sum(node => node.links.size))
    <= 2 * @columns.sum(column => column.size)
}

// Returns one of the choices that are left, by walking back from the last word.
internal fn Choices.pick(self) -> List<Hit> {
  claim @has(result)

  var path = List.filled(@columns.size, Size(0))
  for word in reverse 0..@columns.size {
    invariant path.size == @columns.size, is_path_from(@columns, path, word)

    link = if word + 1 < path.size {
      @columns[word + 1][path[word + 1]].links.first()
    } else {
      none
    }

    path[word] = link else hub_entry(@columns[word])
  }

  hits = List.filled_by(path.size, word => @columns[word][path[word]].hit)
  hits
}

// The first node that enters the hub.
fn hub_entry(column: [Node]) -> Size {
  proved require column.any(node => node.enters_hub)
  claim result < column.size and column[result].enters_hub

  var at: Size = 0
  while not column[at].enters_hub {
    decreases column.size - at

    at += 1
  }

  at
}
