// Why the columns hold exactly the choices that have been best so far. The code's claims
// are about single steps, and the lemmas here carry them along whole paths.

part of choices

// Stet limits the size of a list that code holds to this, but a list in a proof can have any size.
// So a lemma that builds a path, which is a real List of Sizes, has to require the limit.
const largest_size = 1 << 48

// The shape of the columns.

spec fn lies_before(hit: Hit, field: Int, position: Int) -> Bool {
  if hit.field == field { hit.position < position } else { hit.field < field }
}

spec fn is_sorted_column(column: [Node]) -> Bool {
  every j in 0..column.size {
    every i in 0..j {
      not lies_before(column[j].hit, column[i].hit.field, column[i].hit.position)
    }
  }
}

spec fn is_connected_node(node: Node, previous_size: Int) -> Bool {
  (node.leaves_hub or node.links.size > 0) and every from in node.links { from < previous_size }
}

spec fn is_connected_column(column: [Node], previous_size: Int) -> Bool {
  is_sorted_column(column)
    and column.any(node => node.enters_hub)
    and every node in column { is_connected_node(node, previous_size) }
}

// There's a step into every node and every hub, so a walk back from the end never gets stuck.
spec fn is_connected(columns: [List<Node>]) -> Bool {
  every word in 0..columns.size {
    is_connected_column(columns[word], if word == 0 { 0 } else { columns[word - 1].size })
  }
}

// Paths. A path has the index of a node in each column.

spec fn has_link(node: Node, from: Int) -> Bool {
  any link in node.links { link == from }
}

spec fn can_step(previous: [Node], from: Int, node: Node) -> Bool {
  0 <= from < previous.size
    and ((previous[from].enters_hub and node.leaves_hub) or has_link(node, from))
}

spec fn fits(columns: [List<Node>], path: [Size]) -> Bool {
  path.size == columns.size and every word in 0..path.size { path[word] < columns[word].size }
}

// Whether a path can get from its node in the column `word` to the next one, or to the end.
spec fn goes_on(columns: [List<Node>], path: [Size], word: Int) -> Bool {
  0 <= word < path.size == columns.size
    and path[word] < columns[word].size
    and if word + 1 == path.size {
      columns[word][path[word]].enters_hub
    } else {
      path[word + 1] < columns[word + 1].size
        and can_step(columns[word], path[word], columns[word + 1][path[word + 1]])
    }
}

spec fn is_path_from(columns: [List<Node>], path: [Size], start: Int) -> Bool {
  path.size == columns.size and every word in start..path.size { goes_on(columns, path, word) }
}

spec fn spells(columns: [List<Node>], path: [Size], choice: [Hit]) -> Bool {
  fits(columns, path)
    and choice.size == path.size
    and every word in 0..path.size { columns[word][path[word]].hit == choice[word] }
}

spec fn is_path_of(columns: [List<Node>], path: [Size], choice: [Hit]) -> Bool {
  spells(columns, path, choice) and is_path_from(columns, path, 0)
}

spec fn has_choice(columns: [List<Node>], choice: [Hit]) -> Bool {
  opaque
  any path: List<Size> { is_path_of(columns, path, choice) }
}

proof fn path_gives_choice(columns: [List<Node>], path: List<Size>, choice: [Hit]) {
  require columns.size <= largest_size, is_path_of(columns, path, choice)
  claim has_choice(columns, choice)
}

// A path that ends at the given node.
spec fn path_to(columns: [List<Node>], word: Int, at: Size) -> [Size] {
  require is_connected(columns), 0 <= word < columns.size, at < columns[word].size
  require every column in columns { column.size <= largest_size }
  decreases word
  claim result.size == word + 1 and result[word] == at
  claim every w in 0..word + 1 { result[w] < columns[w].size }
  claim every w in 0..word {
    can_step(columns[w], result[w], columns[w + 1][result[w + 1]])
  }

  if word == 0 { return [at] }
  from = columns[word][at].links.first()
    else Size(columns[word - 1].find_where(node => node.enters_hub) else 0)
  path_to(columns, word - 1, from) + [at]
}

proof fn some_choice_is_left(columns: [List<Node>]) {
  require is_connected(columns), columns.size <= largest_size
  require every column in columns { column.size <= largest_size }
  claim any choice: List<Hit> { has_choice(columns, choice) }

  if columns.size == 0 {
    path_gives_choice(columns, [], [])
    return
  }

  last = columns.size - 1
  path = path_to(columns, last, Size(columns[last].find_where(node => node.enters_hub) else 0))
  choice = range_list(0, path.size).map(word => columns[word][path[word]].hit)
  path_gives_choice(columns, path, choice)
}

// At the start, every choice has a path.

spec fn is_fresh_column(column: [Node], hits: [Hit]) -> Bool {
  is_sorted_column(column)
    and (every j in 0..column.size {
      every i in 0..j { column[i].hit < column[j].hit }
    })
    and (every node in column { node == Node { hit: node.hit } and hits.has(node.hit) })
    and every hit in hits { column.any(node => node.hit == hit) }
}

spec fn are_fresh_columns(columns: [List<Node>], words: [List<Hit>]) -> Bool {
  columns.size == words.size
    and every word in 0..words.size { is_fresh_column(columns[word], words[word]) }
}

proof fn fresh_columns_have_every_choice(columns: [List<Node>], hits: [List<Hit>]) {
  require are_fresh_columns(columns, found_words(hits)), columns.size <= largest_size
  require every column in columns { column.size <= largest_size }
  claim is_connected(columns)
  claim every choice: List<Hit> { has_choice(columns, choice) == is_choice_of(hits, choice) }

  prove every choice: List<Hit> {
    if is_choice_of(hits, choice) { has_choice(columns, choice) }
  } by {
    path = range_list(0, choice.size)
      .map(word => Size(columns[word].find_where(node => node.hit == choice[word]) else 0))
    path_gives_choice(columns, path, choice)
  }
}

// Linking changes no path, and leaves no step that earns points without a link.

spec fn only_gained_links(before: Node, after: Node, previous: [Node]) -> Bool {
  after.hit == before.hit
    and after.enters_hub == before.enters_hub
    and after.leaves_hub == before.leaves_hub
    and (every from in before.links { after.links.has(from) })
    and every from in after.links { before.links.has(from) or can_step(previous, from, before) }
}

spec fn have_same_steps(before: [List<Node>], after: [List<Node>]) -> Bool {
  before.size == after.size
    and (every word in 0..before.size { before[word].size == after[word].size })
    and (every word in 0..before.size {
      every at in 0..before[word].size {
        before[word][at].hit == after[word][at].hit
          and before[word][at].enters_hub == after[word][at].enters_hub
      }
    })
    and every word in 1..before.size {
      every to in 0..before[word].size {
        every from in 0..before[word - 1].size {
          can_step(before[word - 1], from, before[word][to])
            == can_step(after[word - 1], from, after[word][to])
        }
      }
    }
}

proof fn same_steps_have_same_choices(before: [List<Node>], after: [List<Node>]) {
  require have_same_steps(before, after)
  claim every choice: List<Hit> { has_choice(before, choice) == has_choice(after, choice) }
}

spec fn is_node_linked(previous: [Node], node: Node, criterion: Criterion) -> Bool {
  every from in 0..previous.size {
    if can_step(previous, from, node) and criterion.rewards_pair(previous[from].hit, node.hit) {
      has_link(node, from)
    }
  }
}

spec fn is_column_linked(previous: [Node], column: [Node], criterion: Criterion) -> Bool {
  every node in column { is_node_linked(previous, node, criterion) }
}

spec fn is_linked(columns: [List<Node>], criterion: Criterion) -> Bool {
  every word in 1..columns.size {
    is_column_linked(columns[word - 1], columns[word], criterion)
  }
}

// Narrowing keeps a step exactly if no path gets to the same place with more points.

spec fn points_via(from: Node, next: Hit, criterion: Criterion) -> Int {
  from.points + criterion.pair_points(from.hit, next)
}

spec fn is_node_narrowed(
  before: Node,
  after: Node,
  previous: [Node],
  criterion: Criterion,
  hub_points: Int,
) -> Bool {
  best = after.points - criterion.hit_points(before.hit, is_first_word: previous.size == 0)
  after.hit == before.hit
    and is_connected_node(after, previous.size)
    and (if before.leaves_hub { hub_points <= best })
    and after.leaves_hub == (before.leaves_hub and hub_points == best)
    and (every from in before.links {
      from < previous.size
        and points_via(previous[from], before.hit, criterion) <= best
        and if points_via(previous[from], before.hit, criterion) == best { after.links.has(from) }
    })
    and every from in after.links {
      before.links.has(from) and points_via(previous[from], before.hit, criterion) == best
    }
}

spec fn is_hub_narrowed(before: [Node], after: [Node], hub_points: Int) -> Bool {
  after.size == before.size and every at in 0..after.size {
    after[at].hit == before[at].hit
      and (if before[at].enters_hub { after[at].points <= hub_points })
      and after[at].enters_hub == (before[at].enters_hub and after[at].points == hub_points)
  }
}

spec fn is_step_narrowed(
  old_previous: [Node],
  previous: [Node],
  from: Int,
  old_node: Node,
  node: Node,
  criterion: Criterion,
) -> Bool {
  require 0 <= from < previous.size

  points = points_via(previous[from], node.hit, criterion)
    + criterion.hit_points(node.hit, is_first_word: false)
  was_kept = can_step(old_previous, from, old_node)
  (if was_kept { points <= node.points })
    and can_step(previous, from, node) == (was_kept and points == node.points)
}

spec fn are_steps_narrowed(
  old_previous: [Node],
  previous: [Node],
  old_column: [Node],
  column: [Node],
  criterion: Criterion,
) -> Bool {
  opaque
  column.size == old_column.size and every to in 0..column.size {
    every from in 0..previous.size {
      is_step_narrowed(old_previous, previous, from, old_column[to], column[to], criterion)
    }
  }
}

proof fn best_steps_are_kept(
  old_previous: [Node],
  previous: [Node],
  old_column: [Node],
  column: [Node],
  criterion: Criterion,
  hub_points: Int,
) {
  require is_hub_narrowed(old_previous, previous, hub_points)
  require is_column_linked(old_previous, old_column, criterion)
  require column.size == old_column.size
  require every i, node in column {
    is_node_narrowed(old_column[i], node, previous, criterion, hub_points)
  }

  claim are_steps_narrowed(old_previous, previous, old_column, column, criterion)
}

spec fn have_same_hits(before: [Node], after: [Node]) -> Bool {
  after.size == before.size and every at in 0..after.size { after[at].hit == before[at].hit }
}

// The first `count` columns have been narrowed, and the best path through them has these points.
spec fn is_narrowing(
  before: [List<Node>],
  after: [List<Node>],
  criterion: Criterion,
  count: Int,
  points: Int,
) -> Bool {
  after.size == before.size
    and 0 <= count <= after.size
    and if count == 0 {
      points == 0
    } else {
      (every word in 0..count { have_same_hits(before[word], after[word]) })
        and (every node in after[0] {
          node.points == criterion.hit_points(node.hit, is_first_word: true)
        })
        and (every word in 1..count {
          are_steps_narrowed(
            before[word - 1],
            after[word - 1],
            before[word],
            after[word],
            criterion,
          )
        })
        and is_hub_narrowed(before[count - 1], after[count - 1], points)
    }
}

// Whether a path's steps are all kept, as far as its node in the column `word`.
spec fn gets_to(columns: [List<Node>], path: [Size], word: Int) -> Bool {
  every w in 0..word { goes_on(columns, path, w) }
}

proof fn narrowing_keeps_best_prefix(
  before: [List<Node>],
  after: [List<Node>],
  criterion: Criterion,
  points: Int,
  path: [Size],
  choice: [Hit],
  word: Int,
) {
  require is_narrowing(before, after, criterion, after.size, points)
  require spells(before, path, choice), spells(after, path, choice), 0 <= word < after.size
  decreases word
  claim if gets_to(before, path, word) {
    criterion.spec_points(choice[..word + 1]) <= after[word][path[word]].points
  }

  claim gets_to(after, path, word)
    == (gets_to(before, path, word)
      and criterion.spec_points(choice[..word + 1]) == after[word][path[word]].points)

  points_add_up(criterion, choice, word)
  if word > 0 {
    narrowing_keeps_best_prefix(before, after, criterion, points, path, choice, word - 1)
    prove is_step_narrowed(
      before[word - 1],
      after[word - 1],
      path[word - 1],
      before[word][path[word]],
      after[word][path[word]],
      criterion,
    )
  }
}

proof fn narrowing_keeps_best_path(
  before: [List<Node>],
  after: [List<Node>],
  criterion: Criterion,
  points: Int,
  path: [Size],
  choice: [Hit],
) {
  require is_narrowing(before, after, criterion, after.size, points)
  claim if is_path_of(before, path, choice) { criterion.spec_points(choice) <= points }
  claim is_path_of(after, path, choice)
    == (is_path_of(before, path, choice) and criterion.spec_points(choice) == points)

  if after.size > 0 and spells(before, path, choice) {
    last = after.size - 1
    narrowing_keeps_best_prefix(before, after, criterion, points, path, choice, last)
  }
}

proof fn narrowing_keeps_best_choices(
  before: [List<Node>],
  after: [List<Node>],
  criterion: Criterion,
  points: Int,
) {
  require is_narrowing(before, after, criterion, after.size, points)
  claim every choice: List<Hit> {
    if has_choice(before, choice) { criterion.spec_points(choice) <= points }
  }

  claim every choice: List<Hit> {
    has_choice(after, choice)
      == (has_choice(before, choice) and criterion.spec_points(choice) == points)
  }

  prove every choice: List<Hit> {
    every path: List<Size> {
      (if is_path_of(before, path, choice) { criterion.spec_points(choice) <= points })
        and is_path_of(after, path, choice)
          == (is_path_of(before, path, choice) and criterion.spec_points(choice) == points)
    }
  } by {
    narrowing_keeps_best_path(before, after, criterion, points, path, choice)
  }
}

// No sum of points overflows, since each word adds a limited number.

// Whether these points are no more, and no fewer, than this many words can earn. Each word can lose
// points for its typos, but only the first for its position.
spec fn are_points_within(column: [Node], hub_points: Int, words: Int) -> Bool {
  fewest = -255 * words - u32.max_value()
  fewest <= hub_points <= longest_list * words
    and every node in column { fewest <= node.points <= longest_list * words }
}

proof fn points_grow_by_one_word(
  previous: [Node],
  old_column: [Node],
  column: [Node],
  criterion: Criterion,
  points_before: Int,
  points_after: Int,
  words: Int,
) {
  require previous.size > 0
  require are_points_within(previous, points_before, words), column.any(node => node.enters_hub)
  require is_hub_narrowed(old_column, column, points_after)
  require every i, node in column {
    is_node_narrowed(old_column[i], node, previous, criterion, points_before)
  }

  claim are_points_within(column, points_after, words + 1)
}

// The columns at the start depend on which hits there are, and not on their order.

proof fn same_hits_make_one_column(a: [Node], b: [Node], a_hits: [Hit], b_hits: [Hit]) {
  require is_fresh_column(a, a_hits), is_fresh_column(b, b_hits), have_same_members(a_hits, b_hits)
  claim a == b

  // There is only one way to sort a set of hits.
  same_members_sorted(a.map(node => node.hit), b.map(node => node.hit), (x, y) => x < y)
}

internal proof fn same_hits_have_one_start(
  a: Choices,
  b: Choices,
  a_hits: [List<Hit>],
  b_hits: [List<Hit>],
) {
  require a.is_start_of(a_hits), b.is_start_of(b_hits), are_same_hits(a_hits, b_hits)
  claim identical(a, b)

  same_hits_find_the_same_words(a_hits, b_hits)
  prove every word in 0..a.columns.size { a.columns[word] == b.columns[word] } by {
    same_hits_make_one_column(
      a.columns[word],
      b.columns[word],
      found_words(a_hits)[word],
      found_words(b_hits)[word],
    )
  }
}
