// A slow and obvious version of the rules, which lists every choice of every candidate. It
// shares the package's types, and calls none of its functions.

import cascade { Candidate, Criterion, Decision, Difference, Hit, Ranked, Value }

pub fn all_choices(candidate: Candidate) -> List<List<Hit>> {
  var all: List<List<Hit>> = [[]]
  for hits in candidate.hits {
    if hits.size > 0 { all = all.flat_map(start => hits.map(hit => start + [hit])) }
  }

  all
}

pub fn score(criterion: Criterion, candidate: Candidate, hits: [Hit]) -> Value? {
  match criterion {
    :words => :number(hits.size)
    :typos => :number(typos(hits))
    :closeness(reach) => :number(closeness(hits, reach))
    :field_importance(fields) => :number(hits.sum(hit => importance(hit, fields)))
    :highest(name) | :lowest(name) => try candidate.attributes.get(name)
    :match_position => :number((try hits.first()).position)
  }
}

fn typos(hits: [Hit]) -> Int { hits.sum(hit => Int(hit.typos)) }

fn closeness(hits: [Hit], reach: Int) -> Int {
  var total = 0
  for i in 1..hits.size {
    (a, b) = (hits[i - 1], hits[i])
    if a.field != b.field or a.position == b.position { continue }
    words_between = (Int(a.position) - Int(b.position)).abs() - 1
    total += max(0, reach - words_between - Int(b.position < a.position))
  }

  total
}

fn importance(hit: Hit, fields: [u32]) -> Int {
  var points = fields.size
  for field in fields {
    if field == hit.field { break }
    points -= 1
  }

  points
}

pub fn scores(criteria: [Criterion], candidate: Candidate, hits: [Hit]) -> List<Value?> {
  criteria.map(criterion => score(criterion, candidate, hits))
}

// Whether the first list of scores is better, at the first place where the two differ.
pub fn is_ahead(criteria: [Criterion], a: [Value?], b: [Value?]) -> Bool {
  for i, criterion in criteria {
    if a[i] == b[i] { continue }
    if kind(a[i]) != kind(b[i]) { return kind(a[i]) < kind(b[i]) }
    is_less = match (a[i], b[i]) {
      (some(:number(x)), some(:number(y))) => x < y
      (some(:text(x)), some(:text(y))) => x < y
      else => panic("two scores that differ, and are of one kind, are both present")
    }

    return is_less == (criterion is :typos | :lowest(_) | :match_position)
  }

  false
}

fn kind(score: Value?) -> Int {
  match score {
    some(:number(_)) => 0
    some(:text(_)) => 1
    none => 2
  }
}

pub fn best_scores(criteria: [Criterion], candidate: Candidate) -> List<Value?> {
  var all = all_choices(candidate).map(hits => scores(criteria, candidate, hits))
  all.sort_with((a, b) => is_ahead(criteria, a, b))
  all[0]
}

// The choices of hits that may be highlighted. Of those that earn the best scores, they have the
// fewest typos, and of those, the most closeness at a reach of 8.
pub fn choices_to_highlight(criteria: [Criterion], candidate: Candidate) -> List<List<Hit>> {
  best = best_scores(criteria, candidate)
  var left = all_choices(candidate)
  left.retain(hits => scores(criteria, candidate, hits) == best)
  fewest_typos = left.map(hits => typos(hits)).min()
  left.retain(hits => typos(hits) == fewest_typos)
  most_closeness = left.map(hits => closeness(hits, 8)).max()
  left.filter(hits => closeness(hits, 8) == most_closeness)
}

pub fn decision(criteria: [Criterion], winner: Candidate, loser: Candidate) -> Decision {
  (a, b) = (best_scores(criteria, winner), best_scores(criteria, loser))
  for index, criterion in criteria {
    if a[index] == b[index] { continue }
    difference = Difference { index, criterion, winner_score: a[index], loser_score: b[index] }
    return Decision { winner: winner.id, loser: loser.id, reason: :better_score(difference) }
  }

  Decision { winner: winner.id, loser: loser.id, reason: :lower_id }
}

pub fn full_ranking(criteria: [Criterion], candidates: [Candidate]) -> List<Candidate> {
  var pairs = candidates.map(candidate => (candidate, best_scores(criteria, candidate)))
  pairs.sort_with((a, b) => if a.1 == b.1 { a.0.id < b.0.id } else { is_ahead(criteria, a.1, b.1) })

  pairs.map(pair => pair.0)
}

// How many candidates each criterion is needed for: those that tie with one of a page's results on
// all the criteria before it.
pub fn scored(criteria: [Criterion], candidates: [Candidate], results: [Ranked]) -> List<Size> {
  best = candidates.map(candidate => best_scores(criteria, candidate))
  List.filled_by(criteria.size, n => {
    best.count(each => results.any(result => result.scores[..n] == each[..n]))
  })
}

pub fn are_one_family(attribute: Str, a: Candidate, b: Candidate) -> Bool {
  match (a.attributes.get(attribute), b.attributes.get(attribute)) {
    (some(:number(x)), some(:number(y))) => x == y
    (some(:text(x)), some(:text(y))) if x != "" => x.bytes == y.bytes
    else => a.id == b.id
  }
}

// The full ranking, without each candidate that has at least `cap` of its family ahead of it.
pub fn shown_list(
  criteria: [Criterion],
  candidates: [Candidate],
  attribute: Str,
  cap: Int,
) -> List<Candidate> {
  ranking = full_ranking(criteria, candidates)
  var shown = List<Candidate>()
  for place, candidate in ranking {
    ahead = ranking[..place].count(other => are_one_family(attribute, other, candidate))
    if ahead < cap { shown.push(candidate) }
  }

  shown
}

// How a sentence writes a text or a name.
pub fn written(text: Str) -> Text { text.char_list().map(c => written_char(c)).join("") }

const hidden_marks: List<Int> = [
  0x061c, 0x200b, 0x200e, 0x200f, 0x202a, 0x202b, 0x202c, 0x202d, 0x202e, 0x2060, 0x2066, 0x2067,
  0x2068, 0x2069, 0xfeff,
]

fn written_char(c: Char) -> Text {
  code = Int(c)
  for (special, letter) in [(0x22, `"`), (0x5c, `\`), (0x0a, "n"), (0x0d, "r"), (0x09, "t")] {
    if code == special { return "\\{letter}" }
  }

  if code < 0x20
      or 0x7f <= code < 0xa0
      or code == 0x2028
      or code == 0x2029
      or hidden_marks.has(code) {
    return "\\u\{{code.to_radix(16)}}"
  }

  "{c}"
}
