# cascade

This Stet package puts a shop's search results in order, and says why each one beats the next. You list your criteria, such as words matched, then typos, then price. Each criterion only breaks the ties that the earlier ones left, so there are no weights to tune.

It doesn't search. Your index finds the matching products, which are the *candidates*, and the places where the query's words occur in them, which are the *hits*.

## Ranking a page
Add this folder to your program with `stet add DIR shop/cascade`. This program ranks three matches for "wool socks":

```stet
import shop/cascade { Candidate, Criterion, Hit }

const title: u32 = 0
const description: u32 = 1

fn product(id: Int, cents: Int, wool: [Hit], socks: [Hit]) -> Candidate {
  Candidate { id, hits: [wool, socks], attributes: Map.of_pairs([("price", :number(cents))]) }
}

fn main() {
  criteria: List<Criterion> = [
    :words,
    :typos,
    :closeness(8),
    :field_importance([title, description]),
    :lowest("price"),
  ]

  wool = Hit { field: title, position: 0 }
  socks = Hit { field: title, position: 1 }
  sacks = Hit { field: title, position: 1, typos: 1 }
  candidates = [
    product(1, 700, [wool], [sacks]),
    product(2, 1400, [wool], [socks]),
    product(3, 900, [wool], [socks]),
  ]

  page = cascade.rank(criteria, candidates, offset: 0, limit: 20)
  for decision in page.decisions { Console.print("{decision}") }
}
```
```text
3 beats 2 on lowest price: 900 against 1400
2 beats 1 on typos: 0 against 1
```

A candidate has a unique id, its attributes, and a list of hits for each word of the query, in the query's order. `rank` returns a `Page`, which has three lists:
- `results` has the best first. Each result has its `id`, its `scores` on the criteria, and the `hits` to highlight.
- `decisions` says why each result beats the next. A decision prints as a sentence.
- `scored` says how many candidates each criterion had to look at.

For the next page, add the limit to the offset, and pass the same candidates in any order. To compare any two candidates, call `explain(criteria, a, b)`. Every call fails with `DuplicateId` if two candidates share an id, and names the lowest such id.

demo/main.stet is a longer example, which finds the hits too. Build it with `stet build demo/main.stet -o tmp/demo`.

## Criteria
Criteria can come in any order, and more than once. Candidates that tie on all of them go by lower id.

| Criterion | What comes first |
|-|-|
| `:words` | More of the query's words have a hit. |
| `:typos` | The hits have fewer typos in total. |
| `:closeness(reach)` | The words are closer together. Each two successive matched words earn `reach` points if they're side by side, less one for each word in between, and less one more for the wrong order. They never earn less than 0, which is what hits in different fields or at one position get. A good reach is 8. |
| `:field_importance(fields)` | The words are in more important fields. Each matched word earns 1 point in the last listed field, 2 in the one before it, and so on. Other fields earn 0. |
| `:match_position` | The first of the query's words that has a hit is at a lower position, in any field. A candidate with no hits has no score, and comes last. |
| `:highest(name)`, `:lowest(name)` | The attribute is higher, or lower. It's a whole `:number`, such as cents, or a `:text`, which goes by its bytes. In both directions, numbers come before texts, and candidates without it come last. |

**Give prices as numbers.** As texts they go by their bytes, so by lowest price, "1400" comes before "900".

### Choosing their order
You'll usually want `:words` first. A word that wasn't found has no typos, so with typos first, a product that matches nothing beats a full match with one typo. With match position first, a plain "case" beats "slim iphone case" in a search for "iphone case".

If your products' names begin with what the product is, use this order:

```stet
[:words, :typos, :field_importance([title, description]), :match_position, :closeness(8), :lowest("price")]
```

For "iphone case", that puts "iphone 15 case" ahead of "screen wipe that fits in any iphone case". The wipe would win if closeness came before match position. Without field importance before them, it could also get position 0 from its description. The cost is that an earlier first word beats the exact phrase, so "iphone charger with travel case" beats "slim iphone case".

## Limiting variants
If each size and color is its own candidate, one product can fill a page. Candidates with the same value for an attribute are a *family*, and `rank_capped` shows only the best few of each. This program shows one of each model, and then asks why candidate 3 is missing:

```stet
import shop/cascade { Candidate, Criterion }

fn variant(id: Int, model: Text, cents: Int) -> Candidate {
  Candidate { id, attributes: Map.of_pairs([("model", :text(model)), ("price", :number(cents))]) }
}

fn main() {
  criteria: List<Criterion> = [:lowest("price")]
  candidates = [
    variant(1, "hiker", 900),
    variant(2, "hiker", 700),
    variant(3, "hiker", 800),
    variant(4, "runner", 1000),
  ]

  page = cascade.rank_capped(criteria, candidates, "model", cap: 1, offset: 0, limit: 20)
  Console.print("{page.total} results")
  for result in page.results { Console.print("{result.ranked.id}, and {result.hidden} more") }

  match cascade.explain_capped(criteria, candidates, "model", cap: 1, id: 3) {
    :shown => Console.print("3 is shown")
    :hidden(decision) => Console.print("{decision}")
  }
}
```
```text
2 results
2, and 2 more
4, and 0 more
2 beats 3 on lowest price: 700 against 800
```

The *shown list* is the full ranking without each candidate that has at least `cap` of its family ahead of it. The offset and the limit count places in that list, and `total` is its length. Each result has `ranked`, which is what `rank` would give it, and `hidden`, which counts its family's hidden members in the whole search. The page has `decisions` and `scored` too.

`explain_capped` returns `:shown` if the id is on any page. Otherwise it returns the decision by which the family's last shown member beats it.

## What's proved
These hold for any input:
- Every call ends, and doesn't panic. Your own code can panic on an argument that's outside the [limits](#limits).
- A call fails just when this page says that it does, and with the failure and the id that it says.
- A page is exactly its part of the full ranking, which has each candidate once. A capped page is exactly its part of the shown list, and its `total` and `hidden` counts are right.
- Each criterion scores and orders candidates as the table says. Once one has decided a pair, no later one changes that decision.
- All of a result's scores come from the hits that it highlights, and no other choice of hits would do better on the criteria in their order. No other choice with those scores has fewer typos, or as few and more closeness at a reach of 8.
- Each `Decision` has the right winner. It holds the first criterion on which the two differ, with their scores, or says rightly that only the id separates them.
- Reordering the candidates, their hits or their attributes, or repeating a hit, changes no result, decision, hidden count, total or answer from `explain_capped`. Nor does it change which id `rank` refuses.
- Each family shows its best members, as many as the cap allows. A candidate whose attribute is missing or the empty text is always shown, and hides nobody.
- `explain_capped` agrees with the pages, gives the true decision against the family's last shown member, and scores only that family.
- A page only scores a candidate on a criterion if it's a result, or has tied with one on every earlier criterion. The counts in `scored` add up to the scorings that it took to find the page.
- Between criteria, what a tied candidate keeps is limited in proportion to the hits that it keeps, at any reach. While the page is being found, earlier criteria are only repeated for one that had too much to hold.
- A decision's sentence is one line, with none of the characters that [Sentences](#sentences) says are written by their numbers. Changing either text, or the attribute's name, changes its bytes.

In case the table itself is wrong, some plain contests on one criterion are proved too. For example, the cheaper product wins on lowest price, a product with every word beats one that lacks any, and a product with no hits never wins on match position. proved.stet has them all.

The proofs assume that memory doesn't run out, and that Stet's own library does what it claims. They can't tell whether the hits that you supply are right.

## What's only tested
- Examples check that a sentence has its winner, loser, criterion and scores in the right places, and how a failure is worded.
- A separate slow model checks which escape each character gets, and how `scored` is split among the criteria. It checks whole pages too.
- Scripts rank a million candidates and a million hits, but set no limit on the time. Another checks that a long reach doesn't multiply the bytes that tied candidates take.
- A script checks that a program which says `must not panic` can add the package and make each call.

## The finer rules

### When a word has several hits
A candidate is judged on one *choice* of hits, which has one hit for each word that was found. Each criterion keeps only the choices that are best for it, and the next picks among those. So for "socks" in "sacks and socks", the match position is 2 if typos come before it. If they come after, it's 0, with a typo.

If several choices tie on all of your criteria, the one that's highlighted has the fewest typos, and then the most closeness at a reach of 8. So even by price alone, "wool socks" highlights the phrase in "wool hat and wool socks". This never changes a score or the order.

**One word of a text can count for two words of the query.** If you report the "red" of "red socks" for both words of "red bed", the second with a typo, then both count as matched. If you don't want that, report that place for only one of them.

### Families
Values have to match exactly. Texts go by their bytes, and the number 5 isn't the text "5". A candidate that lacks the attribute, or has the empty text for it, is a family of its own, so neither a blank model nor a misspelled name hides anybody. A single space and the number 0 do make families. The attribute may also be a criterion, and there the empty text is still a text.

Each member is judged on its own hits and attributes, and a family's members aren't pulled together.

Both capped calls first refuse a repeated id, even among hidden candidates. Next they refuse a cap of 0 with `ZeroCap`, even for an empty page. Last, `explain_capped` refuses an id that no candidate has with `UnknownId`, which names it.

### Sentences
A decision prints as one line, whatever a seller put in a text, so it can go in a log:

```text
1 beats 2 on lowest size: "24\"" against "24#"
```

A text is in quotes. Its quotes, backslashes, line feeds, carriage returns and tabs are written as `\"`, `\\`, `\n`, `\r` and `\t`. These other characters are written by their numbers in lowercase hex, as in `\u{1b}`:
- The control characters and line breaks are U+0000 to U+001F, U+007F to U+009F, U+2028 and U+2029.
- The invisible ones are U+061C, U+200B, U+200E, U+200F, U+202A to U+202E, U+2060, U+2066 to U+2069, and U+FEFF.

Every other character stays as it is, including the joiners U+200C and U+200D. **So two different texts can still look alike,** as when one has a Cyrillic letter in place of a Latin one. An attribute's name is escaped too, but has no quotes around it. Comparisons, scores and a `Difference` always use the true text.

### Limits
An offset, a limit or a cap is a `Size`, from 0 to 2^56. A candidate can have hits for up to 2^31 words, and `:field_importance` can list up to 2^31 fields.

**A value outside these limits panics in your own code,** where you make the call or build the value. So test a number that comes from outside first, as with `Size.of(offset)`. A program that says `must not panic` or `must only panic explicitly` has to test the sizes of those two lists as well.

### Speed and memory
The first example's five criteria find a page among 10,000 candidates in about 5 ms, for a query of three words. Among a million candidates, or for one text with a million hits, they take under a second. Choosing the highlights adds up to 0.4 seconds for that text, and only a page's own results pay for it.

By price and then stars, a capped page in the middle of a million candidates takes under 0.2 seconds. `explain_capped` takes under 0.1 seconds there for a family of 20, and under 0.4 if they're all one family.

**A long reach is costly where hits are dense.** At a reach of 255, the text with a million hits takes 2 seconds and 0.5 GB. If it's one word over and over, and the query is that word ten times, it takes 10 seconds and 4 GB.

That memory is only needed for one text at a time. Each further tied candidate holds about 50 to 70 bytes for each of its hits, at any reach. A text that would need more, such as one that's stuffed with runs of the query's words, takes more time instead, since each later criterion that looks at its hits repeats the earlier ones. `scored` doesn't count those repeats, or the last scoring that chooses each result's highlights.

## Changing the package
AGENTS.md says what lives where, and how to check a change.
