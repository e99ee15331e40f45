# cascade

A Stet package that ranks search matches by an ordered list of criteria, in which each one only breaks the ties that the earlier ones left. You supply each candidate's word hits and attributes. It returns a page of results, and the criterion that decided between each pair of neighbors.

## Using it
Add this folder to your program with `stet add DIR shop/cascade`. This ranks three matches for "wool socks":

```stet
import shop/cascade { Candidate, Criterion, Hit }

const title: u32 = 0
const description: u32 = 1

fn product(id: Int, cents: Int, wool: [Hit], socks: [Hit]) -> Candidate {
  Candidate { id, hits: [wool, socks], attributes: Map.of_pairs([("price", :number(cents))]) }
}

fn main() {
  criteria: List<Criterion> = [
    :words,
    :typos,
    :closeness(8),
    :field_importance([title, description]),
    :lowest("price"),
  ]

  wool = Hit { field: title, position: 0 }
  socks = Hit { field: title, position: 1 }
  sacks = Hit { field: title, position: 1, typos: 1 }
  candidates = [
    product(1, 700, [wool], [sacks]),
    product(2, 1400, [wool], [socks]),
    product(3, 900, [wool], [socks]),
  ]

  page = cascade.rank(criteria, candidates, offset: 0, limit: 20)
  for decision in page.decisions { Console.print("{decision}") }
}
```
```text
3 beats 2 on lowest price: 900 against 1400
2 beats 1 on typos: 0 against 1
```

demo/main.stet is a longer example, which finds the hits too, and has variants. Build it with `stet build demo/main.stet -o tmp/demo`.

| Call | What it returns |
|-|-|
| `rank(criteria, candidates, offset, limit)` | A `Page`. Each of its `results` has an id, a score for each criterion, and the hits that it was judged on, which are the ones to highlight. `decisions[i]` says why result `i` beats the next. `scored` says how many candidates each criterion had to look at. |
| `explain(criteria, a, b)` | The `Decision` between any two candidates, such as the last on one page and the first on the next. |
| `rank_capped(criteria, candidates, attribute, cap, offset, limit)` | A `CappedPage`, with at most `cap` results from each family. See Variants, below. |
| `explain_capped(criteria, candidates, attribute, cap, id)` | A `Visibility`, which says whether that id is shown, and if it isn't, why. |

They all fail with `DuplicateId` if two candidates share an id, and it names the lowest id that's repeated. For the next page, add the limit to the offset, and pass the same candidates in any order.

## Criteria
They can come in any order, and more than once. Candidates that tie on all of them go by lower id.

| Criterion | What comes first |
|-|-|
| `:words` | More of the query's words have a hit. |
| `:typos` | Fewer typos in total. |
| `:closeness(reach)` | More points, added up over each two successive matched words. A pair that's side by side in one field earns `reach`, less one for each word in between, and less one more if it's in the wrong order. It never earns less than 0, which is what hits in different fields or at one position get. 8 is a good reach. |
| `:field_importance(fields)` | More points, added up over the matched words. A hit in the last listed field earns 1, one in the field before it earns 2, and so on. Other fields earn 0. |
| `:match_position` | A lower position, as you numbered it, for the first of the query's words that has a hit. The later words don't count, and all fields are alike. If that word has several hits, it's the earliest that the criteria before this one have kept. A candidate with no hits has no score, and comes last. |
| `:highest(name)`, `:lowest(name)` | A higher or lower attribute. A value is a whole `:number`, such as cents or tenths of a star, or a `:text`, which is compared by its bytes. In both directions, numbers come before texts, and candidates without the attribute come last. |

Give prices as numbers. Prices that are given as texts go by their bytes, so by lowest price, "1400" comes before "900".

A word may have many hits, and a candidate is judged on just one for each word. Each criterion keeps only the choices that are best for it, and the next picks among those. So with typos before closeness, a misspelled word can't earn closeness if the right spelling is also there. Match position works the same way: for "socks" in "sacks and socks", it's 2 if typos come before it, and 0, with a typo, if they come after.

You'll usually want `:words` before `:typos`. A word that wasn't found has no typos, so with typos first, a product that matches nothing beats a full match with one typo. Put it before `:match_position` too, or for "iphone case", a plain "case" beats "slim iphone case".

If your products' names begin with what the product is, put field importance next, then match position, and then closeness:

```stet
[:words, :typos, :field_importance([title, description]), :match_position, :closeness(8), :lowest("price")]
```

For "iphone case", that puts "iphone case" and "iphone 15 case" ahead of "screen wipe that fits in any iphone case". With closeness before match position, the wipe beats "iphone 15 case". Without field importance before them, it also gets position 0 from a description that begins with those words. The cost is that an earlier first word beats the exact phrase: "iphone charger with travel case" beats "slim iphone case", on match position 0 against 1.

Where several choices tie on all of your criteria, a result shows one with the fewest typos, and among those, one with the most closeness at a reach of 8. So even with just `[:words, :lowest("price")]`, "socks" highlights the last word of "sacks and socks", and "wool socks" highlights the phrase in "wool hat and wool socks". This adds no score, and never separates two candidates. Your criteria come first, so a misspelling that earned a score is still the hit that's shown.

One word of a text can stand for two words of the query. If you report the "red" of "red socks" for both words of "red bed", the second with a typo, then both count as matched. If you don't want that, report that place for only one of the words.

A candidate can have hits for up to 2^31 words, and `:field_importance` can list up to 2^31 fields, so that a score always fits in an Int.

## Variants
If each size and color is its own candidate, one product can fill a page. `rank_capped` takes an attribute and a cap, such as one result for each model or three for each seller:

```stet
import shop/cascade { Candidate, Criterion }

fn variant(id: Int, model: Text, cents: Int) -> Candidate {
  Candidate { id, attributes: Map.of_pairs([("model", :text(model)), ("price", :number(cents))]) }
}

fn main() {
  criteria: List<Criterion> = [:lowest("price")]
  candidates = [
    variant(1, "hiker", 900),
    variant(2, "hiker", 700),
    variant(3, "hiker", 800),
    variant(4, "runner", 1000),
  ]

  page = cascade.rank_capped(criteria, candidates, "model", cap: 1, offset: 0, limit: 20)
  Console.print("{page.total} results")
  for result in page.results { Console.print("{result.ranked.id}, and {result.hidden} more") }

  match cascade.explain_capped(criteria, candidates, "model", cap: 1, id: 3) {
    :shown => Console.print("3 is shown")
    :hidden(decision) => Console.print("{decision}")
  }
}
```
```text
2 results
2, and 2 more
4, and 0 more
2 beats 3 on lowest price: 700 against 800
```

Candidates with the same value for the attribute are one *family*. The number 5 and the text "5" differ, and texts go by their bytes. A candidate that lacks the attribute, or has the empty text for it, is a family of its own, so neither a blank model nor a misspelled name hides anybody. A single space and the number 0 do make families. The attribute may also be one of the criteria, and as a score, the empty text is still a text.

The *shown list* is the full ranking without each candidate that has at least `cap` of its own family ahead of it. So your criteria choose which variant stands for a product, and a family's members aren't pulled together. Each is judged on its own hits and attributes. The offset and the limit count shown results only.

| A `CappedPage` has | What it is |
|-|-|
| `results` | Each has `ranked`, which is the id, scores and hits that `rank` gives it, and `hidden`, which is how many of its family are hidden in the whole search. |
| `decisions` | Why each result beats the next, whoever is hidden between them. |
| `total` | The length of the whole shown list, even if the page is empty. |
| `scored` | How many candidates each criterion had to look at. |

`explain_capped` returns `:shown` if the id is anywhere in the shown list. Otherwise it returns `:hidden`, with the decision by which the family's last shown member beats it.

Both calls refuse a repeated id with `DuplicateId`, even if both candidates would be hidden, and next a cap of 0 with `ZeroCap`, even for an empty page. Last, `explain_capped` refuses an id that no candidate has with `UnknownId`, which names it.

## Sentences
A `Decision` prints as one line, whatever a seller put in a text, so it can go in a log:

```text
1 beats 2 on lowest size: "24\"" against "24#"
```

A text is in quotes. Its quotes, backslashes, line feeds, carriage returns and tabs are written as `\"`, `\\`, `\n`, `\r` and `\t`. Each other character from U+0000 to U+001F and from U+007F to U+009F, and also U+2028 and U+2029, is written by its number in lowercase hex, such as `\u{1b}`. So are these invisible ones, some of which can make a log viewer show a line backward: U+061C, U+200B, U+200E, U+200F, U+202A to U+202E, U+2060, U+2066 to U+2069, and U+FEFF. Every other character stays as it is, including the joiners U+200C and U+200D. An attribute's name is written the same way, with no quotes around it.

That's only the wording. Texts are compared by their own bytes, and scores and a `Difference` hold the true values. Two different texts can still look alike, as when one has a joiner, or a Cyrillic letter in place of a Latin one.

## Speed
A criterion is only worked out for the tied groups that reach the page, and a candidate's choices of hits are never listed one by one. With three words and the five criteria above, test/large.stet finds the first page of 10,000 candidates in about 5 ms, and of a million in under a second. One text with a million hits also takes under a second.

Only the page's own results pay for choosing which hits to show, and `explain` doesn't. For that text it adds up to 0.4 seconds.

A capped page also works out a criterion only for the groups that its results are in, however deep the page is. By price and then stars, test/large_capped.stet finds one in the middle of a million candidates in under 0.2 seconds. `explain_capped` checks every id, and then copies and scores just one family. Among that million, it takes under 0.1 seconds for a family of 20, and under 0.4 if they're all one family.

Closeness looks at every pair of hits that are within its reach, so a long reach costs more where hits are dense. At a reach of 255, that text takes 2 seconds and 0.5 GB. If it's one word over and over, and the query is that word ten times, it takes 10 seconds and 4 GB.

That memory is only needed for one text at a time. Each further tied candidate holds about 50 to 70 bytes for each of its hits, at any reach. A text that would hold more, such as one that's stuffed with runs of the query's words, holds nothing. It takes more time instead: each later criterion that looks at its hits works out the earlier ones again, which `scored` doesn't count.

## What's proved
formulas.stet restates the table of criteria without calling the code, and rules.stet defines the right ranking from it, by listing every choice of hits. For any input:
- Every call ends, and doesn't panic. (Your own code can panic on an argument that's out of range, as the end of this section says.)
- `rank` and `explain` fail exactly when an id is repeated, and name the lowest such id.
- A page from `rank` is exactly its part of the full ranking, with the same scores and hits. The full ranking has each candidate once.
- Each criterion's formula and direction are the ones in the table above.
- Once a criterion decides a pair, no later one changes that decision.
- All of a result's scores come from the hits that it shows, one for each word that was found, and no other choice of hits would do better on the criteria in their order.
- No other choice that earns those scores has fewer typos than the hits that are shown, or as few and more closeness at a reach of 8.
- Each `Decision` has the right winner. It holds the first criterion on which the two differ, with their scores, or says rightly that only the id separates them.
- The order of the candidates, of a word's hits and of the attributes changes no result, shown hit, decision or refusal. Nor does repeating a hit.
- `rank` scores a candidate on a criterion only if it's on the page, or has tied with one of the page's results on every earlier criterion.
- `scored` has a count for each criterion, and they add up to the number of scorings that it took to find the page. Each result is then scored once more, to choose its hits, and that isn't counted.
- Between criteria, a tied candidate holds at most two links for each hit that it holds, at any reach. (A link records that two close hits may be chosen together.) A scoring keeps a candidate's choices unless they have more links than that, and only repeats the earlier criteria for one whose choices weren't kept.
- A decision's sentence is one line, with none of the control characters or invisible ones that Sentences says are escaped. Changing either text, or the attribute's name, changes the sentence's bytes, though it may look the same.

rules.stet defines families and the shown list too. For `rank_capped` and `explain_capped`, on any input:
- They refuse just what Variants says, in that order.
- A page is exactly its part of the shown list. Its results' scores and hits, and its decisions, meet the same rules as `rank`'s. Its `total` and each `hidden` count are right.
- Across all pages, each family shows its best members, as many as the cap allows.
- A candidate whose attribute is missing or the empty text is always shown, with a hidden count of 0. Adding it to a search hides nobody.
- A page scores a candidate on a criterion only if it's one of the results, or has tied with one on every earlier criterion. The counts in `scored` add up as they do for `rank`.
- `explain_capped` says `:shown` just if the id is on some page, and otherwise gives the true decision against the family's last shown member. It scores only that family.
- The order of the candidates, of a word's hits and of the attributes changes no result, hidden count, total, decision or answer.

In case the table itself is wrong, proved.stet also shows who wins some plain contests on one criterion. The cheaper product wins on the lowest price and the dearer on the highest, and one with no price loses on both. A product with every word beats one that lacks any. For a one-word query with one hit, the right spelling beats a typo, the first listed field beats any other, and the earlier hit wins on match position. For two words with one hit each, a phrase beats any other arrangement if the reach isn't 0.

By match position alone, a product with any hit beats one with none. A product with no hits never wins on match position, wherever that comes among the criteria. When match position is the first criterion, the score is the earliest place of the first query word that the product has.

The proofs assume that memory doesn't run out, and that Stet's own library does what it claims. They start from the hits that you supply, so they can't tell whether those are right.

These are only tested:
- That a sentence prints its decision's winner, loser, criterion and scores in the right places, and how a refusal is worded, by examples.
- Which escape each character gets, against a model.
- How `scored` is split among the criteria, and that it counts nobody twice on one, against a separate slow model. The same model checks whole pages, with and without a cap.
- That it copes with a million candidates or hits, in test/large.stet and test/large_capped.stet. They print their times, and set no limit on them.
- That a long reach doesn't multiply the bytes that tied candidates take, on stuffed and random texts in test/memory.stet.

An offset, a limit or a cap is a `Size`, from 0 to 2^56. That range is checked in your code, where it makes the call. So are the two limits of 2^31, where it builds a `Candidate` or a `:field_importance`. Unless the compiler can prove them there, that's a check at run time, which panics if it fails. So test a number that comes from outside first, as with `Size.of(offset)`. A program that says `must not panic` or `must only panic explicitly` has to test the sizes of those lists too.

`stet test --scripts` runs test/strict_caller.sh, which checks that a program that says `must not panic` can add the package and make each call. To be quick, it adds a copy without the package's own `must` lines. slow/strict_caller.sh is the full check: it adds the package as it is, says `must terminate` too, and prints each refusal. It takes over a minute, so run it yourself from this folder after you change the code or a claim.
