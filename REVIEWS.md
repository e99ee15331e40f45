# Reviews
The owner has since settled every question below. Items 3 and 5 and the memory bug are mended, item 1 is a rule in NOTES.md, and README.md gives advice on 2, 10 and 12. The rest stay as they are.

## 2027-01-07, at 9c4c60d
No bug found.

### What was tried
All from a separate program that added the package:
- 30,000 random searches through all four calls, against a new model in Python that lists every choice of hits. Orders, scores, shown hits, sentences, `scored`, totals and hidden counts all agreed. They had repeated criteria, reaches from 0 to 255, positions up to 2^32 - 1, the extreme Ints as ids and values, texts with quotes and line breaks, and limits and caps of 2^56.
- A million candidates that all tie, are all one family, have ids that differ only in their high bits, or have texts with a long common start. Also 600 criteria, 10,000 listed fields, 100,000 query words, and one hit repeated a million times. No call took over 1.4 seconds.
- The README's two examples, which print what it says.

The demo and the two large tests ran too, within the README's times.

### For the owner to decide
README.md or NOTES.md names each of these, or it follows from what they say. Each was tried, and could hurt a user.
1. **Should match position count a hit that an earlier criterion ruled out?** This is the open question in NOTES.md, and closeness raises it as well as typos. Search for "iphone case" with the criteria of the ticket's case 1. "screen wipe that fits in any iphone case" beats "iphone leather case, a slim and very light iphone case" `on match position: 6 against 8`, though the loser starts with "iphone". The ticket's "earliest place counts" would give it 0, and the win. The spec's "one consistent choice of word hits" gives 8.
2. **A seller can get position 0 from any field.** If that wipe's description starts with "iphone case", it ties with the real "iphone case" on those criteria, and wins on price, 200 against 2000. That's the result that the ticket set out to stop, though it asks for fields to be alike. With `:field_importance` before `:match_position` the real case wins, but the README doesn't advise that.
3. **A blank value makes one family.** Three unrelated products whose family attribute is "" show as one result with 2 hidden, at a cap of 1. A catalog that writes "" for "unknown" would hide products that way.
4. **A cap goes by exact bytes.** "Acme", "Acme " and "Acme" with U+200B after it get three results at a cap of 1. A seller who can write that attribute can escape the cap.
5. **Invisible characters reach a sentence unescaped.** "a" against "a" with U+200B after it looks like `"a" against "a"`. U+202E passes through too, and can make a log viewer show the rest of the line backward.
6. **A misspelled attribute is silent.** As a criterion it ties everyone, so the dearer product won on lower id. As a family it caps nobody.
7. **A worse match can win if `:words` isn't first.** With typos first, a product with no hits beats a match with one typo. With match position first, "case" beats "slim iphone case".
8. **One word of a text can count twice.** For "red bed", a text with only "red", reported for both words, beats one with only "bed" `on words matched: 2 against 1`.
9. **A long reach can use gigabytes.** One text of a word 100,000 times, searched for that word ten times, took 7 seconds and 3.6 GB at a reach of 255. At 8 it took 0.4 seconds and 170 MB.

### What's called proved
Each rule in README.md has claims that bear it out. Three could be read as saying more, and are reworded:
- "Doesn't panic", for any input, left out the range of an offset, a limit and a cap. An offset of -20, or the largest Int as a limit, panics in the caller.
- A decision's winner and scores are proved for the `Decision`. That its sentence prints them in the right places is only tested.
- "No control character" and "never written alike" are about certain characters and about bytes, and not about how a sentence looks. See 5 above.

## 2027-01-07, second review, at 27585af
One minor bug, about memory. No wrong answer was found.

### The bug: a long reach can multiply the memory of tied candidates
- **Input.** 500 candidates have the same keyword-stuffed text, with each of five query words 120 times in a row. So word `w` has hits in field 0 at `120 * w + n`, for `n` from 0 to 119. Call `rank([:closeness(255)], candidates, offset: 0, limit: 1)`.
- **Right answer.** About the memory that a reach of 8 takes, which is 20 MB. README.md lists as tested "that a long reach doesn't multiply the memory of a search with many tied candidates".
- **What it did.** It took 200 MB. With 10,000 candidates it took 4 GB, against 0.4 GB at a reach of 8. With the 500 in place of its own, test/memory.stet fits at 8, and ends at 255 with "the work ran out of memory".

This is more than the cost of one dense text, which is 9 above, since it grows with the number of tied candidates. It does take odd text and a long reach. The 500 take 24 MB at 255 if the words take turns, as they do in that test. In runs, they take 21 MB at a reach of 64, and 32 MB at 128.

### What else was tried
All from separate programs that added the package:
- 4,000 random searches with too many choices to list: up to 11 words, with up to 24 hits each. Capped pages joined up, with the candidates and hits shuffled between pages, and `explain_capped` agreed with them. Cutting each candidate down to its shown hits changed nothing.
- Those searches in an optimized build, a development build and JavaScript. All printed the same, with ids and values around 2^53, and texts whose UTF-8 and UTF-16 orders differ.
- The versions before caps (a150c3c) and before match position (3a6cbe4), since the tickets promise the same answers, as fast. 5,000 searches got the same pages, and four large ones took within 8% of the same time.
- Every Unicode character, as a text and as an attribute's name, against the README's escapes. A 20 MB text made its sentence in 0.2 seconds.
- 64 tasks that each ask for one capped page of the same candidates. The pages joined up.

slow/strict_caller.sh and `stet release --scripts` pass too.

### For the owner to decide
These go on from the list above, and each was tried.

10. **One word inside the phrase lets the wipe win again.** With the criteria of the ticket's case 1, "screen wipe that fits in any iphone case" beats "iphone 15 case" `on word closeness: 8 against 7`. Match position only helps such names if it comes before closeness, and the README doesn't say so.
11. **A repeated query word is matched by one word of the text.** This is 8 above, but it needs no typo. For "bora bora", by words and then price, a cheaper "bora" beats "bora bora", and its one word is shown as both hits.
12. **A price that's given as a text is silently misordered.** By lowest price, the number 5000 beats "1400", which beats "900". A catalog that's read from CSV could do that.
13. **A change between pages can skip a product.** With 1 to 4 in pages of 2, if 1 sells out after the first page, the second has only 4, and 3 is never seen. The README asks for the same candidates, but a live shop has no way to ask for what follows a given result.
14. **A caller can't print a score, or encode a page as JSON, without code of its own.** Interpolating a `Value` doesn't compile, nor does `is json.Json` on a record that holds a `Page`. The escaping isn't public either, so a caller who logs a text score has to escape it too.
