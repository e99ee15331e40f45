# Reviews

## 2027-01-07, at 9c4c60d
No bug found.

### What was tried
All from a separate program that added the package:
- 30,000 random searches through all four calls, against a new model in Python that lists every choice of hits. Orders, scores, shown hits, sentences, `scored`, totals and hidden counts all agreed. They had repeated criteria, reaches from 0 to 255, positions up to 2^32 - 1, the extreme Ints as ids and values, texts with quotes and line breaks, and limits and caps of 2^56.
- A million candidates that all tie, are all one family, have ids that differ only in their high bits, or have texts with a long common start. Also 600 criteria, 10,000 listed fields, 100,000 query words, and one hit repeated a million times. No call took over 1.4 seconds.
- The README's two examples, which print what it says.

The demo and the two large tests ran too, within the README's times.

### For the owner to decide
README.md or NOTES.md names each of these, or it follows from what they say. Each was tried, and could hurt a user.
1. **Should match position count a hit that an earlier criterion ruled out?** This is the open question in NOTES.md, and closeness raises it as well as typos. Search for "iphone case" with the criteria of the ticket's case 1. "screen wipe that fits in any iphone case" beats "iphone leather case, a slim and very light iphone case" `on match position: 6 against 8`, though the loser starts with "iphone". The ticket's "earliest place counts" would give it 0, and the win. The spec's "one consistent choice of word hits" gives 8.
2. **A seller can get position 0 from any field.** If that wipe's description starts with "iphone case", it ties with the real "iphone case" on those criteria, and wins on price, 200 against 2000. That's the result that the ticket set out to stop, though it asks for fields to be alike. With `:field_importance` before `:match_position` the real case wins, but the README doesn't advise that.
3. **A blank value makes one family.** Three unrelated products whose family attribute is "" show as one result with 2 hidden, at a cap of 1. A catalog that writes "" for "unknown" would hide products that way.
4. **A cap goes by exact bytes.** "Acme", "Acme " and "Acme" with U+200B after it get three results at a cap of 1. A seller who can write that attribute can escape the cap.
5. **Invisible characters reach a sentence unescaped.** "a" against "a" with U+200B after it looks like `"a" against "a"`. U+202E passes through too, and can make a log viewer show the rest of the line backward.
6. **A misspelled attribute is silent.** As a criterion it ties everyone, so the dearer product won on lower id. As a family it caps nobody.
7. **A worse match can win if `:words` isn't first.** With typos first, a product with no hits beats a match with one typo. With match position first, "case" beats "slim iphone case".
8. **One word of a text can count twice.** For "red bed", a text with only "red", reported for both words, beats one with only "bed" `on words matched: 2 against 1`.
9. **A long reach can use gigabytes.** One text of a word 100,000 times, searched for that word ten times, took 7 seconds and 3.6 GB at a reach of 255. At 8 it took 0.4 seconds and 170 MB.

### What's called proved
Each rule in README.md has claims that bear it out. Three could be read as saying more, and are reworded:
- "Doesn't panic", for any input, left out the range of an offset, a limit and a cap. An offset of -20, or the largest Int as a limit, panics in the caller.
- A decision's winner and scores are proved for the `Decision`. That its sentence prints them in the right places is only tested.
- "No control character" and "never written alike" are about certain characters and about bytes, and not about how a sentence looks. See 5 above.
