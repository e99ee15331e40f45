# Notes

## Open questions about the spec
- **May one word of a product's text stand for two words of the query?** The spec doesn't say. Here it may: if the caller reports the same "bora" for both words of "bora bora", both count as matched, and the pair earns no closeness. So "red socks" matches both words of "red bed", with one typo, and "new york" earns 23 of the 24 closeness points of "new york new york". The alternative is to use each position once, which is a much harder search than today's.
- **May a result leave out a word that it matched, to look better on typos?** Here it may not, or every result would have no typos. A word with no hits has no typos either, so an owner who puts typos before words matched ranks a clean partial match, or even a product with no hits, above a full match with a typo. The alternative is to charge typos for a missing word, and the spec doesn't say how many.
- **Which hits should be shown when the criteria don't tell them apart?** Here it's by their places in the text. So without `:typos`, a misspelling can be shown though the right word is there, and without `:closeness`, "bora bora" shows its first word twice. The alternative is to prefer fewer typos and then closer hits, which would change no ranking.

## Rules that must always hold
1. A later criterion never overturns an earlier one.
2. Each result is judged on one choice of word hits throughout, and no other choice would have ranked it higher.
3. Consecutive pages join into exactly the order that fully ranking every candidate would give, so a shopper never sees a product twice or misses one.
4. The reason given for a pair of results is the first criterion on which they differ, with their real scores.
5. The order in which candidates and hits are supplied changes nothing, not even which hits are shown or which id is refused.
6. A criterion is only worked out for the tied groups that reach the requested page.
7. Every call ends, and none panics.

## Other rules
- A candidate with no hits is still ranked, so a search with no words can be ordered by attributes alone.
- Candidates may have different numbers of word lists. A list that's missing counts as a word that wasn't found.
- An attribute that no candidate has, such as a misspelled one, isn't an error. It ties them all.
- A page with a limit of 0, or an offset past the last candidate, is empty and isn't an error.
- A repeated id is refused whichever page is asked for, even an empty one.
- A field that's listed twice in `:field_importance` earns the points of its first place.
- A reason's sentence puts a text in quotes just as it is, even if it holds a quote or a line break. Code that needs the values should read the `Difference`.
- If several choices of hits tie on every criterion, the same one is always shown.
