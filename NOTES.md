# Notes

## Open questions about the spec
- **May one word of a product's text stand for two words of the query?** The spec doesn't say. Here it may: if the caller reports the same "bora" for both words of "bora bora", both count as matched, and the pair earns no closeness.
- **May a result leave out a word that it matched, to look better on typos?** Here it may not, or every result would have no typos. A word with no hits has no typos either, so an owner who puts typos before words matched ranks a clean partial match above a full match with a typo.

## Rules that must always hold
1. A later criterion never overturns an earlier one.
2. Each result is judged on one choice of word hits throughout, and no other choice would have ranked it higher.
3. Consecutive pages join into exactly the order that fully ranking every candidate would give, so a shopper never sees a product twice or misses one.
4. The reason given for a pair of results is the first criterion on which they differ, with their real scores.
5. The order in which candidates and hits are supplied changes nothing, not even which hits are shown or which id is refused.
6. A criterion is only worked out for the tied groups that reach the requested page.
7. Every call ends, and none panics.

## Other rules
- A candidate with no hits is still ranked, so a search with no words can be ordered by attributes alone.
- Candidates may have different numbers of word lists. A list that's missing counts as a word that wasn't found.
- An attribute that no candidate has, such as a misspelled one, isn't an error. It ties them all.
- A page with a limit of 0, or an offset past the last candidate, is empty and isn't an error.
- A repeated id is refused whichever page is asked for, even an empty one.
- A field that's listed twice in `:field_importance` earns the points of its first place.
- If several choices of hits tie on every criterion, the same one is always shown.
