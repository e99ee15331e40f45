# Notes

## Open questions about the spec
None.

## Rules that must always hold
1. A later criterion never overturns an earlier one.
2. Each result is judged on one choice of word hits throughout, and no other choice would have ranked it higher.
3. Consecutive pages join into exactly the order that fully ranking every candidate would give, so a shopper never sees a product twice or misses one. With a cap, they join into exactly the shown list, which is that order without each candidate that has at least the cap's number of its own family ahead of it.
4. The reason given for a pair of results is the first criterion on which they differ, with their real scores.
5. The order in which candidates and hits are supplied changes nothing, not even which hits are shown or which id is refused.
6. A criterion is only worked out for the tied groups that reach the requested page. With a cap, a group reaches it only if one of the page's results is in the group, and not by ranking between two of them.
7. Every call ends, and none panics.
8. A result's shown hits earn all of its scores, and no other choice that does so has fewer typos, or as few typos and more closeness at a reach of 8.
9. Those two preferences only choose hits. They change no order, score, `Difference` or count in `scored`, and only a page's own results pay for them.
10. A decision's sentence is always one line, with none of the invisible characters that README.md says are escaped. Two different texts are never written with the same bytes.
11. Across all pages, each family shows its best members, as many as the cap allows, so no product vanishes and none goes over the cap.
12. A cap changes no result's scores or hits, and no decision between two candidates. Nobody borrows anything from a sibling.
13. A result's hidden count, and the length of the shown list, count the whole search. An empty page gives that length too.
14. Asking why an id is missing scores only its family. The answer agrees with the pages: it's shown, or else it loses to its family's last shown member.
15. A cap never hides a candidate whose family attribute is missing or the empty text, and such a candidate hides nobody.
16. A long reach doesn't multiply the memory that each tied candidate holds, whatever its text.
17. Match position is the earliest place among the choices that the earlier criteria left. For "socks" in "sacks and socks", typos and then match position give 0 typos and position 2.

## Other rules
- One word of a text may stand for two words of the query, if the caller reports it for both. Both count as matched, and the pair earns no closeness.
- A matched word is never left out to avoid its typo, and a missing word costs no typos.
- A candidate with no hits is still ranked, so a search with no words can be ordered by attributes alone.
- Candidates may have different numbers of word lists. A list that's missing counts as a word that wasn't found.
- An attribute that no candidate has, such as a misspelled one, isn't an error. It ties them all.
- A page with a limit of 0, or an offset past the last candidate, is empty and isn't an error.
- A repeated id is refused whichever page is asked for, even an empty one.
- A field that's listed twice in `:field_importance` earns the points of its first place.
- Match position chooses only the first matched word's hit. If that word is at the same earliest position in several fields, a later criterion chooses among them.
- A criterion that's printed by itself escapes its attribute's name, just as it does in a sentence.
- If several choices of hits tie on every criterion, and then on typos and on closeness at a reach of 8, the same one is always shown.
- A family's attribute is looked up by its exact name, and the empty name is a name like any other.
- An empty page with a cap scores nobody, though it gives the shown list's length.
