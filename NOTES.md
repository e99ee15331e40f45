# Notes

## Open questions about the spec
None.

## Rules that must always hold
1. A later criterion never overturns an earlier one.
2. Each result is judged on one choice of word hits throughout. Every criterion, including match position, takes the best of the choices that the earlier ones left, so no other choice would have ranked it higher.
3. Consecutive pages join into exactly the order that fully ranking every candidate would give, so a shopper never sees a product twice or misses one. With a cap, they join into exactly the shown list, which is that order without each candidate that has at least the cap's number of its own family ahead of it. So each family shows its best members, as many as the cap allows.
4. The reason given for a pair of results is the first criterion on which they differ, with their real scores.
5. The order in which candidates and hits are supplied changes nothing, not even which id is refused, or which of several equally good choices is highlighted.
6. A criterion is only worked out for the tied groups that have one of the page's results in them. So an empty page scores nobody, and with a cap, it isn't enough to rank between two results.
7. Every call ends and none panics, and a program that says `must not panic` can make each of them.
8. A result's highlighted hits earn all of its scores, and no other choice that does so has fewer typos, or as few typos and more closeness at a reach of 8. Those two preferences change no order, score, `Difference` or count in `scored`, and only a page's own results pay for them.
9. A decision's sentence is always one line, with none of the invisible characters that README.md says are escaped. Two different texts are never written with the same bytes.
10. A candidate's scores, highlighted hits and decisions come from its own hits and attributes, whatever the cap. Nobody borrows anything from a sibling.
11. A result's hidden count, and the length of the shown list, count the whole search, even for an empty page.
12. Asking why an id is missing scores only its family. The answer agrees with the pages: it's shown, or else it loses to its family's last shown member.
13. A cap never hides a candidate whose family attribute is missing or the empty text, and such a candidate hides nobody.
14. A long reach doesn't multiply the memory that each tied candidate holds, whatever its text.

## Other rules
- A matched word is never left out to avoid its typo.
- A candidate with no hits is still ranked, so a search with no words can be ordered by attributes alone.
- Candidates may have different numbers of word lists. A list that's missing counts as a word that wasn't found.
- A criterion's attribute that no candidate has, such as a misspelled one, isn't an error. It ties them all.
- A page with a limit of 0, or an offset past the last candidate, is empty and isn't an error.
- A repeated id is refused whichever page is asked for, even an empty one.
- A field that's listed twice in `:field_importance` earns the points of its first place.
- If the first matched word is at the same earliest position in several fields, match position keeps them all, and a later criterion chooses among them.
- A criterion that's printed by itself escapes its attribute's name, just as it does in a sentence.
- A family's attribute is looked up by its exact name, and the empty name is a name like any other.
