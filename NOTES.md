# Notes

## Open questions
- Rule 11 isn't met when my text is only a few forms, or the later copies all differ in different places. The search then passes over those copies in a few milliseconds at most, and a comparison still has to read them. README.md says how slow that is. Only a slower search or a larger index would close the gap, and the owner wants neither, so is it acceptable?

## Rules that must always hold
1. No borrowed passage is missed. If my document shares a run of the guaranteed length with the archive, and none of the run is boilerplate, all of it is labeled reused.
2. Nobody is accused falsely. A reused stretch is equal, token for token, to the place that it's credited to, even when hashes collide, and each of its tokens is in a run of the guaranteed length that I share with that source, at that very place.
3. Credit goes to whoever had it first. No earlier document shares such a run over any token of a reused stretch, in whatever order the archive was filled.
4. Every token of my document gets exactly one label. The stretches are in order, with no gap, no overlap and none empty.
5. What I declared as boilerplate is labeled boilerplate, and nothing else is, whether I declared it before or after I added the documents.
6. No call panics or runs forever, and a call that fails leaves the index as it was.
7. If all of a passage is credited to one document, and I copied it whole from there, I never see it cut for no reason. No two neighboring stretches could be one, at any place that counts in their source.
8. No search takes time in proportion to the source's size times the document's.
9. No other document can hide one that I share text with. It's in the list of overlaps exactly when a search of it alone would find something reused, and its shared count is just the reused tokens of that comparison.
10. A list never disagrees with a search about how much is credited to a document.
11. A comparison takes a few times as long as a search at most. So does a list, plus time in proportion to the sum of its shared counts, and it never costs a search for each document. The owner accepts up to 12 times on the forms that README.md describes, at every guaranteed length.
12. Extending a document changes no other document, and none of the text that it had already.
13. If I never extend a document, I pay nothing for being able to, in speed or in memory.
14. Padding and stock phrases cost a search about as much as reading their places once, whatever else is in the index, at long guaranteed lengths as at short ones.

## Other rules
- Going from the left, each reused stretch is as long as it can be. It ends only where the next token isn't credited to its source, or where no place in that source has the stretch with that token too. So where two passages from one source overlap, the first keeps the overlap.
- A place counts only if each token of the stretch is in a run of the guaranteed length, with no boilerplate, that the source has at that very place. The stretch names the first place that counts for all of it.
- Boilerplate is a whole declaration, or any part of one that has the guaranteed length. So if a notice's year is changed, each side of the year is boilerplate only if it has that length.
- Only the searched document is checked for boilerplate, so a source can be credited for scraps of its own. With a guaranteed length of 6, the last 3 words of one declaration and the first 3 of another are reused, if a source has them side by side.
- A shared run that's shorter than the guaranteed length isn't reported, so no answer depends on the hash.
- Of two documents with one date, the first added is the earlier.
- For now an index lives in memory, and only grows.
- An empty declaration marks nothing, an empty document can be added, and a search for no tokens returns no stretches.
- A document that's already in the index is a source like any other, so search for a document before you add it. Only the list for its number leaves it out.
- A list has one entry for each document that shares a run of the guaranteed length with my tokens, with no boilerplate in the run. The most shared tokens come first, then the earlier date, then the first added.
- An entry counts my positions: those in such a run with its document (shared), those that a search credits to it (credited), and those shared with no other document in the list (exclusive). So a source's repeats count once, and mine count each time.
- The list for a number is the list for that document's tokens, without that one document, even if another has the same text, name or date. It spoils nobody's exclusive count, but it keeps its credit, so a later copy is credited with nothing.
- A comparison gives the stretches that a search would if the index held only that document, under its own number, and all the declarations.
- A list or a comparison for a number that no document has is none, and not an empty answer.
- A document that's been extended gives the answers that it would if it had been added whole. It keeps its number, name, date and place among documents of that date, and a run can cross from one part into the next.
- Extending a number that no document has fails, even with no tokens, and that's checked before the limits. The limit on tokens counts the old ones and the new ones together, and the limit on documents doesn't apply.
- One extension takes about as long as adding the whole document at most, however large the archive is. Many of them make a search take at most 3 times as long as if the documents had come whole, in any order. They may take the extra memory that README.md gives.
- Declaring a run of padding, of any size, makes a search for that padding take at most 3 times as long.
