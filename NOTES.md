# Notes

## Open questions
- **How much of a declared text counts as boilerplate?** The spec doesn't say. Here it's the whole declaration, or any part of it that has the guaranteed length. So a few common words that happen to be in a license aren't. If its year is changed, each side of the year is boilerplate only if it has that length, and a short notice with a changed year isn't boilerplate at all.
- **Should a source be credited for a scrap of its own boilerplate?** Here it can be, since only the searched document is checked for boilerplate. With a guaranteed length of 6, the last 3 words of one declaration and the first 3 of another are reused, if a source has them side by side. The alternative is to leave out the sources' boilerplate too, which would mean checking the archive again after each declaration.
- **Should a shared run that's shorter than the guaranteed length be reported?** Winnowing notices some of those by luck. Here none is reported, so that no answer depends on the hash, and a lucky hit can't credit a later holder in place of an earlier one.
- **Who is earliest, of two documents with the same date?** Here, the one that was added first.
- **Should a passage be one stretch whenever its source has it whole?** Here it may not be, if every part of it also comes earlier in that source. With a guaranteed length of 4, `abcdefgh` is two stretches from the source `abcd-efgh-abcdefgh`. Both are exact, and go to the right document. Finding the whole would mean searching the source again. It's rare in prose: with letters as tokens and a length of 20, about 1 in 750 excerpts of license texts came in pieces, and 1 in 22 with a length of 8. It's worst for runs of one token: with a length of 12, 1,000 zeros are 84 stretches if their source has a run of just 12 before them.
- **Should an index be saved, or a document removed?** The spec asks for neither, so an index lives in memory and only grows.

## Rules that must always hold
1. No borrowed passage is missed. If my document shares a run of the guaranteed length with the archive, and none of the run is boilerplate, all of it is labeled reused.
2. Nobody is accused falsely. A reused stretch is equal, token for token, to the place that it's credited to, even when hashes collide, and each of its tokens is in a run of the guaranteed length that I share with that source, at that very place.
3. Credit goes to whoever had it first. No earlier document shares such a run over any token of a reused stretch, in whatever order the archive was filled.
4. Every token of my document gets exactly one label. The stretches are in order, with no gap, no overlap and none empty.
5. What I declared as boilerplate is labeled boilerplate, and nothing else is, whether I declared it before or after I added the documents.
6. No call panics or runs forever, and a text that's refused leaves the index as it was.

## Other rules
- A reused stretch follows its first token's first place in the source for as long as that matches. It then takes in each stretch before it that has the same source, if that place has all of it too. So where two passages from one source overlap, the first keeps the overlap.
- An empty declaration marks nothing, an empty document can be added, and a search for no tokens returns no stretches.
- A document that's already in the index is a source like any other, so search for a document before you add it.
