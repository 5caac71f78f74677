# Notes

## Open questions
- **How much of a declared text counts as boilerplate?** The spec doesn't say. Here it's the whole declaration, or any part of it that has the guaranteed length. So a license with a changed year is still boilerplate on both sides of the year, but a few common words that happen to be in it aren't.
- **Should a shared run that's shorter than the guaranteed length be reported?** Winnowing notices some of those by luck. Here none is reported, so that no answer depends on the hash, and a lucky hit can't credit a later holder in place of an earlier one.
- **Who is earliest, of two documents with the same date?** Here, the one that was added first.
- **Should an index be saved, or a document removed?** The spec asks for neither, so an index lives in memory and only grows.

## Rules that must always hold
1. No borrowed passage is missed. If my document shares a run of the guaranteed length with the archive, and none of the run is boilerplate, all of it is labeled reused.
2. Nobody is accused falsely. A reused stretch is equal, token for token, to the place that it's credited to, even when hashes collide, and each of its tokens is in a run of the guaranteed length that I share with that source.
3. Credit goes to whoever had it first. No earlier document shares such a run over any token of a reused stretch, in whatever order the archive was filled.
4. Every token of my document gets exactly one label. The stretches are in order, with no gap, no overlap and none empty.
5. What I declared as boilerplate is labeled boilerplate, and nothing else is, whether I declared it before or after I added the documents.

## Other rules
- If a source has a passage more than once, the credit names the first place, unless a later one lets the stretch join its neighbor.
- An empty declaration marks nothing, an empty document can be added, and a search for no tokens returns no stretches.
- A document that's already in the index is a source like any other, so search for a document before you add it.
