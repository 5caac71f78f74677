# Notes

## Rules that must always hold
1. No borrowed passage is missed. If my document shares a run of the guaranteed length with the archive, and none of the run is boilerplate, all of it is labeled reused.
2. Nobody is accused falsely. A reused stretch is equal, token for token, to the place that it's credited to, even when hashes collide. That place fits the stretch: each of its tokens is in a run of the guaranteed length that I share with the source, at that very place.
3. Credit goes to whoever had it first. No earlier document shares such a run over any token of a reused stretch, in whatever order the archive was filled.
4. Every token of my document gets exactly one label. The stretches are in order, with no gap, no overlap and none empty.
5. What I declared as boilerplate is labeled boilerplate, and nothing else is, whether I declared it before or after I added the documents.
6. No call panics or runs forever, and a call that fails leaves the index as it was.
7. If all of a passage is credited to one document, and I copied it whole from there, I never see it cut for no reason. No two neighboring stretches could be one, at any place that fits them in their source.
8. A list never disagrees with a comparison or a search, so no other document can hide one that I share text with. A document is listed exactly when a comparison with it finds something reused. Its shared count is the reused tokens of that comparison, and its credited count is the tokens that a search credits to it.
9. Extending a document changes no other document, and none of the text that it had already.
10. No search takes time in proportion to the source's size times the document's. Even padding and stock phrases cost about as much as reading the text around them once, whatever else is in the index, at long guaranteed lengths as at short ones.
11. A comparison takes a few times as long as a search at most, or up to 12 times on forms, at every guaranteed length. So does a list, plus time in proportion to the sum of its shared counts, and it never costs a search for each document. The owner accepts one exception, which README.md describes: both can take longer when my text is only a few forms, or when the later copies all differ in different places.

## Other rules
- An empty declaration marks nothing, an empty document can be added, and a search for no tokens returns no stretches.
- A document that's already in the index is a source like any other, so search for a document before you add it. The list for its number leaves out just that one document, even if another has the same text, name or date.
- Extending a number that no document has fails, even with no tokens. The limit on documents doesn't apply to an extension.
- A search takes at most 3 times as long because documents came in parts, in any order, or because a run of the padding that it's searching for has been declared, of any size.
