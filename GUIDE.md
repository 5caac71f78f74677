# A guide to the code
README.md says what the package does, and NOTES.md has the rules that must always hold. This page explains the code's words and files.

## Words
| Word | Meaning |
|-|-|
| query | The tokens that a call asks about, as numbers, with their boilerplate blanked out. |
| run | Any tokens in a row. |
| window | A run of the guaranteed length, which the code calls `window_length`. |
| fragment | A run of the fragment length, which is what gets hashed. |
| fingerprint | The fragment that has the smallest hash in a window, or `print` for short. Neighboring windows often have the same one. |
| span | The tokens of all the windows that have one fingerprint. |
| place | A document and a position in it. |
| posting | A fingerprint's hash and place, as the archive stores them. |
| hit | A place that's posted under the hash of one of the query's fingerprints. |
| match | As much of a span as the text around a hit has. To *compare* is only the public call. |
| crowded | A hash is crowded if matching its spans with its hits would take longer than a scan. |
| scan | One reading of the *regions* of text around the hits of all the crowded hashes. |
| holder | The earliest place that has a window. SPEC.md calls its document the earliest holder. |
| sharer | Any document that has a window. |
| lender | A document that has any window over a token of the query. It *lends* that token. |
| credit | A token's earliest lender. |
| fits | A place fits a stretch if the document lends each of the stretch's tokens at that very place. |
| first copy | The first place in a document that has a given run. |
| fork | Where a run's first copy doesn't go on with some token, but a later copy does. |
| segment | A stretch before it's given its source's name and date. |
| tally | An entry of a list before it's given its document's name and date. |

## Files
Start with **passages.stet**, which has the public calls and their claims. It numbers tokens by **vocabulary.stet**, and the rest of the code sees only those numbers.

To store a document:
- **archive.stet** keeps the documents, with their postings and forks.
- **indexing.stet** works those out when a document is added or extended. It gets fingerprints from **winnow.stet** and first copies from **copies.stet**, and fills in **postings.stet** and **forks.stet**.
- **windows.stet** numbers a text's distinct windows, both for first copies and for a scan.

To answer a query:
1. **boilerplate.stet** marks what was declared. It keeps long declarations in an archive of their own, and short ones in **phrases.stet**.
2. **walk.stet** offers each window the places that have it. It uses **matches.stet** until **budgets.stet** says that a hash is crowded, and then scans what **regions.stet** gives it.
3. **holders.stet** has the walk keep the earliest of those places, and **sharers.stet** has it keep every document.
4. **credits.stet** turns the windows' holders into the tokens' credits.
5. **segments.stet** makes the stretches of a search or a comparison, and **tallies.stet** makes the counts of a list.

For the proofs, **runs.stet** defines sharing and boilerplate, **proofs/** has each module's lemmas, and **proved.stet** chooses the kinds of token to prove the claims for. A spec function or a slow model never shares code with what it checks, however alike they look.

## Tests
Each module's tests are beside it. **tests/** uses only the public calls, and has the worked examples and the slow model. Each script in **test/** has one subject:

| Script | Its trials |
|-|-|
| scaling.stet | Long, many or repetitive sources |
| padding.stet | Padding and stock phrases, whether or not they're declared |
| forms.stet | Comparisons and lists on forms, against a search |
| extensions.stet | Documents that arrive in parts, against whole ones |
| large_archive.stet | The answers at a large size, with no limit on time |

Their helpers are in **test/helpers/**, where limits.stet has every limit and timing.stet allows for a busy machine.

A change has to pass `stet prove --thorough` and `stet test --thorough --scripts`. Also run **slow/install.sh** from this folder, which adds the package to a new program and releases that. It takes minutes with an empty cache, so the gate leaves it out.
