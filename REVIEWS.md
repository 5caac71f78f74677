# Reviews

## 2027-01-07, of 66e4de0
I found two bugs, both in speed, and no wrong answer or panic. Times are from `stet build`, on a machine where the README's example of a million zeros takes 0.4 to 0.6 s.

### Bugs
**1. One search of a log takes two minutes.**
- Input: tokens are Chars, the guaranteed length is 500, and the fragment length is the 25 that README.md suggests. Line n is the text below and a newline. There are 1,000 documents, oldest first, and document k is the 1,000 lines from 1000k, which makes 129 million tokens. Search for the 2,000 lines from 7,000,000.
  ```text
  {n} GET / 200 Mozilla/5.0 (Windows NT 10.0; Win64; x64) AppleWebKit/537.36 (KHTML, like Gecko) Chrome/120.0.0.0 Safari/537.36
  ```
- Right: one original stretch, in a few seconds at most. README.md says that a stock phrase that's all through both the archive and the document "costs about as much as reading its places once", and neither of its two slower cases applies.
- Seen: that stretch, after 120 s, where adding the whole archive took 11 s. The same search takes 30 ms at the default fragment length, and 2.7 s at lengths of 50 and 25.
- Smaller: with 100 documents it takes 13 s, and a search for just the first 200 lines takes 0.3 s. At guaranteed lengths of 200 and 300 it takes 4 s and 6 s. A log with random addresses and times is about as slow.

**2. A comparison or a list takes 25 to 150 times as long as a search, on a form that has two editions.**
- Input: tokens are Ints, the guaranteed length is 100, and the fragment length is the default. Form k is the 120 numbers from 0, and then 10,000 + k. The earlier document is forms 0 to 49. The later one is the 83,333 forms from 1,000, with -1 in place of the 12 if k is even, and of the 108 if it's odd. Call `search`, `compare` with number 1, and `overlaps`, each with the earlier document's tokens.
- Right: at most 12 times as long as the search. That's rule 11 in NOTES.md, and the limit that the owner accepted for just such forms. The shared counts add up to 12,050, which allows the list under 1 ms more.
- Seen, at the best of five tries: the search takes 11 ms, the comparison 565 ms and the list 584 ms. A second run gave 46 and 41 times.
- With the form, its two changes and the number of earlier forms scaled to the length, and 10 million later tokens, it's about 25 times at a length of 50. At 500 it's over 120 times, or 3 s against 23 ms. At 12 and 200 it's within the limit.
- A web log's characters, with random addresses and times, gave 30 times or more at a length of 200, when 80 lines came first and 50,000 later.

### For the owner to decide
- **Declaring a very short text can hide a whole copy.** At a length of 12, with `-` declared, an exact copy of the document `abcdefghijk-lmnopqrstuv-wxyzABCDEFG` has nothing reused, and its list is empty. SPEC.md allows it, but someone who declares a common word or mark gets no warning.
- **Lists aren't mutual beside boilerplate.** At a length of 6, declare `abcde` and `vwxyz`, and add `abcdevwxyz` and `cdevwx`. The second's list has the first, but the first's is empty. This follows from the owner's rule that only the searched text is checked for boilerplate.
- **Extending can cost more than README.md says,** though I wouldn't call it "much larger or slower". These reprints each came in 10 parts, in a random order. 100,000 of 200 words leave the process at 323 MB against 223 MB whole, where README.md says "no larger". A search of 20,000 of 1,000 words takes 4 times as long, where its example has 2.5 and test/speed.stet allows 3.
- **Now and then one call stalls, for longer in a larger archive.** At 20 million tokens, extending a document of up to 1,000 words took 0.3 s at worst, against 15 µs on average. `add` does the same, but README.md says "however large the archive is".
- **A short declaration slows a search of a long run.** At a length of 1,000, a search for a million zeros takes 0.4 s. It takes 8 s once 512 zeros are declared, and 0.9 s if 1,000 are.

### What else I tried
- I wrote a slow model from README.md alone, and compared 75,679 answers of the built code with it, from 5,000 random sequences of all the calls. They had ties, far dates, empty and periodic texts, parts of one token, bad numbers and late declarations. Lengths up to 2^63 - 1 work too.
- Python's library and a package manager's log as characters, and sparse bitmaps, at lengths from 50 to 1,000. Searches were fast on all of them.
- Time and memory for 20 million tokens, in 1 to 100,000 documents and 1 to 100 parts. Varied text took at most a fifth more memory in parts, and was as fast to search.
- README.md's three examples print what it shows, and a token that's nested a million deep can be added and found. I didn't run out of memory or reach the limits of 2^32.

## 2027-01-07, of 9cf941b
The code is the same as above, so those two bugs are still open. I found one more, also in speed, and no wrong answer or panic. Times are from `stet build`.

### Bug
**3. One search of padded records takes six minutes, or 26 ms if they start with another word.**
- Input: tokens are Chars, the guaranteed length is 500, and the fragment length is the 25 that README.md suggests. Record n is `Row`, a space, and the 60 numbers from 60n joined by commas, padded with spaces to 1,024 characters. There are no newlines. There are 100 documents, oldest first, and document k is the 100 records from 100k, which makes 10 million tokens. Search for the 100 records from 100,000.
- Right: 415 stretches, in well under a second. README.md says that a stock phrase "costs about as much as reading its places once", and that a long run of one token takes 0.3 s for a million tokens, at twice this length.
- Seen: 415 stretches, after 349 s, where adding the archive took 4 s. With `Line` in place of `Row` throughout, the search takes 26 ms.
- Unlike bug 1, the default fragment length is no way out. It only changes which archive is slow: `Row` then takes 19 ms, and `Line` 67 s.
- Smaller: with 10 documents, which is one megabyte of text, the search takes 35 s, even for just the first 10 records. A list takes 69 s. At a guaranteed length of 1,000 the search takes 80 s, against 3 ms with `Line`.
- Shorter lengths: with all 100 documents, a search for 10 records takes 33 s at a length of 200, 3.7 s at 100 and 0.3 s at 50.
- Unrelated text decides it too. I put a document of 0 to 99 other distinct tokens and a space before a single document of records. The median search took 8 ms, but 7 of the 100 took over 50 times as long, and the worst 7.8 s. So a fix needs more than one archive to test it.

### For the owner to decide
- **Boilerplate and unseen tokens are as slow to search as a long run of one token,** which README.md doesn't say. At a length of 1,000, a search of 30 copies of the GPL's characters takes 0.04 s, and 0.5 s once the GPL is declared. At 10,000 it goes from 0.03 s to 4 s. A million tokens that the index has never seen take about as long.
- **Short declarations take far more memory than long ones.** 100,000 notices of 175 words, which differ in their first words, take about 840 MB at a length of 200, and 115 MB at 100. README.md gives no cost for declarations.

### What else I tried
- As a user would: slow/install.sh passes. So does the release of a new program whose tokens are Bools, optionals, lists, Frozen texts, u64s, Decimals and arrays.
- On 500 random sequences of calls, with lengths up to 40 and tied dates, those tokens all gave the same answers as Ints. So did builds for JavaScript and WebAssembly.
- Changing a copy of an index leaves the original's answers alone. Searches and lists of one index from several cores at once match those from one.
- An index that's never extended has the same memory as before the ticket, and the same speed to within about 5%. Extending one unrelated document didn't slow a search of 50,000 reprints.
- Tar files of Go's source as bytes, at lengths from 50 to 1,000, and 3,000 revisions of one page that were added newest first. Searches took under a second on both.
- Random DNA, coin flips and zeros in 20 to 100 parts, and short documents a word at a time. They were as fast to search as whole ones, and about as large, except that one document of a million coin flips left the process at 148 MB against 76 MB.
