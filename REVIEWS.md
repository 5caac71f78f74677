# Reviews

## 2027-01-07, of 66e4de0
I found two bugs, both in speed, and no wrong answer or panic. Times are from `stet build`, on a machine where the README's example of a million zeros takes 0.4 to 0.6 s.

### Bugs
**1. One search of a log takes two minutes.**
- Input: tokens are Chars, the guaranteed length is 500, and the fragment length is the 25 that README.md suggests. Line n is the text below and a newline. There are 1,000 documents, oldest first, and document k is the 1,000 lines from 1000k, which makes 129 million tokens. Search for the 2,000 lines from 7,000,000.
  ```text
  {n} GET / 200 Mozilla/5.0 (Windows NT 10.0; Win64; x64) AppleWebKit/537.36 (KHTML, like Gecko) Chrome/120.0.0.0 Safari/537.36
  ```
- Right: one original stretch, in a few seconds at most. README.md says that a stock phrase that's all through both the archive and the document "costs about as much as reading its places once", and neither of its two slower cases applies.
- Seen: that stretch, after 120 s, where adding the whole archive took 11 s. The same search takes 30 ms at the default fragment length, and 2.7 s at lengths of 50 and 25.
- Smaller: with 100 documents it takes 13 s, and a search for just the first 200 lines takes 0.3 s. At guaranteed lengths of 200 and 300 it takes 4 s and 6 s. A log with random addresses and times is about as slow.

**2. A comparison or a list takes 25 to 150 times as long as a search, on a form that has two editions.**
- Input: tokens are Ints, the guaranteed length is 100, and the fragment length is the default. Form k is the 120 numbers from 0, and then 10,000 + k. The earlier document is forms 0 to 49. The later one is the 83,333 forms from 1,000, with -1 in place of the 12 if k is even, and of the 108 if it's odd. Call `search`, `compare` with number 1, and `overlaps`, each with the earlier document's tokens.
- Right: at most 12 times as long as the search. That's rule 11 in NOTES.md, and the limit that the owner accepted for just such forms. The shared counts add up to 12,050, which allows the list under 1 ms more.
- Seen, at the best of five tries: the search takes 11 ms, the comparison 565 ms and the list 584 ms. A second run gave 46 and 41 times.
- With the form, its two changes and the number of earlier forms scaled to the length, and 10 million later tokens, it's about 25 times at a length of 50. At 500 it's over 120 times, or 3 s against 23 ms. At 12 and 200 it's within the limit.
- A web log's characters, with random addresses and times, gave 30 times or more at a length of 200, when 80 lines came first and 50,000 later.

### For the owner to decide
- **Declaring a very short text can hide a whole copy.** At a length of 12, with `-` declared, an exact copy of the document `abcdefghijk-lmnopqrstuv-wxyzABCDEFG` has nothing reused, and its list is empty. SPEC.md allows it, but someone who declares a common word or mark gets no warning.
- **Lists aren't mutual beside boilerplate.** At a length of 6, declare `abcde` and `vwxyz`, and add `abcdevwxyz` and `cdevwx`. The second's list has the first, but the first's is empty. This follows from the owner's rule that only the searched text is checked for boilerplate.
- **Extending can cost more than README.md says,** though I wouldn't call it "much larger or slower". These reprints each came in 10 parts, in a random order. 100,000 of 200 words leave the process at 323 MB against 223 MB whole, where README.md says "no larger". A search of 20,000 of 1,000 words takes 4 times as long, where its example has 2.5 and test/speed.stet allows 3.
- **Now and then one call stalls, for longer in a larger archive.** At 20 million tokens, extending a document of up to 1,000 words took 0.3 s at worst, against 15 µs on average. `add` does the same, but README.md says "however large the archive is".
- **A short declaration slows a search of a long run.** At a length of 1,000, a search for a million zeros takes 0.4 s. It takes 8 s once 512 zeros are declared, and 0.9 s if 1,000 are.

### What else I tried
- I wrote a slow model from README.md alone, and compared 75,679 answers of the built code with it, from 5,000 random sequences of all the calls. They had ties, far dates, empty and periodic texts, parts of one token, bad numbers and late declarations. Lengths up to 2^63 - 1 work too.
- Python's library and a package manager's log as characters, and sparse bitmaps, at lengths from 50 to 1,000. Searches were fast on all of them.
- Time and memory for 20 million tokens, in 1 to 100,000 documents and 1 to 100 parts. Varied text took at most a fifth more memory in parts, and was as fast to search.
- README.md's three examples print what it shows, and a token that's nested a million deep can be added and found. I didn't run out of memory or reach the limits of 2^32.
