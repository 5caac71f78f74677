# passages
A Stet package that finds which parts of a new document already exist in an archive, and who had them first. You add dated token sequences and declare your boilerplate. A search then divides a document into original, boilerplate and reused stretches, and credits each reused one to its earliest holder. You can also list every document that shares text with yours, or compare yours with just one.

Add it to your project with `stet add DIR local/passages`, where DIR is this folder.

```stet
import local/passages { PassageIndex }
import time { Date }

fn words(text: Str) -> List<Text> { text.words().map(word => word.lower_ascii()) }

fn main() {
  var index = PassageIndex<Text>.new(guaranteed_length: 4)
  index.declare_boilerplate(words("all rights reserved"))
  printed = Date { year: 1963, month: 1, day: 21 }
  index.add("Gazette", printed, words("The harbor froze last night all rights reserved"))

  for stretch in index.search(words("I hear the harbor froze last night all rights reserved")) {
    label = match stretch.label {
      :original => "original"
      :boilerplate => "boilerplate"
      :reused(source) => "{source.name}, {source.date}, from word {source.start}"
    }

    Console.print("{stretch.start}..{stretch.end} {label}")
  }
}
```
```text
0..2 original
2..7 Gazette, 1963-01-21, from word 0
7..10 boilerplate
```

demo/main.stet is a longer example, with two sources. Build it with `stet build demo/main.stet -o tmp/demo`.

| Call | What it does |
|-|-|
| `PassageIndex<Token>.new(guaranteed_length, fragment_length)` | Makes an empty index. The fragment length is optional, and half of the other by default. It fails with `BadLengths` unless 1 <= fragment_length <= guaranteed_length. |
| `add(name, date, tokens)` | Adds a document, and returns its number. Dates can come in any order, and names can repeat. It fails with `TooLarge`, and changes nothing, beyond 2^32 documents, 2^32 tokens in one, or 2^32 - 1 distinct tokens in the whole index. |
| `extend(document, tokens)` | Adds tokens to the end of a document. It fails with `NoSuchDocument` if no document has the number, or else with `TooLarge` if the document would have too many tokens or the index too many distinct ones. A call that fails changes nothing. |
| `declare_boilerplate(tokens)` | Declares text that nobody is credited with, before or after the documents are added. It has the same limits as `add`, with declarations counted apart from documents. |
| `search(tokens)` | Returns the stretches. Each has a `start`, an `end` and a `label`, and a reused one's source has a `document`, a `name`, a `date` and a `start`. |
| `overlaps(tokens)` | Returns an entry for each document that shares a run of the guaranteed length with the tokens. Each has a `document`, a `name`, a `date`, and the counts `shared`, `credited` and `exclusive`. |
| `overlaps_of(document)` | Returns that list for a document's own tokens, without the document itself, or none if no document has the number. |
| `compare(tokens, document)` | Returns the stretches that a search would if the index held only that document and your declarations, or none if no document has the number. |
| `tokens_of(document)` | Returns a document's tokens, so that you can show a source in its context. |

A token can be a word, a character, a number or any other type that can be a Map's key, such as a record or a tuple, but not a borrow such as Str. Tokens are compared exactly, so fold case and drop punctuation as you split your text. The index is kept in memory.

## What the labels mean
- **Boilerplate** is a whole declaration, or any part of one that has the guaranteed length. If a short notice has a year that changes, declare the words on each side of the year separately.
- A token is **reused** if it's in a run of the guaranteed length that a document has too, with no boilerplate in the run. It's credited to the earliest such document, or of two with the same date, the one that was added first. A reused stretch can be shorter than that length, as when an earlier source takes the rest of its run.
- Everything else is **original**, including shared runs that are too short.

Going from the left, each reused stretch is as long as it can be, and names the first place where its source has all of it as part of such runs. So a passage that was copied whole is one stretch, unless boilerplate or an earlier holder takes some of it, or the stretch before it is from the same source and runs on into it. And even a stretch of one common word points into the passage that was borrowed.

## Which call to use
| To learn | Use |
|-|-|
| Which parts of my text already exist, and who had each first | `search` |
| Which document I really copied, even if older ones have much of its text | `overlaps` |
| What I kept and changed from that one | `compare` |
| Who has copied a document that's in the archive, or whom it copied | `overlaps_of`, and each entry's date |

```stet
import local/passages { PassageIndex }
import time { Date }

fn words(text: Str) -> List<Text> { text.words().map(word => word.lower_ascii()) }

fn main() {
  var index = PassageIndex<Text>.new(guaranteed_length: 4)
  printed = Date { year: 1963, month: 1, day: 21 }
  reprinted = Date { year: 1998, month: 11, day: 2 }
  gazette = index.add("Gazette", printed, words("The harbor froze last night"))
  almanac = index.add("Almanac", reprinted, words("The harbor froze last night and boats stopped"))
  mine = words("I hear the harbor froze last night and boats stopped")

  // Which document did I copy? A search would credit most of this to the Gazette.
  for entry in index.overlaps(mine) {
    counts = "{entry.shared} shared, {entry.credited} credited, {entry.exclusive} exclusive"
    Console.print("{entry.name}: {counts}")
  }

  // What did I change in it?
  for stretch in index.compare(mine, almanac) else panic("it was added above") {
    label = if stretch.label is :reused(source) { "from word {source.start}" } else { "not copied" }
    Console.print("{stretch.start}..{stretch.end} {label}")
  }

  // Who copied the Gazette?
  for entry in index.overlaps_of(gazette) else panic("it was added above") {
    if entry.date > printed { Console.print("{entry.name} has {entry.shared} of its words") }
  }
}
```
```text
Almanac: 8 shared, 3 credited, 3 exclusive
Gazette: 5 shared, 5 credited, 0 exclusive
0..2 not copied
2..10 from word 0
Almanac has 5 of its words
```

An entry counts positions in your text, so a passage that you use twice counts twice, and one that the source repeats counts once.
- **Shared** tokens are in a run of the guaranteed length that the document has too, with no boilerplate in the run.
- **Credited** tokens are those that a search credits to it, which may be none.
- **Exclusive** tokens are shared with no other document in the list. They're the evidence that you copied this one.

The entry with the most shared tokens comes first. Ties go to the earlier date, and then to the first added. In `overlaps_of`, the document itself spoils nobody's exclusive count, but a search still credits it, so a later copy is credited with nothing.

## Documents that arrive in parts
Add the first part, and extend the document with each later one. It keeps its number, its name, its date and its place among documents of that date, so the new text has that date too. Every answer is then what it would be if you'd added the document whole.

```stet
import local/passages { PassageIndex }
import time { Date }

fn words(text: Str) -> List<Text> { text.words().map(word => word.lower_ascii()) }

fn main() {
  var index = PassageIndex<Text>.new(guaranteed_length: 4)
  opened = Date { year: 1974, month: 3, day: 4 }
  hearing = index.add("Hearing", opened, words("The witness said that the harbor"))
  index.extend(hearing, words("froze last night"))

  for stretch in index.search(words("the harbor froze last night")) {
    if stretch.label is :reused(source) {
      Console.print("{stretch.start}..{stretch.end} {source.name}, from word {source.start}")
    }
  }
}
```
```text
0..5 Hearing, from word 4
```

Each call reads the whole document again, so it takes about as long as adding all of it would, however few tokens you give and however large the archive is. So extend by a page or a chapter, and not by a word. A document of 200,000 tokens takes 30 ms to add whole, and under a second in 200 parts.

Many calls leave the index with the same fingerprints as adding the text whole would. But parts that arrive mixed among the documents leave gaps in memory. 100,000 reprints of 200 words take about 220 MB whole, and 290 to 315 MB if each came in 10 parts in a shuffled order. Searches and comparisons take about the same time as if the documents had come whole, in any order of parts, and the tests allow 3 times. A list has to sort each fingerprint's places once any document has been extended, which adds up to about 25 ns a place.

## Size and speed
The index hashes each fragment, and keeps the smallest hash of each run of the guaranteed length, which is about 2 in every `guaranteed_length - fragment_length + 2`. A search compares the tokens around each hit. So choose a fragment length at which a match by chance is rare, such as 5 words or 25 characters. Shorter fragments save memory, but a search reads every place that has one of its fingerprints.

test/large.stet made these measurements on one core, with 100,000 synthetic documents of 1,000 words and a guaranteed length of 12.

| | |
|-|-|
| Adding 100 million words | 7 s, and 1 GB |
| Searching for 100,000 words, with 1,000 borrowed passages | 15 ms |
| Searching for 1,000 words that every document has | 100 ms |

Padding and stock phrases cost a search about as much as reading your text and their places once, at any guaranteed length. The order in which the documents were added hardly matters. A place here is the text within the guaranteed length of a fingerprint. So in a log that has the phrase on every line, a search may read the whole archive, at 10 to 20 ns a token. Whether it has to depends on which fragment has the smallest hash, so two archives that look alike can still differ by that much.

test/stock_text.stet made these measurements, on a machine that's about half as fast as the one above.

| | |
|-|-|
| Searching for 10 space-padded records in a million characters of them, at lengths of 500 and 25 | 12 ms, or 23 ms for a list |
| Searching for 100 such records in 10 million characters | 0.2 s |
| Searching for 2,000 lines of a web log in 13 million characters, at lengths of 500 and 25 | 0.25 s |
| Searching for 50 forms, with 10 million tokens of two later editions, at a length of 100 | 9 ms, or 45 ms for a comparison or a list |
| The same for 250 forms, at a length of 500 | 15 ms, or 40 to 60 ms |
| Searching for a million zeros, at a length of 1,000 | 0.09 s, or 0.11 to 0.17 s with any number of them declared |
| Searching for the header of 20,000 documents, whether they came whole or were extended in a shuffled order | 7 ms |

A comparison takes about as long as a search. A list usually takes two or three times as long, plus up to about 50 ns and 4 bytes for each token in its shared counts. So listing 20,000 documents that have a header of 200 words takes 0.2 s, and listing 100,000 reprints of 1,000 words takes 5 s and 400 MB. Both calls are furthest from a search when an early document has all of your text and later ones are full of its stock phrases, since only the search can pass those over. On such forms, with up to four editions, they usually take about 5 times as long as a search, and up to 12 times, at any length.

These kinds of text are still slower, on that same machine.
- **Forms that a search passes over in a few milliseconds.** A comparison or a list still has to read the later copies, which took up to 0.1 s for 10 million tokens. That's up to 30 times as long as a search for only one to three forms. If the copies all differ in different places, it can be 250 times for one form, and over 12 times for up to about a hundred.
- **Runs of one token in your own text** take about 90 ns a token at any length, where varied text takes 20 to 30 ns at long lengths. Boilerplate, and tokens that the index has never seen, count as such runs.
- **Very many stretches.** Each reused stretch takes up to 1 ns for each token of the guaranteed length. At a length of 1,000, an answer with half a million stretches took 0.5 s.
- **Fragments that are almost as long as the guaranteed length** make nearly every token a fingerprint. Adding then takes 10 to 20 times as long, and searching for a text that has 10 reprints takes 2 s for a million tokens.

Where a document repeats a run of the guaranteed length within itself, `add` records where the copies part ways, so that a search needn't read the source again. That takes up to about 40 bytes for each such run. Python's library and its tests take 17 bytes a token, where the synthetic words above take 10. Text that's all repeats, such as coin flips, takes about 5 times as long to add as varied words.

## What's proved
These hold for every sequence of calls, all valid lengths and any collisions of hashes.

A *shared run* here is a run of the guaranteed length that your text and a document both have, with no boilerplate in it. Only your text is checked for boilerplate, so a source can be credited for scraps of its own. A place in a source *fits* a stretch if each of the stretch's tokens is in a shared run at that very place.

Searches and comparisons
- The stretches cover your text exactly once, in order, and none is empty.
- Every token gets the label that's described above. So no shared run is missed, only what was declared is boilerplate, and credit never passes over an earlier holder.
- A reused stretch is equal, token for token, to the place that it names, and has that document's name and date.
- That place fits the stretch, and no earlier place in the source does.
- A reused stretch is as long as it can be. Either the next token isn't credited to its source, or no place there would fit the longer stretch.
- No two neighbors could be one. They're never both original or both boilerplate, and if they have the same source, no place in it fits them together.
- In a comparison, the document that you name is the only possible source.

Lists
- A list has one entry for each document that has a shared run, and no others. The names, dates, counts and order are those described above.
- No other document can hide one that you share text with. It's listed exactly when a comparison with it finds something reused, and its shared count is the number of reused tokens in that comparison.
- A document's credited count is the number of tokens that a search credits to it. A search credits nothing to one that isn't listed.
- These rules cover `overlaps_of` too, apart from the document that it leaves out.

Other calls, and failures
- `add` and `declare_boilerplate` record exactly what they're given, and `tokens_of` returns a document's tokens unchanged.
- `extend` puts the new tokens after the document's old ones. No other document changes, and nor does any name, date or declaration.
- `new`, `add`, `extend` and `declare_boilerplate` fail exactly when the table of calls says, and a call that fails changes nothing. A `TooLarge` names a limit that was passed.
- `compare`, `overlaps_of` and `tokens_of` return none exactly when no document has the number.
- Every call ends, and none panics. How long it takes isn't proved.

That leaves one right answer for each search, comparison and list, whatever the fragment length, and whether a document came whole or in parts. The claims are on the calls in passages.stet, and runs.stet defines sharing and boilerplate for them.

## Where the proofs stop
- The proofs are checked for five kinds of token, which proved.stet lists: Text, Char, Int, one record and one tuple. A token of a recursive type could be nested deeply enough to use up the stack.
- They don't rule out running out of memory, which comes long before the limits on most machines.
- The built code still has some safety checks that are proved never to fail, so your own `stet release` counts them as places where a package can panic. That release also proves some of this package's claims again, for your token.

## What's only tested
- Other kinds of token: bytes, variants, lists and optionals. slow/install.sh adds the package to a new program, and releases that with a recursive type. It takes minutes with an empty cache, so the gate doesn't run it. Run it from this folder after any change to the package's code.
- The default fragment length, and the failures' messages.
- Speed. test/speed.stet fails if a search of forms, tables or other repetitive text, with or without hundreds of declarations, takes 20 times as long as adding the text did. It also tries single sources of up to a million tokens, with long searches and many short ones, and fails if adding any of these takes 20 times as long as adding varied words. On those texts and on archives of 20,000 documents, it fails if a comparison takes 12 times as long as a search, or if a list does once its shared counts are allowed for.
- Speed on padding and stock phrases. test/stock_text.stet has the inputs in the table above. test/drawn_text.stet draws padded rows, stock phrases, forms and declared padding at lengths from 12 to 3,000. It fails if a search, a comparison or a list takes 8 times as long as adding as many varied tokens, or if a comparison or a list takes 12 times as long as a search on a form with up to four editions. A list's shared counts are allowed for.
- What extending costs. test/speed.stet gives reprints, forms and other repetitive text to one index whole, and to another in 8 parts. It fails if extending takes 3 times as long as adding each document again would, or if searches, comparisons or lists then take 3 times as long. test/any_order.stet holds searches to that in five kinds of order.
- How few fingerprints are kept, with or without extensions, and the answers on a large archive. test/large.stet prints its times but sets no limit on them, and memory was measured by hand.

The tests also compare every label, cut, place and count with a slow model, and force hashes to collide. No test reaches the limits on documents, declarations or distinct tokens, so those rest on the proofs.
