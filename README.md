# passages
A Stet package that finds which parts of a new document already exist in an archive, and who had them first. You add dated token sequences and declare your boilerplate. A search then divides a document into original, boilerplate and reused stretches, and credits each reused one to its earliest holder. You can also list every document that shares text with yours, or compare yours with just one.

Add it to your project with `stet add DIR local/passages`, where DIR is this folder.

```stet
import local/passages { PassageIndex }
import time { Date }

fn words(text: Str) -> List<Text> { text.words().map(word => word.lower_ascii()) }

fn main() {
  var index = PassageIndex<Text>.new(guaranteed_length: 4)
  index.declare_boilerplate(words("all rights reserved"))
  printed = Date { year: 1963, month: 1, day: 21 }
  index.add("Gazette", printed, words("The harbor froze last night all rights reserved"))

  for stretch in index.search(words("I hear the harbor froze last night all rights reserved")) {
    label = match stretch.label {
      :original => "original"
      :boilerplate => "boilerplate"
      :reused(source) => "{source.name}, {source.date}, from word {source.start}"
    }

    Console.print("{stretch.start}..{stretch.end} {label}")
  }
}
```
```text
0..2 original
2..7 Gazette, 1963-01-21, from word 0
7..10 boilerplate
```

demo/main.stet is a longer example, with two sources. Build it with `stet build demo/main.stet -o tmp/demo`.

| Call | What it does |
|-|-|
| `PassageIndex<Token>.new(guaranteed_length, fragment_length)` | Makes an empty index. The fragment length is optional, and half of the other by default. It fails with `BadLengths` unless 1 <= fragment_length <= guaranteed_length. |
| `add(name, date, tokens)` | Adds a document, and returns its number. Dates can come in any order, and names can repeat. It fails with `TooLarge`, and changes nothing, beyond 2^32 documents, 2^32 tokens in one, or 2^32 - 1 distinct tokens in the whole index. |
| `extend(document, tokens)` | Adds tokens to the end of a document. It fails with `NoSuchDocument` if no document has the number, or else with `TooLarge` if the document would have too many tokens or the index too many distinct ones. A call that fails changes nothing. |
| `declare_boilerplate(tokens)` | Declares text that nobody is credited with, before or after the documents are added. It has the same limits as `add`, with declarations counted apart from documents. |
| `search(tokens)` | Returns the stretches. Each has a `start`, an `end` and a `label`, and a reused one's source has a `document`, a `name`, a `date` and a `start`. |
| `overlaps(tokens)` | Returns an entry for each document that shares a run of the guaranteed length with the tokens. Each has a `document`, a `name`, a `date`, and the counts `shared`, `credited` and `exclusive`. |
| `overlaps_of(document)` | Returns that list for a document's own tokens, without the document itself, or none if no document has the number. |
| `compare(tokens, document)` | Returns the stretches that a search would if the index held only that document and your declarations, or none if no document has the number. |
| `tokens_of(document)` | Returns a document's tokens, so that you can show a source in its context. |

A token can be a word, a character, a number or any other type that can be a Map's key, such as a record or a tuple, but not a borrow such as Str. Tokens are compared exactly, so fold case and drop punctuation as you split your text. The index is kept in memory.

## What the labels mean
- **Boilerplate** is a whole declaration, or any part of one that has the guaranteed length. If a short notice has a year that changes, declare the words on each side of the year separately.
- A token is **reused** if it's in a run of the guaranteed length that a document has too, with no boilerplate in the run. It's credited to the earliest such document, or of two with the same date, the one that was added first. A reused stretch can be shorter than that length, as when an earlier source takes the rest of its run.
- Everything else is **original**, including shared runs that are too short.

Going from the left, each reused stretch is as long as it can be, and names the first place where its source has all of it as part of such runs. So a passage that was copied whole is one stretch, unless boilerplate or an earlier holder takes some of it, or the stretch before it is from the same source and runs on into it. And even a stretch of one common word points into the passage that was borrowed.

## Which call to use
| To learn | Use |
|-|-|
| Which parts of my text already exist, and who had each first | `search` |
| Which document I really copied, even if older ones have much of its text | `overlaps` |
| What I kept and changed from that one | `compare` |
| Who has copied a document that's in the archive, or whom it copied | `overlaps_of`, and each entry's date |

```stet
import local/passages { PassageIndex }
import time { Date }

fn words(text: Str) -> List<Text> { text.words().map(word => word.lower_ascii()) }

fn main() {
  var index = PassageIndex<Text>.new(guaranteed_length: 4)
  printed = Date { year: 1963, month: 1, day: 21 }
  reprinted = Date { year: 1998, month: 11, day: 2 }
  gazette = index.add("Gazette", printed, words("The harbor froze last night"))
  almanac = index.add("Almanac", reprinted, words("The harbor froze last night and boats stopped"))
  mine = words("I hear the harbor froze last night and boats stopped")

  // Which document did I copy? A search would credit most of this to the Gazette.
  for entry in index.overlaps(mine) {
    counts = "{entry.shared} shared, {entry.credited} credited, {entry.exclusive} exclusive"
    Console.print("{entry.name}: {counts}")
  }

  // What did I change in it?
  for stretch in index.compare(mine, almanac) else panic("it was added above") {
    label = if stretch.label is :reused(source) { "from word {source.start}" } else { "not copied" }
    Console.print("{stretch.start}..{stretch.end} {label}")
  }

  // Who copied the Gazette?
  for entry in index.overlaps_of(gazette) else panic("it was added above") {
    if entry.date > printed { Console.print("{entry.name} has {entry.shared} of its words") }
  }
}
```
```text
Almanac: 8 shared, 3 credited, 3 exclusive
Gazette: 5 shared, 5 credited, 0 exclusive
0..2 not copied
2..10 from word 0
Almanac has 5 of its words
```

An entry counts positions in your text, so a passage that you use twice counts twice, and one that the source repeats counts once.
- **Shared** tokens are in a run of the guaranteed length that the document has too, with no boilerplate in the run.
- **Credited** tokens are those that a search credits to it, which may be none.
- **Exclusive** tokens are shared with no other document in the list. They're the evidence that you copied this one.

The entry with the most shared tokens comes first. Ties go to the earlier date, and then to the first added. In `overlaps_of`, the document itself spoils nobody's exclusive count, but a search still credits it, so a later copy is credited with nothing.

## Documents that arrive in parts
Add the first part, and extend the document with each later one. It keeps its number, its name, its date and its place among documents of that date, so the new text has that date too. Every answer is then what it would be if you'd added the document whole.

```stet
import local/passages { PassageIndex }
import time { Date }

fn words(text: Str) -> List<Text> { text.words().map(word => word.lower_ascii()) }

fn main() {
  var index = PassageIndex<Text>.new(guaranteed_length: 4)
  opened = Date { year: 1974, month: 3, day: 4 }
  hearing = index.add("Hearing", opened, words("The witness said that the harbor"))
  index.extend(hearing, words("froze last night"))

  for stretch in index.search(words("the harbor froze last night")) {
    if stretch.label is :reused(source) {
      Console.print("{stretch.start}..{stretch.end} {source.name}, from word {source.start}")
    }
  }
}
```
```text
0..5 Hearing, from word 4
```

Each call reads the whole document again, so it takes about as long as adding all of it would, however few tokens you give and however large the archive is. So extend by a page or a chapter, and not by a word. A document of 200,000 tokens takes 30 ms to add whole, and under a second in 200 parts.

Many calls leave the index no larger than adding the text whole would, give or take a fingerprint for each document. For example, 100,000 documents of 1,000 words take 1 GB whether each came whole or in 10 parts. Searches, lists and comparisons usually take the same time too. But if documents that share a passage were extended out of order, each search has to sort its places. With 100,000 reprints that were extended in a random order, that makes a search take 2.5 times as long.

## Size and speed
The index hashes each fragment, and keeps the smallest hash of each run of the guaranteed length, which is about 2 in every `guaranteed_length - fragment_length + 2`. A search compares the tokens around each hit. So choose a fragment length at which a match by chance is rare, such as 5 words or 25 characters. Shorter fragments save memory, but a search reads every place that has one of its fingerprints. A stock phrase that's all through both the archive and the document costs about as much as reading its places once.

test/large.stet made these measurements on one core, with 100,000 synthetic documents of 1,000 words and a guaranteed length of 12.

| | |
|-|-|
| Adding 100 million words | 7 s, and 1 GB |
| Searching for 100,000 words, with 1,000 borrowed passages | 15 ms |
| Searching for 1,000 words that every document has | 100 ms |

Two things take longer. That last search takes about 15 times as long if the documents were added newest first. And a long run of one token takes time in proportion to the guaranteed length, so at a length of 1,000, adding or searching for a million zeros takes 0.3 s.

A comparison takes about as long as a search. A list usually takes two or three times as long, plus up to about 50 ns and 4 bytes for each token in its shared counts. So listing 20,000 documents that have a header of 200 words takes 0.2 s, and listing 100,000 reprints of 1,000 words takes 5 s and 400 MB. Both calls are furthest from a search when an early document has all of your text and later ones are full of its stock phrases, since only the search can pass those over. On such forms they may take up to 12 times as long, as they did on 10 million tokens.

Where a document repeats a run of the guaranteed length within itself, `add` records where the copies part ways, so that a search needn't read the source again. That takes up to about 40 bytes for each such run. Python's library and its tests take 17 bytes a token, where the synthetic words above take 10. Text that's all repeats, such as coin flips, takes about 5 times as long to add as varied words.

## What's proved
These hold for every sequence of calls, all valid lengths and any collisions of hashes.

A *shared run* here is a run of the guaranteed length that your text and a document both have, with no boilerplate in it. Only your text is checked for boilerplate, so a source can be credited for scraps of its own. A place in a source *fits* a stretch if each of the stretch's tokens is in a shared run at that very place.

Searches and comparisons
- The stretches cover your text exactly once, in order, and none is empty.
- Every token gets the label that's described above. So no shared run is missed, only what was declared is boilerplate, and credit never passes over an earlier holder.
- A reused stretch is equal, token for token, to the place that it names, and has that document's name and date.
- That place fits the stretch, and no earlier place in the source does.
- A reused stretch is as long as it can be. Either the next token isn't credited to its source, or no place there would fit the longer stretch.
- No two neighbors could be one. They're never both original or both boilerplate, and if they have the same source, no place in it fits them together.
- In a comparison, the document that you name is the only possible source.

Lists
- A list has one entry for each document that has a shared run, and no others. The names, dates, counts and order are those described above.
- No other document can hide one that you share text with. It's listed exactly when a comparison with it finds something reused, and its shared count is the number of reused tokens in that comparison.
- A document's credited count is the number of tokens that a search credits to it. A search credits nothing to one that isn't listed.
- These rules cover `overlaps_of` too, apart from the document that it leaves out.

Other calls, and failures
- `add` and `declare_boilerplate` record exactly what they're given, and `tokens_of` returns a document's tokens unchanged.
- `extend` puts the new tokens after the document's old ones. No other document changes, and nor does any name, date or declaration.
- `new`, `add`, `extend` and `declare_boilerplate` fail exactly when the table of calls says, and a call that fails changes nothing. A `TooLarge` names a limit that was passed.
- `compare`, `overlaps_of` and `tokens_of` return none exactly when no document has the number.
- Every call ends, and none panics. How long it takes isn't proved.

That leaves one right answer for each search, comparison and list, whatever the fragment length, and whether a document came whole or in parts. The claims are on the calls in passages.stet, and runs.stet defines sharing and boilerplate for them.

## Where the proofs stop
- The proofs are checked for five kinds of token, which proved.stet lists: Text, Char, Int, one record and one tuple. A token of a recursive type could be nested deeply enough to use up the stack.
- They don't rule out running out of memory, which comes long before the limits on most machines.
- The built code still has some safety checks that are proved never to fail, so your own `stet release` counts them as places where a package can panic. That release also proves some of this package's claims again, for your token.

## What's only tested
- Other kinds of token: bytes, variants, lists and optionals. slow/install.sh adds the package to a new program, and releases that with a recursive type. It takes minutes with an empty cache, so the gate doesn't run it. Run it from this folder after any change to the package's code.
- The default fragment length, and the failures' messages.
- Speed. test/speed.stet fails if a search of forms, tables or other repetitive text, with or without hundreds of declarations, takes 20 times as long as adding the text did. It also tries single sources of up to a million tokens, with long searches and many short ones, and fails if adding any of these takes 20 times as long as adding varied words. On those texts and on archives of 20,000 documents, it fails if a comparison takes 12 times as long as a search, or if a list does once its shared counts are allowed for.
- What extending costs. test/speed.stet gives reprints, forms and other repetitive text to one index whole, and to another in 8 parts. It fails if extending takes 3 times as long as adding each document again would, or if searches, comparisons or lists then take 3 times as long.
- How few fingerprints are kept, with or without extensions, and the answers on a large archive. test/large.stet prints its times but sets no limit on them, and memory was measured by hand.

The tests also compare every label, cut, place and count with a slow model, and force hashes to collide. No test reaches the limits on documents, declarations or distinct tokens, so those rest on the proofs.
