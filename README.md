# passages
A Stet package that finds which parts of a new document already exist in an archive, and who had them first. You add dated token sequences and declare your boilerplate. A search then divides a document into original, boilerplate and reused stretches, and credits each reused one to its earliest holder.

Add it to your project with `stet add DIR local/passages`, where DIR is this folder.

```stet
import local/passages { PassageIndex }
import time { Date }

fn words(text: Str) -> List<Text> { text.words().map(word => word.lower_ascii()) }

fn main() {
  var index = PassageIndex<Text>.new(guaranteed_length: 4)
  index.declare_boilerplate(words("all rights reserved"))
  printed = Date { year: 1963, month: 1, day: 21 }
  index.add("Gazette", printed, words("The harbor froze last night all rights reserved"))

  for stretch in index.search(words("I hear the harbor froze last night all rights reserved")) {
    label = match stretch.label {
      :original => "original"
      :boilerplate => "boilerplate"
      :reused(source) => "{source.name}, {source.date}, from word {source.start}"
    }

    Console.print("{stretch.start}..{stretch.end} {label}")
  }
}
```
```text
0..2 original
2..7 Gazette, 1963-01-21, from word 0
7..10 boilerplate
```

demo/main.stet is a longer example, with two sources. Build it with `stet build demo/main.stet -o tmp/demo`.

| Call | What it does |
|-|-|
| `PassageIndex<Token>.new(guaranteed_length, fragment_length)` | Makes an empty index. The fragment length is optional, and half of the other by default. It fails with `BadLengths` unless 1 <= fragment_length <= guaranteed_length. |
| `add(name, date, tokens)` | Adds a document, and returns its number. Dates can come in any order, and names can repeat. It fails with `TooLarge`, and changes nothing, beyond 2^32 documents, 2^32 tokens in one, or 2^32 - 1 distinct tokens in the whole index. |
| `declare_boilerplate(tokens)` | Declares text that nobody is credited with, before or after the documents are added. It has the same limits, with declarations counted apart from documents. |
| `search(tokens)` | Returns the stretches. Each has a `start`, an `end` and a `label`, and a reused one's source has a `document`, a `name`, a `date` and a `start`. |
| `tokens_of(document)` | Returns a document's tokens, so that you can show a source in its context. |

A token can be a word, a character, a number or any other type that can be a Map's key. Tokens are compared exactly, so fold case and drop punctuation as you split your text. The index is kept in memory.

## What the labels mean
- **Boilerplate** is a whole declaration, or any part of one that has the guaranteed length.
- A token is **reused** if it's in a run of the guaranteed length that a document has too, with no boilerplate in the run. It's credited to the earliest such document, or of two with the same date, the one that was added first. A reused stretch can be shorter than that length, as when an earlier source takes the rest of its run.
- Everything else is **original**, including shared runs that are too short.

## Size and speed
The index hashes each fragment, and keeps the smallest hash of each run of the guaranteed length, which is about 2 in every `guaranteed_length - fragment_length + 2`. A search compares the tokens around each hit. So choose a fragment length at which a match by chance is rare, such as 5 words or 25 characters. Shorter fragments save memory, but a search reads every place that has one of its fingerprints.

test/large.stet made these measurements on one core, with 100,000 synthetic documents of 1,000 words and a guaranteed length of 12.

| | |
|-|-|
| Adding 100 million words | 20 to 30 s, and 1 GB |
| Searching for 100,000 words, with 1,000 borrowed passages | 20 to 30 ms |
| Searching for 1,000 words that every document has | 200 ms |

## What's proved
These hold for every sequence of calls, all valid lengths and any collisions of hashes. They're checked for tokens of Text, Char and Int.
- The stretches cover the document exactly once, in order, and none is empty.
- A reused stretch is equal, token for token, to the place that it names, and has that document's name and date.
- Every token gets the label that's described above. So no shared run of the guaranteed length is missed unless it touches boilerplate, only what was declared is boilerplate, and credit never passes over an earlier holder.
- A search always ends, and never panics.
- When the other calls return or fail, they do so as the table says. `add` and `declare_boilerplate` record just what they're given, and `tokens_of` returns what was added.

The claims are on the calls in passages.stet, and runs.stet defines sharing and boilerplate for them.

## What's only tested
- Where a passage is cut into stretches. Neighbors that are both original or both boilerplate are one stretch, and so is a passage from one place. But where a source repeats itself, one passage can come as several stretches, each from a different place in it.
- That the fragment length changes none of those cuts or places.
- That the calls other than `search` end without a panic.
- Speed, and how few fingerprints are kept. Memory was measured by hand.

The tests also compare searches with a slow model, and force hashes to collide.
