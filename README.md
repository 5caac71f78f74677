# passages
This Stet package finds which parts of a new document already exist in an archive, and who had them first. You add dated token sequences and declare your boilerplate. A search then divides a document into original, boilerplate and reused stretches, and credits each reused one to the earliest document that has it. You can also list every document that shares text with yours, or compare yours with just one.

Add it to your project with `stet add DIR local/passages`, where DIR is this folder. Then put this in src/main.stet, and run it with `stet run`. The *guaranteed length* is how many tokens in a row a text has to share to be found.

```stet
import local/passages { PassageIndex }
import time { Date }

fn words(text: Str) -> List<Text> { text.words().map(word => word.lower_ascii()) }

fn main() {
  var index = PassageIndex<Text>.new(guaranteed_length: 4)
  index.declare_boilerplate(words("all rights reserved"))
  printed = Date { year: 1963, month: 1, day: 21 }
  index.add("Gazette", printed, words("The harbor froze last night all rights reserved"))

  for stretch in index.search(words("I hear the harbor froze last night all rights reserved")) {
    label = match stretch.label {
      :original => "original"
      :boilerplate => "boilerplate"
      :reused(source) => "{source.name}, {source.date}, from word {source.start}"
    }

    Console.print("{stretch.start}..{stretch.end} {label}")
  }
}
```
```text
0..2 original
2..7 Gazette, 1963-01-21, from word 0
7..10 boilerplate
```

demo/main.stet is a longer example, with two sources. Run it from this folder with `stet run demo/main.stet`. If you want to change the package, start with GUIDE.md.

## The calls
| Call | What it does |
|-|-|
| `PassageIndex<Token>.new(guaranteed_length, fragment_length)` | Makes an empty index. The fragment length is optional, and half of the other by default. It fails with `BadLengths` unless 1 <= fragment_length <= guaranteed_length. |
| `add(name, date, tokens)` | Adds a document, and returns its number. Dates can come in any order, and names can repeat. It fails with `TooLarge`, and changes nothing, beyond 2^32 documents, 2^32 tokens in one, or 2^32 - 1 distinct tokens in the whole index. |
| `extend(document, tokens)` | Adds tokens to the end of a document. It fails with `NoSuchDocument` if no document has the number, or else with `TooLarge` if the document would have too many tokens or the index too many distinct ones. A call that fails changes nothing. |
| `declare_boilerplate(tokens)` | Declares text that nobody is credited with, before or after the documents are added. It has the same limits as `add`, with declarations counted apart from documents. |
| `search(tokens)` | Returns the stretches. Each has a `start`, an `end` and a `label`, and a reused one's source has a `document`, a `name`, a `date` and a `start`. |
| `overlaps(tokens)` | Returns an entry for each document that shares a run of the guaranteed length with the tokens. Each has a `document`, a `name`, a `date`, and the counts `shared`, `credited` and `exclusive`. |
| `overlaps_of(document)` | Returns that list for a document's own tokens, without the document itself, or none if no document has the number. |
| `compare(tokens, document)` | Returns the stretches that a search would if the index held only that document, under its own number, and your declarations, or none if no document has the number. |
| `tokens_of(document)` | Returns a document's tokens, so that you can show a source in its context. |

A token can be a word, a character, a number or any other type that can be a Map's key, such as a record or a tuple, but not a borrow such as Str. Tokens are compared exactly, so fold case and drop punctuation as you split your text. The index is kept in memory, and only grows.

## What the labels mean
- **Boilerplate** is a whole declaration, or any part of one that has the guaranteed length. If a short notice has a year that changes, declare the words on each side of the year separately.
- A token is **reused** if it's in a run of the guaranteed length that a document has too, with no boilerplate in the run. It's credited to the earliest such document, or of two with the same date, the one that was added first. A reused stretch can be shorter than that length, as when an earlier source takes the rest of its run.
- Everything else is **original**, including shared runs that are too short.

A place in a source *fits* a stretch if each of the stretch's tokens is in such a run at that very place. Going from the left, each reused stretch is as long as it can be, and names the first place that fits it. So a passage that was copied whole is one stretch, unless boilerplate or an earlier document takes some of it, or the stretch before it is from the same source and runs on into it.

Boilerplate has two effects that may surprise you.
- **A very short declaration can hide a whole copy.** If you declare a common word or mark, and it comes in every run of the guaranteed length, then nothing in an exact copy is reused and its list is empty.
- **Lists aren't mutual beside boilerplate.** Only the text that you ask about is checked for it, so a source can be credited for scraps of its own boilerplate. A document that has only those scraps then lists the source, but the source doesn't list it.

## Which call to use
| To learn | Use |
|-|-|
| Which parts of my text already exist, and who had each first | `search` |
| Which document I really copied, even if older ones have much of its text | `overlaps` |
| What I kept and changed from that one | `compare` |
| Who has copied a document that's in the archive, or whom it copied | `overlaps_of`, and each entry's date |

```stet
import local/passages { PassageIndex }
import time { Date }

fn words(text: Str) -> List<Text> { text.words().map(word => word.lower_ascii()) }

fn main() {
  var index = PassageIndex<Text>.new(guaranteed_length: 4)
  printed = Date { year: 1963, month: 1, day: 21 }
  reprinted = Date { year: 1998, month: 11, day: 2 }
  gazette = index.add("Gazette", printed, words("The harbor froze last night"))
  almanac = index.add("Almanac", reprinted, words("The harbor froze last night and boats stopped"))
  mine = words("I hear the harbor froze last night and boats stopped")

  // Which document did I copy? A search would credit most of this to the Gazette.
  for entry in index.overlaps(mine) {
    counts = "{entry.shared} shared, {entry.credited} credited, {entry.exclusive} exclusive"
    Console.print("{entry.name}: {counts}")
  }

  // What did I change in it?
  for stretch in index.compare(mine, almanac) else panic("it was added above") {
    label = if stretch.label is :reused(source) { "from word {source.start}" } else { "not copied" }
    Console.print("{stretch.start}..{stretch.end} {label}")
  }

  // Who copied the Gazette?
  for entry in index.overlaps_of(gazette) else panic("it was added above") {
    if entry.date > printed { Console.print("{entry.name} has {entry.shared} of its words") }
  }
}
```
```text
Almanac: 8 shared, 3 credited, 3 exclusive
Gazette: 5 shared, 5 credited, 0 exclusive
0..2 not copied
2..10 from word 0
Almanac has 5 of its words
```

An entry counts positions in your text, so a passage that you use twice counts twice, and one that the source repeats counts once.
- **Shared** tokens are in a run of the guaranteed length that the document has too, with no boilerplate in the run.
- **Credited** tokens are those that a search credits to it, which may be none.
- **Exclusive** tokens are shared with no other document in the list. They're the evidence that you copied this one.

The entry with the most shared tokens comes first. Ties go to the earlier date, and then to the first added. In `overlaps_of`, the document itself spoils nobody's exclusive count, but a search still credits it, so a later copy is credited with nothing.

## Documents that arrive in parts
Add the first part, and extend the document with each later one. It keeps its number, its name, its date and its place among documents of that date, so the new text has that date too. Every answer is then what it would be if you'd added the document whole.

```stet
import local/passages { PassageIndex }
import time { Date }

fn words(text: Str) -> List<Text> { text.words().map(word => word.lower_ascii()) }

fn main() {
  var index = PassageIndex<Text>.new(guaranteed_length: 4)
  opened = Date { year: 1974, month: 3, day: 4 }
  hearing = index.add("Hearing", opened, words("The witness said that the harbor"))
  index.extend(hearing, words("froze last night"))

  for stretch in index.search(words("the harbor froze last night")) {
    if stretch.label is :reused(source) {
      Console.print("{stretch.start}..{stretch.end} {source.name}, from word {source.start}")
    }
  }
}
```
```text
0..5 Hearing, from word 4
```

Each call reads the whole document again, so it takes about as long as adding all of it would, however few tokens you give. So extend by a page or a chapter, and not by a word. Searches then take about as long as on whole documents, and lists take a little longer. Parts that arrive mixed among the documents can take up to about 45% more memory. An index that's never extended pays none of these costs.

## Lengths and costs
Choose the guaranteed length by the shortest passage that you want to find. The fragment length changes no answer, only the costs. The index hashes each fragment, and keeps about 2 hashes in every `guaranteed_length - fragment_length + 2` tokens. A shorter fragment saves memory, but a search has to read the text around each one that matches. So choose a length at which a match by chance is rare, such as 5 words or 25 characters.

These times are for one core, with 100,000 synthetic documents of 1,000 words and a guaranteed length of 12.

| Job | Cost |
|-|-|
| Adding 100 million words | 12 s and 1 GB |
| Searching for 100,000 words, with 1,000 borrowed passages | 30 ms |
| Searching for 1,000 words that every document has | 130 ms |
| Listing the 100,000 documents that have those words | 7 s and 400 MB |

- **Adding** text that is all repeats takes about 5 times as long as varied words, and up to 40 more bytes a token.
- **Now and then one `add` or `extend` stalls,** for longer in a larger archive. It took 0.2 s at 17 million tokens.
- **Declarations that are shorter than the guaranteed length cost more.** 100,000 of 175 words took 6 s and 820 MB at a length of 200, against 0.2 s and 120 MB at 100.
- **A search** of padding or stock phrases costs about as much as reading the text around them once. If a phrase is on every line of a log, that may be the whole archive, at 10 to 20 ns a token.
- **A comparison** takes about as long as a search. **A list** takes two or three times as long, plus about 50 ns and 4 bytes for each token in its shared counts. Both can take up to 12 times as long as a search on forms, where an early document has all of your text and later ones are full of its stock phrases.

These kinds of text are slower.
- **A few forms, or copies that all differ in different places.** A search passes over the later copies in a few milliseconds, but a comparison or a list has to read them, which takes up to 0.1 s for 10 million tokens. That's up to 30 times as long as a search for one to three forms. If the copies all differ, it can be 250 times for one form, and over 12 times for up to about a hundred.
- **Runs of one token in your own text** take about 90 ns a token, where varied text takes 20 to 30 ns at long lengths. Boilerplate and tokens that the index has never seen cost the same as such runs.
- **Very many stretches.** Each reused stretch takes up to 1 ns for each token of the guaranteed length, so half a million take 0.5 s at a length of 1,000.
- **Fragments that are almost as long as the guaranteed length** make the index keep nearly every hash. Adding then takes 10 to 20 times as long, and searching for a million tokens that have 10 reprints takes 2 s.

## What's proved
These hold for every sequence of calls, all valid lengths and any collisions of hashes. A *shared run* here is a run of the guaranteed length that your text and a document both have, with no boilerplate in it.

Searches and comparisons
- The stretches cover your text exactly once, in order, and none is empty.
- Every token gets the label that's described above. So no shared run is missed, only what was declared is boilerplate, and credit never passes over an earlier document.
- A reused stretch is equal, token for token, to the place that it names, and has that document's name and date.
- That place fits the stretch, and no earlier place in the source does.
- A reused stretch is as long as it can be. Either the next token isn't credited to its source, or no place there would fit the longer stretch.
- No two neighbors could be one. They're never both original or both boilerplate, and if they have the same source, no place in it fits them together.
- In a comparison, the document that you name is the only possible source.

Lists
- A list has one entry for each document that has a shared run, and no others. The names, dates, counts and order are those described above.
- No other document can hide one that you share text with. It's listed exactly when a comparison with it finds something reused, and its shared count is the number of reused tokens in that comparison.
- A document's credited count is the number of tokens that a search credits to it. A search credits nothing to one that isn't listed.
- These rules cover `overlaps_of` too, apart from the document that it leaves out.

Other calls, and failures
- `add` and `declare_boilerplate` record exactly what they're given, and `tokens_of` returns a document's tokens unchanged.
- `extend` puts the new tokens after the document's old ones. No other document changes, and nor does any name, date or declaration.
- `new`, `add`, `extend` and `declare_boilerplate` fail exactly when the table of calls says, and a call that fails changes nothing. A `TooLarge` names a limit that was passed.
- `compare`, `overlaps_of` and `tokens_of` return none exactly when no document has the number.
- Every call ends, and none panics. How long it takes isn't proved.

That leaves one right answer for each search, comparison and list, whatever the fragment length, and whether a document came whole or in parts. The claims are on the calls in passages.stet.

## Where the proofs stop
- The proofs are checked for five kinds of token, which proved.stet lists: Text, Char, Int, one record and one tuple. A token of a recursive type could be nested deeply enough to use up the stack.
- They don't rule out running out of memory, which comes long before the limits on most machines.
- The built code still has some safety checks that are proved never to fail, so your own `stet release` counts them as places where a package can panic. That release also proves some of this package's claims again, for your token.

## What's only tested
- Other kinds of token are only tested. They are bytes, variants, lists, optionals and one recursive type.
- So are the default fragment length and the failures' messages.
- Speed is tested on long and repetitive sources, padding, forms and documents that arrive in parts. Memory, stalls and the cost of many short declarations were only measured by hand.
- Tests check how few hashes are kept, and the answers on a large archive.

The tests also compare every label, cut, place and count with a slow model, and force hashes to collide. No test reaches the limits on documents, declarations or distinct tokens, so those rest on the proofs.
