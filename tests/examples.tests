// Worked examples, through the public calls alone. Each letter is a token.

import passages { BadLengths, NoSuchDocument, Overlap, PassageIndex, Source, Stretch, TooLarge }
import time { Date }

fn in_year(year: Int) -> Date { Date.of(year, 1, 1) else panic("not a year") }

fn index_of(documents: [(Str, Int, Str)]) -> PassageIndex<u8> {
  var index = PassageIndex<u8>.new(guaranteed_length: 4)
  for (name, year, text) in documents { index.add(name, in_year(year), text.bytes) }
  index
}

fn marked(index: PassageIndex<u8>, text: Str) -> Text { written(index.search(text.bytes), text) }

fn compared(index: PassageIndex<u8>, text: Str, document: Int) -> Text? {
  written(try index.compare(text.bytes, document), text)
}

// Writes a reused stretch as [letters name@position], and boilerplate as (letters).
fn written(stretches: [Stretch], text: Str) -> Text {
  var out = ""
  for stretch in stretches {
    letters = text[stretch.start..stretch.end]
    match stretch.label {
      :original => out.add(letters)
      :boilerplate => out.add("({letters})")
      :reused(source) => out.add("[{letters} {source.name}@{source.start}]")
    }
  }

  out
}

test "a borrowed passage is found to its exact ends" {
  index = index_of([("other", 1990, "zzzzz"), ("book", 2001, "abcdefghij")])
  source = Source { document: 1, name: "book", date: in_year(2001), start: 2 }
  expect index.search("xxcdefghy".bytes) == [
    Stretch { start: 0, end: 2, label: :original },
    Stretch { start: 2, end: 8, label: :reused(source) },
    Stretch { start: 8, end: 9, label: :original },
  ]
}

test "a run needs the guaranteed length" {
  index = index_of([("book", 2001, "abcdefghij")])
  expect marked(index, "abcd-ghij") == "[abcd book@0]-[ghij book@6]"
  expect marked(index, "abc-hij") == "abc-hij"
}

test "the earliest holder gets the credit, whichever was added first" {
  older = ("old", 1950, "-defg-")
  newer = ("new", 2020, "abcdefghij")
  index = index_of(each([older, newer], [newer, older]))
  expect marked(index, "abcdefghij") == "[abc new@0][defg old@1][hij new@7]"
}

test "an earlier holder of too short a run gets no credit" {
  index = index_of([("old", 1950, "-def-"), ("new", 2020, "abcdefghij")])
  expect marked(index, "abcdefghij") == "[abcdefghij new@0]"
}

test "of two holders with the same date, the first that was added gets the credit" {
  index = index_of([("zed", 2000, "-abcd"), ("abe", 2000, "abcd")])
  expect marked(index, "abcd") == "[abcd zed@1]"
}

test "dates far in the past and the future are in order too" {
  index = index_of([("far", 9999, "abcdefghijkl"), ("now", 2027, "abcdefgh"), ("old", 1, "abcd")])
  expect marked(index, "abcdefghijkl") == "[abcd old@0][efgh now@4][ijkl far@8]"
}

test "passages that were moved around are separate stretches" {
  index = index_of([("book", 2001, "abcdefghij")])
  expect marked(index, "fghijabcde") == "[fghij book@5][abcde book@0]"
}

test "a document that repeats itself is still one stretch" {
  index = index_of([("song", 2001, "lalalalalala")])
  expect marked(index, "lalalalalala") == "[lalalalalala song@0]"
}

test "a passage that opens with a refrain is one stretch, from the verse that matches" {
  index = index_of([("song", 2001, "abcd1-abcde2-abcdefgh")])
  expect marked(index, "abcdefgh") == "[abcdefgh song@13]"
  expect marked(index, "abcd") == "[abcd song@0]"
}

test "a short stretch names the passage that it's from, and not the same letters elsewhere" {
  index = index_of([("old", 1950, "bcde"), ("new", 2020, "a-f-ab-ef-abcdef")])
  expect marked(index, "abcdef") == "[a new@10][bcde old@0][f new@15]"
}

test "a place isn't named if only boilerplate makes its run long enough" {
  var index = index_of([("old", 1950, "bcde"), ("new", 2020, "XYZa-abcd")])
  index.declare_boilerplate("XYZ".bytes)
  expect marked(index, "XYZabcde") == "(XYZ)[a new@5][bcde old@0]"
}

test "of two copies of a passage, the first is named" {
  index = index_of([("book", 2001, "-abcdef-abcdef")])
  expect marked(index, "abcdef") == "[abcdef book@1]"
  expect marked(index, "cdef") == "[cdef book@3]"
}

test "where two passages of a source overlap, the first one keeps the overlap" {
  index = index_of([("book", 2001, "cdefgh-abcde")])
  expect marked(index, "abcdefgh") == "[abcde book@7][fgh book@3]"
}

test "a passage that opens with several refrains is one stretch" {
  index = index_of([("song", 2001, "abcd-efgh-abcdefghijkl")])
  expect marked(index, "abcdefghijkl") == "[abcdefghijkl song@10]"
  expect marked(index, "abcdefgh") == "[abcdefgh song@10]"
}

test "a copied passage is whole, even if each part of it comes earlier in its source" {
  expect marked(index_of([("book", 2001, "abcd-efgh-abcdefgh")]), "abcdefgh")
    == "[abcdefgh book@10]"
  expect marked(index_of([("book", 2001, "aaacaacacac")]), "aacacac") == "[aacacac book@4]"
}

test "a run of one token comes from the long run in its source, and not a short one before it" {
  var index = PassageIndex<u8>.new(guaranteed_length: 12)
  thousand = "0".repeat(1000)
  index.add("table", in_year(2001), "{"0".repeat(12)}1{thousand}".bytes)
  expect marked(index, thousand) == "[{thousand} table@13]"
  expect marked(index, "0".repeat(2500))
    == "[{thousand} table@13][{thousand} table@13][{"0".repeat(500)} table@13]"
}

test "a stretch is as long as it can be, and names the first place that has all of it" {
  index = index_of([("book", 2001, "abcd-efgh-abcdefgh-abcdefgh-ghijkl")])
  expect marked(index, "abcdefghijkl") == "[abcdefgh book@10][ijkl book@30]"
}

test "an earlier holder cuts a passage, and each side names its own first place" {
  index = index_of([("new", 2000, "abcd-efgh-ijkl-abcdefghijkl"), ("old", 1990, "efgh")])
  expect marked(index, "abcdefghijkl") == "[abcd new@0][efgh old@0][ijkl new@10]"
}

test "boilerplate cuts a passage, and each side names its own first place" {
  var index = index_of([("book", 2001, "abcd-efgh-abcdefghxyabcd")])
  index.declare_boilerplate("xy".bytes)
  expect marked(index, "abcdefghxyabcd") == "[abcdefgh book@10](xy)[abcd book@0]"
}

test "what's left after a stretch doesn't name a place where its run is too short" {
  index = index_of([("book", 2001, "ef-abcd-cdef")])
  expect marked(index, "abcdef") == "[abcd book@3][ef book@10]"
}

test "a stretch that's shorter than the guaranteed length is whole too" {
  index = index_of([("new", 2020, "wxya-bcde-xyab"), ("old", 1950, "wwxy-cdef")])
  expect marked(index, "wwxyabcdef") == "[wwxy old@0][ab new@12][cdef old@5]"
}

test "boilerplate is credited to nobody, and splits a passage that runs through it" {
  var index = index_of([("book", 2001, "abcdLEGALefgh")])
  index.declare_boilerplate("LEGAL".bytes)
  expect marked(index, "abcdLEGALefgh") == "[abcd book@0](LEGAL)[efgh book@9]"
}

test "boilerplate doesn't help a run to reach the guaranteed length" {
  var index = index_of([("book", 2001, "abcLEGALefg")])
  index.declare_boilerplate("LEGAL".bytes)
  expect marked(index, "abcLEGALefg") == "abc(LEGAL)efg"
}

test "a part of a declaration is boilerplate if it has the guaranteed length" {
  var index = index_of([])
  index.declare_boilerplate("COPYRIGHT".bytes)
  expect marked(index, "COPY-IGHT") == "(COPY)-(IGHT)"
  expect marked(index, "COP-GHT") == "COP-GHT"
}

test "a short declaration is boilerplate only when it's whole" {
  var index = index_of([])
  for text in ["", "X", "FIN"] { index.declare_boilerplate(text.bytes) }
  expect marked(index, "X-FI-IN-FINX") == "(X)-FI-IN-(FINX)"
}

test "empty and short documents are allowed" {
  expect marked(index_of([]), "abcdef") == "abcdef"

  index = index_of([("empty", 2001, ""), ("short", 2001, "abc")])
  expect marked(index, "abc") == "abc"
  expect index.search([]).is_empty()
}

test "a document's tokens can be read back" {
  var index = PassageIndex<Text>.new(guaranteed_length: 2)
  expect index.add("first", in_year(2001), ["to", "be"]) == 0
  expect index.add("second", in_year(2001), ["not", "to", "be"]) == 1
  expect index.tokens_of(1) == ["not", "to", "be"]
  expect index.tokens_of(each(-1, 2)) is none
}

test "lengths that can't work are refused" {
  expect PassageIndex<u8>.new(each(Int.min_value(), -1, 0)) fails BadLengths { .. }
  expect PassageIndex<u8>.new(4, each(-1, 0, 5)) fails BadLengths { guaranteed_length: 4, .. }
}

test "a text of more than 2^32 tokens is refused, and isn't recorded" {
  // These tokens take no memory.
  tokens = List.filled((1 << 32) + 1, ())
  var index = PassageIndex<()>.new(guaranteed_length: 1)
  expect index.add("huge", in_year(2001), tokens) fails :too_many_tokens
  expect index.declare_boilerplate(tokens) fails :too_many_tokens
  expect index.search([()]) == [Stretch { start: 0, end: 1, label: :original }]
  expect index.add("small", in_year(2001), [()]) == 0
}

test "a failure says which limit was passed" {
  expect "{BadLengths { guaranteed_length: 4, fragment_length: 5 }}"
    == "the lengths must be 1 <= fragment_length <= guaranteed_length, but they are 5 and 4"
  expect "{TooLarge.too_many_documents}".contains("2^32 documents, or 2^32 declarations")
  expect "{TooLarge.too_many_tokens}".contains("2^32 tokens")
  expect "{TooLarge.too_many_distinct_tokens}".contains("2^32 - 1 distinct tokens")
}

test "the shortest and the longest guaranteed lengths work" {
  var shortest = PassageIndex<u8>.new(1), longest = PassageIndex<u8>.new(Int.max_value())
  shortest.add("book", in_year(2001), "ab".bytes)
  longest.add("book", in_year(2001), "ab".bytes)
  expect marked(shortest, "b-ab") == "[b book@1]-[ab book@0]"
  expect marked(longest, "b-ab") == "b-ab"
  expect compared(longest, "b-ab", 0) == "b-ab"
  expect listed(shortest, "b-ab") == "book (3, 3, 3)"
  expect listed(longest, "b-ab") == ""
}

test "a comparison passes over an earlier holder, and names its document by its own number" {
  index = index_of([("Old", 1990, "abcdef"), ("New", 2000, "abcdefghij")])
  source = Source { document: 1, name: "New", date: in_year(2000), start: 0 }
  expect index.compare("abcdefghijxy".bytes, 1) == [
    Stretch { start: 0, end: 10, label: :reused(source) },
    Stretch { start: 10, end: 12, label: :original },
  ]
}

fn four_holders() -> PassageIndex<u8> {
  index_of([("A", 2000, "abcd"), ("B", 1990, "abcd"), ("C", 1990, "-abcd"), ("D", 1980, "abc")])
}

test "a comparison is none only if no document has the number" {
  index = four_holders()
  expect compared(index, "abcd", 3) == "abcd"
  expect index.compare([], 0) is some([])
  expect index.compare("abcd".bytes, each(Int.min_value(), -1, 4, 1 << 32)) is none
}

test "in a comparison, text that only other documents have is original" {
  index = index_of([("P", 1990, "abcd"), ("Q", 2000, "cdefg")])
  expect compared(index, "abcdefg", 1) == "ab[cdefg Q@0]"
}

test "a comparison has the usual cuts and places" {
  index = index_of([("Song", 2000, "abcd-efgh-abcdefgh"), ("Old", 1990, "efgh")])
  expect compared(index, "abcdefghxabcd", 0) == "[abcdefgh Song@10]x[abcd Song@0]"
}

test "a comparison has the usual boilerplate" {
  var index = index_of([("P", 1990, "abcxyd"), ("Q", 2000, "xydefgh")])
  index.declare_boilerplate("xy".bytes)
  expect compared(index, "abcxydefgh", 0) == "abc(xy)defgh"
}

fn listed(index: PassageIndex<u8>, text: Str) -> Text { counts(index.overlaps(text.bytes)) }

// Writes each entry as name (shared, credited, exclusive).
fn counts(overlaps: [Overlap]) -> Text {
  overlaps.map(entry => "{entry.name} {(entry.shared, entry.credited, entry.exclusive)}").join(", ")
}

test "a list shows the document that was copied, though an earlier one has most of the credit" {
  index = index_of([("Old", 1990, "abcdef"), ("New", 2000, "abcdefghij")])
  expect index.overlaps("abcdefghijxy".bytes) == [
    Overlap {
      document: 1,
      name: "New",
      date: in_year(2000),
      shared: 10,
      credited: 4,
      exclusive: 4,
    },
    Overlap { document: 0, name: "Old", date: in_year(1990), shared: 6, credited: 6, exclusive: 0 },
  ]
}

test "a tie in a list goes to the earlier date, and then to the first added" {
  expect listed(four_holders(), "abcd") == "B (4, 4, 0), C (4, 0, 0), A (4, 0, 0)"
}

test "dates far in the past and the future break a tie in a list too" {
  index = index_of([("far", 9999, "abcd"), ("now", 2027, "abcd"), ("old", 1, "abcd")])
  expect listed(index, "abcd") == "old (4, 4, 0), now (4, 0, 0), far (4, 0, 0)"
}

test "a list is empty if there are no tokens, no documents or no shared run" {
  expect listed(four_holders(), each("", "abc", "wxyz")) == ""
  expect listed(index_of([]), "abcd") == ""
}

test "a token isn't exclusive if two documents have different runs over it" {
  index = index_of([("P", 1990, "abcd"), ("Q", 2000, "cdefg")])
  expect listed(index, "abcdefg") == "Q (5, 3, 3), P (4, 4, 2)"
}

test "a source's repeats count once, and mine count each time" {
  index = index_of([("Song", 2000, "abcd-efgh-abcdefgh"), ("Old", 1990, "efgh")])
  expect listed(index, "abcdefghxabcd") == "Song (12, 8, 8), Old (4, 4, 0)"
}

test "a run with boilerplate in it isn't an overlap" {
  var index = index_of([("P", 1990, "abcxyd"), ("Q", 2000, "xydefgh")])
  expect listed(index, "abcxydefgh") == "Q (7, 4, 4), P (6, 6, 3)"
  index.declare_boilerplate("xy".bytes)
  expect listed(index, "abcxydefgh") == "Q (5, 5, 5)"
}

fn three_ages() -> PassageIndex<u8> {
  index_of([("Old", 1990, "abcd"), ("Mid", 2000, "abcdefghijkl"), ("Late", 2010, "cdefgh")])
}

test "the list for a document's tokens has that document, and those that are credited with nothing" {
  expect listed(three_ages(), "abcdefghijkl") == "Mid (12, 8, 4), Late (6, 0, 0), Old (4, 4, 0)"
}

fn listed_for(index: PassageIndex<u8>, document: Int) -> Text? {
  counts(try index.overlaps_of(document))
}

test "the list for a number leaves that document out, but it keeps its place in time" {
  expect listed_for(three_ages(), 1) == "Late (6, 0, 4), Old (4, 4, 2)"
}

test "the list for a number is none only if no document has it" {
  expect three_ages().overlaps_of(each(Int.min_value(), -1, 3, 1 << 32)) is none
  expect index_of([("alone", 2000, "abcd"), ("empty", 2000, "")]).overlaps_of(each(0, 1))
    is some([])
}

test "a document's twin is listed as usual" {
  var index = three_ages()
  index.add("Mid", in_year(2000), "abcdefghijkl".bytes)
  expect listed_for(index, 1) == "Mid (12, 0, 4), Late (6, 0, 0), Old (4, 4, 0)"
  expect listed_for(index, 3) == "Mid (12, 8, 4), Late (6, 0, 0), Old (4, 4, 0)"
  expect index.overlaps_of(1) is some([first, ..]) and first.document == 3
  expect index.overlaps_of(3) is some([first, ..]) and first.document == 1
}

test "the list for a number heeds boilerplate that was declared after the document was added" {
  var index = three_ages()
  index.declare_boilerplate("b".bytes)
  expect listed_for(index, 1) == "Late (6, 0, 6)"
}

test "a document that's extended has its old tokens and then the new ones" {
  var index = index_of([("Serial", 1990, "abcdef")])
  index.extend(0, "ghijkl".bytes)
  expect index.tokens_of(0) == "abcdefghijkl".bytes.list()
  source = Source { document: 0, name: "Serial", date: in_year(1990), start: 7 }
  expect index.search("xhijky".bytes) == [
    Stretch { start: 0, end: 1, label: :original },
    Stretch { start: 1, end: 5, label: :reused(source) },
    Stretch { start: 5, end: 6, label: :original },
  ]

  expect marked(index, "abcd") == "[abcd Serial@0]"
}

test "a run can cross from one part into the next, however short they are" {
  var index = index_of([("Serial", 1990, "ab")])
  for part in ["c", "de", "f"] { index.extend(0, part.bytes) }
  expect marked(index, "bcde-abcdef") == "[bcde Serial@1]-[abcdef Serial@0]"
}

test "a passage is whole if an earlier part has only its opening" {
  var index = index_of([("Serial", 1990, "abcd-abcd")])
  index.extend(0, "efgh".bytes)
  expect marked(index, "abcdefgh") == "[abcdefgh Serial@5]"
}

test "a document that's extended keeps its place among those of its date, and takes no number" {
  var index = index_of([("Serial", 1990, "abcd"), ("Other", 1990, "wxyz")])
  expect marked(index, "wxyz") == "[wxyz Other@0]"
  index.extend(0, "-wxyz".bytes)
  source = Source { document: 0, name: "Serial", date: in_year(1990), start: 5 }
  expect index.search("wxyz".bytes) == [Stretch { start: 0, end: 4, label: :reused(source) }]
  expect index.add("Next", in_year(1990), []) == 2
}

test "new text takes no credit from an earlier document, but it's listed and compared" {
  var index = index_of([("Serial", 1990, "abcd"), ("Old", 1980, "wxyz")])
  index.extend(0, "-wxyz".bytes)
  expect marked(index, "wxyz") == "[wxyz Old@0]"
  expect listed(index, "wxyz") == "Old (4, 4, 0), Serial (4, 0, 0)"
  expect compared(index, "wxyz", 0) == "[wxyz Serial@5]"
  expect listed_for(index, 0) == "Old (4, 4, 4)"
}

test "an empty document can be extended, and no tokens change nothing" {
  var index = index_of([("Blank", 2000, "")])
  for part in ["", "abcd", ""] { index.extend(0, part.bytes) }
  expect index.tokens_of(0) == "abcd".bytes.list()
  expect marked(index, "abcd") == "[abcd Blank@0]"
}

test "extending a number that no document has fails, even with no tokens" {
  var index = index_of([("book", 2000, "abcd")])
  number = each(Int.min_value(), -1, 1, 1 << 32)
  expect index.extend(number, each("wxyz", "").bytes) fails NoSuchDocument { document: number }
  expect marked(index, "wxyz") == "wxyz"
  expect index.add("Next", in_year(2000), []) == 1
}

test "boilerplate in new text is credited to nobody" {
  var index = index_of([])
  index.declare_boilerplate("pqrs".bytes)
  index.extend(index.add("Serial", in_year(1990), "abcd".bytes), "pqrs-efgh".bytes)
  expect marked(index, "pqrs-efgh") == "(pqrs)[-efgh Serial@8]"
}

test "old and new tokens count toward a document's limit together, after its number is checked" {
  // These tokens take no memory.
  tokens = List.filled((1 << 32) + 1, ())
  var index = PassageIndex<()>.new(guaranteed_length: 1)
  index.add("small", in_year(2001), [(), ()])
  expect index.extend(1, tokens) fails NoSuchDocument { document: 1 }
  expect index.extend(0, tokens[2..]) fails :too_many_tokens
  expect index.tokens_of(0) == [(), ()]
}

expect "{NoSuchDocument { document: -1 }}" == "no document has the number -1"

test "dates in one year are in order by their months and days, even around a leap day" {
  var index = index_of([])
  index.add("March", Date { year: 2000, month: 3, day: 1 }, "abcdefghijkl".bytes)
  index.add("Leap", Date { year: 2000, month: 2, day: 29 }, "abcdefgh".bytes)
  index.add("Eve", Date { year: 1999, month: 12, day: 31 }, "abcd".bytes)
  expect marked(index, "abcdefghijkl") == "[abcd Eve@0][efgh Leap@4][ijkl March@8]"
  expect listed(index, "abcd") == "Eve (4, 4, 0), Leap (4, 0, 0), March (4, 0, 0)"
}

test "a very short declaration can hide a whole copy" {
  text = "abcdefghijk-lmnopqrstuv-wxyzABCDEFG"
  var index = PassageIndex<u8>.new(guaranteed_length: 12)
  index.add("Book", in_year(2000), text.bytes)
  expect marked(index, text) == "[{text} Book@0]"
  index.declare_boilerplate("-".bytes)
  expect marked(index, text) == "abcdefghijk(-)lmnopqrstuv(-)wxyzABCDEFG"
  expect listed(index, text) == ""
}

test "lists aren't mutual beside boilerplate" {
  var index = PassageIndex<u8>.new(guaranteed_length: 6)
  for text in ["abcde", "vwxyz"] { index.declare_boilerplate(text.bytes) }
  both = index.add("Both", in_year(1990), "abcdevwxyz".bytes)
  scrap = index.add("Scrap", in_year(2000), "cdevwx".bytes)
  expect marked(index, "cdevwx") == "[cdevwx Both@2]"
  expect listed_for(index, scrap) == "Both (6, 6, 6)"
  expect listed_for(index, both) == ""
}

test "short and long declarations that overlap make one stretch" {
  var index = index_of([])
  for text in ["abc", "cde", "efghij"] { index.declare_boilerplate(text.bytes) }
  expect marked(index, "xabcdefghy") == "x(abcdefgh)y"
  expect marked(index, "xabcdefgy") == "x(abcde)fgy"
}

test "boilerplate can lie across the join of two parts" {
  var index = index_of([("Serial", 1990, "abcdLE")])
  index.declare_boilerplate("LEGAL".bytes)
  late = index.add("Late", in_year(2000), "abcdLE-efgh".bytes)
  expect listed_for(index, 0) == "Late (6, 0, 6)"
  index.extend(0, "GALefgh".bytes)
  expect listed_for(index, 0) == "Late (8, 0, 8)"
  expect listed_for(index, late) == "Serial (10, 10, 10)"
}

test "changing a copy of an index leaves the first one alone" {
  first = index_of([("Book", 2000, "abcdefgh")])
  var second = copy first
  second.extend(0, "ijkl".bytes)
  second.add("Old", in_year(1990), "abcd".bytes)
  second.declare_boilerplate("gh".bytes)
  expect marked(second, "abcdefghijkl") == "[abcd Old@0][ef Book@4](gh)[ijkl Book@8]"
  expect marked(first, "abcdefghijkl") == "[abcdefgh Book@0]ijkl"
}
