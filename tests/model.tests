// Compares the package with a slow model of its rules, which has no hashes or windows.

import passages { NoSuchDocument, Overlap, PassageIndex, Stretch }
import random
import time { Date }

data Held { year: Int, tokens: List<u8> }
data Model { length: Int, documents: List<Held> = [], declarations: List<List<u8>> = [] }

type Verdict = original | boilerplate | reused_from(Int)

fn Model.verdicts(self, query: [u8]) -> List<Verdict> {
  var verdicts = List<Verdict>.filled(query.size, :original)
  for declared in @declarations {
    length = min(@length, declared.size)
    for start in 0..=query.size - length {
      end = start + length
      if declared.contains(query[start..end]) { verdicts[start..end].fill(:boilerplate) }
    }
  }

  // The earliest document goes first, and takes the tokens that are still free.
  for number in List.filled_by(@documents.size, i => i).sorted_by(i => @documents[i].year) {
    for start in 0..=query.size - @length {
      end = start + @length
      if verdicts[start..end].has(:boilerplate) { continue }
      if not @documents[number].tokens.contains(query[start..end]) { continue }
      for edit verdict in verdicts[start..end] {
        if verdict is :original { verdict = :reused_from(number) }
      }
    }
  }

  verdicts
}

// Returns the first place where a document has query[start..end] as part of a long enough run with
// no boilerplate, or none if no place fits.
fn Model.first_place(
  self,
  number: Int,
  query: [u8],
  verdicts: [Verdict],
  start: Int,
  end: Int,
) -> Int? {
  source = @documents[number].tokens
  for from in 0..source.size {
    is_shared = List.filled_by(query.size, at => {
      verdicts[at] != :boilerplate and source.get(from + at - start) == query[at]
    })

    run_start = (is_shared[..start].find_last(false) else -1) + 1
    run_end = start + (is_shared[start..].find(false) else query.size - start)
    if run_end >= end and run_end - run_start >= @length { return from }
  }

  none
}

// Returns where each stretch starts. One ends where the verdict changes, or where no place in its
// source has it with the next token too.
fn Model.cuts(self, query: [u8], verdicts: [Verdict]) -> List<Int> {
  var cuts = List<Int>()
  for at, verdict in verdicts {
    goes_on = cuts.last() is some(start) and verdicts[start] == verdict and match verdict {
      :reused_from(number) => @first_place(number, query, verdicts, start, at + 1) is not none
      else => true
    }

    if not goes_on { cuts.push(at) }
  }

  cuts
}

// Searches each document alone, and counts what's reused.
fn Model.overlaps(self, query: [u8], left_out: Int? = none) -> List<Overlap> {
  credits = @verdicts(query)
  is_shared = List.filled_by(@documents.size, number => {
    @with_only(number)
      .verdicts(query)
      .map(verdict => verdict is :reused_from(_) and number != left_out)
  })

  var overlaps = List<Overlap>()
  for number, held in @documents {
    positions = List.filled_by(query.size, at => at).filter(at => is_shared[number][at])
    if positions.is_empty() { continue }
    overlaps.push(Overlap {
      document: number,
      name: "document {number}",
      date: new_year(held.year),
      shared: positions.size,
      credited: credits.count(verdict => verdict == :reused_from(number)),
      exclusive: positions.count(at => is_shared.count(row => row[at]) == 1),
    })
  }

  // Sorting is stable, so the first added wins a tie.
  overlaps.sorted_by(overlap => overlap.date).sorted_by(overlap => -overlap.shared)
}

fn new_year(year: Int) -> Date { Date.of(year, 1, 1) else panic("not a year") }

// An index and its model, which are given the same calls.
type Pair { index: PassageIndex<u8>, model: Model }

fn Pair.new(length: Int, fragment_length: Int) -> Pair {
  Pair { index: PassageIndex.new(length, fragment_length), model: Model { length } }
}

fn Pair.add(edit self, year: Int, tokens: [u8]) {
  number = @model.documents.size
  expect @index.add("document {number}", new_year(year), tokens) == number
  @model.documents.push(Held { year, tokens })
}

fn Pair.extend(edit self, number: Int, tokens: [u8]) {
  if edit @model.documents.get(number) is some(held) {
    @index.extend(number, tokens)
    held.tokens.extend(tokens)
  } else {
    expect @index.extend(number, tokens) fails NoSuchDocument { document: number }
  }

  for other, held in @model.documents { expect @index.tokens_of(other) == held.tokens }
}

fn Pair.declare(edit self, tokens: [u8]) {
  @index.declare_boilerplate(tokens)
  @model.declarations.push(tokens)
}

fn Pair.search(self, query: [u8]) -> List<Stretch> {
  stretches = @index.search(query)
  @model.check(query, stretches)
  stretches
}

// Lists the query's overlaps, and compares it with each document.
fn Pair.compare(self, query: [u8]) {
  expect @index.overlaps(query) == @model.overlaps(query)
  for number in 0..@model.documents.size {
    @model.with_only(number).check(query, @index.compare(query, number) else panic("no answer"))
  }
}

fn Pair.list_each_document(self) {
  for number, held in @model.documents {
    expect @index.overlaps_of(number) == @model.overlaps(held.tokens, left_out: number)
  }
}

// The other documents are emptied, so that this one keeps its number.
fn Model.with_only(self, number: Int) -> Model {
  var documents = List.filled(@documents.size, Held { year: 0, tokens: [] })
  documents[number] = @documents[number]
  Model { ..self, documents }
}

fn Model.check(self, query: [u8], stretches: [Stretch]) {
  expected = @verdicts(query)
  var verdicts = List<Verdict>()
  for stretch in stretches {
    expect verdicts.size == stretch.start < stretch.end
    size = stretch.end - stretch.start
    verdict: Verdict = match stretch.label {
      :original => :original
      :boilerplate => :boilerplate
      :reused(source) => {
        held = @documents[source.document]
        expect held.tokens[source.start..source.start + size] == query[stretch.start..stretch.end]
        expect source.name == "document {source.document}" and source.date == new_year(held.year)
        expect source.start
          == @first_place(source.document, query, expected, stretch.start, stretch.end)
        :reused_from(source.document)
      }
    }

    // Only reused stretches can have a neighbor like themselves.
    expect verdict is :reused_from(_) or verdicts.last() != verdict
    verdicts.grow_by(size, verdict)
  }

  expect verdicts == expected
  expect stretches.map(stretch => Int(stretch.start)) == @cuts(query, expected)
}

type Letter = u8 where it < 3
type Year = Int where 2000 <= it <= 2002
type Length = Int where 1 <= it <= 5
type Number = Int where -1 <= it <= 3

type Step =
  | add(Year, List<Letter>)
  | extend(Number, List<Letter>)
  | declare(List<Letter>)
  | search(List<Letter>)

fn bytes_of(letters: [Letter]) -> List<u8> { letters.map(letter => u8(letter)) }

test "calls in any order agree with the model" (a: Length, b: Length, steps: List<Step>) {
  var pair = Pair.new(max(a, b), min(a, b))
  for step in steps {
    match step {
      :add(year, letters) => pair.add(year, bytes_of(letters))
      :extend(number, letters) => pair.extend(number, bytes_of(letters))
      :declare(letters) => pair.declare(bytes_of(letters))
      :search(letters) => {
        _ = pair.search(bytes_of(letters))
        pair.compare(bytes_of(letters))
      }
    }
  }

  pair.list_each_document()
}

fn binary(number: Int, size: Int) -> List<u8> {
  List.filled_by(size, bit => u8((number >> bit) & 1))
}

// Two letters make a source repeat itself in every way that a text this short can.
test "every source of 8 letters and query of 6 is cut and placed as the model says" {
  length = each(2, 3)

  // The last letter is always 0, since swapping the two letters changes nothing.
  for source in 0..1 << 7 {
    var pair = Pair.new(length, 1)
    pair.add(2000, binary(source, 8))
    for query in 0..1 << 6 { _ = pair.search(binary(query, 6)) }
  }
}

// Makes a text from new letters and pieces of the earlier texts, and adds it to those.
fn collage(edit rng: random.Rng, edit texts: List<List<u8>>, alphabet: Int) -> List<u8> {
  var text = List<u8>()
  for _ in 0..6 {
    for _ in 0..rng.below(10) { text.push(u8(rng.below(alphabet))) }
    if rng.choice(texts) is some(earlier) {
      text.extend(earlier[rng.below(earlier.size + 1)..].first_items(rng.below(40)))
    }
  }

  texts.push(text)
  text
}

test "documents that borrow from each other agree with the model, for any fragment length" (
  seed: u32,
) {
  var rng = random.new(seed), texts = List<List<u8>>()
  alphabet = rng.between(2, 8)
  length = rng.between(4, 14)
  var one = Pair.new(length, rng.between(1, length))
  var other = Pair.new(length, rng.between(1, length))
  for _ in 0..6 {
    year = rng.between(2000, 2003)
    text = collage(edit rng, edit texts, alphabet)
    one.add(year, text)
    other.add(year, text)
  }

  for _ in 0..rng.below(3) {
    text = collage(edit rng, edit texts, alphabet).last_items(rng.between(3, 25)).list()
    one.declare(text)
    other.declare(text)
  }

  query = collage(edit rng, edit texts, alphabet)
  expect one.search(query) == other.search(query)
  one.compare(query)
  other.list_each_document()
}

test "a passage that's copied whole is one stretch, however its source repeats itself" (seed: u32) {
  var rng = random.new(seed), texts = List<List<u8>>()
  alphabet = rng.between(1, 4)
  for _ in 0..4 { _ = collage(edit rng, edit texts, alphabet) }

  source = texts.join([])
  length = rng.between(1, 8)
  var pair = Pair.new(length, rng.between(1, length))
  pair.add(2000, source)
  passage = source[rng.below(source.size + 1)..].first_items(rng.between(length, 60))
  if passage.size >= length { expect pair.search(passage).size == 1 }
}

test "documents that borrow from each other and arrive in mixed parts agree with the model" (
  seed: u32,
) {
  var rng = random.new(seed), texts = List<List<u8>>()
  alphabet = rng.between(1, 8)
  length = rng.between(1, 14)
  var pair = Pair.new(length, rng.between(1, length))
  for _ in 0..3 {
    pair.add(rng.between(2000, 2001), collage(edit rng, edit texts, alphabet).first_items(20))
  }

  for _ in 0..4 {
    number = rng.below(3)
    text = collage(edit rng, edit texts, alphabet)
    for part in text.chunks(rng.between(1, 2 * length)) { pair.extend(number, part) }
  }

  query = collage(edit rng, edit texts, alphabet)
  _ = pair.search(query)
  pair.compare(query)
  pair.list_each_document()
}
