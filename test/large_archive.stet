// Runs the package on a large archive, checks its answers and prints how long it took. The optional
// argument is the number of documents, which have 1,000 words each.

import passages { PassageIndex, Stretch }
import random
import time { Date }
import ./helpers/answers { check, counts }
import ./helpers/texts { numbers }
import ./helpers/timing { timed }

const document_size = 1000
const guaranteed_length = 12

fn main() {
  documents = if Env.args() is [count] { count.to_int() else panic("not a number") } else { 5000 }
  try_prose(documents)
  try_reprints(documents)
  try_repetition(documents)
  try_long_run()
  try_many_sources()
  try_one_header()
  try_many_extensions()
  try_many_parts()
}

// Word n has a frequency of about 1/n, as in real prose. A seed always gives the same words.
fn prose(seed: Int, size: Size) -> List<Text> {
  var rng = random.new(seed)
  List.filled_by(size, _ => "w{(rng.float() * 11.0).exp().to_int() else panic("e^11 is small")}")
}

// The dates are scattered, so they aren't in the order that documents are added.
fn date_of(number: Int) -> Date { Date.from_day_number((number + 1) * 7919 % 20_011) }

// Prints how long the work took, and sets no limit on that.
fn logged<T, E>(title: Str, work: fn() -> T fails E) -> T fails E {
  (answer, taken) = timed(() => work())
  Console.print("{title}: {taken.ms()} ms")
  answer
}

// Returns each reused stretch as its start, its end, its document and its start there.
fn reuses(stretches: [Stretch]) -> List<(Int, Int, Int, Int)> {
  stretches.filter_map(stretch => {
    :reused(source) = stretch.label else return none
    (stretch.start, stretch.end, source.document, source.start)
  })
}

// A long query borrows the shortest passage that has to be found from each of 1,000 documents.
fn try_prose(documents: Int) {
  var index = PassageIndex<Text>.new(guaranteed_length), adding = 0s
  for number in 0..documents {
    words = prose(number, document_size)
    adding += timed(() => index.add("{number}", date_of(number), words)).1
  }

  Console.print("add {(documents * document_size).with_commas()} words: {adding.ms()} ms")

  var query = List<Text>(), expected = List<(Int, Int, Int, Int)>()
  for borrowing in 0..1000 {
    number = borrowing * 101 % documents
    from = borrowing % (document_size - guaranteed_length + 1)
    query.append(prose(-1 - borrowing, 86) + ["<"])
    expected.push((query.size, query.size + guaranteed_length, number, from))
    query.extend(prose(number, document_size)[from..from + guaranteed_length])
    query.push(">")
  }

  found = logged("search {query.size.with_commas()} words", () => index.search(query))
  check("prose", reuses(found) == expected)

  listed = logged("list their overlaps", () => index.overlaps(query))
  check("list of prose", listed.sum(entry => entry.shared) == 1000 * guaranteed_length)

  compared = logged("compare them with one source", () => index.compare(query, 0))
  check(
    "comparison of prose",
    compared.map(stretches => reuses(stretches)) == expected.filter(reuse => reuse.2 == 0),
  )
}

// Every document is the same, so each fingerprint has a hit in all of them.
fn try_reprints(documents: Int) {
  var index = PassageIndex<Text>.new(guaranteed_length)
  words = prose(0, document_size)
  for number in 0..documents { index.add("{number}", date_of(number), words) }

  earliest = List.filled_by(documents, date_of).find_min_by(date => date) else panic("no documents")
  found = logged("search a text with {documents.with_commas()} reprints", () => index.search(words))
  check("reprints", reuses(found) == [(0, document_size, earliest, 0)])

  listed = logged("list the reprints of one", () => index.overlaps_of(earliest)) else []
  others = List.filled_by(documents, i => i).filter(i => i != earliest).sorted_by(date_of)
  exclusive = if others.size == 1 { document_size } else { 0 }
  check(
    "list of reprints",
    counts(listed) == others.map(number => (number, document_size, 0, exclusive)),
  )
}

// Each document is a table of zeros under its own heading, and the query is a long one of those. If
// every zero were compared with every other, this would take days.
fn try_repetition(documents: Int) {
  var index = PassageIndex<Int>.new(guaranteed_length)
  var table = List.filled(1 + document_size, 0)
  for number in 0..documents {
    table[0] = number + 1
    index.add("{number}", date_of(0), table)
  }

  query = List.filled(1000 * document_size, 0)
  found = logged("search {query.size.with_commas()} zeros", () => index.search(query))
  check(
    "repetition",
    reuses(found) == List.filled_by(1000, i => (i * document_size, (i + 1) * document_size, 0, 1)),
  )
}

// The source has a short run of zeros before its long one.
fn try_long_run() {
  var index = PassageIndex<Int>.new(guaranteed_length)
  index.add("table", date_of(0), List.filled(12, 0) + [1] + List.filled(200_000, 0))

  query = List.filled(500_000, 0)
  found = logged("search {query.size.with_commas()} zeros in one source", () => index.search(query))
  check(
    "long run",
    reuses(found) == [(0, 200_000, 0, 13), (200_000, 400_000, 0, 13), (400_000, 500_000, 0, 13)],
  )

  check(
    "list of a long run",
    counts(logged("list their overlaps", () => index.overlaps(query)))
      == [(0, 500_000, 500_000, 500_000)],
  )

  check(
    "comparison of a long run",
    logged("compare them with it", () => index.compare(query, 0)) == found,
  )
}

// The query has the first 20 numbers of every document.
fn try_many_sources() {
  var index = PassageIndex<Int>.new(guaranteed_length), query = List<Int>()
  for number in 0..20_000 {
    index.add("{number}", date_of(0), numbers(100 * number, 100))
    query.append(numbers(100 * number, 20))
  }

  listed = logged("list 20,000 sources", () => index.overlaps(query))
  check("many sources", counts(listed) == List.filled_by(20_000, number => (number, 20, 20, 20)))
}

// Every document starts with the query.
fn try_one_header() {
  var index = PassageIndex<Int>.new(guaranteed_length)
  for number in 0..20_000 {
    index.add("{number}", date_of(0), numbers(-200, 200) + numbers(100 * number, 100))
  }

  listed = logged("list 20,000 holders of one header", () => index.overlaps(numbers(-200, 200)))
  check(
    "one header",
    counts(listed)
      == List.filled_by(20_000, number => (number, 200, if number == 0 { 200 } else { 0 }, 0)),
  )
}

fn try_many_extensions() {
  var index = PassageIndex<Int>.new(guaranteed_length)
  logged("add 20,000 documents, and then extend each", () => {
    for number in 0..20_000 {
      index.add("{number}", date_of(0), numbers(200 * number, 100))
    }

    for number in 0..20_000 { index.extend(number, numbers(200 * number + 100, 100)) }
  })

  check("many extensions", reuses(index.search(numbers(1_000_120, 50))) == [(0, 50, 5000, 120)])
}

fn try_many_parts() {
  var index = PassageIndex<Int>.new(guaranteed_length)
  logged("add one document in 200 parts", () => {
    serial = index.add("serial", date_of(0), numbers(0, 1000))
    for part in 1..200 { index.extend(serial, numbers(1000 * part, 1000)) }
  })

  check("many parts", reuses(index.search(numbers(150_100, 500))) == [(0, 500, 0, 150_100)])
}
