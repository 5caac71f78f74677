import random

type Token = u32 where it < 2
type Day = Int where 0 <= it < 3
type Length = Int where 1 <= it <= 4

fn plain_holders(documents: [Document], window: Int, query: [u32]) -> List<Place?> {
  List.filled_by(max(query.size - window + 1, 0), start => {
    var all = List<(Int, Int, Int)>()
    for number, document in documents {
      for from in 0..=document.tokens.size - window {
        if document.tokens[from..from + window] == query[start..start + window] {
          all.push((document.day, number, from))
        }
      }
    }

    all.min().map(((_, number, at)) => Place { document: u32(number), at: u32(at) })
  })
}

// Few hashes are crowded in texts as short as a test's, so this treats them all as crowded.
fn Archive.scanned_holders(self, query: [u32], only: Int? = none) -> List<Place?> {
  var holders = List<Place?>.filled(@scheme.window_count(query.size), none)
  prints = @scheme.fingerprints(query)
  @settle_by_scan(edit holders, query, prints, Set.of(prints.map(print => print.hash)), only)
  holders
}

test "holders agree with a search of every position, even if all hashes collide" (
  drawn: List<(Day, List<Token>)>,
  drawn_query: List<Token>,
  fragment_length: Length,
  width: Length,
) {
  window_length = fragment_length + width - 1
  hash_mask: u32 = each(0, 1, 0xffff_ffff)
  var archive = Archive.new(Scheme { fragment_length, window_length, hash_mask })
  for (day, tokens) in drawn { _ = archive.add(day, tokens.map(token => u32(token))) }

  query = drawn_query.map(token => u32(token))
  holders = archive.holders(query)
  expect holders == plain_holders(archive.documents, window_length, query)
  expect archive.scanned_holders(query) == holders

  // Looking in one document is like emptying the others.
  for number, document in archive.documents {
    var alone = List.filled(archive.documents.size, Document { day: 0, tokens: [] })
    alone[number] = document
    expect archive.holders(query, only: number) == plain_holders(alone, window_length, query)
    expect archive.scanned_holders(query, only: number) == archive.holders(query, only: number)
  }
}

test "a document that repeats itself is stored under few fingerprints" {
  var archive = Archive.new(Scheme { fragment_length: 2, window_length: 4 })
  _ = archive.add(0, List.filled(1000, u32(7)))
  expect archive.postings.size == 1
}

test "a run is followed to a later place in its own document" {
  var archive = Archive.new(Scheme { fragment_length: 1, window_length: 2 })
  _ = archive.add(0, [1, 2, 5])
  _ = archive.add(0, [1, 2, 3, 1, 2, 4])
  first = Place { document: 1, at: 0 }
  expect archive.follow(first, 2, 3) == first
  expect archive.follow(first, 2, 4) == Place { document: 1, at: 3 }
  expect archive.follow(first, 2, 5) is none
}

type Number = Int where 0 <= it < 3

test "documents that arrive in parts are indexed as if they were whole, even if all hashes collide" (
  parts: List<(Number, List<Token>)>,
  drawn_query: List<Token>,
  fragment_length: Length,
  width: Length,
) {
  window_length = fragment_length + width - 1
  scheme = Scheme { fragment_length, window_length, hash_mask: each(0, 1, 0xffff_ffff) }
  var archive = Archive.new(scheme), texts = List<List<u32>>()
  for (number, drawn) in parts {
    tokens = drawn.map(token => u32(token))
    if number < texts.size {
      archive.extend(number, tokens)
      texts[number].extend(tokens)
    } else {
      _ = archive.add(0, tokens)
      texts.push(tokens)
    }
  }

  var whole = Archive.new(scheme)
  for tokens in texts { _ = whole.add(0, tokens) }
  expect archive.documents == whole.documents and archive.forks == whole.forks
  for query in texts + [drawn_query.map(token => u32(token))] {
    expect archive.holders(query) == plain_holders(whole.documents, window_length, query)
    expect archive.scanned_holders(query) == archive.holders(query)
  }

  expect archive.postings.size == whole.postings.size
}

test "a document that arrives a token at a time takes no more postings than a whole one" {
  period = each(1, 7, 50, 300)
  tokens = List.filled_by(300, at => u32(at % period))
  var whole = Archive.new(Scheme { fragment_length: 6, window_length: 12 })
  var archive = copy whole
  _ = whole.add(0, tokens)
  _ = archive.add(0, [])
  for token in tokens { archive.extend(0, [token]) }
  expect archive.postings.size <= whole.postings.size
  expect archive.holders(tokens) == whole.holders(tokens)
}

test "a document's hits come together, in whatever order the documents were extended" {
  var archive = Archive.new(Scheme { fragment_length: 1, window_length: 1, hash_mask: 0 })
  for _ in 0..2 { _ = archive.add(0, [1]) }
  archive.extend(1, [2])
  archive.extend(0, [2])
  expect archive.hits_by_document(0).map(hit => (hit.document, hit.at))
    == [(0, 0), (0, 1), (1, 0), (1, 1)]
}

// These have several batches of hits, and some hashes run out of their budgets partway through.
test "holders agree with a search of every position when hits are many" (seed: u32) {
  var rng = random.new(seed)
  window_length = rng.between(2, 12)
  fragment_length = rng.between(1, window_length)
  var archive = Archive.new(Scheme { fragment_length, window_length, hash_mask: each(0, 7) })
  for _ in 0..4 {
    day = rng.below(3)
    _ = archive.add(day, List.filled_by(100, _ => u32(rng.below(4) / 3)))
  }

  query = List.filled_by(40, _ => u32(rng.below(4) / 3))
  expect archive.holders(query) == plain_holders(archive.documents, window_length, query)
}
