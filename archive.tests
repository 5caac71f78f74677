import ./holders { find_holders }

type Token = u32 where it < 2
type Length = Int where 1 <= it <= 4
type Number = Int where 0 <= it < 3

test "a document that repeats itself is stored under few fingerprints" {
  var archive = Archive.new(Scheme { fragment_length: 2, window_length: 4 })
  _ = archive.add(0, List.filled(1000, u32(7)))
  expect archive.postings.size == 1
}

test "a run is followed to a later place in its own document" {
  var archive = Archive.new(Scheme { fragment_length: 1, window_length: 2 })
  _ = archive.add(0, [1, 2, 5])
  _ = archive.add(0, [1, 2, 3, 1, 2, 4])
  first = Place { document: 1, at: 0 }
  expect archive.follow(first, 2, 3) == first
  expect archive.follow(first, 2, 4) == Place { document: 1, at: 3 }
  expect archive.follow(first, 2, 5) is none
}

test "documents that arrive in parts are indexed as if they were whole, even if all hashes collide" (
  parts: List<(Number, List<Token>)>,
  fragment_length: Length,
  width: Length,
) {
  window_length = fragment_length + width - 1
  scheme = Scheme { fragment_length, window_length, hash_mask: each(0, 1, 0xffff_ffff) }
  var archive = Archive.new(scheme), texts = List<List<u32>>()
  for (number, drawn) in parts {
    tokens = drawn.map(token => u32(token))
    if number < texts.size {
      archive.extend(number, tokens)
      texts[number].extend(tokens)
    } else {
      _ = archive.add(0, tokens)
      texts.push(tokens)
    }
  }

  var whole = Archive.new(scheme)
  for tokens in texts { _ = whole.add(0, tokens) }
  expect archive.documents == whole.documents and archive.forks == whole.forks
  expect archive.postings.size == whole.postings.size
}

test "a document that arrives a token at a time takes no more postings than a whole one" {
  period = each(1, 7, 50, 300)
  tokens = List.filled_by(300, at => u32(at % period))
  var whole = Archive.new(Scheme { fragment_length: 6, window_length: 12 })
  var archive = copy whole
  _ = whole.add(0, tokens)
  _ = archive.add(0, [])
  for token in tokens { archive.extend(0, [token]) }
  expect archive.postings.size <= whole.postings.size
  expect find_holders(archive, tokens) == find_holders(whole, tokens)
}

test "a document's hits come together, in whatever order the documents were extended" {
  var archive = Archive.new(Scheme { fragment_length: 1, window_length: 1, hash_mask: 0 })
  for _ in 0..2 { _ = archive.add(0, [1]) }
  archive.extend(1, [2])
  archive.extend(0, [2])
  expect archive.sorted_by_document(archive.hits(0, none)).map(hit => (hit.document, hit.at))
    == [(0, 0), (0, 1), (1, 0), (1, 1)]
}
