import random
import ./archive { Document }
import ./walk { settle_by_scan }
import ./winnow { Scheme }

type Token = u32 where it < 2
type Day = Int where 0 <= it < 3
type Length = Int where 1 <= it <= 4
type Number = Int where 0 <= it < 3

fn plain_holders(documents: [Document], window: Int, query: [u32]) -> List<Place?> {
  List.filled_by(max(query.size - window + 1, 0), start => {
    var all = List<(Int, Int, Int)>()
    for number, document in documents {
      for from in 0..=document.tokens.size - window {
        if document.tokens[from..from + window] == query[start..start + window] {
          all.push((document.day, number, from))
        }
      }
    }

    all.min().map(((_, number, at)) => Place { document: u32(number), at: u32(at) })
  })
}

// Few hashes are crowded in texts as short as a test's, so this treats them all as crowded.
fn scanned_holders(archive: Archive, query: [u32], only: Int? = none) -> List<Place?> {
  var holders = List<Place?>.filled(archive.scheme.window_count(query.size), none)
  prints = archive.scheme.fingerprints(query)
  hashes = Set.of(prints.map(print => print.hash))
  settle_by_scan<EarliestPlace>(archive, edit holders, query, prints, hashes, only)
  holders
}

test "holders agree with a search of every position, even if all hashes collide" (
  drawn: List<(Day, List<Token>)>,
  drawn_query: List<Token>,
  fragment_length: Length,
  width: Length,
) {
  window_length = fragment_length + width - 1
  hash_mask: u32 = each(0, 1, 0xffff_ffff)
  var archive = Archive.new(Scheme { fragment_length, window_length, hash_mask })
  for (day, tokens) in drawn { _ = archive.add(day, tokens.map(token => u32(token))) }

  query = drawn_query.map(token => u32(token))
  holders = find_holders(archive, query)
  expect holders == plain_holders(archive.documents, window_length, query)
  expect scanned_holders(archive, query) == holders

  // Looking in one document is like emptying the others.
  for number, document in archive.documents {
    var alone = List.filled(archive.documents.size, Document { day: 0, tokens: [] })
    alone[number] = document
    expect find_holders(archive, query, only: number) == plain_holders(alone, window_length, query)
    expect scanned_holders(archive, query, only: number)
      == find_holders(archive, query, only: number)
  }
}

test "holders agree with a search of every position when documents arrive in parts" (
  parts: List<(Number, List<Token>)>,
  drawn_query: List<Token>,
  fragment_length: Length,
  width: Length,
) {
  window_length = fragment_length + width - 1
  hash_mask: u32 = each(0, 1, 0xffff_ffff)
  var archive = Archive.new(Scheme { fragment_length, window_length, hash_mask })
  for (number, drawn) in parts {
    tokens = drawn.map(token => u32(token))
    if number < archive.documents.size {
      archive.extend(number, tokens)
    } else {
      _ = archive.add(0, tokens)
    }
  }

  texts = archive.documents.map(document => document.tokens)
  for query in texts + [drawn_query.map(token => u32(token))] {
    holders = find_holders(archive, query)
    expect holders == plain_holders(archive.documents, window_length, query)
    expect scanned_holders(archive, query) == holders
  }
}

// These have several batches of hits, and some hashes run out of their budgets partway through.
test "holders agree with a search of every position when hits are many" (seed: u32) {
  var rng = random.new(seed)
  window_length = rng.between(2, 12)
  fragment_length = rng.between(1, window_length)
  var archive = Archive.new(Scheme { fragment_length, window_length, hash_mask: each(0, 7) })
  for _ in 0..4 {
    day = rng.below(3)
    _ = archive.add(day, List.filled_by(100, _ => u32(rng.below(4) / 3)))
  }

  query = List.filled_by(40, _ => u32(rng.below(4) / 3))
  expect find_holders(archive, query) == plain_holders(archive.documents, window_length, query)
}
