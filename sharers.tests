import ./walk { settle_by_scan }
import ./winnow { Scheme }

type Token = u32 where it < 2
type Length = Int where 1 <= it <= 4

// Few hashes are crowded in texts as short as a test's, so this treats them all as crowded.
fn find_by_scan(archive: Archive, query: [u32]) -> List<Sharers> {
  var sharers = List.filled(archive.scheme.window_count(query.size), Frozen.of(List<u32>()))
  prints = archive.scheme.fingerprints(query)
  hashes = Set.of(prints.map(print => print.hash))
  settle_by_scan<EveryDocument>(archive, edit sharers, query, prints, hashes, none)
  sharers
}

test "each window has its documents once each, even if all hashes collide" (
  drawn: List<List<Token>>,
  drawn_query: List<Token>,
  fragment_length: Length,
  width: Length,
) {
  window_length = fragment_length + width - 1
  hash_mask: u32 = each(0, 1, 0xffff_ffff)
  var archive = Archive.new(Scheme { fragment_length, window_length, hash_mask })
  for tokens in drawn { _ = archive.add(0, tokens.map(token => u32(token))) }

  query = drawn_query.map(token => u32(token))
  found = find_sharers(archive, query)
  expect found.size == max(query.size - window_length + 1, 0)
  expect find_by_scan(archive, query) == found
  for start, documents in found {
    var expected = List<u32>()
    for number, document in archive.documents {
      for from in 0..=document.tokens.size - window_length {
        if document.tokens[from..from + window_length] == query[start..start + window_length] {
          expected.push_unique(u32(number))
        }
      }
    }

    expect documents.value == expected
  }
}
