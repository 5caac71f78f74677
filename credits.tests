import ./archive { Document }
import ./holders { find_holders }
import ./winnow { Scheme }

type Token = u32 where it < 2
type Day = Int where 0 <= it < 3
type Length = Int where 1 <= it <= 4

// Compares every window of the query with every window of every document, with no hashes.
fn plain_credits(documents: [Document], window: Int, query: [u32]) -> List<u32?> {
  var holders = List.filled(query.size, List<(Int, Int)>())
  for number, document in documents {
    for from in 0..=document.tokens.size - window {
      for start in 0..=query.size - window {
        if document.tokens[from..from + window] != query[start..start + window] { continue }
        for i in 0..window { holders[start + i].push((document.day, number)) }
      }
    }
  }

  holders.map(all => all.min().map(((_, number)) => u32(number)))
}

fn credits_in(archive: Archive, query: [u32]) -> List<u32?> {
  credits_of(archive, query, find_holders(archive, query), proof_only(none))
}

test "credits agree with a search of every position, even if all hashes collide" (
  drawn: List<(Day, List<Token>)>,
  drawn_query: List<Token>,
  fragment_length: Length,
  width: Length,
) {
  window_length = fragment_length + width - 1
  hash_mask: u32 = each(0, 1, 0xffff_ffff)
  var archive = Archive.new(Scheme { fragment_length, window_length, hash_mask })
  for (day, tokens) in drawn { _ = archive.add(day, tokens.map(token => u32(token))) }

  query = drawn_query.map(token => u32(token))
  expect credits_in(archive, query) == plain_credits(archive.documents, window_length, query)
}

test "a whole window is credited, and one token less isn't" {
  var archive = Archive.new(Scheme { fragment_length: 2, window_length: 4 })
  _ = archive.add(0, [1, 2, 3, 4, 5, 6])
  expect find_holders(archive, [9, 2, 3, 4, 5]).map(holder => holder?.at) == [none, 1]
  expect credits_in(archive, [9, 2, 3, 4, 5]) == [none, 0, 0, 0, 0]
  expect credits_in(archive, [9, 2, 3, 4, 9]).all(credit => credit is none)
}

test "a run can't pass from the end of one document into the next" {
  var archive = Archive.new(Scheme { fragment_length: 1, window_length: 4 })
  _ = archive.add(0, [1, 2, 3, 4])
  _ = archive.add(0, [5, 6, 7, 8])
  expect credits_in(archive, [3, 4, 5, 6]).all(credit => credit is none)
}
