// Credits each token of a query to the earliest of the holders of the windows over it.

part proofs/credits

import ./archive { Archive, is_no_later, is_searched }
import ./holders { are_holders }
import ./postings { Place }
import ./runs { lends }

// Returns, for each token of the query, the earliest document that holds a window over it, or none
// if no document does.
pub fn credits_of(
  archive: Archive,
  query: [u32],
  holders: [Place?],
  only: ProofOnly<Int?>,
) -> List<u32?> {
  proved require are_holders(archive, holders, query, only)
  claim result.size == query.size
  claim are_credits(archive, result, query, only)

  // The windows over the token, in order, apart from any that a later one outlasts and is as early
  // as. So the first of them has the earliest document.
  length = archive.scheme.window_length
  var over = Deque<Held>(), credits = List<u32?>.filled(query.size, none)
  for at in 0..query.size {
    invariant is_queue(archive, over, holders, at - length, at, none)
    invariant credits.size == query.size
      and every i in 0..at { is_earliest_over(archive, credits[i], holders, i) }

    if over.first() is some(first) and at - first.start >= length { _ = over.pop_front() }

    prove is_queue(archive, over, holders, at - length + 1, at, none)
    if at < holders.size and holders[at] is some(place) {
      while over.last() is some(last) and not archive.is_earlier(last.document, place.document) {
        decreases over.size
        invariant is_queue(archive, over, holders, at - length + 1, at, place.document)

        _ = over.pop_back()
      }

      over.push_back(Held { start: at, document: place.document })
    }

    prove is_queue(archive, over, holders, at - length + 1, at + 1, none)
    credits[at] = over.first()?.document
  }

  proof earliest_are_credits(archive, credits, holders, query, only)
  credits
}

// A window of the query, and its holder's document.
data Held { start: Size, document: u32 }

// The claims are written in terms of these definitions, which are never compiled.

// Whether each credit goes to a document that shares a window over its token.
pub spec fn are_lenders(archive: Archive, credits: [u32?], query: [u32], only: Int?) -> Bool {
  credits.size == query.size and every at in 0..query.size {
    if credits[at] is some(number) {
      number < archive.documents.size
        and is_searched(number, only)
        and lends(archive.documents[number].tokens, query, at, archive.scheme.window_length)
    }
  }
}

// Whether each token is credited to the earliest such document, if there's any.
pub spec fn are_credits(archive: Archive, credits: [u32?], query: [u32], only: Int?) -> Bool {
  are_lenders(archive, credits, query, only) and every number in 0..archive.documents.size {
    every at in 0..query.size {
      if is_searched(number, only)
          and lends(archive.documents[number].tokens, query, at, archive.scheme.window_length) {
        credits[at] is some(first) and is_no_later(archive.documents, first, number)
      }
    }
  }
}
