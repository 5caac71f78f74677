// Counts the tokens that a query shares with each document, in time that's in proportion to those
// counts. Nothing here takes a step for each document in the archive.

part proofs/tallies

import ./archive { Archive, is_no_later }
import ./credits { are_credits, credits_of }
import ./holders { find_holders }
import ./runs { lends }
import ./sharers { Sharers, are_sharers, find_sharers }

pub data Tally { document: u32, day: Int, shared: Size, credited: Size, exclusive: Size }

// Returns a tally for each document that has a window of the query, with the most shared first.
// The document that's left out has no tally and spoils no exclusive count, but it keeps its
// credits.
pub fn of(archive: Archive, query: [u32], left_out: Int?) -> List<Tally> {
  claim are_tallies(result, archive, query, left_out)

  length = archive.scheme.window_length
  windows = find_sharers(archive, query)

  // These are a search's own credits, so the two can't disagree.
  credits = credits_of(archive, query, find_holders(archive, query), proof_only(none))
  lenders = sole_lenders(windows, query.size, length, left_out)
  credited = totals(credits)
  exclusive = totals(lenders)
  covers = covers_of(windows, query.size, length)

  var tallies = List<Tally>()
  for document, cover in covers {
    invariant every tally in tallies {
      is_right(tally, archive, query, left_out) and not _rest.has(tally.document)
    }

    invariant every other, _ in covers {
      other == left_out or _rest.has(other) or any tally in tallies { tally.document == other }
    }

    invariant every j in 0..tallies.size {
      every i in 0..j { tallies[i].document != tallies[j].document }
    }

    if document == left_out { continue }
    proof {
      shared_is_right(archive, query, windows, document)
      credited_is_right(archive, query, credits, document)
      exclusive_is_right(archive, query, windows, lenders, left_out, document)
    }

    tallies.push(Tally {
      document,
      day: archive.documents[document].day,
      shared: cover.count,
      credited: credited.get(document) else 0,
      exclusive: exclusive.get(document) else 0,
    })
  }

  prove every number in 0..archive.documents.size {
    if any at in 0..query.size { is_lender(archive, number, query, at) } { covers.has(u32(number)) }
  } by {
    over_is_lent(archive, query, windows, u32(number))
  }

  tallies.sort_by(tally => (-tally.shared, tally.day, tally.document))
  tallies
}

// How many tokens a document's windows cover, and where the last of those windows ends.
data Cover { count: Size = 0, end: Size = 0 }

fn covers_of(windows: [Sharers], size: Size, length: Int) -> Map<u32, Cover> {
  proved require length >= 1 and windows.size == max(size - length + 1, 0)
  claim every document: u32 {
    result.has(document) == any window in windows { window.value.has(document) }
  }

  claim every document, cover in result {
    0 < cover.count == covered(windows, document, windows.size, length)
  }

  var covers = Map<u32, Cover>()
  for start, documents in windows {
    invariant every document: u32 {
      is_cover(covers.get(document), windows, document, start, length)
    }

    for done, document in documents.value {
      invariant every other: u32 {
        is_cover(
          covers.get(other),
          windows,
          other,
          start + Int(documents.value[..done].has(other)),
          length,
        )
      }

      edit cover = covers.get_or_insert(document, Cover {})
      cover.count += start + length - max(start, cover.end)
      cover.end = start + length
    }
  }

  covers
}

// Returns, for each token, the one document that has a window over it, or none if no document does
// or several do.
fn sole_lenders(windows: [Sharers], size: Size, length: Int, left_out: Int?) -> List<u32?> {
  proved require length >= 1 and windows.size == max(size - length + 1, 0)
  claim result.size == size
  claim every at in 0..size { is_sole_lender(result[at], windows, at, length, left_out) }

  // The last window so far is the leader's. No other document's goes past `rival_end`.
  var leader: u32? = none, leader_end = 0, rival_end = 0
  var lenders = List<u32?>()
  for at in 0..size {
    invariant lenders.size == at
      and every i in 0..at { is_sole_lender(lenders[i], windows, i, length, left_out) }
    invariant is_lead(leader, leader_end, rival_end, windows, at, [], length, left_out)

    if at < windows.size {
      for done, document in windows[at].value {
        invariant is_lead(
          leader,
          leader_end,
          rival_end,
          windows,
          at,
          windows[at].value[..done],
          length,
          left_out,
        )

        if document == left_out { continue }
        if leader != document { rival_end = leader_end }
        leader = document
        leader_end = at + length
      }
    }

    lenders.push(if rival_end <= at < leader_end { leader } else { none })
  }

  lenders
}

// Returns how many tokens each document has, and leaves out those that have none.
fn totals(owners: [u32?]) -> Map<u32, Int> {
  claim every document: u32 {
    (result.get(document) else 0) == owners.count(owner => owner == document)
  }

  var totals = Map<u32, Int>()
  for owner in owners {
    if owner is some(document) { totals.increment(document) }
  }

  totals
}

// The claims are written in terms of these definitions, which are never compiled.

pub spec fn is_lender(archive: Archive, number: Int, query: [u32], at: Int) -> Bool {
  0 <= number < archive.documents.size
    and lends(archive.documents[number].tokens, query, at, archive.scheme.window_length)
}

pub spec fn is_first_lender(archive: Archive, number: Int, query: [u32], at: Int) -> Bool {
  is_lender(archive, number, query, at) and every other in 0..archive.documents.size {
    if is_lender(archive, other, query, at) { is_no_later(archive.documents, number, other) }
  }
}

pub spec fn is_only_lender(
  archive: Archive,
  number: Int,
  query: [u32],
  at: Int,
  left_out: Int?,
) -> Bool {
  is_lender(archive, number, query, at) and every other in 0..archive.documents.size {
    if is_lender(archive, other, query, at) { other == number or other == left_out }
  }
}

pub spec fn is_right(tally: Tally, archive: Archive, query: [u32], left_out: Int?) -> Bool {
  number = tally.document
  positions = range_list(0, query.size)
  number < archive.documents.size
    and number != left_out
    and tally.day == archive.documents[number].day
    and tally.shared > 0
    and tally.shared == positions.count(at => is_lender(archive, number, query, at))
    and tally.credited == positions.count(at => is_first_lender(archive, number, query, at))
    and tally.exclusive
      == positions.count(at => is_only_lender(archive, number, query, at, left_out))
}

pub spec fn comes_before(archive: Archive, a: Tally, b: Tally) -> Bool {
  a.document != b.document
    and (a.shared > b.shared
      or (a.shared == b.shared and is_no_later(archive.documents, a.document, b.document)))
}

// Whether each lender has its tally, apart from the one that's left out, and they're in order.
pub spec fn are_tallies(tallies: [Tally], archive: Archive, query: [u32], left_out: Int?) -> Bool {
  (every tally in tallies { is_right(tally, archive, query, left_out) })
    and (every number in 0..archive.documents.size {
      if number != left_out and any at in 0..query.size { is_lender(archive, number, query, at) } {
        any tally in tallies { tally.document == number }
      }
    })
    and every j in 0..tallies.size {
      every i in 0..j { comes_before(archive, tallies[i], tallies[j]) }
    }
}
