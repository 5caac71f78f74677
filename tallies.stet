// Counts the tokens that a query shares with each document, in time that's in proportion to those
// counts. Nothing here takes a step for each document in the archive.

import ./archive { Archive }
import ./sharers { Sharers }

pub data Tally { document: u32, shared: Size, credited: Size, exclusive: Size }

// Returns a tally for each document that has a window of the query, with the most shared first.
// The document that's left out has no tally and spoils no exclusive count, but it keeps its
// credits.
pub fn of(archive: Archive, query: [u32], left_out: Int?) -> List<Tally> {
  length = archive.scheme.window_length
  windows = sharers.find(archive, query)

  // These are a search's own credits, so the two can't disagree.
  credited = totals(archive.credits(query, archive.holders(query), proof_only(none)))
  exclusive = totals(sole_lenders(windows, query.size, length, left_out))

  var tallies = List<Tally>()
  for document, cover in covers(windows, query.size, length) {
    if document == left_out { continue }
    tallies.push(Tally {
      document,
      shared: cover.count,
      credited: credited.get(document) else 0,
      exclusive: exclusive.get(document) else 0,
    })
  }

  tallies.sort_by(tally => (-tally.shared, archive.documents[tally.document].day, tally.document))
  tallies
}

// How many tokens a document's windows cover, and where the last of those windows ends.
data Cover { count: Size = 0, end: Size = 0 }

fn covers(windows: [Sharers], size: Size, length: Int) -> Map<u32, Cover> {
  proved require length >= 1 and windows.size == max(size - length + 1, 0)

  var covers = Map<u32, Cover>()
  for start, documents in windows {
    for document in documents.value {
      edit cover = covers.get_or_insert(document, Cover {})
      cover.count += start + length - max(start, cover.end)
      cover.end = start + length
    }
  }

  covers
}

// Returns, for each token, the one document that has a window over it, or none if no document does
// or several do.
fn sole_lenders(windows: [Sharers], size: Size, length: Int, left_out: Int?) -> List<u32?> {
  proved require length >= 1 and windows.size == max(size - length + 1, 0)

  // The last window so far is the leader's. No other document's goes past `rival_end`.
  var leader: u32? = none, leader_end = 0, rival_end = 0
  var lenders = List<u32?>()
  for at in 0..size {
    if at < windows.size {
      for document in windows[at].value {
        if document == left_out { continue }
        if leader != document { rival_end = leader_end }
        leader = document
        leader_end = at + length
      }
    }

    lenders.push(if rival_end <= at < leader_end { leader } else { none })
  }

  lenders
}

// Returns how many tokens each document has, and leaves out those that have none.
fn totals(owners: [u32?]) -> Map<u32, Size> {
  var totals = Map<u32, Size>()
  for owner in owners {
    if owner is some(document) { totals.get_or_insert(document, 0) += 1 }
  }

  totals
}
