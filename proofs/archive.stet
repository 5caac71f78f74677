// Why the hits of a window's hash lead to each document that has the window.

part of archive

spec fn points_into(postings: Postings, documents: [Document]) -> Bool {
  every hash: u32 {
    every place: Place {
      if postings.has(hash, place) { is_place(documents, place) }
    }
  }
}

// The guarantee of winnowing: a shared window has the same fingerprint on both sides. So a hit
// lines up with the window at `from`, or with an earlier copy of it.
pub proof fn window_has_hit(
  archive: Archive,
  hits: [Place],
  only: Int?,
  number: Int,
  from: Int,
  window: [u32],
) {
  require 0 <= number < archive.documents.size, is_searched(number, only)

  spec source = archive.documents[number].tokens
  spec choice = archive.scheme.choice(window)

  require window.size == archive.scheme.window_length, occurs_at(source, from, window)
  require archive.has_hits(hits, archive.scheme.chosen_hash(window), only)

  claim any hit in hits {
    hit.document == number
      and hit.at - choice <= from
      and occurs_at(source, hit.at - choice, window)
  }
}
