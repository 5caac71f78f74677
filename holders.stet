// Finds the holder of each window of a query, which is the earliest place that has it.

import splitmix
import ./archive { Archive, is_no_later, is_searched }
import ./matches { Match }
import ./postings { Place }
import ./runs { occurs_at }
import ./walk { Keeper, walk }

// Returns the holder of each window of the query, or none if no place has that window.
pub fn find_holders(archive: Archive, query: [u32], only: Int? = none) -> List<Place?> {
  claim are_holders(archive, result, query, only)

  walk<EarliestPlace>(archive, query, only)
}

type EarliestPlace { holder: Place? }

EarliestPlace is Keeper {
  Answer = Place?

  fn empty() -> EarliestPlace { EarliestPlace { holder: none } }

  fn offer(edit self, archive: Archive, place: Place) {
    if @holder is some(held) and not archive.precedes(place, held) { return }
    @holder = place
  }

  fn answer(self) -> Place? { @holder }

  fn stands_in(archive: Archive, seen: Place, hit: Place) -> Bool { archive.precedes(seen, hit) }

  fn arrange(_archive: Archive, take hits: List<Place>) -> List<Place> { with_sample_first(hits) }

  // Any match may stand in for a hit in any document.
  fn remember(edit known: List<Match>, found: Match, _next: Place, _length: Int) {
    matches.remember(edit known, found)
  }

  spec fn is_in(self, archive: Archive) -> Bool {
    if @holder is some(place) { place.document < archive.documents.size } else { true }
  }

  spec fn is_true(self, archive: Archive, window: [u32], only: Int?) -> Bool {
    has_window(archive, @holder, window) and is_within(@holder, only)
  }

  spec fn accounts_for(self, archive: Archive, document: Int, at: Int) -> Bool {
    beats(archive, @holder, document, at)
  }

  spec fn is_answer(answer: Place?, archive: Archive, window: [u32], only: Int?) -> Bool {
    has_window(archive, answer, window) and is_first_holder(archive, answer, window, only)
  }
}

// A hit is only passed over once an earlier one has been seen, so if they came latest first, all
// would be read. Sorting them takes several times as long as passing over them. But few are earlier
// than the earliest of a random sample, whatever their order.
fn with_sample_first(take hits: List<Place>) -> List<Place> {
  claim every place: Place { result.has(place) == (old hits).has(place) }

  size = hits.size.isqrt()
  if size < 2 { return hits }

  // It starts with the first hit, which is usually the earliest.
  sample = List.filled_by(
    size,
    i => hits[if i == 0 { 0 } else { Int(splitmix.mix(u64(i)) % u64(hits.size)) }],
  )
  sample + hits
}

// The claims are written in terms of these definitions, which are never compiled.

pub spec fn is_within(holder: Place?, only: Int?) -> Bool {
  place = holder else return true
  is_searched(place.document, only)
}

// Whether a holder is in an earlier document, or in the given one at `at` or before it.
pub spec fn beats(archive: Archive, holder: Place?, document: Int, at: Int) -> Bool {
  holder is some(place)
    and is_no_later(archive.documents, place.document, document)
    and (place.document != document or place.at <= at)
}

// Whether a place, if there is one, has the window.
pub spec fn has_window(archive: Archive, holder: Place?, window: [u32]) -> Bool {
  place = holder else return true
  place.document < archive.documents.size
    and occurs_at(archive.documents[place.document].tokens, place.at, window)
}

// Whether the holder is in a document that's searched, and no place in those has the window before
// it.
pub spec fn is_first_holder(archive: Archive, holder: Place?, window: [u32], only: Int?) -> Bool {
  is_within(holder, only) and every number, document in archive.documents {
    every from in 0..document.tokens.size {
      if is_searched(number, only) and occurs_at(document.tokens, from, window) {
        beats(archive, holder, number, from)
      }
    }
  }
}

// Whether holders[start] is the earliest place that has the window at query[start].
pub spec fn is_holder(
  archive: Archive,
  holders: [Place?],
  query: [u32],
  start: Int,
  only: Int?,
) -> Bool {
  end = start + archive.scheme.window_length
  0 <= start < holders.size
    and end <= query.size
    and has_window(archive, holders[start], query[start..end])
    and is_first_holder(archive, holders[start], query[start..end], only)
}

pub spec fn are_holders(archive: Archive, holders: [Place?], query: [u32], only: Int?) -> Bool {
  holders.size == max(query.size - archive.scheme.window_length + 1, 0)
    and every start in 0..holders.size { is_holder(archive, holders, query, start, only) }
}
