// Finds the sharers of each window of a query, which are all the documents that have it.

import ./archive { Archive, is_searched }
import ./matches { Match }
import ./postings { Place }
import ./runs { occurs }
import ./walk { Keeper, walk }

// The documents that have one window. A query that repeats the window doesn't repeat the list.
pub type Sharers = Frozen<List<u32>>

// Returns the sharers of each window of the query.
pub fn find_sharers(archive: Archive, query: [u32]) -> List<Sharers> {
  claim are_sharers(archive, result, query)

  walk<EveryDocument>(archive, query, none)
}

type EveryDocument { documents: List<u32> }

EveryDocument is Keeper {
  Answer = Sharers

  fn empty() -> EveryDocument { EveryDocument { documents: [] } }

  // A document's hits come together, so it's kept once however often it has the window. That only
  // saves time, and no answer depends on it.
  fn offer(edit self, _archive: Archive, place: Place) {
    if @documents.last() != place.document { @documents.push(place.document) }
  }

  fn answer(self) -> Sharers { Frozen.of(@documents) }

  fn stands_in(_archive: Archive, seen: Place, hit: Place) -> Bool { seen.document == hit.document }

  fn arrange(archive: Archive, take hits: List<Place>) -> List<Place> {
    archive.sorted_by_document(hits)
  }

  // Most documents have one hit, and then there's no use in keeping its match.
  fn remember(edit known: List<Match>, found: Match, next: Place, length: Int) {
    if not is_of_use(found, next, length) { return }
    known.retain(best => is_of_use(best, next, length))
    matches.remember(edit known, found)
  }

  spec fn is_in(self, archive: Archive) -> Bool {
    every number in @documents { number < archive.documents.size }
  }

  spec fn is_true(self, archive: Archive, window: [u32], only: Int?) -> Bool {
    every number: u32 {
      if @documents.has(number) { is_sharer(archive, number, window, only) }
    }
  }

  spec fn accounts_for(self, _archive: Archive, document: Int, _at: Int) -> Bool {
    0 <= document < 1 << 32 and @documents.has(u32(document))
  }

  spec fn is_answer(answer: Sharers, archive: Archive, window: [u32], only: Int?) -> Bool {
    every number: u32 {
      answer.value.has(number) == is_sharer(archive, number, window, only)
    }
  }
}

// A match that fills a window is only of use in its own document, since the others have to be kept
// too.
fn is_of_use(found: Match, next: Place, length: Int) -> Bool {
  found.size() < length or found.hit.document == next.document
}

// The claims are written in terms of these definitions, which are never compiled.

spec fn is_sharer(archive: Archive, number: u32, window: [u32], only: Int?) -> Bool {
  number < archive.documents.size
    and is_searched(number, only)
    and occurs(archive.documents[number].tokens, window)
}

// Whether these are just the documents that have the window.
pub spec fn have_window(archive: Archive, documents: [u32], window: [u32]) -> Bool {
  every number: u32 {
    documents.has(number)
      == (number < archive.documents.size and occurs(archive.documents[number].tokens, window))
  }
}

pub spec fn are_sharers_at(archive: Archive, sharers: [Sharers], query: [u32], start: Int) -> Bool {
  end = start + archive.scheme.window_length
  0 <= start < sharers.size
    and end <= query.size
    and have_window(archive, sharers[start].value, query[start..end])
}

pub spec fn are_sharers(archive: Archive, sharers: [Sharers], query: [u32]) -> Bool {
  sharers.size == max(query.size - archive.scheme.window_length + 1, 0)
    and every start in 0..sharers.size { are_sharers_at(archive, sharers, query, start) }
}
