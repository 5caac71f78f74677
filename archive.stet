// Stores documents of numbered tokens, and answers three simple questions about them: which places
// have a hash, where a run goes on, and which of two places is earlier.
//
// Where a function takes `only`, that's the one document to look in, or none to look in them all.

part proofs/archive

import ./forks { Forks }
import ./indexing { is_indexed }
import ./postings { Place, Postings, max_documents, max_tokens }
import ./runs { goes_on, is_first_copy, is_first_to_go_on, occurs_at }
import ./winnow { Scheme }

// A lower day is earlier.
pub data Document { day: Int, tokens: List<u32> }

pub type Archive {
  pub readonly scheme: Scheme,
  pub readonly documents: List<Document>,
  postings: Postings,
  forks: List<Forks>,

  // Until a document is extended, the postings are in the order of their documents. Keeping them so
  // afterwards would make an extension move the postings of every later document.
  is_extended: Bool = false,
}
  claim @documents.size <= max_documents
    and every document in @documents { document.tokens.size <= max_tokens }
  claim points_into(@postings, @documents)

  // Each window of each document can be found from its fingerprint.
  claim every number, document in @documents {
    is_indexed(@scheme, @postings, number, document.tokens)
  }

  claim @forks.size == @documents.size and every number, document in @documents {
    @forks[number].are_complete(document.tokens, @scheme.window_length, document.tokens.size)
  }

pub fn Archive.new(scheme: Scheme) -> Archive {
  claim result.scheme == scheme and result.documents.is_empty()

  Archive { scheme, documents: [], postings: Postings.new(), forks: [] }
}

// Adds a document, and returns its number.
pub fn Archive.add(edit self, day: Int, take tokens: List<u32>) -> u32 {
  proved require @documents.size < max_documents and tokens.size <= max_tokens
  claim @scheme == old @scheme
  claim result == old @documents.size
  claim @documents == old @documents + [Document { day, tokens: old tokens }]

  document = u32(@documents.size)
  @forks.push(indexing.index(edit @postings, @scheme, document, tokens, old_windows: 0))
  @documents.push(Document { day, tokens })
  document
}

// Adds tokens to the end of a document. This reads all of that document, and none of the others.
pub fn Archive.extend(edit self, document: Size, more: [u32]) {
  proved require document < @documents.size
    and @documents[document].tokens.size + more.size <= max_tokens
  claim @scheme == old @scheme and @documents.size == old @documents.size
  claim every number, before in old @documents {
    @documents[number].day == before.day
      and @documents[number].tokens
        == if number == document { before.tokens + more } else { before.tokens }
  }

  edit tokens = @documents[document].tokens
  old_windows = @scheme.window_count(tokens.size)

  // Spare room could double the memory that the tokens take.
  tokens.reserve_exact(more.size)
  tokens.extend(more)
  if @scheme.window_count(tokens.size) == old_windows { return }

  @forks[document] = indexing.index(edit @postings, @scheme, u32(document), tokens, old_windows)
  @is_extended = true
}

// Returns the places whose fingerprints have the hash, in the order that they were posted.
pub fn Archive.hits(self, hash: u32, only: Int?) -> List<Place> {
  claim @are_hits(result, hash, only)

  var hits = @postings.find(hash)
  if only is some(document) { hits.retain(hit => hit.document == document) }
  hits
}

// Puts what `hits` returned in the order of its documents. No answer depends on that order, but a
// list passes over many hits because of it.
pub fn Archive.sorted_by_document(self, take hits: List<Place>) -> List<Place> {
  claim every place: Place { result.has(place) == (old hits).has(place) }

  var sorted = hits
  if @is_extended { sorted.sort_by_int(hit => hit.document) }
  sorted
}

// Given a document's first place for `size` tokens that fill a window, returns its first place for
// those and then the token, or none if it has no such place.
pub fn Archive.follow(self, place: Place, size: Int, token: u32) -> Place? {
  proved require place.document < @documents.size and size >= @scheme.window_length
  spec source = @documents[place.document].tokens

  proved require is_first_copy(source, place.at, size)
  claim if result is some(next) {
    next.document == place.document and is_first_to_go_on(source, next.at, place.at, size, token)
  } else {
    every from in 0..source.size { not goes_on(source, from, place.at, size, token) }
  }

  at = try @forks[place.document].follow(@documents[place.document].tokens, place.at, size, token)
  Place { ..place, at }
}

// Every tie is broken, so that no answer depends on the order in which hits turn up.
pub fn Archive.precedes(self, a: Place, b: Place) -> Bool {
  proved require a.document < @documents.size and b.document < @documents.size

  if a.document == b.document { a.at < b.at } else { @is_earlier(a.document, b.document) }
}

pub fn Archive.is_earlier(self, a: u32, b: u32) -> Bool {
  proved require a < @documents.size and b < @documents.size

  @documents[a].day < @documents[b].day or (@documents[a].day == @documents[b].day and a < b)
}

// The claims are written in terms of these definitions, which are never compiled.

pub spec fn is_searched(document: Int, only: Int?) -> Bool { only is none or only == document }

pub spec fn is_place(documents: [Document], place: Place) -> Bool {
  place.document < documents.size and place.at < documents[place.document].tokens.size
}

pub spec fn Archive.are_hits(self, hits: [Place], hash: u32, only: Int?) -> Bool {
  every place: Place {
    hits.has(place) == (@postings.has(hash, place) and is_searched(place.document, only))
  }
}

// Like `are_hits`, but there may be others too.
pub spec fn Archive.has_hits(self, hits: [Place], hash: u32, only: Int?) -> Bool {
  every place: Place {
    if @postings.has(hash, place) and is_searched(place.document, only) { hits.has(place) }
  }
}

// Whether document a is b, or has an earlier day, or has the same day and was added first.
pub spec fn is_no_later(documents: [Document], a: Int, b: Int) -> Bool {
  0 <= a < documents.size
    and 0 <= b < documents.size
    and (documents[a].day < documents[b].day or (documents[a].day == documents[b].day and a <= b))
}
