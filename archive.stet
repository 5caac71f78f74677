// Stores documents of numbered tokens under their fingerprints, and finds the earliest holder of
// each token of a query.

import ./winnow { Fingerprint, Scheme }

// A lower day is earlier.
pub data Document { day: Int, tokens: List<u32> }

// A token's position in the archive. Documents are numbered in the order they were added.
pub data Place { document: u32, at: u32 }

pub type Archive {
  pub readonly scheme: Scheme,
  pub readonly documents: List<Document>,
  postings: Map<u32, List<Place>>,
}

// A Place has room for 2^32 documents of 2^32 tokens each.
pub type TooLarge = too_many_documents | too_many_tokens

TooLarge is Shown {
  fn text(self) -> Text {
    match self {
      :too_many_documents => "an index can't hold more than 2^32 documents"
      :too_many_tokens => "a document can't have more than 2^32 tokens"
    }
  }
}

pub fn Archive.new(scheme: Scheme) -> Archive { Archive { scheme, documents: [], postings: Map() } }

// Adds a document, and returns its number.
pub fn Archive.add(edit self, day: Int, take tokens: List<u32>) -> u32 fails TooLarge {
  document = u32.of(@documents.size) else fail :too_many_documents
  if tokens.size > 1 << 32 { fail :too_many_tokens }

  for print in @scheme.fingerprints(tokens) {
    @postings.get_or_insert(print.hash, []).push(Place { document, at: u32(print.at) })
  }

  @documents.push(Document { day, tokens })
  document
}

// Returns, for each token of the query, the earliest place that holds it as part of a whole shared
// window, or none if there's no such place.
pub fn Archive.credits(self, query: [u32]) -> List<Place?> {
  var credits = List<Place?>.filled(query.size, none)
  for print in @scheme.fingerprints(query) {
    hits = @postings.get(print.hash) else continue
    span = query[print.start..print.end]
    for hit in hits {
      @credit_hit(edit credits[print.start..print.end], span, print.at - print.start, hit)
    }
  }

  credits
}

// Lines up span[at] with the hit, and credits the equal tokens around it if they fill a window.
// Only tokens are compared, so a hit that comes from a collision credits nothing false.
fn Archive.credit_hit(self, edit credits: [Place?], span: [u32], at: Size, hit: Place) {
  source = @documents[hit.document].tokens
  before = span[..at].common_suffix(source[..hit.at]).size
  after = span[at..].common_prefix(source[hit.at..]).size
  if before + after < @scheme.window_length { return }

  for i in at - before..at + after {
    @offer(edit credits[i], Place { document: hit.document, at: u32(hit.at + i - at) })
  }
}

// Keeps whichever of the two places is earlier.
fn Archive.offer(self, edit credit: Place?, place: Place) {
  if credit is some(held) and not @precedes(place, held) { return }
  credit = place
}

// Every tie is broken, so that no answer depends on the order in which hits turn up.
fn Archive.precedes(self, a: Place, b: Place) -> Bool {
  if a.document == b.document { return a.at < b.at }
  a_day = @documents[a.document].day
  b_day = @documents[b.document].day
  a_day < b_day or (a_day == b_day and a.document < b.document)
}
