// Stores documents of numbered tokens under their fingerprints, and finds the earliest holder of
// each token of a query.

import ./postings { Place, Postings }
import ./winnow { Scheme, Span }

// A lower day is earlier.
pub data Document { day: Int, tokens: List<u32> }

pub type Archive {
  pub readonly scheme: Scheme,
  pub readonly documents: List<Document>,
  postings: Postings,
}

// A Place has room for 2^32 documents of 2^32 tokens each.
pub type TooLarge = too_many_documents | too_many_tokens

TooLarge is Shown {
  fn text(self) -> Text {
    match self {
      :too_many_documents => "an index can't hold more than 2^32 documents"
      :too_many_tokens => "a document can't have more than 2^32 tokens"
    }
  }
}

pub fn Archive.new(scheme: Scheme) -> Archive {
  Archive { scheme, documents: [], postings: Postings.new() }
}

// Adds a document, and returns its number.
pub fn Archive.add(edit self, day: Int, take tokens: List<u32>) -> u32 fails TooLarge {
  document = u32.of(@documents.size) else fail :too_many_documents
  if tokens.size > 1 << 32 { fail :too_many_tokens }

  // Credit goes to the first place in a document, so a span that comes again needn't be stored.
  var seen = Set<Span>()
  for print in @scheme.fingerprints(tokens) {
    if not seen.add(print.span_in(tokens)) { continue }
    @postings.add(print.hash, Place { document, at: u32(print.at) })
  }

  @documents.push(Document { day, tokens })
  document
}

// Returns, for each token of the query, the earliest place that holds it as part of a whole shared
// window, or none if there's no such place.
pub fn Archive.credits(self, query: [u32]) -> List<Place?> {
  var credits = List<Place?>.filled(query.size, none)

  // A span that comes again is looked up once, or a query that repeats itself would be slow.
  for span, prints in @scheme.fingerprints(query).group_by(print => print.span_in(query)) {
    found = @span_credits(span)
    for print in prints {
      for i, credit in found {
        if credit is some(place) { @offer(edit credits[print.start + i], place) }
      }
    }
  }

  credits
}

// Returns the credits that come from the windows inside one span.
fn Archive.span_credits(self, span: Span) -> List<Place?> {
  var credits = List<Place?>.filled(span.tokens.size, none)

  // Once a hit holds the whole span, no later one can get any credit, so those aren't even read.
  var whole: Place? = none
  for hit in @postings.find(span.hash) {
    if whole is some(best) and @precedes(best, hit) { continue }
    if @credit_hit(edit credits, span, hit) { whole = hit }
  }

  credits
}

// Lines up the span's fragment with the hit, and credits the equal tokens around it if they fill a
// window. Only tokens are compared, so a hit that comes from a collision credits nothing false.
// Returns whether the hit holds the whole span.
fn Archive.credit_hit(self, edit credits: [Place?], span: Span, hit: Place) -> Bool {
  source = @documents[hit.document].tokens
  before = span.tokens[..span.at].common_suffix(source[..hit.at]).size
  after = span.tokens[span.at..].common_prefix(source[hit.at..]).size
  if before + after < @scheme.window_length { return false }

  for i in span.at - before..span.at + after {
    @offer(edit credits[i], Place { document: hit.document, at: u32(hit.at + i - span.at) })
  }

  before + after == span.tokens.size
}

// Keeps whichever of the two places is earlier.
fn Archive.offer(self, edit credit: Place?, place: Place) {
  if credit is some(held) and not @precedes(place, held) { return }
  credit = place
}

// Every tie is broken, so that no answer depends on the order in which hits turn up.
fn Archive.precedes(self, a: Place, b: Place) -> Bool {
  if a.document == b.document { return a.at < b.at }
  a_day = @documents[a.document].day
  b_day = @documents[b.document].day
  a_day < b_day or (a_day == b_day and a.document < b.document)
}
