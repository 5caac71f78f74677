// Stores documents of numbered tokens under their fingerprints, and finds the earliest holder of
// each token of a query.

part proofs/archive

import ./postings { Place, Postings }
import ./runs { lends, lends_at, occurs_at, shares, shares_at }
import ./winnow { Fingerprint, Scheme, Span }

// A Place has room for this many documents, and this many tokens in each.
pub const max_documents = 1 << 32
pub const max_tokens = 1 << 32

// A lower day is earlier.
pub data Document { day: Int, tokens: List<u32> }

pub type Archive {
  pub readonly scheme: Scheme,
  pub readonly documents: List<Document>,
  postings: Postings,
}
  claim @documents.size <= max_documents
    and every document in @documents { document.tokens.size <= max_tokens }
  claim points_into(@postings, @documents)

  // Each window of each document can be found from its fingerprint.
  claim every number, document in @documents {
    is_indexed(@scheme, @postings, number, document.tokens)
  }

pub fn Archive.new(scheme: Scheme) -> Archive {
  claim result.scheme == scheme and result.documents.is_empty()

  Archive { scheme, documents: [], postings: Postings.new() }
}

// Adds a document, and returns its number.
pub fn Archive.add(edit self, day: Int, take tokens: List<u32>) -> u32 {
  proved require @documents.size < max_documents and tokens.size <= max_tokens
  claim @scheme == old @scheme
  claim result == old @documents.size
  claim @documents == old @documents + [Document { day, tokens: old tokens }]

  document = u32(@documents.size)
  post(edit @postings, @scheme, document, tokens)
  @documents.push(Document { day, tokens })
  document
}

fn post(edit postings: Postings, scheme: Scheme, document: u32, tokens: [u32]) {
  require tokens.size <= max_tokens
  claim is_indexed(scheme, postings, document, tokens)
  claim only_gained(old postings, postings, document, tokens.size)

  // Credit goes to the first place in a document, so a span that comes again needn't be stored.
  var seen = Set<Span>()
  prints = scheme.fingerprints(tokens)
  for done, print in prints {
    invariant every span in seen {
      any i in 0..done { prints[i].span_in(tokens) == span }
    }

    invariant every i in 0..done { is_span_posted(postings, document, tokens, prints[i]) }

    if not seen.add(print.span_in(tokens)) { continue }
    place = Place { document, at: u32(print.at) }
    postings.add(print.hash, place)
  }
}

// Returns, for each token of the query, the earliest place that holds it as part of a whole shared
// window, or none if there's no such place.
pub fn Archive.credits(self, query: [u32]) -> List<Place?> {
  claim result.size == query.size
  claim @are_earned(result, query)
  claim @are_earliest(result, query)
  claim @go_to_first_holders(result, query)

  var credits = List<Place?>.filled(query.size, none)

  // A span that comes again is looked up once, or a query that repeats itself would be slow.
  prints = @scheme.fingerprints(query)
  groups = prints.group_by(print => print.span_in(query))
  for span, repeats in groups {
    invariant credits.size == query.size and @are_earned(credits, query)
    invariant every print in prints {
      _rest.has(print.span_in(query)) or @is_settled(credits, query, print.start, print.end)
    }

    prove every print in repeats { prints.has(print) and print.span_in(query) == span }
    prove every print in prints {
      if print.span_in(query) == span { repeats.has(print) }
    }

    prove @scheme.is_right(repeats[0], query)
    found = @span_credits(span)
    spec before = credits
    for done, print in repeats {
      invariant @are_earned(credits, query) and @are_no_later(credits, before)
      invariant every i in 0..done {
        @is_settled(credits, query, repeats[i].start, repeats[i].end)
      }

      @merge(edit credits, query, print.start, found)
    }
  }

  proof settled_everywhere(self, credits, query, prints)
  proof first_places_are_in_first_holders(self, credits, query)
  credits
}

// Offers the query's tokens the credits that were found for the span at `start`.
fn Archive.merge(self, edit credits: [Place?], query: [u32], start: Size, found: [Place?]) {
  proved require start + found.size <= query.size and @are_earned(credits, query)
  proved require @are_earned(found, query[start..start + found.size])
  proved require @are_earliest(found, query[start..start + found.size])
  claim @are_earned(credits, query) and @are_no_later(credits, old credits)
  claim @is_settled(credits, query, start, start + found.size)

  for at, credit in found {
    // A credit only ever gives way to an earlier one.
    invariant @are_earned(credits, query) and @are_no_later(credits, old credits)

    if credit is some(place) { @offer(edit credits[start + at], place) }
  }

  proof settled_in_whole(self, credits, found, query, start)
}

// Returns the credits that come from the windows inside one span.
fn Archive.span_credits(self, span: Span) -> List<Place?> {
  proved require @scheme.is_chosen(span.hash, span.at, span.tokens)
  claim @are_earned(result, span.tokens)
  claim @are_earliest(result, span.tokens)

  var credits = List<Place?>.filled(span.tokens.size, none)

  // Once a hit holds the whole span, no later one can get any credit, so those aren't even read.
  var whole: Place? = none
  hits = @postings.find(span.hash)
  for done, hit in hits {
    invariant every i in 0..done { @has_counted(credits, span, hits[i]) }
    invariant if whole is some(best) {
      best.document < @documents.size
        and @all_beat(credits, 0, credits.size, best.document, best.at - span.at)
    }

    if whole is some(best) and @precedes(best, hit) { continue }
    if @credit_hit(edit credits, span, hit) { whole = hit }
  }

  proof hits_are_enough(self, credits, span, hits)
  credits
}

// Lines up the span's fragment with the hit, and credits the equal tokens around it if they fill a
// window. Only tokens are compared, so a hit that comes from a collision credits nothing false.
// Returns whether the hit holds the whole span.
fn Archive.credit_hit(self, edit credits: [Place?], span: Span, hit: Place) -> Bool {
  proved require span.at < span.tokens.size and is_place(@documents, hit)
  proved require @are_earned(credits, span.tokens)
  claim @are_earned(credits, span.tokens) and @are_no_later(credits, old credits)
  claim @has_counted(credits, span, hit)
  claim if result {
    @all_beat(credits, 0, credits.size, hit.document, hit.at - span.at)
  }

  source = @documents[hit.document].tokens
  before = span.tokens[..span.at].common_suffix(source[..hit.at]).size
  after = span.tokens[span.at..].common_prefix(source[hit.at..]).size
  proof longest_run(source, hit.at, span.tokens, span.at, before, after, @scheme.window_length)
  if before + after < @scheme.window_length { return false }

  for i in span.at - before..span.at + after {
    @offer(edit credits[i], Place { document: hit.document, at: u32(hit.at + i - span.at) })
  }

  before + after == span.tokens.size
}

// Keeps whichever of the two places is earlier.
fn Archive.offer(self, edit credit: Place?, place: Place) {
  proved require place.document < @documents.size
  proved require if credit is some(held) { held.document < @documents.size }

  if credit is some(held) and not @precedes(place, held) { return }
  credit = place
}

// Every tie is broken, so that no answer depends on the order in which hits turn up.
fn Archive.precedes(self, a: Place, b: Place) -> Bool {
  proved require a.document < @documents.size and b.document < @documents.size

  if a.document == b.document { return a.at < b.at }
  a_day = @documents[a.document].day
  b_day = @documents[b.document].day
  a_day < b_day or (a_day == b_day and a.document < b.document)
}

// The claims are written in terms of these definitions, which are never compiled.

pub spec fn is_place(documents: [Document], place: Place) -> Bool {
  place.document < documents.size and place.at < documents[place.document].tokens.size
}

// Whether document a is b, or has an earlier day, or has the same day and was added first.
pub spec fn is_no_later(documents: [Document], a: Int, b: Int) -> Bool {
  0 <= a < documents.size
    and 0 <= b < documents.size
    and (documents[a].day < documents[b].day or (documents[a].day == documents[b].day and a <= b))
}

// Whether a credit goes to an earlier document, or to the given one at `at` or before it.
pub spec fn Archive.beats(self, credit: Place?, document: Int, at: Int) -> Bool {
  credit is some(place)
    and is_no_later(@documents, place.document, document)
    and (place.document != document or place.at <= at)
}

// Whether a place has the token query[at], as part of a window that's shared with the query.
pub spec fn Archive.is_earned(self, place: Place, query: [u32], at: Int) -> Bool {
  0 <= at < query.size
    and is_place(@documents, place)
    and @documents[place.document].tokens[place.at] == query[at]
    and lends_at(@documents[place.document].tokens, place.at - at, query, at, @scheme.window_length)
}

pub spec fn Archive.are_earned(self, credits: [Place?], query: [u32]) -> Bool {
  credits.size == query.size and every at in 0..credits.size {
    if credits[at] is some(place) { @is_earned(place, query, at) }
  }
}

// Whether each token that a place shares a window over is credited to it or to an earlier one.
pub spec fn Archive.are_earliest(self, credits: [Place?], query: [u32]) -> Bool {
  credits.size == query.size and every number in 0..@documents.size {
    every shift in -query.size..@documents[number].tokens.size {
      every at in 0..query.size {
        if lends_at(@documents[number].tokens, shift, query, at, @scheme.window_length) {
          @beats(credits[at], number, at + shift)
        }
      }
    }
  }
}

// The same of whole documents.
pub spec fn Archive.go_to_first_holders(self, credits: [Place?], query: [u32]) -> Bool {
  credits.size == query.size and every number in 0..@documents.size {
    every at in 0..query.size {
      if lends(@documents[number].tokens, query, at, @scheme.window_length) {
        credits[at] is some(place) and is_no_later(@documents, place.document, number)
      }
    }
  }
}
