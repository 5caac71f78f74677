// Stores documents of numbered tokens under their fingerprints, and finds the earliest holder of
// each token of a query.

part proofs/archive

import ./copies
import ./forks { Forks }
import ./postings { Place, Postings }
import ./runs {
  goes_on, is_first_copy, is_first_to_go_on, lends, lends_at, occurs_at, shares, shares_at,
}
import ./winnow { Fingerprint, Scheme, Span }

// A Place has room for this many documents, and this many tokens in each.
pub const max_documents = 1 << 32
pub const max_tokens = 1 << 32

// A lower day is earlier.
pub data Document { day: Int, tokens: List<u32> }

pub type Archive {
  pub readonly scheme: Scheme,
  pub readonly documents: List<Document>,
  postings: Postings,
  forks: List<Forks>,
}
  claim @documents.size <= max_documents
    and every document in @documents { document.tokens.size <= max_tokens }
  claim points_into(@postings, @documents)

  // Each window of each document can be found from its fingerprint.
  claim every number, document in @documents {
    is_indexed(@scheme, @postings, number, document.tokens)
  }

  claim @forks.size == @documents.size and every number, document in @documents {
    @forks[number].are_complete(document.tokens, @scheme.window_length, document.tokens.size)
  }

pub fn Archive.new(scheme: Scheme) -> Archive {
  claim result.scheme == scheme and result.documents.is_empty()

  Archive { scheme, documents: [], postings: Postings.new(), forks: [] }
}

// Adds a document, and returns its number.
pub fn Archive.add(edit self, day: Int, take tokens: List<u32>) -> u32 {
  proved require @documents.size < max_documents and tokens.size <= max_tokens
  claim @scheme == old @scheme
  claim result == old @documents.size
  claim @documents == old @documents + [Document { day, tokens: old tokens }]

  document = u32(@documents.size)
  prints = @scheme.fingerprints(tokens)
  recurring = copies.recurring_hashes(prints)
  post(edit @postings, @scheme, document, tokens, prints, recurring)
  @forks.push(forks_in(@scheme, tokens, prints, recurring))
  @documents.push(Document { day, tokens })
  document
}

fn post(
  edit postings: Postings,
  scheme: Scheme,
  document: u32,
  tokens: [u32],
  prints: [Fingerprint],
  recurring: Set<u32>,
) {
  require tokens.size <= max_tokens
  proved require scheme.are_prints_of(prints, tokens)
  claim is_indexed(scheme, postings, document, tokens)
  claim only_gained(old postings, postings, document, tokens.size)

  // A search only asks for a window's first place, so a span that comes again needn't be stored.
  var seen = Set<Span>()
  for done, print in prints {
    invariant every span in seen {
      any i in 0..done { prints[i].span_in(tokens) == span }
    }

    invariant every i in 0..done { is_span_posted(postings, document, tokens, prints[i]) }

    if recurring.has(print.hash) and not seen.add(print.span_in(tokens)) { continue }
    place = Place { document, at: u32(print.at) }
    postings.add(print.hash, place)
  }
}

fn forks_in(scheme: Scheme, tokens: [u32], prints: [Fingerprint], recurring: Set<u32>) -> Forks {
  proved require tokens.size <= max_tokens and scheme.are_prints_of(prints, tokens)
  proved require copies.has_recurring(recurring, prints)
  claim result.are_complete(tokens, scheme.window_length, tokens.size)

  if tokens.size <= scheme.window_length or recurring.is_empty() { return Forks.empty() }
  Forks.of(tokens, scheme.window_length, copies.first_copies(scheme, tokens, prints, recurring))
}

// Given a document's first place for `size` tokens that fill a window, returns its first place for
// those and then the token, or none if it has no such place.
pub fn Archive.follow(self, place: Place, size: Int, token: u32) -> Place? {
  proved require place.document < @documents.size and size >= @scheme.window_length
  spec source = @documents[place.document].tokens

  proved require is_first_copy(source, place.at, size)
  claim if result is some(next) {
    next.document == place.document and is_first_to_go_on(source, next.at, place.at, size, token)
  } else {
    every from in 0..source.size { not goes_on(source, from, place.at, size, token) }
  }

  at = try @forks[place.document].follow(@documents[place.document].tokens, place.at, size, token)
  Place { ..place, at }
}

// Returns, for each token of the query, the earliest place that holds it as part of a whole shared
// window, or none if there's no such place.
pub fn Archive.credits(self, query: [u32]) -> List<Place?> {
  claim result.size == query.size
  claim @are_earned(result, query)
  claim @are_earliest(result, query)
  claim @go_to_first_holders(result, query)

  var credits = List<Place?>.filled(query.size, none)
  prints = @scheme.fingerprints(query)
  by_hash = prints.group_by(print => print.hash)
  for hash, alike in by_hash {
    invariant credits.size == query.size and @are_earned(credits, query)
    invariant every print in prints {
      _rest.has(print.hash) or @is_settled(credits, query, print.start, print.end)
    }

    prove every print in alike { prints.has(print) and print.hash == hash }
    prove every print in prints {
      if print.hash == hash { alike.has(print) }
    }

    @credit_prints(edit credits, query, hash, alike)
  }

  proof settled_everywhere(self, credits, query, prints)
  proof first_places_are_in_first_holders(self, credits, query)
  credits
}

// Offers the query's tokens the credits that come from its fingerprints with one hash.
fn Archive.credit_prints(
  self,
  edit credits: [Place?],
  query: [u32],
  hash: u32,
  prints: [Fingerprint],
) {
  proved require every print in prints { print.hash == hash and @scheme.is_right(print, query) }
  proved require @are_earned(credits, query)
  claim @are_earned(credits, query) and @are_no_later(credits, old credits)
  claim every print in prints { @is_settled(credits, query, print.start, print.end) }

  hits = @postings.find(hash)

  // A span that comes again is looked up once, or a query that repeats itself would be slow.
  groups = prints.group_by(print => print.span_in(query))

  // A stock phrase has many spans and many hits, so comparing each with each would be slow too.
  // When there are more spans than a hit has windows, it's quicker to look those windows up.
  holders = if groups.size > @scheme.width() { @holders(hash, groups.keys(), hits) } else { none }
  for span, repeats in groups {
    invariant @are_earned(credits, query) and @are_no_later(credits, old credits)
    invariant every print in prints {
      _rest.has(print.span_in(query)) or @is_settled(credits, query, print.start, print.end)
    }

    prove every print in repeats { prints.has(print) and print.span_in(query) == span }
    prove every print in prints {
      if print.span_in(query) == span { repeats.has(print) }
    }

    prove @scheme.is_right(repeats[0], query)
    found = if holders is some(known) {
      @credits_from_holders(span.tokens, known)
    } else {
      @credits_from_hits(span, hits)
    }

    spec before = credits
    for done, print in repeats {
      invariant @are_earned(credits, query) and @are_no_later(credits, before)
      invariant every i in 0..done {
        @is_settled(credits, query, repeats[i].start, repeats[i].end)
      }

      @merge(edit credits, query, print.start, found)
    }
  }
}

// Offers the query's tokens the credits that were found for the span at `start`.
fn Archive.merge(self, edit credits: [Place?], query: [u32], start: Size, found: [Place?]) {
  proved require start + found.size <= query.size and @are_earned(credits, query)
  proved require @are_earned(found, query[start..start + found.size])
  proved require @are_earliest(found, query[start..start + found.size])
  claim @are_earned(credits, query) and @are_no_later(credits, old credits)
  claim @is_settled(credits, query, start, start + found.size)

  for at, credit in found {
    // A credit only ever gives way to an earlier one.
    invariant @are_earned(credits, query) and @are_no_later(credits, old credits)

    if credit is some(place) { @offer(edit credits[start + at], place) }
  }

  proof settled_in_whole(self, credits, found, query, start)
}

// Returns the earliest place that has each window of the spans, or none if no place does.
fn Archive.holders(self, hash: u32, spans: [Span], hits: [Place]) -> Map<[u32], Place?> {
  proved require every span in spans { @scheme.is_chosen(hash, span.at, span.tokens) }
  proved require every place: Place { hits.has(place) == @postings.has(hash, place) }
  claim every span in spans { @has_windows_of(result, span.tokens) }
  claim @are_holders(result) and @are_first_holders(result)

  length = @scheme.window_length
  var holders = Map<[u32], Place?>()
  for done, span in spans {
    invariant every i in 0..done { @has_windows_of(holders, spans[i].tokens) }
    invariant every window, holder in holders {
      holder is none and @scheme.chosen_hash(window) == hash and window.size == length
    }

    spec before = holders
    for start in 0..span.tokens.size - length + 1 {
      invariant every window, _ in before { holders.has(window) }
      invariant every i in 0..start { holders.has(span.tokens[i..i + length]) }

      holders[span.tokens[start..start + length]] = none
    }
  }

  spec wanted = holders
  for done, hit in hits {
    invariant @are_holders(holders) and @have_improved(holders, wanted)
    invariant every i in 0..done { @has_offered(holders, hits[i]) }

    @offer_windows(edit holders, hit)
  }

  proof offers_are_enough(self, holders, hash, hits)
  holders
}

// Offers the place of each window that has the hit's fragment in it, if that window is in
// `holders`.
fn Archive.offer_windows(self, edit holders: Map<[u32], Place?>, hit: Place) {
  proved require is_place(@documents, hit) and @are_holders(holders)
  claim @are_holders(holders) and @have_improved(holders, old holders)
  claim @has_offered(holders, hit)

  length = @scheme.window_length
  source = @documents[hit.document].tokens
  first = max(hit.at - (@scheme.width() - 1), 0)
  for start in first..min(hit.at, source.size - length) + 1 {
    invariant @are_holders(holders) and @have_improved(holders, old holders)
    invariant every from in first..start { @holds_by(holders, hit.document, from) }

    if edit holders.get(source[start..start + length]) is some(holder) {
      @offer(edit holder, Place { document: hit.document, at: u32(start) })
    }
  }
}

// Returns the credits that come from the windows inside one span, given the holder of each.
fn Archive.credits_from_holders(self, tokens: [u32], holders: Map<[u32], Place?>) -> List<Place?> {
  proved require @has_windows_of(holders, tokens)
  proved require @are_holders(holders) and @are_first_holders(holders)
  claim @are_earned(result, tokens)
  claim @are_earliest(result, tokens)

  length = @scheme.window_length
  var credits = List<Place?>.filled(tokens.size, none)
  for start in 0..tokens.size - length + 1 {
    invariant @is_settled(credits, tokens, 0, start + length - 1)

    holder = holders[tokens[start..start + length]] else continue
    @credit_window(edit credits, tokens, start, holder)
  }

  credits
}

// Offers each token of the window at `start` its place in the window's holder.
fn Archive.credit_window(self, edit credits: [Place?], tokens: [u32], start: Size, holder: Place) {
  proved require holder.document < @documents.size and @are_earned(credits, tokens)
  proved require shares_at(
    @documents[holder.document].tokens,
    holder.at - start,
    tokens,
    start,
    @scheme.window_length,
  )
  claim @are_earned(credits, tokens) and @are_no_later(credits, old credits)
  claim @all_beat(credits, start, start + @scheme.window_length, holder.document, holder.at - start)

  for i in 0..@scheme.window_length {
    @offer(edit credits[start + i], Place { ..holder, at: u32(holder.at + i) })
  }
}

// Returns the credits that come from the windows inside one span, by comparing it with each hit.
fn Archive.credits_from_hits(self, span: Span, hits: [Place]) -> List<Place?> {
  proved require @scheme.is_chosen(span.hash, span.at, span.tokens)
  proved require every place: Place { hits.has(place) == @postings.has(span.hash, place) }
  claim @are_earned(result, span.tokens)
  claim @are_earliest(result, span.tokens)

  var credits = List<Place?>.filled(span.tokens.size, none)

  // Once a hit holds the whole span, no later one can get any credit, so those aren't even read.
  var whole: Place? = none
  for done, hit in hits {
    invariant every i in 0..done { @has_counted(credits, span, hits[i]) }
    invariant if whole is some(best) {
      best.document < @documents.size
        and @all_beat(credits, 0, credits.size, best.document, best.at - span.at)
    }

    if whole is some(best) and @precedes(best, hit) { continue }
    if @credit_hit(edit credits, span, hit) { whole = hit }
  }

  proof hits_are_enough(self, credits, span, hits)
  credits
}

// Lines up the span's fragment with the hit, and credits the equal tokens around it if they fill a
// window. Only tokens are compared, so a hit that comes from a collision credits nothing false.
// Returns whether the hit holds the whole span.
fn Archive.credit_hit(self, edit credits: [Place?], span: Span, hit: Place) -> Bool {
  proved require span.at < span.tokens.size and is_place(@documents, hit)
  proved require @are_earned(credits, span.tokens)
  claim @are_earned(credits, span.tokens) and @are_no_later(credits, old credits)
  claim @has_counted(credits, span, hit)
  claim if result {
    @all_beat(credits, 0, credits.size, hit.document, hit.at - span.at)
  }

  source = @documents[hit.document].tokens
  before = span.tokens[..span.at].common_suffix(source[..hit.at]).size
  after = span.tokens[span.at..].common_prefix(source[hit.at..]).size
  proof longest_run(source, hit.at, span.tokens, span.at, before, after, @scheme.window_length)
  if before + after < @scheme.window_length { return false }

  for i in span.at - before..span.at + after {
    @offer(edit credits[i], Place { document: hit.document, at: u32(hit.at + i - span.at) })
  }

  before + after == span.tokens.size
}

// Keeps whichever of the two places is earlier.
fn Archive.offer(self, edit credit: Place?, place: Place) {
  proved require place.document < @documents.size
  proved require if credit is some(held) { held.document < @documents.size }

  if credit is some(held) and not @precedes(place, held) { return }
  credit = place
}

// Every tie is broken, so that no answer depends on the order in which hits turn up.
fn Archive.precedes(self, a: Place, b: Place) -> Bool {
  proved require a.document < @documents.size and b.document < @documents.size

  if a.document == b.document { return a.at < b.at }
  a_day = @documents[a.document].day
  b_day = @documents[b.document].day
  a_day < b_day or (a_day == b_day and a.document < b.document)
}

// The claims are written in terms of these definitions, which are never compiled.

pub spec fn is_place(documents: [Document], place: Place) -> Bool {
  place.document < documents.size and place.at < documents[place.document].tokens.size
}

// Whether document a is b, or has an earlier day, or has the same day and was added first.
pub spec fn is_no_later(documents: [Document], a: Int, b: Int) -> Bool {
  0 <= a < documents.size
    and 0 <= b < documents.size
    and (documents[a].day < documents[b].day or (documents[a].day == documents[b].day and a <= b))
}

// Whether a credit goes to an earlier document, or to the given one at `at` or before it.
pub spec fn Archive.beats(self, credit: Place?, document: Int, at: Int) -> Bool {
  credit is some(place)
    and is_no_later(@documents, place.document, document)
    and (place.document != document or place.at <= at)
}

// Whether a place has the token query[at], as part of a window that's shared with the query.
pub spec fn Archive.is_earned(self, place: Place, query: [u32], at: Int) -> Bool {
  0 <= at < query.size
    and is_place(@documents, place)
    and @documents[place.document].tokens[place.at] == query[at]
    and lends_at(@documents[place.document].tokens, place.at - at, query, at, @scheme.window_length)
}

pub spec fn Archive.are_earned(self, credits: [Place?], query: [u32]) -> Bool {
  credits.size == query.size and every at in 0..credits.size {
    if credits[at] is some(place) { @is_earned(place, query, at) }
  }
}

// Whether each token that a place shares a window over is credited to it or to an earlier one.
pub spec fn Archive.are_earliest(self, credits: [Place?], query: [u32]) -> Bool {
  credits.size == query.size and every number in 0..@documents.size {
    every shift in -query.size..@documents[number].tokens.size {
      every at in 0..query.size {
        if lends_at(@documents[number].tokens, shift, query, at, @scheme.window_length) {
          @beats(credits[at], number, at + shift)
        }
      }
    }
  }
}

// The same of whole documents.
pub spec fn Archive.go_to_first_holders(self, credits: [Place?], query: [u32]) -> Bool {
  credits.size == query.size and every number in 0..@documents.size {
    every at in 0..query.size {
      if lends(@documents[number].tokens, query, at, @scheme.window_length) {
        credits[at] is some(place) and is_no_later(@documents, place.document, number)
      }
    }
  }
}
