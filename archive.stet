// Stores documents of numbered tokens under their fingerprints, and finds the earliest holder of
// each window of a query.
//
// Where a function takes `only`, that's the one document to look in, or none to look in them all.

part proofs/archive

import splitmix
import ./budgets { Budget, batch_size }
import ./forks { Forks }
import ./indexing { is_findable, is_indexed }
import ./matches { Match }
import ./postings { Place, Postings, max_documents, max_tokens }
import ./regions { Region }
import ./runs { goes_on, is_first_copy, is_first_to_go_on, occurs, occurs_at }
import ./windows { WindowTable }
import ./winnow { Fingerprint, Scheme, Span }

// A lower day is earlier.
pub data Document { day: Int, tokens: List<u32> }

pub type Archive {
  pub readonly scheme: Scheme,
  pub readonly documents: List<Document>,
  postings: Postings,
  forks: List<Forks>,

  // Until a document is extended, the postings are in the order of their documents. Keeping them so
  // afterwards would make an extension move the postings of every later document.
  is_extended: Bool = false,
}
  claim @documents.size <= max_documents
    and every document in @documents { document.tokens.size <= max_tokens }
  claim points_into(@postings, @documents)

  // Each window of each document can be found from its fingerprint.
  claim every number, document in @documents {
    is_indexed(@scheme, @postings, number, document.tokens)
  }

  claim @forks.size == @documents.size and every number, document in @documents {
    @forks[number].are_complete(document.tokens, @scheme.window_length, document.tokens.size)
  }

pub fn Archive.new(scheme: Scheme) -> Archive {
  claim result.scheme == scheme and result.documents.is_empty()

  Archive { scheme, documents: [], postings: Postings.new(), forks: [] }
}

// Adds a document, and returns its number.
pub fn Archive.add(edit self, day: Int, take tokens: List<u32>) -> u32 {
  proved require @documents.size < max_documents and tokens.size <= max_tokens
  claim @scheme == old @scheme
  claim result == old @documents.size
  claim @documents == old @documents + [Document { day, tokens: old tokens }]

  document = u32(@documents.size)
  @forks.push(indexing.index(edit @postings, @scheme, document, tokens, old_windows: 0))
  @documents.push(Document { day, tokens })
  document
}

// Adds tokens to the end of a document. This reads all of that document, and none of the others.
pub fn Archive.extend(edit self, document: Size, more: [u32]) {
  proved require document < @documents.size
    and @documents[document].tokens.size + more.size <= max_tokens
  claim @scheme == old @scheme and @documents.size == old @documents.size
  claim every number, before in old @documents {
    @documents[number].day == before.day
      and @documents[number].tokens
        == if number == document { before.tokens + more } else { before.tokens }
  }

  edit tokens = @documents[document].tokens
  old_windows = @scheme.window_count(tokens.size)

  // Spare room could double the memory that the tokens take.
  tokens.reserve_exact(more.size)
  tokens.extend(more)
  if @scheme.window_count(tokens.size) == old_windows { return }

  @forks[document] = indexing.index(edit @postings, @scheme, u32(document), tokens, old_windows)
  @is_extended = true
}

// Given a document's first place for `size` tokens that fill a window, returns its first place for
// those and then the token, or none if it has no such place.
pub fn Archive.follow(self, place: Place, size: Int, token: u32) -> Place? {
  proved require place.document < @documents.size and size >= @scheme.window_length
  spec source = @documents[place.document].tokens

  proved require is_first_copy(source, place.at, size)
  claim if result is some(next) {
    next.document == place.document and is_first_to_go_on(source, next.at, place.at, size, token)
  } else {
    every from in 0..source.size { not goes_on(source, from, place.at, size, token) }
  }

  at = try @forks[place.document].follow(@documents[place.document].tokens, place.at, size, token)
  Place { ..place, at }
}

// Returns the holder of each window of the query, which is the earliest place that has it, or none
// if no place does.
pub fn Archive.holders(self, query: [u32], only: Int? = none) -> List<Place?> {
  claim @are_holders(result, query, only)

  var holders = List<Place?>.filled(@scheme.window_count(query.size), none)
  prints = @scheme.fingerprints(query)
  by_hash = prints.group_by(print => print.hash)
  var crowded = Set<u32>()
  for hash, alike in by_hash {
    invariant every print in prints {
      _rest.has(print.hash)
        or crowded.has(print.hash)
        or @is_settled(holders, query, print.start, print.end, only)
    }

    prove every print in alike { prints.has(print) and print.hash == hash }

    if not @settle_prints(edit holders, query, hash, alike, only) { crowded.add(hash) }
  }

  // One scan does for all the crowded hashes, since their hits are often in the same text.
  @settle_by_scan(edit holders, query, prints, crowded, only)
  holders
}

// Fills in the holders of the windows whose fingerprints have one hash. Returns false, with
// some left to do, if the hash is crowded.
fn Archive.settle_prints(
  self,
  edit holders: [Place?],
  query: [u32],
  hash: u32,
  prints: [Fingerprint],
  only: Int?,
) -> Bool {
  proved require every print in prints { print.hash == hash and @scheme.is_right(print, query) }
  proved require holders.size == @scheme.window_count(query.size)
  claim @only_settled(old holders, holders, query, only)
  claim if result {
    every print in prints { @is_settled(holders, query, print.start, print.end, only) }
  }

  hits = with_sample_first(@hits(hash, only))
  var budget = Budget.of(@scheme, prints, hits.size) else return false

  // A span that comes again is looked up once, or a query that repeats itself would be slow.
  groups = winnow.group_by_span(prints, query)
  var seekers = groups.map((span, repeats) => Seeker {
    span,
    repeats,
    holders: List.filled(@scheme.window_count(span.tokens.size), none),
  })

  prove every seeker in seekers { @is_sound(seeker, only) and seeker.span.hash == hash }
  spec started = seekers
  if not @compare_all(edit seekers, hits, edit budget, proof_only(only)) { return false }

  for done, seeker in seekers {
    invariant @only_settled(old holders, holders, query, only)
    invariant every i in 0..done {
      every print in seekers[i].repeats {
        @is_settled(holders, query, print.start, print.end, only)
      }
    }

    proof hits_are_enough(self, seeker.holders, seeker.span, hits, only)
    prove every print in seeker.repeats {
      prints.has(print) and print.span_in(query) == seeker.span
    }

    @settle(edit holders, query, seeker.repeats, seeker.holders, proof_only(only))
  }

  prove every print in prints {
    any seeker in started { seeker.repeats.has(print) }
  }

  true
}

// A hit is only passed over once an earlier one has been seen, so if they came latest first, all
// would be read. Sorting them takes several times as long as passing over them. But few are earlier
// than the earliest of a random sample, whatever their order.
fn with_sample_first(take hits: List<Place>) -> List<Place> {
  claim every place: Place { result.has(place) == (old hits).has(place) }

  size = hits.size.isqrt()
  if size < 2 { return hits }

  // It starts with the first hit, which is usually the earliest.
  sample = List.filled_by(
    size,
    i => hits[if i == 0 { 0 } else { Int(splitmix.mix(u64(i)) % u64(hits.size)) }],
  )
  sample + hits
}

// Returns the places whose fingerprints have the hash, in the order that they were posted.
fn Archive.hits(self, hash: u32, only: Int?) -> List<Place> {
  claim @are_hits(result, hash, only)

  var hits = @postings.find(hash)
  if only is some(document) { hits.retain(hit => hit.document == document) }
  hits
}

// Returns all of those places in the order of their documents. No answer depends on that order, but
// a list skips many hits because of it.
pub fn Archive.hits_by_document(self, hash: u32) -> List<Place> {
  claim @are_hits(result, hash, none)

  var hits = @hits(hash, none)
  if @is_extended { hits.sort_by_int(hit => hit.document) }
  hits
}

// Fills in the holders that were found for one span, at each fingerprint that has it.
fn Archive.settle(
  self,
  edit holders: [Place?],
  query: [u32],
  prints: [Fingerprint],
  found: [Place?],
  only: ProofOnly<Int?>,
) {
  proved require every print in prints {
    print.start <= print.end <= query.size
      and @are_holders(found, query[print.start..print.end], only)
  }

  proved require holders.size == @scheme.window_count(query.size)
  claim @only_settled(old holders, holders, query, only)
  claim every print in prints { @is_settled(holders, query, print.start, print.end, only) }

  for print in prints {
    for at, holder in found { holders[print.start + at] = holder }
  }
}

// Fills in the holders of the windows whose fingerprints have any of the hashes, by reading the
// text around their hits.
fn Archive.settle_by_scan(
  self,
  edit holders: [Place?],
  query: [u32],
  prints: [Fingerprint],
  hashes: Set<u32>,
  only: Int?,
) {
  proved require @scheme.are_prints_of(prints, query)
  proved require holders.size == @scheme.window_count(query.size)
  claim @only_settled(old holders, holders, query, only)
  claim every print in prints {
    if hashes.has(print.hash) { @is_settled(holders, query, print.start, print.end, only) }
  }

  if hashes.is_empty() or holders.is_empty() { return }

  var (table, numbers) = WindowTable.of(@scheme, query, prints, hashes)
  var found = List<Place?>.filled(table.starts.size, none)
  around = @regions(hashes, only)
  for done, region in around {
    invariant every i in 0..done { @has_scanned(found, table, around[i]) }

    @offer_region(edit found, edit table, region, proof_only(only))
  }

  prove every start in 0..numbers.size {
    if numbers[start] is some(number) {
      number < found.size
        and @has_window(found[number], query[start..start + @scheme.window_length])
        and @is_first_holder(found[number], query[start..start + @scheme.window_length], only)
    }
  } by {
    if numbers[start] is some(number) {
      scan_is_enough(
        self,
        found,
        table,
        around,
        hashes,
        only,
        number,
        query[start..start + @scheme.window_length],
      )
    }
  }

  prove every print in prints {
    every start in print.start..=print.end - @scheme.window_length {
      if hashes.has(print.hash) { numbers[start] is not none }
    }
  } by {
    prove table.is_numbered(numbers, hashes, start)
  }

  for start, number in numbers {
    if number is some(known) { holders[start] = found[known] }
  }
}

// Offers the place of each window in the region, if it's in the table. `holders` goes by the
// table's numbers.
fn Archive.offer_region(
  self,
  edit holders: [Place?],
  edit table: WindowTable,
  region: Region,
  only: ProofOnly<Int?>,
) {
  proved require region.is_in(@documents) and is_searched(region.document, only)
  proved require table.scheme == @scheme and @have_numbered_windows(holders, table, only)
  claim @have_numbered_windows(holders, table, only) and @are_no_later(holders, old holders)
  claim @has_scanned(holders, table, region)

  source = @documents[region.document].tokens
  numbers = table.numbers_in(source[region.start..region.end])

  for at, number in numbers {
    invariant @have_numbered_windows(holders, table, only) and @are_no_later(holders, old holders)
    invariant every i in 0..at {
      if numbers[i] is some(done) { @beats(holders[done], region.document, region.start + i) }
    }

    known = number else continue
    @offer(edit holders[known], Place { document: region.document, at: u32(region.start + at) })
  }
}

// Returns regions that have each document's first copy of each window whose fingerprint has one of
// the hashes.
pub fn Archive.regions(self, hashes: Set<u32>, only: Int?) -> List<Region> {
  claim @are_regions(result, hashes, only)

  var hits = List<Place>()
  for hash in hashes {
    invariant every hit in hits {
      is_place(@documents, hit) and is_searched(hit.document, only)
    }

    hits.append(@hits(hash, only))
  }

  hits.sort_by(hit => (hit.document, hit.at))
  found = regions.around(hits, @documents, @scheme)
  proof regions_are_enough(self, found, hits, hashes, only)
  found
}

// What the hits so far have shown about one span.
type Seeker {
  span: Span,

  // The query's fingerprints that have the span.
  repeats: [Fingerprint],

  // The earliest place so far for each of its windows.
  holders: List<Place?>,

  // A hit that has all of it, and the longest matches that have less.
  whole: Place? = none,
  known: List<Match> = [],
}

// Compares each span with each hit. Returns false, with some left to do, if the budget runs out.
fn Archive.compare_all(
  self,
  edit seekers: [Seeker],
  hits: [Place],
  edit budget: Budget,
  only: ProofOnly<Int?>,
) -> Bool {
  proved require every hit in hits {
    is_place(@documents, hit) and is_searched(hit.document, only)
  }

  proved require every seeker in seekers { @is_sound(seeker, only) }
  claim if result {
    every i in 0..seekers.size { @has_compared(seekers[i], (old seekers)[i], hits, only) }
  }

  var done: Size = 0
  while done < hits.size {
    invariant done <= hits.size and every i in 0..seekers.size {
      @has_compared(seekers[i], (old seekers)[i], hits[..done], only)
    }

    batch = hits[done..].first_items(batch_size)
    budget.start_batch(@scheme, batch, seekers.size)
    for at in 0..seekers.size {
      invariant every i in 0..at {
        @has_compared(seekers[i], (old seekers)[i], hits[..done + batch.size], only)
      }

      invariant every i in at..seekers.size {
        @has_compared(seekers[i], (old seekers)[i], hits[..done], only)
      }

      if budget.is_spent() { return false }
      @compare_hits(edit seekers[at], batch, edit budget, only)
    }

    done += batch.size
  }

  true
}

// Offers each hit's place to the span's windows that it has.
fn Archive.compare_hits(
  self,
  edit seeker: Seeker,
  hits: [Place],
  edit budget: Budget,
  only: ProofOnly<Int?>,
) {
  proved require every hit in hits {
    is_place(@documents, hit) and is_searched(hit.document, only)
  }

  proved require @is_sound(seeker, only)
  claim @has_compared(seeker, old seeker, hits, only)
  claim @are_no_later(seeker.holders, old seeker.holders)

  length = @scheme.window_length
  span = seeker.span
  for done, hit in hits {
    // A hit that's skipped still counts, since an earlier one has all that it could.
    invariant every i in 0..done { @has_counted(seeker.holders, span, hits[i]) }
    invariant @is_sound(seeker, only) and @are_no_later(seeker.holders, old seeker.holders)

    // Once a hit has the whole span, no later one can hold any of it, so those aren't even read.
    if seeker.whole is some(best) and @precedes(best, hit) { continue }

    // Nor can one that has no more than a known match, if it's later or that fills no window.
    source = @documents[hit.document].tokens
    budget.pay_for_look()
    if seeker.known.any(best => {
      (best.size() < length or @precedes(best.hit, hit)) and best.bounds(span, source, hit)
    }) {
      continue
    }

    found = Match.of(span, source, hit)
    budget.pay_for_match(found, length)
    @offer_match(edit seeker.holders, span, found)
    if found.size() == span.tokens.size {
      seeker.whole = hit
    } else {
      matches.remember(edit seeker.known, found)
    }
  }
}

// Offers a place to each window that the match fills.
fn Archive.offer_match(self, edit holders: [Place?], span: Span, found: Match) {
  proved require found.is_in(span) and is_place(@documents, found.hit)
  proved require occurs_at(
    @documents[found.hit.document].tokens,
    found.hit.at - span.at + found.start,
    span.tokens[found.start..found.end],
  )
  proved require @have_windows(holders, span.tokens)
  claim @have_windows(holders, span.tokens) and @are_no_later(holders, old holders)
  claim @has_offered_match(holders, span, found)
  claim every at, holder in holders {
    holder == (old holders)[at] or holder?.document == found.hit.document
  }

  for start in found.start..found.end - @scheme.window_length + 1 {
    @offer(edit holders[start], Place { ..found.hit, at: u32(found.hit.at + start - span.at) })
  }
}

// Keeps whichever of the two places is earlier.
fn Archive.offer(self, edit holder: Place?, place: Place) {
  proved require place.document < @documents.size
  proved require if holder is some(held) { held.document < @documents.size }

  if holder is some(held) and not @precedes(place, held) { return }
  holder = place
}

// Every tie is broken, so that no answer depends on the order in which hits turn up.
fn Archive.precedes(self, a: Place, b: Place) -> Bool {
  proved require a.document < @documents.size and b.document < @documents.size

  if a.document == b.document { a.at < b.at } else { @is_earlier(a.document, b.document) }
}

pub fn Archive.is_earlier(self, a: u32, b: u32) -> Bool {
  proved require a < @documents.size and b < @documents.size

  @documents[a].day < @documents[b].day or (@documents[a].day == @documents[b].day and a < b)
}

// The claims are written in terms of these definitions, which are never compiled.

pub spec fn is_searched(document: Int, only: Int?) -> Bool { only is none or only == document }

pub spec fn is_place(documents: [Document], place: Place) -> Bool {
  place.document < documents.size and place.at < documents[place.document].tokens.size
}

pub spec fn is_within(holder: Place?, only: Int?) -> Bool {
  place = holder else return true
  is_searched(place.document, only)
}

pub spec fn Archive.are_hits(self, hits: [Place], hash: u32, only: Int?) -> Bool {
  every place: Place {
    hits.has(place) == (@postings.has(hash, place) and is_searched(place.document, only))
  }
}

// Whether a region has the window in the document, at `latest` or before it.
pub spec fn Archive.is_in_region(
  self,
  around: [Region],
  document: Int,
  window: [u32],
  latest: Int,
) -> Bool {
  0 <= document < @documents.size and any region in around {
    region.document == document and any from in region.start..=region.end - window.size {
      from <= latest and occurs_at(@documents[document].tokens, from, window)
    }
  }
}

pub spec fn Archive.are_regions(self, around: [Region], hashes: Set<u32>, only: Int?) -> Bool {
  length = @scheme.window_length
  (every region in around {
    region.is_in(@documents) and is_searched(region.document, only)
  })
    and every number, document in @documents {
      every from in 0..=document.tokens.size - length {
        if is_searched(number, only)
            and hashes.has(@scheme.chosen_hash(document.tokens[from..from + length])) {
          @is_in_region(around, number, document.tokens[from..from + length], from)
        }
      }
    }
}

// Whether document a is b, or has an earlier day, or has the same day and was added first.
pub spec fn is_no_later(documents: [Document], a: Int, b: Int) -> Bool {
  0 <= a < documents.size
    and 0 <= b < documents.size
    and (documents[a].day < documents[b].day or (documents[a].day == documents[b].day and a <= b))
}

// Whether a holder is in an earlier document, or in the given one at `at` or before it.
pub spec fn Archive.beats(self, holder: Place?, document: Int, at: Int) -> Bool {
  holder is some(place)
    and is_no_later(@documents, place.document, document)
    and (place.document != document or place.at <= at)
}

// Whether a place, if there is one, has the window.
pub spec fn Archive.has_window(self, holder: Place?, window: [u32]) -> Bool {
  place = holder else return true
  place.document < @documents.size
    and occurs_at(@documents[place.document].tokens, place.at, window)
}

// Whether the holder is in a document that's searched, and no place in those has the window before
// it.
pub spec fn Archive.is_first_holder(self, holder: Place?, window: [u32], only: Int?) -> Bool {
  is_within(holder, only) and every number, document in @documents {
    every from in 0..document.tokens.size {
      if is_searched(number, only) and occurs_at(document.tokens, from, window) {
        @beats(holder, number, from)
      }
    }
  }
}

// Whether holders[start] is the earliest place that has the window at query[start].
pub spec fn Archive.is_holder(
  self,
  holders: [Place?],
  query: [u32],
  start: Int,
  only: Int?,
) -> Bool {
  end = start + @scheme.window_length
  0 <= start < holders.size
    and end <= query.size
    and @has_window(holders[start], query[start..end])
    and @is_first_holder(holders[start], query[start..end], only)
}

pub spec fn Archive.are_holders(self, holders: [Place?], query: [u32], only: Int?) -> Bool {
  holders.size == max(query.size - @scheme.window_length + 1, 0)
    and every start in 0..holders.size { @is_holder(holders, query, start, only) }
}
