// Finds the holder of each window of a query, which is the earliest place that has it.

part proofs/holders

import splitmix
import ./archive { Archive, is_no_later, is_place, is_searched, window_has_hit }
import ./budgets { Budget, batch_size }
import ./matches { Match }
import ./postings { Place }
import ./regions { Region, are_regions, is_in_region, regions_to_scan }
import ./runs { occurs_at }
import ./windows { WindowTable }
import ./winnow { Fingerprint, Span }

// Returns the holder of each window of the query, which is the earliest place that has it, or none
// if no place does.
pub fn find_holders(archive: Archive, query: [u32], only: Int? = none) -> List<Place?> {
  claim are_holders(archive, result, query, only)

  var holders = List<Place?>.filled(archive.scheme.window_count(query.size), none)
  prints = archive.scheme.fingerprints(query)
  by_hash = prints.group_by(print => print.hash)
  var crowded = Set<u32>()
  for hash, alike in by_hash {
    invariant every print in prints {
      _rest.has(print.hash)
        or crowded.has(print.hash)
        or is_settled(archive, holders, query, print.start, print.end, only)
    }

    prove every print in alike { prints.has(print) and print.hash == hash }

    if not settle_prints(archive, edit holders, query, hash, alike, only) { crowded.add(hash) }
  }

  // One scan does for all the crowded hashes, since their hits are often in the same text.
  settle_by_scan(archive, edit holders, query, prints, crowded, only)
  holders
}

// Fills in the holders of the windows whose fingerprints have one hash. Returns false, with
// some left to do, if the hash is crowded.
fn settle_prints(
  archive: Archive,
  edit holders: [Place?],
  query: [u32],
  hash: u32,
  prints: [Fingerprint],
  only: Int?,
) -> Bool {
  proved require every print in prints {
    print.hash == hash and archive.scheme.is_right(print, query)
  }

  proved require holders.size == archive.scheme.window_count(query.size)
  claim only_settled(archive, old holders, holders, query, only)
  claim if result {
    every print in prints {
      is_settled(archive, holders, query, print.start, print.end, only)
    }
  }

  hits = with_sample_first(archive.hits(hash, only))
  var budget = Budget.of(archive.scheme, prints, hits.size) else return false

  // A span that comes again is looked up once, or a query that repeats itself would be slow.
  groups = winnow.group_by_span(prints, query)
  var seekers = groups.map((span, repeats) => Seeker {
    span,
    repeats,
    holders: List.filled(archive.scheme.window_count(span.tokens.size), none),
  })

  prove every seeker in seekers { is_sound(archive, seeker, only) and seeker.span.hash == hash }
  spec started = seekers
  if not compare_all(archive, edit seekers, hits, edit budget, proof_only(only)) { return false }

  for done, seeker in seekers {
    invariant only_settled(archive, old holders, holders, query, only)
    invariant every i in 0..done {
      every print in seekers[i].repeats {
        is_settled(archive, holders, query, print.start, print.end, only)
      }
    }

    proof hits_are_enough(archive, seeker.holders, seeker.span, hits, only)
    prove every print in seeker.repeats {
      prints.has(print) and print.span_in(query) == seeker.span
    }

    settle(archive, edit holders, query, seeker.repeats, seeker.holders, proof_only(only))
  }

  prove every print in prints {
    any seeker in started { seeker.repeats.has(print) }
  }

  true
}

// A hit is only passed over once an earlier one has been seen, so if they came latest first, all
// would be read. Sorting them takes several times as long as passing over them. But few are earlier
// than the earliest of a random sample, whatever their order.
fn with_sample_first(take hits: List<Place>) -> List<Place> {
  claim every place: Place { result.has(place) == (old hits).has(place) }

  size = hits.size.isqrt()
  if size < 2 { return hits }

  // It starts with the first hit, which is usually the earliest.
  sample = List.filled_by(
    size,
    i => hits[if i == 0 { 0 } else { Int(splitmix.mix(u64(i)) % u64(hits.size)) }],
  )
  sample + hits
}

// Fills in the holders that were found for one span, at each fingerprint that has it.
fn settle(
  archive: Archive,
  edit holders: [Place?],
  query: [u32],
  prints: [Fingerprint],
  found: [Place?],
  only: ProofOnly<Int?>,
) {
  proved require every print in prints {
    print.start <= print.end <= query.size
      and are_holders(archive, found, query[print.start..print.end], only)
  }

  proved require holders.size == archive.scheme.window_count(query.size)
  claim only_settled(archive, old holders, holders, query, only)
  claim every print in prints {
    is_settled(archive, holders, query, print.start, print.end, only)
  }

  for print in prints {
    for at, holder in found { holders[print.start + at] = holder }
  }
}

// Fills in the holders of the windows whose fingerprints have any of the hashes, by reading the
// text around their hits.
fn settle_by_scan(
  archive: Archive,
  edit holders: [Place?],
  query: [u32],
  prints: [Fingerprint],
  hashes: Set<u32>,
  only: Int?,
) {
  proved require archive.scheme.are_prints_of(prints, query)
  proved require holders.size == archive.scheme.window_count(query.size)
  claim only_settled(archive, old holders, holders, query, only)
  claim every print in prints {
    if hashes.has(print.hash) {
      is_settled(archive, holders, query, print.start, print.end, only)
    }
  }

  if hashes.is_empty() or holders.is_empty() { return }

  var (table, numbers) = WindowTable.of(archive.scheme, query, prints, hashes)
  var found = List<Place?>.filled(table.starts.size, none)
  around = regions_to_scan(archive, hashes, only)
  for done, region in around {
    invariant every i in 0..done { has_scanned(archive, found, table, around[i]) }

    offer_region(archive, edit found, edit table, region, proof_only(only))
  }

  prove every start in 0..numbers.size {
    if numbers[start] is some(number) {
      number < found.size
        and has_window(archive, found[number], query[start..start + archive.scheme.window_length])
        and is_first_holder(
          archive,
          found[number],
          query[start..start + archive.scheme.window_length],
          only,
        )
    }
  } by {
    if numbers[start] is some(number) {
      scan_is_enough(
        archive,
        found,
        table,
        around,
        hashes,
        only,
        number,
        query[start..start + archive.scheme.window_length],
      )
    }
  }

  prove every print in prints {
    every start in print.start..=print.end - archive.scheme.window_length {
      if hashes.has(print.hash) { numbers[start] is not none }
    }
  } by {
    prove table.is_numbered(numbers, hashes, start)
  }

  for start, number in numbers {
    if number is some(known) { holders[start] = found[known] }
  }
}

// Offers the place of each window in the region, if it's in the table. `holders` goes by the
// table's numbers.
fn offer_region(
  archive: Archive,
  edit holders: [Place?],
  edit table: WindowTable,
  region: Region,
  only: ProofOnly<Int?>,
) {
  proved require region.is_in(archive.documents) and is_searched(region.document, only)
  proved require table.scheme == archive.scheme
    and have_numbered_windows(archive, holders, table, only)
  claim have_numbered_windows(archive, holders, table, only)
    and are_no_later(archive, holders, old holders)
  claim has_scanned(archive, holders, table, region)

  source = archive.documents[region.document].tokens
  numbers = table.numbers_in(source[region.start..region.end])

  for at, number in numbers {
    invariant have_numbered_windows(archive, holders, table, only)
      and are_no_later(archive, holders, old holders)
    invariant every i in 0..at {
      if numbers[i] is some(done) {
        beats(archive, holders[done], region.document, region.start + i)
      }
    }

    known = number else continue
    offer(archive, edit holders[known], Place {
      document: region.document,
      at: u32(region.start + at),
    })
  }
}

// What the hits so far have shown about one span.
type Seeker {
  span: Span,

  // The query's fingerprints that have the span.
  repeats: [Fingerprint],

  // The earliest place so far for each of its windows.
  holders: List<Place?>,

  // A hit that has all of it, and the longest matches that have less.
  whole: Place? = none,
  known: List<Match> = [],
}

// Compares each span with each hit. Returns false, with some left to do, if the budget runs out.
fn compare_all(
  archive: Archive,
  edit seekers: [Seeker],
  hits: [Place],
  edit budget: Budget,
  only: ProofOnly<Int?>,
) -> Bool {
  proved require every hit in hits {
    is_place(archive.documents, hit) and is_searched(hit.document, only)
  }

  proved require every seeker in seekers { is_sound(archive, seeker, only) }
  claim if result {
    every i in 0..seekers.size {
      has_compared(archive, seekers[i], (old seekers)[i], hits, only)
    }
  }

  var done: Size = 0
  while done < hits.size {
    invariant done <= hits.size and every i in 0..seekers.size {
      has_compared(archive, seekers[i], (old seekers)[i], hits[..done], only)
    }

    batch = hits[done..].first_items(batch_size)
    budget.start_batch(archive.scheme, batch, seekers.size)
    for at in 0..seekers.size {
      invariant every i in 0..at {
        has_compared(archive, seekers[i], (old seekers)[i], hits[..done + batch.size], only)
      }

      invariant every i in at..seekers.size {
        has_compared(archive, seekers[i], (old seekers)[i], hits[..done], only)
      }

      if budget.is_spent() { return false }
      compare_hits(archive, edit seekers[at], batch, edit budget, only)
    }

    done += batch.size
  }

  true
}

// Offers each hit's place to the span's windows that it has.
fn compare_hits(
  archive: Archive,
  edit seeker: Seeker,
  hits: [Place],
  edit budget: Budget,
  only: ProofOnly<Int?>,
) {
  proved require every hit in hits {
    is_place(archive.documents, hit) and is_searched(hit.document, only)
  }

  proved require is_sound(archive, seeker, only)
  claim has_compared(archive, seeker, old seeker, hits, only)
  claim are_no_later(archive, seeker.holders, old seeker.holders)

  length = archive.scheme.window_length
  span = seeker.span
  for done, hit in hits {
    // A hit that's skipped still counts, since an earlier one has all that it could.
    invariant every i in 0..done { has_counted(archive, seeker.holders, span, hits[i]) }
    invariant is_sound(archive, seeker, only)
      and are_no_later(archive, seeker.holders, old seeker.holders)

    // Once a hit has the whole span, no later one can hold any of it, so those aren't even read.
    if seeker.whole is some(best) and archive.precedes(best, hit) { continue }

    // Nor can one that has no more than a known match, if it's later or that fills no window.
    source = archive.documents[hit.document].tokens
    budget.pay_for_look()
    if seeker.known.any(best => {
      (best.size() < length or archive.precedes(best.hit, hit)) and best.bounds(span, source, hit)
    }) {
      continue
    }

    found = Match.of(span, source, hit)
    budget.pay_for_match(found, length)
    offer_match(archive, edit seeker.holders, span, found)
    if found.size() == span.tokens.size {
      seeker.whole = hit
    } else {
      matches.remember(edit seeker.known, found)
    }
  }
}

// Offers a place to each window that the match fills.
fn offer_match(archive: Archive, edit holders: [Place?], span: Span, found: Match) {
  proved require found.is_in(span) and is_place(archive.documents, found.hit)
  proved require occurs_at(
    archive.documents[found.hit.document].tokens,
    found.hit.at - span.at + found.start,
    span.tokens[found.start..found.end],
  )
  proved require have_windows(archive, holders, span.tokens)
  claim have_windows(archive, holders, span.tokens) and are_no_later(archive, holders, old holders)
  claim has_offered_match(archive, holders, span, found)
  claim every at, holder in holders {
    holder == (old holders)[at] or holder?.document == found.hit.document
  }

  for start in found.start..found.end - archive.scheme.window_length + 1 {
    offer(archive, edit holders[start], Place {
      ..found.hit,
      at: u32(found.hit.at + start - span.at),
    })
  }
}

// Keeps whichever of the two places is earlier.
fn offer(archive: Archive, edit holder: Place?, place: Place) {
  proved require place.document < archive.documents.size
  proved require if holder is some(held) { held.document < archive.documents.size }

  if holder is some(held) and not archive.precedes(place, held) { return }
  holder = place
}

// The claims are written in terms of these definitions, which are never compiled.

pub spec fn is_within(holder: Place?, only: Int?) -> Bool {
  place = holder else return true
  is_searched(place.document, only)
}

// Whether a holder is in an earlier document, or in the given one at `at` or before it.
pub spec fn beats(archive: Archive, holder: Place?, document: Int, at: Int) -> Bool {
  holder is some(place)
    and is_no_later(archive.documents, place.document, document)
    and (place.document != document or place.at <= at)
}

// Whether a place, if there is one, has the window.
pub spec fn has_window(archive: Archive, holder: Place?, window: [u32]) -> Bool {
  place = holder else return true
  place.document < archive.documents.size
    and occurs_at(archive.documents[place.document].tokens, place.at, window)
}

// Whether the holder is in a document that's searched, and no place in those has the window before
// it.
pub spec fn is_first_holder(archive: Archive, holder: Place?, window: [u32], only: Int?) -> Bool {
  is_within(holder, only) and every number, document in archive.documents {
    every from in 0..document.tokens.size {
      if is_searched(number, only) and occurs_at(document.tokens, from, window) {
        beats(archive, holder, number, from)
      }
    }
  }
}

// Whether holders[start] is the earliest place that has the window at query[start].
pub spec fn is_holder(
  archive: Archive,
  holders: [Place?],
  query: [u32],
  start: Int,
  only: Int?,
) -> Bool {
  end = start + archive.scheme.window_length
  0 <= start < holders.size
    and end <= query.size
    and has_window(archive, holders[start], query[start..end])
    and is_first_holder(archive, holders[start], query[start..end], only)
}

pub spec fn are_holders(archive: Archive, holders: [Place?], query: [u32], only: Int?) -> Bool {
  holders.size == max(query.size - archive.scheme.window_length + 1, 0)
    and every start in 0..holders.size { is_holder(archive, holders, query, start, only) }
}
