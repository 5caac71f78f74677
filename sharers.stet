// Finds every document that has each window of a query, where a search stops at the earliest. It
// reads the same hits as holders.stet, in the same two ways.

part proofs/sharers

import ./archive { Archive, is_place, window_has_hit }
import ./budgets { Budget, batch_size }
import ./matches { Match }
import ./postings { Place }
import ./regions { Region, are_regions, regions_to_scan }
import ./runs { occurs, occurs_at }
import ./windows { WindowTable }
import ./winnow { Fingerprint, Span }

// The documents that have one window. A query that repeats the window doesn't repeat the list.
pub type Sharers = Frozen<List<u32>>

// Returns the sharers of each window of the query.
pub fn find(archive: Archive, query: [u32]) -> List<Sharers> {
  claim are_sharers(archive, result, query)

  var sharers = List.filled(archive.scheme.window_count(query.size), Frozen.of(List<u32>()))
  prints = archive.scheme.fingerprints(query)
  by_hash = prints.group_by(print => print.hash)
  var crowded = Set<u32>()
  for hash, alike in by_hash {
    invariant every print in prints {
      _rest.has(print.hash) or crowded.has(print.hash) or is_settled(archive, sharers, query, print)
    }

    prove every print in alike { prints.has(print) and print.hash == hash }

    if not settle_prints(archive, edit sharers, query, hash, alike) { crowded.add(hash) }
  }

  settle_by_scan(archive, edit sharers, query, prints, crowded)
  sharers
}

// Fills in the sharers of the windows whose fingerprints have one hash. Returns false, with
// some left to do, if the hash is crowded.
fn settle_prints(
  archive: Archive,
  edit sharers: [Sharers],
  query: [u32],
  hash: u32,
  prints: [Fingerprint],
) -> Bool {
  proved require every print in prints {
    print.hash == hash and archive.scheme.is_right(print, query)
  }

  proved require sharers.size == archive.scheme.window_count(query.size)
  claim only_settled(archive, old sharers, sharers, query)
  claim if result {
    every print in prints { is_settled(archive, sharers, query, print) }
  }

  hits = archive.hits_by_document(hash)
  var budget = Budget.of(archive.scheme, prints, hits.size) else return false
  groups = winnow.group_by_span(prints, query)
  var seekers = groups.map((span, repeats) => Seeker {
    span,
    repeats,
    lists: List.filled(archive.scheme.window_count(span.tokens.size), []),
  })

  prove every seeker in seekers { is_sound(archive, seeker) and seeker.span.hash == hash }
  spec started = seekers
  if not compare_all(archive, edit seekers, hits, edit budget) { return false }

  for done, seeker in seekers {
    invariant only_settled(archive, old sharers, sharers, query)
    invariant every i in 0..done {
      every print in seekers[i].repeats { is_settled(archive, sharers, query, print) }
    }

    proof hits_are_enough(archive, seeker.lists, seeker.span, hits)
    prove every print in seeker.repeats {
      prints.has(print) and print.span_in(query) == seeker.span
    }

    found = seeker.lists.map(documents => Frozen.of(documents))
    prove are_sharers(archive, found, seeker.span.tokens)
    settle(archive, edit sharers, query, seeker.repeats, found)
  }

  prove every print in prints {
    any seeker in started { seeker.repeats.has(print) }
  }

  true
}

// Fills in the sharers that were found for one span, at each fingerprint that has it.
fn settle(
  archive: Archive,
  edit sharers: [Sharers],
  query: [u32],
  prints: [Fingerprint],
  found: [Sharers],
) {
  proved require every print in prints {
    print.start <= print.end <= query.size
      and are_sharers(archive, found, query[print.start..print.end])
  }

  proved require sharers.size == archive.scheme.window_count(query.size)
  claim only_settled(archive, old sharers, sharers, query)
  claim every print in prints { is_settled(archive, sharers, query, print) }

  for print in prints {
    for at, documents in found { sharers[print.start + at] = documents }
  }
}

// What the hits so far have shown about one span.
type Seeker {
  span: Span,

  // The query's fingerprints that have the span.
  repeats: [Fingerprint],

  // The documents so far that have each of its windows.
  lists: List<List<u32>>,

  // The longest matches.
  known: List<Match> = [],
}

// Compares each span with each hit. Returns false, with some left to do, if the budget runs out.
fn compare_all(
  archive: Archive,
  edit seekers: [Seeker],
  hits: [Place],
  edit budget: Budget,
) -> Bool {
  proved require every hit in hits { is_place(archive.documents, hit) }
  proved require every seeker in seekers { is_sound(archive, seeker) }
  claim if result {
    every i in 0..seekers.size { has_compared(archive, seekers[i], (old seekers)[i], hits) }
  }

  var done: Size = 0
  while done < hits.size {
    invariant done <= hits.size and every i in 0..seekers.size {
      has_compared(archive, seekers[i], (old seekers)[i], hits[..done])
    }

    batch = hits[done..].first_items(batch_size)
    budget.start_batch(archive.scheme, batch, seekers.size)
    for at in 0..seekers.size {
      invariant every i in 0..at {
        has_compared(archive, seekers[i], (old seekers)[i], hits[..done + batch.size])
      }

      invariant every i in at..seekers.size {
        has_compared(archive, seekers[i], (old seekers)[i], hits[..done])
      }

      if budget.is_spent() { return false }
      compare_hits(archive, edit seekers[at], batch, edit budget)
    }

    done += batch.size
  }

  true
}

// Enters each hit's document under the span's windows that it has.
fn compare_hits(archive: Archive, edit seeker: Seeker, hits: [Place], edit budget: Budget) {
  proved require every hit in hits { is_place(archive.documents, hit) }
  proved require is_sound(archive, seeker)
  claim has_compared(archive, seeker, old seeker, hits)
  claim have_grown(seeker.lists, old seeker.lists)

  length = archive.scheme.window_length
  span = seeker.span
  for done, hit in hits {
    // No document is entered under a window that it lacks.
    invariant is_sound(archive, seeker) and have_grown(seeker.lists, old seeker.lists)

    // A hit that's skipped still counts, since its document was entered for all that it could have.
    invariant every i in 0..done { has_counted(archive, seeker.lists, span, hits[i]) }

    // A hit that can have no more than a known match isn't compared.
    source = archive.documents[hit.document].tokens
    budget.pay_for_look()
    if seeker.known.any(best => stands_in(best, hit, length) and best.bounds(span, source, hit)) {
      continue
    }

    found = Match.of(span, source, hit)
    budget.pay_for_match(found, length)
    prove every start in found.start..found.end - length + 1 {
      occurs(source, span.tokens[start..start + length])
    } by {
      prove occurs_at(source, hit.at - span.at + start, span.tokens[start..start + length])
    }

    enter_match(edit seeker.lists, found, length)

    // Most documents have one hit, and then there's no use in keeping its match.
    if not stands_in(found, hits.get(done + 1) else hit, length) { continue }
    seeker.known.retain(best => stands_in(best, hit, length))
    matches.remember(edit seeker.known, found)
  }
}

// A match that has a window only stands in for hits in its own document, since the others have to
// be entered too.
fn stands_in(found: Match, hit: Place, length: Int) -> Bool {
  found.size() < length or found.hit.document == hit.document
}

// Enters the match's document under each window that it fills.
fn enter_match(edit lists: [List<u32>], found: Match, length: Int) {
  proved require length >= 1 and found.end - length < lists.size
  claim every start in 0..lists.size {
    every document: u32 {
      lists[start].has(document)
        == ((old lists)[start].has(document)
          or (document == found.hit.document and found.start <= start <= found.end - length))
    }
  }

  for start in found.start..found.end - length + 1 { enter(edit lists[start], found.hit.document) }
}

// Fills in the sharers of the windows whose fingerprints have any of the hashes, by reading the
// text around their hits.
fn settle_by_scan(
  archive: Archive,
  edit sharers: [Sharers],
  query: [u32],
  prints: [Fingerprint],
  hashes: Set<u32>,
) {
  proved require archive.scheme.are_prints_of(prints, query)
  proved require sharers.size == archive.scheme.window_count(query.size)
  claim only_settled(archive, old sharers, sharers, query)
  claim every print in prints {
    if hashes.has(print.hash) { is_settled(archive, sharers, query, print) }
  }

  if hashes.is_empty() or sharers.is_empty() { return }

  var (table, numbers) = WindowTable.of(archive.scheme, query, prints, hashes)
  var lists = List.filled(table.starts.size, List<u32>())
  around = regions_to_scan(archive, hashes, none)
  for region in around { enter_region(archive, edit lists, edit table, region) }

  spec length = archive.scheme.window_length
  prove every start in 0..numbers.size {
    if numbers[start] is some(number) {
      number < lists.size and have_window(archive, lists[number], query[start..start + length])
    }
  } by {
    if numbers[start] is some(number) {
      scan_is_enough(archive, lists, table, around, hashes, number, query[start..start + length])
    }
  }

  prove every print in prints {
    every start in print.start..=print.end - length {
      if hashes.has(print.hash) { numbers[start] is not none }
    }
  } by {
    prove table.is_numbered(numbers, hashes, start)
  }

  found = lists.map(documents => Frozen.of(documents))
  for start, number in numbers {
    if number is some(known) { sharers[start] = found[known] }
  }
}

// Enters the region's document under each window there that's in the table. `lists` goes by the
// table's numbers.
fn enter_region(
  archive: Archive,
  edit lists: [List<u32>],
  edit table: WindowTable,
  region: Region,
) {
  proved require region.is_in(archive.documents) and table.scheme == archive.scheme
  proved require are_true_by_number(archive, lists, table)
  claim are_true_by_number(archive, lists, table) and have_grown(lists, old lists)
  claim has_scanned(archive, lists, table, region)

  source = archive.documents[region.document].tokens
  numbers = table.numbers_in(source[region.start..region.end])

  for at, number in numbers {
    invariant every i in 0..at {
      if numbers[i] is some(done) { lists[done].has(region.document) }
    }

    if number is some(known) { enter(edit lists[known], region.document) }
  }
}

// A document's hits come together, so it's entered once however often it has the window. That only
// saves time, and no answer depends on it.
fn enter(edit documents: List<u32>, document: u32) {
  claim every other: u32 {
    documents.has(other) == (other == document or (old documents).has(other))
  }

  if documents.last() != document { documents.push(document) }
}

// The claims are written in terms of these definitions, which are never compiled.

// Whether these are just the documents that have the window.
pub spec fn have_window(archive: Archive, documents: [u32], window: [u32]) -> Bool {
  every number: u32 {
    documents.has(number)
      == (number < archive.documents.size and occurs(archive.documents[number].tokens, window))
  }
}

pub spec fn are_sharers_at(archive: Archive, sharers: [Sharers], query: [u32], start: Int) -> Bool {
  end = start + archive.scheme.window_length
  0 <= start < sharers.size
    and end <= query.size
    and have_window(archive, sharers[start].value, query[start..end])
}

pub spec fn are_sharers(archive: Archive, sharers: [Sharers], query: [u32]) -> Bool {
  sharers.size == max(query.size - archive.scheme.window_length + 1, 0)
    and every start in 0..sharers.size { are_sharers_at(archive, sharers, query, start) }
}
