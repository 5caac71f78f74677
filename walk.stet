// Walks over a query's hits, and offers each of its windows the places that have that window.
//
// Each window has a keeper, which decides what to keep of those places. That's all the difference
// between holders.stet, which keeps the earliest place, and sharers.stet, which keeps every
// document.
//
// The names here are `internal` and not `pub`, or each user's build would check this generic code
// again without its claims (see passages.stet).

part proofs/walk

import ./archive { Archive, is_place, is_searched, window_has_hit }
import ./budgets { Budget, batch_size }
import ./matches { Match }
import ./postings { Place }
import ./regions { Region, are_regions, is_in_region, regions_to_scan }
import ./runs { occurs_at }
import ./windows { WindowTable }
import ./winnow { Fingerprint, Span }

internal trait Keeper: Copy + Owned {
  // What a window ends up with. It's copied to each of the window's repeats in the query.
  type Answer: Copy + Owned

  empty() -> Self

  offer(edit self, archive: Archive, place: Place)
    proved require place.document < archive.documents.size and @is_in(archive)

  answer(self) -> Self.Answer

  // Whether a hit has nothing to add to the windows that another, `seen`, has been offered to.
  stands_in(archive: Archive, seen: Place, hit: Place) -> Bool
    proved require seen.document < archive.documents.size and hit.document < archive.documents.size

  // These two only decide how many hits are passed over. The first puts a hash's hits in the best
  // order, and the second keeps the matches that may be of use from the `next` hit on.
  arrange(archive: Archive, take hits: List<Place>) -> List<Place>
    claim every place: Place { result.has(place) == (old hits).has(place) }

  remember(edit known: List<Match>, found: Match, next: Place, length: Int)
    claim every other in known { other == found or (old known).has(other) }

  // Whether all that's been kept is in one of the archive's documents.
  spec is_in(self, archive: Archive) -> Bool

  // Whether all that's been kept has the window, and is in a document that's searched.
  spec is_true(self, archive: Archive, window: [u32], only: Int?) -> Bool

  // Whether this place has been kept, or would change nothing if it were offered.
  spec accounts_for(self, archive: Archive, document: Int, at: Int) -> Bool

  // Whether a window has ended up with the right answer.
  spec is_answer(answer: Self.Answer, archive: Archive, window: [u32], only: Int?) -> Bool
}

// Returns the answer for each window of the query.
internal fn walk<K: Keeper>(archive: Archive, query: [u32], only: Int?) -> List<K.Answer> {
  claim are_answers<K>(archive, result, query, only)

  var answers = List.filled(archive.scheme.window_count(query.size), K.empty().answer())
  prints = archive.scheme.fingerprints(query)
  by_hash = prints.group_by(print => print.hash)
  var crowded = Set<u32>()
  for hash, alike in by_hash {
    invariant every print in prints {
      _rest.has(print.hash)
        or crowded.has(print.hash)
        or is_settled<K>(archive, answers, query, print, only)
    }

    prove every print in alike { prints.has(print) and print.hash == hash }

    if not settle_by_matching<K>(archive, edit answers, query, hash, alike, only) {
      crowded.add(hash)
    }
  }

  // One scan does for all the crowded hashes, since their hits are often in the same text.
  settle_by_scan<K>(archive, edit answers, query, prints, crowded, only)
  answers
}

// Fills in the answers for the windows whose fingerprints have one hash, by matching their spans
// with its hits. Returns false, with nothing filled in, if the hash is crowded.
fn settle_by_matching<K: Keeper>(
  archive: Archive,
  edit answers: [K.Answer],
  query: [u32],
  hash: u32,
  prints: [Fingerprint],
  only: Int?,
) -> Bool {
  proved require every print in prints {
    print.hash == hash and archive.scheme.is_right(print, query)
  }

  proved require answers.size == archive.scheme.window_count(query.size)
  claim only_settled<K>(archive, old answers, answers, query, only)
  claim if result {
    every print in prints { is_settled<K>(archive, answers, query, print, only) }
  }

  hits = K.arrange(archive, archive.hits(hash, only))
  var budget = Budget.of(archive.scheme, prints, hits.size) else return false

  // A span that comes again is matched once, or a query that repeats itself would be slow.
  groups = winnow.group_by_span(prints, query)
  var seekers = groups.map((span, repeats) => Seeker {
    span,
    repeats,
    keepers: List.filled(archive.scheme.window_count(span.tokens.size), K.empty()),
  })

  prove every seeker in seekers { is_sound(archive, seeker, only) and seeker.span.hash == hash }
  spec started = seekers
  if not match_in_batches(archive, edit seekers, hits, edit budget, proof_only(only)) {
    return false
  }

  for done, seeker in seekers {
    invariant only_settled<K>(archive, old answers, answers, query, only)
    invariant every i in 0..done {
      every print in seekers[i].repeats { is_settled<K>(archive, answers, query, print, only) }
    }

    proof hits_are_enough(archive, seeker.keepers, seeker.span, hits, only)
    prove every print in seeker.repeats {
      prints.has(print) and print.span_in(query) == seeker.span
    }

    settle_repeats(archive, edit answers, query, seeker, proof_only(only))
  }

  prove every print in prints {
    any seeker in started { seeker.repeats.has(print) }
  }

  true
}

// Fills in the answers that were found for one span, at each fingerprint that has it.
fn settle_repeats<K: Keeper>(
  archive: Archive,
  edit answers: [K.Answer],
  query: [u32],
  seeker: Seeker<K>,
  only: ProofOnly<Int?>,
) {
  proved require every print in seeker.repeats {
    print.start <= print.end <= query.size
      and are_complete(archive, seeker.keepers, query[print.start..print.end], only)
  }

  proved require answers.size == archive.scheme.window_count(query.size)
  claim only_settled<K>(archive, old answers, answers, query, only)
  claim every print in seeker.repeats { is_settled<K>(archive, answers, query, print, only) }

  // Most spans come once, and making a list of their answers would slow every search.
  if seeker.repeats is [print] {
    for at, keeper in seeker.keepers { answers[print.start + at] = keeper.answer() }
    return
  }

  found = seeker.keepers.map(keeper => keeper.answer())
  for print in seeker.repeats {
    for at, answer in found { answers[print.start + at] = answer }
  }
}

// What the hits so far have shown about one span.
type Seeker<K: Keeper> {
  span: Span,

  // The query's fingerprints that have the span.
  repeats: [Fingerprint],

  // One for each of its windows.
  keepers: List<K>,

  // A hit that has all of it, and the longest matches that have less.
  whole: Place? = none,
  known: List<Match> = [],
}

// Matches each span with each hit. Returns false, with some left to do, if the budget runs out.
fn match_in_batches<K: Keeper>(
  archive: Archive,
  edit seekers: [Seeker<K>],
  hits: [Place],
  edit budget: Budget,
  only: ProofOnly<Int?>,
) -> Bool {
  proved require every hit in hits {
    is_place(archive.documents, hit) and is_searched(hit.document, only)
  }

  proved require every seeker in seekers { is_sound(archive, seeker, only) }
  claim if result {
    every i in 0..seekers.size {
      has_matched(archive, seekers[i], (old seekers)[i], hits, only)
    }
  }

  var done: Size = 0
  while done < hits.size {
    invariant done <= hits.size and every i in 0..seekers.size {
      has_matched(archive, seekers[i], (old seekers)[i], hits[..done], only)
    }

    batch = hits[done..].first_items(batch_size)
    budget.start_batch(archive.scheme, batch, seekers.size)
    for at in 0..seekers.size {
      invariant every i in 0..at {
        has_matched(archive, seekers[i], (old seekers)[i], hits[..done + batch.size], only)
      }

      invariant every i in at..seekers.size {
        has_matched(archive, seekers[i], (old seekers)[i], hits[..done], only)
      }

      if budget.is_spent() { return false }
      match_hits(archive, edit seekers[at], batch, edit budget, only)
    }

    done += batch.size
  }

  true
}

// Offers each hit's place to the span's windows that it has.
fn match_hits<K: Keeper>(
  archive: Archive,
  edit seeker: Seeker<K>,
  hits: [Place],
  edit budget: Budget,
  only: ProofOnly<Int?>,
) {
  proved require every hit in hits {
    is_place(archive.documents, hit) and is_searched(hit.document, only)
  }

  proved require is_sound(archive, seeker, only)
  claim has_matched(archive, seeker, old seeker, hits, only)
  claim forget_nothing(archive, seeker.keepers, old seeker.keepers)

  length = archive.scheme.window_length
  span = seeker.span
  for done, hit in hits {
    // A hit that's passed over is accounted for too, by the one that stands in for it.
    invariant every i in 0..done { account_for_hit(archive, seeker.keepers, span, hits[i]) }
    invariant is_sound(archive, seeker, only)
      and forget_nothing(archive, seeker.keepers, old seeker.keepers)

    // Once a hit has the whole span, those that it stands in for aren't even read.
    if seeker.whole is some(best) and K.stands_in(archive, best, hit) { continue }

    // Nor is one that has no more than a known match, if that stands in for it or fills no window.
    source = archive.documents[hit.document].tokens
    budget.pay_for_look()
    if seeker.known.any(best => {
      (best.size() < length or K.stands_in(archive, best.hit, hit))
        and best.bounds(span, source, hit)
    }) {
      continue
    }

    found = Match.of(span, source, hit)
    budget.pay_for_match(found, length)
    offer_match(archive, edit seeker.keepers, span, found, only)
    if found.size() == span.tokens.size {
      seeker.whole = hit
    } else {
      K.remember(edit seeker.known, found, hits.get(done + 1) else hit, length)
    }
  }
}

// Offers a place to each window that the match fills.
fn offer_match<K: Keeper>(
  archive: Archive,
  edit keepers: [K],
  span: Span,
  found: Match,
  only: ProofOnly<Int?>,
) {
  proved require found.is_in(span) and is_place(archive.documents, found.hit)
  proved require is_searched(found.hit.document, only)
    and occurs_at(
      archive.documents[found.hit.document].tokens,
      found.hit.at - span.at + found.start,
      span.tokens[found.start..found.end],
    )
  proved require are_true(archive, keepers, span.tokens, only)
  claim are_true(archive, keepers, span.tokens, only)
    and forget_nothing(archive, keepers, old keepers)
  claim account_for_match(archive, keepers, span, found)

  for start in found.start..found.end - archive.scheme.window_length + 1 {
    keepers[start].offer(archive, Place { ..found.hit, at: u32(found.hit.at + start - span.at) })
  }
}

// Fills in the answers for the windows whose fingerprints have any of the hashes, by reading the
// text around their hits.
internal fn settle_by_scan<K: Keeper>(
  archive: Archive,
  edit answers: [K.Answer],
  query: [u32],
  prints: [Fingerprint],
  hashes: Set<u32>,
  only: Int?,
) {
  spec length = archive.scheme.window_length

  proved require archive.scheme.are_prints_of(prints, query)
  proved require answers.size == archive.scheme.window_count(query.size)
  claim only_settled<K>(archive, old answers, answers, query, only)
  claim every print in prints {
    if hashes.has(print.hash) { is_settled<K>(archive, answers, query, print, only) }
  }

  if hashes.is_empty() or answers.is_empty() { return }

  var (table, numbers) = WindowTable.of(archive.scheme, query, prints, hashes)
  var keepers = List.filled(table.starts.size, K.empty())
  regions = regions_to_scan(archive, hashes, only)
  for done, region in regions {
    // No keeper forgets a place, so each region that has been read stays accounted for.
    invariant every i in 0..done { account_for_region(archive, keepers, table, regions[i]) }

    offer_region(archive, edit keepers, edit table, region, proof_only(only))
  }

  found = keepers.map(keeper => keeper.answer())
  prove every start in 0..numbers.size {
    if numbers[start] is some(number) {
      number < found.size
        and K.is_answer(found[number], archive, query[start..start + length], only)
    }
  } by {
    if numbers[start] is some(number) {
      window = query[start..start + length]
      scan_is_enough(archive, keepers, table, regions, hashes, only, number, window)
    }
  }

  prove every print in prints {
    every start in print.start..=print.end - length {
      if hashes.has(print.hash) { numbers[start] is not none }
    }
  } by {
    prove table.is_numbered(numbers, hashes, start)
  }

  for start, number in numbers {
    if number is some(known) { answers[start] = found[known] }
  }
}

// Offers the place of each window in the region, if it's in the table. `keepers` goes by the
// table's numbers.
fn offer_region<K: Keeper>(
  archive: Archive,
  edit keepers: [K],
  edit table: WindowTable,
  region: Region,
  only: ProofOnly<Int?>,
) {
  proved require region.is_in(archive.documents) and is_searched(region.document, only)
  proved require table.scheme == archive.scheme
    and are_true_by_number(archive, keepers, table, only)
  claim are_true_by_number(archive, keepers, table, only)
    and forget_nothing(archive, keepers, old keepers)
  claim account_for_region(archive, keepers, table, region)

  source = archive.documents[region.document].tokens
  numbers = table.numbers_in(source[region.start..region.end])

  for at, number in numbers {
    invariant are_true_by_number(archive, keepers, table, only)
      and forget_nothing(archive, keepers, old keepers)
    invariant every i in 0..at {
      if numbers[i] is some(done) {
        keepers[done].accounts_for(archive, region.document, region.start + i)
      }
    }

    known = number else continue
    keepers[known].offer(archive, Place { document: region.document, at: u32(region.start + at) })
  }
}

// The claims are written in terms of these definitions, which are never compiled.

// Whether answers[start] is right for the window at query[start].
internal spec fn is_answer_at<K: Keeper>(
  archive: Archive,
  answers: [K.Answer],
  query: [u32],
  start: Int,
  only: Int?,
) -> Bool {
  end = start + archive.scheme.window_length
  0 <= start < answers.size
    and end <= query.size
    and K.is_answer(answers[start], archive, query[start..end], only)
}

internal spec fn are_answers<K: Keeper>(
  archive: Archive,
  answers: [K.Answer],
  query: [u32],
  only: Int?,
) -> Bool {
  answers.size == max(query.size - archive.scheme.window_length + 1, 0)
    and every start in 0..answers.size { is_answer_at<K>(archive, answers, query, start, only) }
}
