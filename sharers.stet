// Finds every document that has each window of a query, where a search stops at the earliest. It
// reads the same hits as `Archive.holders`, in the same two ways.

part proofs/sharers

import ./archive { Archive, document_is_hit, is_place }
import ./matches { Match }
import ./postings { Place }
import ./runs { occurs, occurs_at }
import ./winnow { Fingerprint, Span }

// The documents that have one window. A query that repeats the window doesn't repeat the list.
pub type Sharers = Frozen<List<u32>>

// Returns the sharers of each window of the query.
pub fn find(archive: Archive, query: [u32]) -> List<Sharers> {
  claim are_sharers(archive, result, query)

  var sharers = List.filled(archive.scheme.window_count(query.size), Frozen.of(List<u32>()))
  prints = archive.scheme.fingerprints(query)
  by_hash = prints.group_by(print => print.hash)
  for hash, alike in by_hash {
    invariant every print in prints {
      _rest.has(print.hash) or is_settled(archive, sharers, query, print)
    }

    prove every print in alike { prints.has(print) and print.hash == hash }

    settle_prints(archive, edit sharers, query, hash, alike)
  }

  sharers
}

// Fills in the sharers of the windows whose fingerprints have one hash.
fn settle_prints(
  archive: Archive,
  edit sharers: [Sharers],
  query: [u32],
  hash: u32,
  prints: [Fingerprint],
) {
  proved require every print in prints {
    print.hash == hash and archive.scheme.is_right(print, query)
  }

  proved require sharers.size == archive.scheme.window_count(query.size)
  claim only_settled(archive, old sharers, sharers, query)
  claim every print in prints { is_settled(archive, sharers, query, print) }

  hits = archive.hits(hash, none)
  groups = prints.group_by(print => print.span_in(query))
  table = if groups.size > archive.scheme.width() {
    sharer_table(archive, hash, groups.keys(), hits)
  } else {
    none
  }

  for span, repeats in groups {
    invariant only_settled(archive, old sharers, sharers, query)
    invariant every print in prints {
      _rest.has(print.span_in(query)) or is_settled(archive, sharers, query, print)
    }

    prove every print in repeats { prints.has(print) and print.span_in(query) == span }

    prove archive.scheme.is_right(repeats[0], query)
    found = if table is some(known) {
      from_table(archive, span.tokens, known)
    } else {
      from_hits(archive, span, hits)
    }

    settle(archive, edit sharers, query, repeats, found)
  }
}

// Fills in the sharers that were found for one span, at each fingerprint that has it.
fn settle(
  archive: Archive,
  edit sharers: [Sharers],
  query: [u32],
  prints: [Fingerprint],
  found: [Sharers],
) {
  proved require every print in prints {
    print.start <= print.end <= query.size
      and are_sharers(archive, found, query[print.start..print.end])
  }

  proved require sharers.size == archive.scheme.window_count(query.size)
  claim only_settled(archive, old sharers, sharers, query)
  claim every print in prints { is_settled(archive, sharers, query, print) }

  for print in prints {
    for at, documents in found { sharers[print.start + at] = documents }
  }
}

// Returns the sharers of the windows inside one span, by comparing it with each hit.
fn from_hits(archive: Archive, span: Span, hits: [Place]) -> List<Sharers> {
  proved require archive.scheme.is_chosen(span.hash, span.at, span.tokens)
  proved require archive.are_hits(hits, span.hash, none)
  claim are_sharers(archive, result, span.tokens)

  var lists = List.filled(archive.scheme.window_count(span.tokens.size), List<u32>())

  // A hit that can have no more than the longest match so far isn't compared. A match that has a
  // window only stands for its own document, since the others have to be entered too.
  length = archive.scheme.window_length
  var longest: Match? = none
  for done, hit in hits {
    // No document is entered under a window that it lacks.
    invariant are_true(archive, lists, span.tokens)

    // A hit that's skipped still counts, since its document was entered for all that it could have.
    invariant every i in 0..done { has_counted(archive, lists, span, hits[i]) }
    invariant if longest is some(best) { best.is_in(span) and has_entered(lists, best, length) }

    source = archive.documents[hit.document].tokens
    if longest is some(best) {
      if best.size() >= length and best.hit.document != hit.document {
        longest = none
      } else if best.bounds(span, source, hit) {
        continue
      }
    }

    found = Match.of(span, source, hit)
    prove every start in found.start..found.end - length + 1 {
      occurs(source, span.tokens[start..start + length])
    } by {
      prove occurs_at(source, hit.at - span.at + start, span.tokens[start..start + length])
    }

    enter_match(edit lists, found, length)
    if found.size() >= (longest?.size() else 0) { longest = found }
  }

  proof hits_are_enough(archive, lists, span, hits)
  lists.map(documents => Frozen.of(documents))
}

// Enters the match's document under each window that it fills.
fn enter_match(edit lists: [List<u32>], found: Match, length: Int) {
  proved require length >= 1 and found.end - length < lists.size
  claim every start in 0..lists.size {
    every document: u32 {
      lists[start].has(document)
        == ((old lists)[start].has(document)
          or (document == found.hit.document and found.start <= start <= found.end - length))
    }
  }

  for start in found.start..found.end - length + 1 { enter(edit lists[start], found.hit.document) }
}

// Returns the sharers of each window of the spans, by looking up the windows around each hit.
fn sharer_table(archive: Archive, hash: u32, spans: [Span], hits: [Place]) -> Map<[u32], Sharers> {
  proved require every span in spans { archive.scheme.is_chosen(hash, span.at, span.tokens) }
  proved require archive.are_hits(hits, hash, none)
  claim every span in spans { has_windows_of(archive, result, span.tokens) }
  claim every window, documents in result { have_window(archive, documents.value, window) }

  length = archive.scheme.window_length
  var lists = Map<[u32], List<u32>>()
  for done, span in spans {
    invariant every window, documents in lists {
      documents.is_empty() and archive.scheme.chosen_hash(window) == hash and window.size == length
    }

    invariant every i in 0..done { has_windows_of(archive, lists, spans[i].tokens) }

    spec before = lists
    for start in 0..span.tokens.size - length + 1 {
      invariant every window, documents in lists {
        documents.is_empty()
          and archive.scheme.chosen_hash(window) == hash
          and window.size == length
      }

      invariant every window, _ in before { lists.has(window) }
      invariant every i in 0..start { lists.has(span.tokens[i..i + length]) }

      lists[span.tokens[start..start + length]] = []
    }
  }

  spec wanted = lists
  for done, hit in hits {
    invariant are_true_entries(archive, lists) and have_grown(lists, wanted)
    invariant every i in 0..done { has_entered_windows(archive, lists, hits[i]) }

    enter_windows(archive, edit lists, hit)
  }

  proof entries_are_enough(archive, lists, hash, hits)
  var table = Map<[u32], Sharers>()
  for window, documents in lists {
    invariant every done, _ in lists { _rest.has(done) or table.has(done) }

    table[window] = Frozen.of(documents)
  }

  table
}

// Enters the hit's document under each window that has the hit's fragment in it, if that window is
// in `lists`.
fn enter_windows(archive: Archive, edit lists: Map<[u32], List<u32>>, hit: Place) {
  proved require is_place(archive.documents, hit) and are_true_entries(archive, lists)
  claim are_true_entries(archive, lists) and have_grown(lists, old lists)
  claim has_entered_windows(archive, lists, hit)

  length = archive.scheme.window_length
  source = archive.documents[hit.document].tokens
  first = max(hit.at - (archive.scheme.width() - 1), 0)
  for start in first..min(hit.at, source.size - length) + 1 {
    invariant are_true_entries(archive, lists) and have_grown(lists, old lists)
    invariant every from in first..start { is_entered(archive, lists, hit.document, from) }

    prove occurs_at(source, start, source[start..start + length])
    if edit lists.get(source[start..start + length]) is some(documents) {
      enter(edit documents, hit.document)
    }
  }
}

// Returns the sharers of the windows inside one span, from a table that has them all.
fn from_table(archive: Archive, tokens: [u32], table: Map<[u32], Sharers>) -> List<Sharers> {
  proved require has_windows_of(archive, table, tokens)
  proved require every window, documents in table { have_window(archive, documents.value, window) }
  claim are_sharers(archive, result, tokens)

  List.filled_by(archive.scheme.window_count(tokens.size), start => {
    table[tokens[start..start + archive.scheme.window_length]]
  })
}

// A document's hits come together, so it's entered once however often it has the window. That only
// saves time, and no answer depends on it.
fn enter(edit documents: List<u32>, document: u32) {
  claim every other: u32 {
    documents.has(other) == (other == document or (old documents).has(other))
  }

  if documents.last() != document { documents.push(document) }
}

// The claims are written in terms of these definitions, which are never compiled.

// Whether these are just the documents that have the window.
pub spec fn have_window(archive: Archive, documents: [u32], window: [u32]) -> Bool {
  every number: u32 {
    documents.has(number)
      == (number < archive.documents.size and occurs(archive.documents[number].tokens, window))
  }
}

pub spec fn are_sharers_at(archive: Archive, sharers: [Sharers], query: [u32], start: Int) -> Bool {
  end = start + archive.scheme.window_length
  0 <= start < sharers.size
    and end <= query.size
    and have_window(archive, sharers[start].value, query[start..end])
}

pub spec fn are_sharers(archive: Archive, sharers: [Sharers], query: [u32]) -> Bool {
  sharers.size == max(query.size - archive.scheme.window_length + 1, 0)
    and every start in 0..sharers.size { are_sharers_at(archive, sharers, query, start) }
}
