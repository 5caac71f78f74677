// Why the hits of a window's fingerprint lead to every document that has the window.

part of sharers

// Whether the documents all have the window, though others may have it too.
spec fn all_have(archive: Archive, documents: [u32], window: [u32]) -> Bool {
  every number: u32 {
    if documents.has(number) {
      number < archive.documents.size and occurs(archive.documents[number].tokens, window)
    }
  }
}

// What the hits of one span do to its lists.

spec fn are_true(archive: Archive, lists: [List<u32>], tokens: [u32]) -> Bool {
  lists.size == max(tokens.size - archive.scheme.window_length + 1, 0)
    and every start in 0..lists.size {
      all_have(archive, lists[start], tokens[start..start + archive.scheme.window_length])
    }
}

spec fn has_entered(lists: [List<u32>], found: Match, length: Int) -> Bool {
  every start in 0..lists.size {
    if found.start <= start <= found.end - length { lists[start].has(found.hit.document) }
  }
}

// Whether the hit's document is entered under each window that the hit has.
spec fn has_counted(archive: Archive, lists: [List<u32>], span: Span, hit: Place) -> Bool {
  length = archive.scheme.window_length
  hit.document < archive.documents.size and every start in 0..lists.size {
    if start <= span.at < start + length <= span.tokens.size
        and occurs_at(
          archive.documents[hit.document].tokens,
          hit.at - span.at + start,
          span.tokens[start..start + length],
        ) {
      lists[start].has(hit.document)
    }
  }
}

proof fn hits_are_enough(archive: Archive, lists: [List<u32>], span: Span, hits: [Place]) {
  spec length = archive.scheme.window_length

  require archive.scheme.is_chosen(span.hash, span.at, span.tokens),
    archive.are_hits(hits, span.hash, none)
  require are_true(archive, lists, span.tokens),
    every hit in hits { has_counted(archive, lists, span, hit) }

  claim every start in 0..lists.size {
    have_window(archive, lists[start], span.tokens[start..start + length])
  }

  prove every start in 0..lists.size {
    every number: u32 {
      if number < archive.documents.size
          and occurs(archive.documents[number].tokens, span.tokens[start..start + length]) {
        lists[start].has(number)
      }
    }
  } by {
    document_is_hit(archive, hits, number, span.tokens[start..start + length])
  }
}

// What the hits of one hash do to the lists of its windows.

spec fn are_true_entries(archive: Archive, lists: Map<[u32], List<u32>>) -> Bool {
  every window, documents in lists { all_have(archive, documents, window) }
}

// Whether the windows are the same, and none has lost a document.
spec fn have_grown(lists: Map<[u32], List<u32>>, before: Map<[u32], List<u32>>) -> Bool {
  (every window, _ in lists { before.has(window) }) and every window, documents in before {
    lists.has(window) and every number: u32 {
      if documents.has(number) { lists[window].has(number) }
    }
  }
}

// Whether the window at a place, if it's wanted, has that place's document.
spec fn is_entered(
  archive: Archive,
  lists: Map<[u32], List<u32>>,
  document: u32,
  from: Int,
) -> Bool {
  length = archive.scheme.window_length
  document < archive.documents.size
    and 0 <= from <= archive.documents[document].tokens.size - length
    and if lists.get(archive.documents[document].tokens[from..from + length]) is some(documents) {
      documents.has(document)
    }
}

spec fn has_entered_windows(archive: Archive, lists: Map<[u32], List<u32>>, hit: Place) -> Bool {
  hit.document < archive.documents.size
    and every from in 0
        ..=archive.documents[hit.document].tokens.size - archive.scheme.window_length {
          if from <= hit.at < from + archive.scheme.width() {
            is_entered(archive, lists, hit.document, from)
          }
        }
}

proof fn entries_are_enough(
  archive: Archive,
  lists: Map<[u32], List<u32>>,
  hash: u32,
  hits: [Place],
) {
  require every window, _ in lists {
    window.size == archive.scheme.window_length and archive.scheme.chosen_hash(window) == hash
  }

  require archive.are_hits(hits, hash, none), are_true_entries(archive, lists)
  require every hit in hits { has_entered_windows(archive, lists, hit) }
  claim every window, documents in lists { have_window(archive, documents, window) }

  prove every window, documents in lists {
    every number: u32 {
      if number < archive.documents.size and occurs(archive.documents[number].tokens, window) {
        documents.has(number)
      }
    }
  } by {
    document_is_hit(archive, hits, number, window)
  }
}

spec fn has_windows_of<T: Owned>(archive: Archive, table: Map<[u32], T>, tokens: [u32]) -> Bool {
  every start in 0..=tokens.size - archive.scheme.window_length {
    table.has(tokens[start..start + archive.scheme.window_length])
  }
}

// How the spans' sharers add up to the query's.

// Whether each of a fingerprint's windows has its sharers.
spec fn is_settled(archive: Archive, sharers: [Sharers], query: [u32], print: Fingerprint) -> Bool {
  every start in print.start..=print.end - archive.scheme.window_length {
    are_sharers_at(archive, sharers, query, start)
  }
}

// Whether each window's sharers are now right, if they changed.
spec fn only_settled(
  archive: Archive,
  before: [Sharers],
  sharers: [Sharers],
  query: [u32],
) -> Bool {
  sharers.size == before.size and every start in 0..sharers.size {
    sharers[start].value == before[start].value or are_sharers_at(archive, sharers, query, start)
  }
}
