// Why the hits of a window's fingerprint lead to every document that has the window.

part of sharers

// Whether the documents all have the window, though others may have it too.
spec fn all_have(archive: Archive, documents: [u32], window: [u32]) -> Bool {
  every number: u32 {
    if documents.has(number) {
      number < archive.documents.size and occurs(archive.documents[number].tokens, window)
    }
  }
}

// What the hits of one span do to its lists.

spec fn are_true(archive: Archive, lists: [List<u32>], tokens: [u32]) -> Bool {
  lists.size == max(tokens.size - archive.scheme.window_length + 1, 0)
    and every start in 0..lists.size {
      all_have(archive, lists[start], tokens[start..start + archive.scheme.window_length])
    }
}

spec fn has_entered(lists: [List<u32>], found: Match, length: Int) -> Bool {
  every start in 0..lists.size {
    if found.start <= start <= found.end - length { lists[start].has(found.hit.document) }
  }
}

// Whether the hit's document is entered under each window that the hit has.
spec fn has_counted(archive: Archive, lists: [List<u32>], span: Span, hit: Place) -> Bool {
  length = archive.scheme.window_length
  hit.document < archive.documents.size and every start in 0..lists.size {
    if start <= span.at < start + length <= span.tokens.size
        and occurs_at(
          archive.documents[hit.document].tokens,
          hit.at - span.at + start,
          span.tokens[start..start + length],
        ) {
      lists[start].has(hit.document)
    }
  }
}

proof fn hits_are_enough(archive: Archive, lists: [List<u32>], span: Span, hits: [Place]) {
  spec length = archive.scheme.window_length

  require archive.scheme.is_chosen(span.hash, span.at, span.tokens),
    archive.are_hits(hits, span.hash, none)
  require are_true(archive, lists, span.tokens),
    every hit in hits { has_counted(archive, lists, span, hit) }

  claim every start in 0..lists.size {
    have_window(archive, lists[start], span.tokens[start..start + length])
  }

  prove every start in 0..lists.size {
    every number: u32 {
      if number < archive.documents.size
          and occurs(archive.documents[number].tokens, span.tokens[start..start + length]) {
        lists[start].has(number)
      }
    }
  } by {
    document_is_hit(archive, hits, number, span.tokens[start..start + length])
  }
}

// How the spans' sharers add up to the query's.

// Whether each of a fingerprint's windows has its sharers.
spec fn is_settled(archive: Archive, sharers: [Sharers], query: [u32], print: Fingerprint) -> Bool {
  every start in print.start..=print.end - archive.scheme.window_length {
    are_sharers_at(archive, sharers, query, start)
  }
}

// Whether each window's sharers are now right, if they changed.
spec fn only_settled(
  archive: Archive,
  before: [Sharers],
  sharers: [Sharers],
  query: [u32],
) -> Bool {
  sharers.size == before.size and every start in 0..sharers.size {
    sharers[start].value == before[start].value or are_sharers_at(archive, sharers, query, start)
  }
}
