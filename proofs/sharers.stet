// Why the hits of a window's fingerprint lead to every document that has the window.

part of sharers

// Whether the documents all have the window, though others may have it too.
spec fn all_have(archive: Archive, documents: [u32], window: [u32]) -> Bool {
  every number: u32 {
    if documents.has(number) {
      number < archive.documents.size and occurs(archive.documents[number].tokens, window)
    }
  }
}

// Whether no list has lost a document.
spec fn have_grown(lists: [List<u32>], before: [List<u32>]) -> Bool {
  lists.size == before.size and every i in 0..lists.size {
    every number: u32 {
      if before[i].has(number) { lists[i].has(number) }
    }
  }
}

// What the hits of one span do to its lists.

spec fn are_true(archive: Archive, lists: [List<u32>], tokens: [u32]) -> Bool {
  lists.size == max(tokens.size - archive.scheme.window_length + 1, 0)
    and every start in 0..lists.size {
      all_have(archive, lists[start], tokens[start..start + archive.scheme.window_length])
    }
}

spec fn has_entered(lists: [List<u32>], found: Match, length: Int) -> Bool {
  every start in 0..lists.size {
    if found.start <= start <= found.end - length { lists[start].has(found.hit.document) }
  }
}

// Whether the hit's document is entered under each window that the hit has.
spec fn has_counted(archive: Archive, lists: [List<u32>], span: Span, hit: Place) -> Bool {
  length = archive.scheme.window_length
  hit.document < archive.documents.size and every start in 0..lists.size {
    if start <= span.at < start + length <= span.tokens.size
        and occurs_at(
          archive.documents[hit.document].tokens,
          hit.at - span.at + start,
          span.tokens[start..start + length],
        ) {
      lists[start].has(hit.document)
    }
  }
}

// Whether the seeker's lists are true, and its matches have been entered in those.
spec fn is_sound(archive: Archive, seeker: Seeker) -> Bool {
  span = seeker.span
  archive.scheme.is_chosen(span.hash, span.at, span.tokens)
    and are_true(archive, seeker.lists, span.tokens)
    and every best in seeker.known {
      best.is_in(span) and has_entered(seeker.lists, best, archive.scheme.window_length)
    }
}

spec fn has_compared(archive: Archive, seeker: Seeker, before: Seeker, hits: [Place]) -> Bool {
  seeker.span == before.span
    and seeker.repeats == before.repeats
    and is_sound(archive, seeker)
    and every hit in hits { has_counted(archive, seeker.lists, seeker.span, hit) }
}

proof fn hits_are_enough(archive: Archive, lists: [List<u32>], span: Span, hits: [Place]) {
  spec length = archive.scheme.window_length

  require archive.scheme.is_chosen(span.hash, span.at, span.tokens),
    archive.are_hits(hits, span.hash, none)
  require are_true(archive, lists, span.tokens),
    every hit in hits { has_counted(archive, lists, span, hit) }

  claim every start in 0..lists.size {
    have_window(archive, lists[start], span.tokens[start..start + length])
  }

  prove every start in 0..lists.size {
    every number: u32 {
      if number < archive.documents.size
          and occurs(archive.documents[number].tokens, span.tokens[start..start + length]) {
        lists[start].has(number)
      }
    }
  } by {
    window = span.tokens[start..start + length]
    prove every from in 0..archive.documents[number].tokens.size + 1 {
      if occurs_at(archive.documents[number].tokens, from, window) { lists[start].has(number) }
    } by {
      window_has_hit(archive, hits, none, number, from, window)
    }
  }
}

// What a scan does to the lists of a table's windows.

spec fn are_true_by_number(archive: Archive, lists: [List<u32>], table: WindowTable) -> Bool {
  length = archive.scheme.window_length
  lists.size == table.starts.size and every number, start in table.starts {
    start + length <= table.tokens.size
      and all_have(archive, lists[number], table.tokens[start..start + length])
  }
}

// Whether the region's document is entered under each window there that's in the table.
spec fn has_scanned(
  archive: Archive,
  lists: [List<u32>],
  table: WindowTable,
  region: Region,
) -> Bool {
  length = archive.scheme.window_length
  region.is_in(archive.documents) and every from in region.start..=region.end - length {
    every number in 0..lists.size {
      if table.stands_for(number, archive.documents[region.document].tokens[from..from + length]) {
        lists[number].has(region.document)
      }
    }
  }
}

proof fn scan_is_enough(
  archive: Archive,
  lists: [List<u32>],
  table: WindowTable,
  around: [Region],
  hashes: Set<u32>,
  known: Int,
  window: [u32],
) {
  require table.scheme == archive.scheme, table.stands_for(known, window)
  require hashes.has(archive.scheme.chosen_hash(window)), are_regions(archive, around, hashes, none)
  require are_true_by_number(archive, lists, table)
  require every region in around { has_scanned(archive, lists, table, region) }
  claim have_window(archive, lists[known], window)
}

// How the spans' sharers add up to the query's.

// Whether each of a fingerprint's windows has its sharers.
spec fn is_settled(archive: Archive, sharers: [Sharers], query: [u32], print: Fingerprint) -> Bool {
  every start in print.start..=print.end - archive.scheme.window_length {
    are_sharers_at(archive, sharers, query, start)
  }
}

// Whether each window's sharers are now right, if they changed.
spec fn only_settled(
  archive: Archive,
  before: [Sharers],
  sharers: [Sharers],
  query: [u32],
) -> Bool {
  sharers.size == before.size and every start in 0..sharers.size {
    sharers[start].value == before[start].value or are_sharers_at(archive, sharers, query, start)
  }
}
