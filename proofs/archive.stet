// Why looking up a query's fingerprints finds every window that it shares with a document.

part of archive

// What adding a document does to the postings.

spec fn points_into(postings: Postings, documents: [Document]) -> Bool {
  every hash: u32 {
    every place: Place {
      if postings.has(hash, place) { is_place(documents, place) }
    }
  }
}

// Whether nothing was lost, and each new posting is in the given document.
spec fn only_gained(before: Postings, after: Postings, document: Int, size: Int) -> Bool {
  every hash: u32 {
    every place: Place {
      before.has(hash, place) == after.has(hash, place)
        or (after.has(hash, place) and place.document == document and place.at < size)
    }
  }
}

// Whether the hash leads to run[at], in a copy of the run that starts at `latest` or before it.
spec fn is_posted(
  postings: Postings,
  document: Int,
  source: [u32],
  hash: u32,
  at: Int,
  run: [u32],
  latest: Int,
) -> Bool {
  any place: Place {
    postings.has(hash, place)
      and place.document == document
      and place.at - at <= latest
      and occurs_at(source, place.at - at, run)
  }
}

spec fn is_span_posted(
  postings: Postings,
  document: Int,
  source: [u32],
  print: Fingerprint,
) -> Bool {
  print.start <= print.end <= source.size
    and is_posted(
      postings,
      document,
      source,
      print.hash,
      print.at - print.start,
      source[print.start..print.end],
      print.start,
    )
}

spec fn is_findable(
  scheme: Scheme,
  postings: Postings,
  document: Int,
  source: [u32],
  window: [u32],
  latest: Int,
) -> Bool {
  is_posted(
    postings,
    document,
    source,
    scheme.chosen_hash(window),
    scheme.choice(window),
    window,
    latest,
  )
}

spec fn is_indexed(scheme: Scheme, postings: Postings, document: Int, source: [u32]) -> Bool {
  every start in 0..=source.size - scheme.window_length {
    is_findable(
      scheme,
      postings,
      document,
      source,
      source[start..start + scheme.window_length],
      start,
    )
  }
}

// What the hits of one span do to its credits.

spec fn Archive.all_beat(
  self,
  credits: [Place?],
  start: Int,
  end: Int,
  document: Int,
  shift: Int,
) -> Bool {
  0 <= start
    and end <= credits.size
    and every at in start..end { @beats(credits[at], document, at + shift) }
}

spec fn Archive.are_no_later(self, credits: [Place?], before: [Place?]) -> Bool {
  credits.size == before.size and every at in 0..credits.size {
    if before[at] is some(place) { @beats(credits[at], place.document, place.at) }
  }
}

// Whether the window at query[start] is in the source, with query[at] lined up with source[from].
spec fn lines_up(source: [u32], from: Int, query: [u32], at: Int, start: Int, length: Int) -> Bool {
  0 <= start <= at < start + length <= query.size
    and occurs_at(source, from - (at - start), query[start..start + length])
}

// Whether each window that the hit holds is credited to that place or an earlier one.
spec fn Archive.has_counted(self, credits: [Place?], span: Span, hit: Place) -> Bool {
  hit.document < @documents.size and every start in 0..span.tokens.size {
    if lines_up(
      @documents[hit.document].tokens,
      hit.at,
      span.tokens,
      span.at,
      start,
      @scheme.window_length,
    ) {
      @all_beat(credits, start, start + @scheme.window_length, hit.document, hit.at - span.at)
    }
  }
}

// The run that's found by extending a hit both ways has every window that lines up with the hit.
proof fn longest_run(
  source: [u32],
  from: Int,
  query: [u32],
  at: Int,
  before: Int,
  after: Int,
  length: Int,
) {
  require 0 <= before <= min(from, at),
    0 <= after <= min(source.size - from, query.size - at),
    length > 0
  require source[from - before..from] == query[at - before..at]
  require every i in 0..after { source[from + i] == query[at + i] }
  require before == min(from, at) or source[from - before - 1] != query[at - before - 1]
  require from + after == source.size
    or at + after == query.size
    or source[from + after] != query[at + after]
  claim every start in 0..query.size {
    if lines_up(source, from, query, at, start, length) {
      at - before <= start and start + length <= at + after
    }
  }

  claim every i in at - before..at + after { source[from + i - at] == query[i] }
  claim if before + after >= length {
    every i in at - before..at + after { lends_at(source, from - at, query, i, length) }
  }

  if before + after >= length {
    prove every i in at - before..at + after { lends_at(source, from - at, query, i, length) } by {
      start = min(i, at + after - length)
      prove shares_at(source, from - at, query, start, length)
    }
  }
}

// The guarantee of winnowing: a shared window has the same fingerprint on both sides.
proof fn window_is_hit(
  archive: Archive,
  credits: [Place?],
  span: Span,
  hits: [Place],
  number: Int,
  shift: Int,
  start: Int,
) {
  require archive.scheme.is_chosen(span.hash, span.at, span.tokens),
    0 <= number < archive.documents.size
  require every place: Place { hits.has(place) == archive.postings.has(span.hash, place) }
  require every hit in hits { archive.has_counted(credits, span, hit) }
  require shares_at(
    archive.documents[number].tokens,
    shift,
    span.tokens,
    start,
    archive.scheme.window_length,
  )
  claim archive.all_beat(credits, start, start + archive.scheme.window_length, number, shift)

  source = archive.documents[number].tokens

  // This copy of the window, or an earlier one, was posted under the span's own hash, so it's among
  // the hits.
  window = span.tokens[start..start + archive.scheme.window_length]
  prove is_posted(
    archive.postings,
    number,
    source,
    span.hash,
    span.at - start,
    window,
    start + shift,
  )
}

proof fn hits_are_enough(archive: Archive, credits: [Place?], span: Span, hits: [Place]) {
  require archive.scheme.is_chosen(span.hash, span.at, span.tokens),
    credits.size == span.tokens.size
  require every place: Place { hits.has(place) == archive.postings.has(span.hash, place) }
  require every hit in hits { archive.has_counted(credits, span, hit) }
  claim archive.are_earliest(credits, span.tokens)

  length = archive.scheme.window_length
  prove every number in 0..archive.documents.size {
    every shift in -span.tokens.size..archive.documents[number].tokens.size {
      every start in 0..span.tokens.size {
        if shares_at(archive.documents[number].tokens, shift, span.tokens, start, length) {
          archive.all_beat(credits, start, start + length, number, shift)
        }
      }
    }
  } by {
    window_is_hit(archive, credits, span, hits, number, shift, start)
  }
}

// What the hits of one hash do to the holders of its windows.

spec fn Archive.has_windows_of(self, holders: Map<[u32], Place?>, tokens: [u32]) -> Bool {
  every start in 0..=tokens.size - @scheme.window_length {
    holders.has(tokens[start..start + @scheme.window_length])
  }
}

// Whether each holder has its window.
spec fn Archive.are_holders(self, holders: Map<[u32], Place?>) -> Bool {
  every window, holder in holders {
    if holder is some(place) {
      place.document < @documents.size
        and occurs_at(@documents[place.document].tokens, place.at, window)
    }
  }
}

// Whether no place that has a window comes before its holder.
spec fn Archive.are_first_holders(self, holders: Map<[u32], Place?>) -> Bool {
  every window, holder in holders {
    every number, document in @documents {
      every from in 0..document.tokens.size {
        if occurs_at(document.tokens, from, window) { @beats(holder, number, from) }
      }
    }
  }
}

// Whether the windows are the same, and no holder is later than it was.
spec fn Archive.have_improved(
  self,
  holders: Map<[u32], Place?>,
  before: Map<[u32], Place?>,
) -> Bool {
  (every window, _ in holders { before.has(window) }) and every window, held in before {
    holders.has(window)
      and if held is some(place) { @beats(holders[window], place.document, place.at) }
  }
}

// Whether the window at a place, if it's wanted, is held by that place or an earlier one.
spec fn Archive.holds_by(self, holders: Map<[u32], Place?>, document: Int, from: Int) -> Bool {
  0 <= document < @documents.size
    and 0 <= from <= @documents[document].tokens.size - @scheme.window_length
    and if holders.get(@documents[document].tokens[from..from + @scheme.window_length])
        is some(holder) {
          @beats(holder, document, from)
        }
}

spec fn Archive.has_offered(self, holders: Map<[u32], Place?>, hit: Place) -> Bool {
  hit.document < @documents.size
    and every from in 0..=@documents[hit.document].tokens.size - @scheme.window_length {
      if from <= hit.at < from + @scheme.width() { @holds_by(holders, hit.document, from) }
    }
}

proof fn offers_are_enough(
  archive: Archive,
  holders: Map<[u32], Place?>,
  hash: u32,
  hits: [Place],
) {
  require every window, _ in holders {
    window.size == archive.scheme.window_length and archive.scheme.chosen_hash(window) == hash
  }

  require every place: Place { hits.has(place) == archive.postings.has(hash, place) }
  require every hit in hits { archive.has_offered(holders, hit) }
  claim archive.are_first_holders(holders)

  prove every window, holder in holders {
    every number, document in archive.documents {
      every from in 0..document.tokens.size {
        if occurs_at(document.tokens, from, window) { archive.beats(holder, number, from) }
      }
    }
  } by {
    // This copy of the window, or an earlier one, was posted under the hash, so it was offered.
    prove if occurs_at(document.tokens, from, window) {
      is_posted(
        archive.postings,
        number,
        document.tokens,
        hash,
        archive.scheme.choice(window),
        window,
        from,
      )
    }
  }
}

// How the spans' credits add up to the query's.

// Whether each shared window inside from..end is credited to its place or an earlier one.
spec fn Archive.is_settled(self, credits: [Place?], query: [u32], from: Int, end: Int) -> Bool {
  every number in 0..@documents.size {
    every shift in -query.size..@documents[number].tokens.size {
      every start in from..=end - @scheme.window_length {
        if shares_at(@documents[number].tokens, shift, query, start, @scheme.window_length) {
          @all_beat(credits, start, start + @scheme.window_length, number, shift)
        }
      }
    }
  }
}

proof fn settled_in_whole(
  archive: Archive,
  credits: [Place?],
  found: [Place?],
  query: [u32],
  from: Int,
) {
  require 0 <= from, from + found.size <= query.size, credits.size == query.size
  require archive.are_earliest(found, query[from..from + found.size])
  require every i in 0..found.size {
    if found[i] is some(place) { archive.beats(credits[from + i], place.document, place.at) }
  }

  claim archive.is_settled(credits, query, from, from + found.size)

  length = archive.scheme.window_length
  end = from + found.size
  prove every number in 0..archive.documents.size {
    every shift in -query.size..archive.documents[number].tokens.size {
      every start in from..=end - length {
        if shares_at(archive.documents[number].tokens, shift, query, start, length) {
          archive.all_beat(credits, start, start + length, number, shift)
        }
      }
    }
  } by {
    source = archive.documents[number].tokens
    prove shares_at(source, shift + from, query[from..end], start - from, length)
  }
}

proof fn settled_everywhere(
  archive: Archive,
  credits: [Place?],
  query: [u32],
  prints: [Fingerprint],
) {
  require credits.size == query.size
  require every start in 0..=query.size - archive.scheme.window_length {
    archive.scheme.is_covered(start, prints)
  }

  require every print in prints { archive.is_settled(credits, query, print.start, print.end) }
  claim archive.are_earliest(credits, query)
}

proof fn window_is_beaten(
  archive: Archive,
  credits: [Place?],
  query: [u32],
  number: Int,
  shift: Int,
  start: Int,
) {
  require archive.are_earliest(credits, query), 0 <= number < archive.documents.size
  require shares_at(
    archive.documents[number].tokens,
    shift,
    query,
    start,
    archive.scheme.window_length,
  )
  claim archive.all_beat(credits, start, start + archive.scheme.window_length, number, shift)
}

proof fn first_places_are_in_first_holders(archive: Archive, credits: [Place?], query: [u32]) {
  require archive.are_earliest(credits, query)
  claim archive.go_to_first_holders(credits, query)

  length = archive.scheme.window_length
  prove every number, document in archive.documents {
    every start in 0..=query.size - length {
      every from in 0..document.tokens.size + 1 {
        if occurs_at(document.tokens, from, query[start..start + length]) {
          archive.all_beat(credits, start, start + length, number, from - start)
        }
      }
    }
  } by {
    window_is_beaten(archive, credits, query, number, from - start, start)
  }
}
