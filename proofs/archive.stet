// Why looking up a query's fingerprints finds every window that it shares with a document.

part of archive

// What adding a document does to the postings.

spec fn points_into(postings: Postings, documents: [Document]) -> Bool {
  every hash: u32 {
    every place: Place {
      if postings.has(hash, place) { is_place(documents, place) }
    }
  }
}

// What the hits of one span do to its holders.

// Whether there's a holder for each window, and each that's a place has its window.
spec fn Archive.have_windows(self, holders: [Place?], tokens: [u32]) -> Bool {
  holders.size == max(tokens.size - @scheme.window_length + 1, 0)
    and every start in 0..holders.size {
      @has_window(holders[start], tokens[start..start + @scheme.window_length])
    }
}

spec fn Archive.all_beat(self, holders: [Place?], document: Int, shift: Int) -> Bool {
  every start in 0..holders.size { @beats(holders[start], document, start + shift) }
}

// Whether each window that the match fills is held by its place or an earlier one.
spec fn Archive.has_offered_match(self, holders: [Place?], span: Span, found: Match) -> Bool {
  found.is_in(span) and found.hit.document < @documents.size and every start in 0..holders.size {
    if found.start <= start <= found.end - @scheme.window_length {
      @beats(holders[start], found.hit.document, found.hit.at - span.at + start)
    }
  }
}

spec fn Archive.are_no_later(self, holders: [Place?], before: [Place?]) -> Bool {
  holders.size == before.size and every at in 0..holders.size {
    if before[at] is some(place) { @beats(holders[at], place.document, place.at) }
  }
}

// Whether the window at query[start] is in the source, with query[at] lined up with source[from].
spec fn lines_up(source: [u32], from: Int, query: [u32], at: Int, start: Int, length: Int) -> Bool {
  0 <= start <= at < start + length <= query.size
    and occurs_at(source, from - (at - start), query[start..start + length])
}

// Whether each window that the hit has is held by that place or an earlier one.
spec fn Archive.has_counted(self, holders: [Place?], span: Span, hit: Place) -> Bool {
  hit.document < @documents.size and every start in 0..holders.size {
    if lines_up(
      @documents[hit.document].tokens,
      hit.at,
      span.tokens,
      span.at,
      start,
      @scheme.window_length,
    ) {
      @beats(holders[start], hit.document, hit.at - span.at + start)
    }
  }
}

// Whether the seeker's holders have their windows, and its matches have been offered to those.
spec fn Archive.is_sound(self, seeker: Seeker, only: Int?) -> Bool {
  span = seeker.span
  @scheme.is_chosen(span.hash, span.at, span.tokens)
    and @have_windows(seeker.holders, span.tokens)
    and (every holder in seeker.holders { is_within(holder, only) })
    and (every best in seeker.known { @has_offered_match(seeker.holders, span, best) })
    and if seeker.whole is some(best) {
      best.document < @documents.size
        and @all_beat(seeker.holders, best.document, best.at - span.at)
    }
}

spec fn Archive.has_compared(
  self,
  seeker: Seeker,
  before: Seeker,
  hits: [Place],
  only: Int?,
) -> Bool {
  seeker.span == before.span
    and seeker.repeats == before.repeats
    and @is_sound(seeker, only)
    and every hit in hits { @has_counted(seeker.holders, seeker.span, hit) }
}

// The guarantee of winnowing: a shared window has the same fingerprint on both sides.
proof fn window_is_hit(
  archive: Archive,
  holders: [Place?],
  span: Span,
  hits: [Place],
  number: Int,
  from: Int,
  start: Int,
  only: Int?,
) {
  require archive.scheme.is_chosen(span.hash, span.at, span.tokens),
    0 <= number < archive.documents.size,
    is_searched(number, only)
  require archive.are_hits(hits, span.hash, only)
  require every hit in hits { archive.has_counted(holders, span, hit) }
  require 0 <= start < holders.size, start + archive.scheme.window_length <= span.tokens.size
  require occurs_at(
    archive.documents[number].tokens,
    from,
    span.tokens[start..start + archive.scheme.window_length],
  )
  claim archive.beats(holders[start], number, from)

  source = archive.documents[number].tokens

  // This copy of the window, or an earlier one, was posted under the span's own hash, so it's among
  // the hits.
  window = span.tokens[start..start + archive.scheme.window_length]
  prove is_findable(archive.scheme, archive.postings, number, source, window, from)
}

proof fn hits_are_enough(
  archive: Archive,
  holders: [Place?],
  span: Span,
  hits: [Place],
  only: Int?,
) {
  require archive.scheme.is_chosen(span.hash, span.at, span.tokens),
    archive.have_windows(holders, span.tokens)
  require archive.are_hits(hits, span.hash, only)
  require every hit in hits { archive.has_counted(holders, span, hit) }
  require every holder in holders { is_within(holder, only) }
  claim archive.are_holders(holders, span.tokens, only)

  length = archive.scheme.window_length
  prove every start in 0..holders.size {
    every number, document in archive.documents {
      every from in 0..document.tokens.size {
        if is_searched(number, only)
            and occurs_at(document.tokens, from, span.tokens[start..start + length]) {
          archive.beats(holders[start], number, from)
        }
      }
    }
  } by {
    window_is_hit(archive, holders, span, hits, number, from, start, only)
  }
}

// What a scan does to the holders of a table's windows.

spec fn Archive.has_hits(self, hits: [Place], hash: u32, only: Int?) -> Bool {
  every place: Place {
    if @postings.has(hash, place) and is_searched(place.document, only) { hits.has(place) }
  }
}

// Each window, or an earlier copy of it, was posted under its hash, so there's a region around it.
proof fn regions_are_enough(
  archive: Archive,
  around: [Region],
  hits: [Place],
  hashes: Set<u32>,
  only: Int?,
) {
  require every hash in hashes { archive.has_hits(hits, hash, only) }
  require every hit in hits {
    regions.are_around(around, hit, archive.documents, archive.scheme)
  }

  require every region in around {
    region.is_in(archive.documents) and is_searched(region.document, only)
  }

  claim archive.are_regions(around, hashes, only)

  length = archive.scheme.window_length
  prove every number, document in archive.documents {
    every from in 0..=document.tokens.size - length {
      if is_searched(number, only)
          and hashes.has(archive.scheme.chosen_hash(document.tokens[from..from + length])) {
        archive.is_in_region(around, number, document.tokens[from..from + length], from)
      }
    }
  } by {
    window = document.tokens[from..from + length]
    prove is_findable(archive.scheme, archive.postings, number, document.tokens, window, from)
  }
}

// Whether there's a holder for each number, and each that's a place has that number's window.
spec fn Archive.have_numbered_windows(
  self,
  holders: [Place?],
  table: WindowTable,
  only: Int?,
) -> Bool {
  holders.size == table.starts.size and every number, start in table.starts {
    start + @scheme.window_length <= table.tokens.size
      and @has_window(holders[number], table.tokens[start..start + @scheme.window_length])
      and is_within(holders[number], only)
  }
}

// Whether each window of the region that's in the table is held by that place or an earlier one.
spec fn Archive.has_scanned(self, holders: [Place?], table: WindowTable, region: Region) -> Bool {
  length = @scheme.window_length
  region.is_in(@documents) and every from in region.start..=region.end - length {
    every number in 0..holders.size {
      if table.stands_for(number, @documents[region.document].tokens[from..from + length]) {
        @beats(holders[number], region.document, from)
      }
    }
  }
}

proof fn scan_is_enough(
  archive: Archive,
  holders: [Place?],
  table: WindowTable,
  around: [Region],
  hashes: Set<u32>,
  only: Int?,
  known: Int,
  window: [u32],
) {
  require table.scheme == archive.scheme, table.stands_for(known, window)
  require hashes.has(archive.scheme.chosen_hash(window)), archive.are_regions(around, hashes, only)
  require archive.have_numbered_windows(holders, table, only)
  require every region in around { archive.has_scanned(holders, table, region) }
  claim archive.has_window(holders[known], window)
  claim archive.is_first_holder(holders[known], window, only)

  prove every number, document in archive.documents {
    every from in 0..document.tokens.size {
      if is_searched(number, only) and occurs_at(document.tokens, from, window) {
        archive.is_in_region(around, number, window, from)
          and archive.beats(holders[known], number, from)
      }
    }
  }
}

// Each document that has a window has a hit that lines up with it.
pub proof fn document_is_hit(archive: Archive, hits: [Place], number: Int, window: [u32]) {
  require window.size == archive.scheme.window_length, 0 <= number < archive.documents.size
  require archive.are_hits(hits, archive.scheme.chosen_hash(window), none)

  spec source = archive.documents[number].tokens

  claim if occurs(source, window) {
    any hit in hits {
      hit.document == number and occurs_at(source, hit.at - archive.scheme.choice(window), window)
    }
  }

  prove every from in 0..source.size + 1 {
    if occurs_at(source, from, window) {
      is_findable(archive.scheme, archive.postings, number, source, window, from)
    }
  }
}

// How the spans' holders add up to the query's.

// Whether each window inside from..end has its holder.
spec fn Archive.is_settled(
  self,
  holders: [Place?],
  query: [u32],
  from: Int,
  end: Int,
  only: Int?,
) -> Bool {
  every start in from..=end - @scheme.window_length { @is_holder(holders, query, start, only) }
}

// Whether each holder that changed is now right.
spec fn Archive.only_settled(
  self,
  before: [Place?],
  holders: [Place?],
  query: [u32],
  only: Int?,
) -> Bool {
  holders.size == before.size and every start in 0..holders.size {
    holders[start] == before[start] or @is_holder(holders, query, start, only)
  }
}
