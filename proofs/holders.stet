// Why looking up a query's fingerprints finds the earliest place that has each window.

part of holders

// What the hits of one span do to its holders.

// Whether there's a holder for each window, and each that's a place has its window.
spec fn have_windows(archive: Archive, holders: [Place?], tokens: [u32]) -> Bool {
  holders.size == max(tokens.size - archive.scheme.window_length + 1, 0)
    and every start in 0..holders.size {
      has_window(archive, holders[start], tokens[start..start + archive.scheme.window_length])
    }
}

spec fn all_beat(archive: Archive, holders: [Place?], document: Int, shift: Int) -> Bool {
  every start in 0..holders.size { beats(archive, holders[start], document, start + shift) }
}

// Whether each window that the match fills is held by its place or an earlier one.
spec fn has_offered_match(archive: Archive, holders: [Place?], span: Span, found: Match) -> Bool {
  found.is_in(span)
    and found.hit.document < archive.documents.size
    and every start in 0..holders.size {
      if found.start <= start <= found.end - archive.scheme.window_length {
        beats(archive, holders[start], found.hit.document, found.hit.at - span.at + start)
      }
    }
}

spec fn are_no_later(archive: Archive, holders: [Place?], before: [Place?]) -> Bool {
  holders.size == before.size and every at in 0..holders.size {
    if before[at] is some(place) { beats(archive, holders[at], place.document, place.at) }
  }
}

// Whether the window at query[start] is in the source, with query[at] lined up with source[from].
spec fn lines_up(source: [u32], from: Int, query: [u32], at: Int, start: Int, length: Int) -> Bool {
  0 <= start <= at < start + length <= query.size
    and occurs_at(source, from - (at - start), query[start..start + length])
}

// Whether each window that the hit has is held by that place or an earlier one.
spec fn has_counted(archive: Archive, holders: [Place?], span: Span, hit: Place) -> Bool {
  hit.document < archive.documents.size and every start in 0..holders.size {
    if lines_up(
      archive.documents[hit.document].tokens,
      hit.at,
      span.tokens,
      span.at,
      start,
      archive.scheme.window_length,
    ) {
      beats(archive, holders[start], hit.document, hit.at - span.at + start)
    }
  }
}

// Whether the seeker's holders have their windows, and its matches have been offered to those.
spec fn is_sound(archive: Archive, seeker: Seeker, only: Int?) -> Bool {
  span = seeker.span
  archive.scheme.is_chosen(span.hash, span.at, span.tokens)
    and have_windows(archive, seeker.holders, span.tokens)
    and (every holder in seeker.holders { is_within(holder, only) })
    and (every best in seeker.known { has_offered_match(archive, seeker.holders, span, best) })
    and if seeker.whole is some(best) {
      best.document < archive.documents.size
        and all_beat(archive, seeker.holders, best.document, best.at - span.at)
    }
}

spec fn has_compared(
  archive: Archive,
  seeker: Seeker,
  before: Seeker,
  hits: [Place],
  only: Int?,
) -> Bool {
  seeker.span == before.span
    and seeker.repeats == before.repeats
    and is_sound(archive, seeker, only)
    and every hit in hits { has_counted(archive, seeker.holders, seeker.span, hit) }
}

// The guarantee of winnowing: a shared window has the same fingerprint on both sides.
proof fn window_is_hit(
  archive: Archive,
  holders: [Place?],
  span: Span,
  hits: [Place],
  number: Int,
  from: Int,
  start: Int,
  only: Int?,
) {
  require archive.scheme.is_chosen(span.hash, span.at, span.tokens),
    0 <= number < archive.documents.size,
    is_searched(number, only)
  require archive.are_hits(hits, span.hash, only)
  require every hit in hits { has_counted(archive, holders, span, hit) }
  require 0 <= start < holders.size, start + archive.scheme.window_length <= span.tokens.size
  require occurs_at(
    archive.documents[number].tokens,
    from,
    span.tokens[start..start + archive.scheme.window_length],
  )
  claim beats(archive, holders[start], number, from)

  window = span.tokens[start..start + archive.scheme.window_length]
  window_has_hit(archive, hits, only, number, from, window)
}

proof fn hits_are_enough(
  archive: Archive,
  holders: [Place?],
  span: Span,
  hits: [Place],
  only: Int?,
) {
  require archive.scheme.is_chosen(span.hash, span.at, span.tokens),
    have_windows(archive, holders, span.tokens)
  require archive.are_hits(hits, span.hash, only)
  require every hit in hits { has_counted(archive, holders, span, hit) }
  require every holder in holders { is_within(holder, only) }
  claim are_holders(archive, holders, span.tokens, only)

  length = archive.scheme.window_length
  prove every start in 0..holders.size {
    every number, document in archive.documents {
      every from in 0..document.tokens.size {
        if is_searched(number, only)
            and occurs_at(document.tokens, from, span.tokens[start..start + length]) {
          beats(archive, holders[start], number, from)
        }
      }
    }
  } by {
    window_is_hit(archive, holders, span, hits, number, from, start, only)
  }
}

// What a scan does to the holders of a table's windows.

// Whether there's a holder for each number, and each that's a place has that number's window.
spec fn have_numbered_windows(
  archive: Archive,
  holders: [Place?],
  table: WindowTable,
  only: Int?,
) -> Bool {
  holders.size == table.starts.size and every number, start in table.starts {
    start + archive.scheme.window_length <= table.tokens.size
      and has_window(
        archive,
        holders[number],
        table.tokens[start..start + archive.scheme.window_length],
      )
      and is_within(holders[number], only)
  }
}

// Whether each window of the region that's in the table is held by that place or an earlier one.
spec fn has_scanned(
  archive: Archive,
  holders: [Place?],
  table: WindowTable,
  region: Region,
) -> Bool {
  length = archive.scheme.window_length
  region.is_in(archive.documents) and every from in region.start..=region.end - length {
    every number in 0..holders.size {
      if table.stands_for(number, archive.documents[region.document].tokens[from..from + length]) {
        beats(archive, holders[number], region.document, from)
      }
    }
  }
}

proof fn scan_is_enough(
  archive: Archive,
  holders: [Place?],
  table: WindowTable,
  around: [Region],
  hashes: Set<u32>,
  only: Int?,
  known: Int,
  window: [u32],
) {
  require table.scheme == archive.scheme, table.stands_for(known, window)
  require hashes.has(archive.scheme.chosen_hash(window)), are_regions(archive, around, hashes, only)
  require have_numbered_windows(archive, holders, table, only)
  require every region in around { has_scanned(archive, holders, table, region) }
  claim has_window(archive, holders[known], window)
  claim is_first_holder(archive, holders[known], window, only)

  prove every number, document in archive.documents {
    every from in 0..document.tokens.size {
      if is_searched(number, only) and occurs_at(document.tokens, from, window) {
        is_in_region(archive, around, number, window, from)
          and beats(archive, holders[known], number, from)
      }
    }
  }
}

// How the spans' holders add up to the query's.

// Whether each window inside from..end has its holder.
spec fn is_settled(
  archive: Archive,
  holders: [Place?],
  query: [u32],
  from: Int,
  end: Int,
  only: Int?,
) -> Bool {
  every start in from..=end - archive.scheme.window_length {
    is_holder(archive, holders, query, start, only)
  }
}

// Whether each holder that changed is now right.
spec fn only_settled(
  archive: Archive,
  before: [Place?],
  holders: [Place?],
  query: [u32],
  only: Int?,
) -> Bool {
  holders.size == before.size and every start in 0..holders.size {
    holders[start] == before[start] or is_holder(archive, holders, query, start, only)
  }
}
