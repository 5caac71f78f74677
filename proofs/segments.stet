// Why a segment that starts from its source's windows, and then follows its forks, is as long as it
// can be and has the first place that fits.

part of segments

// What it takes for a place to fit.

// It has the segment, and a window over the first token that has as much of the rest as it can.
proof fn fitting_has_window(
  source: [u32],
  from: Int,
  query: [u32],
  start: Int,
  end: Int,
  length: Int,
) {
  require start < end, length >= 1, fits(source, from, query, start, end, length)
  claim any window in 0..start + 1 {
    window >= min(start, end - length) and shares_at(source, from - start, query, window, length)
  }

  fitting_is_equal(source, from, query, start, end, length)
}

pub proof fn fitting_is_equal(
  source: [u32],
  from: Int,
  query: [u32],
  start: Int,
  end: Int,
  length: Int,
) {
  require start < end, fits(source, from, query, start, end, length)
  claim 0 <= start and end <= query.size and occurs_at(source, from, query[start..end])

  prove every at in start..end { source[at + from - start] == query[at] }
}

// Once a segment fills a window, it's enough to have its tokens.
proof fn equal_fits(source: [u32], from: Int, query: [u32], start: Int, end: Int, length: Int) {
  require 0 <= start, 1 <= length <= end - start, end <= query.size
  claim fits(source, from, query, start, end, length) == occurs_at(source, from, query[start..end])

  if occurs_at(source, from, query[start..end]) {
    prove every at in start..end { lends_at(source, from - start, query, at, length) } by {
      prove shares_at(source, from - start, query, min(at, end - length), length)
    }
  } else if fits(source, from, query, start, end, length) {
    fitting_is_equal(source, from, query, start, end, length)
  }
}

// The start of a segment.

// Where the holder of a window has query[start], if it's in the document.
spec fn place_by(holders: [Place?], window: Int, document: Int, start: Int) -> Int? {
  if holders.get(window) is some(some(holder)) and holder.document == document {
    holder.at + start - window
  } else {
    none
  }
}

spec fn is_first_of_windows(
  holders: [Place?],
  low: Int,
  high: Int,
  start: Int,
  place: Place,
) -> Bool {
  (any window in low..high { place_by(holders, window, place.document, start) == place.at })
    and every window in low..high {
      if place_by(holders, window, place.document, start) is some(from) { place.at <= from }
    }
}

// No earlier document has a window over the token, so the credited one holds each that it has.
proof fn source_holds_window(
  archive: Archive,
  query: [u32],
  holders: [Place?],
  credits: [u32?],
  only: Int?,
  start: Int,
  document: u32,
  window: Int,
  shift: Int,
) {
  require are_holders(archive, holders, query, only), are_credits(archive, credits, query, only)
  require 0 <= start < query.size,
    credits[start] == document,
    window <= start < window + archive.scheme.window_length
  require shares_at(
    archive.documents[document].tokens,
    shift,
    query,
    window,
    archive.scheme.window_length,
  )
  claim window < holders.size
    and holders[window] is some(holder)
    and holder.document == document
    and holder.at <= window + shift
}

proof fn credit_has_holder(
  archive: Archive,
  query: [u32],
  holders: [Place?],
  credits: [u32?],
  only: Int?,
  start: Int,
  document: u32,
) {
  require are_holders(archive, holders, query, only), are_credits(archive, credits, query, only)
  require 0 <= start < query.size, credits[start] == document
  claim any window in 0..min(start + 1, holders.size) {
    start < window + archive.scheme.window_length and holders[window]?.document == document
  }
}

// Whether the document holds no window after `last`, up to the one at `start`.
spec fn is_last_window(holders: [Place?], last: Int, start: Int, document: u32) -> Bool {
  0 <= last <= start and every window in last + 1..min(start + 1, holders.size) {
    holders[window]?.document != document
  }
}

// A place that fits is no earlier than what one of the document's windows gives.
proof fn fitting_has_holder(
  archive: Archive,
  query: [u32],
  holders: [Place?],
  credits: [u32?],
  only: Int?,
  start: Int,
  end: Int,
  last: Int,
  document: u32,
  from: Int,
) {
  require are_holders(archive, holders, query, only), are_credits(archive, credits, query, only)
  require 0 <= start < end <= query.size,
    credits[start] == document,
    is_last_window(holders, last, start, document)
  require end - start <= archive.scheme.window_length
  require fits(
    archive.documents[document].tokens,
    from,
    query,
    start,
    end,
    archive.scheme.window_length,
  )
  claim any window in max(end - archive.scheme.window_length, 0)..last + 1 {
    place_by(holders, window, document, start) is some(at) and at <= from
  }

  source = archive.documents[document].tokens
  length = archive.scheme.window_length
  fitting_has_window(source, from, query, start, end, length)
  prove every window in max(end - length, 0)..start + 1 {
    if shares_at(source, from - start, query, window, length) {
      window <= last and place_by(holders, window, document, start) is some(at) and at <= from
    }
  } by {
    source_holds_window(
      archive,
      query,
      holders,
      credits,
      only,
      start,
      document,
      window,
      from - start,
    )
  }
}

proof fn opening_is_first(
  archive: Archive,
  query: [u32],
  holders: [Place?],
  credits: [u32?],
  only: Int?,
  start: Int,
  end: Int,
  last: Int,
  place: Place,
) {
  spec length = archive.scheme.window_length

  require are_holders(archive, holders, query, only), are_credits(archive, credits, query, only)
  require 0 <= start < end <= query.size,
    credits[start] == place.document,
    is_last_window(holders, last, start, place.document)
  require end <= last + length,
    is_first_of_windows(holders, max(end - length, 0), last + 1, start, place)

  claim is_first_place(archive, place, query, start, end)
  claim if end - start >= length {
    is_first_copy(archive.documents[place.document].tokens, place.at, end - start)
  }

  source = archive.documents[place.document].tokens

  prove every from in 0..place.at {
    if fits(source, from, query, start, end, length) { false }
  } by {
    fitting_has_holder(
      archive, query, holders, credits, only, start, end, last, place.document, from,
    )
  }
}

proof fn short_has_no_place(
  archive: Archive,
  query: [u32],
  holders: [Place?],
  credits: [u32?],
  only: Int?,
  start: Int,
  last: Int,
  document: u32,
) {
  spec length = archive.scheme.window_length

  require are_holders(archive, holders, query, only), are_credits(archive, credits, query, only)
  require 0 <= last < start < last + length < query.size,
    credits[start] == document,
    is_last_window(holders, last, start, document)

  claim has_no_place(archive, document, query, start, last + length + 1)

  source = archive.documents[document].tokens
  prove every from in 0..source.size {
    if fits(source, from, query, start, last + length + 1, length) { false }
  } by {
    fitting_has_holder(
      archive,
      query,
      holders,
      credits,
      only,
      start,
      last + length + 1,
      last,
      document,
      from,
    )
  }
}

// The rest of a segment.

proof fn going_on_fits(source: [u32], at: Int, query: [u32], start: Int, end: Int, length: Int) {
  require 0 <= start,
    1 <= length <= end - start,
    end < query.size,
    fits(source, at, query, start, end, length)
  claim every from in 0..source.size {
    fits(source, from, query, start, end + 1, length)
      == goes_on(source, from, at, end - start, query[end])
  } by {
    equal_fits(source, at, query, start, end, length)
    equal_fits(source, from, query, start, end + 1, length)
  }
}

proof fn follows_place(
  archive: Archive,
  query: [u32],
  start: Int,
  end: Int,
  place: Place,
  next: Place,
) {
  require 0 <= start, archive.scheme.window_length <= end - start, end < query.size
  require is_first_place(archive, place, query, start, end), next.document == place.document
  require is_first_to_go_on(
    archive.documents[place.document].tokens,
    next.at,
    place.at,
    end - start,
    query[end],
  )
  claim is_first_place(archive, next, query, start, end + 1)

  source = archive.documents[place.document].tokens
  going_on_fits(source, place.at, query, start, end, archive.scheme.window_length)
}

proof fn long_has_no_place(archive: Archive, query: [u32], start: Int, end: Int, place: Place) {
  require 0 <= start, archive.scheme.window_length <= end - start, end < query.size
  require is_first_place(archive, place, query, start, end)
  require every from in 0..archive.documents[place.document].tokens.size {
    not goes_on(archive.documents[place.document].tokens, from, place.at, end - start, query[end])
  }

  claim has_no_place(archive, place.document, query, start, end + 1)

  going_on_fits(
    archive.documents[place.document].tokens,
    place.at,
    query,
    start,
    end,
    archive.scheme.window_length,
  )
}
