// Why one pass over the windows' sharers counts each token once.

part of tallies

spec fn has_window(windows: [Sharers], start: Int, document: u32) -> Bool {
  0 <= start < windows.size and windows[start].value.has(document)
}

spec fn is_over(windows: [Sharers], document: u32, at: Int, length: Int) -> Bool {
  any start in 0..windows.size {
    start <= at < start + length and has_window(windows, start, document)
  }
}

// Where a document's last window ends, of those that start before `end`, or 0 if it has none.
spec fn reach(windows: [Sharers], document: u32, end: Int, length: Int) -> Int {
  decreases end
  claim result == 0 or (result - length < end and has_window(windows, result - length, document))
  claim every start in 0..end {
    if has_window(windows, start, document) { start + length <= result }
  }

  if end <= 0 { return 0 }
  if has_window(windows, end - 1, document) {
    end - 1 + length
  } else {
    reach(windows, document, end - 1, length)
  }
}

// How many tokens those windows cover.
spec fn covered(windows: [Sharers], document: u32, end: Int, length: Int) -> Int {
  decreases end

  if end <= 0 { return 0 }
  start = end - 1
  before = covered(windows, document, start, length)
  if not has_window(windows, start, document) { return before }
  before + start + length - max(start, reach(windows, document, start, length))
}

spec fn is_cover(cover: Cover?, windows: [Sharers], document: u32, end: Int, length: Int) -> Bool {
  (cover?.end else 0) == reach(windows, document, end, length)
    and (cover?.count else 0) == covered(windows, document, end, length)
    and if cover is some(known) { 0 < known.count <= known.end } else { true }
}

// The windows cover the tokens before `end` that they're over, and then all as far as they reach.
proof fn covered_is_count(windows: [Sharers], document: u32, end: Int, length: Int) {
  require length >= 1, end >= 0
  claim covered(windows, document, end, length)
    == range_list(0, end).count(at => is_over(windows, document, at, length))
      + max(reach(windows, document, end, length) - end, 0)

  if end > 0 { covered_is_count(windows, document, end - 1, length) }
}

spec fn is_sole_lender(
  lender: u32?,
  windows: [Sharers],
  at: Int,
  length: Int,
  left_out: Int?,
) -> Bool {
  every document: u32 {
    (lender == document)
      == (document != left_out and is_over(windows, document, at, length) and every other: u32 {
        if is_over(windows, other, at, length) { other == document or other == left_out }
      })
  }
}

// Like `reach`, but the documents that are `done` have the window at `at` too.
spec fn reach_with(windows: [Sharers], document: u32, at: Int, done: [u32], length: Int) -> Int {
  if done.has(document) { at + length } else { reach(windows, document, at, length) }
}

// Whether the leader reaches furthest, and the furthest of the others reaches `rival_end`.
spec fn is_lead(
  leader: u32?,
  leader_end: Int,
  rival_end: Int,
  windows: [Sharers],
  at: Int,
  done: [u32],
  length: Int,
  left_out: Int?,
) -> Bool {
  0 <= rival_end <= leader_end <= at + length
    and (if leader is some(first) {
      first != left_out and leader_end == reach_with(windows, first, at, done, length)
    } else {
      leader_end == 0
    })
    and (every other: u32 {
      other == left_out
        or leader == other
        or reach_with(windows, other, at, done, length) <= rival_end
    })
    and (rival_end == 0 or any other: u32 {
      other != left_out
        and leader != other
        and reach_with(windows, other, at, done, length) >= rival_end
    })
}

// Why the counts of windows and credits are the counts that are claimed.

proof fn over_is_lent(archive: Archive, query: [u32], windows: [Sharers], document: u32) {
  require are_sharers(archive, windows, query)
  claim every at in 0..query.size {
    is_over(windows, document, at, archive.scheme.window_length)
      == is_lender(archive, document, query, at)
  }
}

proof fn shared_is_right(archive: Archive, query: [u32], windows: [Sharers], document: u32) {
  spec length = archive.scheme.window_length

  require are_sharers(archive, windows, query)

  claim covered(windows, document, windows.size, length)
    == range_list(0, query.size).count(at => is_lender(archive, document, query, at))

  over_is_lent(archive, query, windows, document)
  covered_is_count(windows, document, query.size, length)
  prove every end in windows.size..query.size + 1 {
    covered(windows, document, end, length) == covered(windows, document, windows.size, length)
  }
}

proof fn credited_is_right(archive: Archive, query: [u32], credits: [u32?], document: u32) {
  require are_credits(archive, credits, query, none)
  claim credits.count(owner => owner == document)
    == range_list(0, query.size).count(at => is_first_lender(archive, document, query, at))

  prove every at in 0..query.size {
    (credits[at] == document) == is_first_lender(archive, document, query, at)
  }
}

proof fn exclusive_is_right(
  archive: Archive,
  query: [u32],
  windows: [Sharers],
  lenders: [u32?],
  left_out: Int?,
  document: u32,
) {
  spec length = archive.scheme.window_length

  require are_sharers(archive, windows, query), lenders.size == query.size, document != left_out
  require every at in 0..query.size { is_sole_lender(lenders[at], windows, at, length, left_out) }

  claim lenders.count(owner => owner == document)
    == range_list(0, query.size).count(at => is_only_lender(archive, document, query, at, left_out))

  prove every at in 0..query.size {
    (lenders[at] == document) == is_only_lender(archive, document, query, at, left_out)
  }
}
