// Turns the credits of single tokens into segments that cover a query.

part proofs/segments

import ./archive { Archive }
import ./credits { are_credits }
import ./holders { are_holders }
import ./postings { Place }
import ./runs { fits, goes_on, is_first_copy, is_first_to_go_on, lends_at, occurs_at, shares_at }

// A reused segment is equal to the tokens that start at its place.
pub type Kind = original | boilerplate | reused(Place)
pub data Segment { start: Size, end: Size, kind: Kind }

// Going from the left, makes each segment as long as it can be. `marks` says which tokens are
// boilerplate, and those have no credit.
pub fn divide(
  archive: Archive,
  query: [u32],
  marks: [Bool],
  holders: [Place?],
  credits: [u32?],
  only: ProofOnly<Int?>,
) -> List<Segment> {
  require marks.size == query.size, credits.size == query.size
  proved require are_holders(archive, holders, query, only)
    and are_credits(archive, credits, query, only)
  claim are_consecutive(result, query.size)
  claim every segment in result { is_faithful(segment, archive, query, marks, credits) }

  var segments = List<Segment>(), start: Size = 0
  while start < query.size {
    decreases query.size - start

    // The segments so far are a right answer for query[..start].
    invariant are_consecutive(segments, start)
      and every done in segments { is_faithful(done, archive, query, marks, credits) }

    segment = if credits[start] is some(document) {
      reused_segment(archive, query, holders, credits, only, start, document)
    } else {
      uncredited_segment(marks, credits, start)
    }

    segments.push(segment)
    start = segment.end
  }

  segments
}

fn uncredited_segment(marks: [Bool], credits: [u32?], start: Size) -> Segment {
  require start < marks.size, credits.size == marks.size
  proved require credits[start] is none
  claim start == result.start < result.end <= marks.size
  claim result.kind == if marks[start] { :boilerplate } else { :original }
  claim every at in start..result.end { credits[at] is none and marks[at] == marks[start] }
  claim result.end == marks.size or not agrees(result.kind, marks[result.end], credits[result.end])

  var end = start + 1
  while end < marks.size and credits[end] is none and marks[end] == marks[start] { end += 1 }
  Segment { start, end, kind: if marks[start] { :boilerplate } else { :original } }
}

fn reused_segment(
  archive: Archive,
  query: [u32],
  holders: [Place?],
  credits: [u32?],
  only: ProofOnly<Int?>,
  start: Size,
  document: u32,
) -> Segment {
  proved require are_holders(archive, holders, query, only)
    and are_credits(archive, credits, query, only)
  proved require start < query.size and credits[start] == document
  claim start == result.start < result.end <= query.size
  claim every at in start..result.end { credits[at] == document }
  claim result.kind is :reused(place)
    and place.document == document
    and is_first_place(archive, place, query, start, result.end)
  claim result.end == query.size
    or credits[result.end] != document
    or has_no_place(archive, document, query, start, result.end + 1)

  // Until the segment fills a window, a place only fits if it has a window around all of it. Of
  // the source's windows over the first token, the last one reaches furthest.
  length = archive.scheme.window_length
  proof credit_has_holder(archive, query, holders, credits, only, start, document)
  last = holders.first_items(start + 1).find_last_where(holder => holder?.document == document)
    else never
  var end = start + 1
  while end < last + length and credits[end] == document { end += 1 }

  // From there on, any place that has its tokens fits.
  var place = first_place(holders, length, start, end, last)
  proof opening_is_first(archive, query, holders, credits, only, start, end, last, place)
  while end - start >= length
      and end < query.size
      and credits[end] == document
      and archive.follow(place, end - start, query[end]) is some(next) {
    decreases query.size - end

    // The place is the first that fits the segment so far.
    invariant place.document == document and is_first_place(archive, place, query, start, end)

    // It's also the first that has those tokens at all, which is what `follow` needs.
    invariant if end - start >= length {
      is_first_copy(archive.documents[document].tokens, place.at, end - start)
    }

    proof follows_place(archive, query, start, end, place, next)
    place = next
    end += 1
  }

  prove if end < query.size and credits[end] == document {
    has_no_place(archive, document, query, start, end + 1)
  } by {
    if end - start >= length {
      long_has_no_place(archive, query, start, end, place)
    } else {
      short_has_no_place(archive, query, holders, credits, only, start, last, document)
    }
  }

  Segment { start, end, kind: :reused(place) }
}

// Returns the first place that a window around start..end gives it, in the document that holds the
// window at `last`. That's the last of those windows.
fn first_place(holders: [Place?], length: Int, start: Size, end: Size, last: Size) -> Place {
  proved require length >= 1 and last <= start and end - length <= last < holders.size
  proved require holders[last] is some(source) and source.at + start - last < 1 << 32
  claim result.document == holders[last]?.document
  claim is_first_of_windows(holders, max(end - length, 0), last + 1, start, result)

  source = holders[last] else never
  var at = source.at + start - last
  for window in max(end - length, 0)..last {
    if holders[window] is some(holder) and holder.document == source.document {
      at = min(at, holder.at + start - window)
    }
  }

  Place { ..source, at: u32(at) }
}

// The claims are written in terms of these definitions, which are never compiled.

// Whether each segment starts where the one before it ends, from 0 up to `end`.
pub spec fn are_consecutive(segments: [Segment], end: Int) -> Bool {
  (segments.last()?.end else 0) == end and every i in 0..segments.size {
    segments[i].start == if i == 0 { 0 } else { segments[i - 1].end }
  }
}

// Whether the place is the first in its document that fits query[start..end].
pub spec fn is_first_place(
  archive: Archive,
  place: Place,
  query: [u32],
  start: Int,
  end: Int,
) -> Bool {
  if place.document >= archive.documents.size { return false }

  source = archive.documents[place.document].tokens
  length = archive.scheme.window_length
  fits(source, place.at, query, start, end, length)
    and every from in 0..place.at { not fits(source, from, query, start, end, length) }
}

// Whether no place in the document fits query[start..end].
pub spec fn has_no_place(
  archive: Archive,
  document: Int,
  query: [u32],
  start: Int,
  end: Int,
) -> Bool {
  if not 0 <= document < archive.documents.size { return false }

  source = archive.documents[document].tokens
  every from in 0..source.size {
    not fits(source, from, query, start, end, archive.scheme.window_length)
  }
}

pub spec fn agrees(kind: Kind, mark: Bool, credit: u32?) -> Bool {
  match kind {
    :original => credit is none and not mark
    :boilerplate => credit is none and mark
    :reused(place) => credit == place.document
  }
}

// Whether the token after a segment couldn't be part of it.
pub spec fn is_finished(
  segment: Segment,
  archive: Archive,
  query: [u32],
  marks: [Bool],
  credits: [u32?],
) -> Bool {
  end = segment.end
  end >= min(query.size, min(marks.size, credits.size))
    or not agrees(segment.kind, marks[end], credits[end])
    or (segment.kind is :reused(place)
      and has_no_place(archive, place.document, query, segment.start, end + 1))
}

pub spec fn is_faithful(
  segment: Segment,
  archive: Archive,
  query: [u32],
  marks: [Bool],
  credits: [u32?],
) -> Bool {
  segment.start < segment.end <= min(marks.size, credits.size)
    and (if segment.kind is :reused(place) {
      is_first_place(archive, place, query, segment.start, segment.end)
    } else {
      true
    })
    and is_finished(segment, archive, query, marks, credits)
    and every at in segment.start..segment.end { agrees(segment.kind, marks[at], credits[at]) }
}
