// Turns the credits of single tokens into segments that cover a query.

import ./archive { Document, is_place }
import ./postings { Place }
import ./runs { occurs_at }

// A reused segment is equal to the tokens that start at its place.
pub type Kind = original | boilerplate | reused(Place)
pub data Segment { start: Size, end: Size, kind: Kind }

// `marks` says which tokens are boilerplate, and those have no credit.
pub fn divide(
  documents: [Document],
  query: [u32],
  marks: [Bool],
  credits: [Place?],
) -> List<Segment> {
  require marks.size == query.size, credits.size == query.size
  proved require every at in 0..query.size {
    if credits[at] is some(place) {
      is_place(documents, place) and documents[place.document].tokens[place.at] == query[at]
    }
  }

  claim are_consecutive(result, query.size)
  claim every segment in result { is_faithful(segment, documents, query, marks, credits) }
  claim none_can_join(result, documents, query)

  var segments = List<Segment>(), start: Size = 0
  while start < query.size {
    decreases query.size - start

    // The segments so far are a right answer for query[..start].
    invariant are_consecutive(segments, start) and none_can_join(segments, documents, query)
    invariant every done in segments { is_faithful(done, documents, query, marks, credits) }

    var segment = if credits[start] is some(place) {
      reused_segment(documents[place.document].tokens, query, credits, start, place)
    } else {
      uncredited_segment(marks, credits, start)
    }

    // A passage may open with words that its source has used before, and those were credited to the
    // first use. Now that the rest has been found, they can join it.
    while segments.last() is some(last) and joined(documents, query, last, segment) is some(both) {
      invariant are_consecutive(segments, segment.start)
      invariant every done in segments { is_faithful(done, documents, query, marks, credits) }
      invariant is_faithful(segment, documents, query, marks, credits)
      invariant none_can_join(segments, documents, query)

      segments.pop()
      segment = both
    }

    segments.push(segment)
    start = segment.end
  }

  segments
}

fn uncredited_segment(marks: [Bool], credits: [Place?], start: Size) -> Segment {
  require start < marks.size, credits.size == marks.size
  proved require credits[start] is none
  claim start == result.start < result.end <= marks.size
  claim result.kind == if marks[start] { :boilerplate } else { :original }
  claim every at in start..result.end { credits[at] is none and marks[at] == marks[start] }
  claim result.end == marks.size or not agrees(result.kind, marks[result.end], credits[result.end])

  var end = start + 1
  while end < marks.size and credits[end] is none and marks[end] == marks[start] { end += 1 }
  Segment { start, end, kind: if marks[start] { :boilerplate } else { :original } }
}

// A later token may be credited to another place in the same source, if that repeats itself. It
// stays in this segment for as long as the first place goes on matching.
fn reused_segment(
  source: [u32],
  query: [u32],
  credits: [Place?],
  start: Size,
  place: Place,
) -> Segment {
  require start < query.size, credits.size == query.size
  proved require credits[start] == place and source.get(place.at) == query[start]
  claim start == result.start < result.end <= query.size and result.kind == :reused(place)
  claim occurs_at(source, place.at, query[start..result.end])
  claim every at in start..result.end { credits[at]?.document == place.document }
  claim result.end == query.size
    or credits[result.end]?.document != place.document
    or source.get(place.at + result.end - start) != query[result.end]

  var end = start + 1
  while end < query.size
      and credits[end]?.document == place.document
      and source.get(place.at + end - start) == query[end] {
    end += 1
  }

  Segment { start, end, kind: :reused(place) }
}

// Returns one segment for two neighbors, if the first one's tokens also come just before the second
// one's place.
fn joined(documents: [Document], query: [u32], first: Segment, second: Segment) -> Segment? {
  proved require first.start < first.end and first.end == second.start < second.end <= query.size
  proved require is_equal_to_source(second, documents, query)
  claim (result is not none) == can_join(first, second, documents, query)
  claim if result is some(both) { both.start == first.start and both.end == second.end }
  claim if result is some(both) {
    is_equal_to_source(both, documents, query)
      and both.kind is :reused(place)
      and first.kind is :reused(a)
      and a.document == place.document
      and second.kind is :reused(b)
      and b.document == place.document
      and b.at - second.start == place.at - first.start
  }

  :reused(first_place) = first.kind else return none
  :reused(place) = second.kind else return none
  if first_place.document != place.document { return none }

  opening = query[first.start..first.end]
  if not documents[place.document].tokens[..place.at].ends_with(opening) { return none }

  kind = Kind.reused(Place { ..place, at: u32(place.at - opening.size) })
  Segment { start: first.start, end: second.end, kind }
}

// The claims are written in terms of these definitions, which are never compiled.

// Whether each segment starts where the one before it ends, from 0 up to `end`.
pub spec fn are_consecutive(segments: [Segment], end: Int) -> Bool {
  (segments.last()?.end else 0) == end and every i in 0..segments.size {
    segments[i].start == if i == 0 { 0 } else { segments[i - 1].end }
  }
}

pub spec fn is_equal_to_source(segment: Segment, documents: [Document], query: [u32]) -> Bool {
  :reused(place) = segment.kind else return true
  segment.start <= segment.end <= query.size
    and place.document < documents.size
    and occurs_at(documents[place.document].tokens, place.at, query[segment.start..segment.end])
}

// Whether some token of a reused segment was credited to the very place that the segment gives it.
pub spec fn is_anchored(segment: Segment, credits: [Place?]) -> Bool {
  :reused(place) = segment.kind else return true
  segment.end <= credits.size and any at in segment.start..segment.end {
    credits[at] is some(credit) and credit.at - at == place.at - segment.start
  }
}

pub spec fn agrees(kind: Kind, mark: Bool, credit: Place?) -> Bool {
  match kind {
    :original => credit is none and not mark
    :boilerplate => credit is none and mark
    :reused(place) => credit?.document == place.document
  }
}

// Whether the token after a segment couldn't be part of it.
pub spec fn is_finished(
  segment: Segment,
  documents: [Document],
  query: [u32],
  marks: [Bool],
  credits: [Place?],
) -> Bool {
  end = segment.end
  end >= min(query.size, min(marks.size, credits.size))
    or not agrees(segment.kind, marks[end], credits[end])
    or (segment.kind is :reused(place)
      and place.document < documents.size
      and documents[place.document].tokens.get(place.at + end - segment.start) != query[end])
}

// Whether two segments have one source, which has the first one just before the second one's place.
pub spec fn can_join(first: Segment, second: Segment, documents: [Document], query: [u32]) -> Bool {
  first.kind is :reused(a)
    and second.kind is :reused(b)
    and a.document == b.document < documents.size
    and first.start <= first.end <= query.size
    and occurs_at(
      documents[b.document].tokens,
      b.at - (first.end - first.start),
      query[first.start..first.end],
    )
}

pub spec fn none_can_join(segments: [Segment], documents: [Document], query: [u32]) -> Bool {
  every i in 1..segments.size { not can_join(segments[i - 1], segments[i], documents, query) }
}

pub spec fn is_faithful(
  segment: Segment,
  documents: [Document],
  query: [u32],
  marks: [Bool],
  credits: [Place?],
) -> Bool {
  segment.start < segment.end <= min(marks.size, credits.size)
    and is_equal_to_source(segment, documents, query)
    and is_anchored(segment, credits)
    and is_finished(segment, documents, query, marks, credits)
    and every at in segment.start..segment.end { agrees(segment.kind, marks[at], credits[at]) }
}
