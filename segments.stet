// Turns the credits of single tokens into segments that cover a query.

import ./archive { Document }
import ./postings { Place }

// A reused segment is equal to the tokens that start at its place.
pub type Kind = original | boilerplate | reused(Place)
pub data Segment { start: Size, end: Size, kind: Kind }

// `marks` says which tokens are boilerplate, and those have no credit.
pub fn divide(
  documents: [Document],
  query: [u32],
  marks: [Bool],
  credits: [Place?],
) -> List<Segment> {
  require marks.size == query.size, credits.size == query.size

  var segments = List<Segment>(), start: Size = 0
  while start < query.size {
    segment = if credits[start] is some(place) {
      reused_segment(documents[place.document].tokens, query, credits, start, place)
    } else {
      uncredited_segment(marks, credits, start)
    }

    segments.push(segment)
    start = segment.end
  }

  segments
}

fn uncredited_segment(marks: [Bool], credits: [Place?], start: Size) -> Segment {
  require start < marks.size, credits.size == marks.size

  var end = start + 1
  while end < marks.size and credits[end] is none and marks[end] == marks[start] { end += 1 }
  Segment { start, end, kind: if marks[start] { :boilerplate } else { :original } }
}

// A later token may be credited to another place in the same source, if that repeats itself. It
// stays in this segment for as long as the first place goes on matching.
fn reused_segment(
  source: [u32],
  query: [u32],
  credits: [Place?],
  start: Size,
  place: Place,
) -> Segment {
  require start < query.size, credits.size == query.size

  var end = start + 1
  while end < query.size
      and credits[end]?.document == place.document
      and source.get(place.at + end - start) == query[end] {
    end += 1
  }

  Segment { start, end, kind: :reused(place) }
}
