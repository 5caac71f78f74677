// Turns the credits of single tokens into segments that cover a query.

import ./archive { Document }
import ./postings { Place }

// A reused segment is equal to the tokens that start at its place.
pub type Kind = original | boilerplate | reused(Place)
pub data Segment { start: Size, end: Size, kind: Kind }

// `marks` says which tokens are boilerplate, and those have no credit.
pub fn divide(
  documents: [Document],
  query: [u32],
  marks: [Bool],
  credits: [Place?],
) -> List<Segment> {
  require marks.size == query.size, credits.size == query.size

  var segments = List<Segment>(), start: Size = 0
  while start < query.size {
    var segment = if credits[start] is some(place) {
      reused_segment(documents[place.document].tokens, query, credits, start, place)
    } else {
      uncredited_segment(marks, credits, start)
    }

    // A passage may open with words that its source has used before, and those were credited to the
    // first use. Now that the rest has been found, they can join it.
    while segments.last() is some(last) and joined(documents, query, last, segment) is some(both) {
      segments.pop()
      segment = both
    }

    segments.push(segment)
    start = segment.end
  }

  segments
}

fn uncredited_segment(marks: [Bool], credits: [Place?], start: Size) -> Segment {
  require start < marks.size, credits.size == marks.size

  var end = start + 1
  while end < marks.size and credits[end] is none and marks[end] == marks[start] { end += 1 }
  Segment { start, end, kind: if marks[start] { :boilerplate } else { :original } }
}

// A later token may be credited to another place in the same source, if that repeats itself. It
// stays in this segment for as long as the first place goes on matching.
fn reused_segment(
  source: [u32],
  query: [u32],
  credits: [Place?],
  start: Size,
  place: Place,
) -> Segment {
  require start < query.size, credits.size == query.size

  var end = start + 1
  while end < query.size
      and credits[end]?.document == place.document
      and source.get(place.at + end - start) == query[end] {
    end += 1
  }

  Segment { start, end, kind: :reused(place) }
}

// Returns one segment for two neighbors, if the first one's tokens also come just before the second
// one's place.
fn joined(documents: [Document], query: [u32], first: Segment, second: Segment) -> Segment? {
  :reused(first_place) = first.kind else return none
  :reused(place) = second.kind else return none
  if first_place.document != place.document { return none }

  opening = query[first.start..first.end]
  if not documents[place.document].tokens[..place.at].ends_with(opening) { return none }

  kind = Kind.reused(Place { ..place, at: u32(place.at - opening.size) })
  Segment { start: first.start, end: second.end, kind }
}
