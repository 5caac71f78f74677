// Turns the credits of single tokens into segments that cover a query.

import ./archive { Document, Place }

// A reused segment is equal to the tokens that start at its place.
pub type Kind = original | reused(Place)
pub data Segment { start: Size, end: Size, kind: Kind }

pub fn divide(documents: [Document], query: [u32], credits: [Place?]) -> List<Segment> {
  require credits.size == query.size

  var segments = List<Segment>(), start: Size = 0
  while start < query.size {
    segment = segment_at(documents, query, credits, start)
    segments.push(segment)
    start = segment.end
  }

  segments
}

fn segment_at(documents: [Document], query: [u32], credits: [Place?], start: Size) -> Segment {
  require start < query.size, credits.size == query.size

  var end = start + 1
  place = credits[start] else {
    while end < query.size and credits[end] is none { end += 1 }
    return Segment { start, end, kind: :original }
  }

  // A later token may be credited to another place in the same document, if that repeats itself. It
  // stays in this segment for as long as this place goes on matching.
  source = documents[place.document].tokens[place.at..]
  while end < query.size
      and credits[end]?.document == place.document
      and source.get(end - start) == query[end] {
    end += 1
  }

  Segment { start, end, kind: :reused(place) }
}
