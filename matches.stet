// Matches a span with the tokens around a hit. It only looks at tokens, so a hit that comes from a
// collision matches nothing false.

import ./postings { Place }
import ./runs { occurs_at }
import ./winnow { Span }

// With the span's fragment lined up with the hit, the source has the span's tokens start..end.
pub data Match { hit: Place, start: Size, end: Size } where start <= end

// Returns the longest such run. `source` is the hit's document.
pub fn Match.of(span: Span, source: [u32], hit: Place) -> Match {
  proved require span.at < span.tokens.size and hit.at < source.size
  claim result.hit == hit and result.is_in(span)
  claim occurs_at(source, hit.at - span.at + result.start, span.tokens[result.start..result.end])
  claim result.has_runs_of(span, source, hit)

  before = span.tokens[..span.at].common_suffix(source[..hit.at]).size
  after = span.tokens[span.at..].common_prefix(source[hit.at..]).size
  Match { hit, start: span.at - before, end: span.at + after }
}

pub fn Match.size(self) -> Size { @end - @start }

// Whether another hit differs from the span just outside both ends of this match, so that it can
// have no more of it. This reads two tokens, however long the match is. It pays because the copies
// of a form all differ at the same places.
pub fn Match.bounds(self, span: Span, source: [u32], hit: Place) -> Bool {
  proved require @is_in(span)
  claim if result { @has_runs_of(span, source, hit) }

  shift = hit.at - span.at
  (@start == 0 or source.get(shift + @start - 1) != span.tokens[@start - 1])
    and (@end == span.tokens.size or source.get(shift + @end) != span.tokens[@end])
}

// A form's editions differ at different places, so it takes a match of each to bound them all.
// Each one that's kept is another look at every hit that none of them bounds.
const max_known = 4

// Keeps the longest few matches of one span, in that order. A new one replaces any with its ends.
pub fn remember(edit known: List<Match>, found: Match) {
  claim every other in known { other == found or (old known).has(other) }

  known.retain(other => other.start != found.start or other.end != found.end)
  known.insert(known.count(other => other.size() > found.size()), found)
  known.truncate(max_known)
}

// The claims are written in terms of these definitions, which are never compiled.

pub spec fn Match.is_in(self, span: Span) -> Bool { @start <= span.at <= @end <= span.tokens.size }

// Whether each run over the span's fragment that the hit has is inside this match.
pub spec fn Match.has_runs_of(self, span: Span, source: [u32], hit: Place) -> Bool {
  every start in 0..span.at + 1 {
    every end in span.at + 1..span.tokens.size + 1 {
      if occurs_at(source, hit.at - span.at + start, span.tokens[start..end]) {
        @start <= start and end <= @end
      }
    }
  }
}
