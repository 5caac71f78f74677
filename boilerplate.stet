// Finds declared boilerplate in a query: the whole of a declaration, or any part of one that has
// the guaranteed length.

import ./archive { Archive, TooLarge }
import ./winnow { Scheme }

// An Archive finds runs of one length, so there's one for each length that's needed. All the
// declarations of the guaranteed length or more share one.
pub type Boilerplate { scheme: Scheme, archives: Map<Int, Archive> }

pub fn Boilerplate.new(scheme: Scheme) -> Boilerplate { Boilerplate { scheme, archives: Map() } }

pub fn Boilerplate.declare(edit self, take tokens: List<u32>) fails TooLarge {
  if tokens.is_empty() { return }

  window_length = min(tokens.size, @scheme.window_length)
  fragment_length = min(window_length, @scheme.fragment_length)
  scheme = Scheme { ..@scheme, fragment_length, window_length }

  // Nobody is credited with boilerplate, so any day will do.
  _ = @archives.get_or_insert(window_length, Archive.new(scheme)).add(0, tokens)
}

// Returns whether each token of the query is boilerplate.
pub fn Boilerplate.marks(self, query: [u32]) -> List<Bool> {
  var marks = List.filled(query.size, false)
  for _, archive in @archives {
    for at, credit in archive.credits(query) {
      if credit is not none { marks[at] = true }
    }
  }

  marks
}
