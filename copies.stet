// Finds where a document first has each of its own windows.

import ./runs { are_equal, is_first_copy }
import ./winnow { Fingerprint, Scheme }

// Returns the hashes that more than one of the fingerprints has.
pub fn recurring_hashes(prints: [Fingerprint]) -> Set<u32> {
  claim has_recurring(result, prints)

  var seen = Set<u32>(), recurring = Set<u32>()
  for print in prints {
    if not seen.add(print.hash) { recurring.add(print.hash) }
  }

  recurring
}

// Returns the first place that has each window, which is usually the window's own.
pub fn first_copies(
  scheme: Scheme,
  tokens: [u32],
  prints: [Fingerprint],
  recurring: Set<u32>,
) -> List<u32> {
  proved require scheme.window_length <= tokens.size <= 1 << 32
  proved require scheme.are_prints_of(prints, tokens) and has_recurring(recurring, prints)
  claim are_first_copies(result, tokens, scheme.window_length)

  length = scheme.window_length
  hashes = scheme.window_hashes(tokens)
  var firsts = List<u32>(), by_hash = Map<u32, List<u32>>()
  firsts.reserve_exact(hashes.size)
  for start, is_suspect in suspects(scheme, tokens, prints, recurring) {
    first = if not is_suspect {
      u32(start)
    } else if firsts.last() is some(last)
        and last + 1 < start
        and tokens[last + length] == tokens[start + length - 1] {
      // Inside a repeated passage one token settles it, however long a window is.
      firsts[last + 1]
    } else {
      find_or_add(edit by_hash.get_or_insert(hashes[start], []), tokens, u32(start), length)
    }

    firsts.push(first)
  }

  firsts
}

// Returns the one of the places that has the window at `start`, which is added if none has.
fn find_or_add(edit places: List<u32>, tokens: [u32], start: u32, length: Int) -> u32 {
  for at in places {
    if tokens[at..at + length] == tokens[start..start + length] { return at }
  }

  places.push(start)
  start
}

// Returns whether each window may have a copy. It can't unless its fingerprint's hash comes again,
// so in ordinary text few do.
fn suspects(
  scheme: Scheme,
  tokens: [u32],
  prints: [Fingerprint],
  recurring: Set<u32>,
) -> List<Bool> {
  length = scheme.window_length
  var marks = List.filled(tokens.size - length + 1, false)
  for print in prints {
    if recurring.has(print.hash) { marks[print.start..print.end - length + 1].fill(true) }
  }

  marks
}

// The claims are written in terms of these definitions, which are never compiled.

pub spec fn has_recurring(recurring: Set<u32>, prints: [Fingerprint]) -> Bool {
  every j in 0..prints.size {
    every i in 0..j {
      if prints[i].hash == prints[j].hash { recurring.has(prints[j].hash) }
    }
  }
}

pub spec fn are_first_copies(firsts: [u32], tokens: [u32], length: Int) -> Bool {
  firsts.size == tokens.size - length + 1 and every start in 0..firsts.size {
    are_equal(tokens, firsts[start], start, length) and is_first_copy(tokens, firsts[start], length)
  }
}
