// Finds where a document first has each of its own windows.

part proofs/copies

import ./runs { are_equal, is_first_copy, is_first_of }
import ./winnow { Fingerprint, Scheme }

// Returns the hashes that more than one of the fingerprints has.
pub fn recurring_hashes(prints: [Fingerprint]) -> Set<u32> {
  claim has_recurring(result, prints)

  var seen = Set<u32>(), recurring = Set<u32>()
  for print in prints {
    if not seen.add(print.hash) { recurring.add(print.hash) }
  }

  recurring
}

// Returns the first place that has each window, which is usually the window's own.
pub fn first_copies(
  scheme: Scheme,
  tokens: [u32],
  prints: [Fingerprint],
  recurring: Set<u32>,
) -> List<u32> {
  proved require scheme.window_length <= tokens.size <= 1 << 32
  proved require scheme.are_prints_of(prints, tokens) and has_recurring(recurring, prints)
  claim are_first_copies(result, tokens, scheme.window_length)

  length = scheme.window_length
  hashes = scheme.window_hashes(tokens)
  var firsts = List<u32>(), by_hash = Map<u32, List<u32>>()
  firsts.reserve_exact(hashes.size)
  marks = suspects(scheme, tokens, prints, recurring)
  for start, is_suspect in marks {
    invariant firsts.size == start
      and every i in 0..start { is_first_of(tokens, firsts[i], i, length) }

    // The table has each suspect that's a first copy, and nothing else.
    invariant every _, places in by_hash {
      every at in places { at < start and is_first_copy(tokens, at, length) }
    }

    invariant every i in 0..start {
      if marks[i] and firsts[i] == i {
        by_hash.get(hashes[i]) is some(places) and places.has(firsts[i])
      }
    }

    first = if not is_suspect {
      u32(start)
    } else if firsts.last() is some(last)
        and last < start - 1
        and tokens[last + length] == tokens[start + length - 1] {
      // Inside a repeated passage one token settles it, however long a window is.
      proof slides(tokens, last, start - 1, length)
      firsts[last + 1]
    } else {
      // Any earlier copy has a first copy of its own, which is in the table under this hash.
      prove every from in 0..start {
        if are_equal(tokens, from, start, length) {
          are_equal(tokens, firsts[from], start, length)
            and by_hash.get(hashes[start]) is some(places)
            and places.has(firsts[from])
        }
      } by {
        prove are_equal(tokens, firsts[from], start, length)
      }

      find_or_add(edit by_hash.get_or_insert(hashes[start], []), tokens, u32(start), length)
    }

    prove is_first_of(tokens, first, start, length)
    firsts.push(first)
  }

  firsts
}

// Returns whichever place has the window at `start`. If none does, adds `start` and returns that.
fn find_or_add(edit places: List<u32>, tokens: [u32], start: u32, length: Int) -> u32 {
  proved require 0 <= length <= tokens.size - start and every at in places { at < start }
  claim are_equal(tokens, result, start, length)
  claim if result == start {
    places == old places + [start]
      and every at in old places { not are_equal(tokens, at, start, length) }
  } else {
    places == old places and places.has(result)
  }

  for at in places {
    if tokens[at..at + length] == tokens[start..start + length] { return at }
  }

  places.push(start)
  start
}

// Returns whether each window may have a copy. It can't unless its fingerprint's hash comes again,
// so in ordinary text few do.
fn suspects(
  scheme: Scheme,
  tokens: [u32],
  prints: [Fingerprint],
  recurring: Set<u32>,
) -> List<Bool> {
  proved require scheme.window_length <= tokens.size
  proved require scheme.are_prints_of(prints, tokens) and has_recurring(recurring, prints)
  claim result.size == tokens.size - scheme.window_length + 1
  claim every a in 0..result.size {
    every b in 0..a {
      if are_equal(tokens, b, a, scheme.window_length) { result[a] and result[b] }
    }
  }

  length = scheme.window_length
  var marks = List.filled(tokens.size - length + 1, false)
  for done, print in prints {
    invariant every i in 0..done {
      if recurring.has(prints[i].hash) {
        every start in prints[i].start..prints[i].end - length + 1 { marks[start] }
      }
    }

    if not recurring.has(print.hash) { continue }
    for start in print.start..print.end - length + 1 { marks[start] = true }
  }

  marks
}

// The claims are written in terms of these definitions, which are never compiled.

pub spec fn has_recurring(recurring: Set<u32>, prints: [Fingerprint]) -> Bool {
  every j in 0..prints.size {
    every i in 0..j {
      if prints[i].hash == prints[j].hash { recurring.has(prints[j].hash) }
    }
  }
}

pub spec fn are_first_copies(firsts: [u32], tokens: [u32], length: Int) -> Bool {
  firsts.size == tokens.size - length + 1
    and every start in 0..firsts.size { is_first_of(tokens, firsts[start], start, length) }
}
