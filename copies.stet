// Finds where a document first has each of its own windows.

part proofs/copies

import ./runs { are_equal, is_first_of }
import ./windows { WindowTable }
import ./winnow { Fingerprint, Scheme }

// Returns the hashes that more than one of the fingerprints has.
pub fn recurring_hashes(prints: [Fingerprint]) -> Set<u32> {
  claim has_recurring(result, prints)

  var seen = Set<u32>(), recurring = Set<u32>()
  for print in prints {
    if not seen.add(print.hash) { recurring.add(print.hash) }
  }

  recurring
}

// Returns the first place that has each window, which is usually the window's own.
pub fn first_copies(
  scheme: Scheme,
  tokens: [u32],
  prints: [Fingerprint],
  recurring: Set<u32>,
) -> List<u32> {
  proved require scheme.window_length <= tokens.size <= 1 << 32
  proved require scheme.are_prints_of(prints, tokens) and has_recurring(recurring, prints)
  claim are_first_copies(result, tokens, scheme.window_length)

  // A window has no copy unless its fingerprint's hash comes again, so in ordinary text few need to
  // be in the table.
  (table, numbers) = WindowTable.of(scheme, tokens, prints, recurring)
  prove every start in 0..numbers.size {
    is_first_of(
      tokens,
      if numbers[start] is some(number) { table.starts[number] } else { start },
      start,
      scheme.window_length,
    )
  } by {
    number_has_first_copy(table, numbers, prints, recurring, start)
  }

  List.filled_by(numbers.size, start => {
    u32(if numbers[start] is some(number) { table.starts[number] } else { start })
  })
}

// The claims are written in terms of these definitions, which are never compiled.

pub spec fn has_recurring(recurring: Set<u32>, prints: [Fingerprint]) -> Bool {
  every j in 0..prints.size {
    every i in 0..j {
      if prints[i].hash == prints[j].hash { recurring.has(prints[j].hash) }
    }
  }
}

pub spec fn are_first_copies(firsts: [u32], tokens: [u32], length: Int) -> Bool {
  firsts.size == tokens.size - length + 1
    and every start in 0..firsts.size { is_first_of(tokens, firsts[start], start, length) }
}
