// Why a window that has a copy is never passed over.

part of copies

pub spec fn is_in_recurring(
  scheme: Scheme,
  prints: [Fingerprint],
  recurring: Set<u32>,
  start: Int,
) -> Bool {
  any print in prints {
    print.start <= start and start + scheme.window_length <= print.end and recurring.has(print.hash)
  }
}

// Two copies of a window choose the same fragment, each at its own place.
pub proof fn copies_recur(
  scheme: Scheme,
  tokens: [u32],
  prints: [Fingerprint],
  recurring: Set<u32>,
) {
  require scheme.are_prints_of(prints, tokens), has_recurring(recurring, prints)
  claim every a in 0..tokens.size {
    every b in 0..a {
      if are_equal(tokens, b, a, scheme.window_length) {
        is_in_recurring(scheme, prints, recurring, a)
          and is_in_recurring(scheme, prints, recurring, b)
      }
    }
  }
}
