// Why a window that has a copy is never passed over.

part of copies

// Two copies of a window choose the same fragment, each at its own place.
proof fn copy_recurs(
  scheme: Scheme,
  tokens: [u32],
  prints: [Fingerprint],
  recurring: Set<u32>,
  a: Int,
  b: Int,
) {
  require scheme.are_prints_of(prints, tokens), has_recurring(recurring, prints)
  require a != b, are_equal(tokens, a, b, scheme.window_length)
  claim is_in_recurring(scheme, prints, recurring, a)

  length = scheme.window_length
  prove scheme.is_covered(a, prints) and scheme.is_covered(b, prints)
  prove every i in 0..prints.size {
    every j in 0..prints.size {
      if prints[i].start <= a
          and a + length <= prints[i].end
          and prints[j].start <= b
          and b + length <= prints[j].end {
        recurring.has(prints[i].hash)
      }
    }
  } by {
    window_of_print(scheme, tokens, prints[i], a)
    window_of_print(scheme, tokens, prints[j], b)
  }
}

proof fn window_of_print(scheme: Scheme, tokens: [u32], print: Fingerprint, start: Int) {
  require scheme.is_right(print, tokens),
    print.start <= start,
    start + scheme.window_length <= print.end
  claim scheme.choice(tokens[start..start + scheme.window_length]) == print.at - start
  claim scheme.chosen_hash(tokens[start..start + scheme.window_length]) == print.hash

  from = start - print.start
  prove tokens[print.start..print.end][from..from + scheme.window_length]
    == tokens[start..start + scheme.window_length]
}

pub spec fn is_in_recurring(
  scheme: Scheme,
  prints: [Fingerprint],
  recurring: Set<u32>,
  start: Int,
) -> Bool {
  any print in prints {
    print.start <= start and start + scheme.window_length <= print.end and recurring.has(print.hash)
  }
}

pub proof fn copies_recur(
  scheme: Scheme,
  tokens: [u32],
  prints: [Fingerprint],
  recurring: Set<u32>,
) {
  require scheme.are_prints_of(prints, tokens), has_recurring(recurring, prints)
  claim every a in 0..tokens.size {
    every b in 0..a {
      if are_equal(tokens, b, a, scheme.window_length) {
        is_in_recurring(scheme, prints, recurring, a)
          and is_in_recurring(scheme, prints, recurring, b)
      }
    }
  } by {
    copy_recurs(scheme, tokens, prints, recurring, a, b)
    copy_recurs(scheme, tokens, prints, recurring, b, a)
  }
}

proof fn slides(tokens: [u32], a: Int, b: Int, size: Int) {
  require are_equal(tokens, a, b, size),
    max(a, b) + size < tokens.size,
    tokens[a + size] == tokens[b + size]
  claim are_equal(tokens, a + 1, b + 1, size)
}
