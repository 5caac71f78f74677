// Why the fingerprints that are posted lead to every window.

part of indexing

spec fn has_no_repeats(source: [u32], length: Int) -> Bool {
  every start in 0..=source.size - length { is_first_copy(source, start, length) }
}

// Whether the fingerprint is posted, if it has any window.
spec fn is_posted(scheme: Scheme, postings: Postings, document: u32, print: Fingerprint) -> Bool {
  print.at < max_tokens
    and if print.start <= print.end - scheme.window_length {
      postings.has(print.hash, Place { document, at: u32(print.at) })
    }
}

// Whether the fingerprint is posted, if any of its windows is a first copy.
spec fn are_firsts_posted(
  scheme: Scheme,
  postings: Postings,
  document: u32,
  firsts: [u32],
  print: Fingerprint,
) -> Bool {
  print.at < max_tokens and every start in print.start..=print.end - scheme.window_length {
    if firsts.get(start) == start {
      postings.has(print.hash, Place { document, at: u32(print.at) })
    }
  }
}

// A first copy can only be found by its own fingerprint.
proof fn first_copy_is_posted(
  scheme: Scheme,
  postings: Postings,
  document: u32,
  source: [u32],
  print: Fingerprint,
  start: Int,
) {
  spec length = scheme.window_length

  require source.size <= max_tokens, scheme.is_right(print, source)
  require print.start <= start <= print.end - length, is_first_copy(source, start, length)
  require is_findable(scheme, postings, document, source, source[start..start + length], start)

  claim postings.has(print.hash, Place { document, at: u32(print.at) })
}

// Any other window is found at its first copy.
proof fn firsts_are_enough(
  scheme: Scheme,
  postings: Postings,
  document: u32,
  source: [u32],
  prints: [Fingerprint],
  firsts: [u32],
) {
  spec length = scheme.window_length

  require scheme.are_prints_of(prints, source), copies.are_first_copies(firsts, source, length)
  require every print in prints { are_firsts_posted(scheme, postings, document, firsts, print) }

  claim is_indexed(scheme, postings, document, source)

  prove every start in 0..firsts.size {
    if firsts[start] == start {
      is_findable(scheme, postings, document, source, source[start..start + length], start)
    }
  }

  prove every start in 0..firsts.size {
    firsts[start] <= start and firsts[firsts[start]] == firsts[start]
  }
}
