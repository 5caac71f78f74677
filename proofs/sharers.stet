// Why the hits of a window's fingerprint lead to every document that has the window.

part of sharers

spec fn has_windows_of(archive: Archive, table: Map<[u32], Sharers>, tokens: [u32]) -> Bool {
  every start in 0..=tokens.size - archive.scheme.window_length {
    table.has(tokens[start..start + archive.scheme.window_length])
  }
}

// Whether each of a fingerprint's windows has its sharers.
spec fn is_settled(archive: Archive, sharers: [Sharers], query: [u32], print: Fingerprint) -> Bool {
  every start in print.start..=print.end - archive.scheme.window_length {
    are_sharers_at(archive, sharers, query, start)
  }
}

// Whether each window's sharers are now right, if they changed.
spec fn only_settled(
  archive: Archive,
  before: [Sharers],
  sharers: [Sharers],
  query: [u32],
) -> Bool {
  sharers.size == before.size and every start in 0..sharers.size {
    sharers[start].value == before[start].value or are_sharers_at(archive, sharers, query, start)
  }
}
