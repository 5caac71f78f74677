type Token = u32 where it < 3
type Length = Int where 1 <= it <= 4

test "first copies agree with a search of every position, even if all hashes collide" (
  drawn: List<Token>,
  fragment_length: Length,
  width: Length,
) {
  tokens = drawn.map(token => u32(token))
  length = fragment_length + width - 1
  if tokens.size < length { return }

  scheme = Scheme { fragment_length, window_length: length, hash_mask: each(0, 3, 0xffff_ffff) }
  prints = scheme.fingerprints(tokens)
  windows = List.filled_by(tokens.size - length + 1, at => copy tokens[at..at + length])
  expect first_copies(scheme, tokens, prints, recurring_hashes(prints)).map(at => Int(at))
    == windows.filter_map(window => windows.find(window)).map(at => Int(at))
}

test "text that doesn't repeat itself has no recurring hash" {
  scheme = Scheme { fragment_length: 2, window_length: 4 }
  expect recurring_hashes(scheme.fingerprints(List.filled_by(100, at => u32(at)))).is_empty()
}
