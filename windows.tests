type Token = u32 where it < 3
type Length = Int where 1 <= it <= 4

test "equal windows get one number and others don't, even if all hashes collide" (
  drawn: List<Token>,
  fragment_length: Length,
  width: Length,
) {
  tokens = drawn.map(token => u32(token))
  length = fragment_length + width - 1
  if tokens.size < length { return }

  scheme = Scheme { fragment_length, window_length: length, hash_mask: each(0, 3, 0xffff_ffff) }
  prints = scheme.fingerprints(tokens)
  wanted = Set.of(prints.map(print => print.hash).filter(hash => hash % 3 == 0))
  (table, numbers) = WindowTable.of(scheme, tokens, prints, wanted)

  var seen = List<List<u32>>()
  for start, number in numbers {
    window = copy tokens[start..start + length]
    if wanted.has(scheme.fingerprints(window)[0].hash) { seen.push_unique(window) }
    expect number == seen.find(window)
  }

  expect table.starts.map(start => copy tokens[start..start + length]) == seen
}
