import random

type Token = u32 where it < 3
type Length = Int where 1 <= it <= 5

test "each window gets its smallest hash, whatever is around it" (
  drawn: List<Token>,
  fragment_length: Length,
  width: Length,
) {
  tokens = drawn.map(token => u32(token))
  window_length = fragment_length + width - 1
  scheme = Scheme { fragment_length, window_length, hash_mask: each(0, 3, 0xffff_ffff) }

  var next_window = 0
  for print in scheme.fingerprints(tokens) {
    expect print.start == next_window
    for start in print.start..=print.end - window_length {
      // Each fragment is hashed alone here, so nothing rolls.
      hashes = List.filled_by(width, i => {
        scheme.fragment_hashes(tokens[start + i..start + i + fragment_length])[0]
      })

      expect hashes.min() == print.hash
      expect hashes.find_last(print.hash) == print.at - start
      next_window += 1
    }
  }

  expect next_window == max(tokens.size - window_length + 1, 0)
}

test "varied text keeps about 2 fragments in every width + 1" {
  var rng = random.new(1)
  tokens = List.filled_by(20_000, _ => u32(rng.below(1000)))
  kept = Scheme { fragment_length: 4, window_length: 12 }.fingerprints(tokens).size
  expect 3800 <= kept <= 4200
}

test "a window that's longer than any document finds nothing" {
  scheme = Scheme { fragment_length: Int.max_value(), window_length: Int.max_value() }
  expect scheme.fingerprints([1, 2, 3]).is_empty()
}
