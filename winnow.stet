// Winnowing: chooses a few fragments of a token sequence to stand for all of it.
//
// A window is any run of the guaranteed length, and its fingerprint is the fragment in it that has
// the smallest hash. That depends on nothing outside the window, so two documents that share a
// window choose the same fragment of it.

import splitmix

// Any odd number with well-mixed bits would do.
const multiplier: u64 = 0x9e37_79b9_7f4a_7c15

// Tests clear bits of hash_mask to make hashes collide.
pub data Scheme { fragment_length: Int, window_length: Int, hash_mask: u32 = 0xffff_ffff }
  where 1 <= fragment_length <= window_length

// The fragment at `at` is the choice of every window inside start..end.
pub data Fingerprint { hash: u32, at: Size, start: Size, end: Size }

// A fingerprint with the tokens of its windows, and no position. `at` counts from the first of
// those.
pub data Span { hash: u32, at: Size, tokens: [u32] }

pub fn Fingerprint.span_in(self, tokens: [u32]) -> Span {
  Span { hash: @hash, at: @at - @start, tokens: tokens[@start..@end] }
}

// Returns the fingerprints of all the windows, in order. Neighboring windows usually choose the
// same fragment, and then they share one.
pub fn Scheme.fingerprints(self, tokens: [u32]) -> List<Fingerprint> {
  if tokens.size < @window_length { return [] }

  hashes = @fragment_hashes(tokens)
  width = @window_length - @fragment_length + 1
  windows = tokens.size - @window_length + 1
  var found = List<Fingerprint>(), start: Size = 0
  while start < windows {
    at = last_smallest(hashes, start, start + width)

    // The choice stands until it slides out of the window, or a hash that's as small slides in.
    var next = start + 1
    while next < windows and next <= at and hashes[next + width - 1] > hashes[at] { next += 1 }

    found.push(Fingerprint { hash: hashes[at], at, start, end: next - 1 + @window_length })
    start = next
  }

  found
}

// Returns the position of the smallest hash in start..end, or of the last one if there's a tie.
fn last_smallest(hashes: [u32], start: Size, end: Size) -> Size {
  require start < end <= hashes.size

  var best = start
  for at in start + 1..end {
    if hashes[at] <= hashes[best] { best = at }
  }

  best
}

// Hashes every fragment with a rolling polynomial, so the time doesn't depend on their length.
fn Scheme.fragment_hashes(self, tokens: [u32]) -> List<u32> {
  require @fragment_length <= tokens.size

  var sum: u64 = 0, leaving_weight: u64 = 1
  for token in tokens[..@fragment_length] {
    sum = sum *% multiplier +% u64(token)
    leaving_weight = leaving_weight *% multiplier
  }

  var hashes: List<u32> = [@scramble(sum)]
  for at in 0..tokens.size - @fragment_length {
    entering = u64(tokens[at + @fragment_length])
    sum = sum *% multiplier +% entering -% u64(tokens[at]) *% leaving_weight
    hashes.push(@scramble(sum))
  }

  hashes
}

// Without the increment a fragment of zeros would hash to 0, and win every window that it's in.
fn Scheme.scramble(self, sum: u64) -> u32 {
  u32.wrap(splitmix.mix(sum +% splitmix.increment)) & @hash_mask
}
