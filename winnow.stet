// Winnowing: chooses a few fragments of a token sequence to stand for all of it.
//
// A window is any run of the guaranteed length, and its fingerprint is the fragment in it that has
// the smallest hash. That depends on nothing outside the window, so two documents that share a
// window choose the same fragment of it.

part proofs/winnow

import splitmix

// Any odd number with well-mixed bits would do.
const multiplier: u64 = 0x9e37_79b9_7f4a_7c15

// Tests clear bits of hash_mask to make hashes collide.
pub data Scheme { fragment_length: Int, window_length: Int, hash_mask: u32 = 0xffff_ffff }
  where 1 <= fragment_length <= window_length

// The fragment at `at` is the choice of every window inside start..end.
pub data Fingerprint { hash: u32, at: Size, start: Size, end: Size }

// A fingerprint with the tokens of its windows, and no position. `at` counts from the first of
// those.
pub data Span { hash: u32, at: Size, tokens: [u32] }

pub fn Fingerprint.span_in(self, tokens: [u32]) -> Span {
  require @start <= @at, @start <= @end <= tokens.size

  Span { hash: @hash, at: @at - @start, tokens: tokens[@start..@end] }
}

pub fn group_by_span(prints: [Fingerprint], tokens: [u32]) -> Map<Span, List<Fingerprint>> {
  proved require every print in prints { print.start <= print.at < print.end <= tokens.size }
  claim every print in prints {
    result.get(print.span_in(tokens)) is some(group) and group.has(print)
  }

  claim every span, group in result {
    group.size > 0 and every print in group { prints.has(print) and print.span_in(tokens) == span }
  }

  prints.group_by(print => print.span_in(tokens))
}

// How many fragments a window has, which is also how many windows a fragment can be in.
pub fn Scheme.width(self) -> Int { @window_length - @fragment_length + 1 }

// How many windows there are in `size` tokens.
pub fn Scheme.window_count(self, size: Size) -> Size { max(size - @window_length + 1, 0) }

// Returns the fingerprints of all the windows, in order. Neighboring windows usually choose the
// same fragment, and then they share one.
pub fn Scheme.fingerprints(self, tokens: [u32]) -> List<Fingerprint> {
  claim every print in result { print.start <= print.at < print.end <= tokens.size }
  claim @are_prints_of(result, tokens)

  if tokens.size < @window_length { return [] }

  hashes = @fragment_hashes(tokens)
  width = @width()
  windows = tokens.size - @window_length + 1
  var found = List<Fingerprint>(), start: Size = 0
  while start < windows {
    invariant every done in found { done.start < start }
    invariant if found.last() is some(last) {
      every i in start..start + width - 1 { last.hash <= hashes[i] }
    }

    // In padding every window has a new choice, so looking through each one would be slow.
    entering = start + width - 1
    at = if found.last() is some(last) and hashes[entering] <= last.hash {
      entering
    } else {
      last_smallest(hashes, start, start + width)
    }

    // The choice stands until it slides out of the window, or a hash that's as small slides in.
    var next = start + 1
    while next < windows and next <= at and hashes[next + width - 1] > hashes[at] { next += 1 }

    print = Fingerprint { hash: hashes[at], at, start, end: next - 1 + @window_length }
    proof smallest_is_right(self, tokens, hashes, print)
    found.push(print)
    start = next
  }

  found
}

// Returns a hash of each whole window.
pub fn Scheme.window_hashes(self, tokens: [u32]) -> List<u32> {
  require @window_length <= tokens.size
  claim result.size == tokens.size - @window_length + 1
  claim every at in 0..result.size { result[at] == @window_hash(tokens[at..at + @window_length]) }

  Scheme { ..self, fragment_length: @window_length }.fragment_hashes(tokens)
}

// Returns the position of the smallest hash in start..end, or of the last one if there's a tie.
fn last_smallest(hashes: [u32], start: Size, end: Size) -> Size {
  require start < end <= hashes.size
  claim is_last_smallest(hashes, start, end, result)

  var best = start
  for at in start + 1..end {
    if hashes[at] <= hashes[best] { best = at }
  }

  best
}

// Hashes every fragment with a rolling polynomial, so the time doesn't depend on their length.
fn Scheme.fragment_hashes(self, tokens: [u32]) -> List<u32> {
  require @fragment_length <= tokens.size
  claim @are_hashes_of(result, tokens)

  var sum: u64 = 0, leaving_weight: u64 = 1
  for at, token in tokens[..@fragment_length] {
    invariant sum == polynomial(tokens[..at]) % modulus

    sum = sum *% multiplier +% u64(token)
    leaving_weight = leaving_weight *% multiplier
  }

  var hashes: List<u32> = [@scramble(sum)]
  for at in 0..tokens.size - @fragment_length {
    // The sum is that of one fragment, with nothing left over from the tokens before it.
    invariant sum == polynomial(tokens[at..at + @fragment_length]) % modulus

    proof rolls(tokens, at, @fragment_length, sum, leaving_weight)
    entering = u64(tokens[at + @fragment_length])
    sum = sum *% multiplier +% entering -% u64(tokens[at]) *% leaving_weight
    hashes.push(@scramble(sum))
  }

  hashes
}

// Without the increment a fragment of zeros would hash to 0, and win every window that it's in.
fn Scheme.scramble(self, sum: u64) -> u32 {
  u32.wrap(splitmix.mix(sum +% splitmix.increment)) & @hash_mask
}

// The claims are written in terms of these definitions, which are never compiled.

// The hash of a whole window, which depends on nothing else.
pub spec fn Scheme.window_hash(self, window: [u32]) -> u32 {
  opaque
  Scheme { ..self, fragment_length: @window_length }.hash_at(window, 0)
}

// Where a window's fingerprint is, counting from the window's start.
pub spec fn Scheme.choice(self, window: [u32]) -> Int {
  opaque

  claim 0 <= result < @width()

  @best_fragment(window, @window_length - @fragment_length)
}

// The hash of a window's fingerprint.
pub spec fn Scheme.chosen_hash(self, window: [u32]) -> u32 {
  opaque
  @hash_at(window, @choice(window))
}

// Whether every window in a span chooses the span's fragment.
pub spec fn Scheme.is_chosen(self, hash: u32, at: Int, span: [u32]) -> Bool {
  0 <= at < span.size and every start in 0..=span.size - @window_length {
    start <= at < start + @window_length
      and @choice(span[start..start + @window_length]) == at - start
      and @chosen_hash(span[start..start + @window_length]) == hash
  }
}

pub spec fn Scheme.is_right(self, print: Fingerprint, tokens: [u32]) -> Bool {
  print.start <= print.at < print.end <= tokens.size
    and @is_chosen(print.hash, print.at - print.start, tokens[print.start..print.end])
}

pub spec fn Scheme.is_covered(self, window: Int, prints: [Fingerprint]) -> Bool {
  any print in prints {
    print.start <= window and window + @window_length <= print.end
  }
}

pub spec fn Scheme.are_prints_of(self, prints: [Fingerprint], tokens: [u32]) -> Bool {
  (every print in prints { @is_right(print, tokens) })
    and (every j in 0..prints.size {
      every i in 0..j { prints[i].start < prints[j].start }
    })
    and every window in 0..=tokens.size - @window_length { @is_covered(window, prints) }
}
