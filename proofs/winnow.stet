// Why the rolling hash and the sliding minimum give each window a fingerprint that depends on its
// own tokens alone.

part of winnow

const modulus: i128 = 1 << 64

spec fn polynomial(tokens: [u32]) -> Int {
  claim result >= 0

  last = tokens.last() else return 0
  polynomial(tokens[..tokens.size - 1]) * multiplier + last
}

spec fn weight(length: Int) -> Int {
  claim result >= 0

  if length <= 0 { 1 } else { weight(length - 1) * multiplier }
}

spec fn Scheme.hash_at(self, tokens: [u32], at: Int) -> u32 {
  if at < 0 or at + @fragment_length > tokens.size { return 0 }
  @scramble(u64(polynomial(tokens[at..at + @fragment_length]) % modulus))
}

spec fn Scheme.are_hashes_of(self, hashes: [u32], tokens: [u32]) -> Bool {
  hashes.size == tokens.size - @fragment_length + 1
    and every at in 0..hashes.size { hashes[at] == @hash_at(tokens, at) }
}

spec fn is_last_smallest(hashes: [u32], start: Int, end: Int, best: Int) -> Bool {
  0 <= start <= best < end <= hashes.size
    and (every at in start..best { hashes[best] <= hashes[at] })
    and every at in best + 1..end { hashes[best] < hashes[at] }
}

// The last fragment with the smallest hash, of those that start at 0..=last.
spec fn Scheme.best_fragment(self, window: [u32], last: Int) -> Int {
  claim 0 <= result <= max(last, 0)
  claim every at in 0..result { @hash_at(window, result) <= @hash_at(window, at) }
  claim every at in result + 1..last + 1 { @hash_at(window, result) < @hash_at(window, at) }

  if last <= 0 { return 0 }
  best = @best_fragment(window, last - 1)
  if @hash_at(window, last) <= @hash_at(window, best) { last } else { best }
}

proof fn first_term(tokens: [u32]) {
  require tokens.size > 0
  claim polynomial(tokens) == tokens[0] * weight(tokens.size - 1) + polynomial(tokens[1..])

  if tokens.size > 1 { first_term(tokens[..tokens.size - 1]) }
}

proof fn rolls(tokens: [u32], at: Int, length: Int, sum: u64, leaving_weight: u64) {
  require at >= 0, length > 0, at + length < tokens.size
  require sum == polynomial(tokens[at..at + length]) % modulus
  require leaving_weight == weight(length) % modulus
  claim sum *% multiplier +% u64(tokens[at + length]) -% u64(tokens[at]) *% leaving_weight
    == polynomial(tokens[at + 1..at + 1 + length]) % modulus

  both = tokens[at..at + 1 + length]
  first_term(both)
}

proof fn window_chooses(scheme: Scheme, tokens: [u32], hashes: [u32], start: Int, at: Int) {
  require scheme.are_hashes_of(hashes, tokens)
  require is_last_smallest(
    hashes,
    start,
    start + scheme.window_length - scheme.fragment_length + 1,
    at,
  )
  claim scheme.choice(tokens[start..start + scheme.window_length]) == at - start
  claim scheme.chosen_hash(tokens[start..start + scheme.window_length]) == hashes[at]

  window = tokens[start..start + scheme.window_length]
  last = scheme.window_length - scheme.fragment_length
  prove every i in 0..last + 1 { scheme.hash_at(window, i) == hashes[start + i] }
}

proof fn smallest_is_right(scheme: Scheme, tokens: [u32], hashes: [u32], print: Fingerprint) {
  require scheme.are_hashes_of(hashes, tokens)
  require is_last_smallest(hashes, print.start, print.end - scheme.fragment_length + 1, print.at)
  require print.end - scheme.window_length <= print.at
  require print.at + scheme.fragment_length <= print.start + scheme.window_length
  require print.hash == hashes[print.at]
  claim scheme.is_right(print, tokens)

  span = tokens[print.start..print.end]
  length = scheme.window_length
  prove every i in 0..=span.size - length {
    scheme.choice(span[i..i + length]) == print.at - print.start - i
      and scheme.chosen_hash(span[i..i + length]) == print.hash
  } by {
    window_chooses(scheme, tokens, hashes, print.start + i, print.at)
  }
}
