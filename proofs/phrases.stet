// Why following the links finds the longest phrase that ends at each token.

part of phrases

// The size of the longest phrase that the tokens end with, or 0 if there's none.
spec fn longest_phrase(added: [[u32]], tokens: [u32]) -> Int {
  if tokens.is_empty() or added.has(tokens) {
    tokens.size
  } else {
    longest_phrase(added, tokens[1..])
  }
}
