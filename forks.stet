// Finds the first place that has a run of tokens, as the run grows a token at a time.
//
// Usually a run's first place goes on with the next token too. A fork is where it doesn't, but a
// later place does. These are the branches of the source's suffix tree. Only those of runs that
// fill a window are kept, so a source has at most one for each window that it repeats.

import ./copies { are_first_copies }
import ./runs { are_equal, goes_on, is_first_copy, is_first_to_go_on }

// The `size` tokens whose first place is `at`, and then `token`.
data Fork { at: u32, size: u32, token: u32 }

// The first place that has each fork's tokens.
pub type Forks { places: Map<Fork, u32> }

// For a source that repeats no window.
pub fn Forks.empty() -> Forks { Forks { places: Map() } }

// `firsts` has the first copy of each window of `length` tokens.
pub fn Forks.of(source: [u32], length: Int, firsts: [u32]) -> Forks {
  proved require 1 <= length <= source.size <= 1 << 32 and are_first_copies(firsts, source, length)
  claim result.are_complete(source, length, source.size)

  var forks = Forks.empty(), echoes = List<Echo>()
  echoes.reserve_exact(firsts.size)
  for start, first in firsts {
    if first == start {
      echoes.push(Echo { at: first, size: 0, depth: 0, skip: first })
      continue
    }

    // Each echo is at least the last one without its first token, so no token is compared twice.
    var at = first, size = length
    if echoes.last() is some(last) and last.size > length {
      size = last.size - 1
      at = first_place(echoes, last.at + 1, size)
    }

    while source.get(start + size) is some(token)
        and forks.follow(source, at, size, token) is some(next) {
      at = next
      size += 1
    }

    // If all the rest of the source came before, nothing in it is a first place.
    token = source.get(start + size) else break
    forks.places[Fork { at, size: u32(size), token }] = u32(start)
    echoes.push(echo_of(echoes, at, u32(size)))
  }

  forks
}

// Given the first place of a run that fills a window, returns the first place that has the run and
// then the token, or none if no place does.
pub fn Forks.follow(self, source: [u32], at: u32, size: Int, token: u32) -> u32? {
  proved require size >= 0 and source.size <= 1 << 32

  if (try source.get(at + size)) == token { return at }
  @places.get(Fork { at, size: u32(size), token })
}

// The longest run that starts at one position and at an earlier one too, of which `at` is the
// first. Its size is 0 if it wouldn't fill a window, and `at` is then the position itself.
//
// Going from each position to its `at` leads through shorter and shorter echoes. `depth` is the
// length of that chain, and `skip` is a position further along it.
data Echo { at: u32, size: u32, depth: u32, skip: u32 }

// The skips are 1, 3, 7, 15 … steps long, as in a skew-binary list, so that any part of a chain is
// a logarithmic number of them away.
fn echo_of(echoes: [Echo], at: u32, size: u32) -> Echo {
  near = echoes[at]
  far = echoes[near.skip]
  are_even = Int(near.depth) - far.depth == Int(far.depth) - echoes[far.skip].depth
  Echo { at, size, depth: near.depth + 1, skip: if are_even { far.skip } else { at } }
}

// Returns the first place that has the `size` tokens at `start`, which fill a window.
fn first_place(echoes: [Echo], start: u32, size: Int) -> u32 {
  var at = start
  while echoes[at].size >= size {
    echo = echoes[at]
    at = if echoes[echo.skip].size >= size { echo.skip } else { echo.at }
  }

  at
}

// The claims are written in terms of these definitions, which are never compiled.

// Whether each fork leads to its first place, and none that's before `end` is missing.
pub spec fn Forks.are_complete(self, source: [u32], length: Int, end: Int) -> Bool {
  opaque

  (every fork, place in @places {
    is_first_to_go_on(source, place, fork.at, fork.size, fork.token)
  })
    and every fork: Fork {
      every from in 0..end {
        if fork.size >= length
            and is_first_copy(source, fork.at, fork.size)
            and goes_on(source, from, fork.at, fork.size, fork.token) {
          source.get(Int(fork.at) + fork.size) == fork.token or @places.has(fork)
        }
      }
    }
}
