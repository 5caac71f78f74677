// Finds the first place that has a run of tokens, as the run grows a token at a time.
//
// Usually a run's first place goes on with the next token too. A fork is where it doesn't, but a
// later place does. These are the branches of the source's suffix tree. Only those of runs that
// fill a window are kept, so a source has at most one for each window that it repeats.

part proofs/forks

import ./copies { are_first_copies }
import ./runs { are_equal, goes_on, is_first_copy, is_first_of, is_first_to_go_on }

// The `size` tokens whose first place is `at`, and then `token`.
data Fork { at: u32, size: u32, token: u32 }

// The first place that has each fork's tokens.
pub type Forks { places: Map<Fork, u32> }

// For a source that repeats no window.
pub fn Forks.empty() -> Forks { Forks { places: Map() } }

// `firsts` has the first copy of each window of `length` tokens.
pub fn Forks.of(source: [u32], length: Int, firsts: [u32]) -> Forks {
  proved require 1 <= length <= source.size <= 1 << 32 and are_first_copies(firsts, source, length)
  claim result.are_complete(source, length, source.size)

  var forks = Forks.empty()
  var echoes = Echoes { all: [], source: proof_only(source), length: proof_only(length) }
  echoes.all.reserve_exact(firsts.size)
  for start, first in firsts {
    invariant echoes.all.size == start and echoes.source == source and echoes.length == length

    // So `follow` can already find any run that starts earlier.
    invariant forks.are_complete(source, length, start)

    if first == start {
      proof new_window_has_no_fork(forks, source, length, start)
      echoes.add_none()
      continue
    }

    // Each echo is at least the last one without its first token, so its end never moves back.
    var at = first, size = length
    if echoes.all.last() is some(last) and last.size > length {
      size = last.size - 1
      at = echoes.first_place(last.at + 1, size)
    }

    while source.get(start + size) is some(token)
        and forks.follow(source, at, size, token) is some(next) {
      decreases source.size - size
      invariant at < start and size >= length and is_first_of(source, at, start, size)

      proof follows_echo(forks, source, length, start, at, size)
      at = next
      size += 1
    }

    // If all the rest of the source came before, nothing in it is a first place.
    token = source.get(start + size) else {
      proof rest_has_no_fork(forks, source, length, start, at, size)
      return forks
    }

    spec before = forks
    proof follows_echo(forks, source, length, start, at, size)
    forks.places[Fork { at, size: u32(size), token }] = u32(start)
    proof adds_fork(before, forks, source, length, start, Fork { at, size: u32(size), token })
    echoes.add(at, u32(size))
  }

  forks
}

// Given the first place of a run that fills a window, returns the first place that has the run and
// then the token, or none if no place does.
pub fn Forks.follow(self, source: [u32], at: u32, size: Int, token: u32) -> u32? {
  proved require 0 <= size <= source.size <= 1 << 32

  if (try source.get(at + size)) == token { return at }
  @places.get(Fork { at, size: u32(size), token })
}

// The longest run that starts at one position and at an earlier one too, of which `at` is the
// first. Its size is 0 if it wouldn't fill a window, and `at` is then the position itself.
//
// Going from each position to its `at` leads through shorter and shorter echoes. `depth` is the
// length of that chain, and `skip` is a position further along it.
data Echo { at: u32, size: u32, depth: u32, skip: u32 }

// The echo of each position so far. The other fields take no memory.
type Echoes { all: List<Echo>, source: ProofOnly<List<u32>>, length: ProofOnly<Int> }
  claim @length >= 1 and @source.size <= 1 << 32
  claim every start in 0..@all.size { is_echo(@all, @source, @length, start) }

fn Echoes.add_none(edit self) {
  proved require is_first_copy(@source, @all.size, @length)
  claim @all.size == old @all.size + 1 and @source == old @source and @length == old @length

  start = u32(@all.size)
  @all.push(Echo { at: start, size: 0, depth: 0, skip: start })
}

fn Echoes.add(edit self, at: u32, size: u32) {
  proved require at < @all.size and size >= @length and is_first_of(@source, at, @all.size, size)
  proved require is_first_copy(@source, @all.size, Int(size) + 1)
  claim @all.size == old @all.size + 1 and @source == old @source and @length == old @length

  // The skips are 1, 3, 7, 15 … steps long, as in a skew-binary list, so that any part of a chain
  // is a logarithmic number of them away.
  near = @all[at]
  far = @all[near.skip]
  are_even = Int(near.depth) - far.depth == Int(far.depth) - @all[far.skip].depth
  proof skips_are_sound(self, at, size)
  @all.push(Echo { at, size, depth: near.depth + 1, skip: if are_even { far.skip } else { at } })
}

// Returns the first place that has the `size` tokens at `start`, which fill a window.
fn Echoes.first_place(self, start: u32, size: Int) -> u32 {
  proved require start < @all.size and @length <= size <= @source.size - start
  claim result <= start and is_first_of(@source, result, start, size)

  var at = start
  while @all[at].size >= size {
    decreases at
    invariant at <= start and are_equal(@source, at, start, size)

    echo = @all[at]
    next = if @all[echo.skip].size >= size { echo.skip } else { echo.at }

    // With this, `stet add` can see that the loop ends without using the claims.
    if next >= at { never }
    at = next
  }

  at
}

// The claims are written in terms of these definitions, which are never compiled.

// Whether these are just the forks that lead to a place before `end`, and each leads to its first.
pub spec fn Forks.are_complete(self, source: [u32], length: Int, end: Int) -> Bool {
  opaque

  (every fork, place in @places {
    place < end and is_first_to_go_on(source, place, fork.at, fork.size, fork.token)
  })
    and every fork: Fork {
      every from in 0..end {
        if fork.size >= length
            and is_first_copy(source, fork.at, fork.size)
            and goes_on(source, from, fork.at, fork.size, fork.token) {
          source.get(Int(fork.at) + fork.size) == fork.token or @places.has(fork)
        }
      }
    }
}
