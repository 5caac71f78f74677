// Why the echoes find every fork, and the forks find every first place.

part of forks

spec fn is_echo(echoes: [Echo], source: [u32], length: Int, start: Int) -> Bool {
  echo = echoes.get(start) else return false
  echo.depth <= start
    and if echo.size == 0 {
      echo.skip == start and is_first_copy(source, start, length)
    } else {
      echo.size >= length
        and echo.at < start
        and is_first_of(source, echo.at, start, echo.size)
        and is_first_copy(source, start, Int(echo.size) + 1)
        and echo.skip < start
        and echoes[echo.skip].size < echo.size
        and are_equal(source, echo.skip, start, echoes[echo.skip].size)
    }
}

proof fn shorter_are_equal(source: [u32], a: Int, b: Int, long: Int, short: Int) {
  claim if are_equal(source, a, b, long) and 0 <= short <= long { are_equal(source, a, b, short) }
}

proof fn drops_first(source: [u32], a: Int, b: Int, size: Int) {
  require size >= 1, are_equal(source, a, b, size)
  claim are_equal(source, a + 1, b + 1, size - 1)
}

proof fn one_more(source: [u32], a: Int, b: Int, size: Int) {
  require size >= 0
  claim are_equal(source, a, b, size + 1)
    == (are_equal(source, a, b, size)
      and max(a, b) + size < source.size
      and source[a + size] == source[b + size])
}

proof fn longer_is_first(source: [u32], at: Int, short: Int, long: Int) {
  require is_first_copy(source, at, short), short <= long <= source.size - at
  claim is_first_copy(source, at, long)
}

proof fn skips_are_sound(echoes: Echoes, at: Int, size: Int) {
  require 0 <= at < echoes.all.size,
    size >= echoes.length,
    is_first_of(echoes.source, at, echoes.all.size, size)

  spec all = echoes.all
  spec far = all[all[at].skip].skip
  claim far <= all[at].skip <= at and all[far].size <= all[at].size < size
  claim are_equal(echoes.source, at, all.size, all[at].size)
  claim are_equal(echoes.source, far, all.size, all[far].size)

  source = echoes.source
  near = all[at].skip
  prove is_echo(all, source, echoes.length, at) and is_echo(all, source, echoes.length, near)
  shorter_are_equal(source, all[at].at, at, all[at].size, size)
  prove all[at].size < size
  shorter_are_equal(source, at, all.size, size, all[far].size)
  shorter_are_equal(source, near, at, all[near].size, all[far].size)
}

// What `follow` returns, given the forks that come before `end`.
pub proof fn follow_is_right(
  forks: Forks,
  source: [u32],
  length: Int,
  end: Int,
  at: u32,
  size: Int,
  token: u32,
) {
  require forks.are_complete(source, length, end), 1 <= length <= size, source.size <= 1 << 32
  require is_first_copy(source, at, size)
  claim if forks.follow(source, at, size, token) is some(next) {
    is_first_to_go_on(source, next, at, size, token)
  } else {
    every from in 0..end { not goes_on(source, from, at, size, token) }
  }

  if at + size < source.size {
    longer_is_first(source, at, size, size + 1)
    fork = Fork { at, size: u32(size), token }
    prove every from in 0..end {
      if goes_on(source, from, fork.at, fork.size, fork.token) {
        source[at + size] == token or forks.places.has(fork)
      }
    }
  }
}

// An echo either grows by a token, or ends where its position is the first to go on that way.
proof fn follows_echo(forks: Forks, source: [u32], length: Int, start: Int, at: u32, size: Int) {
  require forks.are_complete(source, length, start), 1 <= length <= size, source.size <= 1 << 32
  require at < start, is_first_of(source, at, start, size), start + size < source.size
  claim if forks.follow(source, at, size, source[start + size]) is some(next) {
    next < start and is_first_of(source, next, start, size + 1)
  } else {
    is_first_copy(source, start, size + 1)
  }

  token = source[start + size]
  follow_is_right(forks, source, length, start, at, size, token)
  prove every from in 0..source.size {
    are_equal(source, from, start, size + 1) == goes_on(source, from, at, size, token)
  } by {
    one_more(source, from, start, size)
  }
}

spec fn is_wanted(source: [u32], length: Int, from: Int, fork: Fork) -> Bool {
  fork.size >= length
    and is_first_copy(source, fork.at, fork.size)
    and goes_on(source, from, fork.at, fork.size, fork.token)
}

// A position that has a fork's tokens only inside its echo wants nothing that's new.
proof fn echo_has_fork(source: [u32], start: Int, at: Int, size: Int, fork: Fork) {
  require are_equal(source, at, start, size),
    fork.size < size,
    goes_on(source, start, fork.at, fork.size, fork.token)
  claim goes_on(source, at, fork.at, fork.size, fork.token)

  shorter_are_equal(source, at, start, size, Int(fork.size) + 1)
  one_more(source, at, start, fork.size)
}

// Nor does one whose run is a first copy.
proof fn first_has_no_fork(source: [u32], start: Int, size: Int, fork: Fork) {
  require is_first_copy(source, start, size), fork.size >= size
  require is_first_copy(source, fork.at, fork.size), are_equal(source, start, fork.at, fork.size)
  claim fork.at == start

  longer_is_first(source, start, size, fork.size)
  prove are_equal(source, fork.at, start, fork.size)
}

proof fn new_window_has_no_fork(forks: Forks, source: [u32], length: Int, start: Int) {
  require forks.are_complete(source, length, start), is_first_copy(source, start, length)
  claim forks.are_complete(source, length, start + 1)

  prove every fork: Fork {
    if is_wanted(source, length, start, fork) { fork.at == start }
  } by {
    first_has_no_fork(source, start, length, fork)
  }
}

proof fn adds_fork(
  before: Forks,
  forks: Forks,
  source: [u32],
  length: Int,
  start: Int,
  added: Fork,
) {
  require before.are_complete(source, length, start), added.at < start
  require is_first_copy(source, added.at, added.size),
    is_first_to_go_on(source, start, added.at, added.size, added.token)
  require forks.places.get(added) == start
  require every other: Fork {
    other == added or forks.places.get(other) == before.places.get(other)
  }

  claim forks.are_complete(source, length, start + 1)

  prove every fork: Fork {
    if is_wanted(source, length, start, fork) {
      fork == added or fork.at == start or is_wanted(source, length, added.at, fork)
    }
  } by {
    if fork.size < added.size {
      echo_has_fork(source, start, added.at, added.size, fork)
    } else if fork.size > added.size {
      first_has_no_fork(source, start, Int(added.size) + 1, fork)
    } else {
      prove are_equal(source, fork.at, added.at, fork.size)
        and are_equal(source, added.at, fork.at, fork.size)
    }
  }
}

// If the source ends with an echo, whatever starts inside that also starts earlier.
proof fn rest_has_no_fork(
  forks: Forks,
  source: [u32],
  length: Int,
  start: Int,
  at: Int,
  size: Int,
) {
  require forks.are_complete(source, length, start), at < start, length >= 1
  require are_equal(source, at, start, size), start + size == source.size
  claim forks.are_complete(source, length, source.size)
  decreases size

  if size > 0 {
    prove every fork: Fork {
      if is_wanted(source, length, start, fork) { is_wanted(source, length, at, fork) }
    } by {
      echo_has_fork(source, start, at, size, fork)
    }

    prove forks.are_complete(source, length, start + 1)
    drops_first(source, at, start, size)
    rest_has_no_fork(forks, source, length, start + 1, at + 1, size - 1)
  }
}

proof fn tail_has_no_fork(forks: Forks, source: [u32], length: Int) {
  require forks.are_complete(source, length, source.size - length + 1), length >= 1
  claim forks.are_complete(source, length, source.size)
}

pub proof fn none_without_copies(source: [u32], length: Int) {
  require length >= 1,
    every a in 0..source.size {
      every b in 0..a { not are_equal(source, b, a, length) }
    }

  claim Forks.empty().are_complete(source, length, source.size)

  prove every fork: Fork {
    every from in 0..source.size {
      if is_wanted(source, length, from, fork) { fork.at == from }
    }
  } by {
    first_has_no_fork(source, from, length, fork)
  }
}
