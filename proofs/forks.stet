// Why the echoes find every fork, and the forks find every first place.

part of forks

spec fn is_echo(echoes: [Echo], source: [u32], length: Int, start: Int) -> Bool {
  echo = echoes.get(start) else return false
  echo.depth <= start
    and if echo.size == 0 {
      echo.skip == start and is_first_copy(source, start, length)
    } else {
      echo.size >= length
        and echo.at < start
        and is_first_of(source, echo.at, start, echo.size)
        and is_first_copy(source, start, Int(echo.size) + 1)
        and echo.skip < start
        and echoes[echo.skip].size < echo.size
        and are_equal(source, echo.skip, start, echoes[echo.skip].size)
    }
}

proof fn skips_are_sound(echoes: Echoes, at: Int, size: Int) {
  require 0 <= at < echoes.all.size,
    size >= echoes.length,
    is_first_of(echoes.source, at, echoes.all.size, size)

  spec all = echoes.all
  spec far = all[all[at].skip].skip
  claim far <= all[at].skip <= at and all[far].size <= all[at].size < size
  claim are_equal(echoes.source, at, all.size, all[at].size)
  claim are_equal(echoes.source, far, all.size, all[far].size)
}

// An echo either grows by a token, or ends where its position is the first to go on that way.
proof fn follows_echo(forks: Forks, source: [u32], length: Int, start: Int, at: u32, size: Int) {
  require forks.are_complete(source, length, start), 1 <= length <= size, source.size <= 1 << 32
  require at < start, is_first_of(source, at, start, size), start + size < source.size
  claim if forks.follow(source, at, size, source[start + size]) is some(next) {
    next < start and is_first_of(source, next, start, size + 1)
  } else {
    is_first_copy(source, start, size + 1)
  }
}

proof fn new_window_has_no_fork(forks: Forks, source: [u32], length: Int, start: Int) {
  require forks.are_complete(source, length, start), is_first_copy(source, start, length)
  claim forks.are_complete(source, length, start + 1)
}

proof fn adds_fork(
  before: Forks,
  forks: Forks,
  source: [u32],
  length: Int,
  start: Int,
  added: Fork,
) {
  require before.are_complete(source, length, start), added.at < start
  require is_first_copy(source, added.at, added.size),
    is_first_to_go_on(source, start, added.at, added.size, added.token)
  require forks.places.get(added) == start
  require every other: Fork {
    other == added or forks.places.get(other) == before.places.get(other)
  }

  claim forks.are_complete(source, length, start + 1)
}

// If the source ends with an echo, whatever starts inside that also starts earlier.
proof fn rest_has_no_fork(
  forks: Forks,
  source: [u32],
  length: Int,
  start: Int,
  at: Int,
  size: Int,
) {
  require forks.are_complete(source, length, start), at < start, length >= 1
  require are_equal(source, at, start, size), start + size == source.size
  claim forks.are_complete(source, length, source.size)
  decreases size

  if size > 0 {
    rest_has_no_fork(forks, source, length, start + 1, at + 1, size - 1)
  }
}
