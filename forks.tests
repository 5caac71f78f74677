import random

fn find(source: [u32], run: [u32]) -> u32? {
  for at in 0..=source.size - run.size {
    if source[at..].starts_with(run) { return u32(at) }
  }

  none
}

fn plain_forks(source: [u32], length: Int) -> Forks {
  Forks.of(source, length, List.filled_by(source.size - length + 1, at => {
    find(source, source[at..at + length]) else panic("it has its own window")
  }))
}

// Tries each run that fills a window, with each of the tokens 0 to 2 after it.
fn expect_plain_answers(source: [u32], length: Int) {
  forks = plain_forks(source, length)
  for start in 0..source.size {
    for end in start + length..=source.size {
      if find(source, source[start..end]) != u32(start) { continue }
      for token in 0..3 {
        expect forks.follow(source, u32(start), end - start, u32(token))
          == find(source, source[start..end] + [u32(token)])
      }
    }
  }
}

test "every source of 10 binary tokens agrees with a search of every position" {
  length = each(1, 2, 3)
  for bits in 0..1 << 9 {
    expect_plain_answers(List.filled_by(10, bit => u32((bits >> bit) & 1)), length)
  }
}

// Many openings of one text make long chains of echoes, and so long skips.
test "a source that has many drafts of a text agrees with a search of every position" (seed: u32) {
  var rng = random.new(seed), source = List<u32>()
  text = List.filled_by(12, _ => u32(rng.below(2)))
  for size in 1..12 {
    if rng.below(4) > 0 { source.extend(text[..size] + [2]) }
  }

  source.extend([2, 2] + text)
  source.extend([2, 2] + text[..rng.below(12)] + [2, 2])
  expect_plain_answers(source, rng.between(1, 3))
}

test "a repeat that's shorter than a window makes no fork" {
  source: List<u32> = [1, 2, 3, 1, 2, 4]
  expect plain_forks(source, 2).places.size == 1
  expect plain_forks(source, 3).places.is_empty()
}
