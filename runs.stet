// What it means to share a run of tokens. The claims are written in these terms, and nothing here
// is compiled or knows about hashes.

pub spec fn occurs_at<Token: Exact + Equal>(source: [Token], from: Int, run: [Token]) -> Bool {
  0 <= from and from + run.size <= source.size and source[from..from + run.size] == run
}

pub spec fn occurs<Token: Exact + Equal>(source: [Token], run: [Token]) -> Bool {
  any from in 0..source.size + 1 { occurs_at(source, from, run) }
}

// Whether the source has the run of `length` tokens that starts at query[start].
pub spec fn shares<Token: Exact + Equal>(
  source: [Token],
  query: [Token],
  start: Int,
  length: Int,
) -> Bool {
  0 <= start < start + length <= query.size and occurs(source, query[start..start + length])
}

// Whether query[at] is inside some run of `length` tokens that the source has too.
pub spec fn lends<Token: Exact + Equal>(
  source: [Token],
  query: [Token],
  at: Int,
  length: Int,
) -> Bool {
  any start in 0..query.size {
    start <= at < start + length and shares(source, query, start, length)
  }
}

// These two are like `shares` and `lends`, but for one place in the source, which is where query[i]
// lines up with source[i + shift].

pub spec fn shares_at<Token: Exact + Equal>(
  source: [Token],
  shift: Int,
  query: [Token],
  start: Int,
  length: Int,
) -> Bool {
  0 <= start < start + length <= query.size
    and occurs_at(source, start + shift, query[start..start + length])
}

pub spec fn lends_at<Token: Exact + Equal>(
  source: [Token],
  shift: Int,
  query: [Token],
  at: Int,
  length: Int,
) -> Bool {
  any start in 0..query.size {
    start <= at < start + length and shares_at(source, shift, query, start, length)
  }
}

// Whether the place `from` fits query[start..end], which is when it lends each of those tokens.
pub spec fn fits(
  source: [u32],
  from: Int,
  query: [u32],
  start: Int,
  end: Int,
  length: Int,
) -> Bool {
  every at in start..end { lends_at(source, from - start, query, at, length) }
}

// Whether query[at] is inside a whole declaration, or inside `length` tokens in a row from one.
pub spec fn is_boilerplate<Token: Exact + Equal>(
  declarations: [[Token]],
  query: [Token],
  at: Int,
  length: Int,
) -> Bool {
  any declared in declarations { lends(declared, query, at, min(declared.size, length)) }
}

// The rest compare a source with itself.

// Whether a source has the same `size` tokens at both places.
pub spec fn are_equal(source: [u32], a: Int, b: Int, size: Int) -> Bool {
  0 <= min(a, b)
    and 0 <= size <= source.size - max(a, b)
    and source[a..a + size] == source[b..b + size]
}

// Whether no earlier place has the `size` tokens that start at `at`.
pub spec fn is_first_copy(source: [u32], at: Int, size: Int) -> Bool {
  0 <= at <= at + size <= source.size
    and every from in 0..at { not are_equal(source, from, at, size) }
}

// Whether `first` is the first place that has the `size` tokens that start at `at`.
pub spec fn is_first_of(source: [u32], first: Int, at: Int, size: Int) -> Bool {
  are_equal(source, first, at, size) and is_first_copy(source, first, size)
}

// Whether `from` has the `size` tokens that start at `at`, and then the token.
pub spec fn goes_on(source: [u32], from: Int, at: Int, size: Int, token: u32) -> Bool {
  are_equal(source, from, at, size) and source.get(from + size) == token
}

pub spec fn is_first_to_go_on(source: [u32], from: Int, at: Int, size: Int, token: u32) -> Bool {
  goes_on(source, from, at, size, token) and is_first_copy(source, from, size + 1)
}
