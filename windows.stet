// Numbers the distinct windows of a text, and finds them again in any other text. Either takes
// about as long for long windows as for short ones.

import bitset { BitSet }
import ./runs { are_equal }
import ./winnow { Fingerprint, Scheme }

// The filter has at least this many bits for each window, so that few are set.
const filter_bits = 32

// `earlier` is the number of the window before this one in its bucket.
data Link { hash: u32, earlier: Size? }

// A scan looks up every window that it reads, and a Map would make it three times as slow.
pub type WindowTable {
  pub readonly scheme: Scheme,
  pub readonly tokens: [u32],

  // Where each window first starts, by its number.
  pub readonly starts: List<Size>,

  // The window that last came one token after each. It's the likeliest to come next again.
  followers: List<Size?>,

  // The last window in each bucket, and the rest of them.
  buckets: List<Size?>,
  links: List<Link>,

  // The low bits of each window's hash. These rule out most other windows with no miss of a cache.
  filter: BitSet,
  filter_mask: u32,
} where buckets.size > 0
  claim every start in @starts { start + @scheme.window_length <= @tokens.size }
  claim every a in 0..@starts.size {
    every b in 0..a {
      not are_equal(@tokens, @starts[b], @starts[a], @scheme.window_length)
    }
  }

  claim @followers.size == @starts.size and every number, follower in @followers {
    if follower is some(next) {
      next < @starts.size
        and are_equal(@tokens, @starts[number] + 1, @starts[next], @scheme.window_length - 1)
    }
  }

  claim @links.size == @starts.size and every number, start in @starts {
    @links[number].hash == @scheme.window_hash(@tokens[start..start + @scheme.window_length])
      and @filter.has(@links[number].hash & @filter_mask)
  }

  claim every bucket, last in @buckets { @is_last_in(bucket, last, @links.size) }
  claim every number, link in @links {
    @is_last_in(link.hash % @buckets.size, link.earlier, number)
  }

// Makes a table of the windows whose fingerprints have one of the hashes. Also returns the number
// of each window of the tokens, or none if it isn't one of those.
pub fn WindowTable.of(
  scheme: Scheme,
  tokens: [u32],
  prints: [Fingerprint],
  wanted: Set<u32>,
) -> (WindowTable, List<Size?>) {
  proved require scheme.window_length <= tokens.size and scheme.are_prints_of(prints, tokens)
  claim result.0.scheme == scheme and result.0.tokens == tokens
  claim result.1.size == tokens.size - scheme.window_length + 1
  claim every start in 0..result.1.size { result.0.is_numbered(result.1, wanted, start) }

  length = scheme.window_length
  hashes = scheme.window_hashes(tokens)
  marks = wanted_windows(scheme, tokens, prints, wanted)
  var table = WindowTable.new(scheme, tokens, marks.count(is_wanted => is_wanted))
  var numbers = List<Size?>(), previous: Size? = none
  numbers.reserve_exact(hashes.size)
  for start, is_wanted in marks {
    invariant table.scheme == scheme and table.tokens == tokens and numbers.size == start
    invariant every first in table.starts { first < start }

    previous = if is_wanted {
      table.find(tokens[start..start + length], hashes[start], previous)
        else table.add(start, hashes[start], previous)
    } else {
      none
    }

    numbers.push(previous)
  }

  (table, numbers)
}

// The table is slower with more windows than it has `room` for.
fn WindowTable.new(scheme: Scheme, tokens: [u32], room: Size) -> WindowTable {
  claim result.scheme == scheme and result.tokens == tokens and result.starts.is_empty()

  WindowTable {
    scheme,
    tokens,
    starts: [],
    followers: [],
    buckets: List.filled(max(room, 1), none),
    links: [],
    filter: BitSet.new(),
    filter_mask: u32((1 << min((filter_bits * room).bit_width(), 32)) - 1),
  }
}

// Returns whether each window's fingerprint has one of the hashes.
fn wanted_windows(
  scheme: Scheme,
  tokens: [u32],
  prints: [Fingerprint],
  wanted: Set<u32>,
) -> List<Bool> {
  proved require scheme.window_length <= tokens.size and scheme.are_prints_of(prints, tokens)
  claim result.size == tokens.size - scheme.window_length + 1
  claim every start in 0..result.size {
    result[start] == wanted.has(scheme.chosen_hash(tokens[start..start + scheme.window_length]))
  }

  length = scheme.window_length
  var marks = List.filled(tokens.size - length + 1, false)
  for done, print in prints {
    invariant every i in 0..done {
      if wanted.has(prints[i].hash) {
        every start in prints[i].start..prints[i].end - length + 1 { marks[start] }
      }
    }

    if not wanted.has(print.hash) { continue }
    for start in print.start..print.end - length + 1 { marks[start] = true }
  }

  marks
}

// Returns the number of each window of another text, or none if it isn't in the table.
pub fn WindowTable.numbers_in(edit self, text: [u32]) -> List<Size?> {
  claim result.size == max(text.size - @scheme.window_length + 1, 0)
  claim every start in 0..result.size {
    @is_number_of(result[start], text[start..start + @scheme.window_length])
  }

  length = @scheme.window_length
  if text.size < length { return [] }

  hashes = @scheme.window_hashes(text)
  var numbers = List<Size?>.filled(hashes.size, none), previous: Size? = none
  for start, hash in hashes {
    previous = @find(text[start..start + length], hash, previous)
    numbers[start] = previous
  }

  numbers
}

// Returns a window's number, or none if it isn't in the table. `previous` is the number of the
// window one token before it, if that has one.
inline fn WindowTable.find(edit self, window: [u32], hash: u32, previous: Size?) -> Size? {
  proved require window.size == @scheme.window_length and hash == @scheme.window_hash(window)
  proved require @leads_to(previous, window)
  claim @is_number_of(result, window)

  // Inside a repeated passage one token settles it, however long a window is.
  length = @scheme.window_length
  if previous is some(before)
      and @followers[before] is some(next)
      and @tokens[@starts[next] + length - 1] == window[length - 1] {
    return next
  }

  if not @filter.has(hash & @filter_mask) { return none }

  number = try @find_in_bucket(window, hash)
  if previous is some(before) { @followers[before] = number }
  number
}

fn WindowTable.find_in_bucket(self, window: [u32], hash: u32) -> Size? {
  proved require window.size == @scheme.window_length and hash == @scheme.window_hash(window)
  claim @is_number_of(result, window)

  var candidate = @buckets[hash % @buckets.size]
  while candidate is some(number) {
    decreases (candidate else -1) + 1
    invariant if candidate is some(at) {
      at < @links.size and @links[at].hash % @buckets.size == hash % @buckets.size
    }

    invariant every later in (candidate else -1) + 1..@starts.size {
      not @stands_for(later, window)
    }

    link = @links[number]
    if link.hash == hash and @tokens[@starts[number]..].starts_with(window) { return number }

    // With this, `stet add` can see that the loop ends without using the claims.
    if link.earlier is some(earlier) and earlier >= number { never }
    candidate = link.earlier
  }

  none
}

// Adds a window that isn't in the table, and returns its number.
fn WindowTable.add(edit self, start: Size, hash: u32, previous: Size?) -> Size {
  proved require start + @scheme.window_length <= @tokens.size
  proved require hash == @scheme.window_hash(@tokens[start..start + @scheme.window_length])
  proved require @leads_to(previous, @tokens[start..start + @scheme.window_length])
  proved require @is_number_of(none, @tokens[start..start + @scheme.window_length])
  claim result == old @starts.size and @starts == old @starts + [start]

  number = @starts.size
  @starts.push(start)
  @followers.push(none)
  @links.push(Link { hash, earlier: replace(edit @buckets[hash % @buckets.size], number) })
  @filter.add(hash & @filter_mask)
  if previous is some(before) { @followers[before] = number }
  number
}

// The claims are written in terms of these definitions, which are never compiled.

pub spec fn WindowTable.stands_for(self, number: Int, window: [u32]) -> Bool {
  0 <= number < @starts.size
    and @starts[number] + @scheme.window_length <= @tokens.size
    and @tokens[@starts[number]..@starts[number] + @scheme.window_length] == window
}

// Whether this is the window's number, or is none and the window has none.
pub spec fn WindowTable.is_number_of(self, found: Size?, window: [u32]) -> Bool {
  (if found is some(number) { number < @starts.size })
    and every number in 0..@starts.size { (found == number) == @stands_for(number, window) }
}

// Whether `last` is the last window before `end` that's in the bucket, or none is.
spec fn WindowTable.is_last_in(self, bucket: Int, last: Size?, end: Int) -> Bool {
  (last else -1) < end <= @links.size and every number in (last else 0)..end {
    (@links[number].hash % @buckets.size == bucket) == (number == last)
  }
}

// Whether a numbered window, without its first token, is this one without its last.
spec fn WindowTable.leads_to(self, previous: Size?, window: [u32]) -> Bool {
  before = previous else return true
  before < @starts.size
    and window.size == @scheme.window_length
    and @starts[before] + window.size <= @tokens.size
    and @tokens[@starts[before] + 1..@starts[before] + window.size] == window[..window.size - 1]
}

// Whether a window has its number just if it's wanted, and isn't before that number's start.
pub spec fn WindowTable.is_numbered(self, numbers: [Size?], wanted: Set<u32>, start: Int) -> Bool {
  end = start + @scheme.window_length
  0 <= start < numbers.size
    and end <= @tokens.size
    and (numbers[start] is not none) == wanted.has(@scheme.chosen_hash(@tokens[start..end]))
    and if numbers[start] is some(number) {
      @stands_for(number, @tokens[start..end]) and @starts[number] <= start
    }
}
