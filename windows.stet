// Numbers the distinct windows of a text, and finds them again in any other text. Either takes
// about as long for long windows as for short ones.

import ./runs { are_equal }
import ./winnow { Fingerprint, Scheme }

pub type WindowTable {
  pub readonly scheme: Scheme,
  pub readonly tokens: [u32],

  // Where each window first starts, by its number.
  pub readonly starts: List<Size>,

  // The window that last came one token after each. It's the likeliest to come next again.
  followers: List<Size?>,
  by_hash: Map<u32, List<Size>>,
}
  claim every start in @starts { start + @scheme.window_length <= @tokens.size }
  claim every a in 0..@starts.size {
    every b in 0..a {
      not are_equal(@tokens, @starts[b], @starts[a], @scheme.window_length)
    }
  }

  claim @followers.size == @starts.size and every number, follower in @followers {
    if follower is some(next) {
      next < @starts.size
        and are_equal(@tokens, @starts[number] + 1, @starts[next], @scheme.window_length - 1)
    }
  }

  claim every _, numbers in @by_hash {
    every number in numbers { number < @starts.size }
  }

  claim every number, start in @starts {
    @by_hash.get(@scheme.window_hash(@tokens[start..start + @scheme.window_length]))
        is some(numbers)
      and numbers.has(number)
  }

// Makes a table of the windows whose fingerprints have one of the hashes. Also returns the number
// of each window of the tokens, or none if it isn't one of those.
pub fn WindowTable.of(
  scheme: Scheme,
  tokens: [u32],
  prints: [Fingerprint],
  wanted: Set<u32>,
) -> (WindowTable, List<Size?>) {
  proved require scheme.window_length <= tokens.size and scheme.are_prints_of(prints, tokens)
  claim result.0.scheme == scheme and result.0.tokens == tokens
  claim result.0.has_wanted(result.1, wanted)

  length = scheme.window_length
  hashes = scheme.window_hashes(tokens)
  var table = WindowTable { scheme, tokens, starts: [], followers: [], by_hash: Map() }
  var numbers = List<Size?>(), previous: Size? = none
  numbers.reserve_exact(hashes.size)
  for start, is_wanted in wanted_windows(scheme, tokens, prints, wanted) {
    previous = if is_wanted {
      table.find(tokens[start..start + length], hashes[start], previous)
        else table.add(start, hashes[start], previous)
    } else {
      none
    }

    numbers.push(previous)
  }

  (table, numbers)
}

// Returns whether each window's fingerprint has one of the hashes.
fn wanted_windows(
  scheme: Scheme,
  tokens: [u32],
  prints: [Fingerprint],
  wanted: Set<u32>,
) -> List<Bool> {
  proved require scheme.window_length <= tokens.size and scheme.are_prints_of(prints, tokens)
  claim result.size == tokens.size - scheme.window_length + 1
  claim every start in 0..result.size {
    result[start] == wanted.has(scheme.chosen_hash(tokens[start..start + scheme.window_length]))
  }

  length = scheme.window_length
  var marks = List.filled(tokens.size - length + 1, false)
  for print in prints {
    if not wanted.has(print.hash) { continue }
    for start in print.start..print.end - length + 1 { marks[start] = true }
  }

  marks
}

// Returns the number of each window of another text, or none if it isn't in the table.
pub fn WindowTable.numbers_in(edit self, text: [u32]) -> List<Size?> {
  claim result.size == max(text.size - @scheme.window_length + 1, 0)
  claim every start in 0..result.size {
    @is_number_of(result[start], text[start..start + @scheme.window_length])
  }

  length = @scheme.window_length
  if text.size < length { return [] }

  hashes = @scheme.window_hashes(text)
  var numbers = List<Size?>.filled(hashes.size, none), previous: Size? = none
  for start, hash in hashes {
    previous = @find(text[start..start + length], hash, previous)
    numbers[start] = previous
  }

  numbers
}

// Returns a window's number, or none if it isn't in the table. `previous` is the number of the
// window one token before it, if that has one.
fn WindowTable.find(edit self, window: [u32], hash: u32, previous: Size?) -> Size? {
  proved require window.size == @scheme.window_length and hash == @scheme.window_hash(window)
  proved require @leads_to(previous, window)
  claim @is_number_of(result, window)

  // Inside a repeated passage one token settles it, however long a window is.
  length = @scheme.window_length
  if previous is some(before)
      and @followers[before] is some(next)
      and @tokens[@starts[next] + length - 1] == window[length - 1] {
    return next
  }

  for number in try @by_hash.get(hash) {
    if @tokens[@starts[number]..@starts[number] + length] != window { continue }
    if previous is some(before) { @followers[before] = number }
    return number
  }

  none
}

// Adds a window that isn't in the table, and returns its number.
fn WindowTable.add(edit self, start: Size, hash: u32, previous: Size?) -> Size {
  proved require start + @scheme.window_length <= @tokens.size
  proved require hash == @scheme.window_hash(@tokens[start..start + @scheme.window_length])
  proved require @leads_to(previous, @tokens[start..start + @scheme.window_length])
  proved require @is_number_of(none, @tokens[start..start + @scheme.window_length])
  claim result == old @starts.size and @starts == old @starts + [start]

  number = @starts.size
  @starts.push(start)
  @followers.push(none)
  @by_hash.get_or_insert(hash, []).push(number)
  if previous is some(before) { @followers[before] = number }
  number
}

// The claims are written in terms of these definitions, which are never compiled.

pub spec fn WindowTable.stands_for(self, number: Int, window: [u32]) -> Bool {
  0 <= number < @starts.size
    and @starts[number] + @scheme.window_length <= @tokens.size
    and @tokens[@starts[number]..@starts[number] + @scheme.window_length] == window
}

// Whether this is the window's number, or is none and the window has none.
pub spec fn WindowTable.is_number_of(self, found: Size?, window: [u32]) -> Bool {
  (if found is some(number) { number < @starts.size })
    and every number in 0..@starts.size { (found == number) == @stands_for(number, window) }
}

// Whether a numbered window, without its first token, is this one without its last.
spec fn WindowTable.leads_to(self, previous: Size?, window: [u32]) -> Bool {
  before = previous else return true
  before < @starts.size
    and window.size == @scheme.window_length
    and @starts[before] + window.size <= @tokens.size
    and @tokens[@starts[before] + 1..@starts[before] + window.size] == window[..window.size - 1]
}

// Whether just the wanted windows have numbers, and none comes before its number's start.
pub spec fn WindowTable.has_wanted(self, numbers: [Size?], wanted: Set<u32>) -> Bool {
  length = @scheme.window_length
  numbers.size == @tokens.size - length + 1 and every start in 0..numbers.size {
    (numbers[start] is not none) == wanted.has(@scheme.chosen_hash(@tokens[start..start + length]))
      and if numbers[start] is some(number) {
        @stands_for(number, @tokens[start..start + length]) and @starts[number] <= start
      }
  }
}
