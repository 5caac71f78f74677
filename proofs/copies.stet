// Why a window that has a copy is never passed over.

part of copies

pub spec fn is_in_recurring(
  scheme: Scheme,
  prints: [Fingerprint],
  recurring: Set<u32>,
  start: Int,
) -> Bool {
  any print in prints {
    print.start <= start and start + scheme.window_length <= print.end and recurring.has(print.hash)
  }
}

// Two copies of a window choose the same fragment, each at its own place.
pub proof fn copies_recur(
  scheme: Scheme,
  tokens: [u32],
  prints: [Fingerprint],
  recurring: Set<u32>,
) {
  require scheme.are_prints_of(prints, tokens), has_recurring(recurring, prints)
  claim every a in 0..tokens.size {
    every b in 0..a {
      if are_equal(tokens, b, a, scheme.window_length) {
        is_in_recurring(scheme, prints, recurring, a)
          and is_in_recurring(scheme, prints, recurring, b)
      }
    }
  }
}

// Copies of a window have one number, which starts at the first of them.
proof fn number_has_first_copy(
  table: WindowTable,
  numbers: [Size?],
  prints: [Fingerprint],
  recurring: Set<u32>,
  start: Int,
) {
  spec tokens = table.tokens
  spec length = table.scheme.window_length

  require table.scheme.are_prints_of(prints, tokens), has_recurring(recurring, prints)
  require numbers.size == tokens.size - length + 1, 0 <= start < numbers.size
  require every i in 0..numbers.size { table.is_numbered(numbers, recurring, i) }

  claim if numbers[start] is some(number) {
    number < table.starts.size and is_first_of(tokens, table.starts[number], start, length)
  } else {
    is_first_of(tokens, start, start, length)
  }

  copies_recur(table.scheme, tokens, prints, recurring)
  prove every from in 0..start {
    if are_equal(tokens, from, start, length) {
      numbers[start] is some(number) and table.starts[number] <= from
    }
  }
}
