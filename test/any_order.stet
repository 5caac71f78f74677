// Checks that a search's time hardly depends on the order in which the documents' parts arrived.
// Each trial draws reprints of a header, and is held to an index that was given them whole.

import passages { PassageIndex }
import random
import time { Date }

const max_slowdown = 3

data TooSlow { trials: List<Text> }
data WrongAnswer { trial: Text }

type Order = shuffled | reversed | from_the_middle | in_reversed_blocks | in_strides

// Returns the documents' numbers in the order that they're extended.
fn Order.of(self, edit rng: random.Rng, count: Size) -> List<Int> {
  var numbers = List.filled_by(count, k => k)
  step = rng.between(2, 200)
  match self {
    :shuffled => rng.shuffle(edit numbers)
    :reversed => numbers.reverse()
    :from_the_middle => numbers.sort_by_int(k => -min(k, count - k))
    :in_reversed_blocks => numbers.sort_by_int(k => -(k / step))
    :in_strides => numbers.sort_by(k => (-(k % step), -k))
  }

  numbers
}

fn main() {
  var slow = List<Text>()
  for seed in 0..4 * Order.all.size {
    order = Order.all[seed % Order.all.size]
    if not is_fast(seed, order) { slow.push("{order.name} {seed}") }
  }

  if not slow.is_empty() { fail TooSlow { trials: slow } }
}

fn is_fast(seed: Int, order: Order) -> Bool {
  var rng = random.new(seed)
  length = rng.between(8, 60)
  header = List.filled_by(rng.between(2 * length, 300), at => at)

  // The first few documents may be drafts, so that the earliest hit doesn't have a whole span.
  drafts = rng.below(2) * rng.below(20)
  documents = List.filled_by(10_000, k => {
    header.map(token => if k < drafts and rng.below(length) == 0 { -1 } else { token }) + [1000 + k]
  })

  date = Date.from_day_number(0)
  var whole = PassageIndex<Int>.new(length), grown = PassageIndex<Int>.new(length)
  for tokens in documents {
    whole.add("", date, tokens)
    grown.add("", date, [])
  }

  parts = rng.between(1, 3)
  for part in 0..parts {
    for k in order.of(edit rng, documents.size) {
      tokens = documents[k]
      grown.extend(k, tokens[tokens.size * part / parts..tokens.size * (part + 1) / parts])
    }
  }

  if grown.search(header) != whole.search(header) { fail WrongAnswer { trial: "{seed}" } }

  // A busy machine can stall a search, so each counts at its best of many tries.
  var usual = 1h, taken = 1h
  for _ in 0..15 {
    usual = min(usual, time_to_search(whole, header))
    taken = min(taken, time_to_search(grown, header))
  }

  Console.print("{order.name} {seed}: {taken.micros()} us, against {usual.micros()} whole")
  taken <= usual * max_slowdown
}

fn time_to_search(index: PassageIndex<Int>, query: [Int]) -> Duration {
  start = Clock.monotonic()
  _ = index.search(query)
  Clock.monotonic() - start
}
