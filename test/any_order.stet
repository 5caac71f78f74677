// Checks that a search's time hardly depends on the order in which the documents' parts arrived.
// Each trial draws reprints of a header, and is held to an index that was given them whole.

import passages { PassageIndex }
import random
import time { Date }
import ./helpers/answers { check }
import ./helpers/limits { max_slowdown }
import ./helpers/timing { Report, is_in_time, timed_at_best }

type Order = shuffled | reversed | from_the_middle | in_reversed_blocks | in_strides

// Returns the documents' numbers in the order that they're extended.
fn Order.of(self, edit rng: random.Rng, count: Size) -> List<Int> {
  var numbers = List.filled_by(count, k => k)
  step = rng.between(2, 200)
  match self {
    :shuffled => rng.shuffle(edit numbers)
    :reversed => numbers.reverse()
    :from_the_middle => numbers.sort_by_int(k => -min(k, count - k))
    :in_reversed_blocks => numbers.sort_by_int(k => -(k / step))
    :in_strides => numbers.sort_by(k => (-(k % step), -k))
  }

  numbers
}

fn main() {
  var report = Report.new()
  for seed in 0..4 * Order.all.size {
    order = Order.all[seed % Order.all.size]
    report.run("{order.name} {seed}", () => is_fast(seed, order))
  }

  report.finish()
}

fn is_fast(seed: Int, order: Order) -> Bool {
  var rng = random.new(seed)
  length = rng.between(8, 60)
  header = List.filled_by(rng.between(2 * length, 300), at => at)

  // The first few documents may be drafts, so that the earliest hit doesn't have a whole span.
  drafts = rng.below(2) * rng.below(20)
  documents = List.filled_by(10_000, k => {
    header.map(token => if k < drafts and rng.below(length) == 0 { -1 } else { token }) + [1000 + k]
  })

  date = Date.from_day_number(0)
  var whole = PassageIndex<Int>.new(length), grown = PassageIndex<Int>.new(length)
  for tokens in documents {
    whole.add("", date, tokens)
    grown.add("", date, [])
  }

  parts = rng.between(1, 3)
  for part in 0..parts {
    for k in order.of(edit rng, documents.size) {
      tokens = documents[k]
      grown.extend(k, tokens[tokens.size * part / parts..tokens.size * (part + 1) / parts])
    }
  }

  case = "search after {order.name} {seed}"
  (expected, usual) = timed_at_best(() => whole.search(header))
  (found, searching) = timed_at_best(() => grown.search(header))
  check(case, found == expected)
  is_in_time(case, searching, usual * max_slowdown)
}
