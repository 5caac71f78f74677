// Checks that documents cost about the same whether they arrive whole or in parts, in any order.

import passages { PassageIndex }
import random
import time { Date }
import ./helpers/answers { check, describe }
import ./helpers/inputs {
  auction_records, drawn_trial, filled_forms, long_repeat, sparse_rows, zeros,
}
import ./helpers/limits { max_slowdown }
import ./helpers/texts { numbers }
import ./helpers/timing { Report, is_in_time, timed, timed_at_best }
import ./helpers/trials { Trial }

fn main() {
  var report = Report.new()
  for trial in trials_in_parts() { report.run(trial.title, () => is_fast_in_parts(trial)) }
  for seed in 0..4 * Order.all.size {
    order = Order.all[seed % Order.all.size]
    report.run("{order.name} {seed}", () => is_fast_in_order(seed, order))
  }

  report.run("shuffled extensions", are_shuffled_extensions_fast)
  report.finish()
}

// These are too slow if an extension reads other documents' hits, or leaves them out of order.
fn trials_in_parts() -> List<Trial> {
  text = numbers(0, 100)
  reprints = Trial {
    title: "reprints",
    guaranteed_length: 12,
    documents: List.filled(40_000, text),
    dates: :all_the_same,
    queries: [text],
  }

  [reprints, auction_records(), sparse_rows(), zeros(), long_repeat(), filled_forms(210, 1)]
    + List.filled_by(24, seed => drawn_trial(seed, max_length: 50, declarations: 0))
}

// Each of their documents arrives in this many parts.
const part_count = 8

fn is_fast_in_parts(trial: Trial) -> Bool {
  (whole, adding) = timed(() => trial.index_of(trial.documents))
  (grown, extending) = timed(() => index_in_parts(trial))

  // Adding the documents again as each part arrived would take this long.
  adding_again = adding * (part_count + 1) / 2
  last = trial.documents.size - 1
  is_in_time("extend {trial.title}", extending, adding_again * max_slowdown)
    and is_as_fast("search", trial, whole, grown, (index, query) => index.search(query))
    and is_as_fast("compare", trial, whole, grown, (index, query) => index.compare(query, last))
    and is_as_fast("list", trial, whole, grown, (index, query) => index.overlaps(query))
}

// Adds each document's first part. The others come in rounds, from the last document to the first,
// so each document's postings are scattered and out of order.
fn index_in_parts(trial: Trial) -> PassageIndex<Int> {
  var index = PassageIndex<Int>.new(trial.guaranteed_length, trial.fragment_length)
  for number, tokens in trial.documents {
    index.add("", trial.dates.of(number), part_of(tokens, 0))
  }

  for part in 1..part_count {
    for number, tokens in reverse trial.documents { index.extend(number, part_of(tokens, part)) }
  }

  index
}

fn part_of(tokens: [Int], part: Int) -> [Int] {
  tokens[tokens.size * part / part_count..tokens.size * (part + 1) / part_count]
}

// Holds one kind of call on `grown` to its time on `whole`, where it must get the same answers.
fn is_as_fast<T: Equal + Owned>(
  call: Str,
  trial: Trial,
  whole: PassageIndex<Int>,
  grown: PassageIndex<Int>,
  ask: fn(PassageIndex<Int>, [Int]) -> T,
) -> Bool {
  (expected, usual) = timed_at_best(() => trial.queries.map(query => ask(whole, query)))
  (answers, taken) = timed_at_best(() => trial.queries.map(query => ask(grown, query)))
  case = "{call} {trial.title}, in parts"
  check(case, answers == expected)
  is_in_time(case, taken, usual * max_slowdown)
}

type Order = shuffled | reversed | from_the_middle | in_reversed_blocks | in_strides

// Returns the documents' numbers in the order that they're extended.
fn Order.of(self, edit rng: random.Rng, count: Size) -> List<Int> {
  var numbers = List.filled_by(count, k => k)
  step = rng.between(2, 200)
  match self {
    :shuffled => rng.shuffle(edit numbers)
    :reversed => numbers.reverse()
    :from_the_middle => numbers.sort_by_int(k => -min(k, count - k))
    :in_reversed_blocks => numbers.sort_by_int(k => -(k / step))
    :in_strides => numbers.sort_by(k => (-(k % step), -k))
  }

  numbers
}

// Draws reprints of a header, and searches for that after their parts have come in the given order.
fn is_fast_in_order(seed: Int, order: Order) -> Bool {
  var rng = random.new(seed)
  length = rng.between(8, 60)
  header = List.filled_by(rng.between(2 * length, 300), at => at)

  // The first few documents may be drafts, so that the earliest hit doesn't have a whole span.
  drafts = rng.below(2) * rng.below(20)
  documents = List.filled_by(10_000, k => {
    header.map(token => if k < drafts and rng.below(length) == 0 { -1 } else { token }) + [1000 + k]
  })

  date = Date.from_day_number(0)
  var whole = PassageIndex<Int>.new(length), grown = PassageIndex<Int>.new(length)
  for tokens in documents {
    whole.add("", date, tokens)
    grown.add("", date, [])
  }

  parts = rng.between(1, 3)
  for part in 0..parts {
    for k in order.of(edit rng, documents.size) {
      tokens = documents[k]
      grown.extend(k, tokens[tokens.size * part / parts..tokens.size * (part + 1) / parts])
    }
  }

  case = "search after {order.name} {seed}"
  (expected, usual) = timed_at_best(() => whole.search(header))
  (found, searching) = timed_at_best(() => grown.search(header))
  check(case, found == expected)
  is_in_time(case, searching, usual * max_slowdown)
}

// A user reported this input.
fn are_shuffled_extensions_fast() -> Bool {
  date = Date.from_day_number(0)
  header = numbers(0, 200)
  var whole = PassageIndex<Int>.new(12), grown = PassageIndex<Int>.new(12)
  var order = numbers(0, 20_000), rng = random.new(1)
  for k in order {
    whole.add("", date, numbers(0, 200) + numbers(1000 + 100 * k, 100))
    grown.add("", date, header[..5])
  }

  rng.shuffle(edit order)
  for k in order { grown.extend(k, header[5..] + numbers(1000 + 100 * k, 100)) }

  (_, usual) = timed_at_best(() => whole.search(header))
  (found, searching) = timed_at_best(() => grown.search(header))
  case = "search shuffled extensions"
  check(case, describe(found) == ["0..200 from 0 at 0"])
  is_in_time(case, searching, usual * max_slowdown)
}
