// Checks that comparisons and lists keep up with a search on forms. The query is the earliest
// document, so only the search can pass over the later copies.

import random
import ./helpers/answers { check, counts, describe }
import ./helpers/inputs { filled_forms, lengths }
import ./helpers/limits { max_reported_time, max_searches, time_per_million_shared }
import ./helpers/texts { drawn_tokens, index_of, numbers }
import ./helpers/timing { Report, is_in_time, timed_at_best }
import ./helpers/trials { Trial }

fn main() {
  var report = Report.new()
  for trial in [filled_forms(190, 1), filled_forms(210, 1), filled_forms(190, 2000)] {
    report.run(trial.title, () => trial.keeps_up_with_adding())
  }

  for seed in 0..5 * lengths.size {
    (trial, count) = editions(seed, lengths[seed % lengths.size])
    report.run(trial.title, () => trial.keeps_up_with_reading(has_few_editions: count <= 4))
  }

  for length in [100, 500] {
    report.run("two editions at {length}", () => are_two_editions_fast(length))
  }

  report.finish()
}

// Each edition in the second document has one token changed, and each form ends with its own
// number. Also returns how many editions there are.
fn editions(seed: Int, length: Int) -> (Trial, Size) {
  var rng = random.new(seed)
  size = rng.between(length, 3 * length / 2)
  text = List.filled_by(size, at => at)
  changes = drawn_tokens(edit rng, if seed % 3 == 0 { size } else { rng.between(2, 4) }, size)
  query = List.filled_by(rng.between(1, length / 2), k => text + [10_000 + k]).join([])
  later = List.filled_by(2_000_000 / size, k => {
    var tokens = text + [20_000 + k]
    tokens[changes[k % changes.size]] = -1
    tokens
  })

  trial = Trial {
    title: "{changes.size} editions {seed}, at {length}",
    guaranteed_length: length,
    fragment_length: length / 2,
    documents: [copy query, later.join([])],
    dates: :oldest_first,
    queries: [query],
  }

  (trial, changes.size)
}

fn form(size: Size, number: Int) -> List<Int> { numbers(0, size) + [10_000 + number] }

// A user reported this input. Its second document has 10 million tokens of forms, each with a
// change near its start or near its end.
fn are_two_editions_fast(length: Size) -> Bool {
  size = length * 6 / 5
  (early, late) = (size / 10, size - size / 10)
  count = length / 2
  query = List.filled_by(count, k => form(size, k)).join([])
  editions = List.filled_by(10_000_000 / size, k => {
    var tokens = form(size, 1000 + k)
    tokens[if k % 2 == 0 { early } else { late }] = -1
    tokens
  })

  index = index_of([copy query, editions.join([])], length)
  (found, searching) = timed_at_best(() => index.search(query))
  case = "two editions at {length}"
  check("search {case}", describe(found) == ["0..{query.size} from 0 at 0"])

  (compared, comparing) = timed_at_best(() => index.compare(query, 1) else [])
  opening: List<Text> = [
    "0..{late} from 1 at {size + 1}",
    "{late}..{size} from 1 at {late}",
    "{size}..{size + 1} original",
  ]

  check("compare {case}", compared.size == 3 * count and describe(compared[..3]) == opening)

  (listed, listing) = timed_at_best(() => index.overlaps(query))
  expected: List<(Int, Int, Int, Int)> = [
    (0, query.size, query.size, count),
    (1, size * count, 0, 0),
  ]
  check("list {case}", counts(listed) == expected)

  allowance = time_per_million_shared * listed.sum(entry => entry.shared) / 1_000_000
  is_in_time("search {case}", searching, max_reported_time)
    and is_in_time("compare {case}", comparing, searching * max_searches)
    and is_in_time("list {case}", listing, searching * max_searches + allowance)
}
