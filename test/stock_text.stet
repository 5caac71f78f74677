// Checks the answers and the times for text that's mostly padding or stock phrases, at guaranteed
// lengths up to the thousands. These are the exact inputs that users found slow.

import passages { PassageIndex, Stretch }
import random
import time { Date }
import ./helpers/answers { check, counts, describe }
import ./helpers/limits { max_reported_time, max_searches, max_slowdown, time_per_million_shared }
import ./helpers/texts { index_of, numbers }
import ./helpers/timing { Report, is_in_time, timed, timed_at_best }

fn main() {
  var report = Report.new()
  report.run("padded records", are_records_fast)
  report.run("records after unrelated text", is_fast_after_unrelated_text)
  for length in [200, 500] {
    report.run("a web log at {length}", () => is_log_fast(length))
  }

  for length in [100, 500] {
    report.run("two editions at {length}", () => are_two_editions_fast(length))
  }

  for size in [1, 100, 512, 700, 999, 1000, 5000] {
    report.run("{size} zeros declared", () => are_declared_zeros_fast(size))
  }

  report.run("shuffled extensions", are_shuffled_extensions_fast)
  report.finish()
}

fn reused_count(stretches: [Stretch]) -> Int {
  stretches.sum(stretch => if stretch.label is :reused(_) {
    stretch.end - stretch.start
  } else {
    0
  })
}

// Record n has a heading and the 60 numbers from 60n, and is padded to 1,024 characters.
fn records(heading: Str, first: Int, count: Size) -> List<Char> {
  List
    .filled_by(count, i => {
      numbers = List.filled_by(60, j => "{60 * (first + i) + j}").join(",")
      "{heading} {numbers}".pad_end(1024).char_list()
    })
    .join([])
}

fn record_files(heading: Str, count: Size) -> List<List<Char>> {
  List.filled_by(count, k => records(heading, 100 * k, 100))
}

fn are_records_fast() -> Bool {
  rows = index_of(record_files("Row", 10), 500, 25)
  query = records("Row", 100_000, 10)
  (found, searching) = timed_at_best(() => rows.search(query))
  opening: List<Text> = ["0..479 original", "479..480 from 5 at 359", "480..1024 from 0 at 51500"]
  check(
    "rows",
    found.size == 39 and reused_count(found) == 5513 and describe(found[..3]) == opening,
  )

  (listed, listing) = timed_at_best(() => rows.overlaps(query))
  check("list of rows", listed.size == 10)

  more_rows = index_of(record_files("Row", 100), 500, 25)
  long_query = records("Row", 100_000, 100)
  (more, more_searching) = timed_at_best(() => more_rows.search(long_query))
  check("more rows", more.size == 415 and reused_count(more) == 55_293)

  lines = index_of(record_files("Line", 10), 500)
  line_query = records("Line", 100_000, 10)
  (in_lines, line_searching) = timed_at_best(() => lines.search(line_query))
  line_opening: List<Text> = [
    "0..480 original",
    "480..481 from 5 at 360",
    "481..1024 from 0 at 51501",
  ]
  check("lines", in_lines.size == 39 and reused_count(in_lines) == 5512)
  check("opening of lines", describe(in_lines[..3]) == line_opening)

  is_in_time("search rows", searching, max_reported_time)
    and is_in_time("list rows", listing, max_reported_time)
    and is_in_time("search more rows", more_searching, max_reported_time)
    and is_in_time("search lines", line_searching, max_reported_time)
}

// An earlier document decides which number the space gets, and so whether padding has the smallest
// hash around it.
fn is_fast_after_unrelated_text() -> Bool {
  file = records("Row", 0, 100)
  query = records("Row", 100_000, 10)
  var answers = Set<List<Text>>(), slowest = 0s
  for n in 0..100 {
    unrelated = List.filled_by(n, i => Char.of(u32(0x4e00 + i)) else panic("not a character"))
    index = index_of([unrelated + [' '], copy file], 500, 25)
    (found, searching) = timed(() => index.search(query))
    answers.add(describe(found))
    slowest = max(slowest, searching)
  }

  case = "search rows after unrelated text"
  check(case, answers.size == 1 and answers.all(answer => answer.size == 29))
  is_in_time(case, slowest, max_reported_time)
}

const browser = "Mozilla/5.0 (Windows NT 10.0; Win64; x64) AppleWebKit/537.36 (KHTML, like Gecko) "
  + "Chrome/120.0.0.0 Safari/537.36"

fn log_lines(first: Int, count: Size) -> List<Char> {
  List.filled_by(count, i => "{first + i} GET / 200 {browser}\n".char_list()).join([])
}

fn is_log_fast(length: Int) -> Bool {
  index = index_of(List.filled_by(100, k => log_lines(1000 * k, 1000)), length, 25)
  query = log_lines(7_000_000, 2000)
  (found, searching) = timed_at_best(() => index.search(query))
  case = "search a log at {length}"
  check(case, describe(found) == ["0..260000 original"])
  is_in_time(case, searching, max_reported_time)
}

fn form(size: Size, number: Int) -> List<Int> { numbers(0, size) + [10_000 + number] }

// The query is the first document, so only the search can pass over the second. That has 10 million
// tokens of forms, each with a change near its start or near its end.
fn are_two_editions_fast(length: Size) -> Bool {
  size = length * 6 / 5
  (early, late) = (size / 10, size - size / 10)
  count = length / 2
  query = List.filled_by(count, k => form(size, k)).join([])
  editions = List.filled_by(10_000_000 / size, k => {
    var tokens = form(size, 1000 + k)
    tokens[if k % 2 == 0 { early } else { late }] = -1
    tokens
  })

  index = index_of([copy query, editions.join([])], length)
  (found, searching) = timed_at_best(() => index.search(query))
  case = "two editions at {length}"
  check("search {case}", describe(found) == ["0..{query.size} from 0 at 0"])

  (compared, comparing) = timed_at_best(() => index.compare(query, 1) else [])
  opening: List<Text> = [
    "0..{late} from 1 at {size + 1}",
    "{late}..{size} from 1 at {late}",
    "{size}..{size + 1} original",
  ]

  check("compare {case}", compared.size == 3 * count and describe(compared[..3]) == opening)

  (listed, listing) = timed_at_best(() => index.overlaps(query))
  expected: List<(Int, Int, Int, Int)> = [
    (0, query.size, query.size, count),
    (1, size * count, 0, 0),
  ]
  check("list {case}", counts(listed) == expected)

  allowance = time_per_million_shared * listed.sum(entry => entry.shared) / 1_000_000
  is_in_time("search {case}", searching, max_reported_time)
    and is_in_time("compare {case}", comparing, searching * max_searches)
    and is_in_time("list {case}", listing, searching * max_searches + allowance)
}

fn are_declared_zeros_fast(size: Size) -> Bool {
  query = List.filled(1_000_000, 0)
  var index = PassageIndex<Int>.new(1000)
  (_, usual) = timed_at_best(() => index.search(query))
  index.declare_boilerplate(query[..size])
  (found, searching) = timed_at_best(() => index.search(query))
  case = "search with {size} zeros declared"
  check(case, describe(found) == ["0..1000000 boilerplate"])
  is_in_time(case, searching, usual * max_slowdown)
}

fn are_shuffled_extensions_fast() -> Bool {
  date = Date.from_day_number(0)
  header = numbers(0, 200)
  var whole = PassageIndex<Int>.new(12), grown = PassageIndex<Int>.new(12)
  var order = numbers(0, 20_000), rng = random.new(1)
  for k in order {
    whole.add("", date, numbers(0, 200) + numbers(1000 + 100 * k, 100))
    grown.add("", date, header[..5])
  }

  rng.shuffle(edit order)
  for k in order { grown.extend(k, header[5..] + numbers(1000 + 100 * k, 100)) }

  (_, usual) = timed_at_best(() => whole.search(header))
  (found, searching) = timed_at_best(() => grown.search(header))
  case = "search shuffled extensions"
  check(case, describe(found) == ["0..200 from 0 at 0"])
  is_in_time(case, searching, usual * max_slowdown)
}
