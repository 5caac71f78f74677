// Checks the answers and the times for text that's mostly padding or stock phrases, at guaranteed
// lengths up to the thousands. These are the exact inputs that users found slow.

import passages { Overlap, PassageIndex, Stretch }
import random
import time { Date }

// A comparison of forms may take this many times as long as a search. So may a list, plus the time
// below for its shared counts.
const max_searches = 12
const time_per_million_shared = 50ms

// Declaring padding, or extending documents out of order, may make a search take this many times as
// long.
const max_slowdown = 3

data TooSlow { cases: List<Text> }
data WrongAnswer { case: Text }

fn main() {
  slow = slow_cases(try_padded_records)
    + slow_cases(try_unrelated_text)
    + slow_cases(try_web_log)
    + slow_cases((edit report) => try_two_editions(edit report, 100))
    + slow_cases((edit report) => try_two_editions(edit report, 500))
    + slow_cases(try_declared_zeros)
    + slow_cases(try_shuffled_extensions)

  if not slow.is_empty() { fail TooSlow { cases: slow } }
}

// The scripts run side by side, so a case is only too slow if it is three times in a row.
fn slow_cases<E>(trial: fn(edit Report) fails E) -> List<Text> fails E {
  var slow = List<Text>()
  for attempt in 0..3 {
    var report = Report {}
    trial(edit report)
    slow = report.slow.filter(case => attempt == 0 or slow.has(case))
    if slow.is_empty() { break }
  }

  slow
}

data Report { slow: List<Text> = [] }

// Fails at once if the answer is wrong, and otherwise records the case if it's too slow.
fn Report.check(edit self, case: Str, is_right: Bool, taken: Duration, limit: Duration) {
  Console.print("{case}: {taken.micros()} us, of {limit.micros()} allowed")
  if not is_right { fail WrongAnswer { case } }
  if taken > limit { @slow.push(case) }
}

// A busy machine can stall a call, so a quick one counts at its best of several tries.
fn timed<T>(work: fn() -> T) -> (T, Duration) {
  start = Clock.monotonic()
  answer = work()
  var best = Clock.monotonic() - start, tries = 1
  while tries < 9 and Clock.monotonic() - start < 200ms {
    again = Clock.monotonic()
    _ = work()
    best = min(best, Clock.monotonic() - again)
    tries += 1
  }

  (answer, best)
}

// The documents are added oldest first.
fn index_of<Token: Key + Copy + Owned>(
  documents: [List<Token>],
  guaranteed_length: Int,
  fragment_length: Int? = none,
) -> PassageIndex<Token> {
  var index = PassageIndex<Token>.new(guaranteed_length, fragment_length)
  for day, tokens in documents { index.add("", Date.from_day_number(day), tokens) }
  index
}

fn describe(stretches: [Stretch]) -> List<Text> {
  stretches.map(stretch => match stretch.label {
    :original => "{stretch.start}..{stretch.end} original"
    :boilerplate => "{stretch.start}..{stretch.end} boilerplate"
    :reused(source) => "{stretch.start}..{stretch.end} from {source.document} at {source.start}"
  })
}

fn reused_count(stretches: [Stretch]) -> Int {
  stretches.sum(stretch => if stretch.label is :reused(_) {
    stretch.end - stretch.start
  } else {
    0
  })
}

// Record n has a heading and the 60 numbers from 60n, and is padded to 1,024 characters.
fn records(heading: Str, first: Int, count: Size) -> List<Char> {
  List
    .filled_by(count, i => {
      numbers = List.filled_by(60, j => "{60 * (first + i) + j}").join(",")
      "{heading} {numbers}".pad_end(1024).char_list()
    })
    .join([])
}

fn record_files(heading: Str, count: Size) -> List<List<Char>> {
  List.filled_by(count, k => records(heading, 100 * k, 100))
}

fn try_padded_records(edit report: Report) {
  rows = index_of(record_files("Row", 10), 500, 25)
  query = records("Row", 100_000, 10)
  (found, searching) = timed(() => rows.search(query))
  opening: List<Text> = ["0..479 original", "479..480 from 5 at 359", "480..1024 from 0 at 51500"]
  is_right = found.size == 39 and reused_count(found) == 5513 and describe(found[..3]) == opening
  report.check("search rows", is_right, searching, 1s)

  (listed, listing) = timed(() => rows.overlaps(query))
  report.check("list rows", listed.size == 10, listing, 1s)

  more_rows = index_of(record_files("Row", 100), 500, 25)
  long_query = records("Row", 100_000, 100)
  (more, more_searching) = timed(() => more_rows.search(long_query))
  report.check(
    "search more rows",
    more.size == 415 and reused_count(more) == 55_293,
    more_searching,
    1s,
  )

  lines = index_of(record_files("Line", 10), 500)
  line_query = records("Line", 100_000, 10)
  (in_lines, line_searching) = timed(() => lines.search(line_query))
  line_opening: List<Text> = [
    "0..480 original",
    "480..481 from 5 at 360",
    "481..1024 from 0 at 51501",
  ]
  are_lines_right = in_lines.size == 39
    and reused_count(in_lines) == 5512
    and describe(in_lines[..3]) == line_opening
  report.check("search lines", are_lines_right, line_searching, 1s)
}

// An earlier document decides which number the space gets, and so whether padding has the smallest
// hash around it.
fn try_unrelated_text(edit report: Report) {
  file = records("Row", 0, 100)
  query = records("Row", 100_000, 10)
  var answers = Set<List<Text>>(), slowest = 0s
  for n in 0..100 {
    unrelated = List.filled_by(n, i => Char.of(u32(0x4e00 + i)) else panic("not a character"))
    index = index_of([unrelated + [' '], copy file], 500, 25)
    start = Clock.monotonic()
    answers.add(describe(index.search(query)))
    slowest = max(slowest, Clock.monotonic() - start)
  }

  is_right = answers.size == 1 and answers.all(answer => answer.size == 29)
  report.check("search rows after unrelated text", is_right, slowest, 1s)
}

const browser = "Mozilla/5.0 (Windows NT 10.0; Win64; x64) AppleWebKit/537.36 (KHTML, like Gecko) "
  + "Chrome/120.0.0.0 Safari/537.36"

fn log_lines(first: Int, count: Size) -> List<Char> {
  List.filled_by(count, i => "{first + i} GET / 200 {browser}\n".char_list()).join([])
}

fn try_web_log(edit report: Report) {
  files = List.filled_by(100, k => log_lines(1000 * k, 1000))
  query = log_lines(7_000_000, 2000)
  for length in [200, 500] {
    index = index_of(files, length, 25)
    (found, searching) = timed(() => index.search(query))
    report.check(
      "search a log at {length}",
      describe(found) == ["0..260000 original"],
      searching,
      1s,
    )
  }
}

fn numbers(first: Int, count: Size) -> List<Int> { List.filled_by(count, i => first + i) }

fn form(size: Size, number: Int) -> List<Int> { numbers(0, size) + [10_000 + number] }

// Returns each entry as its document and its shared, credited and exclusive counts.
fn counts(overlaps: [Overlap]) -> List<(Int, Int, Int, Int)> {
  overlaps.map(entry => (entry.document, entry.shared, entry.credited, entry.exclusive))
}

// The query is the first document, so only the search can pass over the second. That has 10 million
// tokens of forms, each with a change near its start or near its end.
fn try_two_editions(edit report: Report, length: Size) {
  size = length * 6 / 5
  (early, late) = (size / 10, size - size / 10)
  count = length / 2
  query = List.filled_by(count, k => form(size, k)).join([])
  editions = List.filled_by(10_000_000 / size, k => {
    var tokens = form(size, 1000 + k)
    tokens[if k % 2 == 0 { early } else { late }] = -1
    tokens
  })

  index = index_of([copy query, editions.join([])], length)
  (found, searching) = timed(() => index.search(query))
  is_whole = describe(found) == ["0..{query.size} from 0 at 0"]
  report.check("search two editions at {length}", is_whole, searching, 1s)

  (compared, comparing) = timed(() => index.compare(query, 1) else [])
  opening: List<Text> = [
    "0..{late} from 1 at {size + 1}",
    "{late}..{size} from 1 at {late}",
    "{size}..{size + 1} original",
  ]

  is_right = compared.size == 3 * count and describe(compared[..3]) == opening
  report.check("compare two editions at {length}", is_right, comparing, searching * max_searches)

  (listed, listing) = timed(() => index.overlaps(query))
  expected: List<(Int, Int, Int, Int)> = [
    (0, query.size, query.size, count),
    (1, size * count, 0, 0),
  ]
  limit = searching * max_searches
    + time_per_million_shared * listed.sum(entry => entry.shared) / 1_000_000
  report.check("list two editions at {length}", counts(listed) == expected, listing, limit)
}

fn try_declared_zeros(edit report: Report) {
  query = List.filled(1_000_000, 0)
  for size in [1, 100, 512, 700, 999, 1000, 5000] {
    var index = PassageIndex<Int>.new(1000)
    (_, usual) = timed(() => index.search(query))
    index.declare_boilerplate(query[..size])
    (found, searching) = timed(() => index.search(query))
    is_right = describe(found) == ["0..1000000 boilerplate"]
    report.check("search with {size} zeros declared", is_right, searching, usual * max_slowdown)
  }
}

fn try_shuffled_extensions(edit report: Report) {
  date = Date.from_day_number(0)
  header = numbers(0, 200)
  var whole = PassageIndex<Int>.new(12), grown = PassageIndex<Int>.new(12)
  var order = numbers(0, 20_000), rng = random.new(1)
  for k in order {
    whole.add("", date, numbers(0, 200) + numbers(1000 + 100 * k, 100))
    grown.add("", date, header[..5])
  }

  rng.shuffle(edit order)
  for k in order { grown.extend(k, header[5..] + numbers(1000 + 100 * k, 100)) }

  (_, usual) = timed(() => whole.search(header))
  (found, searching) = timed(() => grown.search(header))
  is_right = describe(found) == ["0..200 from 0 at 0"]
  report.check("search shuffled extensions", is_right, searching, usual * max_slowdown)
}
