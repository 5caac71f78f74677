// Checks that padding and stock phrases cost about as much as reading them once, whether or not
// they're declared, at guaranteed lengths up to the thousands.

import passages { PassageIndex, Stretch }
import random
import ./helpers/answers { check, describe }
import ./helpers/inputs { lengths }
import ./helpers/limits { max_reported_time, max_slowdown }
import ./helpers/texts { drawn_tokens, index_of }
import ./helpers/timing { Report, is_in_time, timed, timed_at_best }
import ./helpers/trials { Trial }

fn main() {
  var report = Report.new()
  for seed in 0..5 * lengths.size {
    length = lengths[seed % lengths.size]
    for trial in [
      padded_rows(seed, length),
      stock_phrases(seed, length),
      declared_padding(seed, length),
      scattered_holders(seed, length),
    ] {
      report.run(trial.title, () => trial.keeps_up_with_reading())
    }
  }

  report.run("padded records", are_records_fast)
  report.run("records after unrelated text", is_fast_after_unrelated_text)
  for length in [200, 500] {
    report.run("a web log at {length}", () => is_log_fast(length))
  }

  for size in [1, 100, 512, 700, 999, 1000, 5000] {
    report.run("{size} zeros declared", () => are_declared_zeros_fast(size))
  }

  report.finish()
}

// Makes about a million tokens in up to 64 documents, and a query of up to a quarter of that.
fn of_rows(
  edit rng: random.Rng,
  title: Str,
  guaranteed_length: Int,
  fragment_length: Int,
  row: fn(edit random.Rng) -> List<Int>,
) -> Trial {
  count = 1 << rng.below(7)
  documents = List.filled_by(count, _ => rows(edit rng, 1_000_000 / count, row))
  query_size = [1, 5000, 50_000, 250_000][rng.below(4)]
  query = rows(edit rng, query_size, row)
  Trial {
    title: "{title}, at {guaranteed_length} and {fragment_length}",
    guaranteed_length,
    fragment_length,
    documents,
    dates: :oldest_first,
    queries: [query],
  }
}

fn rows(edit rng: random.Rng, size: Size, row: fn(edit random.Rng) -> List<Int>) -> List<Int> {
  var tokens = List<Int>()
  while tokens.size < size { tokens.append(row(edit rng)) }
  tokens
}

// Each row is a short field, and then a filler that's repeated for up to two windows. The fragments
// are short, so that the filler's hash is often the smallest.
fn padded_rows(seed: Int, length: Int) -> Trial {
  var rng = random.new(seed)
  period = 1 << rng.below(3)
  field = rng.between(1, 4)
  variety = 2 << rng.below(16)
  shortest = rng.between(length / 4, length)
  longest = rng.between(shortest, 2 * length)
  fragment_length = rng.between(1, 6)
  of_rows(edit rng, "padded rows {seed}", length, fragment_length, (edit source) => {
    field_tokens = drawn_tokens(edit source, field, variety)
    field_tokens + List.filled_by(source.between(shortest, longest), at => -1 - at % period)
  })
}

// Each row is a number's digits, and then one of a few phrases.
fn stock_phrases(seed: Int, length: Int) -> Trial {
  var rng = random.new(seed)
  size = rng.between(1, length >> rng.below(3))
  phrases = List.filled_by(rng.between(1, 3), _ => drawn_tokens(edit rng, size, 50))
  digits = rng.between(1, 8)
  fragment_length = rng.between(1, max(size / 4, 1))
  of_rows(edit rng, "stock phrases {seed}", length, fragment_length, (edit source) => {
    number = drawn_tokens(edit source, digits, 10)
    number + phrases[source.below(phrases.size)]
  })
}

// The query is runs of a filler, each after one other token. A declaration is a run too, which may
// be longer or shorter than those, and may have such a token at either end.
fn declared_padding(seed: Int, length: Int) -> Trial {
  var rng = random.new(seed)
  period = rng.between(1, 7)
  filler = List.filled_by(4 * length, at => -1 - at % period)
  declarations = List.filled_by(1 << rng.below(5), _ => {
    (before, after) = (rng.below(2), rng.below(2))
    size = rng.between(1, 3 * length / 2)
    drawn_tokens(edit rng, before, 4) + filler[..size] + drawn_tokens(edit rng, after, 4)
  })

  longest = rng.between(length / 2, 4 * length)
  query = rows(edit rng, 200_000, (edit source) => {
    size = source.between(1, longest)
    drawn_tokens(edit source, 1, 4) + filler[..size]
  })

  Trial {
    title: "declared padding {seed}, at {length}",
    guaranteed_length: length,
    fragment_length: length / 2,
    documents: [drawn_tokens(edit rng, 500_000, 50_000)],
    dates: :oldest_first,
    declarations,
    queries: [query],
  }
}

// The query repeats a filler, and each of its windows is first in a document of its own. So the
// earliest holder changes at every token.
fn scattered_holders(seed: Int, length: Int) -> Trial {
  var rng = random.new(seed)
  period = rng.between(2, 8)
  query = List.filled_by(100_000, at => -1 - at % period)
  var documents = List.filled_by(period, at => copy query[at..at + length])
  rng.shuffle(edit documents)
  Trial {
    title: "scattered holders {seed}, at {length}",
    guaranteed_length: length,
    fragment_length: length / 2,
    documents: documents + [drawn_tokens(edit rng, 300_000, 50_000), copy query],
    dates: :oldest_first,
    queries: [query],
  }
}

// The rest are the exact inputs that users found slow, and their answers are checked too.

fn reused_count(stretches: [Stretch]) -> Int {
  stretches.sum(stretch => if stretch.label is :reused(_) {
    stretch.end - stretch.start
  } else {
    0
  })
}

// Record n has a heading and the 60 numbers from 60n, and is padded to 1,024 characters.
fn records(heading: Str, first: Int, count: Size) -> List<Char> {
  List
    .filled_by(count, i => {
      numbers = List.filled_by(60, j => "{60 * (first + i) + j}").join(",")
      "{heading} {numbers}".pad_end(1024).char_list()
    })
    .join([])
}

fn record_files(heading: Str, count: Size) -> List<List<Char>> {
  List.filled_by(count, k => records(heading, 100 * k, 100))
}

fn are_records_fast() -> Bool {
  rows = index_of(record_files("Row", 10), 500, 25)
  query = records("Row", 100_000, 10)
  (found, searching) = timed_at_best(() => rows.search(query))
  opening: List<Text> = ["0..479 original", "479..480 from 5 at 359", "480..1024 from 0 at 51500"]
  check(
    "rows",
    found.size == 39 and reused_count(found) == 5513 and describe(found[..3]) == opening,
  )

  (listed, listing) = timed_at_best(() => rows.overlaps(query))
  check("list of rows", listed.size == 10)

  more_rows = index_of(record_files("Row", 100), 500, 25)
  long_query = records("Row", 100_000, 100)
  (more, more_searching) = timed_at_best(() => more_rows.search(long_query))
  check("more rows", more.size == 415 and reused_count(more) == 55_293)

  lines = index_of(record_files("Line", 10), 500)
  line_query = records("Line", 100_000, 10)
  (in_lines, line_searching) = timed_at_best(() => lines.search(line_query))
  line_opening: List<Text> = [
    "0..480 original",
    "480..481 from 5 at 360",
    "481..1024 from 0 at 51501",
  ]
  check("lines", in_lines.size == 39 and reused_count(in_lines) == 5512)
  check("opening of lines", describe(in_lines[..3]) == line_opening)

  is_in_time("search rows", searching, max_reported_time)
    and is_in_time("list rows", listing, max_reported_time)
    and is_in_time("search more rows", more_searching, max_reported_time)
    and is_in_time("search lines", line_searching, max_reported_time)
}

// An earlier document decides which number the space gets, and so whether padding has the smallest
// hash around it.
fn is_fast_after_unrelated_text() -> Bool {
  file = records("Row", 0, 100)
  query = records("Row", 100_000, 10)
  var answers = Set<List<Text>>(), slowest = 0s
  for n in 0..100 {
    unrelated = List.filled_by(n, i => Char.of(u32(0x4e00 + i)) else panic("not a character"))
    index = index_of([unrelated + [' '], copy file], 500, 25)
    (found, searching) = timed(() => index.search(query))
    answers.add(describe(found))
    slowest = max(slowest, searching)
  }

  case = "search rows after unrelated text"
  check(case, answers.size == 1 and answers.all(answer => answer.size == 29))
  is_in_time(case, slowest, max_reported_time)
}

const browser = "Mozilla/5.0 (Windows NT 10.0; Win64; x64) AppleWebKit/537.36 (KHTML, like Gecko) "
  + "Chrome/120.0.0.0 Safari/537.36"

fn log_lines(first: Int, count: Size) -> List<Char> {
  List.filled_by(count, i => "{first + i} GET / 200 {browser}\n".char_list()).join([])
}

fn is_log_fast(length: Int) -> Bool {
  index = index_of(List.filled_by(100, k => log_lines(1000 * k, 1000)), length, 25)
  query = log_lines(7_000_000, 2000)
  (found, searching) = timed_at_best(() => index.search(query))
  case = "search a log at {length}"
  check(case, describe(found) == ["0..260000 original"])
  is_in_time(case, searching, max_reported_time)
}

fn are_declared_zeros_fast(size: Size) -> Bool {
  query = List.filled(1_000_000, 0)
  var index = PassageIndex<Int>.new(1000)
  (_, usual) = timed_at_best(() => index.search(query))
  index.declare_boilerplate(query[..size])
  (found, searching) = timed_at_best(() => index.search(query))
  case = "search with {size} zeros declared"
  check(case, describe(found) == ["0..1000000 boilerplate"])
  is_in_time(case, searching, usual * max_slowdown)
}
