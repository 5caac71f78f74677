// Checks that a search's time grows no faster than the text that's involved.
//
// Adding a text reads each token a few times, so that's the yardstick, on a fast machine or a slow
// one. It does more for a text that repeats itself, so it's held to a yardstick of its own.
//
// Comparisons and lists of overlaps are held to the time that the searches took. An index whose
// documents arrived in parts is held to one that was given them whole.

import passages { PassageIndex }
import random
import ./helpers/answers { check }
import ./helpers/limits { max_slowdown }
import ./helpers/texts { drawn_tokens, numbers }
import ./helpers/timing { Report, is_in_time, timed }
import ./helpers/trials { Trial }

// Each document arrives in this many parts.
const part_count = 8

fn main() {
  trials = [auction_records(), short_notices()]
    + long_source_trials()
    + many_source_trials()
    + [filled_forms(190, 1), filled_forms(210, 1), filled_forms(190, 2000)]
    + List.filled_by(12, drawn_long_trial)
    + List.filled_by(24, seed => drawn_trial(seed, max_length: 50, declarations: 0))
    + List.filled_by(12, seed => drawn_trial(seed, max_length: 200, declarations: 500))

  var report = Report.new()
  for trial in trials { report.run(trial.title, () => trial.keeps_up_with_adding()) }
  for trial in trials_in_parts() {
    report.run("{trial.title}, in parts", () => is_fast_in_parts(trial))
  }

  report.finish()
}

fn is_fast_in_parts(trial: Trial) -> Bool {
  (whole, adding) = timed(() => trial.index_of(trial.documents))
  (grown, extending) = timed(() => index_in_parts(trial))

  // Adding the documents again as each part arrived would take this long.
  adding_again = adding * (part_count + 1) / 2
  last = trial.documents.size - 1
  is_in_time("extend {trial.title}", extending, adding_again * max_slowdown)
    and is_as_fast("search", trial, whole, grown, (index, query) => index.search(query))
    and is_as_fast("compare", trial, whole, grown, (index, query) => index.compare(query, last))
    and is_as_fast("list", trial, whole, grown, (index, query) => index.overlaps(query))
}

// Adds each document's first part. The others come in rounds, from the last document to the first,
// so each document's postings are scattered and out of order.
fn index_in_parts(trial: Trial) -> PassageIndex<Int> {
  var index = PassageIndex<Int>.new(trial.guaranteed_length, trial.fragment_length)
  for number, tokens in trial.documents {
    index.add("", trial.dates.of(number), part_of(tokens, 0))
  }

  for part in 1..part_count {
    for number, tokens in reverse trial.documents { index.extend(number, part_of(tokens, part)) }
  }

  index
}

fn part_of(tokens: [Int], part: Int) -> [Int] {
  tokens[tokens.size * part / part_count..tokens.size * (part + 1) / part_count]
}

// Holds one kind of call on `grown` to its time on `whole`, where it must get the same answers.
fn is_as_fast<T: Equal + Owned>(
  call: Str,
  trial: Trial,
  whole: PassageIndex<Int>,
  grown: PassageIndex<Int>,
  ask: fn(PassageIndex<Int>, [Int]) -> T,
) -> Bool {
  (expected, usual) = timed(() => trial.queries.map(query => ask(whole, query)))
  (answers, taken) = timed(() => trial.queries.map(query => ask(grown, query)))
  case = "{call} {trial.title}, in parts"
  check(case, answers == expected)
  is_in_time(case, taken, usual * max_slowdown)
}

// Every line is "lot N was sold at public auction to the highest bidder for N dollars". So they all
// have the same fragments, with different numbers around them.
fn auction_records() -> Trial {
  var rng = random.new(1)
  documents = List.filled_by(1000, _ => auction_lines(edit rng, 70))
  query = auction_lines(edit rng, 7000)
  Trial { title: "auction records", guaranteed_length: 12, documents, queries: [query] }
}

fn auction_lines(edit rng: random.Rng, count: Int) -> List<Int> {
  var words = List<Int>()
  for _ in 0..count {
    words.extend([-1, rng.below(100_000), -2, -3, -4, -5, -6, -7, -8, -9, -10, -11])
    words.extend([rng.below(100_000), -12])
  }

  words
}

// Each letter is a token, and the site's menus and notices are shorter than the guaranteed length.
fn short_notices() -> Trial {
  var rng = random.new(1)
  documents = List.filled_by(200, _ => letters(edit rng, 1000))
  declarations = List.filled_by(190, i => letters(edit rng, 10 + i))
  query = letters(edit rng, 200_000) + declarations[50]
  Trial {
    title: "short notices",
    guaranteed_length: 200,
    documents,
    declarations,
    queries: [query],
  }
}

fn letters(edit rng: random.Rng, size: Size) -> List<Int> { drawn_tokens(edit rng, size, 26) }

// These are too slow if each cut or each search reads the whole source.
fn long_source_trials() -> List<Trial> {
  [dropped_words(), coin_flips(), sparse_rows(), zeros(), long_repeat(), short_searches()]
}

fn against_one(title: Str, source: [Int], take queries: List<List<Int>>) -> Trial {
  Trial { title, guaranteed_length: 12, documents: [source], queries }
}

fn dropped_words() -> Trial {
  var rng = random.new(1)
  source = drawn_tokens(edit rng, 1_000_000, 50_000)
  query = source.chunks(50).map(words => copy words[..49]).join([])
  against_one("dropped words", source, [query])
}

fn coin_flips() -> Trial {
  var rng = random.new(1)
  source = drawn_tokens(edit rng, 400_000, 2)
  against_one("coin flips", source, [drawn_tokens(edit rng, 400_000, 2)])
}

// Every row is "0 , 0 , 0 , 0 , N ,".
fn sparse_rows() -> Trial {
  var rng = random.new(1)
  tables = List.filled_by(2, _ => {
    drawn_tokens(edit rng, 40_000, 100_000).flat_map(n => [0, -1, 0, -1, 0, -1, 0, -1, n, -1])
  })

  against_one("sparse rows", tables[0], [tables[1]])
}

fn zeros() -> Trial {
  source = List.filled(12, 0) + [1] + List.filled(200_000, 0)
  against_one("zeros", source, [List.filled(500_000, 0)])
}

// The source has one text twice, with a different ending each time.
fn long_repeat() -> Trial {
  var rng = random.new(1)
  text = drawn_tokens(edit rng, 200_000, 50_000)
  against_one("long repeat", text + [-1] + text + [-2], [text + [-2]])
}

// The source has each passage's halves apart before it has the passage. Each query is one of those
// passages, and then a half that doesn't follow it there.
fn short_searches() -> Trial {
  var rng = random.new(1)
  halves = List.filled_by(40_000, _ => drawn_tokens(edit rng, 15, 50_000))
  source = halves.join([-1]) + halves.join([])
  queries = List.filled_by(40_000 - 1, i => halves[i] + halves[i + 1] + halves[i])
  against_one("short searches", source, queries)
}

// These are too slow if a list takes a search for each document, or a window's length for each
// shared token.
fn many_source_trials() -> List<Trial> {
  documents = List.filled_by(20_000, k => numbers(100 * k, 100))
  openings = List.filled_by(20_000, k => numbers(100 * k, 20))
  header = numbers(-200, 200)
  reprint = numbers(0, 5000)
  [
    Trial { title: "many sources", guaranteed_length: 12, documents, queries: [openings.join([])] },
    Trial { title: "many short lists", guaranteed_length: 12, documents, queries: openings },
    Trial {
      title: "one header",
      guaranteed_length: 12,
      documents: documents.map(own => header + own),
      queries: [header],
    },
    Trial {
      title: "long windows",
      guaranteed_length: 2000,
      documents: List.filled(400, reprint),
      queries: [reprint],
    },
  ]
}

// The query is the earliest document, so a search can pass over the others' hits, and a list or a
// comparison can't. The form's text is a little shorter or a little longer than a window.
fn filled_forms(form_size: Size, count: Size) -> Trial {
  var rng = random.new(1)
  query = forms(edit rng, form_size, 40)
  others = List.filled_by(count, _ => forms(edit rng, form_size, 10_000 / count))
  Trial {
    title: "forms of {form_size} in {count.with_noun("document", "documents")}",
    guaranteed_length: 200,
    documents: [query] + others,
    dates: :all_the_same,
    queries: List.filled(10, query),
  }
}

fn forms(edit rng: random.Rng, form_size: Size, count: Size) -> List<Int> {
  List
    .filled_by(count, _ => numbers(-form_size, form_size) + drawn_tokens(edit rng, 3, 1_000_000))
    .join([])
}

// A text that goes through a pattern again and again, with one token in every `gap` changed to one
// of `variety` others. That gives tables of zeros, forms, edited reprints and small alphabets.
data Form { pattern: List<Int>, gap: Int, variety: Int }

fn Form.text(self, edit rng: random.Rng, size: Size) -> List<Int> {
  List.filled_by(size, at => {
    if rng.below(@gap) == 0 { -1 - rng.below(@variety) } else { @pattern[at % @pattern.size] }
  })
}

fn drawn_trial(seed: Int, max_length: Int, declarations: Size) -> Trial {
  var rng = random.new(seed)
  guaranteed_length = rng.between(4, max_length)
  fragment_length = rng.between(1, guaranteed_length)
  form = Form {
    pattern: List.filled_by(1 << rng.below(8), _ => rng.below(50)),
    gap: rng.between(1, guaranteed_length),
    variety: 1 << rng.below(16),
  }

  Trial {
    title: "seed {seed} (lengths {guaranteed_length} and {fragment_length}, "
      + "pattern of {form.pattern.size}, gap {form.gap}, variety {form.variety}, "
      + "{declarations} declarations)",
    guaranteed_length,
    fragment_length,
    documents: List.filled_by(200, _ => form.text(edit rng, 1000)),
    queries: [form.text(edit rng, 50_000)],
    declarations: List.filled_by(declarations, _ => {
      size = rng.between(1, 2 * guaranteed_length)
      form.text(edit rng, size)
    }),
  }
}

// The same kinds of text, with the whole archive in one document.
fn drawn_long_trial(seed: Int) -> Trial {
  trial = drawn_trial(seed, max_length: 50, declarations: 0)
  Trial { ..trial, title: "one source, {trial.title}", documents: [trial.documents.join([])] }
}

// These are too slow if an extension reads other documents' hits, or leaves them out of order.
fn trials_in_parts() -> List<Trial> {
  text = numbers(0, 100)
  reprints = Trial {
    title: "reprints",
    guaranteed_length: 12,
    documents: List.filled(40_000, text),
    dates: :all_the_same,
    queries: [text],
  }

  [reprints, auction_records(), sparse_rows(), zeros(), long_repeat(), filled_forms(210, 1)]
    + List.filled_by(24, seed => drawn_trial(seed, max_length: 50, declarations: 0))
}
