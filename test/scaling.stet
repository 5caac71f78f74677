// Checks that a call's time grows no faster than the text that's involved, however long, many or
// repetitive the sources are.

import random
import ./helpers/inputs {
  against_one, auction_records, drawn_trial, long_repeat, sparse_rows, zeros,
}
import ./helpers/texts { drawn_tokens, numbers }
import ./helpers/timing { Report }
import ./helpers/trials { Trial }

fn main() {
  trials = [auction_records(), short_notices()]
    + long_source_trials()
    + many_source_trials()
    + List.filled_by(12, drawn_long_trial)
    + List.filled_by(24, seed => drawn_trial(seed, max_length: 50, declarations: 0))
    + List.filled_by(12, seed => drawn_trial(seed, max_length: 200, declarations: 500))

  var report = Report.new()
  for trial in trials { report.run(trial.title, () => trial.keeps_up_with_adding()) }
  report.finish()
}

// Each letter is a token, and the site's menus and notices are shorter than the guaranteed length.
fn short_notices() -> Trial {
  var rng = random.new(1)
  documents = List.filled_by(200, _ => letters(edit rng, 1000))
  declarations = List.filled_by(190, i => letters(edit rng, 10 + i))
  query = letters(edit rng, 200_000) + declarations[50]
  Trial {
    title: "short notices",
    guaranteed_length: 200,
    documents,
    declarations,
    queries: [query],
  }
}

fn letters(edit rng: random.Rng, size: Size) -> List<Int> { drawn_tokens(edit rng, size, 26) }

// These are too slow if each cut or each search reads the whole source.
fn long_source_trials() -> List<Trial> {
  [dropped_words(), coin_flips(), sparse_rows(), zeros(), long_repeat(), short_searches()]
}

fn dropped_words() -> Trial {
  var rng = random.new(1)
  source = drawn_tokens(edit rng, 1_000_000, 50_000)
  query = source.chunks(50).map(words => copy words[..49]).join([])
  against_one("dropped words", source, [query])
}

fn coin_flips() -> Trial {
  var rng = random.new(1)
  source = drawn_tokens(edit rng, 400_000, 2)
  against_one("coin flips", source, [drawn_tokens(edit rng, 400_000, 2)])
}

// The source has each passage's halves apart before it has the passage. Each query is one of those
// passages, and then a half that doesn't follow it there.
fn short_searches() -> Trial {
  var rng = random.new(1)
  halves = List.filled_by(40_000, _ => drawn_tokens(edit rng, 15, 50_000))
  source = halves.join([-1]) + halves.join([])
  queries = List.filled_by(40_000 - 1, i => halves[i] + halves[i + 1] + halves[i])
  against_one("short searches", source, queries)
}

// These are too slow if a list takes a search for each document, or a window's length for each
// shared token.
fn many_source_trials() -> List<Trial> {
  documents = List.filled_by(20_000, k => numbers(100 * k, 100))
  openings = List.filled_by(20_000, k => numbers(100 * k, 20))
  header = numbers(-200, 200)
  reprint = numbers(0, 5000)
  [
    Trial { title: "many sources", guaranteed_length: 12, documents, queries: [openings.join([])] },
    Trial { title: "many short lists", guaranteed_length: 12, documents, queries: openings },
    Trial {
      title: "one header",
      guaranteed_length: 12,
      documents: documents.map(own => header + own),
      queries: [header],
    },
    Trial {
      title: "long windows",
      guaranteed_length: 2000,
      documents: List.filled(400, reprint),
      queries: [reprint],
    },
  ]
}

// A drawn trial, with the whole archive in one document.
fn drawn_long_trial(seed: Int) -> Trial {
  trial = drawn_trial(seed, max_length: 50, declarations: 0)
  Trial { ..trial, title: "one source, {trial.title}", documents: [trial.documents.join([])] }
}
