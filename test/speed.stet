// Checks that a search's time grows no faster than the text that's involved.
//
// Adding a text reads each token once, so that's the yardstick, on a fast machine or a slow one.

import passages { PassageIndex }
import random
import time { Date }

// A search may take this many times as long as it took to add everything, with the query too.
const max_ratio = 20

data Trial {
  title: Text,
  guaranteed_length: Int,
  fragment_length: Int? = none,
  documents: List<List<Int>>,
  declarations: List<List<Int>> = [],
  query: List<Int>,
}

data TooSlow { trials: List<Text> }

fn main() {
  trials = [auction_records(), short_notices()]
    + List.filled_by(24, seed => drawn_trial(seed, max_length: 50, declarations: 0))
    + List.filled_by(12, seed => drawn_trial(seed, max_length: 200, declarations: 500))

  var slow = List<Text>()
  for trial in trials {
    if not is_fast_enough(trial) { slow.push(trial.title) }
  }

  if not slow.is_empty() { fail TooSlow { trials: slow } }
}

// A busy machine can stall one search, so a trial is only too slow if it is three times in a row.
fn is_fast_enough(trial: Trial) -> Bool {
  for _ in 0..3 {
    var index = PassageIndex<Int>.new(trial.guaranteed_length, trial.fragment_length)
    var other = copy index

    start = Clock.monotonic()
    for number, tokens in trial.documents { index.add("", date_of(number), tokens) }
    for tokens in trial.declarations { index.declare_boilerplate(tokens) }
    other.add("", date_of(0), trial.query)
    added = Clock.monotonic()
    stretches = index.search(trial.query)
    searching = Clock.monotonic() - added
    adding = added - start

    Console.print(
      "{trial.title}: add {adding.ms()} ms, search {searching.ms()} ms, "
        + "{stretches.size} stretches"
    )
    if searching <= adding * max_ratio { return true }
  }

  false
}

// Each document is older than the one before it, so every hit is better than the last.
fn date_of(number: Int) -> Date { Date.from_day_number(20_000 - number % 20_000) }

// Every line is "lot N was sold at public auction to the highest bidder for N dollars". So they all
// have the same fragments, with different numbers around them.
fn auction_records() -> Trial {
  var rng = random.new(1)
  documents = List.filled_by(1000, _ => auction_lines(edit rng, 70))
  query = auction_lines(edit rng, 7000)
  Trial { title: "auction records", guaranteed_length: 12, documents, query }
}

fn auction_lines(edit rng: random.Rng, count: Int) -> List<Int> {
  var words = List<Int>()
  for _ in 0..count {
    words.extend([-1, rng.below(100_000), -2, -3, -4, -5, -6, -7, -8, -9, -10, -11])
    words.extend([rng.below(100_000), -12])
  }

  words
}

// Each letter is a token, and the site's menus and notices are shorter than the guaranteed length.
fn short_notices() -> Trial {
  var rng = random.new(1)
  documents = List.filled_by(200, _ => letters(edit rng, 1000))
  declarations = List.filled_by(190, i => letters(edit rng, 10 + i))
  query = letters(edit rng, 200_000) + declarations[50]
  Trial { title: "short notices", guaranteed_length: 200, documents, declarations, query }
}

fn letters(edit rng: random.Rng, size: Size) -> List<Int> {
  List.filled_by(size, _ => rng.below(26))
}

// A text that goes through a pattern again and again, with one token in every `gap` changed to one
// of `variety` others. That gives tables of zeros, forms, edited reprints and small alphabets.
data Form { pattern: List<Int>, gap: Int, variety: Int }

fn Form.text(self, edit rng: random.Rng, size: Size) -> List<Int> {
  List.filled_by(size, at => {
    if rng.below(@gap) == 0 { -1 - rng.below(@variety) } else { @pattern[at % @pattern.size] }
  })
}

fn drawn_trial(seed: Int, max_length: Int, declarations: Size) -> Trial {
  var rng = random.new(seed)
  guaranteed_length = rng.between(4, max_length)
  fragment_length = rng.between(1, guaranteed_length)
  form = Form {
    pattern: List.filled_by(1 << rng.below(8), _ => rng.below(50)),
    gap: rng.between(1, guaranteed_length),
    variety: 1 << rng.below(16),
  }

  Trial {
    title: "seed {seed} (lengths {guaranteed_length} and {fragment_length}, "
      + "pattern of {form.pattern.size}, gap {form.gap}, variety {form.variety}, "
      + "{declarations} declarations)",
    guaranteed_length,
    fragment_length,
    documents: List.filled_by(200, _ => form.text(edit rng, 1000)),
    query: form.text(edit rng, 50_000),
    declarations: List.filled_by(declarations, _ => {
      size = rng.between(1, 2 * guaranteed_length)
      form.text(edit rng, size)
    }),
  }
}
