// Draws archives that are mostly padding or stock phrases, at guaranteed lengths from 12 to 3,000,
// and checks that no call costs much more than reading the text once.
//
// Adding as many varied tokens is the yardstick, on a fast machine or a slow one.

import random
import ./helpers/texts { drawn_tokens }
import ./helpers/timing { Report }
import ./helpers/trials { Trial }

const lengths = [12, 50, 100, 200, 500, 1000, 3000]

fn main() {
  var report = Report.new()
  for seed in 0..5 * lengths.size {
    length = lengths[seed % lengths.size]
    for trial in [
      padded_rows(seed, length),
      stock_phrases(seed, length),
      declared_padding(seed, length),
      scattered_holders(seed, length),
    ] {
      report.run(trial.title, () => trial.keeps_up_with_reading())
    }

    (trial, count) = editions(seed, length)
    report.run(trial.title, () => trial.keeps_up_with_reading(has_few_editions: count <= 4))
  }

  report.finish()
}

// Makes about a million tokens in up to 64 documents, and a query of up to a quarter of that.
fn of_rows(
  edit rng: random.Rng,
  title: Str,
  guaranteed_length: Int,
  fragment_length: Int,
  row: fn(edit random.Rng) -> List<Int>,
) -> Trial {
  count = 1 << rng.below(7)
  documents = List.filled_by(count, _ => rows(edit rng, 1_000_000 / count, row))
  query_size = [1, 5000, 50_000, 250_000][rng.below(4)]
  query = rows(edit rng, query_size, row)
  Trial {
    title: "{title}, at {guaranteed_length} and {fragment_length}",
    guaranteed_length,
    fragment_length,
    documents,
    dates: :oldest_first,
    queries: [query],
  }
}

fn rows(edit rng: random.Rng, size: Size, row: fn(edit random.Rng) -> List<Int>) -> List<Int> {
  var tokens = List<Int>()
  while tokens.size < size { tokens.append(row(edit rng)) }
  tokens
}

// Each row is a short field, and then a filler that's repeated for up to two windows. The fragments
// are short, so that the filler's hash is often the smallest.
fn padded_rows(seed: Int, length: Int) -> Trial {
  var rng = random.new(seed)
  period = 1 << rng.below(3)
  field = rng.between(1, 4)
  variety = 2 << rng.below(16)
  shortest = rng.between(length / 4, length)
  longest = rng.between(shortest, 2 * length)
  fragment_length = rng.between(1, 6)
  of_rows(edit rng, "padded rows {seed}", length, fragment_length, (edit source) => {
    field_tokens = drawn_tokens(edit source, field, variety)
    field_tokens + List.filled_by(source.between(shortest, longest), at => -1 - at % period)
  })
}

// Each row is a number's digits, and then one of a few phrases.
fn stock_phrases(seed: Int, length: Int) -> Trial {
  var rng = random.new(seed)
  size = rng.between(1, length >> rng.below(3))
  phrases = List.filled_by(rng.between(1, 3), _ => drawn_tokens(edit rng, size, 50))
  digits = rng.between(1, 8)
  fragment_length = rng.between(1, max(size / 4, 1))
  of_rows(edit rng, "stock phrases {seed}", length, fragment_length, (edit source) => {
    number = drawn_tokens(edit source, digits, 10)
    number + phrases[source.below(phrases.size)]
  })
}

// The query is the first document, so only a search can pass over the second. Each edition there
// has one token changed, and each form ends with its own number. Also returns how many editions
// there are.
fn editions(seed: Int, length: Int) -> (Trial, Size) {
  var rng = random.new(seed)
  size = rng.between(length, 3 * length / 2)
  text = List.filled_by(size, at => at)
  changes = drawn_tokens(edit rng, if seed % 3 == 0 { size } else { rng.between(2, 4) }, size)
  query = List.filled_by(rng.between(1, length / 2), k => text + [10_000 + k]).join([])
  later = List.filled_by(2_000_000 / size, k => {
    var tokens = text + [20_000 + k]
    tokens[changes[k % changes.size]] = -1
    tokens
  })

  trial = Trial {
    title: "{changes.size} editions {seed}, at {length}",
    guaranteed_length: length,
    fragment_length: length / 2,
    documents: [copy query, later.join([])],
    dates: :oldest_first,
    queries: [query],
  }

  (trial, changes.size)
}

// The query is runs of a filler, each after one other token. A declaration is a run too, which may
// be longer or shorter than those, and may have such a token at either end.
fn declared_padding(seed: Int, length: Int) -> Trial {
  var rng = random.new(seed)
  period = rng.between(1, 7)
  filler = List.filled_by(4 * length, at => -1 - at % period)
  declarations = List.filled_by(1 << rng.below(5), _ => {
    (before, after) = (rng.below(2), rng.below(2))
    size = rng.between(1, 3 * length / 2)
    drawn_tokens(edit rng, before, 4) + filler[..size] + drawn_tokens(edit rng, after, 4)
  })

  longest = rng.between(length / 2, 4 * length)
  query = rows(edit rng, 200_000, (edit source) => {
    size = source.between(1, longest)
    drawn_tokens(edit source, 1, 4) + filler[..size]
  })

  Trial {
    title: "declared padding {seed}, at {length}",
    guaranteed_length: length,
    fragment_length: length / 2,
    documents: [drawn_tokens(edit rng, 500_000, 50_000)],
    dates: :oldest_first,
    declarations,
    queries: [query],
  }
}

// The query repeats a filler, and each of its windows is first in a document of its own. So the
// earliest holder changes at every token.
fn scattered_holders(seed: Int, length: Int) -> Trial {
  var rng = random.new(seed)
  period = rng.between(2, 8)
  query = List.filled_by(100_000, at => -1 - at % period)
  var documents = List.filled_by(period, at => copy query[at..at + length])
  rng.shuffle(edit documents)
  Trial {
    title: "scattered holders {seed}, at {length}",
    guaranteed_length: length,
    fragment_length: length / 2,
    documents: documents + [drawn_tokens(edit rng, 300_000, 50_000), copy query],
    dates: :oldest_first,
    queries: [query],
  }
}
