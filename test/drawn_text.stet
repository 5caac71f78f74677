// Draws archives that are mostly padding or stock phrases, at guaranteed lengths from 12 to 3,000,
// and checks that no call costs much more than reading the text once.
//
// Adding as many varied tokens is the yardstick, on a fast machine or a slow one.

import passages { PassageIndex }
import random
import time { Date }

// A search or a comparison may take this many times as long as the yardstick. So may a list, plus
// the time to add a varied token for each one in its shared counts.
const max_readings = 8

// Adding does more for a text that repeats itself, and has the limit that test/speed.stet gives it.
const max_readings_to_add = 20

// On a form with a few editions, a comparison or a list may take this many times as long as a
// search, plus that same time for a list's shared counts.
const max_searches = 12

const lengths = [12, 50, 100, 200, 500, 1000, 3000]

data TooSlow { trials: List<Text> }

fn main() {
  var slow = List<Text>()
  for seed in 0..5 * lengths.size {
    length = lengths[seed % lengths.size]
    for trial in [
      padded_rows(seed, length),
      stock_phrases(seed, length),
      editions(seed, length),
      declared_padding(seed, length),
      scattered_holders(seed, length),
    ] {
      // A busy machine can stall a call, so a trial is only too slow if it is three times in a row.
      if not (is_fast(trial) or is_fast(trial) or is_fast(trial)) { slow.push(trial.title) }
    }
  }

  if not slow.is_empty() { fail TooSlow { trials: slow } }
}

// The documents are oldest first.
data Trial {
  title: Text,
  guaranteed_length: Int,
  fragment_length: Int,
  documents: List<List<Int>>,
  declarations: List<List<Int>> = [],
  query: List<Int>,
  has_few_editions: Bool = false,
}

fn Trial.index_of(self, documents: [List<Int>]) -> PassageIndex<Int> {
  var index = PassageIndex<Int>.new(@guaranteed_length, @fragment_length)
  for day, tokens in documents { index.add("", Date.from_day_number(day), tokens) }
  index
}

fn is_fast(trial: Trial) -> Bool {
  var rng = random.new(1)
  size = trial.query.size + trial.documents.sum(tokens => tokens.size)
  varied = (trial.documents + [trial.query]).map(tokens => drawn(edit rng, tokens.size, 50_000))
  (_, reading) = timed(() => trial.index_of(varied))
  var (index, adding) = timed(() => trial.index_of(trial.documents))
  for tokens in trial.declarations { index.declare_boilerplate(tokens) }
  (_, searching) = timed(() => index.search(trial.query))
  (_, comparing) = timed(() => index.compare(trial.query, trial.documents.size - 1))
  (listed, listing) = timed(() => index.overlaps(trial.query))
  shared = listed.sum(entry => entry.shared)
  Console.print(
    "{trial.title}, at {trial.guaranteed_length} and {trial.fragment_length}: "
      + "varied {reading.micros()} us, add {adding.micros()}, search {searching.micros()}, "
      + "compare {comparing.micros()}, list {listing.micros()}, {shared} shared"
  )

  slowest = max(comparing, listing - reading * shared / size)
  adding <= reading * max_readings_to_add
    and max(searching, slowest) <= reading * max_readings
    and (not trial.has_few_editions or slowest <= searching * max_searches)
}

fn timed<T, E>(work: fn() -> T fails E) -> (T, Duration) fails E {
  start = Clock.monotonic()
  answer = work()
  (answer, Clock.monotonic() - start)
}

fn drawn(edit rng: random.Rng, size: Size, variety: Int) -> List<Int> {
  List.filled_by(size, _ => rng.below(variety))
}

// Makes about a million tokens in up to 64 documents, and a query of up to a quarter of that.
fn of_rows(
  edit rng: random.Rng,
  title: Str,
  guaranteed_length: Int,
  fragment_length: Int,
  row: fn(edit random.Rng) -> List<Int>,
) -> Trial {
  count = 1 << rng.below(7)
  documents = List.filled_by(count, _ => rows(edit rng, 1_000_000 / count, row))
  query_size = [1, 5000, 50_000, 250_000][rng.below(4)]
  query = rows(edit rng, query_size, row)
  Trial { title, guaranteed_length, fragment_length, documents, query }
}

fn rows(edit rng: random.Rng, size: Size, row: fn(edit random.Rng) -> List<Int>) -> List<Int> {
  var tokens = List<Int>()
  while tokens.size < size { tokens.append(row(edit rng)) }
  tokens
}

// Each row is a short field, and then a filler that's repeated for up to two windows. The fragments
// are short, so that the filler's hash is often the smallest.
fn padded_rows(seed: Int, length: Int) -> Trial {
  var rng = random.new(seed)
  period = 1 << rng.below(3)
  field = rng.between(1, 4)
  variety = 2 << rng.below(16)
  shortest = rng.between(length / 4, length)
  longest = rng.between(shortest, 2 * length)
  fragment_length = rng.between(1, 6)
  of_rows(edit rng, "padded rows {seed}", length, fragment_length, (edit source) => {
    field_tokens = drawn(edit source, field, variety)
    field_tokens + List.filled_by(source.between(shortest, longest), at => -1 - at % period)
  })
}

// Each row is a number's digits, and then one of a few phrases.
fn stock_phrases(seed: Int, length: Int) -> Trial {
  var rng = random.new(seed)
  size = rng.between(1, length >> rng.below(3))
  phrases = List.filled_by(rng.between(1, 3), _ => drawn(edit rng, size, 50))
  digits = rng.between(1, 8)
  fragment_length = rng.between(1, max(size / 4, 1))
  of_rows(edit rng, "stock phrases {seed}", length, fragment_length, (edit source) => {
    number = drawn(edit source, digits, 10)
    number + phrases[source.below(phrases.size)]
  })
}

// The query is the first document, so only a search can pass over the second. Each edition there
// has one token changed, and each form ends with its own number.
fn editions(seed: Int, length: Int) -> Trial {
  var rng = random.new(seed)
  size = rng.between(length, 3 * length / 2)
  text = List.filled_by(size, at => at)
  changes = drawn(edit rng, if seed % 3 == 0 { size } else { rng.between(2, 4) }, size)
  query = List.filled_by(rng.between(1, length / 2), k => text + [10_000 + k]).join([])
  later = List.filled_by(2_000_000 / size, k => {
    var tokens = text + [20_000 + k]
    tokens[changes[k % changes.size]] = -1
    tokens
  })

  Trial {
    title: "{changes.size} editions {seed}",
    guaranteed_length: length,
    fragment_length: length / 2,
    documents: [copy query, later.join([])],
    query,
    has_few_editions: changes.size <= 4,
  }
}

// The query is runs of a filler, each after one other token. A declaration is a run too, which may
// be longer or shorter than those, and may have such a token at either end.
fn declared_padding(seed: Int, length: Int) -> Trial {
  var rng = random.new(seed)
  period = rng.between(1, 7)
  filler = List.filled_by(4 * length, at => -1 - at % period)
  declarations = List.filled_by(1 << rng.below(5), _ => {
    (before, after) = (rng.below(2), rng.below(2))
    size = rng.between(1, 3 * length / 2)
    drawn(edit rng, before, 4) + filler[..size] + drawn(edit rng, after, 4)
  })

  longest = rng.between(length / 2, 4 * length)
  query = rows(edit rng, 200_000, (edit source) => {
    size = source.between(1, longest)
    drawn(edit source, 1, 4) + filler[..size]
  })

  Trial {
    title: "declared padding {seed}",
    guaranteed_length: length,
    fragment_length: length / 2,
    documents: [drawn(edit rng, 500_000, 50_000)],
    declarations,
    query,
  }
}

// The query repeats a filler, and each of its windows is first in a document of its own. So the
// earliest holder changes at every token.
fn scattered_holders(seed: Int, length: Int) -> Trial {
  var rng = random.new(seed)
  period = rng.between(2, 8)
  query = List.filled_by(100_000, at => -1 - at % period)
  var documents = List.filled_by(period, at => copy query[at..at + length])
  rng.shuffle(edit documents)
  Trial {
    title: "scattered holders {seed}",
    guaranteed_length: length,
    fragment_length: length / 2,
    documents: documents + [drawn(edit rng, 300_000, 50_000), copy query],
    query,
  }
}
