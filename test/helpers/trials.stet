// An archive with its queries, and two standards of speed to hold them to.

import passages { PassageIndex }
import random
import ./limits {
  max_readings_of_stock_text, max_readings_to_add, max_readings_to_search, max_searches,
}
import ./texts { Dates, drawn_tokens, index_of }
import ./timing { timed }

pub data Trial {
  title: Text,
  guaranteed_length: Int,
  fragment_length: Int? = none,
  documents: List<List<Int>>,
  dates: Dates = :newest_first,
  declarations: List<List<Int>> = [],
  queries: List<List<Int>>,
}

// The standard for any text. Searches are held to the time that it took to add everything, with the
// declarations and the queries too, and comparisons and lists are held to the searches.
pub fn Trial.keeps_up_with_adding(self) -> Bool {
  reading = @reading_of(@documents + @declarations + @queries)
  var (index, adding) = timed(() => @index_of(@documents))
  adding += timed(() => @declare_in(edit index)).1
  adding += timed(() => @index_of(@queries)).1
  calls = @time_calls(index, reading, adding)

  adding <= reading.time * max_readings_to_add
    and calls.searching <= min(adding, reading.time) * max_readings_to_search
    and calls.slower_of_others <= calls.searching * max_searches
}

// The standard for stock text, where no call should cost much more than reading it once. Only a
// form with few editions holds comparisons and lists to the searches too.
pub fn Trial.keeps_up_with_reading(self, has_few_editions: Bool = false) -> Bool {
  reading = @reading_of(@documents + @queries)
  var (index, adding) = timed(() => @index_of(@documents))
  @declare_in(edit index)
  calls = @time_calls(index, reading, adding)

  adding <= reading.time * max_readings_to_add
    and max(calls.searching, calls.slower_of_others) <= reading.time * max_readings_of_stock_text
    and (not has_few_editions or calls.slower_of_others <= calls.searching * max_searches)
}

pub fn Trial.index_of(self, documents: [List<Int>]) -> PassageIndex<Int> {
  index_of(documents, @guaranteed_length, @fragment_length, @dates)
}

fn Trial.declare_in(self, edit index: PassageIndex<Int>) {
  for tokens in @declarations { index.declare_boilerplate(tokens) }
}

// The time to add `size` varied tokens.
data Reading { time: Duration, size: Int }

fn Trial.reading_of(self, texts: [List<Int>]) -> Reading {
  var rng = random.new(1)
  varied = texts.map(tokens => drawn_tokens(edit rng, tokens.size, 50_000))
  Reading { time: timed(() => @index_of(varied)).1, size: texts.sum(tokens => tokens.size) }
}

// The others are the comparisons with the last document, and the lists. A list is allowed the time
// to read a token for each one in its shared counts, so that's left out.
data Calls { searching: Duration, slower_of_others: Duration }

// Also prints all of the trial's times.
fn Trial.time_calls(self, index: PassageIndex<Int>, reading: Reading, adding: Duration) -> Calls {
  last = @documents.size - 1
  (stretches, searching) = timed(() => @queries.sum(query => index.search(query).size))
  (_, comparing) = timed(() => {
    for query in @queries { _ = index.compare(query, last) else panic("no documents") }
  })

  (shared, listing) = timed(() => {
    @queries.sum(query => index.overlaps(query).sum(entry => entry.shared))
  })

  Console.print(
    "{@title}: varied {reading.time.micros()} us, add {adding.micros()}, "
      + "search {searching.micros()}, compare {comparing.micros()}, list {listing.micros()}, "
      + "{stretches} stretches, {shared} shared"
  )

  allowance = reading.time * shared / reading.size
  Calls { searching, slower_of_others: max(comparing, listing - allowance) }
}
