// Why what's been proved of numbers, marks and credits is true of the caller's own tokens.

part of passages

// Whether two numbers are equal just when their tokens are, and the query's token isn't blanked.
spec fn mirrors<T: Exact + Equal>(
  source: [u32],
  query: [u32],
  text: [T],
  tokens: [T],
  blanks: [Bool],
) -> Bool {
  source.size == text.size
    and query.size == tokens.size == blanks.size
    and every i in 0..source.size {
      every j in 0..query.size {
        (source[i] == query[j]) == (text[i] == tokens[j] and not blanks[j])
      }
    }
}

proof fn same_shares<T: Equal>(
  source: [u32],
  query: [u32],
  text: [T],
  tokens: [T],
  blanks: [Bool],
  length: Int,
) {
  require mirrors(source, query, text, tokens, blanks)
  claim every start in 0..query.size {
    shares(source, query, start, length)
      == (shares(text, tokens, start, length)
        and every at in start..start + length { not blanks[at] })
  }
}

proof fn marks_are_right<Token: Key + Copy + Owned>(
  index: PassageIndex<Token>,
  tokens: [Token],
  query: [u32],
  marks: [Bool],
) {
  require index.vocabulary.translates(query, tokens), marks.size == query.size
  require every at in 0..query.size {
    marks[at]
      == is_boilerplate(index.boilerplate.declarations, query, at, index.guaranteed_length())
  }

  claim every at in 0..tokens.size { marks[at] == index.is_declared(tokens, at) }

  no_blanks = query.map(_ => false)
  prove every i in 0..index.declarations.size {
    every at in 0..tokens.size {
      lends(
        index.boilerplate.declarations[i],
        query,
        at,
        min(index.declarations[i].tokens.size, index.guaranteed_length()),
      )
        == lends(
          index.declarations[i].tokens,
          tokens,
          at,
          min(index.declarations[i].tokens.size, index.guaranteed_length()),
        )
    }
  } by {
    numbers = index.boilerplate.declarations[i]
    same_shares(
      numbers,
      query,
      index.declarations[i].tokens,
      tokens,
      no_blanks,
      min(numbers.size, index.guaranteed_length()),
    )
  }
}

spec fn PassageIndex.stands_for(self, stretch: Stretch, segment: Segment) -> Bool {
  stretch.start == segment.start and stretch.end == segment.end and match segment.kind {
    :original => stretch.label is :original
    :boilerplate => stretch.label is :boilerplate
    :reused(place) => stretch.label is :reused(source)
      and source.document == place.document < @titles.size
      and source.start == place.at
      and source.name == @titles[place.document].name
      and source.date == @titles[place.document].date
  }
}

spec fn PassageIndex.is_right(self, stretch: Stretch, tokens: [Token]) -> Bool {
  @quotes_its_source(stretch, tokens)
    and every at in stretch.start..stretch.end { @is_right_label(stretch.label, tokens, at) }
}

proof fn same_lenders<Token: Key + Copy + Owned>(
  index: PassageIndex<Token>,
  tokens: [Token],
  marks: [Bool],
  blanked: [u32],
  number: Int,
) {
  require 0 <= number < index.texts.size
  require mirrors(
    index.archive.documents[number].tokens,
    blanked,
    index.texts[number].tokens,
    tokens,
    marks,
  )
  require every at in 0..tokens.size { marks[at] == index.is_declared(tokens, at) }
  claim every at in 0..tokens.size {
    lends(index.archive.documents[number].tokens, blanked, at, index.guaranteed_length())
      == index.borrows_from(number, tokens, at)
  }

  same_shares(
    index.archive.documents[number].tokens,
    blanked,
    index.texts[number].tokens,
    tokens,
    marks,
    index.guaranteed_length(),
  )
}

proof fn stretch_is_right<Token: Key + Copy + Owned>(
  index: PassageIndex<Token>,
  tokens: [Token],
  query: [u32],
  marks: [Bool],
  blanked: [u32],
  credits: [Place?],
  segment: Segment,
  stretch: Stretch,
) {
  require index.vocabulary.translates(query, tokens), tokens.size == marks.size == blanked.size
  require every at in 0..tokens.size { marks[at] == index.is_declared(tokens, at) }
  require every at in 0..tokens.size {
    blanked[at] == if marks[at] { unmatched } else { query[at] }
  }

  require index.archive.are_earned(credits, blanked), index.archive.are_earliest(credits, blanked)
  require segments.is_faithful(segment, index.archive.documents, blanked, marks, credits)
  require index.stands_for(stretch, segment)
  claim index.is_right(stretch, tokens)

  documents = index.archive.documents

  prove every number in 0..documents.size {
    every at in 0..tokens.size {
      lends(documents[number].tokens, blanked, at, index.guaranteed_length())
        == index.borrows_from(number, tokens, at)
    }
  } by {
    same_lenders(index, tokens, marks, blanked, number)
  }
}

proof fn covered_once(stretches: [Stretch], end: Int, at: Int) {
  require (stretches.last()?.end else 0) == end, at >= 0
  require every stretch in stretches { stretch.start < stretch.end }
  require every i in 0..stretches.size {
    stretches[i].start == if i == 0 { 0 } else { stretches[i - 1].end }
  }

  claim stretches.count(stretch => stretch.start <= at < stretch.end) == Int(at < end)

  if stretches.last() is some(last) {
    covered_once(stretches[..stretches.size - 1], last.start, at)
  }
}
