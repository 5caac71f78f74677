// Why what's been proved of numbers, marks and credits is true of the caller's own tokens.

part of passages

// Whether two numbers are equal just when their tokens are, and the query's token isn't blanked.
spec fn mirrors<T: Exact + Equal>(
  source: [u32],
  query: [u32],
  text: [T],
  tokens: [T],
  blanks: [Bool],
) -> Bool {
  source.size == text.size
    and query.size == tokens.size == blanks.size
    and every i in 0..source.size {
      every j in 0..query.size {
        (source[i] == query[j]) == (text[i] == tokens[j] and not blanks[j])
      }
    }
}

proof fn same_shares<T: Equal>(
  source: [u32],
  query: [u32],
  text: [T],
  tokens: [T],
  blanks: [Bool],
  length: Int,
) {
  require mirrors(source, query, text, tokens, blanks)
  claim every start in 0..query.size {
    shares(source, query, start, length)
      == (shares(text, tokens, start, length)
        and every at in start..start + length { not blanks[at] })
  }
}

proof fn marks_are_right<Token: Key + Copy + Owned>(
  index: PassageIndex<Token>,
  tokens: [Token],
  query: [u32],
  marks: [Bool],
) {
  require index.vocabulary.translates(query, tokens), marks.size == query.size
  require every at in 0..query.size {
    marks[at]
      == is_boilerplate(index.boilerplate.declarations, query, at, index.guaranteed_length())
  }

  claim every at in 0..tokens.size { marks[at] == index.is_declared(tokens, at) }

  no_blanks = query.map(_ => false)
  prove every i in 0..index.declarations.size {
    every at in 0..tokens.size {
      lends(
        index.boilerplate.declarations[i],
        query,
        at,
        min(index.declarations[i].tokens.size, index.guaranteed_length()),
      )
        == lends(
          index.declarations[i].tokens,
          tokens,
          at,
          min(index.declarations[i].tokens.size, index.guaranteed_length()),
        )
    }
  } by {
    numbers = index.boilerplate.declarations[i]
    same_shares(
      numbers,
      query,
      index.declarations[i].tokens,
      tokens,
      no_blanks,
      min(numbers.size, index.guaranteed_length()),
    )
  }
}

spec fn PassageIndex.is_mirrored(self, blanked: [u32], tokens: [Token], marks: [Bool]) -> Bool {
  tokens.size == marks.size == blanked.size
    and (every at in 0..tokens.size { marks[at] == @is_declared(tokens, at) })
    and every number in 0..@texts.size {
      mirrors(@archive.documents[number].tokens, blanked, @texts[number].tokens, tokens, marks)
    }
}

spec fn PassageIndex.stands_for(self, stretch: Stretch, segment: Segment) -> Bool {
  stretch.start == segment.start and stretch.end == segment.end and match segment.kind {
    :original => stretch.label is :original
    :boilerplate => stretch.label is :boilerplate
    :reused(place) => stretch.label is :reused(source)
      and source.document == place.document < @titles.size
      and source.start == place.at
      and source.name == @titles[place.document].name
      and source.date == @titles[place.document].date
  }
}

spec fn PassageIndex.is_right(self, stretch: Stretch, tokens: [Token], only: Int?) -> Bool {
  @quotes_its_source(stretch, tokens)
    and every at in stretch.start..stretch.end { @is_right_label(stretch.label, tokens, at, only) }
}

proof fn same_lenders<Token: Key + Copy + Owned>(
  index: PassageIndex<Token>,
  tokens: [Token],
  marks: [Bool],
  blanked: [u32],
  number: Int,
) {
  require 0 <= number < index.texts.size, index.is_mirrored(blanked, tokens, marks)
  claim every at in 0..tokens.size {
    lends(index.archive.documents[number].tokens, blanked, at, index.guaranteed_length())
      == index.lends(number, tokens, at)
  }

  same_shares(
    index.archive.documents[number].tokens,
    blanked,
    index.texts[number].tokens,
    tokens,
    marks,
    index.guaranteed_length(),
  )
}

proof fn stretch_is_right<Token: Key + Copy + Owned>(
  index: PassageIndex<Token>,
  tokens: [Token],
  marks: [Bool],
  blanked: [u32],
  credits: [u32?],
  only: Int?,
  segment: Segment,
  stretch: Stretch,
) {
  require index.is_mirrored(blanked, tokens, marks)
  require are_credits(index.archive, credits, blanked, only)
  require segments.is_faithful(segment, index.archive, blanked, marks, credits)
  require index.stands_for(stretch, segment)
  claim index.is_right(stretch, tokens, only)

  documents = index.archive.documents

  prove every number in 0..documents.size {
    every at in 0..tokens.size {
      lends(documents[number].tokens, blanked, at, index.guaranteed_length())
        == index.lends(number, tokens, at)
    }
  } by {
    same_lenders(index, tokens, marks, blanked, number)
  }

  // This step and the next make the search much shorter.
  prove every at in 0..tokens.size {
    if credits[at] is some(number) {
      not marks[at] and lends(documents[number].tokens, blanked, at, index.guaranteed_length())
    }
  }

  // The stretch equals its source as numbers, and so as tokens.
  if segment.kind is :reused(place) {
    segments.fitting_is_equal(
      documents[place.document].tokens,
      place.at,
      blanked,
      segment.start,
      segment.end,
      index.guaranteed_length(),
    )
  }
}

// Why a reused stretch names the right place.

proof fn same_shares_at<T: Equal>(
  source: [u32],
  query: [u32],
  text: [T],
  tokens: [T],
  blanks: [Bool],
  shift: Int,
  length: Int,
) {
  require mirrors(source, query, text, tokens, blanks)
  claim every start in 0..query.size {
    shares_at(source, shift, query, start, length)
      == (shares_at(text, shift, tokens, start, length)
        and every at in start..start + length { not blanks[at] })
  }
}

proof fn same_places<Token: Key + Copy + Owned>(
  index: PassageIndex<Token>,
  tokens: [Token],
  marks: [Bool],
  blanked: [u32],
  number: Int,
  shift: Int,
) {
  require 0 <= number < index.texts.size, index.is_mirrored(blanked, tokens, marks)
  claim every at in 0..tokens.size {
    lends_at(index.archive.documents[number].tokens, shift, blanked, at, index.guaranteed_length())
      == index.lends_at(number, shift, tokens, at)
  }

  source = index.archive.documents[number].tokens
  same_shares_at(
    source,
    blanked,
    index.texts[number].tokens,
    tokens,
    marks,
    shift,
    index.guaranteed_length(),
  )
}

proof fn place_is_right<Token: Key + Copy + Owned>(
  index: PassageIndex<Token>,
  tokens: [Token],
  marks: [Bool],
  blanked: [u32],
  credits: [u32?],
  only: Int?,
  segment: Segment,
  stretch: Stretch,
) {
  require index.is_mirrored(blanked, tokens, marks)
  require are_credits(index.archive, credits, blanked, only)
  require segments.is_faithful(segment, index.archive, blanked, marks, credits)
  require index.stands_for(stretch, segment)
  claim index.is_well_placed(stretch, tokens)

  if segment.kind is :reused(place) {
    same_places(index, tokens, marks, blanked, place.document, place.at - segment.start)
    prove every from in 0..place.at {
      not index.fits(place.document, from, tokens, stretch.start, stretch.end)
    } by {
      same_places(index, tokens, marks, blanked, place.document, from - segment.start)
    }
  }
}

// Why the stretches are cut where they are, and cover the document.

// If a run is equal to the source and one of its tokens is in a shared window, they all are.
proof fn all_are_lent(
  source: [u32],
  shift: Int,
  query: [u32],
  start: Int,
  end: Int,
  anchor: Int,
  length: Int,
) {
  require 0 <= start <= anchor < end <= query.size,
    occurs_at(source, start + shift, query[start..end])
  require lends_at(source, shift, query, anchor, length)
  claim every at in start..end { lends_at(source, shift, query, at, length) }

  prove every window in 0..query.size {
    if window <= anchor < window + length and shares_at(source, shift, query, window, length) {
      every at in start..end { lends_at(source, shift, query, at, length) }
    }
  } by {
    high = max(end, window + length)
    prove every at in start..end { lends_at(source, shift, query, at, length) } by {
      prove shares_at(source, shift, query, min(at, high - length), length)
    }
  }
}

proof fn end_is_right<Token: Key + Copy + Owned>(
  index: PassageIndex<Token>,
  tokens: [Token],
  marks: [Bool],
  blanked: [u32],
  credits: [u32?],
  only: Int?,
  segment: Segment,
  stretch: Stretch,
) {
  require index.is_mirrored(blanked, tokens, marks),
    are_credits(index.archive, credits, blanked, only)
  require segments.is_faithful(segment, index.archive, blanked, marks, credits)
  require index.stands_for(stretch, segment)
  claim not index.could_grow(stretch, tokens, only)

  if segment.kind is :reused(place)
      and index.is_right_label(stretch.label, tokens, segment.end, only) {
    // The next token is credited to this source, so the segment ended for want of a place.
    prove segment.end < tokens.size
    same_lenders(index, tokens, marks, blanked, place.document)
    if credits[segment.end] is some(number) { same_lenders(index, tokens, marks, blanked, number) }
    prove every from in 0..index.texts[place.document].tokens.size {
      not index.fits(place.document, from, tokens, stretch.start, stretch.end + 1)
    } by {
      same_places(index, tokens, marks, blanked, place.document, from - segment.start)
    }
  }
}

// A place that has the tokens, and lends one of them, fits.
proof fn quoting_fits<T: Equal>(
  source: [u32],
  query: [u32],
  text: [T],
  tokens: [T],
  blanks: [Bool],
  from: Int,
  start: Int,
  end: Int,
  anchor: Int,
  length: Int,
) {
  require mirrors(source, query, text, tokens, blanks), 0 <= start <= anchor < end <= query.size
  require every at in start..end { not blanks[at] }
  require lends_at(source, from - start, query, anchor, length)
  claim if occurs_at(text, from, tokens[start..end]) {
    0 <= from < source.size and fits(source, from, query, start, end, length)
  }

  if occurs_at(text, from, tokens[start..end]) {
    all_are_lent(source, from - start, query, start, end, anchor, length)
  }
}

proof fn cut_is_right<Token: Key + Copy + Owned>(
  index: PassageIndex<Token>,
  tokens: [Token],
  marks: [Bool],
  blanked: [u32],
  credits: [u32?],
  only: Int?,
  left: Segment,
  right: Segment,
  first: Stretch,
  second: Stretch,
) {
  require index.is_mirrored(blanked, tokens, marks),
    are_credits(index.archive, credits, blanked, only)
  require segments.is_faithful(left, index.archive, blanked, marks, credits)
  require segments.is_faithful(right, index.archive, blanked, marks, credits)
  require left.end == right.start
  require index.stands_for(first, left), index.stands_for(second, right)
  claim not are_alike_and_not_reused(first, second)
  claim not index.source_runs_across(first, second, tokens)

  if left.kind is :reused(a) and right.kind is :reused(b) and a.document == b.document {
    source = index.archive.documents[a.document].tokens
    text = index.texts[a.document].tokens
    length = index.guaranteed_length()
    end = left.end + 1
    before = b.at - (left.end - left.start)

    prove source[b.at] == blanked[left.end]
    quoting_fits(source, blanked, text, tokens, marks, a.at, left.start, end, left.start, length)
    quoting_fits(source, blanked, text, tokens, marks, before, left.start, end, left.end, length)
  }
}

proof fn covered_once(stretches: [Stretch], end: Int, at: Int) {
  require (stretches.last()?.end else 0) == end, at >= 0
  require every stretch in stretches { stretch.start < stretch.end }
  require every i in 0..stretches.size {
    stretches[i].start == if i == 0 { 0 } else { stretches[i - 1].end }
  }

  claim stretches.count(stretch => stretch.start <= at < stretch.end) == Int(at < end)

  if stretches.last() is some(last) {
    covered_once(stretches[..stretches.size - 1], last.start, at)
  }
}

proof fn division_is_right<Token: Key + Copy + Owned>(
  index: PassageIndex<Token>,
  tokens: [Token],
  marks: [Bool],
  blanked: [u32],
  credits: [u32?],
  only: Int?,
  parts: [Segment],
  stretches: [Stretch],
) {
  require index.is_mirrored(blanked, tokens, marks)
  require are_credits(index.archive, credits, blanked, only)
  require segments.are_consecutive(parts, tokens.size), stretches.size == parts.size
  require every i in 0..parts.size {
    segments.is_faithful(parts[i], index.archive, blanked, marks, credits)
      and index.stands_for(stretches[i], parts[i])
  }

  claim index.is_division(stretches, tokens, only)

  prove every i in 0..stretches.size { index.is_right(stretches[i], tokens, only) } by {
    stretch_is_right(index, tokens, marks, blanked, credits, only, parts[i], stretches[i])
  }

  prove every i in 0..stretches.size { index.is_well_placed(stretches[i], tokens) } by {
    place_is_right(index, tokens, marks, blanked, credits, only, parts[i], stretches[i])
  }

  prove every i in 1..stretches.size {
    not are_alike_and_not_reused(stretches[i - 1], stretches[i])
      and not index.source_runs_across(stretches[i - 1], stretches[i], tokens)
  } by {
    cut_is_right(
      index,
      tokens,
      marks,
      blanked,
      credits,
      only,
      parts[i - 1],
      parts[i],
      stretches[i - 1],
      stretches[i],
    )
  }

  prove every i in 0..stretches.size { not index.could_grow(stretches[i], tokens, only) } by {
    end_is_right(index, tokens, marks, blanked, credits, only, parts[i], stretches[i])
  }

  prove every at in 0..tokens.size {
    stretches.count(stretch => stretch.start <= at < stretch.end) == 1
  } by {
    covered_once(stretches, tokens.size, at)
  }
}

// Why a tally's counts are an entry's.

spec fn PassageIndex.has_same_lenders(self, blanked: [u32], tokens: [Token]) -> Bool {
  blanked.size == tokens.size and every number in 0..@texts.size {
    every at in 0..tokens.size {
      tallies.is_lender(@archive, number, blanked, at) == @lends(number, tokens, at)
    }
  }
}

proof fn all_same_lenders<Token: Key + Copy + Owned>(
  index: PassageIndex<Token>,
  tokens: [Token],
  marks: [Bool],
  blanked: [u32],
) {
  require index.is_mirrored(blanked, tokens, marks)
  claim index.has_same_lenders(blanked, tokens)

  prove every number in 0..index.texts.size {
    every at in 0..tokens.size {
      tallies.is_lender(index.archive, number, blanked, at) == index.lends(number, tokens, at)
    }
  } by {
    same_lenders(index, tokens, marks, blanked, number)
  }
}

proof fn entry_is_right<Token: Key + Copy + Owned>(
  index: PassageIndex<Token>,
  tokens: [Token],
  blanked: [u32],
  left_out: Int?,
  tally: Tally,
  entry: Overlap,
) {
  require index.has_same_lenders(blanked, tokens),
    tallies.is_right(tally, index.archive, blanked, left_out)
  require entry == overlap_of(index.titles, tally)
  claim index.is_entry(entry, tokens, left_out)

  number = tally.document
  positions = range_list(0, tokens.size)
  count_same(
    positions,
    at => tallies.is_lender(index.archive, number, blanked, at),
    at => index.lends(number, tokens, at),
  )
  count_same(
    positions,
    at => tallies.is_first_lender(index.archive, number, blanked, at),
    at => index.is_credited_to(number, tokens, at),
  )
  count_same(
    positions,
    at => tallies.is_only_lender(index.archive, number, blanked, at, left_out),
    at => index.is_exclusive_to(number, tokens, at, left_out),
  )
}

proof fn list_is_right<Token: Key + Copy + Owned>(
  index: PassageIndex<Token>,
  tokens: [Token],
  marks: [Bool],
  blanked: [u32],
  left_out: Int?,
  found: [Tally],
  entries: [Overlap],
) {
  require index.is_mirrored(blanked, tokens, marks), entries.size == found.size
  require tallies.are_tallies(found, index.archive, blanked, left_out)
  require every i in 0..found.size { entries[i] == overlap_of(index.titles, found[i]) }
  claim index.is_list(entries, tokens, left_out)

  all_same_lenders(index, tokens, marks, blanked)
  prove every i in 0..entries.size { index.is_entry(entries[i], tokens, left_out) } by {
    entry_is_right(index, tokens, blanked, left_out, found[i], entries[i])
  }
}

// Why a list agrees with a comparison and with a search.

spec fn PassageIndex.has_right_labels(
  self,
  stretches: [Stretch],
  tokens: [Token],
  only: Int?,
) -> Bool {
  (every at in 0..tokens.size {
    stretches.count(stretch => stretch.start <= at < stretch.end) == 1
  })
    and every stretch in stretches {
      stretch.start < stretch.end <= tokens.size and every at in stretch.start..stretch.end {
        @is_right_label(stretch.label, tokens, at, only)
      }
    }
}

proof fn comparison_shares<Token: Key + Copy + Owned>(
  index: PassageIndex<Token>,
  alone: [Stretch],
  tokens: [Token],
  document: Int,
) {
  require index.has_right_labels(alone, tokens, document)
  claim every at in 0..tokens.size {
    (source_of(alone, at) is not none) == index.lends(document, tokens, at)
  }

  claim alone.any(stretch => stretch.label is :reused(_))
    == any at in 0..tokens.size { index.lends(document, tokens, at) }

  prove every stretch in alone {
    index.is_right_label(stretch.label, tokens, stretch.start, document)
  }
}

proof fn search_credits<Token: Key + Copy + Owned>(
  index: PassageIndex<Token>,
  found: [Stretch],
  tokens: [Token],
  document: Int,
) {
  require index.has_right_labels(found, tokens, none)
  claim every at in 0..tokens.size {
    (source_of(found, at) == document) == index.is_credited_to(document, tokens, at)
  }

  prove every at in 0..tokens.size {
    any stretch in found { stretch.start <= at < stretch.end }
  }
}

proof fn list_agrees<Token: Key + Copy + Owned>(
  index: PassageIndex<Token>,
  entries: [Overlap],
  alone: [Stretch],
  found: [Stretch],
  tokens: [Token],
  left_out: Int?,
  document: Int,
) {
  require 0 <= document < index.texts.size, document != left_out
  require index.is_list(entries, tokens, left_out)
  require index.has_right_labels(alone, tokens, document),
    index.has_right_labels(found, tokens, none)
  claim agrees_about(document, entries, alone, found, tokens.size)

  positions = range_list(0, tokens.size)
  search_credits(index, found, tokens, document)
  comparison_shares(index, alone, tokens, document)
  count_same(
    positions,
    at => source_of(found, at) == document,
    at => index.is_credited_to(document, tokens, at),
  )
  count_same(
    positions,
    at => source_of(alone, at) is not none,
    at => index.lends(document, tokens, at),
  )
  count_range(positions, at => index.is_credited_to(document, tokens, at))
  count_range(positions, at => index.lends(document, tokens, at))
}
