// Finds which parts of a new document already exist in an archive, and who had them first.
//
// A document is a sequence of tokens, which can be words, characters, numbers or any other type
// that can be a key. Positions and lengths count tokens, from 0.

pub module

// Each user's release checks the generic code again, for their own token, and can't use the claims
// there. So a guard that needs a claim has to be in a function that isn't generic. slow/install.sh
// fails if one is left.
must not panic
must terminate

part proofs/passages

import time { Date }
import ./archive { Archive, is_searched }
import ./boilerplate { Boilerplate }
import ./credits { are_credits, credits_of }
import ./holders { find_holders }
import ./postings { Place, max_documents, max_tokens }
import ./runs { fits, is_boilerplate, lends, lends_at, occurs_at, shares, shares_at }
import ./segments { Segment }
import ./tallies { Tally }
import ./vocabulary { Vocabulary, unmatched }
import ./winnow { Scheme }

// The tokens start..end of the document that was searched for.
pub data Stretch { start: Size, end: Size, label: Label }
pub type Label = original | boilerplate | reused(Source)

// Where a reused stretch comes from. `document` is the number that `add` returned, and `start` is
// the stretch's position in that document.
pub data Source { document: Size, name: Text, date: Date, start: Size }

// What a text has in common with one document. Each count is of the text's own tokens.
pub data Overlap {
  document: Size,
  name: Text,
  date: Date,

  // Those in a run of the guaranteed length that the document has too, with no boilerplate in it.
  shared: Size,

  // Those that a search credits to the document.
  credited: Size,

  // The shared ones that no other document in the list shares.
  exclusive: Size,
}

pub data BadLengths { guaranteed_length: Int, fragment_length: Int }

BadLengths is Shown {
  fn text(self) -> Text {
    "the lengths must be 1 <= fragment_length <= guaranteed_length, "
      + "but they are {@fragment_length} and {@guaranteed_length}"
  }
}

pub type TooLarge = too_many_documents | too_many_tokens | too_many_distinct_tokens

TooLarge is Shown {
  fn text(self) -> Text {
    match self {
      :too_many_documents => "an index can't hold more than 2^32 documents, or 2^32 declarations"
      :too_many_tokens => "a document or a declaration can't have more than 2^32 tokens"
      :too_many_distinct_tokens => "an index can't hold more than 2^32 - 1 distinct tokens"
    }
  }
}

pub data NoSuchDocument { document: Int }

NoSuchDocument is Shown {
  fn text(self) -> Text { "no document has the number {@document}" }
}

pub type PassageIndex<Token: Key + Copy + Owned> {
  vocabulary: Vocabulary<Token>,
  archive: Archive,
  titles: List<Title>,
  boilerplate: Boilerplate,

  // What the caller passed in, which the claims are about. These take no memory.
  texts: ProofOnly<List<Given<Token>>>,
  declarations: ProofOnly<List<Given<Token>>>,
}
  claim @boilerplate.scheme == @archive.scheme
  claim @texts.size == @titles.size == @archive.documents.size
  claim every number, document in @archive.documents {
    @vocabulary.spells(document.tokens, @texts[number].tokens)
      and document.day == @titles[number].date.day_number()
  }

  claim @declarations.size == @boilerplate.declarations.size
  claim every i, numbers in @boilerplate.declarations {
    @vocabulary.spells(numbers, @declarations[i].tokens)
  }

  // Only the tokens of those texts count toward the limit on distinct tokens.
  claim every token: Token {
    @vocabulary.knows(token) == (is_in_any(@texts, token) or is_in_any(@declarations, token))
  }

type Given<Token: Owned> { tokens: List<Token> }
type Title { name: Text, date: Date }

// Makes an empty index that finds each shared run of at least `guaranteed_length` tokens.
//
// `fragment_length` changes no answer, and is half of the guaranteed length by default. Shorter
// fragments need less memory, but more of them match by chance, which makes a search slower.
pub fn PassageIndex.new(guaranteed_length: Int, fragment_length: Int? = none) -> PassageIndex<Token>
    fails BadLengths {
  claim never panics
  claim terminates
  claim succeeds == (1 <= (fragment_length else 1) <= guaranteed_length)
  claim if succeeds {
    result.guaranteed_length() == guaranteed_length
      and result.texts.is_empty()
      and result.declarations.is_empty()
  }

  fragment = fragment_length else guaranteed_length.ceil_div(2)
  if not 1 <= fragment <= guaranteed_length {
    fail BadLengths { guaranteed_length, fragment_length: fragment }
  }

  scheme = Scheme { fragment_length: fragment, window_length: guaranteed_length }
  PassageIndex {
    vocabulary: Vocabulary.new(),
    archive: Archive.new(scheme),
    titles: [],
    boilerplate: Boilerplate.new(scheme),
    texts: proof_only([]),
    declarations: proof_only([]),
  }
}

// Adds a document and returns its number, which counts up from 0. Dates can come in any order, and
// names don't have to differ.
pub fn PassageIndex.add(edit self, take name: Text, date: Date, tokens: [Token]) -> ignorable Size
    fails TooLarge {
  spec passed = (old self).limit_passed_by_new_text(old @texts.size, tokens)

  claim never panics
  claim terminates
  claim if passed is some(limit) { fails limit and identical(self, old self) } else { succeeds }
  claim @guaranteed_length() == (old self).guaranteed_length()
    and @declarations == old @declarations
  claim if succeeds {
    result == old @texts.size
      and @texts == old @texts + [Given { tokens }]
      and @titles == old @titles + [Title { name: old name, date }]
  }

  @check_room_for_new_text(@titles.size, tokens)
  document = @archive.add(date.day_number(), @vocabulary.learn(tokens))
  @titles.push(Title { name, date })
  @texts = proof_only(@texts + [Given { tokens }])
  document
}

// Adds tokens to the end of a document, which keeps its number, name and date. Each call takes
// about as long as adding the whole document would, so don't make one for each token.
pub fn PassageIndex.extend(edit self, document: Int, tokens: [Token])
    fails NoSuchDocument | TooLarge {
  claim never panics
  claim terminates
  claim if not 0 <= document < old @texts.size {
    fails NoSuchDocument { document }
  } else if (old self).limit_passed_by_tokens((old @texts)[document].tokens.size, tokens)
      is some(limit) {
    fails TooLarge(limit)
  } else {
    succeeds
  }

  claim if fails { identical(self, old self) }
  claim @guaranteed_length() == (old self).guaranteed_length()
    and @titles == old @titles
    and @declarations == old @declarations
  claim if succeeds {
    @texts[document].tokens == (old @texts)[document].tokens + tokens
  }

  // No document loses or changes a token, and no other gains one.
  claim @texts.size == old @texts.size and every number, before in old @texts {
    @texts[number].tokens.starts_with(before.tokens)
      and (number == document or @texts[number] == before)
  }

  held = @archive.documents.get(document) else fail NoSuchDocument { document }
  @check_room_for_tokens(held.tokens.size, tokens)
  @archive.extend(document, @vocabulary.learn(tokens))
  @texts = proof_only(
    @texts[..document]
      + [Given { tokens: @texts[document].tokens + tokens }]
      + @texts[document + 1..]
  )
}

// Declares text that nobody is credited with, such as a license. A search labels all of it as
// boilerplate, or any part of it that has the guaranteed length. This also covers the documents
// that have been added already.
pub fn PassageIndex.declare_boilerplate(edit self, tokens: [Token]) fails TooLarge {
  spec passed = (old self).limit_passed_by_new_text(old @declarations.size, tokens)

  claim never panics
  claim terminates
  claim if passed is some(limit) { fails limit and identical(self, old self) } else { succeeds }
  claim @guaranteed_length() == (old self).guaranteed_length()
    and @texts == old @texts
    and @titles == old @titles
  claim if succeeds { @declarations == old @declarations + [Given { tokens }] }

  @check_room_for_new_text(@boilerplate.declaration_count, tokens)
  @boilerplate.declare(@vocabulary.learn(tokens))
  @declarations = proof_only(@declarations + [Given { tokens }])
}

// Checks that one more document or declaration can join the `held` that there are already. This
// comes before any change, so that a text which is refused uses up no room.
fn PassageIndex.check_room_for_new_text(self, held: Size, tokens: [Token]) fails TooLarge {
  claim if @limit_passed_by_new_text(held, tokens) is some(limit) { fails limit } else { succeeds }

  if held >= max_documents { fail :too_many_documents }
  @check_room_for_tokens(0, tokens)
}

// Checks that a text which has `size` tokens can gain these, and that the index can number them.
fn PassageIndex.check_room_for_tokens(self, size: Size, tokens: [Token]) fails TooLarge {
  claim if @limit_passed_by_tokens(size, tokens) is some(limit) { fails limit } else { succeeds }

  if size + tokens.size > max_tokens { fail :too_many_tokens }
  if not @vocabulary.has_room_for(tokens) { fail :too_many_distinct_tokens }
}

// Returns a copy of a document's tokens, or none if no document has that number.
pub fn PassageIndex.tokens_of(self, document: Int) -> List<Token>? {
  claim never panics
  claim terminates
  claim result == @texts.get(document)?.tokens

  @vocabulary.spell((try @archive.documents.get(document)).tokens)
}

// Divides a document into labeled stretches, which cover it once and in order.
pub fn PassageIndex.search(self, tokens: [Token]) -> List<Stretch> {
  claim never panics
  claim terminates

  // The stretches cover the document exactly once, and in order.
  claim every at in 0..tokens.size {
    result.count(stretch => stretch.start <= at < stretch.end) == 1
  }

  claim every stretch in result { stretch.start < stretch.end <= tokens.size }
  claim every i in 1..result.size { result[i].start == result[i - 1].end }

  // A reused stretch is equal to the place that it's credited to.
  claim every stretch in result { @quotes_its_source(stretch, tokens) }

  // That place fits, so it's in the borrowed passage even if the stretch is a single common word.
  claim every stretch in result {
    if stretch.label is :reused(source) {
      @fits(source.document, source.start, tokens, stretch.start, stretch.end)
    }
  }

  // If several places in the source fit, it's the first.
  claim every stretch in result {
    if stretch.label is :reused(source) {
      every from in 0..source.start {
        not @fits(source.document, from, tokens, stretch.start, stretch.end)
      }
    }
  }

  // A reused stretch couldn't have one more token at any place in its source, let alone a neighbor.
  claim every stretch in result { not @could_grow(stretch, tokens, none) }

  // The other stretches are as long as they can be too.
  claim every i in 1..result.size { not are_alike_and_not_reused(result[i - 1], result[i]) }

  // A source never simply runs on across a cut. Unlike `could_grow`, this only compares tokens, so
  // it doesn't rest on the definition of which places fit.
  claim every i in 1..result.size { not @source_runs_across(result[i - 1], result[i], tokens) }

  // Each token has the label that it should.
  claim every stretch in result {
    every at in stretch.start..stretch.end { @is_right_label(stretch.label, tokens, at, none) }
  }

  @divide(tokens, none)
}

// Returns the stretches that a search would if the index held only the given document, or none if
// no document has that number. Text that only other documents have is original.
pub fn PassageIndex.compare(self, tokens: [Token], document: Int) -> List<Stretch>? {
  claim never panics
  claim terminates
  claim (result is not none) == (0 <= document < @texts.size)
  claim if result is some(stretches) { @is_division(stretches, tokens, document) }

  if not 0 <= document < @titles.size { return none }
  @divide(tokens, document)
}

// `only` is the one document to search, or none to search them all.
fn PassageIndex.divide(self, tokens: [Token], only: Int?) -> List<Stretch> {
  claim @is_division(result, tokens, only)

  Query { blanked, marks } = @query_of(tokens)
  holders = find_holders(@archive, blanked, only)
  credits = credits_of(@archive, blanked, holders, proof_only(only))
  parts = segments.divide(@archive, blanked, marks, holders, credits, proof_only(only))
  stretches = parts.map(segment => @stretch_of(segment))
  proof division_is_right(self, tokens, marks, blanked, credits, only, parts, stretches)
  stretches
}

// A text as the archive is asked about it: its tokens' numbers, and which of them are boilerplate.
data Query { blanked: List<u32>, marks: List<Bool> }

fn PassageIndex.query_of(self, tokens: [Token]) -> Query {
  claim result.blanked.size == result.marks.size
  claim @is_mirrored(result.blanked, tokens, result.marks)

  numbers = @vocabulary.look_up(tokens)
  marks = @boilerplate.marks(numbers)
  blanked = blank_out(numbers, marks)
  proof marks_are_right(self, tokens, numbers, marks)
  Query { blanked, marks }
}

// Boilerplate is blanked out, so that it can't help a run to reach the guaranteed length.
fn blank_out(query: [u32], marks: [Bool]) -> List<u32> {
  require marks.size == query.size
  claim result.size == query.size

  List.filled_by(query.size, at => if marks[at] { unmatched } else { query[at] })
}

fn PassageIndex.stretch_of(self, segment: Segment) -> Stretch {
  proved require if segment.kind is :reused(place) { place.document < @titles.size }
  claim @stands_for(result, segment)

  label: Label = match segment.kind {
    :original => :original
    :boilerplate => :boilerplate
    :reused(place) => :reused(source_at(@titles, place))
  }

  Stretch { start: segment.start, end: segment.end, label }
}

fn source_at(titles: [Title], place: Place) -> Source {
  proved require place.document < titles.size

  title = titles[place.document]
  Source { document: place.document, name: title.name, date: title.date, start: place.at }
}

// Returns an entry for each document that shares a run of the guaranteed length with the tokens,
// whoever had it first. The most shared tokens come first, then the earlier date, then the first
// added.
pub fn PassageIndex.overlaps(self, tokens: [Token]) -> List<Overlap> {
  claim never panics
  claim terminates
  claim @is_list(result, tokens, none)
  claim every number in 0..@texts.size {
    @compare(tokens, number) is some(alone)
      and agrees_about(number, result, alone, @search(tokens), tokens.size)
  }

  @list_overlaps(tokens, none)
}

// Returns the overlaps of a document's own tokens, or none if no document has that number. The
// document isn't listed, so it spoils nobody's exclusive count. But a search still credits it, so a
// later document that copied it is credited with nothing.
pub fn PassageIndex.overlaps_of(self, document: Int) -> List<Overlap>? {
  claim never panics
  claim terminates
  claim (result is not none) == (0 <= document < @texts.size)
  claim if result is some(overlaps) {
    @tokens_of(document) is some(tokens)
      and @is_list(overlaps, tokens, document)
      and every number in 0..@texts.size {
        number == document
          or (@compare(tokens, number) is some(alone)
            and agrees_about(number, overlaps, alone, @search(tokens), tokens.size))
      }
  }

  @list_overlaps(try @tokens_of(document), document)
}

fn PassageIndex.list_overlaps(self, tokens: [Token], left_out: Int?) -> List<Overlap> {
  claim @is_list(result, tokens, left_out)
  claim every number in 0..@texts.size {
    number == left_out
      or (@compare(tokens, number) is some(alone)
        and agrees_about(number, result, alone, @search(tokens), tokens.size))
  } by {
    if number != left_out and @compare(tokens, number) is some(alone) {
      list_agrees(self, result, alone, @search(tokens), tokens, left_out, number)
    }
  }

  Query { blanked, marks } = @query_of(tokens)
  found = tallies.of(@archive, blanked, left_out)
  overlaps = found.map(tally => overlap_of(@titles, tally))
  proof list_is_right(self, tokens, marks, blanked, left_out, found, overlaps)
  overlaps
}

fn overlap_of(titles: [Title], tally: Tally) -> Overlap {
  proved require tally.document < titles.size

  Tally { document, shared, credited, exclusive, .. } = tally
  title = titles[document]
  Overlap { document, name: title.name, date: title.date, shared, credited, exclusive }
}

// The claims are written in terms of these definitions, which are never compiled.

spec fn PassageIndex.guaranteed_length(self) -> Int { @archive.scheme.window_length }

spec fn is_in_any<Token: Key + Owned>(texts: [Given<Token>], token: Token) -> Bool {
  any given in texts { given.tokens.has(token) }
}

// The numbers are README.md's, and are written out so that a slip in a constant can't change them.
spec fn PassageIndex.limit_passed_by_new_text(self, held: Int, tokens: [Token]) -> TooLarge? {
  if held + 1 > 1 << 32 { return :too_many_documents }
  @limit_passed_by_tokens(0, tokens)
}

// The limits that apply when a text of `size` tokens gains these.
spec fn PassageIndex.limit_passed_by_tokens(self, size: Int, tokens: [Token]) -> TooLarge? {
  if size + tokens.size > 1 << 32 { return :too_many_tokens }
  if @vocabulary.size_with(tokens) > (1 << 32) - 1 { return :too_many_distinct_tokens }
  none
}

spec fn PassageIndex.is_declared(self, tokens: [Token], at: Int) -> Bool {
  is_boilerplate(@declarations.map(given => given.tokens), tokens, at, @guaranteed_length())
}

// Whether the document lends tokens[at], which is when that's in a run of the guaranteed length
// that the document has too, and that has no boilerplate in it.
spec fn PassageIndex.lends(self, document: Int, tokens: [Token], at: Int) -> Bool {
  length = @guaranteed_length()
  0 <= document < @texts.size and any start in 0..tokens.size {
    start <= at < start + length
      and shares(@texts[document].tokens, tokens, start, length)
      and every i in start..start + length { not @is_declared(tokens, i) }
  }
}

// Like `lends`, but the document has to have the run at `start + shift`.
spec fn PassageIndex.lends_at(self, document: Int, shift: Int, tokens: [Token], at: Int) -> Bool {
  length = @guaranteed_length()
  0 <= document < @texts.size and any start in 0..tokens.size {
    start <= at < start + length
      and shares_at(@texts[document].tokens, shift, tokens, start, length)
      and every i in start..start + length { not @is_declared(tokens, i) }
  }
}

// Whether the document's place `from` fits tokens[start..end], which is when it lends each of those
// tokens.
spec fn PassageIndex.fits(
  self,
  document: Int,
  from: Int,
  tokens: [Token],
  start: Int,
  end: Int,
) -> Bool {
  every at in start..end { @lends_at(document, from - start, tokens, at) }
}

// Whether a reused stretch could have the next token too, with the same label and any place in its
// source.
spec fn PassageIndex.could_grow(self, stretch: Stretch, tokens: [Token], only: Int?) -> Bool {
  stretch.label is :reused(source)
    and source.document < @texts.size
    and @is_right_label(stretch.label, tokens, stretch.end, only)
    and any from in 0..@texts[source.document].tokens.size {
      @fits(source.document, from, tokens, stretch.start, stretch.end + 1)
    }
}

spec fn PassageIndex.is_earlier(self, a: Int, b: Int) -> Bool {
  require 0 <= a < @titles.size, 0 <= b < @titles.size

  @titles[a].date < @titles[b].date or (@titles[a].date == @titles[b].date and a < b)
}

// If `only` is given, no other document is searched.
spec fn PassageIndex.is_right_label(
  self,
  label: Label,
  tokens: [Token],
  at: Int,
  only: Int?,
) -> Bool {
  match label {
    :boilerplate => @is_declared(tokens, at)
    :original => not @is_declared(tokens, at) and every document in 0..@texts.size {
      if is_searched(document, only) { not @lends(document, tokens, at) }
    }
    :reused(source) => is_searched(source.document, only)
      and @lends(source.document, tokens, at)
      and every document in 0..@texts.size {
        if is_searched(document, only) and @is_earlier(document, source.document) {
          not @lends(document, tokens, at)
        }
      }
  }
}

spec fn PassageIndex.quotes_its_source(self, stretch: Stretch, tokens: [Token]) -> Bool {
  :reused(source) = stretch.label else return true
  stretch.start <= stretch.end <= tokens.size
    and source.document < @texts.size
    and occurs_at(@texts[source.document].tokens, source.start, tokens[stretch.start..stretch.end])
    and source.name == @titles[source.document].name
    and source.date == @titles[source.document].date
}

// Whether two neighbors are both original, or both boilerplate.
spec fn are_alike_and_not_reused(first: Stretch, second: Stretch) -> Bool {
  first.label is not :reused(_) and first.label == second.label
}

// Whether two neighbors have one source, and it either goes on from the first one's place with the
// next token, or has the first just before the second's place.
spec fn PassageIndex.source_runs_across(
  self,
  first: Stretch,
  second: Stretch,
  tokens: [Token],
) -> Bool {
  :reused(a) = first.label else return false
  :reused(b) = second.label else return false
  size = first.end - first.start
  a.document == b.document < @texts.size
    and first.start < first.end < tokens.size
    and (occurs_at(@texts[a.document].tokens, a.start, tokens[first.start..first.end + 1])
      or occurs_at(@texts[a.document].tokens, b.start - size, tokens[first.start..first.end]))
}

// Whether a reused stretch names the first place in its source that fits it.
spec fn PassageIndex.is_well_placed(self, stretch: Stretch, tokens: [Token]) -> Bool {
  :reused(source) = stretch.label else return true
  @fits(source.document, source.start, tokens, stretch.start, stretch.end)
    and every from in 0..source.start {
      not @fits(source.document, from, tokens, stretch.start, stretch.end)
    }
}

// All that `search` claims, but for one document if `only` is given.
spec fn PassageIndex.is_division(self, stretches: [Stretch], tokens: [Token], only: Int?) -> Bool {
  (every at in 0..tokens.size {
    stretches.count(stretch => stretch.start <= at < stretch.end) == 1
  })
    and (every stretch in stretches {
      stretch.start < stretch.end <= tokens.size
        and @quotes_its_source(stretch, tokens)
        and @is_well_placed(stretch, tokens)
        and not @could_grow(stretch, tokens, only)
        and every at in stretch.start..stretch.end {
          @is_right_label(stretch.label, tokens, at, only)
        }
    })
    and every i in 1..stretches.size {
      stretches[i].start == stretches[i - 1].end
        and not are_alike_and_not_reused(stretches[i - 1], stretches[i])
        and not @source_runs_across(stretches[i - 1], stretches[i], tokens)
    }
}

// Whether a search credits tokens[at] to the document.
spec fn PassageIndex.is_credited_to(self, document: Int, tokens: [Token], at: Int) -> Bool {
  @lends(document, tokens, at) and every other in 0..@texts.size {
    if @is_earlier(other, document) { not @lends(other, tokens, at) }
  }
}

spec fn PassageIndex.is_exclusive_to(
  self,
  document: Int,
  tokens: [Token],
  at: Int,
  left_out: Int?,
) -> Bool {
  @lends(document, tokens, at) and every other in 0..@texts.size {
    if other != document and other != left_out { not @lends(other, tokens, at) }
  }
}

spec fn PassageIndex.is_entry(self, entry: Overlap, tokens: [Token], left_out: Int?) -> Bool {
  document = entry.document
  positions = range_list(0, tokens.size)
  document < @texts.size
    and document != left_out
    and entry.name == @titles[document].name
    and entry.date == @titles[document].date
    and entry.shared > 0
    and entry.shared == positions.count(at => @lends(document, tokens, at))
    and entry.credited == positions.count(at => @is_credited_to(document, tokens, at))
    and entry.exclusive == positions.count(at => @is_exclusive_to(document, tokens, at, left_out))
}

// Whether each document that lends a token has its entry, apart from the one that's left out. The
// order is strict, so none has two.
spec fn PassageIndex.is_list(self, entries: [Overlap], tokens: [Token], left_out: Int?) -> Bool {
  (every entry in entries { @is_entry(entry, tokens, left_out) })
    and (every document in 0..@texts.size {
      if document != left_out and any at in 0..tokens.size { @lends(document, tokens, at) } {
        any entry in entries { entry.document == document }
      }
    })
    and every j in 0..entries.size {
      every i in 0..j {
        entries[i].shared > entries[j].shared
          or (entries[i].shared == entries[j].shared
            and @is_earlier(entries[i].document, entries[j].document))
      }
    }
}

// Whether a document is listed just when its comparison finds something reused, shares what that
// finds, and is credited with what the search gives it. `size` is the number of tokens.
spec fn agrees_about(
  document: Int,
  entries: [Overlap],
  comparison: [Stretch],
  search: [Stretch],
  size: Int,
) -> Bool {
  entry = entries.first_where(entry => entry.document == document)
  positions = range_list(0, size)
  (entry is not none) == comparison.any(stretch => stretch.label is :reused(_))
    and (entry?.shared else 0) == positions.count(at => source_of(comparison, at) is not none)
    and (entry?.credited else 0) == positions.count(at => source_of(search, at) == document)
}

// The document that the stretch over a token is reused from, if it is.
spec fn source_of(stretches: [Stretch], at: Int) -> Int? {
  over = stretches.first_where(stretch => stretch.start <= at < stretch.end) else return none
  :reused(source) = over.label else return none
  source.document
}
