// Finds which parts of a new document already exist in an archive, and who had them first.
//
// A document is a sequence of tokens, which can be words, characters, numbers or any other type
// that can be a key. Positions and lengths count tokens, from 0.

pub module

import time { Date }
import ./archive { Archive }
import ./boilerplate { Boilerplate }
import ./postings { Place }
import ./segments { Segment }
import ./vocabulary { Vocabulary, unmatched }
import ./winnow { Scheme }

// The tokens start..end of the document that was searched for.
pub data Stretch { start: Size, end: Size, label: Label }
pub type Label = original | boilerplate | reused(Source)

// Where a reused stretch comes from. `document` is the number that `add` returned, and `start` is
// the stretch's position in that document.
pub data Source { document: Size, name: Text, date: Date, start: Size }

pub data BadLengths { guaranteed_length: Int, fragment_length: Int }

BadLengths is Shown {
  fn text(self) -> Text {
    "the lengths must be 1 <= fragment_length <= guaranteed_length, "
      + "but they are {@fragment_length} and {@guaranteed_length}"
  }
}

pub type TooLarge = archive.TooLarge

pub type PassageIndex<Token: Key + Copy + Owned> {
  vocabulary: Vocabulary<Token>,
  archive: Archive,
  titles: List<Title>,
  boilerplate: Boilerplate,
}

type Title { name: Text, date: Date }

// Makes an empty index that finds each shared run of at least `guaranteed_length` tokens.
//
// `fragment_length` changes no answer, and is half of the guaranteed length by default. Shorter
// fragments need less memory, but more of them match by chance, which makes a search slower.
pub fn PassageIndex.new(guaranteed_length: Int, fragment_length: Int? = none) -> PassageIndex<Token>
    fails BadLengths {
  fragment = fragment_length else guaranteed_length.ceil_div(2)
  if not 1 <= fragment <= guaranteed_length {
    fail BadLengths { guaranteed_length, fragment_length: fragment }
  }

  scheme = Scheme { fragment_length: fragment, window_length: guaranteed_length }
  PassageIndex {
    vocabulary: Vocabulary.new(),
    archive: Archive.new(scheme),
    titles: [],
    boilerplate: Boilerplate.new(scheme),
  }
}

// Adds a document and returns its number, which counts up from 0. Dates can come in any order, and
// names don't have to differ.
pub fn PassageIndex.add(edit self, take name: Text, date: Date, tokens: [Token]) -> ignorable Size
    fails TooLarge {
  document = @archive.add(date.day_number(), @vocabulary.learn(tokens))
  @titles.push(Title { name, date })
  document
}

// Declares text that nobody is credited with, such as a license. A search labels all of it as
// boilerplate, or any part of it that has the guaranteed length. This also covers the documents
// that have been added already.
pub fn PassageIndex.declare_boilerplate(edit self, tokens: [Token]) fails TooLarge {
  @boilerplate.declare(@vocabulary.learn(tokens))
}

// Returns a copy of a document's tokens, or none if no document has that number.
pub fn PassageIndex.tokens_of(self, document: Int) -> List<Token>? {
  @vocabulary.spell((try @archive.documents.get(document)).tokens)
}

// Divides a document into labeled stretches, which cover it once and in order.
pub fn PassageIndex.search(self, tokens: [Token]) -> List<Stretch> {
  query = @vocabulary.look_up(tokens)
  marks = @boilerplate.marks(query)

  // Boilerplate is blanked out, so that it can't help a run to reach the guaranteed length.
  blanked = List.filled_by(query.size, at => if marks[at] { unmatched } else { query[at] })
  credits = @archive.credits(blanked)
  segments.divide(@archive.documents, blanked, marks, credits).map(segment => @stretch_of(segment))
}

fn PassageIndex.stretch_of(self, segment: Segment) -> Stretch {
  label: Label = match segment.kind {
    :original => :original
    :boilerplate => :boilerplate
    :reused(place) => :reused(@source_at(place))
  }

  Stretch { start: segment.start, end: segment.end, label }
}

fn PassageIndex.source_at(self, place: Place) -> Source {
  title = @titles[place.document]
  Source { document: place.document, name: title.name, date: title.date, start: place.at }
}
