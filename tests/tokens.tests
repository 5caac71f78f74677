// Tokens that are made of parts get the same answers as letters, which model.tests checks.

import passages { PassageIndex }
import time { Date }

data Word { stem: Text, is_quoted: Bool }
type Lexeme = name(Text) | literal(Text) | newline

type Letter = u8 where it < 4
type Length = Int where 1 <= it <= 4
type Step = add(List<Letter>) | extend(List<Letter>) | declare(List<Letter>) | search(List<Letter>)

// Makes the same calls with letters, and with the alphabet's token in place of each letter.
fn compare_with_letters<Token: Key + Copy + Owned>(alphabet: [Token], length: Int, steps: [Step]) {
  var plain = PassageIndex<Letter>.new(length), index = PassageIndex<Token>.new(length)
  date = Date { year: 2001, month: 1, day: 1 }
  for step in steps {
    :add(letters) | :extend(letters) | :declare(letters) | :search(letters) = step
    tokens = letters.map(letter => copy alphabet[letter])
    match step {
      :add(_) => {
        number = plain.add("", date, letters)
        expect index.add("", date, tokens) == number
        expect index.tokens_of(number) == tokens
      }
      :extend(_) => {
        held = index.tokens_of(0) else continue
        plain.extend(0, letters)
        index.extend(0, tokens)
        expect index.tokens_of(0) == held + tokens
      }
      :declare(_) => {
        plain.declare_boilerplate(letters)
        index.declare_boilerplate(tokens)
      }
      :search(_) => {
        expect index.search(tokens) == plain.search(letters)
        expect index.compare(tokens, 1) == plain.compare(letters, 1)
        expect index.overlaps(tokens) == plain.overlaps(letters)
        expect index.overlaps_of(1) == plain.overlaps_of(1)
      }
    }
  }
}

test "records are equal only if every field is" (length: Length, steps: List<Step>) {
  alphabet = [
    Word { stem: "be", is_quoted: false },
    Word { stem: "be", is_quoted: true },
    Word { stem: "do", is_quoted: false },
    Word { stem: "do", is_quoted: true },
  ]

  compare_with_letters(alphabet, length, steps)
}

test "tuples whose parts only spell the same are different" (length: Length, steps: List<Step>) {
  alphabet: List<(Text, Text)> = [("a", "b"), ("b", "a"), ("ab", ""), ("", "ab")]
  compare_with_letters(alphabet, length, steps)
}

test "cases that hold the same value are different" (length: Length, steps: List<Step>) {
  alphabet: List<Lexeme> = [:name("x"), :literal("x"), :literal(""), :newline]
  compare_with_letters(alphabet, length, steps)
}

test "a list is one token, even if it's empty" (length: Length, steps: List<Step>) {
  alphabet: List<List<Int>> = [[], [0], [0, 0], [0, 1]]
  compare_with_letters(alphabet, length, steps)
}

test "none is a token like any other" (length: Length, steps: List<Step>) {
  alphabet: List<u32?> = [none, 0, 1, 0xffff_ffff]
  compare_with_letters(alphabet, length, steps)
}

test "a record that the index has never seen matches nothing" {
  var index = PassageIndex<Word>.new(guaranteed_length: 1)
  index.add("", Date { year: 2001, month: 1, day: 1 }, [Word { stem: "be", is_quoted: false }])
  found =
    index.search([Word { stem: "be", is_quoted: true }, Word { stem: "be", is_quoted: false }])
  expect found.map(stretch => (stretch.start, stretch.label is :original))
    == [(0, true), (1, false)]
}
