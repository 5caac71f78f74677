// Makes tokens, and indexes of them.

import passages { PassageIndex }
import random
import time { Date }

pub fn numbers(first: Int, count: Size) -> List<Int> { List.filled_by(count, i => first + i) }

pub fn drawn_tokens(edit rng: random.Rng, size: Size, variety: Int) -> List<Int> {
  List.filled_by(size, _ => rng.below(variety))
}

// How documents are dated. If the newest is first, every hit is better than the last.
pub type Dates = oldest_first | newest_first | all_the_same

pub fn Dates.of(self, document: Int) -> Date {
  Date.from_day_number(match self {
    :oldest_first => document
    :newest_first => 20_000 - document % 20_000
    :all_the_same => 20_000
  })
}

pub fn index_of<Token: Key + Copy + Owned>(
  documents: [List<Token>],
  guaranteed_length: Int,
  fragment_length: Int? = none,
  dates: Dates = :oldest_first,
) -> PassageIndex<Token> {
  var index = PassageIndex<Token>.new(guaranteed_length, fragment_length)
  for number, tokens in documents { index.add("", dates.of(number), tokens) }
  index
}
