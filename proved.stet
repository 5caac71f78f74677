// This file is only here for its proofs. A generic function is proved for the types that the
// package gives it, so these calls choose the kinds of token that the claims are checked for.

import time { Date }
import ./passages { PassageIndex }

pub data Word { stem: Text, is_quoted: Bool }

pub fn use_every_call_on_words(date: Date, tokens: [Text]) { use_every_call(date, tokens) }
pub fn use_every_call_on_characters(date: Date, tokens: [Char]) { use_every_call(date, tokens) }
pub fn use_every_call_on_numbers(date: Date, tokens: [Int]) { use_every_call(date, tokens) }
pub fn use_every_call_on_records(date: Date, tokens: [Word]) { use_every_call(date, tokens) }
pub fn use_every_call_on_tuples(date: Date, tokens: [(Text, Int)]) { use_every_call(date, tokens) }

fn use_every_call<Token: Key + Copy + Owned>(date: Date, tokens: [Token]) {
  var index = PassageIndex<Token>.new(guaranteed_length: 8)
  index.declare_boilerplate(tokens)
  _ = index.tokens_of(index.add("", date, tokens))
  index.extend(0, tokens)
  _ = index.search(tokens)
  _ = index.compare(tokens, 0)
  _ = index.overlaps(tokens)
  _ = index.overlaps_of(0)
}
