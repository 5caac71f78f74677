// Numbers each distinct token, so that the rest of the package stores and compares only numbers.

// A Map has at most 2^32 - 1 entries, so no token gets this number and nothing stored matches it.
pub const unmatched: u32 = 0xffff_ffff

// A token's number is its position in the Map.
pub type Vocabulary<Token: Key + Copy + Owned> { known: Map<Token, ()> }

pub fn Vocabulary.new() -> Vocabulary<Token> { Vocabulary { known: Map() } }

// Returns the tokens' numbers, and gives one to each token that's new.
pub fn Vocabulary.learn(edit self, tokens: [Token]) -> List<u32> {
  var numbers = List<u32>()
  numbers.reserve_exact(tokens.size)
  for token in tokens { numbers.push(u32(@known.position_or_insert(token, ()))) }
  numbers
}

// Returns the tokens' numbers, with `unmatched` for each token that was never learned.
pub fn Vocabulary.look_up(self, tokens: [Token]) -> List<u32> {
  tokens.map(token => if @known.position(token) is some(number) { u32(number) } else { unmatched })
}

pub fn Vocabulary.spell(self, numbers: [u32]) -> List<Token> {
  numbers.map(number => copy @known.key_at(number))
}
