// Numbers each distinct token, so that the rest of the package stores and compares only numbers.

// A Map has at most 2^32 - 1 entries, so no token gets this number and nothing stored matches it.
pub const unmatched: u32 = 0xffff_ffff

// A token's number is its position in the Map.
pub type Vocabulary<Token: Key + Copy + Owned> { known: Map<Token, ()> }

pub fn Vocabulary.new() -> Vocabulary<Token> { Vocabulary { known: Map() } }

// Returns the tokens' numbers, and gives one to each token that's new.
pub fn Vocabulary.learn(edit self, tokens: [Token]) -> List<u32> {
  claim @spells(result, tokens)
  claim @extends(old self)

  var numbers = List<u32>()
  numbers.reserve_exact(tokens.size)
  for token in tokens { numbers.push(u32(@known.position_or_insert(token, ()))) }

  numbers
}

// Returns the tokens' numbers, with `unmatched` for each token that was never learned.
pub fn Vocabulary.look_up(self, tokens: [Token]) -> List<u32> {
  claim @translates(result, tokens)

  tokens.map(token => if @known.position(token) is some(number) { u32(number) } else { unmatched })
}

pub fn Vocabulary.spell(self, numbers: [u32]) -> List<Token> {
  numbers.map(number => copy @known.key_at(number))
}

// The claims are written in terms of these definitions, which are never compiled.

pub spec fn Vocabulary.stands_for(self, number: u32, token: Token) -> Bool {
  number < @known.size and @known.key_at(number) == token
}

pub spec fn Vocabulary.spells(self, numbers: [u32], tokens: [Token]) -> Bool {
  numbers.size == tokens.size and every i in 0..numbers.size { @stands_for(numbers[i], tokens[i]) }
}

// Like `spells`, but with `unmatched` for the tokens that aren't known.
pub spec fn Vocabulary.translates(self, numbers: [u32], tokens: [Token]) -> Bool {
  numbers.size == tokens.size and every i in 0..numbers.size {
    if @known.has(tokens[i]) { @stands_for(numbers[i], tokens[i]) } else { numbers[i] == unmatched }
  }
}

// Whether every number still means what it did.
pub spec fn Vocabulary.extends(self, before: Vocabulary<Token>) -> Bool {
  before.known.size <= @known.size and every number in 0..before.known.size {
    @known.key_at(number) == before.known.key_at(number)
  }
}
