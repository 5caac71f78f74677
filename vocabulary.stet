// Numbers each distinct token, so that the rest of the package stores and compares only numbers.

// A Map has room for this many entries.
const capacity = (1 << 32) - 1

// No token gets this number, so nothing stored matches it.
pub const unmatched: u32 = capacity

// A token's number is its position in the Map.
pub type Vocabulary<Token: Key + Copy + Owned> { known: Map<Token, ()> }

pub fn Vocabulary.new() -> Vocabulary<Token> { Vocabulary { known: Map() } }

pub fn Vocabulary.has_room_for(self, tokens: [Token]) -> Bool {
  claim result == (@size_with(tokens) <= capacity)

  @adds_at_most(capacity - @known.size, tokens)
}

// Whether learning the tokens would take no more than `room` new numbers.
fn Vocabulary.adds_at_most(self, room: Int, tokens: [Token]) -> Bool {
  proved require 0 <= room <= capacity
  claim result == (@size_with(tokens) <= @known.size + room)

  if tokens.size <= room { return true }

  var unknown = Set<Token>()
  for at, token in tokens {
    invariant unknown.size <= room and @size_with(tokens[..at]) == @known.size + unknown.size
    invariant every other: Token {
      unknown.has(other) == (tokens[..at].has(other) and not @knows(other))
    }

    if @known.has(token) or unknown.has(token) { continue }
    if unknown.size == room { return false }
    unknown.add(token)
  }

  true
}

// Returns the tokens' numbers, and gives one to each token that's new.
pub fn Vocabulary.learn(edit self, tokens: [Token]) -> List<u32> {
  proved require @size_with(tokens) <= capacity
  claim @spells(result, tokens)
  claim @extends(old self)
  claim every token: Token {
    @knows(token) == ((old self).knows(token) or tokens.has(token))
  }

  var numbers = List<u32>()
  numbers.reserve_exact(tokens.size)
  for at, token in tokens {
    // This is why the Map never fills up.
    invariant @known.size == (old self).size_with(tokens[..at])
    invariant every other: Token {
      @knows(other) == ((old self).knows(other) or tokens[..at].has(other))
    }

    numbers.push(number_at(@known.position_or_insert(token, ())))
  }

  numbers
}

// Returns the tokens' numbers, with `unmatched` for each token that was never learned.
pub fn Vocabulary.look_up(self, tokens: [Token]) -> List<u32> {
  claim @translates(result, tokens)

  tokens.map(token => if @known.position(token) is some(at) { number_at(at) } else { unmatched })
}

pub fn Vocabulary.spell(self, numbers: [u32]) -> List<Token> {
  proved require every number in numbers { number < @known.size }

  numbers.map(number => copy @known.key_at(position_of(number, @known.size)))
}

// These two aren't generic, so their checks needn't be proved in each user's build (see
// passages.stet).

fn number_at(position: Int) -> u32 {
  proved require 0 <= position < capacity

  u32(position)
}

fn position_of(number: u32, size: Size) -> Size {
  proved require number < size
  claim result == number and result < size

  if number >= size { never }
  number
}

// The claims are written in terms of these definitions, which are never compiled.

pub spec fn Vocabulary.knows(self, token: Token) -> Bool { @known.has(token) }

// How many distinct tokens there are, among these and the known ones together.
pub spec fn Vocabulary.size_with(self, tokens: [Token]) -> Int {
  claim result <= @known.size + tokens.size

  last = tokens.last() else return @known.size
  before = tokens[..tokens.size - 1]
  @size_with(before) + if @knows(last) or before.has(last) { 0 } else { 1 }
}

pub spec fn Vocabulary.stands_for(self, number: u32, token: Token) -> Bool {
  number < @known.size and @known.key_at(number) == token
}

pub spec fn Vocabulary.spells(self, numbers: [u32], tokens: [Token]) -> Bool {
  numbers.size == tokens.size and every i in 0..numbers.size { @stands_for(numbers[i], tokens[i]) }
}

// Like `spells`, but with `unmatched` for the tokens that aren't known.
pub spec fn Vocabulary.translates(self, numbers: [u32], tokens: [Token]) -> Bool {
  numbers.size == tokens.size and every i in 0..numbers.size {
    if @known.has(tokens[i]) { @stands_for(numbers[i], tokens[i]) } else { numbers[i] == unmatched }
  }
}

// Whether every number still means what it did.
pub spec fn Vocabulary.extends(self, before: Vocabulary<Token>) -> Bool {
  before.known.size <= @known.size and every number in 0..before.known.size {
    @known.key_at(number) == before.known.key_at(number)
  }
}
