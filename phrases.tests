type Token = u32 where it < 2

test "marks agree with a search for each phrase at each position" (
  drawn: List<List<Token>>,
  drawn_query: List<Token>,
) {
  query = drawn_query.map(token => u32(token))
  var phrases = Phrases.new(), expected = List.filled(query.size, false)
  for tokens in drawn {
    phrase = tokens.map(token => u32(token))
    phrases.add(phrase)
    for start in 0..=query.size - phrase.size {
      if query[start..].starts_with(phrase) { expected[start..start + phrase.size].fill(true) }
    }

    expect phrases.marks(query) == expected
  }
}

test "a phrase is found inside the opening of a longer one, which isn't marked" {
  var phrases = Phrases.new()
  phrases.add([1, 2, 3, 4, 5])
  phrases.add([1])
  phrases.add([3])
  expect phrases.marks([1, 2, 3, 4]) == [true, false, true, false]
}

test "a long phrase is marked back over shorter ones that ended inside it" {
  var phrases = Phrases.new()
  phrases.add([2])
  phrases.add([1, 2, 1, 2, 3])
  expect phrases.marks([1, 2, 1, 2, 1, 2, 3]) == [false, true, true, true, true, true, true]
}
