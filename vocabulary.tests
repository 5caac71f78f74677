type Letter = u8 where it < 6
type Room = Size where it <= 6

// No test could fill a real vocabulary, so this one passes a small room.
test "only new tokens take up room, and each of those only once" (
  known: List<Letter>,
  tokens: List<Letter>,
  room: Room,
) {
  var vocabulary = Vocabulary<Letter>.new()
  _ = vocabulary.learn(known)
  needed = Set.of(tokens).difference(Set.of(known)).size
  expect vocabulary.adds_at_most(room, tokens) == (needed <= room)
}
