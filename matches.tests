const span = [u32(1), 2, 3, 4, 5]

fn match_in(source: [u32], at: u32) -> Match {
  Match.of(Span { hash: 0, at: 2, tokens: span }, source, Place { document: 0, at })
}

fn is_bounded(known: Match, source: [u32], at: u32) -> Bool {
  known.bounds(Span { hash: 0, at: 2, tokens: span }, source, Place { document: 0, at })
}

test "a match goes as far as the tokens are equal, on both sides" {
  expect match_in([9, 9, 2, 3, 4, 9], 3) is Match { start: 1, end: 4, .. }
  expect match_in([0, 1, 2, 3, 4, 5, 6], 3) is Match { start: 0, end: 5, .. }
  expect match_in([9], 0).size() == 0
}

test "a match bounds a hit unless the hit has a token just outside it" {
  known = match_in([9, 2, 3, 4, 9], 2)
  expect is_bounded(known, [8, 2, 3, 4, 8], 2) and is_bounded(known, [3], 0)
  expect not is_bounded(known, [1, 2, 3], 2) and not is_bounded(known, [3, 4, 5], 0)
}

test "the longest few matches are remembered, and the latest of those with the same ends" {
  var known = List<Match>()
  for at, (start, end) in [(2, 3), (0, 4), (1, 5), (0, 4), (1, 3), (0, 5)] {
    remember(edit known, Match { hit: Place { document: 0, at: u32(at) }, start, end })
  }

  expect known.map(found => found.hit.at) == [5, 3, 2, 4]
}
