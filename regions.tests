const scheme = Scheme { fragment_length: 2, window_length: 4 }

fn regions_of(hits: [(u32, u32)], size: Size) -> List<(Int, Int, Int)> {
  documents = List.filled(2, Document { day: 0, tokens: List.filled(size, u32(0)) })
  places = hits.map(((document, at)) => Place { document, at })
  around(places, documents, scheme).map(region => (region.document, region.start, region.end))
}

test "a region has a hit's windows, as far as the document goes" {
  expect regions_of([(0, 1), (0, 10), (0, 18)], 20) == [(0, 0, 5), (0, 8, 14), (0, 16, 20)]
}

test "hits share a region if their windows meet in one document" {
  expect regions_of([(0, 2), (0, 8), (1, 8)], 20) == [(0, 0, 12), (1, 6, 12)]
}

test "a hit that's out of order loses no window" {
  expect regions_of([(0, 8), (0, 9), (0, 8), (0, 7)], 20) == [(0, 6, 13), (0, 5, 11)]
}

test "a full region is followed by one that has the next window" {
  hits = List.filled_by(20_000, at => (u32(0), u32(at)))
  expect regions_of(hits, 20_001) == [(0, 0, full_size), (0, full_size - 5, 20_001)]
}
