test "every place is found under its own hash alone, however often the table has doubled" (
  hashes: List<u32>,
) {
  var postings = Postings.new(), model = Map<u32, List<Place>>()
  for document in 0..20 {
    for at, hash in hashes {
      place = Place { document: u32(document), at: u32(at) }
      postings.add(hash, place)
      model.get_or_insert(hash, []).push(place)
    }
  }

  for hash, places in model {
    expect postings.find(hash) == places
    expect model.has(~hash) or postings.find(~hash).is_empty()
  }
}

test "buckets stay short as the table grows" {
  var postings = Postings.new()
  for n in 0..1000 { postings.add(u32(n), Place { document: 0, at: u32(n) }) }
  expect postings.buckets.all(bucket => bucket.size <= max_load)
}
