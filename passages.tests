// No search's answer depends on the scheme, so only a look inside can tell that it's the right one.

test "the fragment length is the one that's given, or else half, rounded up" {
  expect PassageIndex<u8>.new(12, 3).archive.scheme.fragment_length == 3
  expect PassageIndex<u8>.new(12).archive.scheme.fragment_length == 6
  expect PassageIndex<u8>.new(5).archive.scheme.fragment_length == 3
}

test "a real index uses every bit of its hashes" {
  expect PassageIndex<u8>.new(12).archive.scheme.hash_mask == u32.max_value()
}
