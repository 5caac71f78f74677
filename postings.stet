// A table from each fingerprint's hash to the places that have it.
//
// Most hashes have one place, so a Map with a list for each would be mostly overhead. Here about a
// dozen places share a list, which takes a third of the memory.

// A token's position in the archive. Documents are numbered in the order they were added.
pub data Place { document: u32, at: u32 }

// A Place has room for this many documents, and this many tokens in each.
pub const max_documents = 1 << 32
pub const max_tokens = 1 << 32

type Posting { hash: u32, place: Place }

// The table doubles when its buckets have this many postings on average.
const max_load = 16

pub type Postings { buckets: List<List<Posting>>, pub readonly size: Size }
  where buckets.size > 0 and size <= buckets.size * max_load

pub fn Postings.new() -> Postings {
  claim every hash: u32 {
    every place: Place { not result.has(hash, place) }
  }

  Postings { buckets: [[]], size: 0 }
}

pub fn Postings.add(edit self, hash: u32, place: Place) {
  claim @has(hash, place)
  claim every other_hash: u32 {
    every other: Place {
      (other_hash == hash and other == place)
        or @has(other_hash, other) == (old self).has(other_hash, other)
    }
  }

  if @size >= @buckets.size * max_load { @buckets = doubled(@buckets) }
  @buckets[hash % @buckets.size].push(Posting { hash, place })
  @size += 1
}

pub fn Postings.find(self, hash: u32) -> List<Place> {
  claim every place: Place { result.has(place) == @has(hash, place) }

  @buckets[hash % @buckets.size].filter_map(posting => if posting.hash == hash {
    posting.place
  } else {
    none
  })
}

fn doubled(buckets: [List<Posting>]) -> List<List<Posting>> {
  require buckets.size > 0
  claim result.size == 2 * buckets.size
  claim every posting: Posting { is_filed(result, posting) == is_filed(buckets, posting) }

  size = 2 * buckets.size
  List.filled_by(size, i => buckets[i % buckets.size].filter(posting => posting.hash % size == i))
}

pub spec fn Postings.has(self, hash: u32, place: Place) -> Bool {
  is_filed(@buckets, Posting { hash, place })
}

spec fn is_filed(buckets: [List<Posting>], posting: Posting) -> Bool {
  buckets.size > 0 and buckets[posting.hash % buckets.size].has(posting)
}
