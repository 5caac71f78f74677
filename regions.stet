// Merges the text around many hits into regions, so that a scan reads each token about once.

part proofs/regions

import ./archive { Archive, Document, is_place, is_searched, window_has_hit }
import ./postings { Place }
import ./runs { occurs_at }
import ./winnow { Scheme }

// A document's tokens start..end.
pub data Region { document: u32, start: Size, end: Size }

// A region stops growing at about this many tokens, so that what's made from it fits in a cache.
// Neighbors then overlap by up to two windows, so it also has to have room for several of those.
const full_size = 1 << 14
const full_windows = 16

// Returns regions that have each document's first copy of each window whose fingerprint has one of
// the hashes.
pub fn regions_to_scan(archive: Archive, hashes: Set<u32>, only: Int?) -> List<Region> {
  claim are_regions(archive, result, hashes, only)

  var hits = List<Place>()
  for hash in hashes {
    invariant every hit in hits {
      is_place(archive.documents, hit) and is_searched(hit.document, only)
    }

    hits.append(archive.hits(hash, only))
  }

  hits.sort_by(hit => (hit.document, hit.at))
  found = around(hits, archive.documents, archive.scheme)
  proof regions_are_enough(archive, found, hits, hashes, only)
  found
}

// Returns regions that have each window that a hit's fragment is in. They only overlap much if the
// hits aren't in order.
fn around(hits: [Place], documents: [Document], scheme: Scheme) -> List<Region> {
  proved require every hit in hits { is_place(documents, hit) }
  claim every region in result {
    region.is_in(documents) and any hit in hits { hit.document == region.document }
  }

  claim every hit in hits { are_around(result, hit, documents, scheme) }

  length = scheme.window_length
  var regions = List<Region>()
  for hit in hits {
    start = max(hit.at - (scheme.width() - 1), 0)
    end = min(hit.at, documents[hit.document].tokens.size - length) + length
    if edit regions.last() is some(last) and last.can_take(hit.document, start, length) {
      last.end = max(last.end, end)
    } else {
      regions.push(Region { document: hit.document, start, end })
    }
  }

  regions
}

fn Region.can_take(self, document: u32, start: Size, length: Int) -> Bool {
  size = @end - @start
  document == @document
    and @start <= start <= @end
    and (size < full_size or size / full_windows < length)
}

// The claims are written in terms of these definitions, which are never compiled.

pub spec fn Region.is_in(self, documents: [Document]) -> Bool {
  @document < documents.size and @start <= @end <= documents[@document].tokens.size
}

// Whether each window that has the hit's fragment in it is inside a region.
spec fn are_around(regions: [Region], hit: Place, documents: [Document], scheme: Scheme) -> Bool {
  length = scheme.window_length
  hit.document < documents.size and any region in regions {
    region.document == hit.document
      and region.start <= max(hit.at - (scheme.width() - 1), 0)
      and min(hit.at + length, documents[hit.document].tokens.size) <= region.end
  }
}

// Whether a region has the window in the document, at `latest` or before it.
pub spec fn is_in_region(
  archive: Archive,
  regions: [Region],
  document: Int,
  window: [u32],
  latest: Int,
) -> Bool {
  0 <= document < archive.documents.size and any region in regions {
    region.document == document and any from in region.start..=region.end - window.size {
      from <= latest and occurs_at(archive.documents[document].tokens, from, window)
    }
  }
}

pub spec fn are_regions(archive: Archive, regions: [Region], hashes: Set<u32>, only: Int?) -> Bool {
  length = archive.scheme.window_length
  (every region in regions {
    region.is_in(archive.documents) and is_searched(region.document, only)
  })
    and every number, document in archive.documents {
      every from in 0..=document.tokens.size - length {
        if is_searched(number, only)
            and hashes.has(archive.scheme.chosen_hash(document.tokens[from..from + length])) {
          is_in_region(archive, regions, number, document.tokens[from..from + length], from)
        }
      }
    }
}
