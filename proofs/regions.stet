// Why the regions around a hash's hits have all of its windows.

part of regions

// Each window, or an earlier copy of it, was posted under its hash, so there's a region around it.
proof fn regions_are_enough(
  archive: Archive,
  regions: [Region],
  hits: [Place],
  hashes: Set<u32>,
  only: Int?,
) {
  require every hash in hashes { archive.has_hits(hits, hash, only) }
  require every hit in hits { are_around(regions, hit, archive.documents, archive.scheme) }

  require every region in regions {
    region.is_in(archive.documents) and is_searched(region.document, only)
  }

  claim are_regions(archive, regions, hashes, only)

  length = archive.scheme.window_length
  prove every number, document in archive.documents {
    every from in 0..=document.tokens.size - length {
      if is_searched(number, only)
          and hashes.has(archive.scheme.chosen_hash(document.tokens[from..from + length])) {
        is_in_region(archive, regions, number, document.tokens[from..from + length], from)
      }
    }
  } by {
    window = document.tokens[from..from + length]
    window_has_hit(archive, hits, only, number, from, window)
  }
}
