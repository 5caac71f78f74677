// Why the walk accounts for every place that has a window of the query.

part of walk

// Whether a keeper is true, and accounts for each place that has the window.
spec fn is_complete<K: Keeper>(archive: Archive, keeper: K, window: [u32], only: Int?) -> Bool {
  keeper.is_true(archive, window, only) and every number, document in archive.documents {
    every from in 0..document.tokens.size {
      if is_searched(number, only) and occurs_at(document.tokens, from, window) {
        keeper.accounts_for(archive, number, from)
      }
    }
  }
}

// Whether each keeper still accounts for all that it did.
spec fn forget_nothing<K: Keeper>(archive: Archive, keepers: [K], before: [K]) -> Bool {
  keepers.size == before.size and every i in 0..keepers.size {
    every document: Int {
      every at: Int {
        if before[i].accounts_for(archive, document, at) {
          keepers[i].accounts_for(archive, document, at)
        }
      }
    }
  }
}

// What the hits of one span do to its keepers.

// Whether there's a keeper for each window, and each is true.
spec fn are_true<K: Keeper>(archive: Archive, keepers: [K], tokens: [u32], only: Int?) -> Bool {
  length = archive.scheme.window_length
  keepers.size == max(tokens.size - length + 1, 0) and every start in 0..keepers.size {
    keepers[start].is_true(archive, tokens[start..start + length], only)
  }
}

spec fn are_complete<K: Keeper>(archive: Archive, keepers: [K], tokens: [u32], only: Int?) -> Bool {
  length = archive.scheme.window_length
  keepers.size == max(tokens.size - length + 1, 0) and every start in 0..keepers.size {
    is_complete(archive, keepers[start], tokens[start..start + length], only)
  }
}

// Whether the match's place is accounted for in each window that it fills.
spec fn account_for_match<K: Keeper>(
  archive: Archive,
  keepers: [K],
  span: Span,
  found: Match,
) -> Bool {
  found.is_in(span)
    and found.hit.document < archive.documents.size
    and every start in 0..keepers.size {
      if found.start <= start <= found.end - archive.scheme.window_length {
        keepers[start].accounts_for(archive, found.hit.document, found.hit.at - span.at + start)
      }
    }
}

// Whether the window at query[start] is in the source, with query[at] lined up with source[from].
spec fn lines_up(source: [u32], from: Int, query: [u32], at: Int, start: Int, length: Int) -> Bool {
  0 <= start <= at < start + length <= query.size
    and occurs_at(source, from - (at - start), query[start..start + length])
}

// Whether the hit's place is accounted for in each window that it has.
spec fn account_for_hit<K: Keeper>(archive: Archive, keepers: [K], span: Span, hit: Place) -> Bool {
  length = archive.scheme.window_length
  hit.document < archive.documents.size and every start in 0..keepers.size {
    if lines_up(
      archive.documents[hit.document].tokens,
      hit.at,
      span.tokens,
      span.at,
      start,
      length,
    ) {
      keepers[start].accounts_for(archive, hit.document, hit.at - span.at + start)
    }
  }
}

// Whether the seeker's keepers are true, and account for the matches that it knows.
spec fn is_sound<K: Keeper>(archive: Archive, seeker: Seeker<K>, only: Int?) -> Bool {
  span = seeker.span
  archive.scheme.is_chosen(span.hash, span.at, span.tokens)
    and are_true(archive, seeker.keepers, span.tokens, only)
    and (every best in seeker.known { account_for_match(archive, seeker.keepers, span, best) })
    and if seeker.whole is some(best) {
      best.document < archive.documents.size and every start in 0..seeker.keepers.size {
        seeker.keepers[start].accounts_for(archive, best.document, best.at - span.at + start)
      }
    }
}

spec fn has_matched<K: Keeper>(
  archive: Archive,
  seeker: Seeker<K>,
  before: Seeker<K>,
  hits: [Place],
  only: Int?,
) -> Bool {
  seeker.span == before.span
    and seeker.repeats == before.repeats
    and is_sound(archive, seeker, only)
    and every hit in hits { account_for_hit(archive, seeker.keepers, seeker.span, hit) }
}

proof fn hits_are_enough<K: Keeper>(
  archive: Archive,
  keepers: [K],
  span: Span,
  hits: [Place],
  only: Int?,
) {
  spec length = archive.scheme.window_length

  require archive.scheme.is_chosen(span.hash, span.at, span.tokens)
  require are_true(archive, keepers, span.tokens, only), archive.are_hits(hits, span.hash, only)
  require every hit in hits { account_for_hit(archive, keepers, span, hit) }

  claim are_complete(archive, keepers, span.tokens, only)

  prove every start in 0..keepers.size {
    every number, document in archive.documents {
      every from in 0..document.tokens.size {
        if is_searched(number, only)
            and occurs_at(document.tokens, from, span.tokens[start..start + length]) {
          keepers[start].accounts_for(archive, number, from)
        }
      }
    }
  } by {
    window_has_hit(archive, hits, only, number, from, span.tokens[start..start + length])
  }
}

// What a scan does to the keepers of a table's windows.

// Whether there's a keeper for each number, and each is true of that number's window.
spec fn are_true_by_number<K: Keeper>(
  archive: Archive,
  keepers: [K],
  table: WindowTable,
  only: Int?,
) -> Bool {
  length = archive.scheme.window_length
  keepers.size == table.starts.size and every number, start in table.starts {
    start + length <= table.tokens.size
      and keepers[number].is_true(archive, table.tokens[start..start + length], only)
  }
}

// Whether each window of the region that's in the table has its place accounted for.
spec fn account_for_region<K: Keeper>(
  archive: Archive,
  keepers: [K],
  table: WindowTable,
  region: Region,
) -> Bool {
  length = archive.scheme.window_length
  region.is_in(archive.documents) and every from in region.start..=region.end - length {
    every number in 0..keepers.size {
      if table.stands_for(number, archive.documents[region.document].tokens[from..from + length]) {
        keepers[number].accounts_for(archive, region.document, from)
      }
    }
  }
}

proof fn scan_is_enough<K: Keeper>(
  archive: Archive,
  keepers: [K],
  table: WindowTable,
  regions: [Region],
  hashes: Set<u32>,
  only: Int?,
  known: Int,
  window: [u32],
) {
  require table.scheme == archive.scheme, table.stands_for(known, window)
  require hashes.has(archive.scheme.chosen_hash(window)),
    are_regions(archive, regions, hashes, only)
  require are_true_by_number(archive, keepers, table, only)
  require every region in regions { account_for_region(archive, keepers, table, region) }
  claim is_complete(archive, keepers[known], window, only)

  prove every number, document in archive.documents {
    every from in 0..document.tokens.size {
      if is_searched(number, only) and occurs_at(document.tokens, from, window) {
        is_in_region(archive, regions, number, window, from)
          and keepers[known].accounts_for(archive, number, from)
      }
    }
  }
}

// How the spans' answers add up to the query's.

// Whether each of a fingerprint's windows has its answer.
spec fn is_settled<K: Keeper>(
  archive: Archive,
  answers: [K.Answer],
  query: [u32],
  print: Fingerprint,
  only: Int?,
) -> Bool {
  every start in print.start..=print.end - archive.scheme.window_length {
    is_answer_at<K>(archive, answers, query, start, only)
  }
}

// Whether each answer that changed is now right.
spec fn only_settled<K: Keeper>(
  archive: Archive,
  before: [K.Answer],
  answers: [K.Answer],
  query: [u32],
  only: Int?,
) -> Bool {
  answers.size == before.size and every start in 0..answers.size {
    identical(answers[start], before[start])
      or is_answer_at<K>(archive, answers, query, start, only)
  }
}
