// Indexes a document: posts its fingerprints, so that a query can find each of its windows, and
// works out its forks. Adding a document and extending one both come down to this.

part proofs/indexing

import ./copies
import ./forks { Forks }
import ./postings { Place, Postings, max_tokens }
import ./runs { is_first_copy, occurs_at }
import ./winnow { Fingerprint, Scheme }

// Posts what a document's new windows need, and returns the forks of all its tokens. `old_windows`
// is how many of its windows were indexed by earlier calls.
pub fn index(
  edit postings: Postings,
  scheme: Scheme,
  document: u32,
  tokens: [u32],
  old_windows: Size,
) -> Forks {
  proved require tokens.size <= max_tokens and old_windows <= scheme.window_count(tokens.size)
  proved require are_findable(scheme, postings, document, tokens, old_windows)
  claim is_indexed(scheme, postings, document, tokens)
  claim only_gained(old postings, postings, document, tokens.size)
  claim result.are_complete(tokens, scheme.window_length, tokens.size)

  prints = scheme.fingerprints(tokens)
  recurring = copies.recurring_hashes(prints)
  if tokens.size <= scheme.window_length or recurring.is_empty() {
    proof copies.copies_recur(scheme, tokens, prints, recurring)
    post_without_repeats(
      edit postings,
      proof_only(scheme),
      document,
      proof_only(tokens),
      prints,
      old_windows,
    )
    return Forks.empty()
  }

  firsts = copies.first_copies(scheme, tokens, prints, recurring)
  post_with_repeats(edit postings, scheme, document, tokens, prints, firsts, old_windows)
  Forks.of(tokens, scheme.window_length, firsts)
}

// For a document in which no window comes again. Posts each fingerprint that no old window has.
fn post_without_repeats(
  edit postings: Postings,
  scheme: ProofOnly<Scheme>,
  document: u32,
  tokens: ProofOnly<List<u32>>,
  prints: [Fingerprint],
  old_windows: Size,
) {
  proved require tokens.size <= max_tokens and scheme.are_prints_of(prints, tokens)
  proved require has_no_repeats(tokens, scheme.window_length)
  proved require are_findable(scheme, postings, document, tokens, old_windows)
  claim is_indexed(scheme, postings, document, tokens)
  claim only_gained(old postings, postings, document, tokens.size)

  for done, print in prints {
    invariant every i in 0..done { is_posted(scheme, postings, document, prints[i]) }

    if print.start >= old_windows {
      postings.add(print.hash, Place { document, at: u32(print.at) })
    } else {
      prove is_posted(scheme, postings, document, print) by {
        if print.start <= print.end - scheme.window_length {
          first_copy_is_posted(scheme, postings, document, tokens, print, print.start)
        }
      }
    }
  }
}

// For a document in which a window may come again. A query only asks for a window's first copy, so
// this posts each fingerprint that has one of those. But if an old window is such a copy, then its
// fingerprint has been posted already.
fn post_with_repeats(
  edit postings: Postings,
  scheme: Scheme,
  document: u32,
  tokens: [u32],
  prints: [Fingerprint],
  firsts: [u32],
  old_windows: Size,
) {
  proved require tokens.size <= max_tokens and scheme.are_prints_of(prints, tokens)
  proved require copies.are_first_copies(firsts, tokens, scheme.window_length)
  proved require old_windows <= firsts.size
    and are_findable(scheme, postings, document, tokens, old_windows)
  claim is_indexed(scheme, postings, document, tokens)
  claim only_gained(old postings, postings, document, tokens.size)

  for done, print in prints {
    invariant only_gained(old postings, postings, document, tokens.size)

    // A first copy so far has its posting, whether from this call or from an earlier one.
    invariant every i in 0..done {
      are_firsts_posted(scheme, postings, document, firsts, prints[i])
    }

    end = print.end - scheme.window_length + 1
    var start = print.start
    while start < end and firsts[start] != start { start += 1 }
    if old_windows <= start < end {
      postings.add(print.hash, Place { document, at: u32(print.at) })
    } else if start < end {
      proof first_copy_is_posted(scheme, postings, document, tokens, print, start)
    }
  }

  proof firsts_are_enough(scheme, postings, document, tokens, prints, firsts)
}

// The claims are written in terms of these definitions, which are never compiled.

// Whether nothing was lost, and each new posting is in the given document.
pub spec fn only_gained(before: Postings, after: Postings, document: Int, size: Int) -> Bool {
  every hash: u32 {
    every place: Place {
      before.has(hash, place) == after.has(hash, place)
        or (after.has(hash, place) and place.document == document and place.at < size)
    }
  }
}

// Whether the window's hash leads to its fingerprint, in a copy of the window that starts at
// `latest` or before it.
pub spec fn is_findable(
  scheme: Scheme,
  postings: Postings,
  document: Int,
  source: [u32],
  window: [u32],
  latest: Int,
) -> Bool {
  any place: Place {
    postings.has(scheme.chosen_hash(window), place)
      and place.document == document
      and place.at - scheme.choice(window) <= latest
      and occurs_at(source, place.at - scheme.choice(window), window)
  }
}

// Whether each of the first `count` windows can be found.
pub spec fn are_findable(
  scheme: Scheme,
  postings: Postings,
  document: Int,
  source: [u32],
  count: Int,
) -> Bool {
  every start in 0..count {
    start + scheme.window_length <= source.size
      and is_findable(
        scheme,
        postings,
        document,
        source,
        source[start..start + scheme.window_length],
        start,
      )
  }
}

pub spec fn is_indexed(scheme: Scheme, postings: Postings, document: Int, source: [u32]) -> Bool {
  are_findable(scheme, postings, document, source, source.size - scheme.window_length + 1)
}
