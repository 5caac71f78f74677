// Finds declared boilerplate in a query: the whole of a declaration, or any part of one that has
// the guaranteed length.

import ./archive { Archive, max_documents, max_tokens }
import ./runs { is_boilerplate, lends }
import ./winnow { Scheme }

// An Archive finds runs of one length, so there's one for each length that's needed. All the
// declarations of the guaranteed length or more share one.
pub type Boilerplate {
  pub readonly scheme: Scheme,
  archives: Map<Int, Archive>,
  pub readonly declaration_count: Size,
  pub readonly declarations: ProofOnly<List<List<u32>>>,
} where declaration_count <= max_documents
  claim @declaration_count == @declarations.size

  // The archives hold the declarations and nothing else, each under the length that it needs.
  claim every tokens in @declarations {
    tokens.is_empty()
      or (@archives.get(min(tokens.size, @scheme.window_length)) is some(archive)
        and any document in archive.documents { document.tokens == tokens })
  }

  claim every _, archive in @archives { archive.documents.size <= @declarations.size }
  claim every length, archive in @archives {
    archive.scheme.window_length == length and every document in archive.documents {
      @declarations.has(document.tokens)
        and length == min(document.tokens.size, @scheme.window_length)
    }
  }

pub fn Boilerplate.new(scheme: Scheme) -> Boilerplate {
  claim result.scheme == scheme and result.declarations.is_empty()

  Boilerplate { scheme, archives: Map(), declaration_count: 0, declarations: proof_only([]) }
}

pub fn Boilerplate.declare(edit self, take tokens: List<u32>) {
  proved require @declaration_count < max_documents and tokens.size <= max_tokens
  claim @scheme == old @scheme
  claim @declarations == old @declarations + [old tokens]

  if not tokens.is_empty() {
    window_length = min(tokens.size, @scheme.window_length)
    fragment_length = min(window_length, @scheme.fragment_length)
    scheme = Scheme { ..@scheme, fragment_length, window_length }

    // Nobody is credited with boilerplate, so any day will do.
    _ = @archives.get_or_insert(window_length, Archive.new(scheme)).add(0, tokens)
  }

  @declaration_count += 1
  @declarations = proof_only(@declarations + [old tokens])
}

// Returns whether each token of the query is boilerplate.
pub fn Boilerplate.marks(self, query: [u32]) -> List<Bool> {
  claim result.size == query.size
  claim every at in 0..query.size {
    result[at] == is_boilerplate(@declarations, query, at, @scheme.window_length)
  }

  var marks = List.filled(query.size, false)
  for _, archive in @archives {
    invariant every at in 0..query.size {
      if marks[at] {
        is_boilerplate(@declarations, query, at, @scheme.window_length)
      }
    }

    invariant every length, done in @archives {
      _rest.has(length) or every at in 0..query.size {
        if any_lends(done, query, at) { marks[at] }
      }
    }

    credits = archive.credits(query)
    prove every at in 0..query.size { (credits[at] is not none) == any_lends(archive, query, at) }
    for at, credit in credits {
      if credit is not none { marks[at] = true }
    }
  }

  marks
}

spec fn any_lends(archive: Archive, query: [u32], at: Int) -> Bool {
  any document in archive.documents {
    lends(document.tokens, query, at, archive.scheme.window_length)
  }
}
