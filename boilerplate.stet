// Finds declared boilerplate in a query: the whole of a declaration, or any part of one that has
// the guaranteed length.

import ./archive { Archive }
import ./credits { credits_of }
import ./holders { find_holders }
import ./phrases { Phrases }
import ./postings { max_documents, max_tokens }
import ./runs { is_boilerplate }
import ./winnow { Scheme }

// A declaration is long if it has the guaranteed length. A short one is only marked when it's
// whole.
pub type Boilerplate {
  pub readonly scheme: Scheme,
  long: Archive,
  short: Phrases,
  pub readonly declaration_count: Size,
  pub readonly declarations: ProofOnly<List<List<u32>>>,
} where declaration_count <= max_documents
  claim @declaration_count == @declarations.size
  claim @long.scheme == @scheme and @long.documents.size <= @declarations.size

  // Those two hold the declarations and nothing else.
  claim every tokens in @declarations {
    if tokens.size < @scheme.window_length {
      @short.added.has(tokens)
    } else {
      any document in @long.documents { document.tokens == tokens }
    }
  }

  claim every tokens in @short.added {
    @declarations.has(tokens) and tokens.size < @scheme.window_length
  }
  claim every document in @long.documents {
    @declarations.has(document.tokens) and document.tokens.size >= @scheme.window_length
  }

pub fn Boilerplate.new(scheme: Scheme) -> Boilerplate {
  claim result.scheme == scheme and result.declarations.is_empty()

  Boilerplate {
    scheme,
    long: Archive.new(scheme),
    short: Phrases.new(),
    declaration_count: 0,
    declarations: proof_only([]),
  }
}

pub fn Boilerplate.declare(edit self, take tokens: List<u32>) {
  proved require @declaration_count < max_documents and tokens.size <= max_tokens
  claim @scheme == old @scheme
  claim @declarations == old @declarations + [old tokens]

  if tokens.size < @scheme.window_length {
    @short.add(tokens)
  } else {
    // Nobody is credited with boilerplate, so any day will do.
    _ = @long.add(0, tokens)
  }

  @declaration_count += 1
  @declarations = proof_only(@declarations + [old tokens])
}

// Returns whether each token of the query is boilerplate.
pub fn Boilerplate.marks(self, query: [u32]) -> List<Bool> {
  claim result.size == query.size
  claim every at in 0..query.size {
    result[at] == is_boilerplate(@declarations, query, at, @scheme.window_length)
  }

  in_short = @short.marks(query)
  if @long.documents.is_empty() { return in_short }

  credits = credits_of(@long, query, find_holders(@long, query), proof_only(none))
  List.filled_by(query.size, at => in_short[at] or credits[at] is not none)
}
