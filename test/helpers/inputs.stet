// The inputs that more than one script uses.

import random
import ./texts { drawn_tokens, numbers }
import ./trials { Trial }

// The guaranteed lengths at which stock text is drawn.
pub const lengths = [12, 50, 100, 200, 500, 1000, 3000]

// Every line is "lot N was sold at public auction to the highest bidder for N dollars". So they all
// have the same fragments, with different numbers around them.
pub fn auction_records() -> Trial {
  var rng = random.new(1)
  documents = List.filled_by(1000, _ => auction_lines(edit rng, 70))
  query = auction_lines(edit rng, 7000)
  Trial { title: "auction records", guaranteed_length: 12, documents, queries: [query] }
}

fn auction_lines(edit rng: random.Rng, count: Int) -> List<Int> {
  var words = List<Int>()
  for _ in 0..count {
    words.extend([-1, rng.below(100_000), -2, -3, -4, -5, -6, -7, -8, -9, -10, -11])
    words.extend([rng.below(100_000), -12])
  }

  words
}

pub fn against_one(title: Str, source: [Int], take queries: List<List<Int>>) -> Trial {
  Trial { title, guaranteed_length: 12, documents: [source], queries }
}

// Every row is "0 , 0 , 0 , 0 , N ,".
pub fn sparse_rows() -> Trial {
  var rng = random.new(1)
  tables = List.filled_by(2, _ => {
    drawn_tokens(edit rng, 40_000, 100_000).flat_map(n => [0, -1, 0, -1, 0, -1, 0, -1, n, -1])
  })

  against_one("sparse rows", tables[0], [tables[1]])
}

pub fn zeros() -> Trial {
  source = List.filled(12, 0) + [1] + List.filled(200_000, 0)
  against_one("zeros", source, [List.filled(500_000, 0)])
}

// The source has one text twice, with a different ending each time.
pub fn long_repeat() -> Trial {
  var rng = random.new(1)
  text = drawn_tokens(edit rng, 200_000, 50_000)
  against_one("long repeat", text + [-1] + text + [-2], [text + [-2]])
}

// The query is the earliest document, so a search can pass over the others' hits, and a list or a
// comparison can't. The form's text is a little shorter or a little longer than a window.
pub fn filled_forms(form_size: Size, count: Size) -> Trial {
  var rng = random.new(1)
  query = forms(edit rng, form_size, 40)
  others = List.filled_by(count, _ => forms(edit rng, form_size, 10_000 / count))
  Trial {
    title: "forms of {form_size} in {count.with_noun("document", "documents")}",
    guaranteed_length: 200,
    documents: [query] + others,
    dates: :all_the_same,
    queries: List.filled(10, query),
  }
}

fn forms(edit rng: random.Rng, form_size: Size, count: Size) -> List<Int> {
  List
    .filled_by(count, _ => numbers(-form_size, form_size) + drawn_tokens(edit rng, 3, 1_000_000))
    .join([])
}

// A text that goes through a pattern again and again, with one token in every `gap` changed to one
// of `variety` others. That gives tables of zeros, forms, edited reprints and small alphabets.
data Form { pattern: List<Int>, gap: Int, variety: Int }

fn Form.text(self, edit rng: random.Rng, size: Size) -> List<Int> {
  List.filled_by(size, at => {
    if rng.below(@gap) == 0 { -1 - rng.below(@variety) } else { @pattern[at % @pattern.size] }
  })
}

pub fn drawn_trial(seed: Int, max_length: Int, declarations: Size) -> Trial {
  var rng = random.new(seed)
  guaranteed_length = rng.between(4, max_length)
  fragment_length = rng.between(1, guaranteed_length)
  form = Form {
    pattern: List.filled_by(1 << rng.below(8), _ => rng.below(50)),
    gap: rng.between(1, guaranteed_length),
    variety: 1 << rng.below(16),
  }

  Trial {
    title: "seed {seed} (lengths {guaranteed_length} and {fragment_length}, "
      + "pattern of {form.pattern.size}, gap {form.gap}, variety {form.variety}, "
      + "{declarations} declarations)",
    guaranteed_length,
    fragment_length,
    documents: List.filled_by(200, _ => form.text(edit rng, 1000)),
    queries: [form.text(edit rng, 50_000)],
    declarations: List.filled_by(declarations, _ => {
      size = rng.between(1, 2 * guaranteed_length)
      form.text(edit rng, size)
    }),
  }
}
