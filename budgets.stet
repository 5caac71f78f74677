// Decides how to find the windows whose fingerprints have one hash. No answer depends on it.
//
// Matching each span with each hit is usually quickest. But padding and stock phrases have many of
// both, and then it's quicker to scan: to put the query's windows in a table, and read the text
// around the hits once. So matching gives up once it has taken longer than a scan would have to
// get as far. A hash that it gives up on is *crowded*.

import ./matches { Match }
import ./postings { Place }
import ./winnow { Fingerprint, Scheme }

// What each step costs, in rough nanoseconds.

// In a scan: a token of the query, a token of a source, and a hit.
const table_cost = 40.0
const scan_cost = 3.0
const sort_cost = 20.0

// In matching: a hit, a look at two tokens by it, a token that's read in a row with others, and a
// window that's found.
const hit_cost = 1.0
const look_cost = 6.0
const token_cost = 0.5
const window_cost = 2.0

// Every span is matched with this many hits before any goes on, so that their tokens are fetched
// from memory just once.
pub const batch_size = 128

pub type Budget { left: F64 }

// Returns none if it would take longer than a scan just to group the fingerprints by their spans.
pub fn Budget.of(scheme: Scheme, prints: [Fingerprint], hits: Size) -> Budget? {
  var table = 0.0, grouping = 0.0, end = 0
  for print in prints {
    // The table only has the windows, which are far fewer than the tokens if fragments are long.
    tokens = F64(print.end - max(print.start, end))
    table += table_cost * min(tokens, 2.0 * F64(scheme.width()))
    grouping += token_cost * F64(print.end - print.start)
    end = print.end
  }

  if grouping > table + sort_cost * F64(hits) { none } else { Budget { left: table } }
}

// Adds the time to scan around the hits, and pays for each span to go through them.
pub fn Budget.start_batch(edit self, scheme: Scheme, hits: [Place], spans: Size) {
  require hits.size <= batch_size

  // A scan reads the tokens once where the hits' windows overlap. None is longer than a document.
  reach = min(scheme.window_length, 1 << 32) + min(scheme.width(), 1 << 32)
  var tokens = reach
  for i in 1..hits.size {
    gap = Int(hits[i].at) - hits[i - 1].at
    tokens += if hits[i].document == hits[i - 1].document and 0 <= gap < reach {
      gap
    } else {
      reach
    }
  }

  @left += scan_cost * F64(tokens) + (sort_cost - hit_cost * F64(spans)) * F64(hits.size)
}

pub fn Budget.pay_for_look(edit self) { @left -= look_cost }

pub fn Budget.pay_for_match(edit self, found: Match, length: Int) {
  tokens = F64(found.size())
  @left -= look_cost + token_cost * tokens + window_cost * max(tokens - F64(length) + 1.0, 0.0)
}

pub fn Budget.is_spent(self) -> Bool { @left < 0.0 }
