// Decides how to find the windows whose fingerprints have one hash. No answer depends on it.
//
// Comparing each span with each hit is usually quickest. But padding and stock phrases have many of
// both, and then it's quicker to scan: to put the query's windows in a table, and read the text
// around the hits once. So comparing gets the time that a scan would take, and gives up if it's
// using that too fast. A hash that it gives up on is *crowded*.

import ./matches { Match }
import ./postings { Place }
import ./winnow { Fingerprint, Scheme }

// What each step costs, in rough nanoseconds.

// In a scan: a token of the query, a token of a source, and a hit.
const table_cost = 40.0
const scan_cost = 3.0
const sort_cost = 20.0

// In comparing: a hit, a look at two tokens by it, a token that's read in a row with others, and a
// window that's found.
const hit_cost = 1.0
const look_cost = 10.0
const token_cost = 0.5
const window_cost = 2.0

// A span may use the shares of this many later ones, so that one hard span doesn't cause a scan.
const spare_shares = 3.0

pub type Budget { left: F64, share: F64 = 0.0 }

// Returns what's left for comparing once the spans have been grouped, or none if even that would
// take longer than a scan.
pub fn Budget.of(scheme: Scheme, prints: [Fingerprint], hits: [Place]) -> Budget? {
  var left = 0.0, end = 0
  for print in prints {
    left += table_cost * F64(print.end - max(print.start, end))
    left -= token_cost * F64(print.end - print.start)
    end = print.end
  }

  // A scan reads the tokens once where the hits' windows overlap.
  reach = F64(scheme.window_length) + F64(scheme.width())
  for i, hit in hits {
    is_next = i > 0 and hits[i - 1].document == hit.document and hits[i - 1].at <= hit.at
    tokens = if is_next { min(F64(hit.at - hits[i - 1].at), reach) } else { reach }
    left += sort_cost + scan_cost * tokens
  }

  if left < 0.0 { none } else { Budget { left } }
}

pub fn Budget.divide(edit self, spans: Size) {
  @share = @left / (F64(spans) + spare_shares)
  @left = @share * spare_shares
}

pub fn Budget.start_span(edit self, hits: Size) { @left += @share - hit_cost * F64(hits) }

pub fn Budget.pay_for_look(edit self) { @left -= look_cost }

pub fn Budget.pay_for_match(edit self, found: Match, length: Int) {
  tokens = F64(found.size())
  @left -= look_cost + token_cost * tokens + window_cost * max(tokens - F64(length) + 1.0, 0.0)
}

pub fn Budget.is_spent(self) -> Bool { @left < 0.0 }
