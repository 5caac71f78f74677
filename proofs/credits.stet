// Why the first window in the queue gives a token its credit.

part of credits

// Whether the queue has windows from first..end, in order, and each has the earliest holder of all
// that come after the one before it. Any after the last are no earlier than the one that's joining.
spec fn is_queue(
  archive: Archive,
  over: Deque<Held>,
  holders: [Place?],
  first: Int,
  end: Int,
  joining: u32?,
) -> Bool {
  (every j in 0..over.size {
    first <= over[j].start < min(end, holders.size)
      and holders[over[j].start]?.document == over[j].document
      and (every i in 0..j { over[i].start < over[j].start })
      and is_earliest(
        archive,
        over[j].document,
        holders,
        if j == 0 { first } else { over[j - 1].start + 1 },
        end,
      )
  })
    and is_earliest(
      archive,
      joining,
      holders,
      if over.size == 0 { first } else { over[over.size - 1].start + 1 },
      end,
    )
}

// Whether no window in first..end has a holder that's earlier than the document, or any holder if
// there's no document.
spec fn is_earliest(
  archive: Archive,
  document: u32?,
  holders: [Place?],
  first: Int,
  end: Int,
) -> Bool {
  every start in max(first, 0)..min(end, holders.size) {
    if holders[start] is some(place) {
      document is some(number) and is_no_later(archive.documents, number, place.document)
    }
  }
}

// Whether the credit goes to the earliest holder of a window over the token, if there's any.
spec fn is_earliest_over(archive: Archive, credit: u32?, holders: [Place?], at: Int) -> Bool {
  first = max(at - archive.scheme.window_length + 1, 0)
  end = min(at + 1, holders.size)
  (credit is none or any start in first..end { holders[start]?.document == credit })
    and is_earliest(archive, credit, holders, first, end)
}

proof fn earliest_are_credits(
  archive: Archive,
  credits: [u32?],
  holders: [Place?],
  query: [u32],
  only: Int?,
) {
  require are_holders(archive, holders, query, only), credits.size == query.size
  require every at in 0..query.size { is_earliest_over(archive, credits[at], holders, at) }
  claim are_credits(archive, credits, query, only)
}
