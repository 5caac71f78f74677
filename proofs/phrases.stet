// Why following the links finds the longest phrase that ends at each token.

part of phrases

// The most of the last tokens that lead to a node.
spec fn tail(children: Edges, tokens: [u32]) -> [u32] {
  claim result.size <= tokens.size and node_of(children, result) is not none

  if tokens.is_empty() or node_of(children, tokens) is not none {
    tokens
  } else {
    tail(children, tokens[1..])
  }
}

// The size of the longest phrase that the tokens end with, or 0 if there's none.
spec fn longest_phrase(added: [[u32]], tokens: [u32]) -> Int {
  claim 0 <= result <= tokens.size and (result == 0 or added.has(tokens[tokens.size - result..]))
  claim every from in 0..tokens.size - result { not added.has(tokens[from..]) }

  if tokens.is_empty() or added.has(tokens) {
    tokens.size
  } else {
    longest_phrase(added, tokens[1..])
  }
}

spec fn Phrases.is_node(self, node: Int) -> Bool {
  0 <= node < @paths.size and node_of(@children, @paths[node]) == node
}

spec fn Phrases.are_links(self, links: Links) -> Bool {
  links.has(0) and every node, link in links {
    @is_node(node)
      and link.size == @paths[node].size
      and link.phrase == longest_phrase(@added, @paths[node])
      and (node == 0
        or (link.size > 0
          and links.has(link.shorter)
          and link.shorter < @paths.size
          and @paths[link.shorter] == tail(@children, @paths[node][1..])))
  }
}

// The longest tail of `whole` that's shorter than the first `count` of the nodes.
spec fn Phrases.tail_after(self, nodes: [(Size, Size)], count: Int, whole: [u32]) -> [u32] {
  (node, _) = nodes.get(count - 1) else return tail(@children, whole)
  if node < @paths.size and @paths[node].size > 0 { tail(@children, @paths[node][1..]) } else { [] }
}

// Whether these are the longest few tails of `whole`, each with its size.
spec fn Phrases.are_unlinked(self, nodes: [(Size, Size)], whole: [u32]) -> Bool {
  every i in 0..nodes.size {
    @is_node(nodes[i].0)
      and 0 < nodes[i].1 == @paths[nodes[i].0].size
      and @paths[nodes[i].0] == @tail_after(nodes, i, whole)
  }
}

// Tokens that are too early to be in a node can't be in one once another follows.
proof fn tail_goes_on(children: Edges, tokens: [u32], token: u32) {
  claim tail(children, tokens + [token]) == tail(children, tail(children, tokens) + [token])

  if tokens.size > 0 and node_of(children, tokens) is none {
    tail_goes_on(children, tokens[1..], token)
  }
}

proof fn tail_of_step(phrases: Phrases, links: Links, node: Size, token: u32) {
  require phrases.are_links(links), links.has(node)

  spec children = phrases.children
  spec tokens = phrases.paths[node] + [token]
  spec rest = if node == 0 {
    []
  } else {
    tail(children, phrases.paths[links[node].shorter] + [token])
  }

  claim tail(children, tokens[1..]) == rest
  claim if children.get((node, token)) is some(child) {
    phrases.is_node(child) and phrases.paths[child] == tokens and tail(children, tokens) == tokens
  } else {
    tail(children, tokens) == rest
  }

  if node != 0 { tail_goes_on(children, phrases.paths[node][1..], token) }
}

// Every phrase has a node, so none is longer than the tail.
proof fn phrase_is_in_tail(phrases: Phrases, tokens: [u32]) {
  claim longest_phrase(phrases.added, tokens)
    == longest_phrase(phrases.added, tail(phrases.children, tokens))

  if tokens.size > 0 { phrase_is_in_tail(phrases, tokens[1..]) }
}

proof fn phrase_of_node(phrases: Phrases, node: Size, shorter: Size) {
  require phrases.is_node(node), phrases.paths[node].size > 0, shorter < phrases.paths.size
  require phrases.paths[shorter] == tail(phrases.children, phrases.paths[node][1..])
  claim longest_phrase(phrases.added, phrases.paths[node])
    == if phrases.ends_phrase[node] {
      phrases.paths[node].size
    } else {
      longest_phrase(phrases.added, phrases.paths[shorter])
    }

  phrase_is_in_tail(phrases, phrases.paths[node][1..])
}

// Whether the longest phrase that ends at some token goes back as far as this one.
spec fn is_in_longest(sizes: [Size], at: Int) -> Bool {
  any end in max(at, 0)..sizes.size { end + 1 - sizes[end] <= at }
}

// A shorter phrase that ends at a token is inside the longest.
proof fn longest_are_enough(added: [[u32]], query: [u32], sizes: [Size], at: Int) {
  require sizes.size == query.size, 0 <= at < query.size
  require every end in 0..query.size { sizes[end] == longest_phrase(added, query[..end + 1]) }
  claim is_in_longest(sizes, at) == any phrase in added { lends(phrase, query, at, phrase.size) }

  prove every end in at..query.size {
    if end + 1 - sizes[end] <= at {
      any phrase in added { lends(phrase, query, at, phrase.size) }
    }
  }

  prove every phrase in added {
    every start in 0..=at {
      if at < start + phrase.size and shares(phrase, query, start, phrase.size) {
        query[..start + phrase.size][start..] == phrase
          and sizes[start + phrase.size - 1] >= phrase.size
          and is_in_longest(sizes, at)
      }
    }
  }
}
