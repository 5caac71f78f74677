// Finds each whole use of any of a set of phrases, in one pass however many there are.
//
// This is Aho and Corasick's search. Adding a phrase can change any node's link, so each search
// works out the links for itself, and just for the nodes that it reaches.

part proofs/phrases

import ./runs { lends, shares }

// From a node and a token to the next node.
type Edges = Map<(Size, u32), Size>

// A trie, whose nodes are numbered from the root, which is 0.
pub type Phrases {
  children: Edges,
  ends_phrase: List<Bool>,

  // The tokens that lead to each node, and the phrases that were added. These take no memory.
  paths: ProofOnly<List<List<u32>>>,
  pub readonly added: ProofOnly<List<List<u32>>>,
}
  claim is_trie(@children, @paths) and @paths.size == @ends_phrase.size

  claim every node, path in @paths { path.size <= node }

  // The marked nodes are those of the phrases, and no others.
  claim every node in 0..@paths.size {
    if @ends_phrase[node] { @added.has(@paths[node]) }
  }

  claim every phrase in @added {
    node_of(@children, phrase) is some(node) and node < @paths.size and @ends_phrase[node]
  }

pub fn Phrases.new() -> Phrases {
  claim result.added.is_empty()

  Phrases { children: Map(), ends_phrase: [false], paths: proof_only([[]]), added: proof_only([]) }
}

pub fn Phrases.add(edit self, phrase: [u32]) {
  claim @added == old @added + [phrase]

  var node: Size = 0
  for at, token in phrase {
    invariant is_trie(@children, @paths) and @paths.size == @ends_phrase.size
    invariant node < @paths.size and @paths[node] == phrase[..at]
    invariant node_of(@children, phrase[..at]) == node
    invariant has_edges_of(@children, old @children)
    invariant every i, path in @paths { path.size <= i }
    invariant old @paths.size <= @paths.size and every i in 0..@paths.size {
      if i < old @paths.size {
        @paths[i] == (old @paths)[i] and @ends_phrase[i] == (old @ends_phrase)[i]
      } else {
        not @ends_phrase[i]
      }
    }

    spec before = @children
    if not @children.has((node, token)) {
      @children[(node, token)] = @ends_phrase.size
      @ends_phrase.push(false)
      @paths = proof_only(@paths + [phrase[..at + 1]])
    }

    proof keeps_node(@children, before, phrase[..at])
    node = @children[(node, token)]
  }

  @ends_phrase[node] = true
  @added = proof_only(@added + [phrase])
  prove every other in old @added {
    node_of(@children, other) == node_of(old @children, other)
  } by {
    keeps_node(@children, old @children, other)
  }
}

// Returns whether each token of the query is inside a whole phrase.
pub fn Phrases.marks(self, query: [u32]) -> List<Bool> {
  claim result.size == query.size
  claim every at in 0..query.size {
    result[at] == any phrase in @added { lends(phrase, query, at, phrase.size) }
  }

  var marks = List.filled(query.size, false)
  if @children.is_empty() { return marks }

  // `start` is the least of the starts of the phrases that end here or later.
  var start = query.size
  sizes = @longest_at_each(query)
  for at, size in reverse sizes {
    invariant marks.size == query.size
      and (every end in at..query.size { start <= end + 1 - sizes[end] })
    invariant start == query.size or any end in at..query.size { start == end + 1 - sizes[end] }
    invariant every i in at..query.size { marks[i] == is_in_longest(sizes, i) }

    start = min(start, at + 1 - size)
    marks[at] = start <= at
  }

  prove every at in 0..query.size {
    is_in_longest(sizes, at) == any phrase in @added { lends(phrase, query, at, phrase.size) }
  } by {
    longest_are_enough(@added, query, sizes, at)
  }

  marks
}

// A node has `size` tokens. `shorter` is the node that has the most of its last tokens, short of
// all of them, and `phrase` is the size of the longest phrase that it ends with.
data Link { size: Size, shorter: Size, phrase: Size }

type Links = Map<Size, Link>

// Returns the size of the longest phrase that ends with each token, or 0 if none does.
fn Phrases.longest_at_each(self, query: [u32]) -> List<Size> {
  claim result.size == query.size
  claim every at in 0..query.size { result[at] == longest_phrase(@added, query[..at + 1]) }

  var links: Links = Map(), node: Size = 0, sizes = List<Size>.filled(query.size, 0)
  links[0] = Link { size: 0, shorter: 0, phrase: 0 }
  for at, token in query {
    invariant @are_links(links) and links.has(node) and @paths[node] == tail(@children, query[..at])

    proof tail_goes_on(@children, query[..at], token)
    node = @step(edit links, node, token)
    proof phrase_is_in_tail(self, query[..at + 1])
    if node != 0 { sizes[at] = links[node].phrase }
  }

  sizes
}

// Returns the node that has the most of the last tokens, when the token follows those of `from`.
fn Phrases.step(self, edit links: Links, from: Size, token: u32) -> Size {
  proved require @are_links(links) and links.has(from)
  claim @are_links(links) and links.has(result)
  claim @paths[result] == tail(@children, @paths[from] + [token])

  // Each shorter node that goes on with the token gives the link of the one before it. So this goes
  // on until it finds one that has its link already, and keeps the others with their sizes.
  var unlinked = List<(Size, Size)>(), node = from, next: Size = 0
  var longer = @ends_phrase.size
  spec whole = @paths[from] + [token]
  loop {
    decreases longer
    invariant links.has(node) and links[node].size < longer
    invariant next == 0 and @are_unlinked(unlinked, whole)
    invariant tail(@children, @paths[node] + [token]) == @tail_after(unlinked, unlinked.size, whole)

    proof tail_of_step(self, links, node, token)
    if @children.get((node, token)) is some(child) {
      if links.has(child) {
        next = child
        break
      }

      prove links[node].size + 1 == @paths[child].size <= child
      unlinked.push((child, links[node].size + 1))
    }

    if node == 0 { break }
    link = links[node]

    // With this, `stet add` can see that the loop ends without using the claims.
    if link.size >= longer { never }
    longer = link.size
    node = link.shorter
  }

  for at, (child, size) in reverse unlinked {
    invariant @are_links(links) and links.has(next)
    invariant @paths[next] == @tail_after(unlinked, at, whole)

    proof phrase_of_node(self, child, next)
    phrase = if @ends_phrase[child] { size } else { links[next].phrase }
    links[child] = Link { size, shorter: next, phrase }
    next = child
  }

  next
}

// The claims are written in terms of these definitions, which are never compiled.

spec fn is_trie(children: Edges, paths: [[u32]]) -> Bool {
  paths.size > 0 and paths[0].is_empty() and every edge, child in children {
    edge.0 < paths.size and child < paths.size and paths[child] == paths[edge.0] + [edge.1]
  }
}

// The node that the tokens lead to from the root.
spec fn node_of(children: Edges, tokens: [u32]) -> Size? {
  last = tokens.last() else return 0
  parent = node_of(children, tokens[..tokens.size - 1]) else return none
  children.get((parent, last))
}

spec fn has_edges_of(children: Edges, before: Edges) -> Bool {
  every edge, child in before { children.get(edge) == child }
}

proof fn keeps_node(children: Edges, before: Edges, tokens: [u32]) {
  require has_edges_of(children, before)
  claim if node_of(before, tokens) is some(node) { node_of(children, tokens) == node }

  if tokens.size > 0 { keeps_node(children, before, tokens[..tokens.size - 1]) }
}
