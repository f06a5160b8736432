// A trie whose texts can be compared quickly, however long they are.

import ./trie { Trie, root }

// `jump` is an ancestor. Its distance depends only on `depth`, and is chosen as in a skew binary
// list, so that any ancestor is a logarithmic number of steps away.
data Node { depth: Size, jump: Size }

pub type OrderedTrie { trie: Trie, nodes: List<Node> }

pub fn OrderedTrie.new() -> OrderedTrie {
  OrderedTrie { trie: Trie.new(), nodes: [Node { depth: 0, jump: root }] }
}

pub fn OrderedTrie.clear(edit self) {
  @trie.clear()
  @nodes.truncate(1)
}

// Returns the node for `node`'s text followed by `text`, and adds it if it's new.
pub fn OrderedTrie.extend(edit self, node: Size, text: Str) -> Size {
  last = @trie.extend(node, text)
  for added in @nodes.size..@trie.node_count() {
    parent = @parent(added)
    near = @nodes[parent]
    far = @nodes[near.jump]
    are_even = near.depth - far.depth == far.depth - @nodes[far.jump].depth
    @nodes.push(Node { depth: near.depth + 1, jump: if are_even { far.jump } else { parent } })
  }

  last
}

// Returns the text that a node stands for.
pub fn OrderedTrie.spelling(self, node: Size) -> Text {
  var chars = List<Char>(), at = node
  while at != root {
    (parent, c) = @trie.step_to(at)
    chars.push(c)
    at = parent
  }

  var text = ""
  for c in reverse chars { text.push_char(c) }
  text
}

// Whether the first node's text comes before the second's, in byte order.
pub fn OrderedTrie.precedes(self, first: Size, second: Size) -> Bool {
  var left = @cut_to(first, @nodes[second].depth), right = @cut_to(second, @nodes[first].depth)
  if left == right { return right != second }

  while @parent(left) != @parent(right) {
    jumps = (@nodes[left].jump, @nodes[right].jump)
    (left, right) = if jumps.0 != jumps.1 { jumps } else { (@parent(left), @parent(right)) }
  }

  @trie.step_to(left).1 < @trie.step_to(right).1
}

pub fn OrderedTrie.is_prefix(self, first: Size, second: Size) -> Bool {
  @cut_to(second, @nodes[first].depth) == first
}

// Returns the node for at most the first `depth` characters of a text.
fn OrderedTrie.cut_to(self, node: Size, depth: Size) -> Size {
  var at = node
  while @nodes[at].depth > depth {
    jump = @nodes[at].jump
    at = if @nodes[jump].depth >= depth { jump } else { @parent(at) }
  }

  at
}

fn OrderedTrie.parent(self, node: Size) -> Size { @trie.step_to(node).0 }
