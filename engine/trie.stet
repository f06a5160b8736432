// A tree of character sequences, in which each node stands for one prefix.

pub const root: Size = 0

pub type Trie { children: Map<(Size, Char), Size> }

pub fn Trie.new() -> Trie { Trie { children: Map() } }

pub fn Trie.node_count(self) -> Int { @children.size + 1 }

pub fn Trie.child(self, node: Size, c: Char) -> Size? { @children.get((node, c)) }

// Returns the node for `node`'s prefix followed by `text`, and adds it if it's new. Two texts get
// the same node exactly when they're equal.
pub fn Trie.extend(edit self, node: Size, text: Str) -> Size {
  var at = node
  for c in text.chars {
    fresh = @node_count()
    at = @children.get_or_insert((at, c), fresh)
  }

  at
}

pub fn Trie.clear(edit self) { @children.clear() }
