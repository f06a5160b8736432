// A tree of character sequences, in which each node stands for one prefix.

pub const root: Size = 0

pub type Trie { children: Map<(Size, Char), Size> }

pub fn Trie.new() -> Trie { Trie { children: Map() } }

pub fn Trie.node_count(self) -> Int { @children.size + 1 }

pub fn Trie.child(self, node: Size, c: Char) -> Size? { @children.get((node, c)) }

// Where these characters lead from `node`, if the trie has them.
pub spec fn Trie.walk(self, node: Size, chars: [Char]) -> Size? {
  first = chars.first() else return node
  @walk(try @child(node, first), chars[1..])
}

// Whether every step that `earlier` has is still here.
pub spec fn Trie.includes(self, earlier: Trie) -> Bool {
  every key, node in earlier.children { @children.get(key) == node }
}

pub proof fn walks_stay(later: Trie, earlier: Trie, node: Size, chars: [Char]) {
  require later.includes(earlier), earlier.walk(node, chars) is not none
  claim later.walk(node, chars) == earlier.walk(node, chars)
}

pub proof fn walks_begin(trie: Trie, node: Size, first: [Char], rest: [Char]) {
  claim if trie.walk(node, first + rest) is not none { trie.walk(node, first) is not none }

  if first.first() is some(c) and trie.child(node, c) is some(next) {
    walks_begin(trie, next, first[1..], rest)
  }
}

pub proof fn walks_on(trie: Trie, node: Size, chars: [Char], c: Char) {
  claim if trie.walk(node, chars) is some(reached) {
    trie.walk(node, chars + [c]) == trie.child(reached, c)
  }

  if chars.first() is some(first) and trie.child(node, first) is some(next) {
    walks_on(trie, next, chars[1..], c)
  }
}

// Returns the node for `node`'s prefix followed by `text`, and adds it if it's new. Two texts get
// the same node exactly when they're equal.
pub fn Trie.extend(edit self, node: Size, text: Str) -> Size {
  claim @includes(old self) and @walk(node, text.chars.remaining()) == result

  var at = node
  spec var done: [Char] = []
  for c in text.chars {
    invariant done + _rest.chars.remaining() == text.chars.remaining()
    invariant @includes(old self) and @walk(node, done) == at

    spec before = self
    fresh = @node_count()
    at = @children.get_or_insert((at, c), fresh)
    proof walks_stay(self, before, node, done)
    proof walks_on(self, node, done, c)
    spec done += [c]
  }

  at
}

// Returns a node's parent and its last character. Nodes are numbered as they're added.
pub fn Trie.step_to(self, node: Size) -> (Size, Char) { @children.key_at(node - 1) }

pub fn Trie.clear(edit self) { @children.clear() }
