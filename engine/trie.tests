test "texts share a node exactly when they're equal" (first: Text, second: Text, other: Text) {
  var trie = Trie.new()
  halfway = trie.extend(root, first)
  joined = trie.extend(halfway, second)
  expect trie.extend(root, first + second) == joined
  expect (trie.extend(root, other) == joined) == (other == first + second)
}
