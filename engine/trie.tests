test "texts share a node exactly when they're equal" (first: Text, second: Text, other: Text) {
  var trie = Trie.new()
  halfway = trie.extend(root, first)
  joined = trie.extend(halfway, second)
  expect trie.extend(root, first + second) == joined
  expect (trie.extend(root, other) == joined) == (other == first + second)
}

test "nodes are spelled and compared as their texts are" (stem: Text, first: Text, second: Text) {
  var trie = Trie.new()
  (left, right) = (trie.extend(root, stem + first), trie.extend(root, stem + second))
  expect trie.spelling(right) == stem + second
  expect trie.precedes(left, right) == (first < second)
  expect trie.precedes(right, left) == (second < first)
  expect trie.is_prefix(left, right) == second.starts_with(first)
  expect trie.is_prefix(right, left) == first.starts_with(second)
}
