test "nodes are spelled and compared as their texts are" (stem: Text, first: Text, second: Text) {
  var texts = OrderedTrie.new()
  (left, right) = (texts.extend(root, stem + first), texts.extend(root, stem + second))
  expect texts.spelling(right) == stem + second
  expect texts.precedes(left, right) == (first < second)
  expect texts.precedes(right, left) == (second < first)
  expect texts.is_prefix(left, right) == second.starts_with(first)
  expect texts.is_prefix(right, left) == first.starts_with(second)
}
