// Compiles the shapes of codes into one automaton, with a node for each character of a pattern.
//
//     #       a digit, 0 to 9         [A-F0-9]  one of a set
//     @       a capital, A to Z       (KG|LB)   one of the choices
//     x?      x or nothing            x+        one or more of a character or a set
//     \#      a # itself

pub table Flaw     | message: Str {
  blank_edge       | "it's empty, or begins or ends with a space"
  unbalanced       | "its brackets don't match"
  too_deep         | "its parentheses are nested too deeply"
  bad_set          | "a set is empty, or has a range that runs backward"
  misplaced_repeat | "? has to follow a character, a set or a group, and + a character or a set"
  bad_escape       | "a backslash has to be followed by punctuation. Write # for a digit"
  bad_field        | "a date's only fields are D, DD, M, MM, MMM, MMMM, YY and YYYY"
  reserved         | "*, \{ and } need a backslash. Write #### for four digits, or #+ for any number"
}

pub data BadPattern { pattern: Text, flaw: Flaw }

BadPattern is Shown {
  fn text(self) -> Text { "can't use the pattern \"{@pattern}\": {@flaw.message}" }
}

pub const start: Size = 0

data CharRange { low: Char, high: Char }
data Node { accepts: List<CharRange>, next: List<Size> = [], is_end: Bool = false }

pub type Shapes { nodes: List<Node> }

pub fn Shapes.new() -> Shapes { Shapes { nodes: [Node { accepts: [] }] } }

// Calls `visit` with each node that `c` leads to from `node`.
pub fn Shapes.each_next(self, node: Size, c: Char, visit: fn(Size)) {
  for next in @nodes[node].next {
    if @nodes[next].accepts.any(range => range.low <= c <= range.high) { visit(next) }
  }
}

pub fn Shapes.is_end(self, node: Size) -> Bool { @nodes[node].is_end }

pub fn Shapes.add(edit self, pattern: Str) fails BadPattern {
  ends = @add_whole(pattern) catch e {
    flaw = match e {
      Flaw(found) => found
      TooDeep(_) => Flaw.too_deep
    }

    fail BadPattern { pattern, flaw }
  }

  for node in ends { @nodes[node].is_end = true }
}

// This and the methods below return the nodes where what they've added can end.
fn Shapes.add_whole(edit self, pattern: Str) -> List<Size> {
  if pattern.is_empty() or pattern != pattern.trim() { fail Flaw.blank_edge }

  var rest = pattern
  ends = @add_choices(edit rest, [start])
  if not rest.is_empty() { fail Flaw.unbalanced }
  ends
}

fn Shapes.add_choices(edit self, edit rest: Str, after: [Size]) -> List<Size> {
  max_depth 100

  var ends = List<Size>(), choice_ends = copy after
  loop {
    if rest.is_empty() or rest.starts_with(")") or rest.starts_with("|") {
      for node in choice_ends { ends.push_unique(node) }
      if not eat(edit rest, "|") { return ends }
      choice_ends = copy after
      continue
    }

    var item_ends = List<Size>()
    if eat(edit rest, "(") {
      item_ends = @add_choices(edit rest, choice_ends)
      if not eat(edit rest, ")") { fail Flaw.unbalanced }
    } else {
      item_ends.push(@add_character(edit rest, choice_ends))
    }

    if eat(edit rest, "?") {
      for node in choice_ends { item_ends.push_unique(node) }
    }

    choice_ends = item_ends
  }
}

fn Shapes.add_character(edit self, edit rest: Str, after: [Size]) -> Size {
  accepts = read_ranges(edit rest)
  node = @nodes.size
  @nodes.push(Node { accepts })
  for previous in after { @nodes[previous].next.push(node) }
  if eat(edit rest, "+") { @nodes[node].next.push(node) }
  node
}

fn read_ranges(edit rest: Str) -> List<CharRange> {
  if eat(edit rest, "[") { return read_set(edit rest) }

  match rest.get(0) else fail Flaw.unbalanced {
    '?' | '+' => fail Flaw.misplaced_repeat
    ']' => fail Flaw.unbalanced

    // Taking these literally would let a regular expression pass, and then match nothing.
    '*' | '{' | '}' => fail Flaw.reserved
    else => [read_range(edit rest)]
  }
}

fn read_set(edit rest: Str) -> List<CharRange> {
  var ranges = List<CharRange>()
  while not eat(edit rest, "]") {
    var range = read_range(edit rest)
    if range.low == range.high and not rest.starts_with("-]") and eat(edit rest, "-") {
      range.high = read_literal(edit rest)
      if range.high < range.low { fail Flaw.bad_set }
    }

    ranges.push(range)
  }

  if ranges.is_empty() { fail Flaw.bad_set }
  ranges
}

fn read_range(edit rest: Str) -> CharRange {
  if eat(edit rest, "#") { return CharRange { low: '0', high: '9' } }
  if eat(edit rest, "@") { return CharRange { low: 'A', high: 'Z' } }
  c = read_literal(edit rest)
  CharRange { low: c, high: c }
}

fn read_literal(edit rest: Str) -> Char {
  if not eat(edit rest, "\\") { return rest.next_char() else fail Flaw.unbalanced }
  c = rest.next_char() else fail Flaw.bad_escape
  if c is 'a'..='z' | 'A'..='Z' | '0'..='9' { fail Flaw.bad_escape }
  c
}

fn eat(edit rest: Str, prefix: Str) -> Bool {
  rest = rest.strip_prefix(prefix) else return false
  true
}
