fn fits(pattern: Str, text: Str) -> Bool {
  var shapes = Shapes.new(), nodes: List<Size> = [start]
  shapes.add(pattern)
  for c in text.chars {
    var next = List<Size>()
    for node in nodes { shapes.each_next(node, c, found => next.push_unique(found)) }
    nodes = next
  }

  nodes.any(node => shapes.is_end(node))
}

test fits {
  "@@-###", "AB-123"          => true
  "@@-###", "AB-12"           => false
  "@@-###", "Ab-123"          => false
  "@@-###", "AB-1234"         => false
  "#+.##", "1234.50"          => true
  "#+.##", ".50"              => false
  "#+.##", "1x50"             => false
  "@@?#[@#]? #@@", "SW1A 1AA" => true
  "@@?#[@#]? #@@", "M1 1AE"   => true
  "[A-F#]+", "C0FFEE"         => true
  "[A-F#]+", "COFFEE"         => false
  "#[+-]", "1-"               => true
  "#+ ?(KG|L(B|BS))", "5 LBS" => true
  "#+ ?(KG|L(B|BS))", "5KGS"  => false
  "@(-#)?", "A"               => true
  "A#|B@", "BC"               => true
  "A#|B@", "AC"               => false
  `\##`, "#4"                 => true
  `\##`, "44"                 => false
  "№[а-я]", "№ж"              => true
}

fn flaw_of(pattern: Str) -> Flaw? {
  _ = fits(pattern, "") catch e { return e.flaw }
  none
}

test flaw_of {
  ""      => :blank_edge
  "# "    => :blank_edge
  "(#"    => :unbalanced
  "#)"    => :unbalanced
  "[A-"   => :unbalanced
  "#]"    => :unbalanced
  "[]"    => :bad_set
  "[Z-A]" => :bad_set
  "+#"    => :misplaced_repeat
  "(#-)+" => :misplaced_repeat
  `\d`    => :bad_escape
  `#\`    => :bad_escape
  `#{4}`  => :reserved
}

expect flaw_of("(".repeat(500)) == :too_deep
