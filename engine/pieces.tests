// Marks each piece as [known], #number# or <broken>.
fn marked(scan: Str) -> Text {
  words = ["the", "cat", "don't", "e.g.", "New York", "York Minster", "café"]
  lexicon = Lexicon.new(words, [:date("D MMM YYYY"), :code("$#+"), :code("##")])
  var out = "", at = 0
  for piece in find_pieces(scan, lexicon) {
    text = scan[piece.start..piece.end]
    out.add(scan[at..piece.start])
    out.add(match piece.status {
      :known => "[{text}]"
      :number => "#{text}#"
      :broken => "<{text}>"
    })

    at = piece.end
  }

  out + scan[at..]
}

test marked {
  ""                       => ""
  " -- "                   => " -- "
  "(The c4t), thecat"      => "([The] <c4t>), <thecat>"
  "the|cat he||o"          => "[the]|[cat] <he>||<o>"
  "don't, e.g. can't"      => "[don't], [e.g.] <can>'<t>"
  "cat's dog’s 's"         => "[cat]'[s] <dog>’[s] '<s>"
  "New York Minster"       => "[New York Minster]"
  "New Yorker"             => "<New> <Yorker>"
  "e.g.$5"                 => "[e.g.$5]"
  "cafe\u{301} cat\u{301}" => "[cafe\u{301}] <cat\u{301}>"
  "5 Jan 2024 $12 $1O"     => "[5 Jan 2024] [$12] $<1O>"
  "50, 3.14 1,000.50."     => "#50#, #3.14# #1,000.50#."
  "12.05,2024 10-15"       => "#12#.#05#,#2024# #10#-#15#"
  "12/05/2O24"             => "#12#/#05#/<2O24>"
}

test "pieces are in order, and never touch" (scan: Text) {
  pieces = find_pieces(scan, Lexicon.new(["a", "a b", "-", "b."], [:code("#-?")]))
  for at, piece in pieces {
    expect piece.start < piece.end and (at == 0 or pieces[at - 1].end < piece.start)
  }
}
