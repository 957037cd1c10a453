fn spellings(source: Str) -> Text {
  tokenize(source).tokens.map(token => "{token.kind}:{token.text}").join(" ")
}

test spellings {
  ""                      => "end:"
  "a1<=-20"               => "word:a1 symbol:<= symbol:- number:20 end:"
  "f()->Int"              => "word:f symbol:( symbol:) symbol:-> word:Int end:"
  `"é // \"x\"" / y // z` => `text:é // "x" symbol:/ word:y end:`
}

test "comments know where their line starts, and whether they follow a token on it" {
  expect tokenize("// a\r\nx // b\n// c").comments == [
    Comment { text: "// a", at: 0, line_start: 0, is_trailing: false },
    Comment { text: "// b", at: 8, line_start: 6, is_trailing: true },
    Comment { text: "// c", at: 13, line_start: 13, is_trailing: false },
  ]
}

test "bad tokens are refused where they start" {
  expect tokenize("x 12ab") fails Mistake { at: 2, .. }
  expect tokenize("x // é\r") fails Mistake { at: 7, .. }
  expect tokenize("x é") fails Mistake { at: 2, .. }
  expect tokenize("x \"a\nb\"") fails Mistake { at: 2, .. }
  expect tokenize(`x "a\q"`) fails Mistake { at: 4, .. }
}

test "any text reads back from its literal" (text: Text) {
  awkward = "{text}\\n\n\t\"\\"
  expect tokenize(quote(awkward)).tokens[0] == Token { kind: :text, text: awkward, at: 0 }
}

table Ending  | text: Str | has_lone_cr: Bool {
  lf          | "\n"      | false
  crlf        | "\r\n"    | false
  cr          | "\r"      | true
  cr_crlf     | "\r\r\n"  | true
  cr_space_lf | "\r \n"   | true
}

data Line { has_comment: Bool, ending: Ending }

fn refused_at(source: Str) -> Size? {
  _ = tokenize(source) catch problem { return problem.at }
  none
}

test "each line's code is read, unless a lone CR in a comment is refused" (lines: List<Line>) {
  var source = "", words = List<Text>(), lone_crs = List<Size>()
  for index, line in lines {
    source.add("word{index} ")
    words.push("word{index}")
    if line.has_comment {
      source.add("// note")
      if line.ending.has_lone_cr { lone_crs.push(source.size) }
    }

    source.add(line.ending.text)
  }

  if lone_crs.first() is some(first) {
    expect refused_at(source) == first
  } else {
    expect tokenize(source).tokens.map(token => token.text) == words + [""]
  }
}
