fn spellings(source: Str) -> Text {
  tokenize(source).tokens.map(token => "{token.kind}:{token.text}").join(" ")
}

test spellings {
  ""                      => "end:"
  "a1<=-20"               => "word:a1 symbol:<= symbol:- number:20 end:"
  "f()->Int"              => "word:f symbol:( symbol:) symbol:-> word:Int end:"
  `"é // \"x\"" / y // z` => `text:é // "x" symbol:/ word:y end:`
}

test "comments know whether they follow a token on their line" {
  expect tokenize("// a\r\nx // b\n// c").comments == [
    Comment { text: "// a", at: 0, is_trailing: false },
    Comment { text: "// b", at: 8, is_trailing: true },
    Comment { text: "// c", at: 13, is_trailing: false },
  ]
}

test "bad tokens are refused where they start" {
  expect tokenize("x 12ab") fails Mistake { at: 2, .. }
  expect tokenize("x é") fails Mistake { at: 2, .. }
  expect tokenize("x \"a\nb\"") fails Mistake { at: 2, .. }
  expect tokenize(`x "a\q"`) fails Mistake { at: 4, .. }
}

test "any text reads back from its literal" (text: Text) {
  awkward = "{text}\\n\n\t\"\\"
  expect tokenize(quote(awkward)).tokens[0] == Token { kind: :text, text: awkward, at: 0 }
}
