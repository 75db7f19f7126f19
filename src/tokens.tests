fn texts(sentence: Str) -> Text { split(sentence).map(token => token.text).join("|") }

test texts {
  ""                          => ""
  " Age\tIS\u{a0}18\n"        => "age|is|18"
  "(age>=18)or x≠-2.5"        => "(|age|>=|18|)|or|x|≠|-2.5"
  "1,000, 2,a"                => "1,000|,|2|,|a"
  "St. Lucia isn’t 5. "       => "st.|lucia|isn't|5|."
  `"A ""b""" 'C, d' “E” ‘F’.` => `A "b"|C, d|E|F|.`
  `is""`                      => "is|"
}

expect split(`a "b`) fails Refusal { problem: :unclosed_quote, found: `"b`, .. }
expect split("a\u{202e}b") fails Refusal { problem: :unsafe_character, .. }
expect split("\"a\nb\"") fails Refusal { problem: :unsafe_character, .. }

test "only white space is left out" (sentence: Text) {
  tokens = split(sentence) catch _ { return }
  var at = 0
  for token in tokens {
    expect sentence[at..token.span.start].chars.all(c => c.is_space())
    expect token.span.start < token.span.end
    at = token.span.end
  }

  expect sentence[at..].chars.all(c => c.is_space())
}

test "quoted text reads back" (text: Text) {
  if text.chars.any(c => c.is_unsafe_to_print()) {
    expect split(quote(text)) fails Refusal { problem: :unsafe_character, .. }
  } else {
    expect split(quote(text)).map(token => (token.shape, token.text)) == [(Shape.quotation, text)]
  }
}
