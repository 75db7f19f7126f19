import conditions { Refusal }
import ./sample { answer, parse }

test "a curly quotation that's ended by a straight quote doesn't run on into the next" {
  sentence = each(`name is “Ann" or name is “Bob”`, "name is ‘Ann' or name is ‘Bob’")
  expect parse(sentence) fails Refusal { problem: :unclosed_quote, .. }
}

test answer {
  `name is “say "hi" now”`        => `name is "say ""hi"" now"`
  `name contains "the “big” one"` => `name contains "the “big” one"`
}
