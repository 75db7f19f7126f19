import conditions { Refusal, Test, parse }
import ./helpers/answers { answer }
import ./helpers/vocabularies { sample }

test "a curly quotation that's ended by a straight quote doesn't run on into the next" {
  sentence = each(`name is “Ann" or name is “Bob”`, "name is ‘Ann' or name is ‘Bob’")
  expect parse(sample, sentence) fails Refusal { problem: :unclosed_quote, .. }
}

test answer {
  sample, `name is “say "hi" now”`        => `name is "say ""hi"" now"`
  sample, `name contains "the “big” one"` => `name contains "the “big” one"`
}

const curly_marks = [("“", "”"), ("‘", "’")]

const marks = [`"`, "'", "“", "”", "‘", "’"]

test "a curly quotation with a wrong or missing end is refused, and is the one that's shown" {
  (opener, closer) = each(curly_marks)
  end = each(marks.filter(mark => mark != opener and mark != closer) + [""])
  (verb, middle) = each(("is", "or name is"), ("is one of", ","), ("contains", "but not"))
  rest = "{middle} {opener}Bob{closer}"
  expect answer(sample, "name {verb} {opener}Ann{end} {rest}")
    == "This quotation has no closing mark: {opener}Ann{end} {middle} "
  expect parse(sample, "name {verb} {opener}Ann{closer} {rest}")
    == parse(sample, "name {verb} 'Ann' {middle} 'Bob'")
}

test "a quotation can hold any marks, apart from a curly one's own opening mark" {
  (opener, closer) = each([(`"`, `"`), ("'", "'")][..] + curly_marks[..])
  text = "{each(marks)}{each("", "a")}{each(marks)}"
  sentence = "name is {opener}{text.replace(closer, closer + closer)}{closer}"
  if opener != closer and text.contains(opener) {
    expect parse(sample, sentence) fails Refusal { problem: :unclosed_quote, .. }
  } else {
    expect parse(sample, sentence).condition
      == :test(Test { field: "name", comparison: :equals(:text(text)) })
  }
}
