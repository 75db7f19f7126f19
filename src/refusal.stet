// Says why a sentence wasn't accepted, and where.

// A stretch of the sentence, in bytes. It's empty where something is missing at the end.
pub data Span { start: Size, end: Size }

pub data Refusal { problem: Problem, span: Span }

pub type Problem =
  | unclosed_quote
  // A control character, or one that reverses text, could make a restatement look like another.
  | unsafe_character

Refusal is Shown {
  fn text(self) -> Text {
    match @problem {
      :unclosed_quote => "This quotation has no closing mark."
      :unsafe_character => "A condition can't contain this invisible control character."
    }
  }
}
