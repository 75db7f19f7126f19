// Ways to look at what becomes of a sentence.

import conditions { Problem, Reading, Vocabulary, parse }
import ./builders { day }

// Returns the restatement, or the message of a refusal.
pub fn answer(vocabulary: Vocabulary, sentence: Str) -> Text {
  reading = parse(vocabulary, sentence) catch refusal { return "{refusal}" }
  reading.restatement
}

// Unlike an answer, this leaves out which words a refusal blames.
pub type Outcome = accepted(Text) | refused(Problem)

pub fn outcome(vocabulary: Vocabulary, sentence: Str) -> Outcome {
  reading = parse(vocabulary, sentence) catch refusal { return :refused(refusal.problem) }
  :accepted(reading.restatement)
}

// Returns the restatement, or just the name of the problem.
pub fn Outcome.in_brief(self) -> Text {
  match self {
    :accepted(restatement) => restatement
    :refused(problem) => "{problem}".cut('(').0
  }
}

// Returns the two restatements that an ambiguous sentence is refused with, or else an empty list.
pub fn readings(vocabulary: Vocabulary, sentence: Str) -> List<Text> {
  :refused(:ambiguous(a, b)) = outcome(vocabulary, sentence) else return []
  [a.restatement, b.restatement]
}

// Returns the sentence with each phrase that its refusal offers, in place of the words at fault.
pub fn mended(vocabulary: Vocabulary, sentence: Str) -> List<Text> {
  _ = parse(vocabulary, sentence) catch refusal {
    (_, advice) = "{refusal}".cut_text(" Write “")
    offers = (advice else return []).split_text("“").map(part => part.cut_text("”").0)
    return offers.map(
      offer => sentence[..refusal.span.start] + offer + sentence[refusal.span.end..]
    )
  }

  []
}

// The usual today is a Saturday.
pub fn pin_on(vocabulary: Vocabulary, sentence: Str, today: Str = "2027-01-09") -> Reading {
  conditions.pin(vocabulary, parse(vocabulary, sentence).condition, day(today))
}

pub fn pinned(vocabulary: Vocabulary, sentence: Str) -> Text {
  pin_on(vocabulary, sentence).restatement
}
