// Ways to look at what becomes of a sentence.

import conditions { Reading, Vocabulary, parse }
import ./builders { day }

// Returns the restatement, or the message of a refusal.
pub fn answer(vocabulary: Vocabulary, sentence: Str) -> Text {
  reading = parse(vocabulary, sentence) catch refusal { return "{refusal}" }
  reading.restatement
}

// Returns the two restatements that an ambiguous sentence is refused with, or else an empty list.
pub fn readings(vocabulary: Vocabulary, sentence: Str) -> List<Text> {
  _ = parse(vocabulary, sentence) catch refusal {
    if refusal.problem is :ambiguous(a, b) { return [a.restatement, b.restatement] }
  }

  []
}

// The usual today is a Saturday.
pub fn pin_on(vocabulary: Vocabulary, sentence: Str, today: Str = "2027-01-09") -> Reading {
  conditions.pin(vocabulary, parse(vocabulary, sentence).condition, day(today))
}

pub fn pinned(vocabulary: Vocabulary, sentence: Str) -> Text {
  pin_on(vocabulary, sentence).restatement
}
