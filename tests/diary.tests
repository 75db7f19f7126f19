// The fields that the tests of moving dates use.

import conditions { Field, Limits, Reading, Vocabulary, choices }
import time { Date }
import ./helpers/answers

pub fn fields() -> List<Field> {
  [
    Field { key: "created", kind: :date },
    Field { key: "due date", kind: :date },
    Field { key: "age", kind: :number(Limits { places: 0 }) },
    Field { key: "status", kind: choices(["open", "closed"]) },
    Field { key: "verified", kind: :flag },
  ]
}

pub fn vocabulary() -> Vocabulary {
  Vocabulary.new(fields()) catch e { panic("{e}") }
}

pub fn parse(sentence: Str) -> Reading { conditions.parse(vocabulary(), sentence) }

// Returns the restatement, or the message of a refusal.
pub fn answer(sentence: Str) -> Text { answers.answer(vocabulary(), sentence) }

pub fn day(text: Str) -> Date { Date.parse(text) else panic("that's a date") }

// The usual today is a Saturday.
pub fn pin(sentence: Str, today: Str = "2027-01-09") -> Reading {
  conditions.pin(vocabulary(), parse(sentence).condition, day(today))
}

pub fn pinned(sentence: Str) -> Text { pin(sentence).restatement }
