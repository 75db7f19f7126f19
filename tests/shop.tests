// The fields that the tests of units use.

import conditions { Field, Limits, NumberUnit, Reading, Vocabulary }
import ./helpers/answers

pub fn measured(key: Str, unit: NumberUnit) -> Field {
  Field { key, kind: :number(Limits { unit }) }
}

pub fn fields() -> List<Field> {
  [
    measured("order total", :before("$")),
    measured("fee", :before("USD")),
    measured("weight", :after("kg")),
    measured("discount", :after("%")),
    Field { key: "age", kind: :number(Limits {}) },
    Field { key: "due date", kind: :date },
    Field { key: "verified", kind: :flag },
  ]
}

pub fn vocabulary() -> Vocabulary {
  Vocabulary.new(fields()) catch e { panic("{e}") }
}

pub fn parse(sentence: Str) -> Reading { conditions.parse(vocabulary(), sentence) }

// Returns the restatement, or the message of a refusal.
pub fn answer(sentence: Str) -> Text { answers.answer(vocabulary(), sentence) }
