// Parses conditions in plain English, such as `age is at least 18 and country is neither France nor
// Spain`, into typed tests. Declare the fields with `Vocabulary.new`, and then call `parse`.

pub module

import time { Date }
import ./src/accounts { are_known, have_subjects }
import ./src/calendar
import ./src/clauses
import ./src/condition
import ./src/days { describes, has_date_outside_calendar, has_only_fixed_dates }
import ./src/fields
import ./src/grouping
import ./src/pinning
import ./src/refusal
import ./src/restate
import ./src/rules { is_fit_for_use, tests_among, tests_in }
import ./src/tokens
import ./src/trees { has_one_meaning, is_a_meaning }

// What the caller declares.
pub type Vocabulary = fields.Vocabulary
pub type Field = fields.Field
pub type Kind = fields.Kind
pub type Limits = fields.Limits
pub type NumberUnit = fields.NumberUnit
pub type Choice = fields.Choice
pub type BadField = fields.BadField
pub type Fault = fields.Fault

// What an accepted sentence gives.
pub type Reading = condition.Reading
pub type Condition = condition.Condition
pub type Test = condition.Test
pub type Comparison = condition.Comparison
pub type Order = condition.Order
pub type Search = condition.Search
pub type Value = condition.Value
pub type MovingDate = calendar.MovingDate
pub type Count = calendar.Count
pub type Unit = calendar.Unit
pub type Period = calendar.Period
pub type Shift = calendar.Shift

// What a refused sentence gives.
pub type Refusal = refusal.Refusal
pub type Problem = refusal.Problem
pub type Expected = refusal.Expected
pub type Span = refusal.Span

// What a condition that can't be pinned gives.
pub type OutsideCalendar = pinning.OutsideCalendar

// Makes the kind of a field whose values have no other names than their keys.
pub fn choices(keys: [Str]) -> Kind { :choice(keys.map(key => Choice { key })) }

// Returns what a sentence means, with a restatement for its writer to confirm.
pub fn parse(vocabulary: Vocabulary, sentence: Str) -> Reading fails Refusal {
  // Every comparison in an accepted condition suits its field, and it's safe to walk by recursion.
  claim if succeeds { is_fit_for_use(vocabulary.fields, result.condition) }

  // The restatement parses back to the same condition. `restated` checks that on every call.
  claim if succeeds {
    interpret(vocabulary, result.restatement) == :one(result.condition)
  }

  // Every word is a value, or part of a whole name, unit or phrase, so no other is passed over.
  claim if succeeds or fails Refusal { problem: :ambiguous(_, _), .. } {
    words = tokens.split(sentence)
    are_known(vocabulary, words, 0, words.size)
  }

  // A test's field is named where it starts, or is that of the test just before it.
  claim if succeeds or fails Refusal { problem: :ambiguous(_, _), .. } {
    have_subjects(vocabulary, tokens.split(sentence), clauses.read(vocabulary, sentence))
  }

  // However the sentence's tests are grouped, they're true of the same records as the condition.
  claim if succeeds {
    is_a_meaning(clauses.read(vocabulary, sentence), result.condition)
      and has_one_meaning(clauses.read(vocabulary, sentence))
  }

  // A condition has just the tests that were read.
  claim if succeeds {
    tests_in(result.condition) == tests_among(clauses.read(vocabulary, sentence))
  }

  // A sentence with no other fault is accepted, or else refused with two readings.
  claim if interpret(vocabulary, sentence) succeeds {
    succeeds or fails Refusal { problem: :ambiguous(_, _), .. }
  }

  // Each reading of an ambiguous sentence is a real way to group it.
  claim if fails Refusal { problem: :ambiguous(first, second), .. } {
    is_a_meaning(clauses.read(vocabulary, sentence), first.condition)
      and is_a_meaning(clauses.read(vocabulary, sentence), second.condition)
  }

  // Either reading can be used as an accepted one is.
  claim if fails Refusal { problem: :ambiguous(first, second), .. } {
    is_fit_for_use(vocabulary.fields, first.condition)
      and is_fit_for_use(vocabulary.fields, second.condition)
      and interpret(vocabulary, first.restatement) == :one(first.condition)
      and interpret(vocabulary, second.restatement) == :one(second.condition)
  }

  // The two have the same tests, grouped differently, and the writer can tell them apart.
  claim if fails Refusal { problem: :ambiguous(first, second), .. } {
    tests_in(first.condition) == tests_in(second.condition)
      and first.condition != second.condition
      and first.restatement != second.restatement
  }

  claim terminates

  match interpret(vocabulary, sentence) {
    :one(only) => restated(vocabulary, only)
    :two(first, second) => {
      problem = Problem.ambiguous(restated(vocabulary, first), restated(vocabulary, second))
      fail Refusal.of_all(sentence, problem)
    }
  }
}

// A caller can offer the readings as a choice, and save the restatement of the one that's picked.
pub proof fn each_reading_is_accepted(vocabulary: Vocabulary, sentence: Str) {
  claim if parse(vocabulary, sentence) fails Refusal { problem: :ambiguous(first, second), .. } {
    parse(vocabulary, first.restatement) == first
      and parse(vocabulary, second.restatement) == second
  }
}

// Returns what a condition means on the day `today`, with only fixed dates. The condition has to be
// one that `parse` gives for this vocabulary.
pub fn pin(vocabulary: Vocabulary, condition: Condition, today: Date) -> Reading
    fails OutsideCalendar {
  // It's true of exactly the records that the condition describes on that day.
  claim if succeeds {
    every dates: Map<Text, Date> {
      every passed: List<Test> {
        describes(result.condition, today, dates, passed)
          == describes(condition, today, dates, passed)
      }
    }
  }

  claim if succeeds { has_only_fixed_dates(result.condition) }

  // It keeps the promises of an accepted condition. `restated` checks that on every call.
  claim if succeeds {
    is_fit_for_use(vocabulary.fields, result.condition)
      and parse(vocabulary, result.restatement) == result
  }

  // A condition with no moving date pins to itself.
  claim if has_only_fixed_dates(condition) { succeeds and result.condition == condition }

  // It only fails for a date that would fall outside the calendar, and always does for one.
  claim fails == has_date_outside_calendar(condition, today)

  restated(vocabulary, pinning.pin(condition, today))
}

fn interpret(vocabulary: Vocabulary, sentence: Str) -> grouping.Grouping {
  claim if succeeds {
    match result {
      :one(only) => is_fit_for_use(vocabulary.fields, only)
      :two(a, b) => is_fit_for_use(vocabulary.fields, a) and is_fit_for_use(vocabulary.fields, b)
    }
  }

  // Readings only come from `parse`, which has checked them.
  claim never fails Refusal { problem: :ambiguous(_, _), .. }

  grouping.group(sentence, clauses.read(vocabulary, sentence))
}

// Whoever confirms a restatement is trusting it, so each one is read back before it's given out.
fn restated(vocabulary: Vocabulary, take meaning: Condition) -> Reading {
  claim result.condition == old meaning
  claim interpret(vocabulary, result.restatement) == :one(result.condition)

  restatement = restate.condition_text(vocabulary, meaning)
  again = interpret(vocabulary, restatement) catch _ { panic("a restatement is accepted") }
  if not (again is :one(same) and same == meaning) { panic("a restatement means the same") }
  Reading { condition: meaning, restatement }
}
