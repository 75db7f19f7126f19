// Finds two neighboring terms that a reader could take to share a word.

import ./refusal { Problem, Span }

pub type Form =
  | clause       // `age is 5`, `it is 5` or `is 5`
  | flag_clause  // `verified is true`
  | lone_flag    // `verified`
  | predicate    // `over 5`

// How a term was put. `span` is its start, and it may have a "not" directly before its subject, or
// directly before its predicate. With no subject, those are the same.
pub data Wording {
  form: Form,
  span: Span,
  leading_not: Span?,
  trailing_not: Span?,
  // Its predicate may start with the "no" of `no less than`, or with `less than` or `under`.
  no: Span?,
  is_comparative: Bool,
  // Or it may start with the "neither" of a list of values.
  neither: Span? = none,
  // It ends with a span or a plain value, and no bracket has closed since.
  ends_plainly: Bool = false,
}

// Returns what's unclear if `next` follows this term after "and" or "or".
pub fn Wording.clash_with(self, next: Wording) -> (Span, Problem)? {
  // `verified and banned is false`
  if @form == :lone_flag and next.form == :flag_clause { return (@span, :unclear_flag) }

  // A term with a "not" of its own shows that each one is negated separately.
  if next.leading_not is not none { return none }

  // `age is not under 5 or over 65`
  if @trailing_not is some(span) and next.form == :predicate { return (span, :unclear_not) }

  // `age is no less than 18 or more than 65`
  if @no is some(span) and next.form == :predicate and next.is_comparative {
    return (span, :unclear_not)
  }

  // `not verified or banned`, and `not age is 5 or total is 6`
  span = try @leading_not
  if can_spread(@form, next.form) { (span, :unclear_not) } else { none }
}

table can_spread(from: Form, to: Form) -> Bool {
  :clause or :flag_clause | _          => true
  :lone_flag              | :lone_flag => true
  _                       | _          => false
}
