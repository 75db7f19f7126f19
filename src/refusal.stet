// Says why a sentence wasn't accepted, and where.

import ./calendar { MovingDate, Period, most_units }
import ./condition { Order, Reading, most_levels }
import ./fields { Field, Limits }
import ./restate { order_text }
import ./tokens { quote }

// A stretch of the sentence, in bytes. It's empty where something is missing at the end.
pub data Span { start: Size, end: Size }

// `found` is the text of the span. A Refusal prints as a message for the sentence's writer.
pub data Refusal { problem: Problem, span: Span, found: Text }

pub fn Refusal.at(sentence: Str, span: Span, take problem: Problem) -> Refusal {
  Refusal { problem, span, found: sentence[span.start..span.end] }
}

pub fn Refusal.of_all(sentence: Str, take problem: Problem) -> Refusal {
  Refusal.at(sentence, Span { start: 0, end: sentence.size }, problem)
}

pub type Problem =
  | unclosed_quote
  // A control character, or one that reverses text, could make a restatement look like another.
  | unsafe_character
  | expected(Expected)
  | unsuitable_comparison(Field)
  // A limit such as "more than" only suits this date field with a distance, such as `30 days ago`.
  | needs_distance(Field, Order)
  | unsuitable_value(Field)
  // The words name a choice of this field, but could be read another way too.
  | needs_quotes(Field)
  | reversed_range
  // The number in a date such as `1000 days ago` isn't a Count.
  | unsuitable_count
  // A period stands where one day is needed, as in `before this month`.
  | needs_one_day(Period)
  // These three have two phrases, either of which can replace the span. `less than 30 days ago`
  // might include days on the other side of today.
  | unclear_side(Text, Text)
  // `> 30 days ago` might mean later or longer ago.
  | unclear_sign(Text, Text)
  // `in 3 days` might be one day or several, and `within 3 days` might be on either side of today.
  // There's no second phrase if the words can only mean one thing, as `in 3 days or more` does.
  | unclear_days(Text, Text?)
  // The span might share the edge before it, as in `the end of this month or next month`. It can
  // be replaced by a phrase for one day, or one for the whole period. One of them may be left out.
  | unclear_period(List<Text>)
  // The "and" or the comma asks for a day in two periods, as in `last month and this month`.
  | joined_periods
  | comma_in_listed_number
  // The word isn't a value of this field, but would be a list of them with spaces after its commas.
  | unspaced_numbers(Field)
  // The word or comma might go on with a list of values, but a limit comes after it.
  | limit_in_list
  // The same, where the list is negated, so that the limit would need a "not" of its own.
  | limit_in_negated_list
  | no_subject
  // A value stands alone after a joiner, where it might be compared in more than one way.
  | bare_value(Field)
  // The "not" might also cover the test that follows its own.
  | unclear_not
  // The flag might share the verb of the flag that follows it.
  | unclear_flag
  // The comma isn't part of a series that ends with "and", "or" or "nor".
  | unclear_comma
  // An "either", a "both" or a "neither" is in a clause or a bracket that ends before its joiner.
  | split_pair
  // Either restatement is accepted in place of the sentence.
  | ambiguous(Reading, Reading)
  | too_deep

pub table Expected | description: Str {
  field            | "the name of a field"
  comparison       | `a comparison, such as "is"`
  term             | "a field, a comparison or an allowed value"
  joiner           | `"and", "or", "unless" or the end of the condition`
  and              | `"and"`
  or               | `"or"`
  nor              | `"nor"`
  to               | `"to"`
  opening_bracket  | "an opening bracket"
  closing_bracket  | "a closing bracket"
}

Refusal is Shown {
  fn text(self) -> Text {
    found = if @found.is_empty() { "the condition ends" } else { "found “{@found}”" }
    match @problem {
      :unclosed_quote => "This quotation has no closing mark: {@found}"
      :unsafe_character => "A condition can't contain this invisible control character."
      :expected(what) => "Expected {what.description}, but {found}."
      :unsuitable_comparison(field) =>
        "“{@found}” can't be used with {field.name()}, which is {describe_values(field)}."
      :needs_distance(field, order) =>
        "For {field.name()}, “{@found}” needs a distance from today. "
          + "Use a phrase such as {describe_distances(order)}. "
          + `With any other date, use "before" or "after".`
      :unsuitable_value(field) =>
        "A value for {field.name()} has to be {describe_values(field)}, but {found}."
      :needs_quotes(field) =>
        "“{@found}” can be read in two ways. Put each value for {field.name()} in quotes."
      :reversed_range => "A range has to have its lower end first, but {found}."
      :unsuitable_count => "A count of days, weeks, months or years has to be a whole number "
        + "from 1 to {most_units}, but {found}."
      :needs_one_day(period) => "One day is needed in place of “{@found}”. "
        + "Write “{MovingDate.start_of(period)}” or “{MovingDate.end_of(period)}”."
      :unclear_side(limit, window) =>
        "It isn't clear whether “{@found}” includes days on the other side of today. "
          + "Write “{limit}” if it does, or else “{window}”, which includes both of its ends."
      :unclear_sign(first, second) =>
        "“{@found}” might compare dates, or how long ago they were. Write “{first}” or “{second}”."
      :unclear_days(first, second) => "It isn't clear which days “{@found}” means. Write “{first}”"
        + if second is some(other) { " or “{other}”." } else { "." }
      :unclear_period(offers) =>
        "It isn't clear whether “{@found}” means a whole period, or just one end of it. "
          + "Write “{offers.join("” or “")}”."
      :joined_periods => "This “{@found}” asks for one day that's in both periods. "
        + `Write "or" if either will do, or repeat the field's name if you do mean both.`
      :comma_in_listed_number =>
        "“{@found}” could be one number or several. Remove its commas, or put a space after each."
      :unspaced_numbers(field) =>
        "A value for {field.name()} has to be {describe_values(field)}, but {found}. "
          + "If that's a list, put a space after each comma."
      :limit_in_list => "This “{@found}” might add a limit to a list of values. "
        + `Write "and" or "or", and then repeat the field's name.`
      :limit_in_negated_list => "This “{@found}” might add a limit to a list of values. "
        + `To keep those out too, write "and", and then repeat the field's name with "is not".`
      :no_subject => "It isn't clear which field is meant at “{@found}”. Put its name first."
      :bare_value(field) =>
        "It isn't clear how {field.name()} is compared with “{@found}”. Put a comparison before it."
      :unclear_not =>
        "It isn't clear how much “{@found}” applies to. Add brackets, or repeat the field's name."
      :unclear_flag => "It isn't clear what's said of “{@found}”. Add \"is true\" or \"is false\"."
      :unclear_comma => `It isn't clear whether this comma means "and" or "or". Write the word.`
      :split_pair =>
        "This “{@found}” is cut short by a subject, a verb or a bracket. Put it before the subject."
      :ambiguous(first, second) =>
        "This can be read in two ways. Add brackets, or use one of these:\n"
          + "  {first.restatement}\n  {second.restatement}"
      :too_deep => "A condition can't be nested more than {most_levels} levels deep."
    }
  }
}

// A longer list of choices would bury the rest of the message.
const most_choices_shown = 8

fn describe_values(field: Field) -> Text {
  match field.kind {
    :number(limits) => describe_numbers(limits) + describe_unit(field)
    :date => "a date, such as 2027-03-31, 30 days ago or 2 weeks from now"
    :text => "text in quotes"
    :flag => "true or false"
    :choice(allowed) => {
      shown = allowed.first_items(most_choices_shown).map(choice => quote(choice.name()))
      more = allowed.size - shown.size
      "one of {shown.join(", ")}" + if more > 0 { " and {more} more" } else { "" }
    }
  }
}

// `less than 30 days ago` would be refused in its turn, so an upper limit is shown two timeframes.
fn describe_distances(order: Order) -> Text {
  if order is :less | :at_most { return "“in the last 30 days” or “in the next 2 weeks”" }
  limit = order_text(order, is_date: false)
  "“{limit} 30 days ago” or “{limit} 2 weeks from now”"
}

fn describe_unit(field: Field) -> Text {
  unit = field.unit() else return ""
  side = if unit is :before(_) { "before" } else { "after" }
  ", with or without “{unit.spelling()}” {side} it"
}

fn describe_numbers(limits: Limits) -> Text {
  range = match (limits.min, limits.max) {
    (some(low), some(high)) => " from {low} to {high}"
    (some(low), none) => " from {low} up"
    (none, some(high)) => " up to {high}"
    (none, none) => ""
  }

  match limits.places {
    none => "a number{range}"
    some(0) => "a whole number{range}"
    some(places) => "a number{range} with at most {places.with_noun("decimal", "decimals")}"
  }
}
