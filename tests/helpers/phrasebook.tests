// What each English phrase means, written apart from src/grammar.stet so that one slip can't change
// both. A # stands for a value.

import conditions { MovingDate, Order, Period, Search, Shift, Unit }

pub const number_limits: List<(Text, Order)> = [
  ("under #", :less),
  ("below #", :less),
  ("less than #", :less),
  ("fewer than #", :less),
  ("lower than #", :less),
  ("at most #", :at_most),
  ("no more than #", :at_most),
  ("no greater than #", :at_most),
  ("less than or equal to #", :at_most),
  ("# or less", :at_most),
  ("# or fewer", :at_most),
  ("# or under", :at_most),
  ("# or below", :at_most),
  ("# or lower", :at_most),
  ("# and under", :at_most),
  ("# and below", :at_most),
  ("at least #", :at_least),
  ("no less than #", :at_least),
  ("no fewer than #", :at_least),
  ("greater than or equal to #", :at_least),
  ("more than or equal to #", :at_least),
  ("# or more", :at_least),
  ("# or over", :at_least),
  ("# or above", :at_least),
  ("# or higher", :at_least),
  ("# or greater", :at_least),
  ("# and over", :at_least),
  ("# and above", :at_least),
  ("# and up", :at_least),
  ("over #", :greater),
  ("above #", :greater),
  ("more than #", :greater),
  ("greater than #", :greater),
  ("higher than #", :greater),
]

pub const date_limits: List<(Text, Order)> = [
  ("before #", :less),
  ("earlier than #", :less),
  ("on or before #", :at_most),
  ("no later than #", :at_most),
  ("# or earlier", :at_most),
  ("# or before", :at_most),
  ("on or after #", :at_least),
  ("no earlier than #", :at_least),
  ("# or later", :at_least),
  ("# or after", :at_least),
  ("after #", :greater),
  ("later than #", :greater),
]

// These are for both numbers and dates.
pub const signs: List<(Text, Order)> = [
  ("< #", :less),
  ("<= #", :at_most),
  ("≤ #", :at_most),
  (">= #", :at_least),
  ("≥ #", :at_least),
  ("> #", :greater),
]

pub const is_verbs: List<Text> = ["is", "are", "equals", "=", "=="]

pub const is_not_verbs: List<Text> = [
  "isn't", "aren't", "does not equal", "doesn't equal", "!=", "<>", "≠",
]

pub const search_verbs: List<(Text, Search)> = [
  ("contains", :contains),
  ("starts with", :starts_with),
  ("begins with", :starts_with),
  ("ends with", :ends_with),
]

pub const negated_search_verbs: List<(Text, Search)> = [
  ("does not contain", :contains),
  ("doesn't contain", :contains),
  ("does not start with", :starts_with),
  ("doesn't start with", :starts_with),
  ("does not begin with", :starts_with),
  ("doesn't begin with", :starts_with),
  ("does not end with", :ends_with),
  ("doesn't end with", :ends_with),
]

pub const days: List<(Text, MovingDate)> = [
  ("today", :today),
  ("yesterday", :ago(1, :day)),
  ("tomorrow", :from_now(1, :day)),
]

pub const time_units: List<(Text, Unit)> = [
  ("day", :day),
  ("days", :day),
  ("week", :week),
  ("weeks", :week),
  ("month", :month),
  ("months", :month),
  ("year", :year),
  ("years", :year),
]

pub fn periods() -> List<(Text, Period)> {
  shifts: List<(Text, Shift)> = [("last", :last), ("this", :this), ("next", :next)]
  lengths: List<(Text, Unit)> = [("week", :week), ("month", :month), ("year", :year)]
  lengths.flat_map(((noun, unit)) => {
    shifts.map(((word, shift)) => ("{word} {noun}", Period { shift, unit }))
  })
}

// Each way to start a timeframe that reaches from today, with its range. A # stands for its length.
pub const windows: List<(Text, Text)> = [
  ("in the last", "# ago and today"),
  ("in the past", "# ago and today"),
  ("within the last", "# ago and today"),
  ("within the past", "# ago and today"),
  ("in the next", "today and # from now"),
  ("within the next", "today and # from now"),
]

// Each kind of moving date, with the least and the greatest count.
pub fn moving_dates() -> List<(Text, MovingDate)> {
  var dates = copy days
  for (noun, unit) in time_units {
    for (word, count) in [("a", 1), ("1", 1), ("999", 999)] {
      dates.push(("{word} {noun} ago", :ago(count, unit)))
      dates.push(("{word} {noun} from now", :from_now(count, unit)))
    }
  }

  for (phrase, period) in periods() {
    dates.push(("the start of {phrase}", :start_of(period)))
    dates.push(("the end of {phrase}", :end_of(period)))
  }

  dates
}

// The remaining phrases, each in a sentence, with its restatement.
pub const others: List<(Text, Text)> = [
  ("age is equal to 5", "age is 5"),
  ("age is exactly 5", "age is 5"),
  ("signup is on 2027-03-31", "signup is 2027-03-31"),
  ("age is between 5 and 9", "age is between 5 and 9 inclusive"),
  ("age is from 5 to 9", "age is between 5 and 9 inclusive"),
  ("age is one of 5 and 9", "age is one of (5, 9)"),
  ("age is any of 5 and 9", "age is one of (5, 9)"),
  ("age is in ( 5 , 9 )", "age is one of (5, 9)"),
  ("age is either 5 or 9", "age is one of (5, 9)"),
  ("age is none of 5 and 9", "age is neither 5 nor 9"),
  ("age is neither 5 nor 9", "age is neither 5 nor 9"),
  ("banned is true", "banned is true"),
  ("banned is yes", "banned is true"),
  ("banned is false", "banned is false"),
  ("banned is no", "banned is false"),
  ("not banned", "banned is not true"),
  ("verified and banned", "verified is true and banned is true"),
  ("verified but banned", "verified is true and banned is true"),
  ("verified or banned", "verified is true or banned is true"),
  ("verified unless banned", "verified is true and banned is not true"),
  ("verified except when banned", "verified is true and banned is not true"),
  ("verified except if banned", "verified is true and banned is not true"),
  ("both verified and banned", "verified is true and banned is true"),
  ("either verified or banned", "verified is true or banned is true"),
  ("neither verified nor banned", "not (verified is true or banned is true)"),
]

// Words that people put in a rule, and that the grammar doesn't have.
pub const unknown_words: List<Text> = """
  exclusive exclusively inclusively only just about around roughly nearly almost strictly perhaps
  never always also then else otherwise please an all each every some dollars percent
  % $ + - ! ? ; : & utc 10:00 empty null case sensitive until till since by
  """.words()
  .map(word => "{word}")
