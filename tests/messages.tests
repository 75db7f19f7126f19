// What the writer of a sentence is told. The other tests mostly look at a refusal's problem.

import conditions { Field, Kind, Limits, choices }
import ./helpers/answers { answer }
import ./helpers/vocabularies { declare, sample }

test answer {
  sample, `name is "Ann`                => `This quotation has no closing mark: "Ann`
  sample, "name is \u{202e}"            => "A condition can't contain this invisible control character."
  sample, "age from 9 to 1"             => "A range has to have its lower end first, but found “9 to 1”."
  sample, "total in (1,000)"            => "“1,000” could be one number or several. Remove its commas, or put a space after each."
  sample, "age in (1,2,3)"              => "A value for age has to be a whole number from 0 to 150, but found “1,2,3”. If that's a list, put a space after each comma."
  sample, "age in 1, 2 and over 9"      => `This “and” might add a limit to a list of values. Write "and" or "or", and then repeat the field's name.`
  sample, "age isn't 1 nor over 9"      => `This “nor” might add a limit to a list of values. To keep those out too, write "and", and then repeat the field's name with "is not".`
  sample, "signup more than 2027-01-01" => `For signup, “more than” needs a distance from today. Use a phrase such as “more than 30 days ago” or “more than 2 weeks from now”. With any other date, use "before" or "after".`
  sample, "over 18"                     => "It isn't clear which field is meant at “over”. Put its name first."
  sample, "age < 5 or 9"                => "It isn't clear how age is compared with “9”. Put a comparison before it."
  sample, "age isn't 5 or > 9"          => "It isn't clear how much “isn't” applies to. Add brackets, or repeat the field's name."
  sample, "verified or banned is no"    => `It isn't clear what's said of “verified”. Add "is true" or "is false".`
  sample, "verified, banned"            => `It isn't clear whether this comma means "and" or "or". Write the word.`
  sample, "age is 5 years"              => `Expected "and", "or", "unless" or the end of the condition, but found “years”.`
}

expect answer(sample, "not ".repeat(51) + "banned")
  == "A condition can't be nested more than 50 levels deep."

fn wanted(kind: Kind) -> Text {
  message = answer(declare([Field { key: "x", kind }]), "x is")
  message.trim_prefix("A value for x has to be ").trim_suffix(", but the condition ends.")
}

test wanted {
  :number(Limits { min: 1 })                    => "a number from 1 up"
  :number(Limits { max: 9, places: 1 })         => "a number up to 9 with at most 1 decimal"
  :date                                         => "a date, such as 2027-03-31, 30 days ago or 2 weeks from now"
  :text                                         => "text in quotes"
  :flag                                         => "true or false"
  choices("a b c d e f g h i j".words().list()) => `one of "a", "b", "c", "d", "e", "f", "g", "h" and 2 more`
}

test "a pair that's cut short by a verb or a subject says so" {
  expect answer(sample, "age is either under 5 or {each("is over 65", "verified")}")
    == "This “either” is cut short by a subject, a verb or a bracket. Put it before the subject."
}
