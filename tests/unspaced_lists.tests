// Leaves out the space after some or all of the commas in every kind of list.

import conditions { Field, Refusal, choices, parse }
import ./helpers/answers { answer }
import ./helpers/vocabularies { declare, sample }

test "dates need no space after their commas" {
  expect answer(sample, "signup in (2027-01-01,2027-01-02)")
    == "signup is one of (2027-01-01, 2027-01-02)"
  expect answer(sample, "signup is 2027-01-01,2027-01-02 or 2027-01-03")
    == "signup is one of (2027-01-01, 2027-01-02, 2027-01-03)"
}

expect answer(sample, "age in (1,2,3)").contains("put a space after each comma")

// A # stands for two or more values with commas between them, and a $ for one more value.
const lists: List<Text> = [
  "is #",
  "is #.",
  "is # or $",
  "is #, or $",
  "is $ or #",
  "is one of #",
  "is any of # and $",
  "in (#)",
  "in (#) and verified",
  "is either # or $",
  "is not # or $",
  "isn't # nor $",
  "not in (#)",
  "is none of #",
  "is neither # nor $",
  "is neither $ nor #",
  "is # or > $",
  "is neither # nor > $",
  "is > $ unless in #",
  "is > $ but not #",
  "is (#)",
]

// Returns each way to join three values that leaves out a space, and one way to join two.
fn unspaced(a: Str, b: Str, c: Str) -> List<Text> {
  ["{a},{b}", "{a},{b},{c}", "{a}, {b},{c}", "{a},{b}, {c}"]
}

fn spaced(sentence: Str) -> Text { sentence.replace(", ", ",").replace(",", ", ") }

fn dates_in(form: Str, dates: Str) -> Text {
  "signup {form}".replace("#", dates).replace("$", "2027-03-31")
}

test "a list of dates means the same without its spaces" {
  sentence = dates_in(each(lists), each(unspaced("2027-01-01", "0001-12-31", "2024-02-29")))
  expect parse(sample, sentence) == parse(sample, spaced(sentence))
}

test "dates that aren't a list, or aren't all real, get the same answer without their spaces" {
  form =
    each("is #", "is after #", "is # or later", "is # or later or banned", "is between # and $")
  (a, b) = (each("2027-01-01", "2027-02-30"), each("2027-01-02", "2027-13-01", "5"))
  sentence = dates_in(form, each(["{a},2027-01-09,{b}", "{a},2027-01-09", "2027-01-09,{b}"]))
  expect answer(sample, sentence) == answer(sample, spaced(sentence))
}

test "a name that holds such dates can still be typed" {
  fields = [
    Field { key: "due", kind: :date },
    Field { key: "2027-01-01,2027-01-02 sale", kind: :flag },
    Field { key: "shift", kind: choices(["2027-01-01,2027-01-02", "none"]) },
  ]

  expect answer(declare(fields), "due is 2027-01-01,2027-01-02 or 2027-01-01,2027-01-02 sale")
    == "due is one of (2027-01-01, 2027-01-02) or 2027-01-01,2027-01-02 sale is true"
  expect answer(declare(fields), "shift is 2027-01-01,2027-01-02 or none")
    == `shift is one of ("2027-01-01,2027-01-02", "none")`
}

test "a list of numbers is told to put its spaces in, and is then accepted" {
  (subject, a, b, c) =
    each(("age", "1", "2", "3"), ("age", "18", "100", "20"), ("total", "-1.5", "2.25", "1000"))
  form = each(lists)
  for numbers in unspaced(a, b, c) {
    sentence = "{subject} {form}".replace("#", numbers).replace("$", "9")

    // With nothing to show that it's a list, this is one age that's too high.
    if numbers == "18,100"
        and form is "is #" | "is #." | "is (#)" | "is > $ but not #" | "is # or > $"
          | "is neither # nor > $" {
      expect parse(sample, sentence) fails Refusal { problem: :unsuitable_value(_), .. }
    } else {
      expect (sentence, answer(sample, sentence).contains("put a space after each comma"))
        == (sentence, true)
    }

    expect parse(sample, spaced(sentence)) succeeds
  }
}

test "spaces aren't advised where they wouldn't help" {
  sentence = each(
    "age in (1,2,300)",
    "age in (1, 1,200)",
    "age is over 1,2",
    "age is between 1,2 and 9",
    "total is 1,5 or more",
    "age is 1 or 2,3 and up",
    "age is under 5 or 6,7",
    "age is '1,2'",
    "name in (1,2)",
  )

  expect parse(sample, sentence) fails Refusal { problem: :unsuitable_value(_), .. }
  expect parse(sample, spaced(sentence)) fails _
}
