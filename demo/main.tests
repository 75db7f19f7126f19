const today = Date { year: 2027, month: 1, day: 9 }

fn matches(sentence: Str) -> Text { report(sentence, today).lines()[1] }

test matches {
  example                                    => "Matches: Chiara, Dwayne"
  "age is over 5 and under 10"               => "Matches: Bruno"
  "age is between 18 and 34 unless verified" => "Matches: Dwayne"
  `signup is before 2025-01-15 or name ends with "a"` => "Matches: Amélie, Chiara"
  "age is 7 or less"                         => "Matches: nobody"
}

test "a number is shown with its unit, and compared without it" {
  expect report("spending is over $100 and under 1,000", today) == """
    Understood as: spending is more than $100 and spending is less than $1000
    Matches: Dwayne
    """
}

test "a rule with a moving date is shown as it was meant, and as it is today" {
  expect report("signup in the last 2 months", today) == """
    Understood as: signup is between 2 months ago and today inclusive
    On 2027-01-09: signup is between 2026-11-09 and 2027-01-09 inclusive
    Matches: Bruno
    """
}

test "nobody is within a range that's backwards today, and everybody is outside it" {
  expect report("signup from 2030-01-01 to today", today).ends_with("Matches: nobody")
  expect report("signup not from 2030-01-01 to today", today)
    .ends_with("Matches: Amélie, Bruno, Chiara, Dwayne")
}
