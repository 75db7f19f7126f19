fn matches(sentence: Str) -> Text { report(sentence).lines()[1] }

test matches {
  example                                    => "Matches: Chiara, Dwayne"
  "age is over 5 and under 10"               => "Matches: Bruno"
  "age is between 18 and 34 unless verified" => "Matches: Dwayne"
  `signup is before 2025-01-15 or name ends with "a"` => "Matches: Amélie, Chiara"
  "age is 7 or less"                         => "Matches: nobody"
}
