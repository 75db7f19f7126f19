fn rewritten(word: Str) -> Text { read(word).map(number => write(number)) else "refused" }

test rewritten {
  "18"           => "18"
  "007"          => "7"
  "-0.0"         => "0"
  "-0.050"       => "-0.05"
  "1,250,000.10" => "1250000.1"
  "1,5"          => "refused"
  "0,500"        => "refused"
  "1000,000"     => "refused"
  "1.000,5"      => "refused"
  "1e3"          => "refused"
  "5."           => "refused"
  "-"            => "refused"
  "18+"          => "refused"
}

test "a number of any size keeps every digit" {
  word = each("1" + "0".repeat(400), "0." + "0".repeat(400) + "1", "9".repeat(50) + ".5")
  expect rewritten(word) == word
}

test "what's written reads back" (digits: Int, exponent: i8) {
  number = Unbounded.read("{digits}e{exponent}") else panic("that's a number")
  expect read(write(number)) == number
}
