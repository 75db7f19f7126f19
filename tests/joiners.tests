import conditions { Refusal, parse }
import ./helpers/answers { answer, readings }
import ./helpers/vocabularies { sample }

test answer {
  sample, "age is 1 and age is 2 but age is 3"      => "age is 1 and age is 2 and age is 3"
  sample, "((age is 1) or (age is 2 or age is 3))"  => "age is 1 or age is 2 or age is 3"
  sample, "(age is 1 or age is 2) and age is 3"     => "(age is 1 or age is 2) and age is 3"
  sample, "age is 1 and age is 2 unless age is 3"   => "age is 1 and age is 2 and age is not 3"
  sample, "age is 1 unless (age is 2 or age is 3)"  => "age is 1 and not (age is 2 or age is 3)"
  sample, `age is 1 except when name ends with "x"` => `age is 1 and name does not end with "x"`
  sample, "(age is 1"                               => "Expected a closing bracket, but the condition ends."
  sample, "age is 1 and"                            => "Expected a field, a comparison or an allowed value, but the condition ends."
  sample, "()"                                      => "Expected the name of a field, but found “)”."
}

expect parse(sample, "age is 1) or (age is 2") fails Refusal {
  problem: :expected(:joiner),
  found: ")",
  ..,
}

test readings {
  sample, "age is 1 and age is 2 or age is 3"        => ["(age is 1 and age is 2) or age is 3", "age is 1 and (age is 2 or age is 3)"]
  sample, "age is 1 or age is 2 unless age is 3"     => ["(age is 1 or age is 2) and age is not 3", "age is 1 or (age is 2 and age is not 3)"]
  sample, "age is 1 unless age is 2 and age is 3"    => ["age is 1 and not (age is 2 and age is 3)", "age is 1 and age is not 2 and age is 3"]
  sample, "age is 1 unless age is 2 unless age is 3" => ["age is 1 and age is not 2 and age is not 3", "age is 1 and not (age is 2 and age is not 3)"]
}

test "the message shows both readings" {
  expect answer(sample, "age is 1 or age is 2 and age is 3") == """
    This can be read in two ways. Add brackets, or use one of these:
      age is 1 or (age is 2 and age is 3)
      (age is 1 or age is 2) and age is 3
    """
}

fn nested(levels: Int) -> Text {
  var sentence = "age is 0"
  for level in 0..levels {
    sentence = "age is 1 {if level % 2 == 0 { "and" } else { "or" }} ({sentence})"
  }

  sentence
}

test "a condition may be 50 levels deep, and no more" {
  expect parse(sample, nested(50)) succeeds
  expect parse(sample, nested(51)) fails Refusal { problem: :too_deep, .. }
  expect parse(sample, "(".repeat(2_000) + "age is 1" + ")".repeat(2_000)) fails Refusal {
    problem: :too_deep,
    ..,
  }
}
