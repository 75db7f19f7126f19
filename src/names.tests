import ./tokens

fn found(sentence: Str) -> List<Int> {
  var names = Names<Int>.new()
  for number, name in ["New", "new  York", "U.S.", "Curaçao", "<="] { names.add(name, number) }
  names.all_at(tokens.split(sentence), 0).map(each => each.meaning)
}

test found {
  "NEW york city"  => [0, 1]
  "new, york"      => [0]
  `new "york"`     => [0]
  `"new"`          => []
  "old new"        => []
  "u.s. or"        => [2]
  "u.s."           => [2]
  "CURAC\u{327}AO" => [3]
  "<= 5"           => [4]
  ""               => []
}
