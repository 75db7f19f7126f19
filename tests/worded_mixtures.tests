// The proofs about grouping start from the tests and joiners that were read. This checks the step
// before: that lists, ranges, commas and left-out subjects neither hide a mixture nor make one.
// Each sentence is said twice, once plainly and once as a person might, and has to be grouped
// alike.

import conditions { Condition, parse }
import random { Rng }
import ./helpers/answers { readings }
import ./helpers/phrasebook { date_limits, number_limits, signs }
import ./helpers/vocabularies { sample }

// Each word of a skeleton is a joiner, an opener, a bracket or a # for a test. Most joiners are
// `usual`, or else hardly any long sentence would be accepted.
fn skeleton(edit rng: Rng, usual: Str, levels: Int) -> Text {
  var text = ""
  for position in 0..2 + rng.below(3) {
    if position > 0 {
      text.add(" {if rng.below(6) == 0 { pick(edit rng, "and|or|unless") } else { usual }} ")
    }

    if rng.below(8) == 0 {
      text.add(pick(edit rng, "either # or |both # and |neither # nor |neither # nor # nor "))
    }

    if levels == 0 or rng.below(4) > 0 {
      text.add("#")
    } else {
      inside = skeleton(edit rng, pick(edit rng, "and|or"), levels - 1)
      text.add("{pick(edit rng, "(|(|not (")} {inside} )")
    }
  }

  text
}

fn pick(edit rng: Rng, ways: Str) -> Text {
  options = ways.split('|').list()
  options[rng.below(options.size)]
}

// Says whether the joiner at this position could be a comma, as the first in `A or B or C` could.
fn starts_series(words: [Str], at: Size) -> Bool {
  var depth = 0
  for word in words[at + 1..] {
    if word == "(" { depth += 1 }
    if word == ")" { depth -= 1 }
    if depth <= 0 and word is not "#" | "not" and not (word == ")" and depth == 0) {
      return word == words[at] and word != "unless"
    }
  }

  false
}

// How far a series has come inside one pair of brackets.
type Series = unstarted | has_comma | ended

// `subject`, `verb` and `rest` are the last test's, and the next may leave out the first two.
// There's a Series for each open bracket.
type Speaker {
  rng: Rng,
  words: List<Text> = [],
  tests: List<Condition> = [],
  subject: Text? = none,
  verb: Text? = none,
  rest: Text = "",
  series: List<Series> = [:unstarted],
}

fn Speaker.pick(edit self, ways: Str) -> Text { pick(edit @rng, ways) }

fn Speaker.limit(edit self, limits: [(Text, conditions.Order)], value: Str) -> Text {
  limits[@rng.below(limits.size)].0.replace("#", value)
}

// Returns a subject, a verb and the rest of a test, and whether the verb can be left out.
fn Speaker.make_test(edit self) -> (Text, Text, Text, Bool) {
  n = @rng.below(100)
  m = n + 1 + @rng.below(50)
  day = "2027-01-{10 + @rng.below(20)}"
  number = @pick("age|age|age|total")
  match @rng.below(12) {
    0..=2 => (number, "is", @limit(number_limits + signs, "{n}"), true)
    3 => (number, "is", @pick("between {n} and {m}|from {n} to {m} inclusive"), true)
    4 => (number, "is", @pick("one of {n} and {m}|in ( {n} , {m} )|any of {n} , 7 or {m}"), true)
    5 => (number, "is", @pick("{n}|{n} or {m}|{n} , 7 , or {m}|neither {n} nor {m}"), false)
    6 => (number, @pick("is not|isn't"), @pick("{n}|{n} or {m}|between {n} and {m}"), false)
    7 => ("signup", "is", @limit(date_limits + signs, day), true)
    8 => ("signup", "is", @pick("between {day} and 2027-02-01|one of {day} or 2027-02-01"), true)
    9 => (
      "country",
      "is",
      @pick("Italy|Trinidad and Tobago or 'Spain'|France , U.S. or Italy"),
      false,
    )
    10 => ("name", @pick("contains|ends with"), "'{n},or,{m}'", true)
    else => ("name", "contains", "any of ( '{n}' or '{m}' )", false)
  }
}

fn Speaker.say_test(edit self) {
  // These can't lend their subject to the next test.
  if @rng.below(8) == 0 {
    whole = @pick("banned|age is either under 5 or over 65|name contains both 'a' and 'b'")
    @tests.push(meaning_of(whole))
    @words.push(whole)
    @subject = none
    return
  }

  could_be_in_list = @tests.last() is some(last)
    and is_list(last)
    and @words.last() is some("," | "and" | ", and" | "nor" | ", nor")
  (subject, verb, rest, can_omit_verb) = @make_test()
  @tests.push(meaning_of("{subject} {verb} {rest}"))
  could_share_no = @rest.starts_with("no ") and is_comparative(rest)
  joiner = @words.last_where(word => word is not "(" | "either" | "both" | "neither")
  could_share_neither = @rest.starts_with("neither ") and joiner is some("," | "or" | ", or")
  if @subject != subject {
    @words.push("{subject} {verb}")
  } else if could_be_in_list
      or could_share_no
      or could_share_neither
      or not (can_omit_verb and @verb == verb and @rng.below(4) > 0) {
    @words.push(@pick("it {verb}|{verb}"))
  }

  @words.push(rest)
  @subject = subject
  @verb = verb
  @rest = rest
}

fn is_comparative(rest: Str) -> Bool {
  rest.words().get(1) == "than"
    or rest.cut(' ').0 is "over" | "above" | "under" | "below" | "before" | "after" | "<" | ">"
}

fn is_list(condition: Condition) -> Bool {
  match condition {
    :test(test) => test.comparison is :equals(_) | :one_of(_)
    :not(inner) => is_list(inner)
    :all(_) | :any(_) => false
  }
}

// What one test means is checked by the other files.
fn meaning_of(test: Str) -> Condition {
  reading = parse(sample, test) catch refusal { panic("{test}: {refusal}") }
  reading.condition
}

fn Speaker.say_joiner(edit self, joiner: Str, could_be_comma: Bool) {
  level = @series.size - 1
  if could_be_comma and @series[level] != :ended and @rng.below(3) > 0 {
    @series[level] = :has_comma
    return @words.push(",")
  }

  // An "or" before a barer test wouldn't end the series. tests/series.tests tries those.
  if joiner == "or" and @series[level] == :has_comma { @subject = none }
  @series[level] = :ended
  @words.push(@pick(match joiner {
    "and" => "and|and|, and|but"
    "unless" => "unless|, unless|except when"
    else => "{joiner}|{joiner}|, {joiner}"
  }))
}

// Returns a sentence for a skeleton, and the meaning of each of its tests.
fn speak(plan: Str, seed: u64) -> (Text, List<Condition>) {
  var speaker = Speaker { rng: random.new(seed) }
  words = plan.words().list()
  for at, word in words {
    match word {
      "#" => speaker.say_test()
      "and" | "or" | "nor" | "unless" => speaker.say_joiner(word, starts_series(words, at))
      else => speaker.words.push(word)
    }

    if word == "(" { speaker.series.push(:unstarted) }
    if word == ")" {
      _ = speaker.series.pop()
      speaker.subject = none
    }
  }

  (speaker.words.join(" "), speaker.tests)
}

// Numbers the tests, as in `age is 0 or age is 1`.
fn plainly(plan: Str) -> Text {
  var sentence = ""
  for number, part in plan.split('#').list() {
    sentence.add(if number == 0 { "{part}" } else { "age is {number - 1}{part}" })
  }

  sentence
}

// Puts each test in place of its number.
fn filled(condition: Condition, tests: [Condition]) -> Condition {
  match condition {
    :test(test) => {
      :equals(:number(n)) = test.comparison else panic("each test is of one age")
      tests[n.int() else panic("an age is whole")]
    }
    :not(inner) => :not(filled(inner, tests))
    :all(parts) => :all(parts.flat_map(part => {
      whole = filled(part, tests)
      if whole is :all(inner) { inner } else { [whole] }
    }))
    :any(parts) => :any(parts.flat_map(part => {
      whole = filled(part, tests)
      if whole is :any(inner) { inner } else { [whole] }
    }))
  }
}

// Returns the one condition that's accepted, or the two that are offered.
fn groupings(sentence: Str) -> List<Condition> {
  reading = parse(sample, sentence) catch refusal {
    :ambiguous(a, b) = refusal.problem else panic("{sentence}: {refusal}")
    expect parse(sample, a.restatement) == a and parse(sample, b.restatement) == b
    return [a.condition, b.condition]
  }

  [reading.condition]
}

fn make_skeleton(seed: u64) -> Text {
  var rng = random.new(seed)
  skeleton(edit rng, pick(edit rng, "and|or"), 2)
}

// Returns whether the sentence was accepted.
fn check(seed: u64) -> Bool {
  plan = make_skeleton(seed)
  (sentence, tests) = speak(plan, ~seed)
  expected = groupings(plainly(plan)).map(condition => filled(condition, tests))
  expect (sentence, groupings(sentence)) == (sentence, expected)
  expected.size == 1
}

test "how its tests are worded doesn't change how a sentence is grouped" (seed: u64) {
  _ = check(seed)
}

test "enough of those sentences are accepted, and enough refused, for that to mean something" {
  var accepted = 0
  for seed in 0..500 {
    if check(u64(seed)) { accepted += 1 }
  }

  expect 150 < accepted < 350
}

test "a stray word in one is refused for itself, with no readings" (seed: u64, place: u16) {
  (sentence, _) = speak(make_skeleton(seed), ~seed)
  var words = sentence.words().list()
  words.insert(place % (words.size + 1), each(phrasebook.unknown_words))
  expect parse(sample, words.join(" ")) fails _
  expect readings(sample, words.join(" ")) == []
}
