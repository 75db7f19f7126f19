// Makes up a meaning, says it in English with subjects left out, and expects that meaning back.

import conditions { Comparison, Condition, Order, Test, parse }
import random { Rng }
import ./helpers/builders { number }
import ./helpers/vocabularies { sample }

// `subject` is the field that a listener would take the next words to be about.
type Speaker { rng: Rng, words: List<Text> = [], subject: Text? = none }

fn Speaker.say(edit self, phrase: Str) {
  for word in phrase.words() { @words.push(word) }
}

fn Speaker.say_one_of(edit self, phrases: Str) {
  ways = phrases.split('|').list()
  @say(ways[@rng.below(ways.size)])
}

fn Speaker.say_comparison(edit self) -> Comparison {
  n = @rng.below(100)
  m = n + 1 + @rng.below(50)
  (ways, comparison): (Text, Comparison) = match @rng.below(7) {
    0 => ("exactly {n}|equal to {n}", :equals(number(n)))
    1 => ("under {n}|less than {n}|< {n}", :ordered(:less, number(n)))
    2 => ("at most {n}|no more than {n}|{n} or less|{n} and under", :ordered(:at_most, number(n)))
    3 => ("at least {n}|>= {n}|{n} or more|{n} and over", :ordered(:at_least, number(n)))
    4 => ("over {n}|more than {n}|above {n}", :ordered(:greater, number(n)))
    5 => ("between {n} and {m}|from {n} to {m} inclusive", :between(number(n), number(m)))
    else => ("one of {n} and {m}|in ( {n} , {m} )", :one_of([number(n), number(m)]))
  }

  @say_one_of(ways)
  comparison
}

// After a "not", or a "no" and an "or", the next test repeats its verb, so that the word can't be
// taken to cover it. It does so after `one of 1 and 2` and another "and" too.
fn Speaker.say_test(edit self, needs_verb: Bool) -> Condition {
  field: Text = if @rng.below(3) == 0 { "total" } else { "age" }
  if @subject != field {
    @say("{field} is")
  } else {
    @say_one_of(if needs_verb { "it is|is" } else { "it is|is||" })
  }

  @subject = field
  is_negated = @rng.below(4) == 0
  if is_negated { @say("not") }
  test = Condition.test(Test { field, comparison: @say_comparison() })
  if is_negated { :not(test) } else { test }
}

fn Speaker.say_group(edit self, is_all: Bool, levels: Int) -> Condition {
  var parts = List<Condition>()
  for position in 0..2 + @rng.below(3) {
    follows_no = not is_all and @words.get(@words.size - 4) == "no"
    follows_list = is_all and @words.get(@words.size - 5) == "one"
    needs_verb = follows_no or follows_list or parts.last() is some(:not(_))
    if position > 0 {
      @say_one_of(if is_all { "and|but|, and" } else { "or|, or" })
    }

    if levels > 0 and @rng.below(4) == 0 {
      @say("(")
      @subject = none
      parts.push(@say_group(not is_all, levels - 1))
      @say(")")
      @subject = none
    } else {
      parts.push(@say_test(needs_verb))
    }
  }

  if is_all { :all(parts) } else { :any(parts) }
}

fn speak(seed: u64) -> (List<Text>, Condition) {
  var speaker = Speaker { rng: random.new(seed) }
  meaning = speaker.say_group(is_all: seed % 2 == 0, levels: 2)
  (speaker.words, meaning)
}

test "a sentence means what its speaker meant, and so does its restatement" (seed: u64) {
  (words, meaning) = speak(seed)
  reading = parse(sample, words.join(" "))
  expect reading.condition == meaning
  expect parse(sample, reading.restatement) == reading
}

test "a stray word is refused wherever it stands" (seed: u64, place: u16) {
  (words, _) = speak(seed)
  var longer = copy words
  longer.insert(place % (words.size + 1), each("perhaps", "only", "the", `"x"`, "!", "?"))
  expect parse(sample, longer.join(" ")) fails _
}

// It may be accepted, since `5 or more or equal to 9` can become `5 or more than or equal to 9`.
test "a stray word of the grammar's own is never ignored" (seed: u64, place: u16) {
  (words, meaning) = speak(seed)
  var longer = copy words
  longer.insert(place % (words.size + 1), each("than", "not", "least", "of", "nor"))
  reading = parse(sample, longer.join(" ")) catch _ { return }
  expect reading.condition != meaning
}

// These are the words of the sentences above that only repeat what their neighbors say. For
// instance, `age is in (1, 2)` is the same as `age is (1, 2)`.
const redundant = ["is", "it", ",", "inclusive", "exactly", "in", "age", "total"]

test "every other word matters" (seed: u64, place: u16) {
  (words, meaning) = speak(seed)
  var shorter = copy words
  at = place % words.size
  removed = shorter.remove(at)
  reading = parse(sample, shorter.join(" ")) catch _ { return }

  // `A, or B or C` is the same as the series `A, B or C`.
  is_in_series = (removed == "and" or removed == "or") and words[at - 1] == ","
  expect reading.condition != meaning or redundant.has(removed) or is_in_series
}
