// Adds a word at every position in every phrase, and checks that it isn't ignored.

import conditions { Condition, parse }
import ./helpers/phrasebook { date_limits, number_limits, signs }
import ./helpers/vocabularies { sample }

// These have what the phrasebook's own sentences don't.
const more_sentences: List<Text> = [
  "age is 5",
  "age over 5",
  "age is not 5",
  "age is 5 , 7 or 9",
  "age is over 5 and under 9 .",
  "age is over 5 unless it is 9",
  "age is either under 5 or over 9",
  "age is between 5 and 9 inclusive",
  "signup is 2027-03-31",
  "signup is 2027-03-31 or 2027-04-30",
  "date of joining is from 2027-03-31 to 2027-04-30",
  "country is United States",
  "country is 'Spain' or Trinidad and Tobago",
  "name contains any of 'a' or 'b'",
  "name contains 'a' but not 'b'",
  "banned",
  "verified , banned or ( age is 5 )",
]

const moving_sentences: List<Text> = [
  "signup is today",
  "signup is yesterday or tomorrow",
  "signup is before 5 days ago",
  "signup is a week from now",
  "signup is from 9 years ago to the end of this month",
  "signup is the start of next year",
  "signup is last month",
  "signup is more than 5 days ago",
  "signup is 9 weeks from now or more",
  "signup is in the past 5 weeks",
  "signup is within the next day",
  "signup is between 5 and 9 days ago",
]

fn sentences() -> List<Text> { fixed_sentences() + moving_sentences }

fn fixed_sentences() -> List<Text> {
  searches = (phrasebook.search_verbs + phrasebook.negated_search_verbs).map(row => row.0)
  (number_limits + signs).map(row => "age is " + row.0.replace("#", "5"))
    + (date_limits + signs).map(row => "signup is " + row.0.replace("#", "2027-03-31"))
    + (phrasebook.is_verbs + phrasebook.is_not_verbs + searches).map(verb => "name {verb} 'a'")
    + phrasebook.others.map(row => row.0)
    + more_sentences
}

// A sentence that was accepted after `word` was put between the words `before` and `after`.
data Addition { before: Text, word: Text, after: Text, sentence: Text, condition: Condition }

fn accepted_additions(original: Str, words: [Text]) -> List<Addition> {
  parts = words_of(original)
  var accepted = List<Addition>()
  for at in 0..=parts.size {
    before = parts.get(at - 1) else ""
    after = parts.get(at) else ""
    for word in words {
      sentence = (parts[..at] + [word] + parts[at..]).join(" ")
      reading = parse(sample, sentence) catch _ { continue }
      accepted.push(Addition { before, word, after, sentence, condition: reading.condition })
    }
  }

  accepted
}

fn words_of(sentence: Str) -> List<Text> { sentence.words().map(word => "{word}") }

test "a word that the grammar doesn't have is refused wherever it stands" {
  sentence = each(sentences())
  expect parse(sample, sentence) succeeds
  expect accepted_additions(sentence, phrasebook.unknown_words).map(added => added.sentence) == []
}

test "so is a word that's only part of a moving date, in a sentence that has none" {
  words: List<Text> = ["the", "a", "years", "days", "ago", "now", "last", "start", "within"]
  expect accepted_additions(each(fixed_sentences()), words).map(added => added.sentence) == []
}

const values = [
  "5", "9", "2027-03-31", "'a'", "'b'", "'Spain'", "United", "true", "yes", "false", "no",
  "today", "yesterday", "a", "the",
]

fn Addition.is_search(self) -> Bool {
  @sentence.contains("contain") or @sentence.contains(" with ")
}

// Says whether the word just spells out what the sentence already meant.
fn Addition.is_redundant(self) -> Bool {
  match @word {
    "in" if @after == "last" => true
    "exactly" | "in" => values.has(@after) and not @is_search()
    "a" => @before == "next" and @after == "day"
    "on" => @before == "is" and @after is "today" | "a" | "the"
    "inclusive" => @after == "" and (@sentence.contains(" to ") or @before == "ago")
    "," => @after is "and" | "but" | "or" | "nor" | "unless" | "except"
    "and" | "or" => @before == ","
    "either" => @sentence.contains(" or ") and @before is "" | "is"
    "both" => (@sentence.contains(" and ") or @sentence.contains(" but "))
      and @before is "" | "is" | "contains"
    "age" | "it" => @before == "and" and @after == "under"
    "is" | "are" | "equals" | "=" | "==" => (@before, @after) is ("age", "over") | ("and", "under")
    "contains" => @before is "or" | "but" | "not"
    "." => @after == ""
    else => false
  }
}

test "a word that the grammar does have is refused, changes the meaning or spells it out" {
  known = sentences()
  words = Set.of(known.flat_map(sentence => words_of(sentence))).keys()
  sentence = each(known)
  meaning = parse(sample, sentence).condition
  ignored = accepted_additions(sentence, words).filter(added => {
    added.condition == meaning and not known.has(added.sentence) and not added.is_redundant()
  })

  expect ignored.map(added => added.sentence) == []
}
