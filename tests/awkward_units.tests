// Builds units and names out of the grammar's own words and of odd signs. A declaration may be
// refused, but any other has to keep the rules.

import conditions { Condition, Field, Kind, Limits, NumberUnit, Vocabulary }
import random { Rng }
import ./helpers/vocabularies { measured }
import ./helpers/words { grammar_words }

const signs: List<Text> = ["$", "%", ".", "-", ",", "(", ")", "'", "=", "/", "5", "7", "x", "y"]

fn draw(edit rng: Rng, pool: [Text]) -> Text {
  var text = pool[rng.below(pool.size)]
  while rng.below(5) < 2 {
    if rng.below(3) > 0 { text.add(" ") }
    text.add(pool[rng.below(pool.size)])
  }

  text
}

fn typed(unit: NumberUnit, number: Str, gap: Str) -> Text {
  match unit {
    :before(text) => "{text}{gap}{number}"
    :after(text) => "{number}{gap}{text}"
  }
}

const tests = [
  "is #",
  "is not #",
  "is #, # or #",
  "is neither # nor #",
  "in (#, #)",
  "is from # to #",
  "is not between # and # inclusive",
  "is # or more",
  "is over # but not #",
  "is either # or < #",
]

fn meaning(vocabulary: Vocabulary, sentence: Str) -> Condition {
  reading = conditions.parse(vocabulary, sentence)
  expect conditions.parse(vocabulary, reading.restatement) == reading
  reading.condition
}

// Says whether the unit could be declared.
fn try_unit(unit: NumberUnit) -> Bool {
  vocabulary = Vocabulary.new([measured("size", unit)]) catch _ { return false }
  for test in tests {
    for number in ["5", "-0.5", "2027"] {
      plain = meaning(vocabulary, "size {test}".replace("#", number))
      for gap in ["", " "] {
        expect meaning(vocabulary, "size {test}".replace("#", typed(unit, number, gap))) == plain
      }
    }
  }

  true
}

test "a unit of any characters is refused, or means the same typed or left out" (text: Text) {
  _ = try_unit(:before(text))
  _ = try_unit(:after(text))
}

test "so is one that's made of the grammar's words and of signs" (seed: u64) {
  var rng = random.new(seed)
  text = draw(edit rng, if seed % 2 == 0 { signs } else { grammar_words() + signs })
  _ = try_unit(:before(text))
  _ = try_unit(:after(text))
}

test "so is each of the grammar's phrases" {
  text = each(Set.of(grammar_words()).keys())
  _ = try_unit(each(NumberUnit.before(text), NumberUnit.after(text)))
}

// Returns how many sentences were accepted. A name is cut from a number with its unit.
fn try_names(seed: u64) -> Int {
  var rng = random.new(seed), accepted = 0
  pool = signs + ["or", "and", "nor", "in", "not", "is", "over", "true", "today", "x", "y"]
  text = draw(edit rng, pool)
  unit: NumberUnit = if rng.below(2) == 0 { :before(text) } else { :after(text) }
  words = "{typed(unit, "5", ["", " "][rng.below(2)])} or {draw(edit rng, pool)}".words().list()
  for count in 1..=words.size {
    name = words[..count].join(" ")
    for (kind, said) in [(Kind.flag, "is true"), (Kind.date, "is today"), (Kind.text, "is 'a'")] {
      vocabulary = Vocabulary.new([measured("size", unit), Field { key: name, kind }]) catch _ {
        continue
      }

      for test in tests {
        sentence = "(size {test}) or ({name} {said})".replace("#", "5")
        _ = meaning(vocabulary, sentence)
        accepted += 1
      }
    }
  }

  accepted
}

test "a restatement parses back, even if a name starts as a number with its unit does" (seed: u64) {
  _ = try_names(seed)
}

test "enough of those are accepted for that to mean something" {
  var accepted = 0
  for seed in 0..20 { accepted += try_names(u64(seed)) }
  expect accepted > 100
}
