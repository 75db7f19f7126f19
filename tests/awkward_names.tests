// Builds vocabularies and sentences out of the grammar's own words, where names are likeliest to be
// misread. A sentence may be refused, but mustn't panic, and a restatement has to parse back.

import conditions { Choice, Condition, Field, Kind, Limits, Reading, Test, Vocabulary }
import random { Rng }
import ./helpers/builders { day }
import ./helpers/words { grammar_words }

const name_words: List<Text> = "x x y y z and or nor not neither one of in is does ends with over more between inclusive it true 5 . (".words()
  .map(word => "{word}")

fn pick(edit rng: Rng, options: [Str]) -> Text { options[rng.below(options.size)] }

// With a few words, names often overlap.
fn draw_words(edit rng: Rng) -> List<Text> {
  all = grammar_words()
  List.filled_by(8, _ => all[rng.below(all.size)]) + ["x", "y", "z", "5", "to", "and", "or"]
}

fn make_name(edit rng: Rng, pool: [Text]) -> Text {
  var name = pool[rng.below(pool.size)]
  while rng.below(5) < 2 { name.add(" " + pool[rng.below(pool.size)]) }
  name
}

fn make_kind(edit rng: Rng, pool: [Text]) -> Kind {
  match rng.below(5) {
    0 => :number(Limits {})
    1 => :text
    2 => :flag
    3 => :date
    else => :choice(["a", "b", "c"].map(key => Choice { key, names: [make_name(edit rng, pool)] }))
  }
}

fn make_vocabulary(edit rng: Rng, pool: [Text]) -> Vocabulary {
  var fields = List<Field>()
  while fields.size < 5 {
    fields.push(Field {
      key: "{fields.size}",
      kind: make_kind(edit rng, pool),
      names: [make_name(edit rng, pool)],
    })

    _ = Vocabulary.new(fields) catch _ { _ = fields.pop() }
  }

  Vocabulary.new(fields)
}

fn make_value(edit rng: Rng, field: Field) -> Text {
  match field.kind {
    :choice(allowed) => {
      name = allowed[rng.below(allowed.size)].names[0]
      if rng.below(2) == 0 { name } else { "\"{name}\"" }
    }
    :text => pick(edit rng, [`"x"`, `'"'`, `""`])
    :flag => "true"
    :date => pick(edit rng, dates)
    else => "5"
  }
}

const dates = [
  "2027-03-31",
  "2027-03-31",
  "today",
  "a day ago",
  "5 days from now",
  "the end of this week",
  "this week",
  "in the last 5 days",
]

const shapes = [
  "F is V",
  "F is V",
  "F is not V",
  "F is V or V",
  "F is neither V nor V",
  "F is not V , V or V",
  "F",
  "F V",
  "F in ( V , V )",
  "not V",
  "V",
  "F is between V and V",
  "F over V",
  "F <= V",
  "F is V W",
  "F does not contain V",
  "F ends with V",
  "F is either V or over V",
  "not ( F is V or F is not V )",
  "either F is V or F is V",
  "it is V",
  "W",
  "F is W",
]

fn make_sentence(edit rng: Rng, vocabulary: Vocabulary, pool: [Text]) -> Text {
  var words = List<Text>(), field = vocabulary.fields[0]
  loop {
    shape = pick(edit rng, shapes)
    for word in shape.words() {
      if word == "F" { field = vocabulary.fields[rng.below(5)] }
      words.push(match word {
        "F" => field.names[0]
        "V" => make_value(edit rng, field)
        "W" => make_name(edit rng, pool)
        else => word
      })
    }

    if rng.below(3) == 0 { return words.join(" ") }
    words.push(pick(edit rng, ["and", "and", "or", "or", "unless", ","]))
  }
}

// Returns how many of the sentences were accepted.
fn try_sentences(seed: u64, count: Int, pool: [Text]) -> Int {
  var rng = random.new(seed), accepted = 0
  vocabulary = make_vocabulary(edit rng, pool)
  for _ in 0..count {
    reading = conditions.parse(
      vocabulary,
      make_sentence(edit rng, vocabulary, pool),
    ) catch refusal {
      expect not "{refusal}".is_empty()
      continue
    }

    expect conditions.parse(vocabulary, reading.restatement) == reading
    pinned = conditions.pin(vocabulary, reading.condition, day("2027-01-09"))
    expect conditions.parse(vocabulary, pinned.restatement) == pinned
    accepted += 1
  }

  accepted
}

test "a restatement parses back, whatever things are called" (seed: u64) {
  _ = try_sentences(seed, 30, name_words)
}

test "a restatement parses back, whichever of the grammar's phrases things are called" (seed: u64) {
  var rng = random.new(~seed)
  _ = try_sentences(seed, 30, draw_words(edit rng))
}

// These are whole moving dates and their parts, with the words that join them to other things.
const calendar_words: List<Text> = [
  "x",
  "y",
  "and",
  "or",
  "nor",
  "in",
  "a",
  "5",
  "today",
  "today",
  "yesterday",
  "this week",
  "week",
  "5 days from now",
  "the end of this week",
  "the last 5 days",
]

test "a restatement parses back, if things are called by moving dates" (seed: u64) {
  _ = try_sentences(seed, 60, calendar_words)
}

// Swaps each word that only moving dates have for one that the grammar lacks.
fn disguise(text: Str) -> Text { text.replace("day", "zay").replace("week", "zeek") }

fn disguise_field(field: Field) -> Field {
  kind: Kind = match field.kind {
    :choice(allowed) =>
      :choice(allowed.map(choice => Choice { ..choice, names: [disguise(choice.names[0])] }))
    other => other
  }

  Field { key: field.key, kind, names: [disguise(field.names[0])] }
}

test "a sentence that's good with other names means the same with those" (seed: u64) {
  var rng = random.new(seed)
  vocabulary = make_vocabulary(edit rng, calendar_words)
  other = Vocabulary.new(vocabulary.fields.map(field => disguise_field(field)))
  for _ in 0..60 {
    sentence = make_sentence(edit rng, vocabulary, calendar_words)
    reading = conditions.parse(other, disguise(sentence)) catch _ { continue }
    expect conditions.parse(vocabulary, sentence).condition == reading.condition
  }
}

test "a name of any characters is refused, or can be typed and restated" (
  field: Text,
  choice: Text,
) {
  kind = Kind.choice([Choice { key: "c", names: [choice] }])
  vocabulary = Vocabulary.new([Field { key: "f", kind, names: [field] }]) catch _ { return }
  test = Condition.test(Test { field: "f", comparison: :equals(:choice("c")) })
  clause = "{field} is \"{choice.replace(`"`, `""`)}\""
  expect conditions.parse(vocabulary, "{clause} or {clause}").condition == :any([test, test])
}

test "enough of those sentences are accepted for that to mean something" {
  var accepted = 0
  for seed in 0..20 { accepted += try_sentences(u64(seed), 50, name_words) }
  expect accepted > 100
}
