// Builds vocabularies and sentences out of the grammar's own words, where names are likeliest to be
// misread. A sentence may be refused, but mustn't panic, and a restatement has to parse back.

import conditions { Choice, Field, Kind, Limits, Reading, Vocabulary }
import random { Rng }

const name_words = "x x y y z and or nor not neither one of in is does ends with over more between inclusive it true 5 . (".words()
  .list()

fn pick(edit rng: Rng, options: [Str]) -> Text { options[rng.below(options.size)] }

fn make_name(edit rng: Rng) -> Text {
  var name = pick(edit rng, name_words)
  while rng.below(5) < 2 { name.add(" " + pick(edit rng, name_words)) }
  name
}

fn make_kind(edit rng: Rng) -> Kind {
  match rng.below(4) {
    0 => :number(Limits {})
    1 => :text
    2 => :flag
    else => :choice(["a", "b", "c"].map(key => Choice { key, names: [make_name(edit rng)] }))
  }
}

fn make_vocabulary(edit rng: Rng) -> Vocabulary {
  var fields = List<Field>()
  while fields.size < 5 {
    fields.push(Field {
      key: "{fields.size}",
      kind: make_kind(edit rng),
      names: [make_name(edit rng)],
    })

    _ = Vocabulary.new(fields) catch _ { _ = fields.pop() }
  }

  Vocabulary.new(fields)
}

fn make_value(edit rng: Rng, field: Field) -> Text {
  match field.kind {
    :choice(allowed) => {
      name = allowed[rng.below(allowed.size)].names[0]
      if rng.below(2) == 0 { name } else { "\"{name}\"" }
    }
    :text => pick(edit rng, [`"x"`, `'"'`, `""`])
    :flag => "true"
    else => "5"
  }
}

const shapes = [
  "F is V",
  "F is V",
  "F is not V",
  "F is V or V",
  "F is neither V nor V",
  "F is not V , V or V",
  "F",
  "not V",
  "V",
  "F is between V and V",
  "F over V",
  "F ends with V",
  "F is either V or over V",
  "not ( F is V or F is not V )",
  "either F is V or F is V",
  "it is V",
  "W",
  "F is W",
]

fn make_sentence(edit rng: Rng, vocabulary: Vocabulary) -> Text {
  var words = List<Text>(), field = vocabulary.fields[0]
  loop {
    shape = pick(edit rng, shapes)
    for word in shape.words() {
      if word == "F" { field = vocabulary.fields[rng.below(5)] }
      words.push(match word {
        "F" => field.names[0]
        "V" => make_value(edit rng, field)
        "W" => make_name(edit rng)
        else => word
      })
    }

    if rng.below(3) == 0 { return words.join(" ") }
    words.push(pick(edit rng, ["and", "and", "or", "or", "unless", ","]))
  }
}

// Returns how many of the sentences were accepted.
fn try_sentences(seed: u64, count: Int) -> Int {
  var rng = random.new(seed), accepted = 0
  vocabulary = make_vocabulary(edit rng)
  for _ in 0..count {
    reading = conditions.parse(vocabulary, make_sentence(edit rng, vocabulary)) catch refusal {
      expect not "{refusal}".is_empty()
      continue
    }

    expect conditions.parse(vocabulary, reading.restatement) == reading
    accepted += 1
  }

  accepted
}

test "a restatement parses back, whatever things are called" (seed: u64) {
  _ = try_sentences(seed, 30)
}

test "enough of those sentences are accepted for that to mean something" {
  var accepted = 0
  for seed in 0..20 { accepted += try_sentences(u64(seed), 50) }
  expect accepted > 100
}
