// The fields that a caller declares, and the vocabulary that finds them by name.

import unicode
import ./amounts { Pattern }
import ./mentions
import ./names { Names }
import ./tokens

// `key` identifies the field in a condition. People type any of its `names`, and a restatement uses
// the first. With no names, the key is its name.
pub data Field { key: Text, kind: Kind, names: List<Text> = [] }

pub type Kind = number(Limits) | date | text | flag | choice(List<Choice>)

// The numbers that a field allows. `places` is the most digits that may follow the point.
pub data Limits {
  places: Size? = none,
  min: Int? = none,
  max: Int? = none,
  unit: NumberUnit? = none,
}

// The words or signs that go with each of a field's numbers, and on which side.
pub type NumberUnit = before(Text) | after(Text)

pub fn NumberUnit.spelling(self) -> Str {
  match self {
    :before(text) | :after(text) => unicode.trim(text)
  }
}

// One of the values that a field allows. Its key and names work as a Field's do.
pub data Choice { key: Text, names: List<Text> = [] }

pub fn Field.name(self) -> Str { @names.first() else @key }

internal fn Field.unit(self) -> read NumberUnit? {
  :number(limits) = @kind else return none
  try limits.unit
}

pub fn Choice.name(self) -> Str { @names.first() else @key }

// A mistake in the declaration of the field with the key `field`.
pub data BadField { field: Text, fault: Fault }

pub type Fault =
  | repeated_key(Text)
  | repeated_name(Text)
  | unusable_name(Text)
  | no_values
  | empty_unit
  | unusable_unit(Text)

BadField is Shown {
  fn text(self) -> Text {
    reason = match @fault {
      :repeated_key(key) => "the key {tokens.quote(key)} is used twice"
      :repeated_name(name) => "the name {tokens.quote(name)} would mean two things"
      :unusable_name(name) =>
        "{tokens.quote(name)} can't be a name, since a sentence would be misread"
      :no_values => "it allows no values"
      :empty_unit => "its unit is empty"
      :unusable_unit(unit) =>
        "{tokens.quote(unit)} can't be its unit, since a sentence would be misread"
    }

    "The field {tokens.quote(@field)} can't be declared: {reason}."
  }
}

// Fields that have been checked. Names lead to positions in `fields`, or in a field's choices.
pub type Vocabulary {
  pub readonly fields: List<Field>,
  internal readonly field_names: Names<Size>,
  internal readonly choice_names: List<Names<Size>>,
  // This has an item for each field, as `choice_names` does.
  internal readonly number_units: List<Pattern?>,
  // These are by key, and a choice's is by its field's key and its own.
  positions: Map<Text, Size>,
  choice_positions: Map<(Text, Text), Size>,
}

pub fn Vocabulary.new(fields: [Field]) -> Vocabulary fails BadField {
  // Tests are checked against exactly what was declared, and a key means one field.
  claim if succeeds { result.fields == fields }
  claim if succeeds {
    every i in 0..fields.size {
      every j in 0..i { fields[i].key != fields[j].key }
    }
  }

  var field_names = Names<Size>.new()
  var choice_names = List<Names<Size>>()
  var number_units = List<Pattern?>()
  var positions = Map<Text, Size>(), choice_positions = Map<(Text, Text), Size>()
  for position, field in fields {
    {
      if positions.has(field.key) { fail Fault.repeated_key(field.key) }
      if not has_values(field.kind) { fail Fault.no_values }
      for name in names_or_key(field.names, field.key) {
        if not is_usable(name) { fail Fault.unusable_name(name) }
        add_name(edit field_names, name, position)
      }

      choice_names.push(if field.kind is :choice(allowed) { index(allowed) } else { Names.new() })
      number_units.push(if field.unit() is some(unit) { Pattern.new(unit) } else { none })
    } catch fault {
      fail BadField { field: field.key, fault }
    }

    positions[field.key] = position
    if field.kind is :choice(allowed) {
      for at, choice in allowed { choice_positions[(field.key, choice.key)] = at }
    }
  }

  check_names_against(number_units, fields)
  Vocabulary {
    fields: copy fields,
    field_names,
    choice_names,
    number_units,
    positions,
    choice_positions,
  }
}

pub fn Vocabulary.field(self, key: Str) -> read Field? { @fields[try @positions.get(key)] }

pub fn Vocabulary.choice(self, field_key: Str, key: Str) -> read Choice? {
  field = try @field(field_key)
  :choice(allowed) = field.kind else return none
  allowed[try @choice_positions.get((field_key, key))]
}

// Any field's unit may make another's name unusable, whichever is declared first.
fn check_names_against(units: [Pattern?], fields: [Field]) {
  distinct = Set.of(units.filter_map(unit => unit)).keys()
  if distinct.is_empty() { return }
  for field in fields {
    for name in names_or_key(field.names, field.key) {
      if mentions.reads_as_amount(name, field.kind, distinct) {
        fail BadField { field: field.key, fault: :unusable_name(name) }
      }
    }
  }
}

fn has_values(kind: Kind) -> Bool {
  match kind {
    :number(limits) => not (limits.min is some(low) and limits.max is some(high) and low > high)
    :choice(allowed) => not allowed.is_empty()
    :date | :text | :flag => true
  }
}

fn index(allowed: [Choice]) -> Names<Size> {
  var names = Names<Size>.new(), keys = Set<Text>()
  for position, choice in allowed {
    if not keys.add(choice.key) { fail Fault.repeated_key(choice.key) }
    for name in names_or_key(choice.names, choice.key) {
      if unicode.trim(name).is_empty() or name.chars.any(c => c.is_unsafe_to_print()) {
        fail Fault.unusable_name(name)
      }

      add_name(edit names, name, position)
    }
  }

  names
}

fn names_or_key(names: [Text], key: Str) -> List<Text> {
  if names.is_empty() { [key] } else { copy names }
}

fn add_name(edit names: Names<Size>, name: Str, position: Size) {
  if names.get(name) is some(other) and other != position { fail Fault.repeated_name(name) }
  names.add(name, position)
}

fn is_usable(name: Str) -> Bool {
  words = tokens.split_fragment(name) catch _ { return false }
  mentions.can_name_field(words)
}
