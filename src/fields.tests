import conditions { choices }

fn fault_of(fields: [Field]) -> Fault? {
  _ = Vocabulary.new(fields) catch e { return e.fault }
  none
}

fn named(name: Str) -> Field { Field { key: "key of {name}", kind: :text, names: [name] } }

fn with_kind(kind: Kind) -> Fault? { fault_of([Field { key: "a", kind }]) }

test "a field is found by its key, and has its first name" {
  vocabulary = Vocabulary.new([
    Field { key: "age", kind: :number(Limits {}) },
    Field { key: "dob", kind: :date, names: ["date of birth", "birthday", "Birthday"] },
  ])

  expect vocabulary.field("age")?.name() == "age"
  expect vocabulary.field("dob")?.name() == "date of birth"
  expect vocabulary.field("birthday") is none
}

test "a choice is found by its field's key and its own" {
  vocabulary = Vocabulary.new([Field { key: "size", kind: choices(["small", "large"]) }])
  expect vocabulary.choice("size", "large")?.name() == "large"
  expect vocabulary.choice("size", "huge") is none
}

test "a key or a name can't mean two things" {
  expect fault_of([named("a"), named("a")]) == :repeated_key("key of a")
  expect fault_of([named("last name"), named("Last  Name")]) == :repeated_name("Last  Name")
  expect with_kind(choices(["x", "x"])) == :repeated_key("x")
  expect with_kind(choices(["x", "X"])) == :repeated_name("X")
}

test "a name has to be one that can be typed" {
  name = each("", " ", "a, b", "size (cm)", `the "best"`, "a=b", "a\u{202e}")
  expect fault_of([named(name)]) == :unusable_name(name)
}

test "a field's name can't be one that reads as part of a test" {
  name = each("is active", "tag ends with x", "not before", "or", "it", "18", "over 18", "no and x")
  expect fault_of([named(name)]) == :unusable_name(name)
}

test "a choice may have punctuation, but can't be blank or invisible" {
  expect with_kind(choices(["Korea, South", `6" nails`])) is none
  expect with_kind(choices([" "])) == :unusable_name(" ")
  expect with_kind(choices(["a\nb"])) == :unusable_name("a\nb")
}

test "a field has to allow some value" {
  expect with_kind(:choice([])) == :no_values
  expect with_kind(:number(Limits { min: 2, max: 1 })) == :no_values
  expect with_kind(:number(Limits { min: 1, max: 1 })) is none
}

expect "{BadField { field: "a", fault: :no_values }}"
  == `The field "a" can't be declared: it allows no values.`

fn with_unit(unit: NumberUnit) -> Fault? { with_kind(:number(Limits { unit })) }

test "a unit can't be empty" {
  text = each("", " ", "\u{a0}")
  expect with_unit(each(NumberUnit.before(text), NumberUnit.after(text))) == :empty_unit
}

test "a unit may be any ordinary words or signs" {
  text =
    each("$", "USD", "R$", "Rs.", "%", "°C", "sq ft", "sq in", "dB(A)", "\u{2033}", "No.", "days")
  expect with_unit(each(NumberUnit.before(text), NumberUnit.after(text))) is none
  expect with_unit(:after(each("in", "are", "m2", "/10", "per 1,000", "L/100 km", ".-"))) is none
}

test "a unit can't be one that would be misread" {
  text =
    each(`"`, "'", `a "b"`, "a\nb", "a\u{202e}", "(kg)", ",-", ">", "or more", "x is", ".", "0")
  expect with_unit(each(NumberUnit.before(text), NumberUnit.after(text))) == :unusable_unit(text)
}

test "nor one that would be misread on its side of a number" {
  unit = each(
    ["to", "inclusive", "except", "000", ".5", "100g"].map(text => NumberUnit.after(text))
      + ["over", "not", "in", "is", "it", "1 to", "earlier or over", "-", "Q1", "$1."].map(
        text => NumberUnit.before(text)
      )
  )

  expect with_unit(unit) == :unusable_unit(unit.spelling())
}

expect "{BadField { field: "a", fault: :empty_unit }}"
  == `The field "a" can't be declared: its unit is empty.`

expect "{BadField { field: "a", fault: :unusable_unit("or") }}"
  == `The field "a" can't be declared: "or" can't be its unit, since a sentence would be misread.`

test "a name can't be one that would capture a number with another field's unit" {
  (name, kind) = each(
    ("5 kg", Kind.flag),
    ("5KG", Kind.flag),
    ("over $100", Kind.flag),
    ("$5 or more", Kind.flag),
    ("5 kg and size", Kind.text),
  )

  field = Field { key: "a", kind, names: ["a", name] }
  weight = Field { key: "weight", kind: :number(Limits { unit: :after("kg") }) }
  total = Field { key: "total", kind: :number(Limits { unit: :before("$") }) }
  expect fault_of([field]) is none
  expect Vocabulary.new(each([field, weight, total], [weight, total, field])) fails BadField {
    field: "a",
    fault: :unusable_name(_),
  }
}

test "any other name may hold a unit" {
  weight = Field { key: "weight", kind: :number(Limits { unit: :after("kg") }) }
  flag = Field { key: each("kg", "5 kg bag", "parcel over 5 kg", "5 lb"), kind: :flag }
  expect fault_of([weight, flag, named("5 kg")]) is none
}
