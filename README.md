# conditions
This is a Stet package for programs whose users type rules in plain English, as an administrator might for a filter or a workflow. It turns a sentence such as `age is at least 18 and country is neither France nor Spain` into a typed condition, which your program can apply to its records.

You declare the fields that a rule may mention. If a sentence is accepted, you get its condition, and a restatement that has only one reading, for the writer to confirm. If it isn't, you get a refusal with a message for the writer, which usually says what to change. The package uses no ports, so it reads no clock, file or network.

## How to use it
Add it to your project with `stet add DIR local/conditions`, where DIR is this folder. This whole program then takes a rule through the five steps: declare, parse, confirm, pin and apply.

```stet
import decimal { Unbounded }
import local/conditions { Comparison, Condition, Field, Limits, Value, Vocabulary }
import time { Date }

fn main() {
  // 1. Declare the fields.
  vocabulary = Vocabulary.new([
    Field { key: "total", kind: :number(Limits { min: 0, unit: :before("$") }) },
    Field { key: "due", kind: :date },
    Field { key: "is_paid", kind: :flag, names: ["paid", "settled"] },
  ])

  // 2. Parse what the writer typed. A refusal prints as a message for them.
  typed = "total is over 100 and due before today unless settled"
  reading = conditions.parse(vocabulary, typed) catch refusal {
    Console.print("{refusal}")
    return
  }

  // 3. Have the writer confirm the restatement, and save it if they do.
  Console.print("Please confirm: {reading.restatement}")
  saved = reading.restatement

  // 4. Each time that you use the rule, parse what you saved, and pin it to that day.
  rule = conditions.parse(vocabulary, saved).condition
  pinned = conditions.pin(vocabulary, rule, Date { year: 2027, month: 1, day: 9 })
  Console.print("Today that means: {pinned.restatement}")

  // 5. Apply the pinned condition to your records.
  invoices = [
    Invoice { total: 250, due: Date { year: 2026, month: 12, day: 31 }, is_paid: false },
    Invoice { total: 900, due: Date { year: 2027, month: 2, day: 1 }, is_paid: false },
  ]

  for invoice in invoices {
    Console.print("${invoice.total}, due {invoice.due}: {invoice.meets(pinned.condition)}")
  }
}

data Invoice { total: Int, due: Date, is_paid: Bool }

fn Invoice.value(self, key: Str) -> Value {
  match key {
    "total" => :number(Unbounded.of_int(@total))
    "due" => :date(@due)
    "is_paid" => :flag(@is_paid)
    else => panic("a condition only names declared fields")
  }
}

fn Invoice.meets(self, condition: Condition) -> Bool {
  match condition {
    :test(test) => passes(@value(test.field), test.comparison)
    :not(inner) => not @meets(inner)
    :all(parts) => parts.all(part => @meets(part))
    :any(parts) => parts.any(part => @meets(part))
  }
}

fn passes(actual: Value, comparison: Comparison) -> Bool {
  match comparison {
    :equals(value) => actual == value
    :one_of(values) => values.has(actual)
    :ordered(:less, limit) => compare(actual, limit) < 0
    :ordered(:at_most, limit) => compare(actual, limit) <= 0
    :ordered(:at_least, limit) => compare(actual, limit) >= 0
    :ordered(:greater, limit) => compare(actual, limit) > 0
    :between(low, high) => compare(actual, low) >= 0 and compare(actual, high) <= 0
    :search(_, _) => panic("only text is searched, and an invoice has none")
  }
}

fn compare(a: Value, b: Value) -> Int {
  match (a, b) {
    (:number(x), :number(y)) => x.compare(y)
    (:date(x), :date(y)) => x.compare(y)
    else => panic("only numbers and pinned dates are ordered")
  }
}
```
It prints this:
```text
Please confirm: total is more than $100 and due is before today and paid is not true
Today that means: total is more than $100 and due is before 2027-01-09 and paid is not true
$250, due 2026-12-31: true
$900, due 2027-02-01: false
```

Pinning replaces a date that moves, such as "today", with the day that it falls on. Applying the condition is your own code, so you decide what a missing value does, and whether text is compared with its case.

[demo/main.stet](demo/main.stet) does the same with choices and text too, for a rule that you type. Try it with `stet run demo/main.stet -- 'age is between 18 and 34 unless verified'`.

## Fields
A `Field` has a `key`, which conditions use, and everyday `names`, which people type in any case. A restatement uses the first name. With no names, the key is the name. `Vocabulary.new` fails with a `BadField` if a name would mean two things or couldn't be read, or if a unit is empty or couldn't be read.

| Kind | Values | Comparisons, besides `is` and lists |
|-|-|-|
| `:number(Limits { places, min, max, unit })`, each optional | `18`, `-0.5`, `1,250.00`, or with a [unit](#units) such as `$5` | `over`, `under`, `at least`, `at most`, `more than`, `>=`, `18 or more`, `between 1 and 5`, `from 1 to 5` |
| `:date` | `2027-03-31`, or a [moving date](#moving-dates) such as `today` | `before`, `after`, `on or before`, `no later than`, `>=`, `2027-03-31 or later`, and ranges |
| `:text` | `"Ann"`, always in quotes | `contains`, `starts with`, `ends with` |
| `:flag` | `true`, `false`, `yes`, `no` | Its name alone, as in `verified` or `not verified` |
| `choices(["a", "b"])`, or `:choice([Choice { key, names }])` | A name, with or without quotes | |

[src/grammar.stet](src/grammar.stet) lists the other ways to say these. A point is always a decimal point, so `1.000€` is 1€, and not a thousand. A limit has to be an allowed value too, so `age is under 200` is refused if ages stop at 150.

## Sentences
| You can write | It's restated as |
|-|-|
| `age is over 5 but not 7` | `age is more than 5 and age is not 7` |
| `age is between 18 and 65 and verified` | `age is between 18 and 65 inclusive and verified is true` |
| `country is France, Spain or Italy` | `country is one of ("France", "Spain", "Italy")` |
| `state in (CA, OR, WA)` | `state is one of ("CA", "OR", "WA")` |
| `country is not France or Spain` | `country is neither "France" nor "Spain"` |
| `verified unless age is 17 or under` | `verified is true and age is not at most 17` |
| `age is either under 5 or over 65 and verified` | `(age is less than 5 or age is more than 65) and verified is true` |
| `not (verified or age is 30)` | `not (verified is true or age is 30)` |

Brackets, `either … or`, `both … and` and `neither … nor` group tests, apart from one of the [known limits](#known-limits). Nothing else does, so `A and B or C` and `A or B unless C` are refused with both readings. So that nothing is guessed, these are refused too:
- `age is not under 5 or over 65`, since the "not" might cover both. So might the "no" in `age is no less than 18 or over 65`, and the "neither" in `age is neither 1 nor 2 or over 65`.
- `age is under 5 or 10`, since 10 might be a limit or an age.
- `verified, either age is 1 or banned` and `verified, age is under 5 or over 65`, since the comma might mean "and".
- `age is one of 1, 2 and over 65`, since the "and" might be the list's. After a negated list, as in `age is neither 1 nor 2 nor over 65`, the writer is told to put `and age is not`.
- `status is not started`, if both "started" and "not started" are choices. Quotes settle it.

A curly quotation can't hold its own opening mark, so `name is “Ann" or name is “Bob”` is refused for a missing closing mark. Text with that mark can go in straight quotes. Other mixed quotes aren't noticed: `name is “Ann" or name is "Bob”` is one test for one long name, as its restatement shows.

## Units
A number field may have one unit, in your own words or signs, which goes before or after its numbers.
```stet
Field { key: "total", kind: :number(Limits { places: 2, unit: :before("$") }) },
Field { key: "weight", kind: :number(Limits { unit: :after("kg") }) },
```

| You can write | It's restated as |
|-|-|
| `total is over 100 and weight is under 5KG` | `total is more than $100 and weight is less than 5 kg` |
| `total is $5, $ 10 or 20` | `total is one of ($5, $10, $20)` |
| `weight is between 1 and 2 kg` | `weight is between 1 kg and 2 kg inclusive` |
| `total is under -$5` | `total is less than $-5` |

The writer may leave the unit out, or type it in any case, with or without a space. A restatement spells it as you did, one space from its number if it has a letter. The condition holds the plain number, and nothing is converted, so `20%` is 20. Any other unit, or yours on the wrong side, is refused, usually with a message that shows yours.

Typing a unit changes the reading in just two places:
- It can divide a list, unless it ends in a digit. `total is $100,$200` is one of two amounts, but `total is 100,200` is $100200.
- A declared name is still preferred to it. With a flag named `from $5 to $10`, `total is under 1 or from $5 to $10` tests the flag, but `total is under 1 or from 5 to 10` tests the range.

A unit can't be one that would be misread, such as `or more` or `000`, or a quote mark, so use `in` or `″` for inches. Nor can a flag be named `over $100` once `$` is a unit. [NOTES.md](NOTES.md) has the full rules.

## Moving dates
A moving date, such as `tomorrow`, goes wherever a fixed one can. A timeframe, such as `last month`, stands for a range. A date field, which here is called due, needs no "is" before either.

| You can write | It's restated as |
|-|-|
| `due tomorrow` | `due is tomorrow` |
| `due is a day ago, today or 2 weeks from now` | `due is one of (yesterday, today, 2 weeks from now)` |
| `due before the end of next month` | `due is before the end of next month` |
| `due last month` | `due is between the start of last month and the end of last month inclusive` |
| `due in the last month` | `due is between 1 month ago and today inclusive` |
| `due within the next 3 days` | `due is between today and 3 days from now inclusive` |
| `due between 30 and 60 days ago` | `due is between 60 days ago and 30 days ago inclusive` |
| `due more than 30 days ago` | `due is before 30 days ago` |
| `due at least 2 weeks from now` | `due is on or after 2 weeks from now` |

A count is "a" or a whole number from 1 to 999, of days, weeks, months or years. A period is `this`, `last` or `next`, and then `week`, `month` or `year`. A week runs from Monday to Sunday. Counting months or years keeps the day of the month, or takes the last day of a shorter month.

Each of these is refused, with one or two phrases that can take its place:
- `less than 30 days ago` and `at most 30 days from now`, since days on the other side of today might count.
- `> 30 days ago`, since it might mean later or longer ago.
- `in 3 days` and `within 3 days`. Only what the words could mean is offered, so `in 3 days or more` gets just `on or after 3 days from now`.
- `before this month`, since one day is needed.
- `the end of this month or next month`, since the end of next month might be meant. Where only one of the phrases can stand, as in a list's brackets, only that one is offered. If a "not" or a comma is then still in doubt, a second refusal says so.

`created in last month and this month` is refused too, since it asks for a day that's in both. Write "or" if either will do, or repeat the field's name if you do mean both.

A range with both ends counted from today is refused if it's backwards, taking a month as 30 days and a year as 365. On a day when any range is backwards, nothing falls within it.

Parsing needs no clock, so a condition and its restatement keep their dates moving. You supply today when you pin it, so you choose the time zone. `pin` fails with `OutsideCalendar` if a date would fall outside the years 0000 to 9999. A range that's backwards on that day becomes `is before 0000-01-01`, which is true of no date. Give `pin` a condition that `parse` gave for the same vocabulary, since it may panic on any other.

## Known limits
- `verified and age is either 1, 2 or over 65` is refused as ambiguous, though it has one meaning. Brackets settle it, as in `verified and (age is either 1, 2 or over 65)`.
- `age is not under 5 nor over 65` is refused, and following its message doesn't help. Type `age is neither under 5 nor over 65`.
- A reading of an ambiguous sentence may cut an `any of` list that has no brackets, as one does for `verified and name contains any of "a", "b" and "c" or "d"`. Type `any of ("a", "b", "c")` to keep the list whole.
- `area in (5m2,6m2)` is refused, since its unit ends in a digit. Add a space, as in `area in (5m2, 6m2)`.
- Some refusals of another unit don't show the field's, as in `weight is one of (5, 6) lb`. Leave the unit out, or put the field's own beside each number, as in `weight is one of (5 kg, 6 kg)`.
- `total is $1,000 or $2,000` is told to remove its commas or add spaces, but spaces would make four amounts. Type `total is $1000 or $2000`.

## What you get
`parse` and `pin` each return a `Reading`, which has these parts.
```
Reading    { condition, restatement }
Condition  = test(Test) | not(Condition) | all(List<Condition>) | any(List<Condition>)
Test       { field: its key, comparison }
Comparison = equals(Value) | one_of(List<Value>) | ordered(Order, Value)
           | between(Value, Value) | search(Search, Text)
Order      = less | at_most | at_least | greater
Search     = contains | starts_with | ends_with
Value      = number(decimal.Unbounded) | date(time.Date) | moving(MovingDate)
           | text(Text) | flag(Bool) | choice(its key)
MovingDate = today | ago(Count, Unit) | from_now(Count, Unit) | start_of(Period) | end_of(Period)
Period     { shift: last | this | next, unit: any Unit but day }
Unit       = day | week | month | year
```
A number is exact, and `n.int()` or `n.to<Usd>()` converts it. To keep a rule, save its restatement and parse that again, which works as long as you keep the names and units that it uses. Giving a field a unit later does no harm.

A `Refusal` prints as a message for the writer. It also has a `problem` to match on, and the `span` of bytes that's at fault. For `:ambiguous(first, second)`, you can offer the two Readings as a choice.

A sentence may be any length, and one of 100,000 tests takes under a second. A condition may be nested 50 levels deep, so it's safe to walk by recursion.

## What's proved
The rules in this section hold for every vocabulary and sentence. Most of the claims are on `parse` and `pin` in [conditions.stet](conditions.stet).

A sentence is first read into tests, such as `age is over 5`, and the words that join them, such as "and", "or" and "unless". **That this reading is what the words say is only tested, so have the writer confirm the restatement.** That covers which field, comparison, number, text or date the words stand for, what a comma means, where a list or an `either … or` after a verb ends, and how far a "not" reaches.

- **Comparisons suit their fields.** Every test in an accepted condition names a declared field, and its comparison suits that field's type. Each number is within the field's limits, and each choice is a declared one. A range has its lower end first if both ends are fixed. So does one with both ends counted from today, taking a month as 30 days and a year as 365.
- **Tests that could group in two ways are never accepted.** However an accepted sentence's tests are grouped, they're true of the same records as its condition. The condition has just those tests, in order. [src/trees.stet](src/trees.stet) says what counts as a way to group them.
- **You can offer the readings of an ambiguous sentence.** Each is a real way to group its tests, and suits its fields as an accepted condition does. The two have the same tests, are grouped differently and have different restatements. There may be other readings, so neither need be the one that was meant. A search for each value of an `any of` list counts as a test, so a reading can cut a list that has no brackets.
- **An unknown word is never passed over.** In an accepted sentence, everything but white space is a value, a whole name or phrase, a whole unit beside its number, or one of `( ) , . and or nor to inclusive it a in`. It's only tested that a known word has its effect, and that a unit is that field's own. So is what counts as a number, a quotation, a name, a unit or a phrase.
- **A subject is never taken from further back.** Each test's field is either named where that test starts, or is the field of the test just before it. Which of those two it gets is only tested. So is which verb is carried with it, and that a closing bracket forgets it.
- **A condition is at most 50 levels deep,** as is each reading, and parsing always ends.
- **A pinned condition has only fixed dates, and is true of exactly the records that the original describes that day.** That includes a day when a range is backwards. [src/days.stet](src/days.stet) says which day each moving date falls on. A record with no date is taken to fail each test of that date, and so to pass its negation.
- **Pinning fails exactly if a date would fall outside the years 0000 to 9999.** A condition with no moving date pins to itself.

The proofs take the standard library's numbers and calendar as right. No proof says that a good sentence is accepted, that a refusal's advice is right, or that `parse` or `pin` doesn't panic.

## What's checked on every call
- A restatement, of a condition or of a reading, is parsed again before it's returned, and has to give the same condition. If it didn't, `parse` would panic. Tests with names made of the grammar's own phrases have found no such case.
- So is a pinned condition's, or `pin` would panic. That's how a pinned condition is known to suit its fields and be at most 50 levels deep.
- If a sentence's grouping is in doubt, a second reading has to be found, or `parse` would panic. Tests have found no such case, in all runs of up to nine tests, joiners, openers and brackets, or in long random ones.

## What's only tested
The rest is tested on examples and on generated sentences, and holds apart from the [known limits](#known-limits).

**A sentence means what it says.**
- Each phrase is compared with a separate phrasebook, and a new one fails a test until it's listed there. Sentences are also generated from a meaning, and have to be accepted with it.
- No known word is ignored. Each is added at every position in every phrase, and has to be refused, change the meaning, or be a listed way to spell out the same one, such as "exactly" in `age is exactly 5`. Words are also added to generated sentences, and taken out of them.
- A sentence means the same with its unit as without, and is restated with it. Any other unit is refused.
- A moving date is accepted and refused as a fixed one is, and a timeframe as its range is, unless "and" joins it to another.
- A list of dates means the same without its spaces.

**A sentence is refused if it's in doubt, and isn't called ambiguous if it has one meaning.**
- Grouping is compared with a model that tries every way, for all runs of up to five tests, and for random sentences with brackets. Two groupings that come to the same thing only because a test is repeated, or because two negations cancel, are still refused.
- Long random sentences are grouped alike with and without lists, ranges, commas and left-out subjects.
- A word that two tests might share is read as it would be in full, or is refused. That covers a search's verb, a "not", a "no", a "neither", and "the start of" or "the end of" before a period.
- A run of dates and timeframes with only "and", "or" or commas between them is refused, or lets in the days of each.

**A refusal's advice can be followed, and doesn't change the rule.**
- Brackets or the field's name settle a "no" or a "neither", and a list such as `1,2,3` is accepted once it has its spaces.
- The advice for a limit after a negated list keeps out both the list and the limit.
- The phrases and examples that are offered for a date are accepted in a range of settings. One for `in 3 days` or `within 3 days` is something that the words could mean.
- A phrase for a period that might share "the start of" or "the end of" never undoes what the words before it let in or keep out. The package first tries it in the writer's sentence, and offers it if that's then accepted, or only in doubt about grouping, a "not", a comma or a later period. If none passes, the sentence has another fault, and two are offered anyway.
- A limit is only said not to suit a field if no value makes it work.

**Your names and your saved rules keep their meaning.**
- A sentence with a name such as "today", or with a list of choices named OR, AND or NOR, means what it would with other names.
- A fixed set of restatements from earlier versions still parse to the same conditions.

**No sentence causes a panic.** This is tried with damaged input, with very large input, and with names and units that are made of the grammar's own words.
