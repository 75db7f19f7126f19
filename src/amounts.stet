// Finds and writes a number with its field's unit, such as `$100` or `5 kg`.

import decimal { Unbounded }
import unicode
import ./fields { Fault, NumberUnit }
import ./grammar
import ./numbers
import ./tokens { Token }

// A unit as it's looked for. `key` is its spelling, and `most_tokens` counts its number too.
pub type Pattern { key: Text, is_before: Bool, most_tokens: Size }

pub fn Pattern.new(unit: NumberUnit) -> Pattern fails Fault {
  text = unit.spelling()
  if text.is_empty() { fail Fault.empty_unit }
  if text.chars.any(c => c.is_unsafe_to_print()) { fail Fault.unusable_unit(text) }
  words = tokens.split_fragment(text) catch _ { fail Fault.unusable_unit(text) }
  key = spelling(words)
  is_before = unit is :before(_)
  if might_be_grammar(words, is_before) or might_be_digits(key, is_before) {
    fail Fault.unusable_unit(text)
  }

  // A sentence may split off a final period too, or split a word at a date comma.
  Pattern { key, is_before, most_tokens: words.size + 2 + 2 * key.count(",") }
}

// A unit can be left out, so it mustn't look like anything else that could stand in its place.
fn might_be_grammar(words: [Token], is_before: Bool) -> Bool {
  first = words[0]
  if first.shape != :word or words.any(token => token.shape == :quotation) { return true }
  if grammar.joiners.starts_at(words, 0) { return true }

  // The words before a verb might be a field's name. `5 are` has none, since a number can't be one.
  if is_before or words.size > 1 {
    for at in 0..words.size {
      if grammar.verbs.starts_at(words, at) { return true }
    }
  }

  if not is_before { return first.text is "to" | "inclusive" | "except" }
  first.text == "it"
    or numbers.read(first.text) is not none
    or ["or", "and"].any(joiner => grammar.endings.get("{joiner} {first.text}") is not none)
    or grammar.openers.starts_at(words, 0)
    or grammar.relations.starts_at(words, 0)
    or grammar.leads.starts_at(words, 0)
}

// Says whether the end of a unit that touches its number could be taken for part of that number.
fn might_be_digits(key: Str, is_before: Bool) -> Bool {
  nearest = if is_before {
    unicode.split_suffix_where(key, c => c is '.' | ',' | '-').0.bytes.last()
  } else {
    key.trim_prefix(".").bytes.first()
  }

  nearest is none | some('0'..='9')
}

// A number as it was typed, less any unit. `end` is the position of the token after it.
pub data Amount { digits: Text, end: Size }

// Finds a number with this unit. It may be several, with only commas between them.
pub fn Pattern.amount_at(self, tokens: [Token], start: Size) -> Amount? {
  claim if result is some(amount) { @is_spelled(tokens, start, amount.end, amount.digits) }

  for last in start..min(tokens.size, start + @most_tokens) {
    if tokens[last].shape == :quotation { break }
    if @without_unit(spelling(tokens[start..last + 1])) is some(digits)
        and numbers.are_all_numbers(digits) {
      return Amount { digits, end: last + 1 }
    }
  }

  none
}

fn Pattern.without_unit(self, text: Str) -> Text? {
  claim if result is some(digits) { @is_written(text.bytes, digits.bytes) }

  if not @is_before { return (try text.strip_suffix(@key)).trim_suffix(" ") }
  if text.strip_prefix(@key) is some(rest) { return rest.trim_prefix(" ") }

  // `-$5` is `$-5`.
  "-" + (try text.strip_prefix("-{@key}")).trim_prefix(" ")
}

pub fn write(number: Unbounded, unit: NumberUnit) -> Text {
  (digits, text) = (numbers.write(number), unit.spelling())
  gap = if text.chars.any(c => unicode.is_letter(c)) { " " } else { "" }
  if unit is :before(_) { "{text}{gap}{digits}" } else { "{digits}{gap}{text}" }
}

// The text of some tokens, with one space wherever they had white space between them.
fn spelling(words: [Token]) -> Text {
  var text = ""
  for at, word in words {
    if at > 0 and words[at - 1].span.end < word.span.start { text.add(" ") }
    text.add(word.text)
  }

  text
}

// Says whether the token at a position is part of a number with this unit.
pub spec fn Pattern.covers(self, tokens: [Token], at: Int) -> Bool {
  any start in 0..=at {
    @amount_at(tokens, start) is some(amount)
      and at < amount.end
      and numbers.read(amount.digits) is not none
      and @is_spelled(tokens, start, amount.end, amount.digits)
  }
}

spec fn Pattern.is_spelled(self, tokens: [Token], start: Int, end: Int, digits: Str) -> Bool {
  0 <= start < end <= tokens.size and @is_written(spelling(tokens[start..end]).bytes, digits.bytes)
}

// Says whether a text is just these digits and the whole unit, on its own side.
spec fn Pattern.is_written(self, text: [u8], digits: [u8]) -> Bool {
  key = @key.bytes
  if not @is_before { return text == digits + key or text == digits + [' '] + key }
  text == key + digits
    or text == key + [' '] + digits
    or (digits.first() == '-'
      and (text == ['-'] + key + digits[1..] or text == ['-'] + key + [' '] + digits[1..]))
}
