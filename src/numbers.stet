// Reads and writes numbers as people do, exactly and at any size.

import decimal { Unbounded }

// Reads a number such as 18, -0.5 or 1,250.00. A comma has to separate thousands, since 1,5 may be
// a decimal or a list.
pub fn read(word: Str) -> Unbounded? {
  (whole, fraction) = (word.strip_prefix("-") else word).cut('.')
  if fraction is some(digits) and not is_digits(digits) { return none }
  if not (is_digits(whole) or is_in_thousands(whole)) { return none }
  Unbounded.read(word.replace(",", ""))
}

// Says whether a word is a number, or would be a list of them with spaces after its commas.
pub fn are_all_numbers(word: Str) -> Bool { word.split(',').all(part => read(part) is not none) }

fn is_digits(text: Str) -> Bool { not text.is_empty() and text.bytes.all(b => b.is_digit()) }

fn is_in_thousands(text: Str) -> Bool {
  groups = text.split(',').list()
  [first, ..] = groups else return false
  groups.all(group => is_digits(group))
    and first.size <= 3
    and not first.starts_with("0")
    and groups[1..].all(group => group.size == 3)
}

// Writes every digit, where an Unbounded would print 1e60.
pub fn write(number: Unbounded) -> Text {
  (before, after) = number.size()
  sign = if number.is_negative { "-" } else { "" }
  printed = "{number}"
  (digits, _) = (decimal.split(printed) else panic("a number prints as one")).significant()
  if digits.is_empty() { return "0" }
  if after == 0 { return sign + digits.pad_end(before, '0') }
  if before == 0 { return "{sign}0.{digits.pad_start(after, '0')}" }
  "{sign}{digits[..before]}.{digits[before..]}"
}
