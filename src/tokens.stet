// Splits a sentence into words, quotations and punctuation. Only white space is left out.

import time { Date }
import unicode
import ./refusal { Refusal, Span }

// A date comma is one such as that in `2027-01-01,2027-01-02`. It divides a list as any comma does,
// but a declared name can hold it too.
pub type Shape = word | quotation | mark | date_comma

// The text of a word is its `word_key`, and that of a quotation is what's inside the quotes.
pub data Token { shape: Shape, text: Text, span: Span }

// Two spellings of a word have the same key if they differ only in case, in how an accent was
// typed or in the style of an apostrophe.
pub fn word_key(word: Str) -> Text { unicode.name_key(word).replace("’", "'") }

pub fn split(sentence: Str) -> List<Token> {
  claim if succeeds { is_split_into(sentence, sentence.size, result) }

  (body, _) = unicode.split_suffix_where(sentence, c => c.is_space())
  split_with_stop(sentence, if body.ends_with(".") { body.size - 1 } else { sentence.size })
}

// Says that each byte before `end` is in a token or is white space, and that the tokens are in
// order.
pub spec fn is_split_into(text: Str, end: Int, tokens: [Token]) -> Bool {
  (every token in tokens { token.span.end <= end and is_copied(text, token) })
    and (every i in 1..tokens.size { tokens[i - 1].span.end <= tokens[i].span.start })
    and every at in 0..end {
      is_in_space(text, at) or any token in tokens { token.span.start <= at < token.span.end }
    }
}

spec fn is_in_space(text: Str, at: Int) -> Bool {
  any start in 0..=at {
    text.bytes.decode_char(start) is some((c, _)) and c.is_space() and at < start + c.utf8_size()
  }
}

// Says that a word or a mark has all of the text that it stands for.
spec fn is_copied(text: Str, token: Token) -> Bool {
  part = text.slice(token.span.start, token.span.end) else return false
  not part.is_empty() and match token.shape {
    :word => token.text == word_key(part)
    :mark | :date_comma => token.text == part
    :quotation => true
  }
}

// Splits text from the middle of a sentence, where a period is always part of a word.
pub fn split_fragment(text: Str) -> List<Token> { split_with_stop(text, text.size) }

// `full_stop` is the position of the period that ends the sentence, or the size of the text.
fn split_with_stop(text: Str, full_stop: Size) -> List<Token> {
  claim if succeeds { is_split_into(text, text.size, result) }

  var tokens = List<Token>(), at: Size = 0
  while at < text.size {
    c = char_at(text, at)
    if c.is_space() {
      at += c.utf8_size()
      continue
    }

    token = token_at(text, at, full_stop)
    at = token.span.end
    tokens.push(token)
  }

  tokens
}

fn token_at(text: Str, start: Size, full_stop: Size) -> Token {
  claim if succeeds { result.span.start == start and is_copied(text, result) }

  first = char_at(text, start)
  if closing_quote(first) is some(closer) { return quotation_at(text, start, closer) }

  var end: Size = start + first.utf8_size()
  if is_sign(first) {
    while end < text.size and is_sign(Char(text[end])) { end += 1 }
  } else if not is_mark(first) and start != full_stop {
    end = word_end(text, start, full_stop)
    return Token { shape: :word, text: word_key(text[start..end]), span: Span { start, end } }
  }

  shape: Shape = if is_date_comma(text, start) { :date_comma } else { :mark }
  Token { shape, text: text[start..end], span: Span { start, end } }
}

fn word_end(text: Str, start: Size, full_stop: Size) -> Size {
  var at = start
  loop {
    at += safe_char_at(text, at).utf8_size()
    if at >= text.size or at == full_stop { return at }
    if is_date_comma(text, at) { return at }

    // Any other comma between digits may separate thousands, so it's left for the number's reader.
    if is_comma_between_digits(text, at) { continue }
    c = char_at(text, at)
    if c.is_space() or is_mark(c) or is_sign(c) or c is '"' | '“' { return at }
  }
}

fn is_comma_between_digits(text: Str, at: Size) -> Bool {
  text[at] == ',' and text.get(at - 1) is some('0'..='9') and text.get(at + 1) is some('0'..='9')
}

// A date on one side is enough, so that a mistake on the other is blamed by itself.
fn is_date_comma(text: Str, at: Size) -> Bool {
  is_comma_between_digits(text, at) and (has_date(text, at - date_size) or has_date(text, at + 1))
}

const date_size = "2027-03-31".size

fn has_date(text: Str, start: Int) -> Bool {
  text.bytes.slice(start, start + date_size) is some(part) and Date.parse(part) is not none
}

// Inside a quotation, the closing quote is written twice to stand for itself.
fn quotation_at(text: Str, start: Size, closer: Char) -> Token {
  opener = char_at(text, start)
  var contents = "", at: Size = start + opener.utf8_size()
  while at < text.size {
    c = safe_char_at(text, at)

    // In `“Ann" or “Bob”`, the last mark closes a second quotation, and not this one.
    if c == opener and c != closer { break }
    at += c.utf8_size()
    if c == closer {
      if at == text.size or char_at(text, at) != closer {
        return Token { shape: :quotation, text: contents, span: Span { start, end: at } }
      }

      at += c.utf8_size()
    }

    contents.push_char(c)
  }

  fail Refusal.at(text, Span { start, end: at }, :unclosed_quote)
}

// Writes a quotation that `split` reads back as this text.
pub fn quote(text: Str) -> Text { `"` + text.replace(`"`, `""`) + `"` }

table closing_quote(opener: Char) -> Char? {
  '"'  => '"'
  '\'' => '\''
  '“'  => '”'
  '‘'  => '’'
  else => none
}

fn is_mark(c: Char) -> Bool { c is '(' | ')' | ',' | '≤' | '≥' | '≠' }

// A run of these, such as <=, is one mark.
fn is_sign(c: Char) -> Bool { c is '<' | '>' | '=' | '!' }

fn char_at(text: Str, at: Size) -> Char {
  (c, _) = text.bytes.decode_char(at) else panic("a position is at the start of a character")
  c
}

fn safe_char_at(text: Str, at: Size) -> Char {
  c = char_at(text, at)
  if c.is_unsafe_to_print() {
    fail Refusal.at(text, Span { start: at, end: at + c.utf8_size() }, :unsafe_character)
  }

  c
}
