// Looks up names and phrases of one or more words in a sentence.

import unicode
import ./tokens { Token, word_key }

pub type Names<T: Plain> { meanings: Map<Text, T> = Map(), most_tokens: Size = 0 }

// A name that was found. `end` is the position of the token after it.
pub data Match<T: Plain> { meaning: T, end: Size }

pub fn Names.new() -> Names<T> { Names {} }

// Gives a name a meaning, in place of any that it had.
pub fn Names.add(edit self, name: Str, meaning: T) {
  @meanings[key_of(name)] = meaning

  // A date comma makes three tokens of one word.
  @most_tokens = max(@most_tokens, unicode.words(name).size + 2 * name.count(","))
}

pub fn Names.get(self, name: Str) -> T? { try @meanings.get(key_of(name)) }

// Says whether one token is a whole name.
pub fn Names.has(self, token: Token) -> Bool {
  token.shape != :quotation and @meanings.has(token.text)
}

// Returns every name that starts at a token, shortest first. A name is a run of words or one mark.
pub fn Names.all_at(self, tokens: [Token], start: Size) -> List<Match<T>> {
  claim every name in result { start < name.end <= tokens.size }

  // A name is only found if its words are all there, with nothing between them.
  claim every name in result { @has_name(tokens, start, name.end) }

  var found = List<Match<T>>(), key = ""
  for at in start..tokens.size {
    invariant key.bytes == spelling(tokens, start, at)

    token = tokens[at]
    if token.shape == :quotation { break }

    // The period that ends the sentence may also end a name, such as "U.S."
    if at > start and not (token.shape == :mark and token.text == ".") {
      if at - start >= @most_tokens { break }
      if token.shape == :mark or tokens[start].shape == :mark { break }
      if token.shape != :date_comma and tokens[at - 1].shape != :date_comma { key.add(" ") }
    }

    key.add(token.text)
    if @meanings.get(key) is some(meaning) { found.push(Match { meaning, end: at + 1 }) }
  }

  found
}

pub fn Names.longest_at(self, tokens: [Token], start: Size) -> Match<T>? {
  try @all_at(tokens, start).last()
}

pub fn Names.starts_at(self, tokens: [Token], start: Size) -> Bool {
  not @all_at(tokens, start).is_empty()
}

fn key_of(name: Str) -> Text { unicode.words(name).map(word => word_key(word)).join(" ") }

// Says whether the token at a position is one of the words of a name.
pub spec fn Names.covers(self, tokens: [Token], at: Int) -> Bool {
  any start in 0..=at {
    any end in at + 1..=tokens.size { @has_name(tokens, start, end) }
  }
}

pub spec fn Names.has_name(self, tokens: [Token], start: Int, end: Int) -> Bool {
  any key, _ in @meanings { key.bytes == spelling(tokens, start, end) }
}

// The words from `start` up to `end`, with a space between each two, but not before a final period
// or around a date comma.
spec fn spelling(tokens: [Token], start: Int, end: Int) -> [u8] {
  decreases end - start

  if not (0 <= start < end <= tokens.size) { return [] }
  last = tokens[end - 1]
  is_joined = end - 1 == start
    or (last.shape == :mark and last.text == ".")
    or last.shape == :date_comma
    or tokens[end - 2].shape == :date_comma
  spelling(tokens, start, end - 1) + (if is_joined { [] } else { [' '] }) + last.text.bytes
}
