// A position in a sentence's tokens. It only passes a token that its caller has recognized.

import ./grammar
import ./names { Match, Names }
import ./refusal { Problem, Refusal, Span }
import ./tokens { Token }

pub type Cursor {
  sentence: Str,
  pub readonly tokens: List<Token>,
  pub readonly at: Size = 0,
  sees_calendar: Bool = false,
}

pub fn Cursor.new(sentence: Str) -> Cursor { Cursor { sentence, tokens: tokens.split(sentence) } }

pub fn Cursor.allow_moving_dates(edit self) { @sees_calendar = true }

// Finds a phrase of a moving date. There are none until they've been allowed.
pub fn Cursor.calendar_phrase<T: Plain>(self, at: Size, phrases: Names<T>) -> Match<T>? {
  if @sees_calendar { phrases.longest_at(@tokens, at) } else { none }
}

pub fn Cursor.is_done(self) -> Bool { @at >= @tokens.size }

pub fn Cursor.peek(self) -> read Token? { @tokens.get(@at) }

pub fn Cursor.move_to(edit self, end: Size) { @at = end }

// Says whether the token at a position is this word or mark. A quotation never is.
pub fn Cursor.has(self, at: Size, text: Str) -> Bool {
  @tokens.get(at) is some(token) and token.shape != :quotation and token.text == text
}

pub fn Cursor.has_phrase<T: Plain>(self, at: Size, phrases: Names<T>) -> Bool {
  phrases.starts_at(@tokens, at)
}

pub fn Cursor.starts_comparison(self, at: Size) -> Bool {
  @has_phrase(at, grammar.relations) or @has_phrase(at, grammar.leads)
}

// Says whether a limit with a "than" starts here, or one such as "over" that means the same.
pub fn Cursor.starts_comparative(self, at: Size) -> Bool {
  relation = grammar.relations.longest_at(@tokens, at)?.meaning
  @has(at + 1, "than") or relation is some(:ordered(:less | :greater, _))
}

// Returns the first position from `start` on that doesn't hold an opener.
pub fn Cursor.past_openers(self, start: Size) -> Size {
  var at = start
  while at < @tokens.size and @has_phrase(at, grammar.openers) { at += 1 }
  at
}

// Says whether nothing but openers stands between a joiner and this position.
pub fn Cursor.could_start_term(self, start: Size) -> Bool {
  var at = start
  while at > 0 and @has_phrase(at - 1, grammar.openers) { at -= 1 }
  at == 0 or @has(at - 1, ",") or @has_phrase(at - 1, grammar.joiners)
}

// Says whether a test can end just before this position.
pub fn Cursor.is_boundary(self, at: Size) -> Bool {
  at >= @tokens.size
    or @has(at, ")")
    or @has(at, ",")
    or (at == @tokens.size - 1 and @has(at, "."))
    or @has_phrase(at, grammar.joiners)
}

pub fn Cursor.eat(edit self, text: Str) -> Bool {
  if not @has(@at, text) { return false }
  @at += 1
  true
}

// Passes the longest of these phrases that starts here, and returns its meaning.
pub fn Cursor.eat_phrase<T: Plain>(edit self, phrases: Names<T>) -> T? {
  found = try phrases.longest_at(@tokens, @at)
  @at = found.end
  found.meaning
}

pub fn Cursor.span(self, start: Size, end: Size) -> Span {
  first = @tokens.get(start) else return Span { start: @sentence.size, end: @sentence.size }
  Span { start: first.span.start, end: @tokens[end - 1].span.end }
}

pub fn Cursor.refusal_at(self, span: Span, take problem: Problem) -> Refusal {
  Refusal.at(@sentence, span, problem)
}

// Blames the next token, or the end of the sentence.
pub fn Cursor.refusal(self, take problem: Problem) -> Refusal {
  @refusal_at(@span(@at, @at + 1), problem)
}

// Blames the tokens that have been passed since `start`.
pub fn Cursor.refusal_since(self, start: Size, take problem: Problem) -> Refusal {
  @refusal_at(@span(start, @at), problem)
}

// Parsing ends because a cursor never moves back.
pub spec fn Cursor.follows(self, earlier: Cursor) -> Bool {
  @tokens == earlier.tokens and @at >= earlier.at
}
