// Gives each comma between terms the meaning of the joiner that ends its series, as in `A, B or C`.

import ./refusal { Refusal }
import ./rules { has_same_tests }
import ./symbols { Symbol }

// What has been seen so far inside one pair of brackets. `commas` has the positions of those that
// are waiting for a joiner.
data Level { commas: List<Size> = [], has_joiner: Bool = false, has_pair: Bool = false }

pub fn resolve(sentence: Str, edit symbols: List<Symbol>) {
  claim has_same_tests(old symbols, symbols)

  var level = Level {}, outer = List<Level>()
  for at in 0..symbols.size {
    invariant has_same_tests(old symbols, symbols)
    invariant level.marks_no_test(old symbols)
      and every each in outer { each.marks_no_test(old symbols) }

    match symbols[at].piece {
      // In `A or B, C or D`, the comma is as likely to mean "and".
      :comma => {
        if level.has_joiner { fail Refusal.at(sentence, symbols[at].span, :unclear_comma) }
        level.commas.push(at)
      }
      :joiner(joiner) => {
        if joiner == :unless { level.check_ended(sentence, symbols) }
        while level.commas.last() is some(comma) {
          invariant has_same_tests(old symbols, symbols) and level.marks_no_test(old symbols)

          // In `verified, age is under 5 or over 65`, the "or" is part of what's said about age.
          is_inside = Int(symbols[at].next) < Int(symbols[comma].next)
          if joiner == :or and is_inside and not level.has_pair { break }
          if joiner == :and and might_be_in_list(symbols, comma) {
            fail Refusal.at(sentence, symbols[comma].span, :unclear_comma)
          }

          _ = level.commas.pop()
          symbols[comma].piece = :joiner(joiner)
        }

        level.has_joiner = true
      }
      // In `A, either B or C`, the "or" belongs to "either", and says nothing about the comma.
      :opener(:pair(_)) => {
        level.check_ended(sentence, symbols)
        level.has_pair = true
      }
      :opener(:bracket) => outer.push(replace(edit level, Level {}))
      :close => {
        level.check_ended(sentence, symbols)
        level = outer.pop() else panic("only an open bracket is closed")
      }
      :opener(:not) | :test(_) => {}
    }
  }

  level.check_ended(sentence, symbols)
}

// In `age is 1, 2, over 65 and verified`, the last comma is as likely to mean "or" as the first.
fn might_be_in_list(symbols: [Symbol], comma: Size) -> Bool {
  symbols[comma].next == :predicate
    and symbols[comma - 1].piece is :test(before)
    and before.comparison is :equals(_) | :one_of(_)
    and symbols[comma + 1].piece is :test(_)
}

spec fn Level.marks_no_test(self, symbols: [Symbol]) -> Bool {
  every at in @commas { at < symbols.size and symbols[at].piece is not :test(_) }
}

fn Level.check_ended(self, sentence: Str, symbols: [Symbol]) {
  if @commas.last() is some(comma) {
    fail Refusal.at(sentence, symbols[comma].span, :unclear_comma)
  }
}
