// A sentence whose tests have been read, but not yet grouped.

import ./condition { Test }
import ./grammar { Joiner, Opener }
import ./refusal { Span }

pub type Piece = test(Test) | joiner(Joiner) | opener(Opener) | close | comma

// What a term starts with, from barest to fullest: `over 5`, `is over 5` or `age is over 5`.
pub type Start = predicate | verb | subject

// `span` is where the piece came from. For a joiner or a comma, `next` is about the term after it.
pub data Symbol { piece: Piece, span: Span, next: Start = :predicate }
