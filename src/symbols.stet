// A sentence whose tests have been read, but not yet grouped.

import ./condition { Test }
import ./grammar { Joiner, Opener }
import ./refusal { Span }

pub type Piece = test(Test) | joiner(Joiner) | opener(Opener) | close | comma

// `span` is where the piece came from.
pub data Symbol { piece: Piece, span: Span }
