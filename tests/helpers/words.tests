// The words that awkward names and units are made of.

import /src/grammar
import /src/names { spellings }

// Every phrase of the grammar and every word of one, so that a new phrase is tried too.
pub fn grammar_words() -> List<Text> {
  phrases = spellings(grammar.joiners)
    + spellings(grammar.verbs)
    + spellings(grammar.openers)
    + spellings(grammar.relations)
    + spellings(grammar.leads)
    + spellings(grammar.endings)
    + spellings(grammar.truths)
    + spellings(grammar.days)
    + spellings(grammar.time_units)
    + spellings(grammar.directions)
    + spellings(grammar.edges)
    + spellings(grammar.periods)
    + spellings(grammar.windows)
    + ["2027-03-31", "2027-03-31,2027-03-31", "5,5"]
  phrases + phrases.flat_map(phrase => phrase.words().map(word => "{word}"))
}
