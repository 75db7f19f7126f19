# Notes

## Open questions
SPEC.md is a short brief, so these were decided here. Where a sentence could be misread, it's refused.
- **Does leaving out a subject group two tests?** Taken as no. `age is under 5 or over 65 and country is France` is refused with both readings, since people and programmers group it differently. A list of bare values is one test, so `country is France or Spain and age is over 18` is accepted.
- **What does `unless` mean, and how far does it reach?** `A unless B` is taken as A and not B, as a filter would use it, and not as the logician's "A or B". It has no precedence, so `A or B unless C` and `A unless B and C` are refused with both readings.
- **Does `between` include its ends?** Taken as yes, and the restatement says "inclusive".
- **Can a list end with a limit?** Only after an "or" or the first "nor", as in `age is 1, 2 or over 65`. So `age is 1, 2 or more` and `age is one of 1, 2 and over 65` are refused. They could be accepted, with the limit as one more alternative.
- **Should these be refused too?** Each is accepted with its literal meaning, which its restatement shows, though its writer may mean something else.
  - `age is over 5, under 10 or verified` is three alternatives, which every record meets, and `age is under 5, 65 or over and verified` is three tests that none does. Refusing them would take a rule that also refuses `age is over 5, under 10 and verified`, or one that looks at the numbers.
  - In `age is neither 1 nor 2 or over 65` and `age is no less than 18 or over 65`, the "neither" and the "no" don't cover `over 65`.
  - With fields named "invoice" and "invoice no", `invoice no more than 5` is about the second, since its name is longer.
  - `name is “a" or name is “b”` is one test, since a straight quote doesn't close a curly one.
- **Who applies a condition to a record?** The caller. So what a missing value does, and whether text is compared with its case, are the caller's to decide.

## Rules that must always hold
1. Every comparison in an accepted condition suits its field: it names a declared field, asks something that makes sense for its type, and uses only values that the field allows.
2. The restatement that I confirm means exactly the condition that I get: it parses back to the same one.
3. No word that I type is silently ignored.
4. If my mixture of "and" with "or" could group in two ways, it's refused, and I'm shown both readings. I can use either one in its place.
5. A subject that I leave out is the field that I was just talking about, and is never guessed from further back.
6. Nothing that I type crashes or hangs the program that reads it.

## Other rules
- A subject that's named inside brackets is forgotten when they close, and no earlier one takes its place. "it" stands for the current subject.
- The "no" of a limit is only in doubt before "or" or a comma, and then a phrase such as "more than". So `age is no more than 10 and more than 5` is accepted.
- A search is carried with its subject, so `name contains "a" but not "b"` says that the name doesn't contain b. A negated one is only carried within the bracket after it, or to a test with a "not" of its own, so `name does not contain ("a") and ("b")` is refused. After a search, "in" needs its "is".
- "but" means "and", and "except when" and "except if" mean "unless". A sentence can't begin with any of them.
- A comma between tests takes the meaning of the word that ends its series, as in `A, B or C`. Any other is refused, apart from one just before a joiner, which doesn't group anything. The word that completes a pair doesn't end an earlier series, so a pair after a comma needs brackets, and `A, either B or C` is refused.
- An "or" doesn't end a series if the test after it leaves out a subject or a verb that the test after the comma has. So `verified, age is under 5 or over 65` is refused.
- The first half of an "either", "both" or "neither" is one test or a bracket. The second half has no set end, so `neither A nor B and C` is refused with both readings. A pair that starts after a verb ends by the next subject or verb, and up to there it's grouped as any other is. A "nor" belongs to the nearest "neither".
- `verified and banned is false` is refused, since it might be said of both flags.
- Two groupings count as two readings even if they come to the same thing because a test is repeated or two negations cancel, as in `not neither A nor B or C`.
- A sentence whose readings are too deep to show is refused as too deep, even if it has no brackets. That takes a run such as 30 of "unless".
- A sentence with several faults is refused for one of them. Readings are only shown if there's no other fault, and only two are shown, even if there are more.
- A limit in a comparison has to be an allowed value too, so `age is under 200` is refused if ages stop at 150.
- A number has no unit or currency sign, and isn't spelled out. Its commas have to separate thousands, and aren't allowed in a list, where `100,200` might be two numbers.
- Text may be in straight or curly quotes, single or double. The closing quote is doubled to stand for itself. A control character, or one that changes the direction of text, is refused, apart from white space between words.
- A declared name is preferred to the grammar's words. Where two fields' names fit, the one with a verb after it is taken, or else the longer.
- A field's name can't hold a verb of the grammar ("is active"), a bracket, a comma or a quote, begin with a word that joins or negates ("not before"), or read as a comparison ("over 18"). A choice's name may, though one with such punctuation has to be typed in quotes.
