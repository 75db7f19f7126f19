# Notes

## Open questions
SPEC.md is a short brief, so these were decided here. Where a sentence could be misread, it's refused.
- **Does leaving out a subject group two tests?** Taken as no. `age is under 5 or over 65 and country is France` is refused with both readings, since people and programmers group it differently. A list of bare values is one test, so `country is France or Spain and age is over 18` is accepted.
- **What does `unless` mean, and how far does it reach?** `A unless B` is taken as A and not B, as a filter would use it, and not as the logician's "A or B". It has no precedence, so `A or B unless C` and `A unless B and C` are refused with both readings.
- **Does `between` include its ends?** Taken as yes, and the restatement says "inclusive".
- **Who applies a condition to a record?** The caller. So what a missing value does, and whether text is compared with its case, are the caller's to decide.

## Rules that must always hold
1. Every comparison in an accepted condition suits its field: it names a declared field, asks something that makes sense for its type, and uses only values that the field allows.
2. The restatement that I confirm means exactly the condition that I get: it parses back to the same one.
3. No word that I type is silently ignored.
4. If my mixture of "and" with "or" could group in two ways, it's refused, and I'm shown both readings.
5. A subject that I leave out is the field that I was just talking about, and is never guessed from further back.
6. Nothing that I type crashes or hangs the program that reads it.
