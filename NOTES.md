# Notes

## Open questions
There are none.

## Rules that must always hold
1. Every comparison in an accepted condition suits its field: it names a declared field, asks something that makes sense for its type, and uses only values that the field allows.
2. A restatement means exactly the condition that I get. It parses back to the same one, both when I confirm it and after I've saved it.
3. No word that I type is silently ignored.
4. If my mixture of "and" with "or" could group in two ways, it's refused, and I'm shown both readings. I can use either one in its place.
5. A subject that I leave out is the field that I was just talking about, and is never guessed from further back.
6. Nothing that I type crashes or hangs the program that reads it.
7. If a "neither" or a "no" might also cover my next test, my sentence is refused, and brackets or the field's name will settle it.
8. On any day, my pinned rule is true of exactly the records that my rule describes that day, and keeps every promise of an accepted condition.
9. A declared name such as "today" keeps its meaning, even though a moving date has the same words.
10. My sentence gives the same condition whether I type my field's unit or leave it out, unless the unit divides a list or is part of a declared name.
11. A phrase that a refusal offers me is one that my words could have meant, and never reverses a "not" of mine. This covers phrases, and not the two readings of an ambiguous sentence.

## Other rules
README.md gives the rest, and the known limits.

### Joining and grouping
- "but" means "and". `A unless B` means A and not B, as "except when" and "except if" do. A sentence can't begin with any of them. "unless" has no precedence, so `A unless B and C` is refused with both readings.
- Leaving out a subject doesn't group tests, so `age is under 5 or over 65 and country is France` is refused with both readings. A list of bare values is one test, so `country is France or Spain and age is over 18` is accepted.
- A comma between tests takes the meaning of the word that ends its series, whatever its numbers are, so `age is over 5, under 10 or verified` is three alternatives. The word that completes a pair doesn't end an earlier series, so a pair after a comma needs brackets. Nor does an "or", if the test after it leaves out a subject or a verb that the test after the comma has. Any other comma is refused, apart from one just before a joiner, which doesn't group anything.
- The first half of an "either", "both" or "neither" is one test or a bracket. The second half has no set end, so `neither A nor B and C` is refused with both readings. A pair that starts after a verb ends by the next subject or verb, and up to there it's grouped as any other is. It gets no advice of its own. A "nor" belongs to the nearest "neither".
- A sentence with several faults is refused for one of them. Readings are only shown if there's no other fault. If they're too deep to show, as after 30 of "unless", the sentence is refused as too deep, even if it has no brackets.

### Words that tests share
- A subject that's named inside brackets is forgotten when they close, and no earlier one takes its place. "it" stands for the current subject.
- A search is carried with its subject, so `name contains "a" but not "b"` says that the name doesn't contain b. A negated one is only carried within the bracket after it, or to a test with a "not" of its own, so `name does not contain ("a") and ("b")` is refused. After a search, "in", "equal to" and "exactly" need their "is".
- `verified and banned is false` is refused, since it might be said of both flags.
- The "no" of a limit is only in doubt before "or" or a comma, and then a phrase such as "more than", or one of "over", "above", "under", "below", "before", "after", `<` and `>`. So `age is no less than 18 and under 65` and `age is no more than 5 or at least 65` are accepted.
- The "neither" of a list of values is only in doubt before "or" or a comma, and then a test with no subject, verb or "not" of its own. So `age is neither 70 nor 80 and over 65` is accepted.
- A limit can only follow a list after an "or" or the first "nor", as in `age is 1, 2 or over 65`, so `age is 1, 2 or more` is refused. For the advice, a "not" before a bracket doesn't negate the list, since it covers the limit too, and two of them cancel.

### Values and units
- A number isn't spelled out. Its commas have to separate thousands, and aren't allowed in a list, where `100,200` might be two numbers. Dates in a list need no space after their commas, but numbers do, so `age in (1,2,3)` is told to add them, so long as each of its numbers is allowed.
- Text may be in straight or curly quotes, single or double. The closing quote is doubled to stand for itself. A control character, or one that changes the direction of text, is refused, apart from white space between words.
- A unit is matched whole, so `years` doesn't allow `year`, and `lb.` needs its period, which may also end the sentence. It goes beside its number, so `5 or more kg` is refused, and `is in 5` is still a list of one value where the unit is `in`. A field with no unit takes none. White space around a declared unit isn't part of it.
- A unit is a mistake in the declaration if it's blank, or if a sentence would be misread: if it holds a quotation, a control character or a verb (apart from a lone one after the number, such as "are"), starts with a bracket, a comma or a sign of comparison, or could run into its number's digits (`000`, `.`, or `-` before). One that goes after can't start with a joiner, "except", "to" or "inclusive". One that goes before can't start with a number, "it", a phrase of the grammar ("over", "not", "in") or the last word of a limit such as "or more".
- A refusal doesn't show the field's unit if the other one reads as a field's name or opens a quotation. So `weight is 5 or age 6` is refused for its missing comparison, and `height is 5"` for its missing closing mark.

### Names
- A declared name is preferred to the grammar's words. Where two fields' names fit, the one with a verb after it is taken, or else the longer. So with fields named "invoice" and "invoice no", `invoice no more than 5` is about the second.
- After a comma, a choice such as OR is the joining word if what follows could be a value or start a test, and is the choice otherwise. So `state is CA, or OR` is two values, and `state is CA, OR or WA` is three. A longer name, such as "or not", needs quotes there if its next word could start a test.
- A field's name can't hold a verb of the grammar ("is active"), a bracket, a quote or a comma (unless it's between digits), begin with a word that joins or negates ("not before"), or read as a comparison ("over 18"). Once a unit is declared, no flag can be named as a number or a limit with that unit (`5 kg`), and no field's name can start with one and then a joiner. A choice's name may be any of these, though one with such punctuation has to be typed in quotes.
- A sentence that can be read with no moving date is read that way. In any other, a field's name is still preferred where a test could start, apart from inside a list's brackets or after the first value of a "neither" list. So with a flag named "today", `due is tomorrow or today` tests the flag, and `due is neither tomorrow nor today` doesn't.

### Moving dates
- A list can't hold a timeframe. So `due is today or next week` is two tests, and `due is next week or today` needs an "is" or an "on" before "today".
- A timeframe (a period, `in the last 7 days` or `between 2 and 3 days ago`) with no field's name, "is" or "not" of its own is refused if "and", or a comma that means "and", joins it to a timeframe or a plain date just before it. That's so even if the two overlap. A plain date may have "on" or "exactly", or end a list that isn't negated. A limit isn't one, and nor is a range with both ends written out. "but" or a bracket between the two settles it, and so does a "both", as far as the next subject or verb.
- A period with no "in" or "is" of its own is refused if it follows a typed `the start of …` or `the end of …` and then "or", "nor" or a comma. Anything else between them, such as a bracket or "inclusive", settles it, and a field named "next month" is still that field. A phrase that's offered has no "is" or "not", so it doesn't settle any other doubt in the sentence.
- "within" and "past" only go with `the last` or `the next`, so `within this month` and `past month` are refused. `from 30 to 60 days ago` shares its unit as "between" does.
- A number's limit on a date needs a count, so `more than yesterday` and `more than 30 days old` are refused. They're shown examples such as `more than 30 days ago`, or `in the last 30 days` for an upper limit, which don't use the writer's own count. `30 days ago or more` is `at least 30 days ago`, and `30 days ago or less` is refused as "at most" is. `not more than 30 days ago` is the opposite of `more than 30 days ago`, so days after today count.
- A sign compares dates unless "ago" follows it, so `< 3 days from now` means before that day, and `> yesterday` is accepted. `=` and `!=` are verbs, and go with any date.
- `in 3 days from now` and `in 3 days ago` are refused as `in 3 days` is, unless more dates follow in a list. "in" looks ahead unless it has "ago". "within" is offered both sides of today, unless it has "ago", "from now" or an ending such as "or later", and it's never offered one exact day.
