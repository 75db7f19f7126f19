# Reviews
Each review describes the commit that it names. These of their bugs are still open:
- 4 and 5 of the first, about a unit that ends in a digit, and refusals that don't show the field's unit.
- 2, 4 and 5 of the second, about an "either" with two values, `not … nor`, and a reading that cuts an "any of" list.

The owner has decided every case that was left to them, and README.md and NOTES.md have the rules.

## 2027-01-09, of d1ef822
Tried through a caller that isn't committed, and the demo:
- About 500 sentences by hand: negation, lists, commas, searches, quotes, units, moving dates, and choices such as "OR", "IT" and "both". Each phrase that a refusal offered was typed back in, for 40 sentences with a shared edge.
- 100,000 generated sentences with and without their unit, as many before and after a unit is declared, and 750,000 under names and units made of the grammar's own words. 20,000 more were nested near the limit of 50. None caused a panic.
- 20,000 ranges of long numbers, and moving dates pinned to each of 1,500 days, against a separate model. All agreed.
- 19 shapes of sentence with 100,000 parts. Time grew in step with length, and the slowest took about a second to parse and pin.

Below, due and created are dates, and verified is a flag. Pinned dates are for 2027-01-09.

### Bugs, worst first
**1. The advice for a shared edge can turn a rule into a different one, which is then accepted.** The ticket asks for advice that works when it's followed. The message only asks whether a period means one day or all of it, and NOTES.md says that a phrase "doesn't settle any other doubt in the sentence". But these phrases also settle how far a "not" reaches, or what a comma means, and without saying so.

| Typed | Offered, and typed in | Accepted, and pinned as |
|-|-|-|
| `due is not the end of this month or next month` | `is in next month` | `due is not 2027-01-31 or due is between 2027-02-01 and 2027-02-28 inclusive`, which lets in all of next month |
| `due is none of the end of this week or next week` | `is in next week` | `due is not 2027-01-10 or due is between 2027-01-11 and 2027-01-17 inclusive`, which lets in all of next week |
| `due is not on the end of this week or next week` | `not on the end of next week` | `due is not 2027-01-10 or due is not 2027-01-17`, which is true of every date |
| `due is not before the end of this week or next week` | `not before the end of next week` | `due is not before 2027-01-10 or due is not before 2027-01-17`, which lets in days before the end of next week |
| `due is the end of this week, next week and verified` | `is in next week` | `due is 2027-01-10 and due is between 2027-01-11 and 2027-01-17 inclusive and verified is true`, which is true of no record |

The right advice keeps the rest of the writer's meaning, or leaves the other doubt to be refused. For the first row, `due is neither the end of this month nor in next month` keeps next month out, as the other offer, `the end of next month`, keeps that day out. With the plain phrase in its place, as in `due is not the end of this month or in next month`, the program itself says that the "not" is unclear. The restatement does show the changed rule, but the writer has just been told to type it. tests/shared_edges.tests expects offers like these.

**2. A choice named "OR" is refused after a comma in a list.** With a field state whose choices are CA, OR and WA, `state in (CA, OR, WA)` gets `Expected a closing bracket, but found “,”.` `state is CA, OR or WA` is refused too. Each should be one of the three, since NOTES.md lets a choice's name be a joining word, and prefers a declared name to the grammar's words. Or else the writer should be told to use quotes, which work. `state in (OR, CA, WA)` is accepted.

**3. A flag that's named as a range with a unit makes the unit change the condition.** With `$` before total, a flag named `from $5 to $10` can be declared. `total is under 1 or from 5 to 10` then tests the range, but `total is under 1 or from $5 to $10` is accepted as `total is less than $1 or from $5 to $10 is true`. Rule 11 says that both give one condition, or else the declaration should be refused, as `over $100` is.

**4. A list with no spaces is refused if its unit ends in a digit.** With `m2` after area, `area in (5m2,6m2)` gets `A value for area has to be a number, with or without “m2” after it, but found “5m2,6m2”.` It should be one of 5 and 6, since NOTES.md says that a unit beside the comma does as well as a space. It isn't told to add the space either.

**5. Some refusals of another unit don't show the field's.** With `kg` after weight, `weight is one of (5, 6) lb` and `weight is between 5 and 6 inclusive lb` get `Expected "and", "or", "unless" or the end of the condition, but found “lb”.` `weight is over 9 or 5 or less lb` is told that 5 needs a comparison. The ticket and README.md say that the message shows `kg`, and these aren't among the two exceptions in NOTES.md.

### For the owner to decide
Each of these follows README.md or NOTES.md, but could hurt a user.
- **Periods joined by "and" are true of no record.** `created in last month and this month` is accepted, and asks for a day that's in both. So is `due is in last week, this week and next week`. Yet `due is in today, tomorrow and yesterday` is a list, and `due is in today and next week` is refused. Should these be refused too?
- **A period doesn't share the words before it, unless they're an edge.** `due is before today or next week` is accepted as before today or during next week, though `due is before today or tomorrow` is refused. `created is in the last week or last month` takes the calendar's last month, and not the month up to today.
- **A unit can be all that divides a list.** `total is $100,$200` is one of two amounts, and `total is 100,200` is $100200. Is that a fair exception to rule 11?
- **`pin` panics on a condition from an earlier vocabulary,** such as `country is Spain` once Spain has been removed. A caller that keeps conditions while its fields change has to parse their restatements again.
- **A record with no date passes a negated test,** in the meaning that pinning is proved to keep. So `due is not before today` and `due is on or after today` differ for it. Only the caller decides this for now.
- **Mixed quotes can still swallow a test.** `name is "Ann” or name is “Bob"` is one test for one long name. The owner has already accepted this limit.

## 2027-01-09, a second review, of 3258904
The code is the same as in the review above, so its bugs still stand. This one looked elsewhere, through a separate package that imports this one and isn't committed:
- The advice of the other refusals, and the readings that are offered, in about 350 sentences by hand. 480 phrases that were offered for dates were typed back in.
- 40,000 Unicode characters, each in a field's name, a choice, a unit on either side, a number and a text. None caused a panic.
- 95,000 restatements, parsed and pinned under names cut from the restatements themselves, often with one more such field declared. Each kept its meaning.
- 10,000 fields with 300 units beside 50,000 choices, the first and last days of the calendar, and the limits of an Int. Nothing took a second.

I saw no sentence accepted with a meaning that README.md or NOTES.md rules out. The bugs are all in what a refusal tells the writer. Below, age is a whole number, price has `€` after it, due and created are dates, name and email are text, and verified is a flag.

### Bugs, worst first
**1. After a negated list, the advice for a limit lets in the records that the writer was keeping out.** `age is neither 1 nor 2 nor over 65` is told `This “nor” might add a limit to a list of values. Write "and" or "or", and then repeat the field's name.` Both ways to do that are accepted, and both reverse the last test:
- `age is neither 1 nor 2 or age is over 65` lets in everyone over 65.
- `age is neither 1 nor 2 and age is over 65` lets in nobody else.

The same goes for `age is none of 1, 2 and over 65`, `due is not today nor next week` and `due is neither today nor tomorrow nor next week`. The right advice keeps the negation, as `and age is not over 65` does, but the message never mentions a "not". This is a different refusal from the first bug above.

**2. An "either" doesn't group its tests if it starts with two values.** `verified and age is either 1, 2 or over 65` is refused as ambiguous. The first reading that's offered is `(verified is true and age is one of (1, 2)) or age is more than 65`, which parts the "either" from its only "or", and lets in people who aren't verified. So does `verified and due is either today, tomorrow or next week`. README.md says that `either … or` groups tests, so each has one meaning, and should be accepted with it. These are accepted: `verified and age is either 1 or over 65`, `verified and age is neither 1, 2 nor over 65` and `verified and due is either today, this week or next week`.

**3. `in 3 days or more` is offered its opposite.** `due is in 3 days or more` and `due is in 3 days or later` are told `Write “in the next 3 days” or “on or after 3 days from now”.` The first phrase is accepted, and means 3 days or fewer, so the "or more" is lost. Each phrase should be something that the words could mean. Also, `created within 30 days or less` is only offered `in the next 30 days` and `on or before 30 days from now`. It should be offered `in the last 30 days`, as `created within 30 days` is.

**4. The advice for `not … nor` can't be followed.** `age is not under 5 nor over 65` is told `It isn't clear how much “not” applies to. Add brackets, or repeat the field's name.` So is `due is not before today nor after tomorrow`. For the first, all 4,295 ways to add up to two pairs of brackets, with or without the name after "nor", were refused. README.md promises a refusal that says what to change, which here is "not" to "neither". `age is not 1 nor 2` is accepted.

**5. A reading can cut an "any of" list after its first value.** `verified and name contains any of "a", "b" and "c" or "d"` is offered `(verified is true and name contains "a") or name contains "b" or name contains "c" or name contains "d"`. The words can't mean that, since "a" and "b" are in one list. The reading that should be in its place isn't shown: `(verified is true and (name contains "a" or name contains "b" or name contains "c")) or name contains "d"`. It's shown if the list has brackets. `… any of "a", "b" or "c" and "d"` is cut in the same place.

### For the owner to decide
Each of these could be what's wanted, but could hurt a user.
- **A point that separates thousands is read as a decimal point.** `price is over 1.000€` is accepted as more than 1€. So is `age is over 1.000`, as more than 1, though ages are whole numbers. Should three zeros after the point be refused where a field allows fewer places?
- **A search's values aren't a list.** `name starts with "A", "B" and verified` is accepted, and asks for a name that starts with both, which no record has. With `is` or `does not start with`, the same values are a list.
- **"one of" carries a search, where "in" is refused.** `email ends with ".com" but not one of ("a@b.com", "c@d.com")` also keeps out anna@b.com. With `not in`, the writer is asked for an "is".
- **Some names with a second reading aren't refused.** With the choices `Closed`, `Won` and `Closed, won`, `stage is Closed, won` is one of the first two. With the flags `read`, `write` and `read and write`, those three words are always the third flag. Yet `not started` needs quotes if `started` is a choice too.
- **Declaring a unit can break another field's declaration.** Once weight is in `g`, a flag named `5G` fails `Vocabulary.new`. That's the second open question in NOTES.md, with a likelier name. Renaming the flag would break its saved restatements.
- **"In any case" doesn't hold for Turkish.** `istanbul` and `DİYARBAKIR` aren't taken for the choices İstanbul and Diyarbakır, nor `5 YIL` for the unit `yıl`.
- **Case can be all that tells two units apart.** With `mW` declared, `5 MW` is accepted as 5 mW, as the ticket's "any case" asks.
