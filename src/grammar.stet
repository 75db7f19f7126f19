// The English phrases that a condition is made of, apart from the caller's own names.

import ./calendar { Direction, MovingDate, Period, Unit }
import ./condition { Order, Search }
import ./names { Names }

pub type Joiner = and | or | nor | unless

pub const joiners: Names<Joiner> = phrases([
  (Joiner.and, "and|but"),
  (Joiner.or, "or"),
  (Joiner.nor, "nor"),
  (Joiner.unless, "unless|except when|except if"),
])

pub type Action = equals | search(Search)
pub data Verb { action: Action, is_negated: Bool }

pub const plain_is = Verb { action: :equals, is_negated: false }

pub const verbs: Names<Verb> = phrases([
  (does(:equals), "is|are|equals|=|=="),
  (does(:search(:contains)), "contains"),
  (does(:search(:starts_with)), "starts with|begins with"),
  (does(:search(:ends_with)), "ends with"),
  (does_not(:equals), "isn't|aren't|does not equal|doesn't equal|!=|<>|≠"),
  (does_not(:search(:contains)), "does not contain|doesn't contain"),
  (does_not(:search(:starts_with)), "does not start with|doesn't start with"),
  (does_not(:search(:starts_with)), "does not begin with|doesn't begin with"),
  (does_not(:search(:ends_with)), "does not end with|doesn't end with"),
])

fn does(action: Action) -> Verb { Verb { action, is_negated: false } }

fn does_not(action: Action) -> Verb { Verb { action, is_negated: true } }

// An opener comes before a test, or between its verb and the rest. A pair is two operands around
// its joiner, as in "either A or B".
pub type Opener = bracket | not | pair(Joiner)

pub const openers: Names<Opener> = phrases([
  (Opener.bracket, "("),
  (Opener.not, "not"),
  (Opener.pair(:or), "either"),
  (Opener.pair(:and), "both"),
  (Opener.pair(:nor), "neither"),
])

// A relation comes between "is" and a value. A scale says which fields a phrase is for.
pub type Relation = equal | on_date | ordered(Order, Scale) | between | from
pub type Scale = numbers | dates | numbers_or_dates

pub const relations: Names<Relation> = phrases([
  (Relation.equal, "equal to|exactly"),
  (Relation.on_date, "on"),
  (Relation.between, "between"),
  (Relation.from, "from"),
  (Relation.ordered(:less, :numbers), "under|below|less than|fewer than|lower than"),
  (Relation.ordered(:less, :dates), "before|earlier than"),
  (Relation.ordered(:less, :numbers_or_dates), "<"),
  (Relation.ordered(:at_most, :numbers), "at most|no more than|no greater than"),
  (Relation.ordered(:at_most, :numbers), "less than or equal to"),
  (Relation.ordered(:at_most, :dates), "on or before|no later than"),
  (Relation.ordered(:at_most, :numbers_or_dates), "<=|≤"),
  (Relation.ordered(:at_least, :numbers), "at least|no less than|no fewer than"),
  (Relation.ordered(:at_least, :numbers), "greater than or equal to|more than or equal to"),
  (Relation.ordered(:at_least, :dates), "on or after|no earlier than"),
  (Relation.ordered(:at_least, :numbers_or_dates), ">=|≥"),
  (Relation.ordered(:greater, :numbers), "over|above|more than|greater than|higher than"),
  (Relation.ordered(:greater, :dates), "after|later than"),
  (Relation.ordered(:greater, :numbers_or_dates), ">"),
])

// What comes before a list of values. The last two are for a list that directly follows its verb.
pub type Lead = one_of | none_of | either | neither | is | is_not

pub const leads: Names<Lead> = phrases([
  (Lead.one_of, "one of|any of|in"),
  (Lead.none_of, "none of"),
  (Lead.either, "either"),
  (Lead.neither, "neither"),
])

// An ending follows a value, as in `18 or over`, if nothing else of the test comes after it.
pub const endings: Names<(Order, Scale)> = phrases([
  ((Order.at_least, Scale.numbers), "or more|or over|or above|or higher|or greater"),
  ((Order.at_least, Scale.numbers), "and over|and above|and up"),
  ((Order.at_most, Scale.numbers), "or less|or fewer|or under|or below|or lower"),
  ((Order.at_most, Scale.numbers), "and under|and below"),
  ((Order.at_least, Scale.dates), "or later|or after"),
  ((Order.at_most, Scale.dates), "or earlier|or before"),
])

pub const truths: Names<Bool> = phrases([(true, "true|yes"), (false, "false|no")])

pub const days: Names<MovingDate> = phrases([
  (MovingDate.today, "today"),
  (MovingDate.ago(1, :day), "yesterday"),
  (MovingDate.from_now(1, :day), "tomorrow"),
])

// A unit of time follows a count, and a direction follows that, as in `30 days ago`.
pub const time_units: Names<Unit> = phrases([
  (Unit.day, "day|days"),
  (Unit.week, "week|weeks"),
  (Unit.month, "month|months"),
  (Unit.year, "year|years"),
])

pub const directions: Names<Direction> =
  phrases([(Direction.past, "ago"), (Direction.future, "from now")])

// An edge comes before a period, as in `the end of this month`.
pub type Edge = start | end

pub const edges: Names<Edge> = phrases([(Edge.start, "the start of"), (Edge.end, "the end of")])

pub const periods: Names<Period> = phrases([
  (Period { shift: :last, unit: :week }, "last week"),
  (Period { shift: :this, unit: :week }, "this week"),
  (Period { shift: :next, unit: :week }, "next week"),
  (Period { shift: :last, unit: :month }, "last month"),
  (Period { shift: :this, unit: :month }, "this month"),
  (Period { shift: :next, unit: :month }, "next month"),
  (Period { shift: :last, unit: :year }, "last year"),
  (Period { shift: :this, unit: :year }, "this year"),
  (Period { shift: :next, unit: :year }, "next year"),
])

// A window reaches from today, as in `in the last 30 days`.
pub const windows: Names<Direction> = phrases([
  (Direction.past, "in the last|in the past|within the last|within the past"),
  (Direction.future, "in the next|within the next"),
])

// Each row has a meaning, and the ways to say it with a | between them.
fn phrases<T: Plain>(rows: [(T, Str)]) -> Names<T> {
  var names = Names<T>.new()
  for (meaning, spellings) in rows {
    for spelling in spellings.split('|') { names.add(spelling, meaning) }
  }

  names
}
