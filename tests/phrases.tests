// Tries every phrase of the grammar against the phrasebook.

import conditions { Refusal, parse }
import /src/grammar
import /src/names { spellings }
import ./helpers/answers { answer }
import ./helpers/builders { day, number, test_of }
import ./helpers/phrasebook { date_limits, number_limits, signs }
import ./helpers/vocabularies { sample }

test "each limit on a number means what it says" {
  (phrase, order) = each(number_limits + signs)
  expect parse(sample, "age is " + phrase.replace("#", "5")).condition
    == test_of("age", :ordered(order, number(5)))
}

test "each limit on a date means what it says" {
  (phrase, order) = each(date_limits + signs)
  expect parse(sample, "signup is " + phrase.replace("#", "2027-03-31")).condition
    == test_of("joined_on", :ordered(order, :date(day("2027-03-31"))))
}

test "a limit in words is for numbers or for dates, and not both" {
  for (limit, _) in number_limits {
    expect parse(sample, "signup is " + limit.replace("#", "2027-03-31")) fails Refusal {
      problem: :needs_distance(_, _),
      ..,
    }
  }

  sentence = each(date_limits.map(row => "age is " + row.0.replace("#", "5")) + ["age is on 5"])
  expect parse(sample, sentence) fails Refusal { problem: :unsuitable_comparison(_), .. }
}

test "each verb means what it says" {
  is_a = test_of("name", :equals(:text("a")))
  for verb in phrasebook.is_verbs { expect parse(sample, "name {verb} 'a'").condition == is_a }
  for verb in phrasebook.is_not_verbs {
    expect parse(sample, "name {verb} 'a'").condition == :not(is_a)
  }

  for (verb, search) in phrasebook.search_verbs {
    expect parse(sample, "name {verb} 'a'").condition == test_of("name", :search(search, "a"))
  }

  for (verb, search) in phrasebook.negated_search_verbs {
    expect parse(sample, "name {verb} 'a'").condition == :not(test_of("name", :search(search, "a")))
  }
}

test "each other phrase means what it says" {
  (sentence, restatement) = each(phrasebook.others)
  expect answer(sample, sentence) == restatement
}

fn is_among_others(phrase: Str) -> Bool {
  phrasebook.others.any(row => " {row.0} ".contains(" {phrase} "))
}

test "the phrasebook has every limit in the grammar" {
  limits = (number_limits + date_limits + signs).map(row => row.0)
  expect spellings(grammar.endings).filter(ending => not limits.has("# {ending}")) == []
  expect spellings(grammar.relations).filter(phrase => not limits.has("{phrase} #"))
    == ["equal to", "exactly", "on", "between", "from"]
}

test "the phrasebook has every verb in the grammar" {
  searches = (phrasebook.search_verbs + phrasebook.negated_search_verbs).map(row => row.0)
  expect spellings(grammar.verbs).sorted()
    == (phrasebook.is_verbs + phrasebook.is_not_verbs + searches).sorted()
}

test "each moving date means what it says" {
  (phrase, date) = each(phrasebook.moving_dates())
  expect parse(sample, "signup is {phrase}").condition
    == test_of("joined_on", :equals(:moving(date)))
}

test "the phrasebook has every phrase of a moving date" {
  expect spellings(grammar.days) == phrasebook.days.map(row => row.0)
  expect spellings(grammar.time_units) == phrasebook.time_units.map(row => row.0)
  expect spellings(grammar.periods) == phrasebook.periods().map(row => row.0)
  expect spellings(grammar.windows) == phrasebook.windows.map(row => row.0)
  expect spellings(grammar.directions) == ["ago", "from now"]
  expect spellings(grammar.edges) == ["the start of", "the end of"]
}

test "the phrasebook has every other phrase in the grammar" {
  phrases = spellings(grammar.joiners)
    + spellings(grammar.openers)
    + spellings(grammar.leads)
    + spellings(grammar.truths)
  expect phrases.filter(phrase => not is_among_others(phrase)) == []

  // A new phrase could be a word that those sentences already use in another sense.
  expect phrases.join("|")
    == "and|but|or|nor|unless|except when|except if|(|not|either|both|neither|"
      + "one of|any of|in|none of|either|neither|true|yes|false|no"
}

test "a limit is refused after an or exactly if an earlier no might cover it" {
  (subject, value, limits) =
    each(("age", "5", number_limits + signs), ("signup", "2027-03-31", date_limits + signs))

  phrases = limits.map(row => (row.0.replace("#", value), row.1))
  (first, _) = each(phrases)
  for (second, order) in phrases {
    // It could be put before a "than", and so might cover any way to say "more than" or "less
    // than".
    can_share =
      first.starts_with("no ") and (second.words().get(1) == "than" or order is :less | :greater)
    for joiner in ["or", ", or", "and", "but", "unless"] {
      short = "{subject} is {first} {joiner} {second}"
      in_full = parse(sample, "{subject} is {first} {joiner} {subject} is {second}")
      if can_share and joiner.ends_with("or") {
        expect parse(sample, short) fails Refusal { problem: :unclear_not, found: "no", .. }
        expect parse(sample, "{subject} is ({first}) {joiner} {second}") == in_full
      } else {
        expect parse(sample, short) == in_full
      }
    }
  }
}
