// Periods that are joined by "and", where "or" is likely to be meant.

import ./diary { answer, pinned }

test "two periods with only an and between them are refused" {
  message = answer(
    each(
      "created in last month and this month",
      "created in last month and in this month",
      "due date is in last week, this week and next week",
      "due date is this week, next week and verified",
      "due date in the last 7 days and in the next 7 days",
      "due date is today and next week",
    )
  )

  expect message.contains(`Write "or"`) and message.contains("repeat the field's name")
}

test pinned {
  "created in last month or this month"              => "created is between 2026-12-01 and 2026-12-31 inclusive or created is between 2027-01-01 and 2027-01-31 inclusive"
  "due date is this year and due date is last month" => "due date is between 2027-01-01 and 2027-12-31 inclusive and due date is between 2026-12-01 and 2026-12-31 inclusive"
  "due date is both in this year and in last month"  => "due date is between 2027-01-01 and 2027-12-31 inclusive and due date is between 2026-12-01 and 2026-12-31 inclusive"
  "due date is in this year but not this month"      => "due date is between 2027-01-01 and 2027-12-31 inclusive and due date is not between 2027-01-01 and 2027-01-31 inclusive"
  "due date is in this year and not in this month"   => "due date is between 2027-01-01 and 2027-12-31 inclusive and due date is not between 2027-01-01 and 2027-01-31 inclusive"
  "due date is after today and next week"            => "due date is after 2027-01-09 and due date is between 2027-01-11 and 2027-01-17 inclusive"
}
