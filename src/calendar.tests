import ./fixtures { day, moment }

test "a day ends at midnight in Chile" {
  expect day_of(moment("2027-01-10T02:59:59Z")) == day("2027-01-09")
  expect day_of(moment("2027-01-10T03:00:00Z")) == day("2027-01-10")
  expect day_of(moment("2027-07-10T03:59:59Z")) == day("2027-07-09")
}

test "the days on which the clocks change have 23 and 25 hours" {
  expect end_of(day("2026-09-06")) - start_of(day("2026-09-06")) == 23h
  expect end_of(day("2026-04-04")) - start_of(day("2026-04-04")) == 25h
}

test "each day's first and last moments are in it" {
  for date in day("2000-01-01").through(day("2199-12-31")) {
    expect day_of(start_of(date)) == date and day_of(end_of(date) - 1us) == date
  }
}
