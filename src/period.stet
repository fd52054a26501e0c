// The days that a report covers.
import error
import time
import server/http
import ./calendar
import ./units { Day }

const usual_days = 30
pub const max_days = 366

// As in ?from=2027-01-01&to=2027-01-31, which includes both days.
pub data Wanted is http.Query { from: Day?, to: Day? }

pub data Period { first: Day, last: Day } where first <= last

// A report stops at today. Without `from`, it covers 30 days.
pub fn Wanted.period(self, today: Day, most_days: Int = max_days) -> Period {
  last = min(@to else today, today)
  first = @from else (Day.of(calendar.shifted(last, 1 - usual_days)) else calendar.first_day)
  error.check(first <= last, "`from` can't be after `to`, or after today")
  error.check(time.days_between(first, last) < most_days, "a report may cover {most_days} days")
  Period { first, last }
}
