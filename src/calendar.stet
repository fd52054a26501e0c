// The vineyard's days, which run from midnight to midnight in mainland Chile. The clocks change at
// midnight there, so one day a year has 25 hours, and another has 23 and begins at 01:00.
import time
import tzdata
import ./units { Day }

const chile = tzdata.load("America/Santiago") else panic("tzdata has America/Santiago")

pub const first_day: Day = time.Date { year: 2000, month: 1, day: 1 }

pub const end_of_time = Moment.from_seconds(7_258_118_400)  // The year 2200 begins, in UTC.

pub const longest_day = 25h

pub fn today() -> Day { day_of(Clock.now()) }
pub fn start_of(day: Day) -> Moment { chile.start_of_day(day) }
pub fn end_of(day: Day) -> Moment { chile.start_of_day(shifted(day, 1)) }

pub spec fn is_on(moment: Moment, day: Day) -> Bool {
  chile.to_local(moment).date == day and is_near(moment, day)
}

// Chile's clocks are behind UTC, by less than a day.
fn is_near(moment: Moment, day: Day) -> Bool {
  day.start_of_day() <= moment < day.start_of_day() + 48h
}

pub fn day_of(moment: Moment) -> Day {
  claim is_on(moment, result)

  day: Day = chile.to_local(moment).date
  if not is_near(moment, day) { panic("Chile is less than a day behind UTC") }
  day
}

pub proof fn days_are_in_order(earlier: Day, later: Day) {
  require earlier <= later
  claim start_of(earlier) <= start_of(later) and end_of(earlier) <= end_of(later)
}

// The day that ran until this moment, so midnight belongs to the day that it ends. It's none if
// that was before 2000.
pub fn day_until(moment: Moment) -> Day? {
  if moment <= start_of(first_day) { none } else { day_of(moment - 1us) }
}

pub fn shifted(day: time.Date, days: Int) -> time.Date {
  day.plus_days(days) else panic("a Day is far from the ends of the calendar")
}
