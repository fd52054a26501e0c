// The valves that were open for the whole of a day. That often means that a closing was lost, and
// then the valve's block is given its neighbors' water and any leak.
import json { Json }
import ./calendar
import ./division { Opening }
import ./facts
import ./open_times
import ./period { Period }
import ./state { State, Valve }
import ./units { Day, Id }

// Up to this many a day, it's quicker to read all of a valve's reports than to look up each day.
const few_reports = 16

pub data LeftOpen is Json { valve: Id, meter: Id, days: Int, first_day: Day }

data WholeDay { day: Day, from: Moment, to: Moment } where from < to

// Whether this is a day of the period that's over, and the valve was open for the whole of it.
spec fn was_left_open(state: State, valve: Id, day: Day, period: Period, today: Day) -> Bool {
  period.first <= day <= period.last
    and day < today
    and facts.is_open_between(state, valve, calendar.start_of(day), calendar.end_of(day))
}

// Returns them in order of id.
pub fn valves(state: State, period: Period, today: Day) -> List<LeftOpen> {
  // None is missed, and none is listed from too late a day.
  claim every id: Id {
    every day: Day {
      if state.devices.row(id) is some(:valve(_)) and was_left_open(state, id, day, period, today) {
        any entry in result { entry.valve == id and entry.first_day <= day }
      }
    }
  }

  // Nobody is sent to look at a valve for nothing.
  claim every entry in result {
    was_left_open(state, entry.valve, entry.first_day, period, today)
  }

  days = whole_days(period, today)
  var found = List<LeftOpen>()
  devices = state.devices.all().to_list()
  for done, (id, device) in devices {
    invariant every i in 0..done {
      every day: Day {
        if devices[i].1 is :valve(_) and was_left_open(state, devices[i].0, day, period, today) {
          any entry in found { entry.valve == devices[i].0 and entry.first_day <= day }
        }
      }
    }

    invariant every entry in found {
      was_left_open(state, entry.valve, entry.first_day, period, today)
    }

    :valve(valve) = device else continue
    open = open_days(state, id, valve, days)
    if open.first() is some(first) {
      found.push(LeftOpen { valve: id, meter: valve.meter, days: open.size, first_day: first.day })
    }
  }

  found
}

spec fn are_in_order(days: [WholeDay]) -> Bool {
  every it in days {
    it.from == calendar.start_of(it.day) and it.to == calendar.end_of(it.day)
  }
    and every j in 0..days.size {
      every i in 0..j { days[i].day < days[j].day }
    }
}

fn whole_days(period: Period, today: Day) -> List<WholeDay> {
  claim are_in_order(result)
  claim every it in result { period.first <= it.day <= period.last and it.day < today }
  claim every day: Day {
    if period.first <= day <= period.last and day < today {
      any it in result { it.day == day }
    }
  }

  period.first.through(period.last)
    .filter(day => day < today)
    .map(day => WholeDay { day, from: calendar.start_of(day), to: calendar.end_of(day) })
}

fn open_days(state: State, id: Id, valve: Valve, days: [WholeDay]) -> List<WholeDay> {
  proved require are_in_order(days)
  claim result == days.filter(it => facts.is_open_between(state, id, it.from, it.to))

  from = days.first()?.from else return []
  to = days[days.size - 1].to
  if state.positions.all().from((id, from)).before((id, to)).count() > few_reports * days.size {
    return days.filter(day => stays_open(state, id, day))
  }

  prove every it in days { from <= it.from and it.to <= to } by {
    calendar.days_are_in_order(days[0].day, it.day)
    calendar.days_are_in_order(it.day, days[days.size - 1].day)
  }

  openings = open_times.of_valve(state, id, valve, from, to)
  prove every it in days {
    facts.is_open_between(state, id, it.from, it.to) == is_covered(it, openings)
  }

  days.filter(day => is_within_one(day, openings))
}

fn stays_open(state: State, id: Id, day: WholeDay) -> Bool {
  claim result == facts.is_open_between(state, id, day.from, day.to)

  if not open_times.is_open_at(state, id, day.from) { return false }
  not has_closing(state, id, day.from, day.to)
}

fn has_closing(state: State, id: Id, from: Moment, to: Moment) -> Bool {
  claim result == facts.closes_between(state, id, from, to)

  for row in state.positions.all().under(id).after((id, from)).before((id, to)) {
    invariant every at: Moment {
      if from < at < to and state.positions.row((id, at)) is some(:closed) {
        _rest.rows_left().has((id, at))
      }
    }

    if row.value() is :closed {
      prove row.key().0 == id and from < row.key().1 < to
      prove state.positions.row((id, row.key().1)) is some(:closed)
      return true
    }
  }

  false
}

spec fn is_covered(day: WholeDay, openings: [Opening]) -> Bool {
  opaque
  every moment: Moment {
    if day.from <= moment < day.to { not division.is_all_closed(moment, openings) }
  }
}

fn is_within_one(day: WholeDay, openings: [Opening]) -> Bool {
  proved require every opening in openings { opening.from < opening.to }
  proved require every j in 0..openings.size {
    every i in 0..j { openings[i].to < openings[j].from }
  }

  claim result == is_covered(day, openings)

  begun = openings.partition_point(opening => opening.from <= day.from)
  begun > 0 and day.to <= openings[begun - 1].to
}
