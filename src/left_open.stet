// The valves that were open for the whole of a day. That often means that a closing was lost, and
// then the valve's block is given its neighbors' water and any leak.
import json { Json }
import ./calendar
import ./division { Opening }
import ./flow
import ./period { Period }
import ./state { State, Valve }
import ./units { Day, Id }

// Up to this many a day, it's quicker to read all of a valve's reports than to look up each day.
const few_reports = 16

pub data LeftOpen is Json { valve: Id, meter: Id, days: Int, first_day: Day }

data WholeDay { day: Day, from: Moment, to: Moment } where from < to

// Returns those of the period's days that are over, in order of id.
pub fn valves(state: State, period: Period, today: Day) -> List<LeftOpen> {
  days = whole_days(period, today)
  var found = List<LeftOpen>()
  for (id, device) in state.devices.all().to_list() {
    :valve(valve) = device else continue
    open = open_days(state, id, valve, days)
    if open.first() is some(first) {
      found.push(LeftOpen { valve: id, meter: valve.meter, days: open.size, first_day: first.day })
    }
  }

  found
}

fn whole_days(period: Period, today: Day) -> List<WholeDay> {
  period.first.through(period.last)
    .filter(day => day < today)
    .map(day => WholeDay { day, from: calendar.start_of(day), to: calendar.end_of(day) })
}

fn open_days(state: State, id: Id, valve: Valve, days: [WholeDay]) -> List<WholeDay> {
  from = days.first()?.from else return []
  to = days[days.size - 1].to
  if state.positions.all().from((id, from)).before((id, to)).count() > few_reports * days.size {
    return days.filter(day => stays_open(state, id, day))
  }

  openings = flow.valve_openings(state, id, valve, from, to)
  days.filter(day => is_within_one(day, openings))
}

fn stays_open(state: State, id: Id, day: WholeDay) -> Bool {
  reports = state.positions.all().after((id, day.from)).before((id, day.to))
  flow.is_open_at(state, id, day.from) and not reports.any(row => row.value() is :closed)
}

fn is_within_one(day: WholeDay, openings: [Opening]) -> Bool {
  begun = openings.partition_point(opening => opening.from <= day.from)
  begun > 0 and day.to <= openings[begun - 1].to
}
