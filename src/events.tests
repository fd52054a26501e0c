import ./fixtures { day, moment }
import ./state { Block, Probe, Valve }
import ./units { Thousandths }

fn rain(at: Moment, mm: Millimeters) -> Event { :rain(RainEvent { at, mm }) }

test "a day's rain adds up, within the day's limits" {
  var state = State {}
  state.devices.put("hill", :station)
  (midnight, now) = (moment("2027-02-02T00:00:00-03:00"), moment("2027-03-01T00:00:00Z"))
  for i in 1..=1_500 {
    expect record(edit state, "hill", rain(midnight + i * 1s, 0.2), now) == :recorded
  }

  expect state.weather.get(("hill", day("2027-02-02")))?.rain == 300
  for at in [midnight + 23h, midnight + 24h] {
    expect record(edit state, "hill", rain(at, 0.2), now) fails error.Error { status: 409, .. }
  }

  expect record(edit state, "hill", rain(midnight, 0.2), now) == :recorded
  for i in 1..=4 {
    expect record(edit state, "hill", rain(midnight + 24h + i * 1us, 500), now) == :recorded
  }

  for at in [midnight + 25h, midnight + 48h] {
    expect record(edit state, "hill", rain(at, 0.001), now) fails error.Error { status: 409, .. }
  }
}

type DayNumber = Int where 0 <= it < 73_000  // Counted from the first day of 2000.
type Ticks = Int where -1 <= it <= 1

// The two fixed days end as the clocks change.
test "rain counts and is listed once, on the day that ran until its report" (
  number: DayNumber,
  ticks: Ticks,
) {
  date = each(calendar.shifted(calendar.first_day, number), day("2026-04-04"), day("2026-09-05"))
  days = date.through(calendar.shifted(date, 2))
  at = calendar.end_of(date) + ticks * 1us
  var state = vineyard()
  expect record(edit state, "hill", rain(at, 3), at) == :recorded
  for other in days {
    fell = calendar.start_of(other) < at <= calendar.end_of(other)
    expect (state.weather.get(("hill", other))?.rain else 0) == if fell { 3 } else { 0 }
    expect on_day(state, "hill", other) == if fell { [rain(at, 3)] } else { [] }
  }

  withdraw(edit state, "hill", rain(at, 3), at)
  expect state.weather.all().values().all(weather => weather.rain == 0)
}

type Nudge = Int where -2 <= it <= 2

// The two fixed days end as the clocks change.
test "weather is taken just if it could be true, and the rest leaves no trace" (
  number: DayNumber,
  drawn_mm: Millimeters,
  drawn_minutes: i16,
  nudge: Nudge,
) {
  date = each(calendar.shifted(calendar.first_day, number), day("2026-04-04"), day("2026-09-05"))
  mm: Millimeters = each(drawn_mm, 30 + Thousandths.units(nudge), 500 + Thousandths.units(nudge))
  (end, is_rain) = (calendar.end_of(date), each(false, true))
  early = each(Int(drawn_minutes) * 1m, 10m + nudge * 1us)
  event = if is_rain { rain(end, mm) } else { :evaporation(EvaporationEvent { day: date, mm }) }
  var state = vineyard()
  if early <= 10m and mm <= if is_rain { 500 } else { 30 } {
    expect record(edit state, "hill", event, end - early) == :recorded
    expect on_day(state, "hill", date) == [event]
  } else {
    expect record(edit state, "hill", event, end - early) fails error.Error { status: 400, .. }
    expect state.weather.size() == 0 and state.rains.size() == 0
  }
}

test "a part day's evaporation that an earlier build stored can be withdrawn on that day" {
  (date, noon) = (day("2027-02-02"), day_start + 12h)
  part = Event.evaporation(EvaporationEvent { day: date, mm: 2.1 })
  var state = vineyard()
  state.weather.put(("hill", date), Weather { evaporation: 2.1 })
  withdraw(edit state, "hill", part, noon)
  expect on_day(state, "hill", date).is_empty()
}

const day_start = moment("2027-02-02T00:00:00-03:00")

fn vineyard() -> State {
  var state = State {}
  state.blocks.put("north", Block {
    name: "North",
    area_m2: 100,
    station: "hill",
    crop_factor: 1,
    first_day: day("2027-02-01"),
    opening_percent: 100,
  })

  state.devices.put("hill", :station)
  state.devices.put("pump", :meter)
  state.devices.put("valve", :valve(Valve { block: "north", meter: "pump", liters_per_hour: 9 }))
  state.devices.put("probe", :probe(Probe { block: "north" }))
  state
}

fn event_from(device: Str, at: Moment) -> Event {
  match device {
    "hill" => rain(at, 0.1)
    "valve" => :opened(ValveEvent { at })
    "pump" => :volume(Volume { from: at, to: at + 1s, liters: 1 })
    else => :moisture(MoistureEvent { at, percent: 50 })
  }
}

test "a device's quota is for one day in Chile, and doesn't refuse a repeat" {
  device: Id = each("valve", "pump", "probe")
  var state = vineyard()
  now = day_start + 48h
  for i in 0..1_500 {
    expect record(edit state, device, event_from(device, day_start + i * 1s), now) == :recorded
  }

  expect record(
    edit state,
    device,
    event_from(device, day_start + 24h - 1s),
    now,
  ) fails error.Error { status: 409, .. }
  expect record(edit state, device, event_from(device, day_start), now) == :repeated
  for at in [day_start - 1s, day_start + 24h] {
    expect record(edit state, device, event_from(device, at), now) == :recorded
  }
}

test "each of a valve's two reports at one moment counts toward its quota" {
  var state = vineyard()
  now = day_start + 48h
  for i in 0..=750 {
    turn = ValveEvent { at: day_start + i * 1s }
    expect record(edit state, "valve", :opened(turn), now) == :recorded
    if 0 < i < 750 {
      expect record(edit state, "valve", :closed(turn), now) == :recorded
    }
  }

  (alone, tied) = (ValveEvent { at: day_start }, ValveEvent { at: day_start + 1s })
  expect record(edit state, "valve", :closed(alone), now) fails error.Error { status: 409, .. }
  expect record(edit state, "valve", :closed(tied), now) == :repeated
  withdraw(edit state, "valve", :opened(tied), now)
  expect record(edit state, "valve", :closed(alone), now) == :recorded
}

type Pace = Int where 60 <= it <= 900  // The seconds between a device's reports.
type Offset = Int where 0 <= it < 60

test "no device that reports once a minute or less is ever refused" (pace: Pace, offset: Offset) {
  device: Id = each("hill", "valve", "pump", "probe")
  var state = vineyard()
  var at = moment("2027-04-03T00:00:00-03:00") + offset * 1s  // This day has 25 hours.
  end = at + 26h
  while at < end {
    expect record(edit state, device, event_from(device, at), end) == :recorded
    at += pace * 1s
  }
}

test "an event may be 10 minutes in the future, and a volume is judged by its end" {
  (device, latest): (Id, Duration) = each(("valve", 10m), ("probe", 10m), ("pump", 10m - 1s))
  var state = vineyard()
  expect record(
    edit state,
    device,
    event_from(device, day_start + latest + 1ms),
    day_start,
  ) fails error.Error { status: 400, .. }
  expect record(edit state, device, event_from(device, day_start + latest), day_start) == :recorded
}
