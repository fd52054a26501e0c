// What devices report. An event is known by its device and its time, so a device can send it again
// until it gets a reply, and events may arrive late or in any order.
import error
import json { Json }
import server/store
import ./calendar
import ./division { Volume }
import ./state { Position, Rain, State, Weather }
import ./units { Day, Id, Millimeters, Moisture, Time }
import ./valve_reports
import ./volume_search

// How far ahead of ours a device's clock may be.
const max_clock_lead = 10m

// That's one a minute, even on a day of 25 hours.
const max_daily_events = 1_500

// A larger figure is a station's error code. These aren't in the events' types, since an earlier
// build stored such reports, and they can still be listed and withdrawn.
const max_evaporation_mm = 30
const max_rain_mm = 500

// No station has ever measured this much rain in a day.
const max_daily_rain_mm = 2_000

// The rain that has fallen since the station's last report.
pub data RainEvent { at: Time, mm: Millimeters }
pub data EvaporationEvent { day: Day, mm: Millimeters }
pub data ValveEvent { at: Time }
pub data MoistureEvent { at: Time, percent: Moisture }

pub type Event =
  | rain(RainEvent)
  | evaporation(EvaporationEvent)
  | opened(ValveEvent)
  | closed(ValveEvent)
  | volume(Volume)
  | moisture(MoistureEvent)

pub Event is Json { tag = :member("type") }

fn Event.device_kind(self) -> Str {
  match self {
    :rain(_) | :evaporation(_) => "station"
    :opened(_) | :closed(_) => "valve"
    :volume(_) => "meter"
    :moisture(_) => "probe"
  }
}

// The earliest that a device could know of this event.
fn Event.known_at(self) -> Moment {
  match self {
    :rain(rain) => rain.at
    :evaporation(evaporation) => calendar.end_of(evaporation.day)
    :opened(turn) | :closed(turn) => turn.at
    :volume(volume) => volume.to
    :moisture(moisture) => moisture.at
  }
}

fn Event.is_in_future(self, now: Moment) -> Bool { @known_at() > now + max_clock_lead }

// The day under which this event would be listed. A time in the future has none, since it can't
// have been stored, and it may be past the calendar's last day.
fn Event.listed_on(self, now: Moment) -> Day? {
  match self {
    // This names its day. An earlier build took it even before that day was over.
    :evaporation(evaporation) => evaporation.day
    _ if @is_in_future(now) => none
    :volume(volume) => calendar.day_of(volume.from)
    // An earlier build took rain at the first moment of 2000, and that stays on its first day.
    :rain(rain) => calendar.day_until(rain.at) else calendar.first_day
    :opened(_) | :closed(_) | :moisture(_) => calendar.day_of(@known_at())
  }
}

pub type Outcome = recorded | repeated

// Call this in a change, since it may fail after it has edited the state.
pub fn record(edit state: State, id: Id, event: Event, now: Moment) -> Outcome {
  device = error.found(state.devices.get(id))
  error.check(device.kind() == event.device_kind(), "this device can't report that type of event")
  error.check(not event.is_in_future(now), "that's in the future", code: "in_future")
  match event {
    :rain(rain) => record_rain(edit state, id, rain)
    :evaporation(evaporation) => record_evaporation(edit state, id, evaporation)
    :opened(turn) => record_position(edit state, id, turn.at, :open)
    :closed(turn) => record_position(edit state, id, turn.at, :closed)
    :volume(volume) => record_volume(edit state, id, volume)
    :moisture(moisture) => record_moisture(edit state, id, moisture)
  }
}

// The answer to an event whose time already has one.
fn repeated_if(is_same: Bool) -> Outcome {
  if not is_same {
    fail error.conflict("a different event has that time", code: "contradiction")
  }

  :repeated
}

// How many of a device's rows are on the same day as this moment.
fn count_on_day<V: Copy + Owned + store.DiskRow>(
  events: store.Table<(Id, Moment), V, store.OnDisk>,
  id: Id,
  at: Moment,
) -> Int {
  day = calendar.day_of(at)
  events.all().from((id, calendar.start_of(day))).before((id, calendar.end_of(day))).count()
}

fn check_room(events_that_day: Int) {
  if events_that_day >= max_daily_events {
    fail error.conflict(
      "this device may report {max_daily_events} events a day",
      code: "over_quota",
    )
  }
}

fn record_rain(edit state: State, station: Id, event: RainEvent) -> Outcome {
  day = calendar.day_until(event.at)
    else fail error.with_field(error.bad_request("must be in the year 2000 or later"), "at")
  error.check(event.mm <= max_rain_mm, "one report may have {max_rain_mm} mm of rain at most")
  if state.rains.get((station, event.at)) is some(earlier) {
    return repeated_if(earlier.mm == event.mm)
  }

  (start, end) = (calendar.start_of(day), calendar.end_of(day))
  check_room(state.rains.all().after((station, start)).through((station, end)).count())
  weather = state.weather.get((station, day)) else Weather {}
  rain = weather.rain + event.mm
  if rain > max_daily_rain_mm {
    // A number in a message can't be given a comma, so this one is written out.
    fail error.conflict("that makes over 2,000 mm of rain in a day", code: "too_much_rain")
  }

  state.weather.put((station, day), Weather { ..weather, rain })
  state.rains.insert((station, event.at), Rain { counted_in: (station, day), mm: event.mm })
  :recorded
}

fn record_evaporation(edit state: State, station: Id, event: EvaporationEvent) -> Outcome {
  error.check(
    event.mm <= max_evaporation_mm,
    "a day's evaporation may be {max_evaporation_mm} mm at most",
  )
  weather = state.weather.get((station, event.day)) else Weather {}
  if weather.evaporation is some(earlier) { return repeated_if(earlier == event.mm) }
  state.weather.put((station, event.day), Weather { ..weather, evaporation: event.mm })
  :recorded
}

fn record_position(edit state: State, valve: Id, at: Time, position: Position) -> Outcome {
  if valve_reports.has(state, valve, at, position) { return :repeated }
  day = calendar.day_of(at)
  check_room(valve_reports.count(state, valve, calendar.start_of(day), calendar.end_of(day)))
  valve_reports.add(edit state, valve, at, position)
  check_within_account(state, valve)
  :recorded
}

// A valve can't be used before its block's first day, or its water would be in nobody's account.
pub fn check_within_account(state: State, id: Id) {
  :valve(valve) = error.found(state.devices.get(id)) else return
  block = state.blocks.get(valve.block) else panic("a valve's block is there")
  if valve_reports.has_any_before(state, id, calendar.start_of(block.first_day)) {
    fail error.conflict(
      "a valve would have an event before its block's first day",
      code: "before_first_day",
    )
  }
}

fn record_volume(edit state: State, meter: Id, volume: Volume) -> Outcome {
  if state.volumes.get((meter, volume.from)) is some(earlier) {
    return repeated_if(earlier == volume)
  }

  if volume_search.has_overlap(state, meter, volume) {
    fail error.conflict("some of that time has already been metered", code: "overlap")
  }

  check_room(count_on_day(state.volumes, meter, volume.from))
  state.volumes.insert((meter, volume.from), volume)
  :recorded
}

fn record_moisture(edit state: State, probe: Id, event: MoistureEvent) -> Outcome {
  if state.moistures.get((probe, event.at)) is some(earlier) {
    return repeated_if(earlier == event.percent)
  }

  check_room(count_on_day(state.moistures, probe, event.at))
  state.moistures.insert((probe, event.at), event.percent)
  :recorded
}

fn rows_on<V: Copy + Owned + store.DiskRow>(
  events: store.Table<(Id, Moment), V, store.OnDisk>,
  id: Id,
  day: Day,
) -> List<(Moment, V)> {
  rows = events.all().from((id, calendar.start_of(day))).before((id, calendar.end_of(day)))
  rows.map(row => (row.key().1, row.value()))
}

// Returns what a device has reported for one day, in order of time.
pub fn on_day(state: State, id: Id, day: Day) -> List<Event> {
  match error.found(state.devices.get(id)) {
    :station => {
      (start, end) = (calendar.start_of(day), calendar.end_of(day))
      var found = state.rains.all()
        .from((id, start))
        .through((id, end))
        .to_list()
        .filter(((_, rain)) => rain.counted_in == (id, day))
        .map((((_, at), rain)) => Event.rain(RainEvent { at, mm: rain.mm }))
      if state.weather.get((id, day))?.evaporation is some(mm) {
        found.push(:evaporation(EvaporationEvent { day, mm }))
      }

      found
    }
    :valve(_) => {
      reports = valve_reports.between(state, id, calendar.start_of(day), calendar.end_of(day))
      reports.map(((at, position)) => match position {
        :open => Event.opened(ValveEvent { at })
        :closed => Event.closed(ValveEvent { at })
      })
    }
    :meter => rows_on(state.volumes, id, day).map(((_, volume)) => Event.volume(volume))
    :probe(_) => rows_on(state.moistures, id, day)
      .map(((at, percent)) => Event.moisture(MoistureEvent { at, percent }))
  }
}

// Takes back a wrong event, as if it had never been sent.
pub fn withdraw(edit state: State, id: Id, event: Event, now: Moment) {
  is_stored = event.listed_on(now) is some(day) and on_day(state, id, day).has(event)
  if not is_stored { fail error.not_found("this device has no such event") }

  match event {
    :rain(rain) => withdraw_rain(edit state, id, rain.at)
    :evaporation(evaporation) => {
      _ = state.weather.update((id, evaporation.day), weather => { weather.evaporation = none })
    }
    :opened(turn) => valve_reports.remove(edit state, id, turn.at, :open)
    :closed(turn) => valve_reports.remove(edit state, id, turn.at, :closed)
    :volume(volume) => state.volumes.remove((id, volume.from))
    :moisture(moisture) => state.moistures.remove((id, moisture.at))
  }
}

fn withdraw_rain(edit state: State, station: Id, at: Time) {
  rain = state.rains.get((station, at)) else panic("the caller found this report")
  _ = state.weather.update(rain.counted_in, weather => { weather.rain -= rain.mm })
  state.rains.remove((station, at))
}
