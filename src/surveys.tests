// Compares the unmetered days with a count that goes minute by minute. The hourly model in
// src/account.tests can't come near the 10 minutes, and has too few days to fill a week.
import ./devices
import ./division { Volume }
import ./events { Event, ValveEvent }
import ./fixtures { day, moment }
import ./invalidation
import ./state { Block, Valve }

// The first of these days has 25 hours.
const dates = day("2026-04-04").through(day("2026-04-13"))
const origin = moment("2026-04-04T00:00:00-03:00")
const now = moment("2026-04-14T12:00:00Z")
const block_ids: List<Id> = ["a", "b"]
const meter_ids: List<Id> = ["m", "n"]

fn midnight(number: Int) -> Int {
  if number == 0 { 0 } else { (number * 24 + 1) * 60 }
}

type OfTwo = Int where 0 <= it <= 1
type OfThree = Int where 0 <= it <= 2
type Minutes = Int where 0 <= it <= 24

// A time within a quarter of an hour of one of three midnights. The second ends the first week.
type Offset = Int where -15 <= it <= 15
data Near { night: OfThree, offset: Offset }

fn Near.minute(self) -> Int { midnight([1, 7, 8][@night]) + @offset }
fn at_minute(minute: Int) -> Moment { origin + minute * 1m }

type Step =
  | turn(OfThree, Near, Bool)
  | water(OfThree, Near, Minutes)
  | meter(OfTwo, Near, Minutes)
  | meter_between(OfTwo, Near, Near)
  | withdraw(u8)
  | rewire(OfThree, OfTwo, OfTwo)

data Model {
  valves: List<Valve> = [
    Valve { block: "a", meter: "m", liters_per_hour: 9 },
    Valve { block: "a", meter: "m", liters_per_hour: 9 },
    Valve { block: "b", meter: "n", liters_per_hour: 9 },
  ],
  events: List<(Text, Event)> = [],
}

// The days on which this valve was open and unreported for over 10 minutes.
fn Model.unmetered_days(self, valve: Int) -> List<Day> {
  var turns = List.filled(midnight(dates.size), 0)
  var is_covered = List.filled(turns.size, false)
  for (device, event) in @events {
    match event {
      :opened(it) | :closed(it) if device == "v{valve}" => {
        turns[(it.at - origin) / 1m] += if event is :opened(_) { 1 } else { -1 }
      }
      :volume(it) if device == @valves[valve].meter => {
        for minute in (it.from - origin) / 1m..(it.to - origin) / 1m { is_covered[minute] = true }
      }
      else => {}
    }
  }

  var days = List<Day>(), is_open = false
  for number, date in dates {
    var minutes = 0
    for minute in midnight(number)..midnight(number + 1) {
      if turns[minute] != 0 { is_open = turns[minute] > 0 }
      if is_open and not is_covered[minute] { minutes += 1 }
    }

    if minutes > 10 { days.push(date) }
  }

  days
}

fn new_vineyard(model: Model) -> State {
  var state = State {}
  for meter in meter_ids { devices.register(edit state, meter, :meter) }
  for id in block_ids {
    state.blocks.put(id, Block {
      name: id,
      area_m2: 100,
      station: "hill",
      crop_factor: 1,
      first_day: dates[0],
      opening_percent: 100,
    })
  }

  for i, valve in model.valves { devices.register(edit state, "v{i}", :valve(valve)) }
  state
}

// A volume that clashes with an earlier one is refused, and the model leaves it out.
fn send(edit state: State, edit model: Model, device: Id, event: Event) {
  outcome = events.record(edit state, device, event, now) catch e {
    expect e.status == 409 and event is :volume(_)
    return
  }

  if outcome is :recorded { model.events.push((device, event)) }
}

fn turn(opens: Bool, minute: Int) -> Event {
  at = ValveEvent { at: at_minute(minute) }
  if opens { :opened(at) } else { :closed(at) }
}

fn volume(from: Int, to: Int) -> Event {
  :volume(Volume { from: at_minute(from), to: at_minute(to), liters: 0 })
}

fn take_step(edit state: State, edit model: Model, step: Step) {
  before = copy state
  match step {
    :turn(valve, at, opens) => send(edit state, edit model, "v{valve}", turn(opens, at.minute()))
    :water(valve, at, minutes) => {
      send(edit state, edit model, "v{valve}", turn(true, at.minute()))
      send(edit state, edit model, "v{valve}", turn(false, at.minute() + minutes))
    }
    :meter(meter, at, minutes) => {
      end = at.minute() + max(minutes, 1)
      send(edit state, edit model, meter_ids[meter], volume(at.minute(), end))
    }
    :meter_between(meter, one, other) => {
      (from, to) = (min(one.minute(), other.minute()), max(one.minute(), other.minute()) + 1)
      send(edit state, edit model, meter_ids[meter], volume(from, to))
    }
    :withdraw(which) => if not model.events.is_empty() {
      (device, event) = model.events.remove(Int(which) % model.events.size)
      events.withdraw(edit state, device, event, now)
    }
    :rewire(valve, block, meter) => {
      model.valves[valve].block = block_ids[block]
      model.valves[valve].meter = meter_ids[meter]
      devices.register(edit state, "v{valve}", :valve(model.valves[valve]))
    }
  }

  invalidation.invalidate_surveys(before, edit state, now)
}

fn expect_agreement(state: State, model: Model) {
  var expected = Set<(Id, Day)>()
  for i, valve in model.valves {
    for date in model.unmetered_days(i) { expected.add((valve.block, date)) }
  }

  for count in [1, 7, dates.size] {
    found = UnmeteredDays.of(state, meter_ids, dates[0], dates[count - 1])
    for block in block_ids {
      expect dates.filter(date => found.has(block, date))
        == dates[..count].filter(date => expected.has((block, date)))
    }
  }
}

// After each step, the job gets through no days, a week or all of them.
test "the unmetered days match a count of minutes, however many are saved" (
  steps: List<(Step, OfThree)>,
) {
  var model = Model {}
  var state = new_vineyard(model)
  for (step, runs) in steps {
    take_step(edit state, edit model, step)
    expect_agreement(state, model)
    for _ in 0..runs {
      for meter in state.surveys.all().keys() { save_next_step(edit state, meter, now) }
      expect_agreement(state, model)
    }
  }
}

test "a survey goes on at once until today, and its days aren't read from the events again" {
  var model = Model {}
  var state = new_vineyard(model)
  take_step(edit state, edit model, :turn(0, Near { night: 0, offset: -11 }, true))
  save_next_step(edit state, "m", now)
  expect state.surveys.get("m") == Survey { next_day: dates[7], due: now + 1ms }
  save_next_step(edit state, "m", now)
  expect state.surveys.get("m")
    == Survey { next_day: day("2026-04-14"), due: moment("2026-04-15T00:00:00-04:00") }

  state.positions.clear()
  expect_agreement(state, model)
}
