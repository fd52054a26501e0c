// Compares the accounts with a slow, plain model that goes hour by hour and shares no code with
// them. The days are 2026-04-03 to 2026-04-06, and the second has 25 hours.
import error
import ./devices
import ./division { Volume }
import ./events { EvaporationEvent, Event, RainEvent, ValveEvent }
import ./fixtures { day, moment }
import ./state { Valve }
import ./units { Thousandths }

const origin = moment("2026-04-03T00:00:00-03:00")
const dates = day("2026-04-03").through(day("2026-04-06"))
const now = moment("2026-05-01T00:00:00Z")
const block_ids: List<Id> = ["a", "b"]
const meter_ids: List<Id> = ["m", "n"]

fn day_number(hour: Int) -> Int { [24, 49, 73].count(midnight => hour >= midnight) }

// There are few values, so that steps often meet. A slot is three hours, so that some fall on
// midnight in Chile and some on midnight in UTC.
type Slot = Int where 0 <= it <= 20
type Slots = Int where 1 <= it <= 10
type OfTwo = Int where 0 <= it <= 1
type OfThree = Int where 0 <= it <= 2

type Step =
  | turn(OfThree, Slot, Bool)
  | meter(OfTwo, Slot, Slots, u16)
  | rain(Slot, u8)
  | evaporate(OfThree, u8)
  | withdraw(u8)
  | rewire(OfThree, OfTwo, OfTwo, u8)

fn at_hour(hour: Int) -> Moment { origin + hour * 1h }

// The valves as they're wired now, and the events that were taken and not withdrawn.
data Model { valves: List<Valve>, events: List<(Text, Event)> = [] }

fn Model.is_open(self, valve: Int, hour: Int) -> Bool {
  for earlier in reverse 0..=hour {
    turn = ValveEvent { at: at_hour(earlier) }
    if @events.has(("v{valve}", :opened(turn))) { return true }
    if @events.has(("v{valve}", :closed(turn))) { return false }
  }

  false
}

// Adds the volume to `liters`, whose key is a block or "leak", and a day's number.
fn Model.divide(self, meter: Str, volume: Volume, edit liters: Map<(Text, Int), Int>) {
  (from, to) = ((volume.from - origin) / 1h, (volume.to - origin) / 1h)
  var rated = Map<(Text, Int), Int>(), open_hours = Set<Int>()
  for i, valve in @valves {
    for hour in from..to {
      if valve.meter != meter or not @is_open(i, hour) { continue }
      rated.get_or_insert((valve.block, day_number(hour)), 0) += valve.liters_per_hour
      open_hours.add(hour)
    }
  }

  whole = rated.values().sum()
  even_share = volume.liters * (to - from - open_hours.size) / (to - from)
  leak = min(even_share, max(volume.liters - whole, 0))
  liters.get_or_insert(("leak", day_number(from)), 0) += leak

  credited = volume.liters - leak
  odd_liters = credited - rated.values().sum(weight => credited * weight / whole)
  for rank, share in rated.entry_list().sorted_by(share => -(credited * share.value % whole)) {
    odd = if rank < odd_liters { 1 } else { 0 }
    liters.get_or_insert(share.key, 0) += credited * share.value / whole + odd
  }
}

fn Model.metered(self, meters: [Id]) -> Map<(Text, Int), Int> {
  var liters = Map<(Text, Int), Int>()
  for (meter, event) in @events {
    if event is :volume(volume) and meters.has(meter) { @divide(meter, volume, edit liters) }
  }

  liters.retain((_, amount) => amount > 0)
  liters
}

// Each day's use, drainage and closing. A block has 100 m² with a crop factor of 0.5, and its soil
// holds 30,000 liters and starts half full.
fn Model.days(self, block: Str) -> List<(Liters, Liters, Liters)> {
  metered = @metered(meter_ids)
  var water = 15_000, days = List<(Liters, Liters, Liters)>()
  for number, date in dates {
    water += metered.get((block, number)) else 0
    var thirst = 0
    for (_, event) in @events {
      if event is :rain(rain) and day_number((rain.at - origin) / 1h) == number {
        water += rain.mm.to_int(:floor) * 100
      }

      if event is :evaporation(it) and it.day == date { thirst = it.mm.to_int(:floor) * 50 }
    }

    used = min(thirst, water)
    drained = max(water - used - 30_000, 0)
    water -= used + drained
    days.push((used, drained, water))
  }

  days
}

fn new_vineyard(valves: [Valve]) -> State {
  var state = State {}
  devices.register(edit state, "hill", :station)
  for meter in meter_ids { devices.register(edit state, meter, :meter) }

  for id in block_ids {
    state.blocks.put(id, Block {
      name: id,
      area_m2: 100,
      station: "hill",
      crop_factor: 0.5,
      first_day: dates[0],
      opening_percent: 50,
    })

    state.soils.put((id, dates[0]), Soil { capacity: 30_000, probe_tolerance: 10 })
  }

  for i, valve in valves { devices.register(edit state, "v{i}", :valve(valve)) }

  state
}

// When an event took place, for telling whether two of one device's events clash.
fn span(event: Event) -> (Moment, Moment) {
  match event {
    :volume(volume) => (volume.from, volume.to)
    :opened(it) | :closed(it) => (it.at, it.at + 1ms)
    :rain(it) => (it.at, it.at + 1ms)
    :moisture(it) => (it.at, it.at + 1ms)
    :evaporation(it) => (it.day.start_of_day(), it.day.start_of_day() + 1ms)
  }
}

fn send(edit state: State, edit model: Model, device: Id, event: Event) {
  clashes = model.events.any(((other_device, other)) => {
    other_device == device
      and (other is :rain(_)) == (event is :rain(_))
      and span(other).0 < span(event).1
      and span(event).0 < span(other).1
  })

  if model.events.has((device, event)) {
    expect events.record(edit state, device, event, now) == :repeated
  } else if clashes {
    expect events.record(edit state, device, event, now) fails error.Error { status: 409, .. }
  } else {
    expect events.record(edit state, device, event, now) == :recorded
    model.events.push((device, event))
  }
}

fn take_step(edit state: State, edit model: Model, step: Step) {
  before = copy state
  match step {
    :turn(valve, slot, opens) => {
      turn = ValveEvent { at: at_hour(slot * 3) }
      send(edit state, edit model, "v{valve}", if opens { :opened(turn) } else { :closed(turn) })
    }
    :meter(meter, slot, slots, liters) => {
      volume = Volume { from: at_hour(slot * 3), to: at_hour((slot + slots) * 3), liters }
      send(edit state, edit model, meter_ids[meter], :volume(volume))
    }
    :rain(slot, mm) => {
      rain = RainEvent { at: at_hour(slot * 3), mm: Thousandths.units(Int(mm) * 1_000) }
      send(edit state, edit model, "hill", :rain(rain))
    }
    :evaporate(number, mm) => {
      evaporation = EvaporationEvent { day: dates[number], mm: Thousandths.units(Int(mm) * 1_000) }
      send(edit state, edit model, "hill", :evaporation(evaporation))
    }
    :withdraw(which) => if not model.events.is_empty() {
      (device, event) = model.events.remove(Int(which) % model.events.size)
      events.withdraw(edit state, device, event, now)
    }
    :rewire(valve, block, meter, flow) => {
      model.valves[valve] = Valve {
        block: block_ids[block],
        meter: meter_ids[meter],
        liters_per_hour: Int(flow) + 1,
      }

      devices.register(edit state, "v{valve}", :valve(model.valves[valve]))
    }
  }

  flow.reopen_batches(before, edit state, now)
}

fn expect_agreement(state: State, model: Model) {
  for meter in meter_ids {
    var liters = Map<(Text, Int), Int>()
    for portion in dates.flat_map(date => flow.portions(state, meter, date, date)) {
      number = time.days_between(dates[0], portion.day)
      liters.get_or_insert((portion.block else "leak", number), 0) += portion.liters
    }

    expect liters == model.metered([meter])
  }

  for block in block_ids {
    found = of_block(state, block, Period { first: dates[0], last: dates[3] }, day("2026-05-01"))
      else panic("the block has soil")
    balances = found.entries.map(entry => entry.balance)
    expect balances.map(it => (it.use_liters, it.drainage_liters, it.closing_liters))
      == model.days(block)
  }
}

test "accounts and leaks match the model, in whatever order events arrive" (steps: List<Step>) {
  var model = Model {
    valves: [
      Valve { block: "a", meter: "m", liters_per_hour: 300 },
      Valve { block: "b", meter: "m", liters_per_hour: 100 },
      Valve { block: "a", meter: "n", liters_per_hour: 70 },
    ],
  }

  var state = new_vineyard(model.valves)
  for step in steps {
    take_step(edit state, edit model, step)
    expect_agreement(state, model)

    // The next step then has to reopen every batch that it alters.
    for key in state.batches.all().keys() { flow.settle(edit state, key) }
  }

  expect_agreement(state, model)

  empty = new_vineyard(model.valves)
  var backwards = copy empty
  for (device, event) in model.events.reversed() {
    expect events.record(edit backwards, device, event, now) == :recorded
  }

  flow.reopen_batches(empty, edit backwards, now)
  expect_agreement(backwards, model)
}
