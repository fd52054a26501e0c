// Compares the accounts with a slow, plain model that goes hour by hour and shares no code with
// them. The days are 2026-04-03 to 2026-04-06, and the second has 25 hours.
import error
import ./batches
import ./devices
import ./division { Volume }
import ./events { EvaporationEvent, Event, MoistureEvent, RainEvent, ValveEvent }
import ./fixtures { day, moment }
import ./flow
import ./invalidation
import ./probes
import ./state { Measurement, Probe, Valve }
import ./surveys
import ./units { Percent, Target, Thousandths }

const origin = moment("2026-04-03T00:00:00-03:00")
const dates = day("2026-04-03").through(day("2026-04-06"))
const now = moment("2026-05-01T00:00:00Z")
const block_ids: List<Id> = ["a", "b"]
const meter_ids: List<Id> = ["m", "n"]

fn day_number(hour: Int) -> Int { [0, 24, 49, 73].count(midnight => hour >= midnight) - 1 }

// There are few values, so that steps often meet. A slot is three hours, so that some fall on
// midnight in Chile and some on midnight in UTC.
type Slot = Int where 0 <= it <= 20
type Slots = Int where 1 <= it <= 10
type OfTwo = Int where 0 <= it <= 1
type OfThree = Int where 0 <= it <= 2

type Step =
  | turn(OfThree, Slot, Bool)
  | turn_both_ways(OfThree, Slot, Bool)
  | meter(OfTwo, Slot, Slots, u16)
  | rain(Slot, u8)
  | evaporate(OfThree, u8)
  | withdraw(u8)
  | rewire(OfThree, OfTwo, OfTwo, u8)
  | measure(OfTwo, Start, Reading?)
  | allow(OfTwo, u16)

fn at_hour(hour: Int) -> Moment { origin + hour * 1h }

// The vineyard as it's laid out now, and the events that were taken and not withdrawn. Soils,
// stages and measurements are keyed by a block and a day's number.
data Model {
  valves: List<Valve> = [
    Valve { block: "a", meter: "m", liters_per_hour: 300 },
    Valve { block: "b", meter: "m", liters_per_hour: 100 },
    Valve { block: "a", meter: "n", liters_per_hour: 70 },
  ],
  allowances: Map<Text, u16> = Map(),
  opening_percent: Percent = 50,
  soils: Map<(Text, Int), Soil> = Map.of_pairs([(("a", 0), usual_soil), (("b", 0), usual_soil)]),
  stages: Map<(Text, Int), Stage> = Map(),
  measured_tenths: Map<(Text, Int), Int> = Map(),
  events: List<(Text, Event)> = [],
  today: Int = 28,
}

const usual_soil = Soil { capacity: 30_000, probe_tolerance: 10 }

fn date_of(number: Int) -> Day { dates[0].plus_days(number) else panic("that's a near day") }

fn Model.is_open(self, valve: Int, hour: Int) -> Bool {
  for earlier in reverse 0..=hour {
    turn = ValveEvent { at: at_hour(earlier) }
    opened = @events.has(("v{valve}", :opened(turn)))
    if opened != @events.has(("v{valve}", :closed(turn))) { return opened }
  }

  false
}

// Adds the volume to `liters`, whose key is a block or "leak", and a day's number.
fn Model.divide(self, meter: Str, volume: Volume, edit liters: Map<(Text, Int), Int>) {
  (from, to) = ((volume.from - origin) / 1h, (volume.to - origin) / 1h)
  var rated = Map<(Text, Int), Int>(), open_hours = Set<Int>()
  for i, valve in @valves {
    for hour in from..to {
      if valve.meter != meter or not @is_open(i, hour) { continue }
      rated.get_or_insert((valve.block, day_number(hour)), 0) += valve.liters_per_hour
      open_hours.add(hour)
    }
  }

  whole = rated.values().sum()
  even_share = volume.liters * (to - from - open_hours.size) / (to - from)
  var leak = min(even_share, max(volume.liters - whole, 0))
  if open_hours.size > 0 and leak <= (@allowances.get(meter) else 0) { leak = 0 }

  var closed_hours = Map<(Text, Int), Int>()
  for hour in from..to {
    if not open_hours.has(hour) { closed_hours.increment(("leak", day_number(hour))) }
  }

  add_shares(edit liters, leak, closed_hours)
  add_shares(edit liters, volume.liters - leak, rated)
}

fn add_shares(edit liters: Map<(Text, Int), Int>, amount: Int, weights: Map<(Text, Int), Int>) {
  whole = weights.values().sum()
  odd_liters = amount - weights.values().sum(weight => amount * weight / whole)
  for rank, share in weights.entry_list().sorted_by(share => -(amount * share.value % whole)) {
    odd = if rank < odd_liters { 1 } else { 0 }
    liters.get_or_insert(share.key, 0) += amount * share.value / whole + odd
  }
}

fn Model.metered(self, meters: [Id]) -> Map<(Text, Int), Int> {
  var liters = Map<(Text, Int), Int>()
  for (meter, event) in @events {
    if event is :volume(volume) and meters.has(meter) { @divide(meter, volume, edit liters) }
  }

  liters.retain((_, amount) => amount > 0)
  liters
}

// Whether a valve to the block was open for an hour of this day that its meter didn't report.
fn Model.is_unmetered(self, block: Str, number: Int) -> Bool {
  for i, valve in @valves {
    for hour in 0..97 {
      if valve.block != block or day_number(hour) != number { continue }
      is_covered = @events.any(((meter, event)) => {
        meter == valve.meter and event is :volume(it) and it.from <= at_hour(hour) < it.to
      })

      if not is_covered and @is_open(i, hour) { return true }
    }
  }

  false
}

// The latest setting that has begun. None begins over two days before the first.
fn latest<T: Copy + Owned>(settings: Map<(Text, Int), T>, block: Str, number: Int) -> T? {
  for earlier in reverse -2..=number {
    if settings.get((block, earlier)) is some(setting) { return setting }
  }

  none
}

// Before any soil size has begun, this takes the next one that will.
fn Model.soil(self, block: Str, number: Int) -> Soil? {
  for later in number..dates.size {
    if latest(@soils, block, later) is some(soil) { return soil }
  }

  none
}

// `liters` are the opening, rain, irrigation, use, drainage and closing.
data ModelDay {
  liters: List<Int>,
  demand: Int,
  correction: Int,
  soil: Soil,
  is_complete: Bool,
  is_doubtful: Bool,
  standing: Standing,
}

// A block has 100 m², and a crop factor of 0.5.
fn Model.days(self, block: Str) -> List<ModelDay>? {
  metered = @metered(meter_ids)
  var water = (try @soil(block, 0)).capacity * @opening_percent / 100, days = List<ModelDay>()
  for number, date in dates {
    (soil, stage) = (try @soil(block, number), latest(@stages, block, number))
    liters_per_mm = (stage?.crop_factor else 0.5).units / 10
    var rained = 0, thirst: Int? = none
    for (_, event) in @events {
      // It fell in the hour before its report.
      if event is :rain(rain) and day_number((rain.at - origin) / 1h - 1) == number {
        rained += rain.mm.to_int(:floor) * 100
      }

      if event is :evaporation(it) and it.day == date {
        thirst = it.mm.to_int(:floor) * liters_per_mm
      }
    }

    (opening, watered) = (water, metered.get((block, number)) else 0)
    water += rained + watered
    demand = thirst else 0
    is_stressed = water * 100 < soil.capacity * soil.stress_below
    wanted = if is_stressed {
      demand * water * 100 / soil.capacity / soil.stress_below
    } else {
      demand
    }

    used = min(wanted, water)
    drained = max(water - used - soil.capacity, 0)
    water -= used + drained

    var correction = 0
    if @measured_tenths.get((block, number)) is some(tenths) {
      correction = soil.capacity - soil.capacity * (1_000 - tenths) / 1_000 - water
      water += correction
    }

    is_complete = thirst is not none and number < @today and not @is_unmetered(block, number)
    var is_doubtful = false
    for earlier in 0..number {
      was_measured = @measured_tenths.any(((id, on), _) => id == block and earlier <= on <= number)
      if is_complete and not days[earlier].is_complete and not was_measured { is_doubtful = true }
    }

    standing: Standing = match stage?.target {
      none => :no_target
      some(_) if not is_complete => :incomplete
      some(target) if @measured_tenths.get((block, number)) is some(tenths) => {
        measured_standing(tenths, target)
      }
      some(target) if water * 100 / soil.capacity < target.low_percent => :too_dry
      some(target) if water > soil.capacity * target.high_percent / 100 => :too_wet
      some(_) => :in_range
    }

    liters: List<Int> = [opening, rained, watered, used, drained, water]
    days.push(ModelDay { liters, demand, correction, soil, is_complete, is_doubtful, standing })
  }

  days
}

fn measured_standing(tenths: Int, target: Target) -> Standing {
  if tenths < target.low_percent * 10 { return :too_dry }
  if tenths > target.high_percent * 10 { :too_wet } else { :in_range }
}

// If a probe disagrees with this day, returns its reading in tenths of a percent.
fn Model.disagreement(self, probe: Str, number: Int, modeled: ModelDay) -> Int? {
  var last: Int? = none
  for hour in 0..97 {
    for (device, event) in @events {
      if device == probe and event is :moisture(it) and it.at == at_hour(hour) {
        if day_number(hour) == number { last = it.percent.units }
      }
    }
  }

  reading = try last
  ends = [modeled.liters[0], modeled.liters[5]].map(it => it * 1_000 / modeled.soil.capacity)
  margin = modeled.soil.probe_tolerance * 10
  is_far = ends.all(end => reading - end > margin) or ends.all(end => end - reading > margin)
  if modeled.is_complete and is_far { reading } else { none }
}

fn new_vineyard(model: Model) -> State {
  var state = State {}
  devices.register(edit state, "hill", :station)
  for meter in meter_ids { devices.register(edit state, meter, :meter) }
  for meter, liters in model.allowances { state.allowances.put(meter, liters) }

  for id in block_ids {
    state.blocks.put(id, Block {
      name: id,
      area_m2: 100,
      station: "hill",
      crop_factor: 0.5,
      first_day: dates[0],
      opening_percent: model.opening_percent,
    })

    devices.register(edit state, "{id}-probe", :probe(Probe { block: id }))
  }

  for (block, number), soil in model.soils { state.soils.put((block, date_of(number)), soil) }
  for (block, number), stage in model.stages { state.stages.put((block, date_of(number)), stage) }
  for i, valve in model.valves { devices.register(edit state, "v{i}", :valve(valve)) }
  for (block, number), tenths in model.measured_tenths {
    state.measurements.put((block, date_of(number)), measurement(tenths))
  }

  state
}

fn measurement(tenths: Int) -> Measurement {
  Measurement { percent: Tenths.units(tenths), note: "", by: "ann" }
}

// When an event took place, for telling whether two of one device's events clash.
fn span(event: Event) -> (Moment, Moment) {
  match event {
    :volume(volume) => (volume.from, volume.to)
    :opened(it) | :closed(it) => (it.at, it.at + 1ms)
    :rain(it) => (it.at, it.at + 1ms)
    :moisture(it) => (it.at, it.at + 1ms)
    :evaporation(it) => (it.day.start_of_day(), it.day.start_of_day() + 1ms)
  }
}

fn send(edit state: State, edit model: Model, device: Id, event: Event) {
  clashes = model.events.any(((other_device, other)) => {
    other_device == device
      and event is not :opened(_) | :closed(_)
      and (other is :rain(_)) == (event is :rain(_))
      and span(other).0 < span(event).1
      and span(event).0 < span(other).1
  })

  if event is :evaporation(it) and it.mm > 30 {
    expect events.record(edit state, device, event, now) fails error.Error { status: 400, .. }

    // An earlier build would have stored it, and then it counts.
    if not clashes {
      weather = state.weather.get((device, it.day)) else Weather {}
      state.weather.put((device, it.day), Weather { ..weather, evaporation: it.mm })
      model.events.push((device, event))
    }
  } else if model.events.has((device, event)) {
    expect events.record(edit state, device, event, now) == :repeated
  } else if clashes {
    expect events.record(edit state, device, event, now) fails error.Error { status: 409, .. }
  } else {
    expect events.record(edit state, device, event, now) == :recorded
    model.events.push((device, event))
  }
}

fn take_step(edit state: State, edit model: Model, step: Step) {
  before = copy state
  match step {
    :turn(valve, slot, opens) => {
      turn = ValveEvent { at: at_hour(slot * 3) }
      send(edit state, edit model, "v{valve}", if opens { :opened(turn) } else { :closed(turn) })
    }
    :turn_both_ways(valve, slot, opens_first) => for opens in [opens_first, not opens_first] {
      take_step(edit state, edit model, :turn(valve, slot, opens))
    }
    :meter(meter, slot, slots, liters) => {
      volume = Volume { from: at_hour(slot * 3), to: at_hour((slot + slots) * 3), liters }
      send(edit state, edit model, meter_ids[meter], :volume(volume))
    }
    :rain(slot, mm) => {
      rain = RainEvent { at: at_hour(slot * 3), mm: Thousandths.units(Int(mm) * 1_000) }
      send(edit state, edit model, "hill", :rain(rain))
    }
    :evaporate(number, mm) => {
      evaporation = EvaporationEvent { day: dates[number], mm: Thousandths.units(Int(mm) * 1_000) }
      send(edit state, edit model, "hill", :evaporation(evaporation))
    }
    :withdraw(which) => if not model.events.is_empty() {
      (device, event) = model.events.remove(Int(which) % model.events.size)
      events.withdraw(edit state, device, event, now)
    }
    :rewire(valve, block, meter, flow) => {
      model.valves[valve] = Valve {
        block: block_ids[block],
        meter: meter_ids[meter],
        liters_per_hour: Int(flow) + 1,
      }

      devices.register(edit state, "v{valve}", :valve(model.valves[valve]))
    }
    :measure(block, number, some(tenths)) => {
      model.measured_tenths[(block_ids[block], number)] = tenths
      state.measurements.put((block_ids[block], date_of(number)), measurement(tenths))
    }
    :measure(block, number, none) => {
      _ = model.measured_tenths.swap_remove((block_ids[block], number))
      state.measurements.remove((block_ids[block], date_of(number)))
    }
    :allow(meter, liters) => {
      model.allowances[meter_ids[meter]] = liters
      state.allowances.put(meter_ids[meter], liters)
    }
  }

  invalidation.invalidate_batches(before, edit state, now)
  invalidation.invalidate_surveys(before, edit state, now)
}

fn expect_agreement(state: State, model: Model) {
  for meter in meter_ids {
    var liters = Map<(Text, Int), Int>()
    for portion in dates.flat_map(date => flow.portions(state, meter, date, date)) {
      number = time.days_between(dates[0], portion.day)
      liters.get_or_insert((portion.block else "leak", number), 0) += portion.liters
    }

    expect liters == model.metered([meter])
  }

  for block in block_ids { expect_account(state, model, block, 0) }
  for valve in 0..model.valves.size {
    listed = dates.flat_map(date => events.on_day(state, "v{valve}", date))
    sent = model.events.filter(((device, _)) => device == "v{valve}").map(((_, event)) => event)
    expect listed == sent.sorted_by(event => (span(event).0, event is :opened(_)))
  }
}

// Reads a block's account and its disagreements, from the day with the number `first`.
fn expect_account(state: State, model: Model, block: Id, first: Int) {
  (period, today) = (Period { first: dates[first], last: dates[3] }, date_of(model.today))
  account = of_block(state, block, Irrigation.of(state, [block], period.last), period, today)
  expect of_block(state, block, Irrigation.of(state, block_ids, period.last), period, today)
    == account
  disagreements = probes.disagreements(state, [block], period, today)
  expect probes.disagreements(state, block_ids, period, today).filter(it => it.block == block)
    == disagreements
  days = model.days(block) else {
    expect account is none and disagreements.is_empty()
    return
  }

  found = account else panic("the block has soil")
  expect found.entries.map(entry => entry.day) == dates[first..]
  expect found.entries.map(as_modeled) == days[first..]
  expect found.doubtful_days() == days[first..].count(it => it.is_doubtful)
  expect found.days_without_evaporation == dates.filter(date => {
    date < today
      and not model.events.any(((_, it)) => it is :evaporation(sent) and sent.day == date)
  })

  expect found.days_without_metering == dates.filter(date => {
    date < today and model.is_unmetered(block, time.days_between(dates[0], date))
  })

  var expected = List<(Day, Int)>()
  for number in first..dates.size {
    if model.disagreement("{block}-probe", number, days[number]) is some(reading) {
      expected.push((dates[number], reading))
    }
  }

  expect disagreements.map(it => (it.day, it.comparison.probe_percent.units)) == expected
}

fn as_modeled(entry: Entry) -> ModelDay {
  it = entry.balance
  ModelDay {
    liters: [
      it.opening_liters,
      it.rain_liters,
      it.irrigation_liters,
      it.use_liters,
      it.drainage_liters,
      it.closing_liters,
    ],
    demand: it.demand_liters,
    correction: it.correction_liters,
    soil: entry.soil,
    is_complete: entry.is_complete,
    is_doubtful: entry.is_doubtful,
    standing: entry.standing(),
  }
}

test "accounts and leaks match the model, in whatever order events arrive" (steps: List<Step>) {
  var model = Model {}
  var state = new_vineyard(model)
  for step in steps {
    take_step(edit state, edit model, step)
    expect_agreement(state, model)

    // The next step then has to invalidate every batch and survey that it alters.
    for key in state.batches.all().keys() { batches.save_next_step(edit state, key) }
    for meter in state.surveys.all().keys() { surveys.save_next_step(edit state, meter, now) }
  }

  expect_agreement(state, model)

  empty = new_vineyard(model)
  var backwards = copy empty
  var resent = Model {}
  for (device, event) in model.events.reversed() {
    send(edit backwards, edit resent, device, event)
  }

  expect resent.events == model.events.reversed()

  invalidation.invalidate_batches(empty, edit backwards, now)
  invalidation.invalidate_surveys(empty, edit backwards, now)
  expect_agreement(backwards, model)
}

// Drawn steps seldom leave a small leak beside an open valve, so this begins with two. They're in
// different batches, and are at most 1,000 liters.
test "an allowance gives the model's figures, whether it's set first or last" (steps: List<Step>) {
  watering: List<Step> = [
    :turn(0, 1, true),
    :turn(0, 2, false),
    :meter(0, 0, 4, 1_400),
    :turn(1, 15, true),
    :turn(1, 17, false),
    :meter(0, 14, 5, 1_600),
  ]

  others = watering + steps.filter(step => step is not :allow(_, _))
  var model = Model {}
  var state = new_vineyard(model)
  take_step(edit state, edit model, :allow(0, 1_000))
  for step in others { take_step(edit state, edit model, step) }
  for liters in [1_000, 0, 500, 999, 1_000] {
    take_step(edit state, edit model, :allow(0, u16(liters)))
    for key in state.batches.all().keys() {
      if state.batches.get(key)?.progress is some(:pending(_)) {
        batches.save_next_step(edit state, key)
      }
    }

    expect_agreement(state, model)
  }
}

test "a meter's batches stay saved if its allowance is put as it was, or another's changes" {
  var model = Model {}
  var state = new_vineyard(model)
  take_step(edit state, edit model, :meter(0, 0, 4, 1_400))
  for key in state.batches.all().keys() { batches.save_next_step(edit state, key) }
  take_step(edit state, edit model, each(:allow(0, 0), :allow(1, 9)))
  expect state.batches.all().values().map(batch => batch.progress is :divided(_)) == [true]
}

// A soil size, a stage or a measurement may be from before the block's first day.
type Start = Int where -2 <= it <= 3
type OfFour = Int where 0 <= it <= 3
type Fifths = Int where 0 <= it <= 5
type Reading = Int where 0 <= it <= 1_000

data SoilPlan { block: OfTwo, from: Start, size: OfFour, tolerance: Fifths, stress: Fifths }
data StagePlan { block: OfTwo, from: Start, factor: Fifths?, target: (Fifths, Fifths)? }

fn StagePlan.stage(self) -> Stage {
  var stage = Stage { name: "stage", crop_factor: none, target: none }
  if @factor is some(fifths) { stage.crop_factor = Thousandths.units(fifths * 200) }
  if @target is some((one, other)) {
    stage.target = Target { low_percent: min(one, other) * 20, high_percent: max(one, other) * 20 }
  }

  stage
}

test "soil sizes, stages, targets and probes match the model" (
  soils: List<SoilPlan>,
  stages: List<StagePlan>,
  opening_percent: Percent,
  evaporations: [u8; 3],
  readings: List<(OfTwo, Slot, Reading)>,
  steps: List<Step>,
  today: Fifths,
) {
  var model = Model { opening_percent, soils: Map(), today }
  for plan in stages {
    model.stages[(block_ids[plan.block], plan.from)] = plan.stage()
  }

  for plan in soils {
    capacity = [5_000, 20_000, 30_001, 90_000][plan.size]
    model.soils[(block_ids[plan.block], plan.from)] = Soil {
      capacity,
      probe_tolerance: plan.tolerance * 5,
      stress_below: plan.stress * 20,
    }
  }

  var state = new_vineyard(model)
  for number, mm in evaporations { take_step(edit state, edit model, :evaporate(number, mm)) }
  for (block, slot, tenths) in readings {
    reading = MoistureEvent { at: at_hour(slot * 3), percent: Tenths.units(tenths) }
    send(edit state, edit model, "{block_ids[block]}-probe", :moisture(reading))
  }

  for step in steps { take_step(edit state, edit model, step) }
  for block in block_ids {
    for first in 0..dates.size { expect_account(state, model, block, first) }
  }
}

fn entries_of(state: State, block: Id) -> List<Entry> {
  period = Period { first: dates[0], last: dates[3] }
  found = of_block(state, block, Irrigation.of(state, [block], period.last), period, date_of(28))
  (found else panic("the block has soil")).entries
}

test "a measurement changes no earlier day, other block, rain, irrigation or leak" (
  steps: List<Step>,
  number: OfFour,
  tenths: Reading?,
) {
  var model = Model {}
  var state = new_vineyard(model)
  for step in steps { take_step(edit state, edit model, step) }
  before = copy state
  take_step(edit state, edit model, :measure(0, number, tenths))

  (was, now_is) = (entries_of(before, "a"), entries_of(state, "a"))
  expect now_is[..number] == was[..number]
  expect now_is.map(it => (it.balance.rain_liters, it.balance.irrigation_liters))
    == was.map(it => (it.balance.rain_liters, it.balance.irrigation_liters))
  expect entries_of(state, "b") == entries_of(before, "b")
  expect flow.leaks(state, dates[0], dates[3]) == flow.leaks(before, dates[0], dates[3])
}

// A drawn measurement seldom meets a target's end, so this tries those on soils that round badly.
test "a measurement at or beside either end of its target is judged as in the model" {
  var model = Model {}
  model.soils[("a", 0)] = Soil { ..usual_soil, capacity: each(1, 7, 30_001, 1_000_000_000_000) }
  target = Target { low_percent: 30, high_percent: 50 }
  model.stages[("a", 0)] = Stage { name: "stage", crop_factor: none, target }
  model.measured_tenths[("a", 0)] = each(299, 300, 500, 501)
  var state = new_vineyard(model)
  expect_account(state, model, "a", 0)
  for number in 0..2 { take_step(edit state, edit model, :evaporate(number, 0)) }
  expect_account(state, model, "a", 0)
}

test "the most evaporation that an earlier build stored takes an exact share of the largest soil" {
  var model = Model { opening_percent: 45 }
  model.soils[("a", 0)] = Soil { ..usual_soil, capacity: 1_000_000_000_000, stress_below: 70 }
  var state = new_vineyard(model)
  _ = state.blocks.update("a", block => {
    block.area_m2 = 100_000_000
    block.crop_factor = 2
  })

  state.weather.put(("hill", dates[0]), Weather { evaporation: 2_000 })
  first = as_modeled(entries_of(state, "a")[0])
  expect first.demand == 400_000_000_000
  expect first.liters == [450_000_000_000, 0, 0, 257_142_857_142, 0, 192_857_142_858]
}
