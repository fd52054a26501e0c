// These break each rule in `State.rules` on purpose. The routes never do, so nothing else would
// notice if a rule were weakened.
import time
import ./access { device_role, field_role }
import ./fixtures { moment }

const first_day: Day = time.Date { year: 2027, month: 2, day: 1 }

const block = Block {
  name: "North",
  area_m2: 100,
  station: "hill",
  crop_factor: 1,
  first_day,
  opening_percent: 100,
}

fn vineyard() -> State {
  var state = State {}
  state.devices.put("hill", :station)
  state.devices.put("valve", :valve(Valve { block: "north", meter: "pump", liters_per_hour: 9 }))
  state.blocks.put("north", block)
  state
}

const first_moment = moment("2027-02-01T00:00:00-03:00")

fn is_allowed(user_id: Str, role: Int, make_edit: fn(edit State)) -> Bool {
  is_allowed_in(vineyard(), user_id, role, make_edit)
}

fn is_allowed_in(before: State, user_id: Str, role: Int, make_edit: fn(edit State)) -> Bool {
  var after = copy before, tx = saved_state.fake_tx(user_id, Moment.epoch(), role)
  make_edit(edit after)
  saved_state.run_rules(before, after, edit tx)
  tx.broken_rule is none
}

test "only the manager lays out the vineyard" {
  role = each(field_role, manager_role, agronomist_role)
  expect is_allowed("ann", role, state => state.devices.put("pump", :meter))
    == (role == manager_role)
  expect is_allowed("ann", role, state => state.allowances.put("pump", 9)) == (role == manager_role)
  expect is_allowed("ann", role, state => state.keys.put("hill", DeviceKey { hash: "00" }))
    == (role == manager_role)
  stage = Stage { name: "veraison", crop_factor: none, target: none }
  expect is_allowed("ann", role, state => state.blocks.put("south", block))
    == (role == manager_role)
  expect is_allowed("ann", role, state => state.stages.put(("north", first_day), stage))
    == (role == manager_role)
}

test "only the agronomist sets soil sizes" {
  role = each(field_role, manager_role, agronomist_role)
  expect is_allowed("ann", role, state => state.soils.put(("north", first_day), Soil {
    capacity: 9,
    probe_tolerance: 10,
  })) == (role == agronomist_role)
}

test "only the agronomist sets or removes a measurement" {
  role = each(device_role, field_role, manager_role, agronomist_role)
  key: (Id, Day) = ("north", first_day)
  measurement = Measurement { percent: 25.5, note: "", by: "ann" }
  expect is_allowed("ann", role, state => state.measurements.put(key, measurement))
    == (role == agronomist_role)

  var before = vineyard()
  before.measurements.put(key, measurement)
  expect is_allowed_in(before, "ann", role, state => state.measurements.remove(key))
    == (role == agronomist_role)
}

test "a device stays, and keeps its kind" {
  expect not is_allowed("ann", manager_role, state => state.devices.put("hill", :meter))
  expect not is_allowed("ann", manager_role, state => state.devices.remove("hill"))
}

fn add_rain(edit state: State, reported: Millimeters, total: Millimeters) {
  state.rains.put(("hill", first_moment + 1h), Rain {
    counted_in: ("hill", first_day),
    mm: reported,
  })

  state.weather.put(("hill", first_day), Weather { rain: total })
}

test "only a device or the manager reports its events" {
  expect is_allowed("device:hill", device_role, state => add_rain(edit state, 1, 1))
  expect is_allowed("ann", manager_role, state => add_rain(edit state, 1, 1))
  expect not is_allowed("device:river", device_role, state => add_rain(edit state, 1, 1))
  expect not is_allowed("device:hill", field_role, state => add_rain(edit state, 1, 1))
  expect not is_allowed("device:hill", device_role, state => add_volume(edit state, 0h, 1h))
  expect not is_allowed(
    "device:hill",
    device_role,
    state => state.moistures.put(("probe", Moment.epoch()), 50),
  )
  expect not is_allowed(
    "device:hill",
    device_role,
    state => state.positions.put(("valve", first_moment), :open),
  )
}

test "a day's rain is the sum of its reports" {
  expect not is_allowed("ann", manager_role, state => add_rain(edit state, 1, 2))
}

test "rain counts on the day that ran until its report" {
  after_start = each(0s, 1us, 24h, 24h + 1us)
  rain = Rain { counted_in: ("hill", first_day), mm: 0 }
  expect is_allowed(
    "ann",
    manager_role,
    state => state.rains.put(("hill", first_moment + after_start), rain),
  ) == (0s < after_start <= 24h)
}

test "with no caller, rain can move to its right day, and no weather can change" {
  var before = vineyard()
  key: (Id, Moment) = ("hill", first_moment)
  before.rains.put(key, Rain { counted_in: ("hill", first_day), mm: 2 })
  before.weather.put(("hill", first_day), Weather { rain: 2 })
  (days, mm, evaporation): (Int, Millimeters, Millimeters?) =
    (each(-1, 1), each(2, 3), each(none, 5))
  counted_in: (Id, Day) = ("hill", calendar.shifted(first_day, days))
  expect is_allowed_in(before, "", device_role, state => {
    state.rains.put(key, Rain { counted_in, mm })
    state.weather.put(("hill", first_day), Weather {})
    state.weather.put(counted_in, Weather { rain: mm, evaporation })
  }) == (days == -1 and mm == 2 and evaporation is none)
}

fn add_volume(edit state: State, from: Duration, to: Duration) {
  midnight = moment("2027-02-02T00:00:00Z")
  state.volumes.put(("pump", midnight + from), Volume {
    from: midnight + from,
    to: midnight + to,
    liters: 1,
  })
}

test "only the manager takes back an event" {
  var before = vineyard()
  before.rains.put(("hill", first_moment), Rain { counted_in: ("hill", first_day), mm: 0 })
  before.weather.put(("hill", first_day), Weather { evaporation: 5 })
  before.positions.put(("valve", first_moment), :open)
  before.moistures.put(("probe", first_moment), 50)
  add_volume(edit before, 0h, 1h)

  (which, role) = (each(0..5), each(device_role, manager_role))
  user = ["device:hill", "device:hill", "device:valve", "device:probe", "device:pump"][which]
  expect is_allowed_in(before, user, role, state => match which {
    0 => state.rains.remove(("hill", first_moment))
    1 => state.weather.put(("hill", first_day), Weather { evaporation: 6 })
    2 => state.positions.put(("valve", first_moment), :closed)
    3 => state.moistures.remove(("probe", first_moment))
    else => add_volume(edit state, 0h, 2h)
  }) == (role == manager_role)
}

test "a valve can make a tie of its position, but only the manager can undo one" {
  key: (Id, Moment) = ("valve", first_moment)
  var open = vineyard(), tied = vineyard()
  open.positions.put(key, :open)
  tied.ties.put(key, Tie {})
  user = each("device:valve", "device:hill")
  expect is_allowed(user, device_role, state => state.ties.put(key, Tie {}))
    == (user == "device:valve")
  expect is_allowed_in(open, user, device_role, state => {
    state.positions.remove(key)
    state.ties.put(key, Tie {})
  }) == (user == "device:valve")

  expect not is_allowed_in(open, user, device_role, state => state.positions.remove(key))
  expect not is_allowed_in(tied, user, device_role, state => state.ties.remove(key))
  expect is_allowed_in(tied, "ann", manager_role, state => state.ties.remove(key))

  // No moment has both.
  expect not is_allowed_in(open, "ann", manager_role, state => state.ties.put(key, Tie {}))
  expect not is_allowed_in(tied, "ann", manager_role, state => state.positions.put(key, :open))
}

test "a valve has a block, and no event before its first day" {
  at = first_moment + each(-1us, 0s)
  expect is_allowed("ann", manager_role, state => state.positions.put(("valve", at), :open))
    == (at == first_moment)
  expect is_allowed("ann", manager_role, state => state.ties.put(("valve", at), Tie {}))
    == (at == first_moment)

  var before = vineyard()
  before.positions.put(("valve", first_moment), :open)
  later = Block { ..block, first_day: calendar.shifted(first_day, 1) }
  before.blocks.put("south", later)
  before.blocks.put("east", block)
  expect not is_allowed_in(before, "ann", manager_role, state => state.blocks.put("north", later))
  expect not is_allowed_in(before, "ann", manager_role, state => state.blocks.remove("north"))
  for moved_to in ["east", "south", "west"] {
    valve = Valve { block: moved_to, meter: "pump", liters_per_hour: 9 }
    expect is_allowed_in(
      before,
      "ann",
      manager_role,
      state => state.devices.put("valve", :valve(valve)),
    ) == (moved_to == "east")
  }
}

test "a meter's volumes don't overlap" {
  start = each(1h, 2h)
  expect is_allowed("device:pump", device_role, state => {
    add_volume(edit state, 0h, 2h)
    add_volume(edit state, start, 3h)
  }) == (start == 2h)
}

test "only the agronomist reviews disagreements" {
  role = each(device_role, field_role, manager_role, agronomist_role)
  comparison = Comparison { probe_percent: 10, opening_percent: 50, closing_percent: 50 }
  review = Review { comparison, verdict: :inconclusive, note: "", by: "ann", at: Moment.epoch() }
  expect is_allowed("ann", role, state => state.reviews.put(("probe", first_day), review))
    == (role == agronomist_role)
}

test "a batch's portions add up to its volumes" {
  liters: Int = each(0, 1, 2)
  date = time.Date { year: 2027, month: 2, day: 2 }
  var before = vineyard()
  add_volume(edit before, 0h, 1h)
  var after = copy before, tx = saved_state.fake_tx("", Moment.epoch())
  after.batches.put(("pump", date), Batch {
    progress: :divided([Portion { day: date, block: none, liters }]),
  })

  saved_state.run_rules(before, after, edit tx)
  expect (tx.broken_rule is none) == (liters == 1)
}

test "a batch is never removed" {
  key: (Id, time.Date) = ("pump", time.Date { year: 2027, month: 2, day: 2 })
  var before = vineyard()
  before.batches.put(key, Batch { progress: :divided([]) })
  var after = copy before, tx = saved_state.fake_tx("", Moment.epoch())
  after.batches.remove(key)
  saved_state.run_rules(before, after, edit tx)
  expect tx.broken_rule is not none
}

test "a division that version 1 saved is redone if it has a leak" {
  credit = Portion { day: first_day, block: "north", liters: 9 }
  leak = Portion { ..credit, block: none }
  expect Batch.upgrade(:divided([credit, leak])).progress == :pending(Moment.epoch())
  expect Batch.upgrade(:divided([credit])).progress == :divided([credit])
  expect Batch.upgrade(:pending(first_moment)).progress == :pending(first_moment)
}
