// Where each meter's water went. It's worked out from the events, so a valve's late report moves
// the water that it should.
import time
import ./calendar
import ./division { Opening, Portion }
import ./state { State, Valve }
import ./units { Day, Id }

// A burst of events then leads to one division, and not to one each.
const settling_time = 10s

// Returns one portion for each of these days and each place that the meter's water went to.
pub fn portions(state: State, meter: Id, first: Day, last: Day) -> List<Portion> {
  earliest = time.date(calendar.start_of(first) - division.longest_volume)
  latest = time.date(calendar.end_of(last))
  var found = List<Portion>()
  for row in state.batches.all().from((meter, earliest)).through((meter, latest)) {
    all = match row.value() {
      :divided(saved) => saved
      :pending(_) => divide_batch(state, meter, row.key().1)
    }

    found.append(all.filter(portion => first <= portion.day <= last))
  }

  division.merged(found)
}

// Saves a pending batch's portions.
pub fn settle(edit state: State, key: (Id, time.Date)) {
  state.batches.put(key, :divided(divide_batch(state, key.0, key.1)))
}

// Makes each batch pending if this change could alter its division. It runs after every change, so
// no route can forget to.
pub fn reopen_batches(before: State, edit after: State, now: Moment) {
  var keys = List<(Id, time.Date)>()
  _ = after.volumes.all_changes(before.volumes, ((meter, from), _, _) => {
    keys.push((meter, time.date(from)))
    true
  })

  _ = after.positions.all_changes(before.positions, ((valve, at), _, _) => {
    keys.append(batches_under_position(after, valve, at))
    true
  })

  // A valve that's corrected may have been moved from one meter to another.
  _ = after.devices.all_changes(before.devices, (_, old_device, new_device) => {
    if old_device is some(:valve(was)) and new_device is some(:valve(valve)) {
      for meter in [was.meter, valve.meter] { keys.append(after.batches.all().under(meter).keys()) }
    }

    true
  })

  for key in keys {
    if after.batches.get(key) is not some(:pending(_)) {
      after.batches.put(key, :pending(now + settling_time))
    }
  }
}

// The batches with a volume that runs at any time from `at` to the valve's next report.
fn batches_under_position(state: State, id: Id, at: Moment) -> List<(Id, time.Date)> {
  meter = match state.devices.get(id) {
    some(:valve(valve)) => valve.meter
    else => panic("only a valve has a position")
  }

  latest = state.volumes.all().under(meter).before((meter, at)).reversed().limit(1).values()
  from = if latest is [volume] and volume.to > at { volume.from } else { at }
  batches = state.batches.all().under(meter).from((meter, time.date(from)))
  match state.positions.all().under(id).after((id, at)).limit(1).keys() {
    [(_, next)] => batches.through((meter, time.date(next))).keys()
    else => batches.keys()
  }
}

fn divide_batch(state: State, meter: Id, batch: time.Date) -> List<Portion> {
  volumes = state.volumes_in(meter, batch)
  [first, ..] = volumes else return []
  division.divide_all(volumes, openings(state, meter, first.from, volumes[volumes.size - 1].to))
}

// When the meter's valves were open, between two times.
fn openings(state: State, meter: Id, from: Moment, to: Moment) -> List<Opening> {
  var found = List<Opening>()
  for (id, device) in state.devices.all_with_key(it => it.valve_of_meter, meter).to_list() {
    :valve(valve) = device else panic("only valves are in that index")
    found.append(valve_openings(state, id, valve, from, to))
  }

  found
}

// A valve is closed until its first report, and then stays as it last said.
fn valve_openings(state: State, id: Id, valve: Valve, from: Moment, to: Moment) -> List<Opening> {
  at_start = state.positions.all().under(id).through((id, from)).reversed().limit(1).values()
  var found = List<Opening>()
  var open_since: Moment? = if at_start.has(:open) { from } else { none }
  whole = Opening { block: valve.block, liters_per_hour: valve.liters_per_hour, from, to }
  for row in state.positions.all().after((id, from)).before((id, to)) {
    at = row.key().1
    match row.value() {
      :open => open_since = open_since else at
      :closed => if open_since.take() is some(since) {
        found.push(Opening { ..whole, from: since, to: at })
      }
    }
  }

  if open_since is some(since) { found.push(Opening { ..whole, from: since }) }
  found
}
