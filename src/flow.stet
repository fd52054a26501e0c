// Where each meter's water went. It's worked out from the events, so a valve's late report moves
// the water that it should.
import time
import ./calendar
import ./division { Opening, Portion }
import ./state { State, Valve }
import ./units { Day, Id }

// Returns one portion for each of these days and each place that the meter's water went to.
pub fn portions(state: State, meter: Id, first: Day, last: Day) -> List<Portion> {
  earliest = time.date(calendar.start_of(first) - division.longest_volume)
  var found = List<Portion>()
  for batch in earliest.through(time.date(calendar.end_of(last))) {
    found.append(divide_batch(state, meter, batch).filter(portion => first <= portion.day <= last))
  }

  division.merged(found)
}

// A batch is a meter's volumes that begin on one date in UTC. Unlike a day in Chile, that can't be
// moved by a new law, so each volume stays in exactly one batch.
fn divide_batch(state: State, meter: Id, batch: time.Date) -> List<Portion> {
  start = batch.start_of_day()
  volumes = state.volumes.all().from((meter, start)).before((meter, start + 24h)).values()
  last = volumes.last() else return []
  division.divide_all(volumes, openings(state, meter, start, last.to))
}

// When the meter's valves were open, between two times.
fn openings(state: State, meter: Id, from: Moment, to: Moment) -> List<Opening> {
  var found = List<Opening>()
  for (id, device) in state.devices.all_with_key(it => it.valve_of_meter, meter).to_list() {
    :valve(valve) = device else panic("only valves are in that index")
    found.append(valve_openings(state, id, valve, from, to))
  }

  found
}

// A valve is closed until its first report, and then stays as it last said.
fn valve_openings(state: State, id: Id, valve: Valve, from: Moment, to: Moment) -> List<Opening> {
  at_start = state.positions.all().under(id).through((id, from)).reversed().limit(1).values()
  var found = List<Opening>()
  var open_since: Moment? = if at_start.has(:open) { from } else { none }
  whole = Opening { block: valve.block, liters_per_hour: valve.liters_per_hour, from, to }
  for row in state.positions.all().after((id, from)).before((id, to)) {
    at = row.key().1
    match row.value() {
      :open => open_since = open_since else at
      :closed => if open_since.take() is some(since) {
        found.push(Opening { ..whole, from: since, to: at })
      }
    }
  }

  if open_since is some(since) { found.push(Opening { ..whole, from: since }) }
  found
}
