// When valves were open, worked out from their reports.
import ./division { Opening }
import ./facts
import ./state { State, Valve }
import ./units { Id }

// When the meter's valves were open, between two times.
pub fn of_meter(state: State, meter: Id, from: Moment, to: Moment) -> List<Opening> {
  claim every opening in result {
    every moment: Moment {
      if opening.has(moment) { facts.is_watering(state, meter, opening.block, moment) }
    }
  }

  claim every moment: Moment {
    if from <= moment < to and division.is_all_closed(moment, result) {
      facts.is_all_closed(state, meter, moment)
    }
  }

  var found = List<Opening>()
  valves = state.devices.all_with_key(it => it.valve_of_meter, meter).to_list()
  prove every id: Id {
    if state.devices.row(id) is some(:valve(valve)) and valve.meter == meter {
      any row in valves { row.0 == id }
    }
  }

  for done, (id, device) in valves {
    invariant every moment: Moment {
      if from <= moment < to and division.is_all_closed(moment, found) {
        every i in 0..done { not facts.is_open(state, valves[i].0, moment) }
      }
    }

    :valve(valve) = device else panic("only valves are in that index")
    found.append(of_valve(state, id, valve, from, to))
  }

  found
}

// A valve is closed until its first report, and then stays as it last said.
pub fn of_valve(state: State, id: Id, valve: Valve, from: Moment, to: Moment) -> List<Opening> {
  claim every opening in result {
    opening.block == valve.block
      and opening.liters_per_hour == valve.liters_per_hour
      and from <= opening.from
      and opening.to <= to
      and (opening.from < opening.to or to <= from)
  }

  claim every moment: Moment {
    if from <= moment < to {
      division.is_all_closed(moment, result) != facts.is_open(state, id, moment)
    }
  }

  // No time is counted twice, and no spell is split in two.
  claim every j in 0..result.size {
    every i in 0..j { result[i].to < result[j].from }
  }

  var found = List<Opening>()
  var open_since: Moment? = if is_open_at(state, id, from) { from } else { none }
  whole = Opening {
    valve: id,
    block: valve.block,
    liters_per_hour: valve.liters_per_hour,
    from,
    to,
  }

  reports = state.positions.all().under(id).after((id, from)).before((id, to)).to_list()
  prove every row in reports {
    row.0.0 == id and from < row.0.1 < to and state.positions.row((id, row.0.1)) == row.1
  }

  prove every j in 0..reports.size {
    every i in 0..j { reports[i].0.1 < reports[j].0.1 }
  }

  prove every moment: Moment {
    if from < moment < to and state.positions.row((id, moment)) is not none {
      any row in reports { row.0.1 == moment }
    }
  }

  spec var reached = from
  for done, ((_, at), position) in reports {
    invariant reached == if done == 0 { from } else { reports[done - 1].0.1 }
    invariant (open_since is not none) == facts.is_open(state, id, reached)
    invariant from <= (open_since else reached) <= reached
    invariant every opening in found {
      opening.block == valve.block
        and opening.liters_per_hour == valve.liters_per_hour
        and from <= opening.from
        and opening.to <= (open_since else reached)
    }

    invariant every opening in found {
      opening.from < opening.to and if open_since is some(since) { opening.to < since }
    }

    invariant every j in 0..found.size {
      every i in 0..j { found[i].to < found[j].from }
    }

    invariant every moment: Moment {
      if from <= moment < (open_since else reached) {
        division.is_all_closed(moment, found) != facts.is_open(state, id, moment)
      }
    }

    invariant every moment: Moment {
      if (open_since else reached) <= moment < reached { facts.is_open(state, id, moment) }
    }

    prove every moment: Moment {
      if reached < moment < at { state.positions.row((id, moment)) is none }
    }

    proof facts.stays_as_it_was(state, id, reached, at)
    proof facts.is_as_reported(state, id, at)
    match position {
      :open => open_since = open_since else at
      :closed => if open_since.take() is some(since) {
        found.push(Opening { ..whole, from: since, to: at })
      }
    }

    spec reached = at
  }

  prove every moment: Moment {
    if reached < moment < to { state.positions.row((id, moment)) is none }
  }

  proof facts.stays_as_it_was(state, id, reached, to)
  if open_since is some(since) { found.push(Opening { ..whole, from: since }) }
  found
}

pub fn is_open_at(state: State, valve: Id, moment: Moment) -> Bool {
  claim result == facts.is_open(state, valve, moment)

  last = state.positions.all().under(valve).through((valve, moment)).reversed().limit(1).to_list()
  prove every at: Moment {
    if at <= moment and state.positions.row((valve, at)) is not none {
      last.size == 1 and at <= last[0].0.1
    }
  }

  [((_, since), position)] = last else return false
  prove since <= moment and state.positions.row((valve, since)) == position
  prove facts.has_been_open(state, valve, since, moment) == (position is :open)
  position is :open
}
