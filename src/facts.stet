// What the stored events say about a meter's water, in the words that claims use. None of this
// runs.
import time
import ./calendar
import ./division { Portion, Volume }
import ./state { State }
import ./units { Day, Id }

// A valve is open from a report that it opened until one that it closed.
pub spec fn is_open(state: State, valve: Id, moment: Moment) -> Bool {
  opaque
  any since: Moment { has_been_open(state, valve, since, moment) }
}

pub spec fn has_been_open(state: State, valve: Id, since: Moment, moment: Moment) -> Bool {
  since <= moment and state.positions.row((valve, since)) is some(:open) and every later: Moment {
    if since < later <= moment { state.positions.row((valve, later)) is not some(:closed) }
  }
}

// Whether a valve from this meter to this block is open.
pub spec fn is_watering(state: State, meter: Id, block: Id, moment: Moment) -> Bool {
  any id: Id {
    state.devices.row(id) is some(:valve(valve))
      and valve.meter == meter
      and valve.block == block
      and is_open(state, id, moment)
  }
}

pub spec fn is_all_closed(state: State, meter: Id, moment: Moment) -> Bool {
  every id: Id {
    if state.devices.row(id) is some(:valve(valve)) and valve.meter == meter {
      not is_open(state, id, moment)
    }
  }
}

// Whether this volume could have sent water to the block on this day, or else have leaked.
pub spec fn could_send(state: State, meter: Id, volume: Volume, block: Id?, day: Day) -> Bool {
  opaque
  match block {
    some(id) => any moment: Moment {
      volume.has(moment) and calendar.is_on(moment, day) and is_watering(state, meter, id, moment)
    }
    none => calendar.is_on(volume.from, day)
      and any moment: Moment { volume.has(moment) and is_all_closed(state, meter, moment) }
  }
}

pub spec fn is_in_batch(moment: Moment, batch: time.Date) -> Bool {
  batch.start_of_day() <= moment < batch.start_of_day() + 24h
}

pub spec fn batch_liters(state: State, meter: Id, batch: time.Date) -> Int {
  opaque
  state.volumes.entries()
    .sum(row => if row.0.0 == meter and is_in_batch(row.0.1, batch) { row.1.liters } else { 0 })
}

// Whether the portions have just the liters of a batch's volumes, and only where those could have
// sent them.
pub spec fn is_division(state: State, meter: Id, batch: time.Date, portions: [Portion]) -> Bool {
  opaque
  portions.sum(portion => portion.liters) == batch_liters(state, meter, batch)
    and every portion in portions {
      any from: Moment {
        is_in_batch(from, batch)
          and state.volumes.row((meter, from)) is some(volume)
          and could_send(state, meter, volume, portion.block, portion.day)
      }
    }
}

pub proof fn is_as_reported(state: State, valve: Id, at: Moment) {
  claim if state.positions.row((valve, at)) is some(position) {
    is_open(state, valve, at) == (position is :open)
  }

  prove if state.positions.row((valve, at)) is some(:open) { has_been_open(state, valve, at, at) }
}

pub proof fn stays_as_it_was(state: State, valve: Id, from: Moment, to: Moment) {
  require every moment: Moment {
    if from < moment < to { state.positions.row((valve, moment)) is none }
  }

  claim every moment: Moment {
    if from <= moment < to { is_open(state, valve, moment) == is_open(state, valve, from) }
  }

  prove every moment: Moment {
    every since: Moment {
      if from <= moment < to {
        has_been_open(state, valve, since, moment) == has_been_open(state, valve, since, from)
      }
    }
  }
}
