// What the stored events say about a meter's water, in the words that claims use. None of this
// runs.
part lemmas/facts, lemmas/changes, lemmas/surveys

import time
import server/store
import ./calendar
import ./division { Portion, Usage, Volume, liters_to }
import ./state { Batch, Progress, State, Survey, SurveyIndexes }
import ./units { Day, Id }

// A valve is open from a report that it opened until one that it closed. The two reports of a
// tie aren't among its positions.
pub spec fn is_open(state: State, valve: Id, moment: Moment) -> Bool {
  opaque
  any since: Moment { has_been_open(state, valve, since, moment) }
}

pub spec fn has_been_open(state: State, valve: Id, since: Moment, moment: Moment) -> Bool {
  since <= moment and state.positions.row((valve, since)) is some(:open) and every later: Moment {
    if since < later <= moment { state.positions.row((valve, later)) is not some(:closed) }
  }
}

pub spec fn is_open_between(state: State, valve: Id, from: Moment, to: Moment) -> Bool {
  opaque
  every moment: Moment {
    if from <= moment < to { is_open(state, valve, moment) }
  }
}

pub spec fn closes_between(state: State, valve: Id, from: Moment, to: Moment) -> Bool {
  any at: Moment {
    from < at < to and state.positions.row((valve, at)) is some(:closed)
  }
}

// Whether a valve from this meter to this block is open.
pub spec fn is_watering(state: State, meter: Id, block: Id, moment: Moment) -> Bool {
  any id: Id {
    state.devices.row(id) is some(:valve(valve))
      and valve.meter == meter
      and valve.block == block
      and is_open(state, id, moment)
  }
}

pub spec fn is_all_closed(state: State, meter: Id, moment: Moment) -> Bool {
  every id: Id {
    if state.devices.row(id) is some(:valve(valve)) and valve.meter == meter {
      not is_open(state, id, moment)
    }
  }
}

// Whether this volume could have sent water to the block on this day, or else have leaked.
pub spec fn could_send(state: State, meter: Id, volume: Volume, block: Id?, day: Day) -> Bool {
  opaque
  match block {
    some(id) => any moment: Moment {
      volume.has(moment) and calendar.is_on(moment, day) and is_watering(state, meter, id, moment)
    }
    none => any moment: Moment {
      volume.has(moment) and calendar.is_on(moment, day) and is_all_closed(state, meter, moment)
    }
  }
}

pub spec fn is_in_batch(moment: Moment, batch: time.Date) -> Bool {
  batch.start_of_day() <= moment < batch.start_of_day() + 24h
}

pub spec fn batch_liters(state: State, meter: Id, batch: time.Date) -> Int {
  opaque
  state.volumes.entries()
    .sum(row => if row.0.0 == meter and is_in_batch(row.0.1, batch) { row.1.liters } else { 0 })
}

// Whether the portions have just the liters of a batch's volumes, and only where those could have
// sent them.
pub spec fn is_division(state: State, meter: Id, batch: time.Date, portions: [Portion]) -> Bool {
  opaque
  portions.sum(portion => portion.liters) == batch_liters(state, meter, batch)
    and every portion in portions {
      batch_could_send(state, meter, batch, portion.block, portion.day)
    }
}

pub spec fn batch_could_send(
  state: State,
  meter: Id,
  batch: time.Date,
  block: Id?,
  day: Day,
) -> Bool {
  any from: Moment {
    is_in_batch(from, batch)
      and state.volumes.row((meter, from)) is some(volume)
      and could_send(state, meter, volume, block, day)
  }
}

// Whether a usage has draws only where the batch's volumes could have sent water.
pub spec fn is_usage(state: State, meter: Id, batch: time.Date, usage: Usage) -> Bool {
  opaque
  usage.keeps_leaks_apart()
    and every draw in usage.draws { batch_could_send(state, meter, batch, draw.block, draw.day) }
    and every draw in usage.leaks { batch_could_send(state, meter, batch, draw.block, draw.day) }
}

pub spec fn is_progress(state: State, meter: Id, batch: time.Date, progress: Progress) -> Bool {
  match progress {
    :pending(_) => true
    :underway(_, usage) => is_usage(state, meter, batch, usage)
    :divided(saved) => is_division(state, meter, batch, saved)
  }
}

// Whether each volume is stored under its start, and no time is metered twice.
pub spec fn are_volumes_apart(state: State) -> Bool {
  opaque
  every meter: Id {
    every from: Moment {
      if state.volumes.row((meter, from)) is some(volume) {
        volume.from == from and from < calendar.end_of_time and every later: Moment {
          if from < later and state.volumes.row((meter, later)) is not none { volume.to <= later }
        }
      }
    }
  }
}

pub spec fn only_valves_turn(state: State) -> Bool {
  opaque
  every id: Id {
    every at: Moment {
      state.positions.row((id, at)) is none or state.devices.row(id) is some(:valve(_))
    }
  }
}

// Whether each volume is in a batch, and each saved batch is a division of its volumes by the
// valves as they're now reported. `State.rules` proves that every change keeps this true.
pub spec fn are_divisions_sound(state: State) -> Bool {
  opaque
  are_volumes_apart(state) and only_valves_turn(state) and batches_match(state)
}

pub proof fn a_new_store_has_sound_divisions() { claim are_divisions_sound(State {}) }

pub spec fn batches_match(state: State) -> Bool {
  every meter: Id {
    every from: Moment {
      if state.volumes.row((meter, from)) is some(volume) {
        volume.from == from and any batch: time.Date {
          is_in_batch(from, batch) and state.batches.row((meter, batch)) is not none
        }
      }
    }
  }
    and every meter: Id {
      every batch: time.Date {
        if state.batches.row((meter, batch)) is some(row) {
          is_progress(state, meter, batch, row.progress)
        }
      }
    }
}

pub spec fn is_explained(state: State, meter: Id, block: Id?, day: Day) -> Bool {
  any from: Moment {
    state.volumes.row((meter, from)) is some(volume)
      and could_send(state, meter, volume, block, day)
  }
}

pub spec fn metered_liters(state: State, meter: Id) -> Int {
  state.volumes.entries().sum(row => if row.0.0 == meter { row.1.liters } else { 0 })
}

// Whether these days cover every volume that the meter has sent.
pub spec fn covers(state: State, meter: Id, first: Day, last: Day) -> Bool {
  opaque
  every from: Moment {
    every moment: Moment {
      if state.volumes.row((meter, from)) is some(volume) and volume.has(moment) {
        any day: Day { first <= day <= last and calendar.is_on(moment, day) }
      }
    }
  }
}

// Whether a volume in this batch could run on this day.
pub spec fn reaches(batch: time.Date, day: Day) -> Bool {
  batch.start_of_day() < day.start_of_day() + 48h
    and day.start_of_day() < batch.start_of_day() + 24h + division.longest_volume
}

// Whether the meter has no pending batch that could have water for this day.
pub spec fn is_settled(state: State, meter: Id, day: Day) -> Bool {
  every batch: time.Date {
    if reaches(batch, day) {
      state.batches.row((meter, batch))?.progress is none | some(:divided(_))
    }
  }
}

pub spec fn saved_in(batch: Batch, block: Id?, day: Day) -> Int {
  opaque
  match batch.progress {
    :divided(saved) => liters_to(block, day, saved)
    :pending(_) | :underway(_, _) => 0
  }
}

// What all of a meter's saved batches, of any date, have for this block or leak on this day.
pub spec fn saved_liters(state: State, meter: Id, block: Id?, day: Day) -> Int {
  opaque
  state.batches.entries().sum(row => if row.0.0 == meter { saved_in(row.1, block, day) } else { 0 })
}

pub spec fn feeds(state: State, meter: Id, block: Id) -> Bool {
  any id: Id {
    state.devices.row(id) is some(:valve(valve)) and valve.meter == meter and valve.block == block
  }
}

// Whether every meter with a valve to this block is settled for this day.
pub spec fn is_block_settled(state: State, block: Id, day: Day) -> Bool {
  every meter: Id {
    if feeds(state, meter, block) { is_settled(state, meter, day) }
  }
}

// What all saved batches, of any meter, have for this block on this day.
pub spec fn saved_irrigation(state: State, block: Id, day: Day) -> Int {
  opaque
  state.batches.entries().sum(row => saved_in(row.1, block, day))
}

// Whether a block's account may show so much irrigation on this day.
pub spec fn is_irrigation(state: State, block: Id, day: Day, liters: Int) -> Bool {
  opaque
  (liters == 0 or any meter: Id { is_explained(state, meter, block, day) })
    and if is_block_settled(state, block, day) { liters == saved_irrigation(state, block, day) }
}

pub spec fn is_metered(state: State, meter: Id, moment: Moment) -> Bool {
  opaque
  any from: Moment {
    state.volumes.row((meter, from)) is some(volume) and from <= moment < volume.to
  }
}

// How many microseconds between two times a valve was open, with no volume of this meter running.
pub spec fn unmetered_time(state: State, valve: Id, meter: Id, from: Moment, to: Moment) -> Int {
  decreases to.micros() - from.micros()

  if to <= from { return 0 }
  last = to - 1us
  unmetered_time(state, valve, meter, from, last)
    + if is_open(state, valve, last) and not is_metered(state, meter, last) { 1 } else { 0 }
}

// Whether a valve was open for over 10 minutes of a day that this meter didn't report.
pub spec fn is_valve_unmetered(state: State, valve: Id, meter: Id, day: Day) -> Bool {
  unmetered_time(state, valve, meter, calendar.start_of(day), calendar.end_of(day)) > 10m.micros()
}

pub spec fn is_unmetered_by(state: State, meter: Id, block: Id, day: Day) -> Bool {
  opaque
  any id: Id {
    state.devices.row(id) is some(:valve(valve))
      and valve.meter == meter
      and valve.block == block
      and is_valve_unmetered(state, id, meter, day)
  }
}

pub spec fn is_unmetered(state: State, block: Id, day: Day) -> Bool {
  any meter: Id { is_unmetered_by(state, meter, block, day) }
}

// Whether each surveyed day is saved as unmetered for just the blocks that the events give.
// `State.rules` proves that every change keeps this true.
pub spec fn are_surveys_sound(state: State) -> Bool {
  surveys_match(state.surveys, state.unmetered_days, state)
}

pub proof fn a_new_store_has_sound_surveys() {
  claim are_surveys_sound(State {})

  prove every meter: Id {
    every block: Id {
      every day: Day { not is_unmetered_by(State {}, meter, block, day) }
    }
  }
}
