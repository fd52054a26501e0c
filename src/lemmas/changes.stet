// Why a change keeps the store sound.
part of facts

pub spec fn has_none_between(state: State, meter: Id, from: Moment, to: Moment) -> Bool {
  every at: Moment {
    if from < at < to { state.volumes.row((meter, at)) is none }
  }
}

// Whether a volume is clear of the one just before it, and of the one just after.
pub spec fn clears_neighbors(state: State, meter: Id, volume: Volume) -> Bool {
  opaque
  every at: Moment {
    if state.volumes.row((meter, at)) is some(other) {
      (if at < volume.from and has_none_between(state, meter, at, volume.from) {
        other.to <= volume.from
      })
        and (if volume.from < at and has_none_between(state, meter, volume.from, at) {
          volume.to <= other.from
        })
    }
  }
}

pub spec fn fits(state: State, key: (Id, Moment)) -> Bool {
  if state.volumes.row(key) is some(volume) {
    volume.from == key.1 and key.1 < calendar.end_of_time and clears_neighbors(state, key.0, volume)
  }
}

pub spec fn new_volumes_fit(before: State, after: State) -> Bool {
  every key: (Id, Moment) {
    after.volumes.row(key) == before.volumes.row(key) or fits(after, key)
  }
}

// This steps back to the very next volume. Either one of the two is new and was checked against the
// other, or they were already apart.
proof fn ends_before(before: State, after: State, meter: Id, from: Moment, later: Moment) {
  require are_volumes_apart(before), new_volumes_fit(before, after)
  require from < later, after.volumes.row((meter, later)) is not none
  claim if after.volumes.row((meter, from)) is some(volume) { volume.to <= later }
  decreases later.micros() - from.micros()

  prove every at: Moment {
    if from < at < later and after.volumes.row((meter, at)) is not none {
      if after.volumes.row((meter, from)) is some(volume) { volume.to <= at }
    }
  } by {
    ends_before(before, after, meter, from, at)
  }
}

pub proof fn volumes_stay_apart(before: State, after: State) {
  require are_volumes_apart(before), new_volumes_fit(before, after)
  claim are_volumes_apart(after)

  prove every meter: Id {
    every from: Moment {
      every later: Moment {
        if from < later and after.volumes.row((meter, later)) is not none {
          if after.volumes.row((meter, from)) is some(volume) { volume.to <= later }
        }
      }
    }
  } by {
    ends_before(before, after, meter, from, later)
  }
}

// Whether both are states of one change, which is all that `all_changes` can compare.
pub spec fn is_change_of(after: State, before: State) -> Bool {
  after.volumes.has_same_origin(before.volumes)
    and after.positions.has_same_origin(before.positions)
    and after.devices.has_same_origin(before.devices)
}

pub spec fn has_same_events(one: State, other: State) -> Bool {
  identical(one.volumes, other.volumes)
    and identical(one.positions, other.positions)
    and identical(one.devices, other.devices)
}

pub spec fn keeps_valves(before: State, after: State) -> Bool {
  every id: Id {
    before.devices.row(id) is none
      or (before.devices.row(id) is some(:valve(_))) == (after.devices.row(id) is some(:valve(_)))
  }
}

// Whether each batch that a change edits ends up pending, or divided as it should be so far.
pub spec fn saves_only_divisions(before: State, after: State) -> Bool {
  every meter: Id {
    every batch: time.Date {
      after.batches.row((meter, batch)) == before.batches.row((meter, batch))
        or (after.batches.row((meter, batch)) is some(row)
          and is_progress(after, meter, batch, row.progress))
    }
  }
}

// Whether the valves that were open at a moment still are, and if none was, still none is.
pub spec fn waters_alike(before: State, after: State, meter: Id, moment: Moment) -> Bool {
  (if is_all_closed(before, meter, moment) { is_all_closed(after, meter, moment) })
    and every block: Id {
      if is_watering(before, meter, block, moment) { is_watering(after, meter, block, moment) }
    }
}

pub spec fn has_same_volumes(before: State, after: State, meter: Id, batch: time.Date) -> Bool {
  every from: Moment {
    if is_in_batch(from, batch) {
      after.volumes.row((meter, from)) == before.volumes.row((meter, from))
    }
  }
}

pub spec fn is_unaltered(before: State, after: State, meter: Id, batch: time.Date) -> Bool {
  opaque
  has_same_volumes(before, after, meter, batch) and every from: Moment {
    every moment: Moment {
      if is_in_batch(from, batch)
          and after.volumes.row((meter, from)) is some(volume)
          and volume.has(moment) {
        waters_alike(before, after, meter, moment)
      }
    }
  }
}

proof fn same_liters(before: State, after: State, meter: Id, batch: time.Date) {
  require has_same_volumes(before, after, meter, batch)
  claim batch_liters(before, meter, batch) == batch_liters(after, meter, batch)

  spec was =
    before.volumes.entries().filter(row => row.0.0 == meter and is_in_batch(row.0.1, batch))
  spec now = after.volumes.entries().filter(row => row.0.0 == meter and is_in_batch(row.0.1, batch))
  prove every row in was { after.volumes.entries().has(row) }
  prove every row in now { before.volumes.entries().has(row) }
  prove every row in was { now.has(row) }
  prove every row in now { was.has(row) }
  same_members_sorted(was, now, (a, b) => a.0.1 < b.0.1)
  filter_sum(
    before.volumes.entries(),
    row => row.0.0 == meter and is_in_batch(row.0.1, batch),
    row => row.1.liters,
  )
}

pub proof fn stays_right(
  before: State,
  after: State,
  meter: Id,
  batch: time.Date,
  progress: Progress,
) {
  require is_unaltered(before, after, meter, batch), is_progress(before, meter, batch, progress)
  claim is_progress(after, meter, batch, progress)

  same_liters(before, after, meter, batch)
  prove every block: Id? {
    every day: Day {
      if batch_could_send(before, meter, batch, block, day) {
        batch_could_send(after, meter, batch, block, day)
      }
    }
  }
}

pub proof fn batches_alter_nothing(before: State, after: State, meter: Id, batch: time.Date) {
  require has_same_events(before, after)
  claim is_unaltered(before, after, meter, batch)
}

// Whether a valve has reported since `at`, by this moment.
pub spec fn is_superseded(state: State, valve: Id, at: Moment, moment: Moment) -> Bool {
  any later: Moment {
    at < later <= moment and state.positions.row((valve, later)) is not none
  }
}

spec fn are_edits_superseded(before: State, after: State, valve: Id, moment: Moment) -> Bool {
  every at: Moment {
    if at <= moment and after.positions.row((valve, at)) != before.positions.row((valve, at)) {
      is_superseded(after, valve, at, moment)
    }
  }
}

// This steps on to the valve's last report before the moment. That one wasn't edited, and nor was
// any after it.
proof fn same_since_report(before: State, after: State, valve: Id, at: Moment, moment: Moment) {
  require are_edits_superseded(before, after, valve, moment)
  require at <= moment, after.positions.row((valve, at)) is not none
  claim is_open(before, valve, moment) == is_open(after, valve, moment)
  decreases moment.micros() - at.micros()

  prove every later: Moment {
    if at < later <= moment and after.positions.row((valve, later)) is not none {
      is_open(before, valve, moment) == is_open(after, valve, moment)
    }
  } by {
    same_since_report(before, after, valve, later, moment)
  }
}

proof fn same_position(before: State, after: State, valve: Id, moment: Moment) {
  require are_edits_superseded(before, after, valve, moment)
  claim is_open(before, valve, moment) == is_open(after, valve, moment)

  prove every at: Moment {
    if at <= moment and after.positions.row((valve, at)) is not none {
      is_open(before, valve, moment) == is_open(after, valve, moment)
    }
  } by {
    same_since_report(before, after, valve, at, moment)
  }
}

// Whether `keys` has each batch with a volume that runs while this report is the valve's latest.
pub spec fn has_batches_under(state: State, keys: [(Id, time.Date)], id: Id, at: Moment) -> Bool {
  opaque
  state.devices.row(id) is some(:valve(valve)) and every batch: time.Date {
    keys.has((valve.meter, batch))
      or state.batches.row((valve.meter, batch)) is none
      or is_clear_of(state, valve.meter, batch, id, at)
  }
}

pub spec fn is_clear_of(state: State, meter: Id, batch: time.Date, valve: Id, at: Moment) -> Bool {
  opaque
  every from: Moment {
    every moment: Moment {
      if is_in_batch(from, batch)
          and state.volumes.row((meter, from)) is some(volume)
          and volume.has(moment)
          and at <= moment {
        is_superseded(state, valve, at, moment)
      }
    }
  }
}

// Whether no valve of this meter has been corrected, or moved to or from it.
pub spec fn has_same_valves(before: State, after: State, meter: Id) -> Bool {
  every id: Id {
    if before.devices.row(id) is some(:valve(was))
        and after.devices.row(id) is some(:valve(valve)) {
      was == valve or (was.meter != meter and valve.meter != meter)
    }
  }
}

pub proof fn waters_as_before(before: State, after: State, meter: Id, moment: Moment) {
  require only_valves_turn(before),
    keeps_valves(before, after),
    has_same_valves(before, after, meter)
  require every id: Id {
    if after.devices.row(id) is some(:valve(valve)) and valve.meter == meter {
      are_edits_superseded(before, after, id, moment)
    }
  }

  claim waters_alike(before, after, meter, moment)

  prove every id: Id {
    if after.devices.row(id) is some(:valve(valve)) and valve.meter == meter {
      is_open(before, id, moment) == is_open(after, id, moment)
    }
  } by {
    same_position(before, after, id, moment)
  }
}

pub proof fn is_left_unaltered(before: State, after: State, meter: Id, batch: time.Date) {
  require only_valves_turn(before),
    keeps_valves(before, after),
    has_same_valves(before, after, meter)
  require has_same_volumes(before, after, meter, batch)
  require every id: Id {
    every at: Moment {
      if after.devices.row(id) is some(:valve(valve))
          and valve.meter == meter
          and after.positions.row((id, at)) != before.positions.row((id, at)) {
        is_clear_of(after, meter, batch, id, at)
      }
    }
  }

  claim is_unaltered(before, after, meter, batch)

  prove every from: Moment {
    every moment: Moment {
      if is_in_batch(from, batch)
          and after.volumes.row((meter, from)) is some(volume)
          and volume.has(moment) {
        waters_alike(before, after, meter, moment)
      }
    }
  } by {
    waters_as_before(before, after, meter, moment)
  }
}

// Whether `keys` has every batch whose volumes have changed, and every other that's been altered.
pub spec fn has_altered_batches(before: State, after: State, keys: [(Id, time.Date)]) -> Bool {
  every meter: Id {
    every batch: time.Date {
      keys.has((meter, batch))
        or (has_same_volumes(before, after, meter, batch)
          and (after.batches.row((meter, batch)) is none
            or is_unaltered(before, after, meter, batch)))
    }
  }
}

pub spec fn makes_pending(edited: State, after: State, keys: [(Id, time.Date)]) -> Bool {
  has_same_events(edited, after) and every key: (Id, time.Date) {
    if keys.has(key) {
      after.batches.row(key)?.progress is some(:pending(_))
    } else {
      after.batches.row(key) == edited.batches.row(key)
    }
  }
}

pub proof fn divisions_stay_sound(
  before: State,
  edited: State,
  after: State,
  keys: [(Id, time.Date)],
) {
  require are_divisions_sound(before), are_volumes_apart(after), only_valves_turn(edited)
  require saves_only_divisions(before, edited),
    has_altered_batches(before, edited, keys),
    makes_pending(edited, after, keys)
  claim are_divisions_sound(after)

  prove every meter: Id {
    every batch: time.Date {
      if after.batches.row((meter, batch)) is some(row) {
        is_progress(after, meter, batch, row.progress)
      }
    }
  } by {
    if after.batches.row((meter, batch))?.progress is some(progress)
        and progress is not :pending(_) {
      if edited.batches.row((meter, batch)) == before.batches.row((meter, batch)) {
        stays_right(before, edited, meter, batch, progress)
      }

      // It was right once the route had made its edits, and others going pending doesn't alter it.
      batches_alter_nothing(edited, after, meter, batch)
      stays_right(edited, after, meter, batch, progress)
    }
  }

  prove every meter: Id {
    every from: Moment {
      if after.volumes.row((meter, from)) is some(volume) {
        volume.from == from
          and is_in_batch(from, time.date(from))
          and after.batches.row((meter, time.date(from))) is not none
      }
    }
  }
}
