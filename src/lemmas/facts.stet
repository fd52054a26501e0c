// The steps that proofs about stored events share.
part of facts

// These two are `saved_liters` and `metered_liters` for just the batches in a range, whose ends
// count the days since 1970.
pub spec fn saved_between(
  state: State,
  meter: Id,
  from: Int,
  to: Int,
  block: Id?,
  day: Day,
) -> Int {
  opaque
  state.batches.entries().sum(row => if row.0.0 == meter and from <= time.epoch_day(row.0.1) < to {
    saved_in(row.1, block, day)
  } else {
    0
  })
}

pub spec fn metered_between(state: State, meter: Id, from: Int, to: Int) -> Int {
  opaque
  state.volumes.entries().sum(row => {
    if row.0.0 == meter and from * 86_400_000_000 <= row.0.1.micros() < to * 86_400_000_000 {
      row.1.liters
    } else {
      0
    }
  })
}

pub proof fn saved_up_to(
  state: State,
  meter: Id,
  from: Int,
  batch: time.Date,
  block: Id?,
  day: Day,
) {
  require from <= time.epoch_day(batch)
  claim saved_between(state, meter, from, time.epoch_day(batch) + 1, block, day)
    == saved_between(state, meter, from, time.epoch_day(batch), block, day)
      + if state.batches.row((meter, batch)) is some(row) { saved_in(row, block, day) } else { 0 }

  spec rows = state.batches.entries()

  prove saved_between(state, meter, from, time.epoch_day(batch) + 1, block, day)
    == saved_between(state, meter, from, time.epoch_day(batch), block, day)
      + rows.sum(row => if row.0 == (meter, batch) { saved_in(row.1, block, day) } else { 0 })
  if rows.find_where(row => row.0 == (meter, batch)) is some(at) {
    prove every row in rows.without(at) { row.0 != (meter, batch) }
  }
}

pub proof fn metered_up_to(state: State, meter: Id, from: Int, batch: time.Date) {
  require from <= time.epoch_day(batch)
  claim metered_between(state, meter, from, time.epoch_day(batch) + 1)
    == metered_between(state, meter, from, time.epoch_day(batch))
      + batch_liters(state, meter, batch)
  claim if are_divisions_sound(state) and state.batches.row((meter, batch)) is none {
    batch_liters(state, meter, batch) == 0
  }
}

pub proof fn stays_within_reach(state: State, meter: Id, batch: time.Date, portions: [Portion]) {
  require are_divisions_sound(state), is_division(state, meter, batch, portions)
  claim every portion in portions {
    reaches(batch, portion.day) and is_explained(state, meter, portion.block, portion.day)
  }
}

pub proof fn none_saved_outside(state: State, meter: Id, from: Int, to: Int, block: Id?, day: Day) {
  require are_divisions_sound(state)
  require every batch: time.Date {
    if reaches(batch, day) { from <= time.epoch_day(batch) < to }
  }

  claim saved_between(state, meter, from, to, block, day) == saved_liters(state, meter, block, day)

  prove every row in state.batches.entries() {
    if row.0.0 == meter and not reaches(row.0.1, day) { saved_in(row.1, block, day) == 0 }
  } by {
    if row.1.progress is :divided(saved) { stays_within_reach(state, meter, row.0.1, saved) }
  }
}

pub proof fn none_metered_outside(
  state: State,
  meter: Id,
  first: Day,
  last: Day,
  from: Int,
  to: Int,
) {
  require are_divisions_sound(state), covers(state, meter, first, last)
  require from <= time.epoch_day(first), time.epoch_day(last) + 2 <= to
  claim metered_between(state, meter, from, to) == metered_liters(state, meter)

  prove every row in state.volumes.entries() {
    if row.0.0 == meter {
      from * 86_400_000_000 <= row.0.1.micros() < to * 86_400_000_000
    }
  }
}

pub proof fn is_covered(state: State, meter: Id, first: Day, last: Day, block: Id?, day: Day) {
  require are_divisions_sound(state),
    covers(state, meter, first, last),
    is_explained(state, meter, block, day)
  claim first <= day <= last
}

pub proof fn is_as_reported(state: State, valve: Id, at: Moment) {
  claim if state.positions.row((valve, at)) is some(position) {
    is_open(state, valve, at) == (position is :open)
  }
}

pub proof fn stays_as_it_was(state: State, valve: Id, from: Moment, to: Moment) {
  require every moment: Moment {
    if from < moment < to { state.positions.row((valve, moment)) is none }
  }

  claim every moment: Moment {
    if from <= moment < to { is_open(state, valve, moment) == is_open(state, valve, from) }
  }
}

pub spec fn saved_by(state: State, meters: [Id], block: Id, day: Day) -> Int {
  opaque
  state.batches.entries()
    .sum(row => if meters.has(row.0.0) { saved_in(row.1, block, day) } else { 0 })
}

pub proof fn saved_by_one_more(state: State, meters: [Id], done: Int, block: Id, day: Day) {
  require 0 <= done < meters.size, not meters[..done].has(meters[done])
  claim saved_by(state, meters[..done + 1], block, day)
    == saved_by(state, meters[..done], block, day) + saved_liters(state, meters[done], block, day)
}

pub proof fn only_its_meters_feed(state: State, meters: [Id], block: Id, day: Day) {
  require are_divisions_sound(state)
  require every meter: Id {
    if feeds(state, meter, block) { meters.has(meter) }
  }

  claim saved_by(state, meters, block, day) == saved_irrigation(state, block, day)

  prove every row in state.batches.entries() {
    if not meters.has(row.0.0) { saved_in(row.1, block, day) == 0 }
  } by {
    if row.1.progress is :divided(saved) { prove not is_explained(state, row.0.0, block, day) }
  }
}

pub proof fn none_saved_unless_fed(state: State, meter: Id, block: Id, day: Day) {
  require are_divisions_sound(state), not feeds(state, meter, block)
  claim not is_explained(state, meter, block, day) and saved_liters(state, meter, block, day) == 0

  prove not is_explained(state, meter, block, day)
  prove every row in state.batches.entries() {
    if row.0.0 == meter { saved_in(row.1, block, day) == 0 }
  }
}
